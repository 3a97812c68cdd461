# disputes

Reads an mbox export of mail between carriers, and rebuilds each billing dispute. It labels each one
open, settled or lapsed, and prints its history, who wrote last and the date that its window closes.
A message that it can't place is listed with the reason.

    stet build -o disputes
    ./disputes example/mailbox.mbox --carriers example/carriers.csv \
      --holidays example/holidays.txt --as-of 2026-04-10

That prints [example/report.txt](example/report.txt), where `#9` means the mailbox's ninth message.
Read any **Check** line before you act on a label: it points to mail or wording that could change it.

| Argument | Meaning |
|-|-|
| `MAILBOX` | An mbox file with both sent and received mail, or `-` for standard input |
| `--carriers FILE` | The list of carriers, described below |
| `--holidays FILE` | One `YYYY-MM-DD` on each line, with a name after it if you like. `#` begins a comment line |
| `--decisions FILE` | Your own decisions about messages, described below |
| `--as-of DATE` | Report as of the end of that day. The default is today |
| `--zone NAME` | The time zone in which days are counted, such as `Europe/London`. The default is UTC |
| `--ids` | Add each message's Message-ID to its row, as `<3@x>` or `(no ID)` |
| `--brief` | Shorten settled disputes to a row each, as described below |

It exits with 0 after a report, with 2 if an input is wrong or can't be read, and with 3 if the
report couldn't be written.

## A shorter report

With `--brief`, the example's settled dispute loses its own section. It gets a row, after the other
disputes and before the unplaced messages:

    Settled disputes
      HB-0877  harbor.example  south.example  2026-03-17  #3 #4 #5

The columns are the invoice, the invoicing carrier, the disputing carrier, the day of the last message,
and the messages in the history's order. Open and lapsed disputes are still printed in full. So is a
settled one that has a Check line or a Decided line, so that neither is ever hidden.

## The list of carriers

    domain,window,invoice_prefix
    harbor.example,own,HB-
    north.example,10,NW-
    south.example south-billing.example,15,

- **domain:** the carrier's mail domains, with spaces between. Subdomains count too. List your own.
- **window:** business days, which are Monday to Friday less the holidays. A dispute uses the
  invoicing carrier's window. With `own` in your row, your invoices use the other carrier's.
- **invoice_prefix** (an optional column): how the carrier's invoice numbers begin, with spaces
  between. It's the sure way to say who sent an invoice, and may be a whole number. Without it the
  tool goes by wording such as "we dispute" or "our invoice", and lists the mail if that's unclear.
  So it does if the wording says that the invoice is from the carrier that began the mail with
  "dispute" in the subject, unless that subject says "your dispute". **Elsewhere a stray phrase, such
  as "our dispute team", can swap the two sides.** A prefix cures that.

## Recording a decision

When you know the answer to a Check line, put it in a file that you keep from one export to the next.
The example's report has this:

    Invoice NW-2041: LAPSED, to be checked
      ...
      Check          #9 isn't in this history, but would restart the clock if it belongs here

`--ids` shows that #9 is `<d1@mail.example>`, so [example/decisions.csv](example/decisions.csv) says:

    message,decision,invoice,note
    <d1@mail.example>,belongs,NW-2041,the call was about Lisbon

With `--decisions example/decisions.csv`, the message is in the history and the Check line is gone:

    Invoice NW-2041: OPEN
      ...
      Decided        #9 belongs: the call was about Lisbon

| Decision | Invoice | Meaning |
|-|-|-|
| `belongs` | needed | Treat the message as if its subject named that invoice alone. Its thread follows as usual |
| `settles`, `objects`, `neither` | optional, as in `belongs` | Give it that mark, whatever its words say. A later objection still reopens a settlement |
| `ignore` | none | List it as "you set it aside", and go on as if it and its copies weren't in the mailbox |

The note column and the angle brackets are optional. Spaces around a cell, and a decision's case, don't
matter. No decision changes a sender or a date, or places a draft, a bounce, a copy, or mail that's
undated, after the report, not from one listed carrier to one other, or may have come through a list.

A decision that gives neither a Decided line nor "you set it aside" is in the report's last section,
**Decisions to check.** Either no message has its ID, or more than one has, or its message is unplaced.
The first two change nothing else. Copies don't count, and nor do drafts if other mail has the ID.

The file is refused if it has other columns, or a row with no ID, an earlier row's ID, an unknown
decision, `belongs` with no invoice, `ignore` with one, or an invoice that has a space or no digit.

## Invoice numbers

A number begins with INV or a listed prefix, or follows the word "invoice". It may have slashes, as in
INV/2026/INT/001, but NW-2041/NW-2042 is two numbers. A year from 2010 to 2039, as in "invoice 2026 0412"
or "invoice Feb-2026", is only a number with a listed prefix or a label such as "#". **Any other number
ends at a space,** so "invoice 4410 07" and "invoice 4410 08" are taken for one invoice.

## Mail through a list

A team's list may put its own address in From, and the writer's in Reply-To. So mail is always unplaced if
its From and its first Reply-To belong to different listed carriers. The reason is "it may have come
through a list", unless it has another. Its Check lines take it for the Reply-To carrier's mail, unless
it's left out for its date or its kind.

That has two limits:

- **If a team's list adds its own Reply-To and leaves From alone,** every other carrier's mail through it
  is unplaced, and no decision places it.
- **An answer with a Reply-To at a third carrier is unplaced with no Check line,** so the dispute can lapse
  although the invoicing carrier wrote.

## Automatic replies

A message is automatic if its Auto-Submitted header is `auto-replied`, or its subject begins with
"Automatic reply:", "Out of office", "Undeliverable:", "Read:" or "Not read:", all in any case. The
invoicing carrier's still restarts the clock. If it's that carrier's last message in a dispute that isn't
settled, there's this line until you record a decision about it:

      Check          #4 is an automatic reply, but the clock runs from it

`ignore` takes it out of the history, and `neither` lets it count. **Other automatic mail gets no
warning.** A bounce from mailer-daemon or postmaster is never in a history.

## What makes an invoice a dispute

An invoice is a dispute only when one of these is true, somewhere in its mail and outside small print:

- A subject says "dispute", "disputed" or "disputing".
- The invoicing carrier writes "your dispute".
- The billed carrier objects, as in "not settled" or "we don't accept", or uses a phrase that marks
  the disputing side, such as "you billed" or "you invoiced". If you've given a message a mark, that
  alone says whether it objects.
- The billed carrier's own text has one of these words, with any usual ending: dispute, contest,
  disagree, reject, overcharge, overbill, discrepancy, incorrect, wrong.

Then all of its mail is in the history. Otherwise it gets no label, and all of its mail is unplaced.
**A dispute that's raised in other words is found among the unplaced messages,** with the reason "its
invoice was answered, but nothing says that it's disputed".

## What settles a dispute

A dispute is settled when either side writes one of these as a whole sentence, or you decide that a
message `settles` it, and nobody objects later:

- Settled.
- This is settled.
- This dispute is settled. (Also "the" for "this", and "matter" or "claim" for "dispute".)
- NW-2041 is settled. (Also "Invoice NW-2041", and "The dispute on invoice NW-2041".)
- We consider the matter settled. (Also "this" for "the", and "dispute" or "claim" for "matter".)
- We withdraw the dispute. (Also "our" or "this" for "the", and "We hereby withdraw".)

Each may have "resolved" for "settled", "has been" for "is", "now" anywhere and "in full" at the end.

**The tool doesn't understand any other way of saying it.** Any other sentence about settling,
resolving or withdrawing settles nothing, even "Thanks, this is settled". The dispute stays open or
lapses, with a Check line that says which message may settle it. Nor does a later complaint reopen a
dispute unless it objects in words that the tool knows. "The new invoice is still wrong" leaves it
settled, with a Check line.

Below a line such as "Last week you wrote:", with no address or time of day, unquoted text is the
sender's own, so it can object. But a form there may be the other side's words, and counts like any other
sentence about settling.

## Small print

A sentence is small print if it names no invoice, has "liability" or "responsibility", and also has
"virus", "viruses", "this email", "this e-mail", "this message" or "this communication". It says
nothing, and the message's other sentences count as usual.

**Any other footer is read as the sender's words,** so "We do not accept service by fax" objects. And a
single line break doesn't end a sentence, so words just above small print, with no stop or blank line
between, are ignored with it.

## Other limits

Each of these can give a wrong label with no Check line. [REVIEWS.md](REVIEWS.md) has examples.

- **An objection that's missed:** in other words, in a reply's subject, touching a slash or a dash, below
  a signature or a pasted call trace, indented in HTML, only in the HTML version, or encrypted.
- **Words that weren't meant so:** a forward in a layout that the tool doesn't know, a form in a numbered
  list, in some quotations, struck out or about something else, and a stray complaint or "reopen".
- **Numbers:** a separator between digits that comes and goes, a bare number in the text, a case number or
  a file's name that looks like an invoice's, and one number that both carriers use.
- **Addresses and dates:** a recipient who's only in a Bcc, a Reply-To at a third carrier, a wrong date, and
  a draft with a translated label.
- **Your own files:** a decision that takes a message away from another dispute, a holiday with its last
  day in its name, and exports that were joined badly.

[NOTES.md](NOTES.md) has the finer rules.

## What's proved, and what isn't

The proofs begin once the mail has been read, with each message's addresses, time, day, invoice
numbers, statements and decision, and which invoices each statement is about. They end before most Check
lines are found and the report is printed. So **mail that's misread can still get a wrong label,** as the
limits above say. A message's sender here is its From address, even if a team's list put its own address
there and left no Reply-To.

For any messages and decisions, it's **proved** that:

- Every message is in exactly one history, or else in the unplaced list, once.
- Every message in a history went from one of its two carriers to the other, and its side is its
  sender's. None is ignored, was read as a draft or a bounce, or is dated after the report. None has a
  From and a first Reply-To that belong to different carriers.
- Of such mail, a history has every message whose subject was read as naming just its invoice, or else a
  copy of that message. A decision's invoice takes the place of the subject's. A copy may differ in its
  Reply-To, its Auto-Submitted header and its small print.
- No history has a message that a decision gives another invoice.
- A message in a history has the mark that its decision gives it, if any, whatever its words say.
- A history is in the order of its messages' times.
- An invoice only gets a label if a message in its history has one of the four signs of a dispute.
- The window is the invoicing carrier's, or the other carrier's if the invoicing one's row says `own`.
- The deadline is exactly the window's number of business days after the invoicing carrier's last
  message in the history, or after the first message if that carrier has none there.
- A dispute that isn't settled is lapsed exactly when its deadline has passed. It never lapses until
  the invoicing carrier has had a whole window since each of its messages in the history.
- A dispute is settled exactly when a message in its history settles it and no later one objects.

These are proved of single steps, and the code that joins the steps is only tested:

- An accepted row of the carriers' list gives its domains to one carrier, with the window that's written
  there, and changes no earlier row. A domain belongs to the carrier that lists it, or else to the one
  that lists its nearest parent domain.
- Matching the decisions to the mail changes no message's ID, sender, recipients, Reply-To or time.
- A message only gets a decision that has its ID. It gets none if that ID is also on mail with another
  sender, other recipients or another time. Drafts only stand in the way of other drafts, and a draft
  gets no decision if mail that isn't a draft has its ID.
- Recognizing a bare number such as AB-7 changes no message's addresses, time or reply chain.
- Once an invoice's mail has been gathered and the invoicing carrier found, one sign makes it a dispute.
- Following a reply chain only files a message under an invoice that it names or answers, and never
  under one while its subject names another, unless a decision says so. Mail from before its thread
  named an invoice is filed by a later step, which is only tested.
- Adding a message from the disputing side to a history, after its first, doesn't move the deadline.
- A dispute that isn't settled gets the Check line about an automatic reply, as its last, if the invoicing
  carrier's last message in its history was read as one and has no decision.
- Once the Check lines have been found, each dispute is chosen once, to be printed in full or as a row.
  It's a row exactly when the report is brief, and it's settled with no Check line and no decision in
  its history.

The proofs are about runs that finish. That placing has given each message a dispute or a reason is
**checked on every run**, and the tool would stop with no report if it hadn't.

The rest is **only tested**:

- Reading: the mailbox, the lists, the decisions, an address's domain, dates and time zones, which
  messages are drafts, bounces or automatic, quotes, HTML, invoice numbers and whether two are the same,
  small print, which words settle, object or show a dispute, and which invoice they're about. The tests
  try every form that settles, and those forms with words added, changed or removed. They add small print
  to generated mailboxes, and expect the same report.
- Placing: which carrier sent an invoice, where mail goes if its subject doesn't say, which reason an
  unplaced message gets, the order of messages with the same time, and that a real dispute is found
  at all.
- Decisions: that one does reach its message, even past drafts, telling a copy from other mail with the
  same ID and time, that ignored mail has no effect on the rest, and that each decision shows exactly once.
- The other Check lines, and the printing, including the rows of `--brief` and their order.

The tests compare every line of the report with a plain model's, on generated mailboxes. Those have three
time zones, invoices with and without a prefix, several recipients, missing parents, reused IDs, drafts,
bounces, automatic replies, copies, mail through a list and mail after the report's date, and are tried
with and without decisions and `--brief`. They're all plain text, with a few fixed sentences, and HTML and
quotes have generated tests of their own. Correspondence that names a dispute's invoice but is left out,
or is unplaced and answers its history, is also tried in the history, and has to have a Check line if that
changes the label or the deadline. **Other mail may get no Check line,** so read the unplaced list too.
NOTES.md says which does.

The built program is run on a mailbox of 60,000 messages, with a decision for each, with none and with
`--brief`, and on one message of 260 MiB. No real carrier's mail was tried.
