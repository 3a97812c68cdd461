# disputes

Carriers that bill each other for traffic argue over invoices by email, and each argument ends up
scattered across a mailbox. This command is for the settlement analyst who has to keep track of them. It
reads an export of the team's mailbox, rebuilds the history of each dispute, and says whether the dispute
is open, settled or lapsed. It never guesses where a message belongs: one that it can't place is listed
with the reason.

## Running it

You need the mailbox as an mbox file, with both sent and received mail, and a list of the carriers. The
folder example/ has one of each, for a team that works at Harbor. Run this from the project's top folder:

    stet build -o disputes
    ./disputes example/mailbox.mbox --carriers example/carriers.csv \
      --holidays example/holidays.txt --as-of 2026-04-10

It prints this report:

    Disputes as of 2026-04-10 (UTC): 1 open, 1 settled, 1 lapsed
    Messages: 8 placed, 2 unplaced

    Invoice NW-2041: LAPSED, to be checked
      Invoiced by    north.example, going by the prefix NW-
      Disputed by    harbor.example
      Wrote last     harbor.example (disputing), on 2026-03-24
      Window closes  2026-03-25, 10 business days after north.example last wrote, on 2026-03-11
      Check          #9 isn't in this history, but would restart the clock if it belongs here
      #1  2026-03-09 09:15  disputing  -  ann@harbor.example  Dispute: invoice NW-2041
      #2  2026-03-11 13:02  invoicing  -  raj@north.example   Re: Dispute: invoice NW-2041
      #6  2026-03-24 16:45  disputing  -  ann@harbor.example  Any news?

    Invoice HB-0877: SETTLED
      Invoiced by    harbor.example, going by the prefix HB-
      Disputed by    south.example
      Wrote last     south.example (disputing), on 2026-03-17
      Window closes  2026-04-07, 15 business days after harbor.example last wrote, on 2026-03-13
      #3  2026-03-12 08:40  disputing  -        mei@south-billing.example  February rates
      #4  2026-03-13 11:05  invoicing  -        ann@harbor.example         Re: February rates
      #5  2026-03-17 07:30  disputing  settles  mei@south.example          Re: February rates

    Invoice 55310: OPEN
      Invoiced by    south.example, going by message #7
      Disputed by    harbor.example
      Wrote last     south.example (invoicing), on 2026-03-27
      Window closes  2026-04-21, 15 business days after south.example last wrote, on 2026-03-27
      #7  2026-03-26 10:00  disputing  objects  ann@harbor.example  Invoice 55310
      #8  2026-03-27 09:20  invoicing  -        mei@south.example   Re: Invoice 55310

    Unplaced messages
      #9  2026-03-30 11:10  raj@north.example  NW-2041 and NW-2077
        it names more than one invoice
      #10  2026-04-01 06:00  news@wholesale-weekly.example  This week in wholesale
        its sender isn't a listed carrier

### Reading the report

A dispute is about one invoice. The **invoicing** carrier sent the invoice, and the **disputing** carrier
was billed. The invoicing carrier has a **window** of business days in which to write again, and its last
day is the **deadline**. Each of that carrier's messages restarts the clock, and the other side's never do.

- **Open** means that the deadline hasn't passed. South wrote about invoice 55310 on March 27, so it has
  until April 21.
- **Settled** means that one side plainly said so, and nobody has objected since. South wrote "This dispute
  is settled." about HB-0877.
- **Lapsed** means that the deadline passed with no word from the invoicing carrier. North last wrote about
  NW-2041 on March 11, and Harbor's reminder on March 24 didn't move the deadline.
- **A Check line** points to mail or wording that could change the label, so read it before you act.
  North's message #9 names two invoices, so it's in neither history. If it's about NW-2041, that dispute is
  still open. You can [record your answer](#recording-a-decision) for the next run.

Below those lines is the dispute's history, oldest first. `#9` means the mailbox's ninth message, and a
message is marked `settles` or `objects` if it was read that way. Read the **unplaced messages** too, since
a dispute that was raised in unusual words can be among them.

### Options

| Argument | Meaning |
|-|-|
| `MAILBOX` | The mbox file, or `-` for standard input |
| `--carriers FILE` | The list of carriers, described below |
| `--holidays FILE` | One `YYYY-MM-DD` on each line, with a name after it if you like. `#` begins a comment line |
| `--decisions FILE` | [Your own decisions](#recording-a-decision) about messages |
| `--as-of DATE` | Report as of the end of that day. The default is today |
| `--zone NAME` | The time zone in which days are counted, such as `Europe/London`. The default is UTC |
| `--ids` | Add each message's Message-ID to its row, as `<3@x>` or `(no ID)` |
| `--brief` | [Shorten settled disputes](#a-shorter-report) to a row each |

The command exits with 0 after a report, with 2 if an input is wrong or can't be read, and with 3 if the
report couldn't be written.

### The list of carriers

    domain,window,invoice_prefix
    harbor.example,own,HB-
    north.example,10,NW-
    south.example south-billing.example,15,

- **domain** has the carrier's mail domains, with spaces between. Subdomains count too. Give your own
  carrier a row as well.
- **window** is a number of business days, which are Monday to Friday less the holidays. A dispute uses the
  invoicing carrier's window. With `own` in your row, your invoices use the other carrier's.
- **invoice_prefix** is an optional column. It says how the carrier's invoice numbers begin, with spaces
  between several prefixes, and a prefix may be a whole number. Give it where you can, since it's the sure
  way to tell [who sent an invoice](#who-sent-the-invoice).

## What's proved, and what's only tested

The rules that turn messages into histories, deadlines and labels are proved, which means that the compiler
has shown them to hold for every input. Reading the mail, most Check lines and the printing are only tested.
So **mail that's misread can still get a wrong label,** and [Other limits](#other-limits) gives the known
ways. `stet prove` checks the proofs, and `stet test --scripts` runs the tests.

The proofs take each message as it was read: its addresses, time, day, invoice numbers, statements and
decision, and which invoices each statement is about. A message's sender here is its From address, even if
a team's list put its own address there and left no Reply-To. [The finer rules](#the-finer-rules) explain
the other terms.

For any messages and decisions, it's **proved** that:

- Every message is in exactly one history, or else in the unplaced list, once.
- Every message in a history went from one of its two carriers to the other, and its side is its
  sender's. None is ignored, was read as a draft or a bounce, or is dated after the report. None has a
  From and a first Reply-To that belong to different carriers.
- Of such mail, a history has every message whose subject was read as naming just its invoice, or else a
  copy of that message. A decision's invoice takes the place of the subject's. A copy may differ in its
  Reply-To, its Auto-Submitted header and its small print.
- No history has a message that a decision gives another invoice.
- A message in a history has the mark that its decision gives it, if any, whatever its words say.
- A history is in the order of its messages' times.
- An invoice only gets a label if a message in its history has one of the four signs of a dispute.
- The window is the invoicing carrier's, or the other carrier's if the invoicing one's row says `own`.
- The deadline is exactly the window's number of business days after the invoicing carrier's last
  message in the history, or after the first message if that carrier has none there.
- A dispute that isn't settled is lapsed exactly when its deadline has passed. It never lapses until
  the invoicing carrier has had a whole window since each of its messages in the history.
- A dispute is settled exactly when a message in its history settles it and no later one objects.

These are proved of single steps, and the code that joins the steps is only tested:

- An accepted row of the carriers' list gives its domains to one carrier, with the window that's written
  there, and changes no earlier row. A domain belongs to the carrier that lists it, or else to the one
  that lists its nearest parent domain.
- Matching the decisions to the mail changes no message's ID, sender, recipients, Reply-To or time.
- A message only gets a decision that has its ID. It gets none if that ID is also on mail with another
  sender, other recipients or another time. Drafts only stand in the way of other drafts, and a draft
  gets no decision if mail that isn't a draft has its ID.
- Recognizing a bare number such as AB-7 changes no message's addresses, time or reply chain.
- Once an invoice's mail has been gathered and the invoicing carrier found, one sign makes it a dispute.
- Following a reply chain only files a message under an invoice that it names or answers, and never
  under one while its subject names another, unless a decision says so. Mail from before its thread
  named an invoice is filed by a later step, which is only tested.
- Adding a message from the disputing side to a history, after its first, doesn't move the deadline.
- A dispute that isn't settled gets the Check line about an automatic reply, as its last, if the invoicing
  carrier's last message in its history was read as one and has no decision.
- Once the Check lines have been found, each dispute is chosen once, to be printed in full or as a row.
  It's a row exactly when the report is brief, and it's settled with no Check line and no decision in
  its history.

The proofs are about runs that finish. That placing has given each message a dispute or a reason is
**checked on every run**, and the tool would stop with no report if it hadn't.

The rest is **only tested**:

- Tests check how the mailbox and your own files are read, including an address's domain, dates, time
  zones, quotes, HTML, small print, and which messages are drafts, bounces or automatic.
- They check what an invoice number is and whether two are the same, which words settle, object or show a
  dispute, and which invoice those are about. They try every form that settles, and those forms with words
  added, changed or removed. They add small print to generated mailboxes, and expect the same report.
- They check which carrier sent an invoice, where mail goes if its subject doesn't say, which reason an
  unplaced message gets, the order of messages with the same time, and that a real dispute is found at all.
- They check that a decision does reach its message, even past drafts, that a copy is told from other mail
  with the same ID and time, that ignored mail has no effect on the rest, and that each decision shows
  exactly once.
- They check the other Check lines, and the printing, including the rows of `--brief` and their order.

The tests compare every line of the report with a plain model's, on generated mailboxes. Those have three
time zones, invoices with and without a prefix, several recipients, missing parents, reused IDs, drafts,
bounces, automatic replies, copies, mail through a list and mail after the report's date, and are tried
with and without decisions and `--brief`. They're all plain text, with a few fixed sentences, and HTML and
quotes have generated tests of their own. Correspondence that names a dispute's invoice but is left out,
or is unplaced and answers its history, is also tried in the history, and has to have a Check line if that
changes the label or the deadline. **Other mail may get no Check line,** so read the unplaced list too.
[NOTES.md](NOTES.md) says which does.

The built program is run on a mailbox of 60,000 messages, with a decision for each, with none and with
`--brief`, and on one message of 260 MiB. No real carrier's mail was tried.

## The finer rules

[NOTES.md](NOTES.md) has the rules that are finer still.

### Recording a decision

When you know the answer to a Check line, put it in a file that you keep from one export to the next.
The example's report has this:

    Invoice NW-2041: LAPSED, to be checked
      ...
      Check          #9 isn't in this history, but would restart the clock if it belongs here

`--ids` shows that #9 is `<d1@mail.example>`, so [example/decisions.csv](example/decisions.csv) says:

    message,decision,invoice,note
    <d1@mail.example>,belongs,NW-2041,the call was about Lisbon

With `--decisions example/decisions.csv`, the message is in the history and the Check line is gone:

    Invoice NW-2041: OPEN
      ...
      Decided        #9 belongs: the call was about Lisbon

| Decision | Invoice | Meaning |
|-|-|-|
| `belongs` | needed | Treat the message as if its subject named that invoice alone. Its thread follows as usual |
| `settles`, `objects`, `neither` | optional, as in `belongs` | Give it that mark, whatever its words say. A later objection still reopens a settlement |
| `ignore` | none | List it as "you set it aside", and go on as if it and its copies weren't in the mailbox |

The note column and the angle brackets are optional. Spaces around a cell, and a decision's case, don't
matter. No decision changes a sender or a date, or places a draft, a bounce, a copy, or mail that's
undated, after the report, not from one listed carrier to one other, or may have come through a list.

A decision that gives neither a Decided line nor "you set it aside" is in the report's last section,
**Decisions to check.** Either no message has its ID, or more than one has, or its message is unplaced.
The first two change nothing else. Copies don't count, and nor do drafts if other mail has the ID.

The file is refused if it has other columns, or a row with no ID, an earlier row's ID, an unknown
decision, `belongs` with no invoice, `ignore` with one, or an invoice that has a space or no digit.

### A shorter report

With `--brief`, the example's settled dispute loses its own section. It gets a row, after the other
disputes and before the unplaced messages:

    Settled disputes
      HB-0877  harbor.example  south.example  2026-03-17  #3 #4 #5

The columns are the invoice, the invoicing carrier, the disputing carrier, the day of the last message,
and the messages in the history's order. Open and lapsed disputes are still printed in full. So is a
settled one that has a Check line or a Decided line, so that neither is ever hidden.

### What makes an invoice a dispute

An invoice is a dispute only when one of these is true, somewhere in its mail and outside small print:

- A subject says "dispute", "disputed" or "disputing".
- The invoicing carrier writes "your dispute".
- The billed carrier objects, as in "not settled" or "we don't accept", or uses a phrase that marks
  the disputing side, such as "you billed" or "you invoiced". If you've given a message a mark, that
  alone says whether it objects.
- The billed carrier's own text has one of these words, with any usual ending: dispute, contest,
  disagree, reject, overcharge, overbill, discrepancy, incorrect, wrong.

Then all of its mail is in the history. Otherwise it gets no label, and all of its mail is unplaced.
**A dispute that's raised in other words is found among the unplaced messages,** with the reason "its
invoice was answered, but nothing says that it's disputed".

### Who sent the invoice

If no prefix says, the tool goes by wording such as "we dispute" or "our invoice", and lists the mail as
unplaced if that's unclear. It also lists it if the wording says that the invoice is from the carrier that
began the mail with "dispute" in the subject, unless that subject says "your dispute". **Elsewhere a stray
phrase, such as "our dispute team", can swap the two sides.** A prefix cures that.

### What settles a dispute

A dispute is settled when either side writes one of these as a whole sentence, or you decide that a
message `settles` it, and nobody objects later:

- Settled.
- This is settled.
- This dispute is settled. (Also "the" for "this", and "matter" or "claim" for "dispute".)
- NW-2041 is settled. (Also "Invoice NW-2041", and "The dispute on invoice NW-2041".)
- We consider the matter settled. (Also "this" for "the", and "dispute" or "claim" for "matter".)
- We withdraw the dispute. (Also "our" or "this" for "the", and "We hereby withdraw".)

Each may have "resolved" for "settled", "has been" for "is", "now" anywhere and "in full" at the end.

**The tool doesn't understand any other way of saying it.** Any other sentence about settling,
resolving or withdrawing settles nothing, even "Thanks, this is settled". The dispute stays open or
lapses, with a Check line that says which message may settle it. Nor does a later complaint reopen a
dispute unless it objects in words that the tool knows. "The new invoice is still wrong" leaves it
settled, with a Check line.

Below a line such as "Last week you wrote:", with no address or time of day, unquoted text is the
sender's own, so it can object. But a form there may be the other side's words, and counts like any other
sentence about settling.

### Small print

A sentence is small print if it names no invoice, has "liability" or "responsibility", and also has
"virus", "viruses", "this email", "this e-mail", "this message" or "this communication". It says
nothing, and the message's other sentences count as usual.

**Any other footer is read as the sender's words,** so "We do not accept service by fax" objects. And a
single line break doesn't end a sentence, so words just above small print, with no stop or blank line
between, are ignored with it.

### Invoice numbers

A number begins with INV or a listed prefix, or follows the word "invoice". It may have slashes, as in
INV/2026/INT/001, but NW-2041/NW-2042 is two numbers. A year from 2010 to 2039, as in "invoice 2026 0412"
or "invoice Feb-2026", is only a number with a listed prefix or a label such as "#". **Any other number
ends at a space,** so "invoice 4410 07" and "invoice 4410 08" are taken for one invoice.

### Mail through a list

A team's list may put its own address in From, and the writer's in Reply-To. So mail is always unplaced if
its From and its first Reply-To belong to different listed carriers. The reason is "it may have come
through a list", unless its addresses, date or kind give it another. Its Check lines take it for the
Reply-To carrier's mail, unless it's left out for its date or its kind, as a draft is.

That has two limits:

- **If a team's list adds its own Reply-To and leaves From alone,** every other carrier's mail through it
  is unplaced, and no decision places it.
- **An answer with a Reply-To at a third carrier is unplaced with no Check line,** so the dispute can lapse
  although the invoicing carrier wrote.

### Automatic replies

A message is automatic if its Auto-Submitted header is `auto-replied`, or its subject begins with
"Automatic reply:", "Out of office", "Undeliverable:", "Read:" or "Not read:", all in any case. The
invoicing carrier's still restarts the clock. If it's that carrier's last message in a dispute that isn't
settled, there's this line until you record a decision about it:

      Check          #4 is an automatic reply, but the clock runs from it

`ignore` takes it out of the history, and `neither` lets it count. **Other automatic mail gets no
warning.** A bounce from mailer-daemon or postmaster is never in a history.

### Other limits

Each of these can give a wrong label with no Check line.

**An objection can be missed,** so that a dispute stays settled. That happens when:

- It's in words that the tool doesn't know, such as "We are withholding payment again."
- It's only in the subject of a reply, since a reply's subject is usually somebody else's words.
- A slash or a dash joins it to the next word, as in "This is not settled/resolved."
- It's below a "-- " signature line, or below pasted lines that look like an earlier message's header, such
  as a call trace with From and To addresses.
- It's indented with `<blockquote>` in HTML mail, which makes it look like a quotation.
- It's only in the HTML version, while the plain version says something like "Please view this in HTML."
- The message is encrypted. The tool can't read it, and doesn't say so.

**Words can count although the sender didn't mean them so.** That happens when:

- Mail is forwarded in a layout that the tool doesn't know, such as Thunderbird's in German, or with its
  header on the same line as "Forwarded Message". The forwarded words are then taken for the sender's.
- A form that settles is an item in a numbered list, as in "1. Resolved." It settles the whole dispute, even
  if the list is an offer with a condition.
- Such a form is in single quotation marks, or in a quotation that runs on past a blank line.
- Such a form is struck out or hidden in HTML, is beside a box that isn't ticked, or answers a question about
  something else, such as "Can you log in now?"
- A word of complaint is harmless, as in "No discrepancies, paid today.", or is about another invoice. It
  still makes this invoice a dispute.
- A footer says something like "To reopen this ticket, reply to this email." That reopens a settled dispute.

**Invoice numbers can be mixed up.** That happens when:

- A separator between two digits is sometimes left out. NW-2026-041 and NW2026041 aren't the same number.
- A new thread only has a number that's all digits, in its text and without the word "invoice", as in "About
  55310: we will check." That answer is unplaced, and the dispute can lapse.
- A case number looks like an invoice's, as in "Your dispute, case NW-C881". It becomes a dispute of its own.
- A file's name begins with the other carrier's prefix, as Invoice_55310.pdf does with the prefix INV. That
  can swap the two sides.
- Two carriers send each other invoices with the same number, such as 2026-03. Those are taken for one
  invoice, so mail about one can restart the other's clock.

**Addresses, dates and labels can mislead.** That happens when:

- An answer goes to a colleague, with the other carrier only in a Bcc that the export doesn't show. It's
  taken for an internal note.
- An answer has a Reply-To at a third carrier, as [Mail through a list](#mail-through-a-list) explains.
- A sender's clock is wrong. An answer with the wrong year doesn't count, and a few minutes can put a
  settlement before the objection that it answers.
- Gmail's label for drafts is in another language, such as "Entwürfe". The draft then counts as sent.

**A slip in your own files can go unnoticed.** That happens when:

- A decision gives a message to one invoice, though it answers two or the number is mistyped. The other
  dispute loses that message, and may lapse without saying so.
- A holiday of several days is written on one line, as in "2026-03-16 Spring holiday (until 2026-03-17)".
  Only the first day counts, so give each day a line.
- Two exports are joined, and the first has no last line break or the second begins with a byte order mark.
  The second's first message is then taken for part of the one before it, and is nowhere in the report.
