# Notes

## Rules that must always hold
1. Every message is in exactly one dispute, or else is listed as unplaced with the reason, whatever the
   decisions. One that could belong to two disputes, or to none, is listed and never guessed.
2. The deadline is the invoicing carrier's last message plus exactly the window, in business days that skip
   weekends and declared holidays. Nothing that the disputing side writes restarts the clock.
3. A dispute lapses only when the invoicing carrier has written nothing in it for longer than its window.
4. A dispute is only called settled when a whole sentence in one of README.md's forms says so, or the analyst
   has decided that a message does, and nobody has objected since.
5. Each history is in the order that its messages were sent, whatever their order in the mailbox.
6. An invoice is only given a label when its mail shows a dispute.
7. Small print never changes a label, a deadline or a Check line. Rule 4 comes first: a form that runs on
   into small print, as in "This is settled; once you take responsibility for this message", isn't a whole
   sentence.
8. No history has a draft, a bounce, a copy, or mail that's undated, after the report or not from one listed
   carrier to one other. Nor has it mail whose From and first Reply-To are different listed carriers'. No
   decision places any of those, or changes a message's sender or date.
9. Every decision shows in the report exactly once, and only ever applies to the one message with its ID,
   wherever that is in the mailbox. Drafts don't count if other mail has that ID.
10. Every dispute is printed once, in full or as a row. `--brief` never changes a label or a deadline, and
    never hides a Check line.
11. The invoicing carrier's automatic reply never sets an unsettled dispute's deadline without a Check line
    or a decision.

## Other rules

### The clock and the order
- The day of a message isn't counted in its window. A dispute is open for all of its deadline, and lapsed
  from the next calendar day, until a late reply from the invoicing carrier opens it again.
- The mail that sends the invoice starts the clock, so a dispute that's raised long after it is lapsed from
  its first day. If the invoicing carrier has never written, the report says so.
- One list of holidays, one time zone and one weekend apply to every contract.
- A message's time comes from its Date header, in `--zone` if that has no zone, and is the later time if the
  clocks showed it twice.
- Among messages with the same time, a reply comes after what it answers. Otherwise the one that's less deep
  in its reply chain comes first, and then the one that's earlier in the mailbox. So the mailbox's order may
  decide between a settlement and an objection.
- Disputes are printed in the order that they began, as are the rows of `--brief`, and unplaced messages in
  the mailbox's order. `--ids` adds nothing to those rows, and their section is left out if it's empty.

### Placing mail
- A dispute is one invoice between two carriers. The other carrier is the one in To, or in Cc or Bcc if To
  has none.
- An invoice in the subject outranks the reply chain. A message with none there follows the one that it
  answers, unless its text names only other invoices, which leaves it unplaced. Messages that come before a
  thread names an invoice join it, if the thread names no other.
- A message is a reply if it has reply headers, or a mark such as "Re:" or "AW:" in its subject.
- With no prefix and no telling phrase, whoever began the mail with "dispute" in the subject is the disputing
  side. If the phrases point both ways, the invoice's mail is unplaced. A phrase such as "you billed" marks
  no side in a sentence that has "if".
- **Copies** have the same ID, addresses, time and subject, and say the same, though their Reply-To,
  Auto-Submitted header and small print may differ. The first in the mailbox counts, unless it may have come
  through a list and a later one didn't. That one is then placed and gets any decision, and the first is
  listed as list mail. Two messages that differ in more, as by a Bcc, both count, and a reply that names no
  invoice and answers only them is unplaced.
- **A bounce** is mail from mailer-daemon or postmaster, in any case, at any domain or none. That reason
  outranks all but being a draft, a copy or set aside.
- **A draft** is known by the mark of Gmail, an IMAP server, Thunderbird, Apple Mail or Outlook.

### Invoice numbers
- A number has a digit. Once two carriers have used one that has a letter, it's recognized by itself in their
  other mail, even in what would be small print. A prefix that's only digits, such as 2026-, also makes
  invoices of dates and amounts that begin so.
- Straight after "invoice", "invoices" or "inv", with or without a colon, a year from 2010 to 2039 needs a
  prefix or a label whether it's alone or joined to an English month's name or its first three letters.
- A slash only ends a number where exactly the letters that began it begin again. It also parts two words
  with no digit that begin with the same two letters, as in "unresolved/unsettled".
- Case, separators and a leading INV don't matter, so INV-1001 is "invoice 1001". Leading zeros do, and so
  does whether there's a separator between two digits. A dispute's title has the number as its history first
  spelled it.

### What is read
- Only the subject and the sender's own text are read: not quotes, forwarded mail or attachments. The HTML
  version is only read if the plain one is missing, blank or only small print.
- A quote is found by ">", by "On Monday at 10:00, Ann wrote:" or by a copy of its header, in English, German,
  French, Spanish, Italian, Portuguese or Dutch. Another line that ends in "wrote:" also begins one if the
  next text has no ">", unless the line is quoted itself or is a "you wrote:" as in README.md. Anything else
  is the sender's own text.
- A form isn't a whole sentence if it's in double quotation marks, next to a semicolon or after a colon. A
  sentence also runs on past a blank line, "..." or an abbreviation such as "i.e.", if no stop has ended it
  and the next word has no capital. No form settles anywhere below the sender's "you wrote:", in any case,
  even if the recalled words are marked with ">".
- "Settled" or "Resolved" with no stop after it may be a heading or a table's cell, so it only settles in a
  text that has no stops and no numbers at all, outside sentences that look like small print.
- Small print is judged a sentence at a time, in a subject too, and a semicolon ends one. Its words count
  inside "viruses/malware" or "virus-free".
- A sentence about another invoice neither settles a dispute nor objects in it. A word of complaint counts
  whatever it's about, and also in a subject that isn't a reply's.
- Words such as "not settled", "we disagree" and "reopen" object, from either side, and a message that objects
  settles nothing. These object just as "we dispute" does: "I dispute", "we are disputing", "we're disputing",
  "we contest", and "we" with "hereby", "formally", "must", "wish to" or "would like to" before "dispute".

### Check lines
- **Mail outside a history** gets one if it names the invoice, or is unplaced and answers the history. So does
  a reply that's unplaced for naming no invoice, or is list mail and names none, if it answers such mail, or
  something that the history or such mail answers. A subject here names an invoice even by "NW 2041",
  "NW-2041/March" or a bare "55310", though such spellings don't place a message.
- Copies, drafts, ignored mail, mail after the report's date, notes between colleagues and a third carrier's
  mail get none. List mail that looks like a note still does. Mail from before the clock started only gets one
  if the invoicing carrier has never written, or if it may have the last word on whether the dispute is
  settled.
- **A bounce** gets its own line, and no other, in each dispute that it names or answers. It gets none if it's
  a draft or a copy, or is dated on a day before the clock started or after the report.
- **A settled dispute** gets a line if the disputing side hasn't said so. After that side's last settlement, a
  message gets "may reopen" if that side complains or speaks of settling in other words, or if either side
  objects to another invoice. So does an earlier objection that answers the settlement, or has its time and
  isn't answered by it. The settlement gets a line too if it doesn't say which invoice, and its message names
  another.
- **Any other dispute** gets "may settle" for the last message that speaks of settling, resolving or
  withdrawing, in a clause that doesn't object, unless a later message objects. "Closed" and "credit note" get
  it too, in a message that doesn't object. It also gets a line if its first sign of a dispute is dated after
  its deadline.

### Decisions
- An ID's case matters, and spaces inside it don't. Mail whose Message-ID has no angle brackets has no ID.
  Whether two messages with one ID are copies is judged as in a report with no decisions.
- A decision passes over drafts even if the other mail with their ID can't be placed, and they're listed as if
  there were no decision. If only drafts have the ID, they count as any mail does, so one can be ignored, and
  two that aren't copies are "more than one message".
- A decision's invoice takes the place of the subject's in a dispute's title too, and in making a bare number
  known. Case, separators and a leading # don't matter. A sentence that names another invoice is still about
  that one.
- A message that's given an invoice gets no Check line in another dispute once it's in a history. Until then,
  the invoices that its real subject names still bring it one. Mail that no decision can place keeps its Check
  lines, unless it's ignored.
- A mark with no invoice leaves the message where it was. Only the mark then settles, objects or has the last
  word, even for a Check line in a history that the message isn't in. Its words bring no "may settle", "may
  reopen" or "may only settle that one" line, but its complaints and phrases still show a dispute or a side.
  `settles` counts as the disputing side's word, whoever sent the message.
- `ignore` outranks every reason but being a copy, and the other messages keep their numbers.
- The file's columns may come in any order and case, and each row needs a cell for each. A line break in a
  note is printed as a space.
