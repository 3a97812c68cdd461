# Notes

## Rules that must always hold
1. Every message is in exactly one dispute, or else is listed as unplaced with the reason, whatever the
   decisions.
2. A message that could belong to two disputes, or to none, is listed and never guessed.
3. The deadline is the invoicing carrier's last message plus exactly the window, in business days
   that skip weekends and declared holidays.
4. A dispute lapses only when the invoicing carrier has written nothing in it for longer than its
   window.
5. Nothing that the disputing side writes restarts the clock.
6. A dispute is only called settled when a whole sentence in one of README.md's forms says so,
   whatever other words people use, or the analyst has decided that a message does, and nobody has
   objected since.
7. Each history is in the order that its messages were sent, whatever their order in the mailbox.
8. An invoice is only given a label when its mail shows a dispute. Its mail is otherwise listed,
   never dropped.
9. Small print never changes a label, a deadline or a Check line. Rule 6 comes first: a form that runs
   on into small print, as in "This is settled; once you take responsibility for this message", isn't
   a whole sentence.
10. A bounce is never in a history, and never restarts a clock.
11. Every decision shows in the report exactly once, and only ever applies to the one message with its
    ID, wherever that is in the mailbox. Drafts don't count if other mail has that ID.
12. No decision changes a message's sender or date. None places a draft, a bounce, a copy, or mail that's
    undated, after the report, not from one listed carrier to one other, or covered by rule 16.
13. A report only shows IDs or decisions if `--ids` or `--decisions` asks for them.
14. Every dispute is printed once, either in full or as a row. Only `--brief` makes rows.
15. `--brief` never changes a label or a deadline, and never hides a Check line.
16. Mail whose From and first Reply-To are different listed carriers' is never in a history.
17. The invoicing carrier's automatic reply never sets an unsettled dispute's deadline without a Check
    line or a decision.

## Other rules
- If the invoicing carrier has never written, the window is counted from the dispute's first message,
  and the report says so.
- The mail that sends the invoice starts the clock. A dispute that's raised long after it is lapsed
  from its first day, with a Check line if its first sign of a dispute is dated after its deadline.
- A lapse isn't final: a late reply from the invoicing carrier opens the dispute again.
- A message that's unplaced because it's about two invoices restarts neither clock. Each dispute may
  then be labeled lapsed, with a Check line.
- Mail outside a history gets a Check line if it names the invoice, or is unplaced and answers the
  history. So does a reply that's unplaced for naming no invoice, if it answers such mail, or
  something that the history or such mail answers.
- For a Check line, a subject names an invoice even by "NW 2041", "NW-2041/March" or a bare "55310".
  Such spellings don't place a message, as they may be another invoice or no invoice.
- A bare 55310 in a message's text gets no Check line, since text is full of figures. A new thread that
  only has it there is unplaced without one.
- Copies, drafts, mail after the report's date, notes between colleagues and a third carrier's mail get
  no Check line, except as below for lists and bounces. Mail from before the clock started only gets one
  if the invoicing carrier has never written, or if it may have the last word on whether the dispute is
  settled.
- Mail under rule 16 "may have come through a list", unless its addresses, date or kind give it another
  reason. If it's left out for that or for its recipients, it gets the Check lines that unplaced mail
  from its Reply-To address would. If it names no invoice, it gets those of a reply that names none.
- If only one of two copies may have come through a list, the other is placed, and gets any decision. If
  the list's is the earlier in the mailbox, it's listed as list mail and not as a copy.
- Either side can settle a dispute alone. There's a Check line if the disputing side hasn't said so. A
  `settles` decision counts as its word, whoever sent the message.
- After the disputing side's last settlement, a message gets a "may reopen" Check line if that side
  complains or speaks of settling in other words, or if either side objects to another invoice. So
  does an earlier objection that answers the settlement, or has its time and isn't answered by it.
- That settlement gets a Check line if it doesn't say which invoice, and its message names another.
- One list of holidays, one time zone and one weekend apply to every contract.
- The day of a message isn't counted in its window. A dispute is open for all of its deadline, and
  lapsed from the next calendar day.
- A message's time comes from its Date header, in `--zone` if that has no zone, and is the later
  time if the clocks showed it twice. Without a readable date, or with one after the report's, it's
  unplaced.
- Among messages with the same time, a reply comes after what it answers. Otherwise the one that's
  less deep in its reply chain comes first, and then the one that's earlier in the mailbox.
- So if a settlement and an objection have the same time, and neither answers the other, the mailbox's
  order may decide the label. If that leaves it settled, there's a Check line.
- A dispute is one invoice between two carriers. The other carrier is the one in To, or in Cc or Bcc
  if To has none. Mail to several other carriers, or only to colleagues or outsiders, is unplaced.
- If two carriers send each other the same number, such as 2026-03, it's taken for one invoice. Mail
  about one can then restart the other's clock, with no Check line.
- Drafts, bounces and second copies of a message are unplaced. Other automatic replies count as usual,
  apart from rule 17's Check line, which comes last. Any decision on the reply clears it.
- A bounce is mail from mailer-daemon or postmaster, in any case, at any domain or none. That reason
  outranks all but being a draft, a copy or set aside.
- A bounce gets its own Check line, and no other, in each dispute that it names or answers. It gets
  none if it's a draft or a copy, or is dated on a day before the clock started or after the report.
- A copy has the same ID, addresses, time and subject, and says the same. Its Reply-To, Auto-Submitted
  header and small print may differ. Two that differ otherwise, as by a Bcc, both count, and a reply that
  names no invoice and answers only them is unplaced.
- A draft is known by the mark of Gmail, an IMAP server, Thunderbird, Apple Mail or Outlook.
- An invoice number has a digit, and begins with INV or a listed prefix, or follows "invoice". Once
  two carriers have used one that has a letter, it's recognized by itself in their other mail.
- Straight after "invoice", "invoices" or "inv", with or without a colon, a year from 2010 to 2039 is no
  number, alone or joined to an English month's name or its first three letters. It's one with a listed
  prefix or a label such as "#", and "Feb-2026" is then recognized like any number that has a letter.
- A slash only ends a number where exactly the letters that began it begin again, as in NW-2041/NW-2042.
- A prefix that's only digits, such as 2026-, also makes invoices of dates and amounts that begin so.
- Case, separators and a leading INV don't matter, so INV-1001 is "invoice 1001". Leading zeros do, and
  so does whether there's a separator between two digits.
- A dispute's title has the number as its history first spelled it.
- A message is a reply if it has reply headers, or a mark such as "Re:" or "AW:" in its subject.
- Only the subject and the sender's own text are read: not quotes, forwarded mail or attachments.
- A quote is found by ">", by "On Monday at 10:00, Ann wrote:" or by a copy of its header, in English,
  German, French, Spanish, Italian, Portuguese or Dutch. Any other is read as the sender's own text.
- Another line that ends in "wrote:" also begins a quote, if the next text has no ">". It doesn't if it's
  quoted itself, or if it ends in "you wrote:" and has no address or time of day such as 10:00.
- Anywhere below such a "you wrote:" of the sender's, in any case, a form only speaks of settling in other
  words. That holds even if the words that it recalls are marked with ">".
- A message's HTML version is only read if its plain one is missing, blank or only small print. A
  single line break doesn't end a sentence in either.
- An invoice in the subject outranks the reply chain. A message with none there follows the one that
  it answers, unless its text names only other invoices, which leaves it unplaced.
- Messages that come before a thread names an invoice join it, if the thread names no other.
- A word of complaint counts whatever is around it, so "no discrepancies" makes a dispute. It also
  counts in a subject that isn't a reply's. An objection has to be about that invoice, or name none.
- A complaint about another invoice makes this one a dispute too, as "NW-2041 is paid. NW-2077 is wrong."
  does in NW-2041's thread.
- A phrase such as "you billed" marks no side in a sentence that has "if".
- With no prefix and no telling phrase, whoever began the mail with "dispute" in the subject is the
  disputing side. If the phrases point both ways, the invoice's mail is unplaced. So it is if they make
  that carrier the invoicing one, unless its first subject says "your dispute".
- A form isn't a whole sentence if it's in double quotation marks, next to a semicolon or after a
  colon. A sentence also runs on past a blank line, "..." or an abbreviation such as "i.e.", if no stop
  has ended it and the next word has no capital.
- "Settled" or "Resolved" with no stop after it may be a heading or a table's cell, so it only settles
  in a text that has no stops and no numbers at all, outside sentences that look like small print.
- Small print is judged a sentence at a time, in a subject too, and a semicolon ends one. Its words count
  inside "viruses/malware" or "virus-free". A known bare number such as AB-7 names an invoice there.
- A sentence about another invoice doesn't settle a dispute. Words such as "not settled", "we disagree"
  and "reopen" object, from either side, and a message that objects settles nothing.
- These object just as "we dispute" does: "I dispute", "we are disputing", "we're disputing", "we
  contest", and "we" with "hereby", "formally", "must", "wish to" or "would like to" before "dispute".
- The "may settle" Check line names the last message that speaks of settling, resolving or withdrawing,
  in a clause that doesn't object, unless a later message objects. "Closed" and "credit note" get it
  too, in a message that doesn't object.
- Disputes are printed in the order that they began, and unplaced messages in the mailbox's order.
- With `--brief`, a settled dispute with no Check line and no Decided line is a row under "Settled
  disputes". The rows are in the order that the disputes began, and `--ids` adds nothing to them. The
  section is between the other disputes and the unplaced messages, and is left out if it's empty. A
  settled dispute with a Decided line is printed in full.

## Other rules for decisions
- An ID's case matters, and spaces inside it don't. Whether two messages with one ID are copies is judged
  as in a report with no decisions. Mail whose Message-ID has no angle brackets has no ID.
- A decision passes over drafts that share its ID with other mail, even if that mail can't be placed, and
  they're listed as if there were no decision. If only drafts have the ID, they count as any mail does, so
  one can be ignored, and two that aren't copies are "more than one message".
- A decision's invoice takes the place of those in the subject, also in a dispute's title and in making
  a bare number known. Case, separators and a leading # don't matter. A sentence that names another
  invoice is still about that one.
- A message that's given an invoice gets no Check line in another dispute once it's in a history. Until
  then, the invoices that its real subject names still bring it one.
- Mail that no decision can place has the same Check lines with any decision but `ignore` as with none.
- A mark with no invoice leaves the message where it was. For a Check line in a history that it isn't
  in, the mark and not the words say whether it may have the last word there.
- A marked message's words bring no "may settle", "may reopen" or "may only settle that one" line. Its
  complaints and phrases still show a dispute or a side, and only its mark can object.
- `ignore` outranks every reason but being a copy. The message gets no Check line, and all else is as if
  it and its copies weren't in the mailbox, though the others keep their numbers.
- The file's columns may come in any order and case, and each row needs a cell for each. A line break in
  a note is printed as a space.
