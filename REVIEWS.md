# Reviews

Bugs 1, 2, 3 and 6 have since been mended, within the limits that README.md gives, and the automatic mail in
the owner's items 1, 2 and 18 now gets a Check line. The rest stand.

## 2027-01-07, after `--brief` was added

I read the code and ran the built program on small mailboxes written by hand. They had quotes, forwards,
HTML, attachments, character sets, odd dates, zones, addresses and invoice numbers, mail through a list,
a mailbox cut short and one given twice, and decisions beside drafts and copies. I also ran 2,000 damaged
copies of the example, 200,000 messages (3 s), one thread of 3,000, and 500,000 pasted call records.
Nothing panicked or was slow. I found no fault in `--brief` itself, or in passing over drafts.

There are five bugs, all in how mail is read. **Each gives a wrong label with no Check line.**

Every run below has `--as-of 2026-03-31` and this list. Mail is plain text, sent at 10:00 UTC in March
2026. Harbor is ann@harbor.example and North is raj@north.example, and each writes to the other.

    domain,window,invoice_prefix
    harbor.example,own,HB-
    north.example,10,NW-

"The opening" is these two messages, which leave NW-2041 with a deadline of March 17:

1. March 2, Harbor, "Dispute NW-2041": We dispute this.
2. March 3, North, in reply, "Re: Dispute NW-2041": We will check.

### Bugs, worst first

**1. Mail through the team's list counts for the wrong carrier, if the writer copies a colleague.**

- Input: the opening, and then North's answer as Harbor's list passes it on:

      From: "'Raj' via Settlements" <settlements@harbor.example>
      To: settlements@harbor.example
      Cc: li@north.example
      Reply-To: raj@north.example
      List-Id: <settlements.harbor.example>
      Date: 27 Mar 2026 10:00:00 +0000
      Subject: Re: Dispute NW-2041

      Our records are attached.

- Right: OPEN, or else unplaced with "would restart the clock", as it is without the Cc line. North wrote
  four days ago, and a dispute only lapses when it's silent (SPEC.md, rule 4).
- Got: LAPSED. North's answer is in the history as Harbor's, with "Wrote last harbor.example (disputing)".
- It also works the other way. Let North dispute HB-7 on March 2, Harbor answer on March 3, and North send
  "Any news?" with those headers on March 27. That's OPEN until April 10, though nothing that the
  disputing side writes may restart the clock (SPEC.md, rule 5). It lapsed after March 17.

**2. After a line that ends in "wrote:", the sender's own words are lost, and with them an objection.**

- Input: the opening, Harbor's reply "This is settled." on March 4, and Harbor's reply on March 20:

      Last week you wrote:

      "A credit note will follow."

      None has come. This is not settled. We dispute NW-2041.

- Right: the last message objects, so it isn't settled (rule 6). NOTES.md lists how a quote is found, and
  says that any other is read as the sender's text. With "you said:" it does object.
- Got: SETTLED, and just a row with `--brief`.
- The same happens if the line is itself quoted, and is the last of the quote:

      On 19 Mar 2026 at 10:00, Raj wrote:
      > No credit is due.
      >
      > On 4 Mar 2026 at 10:00, Ann wrote:

      This is not settled.

**3. Different invoices become one dispute, because their numbers are cut short.**

- Input: three messages from Harbor. March 2, "Dispute: invoice INV/2026/INT/001", and March 3, "Dispute:
  invoice INV/2026/INT/002", each say "We dispute this." On March 4, a reply to the second, with "Re:"
  before its subject, says "This is settled."
- Right: two disputes, with 001 lapsed and 002 settled, as there are with DOM in place of INT.
- Got: one dispute, "INV/2026", SETTLED. The lapsed one is nowhere in the report.
- NW-2026/NWI/001 and NW-2026/NWI/002 become "NW-2026" too. And "invoice 2026 0412" and "invoice 2026 0518"
  become "2026", where mail that can't be told apart should be listed (rule 2).

**4. Mail that's forwarded in Thunderbird's layout is read as the sender's own, unless it's in English.**

- Input: the opening, and Harbor's "Fwd: Dispute NW-2041" on March 5:

      Raj, where is the credit that you promised below?

      -------- Weitergeleitete Nachricht --------
      Betreff: Re: Lisbon
      Datum: Tue, 3 Mar 2026 10:00:00 +0000
      Von: Raj <raj@north.example>
      An: Ann <ann@harbor.example>

      We will credit you. This is settled.

- Right: LAPSED, as with the same header in English. NOTES.md says that forwarded mail isn't read, and that
  a copy of its header is known in German.
- Got: SETTLED, on Harbor's word. So it is in French (Sujet, Date, De, Pour), Spanish (Asunto, Fecha, De,
  Para) and Dutch (Onderwerp, Datum, Van, Aan).

**5. A separator between digits matters, though NOTES.md says that separators don't.**

- Input: March 2, Harbor, "Dispute NW-2026-041": We dispute this. Then a new thread on March 27, North,
  "Your dispute on NW2026041": We will check.
- Right: OPEN, as it is with NW-2041 and NW2041. A test keeps 1-23, 12-3 and 123 apart on purpose. If that
  stays, NOTES.md should say so, and this answer needs a Check line.
- Got: LAPSED. North's answer is unplaced, as "it names no invoice".

### For the owner to decide

These may be deliberate, but each gave a label that could mislead, with no Check line. README.md or
NOTES.md names the first seven.

1. North's out-of-office reply to Harbor's chaser turns a lapsed dispute into an open one. So Harbor can
   restart the clock just by writing.
2. So does a bounce from Exchange's own address, `MicrosoftExchange329e…@north.example`, with the subject
   "Undeliverable: Dispute NW-2041". Only mailer-daemon and postmaster are known.
3. After a settlement, North's footer "To reopen this ticket, reply to this email." makes it LAPSED.
4. After a settlement, Harbor's "The credit never came. We are withholding payment again." leaves it SETTLED.
5. A paid invoice is LAPSED if it's answered with "No discrepancies, paid today.", or with "NW-2041 is
   paid. NW-2077 is wrong." NW-2077 then appears nowhere in the report.
6. If both carriers send an invoice 2026-03, North's "Received, thanks." for Harbor's restarts the clock
   on North's.
7. A dispute on invoice 55310 lapses over an answer in a new thread that says "About 55310: we will check."
8. An objection after a settlement isn't read, so the dispute stays SETTLED, if it's a PS below a "-- "
   signature, is indented by `<blockquote>` in mail that's only HTML, or is under a notice's own From, To
   and Subject lines.
9. A list of answers settles the whole dispute: "1. Resolved." and then "2. We need the call records before
   we pay."
10. A draft with a translated Gmail label, such as "Entwürfe", counts as sent, and can settle a dispute. I
    had no real export to show whether Gmail writes that.

## 2027-01-07, a second look

I looked where the review above didn't: which carrier is taken to have sent the invoice, subjects that
change in a reply, punctuation, lists and pasted records, decisions that move a message, and the holidays
file. I also tried mbox separators and joined files, inline attachments, a link, a full disk, and the
report piped back in. A chain of 5,000 disputes, 100 statements of 3,000 invoices, 50,000 messages with one
ID and a sentence of 300,000 numbers each took under a second. Nothing panicked. All the mail was written
by hand or generated, and none was a real export.

There are seven more bugs. **Each gives a wrong label with no Check line.** The list, the dates and "the
opening" are as above. "The settlement" is the opening, and then Harbor's reply "This is settled." on
March 4.

### Bugs, worst first

**6. "Our dispute team" swaps the two sides, if the invoice has no prefix.**

- Input: March 2, Harbor, "Dispute: invoice 55310": The Lisbon rate is wrong. Then North's reply on
  March 27: Our dispute team will look into it.
- Right: OPEN and invoiced by North, as with "Our billing team", or else listed as unclear (README.md).
  North wrote four days ago (rule 4).
- Got: LAPSED, "Invoiced by harbor.example, going by message #2". No decision names a side, and `neither`
  on #2 leaves it LAPSED.
- If North's reply is on March 3, and Harbor asks "Any news?" on March 27, it's OPEN until April 10. The
  disputing side has restarted the clock (rule 5).
- The sides also swap if North just says "We will check.", and Harbor's first message adds "Please pass
  this to your dispute team." or "We billed our customers for only half as many."

**7. An objection in the subject isn't read if the message is a reply, even if the sender wrote that subject.**

- Input: the settlement. On March 20 Harbor replies to it, changes the subject to "NW-2041 is not settled",
  and writes "The call records are attached."
- Right: not settled (rule 6), as when the same message has no In-Reply-To, or at least "may reopen". No
  earlier message has that subject. NOTES.md says that the subject is read, and only excepts a reply's for
  words of complaint.
- Got: SETTLED, and with `--brief` a row that doesn't show the subject.
- So a dispute can be settled before it's raised. North sends "Invoice NW-2041" on March 2. Harbor replies
  on March 3, "The PDF would not open, but I found it on the portal. This is resolved." On March 5 it replies
  again, as "Dispute NW-2041": Our claim form is attached. That's SETTLED.

**8. A pasted call trace hides the rest of the sender's text.**

- Input: the settlement, and Harbor's reply on March 20:

      Sample call:

      From: <sip:+4420@10.0.0.1>
      To: <sip:+351@10.0.0.2>

      This is not settled. We dispute NW-2041.

- Right: it objects (rule 6), as it does with "From: +4420" and "To: +351". That's no earlier mail's header.
- Got: SETTLED. So it is with "From: 1 Feb", "To: 28 Feb" and "Sent: 4100 minutes" as the pasted lines.
- In a first message, "Invoice NW-2041", the trace hides "We dispute this.", and the mail is unplaced.

**9. An objection is missed if a slash or a dash touches its last word.**

- Input: the settlement, and Harbor's reply on March 20: This is not settled/resolved.
- Right: "not settled" objects (NOTES.md), as it does with spaces around the slash. Failing that, it speaks
  of settling, which gets "may reopen".
- Got: SETTLED. So it is with "This is not settled–the credit never came.", which has an en dash, and with
  "We do not accept/agree with the credit."

**10. An offer with a condition, or a quotation, settles the dispute.**

- Input: the opening, and Harbor's reply on March 20:

      If you send the credit:

      1. We withdraw the dispute.
      2. We pay.

- Right: LAPSED with "may settle", as it is with "1)" or with no numbers. NOTES.md says that a form isn't a
  whole sentence after a colon, or in double quotation marks (rule 6).
- Got: SETTLED. So it is with this, though not if the blank line is taken out:

      You said "We have checked the records.

      This is settled." Where is the credit?

**11. A file's name swaps the two sides, if a carrier's prefix is INV.**

- Input: a list in which Harbor's prefix is `INV` and North has none. March 2, Harbor, "Dispute: invoice
  55310": We dispute this. See Invoice_55310.pdf. Then North's reply on March 27: We will check.
- Right: OPEN and invoiced by North, as with "See 55310.pdf." The number is 55310, which has no prefix, and
  Harbor says that it disputes it (rule 4).
- Got: LAPSED, "Invoiced by harbor.example, going by the prefix INV". With the prefix `INV-`, one mention
  of "INV-55310" swaps them too, though NOTES.md says that a leading INV doesn't matter.

**12. Forwarded mail is read as the sender's own if its header is on the same line as its title.**

- Input: the opening, and Harbor's reply on March 20:

      Where is the credit?

      ----- Forwarded Message ----- From: Raj <raj@north.example>To: Ann <ann@harbor.example>Sent: Tuesday, March 3, 2026Subject: Re: Lisbon
      We checked. This is settled.

- Right: LAPSED, as with a line break before "From:". NOTES.md says that forwarded mail isn't read.
- Got: SETTLED, on Harbor's word. So it is with "-------- Original message --------From: Raj …". These are
  the plain versions of Yahoo's and Samsung's mail as I remember them, and I had no sample of either.

### For the owner to decide

None of these got a Check line either. README.md or NOTES.md names the first six.

11. North answers two disputes at once, as "NW-2041 and NW-2042". A decision can only give that to one of
    them. The other then stays LAPSED, and loses its Check line. Likewise a slip such as NW-2401 in a
    decision takes an answer out of NW-2041's history, and NW-2041 doesn't say so.
12. North replies in the thread, but as "Your dispute, case NW-C881". That becomes a dispute of its own, and
    NW-2041 lapses.
13. North's answer is taken for a note between colleagues if it's to billing@north.example, with Harbor only
    in a Bcc that the received copy doesn't show. The dispute lapses.
14. North's answer with a wrong year, 2027 or 1970, doesn't count. And if Harbor's withdrawal is dated two
    minutes before the objection that it answers, the dispute lapses.
15. An objection isn't read if the plain version only says "Please view this message in HTML." Nor does
    anything warn that a message after a settlement is encrypted, and wasn't read at all.
16. A form settles in single quotation marks: 'This is settled.' Those were your words. Where is the credit?
17. It also settles if it's struck out or hidden in HTML, is an unticked "[ ] Resolved.", or answers a quoted
    question about something else, such as "> Can you log in now?"
18. North's receipt "Not read: Dispute NW-2041", for mail that was deleted unread, restarts the clock.
19. The holiday "2026-03-16 Spring holiday (until 2026-03-17)" is taken as one day, so the deadline is a
    day early. "2026-03-16 to 2026-03-17" is refused.
20. If two exports are joined, and the first has no last line break or the second begins with a byte order
    mark, the second's first message is taken for part of the one before it. It's nowhere in the report.
