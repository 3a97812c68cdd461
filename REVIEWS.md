# Reviews

## 2027-01-07, after `--brief` was added

I read the code and ran the built program on small mailboxes written by hand. They had quotes, forwards,
HTML, attachments, character sets, odd dates, zones, addresses and invoice numbers, mail through a list,
a mailbox cut short and one given twice, and decisions beside drafts and copies. I also ran 2,000 damaged
copies of the example, 200,000 messages (3 s), one thread of 3,000, and 500,000 pasted call records.
Nothing panicked or was slow. I found no fault in `--brief` itself, or in passing over drafts.

There are five bugs, all in how mail is read. **Each gives a wrong label with no Check line.**

Every run below has `--as-of 2026-03-31` and this list. Mail is plain text, sent at 10:00 UTC in March
2026. Harbor is ann@harbor.example and North is raj@north.example, and each writes to the other.

    domain,window,invoice_prefix
    harbor.example,own,HB-
    north.example,10,NW-

"The opening" is these two messages, which leave NW-2041 with a deadline of March 17:

1. March 2, Harbor, "Dispute NW-2041": We dispute this.
2. March 3, North, in reply, "Re: Dispute NW-2041": We will check.

### Bugs, worst first

**1. Mail through the team's list counts for the wrong carrier, if the writer copies a colleague.**

- Input: the opening, and then North's answer as Harbor's list passes it on:

      From: "'Raj' via Settlements" <settlements@harbor.example>
      To: settlements@harbor.example
      Cc: li@north.example
      Reply-To: raj@north.example
      List-Id: <settlements.harbor.example>
      Date: 27 Mar 2026 10:00:00 +0000
      Subject: Re: Dispute NW-2041

      Our records are attached.

- Right: OPEN, or else unplaced with "would restart the clock", as it is without the Cc line. North wrote
  four days ago, and a dispute only lapses when it's silent (SPEC.md, rule 4).
- Got: LAPSED. North's answer is in the history as Harbor's, with "Wrote last harbor.example (disputing)".
- It also works the other way. Let North dispute HB-7 on March 2, Harbor answer on March 3, and North send
  "Any news?" with those headers on March 27. That's OPEN until April 10, though nothing that the
  disputing side writes may restart the clock (SPEC.md, rule 5). It lapsed after March 17.

**2. After a line that ends in "wrote:", the sender's own words are lost, and with them an objection.**

- Input: the opening, Harbor's reply "This is settled." on March 4, and Harbor's reply on March 20:

      Last week you wrote:

      "A credit note will follow."

      None has come. This is not settled. We dispute NW-2041.

- Right: the last message objects, so it isn't settled (rule 6). NOTES.md lists how a quote is found, and
  says that any other is read as the sender's text. With "you said:" it does object.
- Got: SETTLED, and just a row with `--brief`.
- The same happens if the line is itself quoted, and is the last of the quote:

      On 19 Mar 2026 at 10:00, Raj wrote:
      > No credit is due.
      >
      > On 4 Mar 2026 at 10:00, Ann wrote:

      This is not settled.

**3. Different invoices become one dispute, because their numbers are cut short.**

- Input: three messages from Harbor. March 2, "Dispute: invoice INV/2026/INT/001", and March 3, "Dispute:
  invoice INV/2026/INT/002", each say "We dispute this." On March 4, a reply to the second, with "Re:"
  before its subject, says "This is settled."
- Right: two disputes, with 001 lapsed and 002 settled, as there are with DOM in place of INT.
- Got: one dispute, "INV/2026", SETTLED. The lapsed one is nowhere in the report.
- NW-2026/NWI/001 and NW-2026/NWI/002 become "NW-2026" too. And "invoice 2026 0412" and "invoice 2026 0518"
  become "2026", where mail that can't be told apart should be listed (rule 2).

**4. Mail that's forwarded in Thunderbird's layout is read as the sender's own, unless it's in English.**

- Input: the opening, and Harbor's "Fwd: Dispute NW-2041" on March 5:

      Raj, where is the credit that you promised below?

      -------- Weitergeleitete Nachricht --------
      Betreff: Re: Lisbon
      Datum: Tue, 3 Mar 2026 10:00:00 +0000
      Von: Raj <raj@north.example>
      An: Ann <ann@harbor.example>

      We will credit you. This is settled.

- Right: LAPSED, as with the same header in English. NOTES.md says that forwarded mail isn't read, and that
  a copy of its header is known in German.
- Got: SETTLED, on Harbor's word. So it is in French (Sujet, Date, De, Pour), Spanish (Asunto, Fecha, De,
  Para) and Dutch (Onderwerp, Datum, Van, Aan).

**5. A separator between digits matters, though NOTES.md says that separators don't.**

- Input: March 2, Harbor, "Dispute NW-2026-041": We dispute this. Then a new thread on March 27, North,
  "Your dispute on NW2026041": We will check.
- Right: OPEN, as it is with NW-2041 and NW2041. A test keeps 1-23, 12-3 and 123 apart on purpose. If that
  stays, NOTES.md should say so, and this answer needs a Check line.
- Got: LAPSED. North's answer is unplaced, as "it names no invoice".

### For the owner to decide

These may be deliberate, but each gave a label that could mislead, with no Check line. README.md or
NOTES.md names the first seven.

1. North's out-of-office reply to Harbor's chaser turns a lapsed dispute into an open one. So Harbor can
   restart the clock just by writing.
2. So does a bounce from Exchange's own address, `MicrosoftExchange329e…@north.example`, with the subject
   "Undeliverable: Dispute NW-2041". Only mailer-daemon and postmaster are known.
3. After a settlement, North's footer "To reopen this ticket, reply to this email." makes it LAPSED.
4. After a settlement, Harbor's "The credit never came. We are withholding payment again." leaves it SETTLED.
5. A paid invoice is LAPSED if it's answered with "No discrepancies, paid today.", or with "NW-2041 is
   paid. NW-2077 is wrong." NW-2077 then appears nowhere in the report.
6. If both carriers send an invoice 2026-03, North's "Received, thanks." for Harbor's restarts the clock
   on North's.
7. A dispute on invoice 55310 lapses over an answer in a new thread that says "About 55310: we will check."
8. An objection after a settlement isn't read, so the dispute stays SETTLED, if it's a PS below a "-- "
   signature, is indented by `<blockquote>` in mail that's only HTML, or is under a notice's own From, To
   and Subject lines.
9. A list of answers settles the whole dispute: "1. Resolved." and then "2. We need the call records before
   we pay."
10. A draft with a translated Gmail label, such as "Entwürfe", counts as sent, and can settle a dispute. I
    had no real export to show whether Gmail writes that.
