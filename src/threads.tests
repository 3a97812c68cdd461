// What the tool makes of one thread of mail between Harbor and North.
import server/scenarios
import ./analysis { Analysis }
import ./helpers {
  analysis_of, dispute_then, expect_report, harbor, html, is_dispute, labels, letter, north, reply,
  south, thread,
}
import ./samples { monday }

const chaser_report = """
  Disputes as of 2026-04-10 (UTC): 0 open, 0 settled, 1 lapsed
  Messages: 2 placed, 0 unplaced

  Invoice NW-2041: LAPSED, to be checked
    Invoiced by    north.example, going by the prefix NW-
    Disputed by    harbor.example
    Wrote last     harbor.example (disputing), on 2026-03-04
    Window closes  2026-03-16, 10 business days after the first message, as north.example has never written
    Check          #2 may settle this, but doesn't say so plainly
    #1  2026-03-02 10:00  disputing  objects  ann@harbor.example  Dispute: invoice NW-2041
    #2  2026-03-04 10:00  disputing  -        ann@harbor.example  Re: Dispute: invoice NW-2041

  """

test "a chaser doesn't settle a dispute" with scenarios {
  mailbox = dispute_then([(harbor, "4 Mar", "Please let us know as soon as this is resolved.")])
  expect_report(mailbox, "2026-04-10", chaser_report)
}

test "a demand for payment doesn't settle a dispute" with scenarios {
  mailbox = dispute_then([(north, "4 Mar", "We ask that this invoice is settled within 7 days.")])
  report = """
    Disputes as of 2026-03-18 (UTC): 1 open, 0 settled, 0 lapsed
    Messages: 2 placed, 0 unplaced

    Invoice NW-2041: OPEN, to be checked
      Invoiced by    north.example, going by the prefix NW-
      Disputed by    harbor.example
      Wrote last     north.example (invoicing), on 2026-03-04
      Window closes  2026-03-18, 10 business days after north.example last wrote, on 2026-03-04
      Check          #2 may settle this, but doesn't say so plainly
      #1  2026-03-02 10:00  disputing  objects  ann@harbor.example  Dispute: invoice NW-2041
      #2  2026-03-04 10:00  invoicing  -        raj@north.example   Re: Dispute: invoice NW-2041

    """
  expect_report(mailbox, "2026-03-18", report)
}

test "no other talk of resolving settles a dispute" with scenarios {
  mailbox = dispute_then([
    (harbor, "9 Mar", "We are withholding payment till this dispute is resolved."),
    (harbor, "10 Mar", "Please mark this dispute as resolved."),
    (harbor, "11 Mar", "We look forward to having this resolved."),
    (harbor, "12 Mar", "We doubt this is resolved."),
    (harbor, "13 Mar", "Your portal shows this dispute as resolved, which is wrong."),
  ])
  report = """
    Disputes as of 2026-03-17 (UTC): 0 open, 0 settled, 1 lapsed
    Messages: 6 placed, 0 unplaced

    Invoice NW-2041: LAPSED, to be checked
      Invoiced by    north.example, going by the prefix NW-
      Disputed by    harbor.example
      Wrote last     harbor.example (disputing), on 2026-03-13
      Window closes  2026-03-16, 10 business days after the first message, as north.example has never written
      Check          #6 may settle this, but doesn't say so plainly
      #1  2026-03-02 10:00  disputing  objects  ann@harbor.example  Dispute: invoice NW-2041
      #2  2026-03-09 10:00  disputing  -        ann@harbor.example  Re: Dispute: invoice NW-2041
      #3  2026-03-10 10:00  disputing  -        ann@harbor.example  Re: Dispute: invoice NW-2041
      #4  2026-03-11 10:00  disputing  -        ann@harbor.example  Re: Dispute: invoice NW-2041
      #5  2026-03-12 10:00  disputing  -        ann@harbor.example  Re: Dispute: invoice NW-2041
      #6  2026-03-13 10:00  disputing  -        ann@harbor.example  Re: Dispute: invoice NW-2041

    """
  expect_report(mailbox, "2026-03-17", report)
}

test "a plain sentence in a longer letter settles a dispute" with scenarios {
  mailbox = dispute_then([
    (
      harbor,
      "4 Mar",
      "Hello Raj,\n\nThe credit has arrived. The dispute on invoice NW-2041 is now\n"
        + "settled in full.\n\nRegards,\nAnn",
    ),
  ])
  report = """
    Disputes as of 2026-04-10 (UTC): 0 open, 1 settled, 0 lapsed
    Messages: 2 placed, 0 unplaced

    Invoice NW-2041: SETTLED
      Invoiced by    north.example, going by the prefix NW-
      Disputed by    harbor.example
      Wrote last     harbor.example (disputing), on 2026-03-04
      Window closes  2026-03-16, 10 business days after the first message, as north.example has never written
      #1  2026-03-02 10:00  disputing  objects  ann@harbor.example  Dispute: invoice NW-2041
      #2  2026-03-04 10:00  disputing  settles  ann@harbor.example  Re: Dispute: invoice NW-2041

    """
  expect_report(mailbox, "2026-04-10", report)
}

test "a chaser that's wrapped in HTML doesn't settle a dispute" with scenarios {
  mailbox = dispute_then(
    [(harbor, "4 Mar", "Please let us know as soon as<br>this is resolved.")],
    reply_headers: html,
  )
  expect_report(mailbox, "2026-04-10", chaser_report)
}

fn paid_invoice_then(rows: List<(Str, Str, Str)>) -> Text {
  opening: List<(Str, Str, Str)> = [
    (north, "2 Mar", "Please find attached our invoice. If you dispute a charge, tell us."),
    (harbor, "3 Mar", "Received, thanks. Paid today.\n\n> If you dispute a charge, tell us."),
  ]
  thread("Invoice NW-2041", opening + rows)
}

test "an invoice that nobody disputed gets no label" with scenarios {
  mailbox = paid_invoice_then([]) + thread(
    "Invoice NW-2077",
    [(north, "2 Apr", "Please find attached our invoice.")],
    first_id: 3,
  )
  report = """
    Disputes as of 2026-04-10 (UTC): 0 open, 0 settled, 0 lapsed
    Messages: 0 placed, 3 unplaced

    Unplaced messages
      #1  2026-03-02 10:00  raj@north.example  Invoice NW-2041
        its invoice was answered, but nothing says that it's disputed
      #2  2026-03-03 10:00  ann@harbor.example  Re: Invoice NW-2041
        its invoice was answered, but nothing says that it's disputed
      #3  2026-04-02 10:00  raj@north.example  Invoice NW-2077
        nobody has disputed its invoice

    """
  expect_report(mailbox, "2026-04-10", report)
}

test "a later complaint brings all of an invoice's mail into its history" with scenarios {
  mailbox = paid_invoice_then([
    (harbor, "5 Mar", "We have since found discrepancies in the mobile minutes."),
  ])
  report = """
    Disputes as of 2026-03-17 (UTC): 0 open, 0 settled, 1 lapsed
    Messages: 3 placed, 0 unplaced

    Invoice NW-2041: LAPSED
      Invoiced by    north.example, going by the prefix NW-
      Disputed by    harbor.example
      Wrote last     harbor.example (disputing), on 2026-03-05
      Window closes  2026-03-16, 10 business days after north.example last wrote, on 2026-03-02
      #1  2026-03-02 10:00  invoicing  -  raj@north.example   Invoice NW-2041
      #2  2026-03-03 10:00  disputing  -  ann@harbor.example  Re: Invoice NW-2041
      #3  2026-03-05 10:00  disputing  -  ann@harbor.example  Re: Invoice NW-2041

    """
  expect_report(mailbox, "2026-03-17", report)
}

test "the invoicing carrier can show that there's a dispute" with scenarios {
  mailbox =
    paid_invoice_then([(north, "6 Mar", "We have logged your dispute, following your call.")])
  report = """
    Disputes as of 2026-03-20 (UTC): 1 open, 0 settled, 0 lapsed
    Messages: 3 placed, 0 unplaced

    Invoice NW-2041: OPEN
      Invoiced by    north.example, going by the prefix NW-
      Disputed by    harbor.example
      Wrote last     north.example (invoicing), on 2026-03-06
      Window closes  2026-03-20, 10 business days after north.example last wrote, on 2026-03-06
      #1  2026-03-02 10:00  invoicing  -  raj@north.example   Invoice NW-2041
      #2  2026-03-03 10:00  disputing  -  ann@harbor.example  Re: Invoice NW-2041
      #3  2026-03-06 10:00  invoicing  -  raj@north.example   Re: Invoice NW-2041

    """
  expect_report(mailbox, "2026-03-20", report)
}

test "each word of complaint makes a dispute, but only in the billed carrier's own text" {
  complaints = "dispute disputes disputed disputing contest contests contested contesting disagree "
    + "disagrees disagreed disagreeing disagreement disagreements reject rejects rejected rejecting "
    + "rejection rejections overcharge overcharges overcharged overcharging overbill overbills "
    + "overbilled overbilling discrepancy discrepancies incorrect incorrectly wrong wrongly WRONG "
    + "wrongful over-charged wrongly-rated missing/incorrect"
  for word in complaints.words() {
    expect is_dispute(paid_invoice_then([(harbor, "5 Mar", "If so, line 4: {word}?")]))
    expect not is_dispute(paid_invoice_then([(harbor, "5 Mar", "> Line 4: {word}")]))
    expect not is_dispute(paid_invoice_then([(north, "5 Mar", "Line 4: {word}")]))
  }

  lookalike = each("undisputed", "uncontested", "contestant", "correct", "wrongdoing")
  expect not is_dispute(paid_invoice_then([(harbor, "5 Mar", "It is {lookalike}.")]))
}

test "a complaint in a subject counts for the carrier that wrote it" {
  expect is_dispute(thread("Overcharge on NW-2041", [(harbor, "2 Mar", "See line 4.")]))
  expect not is_dispute(thread("NW-2041 replaces an incorrect one", [
    (north, "2 Mar", ""),
    (harbor, "3 Mar", "Paid."),
  ]))
}

test "a complaint counts wherever it is in the invoice's mail" {
  expect is_dispute(paid_invoice_then([(harbor, "5 Mar", "The rate is wrong, as in NW-2040.")]))
  expect is_dispute(paid_invoice_then([(north, "5 Mar", "Call us if your dispute is urgent.")]))
}

// Outlook writes each of a table's cells as a paragraph.
test "a column that's headed Settled doesn't settle a dispute" {
  body = "Our figures:\n\nInvoice\n\nDisputed\n\nSettled\n\nOutstanding\n\n"
    + "NW-2041\n\n4,200.00\n\n0.00\n\n4,200.00"
  expect labels(dispute_then([(harbor, "4 Mar", body)])) == ["NW-2041 lapsed, may_settle(2)"]
}

// Harbor disputes NW-2041, and then writes each of `bodies`, the last with one more header line.
fn harbor_then_writes(bodies: [Str], header: Str) -> Text {
  last = bodies.size - 1
  dispute_then(bodies[..last].map(body => (harbor, "4 Mar", body)))
    + letter(last + 2, harbor, "4 Mar", reply, bodies[last], answers: last + 1, headers: header)
}

test "a line break in HTML doesn't cut a sentence in two" {
  chaser = "Please let us know as soon as<br>Invoice NW-2041 is settled."
  expect labels(harbor_then_writes([chaser], html)) == ["NW-2041 lapsed, may_settle(2)"]
  expect labels(
    harbor_then_writes(["Settled.", "No credit came, so this is not<br>settled."], html)
  ) == ["NW-2041 lapsed"]
}

test "quoted lines in preformatted HTML aren't the sender's" {
  body = "<pre>Why do you say so?\n\n&gt; Hello.\n&gt; This is settled.\n</pre>"
  expect labels(harbor_then_writes([body], html)) == ["NW-2041 lapsed"]
}

test "an objection in HTML is read if the plain version is blank" {
  body = "--b\nContent-Type: text/plain\n\n\n--b\nContent-Type: text/html\n\nNot settled.\n--b--"
  header = "Content-Type: multipart/alternative; boundary=b"
  expect labels(harbor_then_writes(["Settled.", body], header)) == ["NW-2041 lapsed"]
}

test "mail that's included under a German or a French header isn't the sender's" {
  german =
    "The credit has not come.\n\nVon: Raj <raj@north.example>\nGesendet: 4. März 2026 10:00\n"
      + "An: Ann\nBetreff: Re: Dispute\n\nThis is settled."
  expect labels(dispute_then([(north, "4 Mar", "This is settled."), (harbor, "5 Mar", german)]))
    == ["NW-2041 settled, one_sided"]

  french = "Thanks.\n\nDe\u{a0}: Ann <ann@harbor.example>\nEnvoyé\u{a0}: 2 mars 2026 10:00\n"
    + "À\u{a0}: Raj\nObjet\u{a0}: Dispute\n\nWe dispute 4,200 minutes."
  expect labels(dispute_then([(harbor, "4 Mar", "This is settled."), (north, "5 Mar", french)]))
    == ["NW-2041 settled"]
}

test "the name of whoever is quoted isn't a complaint" {
  body = "Paid.\n\nOn Mon, 2 Mar 2026 at 10:00, North <disputes@north.example> wrote:\n> Attached."
  expect not is_dispute(paid_invoice_then([(harbor, "5 Mar", body)]))
}

test "a billing period isn't an included message's header" {
  body = "From: 1 March\nTo: 31 March\n\nThis is not settled."
  expect labels(dispute_then([(harbor, "4 Mar", "Settled."), (harbor, "5 Mar", body)]))
    == ["NW-2041 lapsed"]
}

test "a withdrawal that was drafted in Thunderbird and never sent settles nothing" {
  header = "X-Mozilla-Draft-Info: internal/draft; vcard=0; receipt=0"
  expect labels(harbor_then_writes(["We withdraw the dispute."], header)) == ["NW-2041 lapsed"]
}

test "saying that an invoice is settled isn't an objection" {
  sentence = each(
    "Invoice No. NW-2041 has been settled by transfer.",
    "As far as we are concerned this is settled.",
  )
  expect not is_dispute(paid_invoice_then([(harbor, "5 Mar", sentence)]))
  expect labels(dispute_then([(harbor, "4 Mar", sentence)])) == ["NW-2041 lapsed, may_settle(2)"]
}

test "a sentence that objects to one thing and settles another gets a Check line" {
  sentence = each(
    "We have no further claims and consider this settled.",
    "We disagree with the rate, but we withdraw the dispute.",
  )
  expect labels(dispute_then([(harbor, "4 Mar", sentence)])) == ["NW-2041 lapsed, may_settle(2)"]
}

test "a settled dispute that's raised again gets a Check line" {
  body = each(
    "The credit never came. Our dispute stands.",
    "We intend to dispute NW-2041.",
    "The corrected invoice is still wrong.",
    "We do not accept credit note NW-9001.",
    "We retract our withdrawal.",
  )
  expect labels(dispute_then([(harbor, "4 Mar", "Settled."), (harbor, "5 Mar", body)]))
    == ["NW-2041 settled, may_reopen(3)"]
}

test "so does one whose settlement is denied in an answer that a slow clock dated earlier" {
  expect labels(dispute_then([(harbor, "4 Mar", "Settled."), (north, "3 Mar", "Not settled.")]))
    == ["NW-2041 settled, may_reopen(3)"]
}

test "and one whose settlement has the same time as an objection that it doesn't answer" {
  objected = dispute_then([(north, "4 Mar", "Not settled.")])
  expect labels(objected + letter(3, harbor, "4 Mar", reply, "Settled.", answers: 2))
    == ["NW-2041 settled"]
  expect labels(objected + letter(3, harbor, "4 Mar", reply, "Settled.", answers: 1))
    == ["NW-2041 settled, may_reopen(2)"]
}

test "and one whose settlement may be another invoice's" {
  body = "The credit for NW-2077 came today. This is settled."
  expect labels(dispute_then([(harbor, "4 Mar", body)]))
    == ["NW-2041 settled, may_settle_another(2)"]
}

test "NW-2041's isn't another invoice" {
  answer = thread("NW-2041's rates", [(north, "30 Mar", "We are checking.")], first_id: 2)
  expect labels(dispute_then([]) + answer) == ["NW-2041 open"]
  expect labels(dispute_then([
    (harbor, "4 Mar", "Settled."),
    (harbor, "5 Mar", "NW-2041\u{2019}s balance is not settled."),
  ])) == ["NW-2041 lapsed"]
}

test "an answer that has the invoice's number in an unknown spelling gets a Check line" {
  subject =
    each("NW-2041/March", "NW-2041\u{2013}update", "Query-NW-2041", "NW 2041", "NW-2041/2042")
  answer = thread(subject, [(north, "30 Mar", "We are checking.")], first_id: 2)
  expect labels(dispute_then([]) + answer) == ["NW-2041 lapsed, may_restart(2)"]
}

test "so does one whose subject has a number that's all digits, by itself" {
  mailbox = thread("Dispute: invoice 55310", [(harbor, "2 Mar", "")])
    + thread("Your query on 55310", [(north, "30 Mar", "We are checking.")], first_id: 2)
  expect labels(mailbox) == ["55310 lapsed, may_restart(2)"]
}

table Affix | before: Str | after: Str {
  nothing   | ""          | ""
  space     | "March "    | " update"
  dash      | "Query-"    | "-update"
  slash     | "Re/"       | "/March"
  file      | "notes_"    | "_v2.pdf"
  other     | "HB-0877/"  | "/HB-0877"
  digits    | "12."       | ",2042"
  marks     | "(#"        | "'s)"
}

test "whatever is around its number, an answer in time is counted or pointed out" (
  left: Affix,
  right: Affix,
) {
  number = each("NW-2041", "55310", "AB/2026/7")
  spelled = number.replace("-", each("-", " ", "", "_"))
  mailbox = thread("Dispute: invoice {number}", [(harbor, "2 Mar", "We dispute it.")])
    + thread("{left.before}{spelled}{right.after}", [(north, "30 Mar", "")], first_id: 2)
  expect ["{number} open", "{number} lapsed, may_restart(2)"].has(labels(mailbox)[0])
}

// Harbor disputes two invoices that have no listed prefix, settles AB-7 and writes there again.
fn labels_after_two_codes(body: Str) -> List<Text> {
  labels(
    thread("Dispute: invoice AB-7", [
      (harbor, "2 Mar", ""),
      (harbor, "4 Mar", "Settled."),
      (harbor, "5 Mar", body),
    ]) + thread("Dispute: invoice AB-8", [(harbor, "2 Mar", "")], first_id: 4)
  )
}

test "an objection to one invoice isn't taken for another's, though its number is bare" {
  expect labels_after_two_codes("AB-8 is not settled.")
    == ["AB-7 settled, may_reopen(3)", "AB-8 lapsed, may_belong(3)"]
  expect labels_after_two_codes("AB-7 is not settled, and nor is invoice AB-8.")[0] == "AB-7 lapsed"
}

table Remark    | text: Str {
  settles       | "This is settled."
  settles_one   | "ONE is settled."
  denies_one    | "ONE is not settled."
  denies_both   | "ONE is not settled, and nor is invoice TWO."
  disputes_one  | "We dispute ONE."
  hopes         | "We hope to resolve ONE."
  settles_after | "We have paid ONE. This is settled."
}

data Note { remark: Remark, is_from_north: Bool, is_swapped: Bool }
type Notes = List<Note> where it.size <= 6

test "a known number means the same with or without the word invoice" (notes: Notes) {
  [bare, labeled] = ["", "invoice "].map(label => {
    replies = notes.map(note => {
      (one, two) = if note.is_swapped { ("AB-8", "AB-7") } else { ("AB-7", "AB-8") }
      note.remark.text.replace("ONE", "{label}{one}").replace("TWO", two)
    })

    var rows: List<(Str, Str, Str)> = [(harbor, "2 Mar", "")]
    for at, note in notes {
      rows.push((if note.is_from_north { north } else { harbor }, "4 Mar", replies[at]))
    }

    labels(
      thread("Dispute: invoice AB-7", rows)
        + thread("Dispute: invoice AB-8", [(harbor, "2 Mar", "")], first_id: 9)
    )
  }) else panic("there are two labels")

  expect bare == labeled
}

test "an answer whose reply headers are missing doesn't make its sender the disputing side" {
  answer = thread("RE:Dispute invoice 55310", [(north, "2 Mar", "We are checking.")])
  expect labels(answer) == []
}

test "an audit of invoices doesn't make the billed carrier the invoicing one" with scenarios {
  mailbox = thread(
    "Dispute: invoice 55310",
    [
      (harbor, "2 Mar", "Our invoice audit found a wrong rate."),
      (south, "4 Mar", "Looking."),
      (harbor, "1 Apr", "Any news?"),
    ],
    other: south,
  )
  report = """
    Disputes as of 2026-04-10 (UTC): 0 open, 0 settled, 0 lapsed
    Messages: 0 placed, 3 unplaced

    Unplaced messages
      #1  2026-03-02 10:00  ann@harbor.example  Dispute: invoice 55310
        both carriers seem to have sent its invoice
      #2  2026-03-04 10:00  mei@south.example  Re: Dispute: invoice 55310
        both carriers seem to have sent its invoice
      #3  2026-04-01 10:00  ann@harbor.example  Re: Dispute: invoice 55310
        both carriers seem to have sent its invoice

    """
  expect_report(mailbox, "2026-04-10", report)
}

test "a dispute that's formally raised again is open" with scenarios {
  mailbox = dispute_then([
    (harbor, "3 Mar", "This dispute is settled."),
    (harbor, "4 Mar", "We hereby dispute NW-2041."),
  ])
  report = """
    Disputes as of 2026-03-10 (UTC): 1 open, 0 settled, 0 lapsed
    Messages: 3 placed, 0 unplaced

    Invoice NW-2041: OPEN
      Invoiced by    north.example, going by the prefix NW-
      Disputed by    harbor.example
      Wrote last     harbor.example (disputing), on 2026-03-04
      Window closes  2026-03-16, 10 business days after the first message, as north.example has never written
      #1  2026-03-02 10:00  disputing  objects  ann@harbor.example  Dispute: invoice NW-2041
      #2  2026-03-03 10:00  disputing  settles  ann@harbor.example  Re: Dispute: invoice NW-2041
      #3  2026-03-04 10:00  disputing  objects  ann@harbor.example  Re: Dispute: invoice NW-2041

    """
  expect_report(mailbox, "2026-03-10", report)
}

test "a complaint that comes after the deadline is pointed out" with scenarios {
  mailbox = thread("Invoice NW-2041", [
    (north, "2 Mar", "Please find attached our invoice."),
    (harbor, "3 Mar", "Received, thanks."),
    (harbor, "9 Apr", "We dispute this invoice."),
  ])
  report = """
    Disputes as of 2026-04-10 (UTC): 0 open, 0 settled, 1 lapsed
    Messages: 3 placed, 0 unplaced

    Invoice NW-2041: LAPSED, to be checked
      Invoiced by    north.example, going by the prefix NW-
      Disputed by    harbor.example
      Wrote last     harbor.example (disputing), on 2026-04-09
      Window closes  2026-03-16, 10 business days after north.example last wrote, on 2026-03-02
      Check          the window had closed before the dispute was raised
      #1  2026-03-02 10:00  invoicing  -        raj@north.example   Invoice NW-2041
      #2  2026-03-03 10:00  disputing  -        ann@harbor.example  Re: Invoice NW-2041
      #3  2026-04-09 10:00  disputing  objects  ann@harbor.example  Re: Invoice NW-2041

    """
  expect_report(mailbox, "2026-04-10", report)
}

table Reply    | is_from_north: Bool | body: Str {
  thanks       | false               | "Received, thanks."
  complaint    | false               | "The rate is wrong."
  objection    | false               | "We don't accept this."
  marking      | false               | "You billed 400 minutes."
  other_matter | false               | "NW-2077 remains open."
  terms        | true                | "If you dispute a charge, tell us."
  logged       | true                | "We have logged your dispute."
}

type DayOfMarch = Int where 3 <= it <= 31
data DatedReply { reply: Reply, day: DayOfMarch }
type Replies = List<DatedReply> where it.size <= 6

fn invoice_with(replies: [DatedReply]) -> Text {
  var mailbox = thread("Invoice NW-2041", [(north, "2 Mar", "")])
  for at, each in replies {
    from = if each.reply.is_from_north { north } else { harbor }
    mailbox += thread("NW-2041", [(from, "{each.day} Mar", each.reply.body)], first_id: at + 2)
  }

  mailbox
}

// It takes no notice of what the signs of a dispute are, and asks the tool about the earlier mail.
test "a lapse is pointed out just if there was no dispute yet on its deadline" (replies: Replies) {
  Analysis { outcome, cautions, .. } = analysis_of(invoice_with(replies))
  dispute = outcome.disputes.first() else return
  deadline = dispute.standing.deadline else panic("the window is short")
  in_time = replies.filter(each => monday + each.day - 2 <= deadline)
  expect cautions[0].has(:raised_late) == not is_dispute(invoice_with(in_time))
}
