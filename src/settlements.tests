// Which mail settles a dispute, and which reopens it. settling.tests tries the single sentences.
import server/scenarios
import ./helpers {
  dispute_then, expect_report, harbor, html, is_dispute, labels, letter, north, paid_invoice_then,
  reply, thread,
}

const chaser_report = """
  Disputes as of 2026-04-10 (UTC): 0 open, 0 settled, 1 lapsed
  Messages: 2 placed, 0 unplaced

  Invoice NW-2041: LAPSED, to be checked
    Invoiced by    north.example, going by the prefix NW-
    Disputed by    harbor.example
    Wrote last     harbor.example (disputing), on 2026-03-04
    Window closes  2026-03-16, 10 business days after the first message, as north.example has never written
    Check          #2 may settle this, but doesn't say so plainly
    #1  2026-03-02 10:00  disputing  objects  ann@harbor.example  Dispute: invoice NW-2041
    #2  2026-03-04 10:00  disputing  -        ann@harbor.example  Re: Dispute: invoice NW-2041

  """

test "a chaser doesn't settle a dispute" with scenarios {
  mailbox = dispute_then([(harbor, "4 Mar", "Please let us know as soon as this is resolved.")])
  expect_report(mailbox, "2026-04-10", chaser_report)
}

test "a demand for payment doesn't settle a dispute" with scenarios {
  mailbox = dispute_then([(north, "4 Mar", "We ask that this invoice is settled within 7 days.")])
  report = """
    Disputes as of 2026-03-18 (UTC): 1 open, 0 settled, 0 lapsed
    Messages: 2 placed, 0 unplaced

    Invoice NW-2041: OPEN, to be checked
      Invoiced by    north.example, going by the prefix NW-
      Disputed by    harbor.example
      Wrote last     north.example (invoicing), on 2026-03-04
      Window closes  2026-03-18, 10 business days after north.example last wrote, on 2026-03-04
      Check          #2 may settle this, but doesn't say so plainly
      #1  2026-03-02 10:00  disputing  objects  ann@harbor.example  Dispute: invoice NW-2041
      #2  2026-03-04 10:00  invoicing  -        raj@north.example   Re: Dispute: invoice NW-2041

    """
  expect_report(mailbox, "2026-03-18", report)
}

test "no other talk of resolving settles a dispute" with scenarios {
  mailbox = dispute_then([
    (harbor, "9 Mar", "We are withholding payment till this dispute is resolved."),
    (harbor, "10 Mar", "Please mark this dispute as resolved."),
    (harbor, "11 Mar", "We look forward to having this resolved."),
    (harbor, "12 Mar", "We doubt this is resolved."),
    (harbor, "13 Mar", "Your portal shows this dispute as resolved, which is wrong."),
  ])
  report = """
    Disputes as of 2026-03-17 (UTC): 0 open, 0 settled, 1 lapsed
    Messages: 6 placed, 0 unplaced

    Invoice NW-2041: LAPSED, to be checked
      Invoiced by    north.example, going by the prefix NW-
      Disputed by    harbor.example
      Wrote last     harbor.example (disputing), on 2026-03-13
      Window closes  2026-03-16, 10 business days after the first message, as north.example has never written
      Check          #6 may settle this, but doesn't say so plainly
      #1  2026-03-02 10:00  disputing  objects  ann@harbor.example  Dispute: invoice NW-2041
      #2  2026-03-09 10:00  disputing  -        ann@harbor.example  Re: Dispute: invoice NW-2041
      #3  2026-03-10 10:00  disputing  -        ann@harbor.example  Re: Dispute: invoice NW-2041
      #4  2026-03-11 10:00  disputing  -        ann@harbor.example  Re: Dispute: invoice NW-2041
      #5  2026-03-12 10:00  disputing  -        ann@harbor.example  Re: Dispute: invoice NW-2041
      #6  2026-03-13 10:00  disputing  -        ann@harbor.example  Re: Dispute: invoice NW-2041

    """
  expect_report(mailbox, "2026-03-17", report)
}

test "a plain sentence in a longer letter settles a dispute" with scenarios {
  mailbox = dispute_then([
    (
      harbor,
      "4 Mar",
      "Hello Raj,\n\nThe credit has arrived. The dispute on invoice NW-2041 is now\n"
        + "settled in full.\n\nRegards,\nAnn",
    ),
  ])
  report = """
    Disputes as of 2026-04-10 (UTC): 0 open, 1 settled, 0 lapsed
    Messages: 2 placed, 0 unplaced

    Invoice NW-2041: SETTLED
      Invoiced by    north.example, going by the prefix NW-
      Disputed by    harbor.example
      Wrote last     harbor.example (disputing), on 2026-03-04
      Window closes  2026-03-16, 10 business days after the first message, as north.example has never written
      #1  2026-03-02 10:00  disputing  objects  ann@harbor.example  Dispute: invoice NW-2041
      #2  2026-03-04 10:00  disputing  settles  ann@harbor.example  Re: Dispute: invoice NW-2041

    """
  expect_report(mailbox, "2026-04-10", report)
}

test "a chaser that's wrapped in HTML doesn't settle a dispute" with scenarios {
  mailbox = dispute_then(
    [(harbor, "4 Mar", "Please let us know as soon as<br>this is resolved.")],
    reply_headers: html,
  )
  expect_report(mailbox, "2026-04-10", chaser_report)
}

// Outlook writes each of a table's cells as a paragraph.
test "a column that's headed Settled doesn't settle a dispute" {
  body = "Our figures:\n\nInvoice\n\nDisputed\n\nSettled\n\nOutstanding\n\n"
    + "NW-2041\n\n4,200.00\n\n0.00\n\n4,200.00"
  expect labels(dispute_then([(harbor, "4 Mar", body)])) == ["NW-2041 lapsed, may_settle(2)"]
}

test "a withdrawal that was drafted in Thunderbird and never sent settles nothing" {
  header = "X-Mozilla-Draft-Info: internal/draft; vcard=0; receipt=0"
  draft = letter(2, harbor, "4 Mar", reply, "We withdraw the dispute.", answers: 1, headers: header)
  expect labels(dispute_then([]) + draft) == ["NW-2041 lapsed"]
}

test "saying that an invoice is settled isn't an objection" {
  sentence = each(
    "Invoice No. NW-2041 has been settled by transfer.",
    "As far as we are concerned this is settled.",
  )
  expect not is_dispute(paid_invoice_then([(harbor, "5 Mar", sentence)]))
  expect labels(dispute_then([(harbor, "4 Mar", sentence)])) == ["NW-2041 lapsed, may_settle(2)"]
}

test "a dispute that's formally raised again is open" with scenarios {
  mailbox = dispute_then([
    (harbor, "3 Mar", "This dispute is settled."),
    (harbor, "4 Mar", "We hereby dispute NW-2041."),
  ])
  report = """
    Disputes as of 2026-03-10 (UTC): 1 open, 0 settled, 0 lapsed
    Messages: 3 placed, 0 unplaced

    Invoice NW-2041: OPEN
      Invoiced by    north.example, going by the prefix NW-
      Disputed by    harbor.example
      Wrote last     harbor.example (disputing), on 2026-03-04
      Window closes  2026-03-16, 10 business days after the first message, as north.example has never written
      #1  2026-03-02 10:00  disputing  objects  ann@harbor.example  Dispute: invoice NW-2041
      #2  2026-03-03 10:00  disputing  settles  ann@harbor.example  Re: Dispute: invoice NW-2041
      #3  2026-03-04 10:00  disputing  objects  ann@harbor.example  Re: Dispute: invoice NW-2041

    """
  expect_report(mailbox, "2026-03-10", report)
}

test "\"unresolved/unsettled\" reopens, and a settlement beside another invoice is doubted"
    with scenarios {
  reopened = thread("Dispute NW-2041", [
    (harbor, "2 Mar", "We dispute this."),
    (harbor, "4 Mar", "This is settled."),
    (harbor, "5 Mar", "Our ledger has it as unresolved/unsettled."),
  ])
  mailbox = reopened + thread(
    "Dispute NW-2050",
    [
      (harbor, "9 Mar", "We dispute this."),
      (harbor, "10 Mar", "The credit for NW-2077 came today. This is settled."),
    ],
    first_id: 4,
  )
  report = """
    Disputes as of 2026-03-31 (UTC): 0 open, 1 settled, 1 lapsed
    Messages: 5 placed, 0 unplaced

    Invoice NW-2041: LAPSED
      Invoiced by    north.example, going by the prefix NW-
      Disputed by    harbor.example
      Wrote last     harbor.example (disputing), on 2026-03-05
      Window closes  2026-03-16, 10 business days after the first message, as north.example has never written
      #1  2026-03-02 10:00  disputing  objects  ann@harbor.example  Dispute NW-2041
      #2  2026-03-04 10:00  disputing  settles  ann@harbor.example  Re: Dispute NW-2041
      #3  2026-03-05 10:00  disputing  objects  ann@harbor.example  Re: Dispute NW-2041

    Invoice NW-2050: SETTLED, to be checked
      Invoiced by    north.example, going by the prefix NW-
      Disputed by    harbor.example
      Wrote last     harbor.example (disputing), on 2026-03-10
      Window closes  2026-03-23, 10 business days after the first message, as north.example has never written
      Check          #5 names another invoice, and may only settle that one
      #4  2026-03-09 10:00  disputing  objects  ann@harbor.example  Dispute NW-2050
      #5  2026-03-10 10:00  disputing  settles  ann@harbor.example  Re: Dispute NW-2050

    """
  expect_report(mailbox, "2026-03-31", report)
}

test "an objection that answers a settlement in the same second reopens it" with scenarios {
  mailbox = letter(1, harbor, "24 Mar", "Re: Lisbon rates", "This is not settled.", answers: 3)
    + letter(2, harbor, "23 Mar", "Lisbon rates", "The rate is wrong.")
    + letter(3, north, "24 Mar", "Re: Lisbon rates", "NW-2041 is settled.", answers: 2)
  report = """
    Disputes as of 2026-03-31 (UTC): 1 open, 0 settled, 0 lapsed
    Messages: 3 placed, 0 unplaced

    Invoice NW-2041: OPEN
      Invoiced by    north.example, going by the prefix NW-
      Disputed by    harbor.example
      Wrote last     harbor.example (disputing), on 2026-03-24
      Window closes  2026-04-07, 10 business days after north.example last wrote, on 2026-03-24
      #2  2026-03-23 10:00  disputing  -        ann@harbor.example  Lisbon rates
      #3  2026-03-24 10:00  invoicing  settles  raj@north.example   Re: Lisbon rates
      #1  2026-03-24 10:00  disputing  objects  ann@harbor.example  Re: Lisbon rates

    """
  expect_report(mailbox, "2026-03-31", report)
}
