// What makes an invoice a dispute.
import server/scenarios
import ./helpers { expect_report, harbor, is_dispute, north, paid_invoice_then, thread }

test "an invoice that nobody disputed gets no label" with scenarios {
  mailbox = paid_invoice_then([]) + thread(
    "Invoice NW-2077",
    [(north, "2 Apr", "Please find attached our invoice.")],
    first_id: 3,
  )
  report = """
    Disputes as of 2026-04-10 (UTC): 0 open, 0 settled, 0 lapsed
    Messages: 0 placed, 3 unplaced

    Unplaced messages
      #1  2026-03-02 10:00  raj@north.example  Invoice NW-2041
        its invoice was answered, but nothing says that it's disputed
      #2  2026-03-03 10:00  ann@harbor.example  Re: Invoice NW-2041
        its invoice was answered, but nothing says that it's disputed
      #3  2026-04-02 10:00  raj@north.example  Invoice NW-2077
        nobody has disputed its invoice

    """
  expect_report(mailbox, "2026-04-10", report)
}

test "a later complaint brings all of an invoice's mail into its history" with scenarios {
  mailbox = paid_invoice_then([
    (harbor, "5 Mar", "We have since found discrepancies in the mobile minutes."),
  ])
  report = """
    Disputes as of 2026-03-17 (UTC): 0 open, 0 settled, 1 lapsed
    Messages: 3 placed, 0 unplaced

    Invoice NW-2041: LAPSED
      Invoiced by    north.example, going by the prefix NW-
      Disputed by    harbor.example
      Wrote last     harbor.example (disputing), on 2026-03-05
      Window closes  2026-03-16, 10 business days after north.example last wrote, on 2026-03-02
      #1  2026-03-02 10:00  invoicing  -  raj@north.example   Invoice NW-2041
      #2  2026-03-03 10:00  disputing  -  ann@harbor.example  Re: Invoice NW-2041
      #3  2026-03-05 10:00  disputing  -  ann@harbor.example  Re: Invoice NW-2041

    """
  expect_report(mailbox, "2026-03-17", report)
}

test "the invoicing carrier can show that there's a dispute" with scenarios {
  mailbox =
    paid_invoice_then([(north, "6 Mar", "We have logged your dispute, following your call.")])
  report = """
    Disputes as of 2026-03-20 (UTC): 1 open, 0 settled, 0 lapsed
    Messages: 3 placed, 0 unplaced

    Invoice NW-2041: OPEN
      Invoiced by    north.example, going by the prefix NW-
      Disputed by    harbor.example
      Wrote last     north.example (invoicing), on 2026-03-06
      Window closes  2026-03-20, 10 business days after north.example last wrote, on 2026-03-06
      #1  2026-03-02 10:00  invoicing  -  raj@north.example   Invoice NW-2041
      #2  2026-03-03 10:00  disputing  -  ann@harbor.example  Re: Invoice NW-2041
      #3  2026-03-06 10:00  invoicing  -  raj@north.example   Re: Invoice NW-2041

    """
  expect_report(mailbox, "2026-03-20", report)
}

test "each word of complaint makes a dispute, but only in the billed carrier's own text" {
  complaints = "dispute disputes disputed disputing contest contests contested contesting disagree "
    + "disagrees disagreed disagreeing disagreement disagreements reject rejects rejected rejecting "
    + "rejection rejections overcharge overcharges overcharged overcharging overbill overbills "
    + "overbilled overbilling discrepancy discrepancies incorrect incorrectly wrong wrongly WRONG "
    + "wrongful over-charged wrongly-rated missing/incorrect"
  for word in complaints.words() {
    expect is_dispute(paid_invoice_then([(harbor, "5 Mar", "If so, line 4: {word}?")]))
    expect not is_dispute(paid_invoice_then([(harbor, "5 Mar", "> Line 4: {word}")]))
    expect not is_dispute(paid_invoice_then([(north, "5 Mar", "Line 4: {word}")]))
  }

  lookalike = each("undisputed", "uncontested", "contestant", "correct", "wrongdoing")
  expect not is_dispute(paid_invoice_then([(harbor, "5 Mar", "It is {lookalike}.")]))
}

test "a complaint in a subject counts for the carrier that wrote it" {
  expect is_dispute(thread("Overcharge on NW-2041", [(harbor, "2 Mar", "See line 4.")]))
  expect not is_dispute(thread("NW-2041 replaces an incorrect one", [
    (north, "2 Mar", ""),
    (harbor, "3 Mar", "Paid."),
  ]))
}

test "a complaint counts wherever it is in the invoice's mail" {
  expect is_dispute(paid_invoice_then([(harbor, "5 Mar", "The rate is wrong, as in NW-2040.")]))
  expect is_dispute(paid_invoice_then([(north, "5 Mar", "Call us if your dispute is urgent.")]))
}
