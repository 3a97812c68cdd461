// Which carrier is taken to have sent an invoice that has no prefix.
import server/scenarios
import ./helpers { expect_report, harbor, labels, north, south, thread }

test "\"our dispute team\" doesn't swap the two sides" with scenarios {
  mailbox = thread("Dispute: invoice 55310", [
    (harbor, "2 Mar", "The Lisbon rate is wrong."),
    (north, "3 Mar", "Our dispute team will look into it."),
    (harbor, "27 Mar", "Any news?"),
  ])
  report = """
    Disputes as of 2026-03-31 (UTC): 0 open, 0 settled, 0 lapsed
    Messages: 0 placed, 3 unplaced

    Unplaced messages
      #1  2026-03-02 10:00  ann@harbor.example  Dispute: invoice 55310
        both carriers seem to have sent its invoice
      #2  2026-03-03 10:00  raj@north.example  Re: Dispute: invoice 55310
        both carriers seem to have sent its invoice
      #3  2026-03-27 10:00  ann@harbor.example  Re: Dispute: invoice 55310
        both carriers seem to have sent its invoice

    """
  expect_report(mailbox, "2026-03-31", report)
}

test "nor does \"we billed\", but the invoicing carrier may begin with \"your dispute\""
    with scenarios {
  mailbox = thread("Dispute: invoice 55310", [
    (harbor, "2 Mar", "The Lisbon rate is wrong. We billed our customers for only half as many."),
    (north, "27 Mar", "We will check."),
  ])
  from_south = thread(
    "Your dispute on invoice 7788",
    [
      (south, "23 Mar", "We are checking the calls that you raised by phone."),
      (harbor, "27 Mar", "Any news?"),
    ],
    first_id: 3,
    other: south,
  )
  report = """
    Disputes as of 2026-03-31 (UTC): 1 open, 0 settled, 0 lapsed
    Messages: 2 placed, 2 unplaced

    Invoice 7788: OPEN
      Invoiced by    south.example, going by message #3
      Disputed by    harbor.example
      Wrote last     harbor.example (disputing), on 2026-03-27
      Window closes  2026-04-13, 15 business days after south.example last wrote, on 2026-03-23
      #3  2026-03-23 10:00  invoicing  -  mei@south.example   Your dispute on invoice 7788
      #4  2026-03-27 10:00  disputing  -  ann@harbor.example  Re: Your dispute on invoice 7788

    Unplaced messages
      #1  2026-03-02 10:00  ann@harbor.example  Dispute: invoice 55310
        both carriers seem to have sent its invoice
      #2  2026-03-27 10:00  raj@north.example  Re: Dispute: invoice 55310
        both carriers seem to have sent its invoice

    """
  expect_report(mailbox + from_south, "2026-03-31", report)
}

test "an answer whose reply headers are missing doesn't make its sender the disputing side" {
  answer = thread("RE:Dispute invoice 55310", [(north, "2 Mar", "We are checking.")])
  expect labels(answer) == []
}

test "an audit of invoices doesn't make the billed carrier the invoicing one" with scenarios {
  mailbox = thread(
    "Dispute: invoice 55310",
    [
      (harbor, "2 Mar", "Our invoice audit found a wrong rate."),
      (south, "4 Mar", "Looking."),
      (harbor, "1 Apr", "Any news?"),
    ],
    other: south,
  )
  report = """
    Disputes as of 2026-04-10 (UTC): 0 open, 0 settled, 0 lapsed
    Messages: 0 placed, 3 unplaced

    Unplaced messages
      #1  2026-03-02 10:00  ann@harbor.example  Dispute: invoice 55310
        both carriers seem to have sent its invoice
      #2  2026-03-04 10:00  mei@south.example  Re: Dispute: invoice 55310
        both carriers seem to have sent its invoice
      #3  2026-04-01 10:00  ann@harbor.example  Re: Dispute: invoice 55310
        both carriers seem to have sent its invoice

    """
  expect_report(mailbox, "2026-04-10", report)
}
