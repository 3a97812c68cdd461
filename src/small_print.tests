// Legal footers, which say nothing about a dispute.
import server/scenarios
import ./threads { dispute_then, expect_report, harbor, north, thread }

const footer = "Harbor does not accept liability for viruses."

fn invoice_answered(body: Str) -> Text {
  thread("Invoice NW-2041", [
    (north, "2 Mar", "Please find attached our invoice."),
    (harbor, "3 Mar", body),
  ])
}

test "a footer doesn't make a paid invoice a dispute" with scenarios {
  mailbox = invoice_answered("Paid today.\n\nAnn\n\n{footer}")
  report = """
    Disputes as of 2026-04-10 (UTC): 0 open, 0 settled, 0 lapsed
    Messages: 0 placed, 2 unplaced

    Unplaced messages
      #1  2026-03-02 10:00  raj@north.example  Invoice NW-2041
        its invoice was answered, but nothing says that it's disputed
      #2  2026-03-03 10:00  ann@harbor.example  Re: Invoice NW-2041
        its invoice was answered, but nothing says that it's disputed

    """
  expect_report(mailbox, "2026-04-10", report)
}

test "a footer doesn't reopen a settled dispute" with scenarios {
  norths_footer = "North cannot accept responsibility for the contents of this e-mail."
  mailbox = dispute_then([
    (harbor, "3 Mar", "This dispute is settled.\n\nAnn\n\n{footer}"),
    (north, "4 Mar", "Thanks.\n\nRaj\n\n{norths_footer}"),
  ])
  report = """
    Disputes as of 2026-04-10 (UTC): 0 open, 1 settled, 0 lapsed
    Messages: 3 placed, 0 unplaced

    Invoice NW-2041: SETTLED
      Invoiced by    north.example, going by the prefix NW-
      Disputed by    harbor.example
      Wrote last     north.example (invoicing), on 2026-03-04
      Window closes  2026-03-18, 10 business days after north.example last wrote, on 2026-03-04
      #1  2026-03-02 10:00  disputing  objects  ann@harbor.example  Dispute: invoice NW-2041
      #2  2026-03-03 10:00  disputing  settles  ann@harbor.example  Re: Dispute: invoice NW-2041
      #3  2026-03-04 10:00  invoicing  -        raj@north.example   Re: Dispute: invoice NW-2041

    """
  expect_report(mailbox, "2026-04-10", report)
}

test "an objection beside a footer still counts" with scenarios {
  mailbox = invoice_answered("We do not accept liability for these calls. {footer}")
  report = """
    Disputes as of 2026-03-16 (UTC): 1 open, 0 settled, 0 lapsed
    Messages: 2 placed, 0 unplaced

    Invoice NW-2041: OPEN
      Invoiced by    north.example, going by the prefix NW-
      Disputed by    harbor.example
      Wrote last     harbor.example (disputing), on 2026-03-03
      Window closes  2026-03-16, 10 business days after north.example last wrote, on 2026-03-02
      #1  2026-03-02 10:00  invoicing  -        raj@north.example   Invoice NW-2041
      #2  2026-03-03 10:00  disputing  objects  ann@harbor.example  Re: Invoice NW-2041

    """
  expect_report(mailbox, "2026-03-16", report)
}
