// Different invoices are different disputes, and a dispute is named for a real invoice.
import server/scenarios
import ./helpers { expect_report, harbor, letter, north, south }

const objection = "We dispute this."

test "a number isn't cut short at a slash, unless its letters begin again" with scenarios {
  mailbox = letter(1, harbor, "2 Mar", "Dispute: invoice INV/2026/INT/001", objection)
    + letter(2, harbor, "3 Mar", "Dispute: invoice INV/2026/INT/002", objection)
    + letter(
      3,
      harbor,
      "4 Mar",
      "Re: Dispute: invoice INV/2026/INT/002",
      "This is settled.",
      answers: 2,
    )
    + letter(4, harbor, "24 Mar", "Dispute: invoice NW-2026/NWI/001", objection)
    + letter(5, harbor, "25 Mar", "Dispute: invoice NW-2026/NWI/002", objection)
    + letter(6, harbor, "26 Mar", "Dispute: NW-7001/NW-7002", "We dispute both.")
  report = """
    Disputes as of 2026-03-31 (UTC): 2 open, 1 settled, 1 lapsed
    Messages: 5 placed, 1 unplaced

    Invoice INV/2026/INT/001: LAPSED
      Invoiced by    north.example, going by message #1
      Disputed by    harbor.example
      Wrote last     harbor.example (disputing), on 2026-03-02
      Window closes  2026-03-16, 10 business days after the first message, as north.example has never written
      #1  2026-03-02 10:00  disputing  objects  ann@harbor.example  Dispute: invoice INV/2026/INT/001

    Invoice INV/2026/INT/002: SETTLED
      Invoiced by    north.example, going by message #2
      Disputed by    harbor.example
      Wrote last     harbor.example (disputing), on 2026-03-04
      Window closes  2026-03-17, 10 business days after the first message, as north.example has never written
      #2  2026-03-03 10:00  disputing  objects  ann@harbor.example  Dispute: invoice INV/2026/INT/002
      #3  2026-03-04 10:00  disputing  settles  ann@harbor.example  Re: Dispute: invoice INV/2026/INT/002

    Invoice NW-2026/NWI/001: OPEN
      Invoiced by    north.example, going by the prefix NW-
      Disputed by    harbor.example
      Wrote last     harbor.example (disputing), on 2026-03-24
      Window closes  2026-04-07, 10 business days after the first message, as north.example has never written
      #4  2026-03-24 10:00  disputing  objects  ann@harbor.example  Dispute: invoice NW-2026/NWI/001

    Invoice NW-2026/NWI/002: OPEN
      Invoiced by    north.example, going by the prefix NW-
      Disputed by    harbor.example
      Wrote last     harbor.example (disputing), on 2026-03-25
      Window closes  2026-04-08, 10 business days after the first message, as north.example has never written
      #5  2026-03-25 10:00  disputing  objects  ann@harbor.example  Dispute: invoice NW-2026/NWI/002

    Unplaced messages
      #6  2026-03-26 10:00  ann@harbor.example  Dispute: NW-7001/NW-7002
        it names more than one invoice

    """
  expect_report(mailbox, "2026-03-31", report)
}

test "no dispute is named for a year or a month" with scenarios {
  mailbox = letter(1, harbor, "2 Mar", "Dispute: March invoice 2026", "We dispute invoice 55310.")
    + letter(2, harbor, "3 Mar", "Dispute of invoice Feb-2026", "We dispute invoice 55290.")
    + letter(3, harbor, "4 Mar", "Dispute: invoice 2026 0412", objection)
    + letter(4, harbor, "24 Mar", "Dispute: invoice #2031", objection, to: south)
    + letter(5, north, "27 Mar", "Invoice 55310", "We will check.")
  report = """
    Disputes as of 2026-03-31 (UTC): 2 open, 0 settled, 1 lapsed
    Messages: 4 placed, 1 unplaced

    Invoice 55310: OPEN
      Invoiced by    north.example, going by message #1
      Disputed by    harbor.example
      Wrote last     north.example (invoicing), on 2026-03-27
      Window closes  2026-04-10, 10 business days after north.example last wrote, on 2026-03-27
      #1  2026-03-02 10:00  disputing  objects  ann@harbor.example  Dispute: March invoice 2026
      #5  2026-03-27 10:00  invoicing  -        raj@north.example   Invoice 55310

    Invoice 55290: LAPSED
      Invoiced by    north.example, going by message #2
      Disputed by    harbor.example
      Wrote last     harbor.example (disputing), on 2026-03-03
      Window closes  2026-03-17, 10 business days after the first message, as north.example has never written
      #2  2026-03-03 10:00  disputing  objects  ann@harbor.example  Dispute of invoice Feb-2026

    Invoice 2031: OPEN
      Invoiced by    south.example, going by message #4
      Disputed by    harbor.example
      Wrote last     harbor.example (disputing), on 2026-03-24
      Window closes  2026-04-14, 15 business days after the first message, as south.example has never written
      #4  2026-03-24 10:00  disputing  objects  ann@harbor.example  Dispute: invoice #2031

    Unplaced messages
      #3  2026-03-04 10:00  ann@harbor.example  Dispute: invoice 2026 0412
        it names no invoice, and nor does its reply chain

    """
  expect_report(mailbox, "2026-03-31", report)
}
