// The Check lines for a doubtful settlement, a dispute that was raised late and unplaced mail.
import server/scenarios
import ./analysis { Analysis }
import ./helpers {
  analysis_of, dispute_then, expect_report, harbor, is_dispute, labels, letter, north, reply, south,
  thread,
}
import ./samples { monday }

test "a sentence that objects to one thing and settles another gets a Check line" {
  sentence = each(
    "We have no further claims and consider this settled.",
    "We disagree with the rate, but we withdraw the dispute.",
  )
  expect labels(dispute_then([(harbor, "4 Mar", sentence)])) == ["NW-2041 lapsed, may_settle(2)"]
}

test "a settled dispute that's raised again gets a Check line" {
  body = each(
    "The credit never came. Our dispute stands.",
    "We intend to dispute NW-2041.",
    "The corrected invoice is still wrong.",
    "We do not accept credit note NW-9001.",
    "We retract our withdrawal.",
  )
  expect labels(dispute_then([(harbor, "4 Mar", "Settled."), (harbor, "5 Mar", body)]))
    == ["NW-2041 settled, may_reopen(3)"]
}

test "so does one whose settlement is denied in an answer that a slow clock dated earlier" {
  expect labels(dispute_then([(harbor, "4 Mar", "Settled."), (north, "3 Mar", "Not settled.")]))
    == ["NW-2041 settled, may_reopen(3)"]
}

test "and one whose settlement has the same time as an objection that it doesn't answer" {
  objected = dispute_then([(north, "4 Mar", "Not settled.")])
  expect labels(objected + letter(3, harbor, "4 Mar", reply, "Settled.", answers: 2))
    == ["NW-2041 settled"]
  expect labels(objected + letter(3, harbor, "4 Mar", reply, "Settled.", answers: 1))
    == ["NW-2041 settled, may_reopen(2)"]
}

test "and one whose settlement may be another invoice's" {
  body = "The credit for NW-2077 came today. This is settled."
  expect labels(dispute_then([(harbor, "4 Mar", body)]))
    == ["NW-2041 settled, may_settle_another(2)"]
}

test "a complaint that comes after the deadline is pointed out" with scenarios {
  mailbox = thread("Invoice NW-2041", [
    (north, "2 Mar", "Please find attached our invoice."),
    (harbor, "3 Mar", "Received, thanks."),
    (harbor, "9 Apr", "We dispute this invoice."),
  ])
  report = """
    Disputes as of 2026-04-10 (UTC): 0 open, 0 settled, 1 lapsed
    Messages: 3 placed, 0 unplaced

    Invoice NW-2041: LAPSED, to be checked
      Invoiced by    north.example, going by the prefix NW-
      Disputed by    harbor.example
      Wrote last     harbor.example (disputing), on 2026-04-09
      Window closes  2026-03-16, 10 business days after north.example last wrote, on 2026-03-02
      Check          the window had closed before the dispute was raised
      #1  2026-03-02 10:00  invoicing  -        raj@north.example   Invoice NW-2041
      #2  2026-03-03 10:00  disputing  -        ann@harbor.example  Re: Invoice NW-2041
      #3  2026-04-09 10:00  disputing  objects  ann@harbor.example  Re: Invoice NW-2041

    """
  expect_report(mailbox, "2026-04-10", report)
}

table Reply    | is_from_north: Bool | body: Str {
  thanks       | false               | "Received, thanks."
  complaint    | false               | "The rate is wrong."
  objection    | false               | "We don't accept this."
  marking      | false               | "You billed 400 minutes."
  other_matter | false               | "NW-2077 remains open."
  terms        | true                | "If you dispute a charge, tell us."
  logged       | true                | "We have logged your dispute."
}

type DayOfMarch = Int where 3 <= it <= 31
data DatedReply { reply: Reply, day: DayOfMarch }
type Replies = List<DatedReply> where it.size <= 6

fn invoice_with(replies: [DatedReply]) -> Text {
  var mailbox = thread("Invoice NW-2041", [(north, "2 Mar", "")])
  for at, each in replies {
    from = if each.reply.is_from_north { north } else { harbor }
    mailbox += thread("NW-2041", [(from, "{each.day} Mar", each.reply.body)], first_id: at + 2)
  }

  mailbox
}

// It takes no notice of what the signs of a dispute are, and asks the tool about the earlier mail.
test "a lapse is pointed out just if there was no dispute yet on its deadline" (replies: Replies) {
  Analysis { outcome, cautions, .. } = analysis_of(invoice_with(replies))
  dispute = outcome.disputes.first() else return
  deadline = dispute.standing.deadline else panic("the window is short")
  in_time = replies.filter(each => monday + each.day - 2 <= deadline)
  expect cautions[0].has(:raised_late) == not is_dispute(invoice_with(in_time))
}

test "each unplaced message has its reason, and those that answer a history are pointed out"
    with scenarios {
  subject = "Re: Dispute NW-2041"
  mailbox = thread("Dispute NW-2041", [
    (harbor, "2 Mar", "We dispute this."),
    (north, "3 Mar", "We will check."),
  ])
    + letter(3, north, "20 Mar", subject, "Still checking.", answers: 2, to: "{harbor}, {south}")
    + letter(4, north, "30 Feb", subject, "Records attached.", answers: 2)
    + letter(5, "{north}, li@north.example", "23 Mar", subject, "More records.", answers: 2)
    + letter(6, north, "24 Mar", "Lisbon", "See NW-2077.", answers: 2)
    + letter(7, south, "25 Mar", "Invoice 55310", "Attached.")
    + letter(8, harbor, "26 Mar", "Open items", "See NW-3001 and NW-3002.")
    + letter(9, north, "27 Mar", "Re: Open items", "We will check.", answers: 8)
  report = """
    Disputes as of 2026-03-31 (UTC): 0 open, 0 settled, 1 lapsed
    Messages: 2 placed, 7 unplaced

    Invoice NW-2041: LAPSED, to be checked
      Invoiced by    north.example, going by the prefix NW-
      Disputed by    harbor.example
      Wrote last     north.example (invoicing), on 2026-03-03
      Window closes  2026-03-17, 10 business days after north.example last wrote, on 2026-03-03
      Check          #3 isn't in this history, but would restart the clock if it belongs here
      Check          #4 isn't in this history, but would restart the clock if it belongs here
      Check          #5 isn't in this history, but may belong here
      Check          #6 isn't in this history, but would restart the clock if it belongs here
      #1  2026-03-02 10:00  disputing  objects  ann@harbor.example  Dispute NW-2041
      #2  2026-03-03 10:00  invoicing  -        raj@north.example   Re: Dispute NW-2041

    Unplaced messages
      #3  2026-03-20 10:00  raj@north.example  Re: Dispute NW-2041
        it's addressed to more than one other carrier
      #4  (no date)  raj@north.example  Re: Dispute NW-2041
        its date can't be read
      #5  2026-03-23 10:00  (no sender)  Re: Dispute NW-2041
        its sender can't be read
      #6  2026-03-24 10:00  raj@north.example  Lisbon
        it answers one dispute, but only names other invoices
      #7  2026-03-25 10:00  mei@south.example  Invoice 55310
        nothing shows which carrier sent its invoice
      #8  2026-03-26 10:00  ann@harbor.example  Open items
        it names more than one invoice
      #9  2026-03-27 10:00  raj@north.example  Re: Open items
        it names no invoice, and its reply chain is about more than one

    """
  expect_report(mailbox, "2026-03-31", report)
}
