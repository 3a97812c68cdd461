// Mail whose From address is a machine's.
import server/scenarios
import ./helpers {
  dispute_then, expect_report, harbor, labels, letter, north, reply, report_on, thread,
}

test "a chaser that bounces doesn't restart the clock" with scenarios {
  mailbox = dispute_then([(harbor, "30 Mar", "Any news?")]) + letter(
    3,
    "MAILER-DAEMON@north.example",
    "30 Mar",
    "Undeliverable: {reply}",
    "User unknown.",
    answers: 2,
  )
  report = """
    Disputes as of 2026-04-10 (UTC): 0 open, 0 settled, 1 lapsed
    Messages: 2 placed, 1 unplaced

    Invoice NW-2041: LAPSED, to be checked
      Invoiced by    north.example, going by the prefix NW-
      Disputed by    harbor.example
      Wrote last     harbor.example (disputing), on 2026-03-30
      Window closes  2026-03-16, 10 business days after the first message, as north.example has never written
      Check          #3 is a bounce, so a message may not have arrived
      #1  2026-03-02 10:00  disputing  objects  ann@harbor.example  Dispute: invoice NW-2041
      #2  2026-03-30 10:00  disputing  -        ann@harbor.example  Re: Dispute: invoice NW-2041

    Unplaced messages
      #3  2026-03-30 10:00  MAILER-DAEMON@north.example  Undeliverable: Re: Dispute: invoice NW-2041
        it's a bounce

    """
  expect_report(mailbox, "2026-04-10", report)
}

test "a bounce is known in any case, and at any domain" {
  name = each("mailer-daemon", "Mailer-Daemon", "POSTMASTER")
  address = name + each("@north.example", "@mx.north.example", "@south.example", "@relay.x", "")
  from = each(address, "Mail Delivery System <{address}>", "{address} (Mail Delivery System)")
  bounce = letter(2, from, "30 Mar", "Undeliverable: NW-2041", "This is settled.", to: north)
  expect labels(dispute_then([]) + bounce) == ["NW-2041 lapsed, bounced(2)"]
}

test "an answer that comes through the team's list is pointed out" with scenarios {
  from = "\"Raj via Team\" <team@harbor.example>"
  mailbox = dispute_then([])
    + letter(2, from, "9 Mar", reply, "Looking.", answers: 1, headers: "Reply-To: {north}")
  report = """
    Disputes as of 2026-03-17 (UTC): 0 open, 0 settled, 1 lapsed
    Messages: 1 placed, 1 unplaced

    Invoice NW-2041: LAPSED, to be checked
      Invoiced by    north.example, going by the prefix NW-
      Disputed by    harbor.example
      Wrote last     harbor.example (disputing), on 2026-03-02
      Window closes  2026-03-16, 10 business days after the first message, as north.example has never written
      Check          #2 isn't in this history, but would restart the clock if it belongs here
      #1  2026-03-02 10:00  disputing  objects  ann@harbor.example  Dispute: invoice NW-2041

    Unplaced messages
      #2  2026-03-09 10:00  team@harbor.example  Re: Dispute: invoice NW-2041
        it isn't addressed to another listed carrier

    """
  expect_report(mailbox, "2026-03-17", report)
}

// North's reply to message 2, which it also sent to a colleague, as Harbor's list passes it on.
fn with_colleague_in_cc(subject: Str, body: Str) -> Text {
  list = "settlements@harbor.example"
  from = "\"'Raj' via Settlements\" <{list}>"
  headers = "Cc: li@north.example\nReply-To: {north}\nList-Id: <settlements.harbor.example>"
  letter(3, from, "27 Mar", subject, body, answers: 2, to: list, headers: headers)
}

test "so is one that's copied to a colleague" with scenarios {
  mailbox = thread("Dispute NW-2041", [
    (harbor, "2 Mar", "We dispute this."),
    (north, "3 Mar", "We will check."),
  ]) + with_colleague_in_cc("Re: Dispute NW-2041", "Our records are attached.")
  report = """
    Disputes as of 2026-03-31 (UTC): 0 open, 0 settled, 1 lapsed
    Messages: 2 placed, 1 unplaced

    Invoice NW-2041: LAPSED, to be checked
      Invoiced by    north.example, going by the prefix NW-
      Disputed by    harbor.example
      Wrote last     north.example (invoicing), on 2026-03-03
      Window closes  2026-03-17, 10 business days after north.example last wrote, on 2026-03-03
      Check          #3 isn't in this history, but would restart the clock if it belongs here
      #1  2026-03-02 10:00  disputing  objects  ann@harbor.example  Dispute NW-2041
      #2  2026-03-03 10:00  invoicing  -        raj@north.example   Re: Dispute NW-2041

    Unplaced messages
      #3  2026-03-27 10:00  settlements@harbor.example  Re: Dispute NW-2041
        it may have come through a list

    """
  expect_report(mailbox, "2026-03-31", report)
}

test "a chaser that comes through the invoicing carrier's list doesn't restart the clock"
    with scenarios {
  mailbox = thread("Dispute HB-7", [
    (north, "2 Mar", "We dispute this."),
    (harbor, "3 Mar", "We will check."),
  ]) + with_colleague_in_cc("Re: Dispute HB-7", "Any news?")
  report = """
    Disputes as of 2026-03-31 (UTC): 0 open, 0 settled, 1 lapsed
    Messages: 2 placed, 1 unplaced

    Invoice HB-7: LAPSED, to be checked
      Invoiced by    harbor.example, going by the prefix HB-
      Disputed by    north.example
      Wrote last     harbor.example (invoicing), on 2026-03-03
      Window closes  2026-03-17, 10 business days after harbor.example last wrote, on 2026-03-03
      Check          #3 isn't in this history, but may belong here
      #1  2026-03-02 10:00  disputing  objects  raj@north.example   Dispute HB-7
      #2  2026-03-03 10:00  invoicing  -        ann@harbor.example  Re: Dispute HB-7

    Unplaced messages
      #3  2026-03-27 10:00  settlements@harbor.example  Re: Dispute HB-7
        it may have come through a list

    """
  expect_report(mailbox, "2026-03-31", report)
}

// Harbor's list passes on a message, and puts its own address in From.
fn through_list(id: Int, subject: Str, reply_to: Str, answers: Int = 0) -> Text {
  letter(
    id,
    "team@harbor.example",
    "9 Mar",
    subject,
    answers: answers,
    headers: "Reply-To: {reply_to}",
  )
}

test "the first Reply-To address decides the Check line" {
  (reply_to, check) = each(
    ("Raj <raj@Billing.NORTH.example>, team@harbor.example", ", may_restart(2)"),
    ("MAILER-DAEMON@north.example", ", bounced(2)"),
    ("team@harbor.example, raj@north.example", ""),
    ("mei@south.example", ""),
    ("agent@elsewhere.example", ""),
  )
  expect labels(dispute_then([]) + through_list(2, "NW-2041", reply_to))
    == ["NW-2041 lapsed{check}"]
}

test "a plain reply through the list is pointed out, however far down the chain" {
  mailbox = dispute_then([])
    + through_list(2, "Looking", north, answers: 1)
    + through_list(3, "Still looking", north, answers: 2)
    + through_list(4, "NW-2077", north, answers: 3)
  expect labels(mailbox) == ["NW-2041 lapsed, may_restart(2), may_restart(3)"]
}

const list_reply_to = "Reply-To: team@harbor.example"

test "a copy is still a copy if a list added a Reply-To" {
  direct = letter(1, harbor, "2 Mar", "Dispute NW-2041", "We dispute this.")
  listed = letter(1, harbor, "2 Mar", "Dispute NW-2041", "We dispute this.", headers: list_reply_to)
  expect report_on(direct + listed).contains("it's a copy of #1")
}

test "if that's another carrier's, the copy without it is in the history, whichever is first" {
  opening = thread("Dispute: invoice AB-7", [(harbor, "2 Mar", "")])
  subject = each("Invoice AB-7", "AB-7")
  direct = letter(2, north, "30 Mar", subject, "Looking.")
  listed = letter(2, north, "30 Mar", subject, "Looking.", headers: list_reply_to)
  expect labels(opening + listed) == ["AB-7 lapsed, may_belong(2)"]
  expect labels(opening + listed + direct) == ["AB-7 open, may_belong(2)"]
  expect labels(opening + direct + listed) == ["AB-7 open"]
}
