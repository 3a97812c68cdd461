// What --brief does to the report.
import server/scenarios
import ./helpers { dispute_then, harbor, letter, north, reply, run_tool, south }

// `decisions` has the rows of the file `decided`.
fn report_with(options: Str, mailbox: Str, decisions: Str = "") -> Text {
  outcome = run_tool(mailbox, options, "message,decision,invoice\n{decisions}")
  expect outcome.exit_code == 0 and outcome.stderr == ""
  outcome.stdout
}

const brief = "--as-of 2026-04-10 --brief"

fn settled() -> Text {
  dispute_then([
    (north, "4 Mar", "We will credit the minutes."),
    (harbor, "5 Mar", "This dispute is settled."),
  ])
}

fn reopened() -> Text {
  settled() + letter(4, harbor, "9 Mar", reply, "This is not settled.", answers: 3)
}

test "a settled dispute is one row" with scenarios {
  report = """
    Disputes as of 2026-04-10 (UTC): 0 open, 1 settled, 0 lapsed
    Messages: 3 placed, 0 unplaced

    Settled disputes
      NW-2041  north.example  harbor.example  2026-03-05  #1 #2 #3

    """
  expect report_with(brief, settled()) == report
}

test "the rows line up, in the order that the disputes began, after the others" with scenarios {
  about_rate = "Re: Dispute: invoice HB-7"
  mailbox = letter(
    1,
    harbor,
    "9 Mar",
    "Dispute: invoice NW-2041",
    "We dispute 4,200 minutes to UK mobile.",
  )
    + letter(2, south, "6 Mar", about_rate, "We withdraw the dispute.", answers: 3)
    + letter(3, south, "2 Mar", "Dispute: invoice HB-7", "We dispute the rate.")
    + letter(4, harbor, "3 Mar", "Dispute: invoice NW-2077", "We dispute the rate to Lisbon.")
    + letter(5, "news@weekly.example", "10 Mar", "This week in wholesale", "Prices fell.")
    + letter(6, harbor, "11 Mar", reply, "This is settled.", answers: 1)
    + letter(7, harbor, "4 Mar", about_rate, "We are checking.", answers: 3, to: south)
    + letter(8, harbor, "7 Apr", "Dispute: invoice NW-2090", "We dispute the surcharge.")
    + letter(9, north, "12 Mar", reply, "Thank you.", answers: 6)
  report = """
    Disputes as of 2026-04-10 (UTC): 1 open, 2 settled, 1 lapsed
    Messages: 8 placed, 1 unplaced

    Invoice NW-2077: LAPSED
      Invoiced by    north.example, going by the prefix NW-
      Disputed by    harbor.example
      Wrote last     harbor.example (disputing), on 2026-03-03
      Window closes  2026-03-17, 10 business days after the first message, as north.example has never written
      #4  2026-03-03 10:00  disputing  objects  ann@harbor.example  Dispute: invoice NW-2077

    Invoice NW-2090: OPEN
      Invoiced by    north.example, going by the prefix NW-
      Disputed by    harbor.example
      Wrote last     harbor.example (disputing), on 2026-04-07
      Window closes  2026-04-21, 10 business days after the first message, as north.example has never written
      #8  2026-04-07 10:00  disputing  objects  ann@harbor.example  Dispute: invoice NW-2090

    Settled disputes
      HB-7     harbor.example  south.example   2026-03-06  #3 #7 #2
      NW-2041  north.example   harbor.example  2026-03-12  #1 #6 #9

    Unplaced messages
      #5  2026-03-10 10:00  news@weekly.example  This week in wholesale
        its sender isn't a listed carrier

    """
  expect report_with(brief, mailbox) == report
}

test "a settled dispute that's to be checked is printed in full" with scenarios {
  report = """
    Disputes as of 2026-04-10 (UTC): 0 open, 1 settled, 0 lapsed
    Messages: 2 placed, 0 unplaced

    Invoice NW-2041: SETTLED, to be checked
      Invoiced by    north.example, going by the prefix NW-
      Disputed by    harbor.example
      Wrote last     north.example (invoicing), on 2026-03-04
      Window closes  2026-03-18, 10 business days after north.example last wrote, on 2026-03-04
      Check          only north.example says that this is settled
      #1  2026-03-02 10:00  disputing  objects  ann@harbor.example  Dispute: invoice NW-2041
      #2  2026-03-04 10:00  invoicing  settles  raj@north.example   Re: Dispute: invoice NW-2041

    """
  expect report_with(brief, dispute_then([(north, "4 Mar", "This dispute is settled.")])) == report
}

test "a row has the day in the report's zone, and no IDs" with scenarios {
  settlement =
    letter(3, harbor, "5 Mar", reply, "This dispute is settled.", answers: 2, time: "22:30:00")
  mailbox = dispute_then([(north, "4 Mar", "We will credit the minutes.")])
    + settlement.repeat(2)
    + letter(5, harbor, "7 Apr", "Dispute: invoice NW-2090", "We dispute the surcharge.")
  report = """
    Disputes as of 2026-04-10 (Asia/Tokyo): 1 open, 1 settled, 0 lapsed
    Messages: 4 placed, 1 unplaced

    Invoice NW-2090: OPEN
      Invoiced by    north.example, going by the prefix NW-
      Disputed by    harbor.example
      Wrote last     harbor.example (disputing), on 2026-04-07
      Window closes  2026-04-21, 10 business days after the first message, as north.example has never written
      #5  2026-04-07 19:00  disputing  objects  ann@harbor.example  Dispute: invoice NW-2090  <5@x>

    Settled disputes
      NW-2041  north.example  harbor.example  2026-03-06  #1 #2 #3

    Unplaced messages
      #4  2026-03-06 07:30  ann@harbor.example  Re: Dispute: invoice NW-2041  <3@x>
        it's a copy of #3

    """
  expect report_with("{brief} --zone Asia/Tokyo --ids", mailbox) == report
}

test "a dispute that was reopened is printed in full" with scenarios {
  report = """
    Disputes as of 2026-04-10 (UTC): 0 open, 0 settled, 1 lapsed
    Messages: 4 placed, 0 unplaced

    Invoice NW-2041: LAPSED
      Invoiced by    north.example, going by the prefix NW-
      Disputed by    harbor.example
      Wrote last     harbor.example (disputing), on 2026-03-09
      Window closes  2026-03-18, 10 business days after north.example last wrote, on 2026-03-04
      #1  2026-03-02 10:00  disputing  objects  ann@harbor.example  Dispute: invoice NW-2041
      #2  2026-03-04 10:00  invoicing  -        raj@north.example   Re: Dispute: invoice NW-2041
      #3  2026-03-05 10:00  disputing  settles  ann@harbor.example  Re: Dispute: invoice NW-2041
      #4  2026-03-09 10:00  disputing  objects  ann@harbor.example  Re: Dispute: invoice NW-2041

    """
  expect report_with(brief, reopened()) == report
}

test "it's a row as of a day before that" with scenarios {
  report = """
    Disputes as of 2026-03-06 (UTC): 0 open, 1 settled, 0 lapsed
    Messages: 3 placed, 1 unplaced

    Settled disputes
      NW-2041  north.example  harbor.example  2026-03-05  #1 #2 #3

    Unplaced messages
      #4  2026-03-09 10:00  ann@harbor.example  Re: Dispute: invoice NW-2041
        it's dated after the report

    """
  expect report_with("--as-of 2026-03-06 --brief", reopened()) == report
}

test "a settled dispute with a Decided line is printed in full, so that it shows" with scenarios {
  row = each("1@x,belongs,NW-2041", "1@x,objects,", "2@x,neither,", "3@x,settles,")
  report = report_with("{brief} --decisions decided", settled(), row)
  expect report.contains("Invoice NW-2041: SETTLED\n") and report.count("  Decided  ") == 1
  expect report == report_with("--as-of 2026-04-10 --decisions decided", settled(), row)
}

test "a decision that shows elsewhere leaves the dispute a row" with scenarios {
  report = """
    Disputes as of 2026-04-10 (UTC): 0 open, 1 settled, 0 lapsed
    Messages: 3 placed, 1 unplaced

    Settled disputes
      NW-2041  north.example  harbor.example  2026-03-05  #1 #2 #3

    Unplaced messages
      #4  2026-03-09 10:00  ann@harbor.example  Re: Dispute: invoice NW-2041
        you set it aside

    Decisions to check
      line 3  <9@x>  no message has that ID

    """
  expect report_with("{brief} --decisions decided", reopened(), "4@x,ignore,\n9@x,settles,\n")
    == report
}

test "a row spells the invoice as its title would" with scenarios {
  mailbox = letter(1, harbor, "2 Mar", "Dispute: invoice nw2041", "We dispute 4,200 minutes.")
    + letter(2, harbor, "5 Mar", reply, "Settled.", answers: 1)
  expect report_with("--as-of 2026-04-10", mailbox).contains("Invoice NW2041: SETTLED\n")
  expect report_with(brief, mailbox).contains("Settled disputes\n  NW2041  north.example  ")
}
