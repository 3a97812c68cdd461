// These tests run the real main on a simulated machine.
import server/scenarios { CommandResult, run_command, start_command, write_file }
import ./helpers { harbor, letter, south }

const mailbox: [u8] = embed "../example/mailbox.mbox"
const carrier_list: [u8] = embed "../example/carriers.csv"
const holiday_list: [u8] = embed "../example/holidays.txt"
const decision_list: [u8] = embed "../example/decisions.csv"
const readme: [u8] = embed "../README.md"
const example_report: [u8] = embed "../example/report.txt"

fn with_tool(scene: fn()) {
  files = [("mail", mailbox), ("carriers", carrier_list), ("holidays", holiday_list)]
  scenarios.run(main, autostart: false, files: files, scene)
}

const lists = "--carriers carriers --holidays holidays"

test "the example gives its report, from a file or from standard input" with scenarios {
  with_tool(() => {
    expected = CommandResult { stdout: example_report.utf8_lossy() }
    expect run_command("mail {lists} --as-of 2026-04-10") == expected
    expect run_command("- {lists} --as-of 2026-04-10", input: mailbox) == expected
  })
}

test "README.md shows the example's whole report" {
  shown = example_report.utf8_lossy().lines().map(line => "    {line}".trim_end() + "\n")
  expect readme.contains(shown.join(""))
}

test "a file of decisions with only its first line changes nothing" with scenarios {
  with_tool(() => {
    write_file("none", "message,decision,invoice\n")
    expect run_command("mail {lists} --as-of 2026-04-10 --decisions none")
      == CommandResult { stdout: example_report.utf8_lossy() }
  })
}

test "the example's decision clears its Check line, as README.md shows" with scenarios {
  with_tool(() => {
    write_file("decided", decision_list)
    output = run_command("mail {lists} --as-of 2026-04-10 --decisions decided").stdout
    expect output.contains("Invoice NW-2041: OPEN\n") and not output.contains("Check")
    expect output.contains("  Decided        #9 belongs: the call was about Lisbon\n")
  })
}

test "--brief shortens the example's settled dispute, as README.md shows" with scenarios {
  with_tool(() => {
    [summary, lapsed, _, open, unplaced] = example_report.utf8_lossy().split_text("\n\n").list()
      else panic("the example has three disputes")
    rows = "Settled disputes\n  HB-0877  harbor.example  south.example  2026-03-17  #3 #4 #5"
    expect run_command("mail {lists} --as-of 2026-04-10 --brief")
      == CommandResult { stdout: [summary, lapsed, open, rows, unplaced].join("\n\n") }
  })
}

test "holidays keep a dispute open for longer" with scenarios {
  with_tool(() => {
    expect run_command("mail {lists} --as-of 2026-04-21").stdout.contains("55310: OPEN")
    expect run_command("mail {lists} --as-of 2026-04-22").stdout.contains("55310: LAPSED")
    expect run_command("mail --carriers carriers --as-of 2026-04-21").stdout
      .contains("55310: LAPSED")
  })
}

test "the time zone decides which day a message counts from" with scenarios {
  with_tool(() => {
    output = run_command("mail {lists} --as-of 2026-04-10 --zone Pacific/Auckland").stdout
    expect output.contains(
      "2026-03-26, 10 business days after north.example last wrote, on 2026-03-12"
    )
  })
}

test "an empty mailbox has no disputes, as of today" with scenarios {
  with_tool(() => {
    expected = "Disputes as of {time.date(Clock.now())} (UTC): 0 open, 0 settled, 0 lapsed\n"
      + "Messages: 0 placed, 0 unplaced\n"
    expect run_command("- {lists}") == CommandResult { stdout: expected }
  })
}

test "today is the day in the report's time zone" with scenarios {
  with_tool(() => {
    // The simulated clock starts at 09:00 UTC on March 1, 2027.
    output = run_command("- {lists} --zone Pacific/Honolulu").stdout
    expect output.starts_with("Disputes as of 2027-02-28 (Pacific/Honolulu)")
  })
}

test "mail can't put control characters or lines of its own in the report" with scenarios {
  with_tool(() => {
    input = "From a@b\nFrom: a\u{1b}@b\nSubject: =?utf-8?Q?a=1B[2J=0AInvoice_1:_SETTLED?=\n\n"
    output = run_command("- {lists}", input: input).stdout
    expect output.contains("Invoice 1") and not output.contains("\nInvoice")
    expect not output.contains("\u{1b}")
  })
}

test "an invoice prefix may have letters from outside ASCII" with scenarios {
  with_tool(() => {
    write_file("list", "domain,window,invoice_prefix\na.x,own,\nb.x,10,{each("СЧ-", "сч-")}\n")
    input = "From a@b\nFrom: a@a.x\nTo: b@b.x\nDate: 2 Mar 2026 10:00\nSubject: Dispute СЧ-12\n\n"
    expect run_command("- --carriers list --as-of 2026-03-02", input: input).stdout
      .contains("Invoice СЧ-12: OPEN\n  Invoiced by    b.x, going by the prefix СЧ-\n")
  })
}

fn refusal(message: Str) -> CommandResult {
  CommandResult { exit_code: 2, stderr: "disputes: {message}\n" }
}

test "bad input is refused, with no report" with scenarios {
  with_tool(() => {
    write_file("zero", "domain,window\na.example,0\n")
    expect run_command("x {lists}") == refusal("\"x\": no such file or folder")
    expect run_command("zero {lists}") == refusal(
      "zero: the file isn't an mbox, because it doesn't begin with a From line that ends in LF or CR LF"
    )
    expect run_command("mail --carriers zero") == refusal(
      "zero: line 2: the window must be a whole number of business days from 1 up, or own"
    )
    expect run_command("mail --carriers carriers --holidays zero")
      == refusal("zero: line 1: expected one date, as YYYY-MM-DD")
    expect run_command("mail {lists} --decisions x") == refusal("\"x\": no such file or folder")
    expect run_command("mail {lists} --zone Mars") == refusal("Mars isn't a time zone")
    expect run_command("mail {lists} --as-of 2026-02-30").exit_code == 2
    expect run_command("mail").exit_code == 2
  })
}

test "a domain that's listed twice is refused, in any case" with scenarios {
  with_tool(() => {
    write_file("twice", carrier_list.utf8_lossy() + "North.example,5,\n")
    expect run_command("mail --carriers twice")
      == refusal("twice: line 5: north.example is listed twice")
  })
}

test "a reader that goes away ends the tool with 141" with scenarios {
  with_tool(() => {
    process = start_command("mail {lists}")
    process.close_output()
    expect process.wait_for_exit(1m) == 141
  })
}

test "a zone, holidays, a second domain and the other side's window work together" with scenarios {
  branch = "mei@ap.south-billing.example"
  subject = "Dispute HB-0877"
  input = letter(1, branch, "25 Mar", subject, "We dispute this.")
    + letter(
      2,
      harbor,
      "26 Mar",
      "Re: {subject}",
      "We will check.",
      answers: 1,
      to: branch,
      time: "23:30:00",
    )
    + letter(3, south, "20 Apr", "Re: {subject}", "Any news?", answers: 2)
  easter = "# Easter\n2026-04-03 Good Friday\n2026-04-04\n2026-04-06 Easter Monday\n"
  report = """
    Disputes as of 2026-04-21 (Asia/Tokyo): 1 open, 0 settled, 0 lapsed
    Messages: 3 placed, 0 unplaced

    Invoice HB-0877: OPEN
      Invoiced by    harbor.example, going by the prefix HB-
      Disputed by    south.example
      Wrote last     south.example (disputing), on 2026-04-20
      Window closes  2026-04-21, 15 business days after harbor.example last wrote, on 2026-03-27
      #1  2026-03-25 19:00  disputing  objects  mei@ap.south-billing.example  Dispute HB-0877
      #2  2026-03-27 08:30  invoicing  -        ann@harbor.example            Re: Dispute HB-0877
      #3  2026-04-20 19:00  disputing  -        mei@south.example             Re: Dispute HB-0877

    """
  with_tool(() => {
    write_file("holidays", easter)
    expect run_command("- {lists} --as-of 2026-04-21 --zone Asia/Tokyo", input: input)
      == CommandResult { stdout: report }
  })
}
