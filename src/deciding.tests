// What the analyst's decisions do to the report, and the IDs that they go by.
import server/scenarios { CommandResult }
import ./helpers { dispute_then, harbor, letter, north, reply, run_tool, south, thread }

const as_of = "--as-of 2026-04-10"

const credit_note = "We accept your dispute and have issued credit note CN-881 for the full amount."

test "--ids adds each message's ID to its row" with scenarios {
  mailbox = dispute_then([(north, "9 Mar", credit_note)])
    + letter(none, "news@weekly.example", "10 Mar", "This week", "Rates fall.")
  report = """
    Disputes as of 2026-04-10 (UTC): 0 open, 0 settled, 1 lapsed
    Messages: 2 placed, 1 unplaced

    Invoice NW-2041: LAPSED, to be checked
      Invoiced by    north.example, going by the prefix NW-
      Disputed by    harbor.example
      Wrote last     north.example (invoicing), on 2026-03-09
      Window closes  2026-03-23, 10 business days after north.example last wrote, on 2026-03-09
      Check          #2 may settle this, but doesn't say so plainly
      #1  2026-03-02 10:00  disputing  objects  ann@harbor.example  Dispute: invoice NW-2041      <1@x>
      #2  2026-03-09 10:00  invoicing  -        raj@north.example   Re: Dispute: invoice NW-2041  <2@x>

    Unplaced messages
      #3  2026-03-10 10:00  news@weekly.example  This week  (no ID)
        its sender isn't a listed carrier

    """
  expect run_tool(mailbox, "{as_of} --ids") == CommandResult { stdout: report }
}

const columns = "message,decision,invoice\n"
const columns_with_note = "message,decision,invoice,note\n"

fn run_with(mailbox: Str, decisions: Str) -> CommandResult {
  run_tool(mailbox, "{as_of} --decisions decided", decisions)
}

// The report's lines that begin with one of `starts`, without their layout.
fn lines_with(mailbox: Str, rows: Str, starts: [Str]) -> List<Text> {
  run = run_with(mailbox, columns + rows)
  expect run.exit_code == 0
  lines = run.stdout.lines().map(line => line.words().list().join(" "))
  lines.filter(line => starts.any(start => line.starts_with(start)))
}

// Each dispute's title with its Decided and Check lines, and then the decisions to check.
fn verdicts(mailbox: Str, rows: Str) -> List<Text> {
  lines_with(mailbox, rows, ["Invoice ", "Decided ", "Check ", "line "])
}

test "decisions that came to nothing are listed, in the file's order" with scenarios {
  mailbox = dispute_then([(north, "4 Mar", "We are looking.")])
    + letter(2, north, "9 Mar", reply, "Here are the CDRs.", answers: 1)
    + letter(4, "raj@freemail.example", "30 Mar", reply, "Still looking.", answers: 1)
  report = """
    Disputes as of 2026-04-10 (UTC): 0 open, 0 settled, 1 lapsed
    Messages: 3 placed, 1 unplaced

    Invoice NW-2041: LAPSED, to be checked
      Invoiced by    north.example, going by the prefix NW-
      Disputed by    harbor.example
      Wrote last     north.example (invoicing), on 2026-03-09
      Window closes  2026-03-23, 10 business days after north.example last wrote, on 2026-03-09
      Check          #4 isn't in this history, but may belong here
      #1  2026-03-02 10:00  disputing  objects  ann@harbor.example  Dispute: invoice NW-2041
      #2  2026-03-04 10:00  invoicing  -        raj@north.example   Re: Dispute: invoice NW-2041
      #3  2026-03-09 10:00  invoicing  -        raj@north.example   Re: Dispute: invoice NW-2041

    Unplaced messages
      #4  2026-03-30 10:00  raj@freemail.example  Re: Dispute: invoice NW-2041
        its sender isn't a listed carrier

    Decisions to check
      line 2  <4@x>  #4 is unplaced
      line 3  <9@x>  no message has that ID
      line 4  <2@x>  more than one message has that ID

    """
  expect run_with(mailbox, columns + "<4@x>,belongs,NW-2041\n9@x,ignore,\n<2@x>,settles,\n")
    == CommandResult { stdout: report }
}

test "a bad file of decisions gets no report" with scenarios {
  expect run_with(dispute_then([]), columns + "<1@x>,belongs,NW-2041\n1@x,belongs,NW-2077\n")
    == CommandResult {
      exit_code: 2,
      stderr: "disputes: decided: line 3: <1@x> already has a decision, on line 2\n",
    }
}

test "Decided lines are in the history's order, and copies don't count" with scenarios {
  mailbox = letter(2, north, "1 Apr", reply).repeat(2) + dispute_then([])
  expect verdicts(mailbox, "2@x,belongs,NW-2041\n1@x,belongs,NW-2041")
    == ["Invoice NW-2041: OPEN", "Decided #3 belongs", "Decided #1 belongs"]
}

test "a message isn't a copy if its small print names a known invoice" with scenarios {
  footer = "We take no responsibility for this email about {each("AB-7", "AB-8")}."
  mailbox = thread("Dispute: invoice AB-7", [(harbor, "2 Mar", "")])
    + letter(2, north, "1 Apr", "AB-7", "Looking.")
    + letter(2, north, "1 Apr", "AB-7", "Looking.\n\n{footer}")
  shown = if footer.contains("AB-7") {
    "line 2 <2@x> more than one message has that ID"
  } else {
    "Decided #2 neither"
  }

  expect verdicts(mailbox, "2@x,neither,") == ["Invoice AB-7: OPEN", shown]
}

test "a decision can't put control characters or lines of its own in the report" with scenarios {
  rows = "1@x,objects,,\"a\u{1b}[2J\nInvoice 1: SETTLED\"\n\u{1b}@x,ignore,,\n"
  output = run_with(dispute_then([]), columns_with_note + rows).stdout
  expect output.contains("[2J Invoice 1: SETTLED\n") and not output.contains("\u{1b}")
}

test "mail that's ignored is listed, and counts for nothing" with scenarios {
  bounce = "Undeliverable: Dispute: invoice NW-2041"
  mailbox = dispute_then([])
    + letter(2, north, "30 Mar", reply, "Lunch on Friday?", answers: 1).repeat(2)
    + letter(4, "postmaster@north.example", "31 Mar", bounce, "The mailbox is full.", answers: 1)
    + thread(
      "Invoice NW-2100",
      [(north, "1 Apr", "See the attachment."), (harbor, "2 Apr", "Paid, with no discrepancies.")],
      first_id: 5,
    )
  report = """
    Disputes as of 2026-04-10 (UTC): 0 open, 0 settled, 1 lapsed
    Messages: 1 placed, 5 unplaced

    Invoice NW-2041: LAPSED
      Invoiced by    north.example, going by the prefix NW-
      Disputed by    harbor.example
      Wrote last     harbor.example (disputing), on 2026-03-02
      Window closes  2026-03-16, 10 business days after the first message, as north.example has never written
      #1  2026-03-02 10:00  disputing  objects  ann@harbor.example  Dispute: invoice NW-2041

    Unplaced messages
      #2  2026-03-30 10:00  raj@north.example  Re: Dispute: invoice NW-2041
        you set it aside
      #3  2026-03-30 10:00  raj@north.example  Re: Dispute: invoice NW-2041
        it's a copy of #2
      #4  2026-03-31 10:00  postmaster@north.example  Undeliverable: Dispute: invoice NW-2041
        you set it aside
      #5  2026-04-01 10:00  raj@north.example  Invoice NW-2100
        nobody has disputed its invoice
      #6  2026-04-02 10:00  ann@harbor.example  Re: Invoice NW-2100
        you set it aside

    """
  expect run_with(mailbox, columns + "<2@x>,ignore,\n<4@x>,ignore,\n<6@x>,ignore,\n")
    == CommandResult { stdout: report }
}

test "a message that's ignored makes no bare number known" with scenarios {
  mailbox = letter(1, north, "2 Mar", "Invoice AB-7") + letter(2, harbor, "3 Mar", "Dispute AB-7")
  expect lines_with(mailbox, "1@x,ignore,", ["you ", "it ", "nothing "])
    == ["you set it aside", "it names no invoice, and nor does its reply chain"]
}

test "nor does it change the order of messages with the same time" with scenarios {
  rest = dispute_then([])
    + letter(3, north, "4 Mar", reply, "Not settled.", answers: 2)
    + letter(4, harbor, "4 Mar", reply, "Settled.", answers: 1)
  mailbox = rest + letter(2, harbor, "4 Mar", reply, answers: 1)
  expect verdicts(mailbox, "") != verdicts(rest, "")
  expect verdicts(mailbox, "2@x,ignore,") == verdicts(rest, "")
}

fn two_disputes() -> Text {
  dispute_then([]) + letter(2, harbor, "3 Mar", "Dispute: invoice NW-2077", "We dispute the rate.")
}

test "a message goes where it belongs, and its thread follows" with scenarios {
  mailbox = two_disputes()
    + letter(3, north, "30 Mar", "NW-2041 and NW-2077", "Here are the CDRs.")
    + letter(4, harbor, "2 Apr", "Any news?", "We have read them.", answers: 3)
  report = """
    Disputes as of 2026-04-10 (UTC): 1 open, 0 settled, 1 lapsed
    Messages: 4 placed, 0 unplaced

    Invoice NW-2041: OPEN
      Invoiced by    north.example, going by the prefix NW-
      Disputed by    harbor.example
      Wrote last     harbor.example (disputing), on 2026-04-02
      Window closes  2026-04-13, 10 business days after north.example last wrote, on 2026-03-30
      Decided        #3 belongs
      #1  2026-03-02 10:00  disputing  objects  ann@harbor.example  Dispute: invoice NW-2041
      #3  2026-03-30 10:00  invoicing  -        raj@north.example   NW-2041 and NW-2077
      #4  2026-04-02 10:00  disputing  -        ann@harbor.example  Any news?

    Invoice NW-2077: LAPSED
      Invoiced by    north.example, going by the prefix NW-
      Disputed by    harbor.example
      Wrote last     harbor.example (disputing), on 2026-03-03
      Window closes  2026-03-17, 10 business days after the first message, as north.example has never written
      #2  2026-03-03 10:00  disputing  objects  ann@harbor.example  Dispute: invoice NW-2077

    """
  expect run_with(mailbox, columns + "<3@x>,belongs,nw2041\n") == CommandResult { stdout: report }
}

test "it then gets no Check line in another dispute, whatever it names or answers" with scenarios {
  mailbox = two_disputes() + letter(3, north, "30 Mar", "NW-2077", "See NW-2077.", answers: 2)
  expect verdicts(mailbox, "3@x,belongs,NW-2041")
    == ["Invoice NW-2041: OPEN", "Decided #3 belongs", "Invoice NW-2077: LAPSED"]
}

test "it keeps its Check lines if its new invoice isn't a dispute" with scenarios {
  invoice = each("NW-2041", "invoice #7")
  mailbox = letter(1, harbor, "2 Mar", "Dispute: {invoice}") + letter(2, north, "30 Mar", invoice)
  expect verdicts(mailbox, "2@x,belongs,NW-2014")[1..] == [
    "Check #2 isn't in this history, but would restart the clock if it belongs here",
    "line 2 <2@x> #2 is unplaced",
  ]
}

test "a decision's invoice is known by itself in the two carriers' other mail" with scenarios {
  mailbox = letter(1, harbor, "2 Mar", "Dispute") + letter(2, north, "1 Apr", "AB-7 update")
  expect verdicts(mailbox, "1@x,belongs,AB-7") == ["Invoice AB-7: OPEN", "Decided #1 belongs"]
}

test "a copy stays one, though the decision makes a number in its footer known" with scenarios {
  footer = "We take no responsibility for this email about AB-7."
  mailbox = letter(1, harbor, "2 Mar", "Dispute") + letter(1, harbor, "2 Mar", "Dispute", footer)
  expect lines_with(mailbox, "1@x,belongs,AB-7", ["Decided", "it"])
    == ["Decided #1 belongs", "it's a copy of #1"]
}

test "mail that can't be placed is left as it was, unless it's ignored" with scenarios {
  (from, to, day, headers) = each(
    (north, harbor, "30 Mar", "X-Unsent: 1"),
    ("postmaster@north.example", harbor, "30 Mar", ""),
    ("raj@freemail.example", harbor, "30 Mar", ""),
    (north, harbor, "someday", ""),
    (north, harbor, "11 Apr", ""),
    (north, "{harbor}, {south}", "30 Mar", ""),
    ("team@harbor.example", harbor, "30 Mar", "Reply-To: {north}"),
    ("team@harbor.example", harbor, "30 Mar", "Reply-To: {north}\nCc: li@north.example"),
  )
  mailbox = two_disputes() + letter(3, from, day, reply, "Looking.", to: to, headers: headers)
  expect run_with(mailbox, columns + "3@x,{each("belongs", "settles")},NW-2077").stdout
    == run_with(mailbox, columns).stdout + "\nDecisions to check\n  line 2  <3@x>  #3 is unplaced\n"
  expect lines_with(mailbox, "3@x,ignore,", ["Check", "you", "line"]) == ["you set it aside"]
}

test "a decision reaches the copy that didn't come through a list, whichever is first"
    with scenarios {
  direct = letter(2, north, "1 Apr", "Lisbon")
  listed = letter(2, north, "1 Apr", "Lisbon", headers: "Reply-To: team@harbor.example")
  starts = ["Decided", "it", "you", "line"]
  expect lines_with(dispute_then([]) + direct + listed, "2@x,belongs,NW-2041", starts)
    == ["Decided #2 belongs", "it's a copy of #2"]
  expect lines_with(dispute_then([]) + listed + direct, "2@x,belongs,NW-2041", starts)
    == ["Decided #3 belongs", "it may have come through a list"]
  expect lines_with(dispute_then([]) + listed + direct, "2@x,ignore,", starts)
    == ["you set it aside", "it's a copy of #2"]
}

test "a decision settles a dispute, wherever its message is in the mailbox" with scenarios {
  mailbox = letter(2, north, "9 Mar", reply, credit_note, answers: 1) + dispute_then([])
  report = """
    Disputes as of 2026-04-10 (UTC): 0 open, 1 settled, 0 lapsed
    Messages: 2 placed, 0 unplaced

    Invoice NW-2041: SETTLED
      Invoiced by    north.example, going by the prefix NW-
      Disputed by    harbor.example
      Wrote last     north.example (invoicing), on 2026-03-09
      Window closes  2026-03-23, 10 business days after north.example last wrote, on 2026-03-09
      Decided        #1 settles: CN-881, in full
      #2  2026-03-02 10:00  disputing  objects  ann@harbor.example  Dispute: invoice NW-2041
      #1  2026-03-09 10:00  invoicing  settles  raj@north.example   Re: Dispute: invoice NW-2041

    """
  expect run_with(mailbox, columns_with_note + "2@x, Settles ,,\"CN-881, in full\"\n")
    == CommandResult { stdout: report }
}

test "later mail counts as usual after a decided settlement" with scenarios {
  agreed = "Agreed, case closed."
  mailbox = dispute_then([
    (north, "9 Mar", agreed),
    (harbor, "12 Mar", "The new total is still wrong."),
  ])
    + thread(
      "Dispute: invoice NW-2077",
      [
        (harbor, "30 Mar", "We dispute the rate."),
        (north, "1 Apr", agreed),
        (harbor, "2 Apr", "This is not settled."),
      ],
      first_id: 4,
    )
  report = """
    Disputes as of 2026-04-10 (UTC): 1 open, 1 settled, 0 lapsed
    Messages: 6 placed, 0 unplaced

    Invoice NW-2041: SETTLED, to be checked
      Invoiced by    north.example, going by the prefix NW-
      Disputed by    harbor.example
      Wrote last     harbor.example (disputing), on 2026-03-12
      Window closes  2026-03-23, 10 business days after north.example last wrote, on 2026-03-09
      Decided        #2 settles
      Check          #3 may reopen this
      #1  2026-03-02 10:00  disputing  objects  ann@harbor.example  Dispute: invoice NW-2041
      #2  2026-03-09 10:00  invoicing  settles  raj@north.example   Re: Dispute: invoice NW-2041
      #3  2026-03-12 10:00  disputing  -        ann@harbor.example  Re: Dispute: invoice NW-2041

    Invoice NW-2077: OPEN
      Invoiced by    north.example, going by the prefix NW-
      Disputed by    harbor.example
      Wrote last     harbor.example (disputing), on 2026-04-02
      Window closes  2026-04-15, 10 business days after north.example last wrote, on 2026-04-01
      Decided        #5 settles
      #4  2026-03-30 10:00  disputing  objects  ann@harbor.example  Dispute: invoice NW-2077
      #5  2026-04-01 10:00  invoicing  settles  raj@north.example   Re: Dispute: invoice NW-2077
      #6  2026-04-02 10:00  disputing  objects  ann@harbor.example  Re: Dispute: invoice NW-2077

    """
  expect run_with(mailbox, columns + "<5@x>,settles,\n<2@x>,settles,\n")
    == CommandResult { stdout: report }
}

test "a mark can silence a footer, or raise a dispute that no mail names" with scenarios {
  mailbox = dispute_then([
    (harbor, "4 Mar", "This dispute is settled."),
    (harbor, "5 Mar", "Thanks.\n\nWe do not accept service by fax."),
  ])
    + thread(
      "March traffic",
      [(north, "1 Apr", "See the attachment."), (harbor, "7 Apr", "Our own count is far lower.")],
      first_id: 4,
    )
  report = """
    Disputes as of 2026-04-10 (UTC): 1 open, 1 settled, 0 lapsed
    Messages: 5 placed, 0 unplaced

    Invoice NW-2041: SETTLED
      Invoiced by    north.example, going by the prefix NW-
      Disputed by    harbor.example
      Wrote last     harbor.example (disputing), on 2026-03-05
      Window closes  2026-03-16, 10 business days after the first message, as north.example has never written
      Decided        #3 neither: a footer
      #1  2026-03-02 10:00  disputing  objects  ann@harbor.example  Dispute: invoice NW-2041
      #2  2026-03-04 10:00  disputing  settles  ann@harbor.example  Re: Dispute: invoice NW-2041
      #3  2026-03-05 10:00  disputing  -        ann@harbor.example  Re: Dispute: invoice NW-2041

    Invoice NW-3000: OPEN
      Invoiced by    north.example, going by the prefix NW-
      Disputed by    harbor.example
      Wrote last     harbor.example (disputing), on 2026-04-07
      Window closes  2026-04-15, 10 business days after north.example last wrote, on 2026-04-01
      Decided        #5 objects
      #4  2026-04-01 10:00  invoicing  -        raj@north.example   March traffic
      #5  2026-04-07 10:00  disputing  objects  ann@harbor.example  Re: March traffic

    """
  expect run_with(mailbox, columns_with_note + "<3@x>,neither,,a footer\n<5@x>,objects,NW-3000,\n")
    == CommandResult { stdout: report }
}

test "a marked message's words bring no Check line" with scenarios {
  from = each(harbor, north)
  words = each(
    "Settled.",
    "Is this settled?",
    "A credit note follows.",
    "We dispute this, as it's wrong.",
    "We disagree. This is settled.",
    "We do not accept NW-2077.",
    "NW-2077 is paid. This is settled.",
  )
  (ruling, label, label_after_settlement) = each(
    ("settles", "SETTLED", "SETTLED"),
    ("objects", "OPEN", "OPEN"),
    ("neither", "OPEN", "SETTLED"),
  )
  for (before, expected) in [("Any news?", label), ("Settled.", label_after_settlement)] {
    mailbox =
      dispute_then([(north, "1 Apr", ""), (harbor, "2 Apr", before), (from, "3 Apr", words)])
    expect verdicts(mailbox, "4@x,{ruling},")
      == ["Invoice NW-2041: {expected}", "Decided #4 {ruling}"]
  }
}

test "they still do if it only belongs" with scenarios {
  expect verdicts(dispute_then([(north, "9 Mar", credit_note)]), "2@x,belongs,NW-2041") == [
    "Invoice NW-2041: LAPSED, to be checked",
    "Decided #2 belongs",
    "Check #2 may settle this, but doesn't say so plainly",
  ]
}

test "a marked message shows a dispute by its mark, its complaints or its phrases" with scenarios {
  (from, words, ruling, is_dispute) = each(
    (harbor, "Hm.", "objects", true),
    (north, "Hm.", "objects", false),
    (harbor, "Hm.", "settles", false),
    (harbor, "We do not accept service by fax.", "neither", false),
    (harbor, "The rate is wrong.", "neither", true),
    (harbor, "You billed 400 minutes.", "settles", true),
    (north, "We have your dispute.", "neither", true),
  )
  shown = if is_dispute { "Decided #1 {ruling}" } else { "line 2 <1@x> #1 is unplaced" }
  expect verdicts(letter(1, from, "1 Apr", "NW-2041", words), "1@x,{ruling},").last() == shown
}

fn draft(id: Int, day: Str, body: Str) -> Text {
  letter(id, harbor, day, reply, body, answers: 2, headers: "X-Gmail-Labels: Drafts")
}

fn credit_promised() -> Text {
  dispute_then([(north, "4 Mar", "We will credit the minutes.")])
}

fn credit_received(day: Str = "6 Mar") -> Text {
  letter(3, harbor, day, reply, "Credit note received, thanks.", answers: 2)
}

test "a decision passes over a draft that has its message's ID" with scenarios {
  mailbox = credit_promised() + draft(3, "5 Mar", "Credit") + credit_received()
  report = """
    Disputes as of 2026-04-10 (UTC): 0 open, 1 settled, 0 lapsed
    Messages: 3 placed, 1 unplaced

    Invoice NW-2041: SETTLED
      Invoiced by    north.example, going by the prefix NW-
      Disputed by    harbor.example
      Wrote last     harbor.example (disputing), on 2026-03-06
      Window closes  2026-03-18, 10 business days after north.example last wrote, on 2026-03-04
      Decided        #4 settles: credit note received
      #1  2026-03-02 10:00  disputing  objects  ann@harbor.example  Dispute: invoice NW-2041
      #2  2026-03-04 10:00  invoicing  -        raj@north.example   Re: Dispute: invoice NW-2041
      #4  2026-03-06 10:00  disputing  settles  ann@harbor.example  Re: Dispute: invoice NW-2041

    Unplaced messages
      #3  2026-03-05 10:00  ann@harbor.example  Re: Dispute: invoice NW-2041
        it's a draft

    """
  expect run_with(mailbox, columns_with_note + "<3@x>,settles,,credit note received\n")
    == CommandResult { stdout: report }
}

test "the draft isn't set aside with a message that's ignored" with scenarios {
  mailbox = credit_promised() + credit_received() + draft(3, "5 Mar", "Credit")
  report = """
    Disputes as of 2026-04-10 (UTC): 0 open, 0 settled, 1 lapsed
    Messages: 2 placed, 2 unplaced

    Invoice NW-2041: LAPSED
      Invoiced by    north.example, going by the prefix NW-
      Disputed by    harbor.example
      Wrote last     north.example (invoicing), on 2026-03-04
      Window closes  2026-03-18, 10 business days after north.example last wrote, on 2026-03-04
      #1  2026-03-02 10:00  disputing  objects  ann@harbor.example  Dispute: invoice NW-2041
      #2  2026-03-04 10:00  invoicing  -        raj@north.example   Re: Dispute: invoice NW-2041

    Unplaced messages
      #3  2026-03-06 10:00  ann@harbor.example  Re: Dispute: invoice NW-2041
        you set it aside
      #4  2026-03-05 10:00  ann@harbor.example  Re: Dispute: invoice NW-2041
        it's a draft

    """
  expect run_with(mailbox, columns_with_note + "<3@x>,ignore,,\n")
    == CommandResult { stdout: report }
}

test "any number of drafts are passed over, whatever becomes of the decision" with scenarios {
  drafts = draft(3, "5 Mar", "Credit").repeat(2) + draft(3, "6 Mar", "Credit note")
  (sent, shown) = each(
    (credit_received().repeat(2), "Decided #6 settles"),
    (credit_received("11 Apr"), "line 2 <3@x> #6 is unplaced"),
    (
      credit_received() + letter(3, north, "9 Mar", reply),
      "line 2 <3@x> more than one message has that ID",
    ),
  )
  mailbox = credit_promised() + drafts + sent
  expect lines_with(mailbox, "3@x,settles,", ["Decided", "line"]) == [shown]
  expect lines_with(mailbox, "3@x,settles,", ["it"])[..3]
    == ["it's a draft", "it's a copy of #3", "it's a draft"]
}

test "drafts count if no other mail has their ID" with scenarios {
  one = credit_promised() + draft(3, "5 Mar", "Credit")
  starts = ["it", "you", "line"]
  expect lines_with(one, "3@x,ignore,", starts) == ["you set it aside"]
  expect lines_with(one, "3@x,settles,", starts) == ["it's a draft", "line 2 <3@x> #3 is unplaced"]
  expect lines_with(one + draft(3, "6 Mar", "Credit note"), "3@x,ignore,", starts)
    == ["it's a draft", "it's a draft", "line 2 <3@x> more than one message has that ID"]
}

test "the direct copy is placed and decided, before a list's copy or after it" with scenarios {
  listed = "Reply-To: team@harbor.example"
  subject = "Re: Dispute NW-2041"
  mailbox = letter(1, harbor, "2 Mar", "Dispute NW-2041", "We dispute this.")
    + letter(2, north, "27 Mar", "Lisbon", "We will check.", headers: listed)
    + letter(2, north, "27 Mar", "Lisbon", "We will check.")
    + letter(4, north, "30 Mar", subject, "Records attached.", answers: 1)
    + letter(4, north, "30 Mar", subject, "Records attached.", answers: 1, headers: listed)
  report = """
    Disputes as of 2026-03-31 (UTC): 1 open, 0 settled, 0 lapsed
    Messages: 3 placed, 2 unplaced

    Invoice NW-2041: OPEN
      Invoiced by    north.example, going by the prefix NW-
      Disputed by    harbor.example
      Wrote last     north.example (invoicing), on 2026-03-30
      Window closes  2026-04-13, 10 business days after north.example last wrote, on 2026-03-30
      Decided        #3 belongs
      #1  2026-03-02 10:00  disputing  objects  ann@harbor.example  Dispute NW-2041
      #3  2026-03-27 10:00  invoicing  -        raj@north.example   Lisbon
      #4  2026-03-30 10:00  invoicing  -        raj@north.example   Re: Dispute NW-2041

    Unplaced messages
      #2  2026-03-27 10:00  raj@north.example  Lisbon
        it may have come through a list
      #5  2026-03-30 10:00  raj@north.example  Re: Dispute NW-2041
        it's a copy of #4

    """
  expect run_tool(
    mailbox,
    "--as-of 2026-03-31 --decisions decided",
    columns + "<2@x>,belongs,NW-2041\n",
  ) == CommandResult { stdout: report }
}
