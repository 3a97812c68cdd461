// Writes mailboxes and runs the tool on them, for the tests that are written by hand. The model's
// mailboxes come from mailboxes.tests, which shares nothing with this file.
import zone { Zone }
import server/scenarios { CommandResult, run_command }
import ./analysis { Analysis, analyze }
import ./calendar { Calendar }
import ./carriers
import ./mail
import ./main
import ./report { Style, render }
import ./samples { monday }

const carrier_list =
  "domain,window,invoice_prefix\nharbor.example,own,HB-\nnorth.example,10,NW-\nsouth.example,15,\n"

pub const harbor = "ann@harbor.example"
pub const north = "raj@north.example"
pub const south = "mei@south.example"

pub const html = "Content-Type: text/html"

// One entry in a mailbox, whose ID is <id@x>. `day` is in 2026, and `headers` has any further
// header lines. Unless `to` says otherwise, Harbor writes to North and everyone else writes to
// Harbor.
pub fn letter(
  id: Int?,
  from: Str,
  day: Str,
  subject: Str,
  body: Str = "",
  answers: Int? = none,
  to: Str? = none,
  time: Str = "10:00:00",
  headers: Str = "",
) -> Text {
  recipient = to else if from == harbor { north } else { harbor }
  var entry = "From x Thu Jan  1 00:00:00 2026\nFrom: {from}\nTo: {recipient}\n"
  entry += "Date: {day} 2026 {time} +0000\nSubject: {subject}\n"
  if id is some(own) { entry += "Message-ID: <{own}@x>\n" }
  if answers is some(parent) { entry += "In-Reply-To: <{parent}@x>\n" }
  if not headers.is_empty() { entry += "{headers}\n" }
  "{entry}\n{body}\n\n"
}

// Mail between Harbor and `other`. Each row has the sender, a day in 2026 and a body, and answers
// the row before it.
pub fn thread(
  subject: Str,
  rows: [(Str, Str, Str)],
  first_id: Int = 1,
  other: Str = north,
  reply_headers: Str = "",
) -> Text {
  var mailbox = ""
  for at, (from, day, body) in rows {
    id = first_id + at
    to = if from == harbor { other } else { harbor }
    mailbox += if at == 0 {
      letter(id, from, day, subject, body, to: to)
    } else {
      letter(id, from, day, "Re: {subject}", body, answers: id - 1, to: to, headers: reply_headers)
    }
  }

  mailbox
}

// Harbor disputes NW-2041 in message 1, and `rows` are the replies.
pub fn dispute_then(rows: List<(Str, Str, Str)>, reply_headers: Str = "") -> Text {
  opening: List<(Str, Str, Str)> = [(harbor, "2 Mar", "We dispute 4,200 minutes to UK mobile.")]
  thread("Dispute: invoice NW-2041", opening + rows, reply_headers: reply_headers)
}

// The subject of those replies.
pub const reply = "Re: Dispute: invoice NW-2041"

// North sends NW-2041 and Harbor pays it, in messages 1 and 2. `rows` are the further replies.
pub fn paid_invoice_then(rows: List<(Str, Str, Str)>) -> Text {
  opening: List<(Str, Str, Str)> = [
    (north, "2 Mar", "Please find attached our invoice. If you dispute a charge, tell us."),
    (harbor, "3 Mar", "Received, thanks. Paid today.\n\n> If you dispute a charge, tell us."),
  ]
  thread("Invoice NW-2041", opening + rows)
}

// Runs main on a simulated machine. `options` may name the file `decided`, which has `decisions`.
pub fn run_tool(mailbox: Str, options: Str, decisions: Str = "") -> CommandResult {
  files = [("mail", mailbox.bytes), ("carriers", carrier_list.bytes), ("decided", decisions.bytes)]
  var outcome = CommandResult {}
  scenarios.run(main.main, autostart: false, files: files, () => {
    outcome = run_command("mail --carriers carriers {options}")
  })

  outcome
}

pub fn expect_report(mailbox: Str, as_of: Str, expected: Str) {
  expect run_tool(mailbox, "--as-of {as_of}") == CommandResult { stdout: expected }
}

// The helpers below need no simulated machine, and report as of April 1, 2026.
const today = monday + 30

pub fn analysis_of(mailbox: Str) -> Analysis {
  listed = carriers.read(carrier_list)
  var chunks: List<List<u8>> = [copy mailbox.bytes]
  messages = mail.read_mailbox(Zone.new_utc(), listed.invoice_prefixes(), () => chunks.pop())
  analyze(messages, [], listed, Calendar {}, today)
}

pub fn report_on(mailbox: Str) -> Text {
  local = Zone.new_utc()
  render(analysis_of(mailbox), today, Style { local })
}

// Each dispute's invoice and label, followed by any cautions.
pub fn labels(mailbox: Str) -> List<Text> {
  Analysis { outcome, cautions, .. } = analysis_of(mailbox)
  List.filled_by(cautions.size, at => {
    dispute = outcome.disputes[at]
    "{dispute.case.invoice.written} {dispute.standing.label.name}"
      + cautions[at].map(caution => ", {caution}").join("")
  })
}

pub fn is_dispute(mailbox: Str) -> Bool { not labels(mailbox).is_empty() }
