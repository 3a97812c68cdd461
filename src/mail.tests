import tasks
import time
import tzdata

fn parse(text: Str) -> Message { read_message(1, text, Zone.new_utc(), []) }

const sample = """
  From: "Lee, Ann" <ann@north.example>
  To: bo@harbor.example, Cy <cy@harbor.example>
  Cc: di@north.example
  Date: Mon, 2 Mar 2026 23:30:00 -0500
  Message-ID: <c@x>
  In-Reply-To: <b@x>
  References: <a@x>
   <b@x>
  Subject: =?utf-8?Q?Re:_INV-7_is_settled?=
  Content-Type: multipart/mixed; boundary=cut

  --cut
  Content-Type: text/html
  Content-Transfer-Encoding: quoted-printable

  <p>We dis=
  agree. See INV-8.<blockquote>INV-9 is settled.</blockquote>
  --cut
  Content-Disposition: attachment; filename=calls.txt

  INV-10 is settled.
  --cut--
  """

test "a message is reduced to its facts" {
  message = parse(sample)
  expect message.id == "c@x" and message.ancestors == ["b@x", "b@x", "a@x"]
  expect message.sender == "ann@north.example"
  expect message.to == ["bo@harbor.example", "cy@harbor.example"]
  expect message.copied_to == ["di@north.example"]
  expect message.subject_invoices.map(invoice => invoice.written) == ["INV-7"]
  expect message.body_invoices.map(invoice => invoice.written) == ["INV-8"]
  expect message.statements
    == [Statement { meaning: :objects, about: [] }, Statement { meaning: :complains, about: [] }]
}

test "a subject only speaks for the sender if it isn't a reply's" {
  expect parse("Subject: INV-7 settled\n\n").statements.size == 1
  expect parse("Subject: [EXT] RE: INV-7 settled\n\n").statements.size == 0
}

test "a reply is known by its subject, however its mail program marks one" {
  tag = each("", "[EXT] ", "[#4411]", "External: ")
  mark =
    each("Re", "RE", "Fwd", "AW", "WG", "TR", "RV", "R", "RES", "Antw", "SV", "Automatic reply")
  colon = each(": ", ":", " : ", "\u{a0}: ", "[2]: ")
  expect parse("Subject: {tag}{mark}{colon}Dispute INV-7\n\n").is_reply
  expect not parse(
    "Subject: {tag}{each("Dispute", "Rates here")}{colon}INV-7 re March\n\n"
  ).is_reply
}

fn day_in(zone_name: Str, text: Str) -> Text {
  local = tzdata.load(zone_name) else panic("the test's zone exists")
  sent = read_message(1, text, local, []).sent else return "none"
  "{time.Date.from_day_number(sent.day)}"
}

test "a message's day depends on the time zone" {
  expect day_in("UTC", sample) == "2026-03-03"
  expect day_in("America/New_York", sample) == "2026-03-02"
  expect day_in("Asia/Tokyo", "Date: 2 Mar 2026 23:30\n\n") == "2026-03-02"
  expect day_in("UTC", each("Date: soon\n\n", "Date: 30 Feb 2026 10:00 +0000\n\n", "")) == "none"
}

test "a time with no zone that the clocks showed twice is the later one" {
  new_york = tzdata.load("America/New_York") else panic("the test's zone exists")
  sent = read_message(1, "Date: 1 Nov 2026 01:30\n\n", new_york, []).sent
  expect sent?.moment == parse("Date: 1 Nov 2026 01:30 -0500\n\n").sent?.moment
}

test "a mail server's own first message isn't counted" {
  file = "From MAILER-DAEMON Mon Mar  2 10:00:00 2026\nX-IMAP: 1772445600 0000000001\n"
    + "Subject: DON'T DELETE THIS MESSAGE -- FOLDER INTERNAL DATA\n\n\nFrom a@b\nSubject: first\n\n"
  var chunks: List<List<u8>> = [copy file.bytes]
  expect read_mailbox(Zone.new_utc(), [], () => chunks.pop())
    == [Message { number: 1, subject: "first" }]
}

test "a sender isn't guessed" {
  from = each("To: a@x", "From: a@x, b@y", "From: a@x\nFrom: b@y", "From: Ann <a@x")
  expect parse("{from}\n\n").sender is none
}

test "drafts are recognized" {
  expect parse("{each("X-Gmail-Labels: Archived,Drafts", "X-Status: FT")}\n\n").is_draft
  expect not parse("{each("X-Gmail-Labels: Draft contracts", "X-Status: SENT")}\n\n").is_draft
}

test "mail that arrived isn't a draft, though its writer's mark was left in it" {
  expect not parse("Received: from north.example\nX-Unsent: 1\n\n").is_draft
}

test "a mailbox can arrive in chunks of any size" {
  separator = "From ann@north.example Mon Mar  2 10:00:00 2026\n"
  file = "{separator}{sample}\n\n{separator}Subject: second\n\n>From here on\n"
  var chunks = file.bytes.chunks(each(1, 7, 4096)).map(chunk => copy chunk).reversed()
  messages = read_mailbox(Zone.new_utc(), [], () => chunks.pop())
  expect messages == [parse(sample), Message { number: 2, subject: "second" }]
}

test "a damaged message neither hangs nor crashes the reader" (position: u16, new_byte: u8?) {
  var input = copy sample.bytes
  index = Int(position) % input.size
  if new_byte is some(byte) { input[index] = byte } else { input.truncate(index) }
  number = tasks.isolated(
    limits: tasks.Limits { cpu: :total(1s), memory: 1 << 28 },
    () => read_message(1, input, Zone.new_utc(), []).number,
  )
  expect number == 1
}

table Line | text: Str {
  blank    | ""
  lead_in  | "Tell us as soon as"
  form     | "Invoice INV-7 is settled."
  negation | "This is not"
  ending   | "settled."
  label    | "See invoice"
  number   | "1001 & INV-8."
  quote    | "> We disagree."
}

fn html_part(page: Str) -> Text { "Content-Type: text/html\n\n{page}" }

fn with_blank_plain_version(part: Str) -> Text {
  "Content-Type: multipart/alternative; boundary=b\n\n"
    + "--b\nContent-Type: text/plain\n\n \n--b\n{part}\n--b--"
}

test "the same lines say the same in HTML as in plain text" (lines: List<Line>) {
  escaped = lines.map(line => line.text.replace("&", "&amp;").replace(">", "&gt;"))
  part = html_part(
    each(
      "<div>{escaped.join("<br>")}</div>",
      "<p>{escaped.join("<br />\r\n")}</p>",
      "<pre>{escaped.join("\r\n")}</pre>",
    )
  )
  expect parse(each(part, with_blank_plain_version(part)))
    == parse("\n" + lines.map(line => line.text).join("\n"))
}
