// Reduces each message in the mailbox to the few facts that the tracker needs.
import system
import zone { Zone }
import extra/mbox
import extra/mime
import ./calendar { Day }
import ./decisions { Decision }
import ./invoices { Invoice, Key }
import ./own_text
import ./standing { Stance }
import ./wording { Meaning, Reading, SmallPrint, Statement }
import ./words

pub data Sent { moment: Moment, day: Day }

pub data Message {
  number: Int,  // its position in the mailbox, from 1
  id: Text? = none,
  ancestors: List<Text> = [],  // the IDs of the messages that it follows, nearest first
  sender: Text? = none,
  to: List<Text> = [],
  copied_to: List<Text> = [],
  reply_to: Text? = none,  // the first, if there are several
  sent: Sent? = none,
  subject: Text = "",
  is_reply: Bool = false,
  is_draft: Bool = false,
  is_automatic: Bool = false,  // as an out-of-office reply or a receipt is
  subject_invoices: List<Invoice> = [],
  body_invoices: List<Invoice> = [],
  // words that only count if other mail shows that they're invoices
  subject_codes: List<Invoice> = [],
  body_codes: List<Invoice> = [],
  statements: List<Statement> = [],
  small_print: SmallPrint = SmallPrint {},
  decision: Frozen<Decision>? = none,  // the analyst's, which its copies have too
}

pub fn Message.says(self, meaning: Meaning, invoice: Key) -> Bool {
  @says_by_mark(meaning) else @statements.any(
    statement => statement.meaning == meaning and statement.applies_to(invoice)
  )
}

pub fn Message.says_of_any_invoice(self, meaning: Meaning) -> Bool {
  @says_by_mark(meaning) else @statements.any(statement => statement.meaning == meaning)
}

// The mark that the analyst gave it, if any.
pub fn Message.mark(self) -> Stance? {
  if @decision is some(decision) { decision.ruling.mark } else { none }
}

// A mark overrules whatever the words say about settling or objecting. Returns none if it's up to
// the words.
fn Message.says_by_mark(self, meaning: Meaning) -> Bool? {
  mark = try @mark()
  match meaning {
    :settles => mark == :settles
    :objects => mark == :objects
    :may_settle | :hints_at_end => false
    :sender_invoices | :sender_disputes => none
    :complains | :acknowledges_dispute => none
  }
}

pub fn Message.is_set_aside(self) -> Bool { @decision?.ruling == :ignore }

pub fn Message.is_bounce(self) -> Bool { @sender is some(address) and is_mail_server(address) }

// Some servers give no domain at all.
pub fn is_mail_server(address: Str) -> Bool {
  name = address.cut_last('@').0
  name.equals_no_case_ascii("mailer-daemon") or name.equals_no_case_ascii("postmaster")
}

pub fn Message.is_assigned(self) -> Bool { @decision?.invoice is not none }

// The invoices that it's filed by. A decision's takes the place of the subject's.
pub fn Message.heading(self) -> List<Invoice> {
  if @decision?.invoice is some(given) { [given] } else { @subject_invoices }
}

// Whether a decision, or else the subject, names this invoice and no other.
pub spec fn Message.is_headed(self, invoice: Key) -> Bool {
  if @decision is some(decision) and decision.invoice is some(given) { return given.key == invoice }
  @subject_invoices.size > 0 and (every each in @subject_invoices { each.key == invoice })
}

// Whether no decision gives it another invoice.
pub spec fn Message.may_go_under(self, invoice: Key) -> Bool {
  if @decision is some(decision) and decision.invoice is some(given) { given.key == invoice }
}

// Whether two messages differ only in their place in the mailbox, and in what a mail server or a
// list may add on the way.
pub spec fn Message.is_like(self, other: Message) -> Bool {
  Message { ..self, number: 0, reply_to: none, is_automatic: false, small_print: SmallPrint {} }
    == Message {
      ..other,
      number: 0,
      reply_to: none,
      is_automatic: false,
      small_print: SmallPrint {},
    }
}

// Its own ID, and then its ancestors'.
pub fn Message.chain_ids(self) -> List<Text> {
  if @id is some(id) { [id] + @ancestors } else { @ancestors }
}

pub fn Message.invoice_keys(self) -> List<Key> {
  (@heading() + @body_invoices).map(invoice => invoice.key)
}

pub fn Message.spellings_of(self, invoice: Key) -> List<Text> {
  (@heading() + @body_invoices).filter(each => each.key == invoice).map(each => each.written)
}

// Only one message's bytes are in memory at a time. Days are those of the time zone `local`.
pub fn read_mailbox<E>(
  local: Zone,
  prefixes: [Text],
  next_chunk: fn() -> List<u8>? fails E | mbox.FormatError | mbox.TooLargeError,
) -> List<Message> {
  var reader = mbox.Reader.new(), messages = List<Message>()
  reader.max_message_bytes = system.no_limit
  while reader.next(next_chunk) is some(raw) {
    if messages.is_empty() and raw.is_folder_data() { continue }
    messages.push(read_message(messages.size + 1, raw.bytes, local, prefixes))
  }

  messages
}

fn read_message(number: Int, bytes: [u8], local: Zone, prefixes: [Text]) -> Message {
  // A damaged message still shows that its sender wrote, so it's read as far as it goes.
  (root, _) = mime.parse(bytes, mime.Limits {})
  headers = root.headers
  subject = headers.get_text("subject") else ""
  ancestors = message_ids(headers, "in-reply-to") + message_ids(headers, "references").reversed()
  is_reply = not ancestors.is_empty() or has_reply_prefix(subject)
  var in_subject = wording.read(subject, prefixes)
  in_body = read_body(root, prefixes)

  // A reply's subject is usually somebody else's words.
  if is_reply {
    in_subject.statements.clear()
    in_subject.small_print.statements.clear()
  }

  Message {
    number,
    id: message_ids(headers, "message-id").first(),
    ancestors,
    sender: read_sender(headers),
    to: addresses(headers, "to"),
    copied_to: addresses(headers, "cc") + addresses(headers, "bcc"),
    reply_to: addresses(headers, "reply-to").first(),
    sent: read_sent(headers, local),
    subject,
    is_reply,
    is_draft: is_draft(headers),
    is_automatic: is_auto_replied(headers) or has_automatic_mark(subject),
    subject_invoices: in_subject.invoices,
    body_invoices: in_body.invoices,
    subject_codes: in_subject.codes + in_subject.small_print.codes,
    body_codes: in_body.codes,
    statements: in_subject.statements + in_body.statements,
    small_print: SmallPrint {
      codes: in_body.small_print.codes,
      statements: in_subject.small_print.statements + in_body.small_print.statements,
    },
  }
}

fn message_ids(headers: mime.Headers, field: Str) -> List<Text> {
  mime.parse_message_ids(headers.get(field) else []).filter(id => not id.is_empty())
}

// What mail programs in various languages put before the subject that they answer or forward.
const reply_marks = [
  "re", "fw", "fwd", "reply", "aw", "wg", "tr", "rv", "r", "res", "enc", "antw", "sv",
]

// A mark has a colon after it, or a count and a colon, as in "Re[2]:".
fn has_reply_prefix(subject: Str) -> Bool {
  before_colons = subject.cut_last(':').0
  subject.has(':') and before_colons.split(':').any(piece => {
    unnumbered = if piece.ends_with("]") { piece.cut_last('[').0 } else { piece }
    words.passages(unnumbered).last()?.sentence.last() is some(word) and reply_marks.has(word)
  })
}

fn addresses(headers: mime.Headers, field: Str) -> List<Text> {
  headers.get_all(field)
    .flat_map(value => mime.parse_mailboxes_lossy(value).map(box => box.address))
}

// Returns none unless there's exactly one, since whose message it is decides the deadline.
fn read_sender(headers: mime.Headers) -> Text? {
  [value] = headers.get_all("from") else return none
  [mailbox] = (mime.parse_mailboxes_strict(value) catch _ { return none }) else return none
  mailbox.address
}

fn read_sent(headers: mime.Headers, local: Zone) -> Sent? {
  parsed = try zone.parse_email_date(try headers.get_text("date"))
  moment = match parsed.moment_in(local) {
    :unique(only) | :ambiguous(_, only) | :skipped(_, only) => only
  }

  Sent { moment, day: local.to_local(moment).date.day_number() }
}

// Drafts are exported along with the mail that was sent.
fn is_draft(headers: mime.Headers) -> Bool {
  labels = headers.get_text("x-gmail-labels") else ""
  status = headers.get_text("x-status") else ""
  labels.split(',').any(label => label.trim() is "Draft" | "Drafts")
    or (status.has('T') and status.bytes.all(flag => flag is 'A' | 'D' | 'F' | 'T'))
    or (has_writers_draft_mark(headers) and headers.get("received") is none)
}

// Thunderbird, Apple Mail and Outlook put these in the message itself, so one may be sent with it.
fn has_writers_draft_mark(headers: mime.Headers) -> Bool {
  headers.get("x-mozilla-draft-info") is not none
    or headers.get_text("x-uniform-type-identifier") == "com.apple.mail-draft"
    or headers.get_text("x-unsent") == "1"
}

// The keyword may have a parameter or a comment after it.
fn is_auto_replied(headers: mime.Headers) -> Bool {
  value = headers.get_text("auto-submitted") else return false
  value.cut(';').0.cut('(').0.trim().equals_no_case_ascii("auto-replied")
}

const automatic_marks = [
  "automatic reply:", "out of office", "undeliverable:", "read:", "not read:",
]

fn has_automatic_mark(subject: Str) -> Bool {
  automatic_marks.any(
    mark => subject.trim_start().first_bytes(mark.size).equals_no_case_ascii(mark)
  )
}

// Some ticket systems leave the plain version blank, and a mail server may add small print to that.
fn read_body(root: mime.Part, prefixes: [Text]) -> Reading {
  plain = root.body_parts("text/plain")
  if not plain.all(part => part.text_lossy().is_blank()) {
    reading = wording.read(own_body(plain), prefixes)
    if not reading.is_only_small_print { return reading }
  }

  wording.read(own_body(root.body_parts("text/html")), prefixes)
}

fn own_body(parts: [mime.Part]) -> Text {
  texts = parts.map(part => {
    text = part.text_lossy()
    if part.headers.content_type() == "text/html" {
      own_text.from_html(text)
    } else {
      own_text.from_plain(text)
    }
  })

  texts.join("\n\n")
}
