// Generated mailboxes. Each letter is plain data, so the model never has to read any mail.
import time { Date }

pub table Party | domain: Str  | window: Int? | prefix: Str? {
  harbor        | "harbor.x"   | none         | "HB-"
  north         | "north.x"    | 3            | "NW-"
  south         | "south.x"    | 7            | none
  stranger      | "stranger.x" | none         | none
}

pub const carrier_list =
  "domain,window,invoice_prefix\nharbor.x,own,HB-\nnorth.x,3,NW-\nsouth.x south-billing.x,7,\n"

// A letter about two invoices names `other` too.
table Topic | invoice: Str | other: Str | invoicing: Party | billed: Party {
  first     | "NW-1"       | "NW-2"     | :north           | :harbor
  second    | "NW-2"       | "NW-9"     | :north           | :harbor
  ours      | "HB-1"       | "NW-1"     | :harbor          | :south
  unmarked  | "INV-5"      | "AB-7"     | :south           | :harbor
  coded     | "AB-7"       | "HB-1"     | :harbor          | :south
  namesake  | "INV-5"      | "NW-1"     | :south           | :north
}

// Only the word "invoice" shows that this is an invoice's number.
pub const code = "AB-7"

// The carrier from which a saying shows that there's a dispute.
pub type Speaker = nobody | billed | either

// The side that a saying puts its writer on.
pub type Mark = nothing | invoicing | disputing

// What a saying means for the dispute's end. `both` objects, and also speaks of settling.
pub type Tone = plain | settles | may_settle | hints | objects | both

pub table Saying | text: Str                              | shows_dispute: Speaker | marks: Mark | tone: Tone {
  chatter        | "We are checking."                     | :nobody                | :nothing    | :plain
  paid           | "Received, thanks. Paid today."        | :nobody                | :nothing    | :plain
  settled        | "This is settled."                     | :nobody                | :nothing    | :settles
  denied         | "This is not settled."                 | :billed                | :nothing    | :objects
  question       | "Is this settled?"                     | :nobody                | :nothing    | :may_settle
  chaser         | "Tell us as soon as this is resolved." | :nobody                | :nothing    | :may_settle
  quoted         | "> This is settled."                   | :nobody                | :nothing    | :plain
  complaint      | "The rate is wrong."                   | :billed                | :nothing    | :plain
  old_complaint  | "> The rate is wrong."                 | :nobody                | :nothing    | :plain
  marking        | "You billed 400 minutes."              | :billed                | :disputing  | :plain
  small_print    | "If you dispute a charge, tell us."    | :billed                | :nothing    | :plain
  logged         | "We have your dispute."                | :either                | :invoicing  | :plain
  reminder       | "Our invoice is overdue."              | :nobody                | :invoicing  | :plain
  insistence     | "We billed the agreed rate."           | :nobody                | :invoicing  | :plain
  credit         | "A credit note follows."               | :nobody                | :nothing    | :hints
  demand         | "We disagree. Send a credit note."     | :billed                | :nothing    | :objects
  torn           | "We disagree. This is settled."        | :billed                | :nothing    | :both
  one_settled    | "NW-2 is settled."                     | :nobody                | :nothing    | :settles
  one_denied     | "NW-2 is not settled."                 | :billed                | :nothing    | :objects
}

// The invoice that a saying names.
pub fn Saying.about(self) -> Text? {
  if self is :one_settled | :one_denied { "NW-2" } else { none }
}

pub table Heading | text: Str       | says_dispute: Bool {
  march           | "March"         | false
  rates           | "Rates"         | false
  payment         | "Payment"       | false
  dispute         | "Dispute"       | true
  your_dispute    | "Your dispute." | true
}

// The report's time zone. New York's clocks go forward at 07:00 UTC on March 8, 2026, and the
// offsets are in minutes before and after that.
pub table Place | zone: Str          | early: Int | late: Int {
  utc           | "UTC"              | 0          | 0
  new_york      | "America/New_York" | -300       | -240
  auckland      | "Pacific/Auckland" | 780        | 780
}

pub fn Place.local_minute(self, minute: Int) -> Int {
  minute + if minute < (7 * 24 + 7) * 60 { @early } else { @late }
}

// The zone in a Date header. One that has none gives the time in the report's zone.
pub table Stamp | text: Str | offset: Int? {
  utc           | "+0000"   | 0
  delhi         | "+0530"   | 330
  pacific       | "PST"     | -480
  missing       | ""        | none
}

// How the letter's mail program would mark it as a draft.
pub table Mailer | draft_mark: Str {
  gmail          | "X-Gmail-Labels: Drafts"
  imap           | "X-Status: T"
  thunderbird    | "X-Mozilla-Draft-Info: internal/draft; vcard=0"
  apple          | "X-Uniform-Type-Identifier: com.apple.mail-draft"
  outlook        | "X-Unsent: 1"
}

// What comes before the @ in a sender's address.
pub table Account | name_part: Str   | is_server: Bool {
  person          | "a"              | false
  lookalike       | "postmaster.ann" | false
  no_reply        | "no-reply"       | false
  daemon          | "MAILER-DAEMON"  | true
  postmaster      | "PostMaster"     | true
}

// What may show that no person wrote a letter.
pub table Origin | header: Str                      | lead_in: Str      | is_automatic: Bool {
  by_hand        | ""                               | ""                | false
  denied         | "Auto-Submitted: no\n"           | ""                | false
  responder      | "Auto-Submitted: auto-replied\n" | ""                | true
  out_of_office  | ""                               | "Out of Office. " | true
}

// Where a letter names invoices.
type Form = in_subject | in_body | nowhere | two_in_subject | two_in_body | other_in_body

// What a letter answers.
type Answer =
  | nothing
  | latest          // the latest letter on its topic, named in In-Reply-To alone
  | whole_chain     // the same, with its ancestors in References
  | missing_parent  // a letter that isn't in the mailbox, and which answered that one
  | missing_start   // a letter that isn't in the mailbox, and which began the topic
  | previous        // the letter before it, whatever its topic

type Quirk =
  | from_stranger
  | from_nobody
  | from_other_domain
  | to_colleague
  | to_stranger
  | to_nobody
  | stranger_in_cc
  | to_crowd
  | to_both_carriers
  | third_carrier_in_cc
  | only_in_cc
  | only_in_bcc
  | both_carriers_in_cc
  | through_list
  | through_list_to_stranger
  | through_list_from_third_carrier
  | through_list_with_cc
  | through_list_undated
  | reply_to_colleague
  | reply_to_third_carrier
  | note_with_reply_to
  | other_reply_to
  | twice_with_reply_to
  | undated
  | draft
  | twice
  | with_draft
  | no_id
  | reused_id

pub type Offset = Int where 0 <= it <= 20  // days since March 1, 2026
type Hour = Int where 0 <= it <= 23

data Mail {
  topic: Topic,
  by_invoicing: Bool,
  form: Form,
  answers: Answer,
  says_invoice: Bool,
  quirk: Quirk?,
  has_quirk: Bool,  // Most mail has to be ordinary, or there would be few disputes.
  account: Account,
  has_account: (Bool, Bool),  // Both have to be true, for the same reason.
  origin: Origin,
  heading: Heading,
  saying: Saying,
  day: Offset,
  hour: Hour,
  stamp: Stamp,
  mailer: Mailer,
}

pub type Mails = List<Mail> where it.size <= 60  // Each needs a minute of its own.

pub type Ruling = belongs | settles | objects | neither | ignore

// A row of the file of decisions.
pub data Row { id: Int, ruling: Ruling, invoice: Text?, note: Text }

type Position = Int where 0 <= it <= 60

pub data Choice {
  position: Position,
  ruling: Ruling,
  topic: Topic,
  has_invoice: Bool,
  has_note: Bool,
}

// Each row has the ID of one of the first `count` letters, or else one that's in no mailbox.
pub fn rows_of(choices: [Choice], count: Size) -> List<Row> {
  var rows = List<Row>()
  for choice in choices {
    id = choice.position % (count + 1)
    if rows.any(row => row.id == id) { continue }
    has_invoice = choice.ruling == :belongs or (choice.has_invoice and choice.ruling != :ignore)
    rows.push(Row {
      id,
      ruling: choice.ruling,
      invoice: if has_invoice { choice.topic.invoice } else { none },
      note: if choice.has_note { "note {id}" } else { "" },
    })
  }

  rows
}

pub fn decisions_file(rows: [Row]) -> Text {
  lines = rows.map(row => "<{row.id}@x>,{row.ruling.name},{row.invoice else ""},{row.note}\n")
  "message,decision,invoice,note\n" + lines.join("")
}

pub data Letter {
  number: Int = 0,
  id: Int?,
  ancestors: List<Int>,  // nearest first
  from: Party?,
  account: Account,
  uses_other_domain: Bool = false,
  to: List<Party>,
  cc: List<Party> = [],
  bcc: List<Party> = [],
  reply_to: List<Party> = [],
  minute: Int?,  // since the start of March 1, 2026, in UTC
  stamp: Stamp,
  mailer: Mailer,
  is_draft: Bool = false,
  origin: Origin,
  heading: Heading,
  in_subject: List<Text>,
  in_body: List<Text>,
  says_invoice: Bool,  // before each number
  saying: Saying,
  decided: Row? = none,  // This is for the model to fill in.
}

pub fn date_of(offset: Int) -> Date {
  Date.of(2026, 3, 1)?.plus_days(offset) else panic("the offset is small")
}

// Few drawn disputes end with a plain settlement, so the last mail on each topic becomes one.
pub fn with_settlements(take mails: List<Mail>) -> List<Mail> {
  for topic in Topic.all {
    at = mails.find_last_where(mail => mail.topic == topic) else continue
    mails[at] = Mail {
      ..mails[at],
      by_invoicing: false,
      form: :in_subject,
      heading: :dispute,
      saying: :settled,
      day: 20,
    }
  }

  mails
}

// Returns the letters in the mailbox's order.
pub fn letters_of(mails: [Mail], is_reversed: Bool) -> List<Letter> {
  var letters = List<Letter>(), extras = List<Letter>()
  for mail in mails {
    var letter = plain_letter(mails, letters)
    if mail.has_quirk and mail.quirk is some(quirk) {
      letter = with_quirk(letter, quirk, mail.topic, letters.last()?.id)
      if quirk == :twice { extras.push(letter) }
      if quirk == :twice_with_reply_to { extras.push(Letter { ..letter, reply_to: letter.to }) }
      if quirk == :with_draft { extras.push(Letter { ..letter, is_draft: true }) }
    }

    letters.push(letter)
  }

  letters += extras
  if is_reversed { letters.reverse() }
  for at in 0..letters.size { letters[at].number = at + 1 }
  letters
}

// No letter has an ID from 100 up.
fn ancestors_of(mails: [Mail], earlier: [Letter]) -> List<Int> {
  mail = mails[earlier.size]
  var chain = List<Int>()
  if mails[..earlier.size].find_last_where(each => each.topic == mail.topic) is some(at) {
    chain = [earlier[at].id else (100 + at)] + earlier[at].ancestors
  }

  match mail.answers {
    :nothing => []
    :latest => chain.first_items(1)
    :whole_chain => chain
    :missing_parent => [200 + earlier.size] + chain
    :missing_start => [300 + Int(mail.topic)]
    :previous => earlier.last_items(1).filter_map(letter => letter.id)
  }
}

// Makes the letter that comes after `earlier`.
fn plain_letter(mails: [Mail], earlier: [Letter]) -> Letter {
  at = earlier.size
  mail = mails[at]
  topic = mail.topic
  Letter {
    id: at,
    ancestors: ancestors_of(mails, earlier),
    from: if mail.by_invoicing { topic.invoicing } else { topic.billed },
    account: if mail.has_account == (true, true) { mail.account } else { :person },
    to: [if mail.by_invoicing { topic.billed } else { topic.invoicing }],
    // The minute is the position, so that no two are sent at once.
    minute: (mail.day * 24 + mail.hour) * 60 + at,
    stamp: mail.stamp,
    mailer: mail.mailer,
    origin: mail.origin,
    heading: mail.heading,
    in_subject: match mail.form {
      :in_subject | :other_in_body => [topic.invoice]
      :two_in_subject => [topic.invoice, topic.other]
      :in_body | :nowhere | :two_in_body => []
    },
    in_body: match mail.form {
      :in_body => [topic.invoice]
      :two_in_body => [topic.invoice, topic.other]
      :other_in_body => [topic.other]
      :in_subject | :nowhere | :two_in_subject => []
    },
    says_invoice: mail.says_invoice,
    saying: mail.saying,
  }
}

fn with_quirk(letter: Letter, quirk: Quirk, topic: Topic, previous_id: Int?) -> Letter {
  from = letter.from else panic("a plain letter has a sender")
  to = letter.to[0]
  third = Party.all.filter(each => each != topic.invoicing and each != topic.billed)[0]
  match quirk {
    :from_stranger => Letter { ..letter, from: :stranger }
    :from_nobody => Letter { ..letter, from: none, account: :person }
    :from_other_domain => Letter { ..letter, uses_other_domain: true }
    :to_colleague => Letter { ..letter, to: [from] }
    :to_stranger => Letter { ..letter, to: [from, :stranger] }
    :stranger_in_cc => Letter { ..letter, to: [from], cc: [:stranger] }
    :to_nobody => Letter { ..letter, to: [] }
    :to_crowd => Letter { ..letter, to: [from, :stranger, to, to] }
    :to_both_carriers => Letter { ..letter, to: [to, third] }
    :third_carrier_in_cc => Letter { ..letter, cc: [third] }
    :only_in_cc => Letter { ..letter, to: [from], cc: [to] }
    :only_in_bcc => Letter { ..letter, to: [:stranger], bcc: [to] }
    :both_carriers_in_cc => Letter { ..letter, to: [], cc: [to], bcc: [third] }
    :through_list => Letter { ..letter, from: to, reply_to: [from, to] }
    :through_list_to_stranger => Letter { ..letter, from: to, to: [:stranger], reply_to: [from] }
    :through_list_from_third_carrier => Letter { ..letter, from: to, reply_to: [third] }
    :through_list_with_cc => Letter { ..letter, from: to, cc: [from], reply_to: [from] }
    :through_list_undated => Letter {
      ..letter,
      from: to,
      cc: [from],
      reply_to: [from],
      minute: none,
    }
    :reply_to_colleague => Letter { ..letter, reply_to: [from, to] }
    :reply_to_third_carrier => Letter { ..letter, reply_to: [third] }
    :note_with_reply_to => Letter {
      ..letter,
      to: [from],
      reply_to: [if from == topic.billed { from } else { :stranger }, to],
    }
    :other_reply_to => Letter { ..letter, to: [to, third], reply_to: [to] }
    :undated => Letter { ..letter, minute: none }
    :draft => Letter { ..letter, is_draft: true }
    :no_id => Letter { ..letter, id: none }
    :reused_id => Letter { ..letter, id: previous_id }
    :twice | :twice_with_reply_to | :with_draft => letter
  }
}

pub fn Letter.sender(self) -> Text? {
  from = try @from
  other_domain = if from == :south {
    "south-billing.x"
  } else {
    "Accounts.{from.domain.upper_ascii()}"
  }

  "{@account.name_part}@{if @uses_other_domain { other_domain } else { from.domain }}"
}

fn Letter.listed(self, numbers: [Text]) -> Text {
  numbers.map(number => if @says_invoice { "invoice {number}" } else { number }).join(" and ")
}

pub fn Letter.subject(self) -> Text {
  start = @origin.lead_in + @heading.text
  if @in_subject.is_empty() { start } else { "{start} {@listed(@in_subject)}" }
}

pub fn clock_time(minute: Int) -> Text {
  "{(minute.floor_mod(1440) / 60).zero_pad(2)}:{minute.floor_mod(60).zero_pad(2)}"
}

fn address_line(field: Str, parties: [Party]) -> Text {
  if parties.is_empty() { return "" }
  "{field}: {parties.map(party => "b@{party.domain}").join(", ")}\n"
}

pub fn Letter.mailbox_entry(self, place: Place) -> Text {
  var entry = "From a@b\nSubject: {@subject()}\n{@origin.header}"
  if @id is some(id) { entry += "Message-ID: <{id}@x>\n" }
  if @sender() is some(address) { entry += "From: {address}\n" }
  entry += address_line("To", @to) + address_line("Cc", @cc) + address_line("Bcc", @bcc)
  entry += address_line("Reply-To", @reply_to)
  if @minute is some(minute) {
    local = if @stamp.offset is some(offset) { minute + offset } else { place.local_minute(minute) }
    day = local.floor_div(1440)
    date = if day < 0 { "28 Feb" } else { "{day + 1} Mar" }
    entry += "Date: {date} 2026 {clock_time(local)} {@stamp.text}\n"
  }

  if @ancestors.first() is some(parent) { entry += "In-Reply-To: <{parent}@x>\n" }
  if @ancestors.size > 1 {
    entry += "References: {@ancestors.reversed().map(id => "<{id}@x>").join("\n ")}\n"
  }

  if @is_draft { entry += "{@mailer.draft_mark}\n" }
  if not @in_body.is_empty() { entry += "\nAbout {@listed(@in_body)}." }
  "{entry}\n{@saying.text}\n\n"
}
