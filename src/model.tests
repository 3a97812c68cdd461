// Compares the whole program with a slow model of the spec, on generated mailboxes.
import time { Date }
import server/scenarios { run_command }
import ./main

table Topic | invoice: Str | invoicing: Str | disputing: Str | window: Int {
  first     | "NW-1"       | "north.x"      | "harbor.x"     | 3
  second    | "NW-2"       | "north.x"      | "harbor.x"     | 3
  ours      | "HB-1"       | "harbor.x"     | "south.x"      | 7
}

const carrier_list = "domain,window,invoice_prefix\nharbor.x,own,HB-\nnorth.x,3,NW-\nsouth.x,7,\n"

type Form = in_subject | in_body | reply | two_invoices | to_colleague | from_stranger

// The carrier from which a saying shows that there's a dispute.
type Speaker = nobody | billed | either

table Saying    | text: Str                              | shows_dispute: Speaker {
  chatter       | "We are checking."                     | :nobody
  paid          | "Received, thanks. Paid today."        | :nobody
  settled       | "This is settled."                     | :nobody
  denied        | "This is not settled."                 | :billed
  question      | "Is this settled?"                     | :nobody
  chaser        | "Tell us as soon as this is resolved." | :nobody
  quoted        | "> This is settled."                   | :nobody
  complaint     | "The rate is wrong."                   | :billed
  old_complaint | "> The rate is wrong."                 | :nobody
  marking       | "You billed 400 minutes."              | :billed
  small_print   | "If you dispute a charge, tell us."    | :billed
  logged        | "We have your dispute."                | :either
}

table Heading | text: Str {
  march       | "March"
  rates       | "Rates"
  payment     | "Payment"
  dispute     | "Dispute"
}

type Offset = Int where 0 <= it <= 20  // days since March 1, 2026
type Hour = Int where 0 <= it <= 23

data Mail {
  topic: Topic,
  by_invoicing: Bool,
  form: Form,
  heading: Heading,
  saying: Saying,
  day: Offset,
  hour: Hour,
}

fn date_of(offset: Int) -> Date {
  Date.of(2026, 3, 1)?.plus_days(offset) else panic("the offset is small")
}

fn Mail.author(self) -> Str {
  if @by_invoicing { @topic.invoicing } else { @topic.disputing }
}

// A reply answers the nearest earlier mail in the file that's in the same dispute.
fn parent_of(mails: [Mail], at: Size) -> Size? {
  List
    .filled_by(at, i => i)
    .last_where(earlier => mails[earlier].topic == mails[at].topic and belongs(mails, earlier))
}

fn belongs(mails: [Mail], at: Size) -> Bool {
  match mails[at].form {
    :in_subject | :in_body => true
    :reply =>
      mails[..at].any(each => each.topic == mails[at].topic and each.form is :in_subject | :in_body)
    :two_invoices | :to_colleague | :from_stranger => false
  }
}

fn Mail.shows_dispute(self) -> Bool {
  @heading == :dispute
    or @saying.shows_dispute == :either
    or (@saying.shows_dispute == :billed and not @by_invoicing)
}

fn mailbox_entry(mails: [Mail], at: Size) -> Text {
  mail = mails[at]
  other = if mail.by_invoicing { mail.topic.disputing } else { mail.topic.invoicing }
  from = if mail.form == :from_stranger { "stranger.x" } else { mail.author() }
  to = if mail.form == :to_colleague { from } else { other }
  subject = match mail.form {
    :in_body | :reply => copy mail.heading.text
    :two_invoices => "{mail.heading.text} {mail.topic.invoice} and NW-9"
    else => "{mail.heading.text} {mail.topic.invoice}"
  }

  // The minute is the position, so that no two are sent at once.
  var entry = "From a@b\nFrom: a@{from}\nTo: b@{to}\nSubject: {subject}\nMessage-ID: <{at}@x>\n"
  entry += "Date: {mail.day + 1} Mar 2026 {mail.hour.zero_pad(2)}:{at.zero_pad(2)} +0000\n"
  if mail.form == :reply and parent_of(mails, at) is some(parent) {
    entry += "In-Reply-To: <{parent}@x>\n"
  }

  if mail.form == :in_body { entry += "\nAbout {mail.topic.invoice}." }
  "{entry}\n{mail.saying.text}\n\n"
}

fn model_deadline(start: Int, window: Int, holidays: [Offset]) -> Int {
  later_days = List.filled_by(60, i => start + 1 + i)
  later_days.filter(
    day => date_of(day).weekday() <= 5 and not holidays.any(each => each == day)
  )[window - 1]
}

fn model_dispute(mails: [Mail], history: [Int], holidays: [Offset], today: Int) -> List<Text> {
  topic = mails[history[0]].topic
  var start: Int = mails[history[0]].day, is_settled = false
  for at in history {
    if mails[at].by_invoicing { start = mails[at].day }
    if mails[at].saying == :settled { is_settled = true }
    if mails[at].saying == :denied { is_settled = false }
  }

  deadline = model_deadline(start, topic.window, holidays)
  label = if is_settled { "SETTLED" } else if today > deadline { "LAPSED" } else { "OPEN" }
  facts: List<Text> = [
    "Invoice {topic.invoice}: {label}",
    "Invoiced by {topic.invoicing}",
    "Wrote last {mails[history[history.size - 1]].author()}",
    "Window closes {date_of(deadline)}",
  ]
  facts + history.map(at => "#{at + 1}")
}

fn model_report(mails: [Mail], holidays: [Offset], today: Int) -> List<Text> {
  positions = List.filled_by(mails.size, i => i)
  threaded = positions.filter(at => belongs(mails, at))
  disputed = threaded.filter(at => mails[at].shows_dispute()).map(at => mails[at].topic)
  answered = threaded.filter(at => not mails[at].by_invoicing).map(at => mails[at].topic)
  placed = threaded
    .filter(at => disputed.has(mails[at].topic))
    .sorted_by(at => (mails[at].day, mails[at].hour, at))
  var lines = List<Text>()
  for topic in Set.of(placed.map(at => mails[at].topic)) {
    lines += model_dispute(mails, placed.filter(at => mails[at].topic == topic), holidays, today)
  }

  if placed.size < mails.size { lines.push("Unplaced messages") }
  for at in positions.filter(at => not placed.has(at)) {
    lines.push("#{at + 1}")
    if threaded.has(at) {
      lines.push(
        if answered.has(mails[at].topic) { "its invoice was" } else { "nobody has disputed" }
      )
    }
  }

  lines
}

// Keeps the start of each line that the spec asks for.
fn essentials(report: Str) -> List<Text> {
  report.lines().filter_map(line => {
    words = line.cut(',').0.words().list()
    match try words.first() {
      "Invoice" | "Invoiced" | "Wrote" | "Window" | "Unplaced" => words.first_items(3).join(" ")
      "its" | "nobody" if words[1] != "sender" => words.first_items(3).join(" ")
      else => if words[0].starts_with("#") { copy words[0] } else { none }
    }
  })
}

type Mails = List<Mail> where it.size <= 60  // Each needs a minute of its own.

test "the report matches the model" (mails: Mails, holidays: List<Offset>, wait: Offset)
    with scenarios {
  today = (mails.map(mail => mail.day).max() else 0) + wait / 2
  mailbox = List.filled_by(mails.size, i => i).map(at => mailbox_entry(mails, at)).join("")
  holiday_list = holidays.map(day => "{date_of(day)}\n").join("")
  files = [("carriers", carrier_list.bytes), ("holidays", holiday_list.bytes)]
  scenarios.run(main.main, autostart: false, files: files, () => {
    run = run_command(
      "- --carriers carriers --holidays holidays --as-of {date_of(today)}",
      input: mailbox,
    )
    expect run.exit_code == 0
    expect essentials(run.stdout) == model_report(mails, holidays, today)
  })
}
