// Compares the whole program with a slow model of README.md and NOTES.md, on generated mailboxes.
// The model shares no code with the program.
import server/scenarios { run_command }
import ./mailboxes {
  Choice, Letter, Mails, Mark, Offset, Party, Place, Row, Tone, carrier_list, clock_time, code,
  date_of, decisions_file, letters_of, rows_of, with_settlements,
}
import ./main

// One run's input. Days are counted from March 1, 2026.
data World {
  letters: List<Letter>,
  holidays: List<Offset>,
  today: Int,
  place: Place,
  rows: List<Row> = [],
  shows_ids: Bool = false,
  is_brief: Bool = false,
}

// A letter's invoice, or the reason that it has none.
type Filed = under(Text) | unplaced(Text)

const set_aside = "you set it aside"
const no_invoice = "it names no invoice, and nor does its reply chain"
const no_other_carrier = "it isn't addressed to another listed carrier"
const several_carriers = "it's addressed to more than one other carrier"
const through_list = "it may have come through a list"
const several_invoices = "it names more than one invoice"
const mixed_chain = "it names no invoice, and its reply chain is about more than one"

data Dispute {
  invoice: Text,
  invoicing: Party,
  disputing: Party,
  evidence: Text,
  history: List<Letter>,
}

fn World.day(self, letter: Letter) -> Int? {
  letter.minute.map(minute => @place.local_minute(minute).floor_div(1440))
}

fn Letter.other_carriers(self) -> List<Party> {
  carriers = Party.all.filter(party => party != :stranger and @from != party)
  addressed = carriers.filter(party => @to.has(party))
  if addressed.is_empty() { carriers.filter(party => (@cc + @bcc).has(party)) } else { addressed }
}

fn Letter.pair(self) -> List<Party> {
  Party.all.filter(party => @from == party or @other_carriers().has(party))
}

// The other carrier that's first in its Reply-To.
fn Letter.other_writer(self) -> Party? {
  @reply_to.first_items(1).first_where(party => party != :stranger and @from != party)
}

// A letter and all its copies, in the mailbox's order.
fn World.versions(self, letter: Letter) -> List<Letter> {
  @letters.filter(each => {
    Letter { ..each, number: letter.number, reply_to: letter.reply_to, decided: letter.decided }
      == letter
  })
}

// Why a letter doesn't count, whatever it's about.
fn World.flaw(self, letter: Letter) -> Text? {
  so_far = @versions(letter).filter(each => each.number <= letter.number)
  original = so_far.first_where(each => @own_flaw(each) is none) else so_far[0]
  if original.number != letter.number { return "it's a copy of #{original.number}" }
  @own_flaw(letter)
}

fn World.own_flaw(self, letter: Letter) -> Text? {
  if letter.decided?.ruling == :ignore { return set_aside }
  if letter.is_draft { return "it's a draft" }
  if letter.account.is_server { return "it's a bounce" }
  if letter.from is none { return "its sender can't be read" }
  if letter.from == :stranger { return "its sender isn't a listed carrier" }
  day = @day(letter) else return "its date can't be read"
  if day > @today { return "it's dated after the report" }
  match letter.other_carriers().size {
    0 => no_other_carrier
    1 => if letter.other_writer() is none { none } else { through_list }
    else => several_carriers
  }
}

fn World.is_copy(self, letter: Letter) -> Bool { @flaw(letter)?.contains("a copy") == true }

fn World.with_id(self, id: Int) -> List<Letter> {
  is_only_on_drafts = @letters.all(letter => letter.id != id or letter.is_draft)
  @letters.filter(letter => {
    letter.id == id
      and @versions(letter)[0] == letter
      and (is_only_on_drafts or not letter.is_draft)
  })
}

fn World.apply_decisions(edit self) {
  for row in copy @rows {
    [letter] = @with_id(row.id) else continue
    for each in @versions(letter) {
      if row.ruling == :ignore or @flaw(each) is none { @letters[each.number - 1].decided = row }
    }
  }
}

fn Letter.is_marked(self) -> Bool { @decided?.ruling is some(:settles | :objects | :neither) }

// `exchange` has all the mail that counts between two carriers.
fn recognized(numbers: [Text], exchange: [Letter]) -> List<Text> {
  numbers.filter(number => {
    number != code or exchange.any(each => {
      each.decided?.invoice == code or (each.says_invoice and each.numbers().has(code))
    })
  })
}

fn Letter.body_numbers(self) -> List<Text> {
  if @saying.about() is some(number) and not @in_body.has(number) { return @in_body + [number] }
  @in_body
}

fn Letter.subject_numbers(self) -> List<Text> {
  if @decided?.invoice is some(invoice) { [invoice] } else { @in_subject }
}

fn Letter.numbers(self) -> List<Text> { @subject_numbers() + @body_numbers() }

fn Letter.speaks_of(self, invoice: Str) -> Bool { (@saying.about() else invoice) == invoice }

fn Letter.tone(self, invoice: Str) -> Tone {
  match @decided?.ruling {
    some(:settles) => :settles
    some(:objects) => :objects
    some(:neither) => :plain
    else => if @speaks_of(invoice) { @saying.tone } else { :plain }
  }
}

fn Letter.stance(self, invoice: Str) -> Text {
  match @tone(invoice) {
    :settles => "settles"
    :objects | :both => "objects"
    :plain | :may_settle | :hints => "-"
  }
}

fn holders(id: Int, exchange: [Letter]) -> List<Letter> { exchange.filter(each => each.id == id) }

// Goes by the letter's own words and the letters that it follows.
fn follow(letter: Letter, exchange: [Letter]) -> Filed {
  match recognized(letter.subject_numbers(), exchange) {
    [] => {}
    [only] => return :under(only)
    else => return :unplaced(several_invoices)
  }

  var inherited = Filed.unplaced(no_invoice)
  nearest =
    letter.ancestors.first_where(id => { letter.id != id and exchange.any(each => each.id == id) })

  if nearest is some(id) and holders(id, exchange) is [parent] {
    inherited = follow(parent, exchange)
  }

  named = recognized(letter.body_numbers(), exchange)
  if inherited is :under(invoice) {
    if named.is_empty() or named.has(invoice) { return inherited }
    return :unplaced("it answers one dispute, but only names other invoices")
  }

  match named {
    [] => if inherited == :unplaced(no_invoice) { inherited } else { :unplaced(mixed_chain) }
    [only] => :under(only)
    else => :unplaced(several_invoices)
  }
}

fn Letter.ids(self) -> List<Int> {
  if @id is some(id) { [id] + @ancestors } else { @ancestors }
}

// The letters that replies connect with this one, in either direction.
fn thread_of(letter: Letter, exchange: [Letter]) -> List<Letter> {
  var thread: List<Letter> = [letter]
  loop {
    ids = Set.of(thread.flat_map(each => each.ids()))
      .keys()
      .filter(id => exchange.count(each => each.id == id) < 2)
    wider = exchange.filter(each => each == letter or each.ids().any(id => ids.has(id)))
    if wider.size == thread.size { return thread }
    thread = wider
  }
}

fn file(letter: Letter, exchange: [Letter]) -> Filed {
  followed = follow(letter, exchange)
  if followed != :unplaced(no_invoice) { return followed }
  numbers = thread_of(letter, exchange).flat_map(each => each.numbers())
  match Set.of(recognized(numbers, exchange)).keys() {
    [] => followed
    [only] => :under(only)
    else => :unplaced(mixed_chain)
  }
}

fn shows_dispute(letter: Letter, invoice: Str, invoicing: Party) -> Bool {
  is_overruled = letter.is_marked() and letter.saying is :denied | :one_denied
  letter.heading.says_dispute
    or (letter.decided?.ruling == :objects and letter.from != invoicing)
    or letter.saying.shows_dispute == :either
    or (letter.saying.shows_dispute == :billed
      and not is_overruled
      and letter.from != invoicing
      and letter.speaks_of(invoice))
}

type Verdict = disputed(Dispute) | unplaced(Text)

// The carriers that a letter's words point to as the invoice's sender.
fn Letter.points_to(self) -> List<Party> {
  by_subject: Mark = if @heading == :your_dispute and @ancestors.is_empty() {
    :invoicing
  } else {
    :nothing
  }

  [by_subject, @saying.marks].filter_map(mark => match mark {
    :nothing => none
    :invoicing => @from
    :disputing => @other_carriers()[0]
  })
}

type Issuer = known(Party, Text) | unclear(Text)

fn find_issuer(invoice: Str, history: [Letter]) -> Issuer {
  first = history[0]
  for party in first.pair() {
    if party.prefix is some(prefix) and invoice.starts_with(prefix) {
      return :known(party, "the prefix {prefix}")
    }
  }

  telling = history.filter(letter => not letter.points_to().is_empty())
  opens_dispute = first.heading == :dispute and first.ancestors.is_empty()
  match Set.of(history.flat_map(letter => letter.points_to())).keys() {
    [only] if not (opens_dispute and first.from == only) =>
      :known(only, "message #{telling[0].number}")
    [] if opens_dispute => :known(first.other_carriers()[0], "message #{first.number}")
    [] => :unclear("nothing shows which carrier sent its invoice")
    else => :unclear("both carriers seem to have sent its invoice")
  }
}

// `history` has all of the invoice's mail between two carriers.
fn judge(invoice: Str, history: List<Letter>) -> Verdict {
  (invoicing, evidence) = match find_issuer(invoice, history) {
    :known(party, why) => (party, why)
    :unclear(reason) => return :unplaced(reason)
  }

  disputing = history[0].pair().filter(party => party != invoicing)[0]
  if history.any(letter => shows_dispute(letter, invoice, invoicing)) {
    :disputed(Dispute { invoice, invoicing, disputing, evidence, history })
  } else if history.any(letter => letter.from == disputing) {
    :unplaced("its invoice was answered, but nothing says that it's disputed")
  } else {
    :unplaced("nobody has disputed its invoice")
  }
}

// Returns each letter's verdict, in the mailbox's order.
fn World.verdicts(self) -> List<Verdict> {
  counted =
    @letters.filter(letter => @flaw(letter) is none).sorted_by(letter => letter.minute else 0)
  exchanges = counted.group_by(letter => letter.pair())
  var verdicts = @letters.map(letter => Verdict.unplaced(@flaw(letter) else ""))
  for _, exchange in exchanges {
    for filed, history in exchange.group_by(letter => file(letter, exchange)) {
      verdict: Verdict = match filed {
        :under(invoice) => judge(invoice, history)
        :unplaced(reason) => :unplaced(reason)
      }

      for letter in history { verdicts[letter.number - 1] = verdict }
    }
  }

  verdicts
}

fn Dispute.window(self) -> Int {
  @invoicing.window else @disputing.window else panic("only harbor has none")
}

fn Dispute.last_answer(self) -> Letter? { @history.last_where(letter => letter.from == @invoicing) }

fn World.clock_start(self, dispute: Dispute) -> Int {
  @day(dispute.last_answer() else dispute.history[0]) else panic("a history's mail is dated")
}

fn World.deadline(self, dispute: Dispute) -> Int {
  start = @clock_start(dispute)
  later_days = List.filled_by(60, i => start + 1 + i)
  later_days.filter(
    day => date_of(day).weekday() <= 5 and not @holidays.any(each => each == day)
  )[dispute.window() - 1]
}

fn Dispute.is_settled(self) -> Bool {
  @history.map(letter => letter.stance(@invoice)).last_where(stance => stance != "-") == "settles"
}

fn World.label(self, dispute: Dispute) -> Text {
  if dispute.is_settled() {
    "settled"
  } else if @today > @deadline(dispute) {
    "lapsed"
  } else {
    "open"
  }
}

fn World.sent_text(self, letter: Letter) -> Text {
  minute = @place.local_minute(letter.minute else return "(no date)")
  "{date_of(minute.floor_div(1440))} {clock_time(minute)}"
}

fn Dispute.side(self, letter: Letter) -> Text {
  if letter.from == @invoicing { "invoicing" } else { "disputing" }
}

// The carrier whose letter a mailing list seems to have passed on.
fn World.writer(self, letter: Letter) -> Party? {
  flaw = try @flaw(letter)
  if [no_other_carrier, several_carriers, through_list].has(flaw) {
    letter.other_writer()
  } else {
    none
  }
}

// Whether a letter could be part of any dispute, if only it were clearer.
fn World.is_correspondence(self, letter: Letter) -> Bool {
  recipients = letter.to + letter.cc + letter.bcc
  is_note = not letter.account.is_server
    and @writer(letter) is none
    and not recipients.is_empty()
    and recipients.all(party => letter.from == party)
  is_gone = @is_copy(letter) or @flaw(letter) == set_aside
  not (is_note or is_gone or letter.is_draft or (@day(letter) else @today) > @today)
}

// The letters outside a history that name its invoice, or are unplaced and answer it. Another pair
// of carriers may have a dispute of their own on the same number.
fn World.strays(self, dispute: Dispute, verdicts: [Verdict]) -> List<Letter> {
  ids = dispute.history.filter_map(letter => letter.id)
  var strays = @letters.filter(letter => {
    names_it = (letter.numbers() + letter.in_subject).has(dispute.invoice)
    match verdicts[letter.number - 1] {
      :disputed(other) =>
        names_it and other.invoice != dispute.invoice and letter.decided?.invoice is none
      :unplaced(_) =>
        (names_it or letter.ancestors.any(id => ids.has(id))) and @is_correspondence(letter)
    }
  })

  // So may an unplaced letter that names no invoice, if it answers the same chain as any of those.
  nameless = @letters.filter(letter => {
    if @writer(letter) is not none {
      exchange = @letters.filter(each => @flaw(each) is none and each.pair() == letter.pair())
      return recognized(letter.numbers(), exchange + [letter]).is_empty()
    }

    verdicts[letter.number - 1] is :unplaced(reason)
      and (reason == no_invoice or reason == mixed_chain)
  })

  loop {
    chain = (dispute.history + strays).flat_map(letter => letter.ids())
    more = nameless.filter(each => each.ancestors.any(id => chain.has(id)) and not strays.has(each))
    if more.is_empty() { break }
    strays += more
  }

  // Each is judged as mail from whoever wrote it.
  strays
    .sorted_by(letter => letter.number)
    .map(letter => Letter { ..letter, from: @writer(letter) else letter.from })
}

fn World.stray_check(self, letter: Letter, dispute: Dispute) -> Text? {
  if letter.account.is_server {
    if @day(letter) is some(day) and day < @clock_start(dispute) { return none }
    return "#{letter.number} is a bounce, so a message may not have arrived"
  }

  start = "#{letter.number} isn't in this history, but"
  if letter.from is some(party)
      and party != :stranger
      and not dispute.history[0].pair().has(party) {
    return none
  }

  if @day(letter) is some(day) and day < @clock_start(dispute) {
    tone = letter.tone(dispute.invoice)
    differs = if dispute.is_settled() {
      tone is :objects | :both
    } else {
      tone is :settles | :may_settle | :both
    }

    is_outdated = dispute.history.any(each => {
      each.stance(dispute.invoice) != "-" and (@day(each) else day) > day
    })

    if dispute.last_answer() is not none and (is_outdated or not differs) { return none }
  } else if letter.from == dispute.invoicing {
    return "{start} would restart the clock if it belongs here"
  }

  "{start} may belong here"
}

// `agreement` is the disputing side's last settlement. No two letters have the same time.
fn World.agreement_checks(self, agreement: Letter, dispute: Dispute) -> List<Text> {
  doubts = dispute.history.filter(letter => {
    if (letter.minute else 0) <= (agreement.minute else 0) {
      return letter.stance(dispute.invoice) == "objects"
        and letter.ancestors.any(id => agreement.id == id)
    }

    if letter.is_marked() { return false }
    is_uneasy = letter.saying.shows_dispute != :nobody
      or letter.saying.tone == :may_settle
      or (letter.heading.says_dispute and letter.ancestors.is_empty())
    letter.saying.tone == :objects or (is_uneasy and letter.from == dispute.disputing)
  })

  var checks = List<Text>()
  if doubts.last() is some(letter) { checks.push("#{letter.number} may reopen this") }
  exchange = @letters.filter(each => @flaw(each) is none and each.pair() == agreement.pair())
  named = recognized(agreement.numbers(), exchange)
  is_vague = agreement.saying.about() is none and not agreement.is_marked()
  if is_vague and named.any(number => number != dispute.invoice) {
    checks.push("#{agreement.number} names another invoice, and may only settle that one")
  }

  checks
}

fn World.history_checks(self, dispute: Dispute) -> List<Text> {
  var agreement: Letter? = none, hint: Int? = none
  for letter in dispute.history {
    tone = letter.tone(dispute.invoice)
    if tone is :objects | :both { agreement = none }
    if tone == :settles and (letter.from == dispute.disputing or letter.is_marked()) {
      agreement = letter
    }

    if tone != :plain {
      hint = if tone == :objects { none } else { letter.number }
    }
  }

  if dispute.is_settled() {
    return if agreement is some(letter) {
      @agreement_checks(letter, dispute)
    } else {
      ["only {dispute.invoicing.domain} says that this is settled"]
    }
  }

  var checks = List<Text>()
  if hint is some(number) {
    checks.push("#{number} may settle this, but doesn't say so plainly")
  }

  signs = dispute.history.filter(each => shows_dispute(each, dispute.invoice, dispute.invoicing))
  if @day(signs[0]) is some(day) and day > @deadline(dispute) {
    checks.push("the window had closed before the dispute was raised")
  }

  if dispute.last_answer() is some(letter)
      and letter.origin.is_automatic
      and letter.decided is none {
    checks.push("#{letter.number} is an automatic reply, but the clock runs from it")
  }

  checks
}

fn World.row_end(self, letter: Letter) -> Text {
  if not @shows_ids { return letter.subject() }
  "{letter.subject()} {letter.id.map(id => "<{id}@x>") else "(no ID)"}"
}

fn World.dispute_lines(self, dispute: Dispute, verdicts: [Verdict]) -> List<Text> {
  checks = @strays(dispute, verdicts).filter_map(letter => @stray_check(letter, dispute))
    + @history_checks(dispute)
  warning = if checks.is_empty() { "" } else { ", to be checked" }
  invoicing = dispute.invoicing.domain
  last = dispute.history[dispute.history.size - 1]
  since = if dispute.last_answer() is none {
    "the first message, as {invoicing} has never written"
  } else {
    "{invoicing} last wrote, on {date_of(@clock_start(dispute))}"
  }

  facts: List<Text> = [
    "Invoice {dispute.invoice}: {@label(dispute).upper_ascii()}{warning}",
    "Invoiced by {invoicing}, going by {dispute.evidence}",
    "Disputed by {dispute.disputing.domain}",
    "Wrote last {last.from?.domain else ""} ({dispute.side(last)}), on {@sent_text(last)[..10]}",
    "Window closes {date_of(@deadline(dispute))}, {dispute.window()} business days after {since}",
  ]
  decided = dispute.history.filter_map(letter => {
    row = try letter.decided
    "Decided #{letter.number} {row.ruling.name}" + if row.note == "" { "" } else { ": {row.note}" }
  })

  facts + decided + checks.map(check => "Check {check}") + dispute.history.map(letter => {
    "#{letter.number} {@sent_text(letter)} {dispute.side(letter)} "
      + "{letter.stance(dispute.invoice)} {letter.sender() else ""} {@row_end(letter)}"
  })
}

fn World.settled_row(self, dispute: Dispute) -> Text {
  last = dispute.history[dispute.history.size - 1]
  "{dispute.invoice} {dispute.invoicing.domain} {dispute.disputing.domain} {@sent_text(last)[..10]}"
    + dispute.history.map(letter => " #{letter.number}").join("")
}

// In the order that they began.
fn disputes_in(verdicts: [Verdict]) -> List<Dispute> {
  all = verdicts.filter_map(verdict => if verdict is :disputed(dispute) { dispute } else { none })
  Set.of(all).keys().sorted_by(dispute => dispute.history[0].minute else 0)
}

fn World.report(self) -> List<Text> {
  verdicts = @verdicts()
  disputes = disputes_in(verdicts)
  unplaced = verdicts.count(verdict => verdict is :unplaced(_))
  counts = ["open", "settled", "lapsed"].map(label => {
    "{disputes.count(dispute => @label(dispute) == label)} {label}"
  })

  var lines: List<Text> = [
    "Disputes as of {date_of(@today)} ({@place.zone}): {counts.join(", ")}",
    "Messages: {@letters.size - unplaced} placed, {unplaced} unplaced",
  ]
  var settled = List<Text>()
  for dispute in disputes {
    section = @dispute_lines(dispute, verdicts)
    must_show = section.any(line => line.starts_with("Check ") or line.starts_with("Decided "))
    if @is_brief and dispute.is_settled() and not must_show {
      settled.push(@settled_row(dispute))
    } else {
      lines += section
    }
  }

  if not settled.is_empty() { lines += ["Settled disputes"] + settled }
  if unplaced > 0 { lines.push("Unplaced messages") }
  for at, letter in @letters {
    :unplaced(reason) = verdicts[at] else continue
    sender = letter.sender() else "(no sender)"
    lines.push("#{letter.number} {@sent_text(letter)} {sender} {@row_end(letter)}")
    lines.push(reason)
  }

  lines + @leftover_lines(verdicts)
}

fn World.leftover_lines(self, verdicts: [Verdict]) -> List<Text> {
  var lines = List<Text>()
  for at, row in @rows {
    problem = match @with_id(row.id) {
      [] => "no message has that ID"
      [letter] => {
        is_placed = @versions(letter).any(each => verdicts[each.number - 1] is :disputed(_))
        if row.ruling == :ignore or is_placed { continue }
        "#{letter.number} is unplaced"
      }
      else => "more than one message has that ID"
    }

    if lines.is_empty() { lines.push("Decisions to check") }
    lines.push("line {at + 2} <{row.id}@x> {problem}")
  }

  lines
}

fn without_layout(report: Str) -> List<Text> {
  report.lines().map(line => line.words().list().join(" ")).filter(line => not line.is_empty())
}

// Takes no notice of the rule for Check lines. It tries each stray letter in the history, to see
// what it would do there. One from an unknown sender could be from either side, and a bounce is
// from neither.
fn World.expect_warnings(self) {
  verdicts = @verdicts()
  for dispute in disputes_in(verdicts) {
    lines = @dispute_lines(dispute, verdicts)
    for stray in @strays(dispute, verdicts).filter(each => not each.account.is_server) {
      for from in [dispute.invoicing, dispute.disputing] {
        if (stray.from else :stranger) != :stranger and stray.from != from { continue }
        letter = Letter { ..stray, from, minute: stray.minute else (@today * 1440) }
        history = (dispute.history + [letter]).sorted_by(each => each.minute else 0)
        wider = Dispute { ..dispute, history }
        if @label(wider) != @label(dispute) or @deadline(wider) != @deadline(dispute) {
          expect lines.any(line => line.starts_with("Check #{stray.number} isn't in this history"))
        }
      }
    }
  }
}

// Nor does this. It takes the automatic replies out of each history, to see if the deadline moves.
fn World.expect_no_silent_restart(self, report: [Text]) {
  for dispute in disputes_in(@verdicts()).filter(each => not each.is_settled()) {
    automatic =
      dispute.history[1..].filter(each => each.origin.is_automatic and each.decided is none)
    by_hand = Dispute {
      ..dispute,
      history: dispute.history.filter(each => not automatic.has(each)),
    }

    if @deadline(by_hand) != @deadline(dispute) {
      expect automatic.any(each => {
        report.any(line => line.starts_with("Check #{each.number} is an automatic reply"))
      })
    }
  }
}

// Returns the report's lines, which have to be the model's.
fn World.expect_report(take self) -> List<Text> {
  holiday_list = @holidays.map(day => "{date_of(day)}\n").join("")
  decisions = decisions_file(@rows)
  files = [
    ("carriers", carrier_list.bytes),
    ("holidays", holiday_list.bytes),
    ("decisions", decisions.bytes),
  ]
  var command =
    "- --carriers carriers --holidays holidays --as-of {date_of(@today)} --zone {@place.zone}"
  if not @rows.is_empty() { command += " --decisions decisions" }
  if @shows_ids { command += " --ids" }
  if @is_brief { command += " --brief" }

  @apply_decisions()
  var lines = List<Text>()
  scenarios.run(main.main, autostart: false, files: files, () => {
    run = run_command(command, input: @letters.map(letter => letter.mailbox_entry(@place)).join(""))
    expect run.exit_code == 0
    lines = without_layout(run.stdout)
  })

  @expect_no_silent_restart(lines)
  expect lines == @report()
  @expect_warnings()
  lines
}

fn last_day(letters: [Letter], place: Place) -> Int {
  place.local_minute(letters.filter_map(letter => letter.minute).max() else 0).floor_div(1440)
}

// The report's date is up to ten days after the last letter's, or up to ten before it.
test "the report matches the model" (
  mails: Mails,
  holidays: List<Offset>,
  wait: Offset,
  is_early: Bool,
  is_reversed: Bool,
  place: Place,
) with scenarios {
  letters = letters_of(mails, is_reversed)
  today = last_day(letters, place) + if is_early { -wait / 2 } else { wait / 2 }
  _ = World { letters, holidays, today, place }.expect_report()
}

// The report's date is from two days before the last letter's to eight after it.
test "it does with any decisions, and shows each of them once" (
  mails: Mails,
  choices: List<Choice>,
  wait: Offset,
  is_reversed: Bool,
  shows_ids: Bool,
) with scenarios {
  letters = letters_of(mails, is_reversed)
  today = last_day(letters, :utc) + wait / 2 - 2
  rows = rows_of(choices, mails.size)
  lines = World { letters, holidays: [], today, place: :utc, rows, shows_ids }.expect_report()
  expect rows.size == lines.count(line => {
    line.starts_with("Decided ") or line == set_aside or line.starts_with("line ")
  })
}

// What has to read the same with --brief and without it.
fn needs_reading(line: Str) -> Bool {
  ["Disputes as of ", "Messages: ", "Check ", "Decided ", "line "].any(
    each => line.starts_with(each)
  ) or (line.starts_with("Invoice ") and not line.ends_with(": SETTLED"))
}

test "it does with --brief, which hides nothing that needs reading" (
  mails: Mails,
  choices: List<Choice>,
  has_decisions: Bool,
  is_reversed: Bool,
  place: Place,
  shows_ids: Bool,
) with scenarios {
  letters = letters_of(with_settlements(mails), is_reversed)
  rows = if has_decisions { rows_of(choices, mails.size) } else { [] }
  full = World { letters, holidays: [], today: last_day(letters, place), place, rows, shows_ids }
  brief = World { ..full, is_brief: true }
  expect brief.expect_report().filter(needs_reading) == full.expect_report().filter(needs_reading)
}
