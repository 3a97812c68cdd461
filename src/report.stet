// Words the outcome for the analyst. Text from the mail only ever goes into a table's cell, where
// control characters are replaced.
import time
import unicode
import zone { Zone }
import ./analysis { Analysis }
import ./calendar { Day }
import ./cautions { Caution }
import ./disputes { Dispute, Entry, Outcome, Unplaced }
import ./mail { Message }
import ./matching { Leftover }
import ./parties { Parties }
import ./placing { Reason }
import ./standing { Label, Stance }

// How much the report shows, and in which time zone.
pub data Style { local: read Zone, shows_ids: Bool = false, is_brief: Bool = false }

// The positions of the disputes that get a section of their own, and of those that get a row.
data Layout { in_full: List<Size> = [], as_rows: List<Size> = [] }

// Returns the summary, each dispute, the unplaced messages and the leftover decisions, with blank
// lines between them.
pub fn render(found: Analysis, today: Day, style: Style) -> Text {
  Analysis { outcome, cautions, leftovers } = found
  var sections: List<Text> = [summary(outcome, today, style.local)]
  layout = lay_out(outcome.disputes, cautions, style.is_brief)
  for at in layout.in_full {
    sections.push(dispute_section(outcome.disputes[at], cautions[at], style))
  }

  rows = layout.as_rows.map(at => settled_row(outcome.disputes[at]))
  if not rows.is_empty() { sections.push("Settled disputes\n" + indented(rows)) }
  if not outcome.unplaced.is_empty() { sections.push(unplaced_section(outcome.unplaced, style)) }
  if not leftovers.is_empty() { sections.push(leftover_section(leftovers)) }
  sections.join("\n")
}

fn lay_out(disputes: [Dispute], cautions: [List<Caution>], is_brief: Bool) -> Layout {
  // Every dispute is in one list or the other, and those have no room for a repeat.
  claim every at in 0..disputes.size { result.in_full.has(at) or result.as_rows.has(at) }
  claim result.in_full.size + result.as_rows.size == disputes.size

  // Nothing that needs reading is hidden.
  claim every at in result.as_rows {
    at < disputes.size
      and at < cautions.size
      and is_brief
      and disputes[at].standing.label == :settled
      and cautions[at].size == 0
      and every entry in disputes[at].history { entry.message.decision is none }
  }

  // A brief report has nothing else in full.
  claim every at in result.in_full {
    not is_brief
      or (at < disputes.size
        and at < cautions.size
        and (disputes[at].standing.label != :settled
          or cautions[at].size > 0
          or any entry in disputes[at].history { entry.message.decision is not none }))
  }

  var layout = Layout {}
  for at, dispute in disputes {
    if is_brief and fits_in_row(dispute, cautions[at]) {
      layout.as_rows.push(at)
    } else {
      layout.in_full.push(at)
    }
  }

  layout
}

// A row has no place for a Check line or a Decided line, and every decision has to show.
fn fits_in_row(dispute: Dispute, cautions: [Caution]) -> Bool {
  dispute.standing.label == :settled
    and cautions.is_empty()
    and dispute.history.all(entry => entry.message.decision is none)
}

fn summary(outcome: Outcome, today: Day, local: Zone) -> Text {
  counts = Label.all.map(label => {
    "{outcome.disputes.count(dispute => dispute.standing.label == label)} {label.name}"
  })

  placed = outcome.disputes.sum(dispute => dispute.history.size)
  zone_name = local.name() else panic("main loads the zone by its name")
  "Disputes as of {date(today)} ({zone_name}): {counts.join(", ")}\n"
    + "Messages: {placed} placed, {outcome.unplaced.size} unplaced\n"
}

fn dispute_section(dispute: Dispute, cautions: [Caution], style: Style) -> Text {
  parties = dispute.case.parties
  evidence = match parties.evidence {
    :prefix(prefix) => "going by the prefix {prefix}"
    :message(number) => "going by message #{number}"
  }

  last = dispute.history.last() else panic("a history is never empty")
  var facts: List<List<Text>> = [
    ["Invoiced by", "{parties.invoicing}, {evidence}"],
    ["Disputed by", parties.disputing],
    ["Wrote last", "{author(dispute, last)} ({last.turn.side.name}), on {date(last.turn.day)}"],
    ["Window closes", window_text(dispute)],
  ]
  for entry in dispute.history {
    decision = entry.message.decision else continue
    note = if decision.note.is_empty() { "" } else { ": {decision.note}" }
    facts.push(["Decided", "#{entry.message.number} {decision.ruling.name}{note}"])
  }

  for caution in cautions { facts.push(["Check", caution_text(caution, parties)]) }

  history = dispute.history.map(entry => history_row(entry, style))
  var title = "Invoice {dispute.case.invoice.written}: {dispute.standing.label.name.upper_ascii()}"
  if not cautions.is_empty() { title += ", to be checked" }
  unicode.format_table([[title]], []) + indented(facts) + indented(history)
}

fn settled_row(dispute: Dispute) -> List<Text> {
  case = dispute.case
  last = dispute.history.last() else panic("a history is never empty")
  numbers = dispute.history.map(entry => "#{entry.message.number}").join(" ")
  [
    case.invoice.written,
    case.parties.invoicing,
    case.parties.disputing,
    date(last.turn.day),
    numbers,
  ]
}

fn author(dispute: Dispute, entry: Entry) -> Text {
  match entry.turn.side {
    :invoicing => dispute.case.parties.invoicing
    :disputing => dispute.case.parties.disputing
  }
}

fn window_text(dispute: Dispute) -> Text {
  deadline = dispute.standing.deadline.map(day => date(day)) else "after the year 9999"
  window = dispute.window.with_noun("business day", "business days")
  start = date(dispute.standing.clock_start)
  invoicing = dispute.case.parties.invoicing
  if dispute.history.any(entry => entry.turn.side == :invoicing) {
    "{deadline}, {window} after {invoicing} last wrote, on {start}"
  } else {
    "{deadline}, {window} after the first message, as {invoicing} has never written"
  }
}

fn caution_text(caution: Caution, parties: Parties) -> Text {
  match caution {
    :may_restart(number) =>
      "#{number} isn't in this history, but would restart the clock if it belongs here"
    :may_belong(number) => "#{number} isn't in this history, but may belong here"
    :bounced(number) => "#{number} is a bounce, so a message may not have arrived"
    :may_settle(number) => "#{number} may settle this, but doesn't say so plainly"
    :may_reopen(number) => "#{number} may reopen this"
    :may_settle_another(number) => "#{number} names another invoice, and may only settle that one"
    :one_sided => "only {parties.invoicing} says that this is settled"
    :raised_late => "the window had closed before the dispute was raised"
    :automatic(number) => "#{number} is an automatic reply, but the clock runs from it"
  }
}

table stance_mark(stance: Stance) -> Str {
  :settles => "settles"
  :objects => "objects"
  :neither => "-"
}

fn history_row(entry: Entry, style: Style) -> List<Text> {
  message_row(entry.message, [entry.turn.side.name, stance_mark(entry.turn.stance)], style)
}

// `marks` go between the time and the sender.
fn message_row(message: Message, marks: [Text], style: Style) -> List<Text> {
  var row: List<Text> = ["#{message.number}", sent_text(message, style.local)]
  row.extend(marks)
  row.push(sender_text(message))
  row.push(subject_text(message))
  if style.shows_ids { row.push(message.id.map(id => "<{id}>") else "(no ID)") }
  row
}

fn unplaced_section(unplaced: [Unplaced], style: Style) -> Text {
  var section = "Unplaced messages\n"
  for each in unplaced {
    section += indented([message_row(each.message, [], style)])
    section += "    {reason_text(each.reason)}\n"
  }

  section
}

fn reason_text(reason: Reason) -> Text {
  match reason {
    :copy_of(number) => "it's a copy of #{number}"
    :flaw(flaw) => flaw.text
    :no_invoice => "it names no invoice, and nor does its reply chain"
    :several_invoices => "it names more than one invoice"
    :contradiction => "it answers one dispute, but only names other invoices"
    :mixed_chain => "it names no invoice, and its reply chain is about more than one"
    :doubt(doubt) => doubt.text
  }
}

fn leftover_section(leftovers: [Leftover]) -> Text {
  rows: List<List<Text>> = leftovers.map(each => {
    problem = match each.found {
      :nobody => "no message has that ID"
      :several => "more than one message has that ID"
      :one(number) => "#{number} is unplaced"
    }

    ["line {each.decision.line}", "<{each.decision.id}>", problem]
  })

  "Decisions to check\n" + indented(rows)
}

fn sent_text(message: Message, local: Zone) -> Text {
  message.sent.map(sent => local.format("%Y-%m-%d %H:%M", sent.moment)) else "(no date)"
}

fn sender_text(message: Message) -> Text { message.sender else "(no sender)" }

// A long subject is often folded with a tab, which a table would show as damage.
fn subject_text(message: Message) -> Text {
  if message.subject.is_blank() { "(no subject)" } else { message.subject.words().list().join(" ") }
}

fn date(day: Day) -> Text { "{time.Date.from_day_number(day)}" }

fn indented(rows: [List<Text>]) -> Text {
  unicode.format_table(rows, []).lines().map(line => "  {line}\n").join("")
}
