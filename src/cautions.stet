// Finds what the analyst should read before relying on a dispute's label. None of it changes one.
import ./calendar { Day }
import ./carriers { Carriers }
import ./disputes { Dispute, Entry, Outcome }
import ./invoices { Key }
import ./mail { Message }
import ./parties { shows_dispute }
import ./standing { Turn }
import ./strays { Stray }

// A message is given by its number.
pub type Caution =
  | may_restart(Int)
  | may_belong(Int)
  | bounced(Int)
  | may_settle(Int)
  | may_reopen(Int)
  | may_settle_another(Int)
  | one_sided
  | raised_late
  | automatic(Int)

// Whether the dispute isn't settled, and the message at `at` is the invoicing carrier's last, is
// automatic and has no decision.
spec fn runs_from_automatic(dispute: Dispute, at: Int) -> Bool {
  dispute.standing.label != :settled
    and 0 <= at < dispute.history.size
    and dispute.history[at].turn.side == :invoicing
    and dispute.history[at].message.is_automatic
    and dispute.history[at].message.decision is none
    and every later in at + 1..dispute.history.size {
      dispute.history[later].turn.side != :invoicing
    }
}

// Returns a list for each dispute.
pub fn find(outcome: Outcome, carriers: Carriers, today: Day) -> List<List<Caution>> {
  // An automatic reply never sets a deadline unnoticed.
  claim result.size == outcome.disputes.size and every position, dispute in outcome.disputes {
    every at, entry in dispute.history {
      if runs_from_automatic(dispute, at) {
        result[position].last() == :automatic(entry.message.number)
      }
    }
  }

  index = strays.Index.new(outcome, carriers, today)
  outcome.disputes.map(dispute => {
    outside = about_other_mail(dispute, index.find(dispute), carriers)
    if dispute.standing.label == :settled {
      outside + about_settlement(dispute)
    } else {
      outside + about_possible_settlement(dispute) + about_clock(dispute)
    }
  })
}

fn about_other_mail(dispute: Dispute, others: [Stray], carriers: Carriers) -> List<Caution> {
  parties = dispute.case.parties
  early_mail = EarlyMailFilter.new(dispute)
  var cautions = List<Caution>()
  for Stray { message, writer } in others {
    number = message.number
    is_early = message.sent is some(sent) and sent.day < dispute.standing.clock_start
    if writer is some(address) and mail.is_mail_server(address) {
      if not is_early { cautions.push(:bounced(number)) }
      continue
    }

    if is_early and not early_mail.could_matter(message) { continue }
    owner = if writer is some(address) { carriers.owner_of(address) } else { none }
    if owner == parties.invoicing and not is_early {
      cautions.push(:may_restart(number))
    } else if owner is none or owner == parties.invoicing or owner == parties.disputing {
      cautions.push(:may_belong(number))
    }
  }

  cautions
}

// Picks out the mail from before the clock started that could still change a dispute's label. It
// holds what that depends on, so that the history is read once and not for each message.
data EarlyMailFilter {
  invoice: Key,
  has_invoicing_mail: Bool,
  deciding_turn: Turn?,  // the last that settled the dispute or objected
}

fn EarlyMailFilter.new(dispute: Dispute) -> EarlyMailFilter {
  turns = dispute.history.map(entry => entry.turn)
  EarlyMailFilter {
    invoice: dispute.case.invoice.key,
    has_invoicing_mail: turns.any(turn => turn.side == :invoicing),
    deciding_turn: turns.last_where(turn => turn.stance != :neither),
  }
}

// Early mail can't restart the clock. But it would start the clock if the invoicing carrier has
// never written, and it may overturn the turn that decides whether the dispute is settled.
fn EarlyMailFilter.could_matter(self, message: Message) -> Bool {
  if not @has_invoicing_mail { return true }
  if @deciding_turn is some(turn) {
    if message.sent is some(sent) and sent.day < turn.day { return false }
    if turn.stance == :settles { return message.says(:objects, @invoice) }
  }

  speaks_of_settling(message, @invoice)
}

// Points to the last message that hints at a settlement, unless a later one objects.
fn about_possible_settlement(dispute: Dispute) -> List<Caution> {
  invoice = dispute.case.invoice.key
  last = dispute.history.last_where(entry => {
    entry.turn.stance == :objects
      or speaks_of_settling(entry.message, invoice)
      or entry.message.says(:hints_at_end, invoice)
  }) else return []

  // A message that objects and also speaks of settling counts as an objection, but it may be
  // misread.
  if last.turn.stance == :objects and not speaks_of_settling(last.message, invoice) { return [] }
  [:may_settle(last.message.number)]
}

// The doubts about when the window of a dispute that isn't settled closes.
fn about_clock(dispute: Dispute) -> List<Caution> {
  var cautions = List<Caution>()
  if was_raised_late(dispute) { cautions.push(:raised_late) }

  // Whether an automatic reply should count is the analyst's call.
  if dispute.history.last_where(entry => entry.turn.side == :invoicing) is some(last)
      and last.message.is_automatic
      and last.message.decision is none {
    cautions.push(:automatic(last.message.number))
  }

  cautions
}

fn was_raised_late(dispute: Dispute) -> Bool {
  deadline = dispute.standing.deadline else return false
  first_sign = dispute.history.first_where(entry => {
    shows_dispute(entry.message, dispute.case.invoice.key, entry.turn.side == :invoicing)
  }) else panic("an invoice with no sign of a dispute gets no label")

  first_sign.turn.day > deadline
}

// Nobody looks at a settled dispute again, so any doubt is pointed out.
fn about_settlement(dispute: Dispute) -> List<Caution> {
  history = dispute.history
  at = find_agreement(history) else return [:one_sided]

  var cautions = List<Caution>()
  agreement = history[at].message
  invoice = dispute.case.invoice.key
  doubt = history[at + 1..].last_where(entry => sounds_unsettled(entry, invoice))
    else history[..at].last_where(entry => {
      entry.turn.stance == :objects and may_follow(entry.message, agreement)
    })

  if doubt is some(entry) { cautions.push(:may_reopen(entry.message.number)) }

  is_specific = agreement.mark() is not none
    or agreement.statements.any(each => each.meaning == :settles and each.about.has(invoice))
  if not is_specific and agreement.invoice_keys().any(key => key != invoice) {
    cautions.push(:may_settle_another(agreement.number))
  }

  cautions
}

// The position of the disputing side's last settlement, unless anyone has objected since.
fn find_agreement(history: [Entry]) -> Size? {
  at = try history.find_last_where(entry => entry.turn.stance == :objects or is_agreement(entry))
  if history[at].turn.stance == :objects { none } else { at }
}

// A decision stands for the disputing side's word, whoever sent the message.
fn is_agreement(entry: Entry) -> Bool {
  entry.turn.stance == :settles
    and (entry.turn.side == :disputing or entry.message.mark() is not none)
}

// An objection counts whatever it names, since a credit note's number looks like an invoice's.
fn sounds_unsettled(entry: Entry, invoice: Key) -> Bool {
  message = entry.message
  if message.mark() is not none { return false }
  if message.says_of_any_invoice(:objects) { return true }
  entry.turn.side == :disputing
    and (message.says_of_any_invoice(:complains)
      or message.says(:sender_disputes, invoice)
      or message.says(:may_settle, invoice))
}

// Whether `earlier` may really have been sent after `later`, though the history has it first.
fn may_follow(earlier: Message, later: Message) -> Bool {
  answers(earlier, later) or (earlier.sent == later.sent and not answers(later, earlier))
}

fn answers(reply: Message, other: Message) -> Bool {
  other.id is some(id) and reply.ancestors.has(id)
}

fn speaks_of_settling(message: Message, invoice: Key) -> Bool {
  message.says(:settles, invoice) or message.says(:may_settle, invoice)
}
