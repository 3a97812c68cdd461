// Rebuilds every dispute from a mailbox's messages.
import ./calendar { Calendar, Day, Window }
import ./carriers { Carriers }
import ./copies
import ./filing
import ./invoices { Key }
import ./mail { Message }
import ./ordering { is_later }
import ./parties { has_sign_of_dispute }
import ./placing { Case, Placement, Reason, is_from_side, plainly_belongs }
import ./screening { has_two_writers, is_from, counts_on }
import ./standing { Stance, Standing, Turn }

pub data Entry { message: Message, turn: Turn }

pub data Dispute { case: Case, history: List<Entry>, window: Window, standing: Standing }

pub data Unplaced { message: Message, reason: Reason }

pub data Outcome { disputes: List<Dispute>, unplaced: List<Unplaced> }

// Each message went between the dispute's two carriers, and its side, day and stance are its own.
pub spec fn Dispute.has_true_turns(self, carriers: Carriers, today: Day) -> Bool {
  opaque
  every entry in @history {
    counts_on(entry.message, today)
      and is_from_side(entry.message, entry.turn.side, @case.parties, carriers)
      and (entry.message.sent is some(sent) and entry.turn.day == sent.day)
      and is_stance(entry.turn.stance, entry.message, @case.invoice.key)
  }
}

pub spec fn Dispute.has_sure_writers(self, carriers: Carriers) -> Bool {
  opaque
  every entry in @history { not has_two_writers(entry.message, carriers) }
}

spec fn is_stance(stance: Stance, message: Message, invoice: Key) -> Bool {
  if message.mark() is some(mark) { return stance == mark }
  match stance {
    :objects => message.says(:objects, invoice)
    :settles => message.says(:settles, invoice) and not message.says(:objects, invoice)
    :neither => not message.says(:settles, invoice) and not message.says(:objects, invoice)
  }
}

pub spec fn Dispute.is_in_order(self) -> Bool {
  opaque
  every at in 1..@history.size { not is_later(@history[at - 1].message, @history[at].message) }
}

pub spec fn Dispute.has_sign(self) -> Bool {
  opaque
  any entry in @history {
    has_sign_of_dispute(entry.message, @case.invoice.key, entry.turn.side == :invoicing)
  }
}

// The label and the deadline follow from the whole history, and the window in its own contract.
pub spec fn Dispute.follows_contract(
  self,
  carriers: Carriers,
  calendar: Calendar,
  today: Day,
) -> Bool {
  opaque
  carriers.is_contract_window(@case.parties.invoicing, @case.parties.disputing, @window)
    and @standing.follows_rules(@history.map(entry => entry.turn), @window, calendar, today)
}

pub spec fn Dispute.respects_decisions(self) -> Bool {
  opaque
  every entry in @history { entry.message.may_go_under(@case.invoice.key) }
}

pub spec fn Dispute.has(self, message: Message) -> Bool {
  opaque
  any entry in @history { identical(entry.message, message) }
}

// Whether the history has the message, or a copy of it.
pub spec fn Dispute.has_like(self, message: Message) -> Bool {
  opaque
  any entry in @history { entry.message.is_like(message) }
}

// If the dispute has lapsed, its invoicing carrier has had a whole window since it last wrote.
pub spec fn Dispute.lapses_fairly(
  self,
  carriers: Carriers,
  calendar: Calendar,
  today: Day,
) -> Bool {
  opaque
  @standing.label != :lapsed or every entry in @history {
    if is_from(entry.message, @case.parties.invoicing, carriers) {
      entry.message.sent is some(sent) and calendar.business_days(sent.day, today - 1) >= @window
    }
  }
}

// The claims here cover placing, order, the deadline and the label, for the messages as they were
// read. README.md says how the other rules are checked.
pub fn track(
  take messages: List<Message>,
  carriers: Carriers,
  calendar: Calendar,
  today: Day,
) -> Outcome {
  // Every message is in a history or the unplaced list, and those have no room for a repeat.
  claim every message in old messages {
    (any each in result.unplaced { identical(each.message, message) })
      or any dispute in result.disputes { dispute.has(message) }
  }

  claim result.unplaced.size + result.disputes.sum(dispute => dispute.history.size)
    == (old messages).size

  claim every dispute in result.disputes {
    dispute.is_in_order()
      and dispute.has_sign()
      and dispute.has_true_turns(carriers, today)
      and dispute.follows_contract(carriers, calendar, today)
  }

  // No carrier loses a dispute over an answer that was left out, if its subject named the invoice.
  claim every dispute in result.disputes {
    dispute.lapses_fairly(carriers, calendar, today) and every message in old messages {
      if plainly_belongs(message, dispute.case, carriers, today) { dispute.has_like(message) }
    }
  }

  // Nothing counts for one carrier if its Reply-To says that another wrote it.
  claim every dispute in result.disputes { dispute.has_sure_writers(carriers) }

  // A message is never in one invoice's history if the analyst gave it another.
  claim every dispute in result.disputes { dispute.respects_decisions() }

  ordering.sort(edit messages)
  placements = placing.place(messages, carriers, today)
  filed = filing.gather(placements)

  var disputes = List<Dispute>()
  for case, positions in filed.histories {
    invariant _rest.entry_list().size == filed.histories.size - disputes.size
    invariant every i in 0..disputes.size {
      listed = filed.histories.entry_list()[i].value
      disputes[i].history.size == listed.size
        and every at in listed { disputes[i].has(messages[at]) }
    }

    disputes.push(rebuild(case, positions, messages, placements, carriers, calendar, today))
  }

  unplaced = filed.unplaced.map(at => {
    :unplaced(reason) = placements[at] else panic("only unplaced messages are listed")
    Unplaced { message: messages[at], reason }
  })

  prove every at in 0..messages.size {
    (any each in unplaced { identical(each.message, messages[at]) })
      or any dispute in disputes { dispute.has(messages[at]) }
  }

  Outcome { disputes, unplaced: unplaced.sorted_by(each => each.message.number) }
}

// Makes one dispute from the positions of its messages.
fn rebuild(
  case: Case,
  positions: [Size],
  messages: [Message],
  placements: [Placement],
  carriers: Carriers,
  calendar: Calendar,
  today: Day,
) -> Dispute {
  proved require placing.are_sound(placements, messages, carriers, today)
  proved require placing.are_complete(placements, messages, carriers, today)
  proved require ordering.is_sorted(messages)
  proved require positions.size > 0
    and filing.lists_exactly(positions, case, placements, placements.size)
  claim result.case == case and result.history.size == positions.size
  claim every at in positions { result.has(messages[at]) }
  claim result.is_in_order() and result.has_sign() and result.has_true_turns(carriers, today)
  claim result.follows_contract(carriers, calendar, today)
  claim result.lapses_fairly(carriers, calendar, today)
  claim result.has_sure_writers(carriers)
  claim result.respects_decisions()
  claim every message in messages {
    if plainly_belongs(message, case, carriers, today) { result.has_like(message) }
  }

  history = positions.map(at => entry_for(messages[at], placements[at]))
  prove every i in 0..positions.size { identical(history[i].message, messages[positions[i]]) }
  prove placements[positions[0]] is :placed(own, _) and own == case
  prove any at in positions { placing.shows_case(messages[at], placements[at], case) }
  prove every at in 0..messages.size {
    if plainly_belongs(messages[at], case, carriers, today) {
      any entry in history { entry.message.is_like(messages[at]) }
    }
  } by {
    copies.has_first(messages, at, carriers)
    prove every first in 0..messages.size {
      if copies.is_first(messages, first, carriers) and messages[first].is_like(messages[at]) {
        any entry in history { entry.message.is_like(messages[at]) }
      }
    } by {
      prove plainly_belongs(messages[first], case, carriers, today)
      prove positions.has(first)
    }
  }

  prove every entry in history {
    if is_from(entry.message, case.parties.invoicing, carriers) {
      entry.turn.side == :invoicing
        and entry.message.sent is some(sent)
        and entry.turn.day == sent.day
    }
  }

  window = carriers.window_for(case.parties.invoicing, case.parties.disputing)
  turns = history.map(entry => entry.turn)
  Dispute { case, history, window, standing: standing.assess(turns, window, calendar, today) }
}

fn entry_for(message: Message, placement: Placement) -> Entry {
  :placed(case, side) = placement else panic("a history only has placed messages")
  sent = message.sent else panic("an undated message isn't placed")
  Entry {
    message,
    turn: Turn { side, day: sent.day, stance: stance_of(message, case.invoice.key) },
  }
}

// A message that both settles and objects hasn't settled anything.
fn stance_of(message: Message, invoice: Key) -> Stance {
  if message.says(:objects, invoice) {
    :objects
  } else if message.says(:settles, invoice) {
    :settles
  } else {
    :neither
  }
}
