// Rebuilds every dispute from a mailbox's messages.
import ./calendar { Calendar, Day, Window }
import ./carriers { Carriers }
import ./filing
import ./invoices { Key }
import ./mail { Message }
import ./ordering
import ./placing { Case, Placement, Reason }
import ./standing { Stance, Standing, Turn }

pub data Entry { message: Message, turn: Turn }

pub data Dispute { case: Case, history: List<Entry>, window: Window, standing: Standing }

pub data Unplaced { message: Message, reason: Reason }

pub data Outcome { disputes: List<Dispute>, unplaced: List<Unplaced> }

pub fn track(
  take messages: List<Message>,
  carriers: Carriers,
  calendar: Calendar,
  today: Day,
) -> Outcome {
  ordering.sort(edit messages)
  placements = placing.place(messages, carriers, today)
  filed = filing.gather(placements)

  disputes = filed.histories.map((case, positions) => {
    history = positions.map(at => entry_for(messages[at], placements[at]))
    window = carriers.window_for(case.parties.invoicing, case.parties.disputing)
    turns = history.map(entry => entry.turn)
    Dispute { case, history, window, standing: standing.assess(turns, window, calendar, today) }
  })

  unplaced = filed.unplaced.map(at => {
    :unplaced(reason) = placements[at] else panic("only unplaced messages are listed")
    Unplaced { message: messages[at], reason }
  })

  Outcome { disputes, unplaced: unplaced.sorted_by(each => each.message.number) }
}

fn entry_for(message: Message, placement: Placement) -> Entry {
  :placed(case, side) = placement else panic("a history only has placed messages")
  sent = message.sent else panic("an undated message isn't placed")
  Entry {
    message,
    turn: Turn { side, day: sent.day, stance: stance_of(message, case.invoice.key) },
  }
}

// A message that both settles and objects hasn't settled anything.
fn stance_of(message: Message, invoice: Key) -> Stance {
  if message.says(:objects, invoice) {
    :objects
  } else if message.says(:settles, invoice) {
    :settles
  } else {
    :neither
  }
}
