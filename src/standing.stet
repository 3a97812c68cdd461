// Decides whether a dispute is open, settled or lapsed, and when its window closes.
import ./calendar { Calendar, Day, Window, last_day }

pub type Side = invoicing | disputing

// What a message says about whether the dispute is over.
pub type Stance = settles | objects | neither

// All that the rules need to know about one message.
pub data Turn { side: Side, day: Day, stance: Stance = :neither }

pub type Label = open | settled | lapsed

pub data Standing {
  label: Label,
  clock_start: Day,
  deadline: Day?,  // none if it's after the year 9999
}

// The day of the invoicing carrier's last message. If it has never written, the day of the first
// message, which the disputing side can't move by writing again.
pub spec fn is_clock_start(turns: [Turn], day: Int) -> Bool {
  if any turn in turns { turn.side == :invoicing } {
    (any turn in turns { turn.side == :invoicing and turn.day == day })
      and (every turn in turns {
        if turn.side == :invoicing { turn.day <= day }
      })
  } else {
    turns.size > 0 and day == turns[0].day
  }
}

fn find_clock_start(turns: [Turn]) -> Day {
  require turns.size > 0
  claim is_clock_start(turns, result)

  latest = turns.filter(turn => turn.side == :invoicing).max_by(turn => turn.day)
  latest?.day else turns[0].day
}

// The message at `position` says that the dispute is settled, and no later one objects.
pub spec fn is_settled_by(turns: [Turn], position: Int) -> Bool {
  0 <= position < turns.size
    and turns[position].stance == :settles
    and every later in position..turns.size { turns[later].stance != :objects }
}

// Returns the position of the last message that settled the dispute, unless it was reopened.
pub fn find_settlement(turns: [Turn]) -> Size? {
  claim match result {
    some(position) => is_settled_by(turns, position)
    none => every position in 0..turns.size { not is_settled_by(turns, position) }
  }

  position = try turns.find_last_where(turn => turn.stance != :neither)
  if turns[position].stance == :settles { position } else { none }
}

// The window stays open for all of its last day.
pub spec fn Standing.follows_rules(
  self,
  turns: [Turn],
  window: Window,
  calendar: Calendar,
  today: Day,
) -> Bool {
  is_clock_start(turns, @clock_start)
    and (match @deadline {
      some(day) => calendar.counts(day) and calendar.business_days(@clock_start, day) == window
      none => calendar.business_days(@clock_start, last_day) < window
    })
    and (@label == :settled) == (any at in 0..turns.size { is_settled_by(turns, at) })
    and (@label == :settled or (@label == :lapsed) == (@deadline is some(day) and today > day))
}

// `turns` are in the order that they were sent.
pub fn assess(turns: [Turn], window: Window, calendar: Calendar, today: Day) -> Standing {
  require turns.size > 0
  claim result.follows_rules(turns, window, calendar, today)

  // A carrier never loses a dispute until it has had its whole window since each time it wrote.
  claim every turn in turns {
    if result.label == :lapsed and turn.side == :invoicing {
      calendar.business_days(turn.day, today - 1) >= window
    }
  }

  // A carrier that has used up its window never keeps the dispute open.
  claim if result.label == :open {
    calendar.business_days(result.clock_start, today - 1) < window
  }

  clock_start = find_clock_start(turns)
  deadline = calendar.deadline(clock_start, window)
  has_closed = deadline is some(day) and today > day
  label: Label = if find_settlement(turns) is not none {
    :settled
  } else if has_closed {
    :lapsed
  } else {
    :open
  }

  Standing { label, clock_start, deadline }
}

// Wherever a message from the disputing side is added after the first, the deadline stays the same.
pub proof fn disputing_side_never_moves_deadline(
  turns: [Turn],
  with_extra: [Turn],
  position: Int,
  window: Window,
  calendar: Calendar,
  today: Day,
) {
  require 0 < position < with_extra.size, with_extra[position].side == :disputing
  require turns == with_extra[..position] + with_extra[position + 1..]
  claim assess(with_extra, window, calendar, today).deadline
    == assess(turns, window, calendar, today).deadline
}
