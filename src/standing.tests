const monday: Day = 20_514  // March 2, 2026

fn turn(side: Side, days_later: Int, stance: Stance = :neither) -> Turn {
  Turn { side, day: monday + days_later, stance }
}

// With a window of three business days.
fn standing_on(days_later: Int, turns: [Turn]) -> Standing {
  assess(turns, 3, Calendar {}, monday + days_later)
}

test "a dispute is open on its deadline, and lapsed the day after" {
  turns = [turn(:disputing, 0), turn(:invoicing, 0)]
  expect standing_on(3, turns)
    == Standing { label: :open, clock_start: monday, deadline: monday + 3 }
  expect standing_on(4, turns).label == :lapsed
}

test "chasing doesn't restart the clock" {
  expect standing_on(4, [turn(:invoicing, 0), turn(:disputing, each(0..=4))]).label == :lapsed
}

test "a late reply opens the dispute again" {
  expect standing_on(15, [turn(:invoicing, 0), turn(:disputing, 1), turn(:invoicing, 14)])
    == Standing { label: :open, clock_start: monday + 14, deadline: monday + 17 }
}

test "a dispute that's never answered is counted from its first message" {
  expect standing_on(4, [turn(:disputing, 0), turn(:disputing, 3)])
    == Standing { label: :lapsed, clock_start: monday, deadline: monday + 3 }
}

test "a settled dispute doesn't lapse, until someone objects" {
  settled: List<Turn> = [turn(:invoicing, 0, :settles), turn(:disputing, 1)]
  expect standing_on(90, settled).label == :settled
  expect standing_on(2, settled + [turn(:disputing, 2, :objects)]).label == :open
  expect standing_on(90, settled + [turn(:disputing, 2, :objects)]).label == :lapsed
}

test "a window that outlasts the calendar never closes" {
  expect assess([Turn { side: :invoicing, day: 2_932_890 }], 99, Calendar {}, 2_932_896).label
    == :open
}
