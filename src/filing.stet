// Gathers the placed messages into histories. A message is given by its position in the list.
import ./placing { Case, Placement }

pub data Filing { histories: Map<Case, List<Size>> = Map(), unplaced: List<Size> = [] }

spec fn case_of(placement: Placement) -> Case? {
  if placement is :placed(case, _) { case } else { none }
}

// `positions` has just the messages before `end` whose case is `case`, once each and in order.
pub spec fn lists_exactly(
  positions: [Size],
  case: Case?,
  placements: [Placement],
  end: Int,
) -> Bool {
  (every at in positions {
    at < end and at < placements.size and case_of(placements[at]) == case
  })
    and (every at in 0..placements.size {
      if at < end and case_of(placements[at]) == case { positions.has(at) }
    })
    and (every i in 1..positions.size { positions[i - 1] < positions[i] })
}

// The histories are in the order that they began.
pub fn gather(placements: [Placement]) -> Filing {
  claim lists_exactly(result.unplaced, none, placements, placements.size)
  claim every case, history in result.histories {
    history.size > 0 and lists_exactly(history, case, placements, placements.size)
  }

  // No message is lost, and none is in two places.
  claim every at in 0..placements.size {
    result.unplaced.has(at) or any _, history in result.histories { history.has(at) }
  }

  claim every case, history in result.histories {
    every at in history {
      not result.unplaced.has(at) and every other, other_history in result.histories {
        other == case or not other_history.has(at)
      }
    }
  }

  claim result.unplaced.size + result.histories.values().sum(history => history.size)
    == placements.size

  var filing = Filing {}
  for at, placement in placements {
    invariant filing.unplaced.size + filing.histories.values().sum(history => history.size) == at
    invariant every case, history in filing.histories {
      history.size > 0 and lists_exactly(history, case, placements, at)
    }

    invariant every done in 0..at {
      if placements[done] is :placed(case, _) { filing.histories.has(case) }
    }

    match placement {
      :placed(case, _) => filing.histories.get_or_insert(case, []).push(at)
      :unplaced(_) => filing.unplaced.push(at)
    }
  }

  filing
}
