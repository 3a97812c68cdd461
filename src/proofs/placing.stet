// What each step of placing keeps true, for the proof of `place`.
part of placing

// `are_sound`, for the messages that have been placed so far.
spec fn is_sound(
  messages: [Message],
  placements: [Placement?],
  carriers: Carriers,
  today: Day,
) -> Bool {
  placements.size == messages.size and every at in 0..messages.size {
    if placements[at] is some(:placed(case, side)) {
      counts_on(messages[at], today)
        and is_from_side(messages[at], side, case.parties, carriers)
        and messages[at].may_go_under(case.invoice.key)
        and any other in 0..messages.size { shows_case(messages[other], placements[other], case) }
    }
  }
}

// Each step only writes where nothing is yet, so it can't undo an earlier one.
spec fn are_waiting(candidates: [Candidate], placements: [Placement?]) -> Bool {
  every each in candidates { each.at < placements.size and placements[each.at] is none }
}

spec fn includes(candidates: [Candidate], at: Int) -> Bool {
  any each in candidates { each.at == at }
}

spec fn are_apart(a: [Candidate], b: [Candidate]) -> Bool {
  every x in a {
    every y in b { x.at != y.at }
  }
}

spec fn is_same_pair(a: Route, b: Route) -> Bool {
  (a.sender == b.sender and a.recipient == b.recipient)
    or (a.sender == b.recipient and a.recipient == b.sender)
}

spec fn is_ascending(candidates: [Candidate]) -> Bool {
  every i in 0..candidates.size {
    every j in 0..i { candidates[j].at < candidates[i].at }
  }
}

// Mail that counts between one pair of carriers, with no message in it twice.
spec fn is_exchange(
  candidates: [Candidate],
  messages: [Message],
  carriers: Carriers,
  today: Day,
) -> Bool {
  (every each in candidates {
    each.at < messages.size
      and counts_on(messages[each.at], today)
      and each.route.sender != each.route.recipient
      and goes(messages[each.at], each.route.sender, each.route.recipient, carriers)
  })
    and (every a in candidates {
      every b in candidates { is_same_pair(a.route, b.route) }
    })
    and is_ascending(candidates)
}

spec fn leaves_others(after: [Placement?], before: [Placement?], candidates: [Candidate]) -> Bool {
  after.size == before.size
    and every at in 0..after.size { includes(candidates, at) or identical(after[at], before[at]) }
}

// `are_complete`, for the disputes that have been found so far.
spec fn is_complete(
  messages: [Message],
  placements: [Placement?],
  carriers: Carriers,
  today: Day,
) -> Bool {
  placements.size == messages.size and every placement in placements {
    if placement is some(:placed(case, _)) {
      every at in 0..messages.size {
        if is_first(messages, at, carriers)
            and plainly_belongs(messages[at], case, carriers, today) {
          placements[at] is some(:placed(own, _)) and own == case
        }
      }
    }
  }
}

// Whether the message at `at` counts, and is between the two ends of `route`.
spec fn is_between(
  messages: [Message],
  at: Int,
  route: Route,
  carriers: Carriers,
  today: Day,
) -> Bool {
  0 <= at < messages.size
    and is_first(messages, at, carriers)
    and counts_on(messages[at], today)
    and (goes(messages[at], route.sender, route.recipient, carriers)
      or goes(messages[at], route.recipient, route.sender, carriers))
}

// Nothing between the two carriers is left out.
spec fn has_whole_pair(
  exchange: [Candidate],
  messages: [Message],
  carriers: Carriers,
  today: Day,
) -> Bool {
  every each in exchange {
    every at in 0..messages.size {
      if is_between(messages, at, each.route, carriers, today) { includes(exchange, at) }
    }
  }
}

// Nothing between them is left out if its subject has just this invoice.
spec fn has_whole_invoice(
  group: [Candidate],
  key: Key,
  messages: [Message],
  carriers: Carriers,
  today: Day,
) -> Bool {
  every each in group {
    every at in 0..messages.size {
      if is_between(messages, at, each.route, carriers, today) and messages[at].is_headed(key) {
        includes(group, at)
      }
    }
  }
}
