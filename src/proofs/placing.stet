// What each step of placing keeps true, for the proof of `place`.
part of placing

// Each message that's been placed so far meets the claims of `place`.
spec fn is_sound(
  messages: [Message],
  placements: [Placement?],
  carriers: Carriers,
  today: Day,
) -> Bool {
  placements.size == messages.size and every at in 0..messages.size {
    if placements[at] is some(:placed(case, side)) {
      was_sent_by(messages[at], today)
        and is_from_side(messages[at], side, case.parties, carriers)
        and any other in 0..messages.size { shows_case(messages[other], placements[other], case) }
    }
  }
}

spec fn are_waiting(candidates: [Candidate], placements: [Placement?]) -> Bool {
  every each in candidates { each.at < placements.size and placements[each.at] is none }
}

spec fn includes(candidates: [Candidate], at: Int) -> Bool {
  any each in candidates { each.at == at }
}

spec fn are_apart(a: [Candidate], b: [Candidate]) -> Bool {
  every x in a {
    every y in b { x.at != y.at }
  }
}

spec fn is_same_pair(a: Route, b: Route) -> Bool {
  (a.sender == b.sender and a.recipient == b.recipient)
    or (a.sender == b.recipient and a.recipient == b.sender)
}

spec fn is_ascending(candidates: [Candidate]) -> Bool {
  every i in 0..candidates.size {
    every j in 0..i { candidates[j].at < candidates[i].at }
  }
}

// Mail that counts between one pair of carriers, with no message in it twice.
spec fn is_exchange(
  candidates: [Candidate],
  messages: [Message],
  carriers: Carriers,
  today: Day,
) -> Bool {
  (every each in candidates {
    each.at < messages.size
      and was_sent_by(messages[each.at], today)
      and each.route.sender != each.route.recipient
      and goes(messages[each.at], each.route.sender, each.route.recipient, carriers)
  })
    and (every a in candidates {
      every b in candidates { is_same_pair(a.route, b.route) }
    })
    and is_ascending(candidates)
}

spec fn leaves_others(after: [Placement?], before: [Placement?], candidates: [Candidate]) -> Bool {
  after.size == before.size
    and every at in 0..after.size { includes(candidates, at) or identical(after[at], before[at]) }
}
