// Gives each decision to the one message that has its ID, and finds those that came to nothing.
import ./calendar { Day }
import ./carriers { Carriers }
import ./copies { delivered_as, essence_of }
import ./decisions { Decision }
import ./disputes { Outcome }
import ./grouping { positions_by }
import ./mail { Message }
import ./recognition { Known }

// The messages that have a decision's ID, not counting copies, or drafts if other mail has it. One
// is given by its number.
pub type Match = nobody | several | one(Int)

// A decision that no history and no reason shows.
pub data Leftover { decision: Decision, found: Match }

spec fn has_same_envelope(a: Message, b: Message) -> Bool {
  a.id == b.id
    and a.sender == b.sender
    and a.to == b.to
    and a.copied_to == b.copied_to
    and a.sent == b.sent
    and a.is_draft == b.is_draft
}

// `messages` are as they were read, in the mailbox's order. Returns a match for each decision.
pub fn attach(
  edit messages: [Message],
  decisions: [Decision],
  carriers: Carriers,
  today: Day,
) -> List<Match> {
  claim result.size == decisions.size
  claim every at in 0..messages.size { has_same_envelope(messages[at], (old messages)[at]) }
  claim every at in 0..messages.size { messages[at].reply_to == (old messages)[at].reply_to }

  // A message only gets one of these decisions, and only if it has that decision's ID.
  claim every at in 0..messages.size {
    messages[at].decision == (old messages)[at].decision or any decision in decisions {
      messages[at].id == decision.id
        and messages[at].decision is some(own)
        and own.value == decision
    }
  }

  // It gets none if its ID is also on mail that has another sender, recipient or time. Drafts only
  // stand in each other's way, and a draft gets none if its ID is on mail that isn't one.
  claim every at in 0..messages.size {
    messages[at].decision == (old messages)[at].decision or every other in old messages {
      if other.id == messages[at].id and (messages[at].is_draft or not other.is_draft) {
        has_same_envelope(other, messages[at])
      }
    }
  }

  if decisions.is_empty() { return [] }

  known = recognition.find_known(messages, carriers, today)
  positions = positions_by(messages, message => message.id)
  var matches = List<Match>()
  for decision in decisions {
    with_id = pass_over_drafts(messages, positions.get(decision.id) else [])
    found = find_match(messages, with_id, known, carriers, today)
    if found is :one(_) {
      give(edit messages, find_takers(messages, with_id, decision, carriers, today), decision)
    }

    matches.push(found)
  }

  matches
}

// A draft often has the ID of the message that was then sent.
fn pass_over_drafts(messages: [Message], with_id: [Size]) -> List<Size> {
  sent = with_id.filter(at => not messages[at].is_draft)
  if sent.is_empty() { with_id } else { sent }
}

// A known number in one message's small print keeps it from being another's copy.
fn find_match(
  messages: [Message],
  with_id: [Size],
  known: Known,
  carriers: Carriers,
  today: Day,
) -> Match {
  claim if result is :one(_) {
    with_id.size > 0
      and every at in with_id { has_same_envelope(messages[at], messages[with_id[0]]) }
  }

  essences =
    with_id.map(at => essence_of(recognition.recognized(messages[at], known, carriers, today)))
  first = essences.first() else return :nobody
  if essences.all(each => each == first) { :one(messages[with_id[0]].number) } else { :several }
}

// The copies that get a decision. Mail that can't be placed keeps its Check lines, unless it's
// ignored.
fn find_takers(
  messages: [Message],
  alike: [Size],
  decision: Decision,
  carriers: Carriers,
  today: Day,
) -> [Size] {
  from alike

  if decision.ruling == :ignore { return alike }
  copies.divide(alike, messages, carriers, today).counted
}

// The copies take the first one's words, even its small print, so that they're still copies
// whatever numbers the decisions make known.
fn give(edit messages: [Message], takers: [Size], decision: Decision) {
  claim every at in 0..messages.size {
    if takers.has(at) {
      has_same_envelope(messages[at], (old messages)[takers[0]])
        and messages[at].reply_to == (old messages)[at].reply_to
        and messages[at].decision is some(own)
        and own.value == decision
    } else {
      messages[at] == (old messages)[at]
    }
  }

  first = takers.first() else return
  decided = Message { ..messages[first], decision: Frozen.of(decision) }
  for at in takers { messages[at] = delivered_as(decided, messages[at]) }
}

// `matches` has one for each decision. The leftovers are in the file's order.
pub fn find_leftovers(decisions: [Decision], matches: [Match], outcome: Outcome) -> List<Leftover> {
  var shown = Set<Int>()
  for dispute in outcome.disputes {
    shown.extend(dispute.history.filter_map(entry => entry.message.decision?.line))
  }

  for each in outcome.unplaced {
    if each.reason is :flaw(:set_aside) and each.message.decision is some(decision) {
      shown.add(decision.line)
    }
  }

  var leftovers = List<Leftover>()
  for at, decision in decisions {
    if not shown.has(decision.line) { leftovers.push(Leftover { decision, found: matches[at] }) }
  }

  leftovers
}
