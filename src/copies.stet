// Says which messages are copies of one another, and which copy counts. An export has a message
// twice if it was in two folders, or if it came both directly and through a list.
import ./calendar { Day }
import ./carriers { Carriers }
import ./grouping { is_ascending, positions_by }
import ./mail { Message }
import ./screening { has_route, has_two_writers }
import ./wording { SmallPrint }

// Returns `message` with all that's particular to one copy taken from `other`: its place in the
// mailbox, and the headers that may have been added on the way.
pub fn delivered_as(take message: Message, other: Message) -> Message {
  Message {
    ..message,
    number: other.number,
    reply_to: other.reply_to,
    is_automatic: other.is_automatic,
  }
}

// All that a copy has in common with its original. A shared ID isn't enough, since faulty mail
// programs reuse them. Small print is left out too, since a mail server may add it.
pub fn essence_of(take message: Message) -> Message {
  delivered_as(Message { ..message, small_print: SmallPrint {} }, Message { number: 0 })
}

// One message's copies, by position. `counted` has the copy that counts and then the later ones,
// and `passed_over` has the rest.
pub data Division { passed_over: [Size], counted: [Size] }

// The first copy that has a route counts, so a list's Reply-To on an earlier one does no harm. If
// none has a route, none counts.
pub fn divide(alike: [Size], messages: [Message], carriers: Carriers, today: Day) -> Division {
  from alike

  first = alike.find_where(at => has_route(messages[at], carriers, today)) else alike.size
  Division { passed_over: alike[..first], counted: alike[first..] }
}

// For each message that's to be listed as a copy, returns the number of its original.
pub fn find_originals(messages: [Message], carriers: Carriers, today: Day) -> List<Int?> {
  claim result.size == messages.size
  claim every at in 0..messages.size {
    if is_first(messages, at, carriers) and has_route(messages[at], carriers, today) {
      result[at] is none
    }
  }

  var originals = List<Int?>.filled(messages.size, none)
  for _, alike in group_copies(messages) {
    invariant every at in 0..messages.size {
      if is_first(messages, at, carriers) and has_route(messages[at], carriers, today) {
        originals[at] is none
      }
    }

    if alike.size == 1 { continue }  // This spares most messages the search for a route.
    Division { passed_over, counted } = divide(alike, messages, carriers, today)
    mark_copies(edit originals, passed_over, messages)
    mark_copies(edit originals, counted, messages)
  }

  originals
}

// Mail with no ID is never a copy.
fn group_copies(messages: [Message]) -> Map<Message, List<Size>> {
  claim every _, alike in result { are_copies(alike, messages) }

  positions_by(messages, message => if message.id is none { none } else { essence_of(message) })
}

// The first of `alike` is the original of the others.
fn mark_copies(edit originals: [Int?], alike: [Size], messages: [Message]) {
  claim every at in 0..originals.size {
    originals[at] == (old originals)[at] or any index in 1..alike.size { alike[index] == at }
  }

  for index in 1..alike.size { originals[alike[index]] = messages[alike[0]].number }
}

spec fn are_copies(alike: [Size], messages: [Message]) -> Bool {
  is_ascending(alike) and every a in alike {
    a < messages.size and every b in alike { messages[a].is_like(messages[b]) }
  }
}

// Whether this is the first of a message's copies, among those that have one writer.
pub spec fn is_first(messages: [Message], at: Int, carriers: Carriers) -> Bool {
  opaque
  0 <= at < messages.size
    and not has_two_writers(messages[at], carriers)
    and every earlier in 0..at {
      has_two_writers(messages[earlier], carriers) or not messages[earlier].is_like(messages[at])
    }
}

pub proof fn has_first(messages: [Message], at: Int, carriers: Carriers) {
  require 0 <= at < messages.size, not has_two_writers(messages[at], carriers)
  claim any first in 0..messages.size {
    is_first(messages, first, carriers) and messages[first].is_like(messages[at])
  }

  decreases at

  found = messages[..at].find_where(each => {
    each.is_like(messages[at]) and not has_two_writers(each, carriers)
  })

  if found is some(earlier) { has_first(messages, earlier, carriers) }
}
