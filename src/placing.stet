// Gives each message its dispute, or the reason that it has none.
part proofs/placing

import ./calendar { Day }
import ./carriers { Carriers, Name }
import ./chains { Finding, Link }
import ./copies { is_first }
import ./invoices { Invoice, Key }
import ./mail { Message }
import ./parties { Doubt, Letter, Parties, has_sign_of_dispute }
import ./screening { Flaw, Route, goes, pair_of, counts_on }
import ./standing { Side }

// What a dispute is about. Other carriers may use the same invoice number.
pub data Case { invoice: Invoice, parties: Parties }

pub type Reason =
  | copy_of(Int)
  | flaw(Flaw)
  | no_invoice
  | several_invoices
  | contradiction
  | mixed_chain
  | doubt(Doubt)

pub type Placement = placed(Case, Side) | unplaced(Reason)

// A message that's still to be placed, by its position in the list of messages.
data Candidate { at: Size, route: Route }

// Whether a message went from the carrier on `side` to the other one.
pub spec fn is_from_side(
  message: Message,
  side: Side,
  parties: Parties,
  carriers: Carriers,
) -> Bool {
  match side {
    :invoicing => goes(message, parties.invoicing, parties.disputing, carriers)
    :disputing => goes(message, parties.disputing, parties.invoicing, carriers)
  }
}

pub spec fn shows_case(message: Message, placement: Placement?, case: Case) -> Bool {
  placement is some(:placed(own, side))
    and own == case
    and has_sign_of_dispute(message, case.invoice.key, side == :invoicing)
}

// Mail that no history may leave out.
pub spec fn plainly_belongs(message: Message, case: Case, carriers: Carriers, today: Day) -> Bool {
  counts_on(message, today)
    and message.is_headed(case.invoice.key)
    and (is_from_side(message, :invoicing, case.parties, carriers)
      or is_from_side(message, :disputing, case.parties, carriers))
}

// A placed message is from its side to the other, and is placed with one that shows the dispute.
pub spec fn are_sound(
  placements: [Placement],
  messages: [Message],
  carriers: Carriers,
  today: Day,
) -> Bool {
  placements.size == messages.size and every at in 0..messages.size {
    if placements[at] is :placed(case, side) {
      counts_on(messages[at], today)
        and is_from_side(messages[at], side, case.parties, carriers)
        and messages[at].may_go_under(case.invoice.key)
        and any other in 0..messages.size { shows_case(messages[other], placements[other], case) }
    }
  }
}

// A dispute has all the mail that plainly belongs in it, apart from second copies.
pub spec fn are_complete(
  placements: [Placement],
  messages: [Message],
  carriers: Carriers,
  today: Day,
) -> Bool {
  placements.size == messages.size and every placement in placements {
    if placement is :placed(case, _) {
      every at in 0..messages.size {
        if is_first(messages, at, carriers)
            and plainly_belongs(messages[at], case, carriers, today) {
          placements[at] is :placed(own, _) and own == case
        }
      }
    }
  }
}

// `messages` are in the order that they were sent.
pub fn place(messages: [Message], carriers: Carriers, today: Day) -> List<Placement> {
  claim are_sound(result, messages, carriers, today)
  claim are_complete(result, messages, carriers, today)

  var placements = List<Placement?>.filled(messages.size, none)
  exchanges = sort_by_pair(messages, carriers, today, edit placements)
  for _, exchange in exchanges {
    invariant is_sound(messages, placements, carriers, today)
    invariant is_complete(messages, placements, carriers, today)
    invariant every _, later in _rest { are_waiting(later, placements) }

    place_exchange(messages, exchange, carriers, proof_only(today), edit placements)
  }

  placements.map(placement => placement else panic("each step places a message or passes it on"))
}

// Reply chains are followed within one pair of carriers, so mail that's forwarded to a third
// doesn't join the dispute.
fn sort_by_pair(
  messages: [Message],
  carriers: Carriers,
  today: Day,
  edit placements: [Placement?],
) -> Map<(Name, Name), List<Candidate>> {
  proved require placements.size == messages.size and every each in placements { each is none }
  claim placements.size == messages.size
    and every each in placements { each is not some(:placed(_, _)) }
  claim every _, exchange in result {
    is_exchange(exchange, messages, carriers, today) and are_waiting(exchange, placements)
  }

  claim every pair, exchange in result {
    every other_pair, other in result { pair == other_pair or are_apart(exchange, other) }
  }

  claim every _, exchange in result { has_whole_pair(exchange, messages, carriers, today) }

  var exchanges = Map<(Name, Name), List<Candidate>>()
  for at, original in copies.find_originals(messages, carriers, today) {
    invariant every pair, exchange in exchanges {
      every each in exchange { each.at < at and pair_of(each.route) == pair }
    }

    invariant every done in 0..at {
      every route: Route {
        if is_between(messages, done, route, carriers, today) {
          exchanges.get(pair_of(route)) is some(exchange) and includes(exchange, done)
        }
      }
    }

    invariant every _, exchange in exchanges {
      is_exchange(exchange, messages, carriers, today) and are_waiting(exchange, placements)
    }

    invariant every pair, exchange in exchanges {
      every other_pair, other in exchanges { pair == other_pair or are_apart(exchange, other) }
    }

    if original is some(number) {
      placements[at] = :unplaced(:copy_of(number))
      continue
    }

    route = screening.find_route(messages[at], carriers, today) catch flaw {
      placements[at] = :unplaced(:flaw(flaw))
      continue
    }

    exchanges.get_or_insert(pair_of(route), []).push(Candidate { at, route })
  }

  exchanges
}

fn place_exchange(
  messages: [Message],
  exchange: [Candidate],
  carriers: Carriers,
  today: ProofOnly<Day>,
  edit placements: [Placement?],
) {
  proved require is_exchange(exchange, messages, carriers, today)
    and are_waiting(exchange, placements)
  proved require has_whole_pair(exchange, messages, carriers, today)
  proved require is_sound(messages, placements, carriers, today)
  proved require is_complete(messages, placements, carriers, today)
  claim is_sound(messages, placements, carriers, today)
  claim is_complete(messages, placements, carriers, today)
  claim leaves_others(placements, old placements, exchange)

  groups = sort_by_invoice(messages, exchange, edit placements)
  prove every key, group in groups { has_whole_invoice(group, key, messages, carriers, today) }
  for key, group in groups {
    invariant is_sound(messages, placements, carriers, today)
    invariant is_complete(messages, placements, carriers, today)
    invariant leaves_others(placements, old placements, exchange)
    invariant every _, later in _rest { are_waiting(later, placements) }

    place_group(messages, key, group, carriers, today, edit placements)
  }
}

fn sort_by_invoice(
  messages: [Message],
  exchange: [Candidate],
  edit placements: [Placement?],
) -> Map<Key, List<Candidate>> {
  proved require are_waiting(exchange, placements)
  proved require is_ascending(exchange)
  claim leaves_others(placements, old placements, exchange)
  claim every each in exchange { placements[each.at] is not some(:placed(_, _)) }
  claim every _, group in result {
    are_waiting(group, placements)
      and is_ascending(group)
      and every each in group { exchange.has(each) }
  }

  claim every key, group in result {
    every other_key, other in result { key == other_key or are_apart(group, other) }
  }

  claim every each in exchange {
    every key: Key {
      if each.at < messages.size and messages[each.at].is_headed(key) {
        result.get(key) is some(group) and includes(group, each.at)
      }
    }
  }

  claim every key, group in result {
    every each in group {
      each.at < messages.size and messages[each.at].may_go_under(key)
    }
  }

  findings = chains.find_invoices(exchange.map(each => link_of(messages[each.at])))
  var groups = Map<Key, List<Candidate>>()
  for index, candidate in exchange {
    invariant every later in index..exchange.size { placements[exchange[later].at] is none }
    invariant every key, group in groups {
      are_waiting(group, placements) and is_ascending(group) and every each in group {
        any done in 0..index { exchange[done] == each and findings[done] == :invoice(key) }
      }
    }

    invariant every done in 0..index {
      if findings[done] is :invoice(key) {
        groups.get(key) is some(group) and includes(group, exchange[done].at)
      }
    }

    match findings[index] {
      :invoice(key) => groups.get_or_insert(key, []).push(candidate)
      :nothing => placements[candidate.at] = :unplaced(:no_invoice)
      :several => placements[candidate.at] = :unplaced(:several_invoices)
      :contradiction => placements[candidate.at] = :unplaced(:contradiction)
      :mixed_chain => placements[candidate.at] = :unplaced(:mixed_chain)
    }
  }

  groups
}

fn link_of(message: Message) -> Link {
  claim every key: Key {
    if message.is_headed(key) { result.in_subject is [only] and only == key }
  }

  Link {
    id: message.id,
    ancestors: message.ancestors,
    in_subject: distinct_keys(message.heading()),
    in_body: distinct_keys(message.body_invoices),
  }
}

fn distinct_keys(named: [Invoice]) -> List<Key> { Set.of(named.map(invoice => invoice.key)).keys() }

fn place_group(
  messages: [Message],
  key: Key,
  group: [Candidate],
  carriers: Carriers,
  today: ProofOnly<Day>,
  edit placements: [Placement?],
) {
  proved require is_exchange(group, messages, carriers, today) and are_waiting(group, placements)
  proved require has_whole_invoice(group, key, messages, carriers, today)
  proved require every each in group { messages[each.at].may_go_under(key) }
  proved require is_sound(messages, placements, carriers, today)
  proved require is_complete(messages, placements, carriers, today)
  claim is_sound(messages, placements, carriers, today)
  claim is_complete(messages, placements, carriers, today)
  claim leaves_others(placements, old placements, group)

  letters = group.map(each => Letter { message: messages[each.at], route: each.route })
  identified = parties.identify(key, letters, carriers) catch doubt {
    for candidate in group { placements[candidate.at] = :unplaced(:doubt(doubt)) }
    return
  }

  written = letters.flat_map(letter => letter.message.spellings_of(key)).first()
    else panic("mail is only filed under an invoice that some of it names")
  case = Case { invoice: Invoice { key, written }, parties: identified }

  // The group has all the mail that plainly belongs in this dispute.
  prove every at in 0..messages.size {
    if is_first(messages, at, carriers) and plainly_belongs(messages[at], case, carriers, today) {
      includes(group, at)
    }
  }

  for index, candidate in group {
    invariant leaves_others(placements, old placements, group)
    invariant every done in 0..index {
      placements[group[done].at] is some(:placed(own, side))
        and own == case
        and (side == :invoicing) == (group[done].route.sender == identified.invoicing)
    }

    side: Side = if candidate.route.sender == identified.invoicing {
      :invoicing
    } else {
      :disputing
    }

    placements[candidate.at] = :placed(case, side)
  }

  prove any at in 0..messages.size { shows_case(messages[at], placements[at], case) }
}
