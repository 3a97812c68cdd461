// Gives each message its dispute, or the reason that it has none.
import ./calendar { Day }
import ./carriers { Carriers, Name }
import ./chains { Finding, Link }
import ./invoices { Invoice, Key }
import ./mail { Message }
import ./parties { Doubt, Letter, Parties }
import ./screening { Flaw, Route }
import ./standing { Side }

// What a dispute is about. Other carriers may use the same invoice number.
pub data Case { invoice: Invoice, parties: Parties }

pub type Reason =
  | copy_of(Int)
  | flaw(Flaw)
  | no_invoice
  | several_invoices
  | contradiction
  | mixed_chain
  | doubt(Doubt)

pub type Placement = placed(Case, Side) | unplaced(Reason)

// A message that's still to be placed, by its position in the list of messages.
data Candidate { at: Size, route: Route }

// `messages` are in the order that they were sent.
pub fn place(messages: [Message], carriers: Carriers, today: Day) -> List<Placement> {
  var placements = List<Placement?>.filled(messages.size, none)
  for _, exchange in sort_by_pair(messages, carriers, today, edit placements) {
    for key, group in sort_by_invoice(messages, exchange, edit placements) {
      place_group(messages, key, group, carriers, edit placements)
    }
  }

  placements.map(placement => placement else panic("each step places a message or passes it on"))
}

// Reply chains are followed within one pair of carriers, so mail that's forwarded to a third
// doesn't join the dispute.
fn sort_by_pair(
  messages: [Message],
  carriers: Carriers,
  today: Day,
  edit placements: [Placement?],
) -> Map<(Name, Name), List<Candidate>> {
  var exchanges = Map<(Name, Name), List<Candidate>>()
  for at, original in screening.find_originals(messages) {
    if original is some(number) {
      placements[at] = :unplaced(:copy_of(number))
      continue
    }

    route = screening.find_route(messages[at], carriers, today) catch flaw {
      placements[at] = :unplaced(:flaw(flaw))
      continue
    }

    pair = if route.sender < route.recipient {
      (route.sender, route.recipient)
    } else {
      (route.recipient, route.sender)
    }

    exchanges.get_or_insert(pair, []).push(Candidate { at, route })
  }

  exchanges
}

fn sort_by_invoice(
  messages: [Message],
  exchange: [Candidate],
  edit placements: [Placement?],
) -> Map<Key, List<Candidate>> {
  known = Set.of(exchange.flat_map(candidate => messages[candidate.at].invoice_keys()))
  findings = chains.find_invoices(exchange.map(each => link_of(messages[each.at], known)))
  var groups = Map<Key, List<Candidate>>()
  for index, candidate in exchange {
    match findings[index] {
      :invoice(key) => groups.get_or_insert(key, []).push(candidate)
      :nothing => placements[candidate.at] = :unplaced(:no_invoice)
      :several => placements[candidate.at] = :unplaced(:several_invoices)
      :contradiction => placements[candidate.at] = :unplaced(:contradiction)
      :mixed_chain => placements[candidate.at] = :unplaced(:mixed_chain)
    }
  }

  groups
}

// Once either carrier has written "invoice AB-7", a bare AB-7 names it too.
fn link_of(message: Message, known: Set<Key>) -> Link {
  Link {
    id: message.id,
    ancestors: message.ancestors,
    in_subject: named_keys(message.subject_invoices, message.subject_codes, known),
    in_body: named_keys(message.body_invoices, message.body_codes, known),
  }
}

fn named_keys(named: [Invoice], codes: [Key], known: Set<Key>) -> List<Key> {
  Set.of(named.map(invoice => invoice.key) + codes.filter(code => known.has(code))).keys()
}

fn place_group(
  messages: [Message],
  key: Key,
  group: [Candidate],
  carriers: Carriers,
  edit placements: [Placement?],
) {
  letters = group.map(each => Letter { message: messages[each.at], route: each.route })
  identified = parties.identify(key, letters, carriers) catch doubt {
    for candidate in group { placements[candidate.at] = :unplaced(:doubt(doubt)) }
    return
  }

  // The message that called it an invoice may be in another dispute, or in none.
  written = letters.flat_map(letter => letter.message.spellings_of(key)).first() else key
  case = Case { invoice: Invoice { key, written }, parties: identified }
  for candidate in group {
    side: Side = if candidate.route.sender == identified.invoicing {
      :invoicing
    } else {
      :disputing
    }

    placements[candidate.at] = :placed(case, side)
  }
}
