// Once either of two carriers has written "invoice AB-7", a bare AB-7 names it in all their mail.
import ./calendar { Day }
import ./carriers { Carriers, Name }
import ./invoices { Key }
import ./mail { Message }
import ./screening { pair_of }

// The invoices that each pair of carriers has named.
pub type Known = Map<(Name, Name), Set<Key>>

// Counts each known code among its message's invoices, and among those that its sentence is about.
pub fn add_known_invoices(edit messages: [Message], carriers: Carriers, today: Day) {
  claim every at in 0..messages.size { is_same_mail(messages[at], (old messages)[at]) }

  known = find_known(messages, carriers, today)
  for at in 0..messages.size { recognize(edit messages[at], known, carriers, today) }
}

pub fn find_known(messages: [Message], carriers: Carriers, today: Day) -> Known {
  var known = Known()
  for message in messages {
    route = screening.find_route(message, carriers, today) catch _ { continue }
    known.get_or_insert(pair_of(route), Set()).extend(message.invoice_keys())
  }

  known
}

// What `add_known_invoices` would make of one message.
pub fn recognized(take message: Message, known: Known, carriers: Carriers, today: Day) -> Message {
  claim is_same_mail(result, old message)

  recognize(edit message, known, carriers, today)
  message
}

// Whether two messages differ only in their invoices and statements.
spec fn is_same_mail(a: Message, b: Message) -> Bool {
  Message { ..a, subject_invoices: [], body_invoices: [], statements: [] }
    == Message { ..b, subject_invoices: [], body_invoices: [], statements: [] }
}

fn recognize(edit message: Message, by_pair: Known, carriers: Carriers, today: Day) {
  claim is_same_mail(message, old message)

  // Copies have to stay alike, even if a list added its Reply-To to just one.
  route = screening.find_stated_route(message, carriers, today) catch _ { return }
  known = by_pair.get(pair_of(route)) else return
  message.subject_invoices += message.subject_codes.filter(code => known.has(code.key))
  message.body_invoices += message.body_codes.filter(code => known.has(code.key))

  // A sentence that names an invoice isn't small print.
  message.body_invoices += message.small_print.codes.filter(code => known.has(code.key))
  message.statements += message.small_print.statements.filter(
    each => each.codes.any(code => known.has(code))
  )

  for edit statement in message.statements {
    statement.about += statement.codes.filter(code => known.has(code))
  }
}
