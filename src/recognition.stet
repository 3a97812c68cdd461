// Once either of two carriers has written "invoice AB-7", a bare AB-7 names it in all their mail.
import ./calendar { Day }
import ./carriers { Carriers, Name }
import ./invoices { Key }
import ./mail { Message }
import ./screening { pair_of }

// The invoices that each pair of carriers has named.
pub type Known = Map<(Name, Name), Set<Key>>

// Counts each known code among its message's invoices, and among those that its sentence is about.
pub fn add_known_invoices(edit messages: [Message], carriers: Carriers, today: Day) {
  claim every at in 0..messages.size { is_same_mail(messages[at], (old messages)[at]) }

  pairs = messages.map(message => find_pair(message, carriers, today))
  known = gather(messages, pairs)
  for at in 0..messages.size {
    if pairs[at] is some(pair) {
      recognize(edit messages[at], known.get(pair) else panic("each pair was added above"))
    }
  }
}

pub fn find_known(messages: [Message], carriers: Carriers, today: Day) -> Known {
  gather(messages, messages.map(message => find_pair(message, carriers, today)))
}

// What `add_known_invoices` would make of one message.
pub fn recognized(take message: Message, known: Known, carriers: Carriers, today: Day) -> Message {
  claim is_same_mail(result, old message)

  if find_pair(message, carriers, today) is some(pair) and known.get(pair) is some(keys) {
    recognize(edit message, keys)
  }

  message
}

fn gather(messages: [Message], pairs: [(Name, Name)?]) -> Known {
  var known = Known()
  for at, message in messages {
    if pairs[at] is some(pair) {
      known.get_or_insert(pair, Set()).extend(message.invoice_keys())
    }
  }

  known
}

// Whether two messages differ only in their invoices and statements.
spec fn is_same_mail(a: Message, b: Message) -> Bool {
  Message { ..a, subject_invoices: [], body_invoices: [], statements: [] }
    == Message { ..b, subject_invoices: [], body_invoices: [], statements: [] }
}

pub fn find_pair(message: Message, carriers: Carriers, today: Day) -> (Name, Name)? {
  pair_of(screening.find_route(message, carriers, today) catch _ { return none })
}

fn recognize(edit message: Message, known: Set<Key>) {
  claim is_same_mail(message, old message)

  message.subject_invoices += message.subject_codes.filter(code => known.has(code.key))
  message.body_invoices += message.body_codes.filter(code => known.has(code.key))

  // A sentence that names an invoice isn't small print.
  message.body_invoices += message.small_print.codes.filter(code => known.has(code.key))
  message.statements += message.small_print.statements.filter(
    each => each.codes.any(code => known.has(code))
  )

  for edit statement in message.statements {
    statement.about += statement.codes.filter(code => known.has(code))
  }
}
