// Tells which of two carriers sent an invoice, and so whose silence can make its dispute lapse.
import ./carriers { Carriers, Name }
import ./invoices { Key }
import ./mail { Message }
import ./screening { Route }
import ./words

// A message that has passed screening.
pub data Letter { message: read Message, route: Route }

// How the invoicing carrier was found. A message is given by its number.
pub type Evidence = prefix(Text) | message(Int)

pub data Parties { invoicing: Name, disputing: Name, evidence: Evidence }

pub table Doubt | text: Str {
  no_evidence   | "nothing shows which carrier sent its invoice"
  both_sides    | "both carriers seem to have sent its invoice"
  undisputed    | "nobody has disputed its invoice"
  only_answered | "its invoice was answered, but nothing says that it's disputed"
}

// `letters` are all those about this invoice between two carriers, in the order they were sent.
pub fn identify(invoice: Key, letters: [Letter], carriers: Carriers) -> Parties fails Doubt {
  require letters.size > 0

  parties = by_prefix(invoice, letters, carriers)
    else by_statements(invoice, letters)
    else by_opening(letters[0])
    else fail Doubt.no_evidence
  if letters.any(letter => shows_dispute(letter, invoice, parties)) { return parties }
  if letters.any(letter => letter.route.sender == parties.disputing) { fail Doubt.only_answered }
  fail Doubt.undisputed
}

// The invoicing carrier's other words show nothing, since an invoice's small print speaks of
// disputes.
fn shows_dispute(letter: Letter, invoice: Key, parties: Parties) -> Bool {
  message = letter.message
  if has_dispute_in_subject(message) { return true }
  if letter.route.sender == parties.invoicing {
    return message.says_of_any_invoice(:acknowledges_dispute)
  }

  message.says(:objects, invoice)
    or message.says(:sender_disputes, invoice)
    or message.says_of_any_invoice(:complains)
}

fn sender_invoices(route: Route, evidence: Evidence) -> Parties {
  Parties { invoicing: route.sender, disputing: route.recipient, evidence }
}

fn sender_disputes(route: Route, evidence: Evidence) -> Parties {
  Parties { invoicing: route.recipient, disputing: route.sender, evidence }
}

// The longer prefix wins, and one that both carriers use shows nothing.
fn by_prefix(invoice: Key, letters: [Letter], carriers: Carriers) -> Parties? {
  spellings = Set.of(letters.flat_map(letter => letter.message.spellings_of(invoice)))
  route = letters[0].route
  senders = longest_prefix(carriers.get(route.sender).invoice_prefixes, spellings)
  recipients = longest_prefix(carriers.get(route.recipient).invoice_prefixes, spellings)
  if senders.size > recipients.size { return sender_invoices(route, :prefix(senders)) }
  if recipients.size > senders.size { return sender_disputes(route, :prefix(recipients)) }
  none
}

// Returns "" if none matches.
fn longest_prefix(prefixes: [Text], spellings: Set<Text>) -> Text {
  matching = prefixes.filter(prefix => spellings.any(written => written.starts_with(prefix)))
  matching.max_by(prefix => prefix.size) else ""
}

// Every statement has to point the same way.
fn by_statements(invoice: Key, letters: [Letter]) -> Parties? fails Doubt {
  var shown = List<Parties>()
  for letter in letters {
    evidence = Evidence.message(letter.message.number)
    if letter.message.says(:sender_invoices, invoice) {
      shown.push(sender_invoices(letter.route, evidence))
    }

    if letter.message.says(:sender_disputes, invoice) {
      shown.push(sender_disputes(letter.route, evidence))
    }
  }

  first = try shown.first()
  if shown.any(other => other.invoicing != first.invoicing) { fail Doubt.both_sides }
  first
}

// Whoever begins the correspondence under a subject such as "Dispute: INV-7" is disputing.
fn by_opening(first: Letter) -> Parties? {
  if first.message.is_reply or not has_dispute_in_subject(first.message) { return none }
  sender_disputes(first.route, :message(first.message.number))
}

fn has_dispute_in_subject(message: Message) -> Bool {
  words.passages(message.subject).any(passage => {
    passage.sentence.any(word => word is "dispute" | "disputed" | "disputing")
  })
}
