// Tells which of two carriers sent an invoice, and so whose silence can make its dispute lapse.
import ./carriers { Carriers, Name }
import ./invoices { Invoice, Key }
import ./mail { Message }
import ./screening { Route }
import ./wording
import ./words { Sentence }

// A message that has passed screening.
pub data Letter { message: read Message, route: Route }

// How the invoicing carrier was found. A message is given by its number.
pub type Evidence = prefix(Text) | message(Int)

pub data Parties { invoicing: Name, disputing: Name, evidence: Evidence }

pub table Doubt | text: Str {
  no_evidence   | "nothing shows which carrier sent its invoice"
  both_sides    | "both carriers seem to have sent its invoice"
  undisputed    | "nobody has disputed its invoice"
  only_answered | "its invoice was answered, but nothing says that it's disputed"
}

pub spec fn Parties.are_ends_of(self, route: Route) -> Bool {
  (@invoicing == route.sender and @disputing == route.recipient)
    or (@invoicing == route.recipient and @disputing == route.sender)
}

// The four signs in README.md. A message that the analyst has marked only objects by its mark.
pub spec fn has_sign_of_dispute(message: Message, invoice: Key, is_from_invoicing: Bool) -> Bool {
  opaque
  if message.mark() == :objects and not is_from_invoicing { return true }
  has_dispute_in_subject(message) or any statement in message.statements {
    match statement.meaning {
      :acknowledges_dispute => is_from_invoicing
      :complains => not is_from_invoicing
      :objects if message.mark() is not none => false
      :objects | :sender_disputes =>
        not is_from_invoicing and (statement.about.size == 0 or statement.about.has(invoice))
      :settles | :may_settle | :hints_at_end | :sender_invoices => false
    }
  }
}

// `letters` are all those about this invoice between two carriers, in the order they were sent.
pub fn identify(invoice: Key, letters: [Letter], carriers: Carriers) -> Parties fails Doubt {
  require letters.size > 0
  claim if succeeds {
    any letter in letters { result.are_ends_of(letter.route) }
  }

  claim if succeeds {
    any letter in letters {
      has_sign_of_dispute(letter.message, invoice, letter.route.sender == result.invoicing)
    }
  }

  // Once it's known who sent the invoice, one sign is enough.
  claim if find_parties(invoice, letters, carriers) returns parties {
    every letter in letters {
      if has_sign_of_dispute(letter.message, invoice, letter.route.sender == parties.invoicing) {
        succeeds and result == parties
      }
    }
  }

  parties = find_parties(invoice, letters, carriers)
  is_disputed = letters.any(letter => {
    shows_dispute(letter.message, invoice, letter.route.sender == parties.invoicing)
  })

  if is_disputed { return parties }
  if letters.any(letter => letter.route.sender == parties.disputing) { fail Doubt.only_answered }
  fail Doubt.undisputed
}

fn find_parties(invoice: Key, letters: [Letter], carriers: Carriers) -> Parties fails Doubt {
  require letters.size > 0
  claim if succeeds {
    any letter in letters { result.are_ends_of(letter.route) }
  }

  by_prefix(invoice, letters, carriers)
    else by_statements(invoice, letters)
    else by_opening(letters[0])
    else fail Doubt.no_evidence
}

// The invoicing carrier's other words show nothing, since an invoice's terms speak of disputes.
pub fn shows_dispute(message: Message, invoice: Key, is_from_invoicing: Bool) -> Bool {
  claim result == has_sign_of_dispute(message, invoice, is_from_invoicing)

  if has_dispute_in_subject(message) { return true }
  if is_from_invoicing { return message.says_of_any_invoice(:acknowledges_dispute) }
  message.says(:objects, invoice)
    or message.says(:sender_disputes, invoice)
    or message.says_of_any_invoice(:complains)
}

fn sender_invoices(route: Route, evidence: Evidence) -> Parties {
  Parties { invoicing: route.sender, disputing: route.recipient, evidence }
}

fn sender_disputes(route: Route, evidence: Evidence) -> Parties {
  Parties { invoicing: route.recipient, disputing: route.sender, evidence }
}

// The longer prefix wins, and one that both carriers use shows nothing.
fn by_prefix(invoice: Key, letters: [Letter], carriers: Carriers) -> Parties? {
  spellings = Set.of(letters.flat_map(letter => letter.message.spellings_of(invoice)))
  route = letters[0].route
  senders = longest_prefix(carriers.get(route.sender).invoice_prefixes, invoice, spellings)
  recipients = longest_prefix(carriers.get(route.recipient).invoice_prefixes, invoice, spellings)
  if senders.size > recipients.size { return sender_invoices(route, :prefix(senders)) }
  if recipients.size > senders.size { return sender_disputes(route, :prefix(recipients)) }
  none
}

// Returns "" if none matches.
fn longest_prefix(prefixes: [Text], invoice: Key, spellings: Set<Text>) -> Text {
  matching = prefixes.filter(prefix => {
    spellings.any(written => written.starts_with(prefix)) or has_letters_of(invoice, prefix)
  })

  matching.max_by(prefix => prefix.size) else ""
}

// NW2041 and NW/2041 have the letters of the prefix NW-, but NWX-2041 doesn't.
fn has_letters_of(invoice: Key, prefix: Str) -> Bool {
  letters = invoice.bytes[..invoice.bytes.find_where(byte => byte.is_digit()) else 0]
  not letters.is_empty() and letters == Invoice.from_word(prefix).key.bytes
}

// Every statement has to point the same way.
fn by_statements(invoice: Key, letters: [Letter]) -> Parties? fails Doubt {
  claim if succeeds and result is some(parties) {
    any letter in letters { parties.are_ends_of(letter.route) }
  }

  var shown = List<Parties>()
  for letter in letters {
    evidence = Evidence.message(letter.message.number)
    if letter.message.says(:sender_invoices, invoice) {
      shown.push(sender_invoices(letter.route, evidence))
    }

    if letter.message.says(:sender_disputes, invoice) {
      shown.push(sender_disputes(letter.route, evidence))
    }
  }

  first = try shown.first()
  if shown.any(other => other.invoicing != first.invoicing) { fail Doubt.both_sides }

  // A phrase may be a stray one, such as "our dispute team", so it doesn't outrank the subject
  // under which the mail began.
  if by_opening(letters[0])?.disputing == first.invoicing
      and not subject_says(letters[0].message, wording.says_your_dispute) {
    fail Doubt.both_sides
  }

  first
}

// Whoever begins the correspondence under a subject such as "Dispute: INV-7" is disputing.
fn by_opening(first: Letter) -> Parties? {
  if first.message.is_reply or not has_dispute_in_subject(first.message) { return none }
  sender_disputes(first.route, :message(first.message.number))
}

fn has_dispute_in_subject(message: Message) -> Bool {
  subject_says(
    message,
    sentence => sentence.any(word => word is "dispute" | "disputed" | "disputing"),
  )
}

// Whether a sentence of the subject is a match, outside small print.
fn subject_says(message: Message, is_match: fn(Sentence) -> Bool) -> Bool {
  words.passages(message.subject).any(passage => {
    is_match(passage.sentence)
      and not wording.is_small_print_given(passage.sentence, message.subject_invoices)
  })
}
