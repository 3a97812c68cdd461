// Reads what a message says about a dispute. It only knows plain English statements, and nothing
// that's hedged settles a dispute.
import ./invoices { Invoice, Key }
import ./words { Sentence }

pub type Meaning = settles | may_settle | objects | sender_invoices | sender_disputes

// `about` has the invoices that the same sentence names.
pub data Statement { meaning: Meaning, about: List<Key> }

// "Invoice 7 is settled" says nothing about invoice 8, even in invoice 8's thread.
pub fn Statement.applies_to(self, invoice: Key) -> Bool { @about.is_empty() or @about.has(invoice) }

// `codes` are the other words that could be invoice numbers.
pub data Reading {
  invoices: List<Invoice> = [],
  codes: List<Key> = [],
  statements: List<Statement> = [],
}

pub fn read(text: Str, prefixes: [Text]) -> Reading {
  var reading = Reading {}
  for sentence in take words.sentences(text) {
    var plain = sentence, about = List<Key>()
    for (at, invoice) in invoices.find(plain, prefixes) {
      plain[at] = "invoice"  // "INV-7 is settled" then reads like "invoice is settled".
      about.push(invoice.key)
      reading.invoices.push(invoice)
    }

    for word in plain {
      if invoices.is_code(word) { reading.codes.push(Invoice.from_word(word).key) }
    }

    for meaning in meanings(plain) { reading.statements.push(Statement { meaning, about }) }
  }

  reading
}

// Each phrase has a space at both ends, so that it only matches whole words.
fn phrases(list: Str) -> List<Text> { list.split(',').map(phrase => " {phrase.trim()} ") }

const objections = phrases(
  "unresolved, unsettled, disagree, not agree, don't agree, not accept, don't accept, cannot accept,"
    + "can't accept, remains open, still open, still dispute, still disputed, still in dispute,"
    + "remains disputed, remains in dispute, we dispute, we reject, reopen, reopens, reopened,"
    + "reopening, re-open, re-opened, re-opening"
)

const withdrawals = phrases(
  "withdraw the dispute, withdraw our dispute, withdraw this dispute, withdrawing the dispute,"
    + "withdrawing our dispute, withdrawn the dispute, withdrawn our dispute, withdraw our claim"
)

const settlement_hints = phrases("settled, resolved, closed, withdraw, withdrawn, credit note")

const conditions = phrases(
  "?, if, unless, until, once, when, whether, provided, assuming, pending, subject to, but, except,"
    + "apart from, part, partly, partially, portion, undisputed, protest, other, previous, earlier,"
    + "will, would, could, should, may be, might, hope, hopefully, please confirm, you confirm,"
    + "you say, you said, you claim, you consider, think, believe, assume, before, after,"
    + "want, need, get, getting, expect, like, see, wish, ensure, make sure"
)

const invoicing_phrases = phrases(
  "our invoice, we invoiced, we billed, your dispute, you dispute, you are disputing,"
    + "find attached invoice, find attached your invoice, attached is invoice,"
    + "attached is your invoice"
)

const disputing_phrases = phrases(
  "we dispute, i dispute, we are disputing, we're disputing, we hereby dispute, we formally dispute,"
    + "we must dispute, we wish to dispute, we would like to dispute, we still dispute, we contest,"
    + "our dispute, you invoiced, you billed, we were billed, we were overcharged, overcharged us"
)

fn meanings(sentence: Sentence) -> List<Meaning> {
  line = " {sentence.join(" ")} "
  var found = List<Meaning>()
  if has_any(line, objections) or denies_settlement(sentence) {
    found.push(:objects)
  } else if declares_settlement(sentence, line) {
    found.push(:settles)
  } else if has_any(line, settlement_hints) {
    found.push(:may_settle)
  }

  // "If you dispute a charge" is small print, and says nothing about who is who.
  if not line.contains(" if ") {
    if has_any(line, invoicing_phrases) { found.push(:sender_invoices) }
    if has_any(line, disputing_phrases) { found.push(:sender_disputes) }
  }

  found
}

fn has_any(line: Str, list: [Text]) -> Bool { list.any(phrase => line.contains(phrase)) }

fn is_settled_word(word: Str) -> Bool { word is "settled" | "resolved" }

fn is_negation(word: Str) -> Bool {
  word is "not" | "no" | "never" | "cannot" | "nothing" | "neither" | "far" or word.ends_with("n't")
}

// A comma starts afresh, so "No problem, it's settled" isn't a denial.
fn denies_settlement(sentence: Sentence) -> Bool {
  sentence.split_where(word => word == ",").any(clause => {
    clause.find_last_where(word => is_settled_word(word)) is some(at)
      and clause[..at].any(word => is_negation(word))
  })
}

fn declares_settlement(sentence: Sentence, line: Str) -> Bool {
  at = sentence.find_last_where(word => is_settled_word(word) or word.starts_with("withdraw"))
    else return false
  if has_any(line, conditions) { return false }
  before = sentence[..at]
  if is_settled_word(sentence[at]) { return is_about_dispute(before) }
  has_any(line, withdrawals)
    and not before.any(word => is_negation(word) or word is "you" | "please" | "to")
}

const linking_words = [
  "is", "has", "been", "now", "hereby", "therefore", "fully", "as", "considered", ":",
]

const dispute_nouns = ["dispute", "matter", "case", "claim", "invoice", "this"]

// It has to be the dispute that's resolved, and not a routing fault. "Settled." alone counts too,
// and so does "The dispute over March is settled."
fn is_about_dispute(before: [Text]) -> Bool {
  subject = before.last_where(word => not linking_words.has(word)) else return true
  dispute_nouns.has(subject)
    or (before is ["the" | "our" | "your" | "this", "dispute", ..] | ["invoice", "invoice", ..]
      and before.last() is some("is" | "now" | "been"))
}
