// Reads what a message says about a dispute. It only knows plain English statements, and only a
// short list of them settles a dispute.
import ./invoices { Invoice, Key }
import ./own_text
import ./words { Passage, Sentence, has_digit }

pub type Meaning =
  | settles
  | may_settle    // any other sentence about settling, resolving or withdrawing
  | hints_at_end  // it mentions closing, or a credit note
  | objects
  | sender_invoices
  | sender_disputes
  | complains             // it has a word such as "overcharged" or "wrong"
  | acknowledges_dispute  // it says "your dispute"

// `about` has the invoices that the same sentence names, and `codes` its other words that could.
pub data Statement { meaning: Meaning, about: List<Key>, codes: List<Key> = [] }

// "Invoice 7 is settled" says nothing about invoice 8, even in invoice 8's thread.
pub fn Statement.applies_to(self, invoice: Key) -> Bool { @about.is_empty() or @about.has(invoice) }

// What's in the sentences that were taken for small print. One of them counts after all if other
// mail shows that a code in it is an invoice's number.
pub data SmallPrint { codes: List<Invoice> = [], statements: List<Statement> = [] }

// `codes` are the other words that could be invoice numbers.
pub data Reading {
  invoices: List<Invoice> = [],
  codes: List<Invoice> = [],
  statements: List<Statement> = [],
  small_print: SmallPrint = SmallPrint {},
  is_only_small_print: Bool = false,
}

pub fn read(text: Str, prefixes: [Text]) -> Reading {
  passages = words.passages(text)
  setting = Setting.new(text, passages, prefixes)
  var reading = Reading { is_only_small_print: not passages.is_empty() }
  for passage in take passages {
    settlement = if setting.lets_settle(passage) { find_settlement(passage) } else { none }
    is_silent = is_small_print(passage.sentence, prefixes)
    var said = read_sentence(take passage.sentence, prefixes)
    if settlement is some(statement) {
      said.drop_doubt_about(statement.about)
      reading.statements.push(statement)
    }

    if is_silent { reading.add_small_print(said) } else { reading.add(said) }
  }

  reading
}

// What one sentence names and says, apart from a form that settles.
data Said { invoices: List<Invoice>, codes: List<Invoice>, statements: List<Statement> }

fn read_sentence(take sentence: Sentence, prefixes: [Text]) -> Said {
  var plain = spell_out_number(sentence), named = List<Invoice>()
  for (at, invoice) in invoices.find(plain, prefixes) {
    plain[at] = "invoice"  // "Our INV-7" then reads like "our invoice".
    named.push(invoice)
  }

  codes = plain.filter(word => invoices.is_code(word)).map(word => Invoice.from_word(word))
  statements = meanings(plain).map(meaning => {
    Statement { meaning, about: keys_of(named), codes: keys_of(codes) }
  })

  Said { invoices: named, codes, statements }
}

fn keys_of(numbers: [Invoice]) -> List<Key> { numbers.map(number => number.key) }

// A form leaves no doubt about the invoices that it settles. But "AB-7 is settled" still may settle
// other disputes, since nothing in it says that AB-7 is an invoice.
fn Said.drop_doubt_about(edit self, settled: [Key]) {
  @statements.retain(each => each.meaning != :may_settle or each.about != settled)
}

fn Reading.add(edit self, take said: Said) {
  @is_only_small_print = false
  @invoices += said.invoices
  @codes += said.codes
  @statements += said.statements
}

// Small print names no invoice.
fn Reading.add_small_print(edit self, take said: Said) {
  @small_print.codes += said.codes
  @small_print.statements += said.statements
}

// A sentence is small print if it's worded so and names no invoice. As the mail is being read, it
// can only name one by a prefix or by the word "invoice".
fn is_small_print(sentence: Sentence, prefixes: [Text]) -> Bool {
  is_worded_as_small_print(sentence) and invoices.find(sentence, prefixes).is_empty()
}

// The same question, once all the mail has been read. `named` then has the invoices that were
// found, and also any bare number such as AB-7 that other mail made known, which no prefix would
// show.
pub fn is_small_print_given(sentence: Sentence, named: [Invoice]) -> Bool {
  is_worded_as_small_print(sentence)
    and not sentence.any(word => named.has(Invoice.from_word(word)))
}

const duties = phrases("liability, responsibility")

const hazards = phrases("virus, viruses, this email, this e mail, this message, this communication")

// A word may be joined to another, as in "viruses/malware" and "e-mail".
fn is_worded_as_small_print(sentence: Sentence) -> Bool {
  // This spares most sentences the split.
  if not sentence.any(word => word.size >= "liability".size and word.contains("bility")) {
    return false
  }

  line = as_line(sentence).split_in(joiners).join(" ")
  has_any(line, duties) and has_any(line, hazards)
}

const joiners = ascii_set(" -/_'")

const numbered_things = [
  "invoice", "inv", "note", "dispute", "claim", "case", "ticket", "ref", "reference", "account",
]

// The "no" in "invoice no. 7" denies nothing.
fn spell_out_number(take sentence: Sentence) -> Sentence {
  for at in 1..sentence.size {
    if sentence[at] != "no" or not numbered_things.has(sentence[at - 1]) { continue }
    next = sentence[at + 1..].first_where(word => word is not ":" | "#")
    if next is some(word) and has_digit(word) { sentence[at] = "number" }
  }

  sentence
}

// Each phrase has a space at both ends, so that it only matches whole words.
fn phrases(list: Str) -> List<Text> { list.split(',').map(phrase => " {phrase.trim()} ") }

// These both object and mark the disputing side.
const ways_to_dispute = phrases(
  "we dispute, i dispute, we are disputing, we're disputing, we hereby dispute, we formally dispute,"
    + "we must dispute, we wish to dispute, we would like to dispute, we contest"
)

const objections = phrases(
  "unresolved, unsettled, disagree, not agree, don't agree, not accept, don't accept, cannot accept,"
    + "can't accept, remains open, still open, still dispute, still disputed, still in dispute,"
    + "remains disputed, remains in dispute, we reject, reopen, reopens, reopened, reopening,"
    + "re-open, re-opened, re-opening"
)

// In a signature, "settlement" is only somebody's job.
const job_titles =
  phrases("settlement analyst, settlement manager, settlement team, settlement department")

const ending_hints = phrases("closed, credit note")

const invoicing_phrases = phrases(
  "we invoiced, we billed, our invoice, your dispute, you dispute, you are disputing,"
    + "find attached invoice, find attached your invoice, attached is invoice,"
    + "attached is your invoice"
)

const disputing_phrases = phrases(
  "we still dispute, our dispute, you invoiced, you billed, we were billed, we were overcharged,"
    + "overcharged us"
)

// Every stem takes every ending, as it does no harm that "wrongment" isn't a word.
const complaint_stems = [
  "disput", "contest", "disagree", "reject", "overcharg", "overbill", "discrepanc", "incorrect",
  "wrong",
]

const endings = ",e,s,es,d,ed,ing,ings,y,ies,ly,ion,ions,ment,ments,ness,ful,fully,able"

const complaint_words =
  Set.of(complaint_stems.flat_map(stem => endings.split(',').map(ending => stem + ending)))

fn meanings(sentence: Sentence) -> List<Meaning> {
  line = as_line(sentence)
  var found = List<Meaning>()
  if objects(sentence, line) {
    found.push(:objects)
    if settles_in_passing(sentence) { found.push(:may_settle) }
  } else if mentions_settling(sentence, line) {
    found.push(:may_settle)
  } else if has_any(line, ending_hints) {
    found.push(:hints_at_end)
  }

  // "If you dispute a charge" is on many an invoice, and says nothing about who is who.
  if not line.contains(" if ") {
    if has_any(line, invoicing_phrases) { found.push(:sender_invoices) }
    if disputes_outright(line) or has_any(line, disputing_phrases) { found.push(:sender_disputes) }
  }

  if has_complaint(line) { found.push(:complains) }
  if says_your_dispute(sentence) { found.push(:acknowledges_dispute) }
  found
}

pub fn says_your_dispute(sentence: Sentence) -> Bool {
  sentence.has("your") and as_line(sentence).contains(" your dispute ")
}

// "Over-charged" and "missing/incorrect" count too.
fn has_complaint(line: Str) -> Bool {
  joined = line.replace("over-", "over")
  complaint_stems.any(stem => joined.contains(stem))  // This spares most lines the split.
    and joined.split_in(joiners).any(word => complaint_words.has(word))
}

fn as_line(sentence: [Text]) -> Text { " {sentence.join(" ")} " }

fn objects(sentence: [Text], line: Str) -> Bool {
  disputes_outright(line) or has_any(line, objections) or denies_settlement(sentence)
}

fn disputes_outright(line: Str) -> Bool {
  (line.contains(" disput") or line.contains(" contest "))  // This spares most lines the list.
    and has_any(line, ways_to_dispute)
}

// In "We have no other claims and consider this settled", the denial may be of something else.
fn settles_in_passing(sentence: Sentence) -> Bool {
  sentence
    .split_where(word => word is "," | "and" | "but" | "so" | "because" | "although")
    .any(clause => {
      line = as_line(clause)
      mentions_settling(clause, line) and not objects(clause, line)
    })
}

fn has_any(line: Str, list: [Text]) -> Bool { list.any(phrase => line.contains(phrase)) }

fn is_settled_word(word: Str) -> Bool { word is "settled" | "resolved" }

fn has_negation(clause: [Text]) -> Bool {
  as_line(clause).contains(" far from ") or clause.any(word => {
    word is "not" | "no" | "never" | "cannot" | "nothing" | "neither" or word.ends_with("n't")
  })
}

// A comma starts afresh, so "No problem, it's settled" isn't a denial.
fn denies_settlement(sentence: [Text]) -> Bool {
  sentence.split_where(word => word == ",").any(clause => {
    clause.find_last_where(word => is_settled_word(word)) is some(at) and has_negation(clause[..at])
  })
}

fn mentions_settling(sentence: [Text], line: Str) -> Bool {
  sentence.any(word => match word {
    "settle" | "settles" | "settled" | "settling" => true
    "resolve" | "resolves" | "resolved" | "resolving" | "resolution" => true
    "withdraw" | "withdraws" | "withdrew" | "withdrawn" | "withdrawing" | "withdrawal" => true
    "settlement" => not has_any(line, job_titles)
    else => false
  })
}

// What the rest of a text shows about whether a form in it is the sender's own sentence.
data Setting { is_note: Bool, recalling_line: Size? }

fn Setting.new(text: Str, passages: [Passage], prefixes: [Text]) -> Setting {
  // A short note may do without stops, but anything that has a table or headings has one or a
  // number.
  is_note =
    passages.all(each => not each.has_figure_or_stop or is_small_print(each.sentence, prefixes))
  Setting { is_note, recalling_line: own_text.find_recalling_line(text) }
}

fn Setting.lets_settle(self, passage: Passage) -> Bool {
  // Below "you wrote:", a form may be the other side's words.
  if @recalling_line is some(line) and passage.line > line { return false }
  @is_note or not may_be_heading(passage)
}

// "Settled" may be a heading or a table's cell, unless a stop makes it a sentence.
fn may_be_heading(passage: Passage) -> Bool {
  not passage.has_stop
    and passage.sentence.all(word => is_settled_word(word) or word is "now" | "in" | "full")
}

fn find_settlement(passage: Passage) -> Statement? {
  if not passage.is_whole or not is_plain_settlement(passage.sentence) { return none }
  numbers = passage.sentence.filter(word => has_digit(word))
  Statement { meaning: :settles, about: numbers.map(word => Invoice.from_word(word).key) }
}

// These are the forms that README.md lists. Every word has to fit one, since any other word could
// make the sentence a request, a condition or a doubt.
fn is_plain_settlement(sentence: Sentence) -> Bool {
  if not sentence.any(word => is_settled_word(word) or word == "withdraw") { return false }
  var form = sentence.filter(word => word != "now")
  if form is [.., "in", "full"] { form.truncate(form.size - 2) }
  match form {
    ["settled" | "resolved"] => true
    [.., "is", "settled" | "resolved"] => names_dispute(form[..form.size - 2])
    [.., "has", "been", "settled" | "resolved"] => names_dispute(form[..form.size - 3])
    ["we", "consider", "this" | "the", "dispute" | "matter" | "claim", "settled" | "resolved"] =>
      true
    ["we", "withdraw", "the" | "our" | "this", "dispute"] => true
    ["we", "hereby", "withdraw", "the" | "our" | "this", "dispute"] => true
    else => false
  }
}

fn names_dispute(subject: [Text]) -> Bool {
  match subject {
    ["this"] | ["this" | "the", "dispute" | "matter" | "claim"] => true
    [number] | ["invoice", number] | ["the", "dispute", "on", "invoice", number] =>
      has_digit(number)
    else => false
  }
}
