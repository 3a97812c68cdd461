// Finds the invoice numbers in a sentence.
import unicode
import ./words { Sentence, has_digit }

// The same for every spelling of one number, such as INV-1001, inv1001 and "invoice 1001".
pub type Key = Text

pub data Invoice { key: Key, written: Text }

// Words that may come between "invoice" and its number.
const number_labels = ["#", "no", "nos", "nr", "n", "number", "numbers", "ref", "reference", "id"]

pub fn Invoice.from_word(word: Str) -> Invoice {
  written = unicode.upper(word)
  rest = without_inv(written) else written
  var key = List<u8>()
  for at, byte in rest.bytes {
    if not is_separator(byte) {
      key.push(byte)
    } else if key.last()?.is_digit() == true and rest.get(at + 1)?.is_digit() == true {
      key.push('-')  // 1-23 and 12-3 are different invoices.
    }
  }

  Invoice { key: key.into_text() else panic("only ASCII was removed"), written }
}

fn is_separator(byte: u8) -> Bool { byte is '-' | '/' | '_' | '.' }

// Returns what follows INV or INVOICE, unless that's the rest of a longer word.
fn without_inv(upper: Str) -> Str? {
  rest = try (upper.strip_prefix("INVOICE") else upper.strip_prefix("INV"))
  first = try rest.get(0)
  if first.is_digit() or is_separator(first) { rest } else { none }
}

// Returns each number with its position in the sentence. A number begins with INV or one of
// `prefixes`, or follows the word "invoice", or continues a list of invoices.
pub fn find(sentence: Sentence, prefixes: [Text]) -> List<(Size, Invoice)> {
  var found = List<(Size, Invoice)>()
  for at, word in sentence {
    if not has_digit(word) { continue }
    upper = unicode.upper(word)
    is_number = without_inv(upper) is not none
      or prefixes.any(prefix => upper.starts_with(prefix))
      or is_introduced(sentence[..at], word)
      or found.last() is some((previous, _)) and continues_list(sentence[previous..at], word)
    if is_number { found.push((at, Invoice.from_word(word))) }
  }

  found
}

// Whether a word such as "nw-2041" could be an invoice's number, though nothing here says that it
// is.
pub fn is_code(word: Str) -> Bool { has_digit(word) and word.bytes.any(byte => byte.is_letter()) }

// No invoice's number has more parts than this, if separators divide it.
const max_parts = 8

// Every number that a reader might see in `text`, as in "NW 2041", "NW-2041/March" or "about
// 55310". These are too loose to place a message by.
pub fn keys_within(text: Str) -> List<Key> {
  if not has_digit(text) { return [] }
  parts = words.passages(text).flat_map(passage => passage.sentence).flat_map(word => {
    word.split_in(ascii_set("-/_.,#:")).filter(part => not part.is_empty()).map(part => copy part)
  })

  var keys = List<Key>()
  for start in 0..parts.size {
    for end in start + 1..=min(start + max_parts, parts.size) {
      word = parts[start..end].join("-")
      if is_code(word) or (has_digit(word) and word.size >= 3) {
        keys.push(Invoice.from_word(word).key)
      }
    }
  }

  keys
}

// Without a label such as #, a short number is likelier to be a count, as in "invoice 30 days
// late".
fn is_introduced(before: [Text], word: Str) -> Bool {
  at = before.find_last_where(each => each != ":" and not number_labels.has(each)) else return false
  if before[at] is not "invoice" | "invoices" | "inv" or is_amount(word) { return false }
  if before[at + 1..].any(each => each != ":") { return true }
  digits = word.bytes.count(byte => byte.is_digit())
  not is_date(word)
    and not is_year_or_month(word)
    and (digits >= 3 or word[0].is_letter())
    and word is not "q1" | "q2" | "q3" | "q4"
}

// `since` begins with the previous number. The next has to look like it, so that the 40 in
// "invoice 1001 and 40 calls" isn't taken for an invoice. At most ", and #" comes between.
fn continues_list(since: [Text], word: Str) -> Bool {
  2 <= since.size <= 4
    and since[1..].all(each => each is "," | "&" | "#" | "and" | "or")
    and shape(Invoice.from_word(since[0]).key) == shape(Invoice.from_word(word).key)
}

// Replaces each digit with 9.
fn shape(word: Str) -> List<u8> {
  word.bytes.map(byte => if byte.is_digit() { '9' } else { byte })
}

fn is_amount(word: Str) -> Bool {
  word.has(',') or word.count(".") == 1 and shape(word).ends_with("9.99")
}

fn is_date(word: Str) -> Bool {
  sizes = word.split_in(ascii_set("-/.")).map(part => part.size)
  word.bytes.all(byte => byte.is_digit() or is_separator(byte))
    and sizes is [4, 2, 2] | [1..=2, 1..=2, 4]
}

const months = [
  "january", "february", "march", "april", "may", "june", "july", "august", "september", "october",
  "november", "december",
]

// As in "2026", "feb-2026" and "2026/february".
fn is_year_or_month(word: Str) -> Bool {
  if is_year(word) { return true }
  month = if is_year(word.first_bytes(4)) {
    word[4..]
  } else if is_year(word.last_bytes(4)) {
    word[..word.size - 4]
  } else {
    return false
  }

  name = month.trim_chars(ascii_set("-/_'"))
  months.any(each => name == each or name == each[..3])
}

fn is_year(word: Str) -> Bool {
  word.size == 4 and word.parse_digits(10) is some(year) and 2010 <= year <= 2039
}
