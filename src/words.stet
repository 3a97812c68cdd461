// Splits what people write into sentences of lower-case words.
import unicode
import ./slashes

// Besides words, a sentence keeps the marks # : , & and a closing ?, each as a word of its own.
pub type Sentence = List<Text>

// `is_whole` is false if the sentence is in quotation marks, or if a reader would take it for part
// of a longer one, as after a semicolon. `has_stop` is false if only a blank line or the end of the
// text ends it. `is_bare` is true if there's no digit and no . ! or ? up to the next passage.
pub data Passage { sentence: Sentence, is_whole: Bool, has_stop: Bool, is_bare: Bool }

// A full stop after one of these doesn't end the sentence, if a number follows.
const abbreviations = ["no", "nos", "nr", "inv", "ref"]

// A sentence ends at . ! ? ; or a blank line. A single line break doesn't end one, since mail is
// often wrapped.
pub fn passages(text: Str) -> List<Passage> {
  cased = fold(text)
  folded = cased.lower_ascii()
  var all = List<Passage>(), sentence = Sentence(), at = 0
  var last_word: Size? = none, is_whole = true, in_quotes = false, is_bare = true
  while at < folded.size {
    byte = folded[at]
    if is_word_byte(byte) {
      end = word_end(folded, at)
      word = folded[at..end]
      if word.has('/') and not has_digit(word) {
        sentence += slashes.split_alternatives(word)
      } else {
        sentence.push(word)
      }

      last_word = at
      if is_bare and has_digit(word) { is_bare = false }
      if in_quotes { is_whole = false }
      at = end
      continue
    }

    if byte is '#' | ':' | ',' | '&' | '?' { sentence.push(folded[at..at + 1]) }
    if byte == '"' { in_quotes = not in_quotes }
    if byte is '.' | '!' | '?' {
      if sentence.is_empty() and edit all.last() is some(previous) {
        previous.is_bare = false
      } else {
        is_bare = false
      }
    }

    at += 1
    if not ends_sentence(byte, sentence, folded.bytes[at..]) { continue }
    if byte == '\n' { in_quotes = false }  // A stray mark only spoils its own paragraph.
    if sentence.is_empty() { continue }

    is_cut =
      last_word.take() is some(start) and runs_on(cased, start, word_end(folded, start), byte)
    all.push(Passage {
      sentence: replace(edit sentence, []),
      is_whole: is_whole and not is_cut,
      has_stop: byte != '\n',
      is_bare: replace(edit is_bare, true),
    })

    is_whole = not is_cut
  }

  if not sentence.is_empty() {
    all.push(Passage { sentence, is_whole, has_stop: false, is_bare })
  }

  all
}

// Undoes the typography that mail programs add, and lowers the case of letters outside ASCII.
fn fold(text: Str) -> Text {
  if text.is_ascii() { return text }
  var folded = ""
  for c in text.chars {
    match c {
      '\u{2019}' => folded.push('\'')
      '\u{201c}'..='\u{201e}' | '\u{ab}' | '\u{bb}' => folded.push('"')
      '\u{ff1f}' => folded.push('?')
      '\u{2010}'..='\u{2013}' => folded.push('-')
      '\u{2116}' | '\u{b0}' | '\u{ba}' => folded.push('#')  // as in № 12 and N° 12
      else => if Int(c) < 128 {
        folded.push_char(c)
      } else if unicode.is_letter(c) {
        folded.push_char(unicode.lower_char(c))
      } else if not unicode.is_default_ignorable(c) {
        folded.push(' ')
      }
    }
  }

  folded
}

fn is_word_byte(byte: u8) -> Bool { byte.is_letter() or byte.is_digit() or byte >= 0x80 }

// Keeps "inv-2026/03", "don't" and "12,500.00" whole.
fn word_end(text: [u8], start: Size) -> Size {
  var end = start + 1
  while end < text.size and (is_word_byte(text[end]) or joins(text, start, end)) { end += 1 }
  end
}

fn joins(text: [u8], start: Size, at: Size) -> Bool {
  next = text.get(at + 1) else return false
  match text[at] {
    '-' | '_' => is_word_byte(next)
    // The s in "inv-1's" isn't part of the number.
    '\'' => is_word_byte(next) and not (next == 's' and text[at - 1].is_digit())
    '/' => is_word_byte(next) and not slashes.ends_word(text[start..at], text[at + 1..])
    '.' | ',' => text[at - 1].is_digit() and next.is_digit()
    else => false
  }
}

fn ends_sentence(byte: u8, sentence: Sentence, rest: [u8]) -> Bool {
  match byte {
    '!' | '?' | ';' => true
    '.' => not (sentence.last() is some(word) and abbreviations.has(word) and has_number_next(rest))
    '\n' => rest.get(rest.skip(0, ascii_set(" \t\r"))) == '\n'
    else => false
  }
}

// A full stop after one of these, or after a single letter, may or may not end the sentence.
const short_forms = ["etc", "vs", "viz", "inc", "ltd", "co", "corp", "dept"]

// Whether a reader would carry on past `mark`, which ends a sentence after the word at start..end.
fn runs_on(text: Str, start: Size, end: Size, mark: u8) -> Bool {
  word = text[start..end].lower_ascii()
  rest = text.bytes[end..]
  gap = rest[..rest.find_where(byte => is_word_byte(byte)) else rest.size]
  if mark == ';' or (mark != '?' and gap.has('?')) { return true }
  if gap.size == rest.size { return false }
  if not gap.any(byte => byte.is_space()) { return true }  // as in a file's name
  if gap.starts_with(":") { return word != "wrote" }       // "Ann wrote:" led into a quote.

  is_abbreviation = short_forms.has(word) or (word.size == 1 and word[0].is_letter())
  if not (mark == '\n' or gap.contains("..") or is_abbreviation) { return false }

  // Capitals decide the rest. An invoice number's own show nothing, so the word before it tells
  // "confirm that" from "Hi Ann".
  next = rest[gap.size..word_end(rest, gap.size)]
  if next.any(byte => byte.is_digit()) {
    text[start] is 'a'..='z' and not gap.has(',')
  } else {
    next[0] is 'a'..='z'
  }
}

fn has_number_next(rest: [u8]) -> Bool {
  rest.first_items(40).words().first() is some(word)
    and (word.any(byte => byte.is_digit()) or word.starts_with("no") or word.starts_with("#"))
}

pub fn has_digit(word: Str) -> Bool { word.bytes.any(byte => byte.is_digit()) }
