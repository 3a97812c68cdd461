// Splits what people write into sentences of lower-case words.
import unicode

// Besides words, a sentence keeps the marks # : , & and a closing ?, each as a word of its own.
pub type Sentence = List<Text>

// A full stop after one of these doesn't end the sentence, if a number follows.
const abbreviations = ["no", "nos", "nr", "inv", "ref"]

// A sentence ends at . ! ? ; or a blank line. A single line break doesn't end one, since mail is
// often wrapped.
pub fn sentences(text: Str) -> List<Sentence> {
  folded = fold(text)
  var all = List<Sentence>(), sentence = Sentence(), at = 0
  while at < folded.size {
    byte = folded[at]
    if is_word_byte(byte) {
      end = word_end(folded, at)
      sentence.push(folded[at..end])
      at = end
      continue
    }

    if byte is '#' | ':' | ',' | '&' | '?' { sentence.push(folded[at..at + 1]) }
    at += 1
    if ends_sentence(byte, sentence, folded.bytes[at..]) and not sentence.is_empty() {
      all.push(replace(edit sentence, []))
    }
  }

  if not sentence.is_empty() { all.push(sentence) }
  all
}

// Lowers the case, and undoes the typography that mail programs add.
fn fold(text: Str) -> Text {
  if text.is_ascii() { return text.lower_ascii() }
  var folded = ""
  for c in text.chars {
    match c {
      '\u{2019}' => folded.push('\'')
      '\u{2010}'..='\u{2013}' => folded.push('-')
      '\u{2116}' | '\u{b0}' | '\u{ba}' => folded.push('#')  // as in № 12 and N° 12
      else => if Int(c) < 128 or unicode.is_letter(c) {
        folded.push_char(unicode.lower_char(c))
      } else if not unicode.is_default_ignorable(c) {
        folded.push(' ')
      }
    }
  }

  folded
}

fn is_word_byte(byte: u8) -> Bool { byte.is_letter() or byte.is_digit() or byte >= 0x80 }

// Keeps "inv-2026/03", "don't" and "12,500.00" whole.
fn word_end(text: [u8], start: Size) -> Size {
  var end = start + 1
  while end < text.size and (is_word_byte(text[end]) or joins(text, start, end)) { end += 1 }
  end
}

fn joins(text: [u8], start: Size, at: Size) -> Bool {
  next = text.get(at + 1) else return false
  match text[at] {
    '-' | '_' | '\'' => is_word_byte(next)
    // In "inv-1/inv-2", the same letters begin again, and so does another word.
    '/' => is_word_byte(next)
      and not (next.is_letter() and text[at + 1..].starts_with(text[start..start + 2]))
    '.' | ',' => text[at - 1].is_digit() and next.is_digit()
    else => false
  }
}

fn ends_sentence(byte: u8, sentence: Sentence, rest: [u8]) -> Bool {
  match byte {
    '!' | '?' | ';' => true
    '.' => not (sentence.last() is some(word) and abbreviations.has(word) and has_number_next(rest))
    '\n' => rest.get(rest.skip(0, ascii_set(" \t\r"))) == '\n'
    else => false
  }
}

fn has_number_next(rest: [u8]) -> Bool {
  rest.first_items(40).words().first() is some(word)
    and (word.any(byte => byte.is_digit()) or word.starts_with("no") or word.starts_with("#"))
}

pub fn has_digit(word: Str) -> Bool { word.bytes.any(byte => byte.is_digit()) }
