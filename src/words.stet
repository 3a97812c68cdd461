// Splits what people write into sentences of lower-case words.
import unicode
import ./slashes

// Besides words, a sentence keeps the marks # : , & and a closing ?, each as a word of its own.
pub type Sentence = List<Text>

// A sentence, and how it stands in its text.
pub data Passage {
  sentence: Sentence,
  line: Size,  // where it begins, from 0
  // False if it's in quotation marks, or if a reader would take it for part of a longer sentence,
  // as after a semicolon.
  is_whole: Bool,
  has_stop: Bool,  // false if only a blank line or the end of the text ends it
  // Whether there's a digit or one of . ! ? in it, or between it and the next passage. A text with
  // none is a short note, and can't be a table or have headings.
  has_figure_or_stop: Bool,
}

// A full stop after one of these doesn't end the sentence, if a number follows.
const abbreviations = ["no", "nos", "nr", "inv", "ref"]

// A sentence ends at . ! ? ; or a blank line. A single line break doesn't end one, since mail is
// often wrapped.
pub fn passages(text: Str) -> List<Passage> {
  cased = fold(text)
  folded = cased.lower_ascii()
  var scanner = Scanner { text: folded, has_slash: folded.has('/') }
  var all = List<Passage>(), follows_cut = false
  while scanner.next_span() is some(span) {
    is_cut = span.end_mark is some(mark)
      and span.last_word is some(start)
      and runs_on(cased, start, word_end(folded, start), mark)
    all.push(Passage {
      line: span.line,
      is_whole: not (span.is_quoted or follows_cut or is_cut),
      has_stop: span.end_mark is some(mark) and mark != '\n',
      has_figure_or_stop: span.has_figure_or_stop,
      sentence: span.sentence,
    })

    follows_cut = is_cut
  }

  all
}

// What the scanner saw of one sentence.
data Span {
  line: Size,
  sentence: Sentence = [],
  last_word: Size? = none,  // where that begins
  end_mark: u8? = none,     // none at the end of the text
  is_quoted: Bool = false,  // whether any of its words is
  has_figure_or_stop: Bool = false,
}

const figures_and_stops = ascii_set("0123456789.!?")

// Walks through folded, lower-case text, a sentence at a time.
type Scanner {
  text: Str,
  has_slash: Bool,  // If not, no word needs to be searched for one.
  at: Size = 0,
  line: Size = 0,
  in_quotes: Bool = false,
}

fn Scanner.next_span(edit self) -> Span? {
  start = @at
  @skip_gap()
  if @at == @text.size { return none }

  var span = Span { line: @line }
  while @at < @text.size and span.end_mark is none {
    match @text[@at] {
      ' ' => @at += 1  // This is the commonest mark, and changes nothing.
      byte if is_word_byte(byte) => @read_word(edit span)
      else => @read_mark(edit span)
    }
  }

  @skip_gap()
  span.has_figure_or_stop = @text.bytes[start..@at].find_in(figures_and_stops) is not none
  span
}

fn Scanner.read_word(edit self, edit span: Span) {
  end = word_end(@text, @at)
  word = @text[@at..end]
  if @has_slash and word.has('/') and not has_digit(word) {
    span.sentence += slashes.split_alternatives(word)
  } else {
    span.sentence.push(word)
  }

  span.last_word = @at
  if @in_quotes { span.is_quoted = true }
  @at = end
}

// Reads one byte that's no part of a word.
fn Scanner.read_mark(edit self, edit span: Span) {
  mark = @text[@at]
  if is_kept_mark(mark) { span.sentence.push(@text[@at..@at + 1]) }
  @pass_mark()
  if ends_sentence(mark, span.sentence, @text.bytes[@at..]) { span.end_mark = mark }
}

// Moves on to where the next sentence begins.
fn Scanner.skip_gap(edit self) {
  while @text.get(@at) is some(byte) and not is_word_byte(byte) and not is_kept_mark(byte) {
    @pass_mark()
  }
}

fn Scanner.pass_mark(edit self) {
  mark = @text[@at]
  @at += 1
  if mark == '"' { @in_quotes = not @in_quotes }
  if mark == '\n' {
    @line += 1

    // A stray quotation mark only spoils its own paragraph.
    if begins_blank_line(@text.bytes[@at..]) { @in_quotes = false }
  }
}

fn is_kept_mark(byte: u8) -> Bool { byte is '#' | ':' | ',' | '&' | '?' }

fn begins_blank_line(rest: [u8]) -> Bool { rest.get(rest.skip(0, ascii_set(" \t\r"))) == '\n' }

// Undoes the typography that mail programs add, and lowers the case of letters outside ASCII.
fn fold(text: Str) -> Text {
  if text.is_ascii() { return text }
  var folded = ""
  for c in text.chars {
    match c {
      '\u{2019}' => folded.push('\'')
      '\u{201c}'..='\u{201e}' | '\u{ab}' | '\u{bb}' => folded.push('"')
      '\u{ff1f}' => folded.push('?')
      '\u{2010}'..='\u{2013}' => folded.push('-')
      '\u{2116}' | '\u{b0}' | '\u{ba}' => folded.push('#')  // as in № 12 and N° 12
      else => if Int(c) < 128 {
        folded.push_char(c)
      } else if unicode.is_letter(c) {
        folded.push_char(unicode.lower_char(c))
      } else if not unicode.is_default_ignorable(c) {
        folded.push(' ')
      }
    }
  }

  folded
}

fn is_word_byte(byte: u8) -> Bool { byte.is_letter() or byte.is_digit() or byte >= 0x80 }

// Keeps "inv-2026/03", "don't" and "12,500.00" whole.
inline fn word_end(text: [u8], start: Size) -> Size {
  var end = start + 1
  while end < text.size and (is_word_byte(text[end]) or joins(text, start, end)) { end += 1 }
  end
}

fn joins(text: [u8], start: Size, at: Size) -> Bool {
  next = text.get(at + 1) else return false
  match text[at] {
    '-' | '_' => is_word_byte(next)
    // The s in "inv-1's" isn't part of the number.
    '\'' => is_word_byte(next) and not (next == 's' and text[at - 1].is_digit())
    '/' => is_word_byte(next) and not slashes.ends_word(text[start..at], text[at + 1..])
    '.' | ',' => text[at - 1].is_digit() and next.is_digit()
    else => false
  }
}

fn ends_sentence(byte: u8, sentence: Sentence, rest: [u8]) -> Bool {
  match byte {
    '!' | '?' | ';' => true
    '.' => not (sentence.last() is some(word) and abbreviations.has(word) and has_number_next(rest))
    '\n' => begins_blank_line(rest)
    else => false
  }
}

// A full stop after one of these, or after a single letter, may or may not end the sentence.
const short_forms = ["etc", "vs", "viz", "inc", "ltd", "co", "corp", "dept"]

// Whether a reader would carry on past `mark`, which ends a sentence after the word at start..end.
fn runs_on(text: Str, start: Size, end: Size, mark: u8) -> Bool {
  word = text[start..end].lower_ascii()
  rest = text.bytes[end..]
  gap = rest[..rest.find_where(byte => is_word_byte(byte)) else rest.size]
  if mark == ';' or (mark != '?' and gap.has('?')) { return true }
  if gap.size == rest.size { return false }
  if not gap.any(byte => byte.is_space()) { return true }  // as in a file's name
  if gap.starts_with(":") { return word != "wrote" }       // "Ann wrote:" led into a quote.

  is_abbreviation = short_forms.has(word) or (word.size == 1 and word[0].is_letter())
  if not (mark == '\n' or gap.contains("..") or is_abbreviation) { return false }

  // Capitals decide the rest. An invoice number's own show nothing, so the word before it tells
  // "confirm that" from "Hi Ann".
  next = rest[gap.size..word_end(rest, gap.size)]
  if next.any(byte => byte.is_digit()) {
    text[start] is 'a'..='z' and not gap.has(',')
  } else {
    next[0] is 'a'..='z'
  }
}

fn has_number_next(rest: [u8]) -> Bool {
  rest.first_items(40).words().first() is some(word)
    and (word.any(byte => byte.is_digit()) or word.starts_with("no") or word.starts_with("#"))
}

pub fn has_digit(word: Str) -> Bool { word.bytes.any(byte => byte.is_digit()) }
