// Separates what the sender wrote from the mail that they quoted or forwarded.
import html
import unicode
import ./words

// The words that mail programs put above an earlier message, whatever language it's written in.
table Language | on: Str | wrote: Str | from: Str | sent: Str    | subject: Str {
  english      | "On "   | "wrote"    | "From"    | "Sent"       | "Subject"
  german       | "Am "   | "schrieb"  | "Von"     | "Gesendet"   | "Betreff"
  french       | "Le "   | "écrit"    | "De"      | "Envoyé"     | "Objet"
  spanish      | "El "   | "escribió" | "De"      | "Enviado el" | "Asunto"
  italian      | "Il "   | "scritto"  | "Da"      | "Inviato"    | "Oggetto"
  portuguese   | "Em "   | "escreveu" | "De"      | "Enviada em" | "Assunto"
  dutch        | "Op "   | "schreef"  | "Van"     | "Verzonden"  | "Onderwerp"
}

// Leaves out quoted lines and the line that introduces them, and everything from the signature or
// an included message onward.
pub fn from_plain(body: Str) -> Text {
  lines = body.lines()
  var own = "", at = 0
  while at < lines.size {
    if attribution_size(lines[at..]) is some(size) {
      at += size
      if has_unmarked_text(lines[at..]) { break }
      own.push('\n')
      continue
    }

    if ends_own_text(lines[at], lines[at + 1..]) { break }
    if not is_quoted(lines[at]) { own.add(lines[at]) }
    own.push('\n')
    at += 1
  }

  own
}

fn is_quoted(line: Str) -> Bool { line.trim_start().starts_with(">") }

// Whether the line is one such as "Last week you wrote:". A mail program would have put an address
// or a time of day in it, so what follows is the sender's text, though it may repeat the other
// side's words.
fn recalls(line: Str) -> Bool {
  line.trim_end().last_bytes(6).equals_no_case_ascii("wrote:")
    and words.passages(line).last()?.sentence is some([.., "you", "wrote", ":"])
    and not line.words().any(word => has_address(word) or has_time_of_day(word))
}

fn has_address(word: Str) -> Bool { word.trim_chars("@").has('@') }

fn has_time_of_day(word: Str) -> Bool {
  any at in 1..word.size - 1 {
    word[at] == ':' and word[at - 1].is_digit() and word[at + 1].is_digit()
  }
}

// Returns the position of the sender's first line such as "Last week you wrote:", from 0.
pub fn find_recalling_line(own: Str) -> Size? {
  var position = 0
  for line in own.split('\n') {
    if recalls(line) { return position }
    position += 1
  }

  none
}

// After "Ann wrote:", the sender may answer between quoted lines. Without them, it's all Ann's.
fn has_unmarked_text(following: [Str]) -> Bool {
  following.first_where(next => not next.is_blank()) is some(next) and not is_quoted(next)
}

// If `lines` begin with "On Monday at 10:00, Ann <ann@x> wrote:", returns how many that takes up.
fn attribution_size(lines: [Str]) -> Size? {
  first = (try lines.first()).trim()
  if is_quoted(first) or recalls(first) { return none }
  if first.contains(" wrote on ") and is_attribution(first, :english) { return 1 }  // IBM Notes
  language = try Language.all.first_where(each => first.starts_with(each.on))
  if is_attribution(first, language) { return 1 }

  // A long address makes it wrap.
  second = (try lines.get(1)).trim()
  if first.ends_with(".") or second.starts_with(language.on) or is_quoted(second) { return none }
  if recalls(second) { return none }
  joined = "{first} {second}"
  if joined.has('@') and is_attribution(joined, language) { 2 } else { none }
}

// An address or a time of day tells it from "On INV-7 we disagree with what you wrote:".
fn is_attribution(line: Str, language: Language) -> Bool {
  text = line.strip_suffix(":") else return false
  has_time = text.cut(':') is (before, some(_)) and before.bytes.last()?.is_digit() == true
  text.contains(language.wrote) and (text.has('@') or has_time)
}

fn ends_own_text(line: Str, following: [Str]) -> Bool {
  if line == "-- " { return true }
  if is_quoted(line) or recalls(line) { return false }
  bare = line.trim_chars(ascii_set(" \t-*:"))
  if included_titles.any(title => bare.equals_no_case_ascii(title)) { return true }
  if line.trim_end().ends_with("wrote:") { return has_unmarked_text(following) }
  begins_header(line, following)
}

// Outlook puts the earlier message below a copy of its header, with no marks. A billing period or a
// call has a From, a To and a Date too, so those only count with an address.
fn begins_header(line: Str, following: [Str]) -> Bool {
  if not is_from_line(line) { return false }
  for next in following.first_items(40).filter(each => not each.is_blank()).first_items(6) {
    if is_from_line(next) { break }
    name = field_name(next) else continue
    if Language.all.any(each => name == each.sent or name == each.subject) { return true }
    if name is "Date" | "To" and line.has('@') { return true }
  }

  false
}

fn is_from_line(line: Str) -> Bool {
  field_name(line) is some(name) and Language.all.any(each => name == each.from)
}

// The name may be in *bold*, and French has a no-break space after it.
fn field_name(line: Str) -> Str? {
  (name, some(_)) = line.cut(':') else return none
  unicode.trim(name.trim_chars(ascii_set(" \t-*")))
}

const included_titles = ["original message", "forwarded message", "begin forwarded message"]

const block_tags = ["p", "div", "pre", "li", "tr", "hr", "h1", "h2", "h3", "blockquote"]

pub fn from_html(page: Str) -> Text {
  var text = "", quote_depth = 0, is_hidden = false, keeps_lines = false
  for token in html.tokenizer(page) {
    match token {
      :start(tag) => {
        text.add(break_for(tag.name))
        is_hidden = tag.name is "style" | "script" | "title"
        if tag.name == "pre" { keeps_lines = true }
        if tag.name == "blockquote" {
          quote_depth += 1
          text.add(">\n")
        }
      }
      :end(name) => {
        text.add(break_for(name))
        is_hidden = false
        if name == "pre" { keeps_lines = false }
        if name == "blockquote" and quote_depth > 0 { quote_depth -= 1 }
      }
      :text(run) => if quote_depth == 0 and not is_hidden {
        text.add(run.replace("\r", "").replace("\n", if keeps_lines { "\n" } else { " " }))
      }
      :comment(_) => {}
    }
  }

  from_plain(text)
}

fn break_for(tag: Str) -> Str {
  match tag {
    "br" => "\n"
    "td" | "th" => " "
    else => if block_tags.has(tag) { "\n\n" } else { "" }
  }
}
