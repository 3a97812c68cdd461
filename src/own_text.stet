// Separates what the sender wrote from the mail that they quoted or forwarded.
import html

// Leaves out quoted lines, and everything from the signature or an included message onward.
pub fn from_plain(body: Str) -> Text {
  lines = body.lines()
  var own = ""
  for at, line in lines {
    if ends_own_text(line, lines[at + 1..]) { break }
    if not is_quoted(line) { own.add(line) }
    own.push('\n')
  }

  own
}

fn is_quoted(line: Str) -> Bool { line.trim_start().starts_with(">") }

fn ends_own_text(line: Str, following: [Str]) -> Bool {
  if line == "-- " { return true }
  bare = line.trim_chars(ascii_set(" \t-*:"))
  if included_titles.any(title => bare.equals_no_case_ascii(title)) { return true }

  // After "Ann wrote:", the sender may answer between quoted lines. Without them, it's all Ann's.
  if line.trim_end().ends_with("wrote:") {
    return following.first_where(next => not next.is_blank()) is some(next) and not is_quoted(next)
  }

  // Outlook puts the earlier message below a copy of its header, with no marks.
  bare.starts_with("From:") and following.first_items(6).any(next => {
    next.trim_chars(ascii_set(" \t*")).cut(':') is ("Sent" | "Date" | "To" | "Subject", some(_))
  })
}

const included_titles = ["original message", "forwarded message", "begin forwarded message"]

const block_tags = ["p", "div", "pre", "li", "tr", "hr", "h1", "h2", "h3", "blockquote"]

pub fn from_html(page: Str) -> Text {
  var text = "", quote_depth = 0, is_hidden = false, keeps_lines = false
  for token in html.tokenizer(page) {
    match token {
      :start(tag) => {
        text.add(break_for(tag.name))
        is_hidden = tag.name is "style" | "script" | "title"
        if tag.name == "pre" { keeps_lines = true }
        if tag.name == "blockquote" {
          quote_depth += 1
          text.add(">\n")
        }
      }
      :end(name) => {
        text.add(break_for(name))
        is_hidden = false
        if name == "pre" { keeps_lines = false }
        if name == "blockquote" and quote_depth > 0 { quote_depth -= 1 }
      }
      :text(run) => if quote_depth == 0 and not is_hidden {
        text.add(run.replace("\r", "").replace("\n", if keeps_lines { "\n" } else { " " }))
      }
      :comment(_) => {}
    }
  }

  from_plain(text)
}

fn break_for(tag: Str) -> Str {
  match tag {
    "br" => "\n"
    "td" | "th" => " "
    else => if block_tags.has(tag) { "\n\n" } else { "" }
  }
}
