// Says where a slash parts two words. A slash is usually inside a word, as in "inv/2026/7" and
// "and/or", and only parts it where its beginning comes again. How much has to come again differs:
//
// - In any word, all of the leading letters will do, as in "nw-1/nw-2". A number needs them all, or
//   "inv/2026/int/1" would be cut short.
// - In a word with no digit, two letters are enough. That's the length of "un" and "re", which
//   begin the objections that people pair up, as in "unresolved/unsettled" and "rejected/reopened".
//
// The first kind ends a word as it's being read. The second has to wait until the word has ended,
// since only then is it known to have no digit.

// `word` is what comes before a slash, and `rest` is the text after it.
pub fn ends_word(word: [u8], rest: [u8]) -> Bool {
  size = count_leading_letters(rest)
  size > 0
    and word.starts_with(rest[..size])
    and count_leading_letters(word.first_items(size + 1)) == size
}

// Any byte outside ASCII is part of a letter, once the text has been folded.
fn count_leading_letters(text: [u8]) -> Size {
  text.find_where(byte => not byte.is_letter() and byte < 0x80) else text.size
}

const shared_letters = 2

// `joined` is a whole word with no digit.
pub fn split_alternatives(joined: Str) -> List<Text> {
  var found = List<Text>()
  for piece in joined.split('/') {
    if edit found.last() is some(word) and not begin_alike(word, piece) {
      word += "/{piece}"
    } else {
      found.push(piece)
    }
  }

  found
}

fn begin_alike(word: [u8], next: [u8]) -> Bool {
  next[0].is_letter() and next.first_items(shared_letters) == word.first_items(shared_letters)
}
