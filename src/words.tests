fn shown(text: Str) -> Text {
  passages(text).map(passage => passage.sentence.join(" ")).join(" | ")
}

test "sentences end at punctuation and blank lines, but not where a line wraps" {
  expect shown("Hi Ann,\r\n \r\nIt is\nlate. Why? Pay; now!")
    == "hi ann , | it is late | why ? | pay | now"
  expect shown(each("", " ...\n\n")) == ""
}

test "numbers and contractions stay whole" {
  expect shown("(INV-2026/03) isn't 12,500.00.") == "inv-2026/03 isn't 12,500.00"
  expect shown("INV-1/INV-2,INV-3.pdf") == "inv-1 inv-2 , inv-3 | pdf"
}

test "an abbreviation before a number doesn't end the sentence" {
  expect shown("Inv. no. 77 is due") == "inv no 77 is due"
  expect shown("No. It is due") == "no | it is due"
}

test "typography is undone" {
  expect shown("\u{201c}INV\u{2011}10\u{200b}01\u{201d}\u{a0}isn\u{2019}t RÉGLÉ")
    == "inv-1001 isn't réglé"
}

test "any text can be split" (text: Text) {
  expect passages(text).all(each => not each.sentence.is_empty() and not each.sentence.has(""))
}

test "a slash parts two words that begin alike, if they aren't a number" {
  expect shown("unresolved/unsettled, rejected/reopened")
    == "unresolved unsettled , rejected reopened"
  expect shown("and/or INV/INT/7") == "and/or inv/int/7"
}

test "a number needs all of its letters again, and another word only two" {
  expect shown("nw-1/nw-2 nw-1/nwi-2 un-1/uns-2") == "nw-1 nw-2 nw-1/nwi-2 un-1/uns-2"
  expect shown("nw/nwi settled/said é/é") == "nw nwi settled/said é é"
}

test "a passage knows the line that it begins on" {
  expect passages("\nOne. Two\r\nwraps.\n\n\u{201c}\nThree").map(each => each.line) == [1, 1, 5]
}
