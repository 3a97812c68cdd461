// `ancestors`, `subject` and `body` are lists of words.
fn link(id: Str, ancestors: Str = "", subject: Str = "", body: Str = "") -> Link {
  Link { id, ancestors: split(ancestors), in_subject: split(subject), in_body: split(body) }
}

fn split(text: Str) -> List<Text> { text.words().map(word => copy word) }

const seven = Finding.invoice("7")
const eight = Finding.invoice("8")

test "a reply follows its parent, wherever that is in the list" {
  expect find_invoices([link("c", "b"), link("a", subject: "7"), link("b", "a"), link("d")])
    == [seven, seven, seven, :nothing]
}

test "a missing parent is skipped" {
  expect find_invoices([link("a", body: "7"), link("c", "b a")]) == [seven, seven]
}

test "a new subject starts a new dispute in an old thread" {
  links = [link("a", subject: "7"), link("b", "a", subject: "8"), link("c", "b a"), link("d", "a")]
  expect find_invoices(links) == [seven, eight, eight, seven]
}

test "a reply may mention other invoices, but not only those" {
  links = [link("a", subject: "7"), link("b", "a", body: "8 7"), link("c", "a", body: "8")]
  expect find_invoices(links) == [seven, seven, :contradiction]
}

test "a message about two invoices isn't placed, and nor is a plain reply to it" {
  links = [
    link("a", subject: "7 8"),
    link("b", "a"),
    link("c", "a", body: "8"),
    link("d", body: "7 8"),
  ]
  expect find_invoices(links) == [:several, :mixed_chain, eight, :several]
}

test "the start of a thread joins the only invoice that it goes on to name" {
  start: List<Link> = [link("a", "missing"), link("b", "a", body: "7"), link("c", "missing")]
  expect find_invoices(start) == [seven, seven, seven]
  expect find_invoices(start + [link("d", "a", body: "8")])
    == [:mixed_chain, seven, :mixed_chain, eight]
}

test "an ID that two messages share connects nothing" {
  expect find_invoices([link("a", subject: "7"), link("a"), link("b", "a")])
    == [seven, :nothing, :nothing]
}

test "a cycle of replies ends" {
  expect find_invoices([link("a", "a b"), link("b", "a", subject: "7"), link("c", "c")])
    == [seven, seven, :nothing]
}

test "a chain can be very long" {
  links = List.filled_by(20_000, at => link("{at}", "{at + 1}")) + [link("20000", subject: "7")]
  expect find_invoices(links).all(finding => finding == seven)
}
