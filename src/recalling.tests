// What the sender writes below a line that ends in "wrote:".
import server/scenarios
import ./helpers { dispute_then, expect_report, harbor, html, labels, north, thread }

test "an objection isn't lost below \"you wrote:\", or below a quoted \"wrote:\"" with scenarios {
  recalled = "Last week you wrote:\n\n\"A credit note will follow.\"\n\n"
    + "None has come. This is not settled. We dispute NW-2041."
  quoted = "On 19 Mar 2026 at 10:00, Raj wrote:\n> No credit is due.\n>\n"
    + "> On 10 Mar 2026 at 10:00, Ann wrote:\n\nThis is not settled."
  pasted = "Last week you wrote:\n\nWe checked. This is settled.\n\nWhere is the credit?"
  first = thread("Dispute NW-2041", [
    (harbor, "2 Mar", "We dispute this."),
    (north, "3 Mar", "We will check."),
    (harbor, "4 Mar", "This is settled."),
    (harbor, "20 Mar", recalled),
  ])
  second = thread(
    "Dispute NW-2050",
    [
      (harbor, "9 Mar", "We dispute this."),
      (harbor, "10 Mar", "This is settled."),
      (harbor, "20 Mar", quoted),
    ],
    first_id: 5,
  )
  third = thread(
    "Dispute NW-2077",
    [(harbor, "11 Mar", "We dispute this."), (harbor, "20 Mar", pasted)],
    first_id: 8,
  )
  report = """
    Disputes as of 2026-03-31 (UTC): 0 open, 0 settled, 3 lapsed
    Messages: 9 placed, 0 unplaced

    Invoice NW-2041: LAPSED
      Invoiced by    north.example, going by the prefix NW-
      Disputed by    harbor.example
      Wrote last     harbor.example (disputing), on 2026-03-20
      Window closes  2026-03-17, 10 business days after north.example last wrote, on 2026-03-03
      #1  2026-03-02 10:00  disputing  objects  ann@harbor.example  Dispute NW-2041
      #2  2026-03-03 10:00  invoicing  -        raj@north.example   Re: Dispute NW-2041
      #3  2026-03-04 10:00  disputing  settles  ann@harbor.example  Re: Dispute NW-2041
      #4  2026-03-20 10:00  disputing  objects  ann@harbor.example  Re: Dispute NW-2041

    Invoice NW-2050: LAPSED
      Invoiced by    north.example, going by the prefix NW-
      Disputed by    harbor.example
      Wrote last     harbor.example (disputing), on 2026-03-20
      Window closes  2026-03-23, 10 business days after the first message, as north.example has never written
      #5  2026-03-09 10:00  disputing  objects  ann@harbor.example  Dispute NW-2050
      #6  2026-03-10 10:00  disputing  settles  ann@harbor.example  Re: Dispute NW-2050
      #7  2026-03-20 10:00  disputing  objects  ann@harbor.example  Re: Dispute NW-2050

    Invoice NW-2077: LAPSED, to be checked
      Invoiced by    north.example, going by the prefix NW-
      Disputed by    harbor.example
      Wrote last     harbor.example (disputing), on 2026-03-20
      Window closes  2026-03-25, 10 business days after the first message, as north.example has never written
      Check          #9 may settle this, but doesn't say so plainly
      #8  2026-03-11 10:00  disputing  objects  ann@harbor.example  Dispute NW-2077
      #9  2026-03-20 10:00  disputing  -        ann@harbor.example  Re: Dispute NW-2077

    """
  expect_report(first + second + third, "2026-03-31", report)
}

// What may stand in a sender's own text. After one that `recalls`, the words may be the other
// side's.
table Piece     | text: Str                                      | recalls: Bool {
  remark        | "The credit is late."                          | false
  quote         | "> We will check."                             | false
  quoted_name   | "> Ann wrote:"                                 | false
  quoted_time   | ">> On 4 Mar 2026 at 10:00, Ann <a@x> wrote:"  | false
  quoted_you    | " > Last week you wrote:"                      | false
  introduced    | "On 4 Mar 2026 at 10:00, you wrote:\n> Sorry." | false
  last_week     | "Last week you wrote:"                         | true
  capital       | "You wrote: "                                  | true
  dated         | "On 4 March you wrote:"                        | true
  numbered      | "On NW-2041: this is what you wrote:"          | true
  priced        | "Of 400 minutes @ 0.02, you wrote:"            | true
  after_address | "On Monday I asked raj@north.example,\nand you wrote:" | true
  marked        | "You wrote:\n> We will check."                 | true
}

// Harbor's mail is the last of `bodies`, in plain text or in HTML.
fn labels_after(bodies: [Text], is_html: Bool) -> List<Text> {
  if not is_html {
    return labels(dispute_then(bodies.map(body => (harbor, "4 Mar", body[..]))))
  }

  pages = bodies.map(body => body.replace("<", "&lt;").replace(">", "&gt;").replace("\n", "<br>"))
  labels(dispute_then(pages.map(page => (harbor, "4 Mar", page[..])), reply_headers: html))
}

test "whatever is above it, an objection is read, and a form only settles as the sender's" (
  pieces: List<Piece>,
  is_html: Bool,
) {
  gap = each("\n", "\r\n\r\n")
  above = pieces.map(piece => piece.text + gap).join("") + "\nHello.\n"
  form = "This is settled."
  expect labels_after([form, above + "This is not settled."], is_html) == ["NW-2041 lapsed"]
  expect labels_after(["{form}\n\n{above}"], is_html) == ["NW-2041 settled"]
  if pieces.any(piece => piece.recalls) {
    expect labels_after([above + form], is_html) == ["NW-2041 lapsed, may_settle(2)"]
    expect labels_after([form, above + form], is_html) == ["NW-2041 settled, may_reopen(3)"]
  } else {
    expect labels_after([above + form], is_html) == ["NW-2041 settled"]
  }
}

test "a name, an address or a time of day still introduces earlier mail" {
  line = each(
    "Last week Raj wrote:",
    "Last week Bayou wrote:",
    "At 9:30 you wrote:",
    "On NW-2041: at 10:00 you wrote:",
    "From raj@north.example you wrote:",
  )
  expect labels_after(["Settled.", "{line}\n\nThis is not settled."], false) == ["NW-2041 settled"]
}

test "a form settles on the line of \"you wrote:\", but not on the next" {
  expect labels_after(["This is settled. You wrote:\nHello."], false) == ["NW-2041 settled"]
  expect labels_after(["You wrote:\nHello. This is settled."], false)
    == ["NW-2041 lapsed, may_settle(2)"]
}
