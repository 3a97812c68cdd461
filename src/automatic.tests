// Replies that no person wrote. They restart the clock, so the analyst has to be told.
import server/scenarios
import ./helpers { dispute_then, expect_report, harbor, labels, letter, north, south }

const auto_replied = "Auto-Submitted: auto-replied"

test "an automatic reply is pointed out while the clock runs from it" with scenarios {
  away = letter(1, harbor, "2 Mar", "Dispute NW-2041", "We dispute this.")
    + letter(2, north, "3 Mar", "Re: Dispute NW-2041", "We will check.", answers: 1)
    + letter(3, harbor, "27 Mar", "Re: Dispute NW-2041", "Any news?", answers: 2)
    + letter(
      4,
      north,
      "27 Mar",
      "Re: Dispute NW-2041",
      "I am away until May.",
      answers: 3,
      headers: auto_replied,
    )
  unread = letter(5, harbor, "2 Mar", "Dispute: invoice 7788", "We dispute this.", to: south)
    + letter(6, harbor, "26 Mar", "Re: Dispute: invoice 7788", "Any news?", answers: 5, to: south)
    + letter(
      7,
      south,
      "26 Mar",
      "Not read: Dispute: invoice 7788",
      "Your message was deleted.",
      answers: 6,
    )
  answered = letter(8, harbor, "23 Mar", "Dispute NW-2077", "We dispute this.")
    + letter(
      9,
      north,
      "23 Mar",
      "Automatic reply: Dispute NW-2077",
      "I am away.",
      answers: 8,
      headers: auto_replied,
    )
    + letter(10, north, "25 Mar", "Re: Dispute NW-2077", "We will check.", answers: 8)
  report = """
    Disputes as of 2026-03-31 (UTC): 3 open, 0 settled, 0 lapsed
    Messages: 10 placed, 0 unplaced

    Invoice NW-2041: OPEN, to be checked
      Invoiced by    north.example, going by the prefix NW-
      Disputed by    harbor.example
      Wrote last     north.example (invoicing), on 2026-03-27
      Window closes  2026-04-10, 10 business days after north.example last wrote, on 2026-03-27
      Check          #4 is an automatic reply, but the clock runs from it
      #1  2026-03-02 10:00  disputing  objects  ann@harbor.example  Dispute NW-2041
      #2  2026-03-03 10:00  invoicing  -        raj@north.example   Re: Dispute NW-2041
      #3  2026-03-27 10:00  disputing  -        ann@harbor.example  Re: Dispute NW-2041
      #4  2026-03-27 10:00  invoicing  -        raj@north.example   Re: Dispute NW-2041

    Invoice 7788: OPEN, to be checked
      Invoiced by    south.example, going by message #5
      Disputed by    harbor.example
      Wrote last     south.example (invoicing), on 2026-03-26
      Window closes  2026-04-16, 15 business days after south.example last wrote, on 2026-03-26
      Check          #7 is an automatic reply, but the clock runs from it
      #5  2026-03-02 10:00  disputing  objects  ann@harbor.example  Dispute: invoice 7788
      #6  2026-03-26 10:00  disputing  -        ann@harbor.example  Re: Dispute: invoice 7788
      #7  2026-03-26 10:00  invoicing  -        mei@south.example   Not read: Dispute: invoice 7788

    Invoice NW-2077: OPEN
      Invoiced by    north.example, going by the prefix NW-
      Disputed by    harbor.example
      Wrote last     north.example (invoicing), on 2026-03-25
      Window closes  2026-04-08, 10 business days after north.example last wrote, on 2026-03-25
      #8   2026-03-23 10:00  disputing  objects  ann@harbor.example  Dispute NW-2077
      #9   2026-03-23 10:00  invoicing  -        raj@north.example   Automatic reply: Dispute NW-2077
      #10  2026-03-25 10:00  invoicing  -        raj@north.example   Re: Dispute NW-2077

    """
  expect_report(away + unread + answered, "2026-03-31", report)
}

fn labels_after(answer: Str) -> List<Text> { labels(dispute_then([]) + answer) }

fn answer_under(subject: Str, header: Str = "") -> Text {
  letter(2, north, "30 Mar", subject, answers: 1, headers: header)
}

test "it's known by its header or by how its subject begins, in any case" {
  for mark in ["Automatic reply:", "Out of office", "Undeliverable:", "Read:", "Not read:"] {
    for spelling in [mark, mark.upper_ascii(), mark.lower_ascii()] {
      expect labels_after(answer_under("{spelling} NW-2041")) == ["NW-2041 open, automatic(2)"]
      expect labels_after(answer_under("Re: {spelling} NW-2041")) == ["NW-2041 open"]
    }
  }

  value = each("auto-replied", " AUTO-Replied ", "auto-replied; by=raj", "auto-replied (vacation)")
  expect labels_after(answer_under("Away", "auto-submitted: {value}"))
    == ["NW-2041 open, automatic(2)"]
}

test "other mail gets no warning" {
  answer = each(
    answer_under("Read this"),
    answer_under("Abwesend: NW-2041"),
    answer_under("NW-2041", "Auto-Submitted: no"),
    answer_under("NW-2041", "Auto-Submitted: auto-generated"),
  )
  expect labels_after(answer) == ["NW-2041 open"]
}

test "a copy is still a copy if only one has the header" {
  expect labels_after(answer_under("Away", auto_replied) + answer_under("Away"))
    == ["NW-2041 open, automatic(2)"]
}
