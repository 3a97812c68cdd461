// How invoice numbers tell disputes apart, however they are spelled.
import server/scenarios
import ./helpers { dispute_then, expect_report, harbor, labels, letter, north, south, thread }

const objection = "We dispute this."

test "a number isn't cut short at a slash, unless its letters begin again" with scenarios {
  mailbox = letter(1, harbor, "2 Mar", "Dispute: invoice INV/2026/INT/001", objection)
    + letter(2, harbor, "3 Mar", "Dispute: invoice INV/2026/INT/002", objection)
    + letter(
      3,
      harbor,
      "4 Mar",
      "Re: Dispute: invoice INV/2026/INT/002",
      "This is settled.",
      answers: 2,
    )
    + letter(4, harbor, "24 Mar", "Dispute: invoice NW-2026/NWI/001", objection)
    + letter(5, harbor, "25 Mar", "Dispute: invoice NW-2026/NWI/002", objection)
    + letter(6, harbor, "26 Mar", "Dispute: NW-7001/NW-7002", "We dispute both.")
  report = """
    Disputes as of 2026-03-31 (UTC): 2 open, 1 settled, 1 lapsed
    Messages: 5 placed, 1 unplaced

    Invoice INV/2026/INT/001: LAPSED
      Invoiced by    north.example, going by message #1
      Disputed by    harbor.example
      Wrote last     harbor.example (disputing), on 2026-03-02
      Window closes  2026-03-16, 10 business days after the first message, as north.example has never written
      #1  2026-03-02 10:00  disputing  objects  ann@harbor.example  Dispute: invoice INV/2026/INT/001

    Invoice INV/2026/INT/002: SETTLED
      Invoiced by    north.example, going by message #2
      Disputed by    harbor.example
      Wrote last     harbor.example (disputing), on 2026-03-04
      Window closes  2026-03-17, 10 business days after the first message, as north.example has never written
      #2  2026-03-03 10:00  disputing  objects  ann@harbor.example  Dispute: invoice INV/2026/INT/002
      #3  2026-03-04 10:00  disputing  settles  ann@harbor.example  Re: Dispute: invoice INV/2026/INT/002

    Invoice NW-2026/NWI/001: OPEN
      Invoiced by    north.example, going by the prefix NW-
      Disputed by    harbor.example
      Wrote last     harbor.example (disputing), on 2026-03-24
      Window closes  2026-04-07, 10 business days after the first message, as north.example has never written
      #4  2026-03-24 10:00  disputing  objects  ann@harbor.example  Dispute: invoice NW-2026/NWI/001

    Invoice NW-2026/NWI/002: OPEN
      Invoiced by    north.example, going by the prefix NW-
      Disputed by    harbor.example
      Wrote last     harbor.example (disputing), on 2026-03-25
      Window closes  2026-04-08, 10 business days after the first message, as north.example has never written
      #5  2026-03-25 10:00  disputing  objects  ann@harbor.example  Dispute: invoice NW-2026/NWI/002

    Unplaced messages
      #6  2026-03-26 10:00  ann@harbor.example  Dispute: NW-7001/NW-7002
        it names more than one invoice

    """
  expect_report(mailbox, "2026-03-31", report)
}

test "no dispute is named for a year or a month" with scenarios {
  mailbox = letter(1, harbor, "2 Mar", "Dispute: March invoice 2026", "We dispute invoice 55310.")
    + letter(2, harbor, "3 Mar", "Dispute of invoice Feb-2026", "We dispute invoice 55290.")
    + letter(3, harbor, "4 Mar", "Dispute: invoice 2026 0412", objection)
    + letter(4, harbor, "24 Mar", "Dispute: invoice #2031", objection, to: south)
    + letter(5, north, "27 Mar", "Invoice 55310", "We will check.")
  report = """
    Disputes as of 2026-03-31 (UTC): 2 open, 0 settled, 1 lapsed
    Messages: 4 placed, 1 unplaced

    Invoice 55310: OPEN
      Invoiced by    north.example, going by message #1
      Disputed by    harbor.example
      Wrote last     north.example (invoicing), on 2026-03-27
      Window closes  2026-04-10, 10 business days after north.example last wrote, on 2026-03-27
      #1  2026-03-02 10:00  disputing  objects  ann@harbor.example  Dispute: March invoice 2026
      #5  2026-03-27 10:00  invoicing  -        raj@north.example   Invoice 55310

    Invoice 55290: LAPSED
      Invoiced by    north.example, going by message #2
      Disputed by    harbor.example
      Wrote last     harbor.example (disputing), on 2026-03-03
      Window closes  2026-03-17, 10 business days after the first message, as north.example has never written
      #2  2026-03-03 10:00  disputing  objects  ann@harbor.example  Dispute of invoice Feb-2026

    Invoice 2031: OPEN
      Invoiced by    south.example, going by message #4
      Disputed by    harbor.example
      Wrote last     harbor.example (disputing), on 2026-03-24
      Window closes  2026-04-14, 15 business days after the first message, as south.example has never written
      #4  2026-03-24 10:00  disputing  objects  ann@harbor.example  Dispute: invoice #2031

    Unplaced messages
      #3  2026-03-04 10:00  ann@harbor.example  Dispute: invoice 2026 0412
        it names no invoice, and nor does its reply chain

    """
  expect_report(mailbox, "2026-03-31", report)
}

test "NW-2041's isn't another invoice" {
  answer = thread("NW-2041's rates", [(north, "30 Mar", "We are checking.")], first_id: 2)
  expect labels(dispute_then([]) + answer) == ["NW-2041 open"]
  expect labels(dispute_then([
    (harbor, "4 Mar", "Settled."),
    (harbor, "5 Mar", "NW-2041\u{2019}s balance is not settled."),
  ])) == ["NW-2041 lapsed"]
}

test "an answer that has the invoice's number in an unknown spelling gets a Check line" {
  subject =
    each("NW-2041/March", "NW-2041\u{2013}update", "Query-NW-2041", "NW 2041", "NW-2041/2042")
  answer = thread(subject, [(north, "30 Mar", "We are checking.")], first_id: 2)
  expect labels(dispute_then([]) + answer) == ["NW-2041 lapsed, may_restart(2)"]
}

test "so does one whose subject has a number that's all digits, by itself" {
  mailbox = thread("Dispute: invoice 55310", [(harbor, "2 Mar", "")])
    + thread("Your query on 55310", [(north, "30 Mar", "We are checking.")], first_id: 2)
  expect labels(mailbox) == ["55310 lapsed, may_restart(2)"]
}

table Affix | before: Str | after: Str {
  nothing   | ""          | ""
  space     | "March "    | " update"
  dash      | "Query-"    | "-update"
  slash     | "Re/"       | "/March"
  file      | "notes_"    | "_v2.pdf"
  other     | "HB-0877/"  | "/HB-0877"
  digits    | "12."       | ",2042"
  marks     | "(#"        | "'s)"
}

test "whatever is around its number, an answer in time is counted or pointed out" (
  left: Affix,
  right: Affix,
) {
  number = each("NW-2041", "55310", "AB/2026/7")
  spelled = number.replace("-", each("-", " ", "", "_"))
  mailbox = thread("Dispute: invoice {number}", [(harbor, "2 Mar", "We dispute it.")])
    + thread("{left.before}{spelled}{right.after}", [(north, "30 Mar", "")], first_id: 2)
  expect ["{number} open", "{number} lapsed, may_restart(2)"].has(labels(mailbox)[0])
}

// Harbor disputes two invoices that have no listed prefix, settles AB-7 and writes there again.
fn labels_after_two_codes(body: Str) -> List<Text> {
  labels(
    thread("Dispute: invoice AB-7", [
      (harbor, "2 Mar", ""),
      (harbor, "4 Mar", "Settled."),
      (harbor, "5 Mar", body),
    ]) + thread("Dispute: invoice AB-8", [(harbor, "2 Mar", "")], first_id: 4)
  )
}

test "an objection to one invoice isn't taken for another's, though its number is bare" {
  expect labels_after_two_codes("AB-8 is not settled.")
    == ["AB-7 settled, may_reopen(3)", "AB-8 lapsed, may_belong(3)"]
  expect labels_after_two_codes("AB-7 is not settled, and nor is invoice AB-8.")[0] == "AB-7 lapsed"
}

table Remark    | text: Str {
  settles       | "This is settled."
  settles_one   | "ONE is settled."
  denies_one    | "ONE is not settled."
  denies_both   | "ONE is not settled, and nor is invoice TWO."
  disputes_one  | "We dispute ONE."
  hopes         | "We hope to resolve ONE."
  settles_after | "We have paid ONE. This is settled."
}

data Note { remark: Remark, is_from_north: Bool, is_swapped: Bool }
type Notes = List<Note> where it.size <= 6

test "a known number means the same with or without the word invoice" (notes: Notes) {
  [bare, labeled] = ["", "invoice "].map(label => {
    replies = notes.map(note => {
      (one, two) = if note.is_swapped { ("AB-8", "AB-7") } else { ("AB-7", "AB-8") }
      note.remark.text.replace("ONE", "{label}{one}").replace("TWO", two)
    })

    var rows: List<(Str, Str, Str)> = [(harbor, "2 Mar", "")]
    for at, note in notes {
      rows.push((if note.is_from_north { north } else { harbor }, "4 Mar", replies[at]))
    }

    labels(
      thread("Dispute: invoice AB-7", rows)
        + thread("Dispute: invoice AB-8", [(harbor, "2 Mar", "")], first_id: 9)
    )
  }) else panic("there are two labels")

  expect bare == labeled
}
