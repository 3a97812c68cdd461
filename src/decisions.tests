const header = "message,decision,invoice,note\n"

test "spaces, angle brackets and a decision's case don't matter" {
  row = each(
    `<3@x>,settles,NW-7,"paid, in full"`,
    `3@x,SETTLES,nw-7,"paid, in full"`,
    ` < 3@x > , Settles , NW-7 , "paid, in full" `,
    "\u{a0}3@x,settles\t,NW-7\u{a0},\" paid,\r\nin full\"\r\n",
  )
  invoice = Invoice { key: "NW7", written: "NW-7" }
  expect read(header + row)
    == [Decision { line: 2, id: "3@x", ruling: :settles, invoice, note: "paid, in full" }]
}

test "the note column is optional, and a file may have only its first line" {
  expect read("\u{feff}Invoice, Message ,decision\r\n\r\n,A@x,ignore\r\n,a@x,neither\r\n") == [
    Decision { line: 3, id: "A@x", ruling: :ignore },
    Decision { line: 4, id: "a@x", ruling: :neither },
  ]
  expect read(each(header, "message,decision,invoice")) == []
}

test "an invoice is the same one as in a subject" {
  (number, key) = each(
    ("nw2041", "NW2041"),
    ("NW.2041", "NW2041"),
    ("NW\u{2013}2041", "NW2041"),
    ("INV-1001", "1001"),
    ("#55310", "55310"),
    ("7", "7"),
  )
  expect read("{header}1@x,belongs,{number},")[0].invoice?.key == key
}

fn complaint(text: Str) -> Text {
  _ = read(text) catch e { return e.message }
  "none"
}

test "a file with other columns is refused" {
  first_line =
    each("", "message,decision", "message,decision,note", "message,decision,invoice,notes")
  expect complaint(first_line)
    == "the first line must be message,decision,invoice or message,decision,invoice,note"
}

test "a mistake in a row is refused, with its line" {
  (row, message) = each(
    (" ,ignore,,", "the message's ID is missing"),
    ("< >,ignore,,", "the message's ID is missing"),
    ("1@x,settles,,", "<1@x> already has a decision, on line 2"),
    ("2@x,settled,,", "the decision must be belongs, settles, objects, neither or ignore"),
    ("2@x,,,", "the decision must be belongs, settles, objects, neither or ignore"),
    ("2@x,belongs, ,", "belongs needs an invoice"),
    ("2@x,ignore,NW-7,", "ignore takes no invoice"),
    ("2@x,belongs,NW 7,", "the invoice must have a digit, and no spaces"),
    ("2@x,objects,NW\u{a0}7,", "the invoice must have a digit, and no spaces"),
    ("2@x,neither,March,", "the invoice must have a digit, and no spaces"),
  )
  expect complaint("{header}<1@x>,settles,,\"two\nlines\"\n{row}\n") == "line 4: {message}"
}

test "a row that isn't CSV with a cell for each column is refused" {
  row = each("1@x,settles", "1@x,settles,,paid, in full", "1@x,settles,,\"paid")
  expect complaint(header + row).contains("line 2")
}

test "any cells are read or refused" (id: Text, ruling: Ruling, number: Text, note: Text) {
  var writer = csv.Writer.for_programs(',')
  writer.write_row([id, ruling.name, number, note])
  message = complaint(header + writer.take_text())
  expect message == "none" or message.starts_with("line 2: ")
}
