import ./recognition
import ./samples { monday, three_carriers, worded }

const today = monday + 30

fn outcomes(messages: [Message]) -> List<Text> {
  place(messages, three_carriers(), today).map(placement => match placement {
    :placed(case, side) => "{case.invoice.written} of {case.parties.invoicing}, {side.name}"
    :unplaced(reason) => "{reason}"
  })
}

test "both sides' messages meet in one dispute" {
  messages = [
    worded(1, "harbor", "north", "Dispute NW-7"),
    worded(2, "north", "harbor", "Noted", answers: "1@harbor"),
    worded(3, "north", "harbor", "Invoice nw7"),
  ]
  expect outcomes(messages)
    == ["NW-7 of north.x, disputing", "NW-7 of north.x, invoicing", "NW-7 of north.x, invoicing"]
}

test "two carriers may use the same invoice number" {
  messages = [
    worded(1, "harbor", "north", "Dispute INV-7"),
    worded(2, "harbor", "south", "Dispute INV-7"),
  ]
  expect outcomes(messages) == ["INV-7 of north.x, disputing", "INV-7 of south.x, disputing"]
}

test "a reply to colleagues or to a third carrier stays out of the dispute" {
  messages = [
    worded(1, "harbor", "north", "Dispute NW-7"),
    worded(2, "north", "north", "Re: NW-7", answers: "1@harbor"),
    worded(3, "north", "south", "Look", answers: "1@harbor"),
    Message { ..worded(1, "harbor", "north", "Dispute NW-7"), number: 4 },
  ]
  expect outcomes(messages)
    == ["NW-7 of north.x, disputing", "flaw(no_other_carrier)", "no_invoice", "copy_of(1)"]
}

test "every message about an invoice is listed if its sender is unknown" {
  messages = [worded(1, "harbor", "north", "INV-7"), worded(2, "north", "harbor", "INV-7")]
  expect outcomes(messages) == ["doubt(no_evidence)", "doubt(no_evidence)"]
}

test "a bare code names an invoice only if the same two carriers have called it one" {
  var messages = [
    worded(1, "harbor", "north", "Dispute: invoice AB-7"),
    worded(2, "north", "harbor", "AB-7 update"),
    worded(3, "north", "harbor", "AB-8 update"),
    worded(4, "south", "harbor", "AB-7 update"),
  ]
  recognition.add_known_invoices(edit messages, three_carriers(), today)
  expect outcomes(messages)
    == ["AB-7 of north.x, disputing", "AB-7 of north.x, invoicing", "no_invoice", "no_invoice"]
}
