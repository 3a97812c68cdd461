import ./recognition
import ./samples { message, monday, three_carriers }
import ./wording

fn letter(number: Int, from: Str, to: Str, subject: Str, answers: Str = "") -> Message {
  Message {
    ..message(from, to, number),
    ancestors: answers.words().map(id => copy id),
    subject,
    subject_invoices: wording.read(subject, ["NW-"]).invoices,
    subject_codes: wording.read(subject, ["NW-"]).codes,
  }
}

fn outcomes(messages: [Message]) -> List<Text> {
  place(messages, three_carriers(), monday).map(placement => match placement {
    :placed(case, side) => "{case.invoice.written} of {case.parties.invoicing}, {side.name}"
    :unplaced(reason) => "{reason}"
  })
}

test "both sides' messages meet in one dispute" {
  messages = [
    letter(1, "harbor", "north", "Dispute NW-7"),
    letter(2, "north", "harbor", "Noted", answers: "1@harbor"),
    letter(3, "north", "harbor", "Invoice nw7"),
  ]
  expect outcomes(messages)
    == ["NW-7 of north.x, disputing", "NW-7 of north.x, invoicing", "NW-7 of north.x, invoicing"]
}

test "two carriers may use the same invoice number" {
  messages = [
    letter(1, "harbor", "north", "Dispute INV-7"),
    letter(2, "harbor", "south", "Dispute INV-7"),
  ]
  expect outcomes(messages) == ["INV-7 of north.x, disputing", "INV-7 of south.x, disputing"]
}

test "a reply to colleagues or to a third carrier stays out of the dispute" {
  messages = [
    letter(1, "harbor", "north", "Dispute NW-7"),
    letter(2, "north", "north", "Re: NW-7", answers: "1@harbor"),
    letter(3, "north", "south", "Look", answers: "1@harbor"),
    Message { ..letter(1, "harbor", "north", "Dispute NW-7"), number: 4 },
  ]
  expect outcomes(messages)
    == ["NW-7 of north.x, disputing", "flaw(no_other_carrier)", "no_invoice", "copy_of(1)"]
}

test "every message about an invoice is listed if its sender is unknown" {
  messages = [letter(1, "harbor", "north", "INV-7"), letter(2, "north", "harbor", "INV-7")]
  expect outcomes(messages) == ["doubt(no_evidence)", "doubt(no_evidence)"]
}

test "a bare code names an invoice only if the same two carriers have called it one" {
  var messages = [
    letter(1, "harbor", "north", "Dispute: invoice AB-7"),
    letter(2, "north", "harbor", "AB-7 update"),
    letter(3, "north", "harbor", "AB-8 update"),
    letter(4, "south", "harbor", "AB-7 update"),
  ]
  recognition.add_known_invoices(edit messages, three_carriers(), monday)
  expect outcomes(messages)
    == ["AB-7 of north.x, disputing", "AB-7 of north.x, invoicing", "no_invoice", "no_invoice"]
}
