import ./invoices { Invoice }
import ./samples { message, monday, sent_on, three_carriers }
import ./wording

// Each row has the sender, the recipient, the days since Monday, an invoice number and a body.
fn track_rows(days_later: Int, rows: [(Str, Str, Int, Str, Str)]) -> Outcome {
  var messages = List<Message>()
  for at, (from, to, days, invoice, body) in rows {
    messages.push(Message {
      ..message(from, to, at + 1),
      sent: sent_on(monday + days),
      subject: "Dispute",
      subject_invoices: [Invoice.from_word(invoice)],
      statements: wording.read(body, ["NW-"]).statements,
    })
  }

  track(messages, three_carriers(), Calendar {}, monday + days_later)
}

test "a history is in the order that it was sent" {
  outcome = track_rows(3, [
    ("harbor", "north", 2, "NW-7", ""),
    ("south", "harbor", 1, "HB-1", ""),
    ("north", "harbor", 9, "NW-7", ""),
    ("north", "harbor", 1, "NW-7", ""),
    ("harbor", "north", 0, "NW-7", ""),
  ])
  expect outcome.disputes.map(each => each.history.map(entry => entry.message.number))
    == [[5, 4, 1], [2]]
  expect outcome.disputes.map(each => each.standing.deadline) == [monday + 4, monday + 8]
  expect outcome.unplaced.map(each => each.reason) == [:flaw(:after_report_date)]
}

fn label_after(body: Str) -> standing.Label {
  track_rows(0, [("harbor", "north", 0, "NW-7", body)]).disputes[0].standing.label
}

test "only a clear statement about this invoice settles it" {
  expect label_after("NW-7 is settled. NW-8 is not settled.") == :settled
  expect label_after("NW-8 is settled.") == :open
  expect label_after("The claim is settled. The invoice is not settled.") == :open
}

test "a bare number settles only the invoice that has it" {
  expect label_after("NW7 is settled.") == :settled
  expect label_after(each("TT-7 is resolved.", "7 is settled.")) == :open
}

test "an objection that's sent in the same second as the settlement it answers still counts" {
  settlement = Message {
    ..message("north", "harbor", 2),
    ancestors: ["missing"],
    subject: "Dispute",
    subject_invoices: [Invoice.from_word("NW-7")],
    statements: wording.read("This is settled.", []).statements,
  }

  objection = Message {
    ..message("harbor", "north", 1),
    ancestors: ["2@north"],
    statements: wording.read("This is not settled.", []).statements,
  }

  dispute = track([objection, settlement], three_carriers(), Calendar {}, monday).disputes[0]
  expect dispute.history.map(entry => entry.message.number) == [2, 1]
  expect dispute.standing.label == :open
}
