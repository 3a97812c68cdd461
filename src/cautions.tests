import ./calendar { Calendar }
import ./samples { message, monday, sent_on, three_carriers }
import ./wording

// Message number n is sent n days after Monday. North's window is three business days.
fn letter(number: Int, from: Str, to: Str, subject: Str, body: Str = "") -> Message {
  in_body = wording.read(body, ["NW-"])
  Message {
    ..message(from, to, number),
    sent: sent_on(monday + number),
    subject_invoices: wording.read(subject, ["NW-"]).invoices,
    body_invoices: in_body.invoices,
    statements: in_body.statements,
  }
}

// The cautions for NW-7, which north sends and harbor then disputes.
fn cautions_after(more: List<Message>) -> List<Caution> {
  opening: List<Message> = [
    letter(1, "north", "harbor", "NW-7"),
    letter(2, "harbor", "north", "NW-7", "The rate is wrong."),
  ]
  outcome = disputes.track(opening + more, three_carriers(), Calendar {}, monday + 30)
  find(outcome, three_carriers(), monday + 30)[0]
}

test "mail from the invoicing carrier that's left out of the history is pointed out" {
  stray = each(
    letter(3, "north", "harbor", "NW-7 and NW-8"),
    letter(3, "north", "harbor", "Dispute NW-8", "As for NW-7, we're still looking."),
    letter(3, "north", "harbor south", "NW-7"),
    letter(3, "north", "", "NW-7"),
    Message { ..letter(3, "north", "harbor", ""), ancestors: ["2@harbor"], sent: none },
  )
  expect cautions_after([stray]) == [:may_restart(3)]
}

test "so is mail from the disputing side, or from a domain that isn't listed" {
  expect cautions_after([letter(3, each("harbor", "agent"), "north", "NW-7 and NW-8")])
    == [:may_belong(3)]
}

test "mail that couldn't move the deadline isn't" {
  stray = each(
    letter(0, "north", "harbor", "NW-7 and NW-8"),
    letter(3, "north", "north", "NW-7"),
    letter(3, "south", "harbor", "NW-7 and NW-8"),
    letter(31, "north", "harbor", "NW-7"),
    letter(31, "agent", "harbor", "NW-7"),
    Message { ..letter(3, "north", "harbor", "NW-7"), is_draft: true },
  )
  expect cautions_after([stray]) == []
}

test "so is a plain reply to mail about two invoices, however far down the chain" {
  more: List<Message> = [
    letter(3, "harbor", "north", "Open items", "See NW-7 and NW-8."),
    letter(4, "north", "harbor", "NW-7"),
    Message { ..letter(5, "harbor", "north", "Re: Open items"), ancestors: ["3@harbor"] },
    Message { ..letter(6, "north", "harbor", "Re: Open items"), ancestors: ["5@harbor"] },
    Message { ..letter(7, "north", "harbor", "NW-8"), ancestors: ["3@harbor"] },
  ]
  expect cautions_after(more) == [:may_belong(5), :may_restart(6)]
}

test "and one in a thread that split into two disputes" {
  more: List<Message> = [
    Message { ..letter(3, "harbor", "north", "NW-7"), ancestors: ["start"] },
    Message { ..letter(4, "harbor", "north", "NW-8"), ancestors: ["start"] },
    Message { ..letter(5, "north", "harbor", "Re: March"), ancestors: ["start"] },
  ]
  expect cautions_after(more) == [:may_restart(5)]
}

test "an objection that's left out is pointed out, though the clock has restarted since" {
  settlement = letter(4, "harbor", "north", "NW-7", "Settled.")
  thanks = letter(6, "north", "harbor", "NW-7", "Thanks.")
  objection = letter(5, "harbor", "north", "NW-7 and NW-8", "NW-7 is not settled.")
  expect cautions_after([settlement, objection, thanks]) == [:may_belong(5)]
  expect cautions_after([settlement, Message { ..objection, sent: sent_on(monday + 3) }, thanks])
    == []
}

test "so is a settlement that's left out, until someone objects" {
  settlement =
    letter(3, each("harbor", "north"), "harbor north", "NW-7 and NW-8", "Both are settled.")
  expect cautions_after([settlement, letter(4, "north", "harbor", "NW-7", "Thanks.")])
    == [:may_belong(3)]
  expect cautions_after([settlement, letter(4, "north", "harbor", "NW-7", "We disagree.")]) == []
}

test "earlier mail is pointed out if the invoicing carrier has never written" {
  messages: List<Message> = [
    letter(1, "north", "harbor", "NW-7 and NW-8"),
    letter(9, "harbor", "north", "NW-7", "The rate is wrong."),
  ]
  outcome = disputes.track(messages, three_carriers(), Calendar {}, monday + 9)
  expect find(outcome, three_carriers(), monday + 9) == [[:may_belong(1)]]
}

test "a settlement that only the invoicing carrier has declared is pointed out" {
  declared = letter(4, "north", "harbor", "NW-7", "This is settled.")
  expect cautions_after([declared]) == [:one_sided]
  expect cautions_after([declared, letter(each(3, 5), "harbor", "north", "NW-7", "Settled.")]) == []
}

test "a hint of a settlement is pointed out until someone objects" {
  hint = letter(3, "north", "harbor", "NW-7", "We will send a credit note.")
  expect cautions_after([hint]) == [:may_settle(3)]
  expect cautions_after([hint, letter(4, "harbor", "north", "NW-7", "We disagree.")]) == []
}

test "a settlement of something that may not be an invoice is pointed out" {
  expect cautions_after([letter(3, "north", "harbor", "NW-7", "TT-1 is resolved.")])
    == [:may_settle(3)]
}

test "a dispute that lapsed before it was raised is pointed out" {
  messages: List<Message> = [
    letter(1, "north", "harbor", "NW-7"),
    letter(9, "harbor", "north", "NW-7", "The rate is wrong."),
  ]
  outcome = disputes.track(messages, three_carriers(), Calendar {}, monday + 9)
  expect find(outcome, three_carriers(), monday + 9) == [[:raised_late]]
}

test "a message that both settles and objects is pointed out" {
  mixed = letter(3, "harbor", "north", "NW-7", "We disagree on the rate. Still, this is settled.")
  expect cautions_after([mixed]) == [:may_settle(3)]
}

test "an objection that only asks for a credit note isn't" {
  demand = letter(3, "harbor", "north", "NW-7", "We disagree. Please send a credit note.")
  expect cautions_after([demand]) == []
}
