import ./calendar { Calendar }
import ./samples { monday, sent_on, three_carriers, worded }

// The cautions for NW-7, which north sends and harbor then disputes. North's window is three
// business days.
fn cautions_after(more: List<Message>) -> List<Caution> {
  opening: List<Message> = [
    worded(1, "north", "harbor", "NW-7"),
    worded(2, "harbor", "north", "NW-7", "The rate is wrong."),
  ]
  outcome = disputes.track(opening + more, three_carriers(), Calendar {}, monday + 30)
  find(outcome, three_carriers(), monday + 30)[0]
}

test "mail from the invoicing carrier that's left out of the history is pointed out" {
  stray = each(
    worded(3, "north", "harbor", "NW-7 and NW-8"),
    worded(3, "north", "harbor", "NW-8", "As for NW-7, we're still looking."),
    worded(3, "north", "harbor", "Dispute NW-8", "As for NW-7, we're still looking."),
    worded(3, "north", "harbor south", "NW-7"),
    worded(3, "north", "", "NW-7"),
    Message { ..worded(3, "north", "harbor", "", answers: "2@harbor"), sent: none },
  )
  expect cautions_after([stray]) == [:may_restart(3)]
}

test "so is mail from the disputing side, or from a domain that isn't listed" {
  expect cautions_after([worded(3, each("harbor", "agent"), "north", "NW-7 and NW-8")])
    == [:may_belong(3)]
}

test "mail that couldn't move the deadline isn't" {
  stray = each(
    worded(0, "north", "harbor", "NW-7 and NW-8"),
    worded(3, "north", "north", "NW-7"),
    worded(3, "south", "harbor", "NW-7 and NW-8"),
    worded(31, "north", "harbor", "NW-7"),
    worded(31, "agent", "harbor", "NW-7"),
    Message { ..worded(3, "north", "harbor", "NW-7"), is_draft: true },
  )
  expect cautions_after([stray]) == []
}

test "so is a plain reply to mail about two invoices, however far down the chain" {
  more: List<Message> = [
    worded(3, "harbor", "north", "Open items", "See NW-7 and NW-8."),
    worded(4, "north", "harbor", "NW-7"),
    worded(5, "harbor", "north", "Re: Open items", answers: "3@harbor"),
    worded(6, "north", "harbor", "Re: Open items", answers: "5@harbor"),
    worded(7, "north", "harbor", "NW-8", answers: "3@harbor"),
  ]
  expect cautions_after(more) == [:may_belong(5), :may_restart(6)]
}

test "and one in a thread that split into two disputes" {
  more: List<Message> = [
    worded(3, "harbor", "north", "NW-7", answers: "start"),
    worded(4, "harbor", "north", "NW-8", answers: "start"),
    worded(5, "north", "harbor", "Re: March", answers: "start"),
  ]
  expect cautions_after(more) == [:may_restart(5)]
}

test "an objection that's left out is pointed out, though the clock has restarted since" {
  settlement = worded(4, "harbor", "north", "NW-7", "Settled.")
  thanks = worded(6, "north", "harbor", "NW-7", "Thanks.")
  objection = worded(5, "harbor", "north", "NW-7 and NW-8", "NW-7 is not settled.")
  expect cautions_after([settlement, objection, thanks]) == [:may_belong(5)]
  expect cautions_after([settlement, Message { ..objection, sent: sent_on(monday + 3) }, thanks])
    == []
}

test "so is a settlement that's left out, until someone objects" {
  settlement =
    worded(3, each("harbor", "north"), "harbor north", "NW-7 and NW-8", "Both are settled.")
  expect cautions_after([settlement, worded(4, "north", "harbor", "NW-7", "Thanks.")])
    == [:may_belong(3)]
  expect cautions_after([settlement, worded(4, "north", "harbor", "NW-7", "We disagree.")]) == []
}

test "earlier mail is pointed out if the invoicing carrier has never written" {
  messages: List<Message> = [
    worded(1, "north", "harbor", "NW-7 and NW-8"),
    worded(9, "harbor", "north", "NW-7", "The rate is wrong."),
  ]
  outcome = disputes.track(messages, three_carriers(), Calendar {}, monday + 9)
  expect find(outcome, three_carriers(), monday + 9) == [[:may_belong(1)]]
}

test "a settlement that only the invoicing carrier has declared is pointed out" {
  declared = worded(4, "north", "harbor", "NW-7", "This is settled.")
  expect cautions_after([declared]) == [:one_sided]
  expect cautions_after([declared, worded(each(3, 5), "harbor", "north", "NW-7", "Settled.")]) == []
}

test "a hint of a settlement is pointed out until someone objects" {
  hint = worded(3, "north", "harbor", "NW-7", "We will send a credit note.")
  expect cautions_after([hint]) == [:may_settle(3)]
  expect cautions_after([hint, worded(4, "harbor", "north", "NW-7", "We disagree.")]) == []
}

test "a settlement of something that may not be an invoice is pointed out" {
  expect cautions_after([worded(3, "north", "harbor", "NW-7", "TT-1 is resolved.")])
    == [:may_settle(3)]
}

test "a dispute that lapsed before it was raised is pointed out" {
  messages: List<Message> = [
    worded(1, "north", "harbor", "NW-7"),
    worded(9, "harbor", "north", "NW-7", "The rate is wrong."),
  ]
  outcome = disputes.track(messages, three_carriers(), Calendar {}, monday + 9)
  expect find(outcome, three_carriers(), monday + 9) == [[:raised_late]]
}

test "a message that both settles and objects is pointed out" {
  mixed = worded(3, "harbor", "north", "NW-7", "We disagree on the rate. Still, this is settled.")
  expect cautions_after([mixed]) == [:may_settle(3)]
}

test "an objection that only asks for a credit note isn't" {
  demand = worded(3, "harbor", "north", "NW-7", "We disagree. Please send a credit note.")
  expect cautions_after([demand]) == []
}
