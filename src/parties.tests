import ./invoices { Invoice }
import ./samples { three_carriers }
import ./wording

// Each row has the sender, which is north or harbor, a subject and a body.
fn identify_in(
  number: Str,
  rows: [(Str, Str, Str)],
  carriers: Carriers = three_carriers(),
) -> Parties {
  invoice = Invoice.from_word(number)
  var messages = List<Message>()
  for at, (from, subject, body) in rows {
    messages.push(Message {
      number: at + 1,
      sender: "{from}.x",
      subject,
      is_reply: subject.starts_with("Re:"),
      subject_invoices: [invoice],
      statements: wording.read(body, ["NW-"]).statements,
    })
  }

  letters = messages.map(message => {
    sender = message.sender else panic("it was set above")
    recipient = if sender == "north.x" { "harbor.x" } else { "north.x" }
    Letter { message, route: Route { sender, recipient } }
  })

  identify(invoice.key, letters, carriers)
}

fn north_invoices(evidence: Evidence) -> Parties {
  Parties { invoicing: "north.x", disputing: "harbor.x", evidence }
}

test "a prefix decides, whoever wrote first and whatever they said" {
  expect identify_in("NW-7", [
    ("north", "", "We dispute your figures."),
    ("harbor", "", "It's wrong."),
  ]) == north_invoices(:prefix("NW-"))
  expect identify_in("NW-7", [("harbor", "", "It's wrong.")]) == north_invoices(:prefix("NW-"))
}

test "a prefix decides, however the number is spelled" {
  number = each("", "INV-", "inv/") + each("NW", "nw") + each("-", "", "/", "_") + "7"
  expect identify_in(number, [("north", "Dispute update", "")]) == north_invoices(:prefix("NW-"))
  expect identify_in("NWX-7", [("north", "Update", "")]) fails :no_evidence
}

test "the longer prefix wins, and a shared one shows nothing" {
  sharing = carriers.read("domain,window,invoice_prefix\nharbor.x,1,INV\nnorth.x,1,INV INV-7")
  expect identify_in("INV-7", [("harbor", "", "It's wrong.")], sharing)
    == north_invoices(:prefix("INV-7"))
  expect identify_in("INV-8", [("harbor", "", "")], sharing) fails :no_evidence
}

test "without a prefix, either side's words can show it" {
  expect identify_in("INV-7", [("north", "", ""), ("harbor", "", "We dispute this.")])
    == north_invoices(:message(2))
  expect identify_in("INV-7", [("north", "Re: Dispute", "We billed it correctly.")])
    == north_invoices(:message(1))
  expect identify_in("INV-7", [("harbor", "Billing dispute", "")]) == north_invoices(:message(1))
}

test "the invoicing carrier isn't guessed" {
  expect identify_in("INV-7", [("harbor", each("Query", "Re: Dispute"), "")]) fails :no_evidence
  expect identify_in("INV-7", [("harbor", "", "See our invoice INV-8.")]) fails :no_evidence
  expect identify_in("INV-7", [
    ("harbor", "", "We dispute it."),
    ("north", "", "We dispute it."),
  ]) fails :both_sides
}

// What either carrier may write, and whether that sounds like the invoicing carrier.
table Remark | body: Str                                | invoices: Bool? {
  audit      | "Our invoice audit found a wrong rate."  | true
  numbered   | "Our INV-7 team has looked."             | true
  customers  | "We billed our customers for half."      | true
  referral   | "Please pass this to your dispute team." | true
  enclosure  | "Please find attached invoice copies."   | true
  team       | "Our dispute team will look into it."    | false
  recharge   | "You billed your customers for it."      | false
  objection  | "We dispute your figures."               | false
  elsewhere  | "We billed INV-8."                       | none
  chaser     | "Any news?"                              | none
}

test "whatever is said, the carrier that opened a dispute is never the invoicing one" (
  first: Remark,
  replies: List<(Bool, Remark)>,
) {
  subject = each("Dispute", "Your disputed total", "Disputing your total", "Yours. Dispute")
  var rows: List<(Str, Str, Str)> = [("north", subject, first.body)]
  var points_to_north = first.invoices == true
  for (is_from_north, remark) in replies {
    rows.push((if is_from_north { "north" } else { "harbor" }, "Re: Your dispute", remark.body))
    if remark.invoices == is_from_north { points_to_north = true }
  }

  expect identify_in("NW-7", rows) == north_invoices(:prefix("NW-"))
  if points_to_north {
    expect identify_in("INV-7", rows) fails :both_sides
  } else {
    expect identify_in("INV-7", rows).invoicing == "harbor.x"
  }
}

test "unless its subject says \"your dispute\", outside small print" {
  subject = each("Your dispute", "About YOUR  DISPUTE: March")
  expect identify_in("INV-7", [("north", subject, "We billed it.")]) == north_invoices(:message(1))

  with_footer = "Dispute. Your dispute gives us no liability for viruses"
  expect identify_in("INV-7", [("north", with_footer, "We billed it.")]) fails :both_sides
}

test "\"our invoice\" is enough from a carrier that didn't open a dispute" {
  claim_it = ("north", "Re: Dispute", "Our invoice is right.")
  expect identify_in("INV-7", [claim_it]) == north_invoices(:message(1))
  expect identify_in("INV-7", [("harbor", "Dispute", ""), claim_it]) == north_invoices(:message(2))
  expect identify_in("INV-7", [("north", "March", ""), claim_it]) == north_invoices(:message(2))
}

test "an invoice that nobody answered isn't a dispute" {
  expect identify_in("NW-7", [("north", "March", "")]) fails :undisputed
}

test "nor is one whose answer raises nothing" {
  answer =
    each("Paid today.", "Settled.", "If you billed us by post, it's lost.", "NW-8 remains open.")
  expect identify_in("NW-7", [
    ("north", "March", "We disagree."),
    ("harbor", "Re: March", answer),
  ]) fails :only_answered
}
