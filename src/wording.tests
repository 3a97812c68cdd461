// Leaves out complaints, which any mention of a dispute is. complaints.tests tries those.
fn meanings_of(text: Str) -> List<Meaning> {
  read(text, []).statements.map(statement => statement.meaning).filter(each => each != :complains)
}

test "a plain statement settles" {
  text = each(
    "Settled.",
    "Thanks. This dispute is now settled.",
    "We consider the matter\nresolved.",
    "INV-1001 has been settled in full.",
    "We withdraw the dispute.",
  )
  expect meanings_of(text) == [:settles]
}

test "a statement that isn't in a listed form only may settle" {
  text = each(
    "The dispute on invoice 1001 is resolved, no further action is needed.",
    "The dispute over March is settled.",
    "Invoice 1001 for March has been settled.",
    "No problem, this is settled.",
    "This invoice is settled.",
    "We are withdrawing the dispute.",
    "We withdrew it.",
    "That settles it.",
    "Please resolve this.",
    "We accept this in full and final settlement.",
  )
  expect meanings_of(text) == [:may_settle]
}

test "a job title isn't about settling" { expect meanings_of("Ann Lee\nSettlement Analyst") == [] }

test "a hope, a question or a condition doesn't settle" {
  text = each(
    "Is this settled?",
    "We hope this is resolved soon.",
    "The dispute is settled once the credit arrives.",
    "We will consider the matter settled.",
    "The dispute over March has to be resolved.",
    "This needs to be resolved.",
    "We want this resolved.",
    "We need this matter settled by Friday.",
    "Let's get this settled.",
    "Please confirm that the dispute is settled.",
    "The undisputed part of the invoice is settled.",
    "The routing fault is resolved.",
    "We will withdraw the dispute when you pay.",
    "We do not withdraw the dispute.",
    "Please withdraw the dispute.",
  )
  expect meanings_of(text) == [:may_settle]
}

test "a denial objects" {
  text = each(
    "This is not settled.",
    "We don\u{2019}t consider the dispute resolved.",
    "The matter is far from settled.",
    "The claim remains open.",
    "We are reopening this.",
    "We disagree that this is settled.",
  )
  expect meanings_of(text) == [:objects]
}

test "some phrases show which side the sender is on" {
  expect meanings_of("We dispute INV-1001.") == [:objects, :sender_disputes]
  expect meanings_of("You billed 400 minutes too many.") == [:sender_disputes]
  expect meanings_of("Please find attached your invoice.") == [:sender_invoices]
  expect meanings_of("Our INV-1001 is correct.") == [:sender_invoices]
  expect meanings_of(each("Your invoice is here.", "If you dispute a charge, tell us.")) == []
}

// Words that may stand on either side of a phrase.
table Filler | text: Str {
  nothing    | ""
  condition  | "if"
  invoice    | "INV-7"
  denial     | "nothing"
  link       | "and"
  comma      | ","
  stop       | "."
  settlement | "this is settled"
  credit     | "the credit note"
  footer     | "liability for viruses"
}

test "each way of disputing means the same as \"we dispute\"" (
  before: List<Filler>,
  after: List<Filler>,
) {
  (start, end) = (before.map(each => each.text).join(" "), after.map(each => each.text).join(" "))
  expected = read("{start} we dispute {end}", [])
  for phrase in [
    "I dispute",
    "we are disputing",
    "We're disputing",
    "we\u{2019}re disputing",
    "we contest",
    "We hereby dispute",
    "we formally dispute",
    "we must dispute",
    "we wish to dispute",
    "we would like to\ndispute",
  ] {
    expect read("{start} {phrase} {end}", []) == expected
  }
}

test "a statement is only about the invoices that it names" {
  statements = read("INV-7 is settled. We disagree.", []).statements
  expect statements[0].applies_to("7") and not statements[0].applies_to("8")
  expect statements[1].applies_to("8")
}
