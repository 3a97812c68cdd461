// Legal footers, which say nothing about a dispute.
import server/scenarios
import ./helpers {
  dispute_then, expect_report, harbor, labels, letter, north, report_on, south, thread,
}

const footer = "Harbor does not accept liability for viruses."

fn invoice_answered(body: Str) -> Text {
  thread("Invoice NW-2041", [
    (north, "2 Mar", "Please find attached our invoice."),
    (harbor, "3 Mar", body),
  ])
}

test "a footer doesn't make a paid invoice a dispute" with scenarios {
  mailbox = invoice_answered("Paid today.\n\nAnn\n\n{footer}")
  report = """
    Disputes as of 2026-04-10 (UTC): 0 open, 0 settled, 0 lapsed
    Messages: 0 placed, 2 unplaced

    Unplaced messages
      #1  2026-03-02 10:00  raj@north.example  Invoice NW-2041
        its invoice was answered, but nothing says that it's disputed
      #2  2026-03-03 10:00  ann@harbor.example  Re: Invoice NW-2041
        its invoice was answered, but nothing says that it's disputed

    """
  expect_report(mailbox, "2026-04-10", report)
}

test "a footer doesn't reopen a settled dispute" with scenarios {
  norths_footer = "North cannot accept responsibility for the contents of this e-mail."
  mailbox = dispute_then([
    (harbor, "3 Mar", "This dispute is settled.\n\nAnn\n\n{footer}"),
    (north, "4 Mar", "Thanks.\n\nRaj\n\n{norths_footer}"),
  ])
  report = """
    Disputes as of 2026-04-10 (UTC): 0 open, 1 settled, 0 lapsed
    Messages: 3 placed, 0 unplaced

    Invoice NW-2041: SETTLED
      Invoiced by    north.example, going by the prefix NW-
      Disputed by    harbor.example
      Wrote last     north.example (invoicing), on 2026-03-04
      Window closes  2026-03-18, 10 business days after north.example last wrote, on 2026-03-04
      #1  2026-03-02 10:00  disputing  objects  ann@harbor.example  Dispute: invoice NW-2041
      #2  2026-03-03 10:00  disputing  settles  ann@harbor.example  Re: Dispute: invoice NW-2041
      #3  2026-03-04 10:00  invoicing  -        raj@north.example   Re: Dispute: invoice NW-2041

    """
  expect_report(mailbox, "2026-04-10", report)
}

test "an objection beside a footer still counts" with scenarios {
  mailbox = invoice_answered("We do not accept liability for these calls. {footer}")
  report = """
    Disputes as of 2026-03-16 (UTC): 1 open, 0 settled, 0 lapsed
    Messages: 2 placed, 0 unplaced

    Invoice NW-2041: OPEN
      Invoiced by    north.example, going by the prefix NW-
      Disputed by    harbor.example
      Wrote last     harbor.example (disputing), on 2026-03-03
      Window closes  2026-03-16, 10 business days after north.example last wrote, on 2026-03-02
      #1  2026-03-02 10:00  invoicing  -        raj@north.example   Invoice NW-2041
      #2  2026-03-03 10:00  disputing  objects  ann@harbor.example  Re: Invoice NW-2041

    """
  expect_report(mailbox, "2026-03-16", report)
}

table Duty       | text: Str {
  liability      | "liability"
  responsibility | "RESPONSIBILITY"
}

table Hazard    | text: Str {
  virus         | "any virus"
  viruses       | "viruses"
  malware       | "viruses/malware"
  email         | "this email"
  e_mail        | "this\nE\u{2011}mail"
  contents      | "this email's contents"
  message       | "this message"
  communication | "this communication"
}

// Each of these would mean something, if it weren't in small print.
table Clause  | text: Str {
  objects     | "We do not accept"
  complains   | "If it is wrongly addressed, we deny"
  invoices    | "Our invoice desk denies"
  disputes    | "Whatever you billed, we deny"
  logs        | "Your dispute gives us no"
  may_settle  | "English courts resolve any"
  hints       | "When closed, we deny"
  has_figures | "Harbor (ISO27001, company 0123) does not accept"
}

data Footer { clause: Clause, duty: Duty, hazard: Hazard, has_stop: Bool, is_above: Bool }

fn Footer.added_to(self, body: Str) -> Text {
  sentence = "{@clause.text} {@duty.text} for {@hazard.text}{if @has_stop { "." } else { "" }}"
  if @is_above { "{sentence}\n\n{body}" } else { "{body}\n\n{sentence}" }
}

table Body   | text: Str {
  paid       | "Paid today."
  settles    | "This is settled."
  bare_note  | "Settled\n\nAnn"
  heading    | "Settled\n\nTotal 400"
  objects    | "We do not accept liability for these calls."
  complains  | "The rate is wrong."
  may_settle | "Please resolve this."
  invoices   | "We billed it correctly."
}

type Day = Int where 2 <= it <= 31

// A message that's `is_astray` is only addressed to an outsider.
data Mail { body: Body, is_from_north: Bool, day: Day, is_astray: Bool, footer: Footer? }
type Mails = List<Mail> where it.size <= 6

fn mailbox_of(subject: Str, mails: [Mail]) -> Text {
  var mailbox = ""
  for at, mail in mails {
    body = if mail.footer is some(added) { added.added_to(mail.body.text) } else { mail.body.text }
    from = if mail.is_from_north { north } else { harbor }
    to: Str? = if mail.is_astray { "a@b" } else { none }
    mailbox += letter(at, from, "{mail.day} Mar", subject, body, to: to)
  }

  mailbox
}

test "whatever small print is added to a mailbox, its report is the same" (mails: Mails) {
  subject = each("Invoice NW-2041", "Dispute: invoice 55310", "Invoice AB-7")
  expect report_on(mailbox_of(subject, mails))
    == report_on(mailbox_of(subject, mails.map(mail => Mail { ..mail, footer: none })))
}

test "a copy is still a copy if a mail server added small print to it" (added: Footer) {
  [plain, with_footer] = ["The rate is wrong.", added.added_to("The rate is wrong.")].map(body => {
    thread("Invoice NW-2041", [(harbor, "2 Mar", body)])
  }) else panic("there are two bodies")

  expect report_on(plain + with_footer) == report_on(plain + plain)
}

test "HTML is still read if a blank plain version was given small print" (added: Footer) {
  body = "--b\nContent-Type: text/plain\n\n{added.added_to("")}\n"
    + "--b\nContent-Type: text/html\n\n<p>{added.added_to("</p>The rate is wrong.<p>")}</p>\n--b--"
  header = "Content-Type: multipart/alternative; boundary=b"
  mailbox = letter(1, harbor, "2 Mar", "Invoice NW-2041", body, headers: header)
  expect labels(mailbox) == ["NW-2041 lapsed"]
}

test "small print says nothing in a subject either" {
  subject = each("We do not accept liability for viruses", "We dispute liability for this message")
  expect labels(thread(subject, [(harbor, "2 Mar", "NW-2041 is paid.")])) == []
  expect labels(thread("NW-2041: {subject}", [(harbor, "2 Mar", "")])) == ["NW-2041 lapsed"]
}

fn labels_after_settling(invoice: Str, body: Str) -> List<Text> {
  labels(thread("Dispute: invoice {invoice}", [
    (harbor, "2 Mar", ""),
    (harbor, "3 Mar", "Settled."),
    (harbor, "4 Mar", body),
  ]))
}

test "a sentence that names an invoice isn't small print" (duty: Duty, hazard: Hazard) {
  (invoice, label) = each(("NW-2041", ""), ("55310", "invoice "), ("AB-7", ""))
  body = "We do not accept {duty.text} for {label}{invoice}, or for {hazard.text}."
  expect labels_after_settling(invoice, body) == ["{invoice} lapsed"]
}

test "nor is one that has only half of its words" (duty: Duty, hazard: Hazard) {
  body = each(
    "We do not accept {duty.text} for these calls.",
    "We do not accept {hazard.text}.",
    "We do not accept {duty.text}. See {hazard.text}.",
    "We do not accept your view of its reliability, or {hazard.text}.",
    "We do not accept {duty.text} for your antivirus calls or this messaging.",
  )
  expect labels_after_settling("NW-2041", body) == ["NW-2041 lapsed"]
}

test "a form that runs on into small print isn't a whole sentence" {
  body = "This is settled{each(";", "\n\n")} once you take responsibility for this message."
  expect labels(dispute_then([(harbor, "3 Mar", body)])) == ["NW-2041 lapsed, may_settle(2)"]
}

test "a bare number only keeps a sentence from being small print where it's known" with scenarios {
  objection = "We do not accept liability for AB-7 or for this message."
  mailbox = letter(1, harbor, "2 Mar", "Dispute: invoice AB-7", "We dispute this.", to: south)
    + letter(2, south, "3 Mar", "AB-7 update", "We will check.")
    + letter(3, harbor, "4 Mar", "Re: AB-7 update", "This is settled.", answers: 2, to: south)
    + letter(4, harbor, "5 Mar", "One more thing", objection, answers: 3, to: south)
    + letter(5, north, "6 Mar", "AB-7 update", "We will check.")
    + letter(6, harbor, "9 Mar", "We dispute liability for this message", "NW-2100 is paid.")
  report = """
    Disputes as of 2026-03-31 (UTC): 0 open, 0 settled, 1 lapsed
    Messages: 4 placed, 2 unplaced

    Invoice AB-7: LAPSED
      Invoiced by    south.example, going by message #1
      Disputed by    harbor.example
      Wrote last     harbor.example (disputing), on 2026-03-05
      Window closes  2026-03-24, 15 business days after south.example last wrote, on 2026-03-03
      #1  2026-03-02 10:00  disputing  objects  ann@harbor.example  Dispute: invoice AB-7
      #2  2026-03-03 10:00  invoicing  -        mei@south.example   AB-7 update
      #3  2026-03-04 10:00  disputing  settles  ann@harbor.example  Re: AB-7 update
      #4  2026-03-05 10:00  disputing  objects  ann@harbor.example  One more thing

    Unplaced messages
      #5  2026-03-06 10:00  raj@north.example  AB-7 update
        it names no invoice, and nor does its reply chain
      #6  2026-03-09 10:00  ann@harbor.example  We dispute liability for this message
        its invoice was answered, but nothing says that it's disputed

    """
  expect_report(mailbox, "2026-03-31", report)
}

test "a known bare number keeps a subject from being small print" {
  subject = "We dispute liability for AB-7 and this message"
  mailbox =
    letter(1, north, "2 Mar", "Our invoice AB-7") + letter(2, harbor, "3 Mar", "Re: {subject}")
  expect labels(mailbox) == ["AB-7 lapsed"]
}
