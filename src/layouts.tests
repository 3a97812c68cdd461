// HTML, quotes and included mail, which change what is read as the sender's own words.
import server/scenarios
import ./helpers {
  dispute_then, expect_report, harbor, html, is_dispute, labels, letter, north, paid_invoice_then,
  reply,
}

// Harbor disputes NW-2041, and then writes each of `bodies`, the last with one more header line.
fn harbor_then_writes(bodies: [Str], header: Str) -> Text {
  last = bodies.size - 1
  dispute_then(bodies[..last].map(body => (harbor, "4 Mar", body)))
    + letter(last + 2, harbor, "4 Mar", reply, bodies[last], answers: last + 1, headers: header)
}

test "a line break in HTML doesn't cut a sentence in two" {
  chaser = "Please let us know as soon as<br>Invoice NW-2041 is settled."
  expect labels(harbor_then_writes([chaser], html)) == ["NW-2041 lapsed, may_settle(2)"]
  expect labels(
    harbor_then_writes(["Settled.", "No credit came, so this is not<br>settled."], html)
  ) == ["NW-2041 lapsed"]
}

test "quoted lines in preformatted HTML aren't the sender's" {
  body = "<pre>Why do you say so?\n\n&gt; Hello.\n&gt; This is settled.\n</pre>"
  expect labels(harbor_then_writes([body], html)) == ["NW-2041 lapsed"]
}

test "an objection in HTML is read if the plain version is blank" {
  body = "--b\nContent-Type: text/plain\n\n\n--b\nContent-Type: text/html\n\nNot settled.\n--b--"
  header = "Content-Type: multipart/alternative; boundary=b"
  expect labels(harbor_then_writes(["Settled.", body], header)) == ["NW-2041 lapsed"]
}

test "mail that's included under a German or a French header isn't the sender's" {
  german =
    "The credit has not come.\n\nVon: Raj <raj@north.example>\nGesendet: 4. März 2026 10:00\n"
      + "An: Ann\nBetreff: Re: Dispute\n\nThis is settled."
  expect labels(dispute_then([(north, "4 Mar", "This is settled."), (harbor, "5 Mar", german)]))
    == ["NW-2041 settled, one_sided"]

  french = "Thanks.\n\nDe\u{a0}: Ann <ann@harbor.example>\nEnvoyé\u{a0}: 2 mars 2026 10:00\n"
    + "À\u{a0}: Raj\nObjet\u{a0}: Dispute\n\nWe dispute 4,200 minutes."
  expect labels(dispute_then([(harbor, "4 Mar", "This is settled."), (north, "5 Mar", french)]))
    == ["NW-2041 settled"]
}

test "the name of whoever is quoted isn't a complaint" {
  body = "Paid.\n\nOn Mon, 2 Mar 2026 at 10:00, North <disputes@north.example> wrote:\n> Attached."
  expect not is_dispute(paid_invoice_then([(harbor, "5 Mar", body)]))
}

test "a billing period isn't an included message's header" {
  body = "From: 1 March\nTo: 31 March\n\nThis is not settled."
  expect labels(dispute_then([(harbor, "4 Mar", "Settled."), (harbor, "5 Mar", body)]))
    == ["NW-2041 lapsed"]
}

test "quotes and attachments say nothing, but HTML beside a blank plain version does"
    with scenarios {
  quoting = "<p>We will check.</p><blockquote>We dispute this.</blockquote>"
  german =
    "Where is the credit?\n\nAm 03.03.2026 um 10:00 schrieb Raj <{north}>:\n\nThis is settled."
  plain = "--b\nContent-Type: text/plain\n"
  attached = "{plain}\nOur records are attached.\n"
    + "{plain}Content-Disposition: attachment; filename=notes.txt\n\nThis is settled.\n--b--"
  versions =
    "{plain}\n\n--b\n{html}\n\n<p>The credit came.</p><p>This dispute is settled.</p>\n--b--"
  mixed = "Content-Type: multipart/mixed; boundary=b"
  alternative = "Content-Type: multipart/alternative; boundary=b"
  subject = "Re: Dispute NW-2041"
  mailbox = letter(1, harbor, "2 Mar", "Dispute NW-2041", "We dispute this.")
    + letter(2, north, "3 Mar", subject, quoting, answers: 1, headers: html)
    + letter(3, harbor, "4 Mar", subject, german, answers: 2)
    + letter(4, harbor, "5 Mar", subject, attached, answers: 3, headers: mixed)
    + letter(5, harbor, "6 Mar", subject, versions, answers: 4, headers: alternative)
  report = """
    Disputes as of 2026-03-31 (UTC): 0 open, 1 settled, 0 lapsed
    Messages: 5 placed, 0 unplaced

    Invoice NW-2041: SETTLED
      Invoiced by    north.example, going by the prefix NW-
      Disputed by    harbor.example
      Wrote last     harbor.example (disputing), on 2026-03-06
      Window closes  2026-03-17, 10 business days after north.example last wrote, on 2026-03-03
      #1  2026-03-02 10:00  disputing  objects  ann@harbor.example  Dispute NW-2041
      #2  2026-03-03 10:00  invoicing  -        raj@north.example   Re: Dispute NW-2041
      #3  2026-03-04 10:00  disputing  -        ann@harbor.example  Re: Dispute NW-2041
      #4  2026-03-05 10:00  disputing  -        ann@harbor.example  Re: Dispute NW-2041
      #5  2026-03-06 10:00  disputing  settles  ann@harbor.example  Re: Dispute NW-2041

    """
  expect_report(mailbox, "2026-03-31", report)
}
