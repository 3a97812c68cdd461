// HTML, quotes and included mail, which change what is read as the sender's own words.
import ./helpers {
  dispute_then, harbor, html, is_dispute, labels, letter, north, paid_invoice_then, reply,
}

// Harbor disputes NW-2041, and then writes each of `bodies`, the last with one more header line.
fn harbor_then_writes(bodies: [Str], header: Str) -> Text {
  last = bodies.size - 1
  dispute_then(bodies[..last].map(body => (harbor, "4 Mar", body)))
    + letter(last + 2, harbor, "4 Mar", reply, bodies[last], answers: last + 1, headers: header)
}

test "a line break in HTML doesn't cut a sentence in two" {
  chaser = "Please let us know as soon as<br>Invoice NW-2041 is settled."
  expect labels(harbor_then_writes([chaser], html)) == ["NW-2041 lapsed, may_settle(2)"]
  expect labels(
    harbor_then_writes(["Settled.", "No credit came, so this is not<br>settled."], html)
  ) == ["NW-2041 lapsed"]
}

test "quoted lines in preformatted HTML aren't the sender's" {
  body = "<pre>Why do you say so?\n\n&gt; Hello.\n&gt; This is settled.\n</pre>"
  expect labels(harbor_then_writes([body], html)) == ["NW-2041 lapsed"]
}

test "an objection in HTML is read if the plain version is blank" {
  body = "--b\nContent-Type: text/plain\n\n\n--b\nContent-Type: text/html\n\nNot settled.\n--b--"
  header = "Content-Type: multipart/alternative; boundary=b"
  expect labels(harbor_then_writes(["Settled.", body], header)) == ["NW-2041 lapsed"]
}

test "mail that's included under a German or a French header isn't the sender's" {
  german =
    "The credit has not come.\n\nVon: Raj <raj@north.example>\nGesendet: 4. März 2026 10:00\n"
      + "An: Ann\nBetreff: Re: Dispute\n\nThis is settled."
  expect labels(dispute_then([(north, "4 Mar", "This is settled."), (harbor, "5 Mar", german)]))
    == ["NW-2041 settled, one_sided"]

  french = "Thanks.\n\nDe\u{a0}: Ann <ann@harbor.example>\nEnvoyé\u{a0}: 2 mars 2026 10:00\n"
    + "À\u{a0}: Raj\nObjet\u{a0}: Dispute\n\nWe dispute 4,200 minutes."
  expect labels(dispute_then([(harbor, "4 Mar", "This is settled."), (north, "5 Mar", french)]))
    == ["NW-2041 settled"]
}

test "the name of whoever is quoted isn't a complaint" {
  body = "Paid.\n\nOn Mon, 2 Mar 2026 at 10:00, North <disputes@north.example> wrote:\n> Attached."
  expect not is_dispute(paid_invoice_then([(harbor, "5 Mar", body)]))
}

test "a billing period isn't an included message's header" {
  body = "From: 1 March\nTo: 31 March\n\nThis is not settled."
  expect labels(dispute_then([(harbor, "4 Mar", "Settled."), (harbor, "5 Mar", body)]))
    == ["NW-2041 lapsed"]
}
