fn squeezed(text: Str) -> Text { text.words().list().join(" ") }

test "answers between quoted lines are kept" {
  expect squeezed(from_plain("Ann wrote:\n\n> Settled.\nNo.\n >> Old\nSorry."))
    == "Ann wrote: No. Sorry."
}

test "an included message or a signature ends the sender's text" {
  marker = each(
    "-----Original Message-----",
    "---------- Forwarded message ---------",
    "Begin forwarded message:",
    "From: Ann\r\nSent: Monday",
    "*From:* Ann\n*Sent:* Monday",
    "On Monday, Ann wrote:",
    "-- ",
  )
  expect squeezed(from_plain("Mine.\r\n{marker}\r\nSettled.")) == "Mine."
}

test "a line that only begins with From is kept" {
  expect squeezed(from_plain("From: 1 March\nSettled.")) == "From: 1 March Settled."
}

test "HTML loses its tags, styles and quotes" {
  page = "<style>p \{}</style><p>INV-<b>7</b> &amp; 8</p><div>Ann wrote:</div>"
    + "<blockquote>a<blockquote>b</blockquote>c</blockquote></blockquote>No."
  expect squeezed(from_html(page)) == "INV-7 & 8 Ann wrote: No."
  expect squeezed(from_html("Mine.<hr><b>From:</b> Ann<br><b>Sent:</b> Monday<p>Settled."))
    == "Mine."
}

test "a table's cells don't run together" {
  expect squeezed(from_html("<table><tr><td>INV-7</td><td>250</td></tr></table>")) == "INV-7 250"
}

// What people write themselves, much of which looks like the start of a quote.
table Own   | text: Str {
  remark    | "The rate is wrong."
  period    | "From: 1 March\nTo: 31 March"
  call      | "From: +44 20 7946 0000\nTo: +351 21 000 0000\nDate: 2 March"
  contact   | "Contact: ann@harbor.example\nInvoice: 1001\nAmount: 4,200"
  outage    | "On 2 March at 10:00 the trunk failed."
  recalling | "As you wrote on 2 March:\nThe rate is right."
  answering | "On INV-7 we disagree with what you wrote:\n> It is right."
}

// What mail programs put above an earlier message.
table Marker | text: Str {
  gmail      | "On Mon, 2 Mar 2026 at 10:00, Disputes <a@x> wrote:"
  wrapped    | "On Mon, 2 Mar 2026 at 10:00, Disputes <\na@x> wrote:"
  late_wrap  | "On Mon, 2 Mar 2026 at 10:00, Disputes <a@x>\nwrote:"
  no_address | "On 02/03/2026 10:00, Disputes wrote:"
  notes      | "Disputes <a@x> wrote on 02/03/2026 10:00:15:"
  am         | "Am 02.03.2026 um 10:00 schrieb Disputes <a@x>:"
  le         | "Le lun. 2 mars 2026 à 10:00, Disputes <a@x> a écrit\u{a0}:"
  el         | "El lun, 2 mar 2026 a las 10:00, Disputes (<a@x>) escribió:"
  il         | "Il giorno lun 2 mar 2026 alle ore 10:00 Disputes <a@x> ha scritto:"
  em         | "Em seg., 2 de mar. de 2026 às 10:00, Disputes <a@x> escreveu:"
  op         | "Op ma 2 mrt 2026 om 10:00 schreef Disputes <a@x>:"
  outlook    | "From: Disputes\nSent: 2 March 2026\nTo: Ann\nSubject: INV-7"
  apple      | "From: Disputes\n\n\n\nDate: 2 March 2026\n\n\n\nTo: Ann\n\n\n\nSubject: INV-7"
  crowded    | "From: <a@x>\nDate: 2 March 2026\nTo: <b@x>,\nc@x,\nd@x,\ne@x,\nf@x\nSubject: INV-7"
  german     | "Von: Disputes\nGesendet: 2. März 2026\nAn: Ann\nBetreff: INV-7"
  french     | "*De\u{a0}:* Disputes\n*Envoyé\u{a0}:* 2 mars 2026\n*À\u{a0}:* Ann\n*Objet\u{a0}:* INV-7"
  spanish    | "De: Disputes\nEnviado el: 2 de marzo de 2026\nPara: Ann\nAsunto: INV-7"
  italian    | "Da: Disputes\nInviato: 2 marzo 2026\nA: Ann\nOggetto: INV-7"
  portuguese | "De: Disputes\nEnviada em: 2 de março de 2026\nPara: Ann\nAssunto: INV-7"
  dutch      | "Van: Disputes\nVerzonden: 2 maart 2026\nAan: Ann\nOnderwerp: INV-7"
}

test "just the sender's words are kept, however the earlier message is included" (own: List<Own>) {
  written = own.map(piece => "{piece.text}\n").join("")
  body = "{written}{each(Marker.all).text}\n{each("> ", "\n")}This is settled.\n"
  expect squeezed(from_plain(body)) == squeezed(written.replace("> It is right.", ""))
}
