fn squeezed(text: Str) -> Text { text.words().list().join(" ") }

test "answers between quoted lines are kept" {
  expect squeezed(from_plain("Ann wrote:\n\n> Settled.\nNo.\n >> Old\nSorry."))
    == "Ann wrote: No. Sorry."
}

test "an included message or a signature ends the sender's text" {
  marker = each(
    "-----Original Message-----",
    "---------- Forwarded message ---------",
    "Begin forwarded message:",
    "From: Ann\r\nSent: Monday",
    "*From:* Ann\n*Sent:* Monday",
    "On Monday, Ann wrote:",
    "-- ",
  )
  expect squeezed(from_plain("Mine.\r\n{marker}\r\nSettled.")) == "Mine."
}

test "a line that only begins with From is kept" {
  expect squeezed(from_plain("From: 1 March\nSettled.")) == "From: 1 March Settled."
}

test "HTML loses its tags, styles and quotes" {
  page = "<style>p \{}</style><p>INV-<b>7</b> &amp; 8</p><div>Ann wrote:</div>"
    + "<blockquote>a<blockquote>b</blockquote>c</blockquote></blockquote>No."
  expect squeezed(from_html(page)) == "INV-7 & 8 Ann wrote: No."
  expect squeezed(from_html("Mine.<hr><b>From:</b> Ann<br><b>Sent:</b> Monday<p>Settled."))
    == "Mine."
}

test "a table's cells don't run together" {
  expect squeezed(from_html("<table><tr><td>INV-7</td><td>250</td></tr></table>")) == "INV-7 250"
}
