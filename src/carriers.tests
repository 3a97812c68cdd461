const list = """
  Domain, Window ,invoice_prefix
  harbor.example,own,hb-
  North.Example. northmail.example, 10 ,NW- NT/
  mobile.north.example,30,
  """

test "an address belongs to a carrier however its domain is spelled" {
  address = each("a@north.example", "A@NORTH.example.", "a@ar.north.example", "a@northmail.example")
  expect read(list).owner_of(address) == "north.example"
  expect read(list).owner_of("a@ar.mobile.north.example") == "mobile.north.example"
}

test "a lookalike address belongs to nobody" {
  address = each(
    "a@truenorth.example",
    "a@north.example.org",
    "north.example@other.example",
    `"a@north.example"@other.example`,
    "north.example",
    "a@",
  )
  expect read(list).owner_of(address) is none
}

test "the window is the invoicing carrier's, or the contract's if the invoice is our own" {
  carriers = read(list)
  expect carriers.window_for("north.example", "mobile.north.example") == 10
  expect carriers.window_for("mobile.north.example", "north.example") == 30
  expect carriers.window_for("north.example", "harbor.example") == 10
  expect carriers.window_for("harbor.example", "north.example") == 10
  expect carriers.window_for("harbor.example", "mobile.north.example") == 30
}

test "invoice prefixes are optional" {
  expect read(list).get("harbor.example").invoice_prefixes == ["HB-"]
  expect read(list).get("north.example").invoice_prefixes == ["NW-", "NT/"]
  expect read("\u{feff}domain,window\r\na.x,1\r\nb.x,2\r\n").get("a.x").invoice_prefixes == []
}

fn complaint(text: Str) -> Text {
  _ = read(text) catch e { return e.message }
  "none"
}

test "a mistake in the list is refused" {
  expect complaint(each("", "a.x,5\nb.x,5", "domain,window,prefix"))
    == "the first line must be domain,window or domain,window,invoice_prefix"
  expect complaint("domain,window\na.x,5") == "list at least two carriers, including your own"
  expect complaint("domain,window\na.x,5\nA.x,6") == "line 3: a.x is listed twice"
  expect complaint("domain,window\nann@a.x,5") == "line 2: ann@a.x isn't a domain"
  expect complaint("domain,window\n,5") == "line 2: the domain is missing"
  expect complaint("domain,window\na.x,own\nb.x,own") == "line 3: only one carrier can be your own"
  expect complaint("domain,window\na.x,{each("0", "-1", "", "1.5", "99999999999999999999")}")
    == "line 2: the window must be a whole number of business days from 1 up, or own"
}
