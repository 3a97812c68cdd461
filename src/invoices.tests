import ./words { passages }

fn keys_in(text: Str) -> Text {
  found = passages(text).flat_map(passage => find(passage.sentence, ["NW-"]))
  found.map(((_, invoice)) => invoice.key).join(" ")
}

test "every spelling of a number has the same key" {
  text = each(
    "Re: INV-1001.",
    "[inv1001]",
    "Invoice 1001, March",
    "invoice: 1001",
    "Invoice no. 1001",
    "Inv. #1001",
    "invoice number: INV/1001",
    "Invoice N\u{b0} 1001",
    "invoice_1001.pdf",
  )
  expect keys_in(text) == "1001"
  expect keys_in(each("nw-2026-03", "invoice NW2026/03")) == "NW2026-03"
}

test "different numbers have different keys" {
  expect keys_in("INV-1-23, INV-12-3, INV-123, INV-0123") == "1-23 12-3 123 0123"
}

test "a list of invoices is read to its end" {
  expect keys_in("invoices 1001, 1002, and #1003") == "1001 1002 1003"
  expect keys_in("INV-1001 & 1002") == "1001 1002"
  expect keys_in("invoice 1001 and 40 calls") == "1001"
}

test "dates, amounts and counts aren't invoice numbers" {
  text = each(
    "the invoice 30 days late",
    "invoice 2026-03-01",
    "invoice: 1/3/2026",
    "invoice 12,500",
    "invoice: 950.00",
    "Invoice Q3",
    "inventory2026",
    "ticket 1001",
    "See the invoice. 1001 calls are wrong",
  )
  expect keys_in(text) == ""
}

test "a label makes a short number count" { expect keys_in("invoice #7") == "7" }

test "a run of commas doesn't continue a list" {
  expect keys_in("INV-1" + ", ".repeat(20_000) + "2 ".repeat(20_000)) == "1"
}

// Many of these begin alike.
table Letters | text: Str {
  inv         | "INV"
  int         | "INT"
  invest      | "INVEST"
  single      | "I"
  north       | "NW"
  longer      | "NWI"
  munich      | "MÜ"
  other       | "MÖ"
  nothing     | ""
}

fn numbers_in(text: Str, prefixes: [Text] = []) -> List<Text> {
  found = passages(text).flat_map(passage => find(passage.sentence, prefixes))
  found.map(((_, invoice)) => invoice.written)
}

test "a number goes on past each slash, up to one where just its own letters begin again" (
  first: Letters,
  later: List<(Letters, Bool)>,
) {
  parts = later
    .filter(((letters, _)) => letters != first or first == :nothing)
    .map(((letters, has_digits)) => {
      if has_digits or letters == :nothing { "/{letters.text}26" } else { "/{letters.text}" }
    })

  start = if first == :nothing { "7" } else { first.text + each("", "7", "-7") }
  [one, two] =
    ["001", "002"].map(end => "{start}{parts.join("")}/{end}") else panic("there are two ends")

  expect numbers_in("invoice #{one}") == [one]
  if first != :nothing { expect numbers_in("{one}/{two}", [first.text]) == [one, two] }
}

const month_names =
  "January February March April May June July August September October November December"

test "straight after \"invoice\", a year or a month is only a number with a label or a prefix" {
  lead_in = each("March invoice ", "Invoice: ", "invoices ")
  for year in 2000..2050 {
    var periods: List<Text> = ["{year}"]
    for month in month_names.words().list().flat_map(name => [name, name[..3]]) {
      for joint in ["", "-", "/", "_"] {
        periods += ["{month}{joint}{year}", "{year}{joint}{month}"]
      }
    }

    for period in periods {
      expect numbers_in(lead_in + period).is_empty() == (2010 <= year <= 2039)
      expect numbers_in("{lead_in}#{period}") == [period.upper_ascii()]
    }
  }

  expect numbers_in("{lead_in}2026", ["20"]) == ["2026"]
  expect numbers_in("{lead_in}Feb-2026", ["FEB-"]) == ["FEB-2026"]
}

test "a number that only has a year in it is still one" {
  number =
    each("INV-2026", "2026-03", "20260", "02026", "AB-2026", "MARK-2026", "FEB-2026-1", "FEB-26")
  expect numbers_in("invoice {number}") == [number]
}
