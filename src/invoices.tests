import ./words { passages }

fn keys_in(text: Str) -> Text {
  found = passages(text).flat_map(passage => find(passage.sentence, ["NW-"]))
  found.map(((_, invoice)) => invoice.key).join(" ")
}

test "every spelling of a number has the same key" {
  text = each(
    "Re: INV-1001.",
    "[inv1001]",
    "Invoice 1001, March",
    "invoice: 1001",
    "Invoice no. 1001",
    "Inv. #1001",
    "invoice number: INV/1001",
    "Invoice N\u{b0} 1001",
    "invoice_1001.pdf",
  )
  expect keys_in(text) == "1001"
  expect keys_in(each("nw-2026-03", "invoice NW2026/03")) == "NW2026-03"
}

test "different numbers have different keys" {
  expect keys_in("INV-1-23, INV-12-3, INV-123, INV-0123") == "1-23 12-3 123 0123"
}

test "a list of invoices is read to its end" {
  expect keys_in("invoices 1001, 1002, and #1003") == "1001 1002 1003"
  expect keys_in("INV-1001 & 1002") == "1001 1002"
  expect keys_in("invoice 1001 and 40 calls") == "1001"
}

test "dates, amounts and counts aren't invoice numbers" {
  text = each(
    "the invoice 30 days late",
    "invoice 2026-03-01",
    "invoice: 1/3/2026",
    "invoice 12,500",
    "invoice: 950.00",
    "Invoice Q3",
    "inventory2026",
    "ticket 1001",
    "See the invoice. 1001 calls are wrong",
  )
  expect keys_in(text) == ""
}

test "a label makes a short number count" { expect keys_in("invoice #7") == "7" }

test "a run of commas doesn't continue a list" {
  expect keys_in("INV-1" + ", ".repeat(20_000) + "2 ".repeat(20_000)) == "1"
}
