// The analyst's list of carriers, with their mail domains and their contracts' response windows.
import csv
import ./calendar { Window }

// A carrier goes by the first of its domains.
pub type Name = Text

pub data Carrier {
  window: Window?,  // none for the team's own carrier, which has a contract with each of the others
  invoice_prefixes: List<Text>,  // in upper case
}

pub type Carriers { by_name: Map<Name, Carrier> = Map(), by_domain: Map<Text, Name> = Map() }

// A mistake in the list, worded for the analyst.
pub data BadList { message: Text }

const columns = ["domain", "window", "invoice_prefix"]

// Reads CSV with the columns domain, window and, optionally, invoice_prefix.
pub fn read(text: Str) -> Carriers fails BadList {
  var reader = csv.named_reader(text, ',') catch e { fail BadList { message: "{e}" } }
  reader.rename_columns(name => name.trim().lower_ascii()) catch e {
    fail BadList { message: "{e}" }
  }

  // A misspelled invoice_prefix would otherwise be ignored without a word.
  has_unknown_column = reader.names.any(name => not columns.has(name))
  if has_unknown_column or not reader.names.has("domain") or not reader.names.has("window") {
    fail BadList { message: "the first line must be domain,window or domain,window,invoice_prefix" }
  }

  var carriers = Carriers {}
  while (reader.next() catch e { fail BadList { message: "{e}" } }) {
    carriers.add_row(
      reader.get("domain") else panic("the column was checked"),
      reader.get("window") else panic("the column was checked"),
      reader.get("invoice_prefix") else "",
    ) catch e {
      fail BadList { message: "line {reader.line}: {e.message}" }
    }
  }

  if carriers.by_name.size < 2 {
    fail BadList { message: "list at least two carriers, including your own" }
  }

  carriers
}

fn Carriers.add_row(edit self, domain_cell: Str, window_cell: Str, prefix_cell: Str) {
  domains = domain_cell.words().map(word => normalize_domain(word))
  name = domains.first() else fail BadList { message: "the domain is missing" }
  for domain in domains {
    if not is_domain(domain) { fail BadList { message: "{domain} isn't a domain" } }
    if @by_domain.has(domain) { fail BadList { message: "{domain} is listed twice" } }
    @by_domain[domain] = name
  }

  window = read_window(window_cell.trim())
  if window is none and @by_name.any((_, carrier) => carrier.window is none) {
    fail BadList { message: "only one carrier can be your own" }
  }

  invoice_prefixes = prefix_cell.words().map(prefix => prefix.upper_ascii())
  @by_name[name] = Carrier { window, invoice_prefixes }
}

fn read_window(cell: Str) -> Window? {
  if cell.equals_no_case_ascii("own") { return none }
  if cell.to_int() is some(days) and days >= 1 { return days }
  fail BadList { message: "the window must be a whole number of business days from 1 up, or own" }
}

fn normalize_domain(domain: Str) -> Text { domain.trim_suffix(".").lower_ascii() }

fn is_domain(text: Str) -> Bool {
  text.split('.').all(label => {
    not label.is_empty() and label.bytes.all(b => b is 'a'..='z' | '0'..='9' | '-' | 0x80..=0xff)
  })
}

// A subdomain belongs to the carrier with the longest domain that it ends with.
pub fn Carriers.owner_of(self, address: Str) -> Name? {
  (_, after_at) = address.cut_last('@')
  domain = normalize_domain(try after_at)
  var rest = domain[..]
  loop {
    if @by_domain.get(rest) is some(name) { return name }
    rest = try rest.cut('.').1
  }
}

pub fn Carriers.get(self, name: Str) -> read Carrier {
  @by_name.get(name) else panic("a Name comes from owner_of")
}

// The invoicing carrier's window. The team's own carrier has a different one in each contract,
// which is listed beside the other party.
pub fn Carriers.window_for(self, invoicing: Str, disputing: Str) -> Window {
  require invoicing != disputing

  @get(invoicing).window else @get(disputing).window else panic("only one carrier has no window")
}

pub fn Carriers.invoice_prefixes(self) -> List<Text> {
  @by_name.values().flat_map(carrier => carrier.invoice_prefixes)
}
