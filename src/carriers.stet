// The analyst's list of carriers, with their mail domains and their contracts' response windows.
import unicode
import ./calendar { Window }
import ./csv_files { BadFile, required_cell }

// A carrier goes by the first of its domains.
pub type Name = Text

pub data Carrier {
  window: Window?,  // none for the team's own carrier, which has a contract with each of the others
  invoice_prefixes: List<Text>,  // in upper case
}

pub type Carriers { by_name: Map<Name, Carrier> = Map(), by_domain: Map<Text, Name> = Map() }
  // So a row whose domains are all new never replaces another.
  claim every name, _ in @by_name { @by_domain.has(name) }

// Reads CSV with the columns domain, window and, optionally, invoice_prefix.
pub fn read(text: Str) -> Carriers fails BadFile {
  var carriers = Carriers {}
  csv_files.each_row(
    text,
    ["domain", "window"],
    "invoice_prefix",
    name => name.trim(),
    row => {
      prefixes = row.get("invoice_prefix") else ""
      carriers.add_row(required_cell(row, "domain"), required_cell(row, "window"), prefixes)
    },
  )

  if carriers.by_name.size < 2 {
    fail BadFile { message: "list at least two carriers, including your own" }
  }

  carriers
}

fn Carriers.add_row(edit self, domain_cell: Str, window_cell: Str, prefix_cell: Str) {
  // A row gives all of its domains to one new carrier, with the window that's written beside them.
  claim if succeeds {
    any name, carrier in @by_name {
      not (old @by_name).has(name)
        and is_written_as(carrier.window, window_cell.trim())
        and every domain in read_domains(domain_cell) { @by_domain.get(domain) == name }
    }
  }

  // It never takes a domain from an earlier row, or changes that row's window.
  claim every domain, name in old @by_domain { @by_domain.get(domain) == name }
  claim every name, carrier in old @by_name { @by_name.get(name) == carrier }

  domains = read_domains(domain_cell)
  name = domains.first() else fail BadFile { message: "the domain is missing" }
  for at, domain in domains {
    invariant every done in 0..at { @by_domain.get(domains[done]) == name }
    invariant every listed, owner in old @by_domain { @by_domain.get(listed) == owner }
    invariant at == 0 or not (old @by_domain).has(name)

    if not is_domain(domain) { fail BadFile { message: "{domain} isn't a domain" } }
    if @by_domain.has(domain) { fail BadFile { message: "{domain} is listed twice" } }
    @by_domain[domain] = name
  }

  window = read_window(window_cell.trim())
  if window is none and @by_name.any((_, carrier) => carrier.window is none) {
    fail BadFile { message: "only one carrier can be your own" }
  }

  invoice_prefixes = prefix_cell.words().map(prefix => unicode.upper(prefix))
  prove not @by_name.has(name)
  prove is_written_as(window, window_cell.trim())
  @by_name[name] = Carrier { window, invoice_prefixes }
  prove @by_name.get(name) is some(carrier) and carrier.window == window
}

fn read_domains(cell: Str) -> List<Text> { cell.words().map(word => normalize_domain(word)) }

spec fn is_written_as(window: Window?, cell: Str) -> Bool {
  if window is some(days) { parsed_int(cell) == days } else { cell.equals_no_case_ascii("own") }
}

fn read_window(cell: Str) -> Window? {
  if cell.equals_no_case_ascii("own") { return none }
  if cell.to_int() is some(days) and days >= 1 { return days }
  fail BadFile { message: "the window must be a whole number of business days from 1 up, or own" }
}

fn normalize_domain(domain: Str) -> Text { domain.trim_suffix(".").lower_ascii() }

fn is_domain(text: Str) -> Bool {
  text.split('.').all(label => {
    not label.is_empty() and label.bytes.all(b => b is 'a'..='z' | '0'..='9' | '-' | 0x80..=0xff)
  })
}

// Whether `domain` is `listed` itself, or one of its subdomains.
spec fn is_within(domain: [u8], listed: [u8]) -> Bool {
  start = domain.size - listed.size
  start >= 0 and domain[start..] == listed and (start == 0 or domain[start - 1] == '.')
}

// A subdomain belongs to the carrier with the longest domain that it ends with.
pub fn Carriers.owner_of(self, address: Str) -> Name? {
  claim never panics
  claim terminates

  (_, after_at) = address.cut_last('@')
  @owner_of_domain(normalize_domain(try after_at))
}

fn Carriers.owner_of_domain(self, domain: Str) -> Name? {
  claim never panics
  claim terminates
  claim match result {
    some(name) => any listed, owner in @by_domain {
      owner == name and is_within(domain, listed) and every other, _ in @by_domain {
        if is_within(domain, other) { other.size <= listed.size }
      }
    }
    none => every listed, _ in @by_domain { not is_within(domain, listed) }
  }

  var rest = domain[..]
  loop {
    invariant is_within(domain, rest)
    invariant every listed, _ in @by_domain {
      if is_within(domain, listed) { listed.size <= rest.size }
    }

    decreases rest.size

    if @by_domain.get(rest) is some(name) { return name }
    rest = try rest.cut('.').1
  }
}

pub fn Carriers.get(self, name: Str) -> read Carrier {
  @by_name.get(name) else panic("a Name comes from owner_of")
}

// The window in a carrier's row of the list, unless the row says "own".
pub spec fn Carriers.listed_window(self, name: Str) -> Window? {
  if @by_name.get(name) is some(carrier) { carrier.window } else { none }
}

// The contract for an invoice is in the row of the carrier that sent it, or else in the other's.
pub spec fn Carriers.is_contract_window(self, invoicing: Str, disputing: Str, window: Int) -> Bool {
  match @listed_window(invoicing) {
    some(days) => window == days
    none => @listed_window(disputing) is some(days) and window == days
  }
}

// The invoicing carrier's window. The team's own carrier has a different one in each contract,
// which is listed beside the other party.
pub fn Carriers.window_for(self, invoicing: Str, disputing: Str) -> Window {
  require invoicing != disputing
  claim @is_contract_window(invoicing, disputing, result)

  @get(invoicing).window else @get(disputing).window else panic("only one carrier has no window")
}

pub fn Carriers.invoice_prefixes(self) -> List<Text> {
  @by_name.values().flat_map(carrier => carrier.invoice_prefixes)
}
