// Reads the analyst's file of decisions about messages.
import csv
import unicode
import ./csv_files { BadFile, required_cell }
import ./invoices { Invoice }
import ./standing { Stance }
import ./words { has_digit }

pub table Ruling | mark: Stance? {
  belongs        | none
  settles        | :settles
  objects        | :objects
  neither        | :neither
  ignore         | none
}

pub data Decision {
  line: Int,
  id: Text,  // without its angle brackets
  ruling: Ruling,
  invoice: Invoice? = none,
  note: Text = "",
}

const required_columns = ["message", "decision", "invoice"]

// Returns the decisions in the file's order. No two have the same ID.
pub fn read(text: Str) -> List<Decision> fails BadFile {
  strict = csv.repair(text, ',', csv.Leniency { trim_around_quotes: true })
  var by_id = Map<Text, Decision>()
  csv_files.each_row(
    strict,
    required_columns,
    "note",
    name => unicode.trim(name),
    row => {
      decision = read_row(row)
      if by_id.get(decision.id) is some(earlier) {
        fail BadFile { message: "<{decision.id}> already has a decision, on line {earlier.line}" }
      }

      by_id[decision.id] = decision
    },
  )

  by_id.values()
}

fn read_row(reader: csv.Reader) -> Decision fails BadFile {
  // The mail's own IDs are read without any spaces.
  id = cell(reader, "message").trim_prefix("<").trim_suffix(">").words().list().join("")
  if id.is_empty() { fail BadFile { message: "the message's ID is missing" } }

  ruling = Ruling.from_name(cell(reader, "decision").lower_ascii()) else fail BadFile {
    message: "the decision must be belongs, settles, objects, neither or ignore",
  }

  number = cell(reader, "invoice")
  if ruling == :belongs and number.is_empty() {
    fail BadFile { message: "belongs needs an invoice" }
  }

  if ruling == :ignore and not number.is_empty() {
    fail BadFile { message: "ignore takes no invoice" }
  }

  Decision {
    line: reader.line,
    id,
    ruling,
    invoice: if number.is_empty() { none } else { read_invoice(number) },
    note: unicode.trim(reader.get("note") else "").lines().join(" "),
  }
}

fn cell(reader: csv.Reader, column: Str) -> Str {
  from reader

  unicode.trim(required_cell(reader, column))
}

fn read_invoice(number: Str) -> Invoice fails BadFile {
  if number.char_list().any(c => c.is_space()) or not has_digit(number) {
    fail BadFile { message: "the invoice must have a digit, and no spaces" }
  }

  // A subject wouldn't take the # of "#55310" for part of the number, or tell a dash from a hyphen.
  parts = words.passages(number).flat_map(passage => passage.sentence)
  Invoice.from_word(if parts is [word] | ["#", word] { word } else { number })
}
