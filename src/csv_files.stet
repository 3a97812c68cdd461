// Reads the analyst's CSV files, whose first line names the columns in any order and case.
import csv

// A mistake in a file, worded for the analyst.
pub data BadFile { message: Text }

// Passes each row to `on_row`, and adds the line's number to any mistake that it finds. The file
// has to have the `required` columns, and may have `optional`. `trim` takes the spaces off their
// names.
pub fn each_row(
  text: Str,
  required: [Str],
  optional: Str,
  trim: fn(Str) -> Text,
  on_row: fn(csv.Reader) fails BadFile,
) fails BadFile {
  var reader = csv.named_reader(text, ',') catch e { fail BadFile { message: "{e}" } }
  reader.rename_columns(name => trim(name).lower_ascii()) catch e {
    fail BadFile { message: "{e}" }
  }

  check_columns(reader.names, required, optional)
  while (reader.next() catch e { fail BadFile { message: "{e}" } }) {
    on_row(reader) catch e { fail BadFile { message: "line {reader.line}: {e.message}" } }
  }
}

// An unknown column is refused, or a misspelled optional one would be ignored without a word.
fn check_columns(names: [Text], required: [Str], optional: Str) fails BadFile {
  has_unknown = names.any(name => name != optional and not required.has(name))
  if has_unknown or not required.all(name => names.has(name)) {
    shortest = required.join(",")
    fail BadFile { message: "the first line must be {shortest} or {shortest},{optional}" }
  }
}

pub fn required_cell(row: csv.Reader, column: Str) -> Str {
  from row

  row.get(column) else panic("the column was checked")
}
