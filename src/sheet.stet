// Reads the yard's CSV files, which people write by hand or save from a spreadsheet.
import csv

// Input that can't be accepted, with the reason in the user's words.
pub data Refusal { message: Text }

pub fn refusal(message: Str) -> Refusal { Refusal { message } }

// Returns each row with its line number. A file may leave out the `optional` columns. It may not
// add any, since what's under a misspelled heading would be lost without a word. `check` sees each
// row before it's decoded, for what only its text shows.
pub fn rows<Row: csv.Csv + Owned>(
  text: Str,
  optional: [Str],
  check: fn(csv.Reader) fails Refusal,
) -> List<(Int, Row)> {
  read_rows<Row>(text, optional, check) catch e {
    fail match e {
      Refusal(refused) => refused
      csv.ParseError(malformed) => refusal("{malformed}")
      csv.RecordError(misfit) => refusal("{misfit}")
    }
  }
}

fn read_rows<Row: csv.Csv + Owned>(
  text: Str,
  optional: [Str],
  check: fn(csv.Reader) fails Refusal,
) -> List<(Int, Row)> {
  var reader = csv.named_reader(text, ',')
  reader.rename_columns(name => name.trim().lower_ascii())
  if reader.names.is_empty() { fail refusal("there's no header row") }

  known = csv.column_names<Row>()
  if reader.names.first_where(name => not known.has(name)) is some(unknown) {
    fail refusal("the column \"{unknown}\" isn't one of {known.join(", ")}")
  }

  options = csv.RecordOptions { allow_missing: optional, trim_cells: true }
  var found = List<(Int, Row)>()
  while reader.next() {
    if reader.row.all(cell => cell.is_blank()) { continue }
    check(reader)
    found.push((reader.line, reader.decode<Row>(options)))
  }

  found
}
