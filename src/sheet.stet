// Splits each of the register's CSV files into rows of text, and refuses one in which stray quotes
// may have hidden a row.
import csv
import time { Date }
import ./display { quoted }
import ./failures { Mistakes }

pub table Sheet | file_name: Str   | optional_columns: [Str] {
  retention     | "retention.csv"  | []
  contracts     | "contracts.csv"  | ["counterparty"]
  amendments    | "amendments.csv" | []
  holds         | "holds.csv"      | ["counterparty", "category"]
}

pub data Sheets { retention: Text, contracts: Text, amendments: Text, holds: Text }

pub data RetentionRow is csv.Csv { category: Text, keep: Text }
pub data AmendmentRow is csv.Csv { contract: Text, kind: Text, signed: Text, ends: Text }

pub data HoldRow is csv.Csv {
  hold: Text,
  contract: Text,
  released: Text,
  reason: Text,
  counterparty: Text = "",
  category: Text = "",
}

pub data ContractRow is csv.Csv {
  contract: Text,
  folder: Text,
  category: Text,
  parent: Text,
  starts: Text,
  ends: Text,
  counterparty: Text = "",
}

// Returns each row with its place, such as "holds.csv line 2". The header is required even if there
// are no rows, so a file that was emptied isn't taken for one with no holds.
pub fn rows<T: csv.Csv + Owned>(sheet: Sheet, text: Str) -> List<(Text, T)> {
  var found = List<(Text, T)>()
  {
    var reader = csv.named_reader(text, ',')
    headings = copy reader.names
    reader.rename_columns(column_name)
    required = csv.column_names<T>().filter(name => not sheet.optional_columns.has(name))
    if required.first_where(name => not reader.names.has(name)) is some(name) {
      fail Mistakes { lines: ["{sheet.file_name}: there's no column {quoted(name)}"] }
    }

    options = csv.RecordOptions { allow_missing: sheet.optional_columns, trim_cells: true }
    while reader.next() {
      if reader.row.all(cell => cell.is_blank()) { continue }
      place = "{sheet.file_name} line {reader.line}"
      if looks_like_several_rows(reader.row) {
        fail Mistakes { lines: ["{place}: a quote takes in a later line that looks like a row"] }
      }

      found.push((place, reader.decode<T>(options)))
    }

    if header_takes_in_row(headings, required, has_rows: not found.is_empty()) {
      fail Mistakes {
        lines: ["{sheet.file_name}: a quote in the header takes in a line that looks like a row"],
      }
    }
  } catch e {
    match e {
      Mistakes(mistakes) => fail mistakes
      csv.ParseError(error) => fail Mistakes { lines: ["{sheet.file_name}: {error}"] }
      csv.RecordError(error) => fail Mistakes { lines: ["{sheet.file_name}: {error}"] }
    }
  }

  found
}

fn column_name(heading: Str) -> Text { heading.trim().lower_ascii() }

// Prose may have line breaks and commas too, but seldom just a date or nothing between its commas.
fn looks_like_row(line: Str, columns: Int) -> Bool {
  parts = line.split(',').list()
  parts.size >= columns
    and parts.any(part => part.is_blank() or Date.parse(part.trim()) is not none)
}

// Two stray quotes, such as ditto marks, make one valid cell of the rows between them.
fn looks_like_several_rows(cells: [Text]) -> Bool {
  cells.join(",").lines().count(line => looks_like_row(line, cells.size)) > 1
}

fn names_column(line: Str, name: Str) -> Bool {
  line.split(',').any(part => column_name(part) == name)
}

// Whether stray quotes have made a heading of the rows below it.
fn header_takes_in_row(headings: [Text], required: [Text], has_rows: Bool) -> Bool {
  text = headings.join(",")
  (first, some(rest)) = text.cut('\n') else return false

  // If the second quote is early in a row, that row's other cells pass for more headings. So their
  // number is only trusted if there's a row to confirm it.
  fewest = max(first.count(",") + 1, required.size)
  columns = if has_rows { headings.size } else { min(headings.size, fewest) }

  // A line that names one of these is the header's own, though it may have blanks too.
  named_later = required.filter(name => not names_column(first, name))
  rest.lines().any(line => {
    looks_like_row(line, columns) and not named_later.any(name => names_column(line, name))
  })
}
