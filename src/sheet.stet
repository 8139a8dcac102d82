// Reads the rows of a CSV file that was saved from a spreadsheet, and says where a mistake is.
import csv { Csv }
import ./spelling { plain_form }

const separators: List<csv.Separator> = [',', ';', '\t', '|']

// A row breaks a rule. `each_row` adds where the row is.
pub data Refusal { reason: Text }

pub data Mistake { file: Text, line: Int, reason: Text }

// Passes each row to `handle`, with the number of its line. The header may lack `optional_columns`.
pub fn each_row<Row: Csv + Owned>(
  file: Str,
  text: Str,
  optional_columns: [Str] = [],
  handle: fn(Row, Int) fails Refusal,
) {
  var line = 1
  {
    columns = csv.column_names<Row>()
    separator = separator_of(text, columns)
    header = header_naming(columns, optional_columns, text, separator)

    // The file's own header becomes a row to skip, and each of its lines moves down by one.
    with_header = "{header}\n{text.trim_prefix("\u{feff}")}"
    var reader = csv.named_reader(with_header, separator)
    _ = reader.next()
    while reader.next() {
      line = reader.line - 1
      if reader.row.all(cell => cell.is_blank()) { continue }
      handle(decode_row<Row>(reader, optional_columns), line)
    }
  } catch failure {
    fail match failure {
      csv.ParseError(error) => Mistake {
        file,
        line: error.line - 1,
        reason: "{error.kind.message()}",
      }
      csv.RecordError(error) => {
        hint = if error.hint.is_empty() { "" } else { " ({error.hint})" }
        Mistake { file, line, reason: "{error.column}: {error.message}{hint}" }
      }
      Refusal(refusal) => Mistake { file, line, reason: refusal.reason }
    }
  }
}

fn headings_in(text: Str, separator: csv.Separator) -> List<Text> {
  var reader = csv.reader(text, separator)
  _ = reader.next() catch error { fail Refusal { reason: "{error.kind.message()}" } }
  reader.row.map(heading => plain_form(heading.trim()))
}

// The one that finds the most of the columns in the header. A cell further down may hold anything.
fn separator_of(text: Str, columns: [Text]) -> csv.Separator {
  separators.max_by(separator => {
    headings = headings_in(text, separator) catch _ { return 0 }
    columns.count(column => headings.has(column))
  }) else never
}

// A header for the text that leaves all other columns unnamed, since csv refuses a repeated name.
fn header_naming(
  columns: [Text],
  optional_columns: [Str],
  text: Str,
  separator: csv.Separator,
) -> Text {
  headings = headings_in(text, separator)
  for column in columns {
    match headings.count(heading => heading == column) {
      0 if optional_columns.has(column) => {}
      0 => fail Refusal { reason: "there's no column named {column}" }
      1 => {}
      else => fail Refusal { reason: "two columns are named {column}" }
    }
  }

  headings.map(heading => if columns.has(heading) { heading } else { "" }).join("{Char(separator)}")
}

// With no decimal mark named, csv refuses a number such as 1.500 between semicolons. Its message is
// meant for a programmer, so a second try tells that mistake from the others.
fn decode_row<Row: Csv + Owned>(reader: csv.Reader, optional_columns: [Str]) -> Row {
  options = csv.RecordOptions { allow_missing: optional_columns, trim_cells: true }
  reader.decode<Row>(options) catch error {
    _ = reader.decode<Row>(csv.RecordOptions { ..options, decimal_mark: :point })
    fail Refusal {
      reason: "{error.column}: the point may group thousands (write 1.500 as 1500 or as 1.5000)",
    }
  }
}
