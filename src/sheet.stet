// Reads the rows of a CSV file that was saved from a spreadsheet, and says where a mistake is.
import csv { Csv }

// A row breaks a rule. `each_row` adds where the row is.
pub data Refusal { reason: Text }

pub data Mistake { file: Text, line: Int, reason: Text }

// Passes each row to `handle`, with the number of its line.
pub fn each_row<Row: Csv + Owned>(file: Str, text: Str, handle: fn(Row, Int) fails Refusal) {
  var line = 1
  {
    var reader = csv.named_reader(text, csv.guess_separator(text))
    reader.rename_columns(name => name.trim().lower_ascii())
    for column in csv.column_names<Row>() {
      if not reader.names.has(column) {
        fail Refusal { reason: "there's no column named {column}" }
      }
    }

    while reader.next() {
      line = reader.line
      if reader.row.all(cell => cell.is_blank()) { continue }
      handle(decode_row<Row>(reader), line)
    }
  } catch failure {
    fail match failure {
      csv.ParseError(error) => Mistake { file, line: error.line, reason: "{error.kind.message()}" }
      csv.RecordError(error) => {
        hint = if error.hint.is_empty() { "" } else { " ({error.hint})" }
        Mistake { file, line, reason: "{error.column}: {error.message}{hint}" }
      }
      Refusal(refusal) => Mistake { file, line, reason: refusal.reason }
    }
  }
}

// With no decimal mark named, csv refuses a number such as 1.500 between semicolons. Its message is
// meant for a programmer, so a second try tells that mistake from the others.
fn decode_row<Row: Csv + Owned>(reader: csv.Reader) -> Row {
  reader.decode<Row>(csv.RecordOptions { trim_cells: true }) catch error {
    _ = reader.decode<Row>(csv.RecordOptions { trim_cells: true, decimal_mark: :point })
    fail Refusal {
      reason: "{error.column}: the point may group thousands (write 1.500 as 1500 or as 1.5000)",
    }
  }
}
