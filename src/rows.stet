// Reads the rows of a CSV file as records, and says where a bad one is.
import csv

pub data BadInput { file: Text, line: Int?, message: Text }

pub fn BadInput.describe(self) -> Text {
  if @line is some(line) { "{@file}:{line}: {@message}" } else { "{@file}: {@message}" }
}

// What a row's handler fails with. `read_rows` adds the file and the line.
pub data BadRow { message: Text }

pub type Name = Text where not it.is_blank(), "can't be blank"

pub fn read_rows<T: csv.Csv + Owned>(file: Str, text: Str, handle: fn(T) fails BadRow) {
  var reader = csv.named_reader(text, ',') catch e { fail bad_csv(file, e) }
  reader.rename_columns(name => name.trim()) catch e { fail bad_csv(file, e) }

  // This is checked even if there are no rows, so that a failed export of the guests or the
  // maintenance marks isn't taken to mean that there are none.
  for column in csv.column_names<T>() {
    if not reader.names.has(column) {
      fail BadInput { file, line: none, message: "the header has no column \"{column}\"" }
    }
  }

  while (reader.next() catch e { fail bad_csv(file, e) }) {
    if reader.row.all(cell => cell.is_blank()) { continue }  // A spreadsheet's blank row.
    line = reader.line
    row = reader.decode<T>(csv.RecordOptions { trim_cells: true }) catch e {
      fail BadInput { file, line, message: "{e.column}: {e.message}" }
    }

    handle(row) catch e { fail BadInput { file, line, message: e.message } }
  }
}

fn bad_csv(file: Str, error: csv.ParseError) -> BadInput {
  BadInput { file, line: error.line, message: "{error.kind.message()}" }
}
