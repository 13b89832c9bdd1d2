// Reads the rows of a CSV file as records, and says where a bad one is.
import csv

pub data BadInput { file: Text, line: Int?, message: Text }

pub fn BadInput.describe(self) -> Text {
  if @line is some(line) { "{@file}:{line}: {@message}" } else { "{@file}: {@message}" }
}

// Why a row is refused. `Rows.locate` adds the file and the line.
pub data BadRow { message: Text }

// A file that is being read a row at a time, so that its rows needn't all be in memory.
pub type Rows<T> {
  file: Str,
  reader: csv.Reader,
  pub readonly text: Str,
  pub readonly done: ProofOnly<List<T>> = proof_only([]),
}

// Reads the header, and lends the rows below it to `use`, which reads T's columns and those in
// `also_read`. Any other heading may be repeated. The rows can't be returned, since they may borrow
// a text that is made here.
pub fn with_rows<T: csv.Csv + Owned>(
  file: Str,
  text: Str,
  also_read: [Text] = [],
  use: fn(edit Rows<T>) fails BadInput,
) {
  // This comes first, since a cut may also have left the last row malformed.
  if not text.is_empty() and not text.ends_with("\n") { fail unended_line(file, text) }

  var rewritten = ""
  reader = read_header(file, text) catch bad {
    rewritten = without_repeats(text, csv.column_names<T>() + also_read) else fail bad
    read_header(file, rewritten)
  }

  // This is checked even if there are no rows, so that a failed export of the guests or the
  // maintenance marks isn't taken to mean that there are none.
  for column in csv.column_names<T>() {
    if not reader.names.has(column) {
      fail BadInput { file, line: none, message: "the header has no column \"{column}\"" }
    }
  }

  var rows = Rows<T> { file, reader, text }
  use(edit rows)
}

fn read_header(file: Str, text: Str) -> csv.Reader {
  from text
  claim succeeds == (below_header(text) is not none)
  claim if succeeds { below_header(text) == result }

  var reader = csv.named_reader(text, ',') catch e { fail bad_csv(file, text, e) }
  if has_line_break(reader.names) { fail broken_row(file, reader.line) }
  reader.rename_columns(name => name.trim()) catch e { fail bad_csv(file, text, e) }
  reader
}

// A `csv.Reader` takes its headings from its text, and refuses any repeated one that isn't empty.
// So this empties each repeat. It returns none if one is `needed`, or if the header is malformed.
fn without_repeats(text: Str, needed: [Text]) -> Text? {
  claim if result is some(rewritten) { has_first_headings(rewritten, text) }

  // Nothing above or below the header's line changes.
  claim if result is some(rewritten) {
    rewritten.starts_with(text[..header_span(text).0])
      and rewritten.ends_with(text[header_span(text).1..])
  }

  (from, to) = header_span(text)
  [header] = (csv.rows(text[..to], ',') catch _ { return none }) else return none
  var seen = Set<Text>(), kept = List<Text>()
  for at, heading in header {
    invariant every name: Text {
      seen.has(name) == header[..at].any(earlier => earlier.trim() == name)
    }

    invariant kept == first_headings(header)[..at]

    is_first = seen.add(heading.trim())
    if not is_first and needed.has(heading.trim()) { return none }
    kept.push(if is_first { heading } else { "" })
  }

  var line = ""
  csv.add_exact_row(edit line, kept, ',', :lf)
  text[..from] + line.trim_suffix("\n") + text[to..]
}

// Where the first line that isn't empty starts and ends, without a byte-order mark or its ending.
fn header_span(text: Str) -> (Int, Int) {
  claim 0 <= result.0 <= result.1 <= text.size
  claim every at in result.0..result.1 { text[at] != '\n' }

  from = text.bytes.skip(if text.starts_with("\u{feff}") { 3 } else { 0 }, line_breaks)
  (from, from + (text.bytes[from..].find_in(line_breaks) else text.size - from))
}

// Returns each row once and in order, and then none. A malformed row is never passed over.
pub fn Rows.next<T: csv.Csv + Owned>(edit self) -> T? {
  claim if succeeds {
    @done == if result is some(row) { old @done + [row] } else { old @done }
  }

  claim @text == old @text
  claim if succeeds and (old self).is_in_step() {
    if result is none { rows_in<T>(@text) == @done } else { @is_in_step() }
  }

  while (@reader.next() catch e { fail bad_csv(@file, @text, e) }) {
    invariant @done == old @done
    invariant if rows_after<T>(@reader) succeeds {
      rows_after<T>(old @reader) == rows_after<T>(@reader)
    }

    if has_line_break(@reader.row) { fail broken_row(@file, @reader.line) }
    if @reader.row.all(cell => cell.is_blank()) { continue }  // A spreadsheet's blank row.
    row = @reader.decode<T>(csv.RecordOptions { trim_cells: true }) catch e {
      fail @locate(BadRow { message: "{e.column}: {e.message}" })
    }

    @done = proof_only(@done + [row])
    return row
  }

  none
}

// Returns the latest row's cell in a column that the file needn't have, or "" if it doesn't.
pub fn Rows.optional_cell<T>(self, column: Str) -> Text { (@reader.get(column) else "").trim() }

pub fn Rows.column_names<T>(self) -> [Text] { @reader.names }

// Says where the latest row is, or the header if no row has been read.
pub fn Rows.locate<T>(self, bad: BadRow) -> BadInput {
  BadInput { file: @file, line: @reader.line, message: bad.message }
}

fn unended_line(file: Str, text: Str) -> BadInput {
  message = "the last line has no line ending, so the file may be cut short: add a line ending if it's whole"
  BadInput { file, line: text.count("\n") + 1, message }
}

const line_breaks = ascii_set("\r\n")

// CSV allows these in a quoted cell, but then two stray quotes would make one row of several.
fn has_line_break(cells: [Text]) -> Bool {
  claim result == not is_one_line(cells)

  cells.any(cell => cell.bytes.find_in(line_breaks) is not none)
}

fn broken_row(file: Str, line: Int) -> BadInput {
  message =
    "a quote isn't closed on its line: a cell can't hold a line break, so a quote may be stray"
  BadInput { file, line, message }
}

// After a stray quote, the csv library may fail on a later line, and for some other reason.
fn bad_csv(file: Str, text: Str, error: csv.ParseError) -> BadInput {
  for at, line in text.split('\n') {
    if at == error.line { break }
    if leaves_quote_open(line) { return broken_row(file, at + 1) }
  }

  BadInput { file, line: error.line, message: "{error.kind.message()}" }
}

fn leaves_quote_open(line: Str) -> Bool {
  if not line.has('"') { return false }  // Most lines needn't be parsed again.
  _ = csv.rows(line.cut('\r').0, ',') catch e { return e.kind is :unclosed_quote }
  false
}

// The rest of this file is for the claims.

// The rows that are done, followed by those that are left, are the rows of the text.
pub spec fn Rows.is_in_step<T: csv.Csv + Owned>(self) -> Bool {
  opaque
  rest = rows_after<T>(@reader) catch _ { return true }
  all = rows_in<T>(@text) catch _ { return false }
  all == @done + rest
}

pub data Malformed {}

// Every row below the header that isn't blank, as the csv library reads it. A text has no rows
// unless each, like its header, is one whole line, so that none was cut or has swallowed another.
// Of the columns that share a heading, only the first has it.
pub spec fn rows_in<T: csv.Csv + Owned>(text: Str) -> List<T> fails Malformed {
  opaque
  if text.bytes.last() is some(byte) and byte != '\n' { fail Malformed {} }
  if below_header(text) is some(reader) { return rows_after<T>(reader) }
  rewritten = with_first_headings(text) else fail Malformed {}
  rows_after<T>(below_header(rewritten) else fail Malformed {})
}

// A reader of the rows, unless the header is malformed or repeats a heading.
spec fn below_header(text: Str) -> csv.Reader? {
  if is_one_line(try headings(text)) { start(text) } else { none }
}

spec fn rows_after<T: csv.Csv + Owned>(reader: csv.Reader) -> List<T> fails Malformed {
  decreases reader.remaining().size

  (has_row, next) = step(reader) else fail Malformed {}
  if not has_row { return [] }
  if not is_one_line(next.row) { fail Malformed {} }
  if next.row.all(cell => cell.is_blank()) { return rows_after<T>(next) }
  [record_at<T>(next) else fail Malformed {}] + rows_after<T>(next)
}

spec fn is_one_line(cells: [Text]) -> Bool {
  opaque
  every cell in cells {
    every byte in cell.bytes { byte != '\n' and byte != '\r' }
  }
}

// This also says that `with_first_headings` returns, which a claim that called it would only
// assume.
spec fn has_first_headings(rewritten: Str, text: Str) -> Bool {
  opaque
  with_first_headings(text) is some(expected) and expected == rewritten
}

// The text with its header written anew. This judges `without_repeats`, so they must stay apart.
fn with_first_headings(text: Str) -> Text? {
  from = text.bytes.skip(if text.starts_with("\u{feff}") { 3 } else { 0 }, line_breaks)
  to = from + (text.bytes[from..].find_in(line_breaks) else text.size - from)
  [header] = (csv.rows(text[..to], ',') catch _ { return none }) else return none
  var line = ""
  csv.add_exact_row(edit line, first_headings(header), ',', :lf)
  text[..from] + line.trim_suffix("\n") + text[to..]
}

// Each heading stays in its place, unless it repeats an earlier one.
fn first_headings(header: [Text]) -> List<Text> {
  List.filled_by(
    header.size,
    at => if header[..at].any(earlier => earlier.trim() == header[at].trim()) {
      ""
    } else {
      header[at]
    },
  )
}

// These aren't trimmed, which could hide a line break.
fn headings(text: Str) -> List<Text>? {
  reader = csv.named_reader(text, ',') catch _ { return none }
  reader.names
}

fn start(text: Str) -> csv.Reader? {
  var reader = csv.named_reader(text, ',') catch _ { return none }
  reader.rename_columns(name => name.trim()) catch _ { return none }
  reader
}

fn step(take reader: csv.Reader) -> (Bool, csv.Reader)? {
  has_row = reader.next() catch _ { return none }
  (has_row, reader)
}

fn record_at<T: csv.Csv + Owned>(reader: csv.Reader) -> T? {
  reader.decode<T>(csv.RecordOptions { trim_cells: true }) catch _ { return none }
}
