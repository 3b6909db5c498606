// Reads a CSV file a row at a time, and says which line and column is wrong when one is.
import csv
import time
import unicode
import ./limits { Celsius }

pub data BadLine { line: Int, message: Text }

pub type Sheet { rows: csv.Reader, names: List<Text> }

const absolute_zero: Celsius = -273.15

// A file that was cut off can still be valid CSV, with 3 in place of 30.5.
pub fn check_ending(file: [u8]) {
  if file.is_empty() or file.ends_with("\n") { return }
  fail BadLine {
    line: file.count(byte => byte == '\n') + 1,
    message: "the last line doesn't end with a line break, so the file may be cut off. "
      + "If it's whole, add one",
  }
}

// The header needs each of `columns` once, in any order and any case, and may have each of
// `optional` once. It may have any others too, even with one name twice, which csv.named_reader
// would refuse. But if it lacks an optional one, no heading may contain that name.
pub fn Sheet.new(text: Str, columns: [Str], optional: [Str] = []) -> Sheet {
  var rows = csv.reader(text, ',')
  has_header = next_row(edit rows)
  names = if has_header { rows.row.map(name => unicode.trim(name).lower_ascii()) } else { [] }
  for column in columns + optional {
    match names.count(name => name == column) {
      0 if optional.has(column) => if names.find_where(name => name.contains(column)) is some(at) {
        fail misnamed(rows.line, unicode.trim(rows.row[at]), column)
      }
      0 => fail BadLine { line: rows.line, message: "the header has no column named {column}" }
      1 => {}
      else => fail malformed(csv.ParseError { line: rows.line, kind: :duplicate_column })
    }
  }

  Sheet { rows, names }
}

// An optional column isn't missed, so one whose heading is only nearly right would go unread.
fn misnamed(line: Int, heading: Str, column: Str) -> BadLine {
  BadLine {
    line,
    message: "the header has \"{heading}\" but no column named {column}, so rename that column. "
      + "Call it {column} if that's what it is, and otherwise leave that word out",
  }
}

// CSV lets a quoted cell span lines, but then two stray quotes would swallow the rows between them.
fn next_row(edit rows: csv.Reader) -> Bool {
  has_row = rows.next() catch e {
    fail if e.line > rows.line { broken_cell(rows.line) } else { malformed(e) }
  }

  if has_row and rows.row.any(cell => cell.has('\n') or cell.has('\r')) {
    fail broken_cell(rows.line)
  }

  has_row
}

fn broken_cell(line: Int) -> BadLine {
  BadLine {
    line,
    message: "a cell has a line break in it, so a stray quote may hide rows. "
      + "Remove the quote or the break",
  }
}

fn malformed(error: csv.ParseError) -> BadLine {
  BadLine { line: error.line, message: "{error.kind.message()}" }
}

// Moves to the next row, or returns false at the end. Spreadsheets often save rows that have only
// commas, so those count as blank lines.
pub fn Sheet.next(edit self) -> Bool {
  while next_row(edit @rows) {
    if @rows.row.size != @names.size {
      fail malformed(csv.ParseError { line: @rows.line, kind: :wrong_cell_count })
    }

    if not @rows.row.all(cell => cell.is_blank()) { return true }
  }

  false
}

pub fn Sheet.line(self) -> Int { @rows.line }

pub fn Sheet.problem(self, message: Str) -> BadLine { BadLine { line: @line(), message } }

pub fn Sheet.has(self, column: Str) -> Bool { @names.any(name => name == column) }

// For a column that only some rows need, so that the header is only at fault if there's such a row.
pub fn Sheet.need(self, column: Str) {
  match @names.count(name => name == column) {
    0 => fail @problem("this row needs a column named {column}, but the header has none")
    1 => {}
    else => fail @problem("this row needs the column {column}, but the header has it twice")
  }
}

pub fn Sheet.cell(self, column: Str) -> Str {
  at = @names.find_where(name => name == column) else panic("the header has the column")
  unicode.trim(@rows.row[at])
}

pub fn Sheet.expected(self, column: Str, wanted: Str) -> BadLine {
  found = if @cell(column).is_empty() { "it's blank" } else { "it's \"{@cell(column)}\"" }
  @problem("{column} should be {wanted}, but {found}")
}

// Names end up in the report, so one mustn't be able to redraw the terminal or forge a line.
pub fn Sheet.name(self, column: Str) -> Str {
  name = @cell(column)
  if name.is_empty() { fail @expected(column, "a name") }
  for letter in name.chars {
    if letter.is_unsafe_to_print() { fail @problem("{column} has a control character in it") }
  }

  name
}

pub fn Sheet.time(self, column: Str) -> Moment {
  time.parse(@cell(column))
    else fail @expected(column, "a time with its zone, such as 2027-01-04T08:30:00Z")
}

pub fn Sheet.duration(self, column: Str) -> Duration {
  if time.parse_duration(@cell(column)) is some(length) and length >= 0s { return length }
  fail @expected(column, "a length of time, such as 0m, 1h30m or 3d")
}

// Some loggers write a number such as -999 when their probe fails, and that isn't a temperature.
pub fn Sheet.celsius(self, column: Str) -> Celsius {
  celsius = Celsius.read(@cell(column)) else fail @expected(
    column,
    "a number such as 4.5, with at most {Celsius.places} decimal places",
  )
  if celsius < absolute_zero { fail @expected(column, "above absolute zero") }
  celsius
}
