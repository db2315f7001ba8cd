// Reads a CSV file that a person keeps in a spreadsheet, and says where any mistake is.
import csv
import printf
import time { Date }
import unicode
import ./money { Amount }
import ./records { Name }

pub data Mistake { line: Int, message: Text }

pub type Row { pub readonly line: Int, cells: Map<Text, Text> }

// A column that's read as blank if the header leaves it out. With `refuses_near_miss`, it's then a
// mistake for a heading to begin with its name.
pub data OptionalColumn { name: Str, refuses_near_miss: Bool = false }

// The header has to name all of `columns`, in any order, and headings match as names do. Columns
// that aren't asked for are ignored, and so are rows that have nothing in any column.
pub fn rows(text: Str, columns: [Str], optional: [OptionalColumn] = []) -> List<Row> {
  read_rows(text, columns, optional) catch csv.ParseError(e) {
    fail Mistake { line: e.line, message: "{e.kind.message()}" }
  }
}

fn read_rows(text: Str, required: [Str], optional: [OptionalColumn]) -> List<Row> {
  var reader = csv.reader(text, ',')
  header = (next_cells(edit reader) else []).map(cell => Name(cell))
  present = optional.filter(column => header.any(name => name.key == column.name))
  columns = required + present.map(column => column.name)
  positions = columns.map(column => position_of(column, header, reader.line))
  for column in optional {
    if column.refuses_near_miss { check_no_near_miss(column.name, header, reader.line) }
  }

  var found = List<Row>()
  while next_cells(edit reader) is some(row) {
    // An unquoted comma would move every later cell, and cut an amount short.
    if row.size != header.size {
      message = "a row has a different number of cells than the header"
      fail Mistake { line: reader.line, message }
    }

    var cells = Map<Text, Text>()
    for column in optional { cells[column.name] = "" }
    for index, column in columns { cells[column] = row[positions[index]] }
    found.push(Row { line: reader.line, cells })
  }

  found
}

// Returns the next row that has anything in it.
fn next_cells(edit reader: csv.Reader) -> List<Text>? {
  while reader.next() {
    cells = reader.row.map(cell => tidy(cell))
    if cells.any(cell => not cell.is_empty()) { return cells }
  }

  none
}

fn position_of(column: Str, header: [Name], line: Int) -> Size {
  if header.count(name => name.key == column) > 1 {
    fail Mistake { line, message: "the header has two columns named \"{column}\"" }
  }

  header.find_where(name => name.key == column)
    else fail Mistake { line, message: "the header has no column named \"{column}\"" }
}

// Ignoring a heading that was meant for this column would silently lose what's under it.
fn check_no_near_miss(column: Str, header: [Name], line: Int) {
  if header.any(name => name.key == column) { return }

  heading = header.first_where(name => name.key.starts_with(column)) else return
  message = "the header has \"{heading.text}\", but no column named \"{column}\". "
    + "Rename it, or if it holds something else, add a blank \"{column}\" column."
  fail Mistake { line, message }
}

// Puts a cell on one line, so that it can't pass for a line of the statement or steer a terminal.
fn tidy(cell: Str) -> Text { printf.replace_control_chars(unicode.words(cell).join(" ")) }

pub fn Row.text(self, column: Str) -> Text {
  @cells.get(column) else panic("only the columns that were asked for are read")
}

pub fn Row.mistake(self, message: Str) -> Mistake { Mistake { line: @line, message } }

// Returns none for a blank cell, and fails if `parse` refuses any other.
pub fn Row.optional<T: Owned>(self, column: Str, expected: Str, parse: fn(Str) -> T?) -> T? {
  cell = @text(column)
  if cell.is_empty() { return none }
  value = parse(cell) else fail @mistake("{column} must be {expected}, but is \"{cell}\"")
  value
}

pub fn Row.required<T: Owned>(self, column: Str, expected: Str, parse: fn(Str) -> T?) -> T {
  @optional(column, expected, parse) else fail @blank(column)
}

pub fn Row.blank(self, column: Str) -> Mistake { @mistake("{column} can't be blank") }

pub fn Row.optional_name(self, column: Str) -> Name? {
  name = Name(@text(column))
  if name.key.is_empty() { none } else { name }
}

pub fn Row.name(self, column: Str) -> Name { @optional_name(column) else fail @blank(column) }

pub fn Row.optional_date(self, column: Str) -> Date? {
  @optional(column, "a date such as 2026-12-31", cell => Date.read(cell))
}

pub fn Row.date(self, column: Str) -> Date { @optional_date(column) else fail @blank(column) }

pub fn Row.optional_amount(self, column: Str) -> Amount? {
  @optional(column, "an amount such as 1200.50, and not negative", cell => money.parse(cell))
}

pub fn Row.amount(self, column: Str) -> Amount { @optional_amount(column) else fail @blank(column) }
