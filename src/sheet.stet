// Reads a CSV file that a person keeps in a spreadsheet, and says where any mistake is.
import csv
import printf
import time { Date }
import unicode
import ./money { Amount }
import ./records { Name }

pub data Mistake { line: Int, message: Text }

pub type Row { pub readonly line: Int, cells: Map<Text, Text> }

// The header has to name all of `columns`, in any order and case. Other columns are ignored, and so
// are rows that have nothing in any column.
pub fn rows(text: Str, columns: [Str]) -> List<Row> {
  read_rows(text, columns) catch csv.ParseError(e) {
    fail Mistake { line: e.line, message: "{e.kind.message()}" }
  }
}

fn read_rows(text: Str, columns: [Str]) -> List<Row> {
  var reader = csv.named_reader(text, ',')
  reader.rename_columns(name => tidy(name).lower_ascii())
  for column in columns {
    if not reader.names.any(name => name == column) {
      fail Mistake { line: 1, message: "the header has no column named \"{column}\"" }
    }
  }

  var found = List<Row>()
  while reader.next() {
    if reader.row.all(cell => tidy(cell).is_empty()) { continue }
    var cells = Map<Text, Text>()
    for column in columns {
      cells[column] = tidy(reader.get(column) else panic("the header has every column"))
    }

    found.push(Row { line: reader.line, cells })
  }

  found
}

// Puts a cell on one line, so that it can't pass for a line of the statement or steer a terminal.
fn tidy(cell: Str) -> Text { printf.replace_control_chars(unicode.words(cell).join(" ")) }

pub fn Row.text(self, column: Str) -> Text {
  @cells.get(column) else panic("only the columns that were asked for are read")
}

pub fn Row.mistake(self, message: Str) -> Mistake { Mistake { line: @line, message } }

// Returns none for a blank cell, and fails if `parse` refuses any other.
pub fn Row.optional<T: Owned>(self, column: Str, expected: Str, parse: fn(Str) -> T?) -> T? {
  cell = @text(column)
  if cell.is_empty() { return none }
  value = parse(cell) else fail @mistake("{column} must be {expected}, but is \"{cell}\"")
  value
}

pub fn Row.required<T: Owned>(self, column: Str, expected: Str, parse: fn(Str) -> T?) -> T {
  @optional(column, expected, parse) else fail @blank(column)
}

pub fn Row.blank(self, column: Str) -> Mistake { @mistake("{column} can't be blank") }

pub fn Row.optional_name(self, column: Str) -> Name? {
  name = Name(@text(column))
  if name.key.is_empty() { none } else { name }
}

pub fn Row.name(self, column: Str) -> Name { @optional_name(column) else fail @blank(column) }

pub fn Row.optional_date(self, column: Str) -> Date? {
  @optional(column, "a date such as 2026-12-31", cell => Date.read(cell))
}

pub fn Row.date(self, column: Str) -> Date { @optional_date(column) else fail @blank(column) }

pub fn Row.optional_amount(self, column: Str) -> Amount? {
  @optional(column, "an amount such as 1200.50, and not negative", cell => money.parse(cell))
}

pub fn Row.amount(self, column: Str) -> Amount { @optional_amount(column) else fail @blank(column) }
