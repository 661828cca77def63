// Reads the CSV files that people export from analytics or keep in a spreadsheet.
import csv
import time { Date }
import unicode

// What's wrong with an input, in words for the person who supplied it.
pub data InputError { message: Text }

pub type Row { line: Int, cells: Map<Text, Text> }

// Returns the rows that have something in one of `columns`. Other columns are ignored.
pub fn read_rows(text: Str, columns: [Str]) -> List<Row> {
  parse_rows(text, columns) catch csv.ParseError(e) {
    fail InputError { message: "line {e.line}: {e.kind.message()}" }
  }
}

fn parse_rows(text: Str, columns: [Str]) -> List<Row> {
  var reader = csv.named_reader(text, csv.guess_separator(text))
  reader.rename_columns(name => name.trim().lower_ascii())
  for column in columns {
    if not reader.names.any(name => name == column) {
      fail InputError { message: "the first line has no column called \"{column}\"" }
    }
  }

  var rows = List<Row>()
  while reader.next() {
    var cells = Map<Text, Text>()
    for column in columns {
      cells[column] = unicode.trim(reader.get(column) else panic("the header has every column"))
    }

    if cells.any((_, cell) => cell != "") { rows.push(Row { line: reader.line, cells }) }
  }

  rows
}

pub fn Row.cell(self, column: Str) -> Str {
  @cells.get(column) else panic("the column was passed to read_rows")
}

pub fn Row.date(self, column: Str) -> Date {
  Date.parse(@cell(column))
    else fail @error("{column} should look like 2026-09-28, but is \"{@cell(column)}\"")
}

pub fn Row.error(self, problem: Str) -> InputError {
  InputError { message: "line {@line}: {problem}" }
}
