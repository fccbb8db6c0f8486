// Reads the agent's CSV files, and words a mistake in one so that she can find it.
import csv
import unicode

// Something that's wrong with what the agent gave the program.
pub data BadInput { message: Text }

// One row of a file. Its cells are trimmed, and are found by their columns' names.
pub type Row { file: Text, line: Size, cells: Map<Text, Text> }

pub fn Row.problem(self, message: Str) -> BadInput {
  BadInput { message: "{@file}, line {@line}: {message}" }
}

pub spec fn Row.cell(self, column: Str) -> Str? { @cells.get(column) }

// `column` has to be one of those that `rows` was given.
pub fn Row.text(self, column: Str) -> Str {
  claim if succeeds { @cell(column) == result }

  cell = @cells.get(column) else panic("`rows` wasn't asked for the column {column}")
  if cell.is_empty() { fail @problem("{column} is empty") }
  if cell.chars.any(char => char.is_unsafe_to_print() or char is '\n' | '\r' | '\t') {
    fail @problem("{column} has a line break or another control character")
  }

  cell
}

pub fn Row.count(self, column: Str) -> Size {
  cell = @text(column)
  if cell.to_int() is some(number) and Size.of(number) is some(count) { return count }
  fail @problem("{column} must be a whole number, 0 or more, but is {cell}")
}

// Reads a code such as FRA or LH400. Codes become parts of file names, so they're kept plain.
pub fn Row.code(self, column: Str) -> Text {
  cell = @text(column)
  code = cell.replace(" ", "").upper_ascii()
  if not code.bytes.all(byte => byte.is_letter() or byte.is_digit()) {
    fail @problem("{column} must be letters and digits, but is {cell}")
  }

  code
}

pub spec fn has_code(row: Row, column: Str, code: Str) -> Bool {
  row.code(column) returns found and found == code
}

// Reads a file that has a header with at least these columns, in any order and in either case.
pub fn rows(file: Str, text: Str, columns: [Str]) -> List<Row> {
  read_rows(file, text, columns) catch csv.ParseError(e) {
    fail BadInput { message: "{file}, line {e.line}: {e.kind.message()}" }
  }
}

fn read_rows(file: Str, text: Str, columns: [Str]) -> List<Row> {
  var reader = csv.named_reader(text, csv.guess_separator(text)), found = List<Row>()
  reader.rename_columns(name => name.trim().lower_ascii())
  for column in columns {
    if not reader.names.has(column) { fail BadInput { message: "{file} has no column {column}" } }
  }

  while reader.next() {
    if reader.row.all(cell => cell.is_blank()) { continue }
    var cells = Map<Text, Text>()
    for at, name in reader.names { cells[name] = unicode.trim(reader.row[at]) }
    found.push(Row { file, line: reader.line, cells })
  }

  found
}
