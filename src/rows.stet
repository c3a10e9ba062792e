// Reads a spreadsheet's CSV into rows of named cells, and describes what's wrong with one.
import csv
import printf
import unicode
import ./held { Cause, Held, Problem }

pub type Row {
  pub readonly line: Int,
  pub readonly has_commas: Bool,  // between its cells
  cells: Map<Text, Text>,         // in the order of the file's columns
}

// An optional column that the file leaves out reads as blank.
pub fn Row.cell(self, column: Str) -> Str { @cells.get(column) else "" }

// Returns none if the column is the first, or the file leaves it out.
pub fn Row.column_before(self, column: Str) -> Str? {
  at = try @cells.position(column)
  if at > 0 { @cells.key_at(at - 1) } else { none }
}

// A row that's moved keeps its cells and changes its line, so proofs about order compare these.
pub spec fn Row.without_line(self) -> Row { Row { ..self, line: 0 } }

pub fn Row.problem(self, take message: Text) -> Problem { Problem { line: @line, message } }

// Returns the rows that aren't blank. A column that isn't listed is refused, since it may be a
// misspelling of an optional one. `file` is the cause that it fails with.
pub fn read(file: Cause, text: Str, required: [Str], optional: [Str] = []) -> List<Row> {
  read_cells(file, text, required, optional) catch csv.ParseError(e) {
    fail Held.by(file, [Problem { line: e.line, message: "{e.kind.message()}" }])
  }
}

fn read_cells(file: Cause, text: Str, required: [Str], optional: [Str]) -> List<Row> {
  separator = separator_of(text)
  var reader = csv.named_reader(text, separator)
  reader.rename_columns(name => unicode.name_key(name))
  problems = header_problems(reader.names, required, optional)
  if not problems.is_empty() { fail Held.overall(file, problems) }

  var rows = List<Row>()
  while reader.next() {
    // Two stray quotes, such as ditto marks, would make one cell of all the rows between them.
    if reader.row.any(cell => cell.has('\n') or cell.has('\r')) {
      message = "a cell in quotes runs over several lines, so it may be hiding other rows"
      fail Held.by(file, [Problem { line: reader.line, message }])
    }

    var cells = Map<Text, Text>()
    for at, name in reader.names { cells[name] = tidy(reader.row[at]) }
    if cells.any((_, cell) => not cell.is_empty()) {
      rows.push(Row { line: reader.line, has_commas: separator == ',', cells })
    }
  }

  rows
}

// Only the header has a say, so that the order of the rows can't change how they're read. Tabs
// beside another separator are just there to line up the columns.
pub fn separator_of(text: Str) -> csv.Separator {
  (header, _) = text.trim_prefix("\u{feff}").trim_start().cut('\n')
  has_another = header.bytes.any(byte => byte is ',' | ';' | '|')
  csv.guess_separator(if has_another { header.replace("\t", "") } else { header })
}

fn header_problems(names: [Text], required: [Str], optional: [Str]) -> List<Text> {
  missing = required.filter(column => not names.any(name => name == column))
  unknown = names.filter(name => not required.has(name) and not optional.has(name))
  missing.map(column => "the column \"{column}\" is missing")
    + unknown.map(name => "the column \"{tidy(name)}\" is unknown")
}

// Evens out the spaces in a cell, and keeps it from disturbing a statement or a terminal.
fn tidy(cell: Str) -> Text { printf.replace_control_chars(unicode.words(cell).join(" ")) }
