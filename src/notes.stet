// A note is free text, so it can swallow something that was meant for another column.
import ./amounts { is_digits }
import ./rows { Row }

// This says what `check_note` has to refuse. They share the test for a split figure.
pub spec fn has_doubtful_note(row: Row) -> Bool {
  column_split_into_note(row) is not none or row.cell("note").lower_ascii().starts_with("void")
}

// Fails if the note of a load or a receipt puts its row in doubt.
pub fn check_note(row: Row) {
  if column_split_into_note(row) is some(column) {
    split = "a comma may have split the {column} \"{row.cell(column)},{row.cell("note")}\""
    fail row.problem("{split}, so retype the figure, or add a word to the note")
  }

  if row.cell("note").lower_ascii().starts_with("void") {
    fail row.problem("the note begins with \"void\", but a note can't void anything")
  }
}

// Returns the column whose figure may have been cut in two by a comma, with the rest in the note.
fn column_split_into_note(row: Row) -> Str? {
  if not row.has_commas { return none }
  column = try row.column_before("note")
  is_figure = column is "kg" | "yield" | "amount" and is_digits(row.cell(column))
  if is_figure and is_just_a_number(row.cell("note")) { column } else { none }
}

// Digits, with at most one point.
fn is_just_a_number(text: Str) -> Bool { text.count(".") <= 1 and is_digits(text.replace(".", "")) }
