// Checks the void tickets against the loads around them. A void sets aside only its own row, so it
// can leave a load paid that the treasurer meant to stop.
import ./amounts { read_number }
import ./rows { Problem, Row }
import ./tickets { is_set_aside }

// These say what the checks have to find, and share nothing with them but the reading of a cell and
// a number.
pub spec fn is_load_numbered(row: Row, ticket: Int) -> Bool {
  not is_set_aside(row) and read_number(row.cell("ticket")) == ticket
}

spec fn misses_its_load(row: Row, stack: [Row]) -> Bool {
  is_set_aside(row)
    and row.cell("kg").is_empty()
    and read_number(row.cell("ticket")) is some(ticket)
    and stack.any(other => is_load_numbered(other, ticket))
}

pub spec fn are_in_doubt(stack: [Row]) -> Bool {
  opaque
  stack.any(row => misses_its_load(row, stack))
}

// `load_lines` has the first line for each load's ticket number.
pub fn doubts(stack: [Row], load_lines: Map<Int, Int>) -> List<Problem> {
  proved require every ticket: Int {
    load_lines.has(ticket) == stack.any(row => is_load_numbered(row, ticket))
  }

  claim result.is_empty() == not are_in_doubt(stack)

  stack.filter_map(row => missed_load(row, load_lines))
}

// A void row with a weight is a copy of the load, which is how a duplicate is settled.
fn missed_load(row: Row, load_lines: Map<Int, Int>) -> Problem? {
  if row.cell("status").is_empty() or not row.cell("kg").is_empty() { return none }
  ticket = try read_number(row.cell("ticket"))
  line = try load_lines.get(ticket)
  row.problem("ticket {ticket} still counts on line {line}, as this voids only its own row")
}
