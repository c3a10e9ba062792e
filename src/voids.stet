// Checks the void tickets against the loads around them. A void sets aside only its own row, so it
// can leave a load paid that the treasurer meant to stop, or take away the sample for a "same".
import ./amounts { read_number }
import ./rows { Problem, Row }
import ./tickets { is_set_aside, numbers_on, says_same }

// These say what the checks have to find, and share nothing with them but the reading of a cell and
// a number.
pub spec fn is_load_numbered(row: Row, ticket: Int) -> Bool {
  not is_set_aside(row) and read_number(row.cell("ticket")) == ticket
}

spec fn misses_its_load(row: Row, stack: [Row]) -> Bool {
  is_set_aside(row)
    and row.cell("kg").is_empty()
    and read_number(row.cell("ticket")) is some(ticket)
    and stack.any(other => is_load_numbered(other, ticket))
}

// The member and the ticket, if the row is void.
spec fn void_numbers_on(row: Row) -> (Int, Int)? {
  if not row.cell("status").equals_no_case_ascii("void") { return none }
  (try read_number(row.cell("member")), try read_number(row.cell("ticket")))
}

// The member has a load that's numbered `from` or more, and less than `to`.
spec fn has_load_in(stack: [Row], member: Int, from: Int, to: Int) -> Bool {
  stack.any(
    row => numbers_on(row) is some((owner, ticket)) and owner == member and from <= ticket < to
  )
}

// The load says "same", and the void ticket is strictly between it and its previous load.
spec fn passes_over(load: Row, void: Row, stack: [Row]) -> Bool {
  says_same(load)
    and numbers_on(load) is some((member, ticket))
    and void_numbers_on(void) is some((owner, number))
    and owner == member
    and number < ticket
    and not has_load_in(stack, member, number, ticket)
}

pub spec fn are_in_doubt(stack: [Row]) -> Bool {
  opaque
  stack.any(row => misses_its_load(row, stack))
    or stack.any(load => stack.any(void => passes_over(load, void, stack)))
}

// `load_lines` has the first line for each load's ticket number.
pub fn doubts(stack: [Row], load_lines: Map<Int, Int>) -> List<Problem> {
  proved require every ticket: Int {
    load_lines.has(ticket) == stack.any(row => is_load_numbered(row, ticket))
  }

  claim result.is_empty() == not are_in_doubt(stack)

  entries = sorted_entries(stack)
  stack.filter_map(row => missed_load(row, load_lines))
    + entries.filter_map(entry => lost_sample(entry, entries))
}

// A void row with a weight is a copy of the load, which is how a duplicate is settled.
fn missed_load(row: Row, load_lines: Map<Int, Int>) -> Problem? {
  if row.cell("status").is_empty() or not row.cell("kg").is_empty() { return none }
  ticket = try read_number(row.cell("ticket"))
  line = try load_lines.get(ticket)
  row.problem("ticket {ticket} still counts on line {line}, as this voids only its own row")
}

// A load or a void ticket. One that has a problem of its own counts too.
data Entry { member: Int, ticket: Int, is_load: Bool, says_same: Bool, line: Int }

fn entry_on(row: Row) -> Entry? {
  status = row.cell("status")
  if not status.is_empty() and not status.equals_no_case_ascii("void") { return none }
  Entry {
    member: try read_number(row.cell("member")),
    ticket: try read_number(row.cell("ticket")),
    is_load: status.is_empty(),
    says_same: row.cell("yield").equals_no_case_ascii("same"),
    line: row.line,
  }
}

// A load comes after its void copies, so they're never between it and the next one.
fn sorted_entries(stack: [Row]) -> List<Entry> {
  var entries = stack.filter_map(row => entry_on(row))
  entries.sort_by(entry => (entry.member, entry.ticket, entry.is_load))
  entries
}

fn lost_sample(entry: Entry, entries: [Entry]) -> Problem? {
  if not (entry.is_load and entry.says_same) { return none }
  void = try void_just_before(entry, entries)
  message =
    "void ticket {void} is between this \"same\" and its previous load, so type the yield in"
  Problem { line: entry.line, message }
}

// Returns the member's next lower ticket number, if that one is only void.
fn void_just_before(own: Entry, entries: [Entry]) -> Int? {
  at = entries.partition_point(entry => (entry.member, entry.ticket) < (own.member, own.ticket))
  nearest = try entries[..at].last()
  if nearest.member == own.member and not nearest.is_load { nearest.ticket } else { none }
}
