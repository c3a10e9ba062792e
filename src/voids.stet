// Checks the void tickets against the loads around them. A void sets aside only its own row, so it
// can leave a load paid that the treasurer meant to stop, or take away the sample for a "same".
import ./amounts { read_number }
import ./rows { Problem, Row }
import ./ticket_rules { are_in_doubt, has_load_in, is_load_numbered, passes_over }

// `load_lines` has the first line for each load's ticket number.
pub fn doubts(stack: [Row], load_lines: Map<Int, Int>) -> List<Problem> {
  proved require every ticket: Int {
    load_lines.has(ticket) == stack.any(row => is_load_numbered(row, ticket))
  }

  claim result.is_empty() == not are_in_doubt(stack)

  stack.filter_map(row => missed_load(row, load_lines)) + lost_samples(stack)
}

// A void row with a weight is a copy of the load, which is how a duplicate is settled.
fn missed_load(row: Row, load_lines: Map<Int, Int>) -> Problem? {
  if row.cell("status").is_empty() or not row.cell("kg").is_empty() { return none }
  ticket = try read_number(row.cell("ticket"))
  line = try load_lines.get(ticket)
  row.problem("ticket {ticket} still counts on line {line}, as this voids only its own row")
}

fn lost_samples(stack: [Row]) -> List<Problem> {
  claim result.is_empty()
    == not stack.any(load => stack.any(void => passes_over(load, void, stack)))

  entries = sorted_entries(stack)

  // These restate the rule about rows as one about entries.
  prove every row in stack {
    if entry_on(row) is some(entry) { entries.has(entry) }
  }

  prove every entry in entries { stack.any(row => entry_on(row) == entry) }
  prove every own in entries {
    every void in entries {
      has_load_in(stack, own.member, void.ticket, own.ticket) == entries.any(
        each => each.is_load
          and each.member == own.member
          and void.ticket <= each.ticket < own.ticket
      )
    }
  }

  prove stack.any(load => stack.any(void => passes_over(load, void, stack))) == entries.any(
    own => own.is_load
      and own.says_same
      and entries.any(void => is_void_since_previous(void, own, entries))
  )
  entries.filter_map(entry => lost_sample(entry, entries))
}

// A load or a void ticket. One that has a problem of its own counts too.
data Entry { member: Int, ticket: Int, is_load: Bool, says_same: Bool, line: Int }

fn entry_on(row: Row) -> Entry? {
  status = row.cell("status")
  if not status.is_empty() and not status.equals_no_case_ascii("void") { return none }
  Entry {
    member: try read_number(row.cell("member")),
    ticket: try read_number(row.cell("ticket")),
    is_load: status.is_empty(),
    says_same: row.cell("yield").equals_no_case_ascii("same"),
    line: row.line,
  }
}

spec fn are_in_order(entries: [Entry]) -> Bool {
  every b, later in entries {
    every a in 0..b {
      (entries[a].member, entries[a].ticket, entries[a].is_load)
        <= (later.member, later.ticket, later.is_load)
    }
  }
}

spec fn is_void_since_previous(void: Entry, own: Entry, entries: [Entry]) -> Bool {
  not void.is_load
    and void.member == own.member
    and void.ticket < own.ticket
    and not entries.any(
      each => each.is_load and each.member == own.member and void.ticket <= each.ticket < own.ticket
    )
}

// A load comes after its void copies, so they're never between it and the next one.
fn sorted_entries(stack: [Row]) -> List<Entry> {
  claim are_in_order(result)
  claim is_permutation(result, stack.filter_map(row => entry_on(row)))

  var entries = stack.filter_map(row => entry_on(row))
  entries.sort_by(entry => (entry.member, entry.ticket, entry.is_load))
  entries
}

fn lost_sample(entry: Entry, entries: [Entry]) -> Problem? {
  if not (entry.is_load and entry.says_same) { return none }
  void = try void_just_before(entry, entries)
  message =
    "void ticket {void} is between this \"same\" and its previous load, so type the yield in"
  Problem { line: entry.line, message }
}

// Returns the member's next lower ticket number, if that one is only void.
fn void_just_before(own: Entry, entries: [Entry]) -> Int? {
  claim if are_in_order(entries) {
    (result is not none) == entries.any(void => is_void_since_previous(void, own, entries))
  }

  at = entries.partition_point(entry => (entry.member, entry.ticket) < (own.member, own.ticket))
  nearest = try entries[..at].last()
  if nearest.member == own.member and not nearest.is_load { nearest.ticket } else { none }
}
