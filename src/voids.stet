// Checks the void tickets against the loads around them. A void sets aside only its own row, so it
// can leave a load paid that the treasurer meant to stop, or take away the sample for a "same".
import ./amounts { read_number }
import ./loads {
  Load, Weighing, can_have_yields, is_first_from, loads_for, only_same_carries_a_yield,
}
import ./rows { Problem, Row }
import ./terms { Terms }
import ./tickets {
  Voided, every_load_is_weighed, is_set_aside, is_settled, numbers_on, says_same, voided_on,
  weighing_on, weighings_on,
}

// These say what the checks have to find, and share nothing with them but the reading of a cell and
// a number.
pub spec fn is_load_numbered(row: Row, ticket: Int) -> Bool {
  not is_set_aside(row) and read_number(row.cell("ticket")) == ticket
}

spec fn misses_its_load(row: Row, stack: [Row]) -> Bool {
  is_set_aside(row)
    and row.cell("kg").is_empty()
    and read_number(row.cell("ticket")) is some(ticket)
    and stack.any(other => is_load_numbered(other, ticket))
}

// The member and the ticket, if the row is void.
spec fn void_numbers_on(row: Row) -> (Int, Int)? {
  if not row.cell("status").equals_no_case_ascii("void") { return none }
  (try read_number(row.cell("member")), try read_number(row.cell("ticket")))
}

// The member has a load that's numbered `from` or more, and less than `to`.
spec fn has_load_in(stack: [Row], member: Int, from: Int, to: Int) -> Bool {
  stack.any(
    row => numbers_on(row) is some((owner, ticket)) and owner == member and from <= ticket < to
  )
}

// The load says "same", and the void ticket is strictly between it and its previous load.
spec fn passes_over(load: Row, void: Row, stack: [Row]) -> Bool {
  says_same(load)
    and numbers_on(load) is some((member, ticket))
    and void_numbers_on(void) is some((owner, number))
    and owner == member
    and number < ticket
    and not has_load_in(stack, member, number, ticket)
}

pub spec fn are_in_doubt(stack: [Row]) -> Bool {
  opaque
  stack.any(row => misses_its_load(row, stack))
    or stack.any(load => stack.any(void => passes_over(load, void, stack)))
}

// `load_lines` has the first line for each load's ticket number.
pub fn doubts(stack: [Row], load_lines: Map<Int, Int>) -> List<Problem> {
  proved require every ticket: Int {
    load_lines.has(ticket) == stack.any(row => is_load_numbered(row, ticket))
  }

  claim result.is_empty() == not are_in_doubt(stack)

  stack.filter_map(row => missed_load(row, load_lines)) + lost_samples(stack)
}

// A void row with a weight is a copy of the load, which is how a duplicate is settled.
fn missed_load(row: Row, load_lines: Map<Int, Int>) -> Problem? {
  if row.cell("status").is_empty() or not row.cell("kg").is_empty() { return none }
  ticket = try read_number(row.cell("ticket"))
  line = try load_lines.get(ticket)
  row.problem("ticket {ticket} still counts on line {line}, as this voids only its own row")
}

fn lost_samples(stack: [Row]) -> List<Problem> {
  claim result.is_empty()
    == not stack.any(load => stack.any(void => passes_over(load, void, stack)))

  entries = sorted_entries(stack)

  // These restate the rule about rows as one about entries.
  prove every row in stack {
    if entry_on(row) is some(entry) { entries.has(entry) }
  }

  prove every entry in entries { stack.any(row => entry_on(row) == entry) }
  prove every own in entries {
    every void in entries {
      has_load_in(stack, own.member, void.ticket, own.ticket) == entries.any(
        each => each.is_load
          and each.member == own.member
          and void.ticket <= each.ticket < own.ticket
      )
    }
  }

  prove stack.any(load => stack.any(void => passes_over(load, void, stack))) == entries.any(
    own => own.is_load
      and own.says_same
      and entries.any(void => is_void_since_previous(void, own, entries))
  )
  entries.filter_map(entry => lost_sample(entry, entries))
}

// A load or a void ticket. One that has a problem of its own counts too.
data Entry { member: Int, ticket: Int, is_load: Bool, says_same: Bool, line: Int }

fn entry_on(row: Row) -> Entry? {
  status = row.cell("status")
  if not status.is_empty() and not status.equals_no_case_ascii("void") { return none }
  Entry {
    member: try read_number(row.cell("member")),
    ticket: try read_number(row.cell("ticket")),
    is_load: status.is_empty(),
    says_same: row.cell("yield").equals_no_case_ascii("same"),
    line: row.line,
  }
}

spec fn are_in_order(entries: [Entry]) -> Bool {
  every b, later in entries {
    every a in 0..b {
      (entries[a].member, entries[a].ticket, entries[a].is_load)
        <= (later.member, later.ticket, later.is_load)
    }
  }
}

spec fn is_void_since_previous(void: Entry, own: Entry, entries: [Entry]) -> Bool {
  not void.is_load
    and void.member == own.member
    and void.ticket < own.ticket
    and not entries.any(
      each => each.is_load and each.member == own.member and void.ticket <= each.ticket < own.ticket
    )
}

// A load comes after its void copies, so they're never between it and the next one.
fn sorted_entries(stack: [Row]) -> List<Entry> {
  claim are_in_order(result)
  claim is_permutation(result, stack.filter_map(row => entry_on(row)))

  var entries = stack.filter_map(row => entry_on(row))
  entries.sort_by(entry => (entry.member, entry.ticket, entry.is_load))
  entries
}

fn lost_sample(entry: Entry, entries: [Entry]) -> Problem? {
  if not (entry.is_load and entry.says_same) { return none }
  void = try void_just_before(entry, entries)
  message =
    "void ticket {void} is between this \"same\" and its previous load, so type the yield in"
  Problem { line: entry.line, message }
}

// Returns the member's next lower ticket number, if that one is only void.
fn void_just_before(own: Entry, entries: [Entry]) -> Int? {
  claim if are_in_order(entries) {
    (result is not none) == entries.any(void => is_void_since_previous(void, own, entries))
  }

  at = entries.partition_point(entry => (entry.member, entry.ticket) < (own.member, own.ticket))
  nearest = try entries[..at].last()
  if nearest.member == own.member and not nearest.is_load { nearest.ticket } else { none }
}

// The load's yield comes from before one of its member's void tickets, which may have been the
// sample that was meant, and isn't just a copy of one of their loads.
pub spec fn is_carried_past(load: Load, void: Voided, loads: [Load]) -> Bool {
  opaque
  void.member == load.member
    and load.yield_from < void.ticket < load.ticket
    and not loads.any(other => other.member == void.member and other.ticket == void.ticket)
}

pub proof fn no_yield_is_carried_past(
  stack: [Row],
  terms: Terms,
  loads: [Load],
  load: Load,
  void: Voided,
) {
  spec all = weighings_on(stack, terms)

  require all.size <= Size.max_items()
  require is_settled(stack, terms), is_permutation(loads, loads_for(all)), loads.has(load)
  require stack.any(row => voided_on(row, terms) == void)

  claim not is_carried_past(load, void, loads)

  if is_carried_past(load, void, loads) {
    only_same_carries_a_yield(all, load, void.ticket)
    prove every next in all {
      if is_first_from(next, void.member, void.ticket, all) and next.oil_yield is none {
        next.ticket == void.ticket
      }
    } by {
      no_same_follows(stack, terms, void, next)
    }
  }
}

// A member's first load from a void ticket on says "same" only if the void ticket is its copy.
proof fn no_same_follows(stack: [Row], terms: Terms, void: Voided, next: Weighing) {
  spec all = weighings_on(stack, terms)

  require is_settled(stack, terms), all.has(next), stack.any(row => voided_on(row, terms) == void)

  claim if is_first_from(next, void.member, void.ticket, all) and next.oil_yield is none {
    next.ticket == void.ticket
  }

  every_load_is_weighed(stack, terms)
  prove not are_in_doubt(stack)
  prove stack.any(row => weighing_on(row, terms) == next)
  if is_first_from(next, void.member, void.ticket, all)
      and next.oil_yield is none
      and stack.first_where(row => weighing_on(row, terms) == next) is some(next_row)
      and stack.first_where(row => voided_on(row, terms) == void) is some(void_row) {
    prove not has_load_in(stack, void.member, void.ticket, next.ticket)
    prove says_same(next_row) and numbers_on(next_row) == (next.member, next.ticket)
    prove void_numbers_on(void_row) == (void.member, void.ticket)
    prove not passes_over(next_row, void_row, stack)
  }
}

pub proof fn doubts_ignore_order(a: [Row], b: [Row]) {
  require is_permutation(a, b)
  claim are_in_doubt(a) == are_in_doubt(b)
}

pub proof fn doubts_ignore_lines(stack: [Row]) {
  claim are_in_doubt(stack.map(row => row.without_line())) == are_in_doubt(stack)
}
