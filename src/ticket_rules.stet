// What vetting the tickets has to do, in the terms that its claims use. Nothing here is built. It
// shares nothing with the code but the reading of a cell, a figure, a number and a grade's name,
// and the test for a split figure, so that one slip can't change both.
import ./amounts { Kilos, Percent, read_figure, read_number }
import ./loads { Load, Voided, Weighing, can_have_yields }
import ./notes { has_doubtful_note }
import ./rows { Row }
import ./terms { Terms, Totals }

// The treasurer sets a row aside by giving it a status.
pub spec fn is_set_aside(row: Row) -> Bool { not row.cell("status").is_empty() }

// What a row says of a load, or none if it's set aside or anything on it is in doubt.
pub spec fn weighing_on(row: Row, terms: Terms) -> Weighing? {
  if is_set_aside(row) or has_doubtful_note(row) { return none }
  ticket = try read_number(row.cell("ticket"))
  member = try member_on(row, terms)
  weight = try read_figure<Kilos>(row.cell("kg"))
  grade = try terms.grade_named(row.cell("grade"))
  if not (0 < weight <= 1_000_000) { return none }
  if says_same(row) {
    return Weighing { ticket, member, weight, oil_yield: none, grade }
  }

  oil_yield = try read_figure<Percent>(row.cell("yield"))
  if terms.lowest_yield <= oil_yield <= terms.highest_yield {
    Weighing { ticket, member, weight, oil_yield, grade }
  } else {
    none
  }
}

pub spec fn says_same(row: Row) -> Bool { row.cell("yield").equals_no_case_ascii("same") }

pub spec fn weighings_on(stack: [Row], terms: Terms) -> [Weighing] {
  opaque

  claim result.size <= stack.size

  stack.filter_map(row => weighing_on(row, terms))
}

// The void ticket that a row stands for, or none if it isn't properly marked void.
pub spec fn voided_on(row: Row, terms: Terms) -> Voided? {
  ticket = try read_number(row.cell("ticket"))
  member = try member_on(row, terms)
  if row.cell("status").equals_no_case_ascii("void") and not row.cell("note").is_empty() {
    Voided { ticket, member, reason: row.cell("note") }
  } else {
    none
  }
}

pub spec fn member_on(row: Row, terms: Terms) -> Int? {
  number = try read_number(row.cell("member"))
  if terms.members.any(member => member.number == number) { number } else { none }
}

// The member and the ticket, unless the row is set aside.
pub spec fn numbers_on(row: Row) -> (Int, Int)? {
  if is_set_aside(row) { return none }
  (try read_number(row.cell("member")), try read_number(row.cell("ticket")))
}

pub spec fn is_load_numbered(row: Row, ticket: Int) -> Bool {
  not is_set_aside(row) and read_number(row.cell("ticket")) == ticket
}

pub spec fn misses_its_load(row: Row, stack: [Row]) -> Bool {
  is_set_aside(row)
    and row.cell("kg").is_empty()
    and read_number(row.cell("ticket")) is some(ticket)
    and stack.any(other => is_load_numbered(other, ticket))
}

// The member and the ticket, if the row is void.
pub spec fn void_numbers_on(row: Row) -> (Int, Int)? {
  if not row.cell("status").equals_no_case_ascii("void") { return none }
  (try read_number(row.cell("member")), try read_number(row.cell("ticket")))
}

// The member has a load that's numbered `from` or more, and less than `to`.
pub spec fn has_load_in(stack: [Row], member: Int, from: Int, to: Int) -> Bool {
  stack.any(
    row => numbers_on(row) is some((owner, ticket)) and owner == member and from <= ticket < to
  )
}

// The load says "same", and the void ticket is strictly between it and its previous load.
pub spec fn passes_over(load: Row, void: Row, stack: [Row]) -> Bool {
  says_same(load)
    and numbers_on(load) is some((member, ticket))
    and void_numbers_on(void) is some((owner, number))
    and owner == member
    and number < ticket
    and not has_load_in(stack, member, number, ticket)
}

pub spec fn are_in_doubt(stack: [Row]) -> Bool {
  opaque
  stack.any(row => misses_its_load(row, stack))
    or stack.any(load => stack.any(void => passes_over(load, void, stack)))
}

// Every row is a good load or is properly void, no two loads have the same ticket number, each that
// says "same" has a previous one, and no void ticket puts a load in doubt.
pub spec fn is_settled(stack: [Row], terms: Terms) -> Bool {
  opaque
  stack.all(row => weighing_on(row, terms) is not none or voided_on(row, terms) is not none)
    and can_have_yields(weighings_on(stack, terms))
    and not are_in_doubt(stack)
}

// The loads come to each total that's stated.
pub spec fn agree_with(loads: [Load], totals: Totals) -> Bool {
  (totals.loads is none or totals.loads is some(count) and count == loads.size)
    and (totals.weight is none
      or totals.weight is some(weight) and weight.units == loads.sum(load => load.weight.units))
}

// The load's yield comes from before one of its member's void tickets, which may have been the
// sample that was meant, and isn't just a copy of one of their loads.
pub spec fn is_carried_past(load: Load, void: Voided, loads: [Load]) -> Bool {
  opaque
  void.member == load.member
    and load.yield_from < void.ticket < load.ticket
    and not loads.any(other => other.member == void.member and other.ticket == void.ticket)
}
