// The lemmas that the claims on vetting rest on.
part of tickets

spec fn are_members(numbers: Set<Int>, terms: Terms) -> Bool {
  every number: Int {
    numbers.has(number) == terms.members.any(member => member.number == number)
  }
}

spec fn is_ticket_on(ticket: Ticket, row: Row, terms: Terms) -> Bool {
  match ticket {
    :load(weighing) => weighing_on(row, terms) == weighing
      and voided_on(row, terms) is none
      and row.cell("status").is_empty()
    :void(void) => voided_on(row, terms) == void
      and weighing_on(row, terms) is none
      and not row.cell("status").is_empty()
  }
}

// What `is_settled` asks of the row at `at`. Of two loads with one number, only the second fails.
spec fn passes(stack: [Row], at: Int, terms: Terms) -> Bool {
  opaque
  row = stack.get(at) else return false
  weighing = weighing_on(row, terms)
    else return voided_on(row, terms) is not none and not misses_its_load(row, stack)
  not stack[..at].any(other => is_load_numbered(other, weighing.ticket))
    and (weighing.oil_yield is not none or has_load_before(stack, weighing.member, weighing.ticket))
    and not stack.any(void => passes_over(row, void, stack))
}

spec fn has_load_before(stack: [Row], member: Int, ticket: Int) -> Bool {
  stack.any(row => numbers_on(row) is some((owner, number)) and owner == member and number < ticket)
}

spec fn has_void_between(register: Register, member: Int, ticket: Int) -> Bool {
  register.voids.before(member, ticket) is some(void)
    and register.loads.before(member, ticket) is some(previous)
    and previous < void
}

// What the register says of the numbers before a load is what the rules ask of the rows.
proof fn register_answers_for_same(
  stack: [Row],
  register: Register,
  row: Row,
  member: Int,
  ticket: Int,
) {
  require is_register_of(register, stack), numbers_on(row) == (member, ticket)
  claim has_load_before(stack, member, ticket)
    == (register.loads.before(member, ticket) is not none)
  claim if has_load_before(stack, member, ticket) or not says_same(row) {
    stack.any(void => passes_over(row, void, stack))
      == (says_same(row) and has_void_between(register, member, ticket))
  }

  prove every other in stack {
    if numbers_on(other) is some((owner, number)) { register.loads.has(owner, number) }
  }

  prove every other in stack {
    if void_numbers_on(other) is some((owner, number)) { register.voids.has(owner, number) }
  }

  if says_same(row) and register.loads.before(member, ticket) is some(previous) {
    prove every number: Int {
      has_load_in(stack, member, number, ticket) == (number <= previous)
    }
  }
}

spec fn are_all_read(stack: [Row], terms: Terms) -> Bool {
  stack.all(row => weighing_on(row, terms) is not none or voided_on(row, terms) is not none)
}

spec fn repeats_a_load(stack: [Row], at: Int, terms: Terms) -> Bool {
  stack.get(at) is some(row)
    and weighing_on(row, terms) is some(weighing)
    and stack[..at].any(other => is_load_numbered(other, weighing.ticket))
}

proof fn distinct_if_none_repeats(stack: [Row], terms: Terms, end: Int) {
  require are_all_read(stack, terms), 0 <= end <= stack.size
  claim weighings_on(stack[..end], terms).all_distinct(weighing => weighing.ticket)
    == every at in 0..end { not repeats_a_load(stack, at, terms) }
  decreases end

  if end > 0 {
    distinct_if_none_repeats(stack, terms, end - 1)
    before = weighings_on(stack[..end - 1], terms)
    if weighing_on(stack[end - 1], terms) is some(last) {
      prove weighings_on(stack[..end], terms) == before + [last]
      prove before.any(each => each.ticket == last.ticket)
        == stack[..end - 1].any(row => is_load_numbered(row, last.ticket))
    } else {
      prove weighings_on(stack[..end], terms) == before
    }
  }
}

proof fn settled_if_every_row_passes(stack: [Row], terms: Terms) {
  claim is_settled(stack, terms) == every at in 0..stack.size { passes(stack, at, terms) }

  spec all = weighings_on(stack, terms)
  if are_all_read(stack, terms) {
    every_load_is_weighed(stack, terms)
    distinct_if_none_repeats(stack, terms, stack.size)
    prove every each in all {
      stack.any(row => numbers_on(row) == (each.member, each.ticket))
    }

    prove every each in all {
      has_previous(each, all) == has_load_before(stack, each.member, each.ticket)
    }
  }
}

proof fn every_load_is_weighed(stack: [Row], terms: Terms) {
  require stack.all(row => weighing_on(row, terms) is not none or voided_on(row, terms) is not none)
  claim every row in stack {
    if numbers_on(row) is some(numbers) {
      weighing_on(row, terms) is some(each)
        and weighings_on(stack, terms).has(each)
        and numbers == (each.member, each.ticket)
    }
  }
}

proof fn no_yield_is_carried_past(
  stack: [Row],
  terms: Terms,
  loads: [Load],
  load: Load,
  void: Voided,
) {
  spec all = weighings_on(stack, terms)

  require all.size <= Size.max_items()
  require is_settled(stack, terms), is_permutation(loads, loads_for(all)), loads.has(load)
  require stack.any(row => voided_on(row, terms) == void)

  claim not is_carried_past(load, void, loads)

  if is_carried_past(load, void, loads) {
    only_same_carries_a_yield(all, load, void.ticket)
    prove every next in all {
      if is_first_from(next, void.member, void.ticket, all) and next.oil_yield is none {
        next.ticket == void.ticket
      }
    } by {
      no_same_follows(stack, terms, void, next)
    }
  }
}

// A member's first load from a void ticket on says "same" only if the void ticket is its copy.
proof fn no_same_follows(stack: [Row], terms: Terms, void: Voided, next: Weighing) {
  spec all = weighings_on(stack, terms)

  require is_settled(stack, terms), all.has(next), stack.any(row => voided_on(row, terms) == void)

  claim if is_first_from(next, void.member, void.ticket, all) and next.oil_yield is none {
    next.ticket == void.ticket
  }

  every_load_is_weighed(stack, terms)
  prove not are_in_doubt(stack)
  prove stack.any(row => weighing_on(row, terms) == next)
  if is_first_from(next, void.member, void.ticket, all)
      and next.oil_yield is none
      and stack.first_where(row => weighing_on(row, terms) == next) is some(next_row)
      and stack.first_where(row => voided_on(row, terms) == void) is some(void_row) {
    prove not has_load_in(stack, void.member, void.ticket, next.ticket)
    prove says_same(next_row) and numbers_on(next_row) == (next.member, next.ticket)
    prove void_numbers_on(void_row) == (void.member, void.ticket)
    prove not passes_over(next_row, void_row, stack)
  }
}
