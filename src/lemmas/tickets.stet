// The lemmas that the claims on vetting rest on.
part of tickets

proof fn every_load_is_weighed(stack: [Row], terms: Terms) {
  require stack.all(row => weighing_on(row, terms) is not none or voided_on(row, terms) is not none)
  claim every row in stack {
    if numbers_on(row) is some(numbers) {
      weighing_on(row, terms) is some(each)
        and weighings_on(stack, terms).has(each)
        and numbers == (each.member, each.ticket)
    }
  }
}

proof fn no_yield_is_carried_past(
  stack: [Row],
  terms: Terms,
  loads: [Load],
  load: Load,
  void: Voided,
) {
  spec all = weighings_on(stack, terms)

  require all.size <= Size.max_items()
  require is_settled(stack, terms), is_permutation(loads, loads_for(all)), loads.has(load)
  require stack.any(row => voided_on(row, terms) == void)

  claim not is_carried_past(load, void, loads)

  if is_carried_past(load, void, loads) {
    only_same_carries_a_yield(all, load, void.ticket)
    prove every next in all {
      if is_first_from(next, void.member, void.ticket, all) and next.oil_yield is none {
        next.ticket == void.ticket
      }
    } by {
      no_same_follows(stack, terms, void, next)
    }
  }
}

// A member's first load from a void ticket on says "same" only if the void ticket is its copy.
proof fn no_same_follows(stack: [Row], terms: Terms, void: Voided, next: Weighing) {
  spec all = weighings_on(stack, terms)

  require is_settled(stack, terms), all.has(next), stack.any(row => voided_on(row, terms) == void)

  claim if is_first_from(next, void.member, void.ticket, all) and next.oil_yield is none {
    next.ticket == void.ticket
  }

  every_load_is_weighed(stack, terms)
  prove not are_in_doubt(stack)
  prove stack.any(row => weighing_on(row, terms) == next)
  if is_first_from(next, void.member, void.ticket, all)
      and next.oil_yield is none
      and stack.first_where(row => weighing_on(row, terms) == next) is some(next_row)
      and stack.first_where(row => voided_on(row, terms) == void) is some(void_row) {
    prove not has_load_in(stack, void.member, void.ticket, next.ticket)
    prove says_same(next_row) and numbers_on(next_row) == (next.member, next.ticket)
    prove void_numbers_on(void_row) == (void.member, void.ticket)
    prove not passes_over(next_row, void_row, stack)
  }
}
