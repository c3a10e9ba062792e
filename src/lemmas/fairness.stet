// The lemmas that the members' promises rest on.
part of fairness

// Reading the tickets

proof fn rows_are_read_in_any_order(first: [Row], second: [Row], terms: Terms) {
  require has_same_rows(first, second)
  claim is_settled(first, terms) == is_settled(second, terms)
  claim if is_settled(first, terms) {
    is_permutation(loads_for(weighings_on(first, terms)), loads_for(weighings_on(second, terms)))
  }

  claim if is_settled(first, terms) {
    agree_with(loads_for(weighings_on(first, terms)), terms.totals)
      == agree_with(loads_for(weighings_on(second, terms)), terms.totals)
  }

  claim is_permutation(
    first.filter_map(row => voided_on(row, terms)),
    second.filter_map(row => voided_on(row, terms)),
  )

  a = first.map(row => row.without_line())
  b = second.map(row => row.without_line())
  lines_are_ignored(first, terms)
  lines_are_ignored(second, terms)
  doubts_ignore_order(a, b)
  permutation_filter_map(a, b, row => weighing_on(row, terms))
  permutation_filter_map(a, b, row => voided_on(row, terms))
  permutation_all(
    a,
    b,
    row => weighing_on(row, terms) is not none or voided_on(row, terms) is not none,
  )
  one = weighings_on(first, terms)
  other = weighings_on(second, terms)
  if can_have_yields(one) { yields_ignore_order(one, other) }
  if can_have_yields(other) { yields_ignore_order(other, one) }
}

proof fn rows_are_read_without_totals(stack: [Row], terms: Terms) {
  spec bare = terms.without_totals()
  claim weighings_on(stack, bare) == weighings_on(stack, terms)
  claim stack.filter_map(row => voided_on(row, bare))
    == stack.filter_map(row => voided_on(row, terms))
  claim is_settled(stack, bare) == is_settled(stack, terms)
}

proof fn lines_are_ignored(stack: [Row], terms: Terms) {
  spec bare = stack.map(row => row.without_line())
  claim weighings_on(bare, terms) == weighings_on(stack, terms)
  claim bare.filter_map(row => voided_on(row, terms))
    == stack.filter_map(row => voided_on(row, terms))
  claim is_settled(bare, terms) == is_settled(stack, terms) by { doubts_ignore_lines(stack) }

  prove every row in stack {
    weighing_on(row.without_line(), terms) == weighing_on(row, terms)
  }
}

proof fn doubts_ignore_order(a: [Row], b: [Row]) {
  require is_permutation(a, b)
  claim are_in_doubt(a) == are_in_doubt(b)
}

proof fn doubts_ignore_lines(stack: [Row]) {
  claim are_in_doubt(stack.map(row => row.without_line())) == are_in_doubt(stack)
}

proof fn same_loads_are_paid(first: [Row], second: [Row], terms: Terms, others: Terms) {
  require terms.without_totals() == others.without_totals()
  require if is_settled(first, terms) {
    is_permutation(loads_for(weighings_on(first, terms)), loads_for(weighings_on(second, others)))
  }

  claim if vet(first, terms) returns one {
    agree_with(one.loads, others.totals)
      == agree_with(loads_for(weighings_on(second, others)), others.totals)
  }

  claim if vet(first, terms) returns one and vet(second, others) returns other {
    is_permutation(one.loads, other.loads) and total_earned(one) == total_earned(other)
  }

  if vet(first, terms) returns one {
    totals_ignore_order(one.loads, loads_for(weighings_on(second, others)), others.totals)
    if vet(second, others) returns other { points_ignore_order(one, other) }
  }
}

proof fn totals_ignore_order(a: [Load], b: [Load], totals: Totals) {
  require is_permutation(a, b)
  claim agree_with(a, totals) == agree_with(b, totals)
}

// Reading the receipts

proof fn receipts_are_read_in_any_order(first: [Row], second: [Row], terms: Terms) {
  require has_same_rows(first, second)
  claim receipts.is_settled(first, terms) == receipts.is_settled(second, terms)
  claim is_permutation(
    first.filter_map(row => receipt_on(row, terms)),
    second.filter_map(row => receipt_on(row, terms)),
  )

  a = first.map(row => row.without_line())
  b = second.map(row => row.without_line())
  lines_of_receipts_are_ignored(first, terms)
  lines_of_receipts_are_ignored(second, terms)
  permutation_filter_map(a, b, row => receipt_on(row, terms))
  permutation_distinct(
    a.filter_map(row => receipt_on(row, terms)),
    b.filter_map(row => receipt_on(row, terms)),
    receipt => receipt.number,
  )
}

proof fn lines_of_receipts_are_ignored(stack: [Row], terms: Terms) {
  spec bare = stack.map(row => row.without_line())
  claim bare.filter_map(row => receipt_on(row, terms))
    == stack.filter_map(row => receipt_on(row, terms))
  claim receipts.is_settled(bare, terms) == receipts.is_settled(stack, terms)
}

// Points, fees and shares

proof fn points_ignore_order(first: Tickets, second: Tickets) {
  require has_same_loads(first, second)
  claim every member: Int {
    points_earned(first.loads, member) == points_earned(second.loads, member)
  } by {
    sums_ignore_order(first.loads, second.loads, member)
  }

  claim total_earned(first) == total_earned(second)
}

proof fn fees_ignore_order(first: Tickets, second: Tickets) {
  require has_same_loads(first, second)
  claim every member: Int { fees_due(first, member) == fees_due(second, member) }
  claim ledger.all_fees_due(first) == ledger.all_fees_due(second)

  prove every member: Int {
    weight_delivered(first.loads, member) == weight_delivered(second.loads, member)
  } by {
    sums_ignore_order(first.loads, second.loads, member)
  }
}

proof fn sums_ignore_order(a: [Load], b: [Load], member: Int) {
  require is_permutation(a.map(load => typed_in(load)), b.map(load => typed_in(load)))
  claim points_earned(a, member) == points_earned(b, member)
  claim weight_delivered(a, member) == weight_delivered(b, member)

  sums_as_typed_in(a, member)
  sums_as_typed_in(b, member)
}

proof fn sums_as_typed_in(loads: [Load], member: Int) {
  spec typed = loads.map(load => typed_in(load))
  claim weight_delivered(loads, member)
    == typed.sum(each => if each.member == member { each.weight.units } else { 0 })
  claim points_earned(loads, member) == typed.sum(each => typed_points(each, member))
}

spec fn typed_points(each: Weighing, member: Int) -> Int {
  if each.member == member and each.oil_yield is some(oil_yield) {
    each.weight.units * oil_yield.units * (10_000 + each.grade.premium.units)
  } else {
    0
  }
}

proof fn shares_are_the_same(first: Payout, second: Payout) {
  require has_same_loads(first.tickets, second.tickets)
  require received_as(first.receipts, :oil) == received_as(second.receipts, :oil)
  claim every at, award in first.division.awards {
    award.amount == second.division.awards[at].amount
  }

  // A member's points are a sum over the loads, so they're the same in any order.
  points_ignore_order(first.tickets, second.tickets)
  fees_ignore_order(first.tickets, second.tickets)
  has_one_outcome(first.division, second.division)
}

proof fn only_oil_and_own_count(all: [Receipt], member: Int) {
  spec kept = all.filter(receipt => is_oil_or_own(receipt, member))
  claim received_as(kept, :oil) == received_as(all, :oil)
  claim received_by(kept, member) == received_by(all, member)
}

proof fn excesses_add_up(division: Division, awards: [Award]) {
  claim awards.sum(award => excess(division, award))
    == awards.sum(award => award.amount.units) * division.total.units
      - division.pot.units * awards.sum(award => award.points.units)
}
