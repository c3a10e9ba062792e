// The promises that a member can rely on, and that follow from several steps of a payout together.
// Nothing calls this code. A rule about one step is a claim on that step's function or type, and
// README.md names the proof of each.
part lemmas/fairness

import ./division { Award, Division }
import ./ledger { fees_due, received_as, received_by, weight_delivered, is_payable }
import ./lists { permutation_filter_map }
import ./loads {
  Load, Weighing, can_have_yields, is_just_before, loads_for, others_are_ignored,
  previous_yield_is_taken, typed_in, typed_yields_are_kept, yields_ignore_order,
}
import ./receipts { Receipt, come_to_their_total, receipt_on }
import ./payout { Payout, points_earned, total_earned }
import ./rows { Row }
import ./terms { Terms, Totals }
import ./ticket_rules { agree_with, are_in_doubt, is_settled, voided_on, weighing_on, weighings_on }
import ./tickets { Tickets, vet }

// My share is right to the cent

// How far an award is above the exact share, in cents, times the units of the total points.
spec fn excess(division: Division, award: Award) -> Int {
  award.amount.units * division.total.units - division.pot.units * award.points.units
}

// Nobody is a whole cent or more from their exact share. So a share that comes out even, as one of
// nothing does, is awarded exactly.
pub proof fn is_within_a_cent(division: Division, at: Int) {
  require 0 <= at < division.awards.size
  claim -division.total.units < excess(division, division.awards[at]) < division.total.units

  // The excesses cancel out. If one were a whole cent, no other could be negative to make up for
  // it.
  awards = division.awards
  excesses_add_up(division, awards)
  if excess(division, awards[at]) >= division.total.units {
    prove every award in awards { excess(division, award) >= 0 }
    sum_without(awards, at, award => excess(division, award))
  }
}

// Members who compare their statements find as many spare cents paid as each says were left over.
pub proof fn every_spare_cent_is_paid(division: Division) {
  claim division.awards.count(award => award.amount > award.portion.rounded_down)
    == division.spare_cents
}

// The rules leave no choice: the same pot and the same points always give the same awards. If a
// cent moved between two members, each would have to be ahead of the other in the queue.
pub proof fn has_one_outcome(first: Division, second: Division) {
  require first.pot == second.pot, first.awards.size == second.awards.size
  require every at, award in first.awards { award.points == second.awards[at].points }
  claim every at, award in first.awards { award.amount == second.awards[at].amount }
}

// A statement says "so you don't get one" to a member with no remainder, and "every share came to
// whole cents" if there are no spare cents, without looking at who got what. Both are true.
pub proof fn working_is_never_misleading(division: Division, at: Int) {
  require 0 <= at < division.awards.size

  spec award = division.awards[at]
  claim if award.portion.remainder == 0 { award.amount == award.portion.rounded_down }
  claim if division.spare_cents == 0 { award.portion.remainder == 0 }

  is_within_a_cent(division, at)
  awards = division.awards
  excesses_add_up(division, awards)
  if division.spare_cents == 0 {
    prove every each in awards { excess(division, each) <= 0 }
    sum_without(awards, at, each => excess(division, each))
  }
}

// Nobody is paid more than their share, or made to owe more than their own fees and receipts.
pub proof fn nobody_is_overpaid_or_overcharged(payout: Payout, at: Int) {
  require 0 <= at < payout.tickets.terms.members.size

  spec me = payout.tickets.terms.members[at].number
  claim payout.balances[at].paid <= payout.division.awards[at].amount
  claim payout.balances[at].owed.units
    <= fees_due(payout.tickets, me) + received_by(payout.receipts, me)

  prove weight_delivered(payout.tickets.loads, me) >= 0
}

// The order of the rows, and totals that agree, change nothing

// The same rows in any order, and so on any lines.
spec fn has_same_rows(first: [Row], second: [Row]) -> Bool {
  is_permutation(first.map(row => row.without_line()), second.map(row => row.without_line()))
}

// The same loads, in any order, whether their yields are typed in or say "same", under terms that
// differ at most in their totals.
spec fn has_same_loads(first: Tickets, second: Tickets) -> Bool {
  first.terms.without_totals() == second.terms.without_totals()
    and is_permutation(
      first.loads.map(load => typed_in(load)),
      second.loads.map(load => typed_in(load)),
    )
}

// Shuffling the tickets can't decide whether they're accepted. If they are, the same loads earn the
// same points, and the same tickets are void.
pub proof fn tickets_are_accepted_in_any_order(first: [Row], second: [Row], terms: Terms) {
  require has_same_rows(first, second)
  claim if vet(first, terms) returns _ { not (vet(second, terms) fails _) }
  claim if vet(first, terms) returns one and vet(second, terms) returns other {
    is_permutation(one.loads, other.loads)
      and is_permutation(one.voided, other.voided)
      and total_earned(one) == total_earned(other)
  }

  rows_are_read_in_any_order(first, second, terms)
  same_loads_are_paid(first, second, terms, terms)
}

// Shuffling the receipts can't decide whether they're accepted, or change what they are.
pub proof fn receipts_are_accepted_in_any_order(first: [Row], second: [Row], terms: Terms) {
  require has_same_rows(first, second)
  claim if receipts.vet(first, terms) returns _ { receipts.vet(second, terms) succeeds }
  claim if receipts.vet(first, terms) returns one and receipts.vet(second, terms) returns other {
    is_permutation(one, other)
  }

  receipts_are_read_in_any_order(first, second, terms)
}

// Shuffling the receipts can't decide whether they come to their total.
pub proof fn total_of_receipts_ignores_order(one: [Receipt], other: [Receipt], terms: Terms) {
  require is_permutation(one, other)
  claim come_to_their_total(one, terms) == come_to_their_total(other, terms)
}

// Tickets that are accepted without totals are still accepted, in any order, with totals that
// agree. The same loads are paid, and the same tickets are void.
pub proof fn totals_that_agree_are_ignored(first: [Row], second: [Row], terms: Terms) {
  require has_same_rows(first, second)
  claim if vet(first, terms.without_totals()) returns one and agree_with(one.loads, terms.totals) {
    not (vet(second, terms) fails _)
  }

  claim if vet(first, terms.without_totals()) returns one and vet(second, terms) returns other {
    is_permutation(one.loads, other.loads)
      and is_permutation(one.voided, other.voided)
      and total_earned(one) == total_earned(other)
  }

  rows_are_read_without_totals(first, terms)
  rows_are_read_in_any_order(first, second, terms)
  same_loads_are_paid(first, second, terms.without_totals(), terms)
}

// Shuffling the tickets and receipts, stating totals or typing in a yield for "same" can't decide
// whether the pot or the limit of a trillion holds up the payout.
pub proof fn pot_ignores_order(first: Tickets, second: Tickets, one: [Receipt], other: [Receipt]) {
  require has_same_loads(first, second), is_permutation(one, other)
  claim is_payable(first, one) == is_payable(second, other)

  fees_ignore_order(first, second)
}

// Shuffling the tickets and receipts, stating totals or typing in a yield for "same" never moves a
// cent, whatever Python answers each time.
pub proof fn same_loads_and_receipts_are_paid_alike(first: Payout, second: Payout) {
  require has_same_loads(first.tickets, second.tickets)
  require is_permutation(first.receipts, second.receipts)
  claim every at, award in first.division.awards {
    award.amount == second.division.awards[at].amount
  }

  claim every at, balance in first.balances { balance == second.balances[at] }

  fees_ignore_order(first.tickets, second.tickets)
  shares_are_the_same(first, second)
}

// A load that says "same" is paid for the right yield

// A load that says "same" has the yield of its member's previous load, from the same sample.
pub proof fn same_takes_the_previous_yield(stack: [Row], terms: Terms, previous: Load, load: Load) {
  claim if vet(stack, terms) returns vetted
      and vetted.loads.has(previous)
      and vetted.loads.has(load)
      and is_just_before(previous, load, vetted.loads)
      and not load.is_sampled() {
    load.oil_yield == previous.oil_yield and load.yield_from == previous.yield_from
  }

  if vet(stack, terms) returns vetted
      and vetted.loads.has(previous)
      and vetted.loads.has(load)
      and is_just_before(previous, load, vetted.loads)
      and not load.is_sampled() {
    previous_yield_is_taken(weighings_on(stack, terms), previous, load)
  }
}

// Typing in the yields that "same" stands for gives the same loads, so it moves no cent, as
// `same_loads_and_receipts_are_paid_alike` goes on to show.
pub proof fn same_is_as_if_typed_in(first: [Row], second: [Row], terms: Terms) {
  claim if vet(first, terms) returns one
      and vet(second, terms) returns other
      and is_permutation(weighings_on(second, terms), one.loads.map(load => typed_in(load))) {
    has_same_loads(one, other)
  }

  spec typed = weighings_on(second, terms)
  if vet(first, terms) returns one
      and vet(second, terms) returns other
      and is_permutation(typed, one.loads.map(load => typed_in(load))) {
    typed_yields_are_kept(typed)
    permutation_map(other.loads, loads_for(typed), load => typed_in(load))
  }
}

// Other members can't change my loads or my bill

// Adding, dropping or changing other members' tickets never changes one of my loads.
pub proof fn tickets_of_others_are_ignored(first: [Row], second: [Row], terms: Terms, me: Int) {
  require is_permutation(
    weighings_on(first, terms).filter(each => each.member == me),
    weighings_on(second, terms).filter(each => each.member == me),
  )

  claim if vet(first, terms) returns one and vet(second, terms) returns other {
    every load in one.loads {
      if load.member == me { other.loads.has(load) }
    }
  }

  if is_settled(first, terms) {
    others_are_ignored(weighings_on(first, terms), weighings_on(second, terms), me)
  }
}

spec fn is_oil_or_own(receipt: Receipt, member: Int) -> Bool {
  receipt.kind == :oil or receipt.member == member
}

// Adding, dropping or changing other members' advances and debts never changes what I'm paid or
// owe.
pub proof fn advances_and_debts_of_others_are_ignored(first: Payout, second: Payout, at: Int) {
  require has_same_loads(first.tickets, second.tickets), 0 <= at < first.tickets.terms.members.size

  spec me = first.tickets.terms.members[at].number

  require is_permutation(
    first.receipts.filter(receipt => is_oil_or_own(receipt, me)),
    second.receipts.filter(receipt => is_oil_or_own(receipt, me)),
  )

  claim first.balances[at] == second.balances[at]

  only_oil_and_own_count(first.receipts, me)
  only_oil_and_own_count(second.receipts, me)
  fees_ignore_order(first.tickets, second.tickets)
  shares_are_the_same(first, second)
}
