// What follows from the rules of a payout, as a member would ask it. Nothing calls this code.
import ./division { Award, Division, extra_cents }
import ./payout { Payout, points_earned }

// Shuffling the tickets doesn't move a cent, whatever Python answers each time.
pub proof fn order_of_tickets_is_ignored(first: Payout, second: Payout) {
  require first.tickets.terms == second.tickets.terms
  require is_permutation(first.tickets.loads, second.tickets.loads)
  claim every at, award in first.division.awards { award.paid == second.division.awards[at].paid }

  // A member's points are a sum over the loads, so they're the same in any order.
  prove every member: Int {
    points_earned(first.tickets.loads, member) == points_earned(second.tickets.loads, member)
  }

  has_one_outcome(first.division, second.division)
}

// How far a payout is above the exact share, in cents, times the units of the total points.
spec fn excess(division: Division, award: Award) -> Int {
  award.paid.units * division.total.units - division.pot.units * award.points.units
}

// Nobody is a whole cent or more from their exact share. So a share that comes out even, as one of
// nothing does, is paid exactly.
pub proof fn is_within_a_cent(division: Division, at: Int) {
  require 0 <= at < division.awards.size
  claim -division.total.units < excess(division, division.awards[at]) < division.total.units

  // The excesses cancel out. If one were a whole cent, no other could be negative to make up for
  // it.
  awards = division.awards
  excesses_add_up(division, awards)
  if excess(division, awards[at]) >= division.total.units {
    prove every award in awards { excess(division, award) >= 0 }
    sum_without(awards, at, award => excess(division, award))
  }
}

proof fn excesses_add_up(division: Division, awards: [Award]) {
  claim awards.sum(award => excess(division, award))
    == awards.sum(award => award.paid.units) * division.total.units
      - division.pot.units * awards.sum(award => award.points.units)
}

// A statement says "so you don't get one" to a member with no remainder, and "every share came to
// whole cents" if there are no spare cents, without looking at who was paid what. Both are true.
pub proof fn working_is_never_misleading(division: Division, at: Int) {
  require 0 <= at < division.awards.size

  spec award = division.awards[at]
  claim if award.portion.remainder == 0 { award.paid == award.portion.rounded_down }
  claim if division.spare_cents == 0 { award.portion.remainder == 0 }

  is_within_a_cent(division, at)
  awards = division.awards
  excesses_add_up(division, awards)
  if division.spare_cents == 0 {
    prove every each in awards { excess(division, each) <= 0 }
    sum_without(awards, at, each => excess(division, each))
  }
}

// Members who compare their statements find as many spare cents paid as each says were left over.
pub proof fn every_spare_cent_is_paid(division: Division) {
  claim division.awards.count(award => award.paid > award.portion.rounded_down)
    == division.spare_cents
}

// The rules leave no choice: the same pot and the same points always give the same payouts. If a
// cent moved between two members, each would have to be ahead of the other in the queue.
pub proof fn has_one_outcome(first: Division, second: Division) {
  require first.pot == second.pot, first.awards.size == second.awards.size
  require every at, award in first.awards { award.points == second.awards[at].points }
  claim every at, award in first.awards { award.paid == second.awards[at].paid }
}
