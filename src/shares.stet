// Checks a proposed share of the pot against whole-number bounds.
import ./amounts { Amount, Money }

// The pot is divided in proportion to points. A point is a kilo of oil with no premium.
pub type Points = Decimal(10)

// An amount of money that's cut off four places beyond the cent.
pub type Share = Decimal(6)

const share_units_per_cent = 10_000

// A share that has passed the check, split into whole cents and what's left of a cent.
pub data Portion {
  share: Share,
  rounded_down: Money,
  remainder: Int,  // The exact fraction of a cent is this over the units of the total points.
}

// The exact share is pot × points ÷ total. These are its whole cents, and what they leave over.
pub spec fn whole_cents(pot: Money, points: Points, total: Points) -> Int {
  if total > 0 { pot.units * points.units / total.units } else { 0 }
}

pub spec fn remainder_of(pot: Money, points: Points, total: Points) -> Int {
  pot.units * points.units - whole_cents(pot, points, total) * total.units
}

// Returns none unless `share` is the exact share, cut off at its last place.
pub fn check_share(pot: Amount, points: Points, total: Points, share: Share) -> Portion? {
  require 0 <= points <= total, total > 0
  claim (result is not none) == (share.units == pot.units * points.units * 10_000 / total.units)
  claim if result is some(portion) {
    portion.share == share
      and portion.rounded_down.units == whole_cents(pot, points, total)
      and portion.remainder == remainder_of(pot, points, total)
  }

  // Both sides are multiplied by the total, so that nothing is divided or rounded.
  due = i128(pot.units) * points.units
  low = i128(share.units) * total.units
  if not (low <= due * share_units_per_cent < low + total.units) { return none }

  cents = share.units / share_units_per_cent
  remainder = Int(due - i128(cents) * total.units)
  Portion { share, rounded_down: Money.units(cents), remainder }
}
