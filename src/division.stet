// Divides a pot to the cent by largest remainder, starting from shares that aren't trusted.
import ./amounts { Amount, Money }
import ./shares { Points, Portion, Share, remainder_of, whole_cents }
import ./spare_cents

// One member's share in whole cents, and the steps that led there.
pub data Award { points: Points, portion: Portion, place: Int, amount: Money }

pub type Division {
  pub readonly pot: Amount,
  pub readonly total: Points,
  pub readonly spare_cents: Int,
  pub readonly awards: List<Award>,  // in order of member number
}
  claim @total > 0 and @total.units == @awards.sum(award => award.points.units)

  // The whole pot is shared out, and no more.
  claim @awards.sum(award => award.amount.units) == @pot.units

  // Each member gets their exact share rounded down, and at most one spare cent.
  claim every award in @awards {
    award.points >= 0 and 0 <= extra_cents(@pot, @total, award) <= 1
  }

  // Nobody is passed over for a smaller remainder, or for an equal one and a higher member number.
  claim every a, lucky in @awards {
    every b, other in @awards {
      if extra_cents(@pot, @total, lucky) > extra_cents(@pot, @total, other) {
        remainder_of(@pot, lucky.points, @total) > remainder_of(@pot, other.points, @total)
          or (remainder_of(@pot, lucky.points, @total) == remainder_of(@pot, other.points, @total)
            and a < b)
      }
    }
  }

  // The rest is the working that a statement prints. A member's share is the exact one, cut off at
  // its last place, and it's split into its whole cents and what they leave over.
  claim every award in @awards {
    award.portion.share.units == @pot.units * award.points.units * 10_000 / @total.units
      and award.portion.rounded_down.units == whole_cents(@pot, award.points, @total)
      and award.portion.remainder == remainder_of(@pot, award.points, @total)
  }

  // The spare cents are what rounding down left of the pot.
  claim @spare_cents == @pot.units - @awards.sum(award => award.portion.rounded_down.units)

  // The places run from 0, by largest remainder and then by member number.
  claim every award in @awards { 0 <= award.place < @awards.size }
  claim every a, one in @awards {
    every b, other in @awards {
      (one.place < other.place)
        == (one.portion.remainder > other.portion.remainder
          or (one.portion.remainder == other.portion.remainder and a < b))
    }
  }

  // A member gets the amount rounded down, and a cent more if the spare cents reach their place.
  claim every award in @awards {
    award.amount.units
      == award.portion.rounded_down.units + if award.place < @spare_cents { 1 } else { 0 }
  }

// How many cents a member gets beyond their exact share rounded down.
pub spec fn extra_cents(pot: Money, total: Points, award: Award) -> Int {
  award.amount.units - whole_cents(pot, award.points, total)
}

pub data WrongShares {}

// `points` and `proposed` have one item for each member, in order of member number.
pub fn Division.of(pot: Amount, points: [Points], total: Points, proposed: [Share]) -> Division {
  proved require total > 0, total.units == points.sum(each => each.units)
  proved require every each in points { each >= 0 }
  claim if succeeds {
    result.pot == pot and result.awards.map(award => award.points) == points
  }

  // Only wrong shares are refused.
  claim succeeds
    == (proposed.size == points.size and every at, share in proposed {
      share.units == pot.units * points[at].units * 10_000 / total.units
    })

  if proposed.size != points.size { fail WrongShares {} }
  var portions = List<Portion>(), left = pot.units
  for at, share in proposed {
    invariant portions.size == at
    invariant left == pot.units - portions.sum(portion => portion.rounded_down.units)
    invariant left * total.units
      == portions.sum(portion => portion.remainder)
        + pot.units * (total.units - points[..at].sum(each => each.units))
    invariant every done in 0..at {
      portions[done].share.units == pot.units * points[done].units * 10_000 / total.units
        and portions[done].rounded_down.units == whole_cents(pot, points[done], total)
        and portions[done].remainder == remainder_of(pot, points[done], total)
    }

    portion = shares.check_share(pot, points[at], total, share) else fail WrongShares {}
    left -= portion.rounded_down.units
    portions.push(portion)
  }

  proof sum_bounds(portions, portion => portion.remainder, 0, total.units)
  prove 0 <= left <= portions.size
  places = spare_cents.places(portions.map(portion => portion.remainder))
  var awards = List<Award>()
  for at, portion in portions {
    invariant awards.sum(award => award.amount.units)
      == portions[..at].sum(each => each.rounded_down.units)
        + places[..at].count(place => place < left)

    spare: Money = if places[at] < left { 0.01 } else { 0 }
    awards.push(Award {
      points: points[at],
      portion,
      place: places[at],
      amount: portion.rounded_down + spare,
    })
  }

  Division { pot, total, spare_cents: left, awards }
}
