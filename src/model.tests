// A plain model of a payout. It calls none of the program's code, so that one slip can't change
// both.
import ./drawn { Doubt, Kind, Load, Loads, Member, Season, marked }

// Returns each member's points, in hundred-millionths.
pub fn points_by_member(loads: [Load]) -> List<i128> {
  var earned: List<i128> = [0, 0, 0]
  for load in loads {
    (weight, oil_yield) = load.hundredths()
    earned[Int(load.member)] += weight * oil_yield * load.grade.percent
  }

  earned
}

// Rounds every share down, and then gives one cent at a time to whoever is owed the most.
pub fn shares_of(pot: Int, loads: [Load]) -> List<Int>? {
  earned = points_by_member(loads)
  total = earned.sum()
  if total == 0 { return none }
  var cents = earned.map(own => Int(own * pot / total))
  while cents.sum() < pot {
    owed = List.filled_by(3, at => earned[at] * pot - total * cents[at])
    var most = 0
    for at in 1..3 {
      if owed[at] > owed[most] { most = at }
    }

    cents[most] += 1
  }

  cents
}

pub fn previous_ticket(loads: [Load], ticket: Int) -> Int? {
  loads[..ticket].find_last_where(load => load.member == loads[ticket].member)
}

// Returns the nearest of the member's void tickets between this load and their previous one.
pub fn void_before(loads: [Load], voided: [Doubt], ticket: Int) -> Int? {
  previous = try previous_ticket(loads, ticket)
  for number in reverse previous + 1..ticket {
    for at, doubt in voided {
      is_own = doubt.load.member == loads[ticket].member
      if is_own and doubt.ticket(at, loads.size) == number { return number }
    }
  }

  none
}

pub fn unsampled_in(season: Season) -> List<Int> {
  marked(season.loads, season.marks).filter(ticket => sampled_for(season, ticket) != ticket)
}

// Follows "same" back, a load at a time, to the one that was sampled.
pub fn sampled_for(season: Season, ticket: Int) -> Int {
  previous = previous_ticket(season.loads, ticket) else return ticket
  says_same =
    season.marks.get(ticket) == true and void_before(season.loads, season.voided, ticket) is none
  if says_same { sampled_for(season, previous) } else { ticket }
}

// The loads, with the yield typed in wherever one says same.
pub fn typed_in(season: Season) -> Loads {
  List.filled_by(season.loads.size, ticket => {
    (weight, _) = season.loads[ticket].hundredths()
    (_, oil_yield) = season.loads[sampled_for(season, ticket)].hundredths()
    Load { ..season.loads[ticket], figures: :exact(weight, oil_yield) }
  })
}

pub fn is_itemized(season: Season) -> Bool { season.fees.size > 0 or season.receipts is not none }

pub fn kilos_of(season: Season, member: Member) -> Int {
  season.loads.filter(load => load.member == member).sum(load => load.hundredths().0)
}

pub fn fee_due(season: Season, member: Member, rate: Int) -> Int {
  kilos_of(season, member) * rate / 100 / 100
}

pub fn fees_of(season: Season, member: Member) -> Int {
  season.fees.sum(rate => fee_due(season, member, rate))
}

pub fn had_by(season: Season, member: Member, kind: Kind) -> Int {
  receipts = season.receipts else return 0
  receipts
    .filter(receipt => receipt.member == member and receipt.kind == kind)
    .sum(receipt => Int(receipt.cents))
}

pub fn all_had(season: Season, kind: Kind) -> Int {
  Member.all.sum(member => had_by(season, member, kind))
}

pub fn all_fees(season: Season) -> Int { Member.all.sum(member => fees_of(season, member)) }

pub fn pot_of(season: Season) -> Int {
  season.margin + season.other_sales.sum() + all_fees(season) + all_had(season, :oil)
}

// What's left of a member's share, which is negative if they owe.
pub fn left_to(season: Season, shares: [Int], member: Member) -> Int {
  shares[Int(member)] - fees_of(season, member) - Kind.all.sum(kind => had_by(season, member, kind))
}
