// Turns vetted tickets and receipts into a payout: it counts each member's points in whole numbers,
// asks Python for the shares, has them checked and rounded, and sets each member's bill against
// theirs.
import ./amounts { Money }
import ./calculator { Delivery }
import ./division { Award, Division }
import ./ledger { Bill, Ledger }
import ./receipts { Receipt }
import ./rows { Held, Problem }
import ./shares { Points }
import ./terms { Member }
import ./tickets { Load, Tickets, Voided }

// What's left of a member's share after their bill, or what it falls short by.
pub data Balance { paid: Money, owed: Money }

pub type Payout {
  pub readonly tickets: Tickets,
  pub readonly receipts: List<Receipt>,
  pub readonly division: Division,
  pub readonly bills: List<Bill>,  // in order of member number
  pub readonly balances: List<Balance>,  // in the same order
  pub readonly is_itemized: Bool,  // if there's a fee or a file of receipts, even an empty one
}
  // Costs, advances, debts and payouts, less what's owed, add up to exactly the sales.
  claim @tickets.terms.costs.sum(cost => cost.amount.units)
      + @receipts.sum(receipt => if receipt.kind == :oil { 0 } else { receipt.amount.units })
      + @balances.sum(balance => balance.paid.units)
      - @balances.sum(balance => balance.owed.units)
    == @tickets.terms.sales.sum(sale => sale.amount.units)

  // Each member's award is for all of their own loads, and nobody else's.
  claim @division.awards.size == @tickets.terms.members.size
    and every at, member in @tickets.terms.members {
      @division.awards[at].points.units == points_earned(@tickets.loads, member.number)
    }

// The sum of weight × yield × (100% + premium) over a member's loads, in the units of Points.
pub spec fn points_earned(loads: [Load], member: Int) -> Int {
  loads.sum(load => if load.member == member {
    load.weight.units * load.oil_yield.units * (10_000 + load.grade.premium.units)
  } else {
    0
  })
}

pub spec fn total_earned(tickets: Tickets) -> Int {
  tickets.terms.members.sum(member => points_earned(tickets.loads, member.number))
}

// Kilos to two places times two percentages to two places come to exactly the ten that Points has.
pub fn points_of(load: Load) -> Points {
  claim result.units == points_earned([load], load.member)

  Points.units(load.weight.units * load.oil_yield.units * (load.grade.premium + 100).units)
}

// `given` is none if there's no file of receipts.
pub fn Payout.of(take tickets: Tickets, take given: List<Receipt>? = none) -> Payout {
  claim if succeeds { result.tickets == old tickets }

  // Vetted tickets are held up only if they earn no points, or more than fit.
  claim (fails Held) == not (0 < total_earned(old tickets) <= Int.max_value())

  members = tickets.terms.members
  points = points_by_member(tickets.loads, members) else fail too_many_points()
  total = total_of(points) else fail too_many_points()
  if total <= 0 {
    fail held("no ticket earns any points, so there's nobody to pay")
  }

  is_itemized = given is not none or not tickets.terms.fees.is_empty()
  receipts = given else []
  Ledger { bills, pot } = Ledger.of(tickets, receipts)
  proposed = calculator.ask_for_shares(pot, deliveries_by_member(tickets))
  division = Division.of(pot, points, total, proposed)
  balances = List.filled_by(bills.size, at => balance_of(division.awards[at].amount, bills[at]))
  Payout { tickets, receipts, division, bills, balances, is_itemized }
}

fn balance_of(share: Money, bill: Bill) -> Balance {
  left = share - bill.total()
  if left >= 0 { Balance { paid: left, owed: 0 } } else { Balance { paid: 0, owed: -left } }
}

// One member's part of a payout. The sheet and the statements are both written from these.
pub data Account {
  member: Member,
  loads: List<Load>,
  voided: List<Voided>,
  award: Award,
  bill: Bill,
  balance: Balance,
}

pub fn Payout.accounts(self) -> List<Account> {
  claim result.map(account => account.member) == @tickets.terms.members
  claim result.map(account => account.award) == @division.awards

  // An account has all of its member's loads and void tickets, once each, and nobody else's.
  claim every account in result {
    is_permutation(
      account.loads,
      @tickets.loads.filter(load => load.member == account.member.number),
    )
  }

  claim every account in result {
    is_permutation(
      account.voided,
      @tickets.voided.filter(each => each.member == account.member.number),
    )
  }

  // The loads that it lists earn exactly the points that it's paid for.
  claim every account in result {
    account.award.points.units == points_earned(account.loads, account.member.number)
  }

  loads = @tickets.loads_by_member()
  voided = @tickets.voided_by_member()
  List.filled_by(@division.awards.size, at => {
    Account {
      member: @tickets.terms.members[at],
      loads: loads[at],
      voided: voided[at],
      award: @division.awards[at],
      bill: @bills[at],
      balance: @balances[at],
    }
  })
}

fn held(take message: Text) -> Held { Held.by([Problem { line: none, message }]) }

fn too_many_points() -> Held {
  held("the tickets earn over 922 million points, which is too many")
}

// Returns none if a member has more points than fit.
fn points_by_member(loads: [Load], members: [Member]) -> List<Points>? {
  claim if result is some(points) {
    points.size == members.size and every at, member in members {
      points[at] >= 0 and points[at].units == points_earned(loads, member.number)
    }
  }

  claim if result is none {
    any load in loads { points_earned(loads, load.member) > Int.max_value() }
  }

  var earned = Map<Int, Points>()
  for at, load in loads {
    invariant every member: Int {
      (earned.get(member) else 0).units == points_earned(loads[..at], member)
    }

    earned[load.member] = try points_of(load).checked_add(earned.get(load.member) else 0)
  }

  members.map(member => earned.get(member.number) else 0)
}

fn total_of(points: [Points]) -> Points? {
  claim if result is some(total) { total.units == points.sum(each => each.units) }
  claim if result is none and points.all(each => each >= 0) {
    points.sum(each => each.units) > Int.max_value()
  }

  var total: Points = 0
  for each in points { total = try total.checked_add(each) }
  total
}

fn deliveries_by_member(tickets: Tickets) -> List<List<Delivery>> {
  tickets.loads_by_member().map(loads => loads.map(load => {
    Delivery { weight: load.weight, oil_yield: load.oil_yield, premium: load.grade.premium }
  }))
}
