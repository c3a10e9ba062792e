// Turns vetted tickets and receipts into a payout: it counts each member's points in whole numbers,
// asks Python for the shares, has them checked and rounded, and sets each member's bill against
// theirs.
import ./amounts { Money }
import ./calculator { Delivery }
import ./division { Award, Division }
import ./held { Held }
import ./ledger {
  Bill, Ledger, fees_due, is_bill_of, is_over_a_trillion, pot_due, received_as, received_by,
}
import ./loads { Load, Voided }
import ./receipts { Receipt, belong_to_members, check_total, come_to_their_total }
import ./shares { Points }
import ./terms { Member, Terms }
import ./tickets { Tickets }

// What's left of a member's share after their bill, or what it falls short by.
pub data Balance { paid: Money, owed: Money }

pub type Payout {
  pub readonly tickets: Tickets,
  pub readonly receipts: List<Receipt>,
  pub readonly division: Division,
  pub readonly bills: List<Bill>,        // in order of member number
  pub readonly balances: List<Balance>,  // in the same order
  pub readonly is_itemized: Bool,        // if there's a fee or a file of receipts
}
  // Costs, advances, debts and payouts, less what's owed, add up to exactly the sales.
  claim @tickets.terms.costs.sum(cost => cost.amount.units)
      + received_as(@receipts, :advance)
      + received_as(@receipts, :debt)
      + @balances.sum(balance => balance.paid.units)
      - @balances.sum(balance => balance.owed.units)
    == @tickets.terms.sales.sum(sale => sale.amount.units)

  // Each member's award is for all of their own loads, and nobody else's.
  claim @division.awards.size == @tickets.terms.members.size
    and every at, member in @tickets.terms.members {
      @division.awards[at].points.units == points_earned(@tickets.loads, member.number)
    }

  // The pot is the sales, plus everyone's fees and oil, less the costs.
  claim @division.pot.units == pot_due(@tickets, @receipts)

  // Each member's bill has their own fees and receipts, and nobody else's.
  claim @bills.size == @tickets.terms.members.size and every at, member in @tickets.terms.members {
    is_bill_of(@bills[at], member.number, @tickets, @receipts)
  }

  // A member's share, less their own fees and receipts, is exactly what they're paid or owe.
  claim @balances.size == @tickets.terms.members.size
    and @division.awards.size == @balances.size
    and every at, member in @tickets.terms.members {
      @balances[at].paid.units - @balances[at].owed.units
        == @division.awards[at].amount.units
          - fees_due(@tickets, member.number)
          - received_by(@receipts, member.number)
    }

  // It's never both, and neither is negative.
  claim every balance in @balances {
    (balance.paid >= 0 and balance.owed == 0) or (balance.paid == 0 and balance.owed > 0)
  }

  // Nobody is paid while the receipts differ from their total, even if there's no file of them.
  claim come_to_their_total(@receipts, @tickets.terms)

  // The shorter sheet and statements have no fee or receipt to leave out.
  claim @is_itemized or (@tickets.terms.fees.is_empty() and @receipts.is_empty())

// The sum of weight × yield × (100% + premium) over a member's loads, in the units of Points.
pub spec fn points_earned(loads: [Load], member: Int) -> Int {
  loads.sum(load => if load.member == member {
    load.weight.units * load.oil_yield.units * (10_000 + load.grade.premium.units)
  } else {
    0
  })
}

pub spec fn total_earned(tickets: Tickets) -> Int {
  tickets.terms.members.sum(member => points_earned(tickets.loads, member.number))
}

// Kilos to two places times two percentages to two places come to exactly the ten that Points has.
pub fn points_of(load: Load) -> Points {
  claim result.units == points_earned([load], load.member)

  Points.units(load.weight.units * load.oil_yield.units * (load.grade.premium + 100).units)
}

// Vets each file in turn, and works out the payout from them.
pub fn Payout.read(terms_text: Str, tickets_text: Str, receipts_text: Str? = none) -> Payout {
  agreed = Terms.read(terms_text)
  if not needs_itemizing(agreed, has_receipts: receipts_text is not none) {
    ledger.check_sales_cover_costs(agreed)
  }

  vetted = Tickets.read(tickets_text, agreed)
  text = receipts_text else return Payout.of(vetted)
  Payout.of(vetted, receipts.read(text, agreed))
}

// Even a fee of 0 counts, and so does a file with no receipt in it.
fn needs_itemizing(terms: Terms, has_receipts: Bool) -> Bool {
  has_receipts or not terms.fees.is_empty()
}

// `given` is none if there's no file of receipts.
pub fn Payout.of(take tickets: Tickets, take given: List<Receipt>? = none) -> Payout {
  proved require belong_to_members(given else [], tickets.terms)
  claim if succeeds {
    result.tickets == old tickets and result.receipts == (old given else [])
  }

  // The receipts hold it up only if they differ from their total.
  spec agrees = come_to_their_total(old given else [], old tickets.terms)
  claim (fails Held { cause: :total_of_receipts, .. }) == not agrees

  // Then vetted tickets are held up only if they earn no points, or more than fit.
  spec has_points = 0 < total_earned(old tickets) <= Int.max_value()
  claim (fails Held { cause: :points, .. }) == (agrees and not has_points)

  // After that come the limit of a trillion, and the pot.
  spec is_too_large = is_over_a_trillion(old tickets, old given else [])
  spec is_short = pot_due(old tickets, old given else []) < 0
  claim (fails Held { cause: :over_a_trillion, .. }) == (agrees and has_points and is_too_large)
  claim (fails Held { cause: :pot_below_zero, .. })
    == (agrees and has_points and not is_too_large and is_short)

  // Nothing else holds it up, so what a member owes can't.
  claim (fails Held) == (not agrees or not has_points or is_too_large or is_short)

  is_itemized = needs_itemizing(tickets.terms, has_receipts: given is not none)
  receipts = given else []
  check_total(receipts, tickets.terms)

  members = tickets.terms.members
  points = points_by_member(tickets.loads, members) else fail too_many_points()
  total = total_of(points) else fail too_many_points()
  if total <= 0 {
    fail Held.overall(:points, ["no ticket earns any points, so there's nobody to pay"])
  }

  Ledger { bills, pot } = Ledger.of(tickets, receipts)
  proposed = calculator.ask_for_shares(pot, deliveries_by_member(tickets))
  division = Division.of(pot, points, total, proposed)
  balances = List.filled_by(bills.size, at => balance_of(division.awards[at].amount, bills[at]))
  prove every at, member in members {
    balances[at].paid.units - balances[at].owed.units
      == division.awards[at].amount.units
        - fees_due(tickets, member.number)
        - received_by(receipts, member.number)
  } by {
    bill_adds_up(bills[at], member.number, tickets, receipts)
  }

  proof balances_add_up(balances, division.awards, tickets, receipts)
  Payout { tickets, receipts, division, bills, balances, is_itemized }
}

fn balance_of(share: Money, bill: Bill) -> Balance {
  left = share - bill.total()
  if left >= 0 { Balance { paid: left, owed: 0 } } else { Balance { paid: 0, owed: -left } }
}

proof fn bill_adds_up(bill: Bill, member: Int, tickets: Tickets, receipts: [Receipt]) {
  require is_bill_of(bill, member, tickets, receipts)
  claim bill.fees.sum(fee => fee.units) == fees_due(tickets, member)
  claim bill.receipts.sum(receipt => receipt.amount.units) == received_by(receipts, member)
}

// What's paid, less what's owed, is all the shares less all the fees and receipts.
proof fn balances_add_up(
  balances: [Balance],
  awards: [Award],
  tickets: Tickets,
  receipts: [Receipt],
) {
  spec members = tickets.terms.members

  require belong_to_members(receipts, tickets.terms)
  require balances.size == members.size, awards.size == members.size
  require every at, member in members {
    balances[at].paid.units - balances[at].owed.units
      == awards[at].amount.units
        - fees_due(tickets, member.number)
        - received_by(receipts, member.number)
  }

  claim balances.sum(balance => balance.paid.units) - balances.sum(balance => balance.owed.units)
    == awards.sum(award => award.amount.units)
      - members.sum(member => fees_due(tickets, member.number))
      - received_as(receipts, :oil)
      - received_as(receipts, :advance)
      - received_as(receipts, :debt)

  every_receipt_is_on_one_bill(receipts, tickets.terms)
  prove receipts.sum(receipt => receipt.amount.units)
    == received_as(receipts, :oil) + received_as(receipts, :advance) + received_as(receipts, :debt)
}

proof fn every_receipt_is_on_one_bill(receipts: [Receipt], terms: Terms) {
  require belong_to_members(receipts, terms)
  claim terms.members.sum(member => received_by(receipts, member.number))
    == receipts.sum(receipt => receipt.amount.units)

  // Each receipt counts for exactly one member, since no two members have the same number.
  sum_by_rows_or_columns(
    terms.members,
    receipts,
    (member, receipt) => if receipt.member == member.number { receipt.amount.units } else { 0 },
    member => received_by(receipts, member.number),
    receipt => receipt.amount.units,
  )
}

// One member's part of a payout. The sheet and the statements are both written from these.
pub data Account {
  member: Member,
  loads: List<Load>,
  voided: List<Voided>,
  award: Award,
  bill: Bill,
  balance: Balance,
}

pub fn Payout.accounts(self) -> List<Account> {
  claim result.map(account => account.member) == @tickets.terms.members
  claim result.map(account => account.award) == @division.awards
  claim result.map(account => account.bill) == @bills
  claim result.map(account => account.balance) == @balances

  // An account has all of its member's loads and void tickets, once each, and nobody else's.
  claim every account in result {
    is_permutation(
      account.loads,
      @tickets.loads.filter(load => load.member == account.member.number),
    )
  }

  claim every account in result {
    is_permutation(
      account.voided,
      @tickets.voided.filter(each => each.member == account.member.number),
    )
  }

  // The loads that it lists earn exactly the points that its share is for.
  claim every account in result {
    account.award.points.units == points_earned(account.loads, account.member.number)
  }

  loads = @tickets.loads_by_member()
  voided = @tickets.voided_by_member()
  List.filled_by(@division.awards.size, at => {
    Account {
      member: @tickets.terms.members[at],
      loads: loads[at],
      voided: voided[at],
      award: @division.awards[at],
      bill: @bills[at],
      balance: @balances[at],
    }
  })
}

fn too_many_points() -> Held {
  Held.overall(:points, ["the tickets earn over 922 million points, which is too many"])
}

// Returns none if a member has more points than fit.
fn points_by_member(loads: [Load], members: [Member]) -> List<Points>? {
  claim if result is some(points) {
    points.size == members.size and every at, member in members {
      points[at] >= 0 and points[at].units == points_earned(loads, member.number)
    }
  }

  claim if result is none {
    any load in loads { points_earned(loads, load.member) > Int.max_value() }
  }

  var earned = Map<Int, Points>()
  for at, load in loads {
    invariant every member: Int {
      (earned.get(member) else 0).units == points_earned(loads[..at], member)
    }

    earned[load.member] = try points_of(load).checked_add(earned.get(load.member) else 0)
  }

  members.map(member => earned.get(member.number) else 0)
}

fn total_of(points: [Points]) -> Points? {
  claim if result is some(total) { total.units == points.sum(each => each.units) }
  claim if result is none and points.all(each => each >= 0) {
    points.sum(each => each.units) > Int.max_value()
  }

  var total: Points = 0
  for each in points { total = try total.checked_add(each) }
  total
}

fn deliveries_by_member(tickets: Tickets) -> List<List<Delivery>> {
  tickets.loads_by_member().map(loads => loads.map(load => {
    Delivery { weight: load.weight, oil_yield: load.oil_yield, premium: load.grade.premium }
  }))
}
