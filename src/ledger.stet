// Works out what's set against each member's share, and the pot that the shares come from.
import ./amounts { Amount, Kilos, Money, max_cents }
import ./held { Cause, Held }
import ./loads { Load }
import ./receipts { Kind, Receipt }
import ./terms { Entry, Terms }
import ./tickets { Tickets }

// What's set against one member's share.
pub data Bill {
  weight: Kilos,            // of all their loads, which is what the fees are worked out on
  fees: List<Money>,        // one for each fee in the terms
  receipts: List<Receipt>,  // in order of number
}

pub fn Bill.total(self) -> Money { @fees.sum() + @receipts.sum(receipt => receipt.amount) }

pub fn total_for(receipts: [Receipt], kind: Kind) -> Money {
  claim result.units == received_as(receipts, kind)

  receipts.sum(receipt => if receipt.kind == kind { receipt.amount } else { Money(0) })
}

// These say in cents what a ledger has to come to, and share no code with it.
pub spec fn weight_delivered(loads: [Load], member: Int) -> Int {
  loads.sum(load => if load.member == member { load.weight.units } else { 0 })
}

pub spec fn fee_due(loads: [Load], member: Int, fee: Entry) -> Int {
  weight_delivered(loads, member) * fee.amount.units / 10_000
}

pub spec fn fees_due(tickets: Tickets, member: Int) -> Int {
  tickets.terms.fees.sum(fee => fee_due(tickets.loads, member, fee))
}

pub spec fn all_fees_due(tickets: Tickets) -> Int {
  tickets.terms.members.sum(member => fees_due(tickets, member.number))
}

pub spec fn received_by(receipts: [Receipt], member: Int) -> Int {
  receipts.sum(receipt => if receipt.member == member { receipt.amount.units } else { 0 })
}

pub spec fn received_as(receipts: [Receipt], kind: Kind) -> Int {
  receipts.sum(receipt => if receipt.kind == kind { receipt.amount.units } else { 0 })
}

pub spec fn pot_due(tickets: Tickets, receipts: [Receipt]) -> Int {
  tickets.terms.sales.sum(sale => sale.amount.units)
    + all_fees_due(tickets)
    + received_as(receipts, :oil)
    - tickets.terms.costs.sum(cost => cost.amount.units)
}

pub spec fn is_over_a_trillion(tickets: Tickets, receipts: [Receipt]) -> Bool {
  tickets.terms.sales.sum(sale => sale.amount.units)
      + all_fees_due(tickets)
      + receipts.sum(receipt => receipt.amount.units)
    > 1_000_000_000_000 * 100
}

pub spec fn is_payable(tickets: Tickets, receipts: [Receipt]) -> Bool {
  pot_due(tickets, receipts) >= 0 and not is_over_a_trillion(tickets, receipts)
}

// The bill has each fee on the member's own loads, and all of their own receipts, once each.
pub spec fn is_bill_of(bill: Bill, member: Int, tickets: Tickets, receipts: [Receipt]) -> Bool {
  bill.weight.units == weight_delivered(tickets.loads, member)
    and bill.fees.size == tickets.terms.fees.size
    and (every at, fee in tickets.terms.fees {
      bill.fees[at].units == fee_due(tickets.loads, member, fee)
    })
    and is_permutation(bill.receipts, receipts.filter(receipt => receipt.member == member))
}

pub data Ledger {
  bills: List<Bill>,  // in order of member number
  pot: Amount,
}

pub fn Ledger.of(tickets: Tickets, receipts: [Receipt]) -> Ledger {
  claim succeeds == is_payable(tickets, receipts)
  claim (fails Held { cause: :over_a_trillion, .. }) == is_over_a_trillion(tickets, receipts)
  claim (fails Held { cause: :pot_below_zero, .. })
    == (not is_over_a_trillion(tickets, receipts) and pot_due(tickets, receipts) < 0)
  claim if succeeds { result.pot.units == pot_due(tickets, receipts) }
  claim if succeeds {
    result.bills.size == tickets.terms.members.size and every at, member in tickets.terms.members {
      is_bill_of(result.bills[at], member.number, tickets, receipts)
    }
  }

  terms = tickets.terms
  weights = weights_by_member(tickets)
  sales = terms.sales.sum(sale => sale.amount)
  fees = weights.sum(weight => terms.fees.sum(fee => cents_charged(weight, fee)))
  prove every at, member in terms.members {
    terms.fees.sum(fee => cents_charged(weights[at], fee)) == fees_due(tickets, member.number)
  }

  prove fees == all_fees_due(tickets)
  if fees + sales.units + receipts.sum(receipt => i128(receipt.amount.units)) > max_cents {
    fail Held.overall(:over_a_trillion, [
      "the sales, fees and receipts come to more than a trillion",
    ])
  }

  income = sales + Money.units(Int(fees)) + total_for(receipts, :oil)
  pot = left_after_costs(terms, income, "the sales, fees and oil", :pot_below_zero)

  groups = receipts.sorted_by(receipt => receipt.number).group_by(receipt => receipt.member)
  bills = List.filled_by(weights.size, at => {
    Bill {
      weight: weights[at],
      fees: terms.fees.map(fee => Money.units(Int(cents_charged(weights[at], fee)))),
      receipts: groups.get(terms.members[at].number) else [],
    }
  })

  Ledger { bills, pot }
}

// If no fee or receipt can add to the pot, the terms alone show whether it's below zero.
pub fn check_sales_cover_costs(terms: Terms) {
  claim succeeds
    == (terms.costs.sum(cost => cost.amount.units) <= terms.sales.sum(sale => sale.amount.units))

  _ = left_after_costs(terms, terms.sales.sum(sale => sale.amount), "the sales", :terms)
}

// `sources` says what the income is made of.
fn left_after_costs(terms: Terms, income: Money, sources: Str, cause: Cause) -> Money {
  spent = terms.costs.sum(cost => cost.amount)
  if spent > income {
    fail Held.overall(cause, ["the costs of {spent} are more than {sources} of {income}"])
  }

  income - spent
}

// A fee is per 100 kg, and a weight is in hundredths of a kilo. It's an i128 because it's worked
// out before it's known to be within the limit.
fn cents_charged(weight: Kilos, fee: Entry) -> i128 {
  i128(weight.units) * fee.amount.units / 10_000
}

fn weights_by_member(tickets: Tickets) -> List<Kilos> {
  claim result.size == tickets.terms.members.size and every at, member in tickets.terms.members {
    result[at].units == weight_delivered(tickets.loads, member.number)
  }

  var weighed = Map<Int, Kilos>()
  for at, load in tickets.loads {
    invariant every member: Int {
      (weighed.get(member) else 0).units == weight_delivered(tickets.loads[..at], member)
    }

    weighed[load.member] = load.weight + (weighed.get(load.member) else 0)
  }

  tickets.terms.members.map(member => weighed.get(member.number) else 0)
}
