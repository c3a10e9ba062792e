// Works out what's set against each member's share, and the pot that the shares come from.
import ./amounts { Amount, Kilos, Money }
import ./receipts { Kind, Receipt }
import ./terms { Entry }
import ./tickets { Tickets }

// What's set against one member's share.
pub data Bill {
  weight: Kilos,            // of all their loads, which is what the fees are worked out on
  fees: List<Money>,        // one for each fee in the terms
  receipts: List<Receipt>,  // in order of number
}

pub fn Bill.total(self) -> Money { @fees.sum() + @receipts.sum(receipt => receipt.amount) }

pub fn total_for(receipts: [Receipt], kind: Kind) -> Money {
  receipts.sum(receipt => if receipt.kind == kind { receipt.amount } else { Money(0) })
}

pub data Ledger {
  bills: List<Bill>,  // in order of member number
  pot: Amount,
}

// The failure that holds up a payout when no one file is at fault.
pub data NoPot { reason: Text }

pub fn Ledger.of(tickets: Tickets, receipts: [Receipt]) -> Ledger {
  terms = tickets.terms
  weights = weights_by_member(tickets)
  sales = terms.sales.sum(sale => sale.amount)
  fees = weights.sum(weight => terms.fees.sum(fee => cents_charged(weight, fee)))
  if fees + sales.units + receipts.sum(receipt => i128(receipt.amount.units)) > max_cents {
    fail NoPot { reason: "the sales, fees and receipts come to more than a trillion" }
  }

  income = sales + Money.units(Int(fees)) + total_for(receipts, :oil)
  spent = terms.costs.sum(cost => cost.amount)
  if spent > income {
    fail NoPot { reason: "the costs of {spent} are more than the sales, fees and oil of {income}" }
  }

  groups = receipts.sorted_by(receipt => receipt.number).group_by(receipt => receipt.member)
  bills = List.filled_by(weights.size, at => {
    Bill {
      weight: weights[at],
      fees: terms.fees.map(fee => Money.units(Int(cents_charged(weights[at], fee)))),
      receipts: groups.get(terms.members[at].number) else [],
    }
  })

  Ledger { bills, pot: income - spent }
}

const max_cents = 100_000_000_000_000

// A fee is per 100 kg, and a weight is in hundredths of a kilo. It's an i128 because it's worked
// out before it's known to be within the limit.
fn cents_charged(weight: Kilos, fee: Entry) -> i128 {
  i128(weight.units) * fee.amount.units / 10_000
}

fn weights_by_member(tickets: Tickets) -> List<Kilos> {
  var weighed = Map<Int, Kilos>()
  for load in tickets.loads {
    weighed[load.member] = load.weight + (weighed.get(load.member) else 0)
  }

  tickets.terms.members.map(member => weighed.get(member.number) else 0)
}
