// The payout sheet that the treasurer pays from, and the totals that she checks it against.
import csv
import unicode
import ./amounts { Money }
import ./ledger { total_for }
import ./payout { Account, Payout }

// A spreadsheet that separates cells with semicolons may take 709.441 for 709441.
table Form   | separator: csv.Separator | decimal_mark: Str {
  commas     | ','                      | "."
  semicolons | ';'                      | ","
}

fn Form.figure(self, with_point: Str) -> Text { with_point.replace(".", @decimal_mark) }

// It has no row of totals, so that summing a column or importing it can't count anything twice.
pub fn as_csv(payout: Payout) -> Text {
  form: Form = if payout.tickets.terms.has_semicolons { :semicolons } else { :commas }
  var writer = csv.Writer.for_people(form.separator, [:general, :words])
  var header: List<Text> = ["member", "name", "loads", "kg", "points", "payout"]
  if payout.is_itemized {
    header.extend(["owes", "share", "fees", "oil", "advances", "debts"])
  }

  writer.write_row(header)
  for account in payout.accounts() {
    var cells: List<Text> = [
      "{account.member.number}",
      account.member.name,
      "{account.loads.size}",
      form.figure(account.loads.sum(load => load.weight).text()),
      form.figure(account.award.points.text().without_trailing_zeros()),
      form.figure(account.balance.paid.text()),
    ]
    if payout.is_itemized {
      cells += items_of(account).map(amount => form.figure(amount.text()))
    }

    writer.write_row(cells)
  }

  "\u{feff}{writer.take_text()}"  // Without this mark, Excel garbles accented names.
}

// The columns from `owes` to `debts`.
fn items_of(account: Account) -> List<Money> {
  bill = account.bill
  [
    account.balance.owed,
    account.award.amount,
    bill.fees.sum(),
    total_for(bill.receipts, :oil),
    total_for(bill.receipts, :advance),
    total_for(bill.receipts, :debt),
  ]
}

pub fn summary(payout: Payout) -> Text {
  totals = unicode.format_table(
    totals_of(payout).map(((name, amount)) => ["{name}", amount.text().with_commas()]),
    [:left, :right],
  )
  members = payout.division.awards.size.with_noun("member", "members")
  loads = payout.tickets.loads.size.with_noun("load", "loads")
  voided = payout.tickets.voided.size.with_noun("void ticket", "void tickets")
  "{payout.tickets.terms.season}: {members}, {loads}, {voided}\n{totals}"
}

fn totals_of(payout: Payout) -> List<(Text, Money)> {
  sales = payout.tickets.terms.sales.sum(sale => sale.amount)
  costs = payout.tickets.terms.costs.sum(cost => cost.amount)
  paid = payout.balances.sum(balance => balance.paid)
  if not payout.is_itemized {
    return [("Sales", sales), ("Costs", costs), ("Payouts", paid)]
  }

  [
    ("Sales", sales),
    ("Fees", payout.bills.sum(bill => bill.fees.sum())),
    ("Oil", total_for(payout.receipts, :oil)),
    ("Costs", costs),
    ("Shares", payout.division.awards.sum(award => award.amount)),
    ("Advances", total_for(payout.receipts, :advance)),
    ("Debts", total_for(payout.receipts, :debt)),
    ("Payouts", paid),
    ("Owed", payout.balances.sum(balance => balance.owed)),
  ]
}
