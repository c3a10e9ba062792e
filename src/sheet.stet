// The payout sheet that the treasurer pays from, and the totals that she checks it against.
import csv
import unicode
import ./payout { Payout }

// It has no row of totals, so that summing a column or importing it can't count anything twice.
pub fn as_csv(payout: Payout) -> Text {
  var writer = csv.Writer.for_people(',', [:general, :words])
  writer.write_row(["member", "name", "loads", "kg", "points", "payout"])
  for account in payout.accounts() {
    writer.write_row([
      "{account.member.number}",
      account.member.name,
      "{account.loads.size}",
      "{account.loads.sum(load => load.weight)}",
      account.award.points.text().without_trailing_zeros(),
      "{account.award.paid}",
    ])
  }

  "\u{feff}{writer.take_text()}"  // Without this mark, Excel garbles accented names.
}

pub fn summary(payout: Payout) -> Text {
  terms = payout.tickets.terms
  awards = payout.division.awards
  totals = unicode.format_table(
    [
      ["Sales", terms.sales.sum(sale => sale.amount).text().with_commas()],
      ["Costs", terms.costs.sum(cost => cost.amount).text().with_commas()],
      ["Payouts", awards.sum(award => award.paid).text().with_commas()],
    ],
    [:left, :right],
  )
  members = awards.size.with_noun("member", "members")
  loads = payout.tickets.loads.size.with_noun("load", "loads")
  voided = payout.tickets.voided.size.with_noun("void ticket", "void tickets")
  "{terms.season}: {members}, {loads}, {voided}\n{totals}"
}
