// The payout sheet that the treasurer pays from, and the totals that she checks it against.
import csv
import unicode
import ./payout { Payout }

// A spreadsheet that separates cells with semicolons may take 709.441 for 709441.
table Form   | separator: csv.Separator | decimal_mark: Str {
  commas     | ','                      | "."
  semicolons | ';'                      | ","
}

fn Form.figure(self, with_point: Str) -> Text { with_point.replace(".", @decimal_mark) }

// It has no row of totals, so that summing a column or importing it can't count anything twice.
pub fn as_csv(payout: Payout) -> Text {
  form: Form = if payout.tickets.terms.has_semicolons { :semicolons } else { :commas }
  var writer = csv.Writer.for_people(form.separator, [:general, :words])
  writer.write_row(["member", "name", "loads", "kg", "points", "payout"])
  for account in payout.accounts() {
    writer.write_row([
      "{account.member.number}",
      account.member.name,
      "{account.loads.size}",
      form.figure(account.loads.sum(load => load.weight).text()),
      form.figure(account.award.points.text().without_trailing_zeros()),
      form.figure(account.award.amount.text()),
    ])
  }

  "\u{feff}{writer.take_text()}"  // Without this mark, Excel garbles accented names.
}

pub fn summary(payout: Payout) -> Text {
  terms = payout.tickets.terms
  awards = payout.division.awards
  totals = unicode.format_table(
    [
      ["Sales", terms.sales.sum(sale => sale.amount).text().with_commas()],
      ["Costs", terms.costs.sum(cost => cost.amount).text().with_commas()],
      ["Payouts", awards.sum(award => award.amount).text().with_commas()],
    ],
    [:left, :right],
  )
  members = awards.size.with_noun("member", "members")
  loads = payout.tickets.loads.size.with_noun("load", "loads")
  voided = payout.tickets.voided.size.with_noun("void ticket", "void tickets")
  "{terms.season}: {members}, {loads}, {voided}\n{totals}"
}
