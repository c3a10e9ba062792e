// Words each member's statement, with every figure that they need to work out their payout by hand.
import unicode
import ./amounts { Money, Percent }
import ./division { Award, Division }
import ./ledger { total_for }
import ./loads { Load, Voided }
import ./payout { Account, Balance, Payout, points_of }
import ./shares { Points }
import ./terms { Entry }

const rule = """
  The rule: every share is rounded down to the cent. The cents left over go, one
  each, to the members with the largest remainders, compared exactly. If two
  remainders are equal, the lower member number goes first. The order of the
  tickets never matters.
  """

// Passes each member's number and statement to `handle`, so only one is in memory at a time.
pub fn for_each<E>(payout: Payout, handle: fn(Int, Str) fails E) {
  terms = payout.tickets.terms
  pot = pot_section(payout)
  tied = tied_remainder(payout.division)
  share_label = if payout.is_itemized { "Your share" } else { "You are paid" }
  for account in payout.accounts() {
    (outcome, amount) = outcome_of(account.balance)
    notes = unsampled_section(account.loads) + voided_section(account.voided)
    var sections: List<Text> = [
      "{terms.season}\nStatement for {account.member.name}, member {account.member.number}\n",
      "{outcome} {money(amount)}\n",
      "YOUR DELIVERIES\n{deliveries_section(account)}{notes}",
      "THE POT\n{pot}",
      "YOUR SHARE\n{share_section(payout.division, account.award, share_label)}",
      "SPARE CENTS\n{spare_cents_section(payout.division, account.award, tied)}",
      "{rule}\n",
    ]
    if payout.is_itemized {
      sections.push("YOUR FEES AND RECEIPTS\n{bill_section(terms.fees, account)}")
    }

    handle(account.member.number, sections.join("\n"))
  }
}

fn outcome_of(balance: Balance) -> (Text, Money) {
  if balance.owed > 0 { ("You owe", balance.owed) } else { ("You are paid", balance.paid) }
}

fn deliveries_section(account: Account) -> Text {
  loads = account.loads
  if loads.is_empty() { return "You have no loads to be paid for this season.\n" }

  oil = column_with_total(loads.map(load => oil_units(load)))
  points = column_with_total(loads.map(load => i128(points_of(load).units)))
  var lines: List<List<Text>> = [
    ["Ticket", "Olives kg", "Yield", "Oil kg", "Grade", "Premium", "Points"],
  ]
  for at, load in loads {
    lines.push([
      "{load.ticket}",
      load.weight.text().with_commas(),
      "{load.oil_yield}%",
      oil[at],
      load.grade.name,
      premium(load.grade.premium),
      points[at],
    ])
  }

  weight = loads.sum(load => load.weight).text().with_commas()
  lines.push(["Total", weight, "", oil[loads.size], "", "", points[loads.size]])
  layout = unicode.format_table(lines, [:left, :right, :right, :right, :left, :right, :right])
  "A load's points are its kilos of oil, adjusted by the premium for its grade.\n\n{layout}"
}

// A load's oil is what its points would be with no premium.
fn oil_units(load: Load) -> i128 { load.weight.units * load.oil_yield.units * 10_000 }

fn unsampled_section(loads: [Load]) -> Text {
  lines = loads.filter(load => not load.is_sampled()).map(load => {
    "Ticket {load.ticket} wasn't sampled, and has the yield of ticket {load.yield_from}.\n"
  })

  if lines.is_empty() { "" } else { "\n{lines.join("")}" }
}

fn voided_section(voided: [Voided]) -> Text {
  if voided.is_empty() { return "" }
  lines = voided.map(each => "Ticket {each.ticket}: {each.reason}\n")
  "\nThe treasurer marked these entries void, so they earn nothing:\n{lines.join("")}"
}

fn pot_section(payout: Payout) -> Text {
  terms = payout.tickets.terms
  var lines = List<List<Text>>()
  for sale in terms.sales { lines.push(["Sale: {sale.name}", money(sale.amount)]) }
  for at, fee in terms.fees {
    lines.push(["Fee: {fee.name}", money(payout.bills.sum(bill => bill.fees[at]))])
  }

  if payout.is_itemized {
    lines.push(["Oil taken home", money(total_for(payout.receipts, :oil))])
  }

  for cost in terms.costs { lines.push(["Cost: {cost.name}", money(-cost.amount)]) }
  lines.push(["Left to divide", money(payout.division.pot)])
  unicode.format_table(lines, [:left, :right])
}

fn share_section(division: Division, award: Award, label: Str) -> Text {
  portion = award.portion
  steps = unicode.format_table(
    [
      ["Rounded down to the cent", money(portion.rounded_down)],
      ["Spare cent", money(award.amount - portion.rounded_down)],
      [label, money(award.amount)],
    ],
    [:left, :right],
  )

  """
    The pot × your points ÷ all members' points
    = {money(division.pot)} × {exact(award.points)} ÷ {exact(division.total)}
    = {portion.share.text().with_commas()}{ellipsis(division, award)}

    {steps}
    """
}

// Marks a share or a remainder that goes on beyond the places that are printed.
fn ellipsis(division: Division, award: Award) -> Str {
  if i128(award.portion.remainder) * 10_000 % division.total.units == 0 { "" } else { "..." }
}

fn spare_cents_section(division: Division, award: Award, tied: Int?) -> Text {
  if division.spare_cents == 0 {
    return "Every share came to whole cents, so none were left over.\n"
  }

  left_over = "Rounding down left {division.spare_cents.with_noun("cent", "cents")} over."
  if award.portion.remainder == 0 {
    return "{left_over}\nYour share has no remainder, so you don't get one.\n"
  }

  remainder = "0.{(award.portion.share.units % 10_000).zero_pad(4)}{ellipsis(division, award)}"
  outcome = if award.amount > award.portion.rounded_down {
    "you get one"
  } else {
    "you don't get one"
  }

  tie = if tied == award.portion.remainder {
    "Your remainder tied with another member's, so member numbers decided it.\n"
  } else {
    ""
  }

  """
    {left_over}
    Your remainder is {remainder} of a cent.
    That puts you in place {award.place + 1} of {division.awards.size}, so {outcome}.
    {tie}
    """
}

// Returns the remainder at which the spare cents ran out, if members on both sides have it.
fn tied_remainder(division: Division) -> Int? {
  last_in = try division.awards.first_where(award => award.place == division.spare_cents - 1)
  first_out = try division.awards.first_where(award => award.place == division.spare_cents)
  if last_in.portion.remainder == first_out.portion.remainder {
    last_in.portion.remainder
  } else {
    none
  }
}

// The workings and the notes come last on their lines, so that a long one moves no figure.
fn bill_section(fees: [Entry], account: Account) -> Text {
  bill = account.bill
  var lines: List<List<Text>> = [["Your share", money(account.award.amount)]]
  for at, fee in fees {
    working = "{bill.weight.text().with_commas()} kg × {money(fee.amount)} per 100 kg"
    lines.push(["Fee: {fee.name}", money(-bill.fees[at]), working])
  }

  for receipt in bill.receipts {
    lines.push([
      "Receipt {receipt.number}: {receipt.kind.name}",
      money(-receipt.amount),
      receipt.note,
    ])
  }

  (outcome, amount) = outcome_of(account.balance)
  lines.push([outcome, money(amount)])
  layout = unicode.format_table(lines, [:left, :right, :left])
  if fees.is_empty() { return layout }
  "Each fee is on the total weight of your loads, and is rounded down to the cent.\n\n{layout}"
}

fn money(amount: Money) -> Text { amount.text().with_commas() }
fn exact(points: Points) -> Text { points.text().without_trailing_zeros().with_commas() }

fn premium(percent: Percent) -> Text {
  if percent > 0 { "+{percent}%" } else { "{percent}%" }
}

// Prints figures that are in the units of Points, and then their total, with as many places as the
// longest needs. They're i128s because oil that earns no points isn't limited as points are.
fn column_with_total(units: [i128]) -> List<Text> {
  var places = 2
  while units.any(each => each % 10.pow(10 - places) != 0) { places += 1 }
  (units + [units.sum()]).map(each => {
    fraction = Int(each % 10.pow(10)) / 10.pow(10 - places)
    "{Int(each / 10.pow(10)).with_commas()}.{fraction.zero_pad(places)}"
  })
}
