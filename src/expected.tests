// What the statements and the printed totals should say of a drawn season, by the model's figures.
import ./drawn { Member, Season, two_places }
import ./model {
  all_fees, all_had, fee_due, is_itemized, kilos_of, left_to, points_by_member, pot_of, sampled_for,
  typed_in, unsampled_in,
}

pub fn fixed(units: i128, places: Int) -> Text {
  "{units / 10.pow(places)}.{Int(units % 10.pow(places)).zero_pad(places)}"
}

// Drops the layout, which the examples in the other tests check: blank lines, padding, commas and
// a figure's trailing zeros.
pub fn plain_lines(text: Str) -> List<Text> {
  text.replace(",", "").lines().filter(line => not line.is_blank()).map(line => {
    line.words()
      .map(word => if word.to_float() is none { "{word}" } else { word.without_trailing_zeros() })
      .join(" ")
  })
}

fn negated(cents: Int) -> Text { "{if cents > 0 { "-" } else { "" }}{two_places(cents)}" }

pub fn expected_deliveries(season: Season, member: Member) -> Text {
  var rows = "", kilos = 0, oil = 0
  for ticket, load in typed_in(season) {
    if load.member != member { continue }
    (weight, oil_yield) = load.hundredths()
    (grade, premium) = match load.grade {
      :extra => ("Extra virgin", "+20.00%")
      :virgin => ("Virgin", "0.00%")
      :spoiled => ("Spoiled", "-100.00%")
    }

    rows.add(
      "{ticket} {two_places(weight)} {two_places(oil_yield)}% {fixed(weight * oil_yield, 6)} "
    )
    rows.add("{grade} {premium} {fixed(weight * oil_yield * load.grade.percent, 8)}\n")
    kilos += weight
    oil += weight * oil_yield
  }

  if rows.is_empty() { return "You have no loads to be paid for this season." }
  """
    A load's points are its kilos of oil, adjusted by the premium for its grade.
    Ticket Olives kg Yield Oil kg Grade Premium Points
    {rows}
    Total {two_places(kilos)} {fixed(oil, 6)} {fixed(points_by_member(typed_in(season))[Int(member)], 8)}
    """
}

pub fn expected_unsampled(season: Season, member: Member) -> Text {
  own = unsampled_in(season).filter(ticket => season.loads[ticket].member == member)
  own
    .map(ticket => {
      "Ticket {ticket} wasn't sampled, and has the yield of ticket {sampled_for(season, ticket)}."
    })
    .join("\n")
}

pub fn expected_voided(season: Season, member: Member) -> Text {
  var own = List<(Int, Text)>()
  for at, doubt in season.voided {
    ticket = doubt.ticket(at, season.loads.size)
    if doubt.load.member == member { own.push((ticket, "doubt;{at}")) }
  }

  if own.is_empty() { return "" }
  lines = own.sorted().map(((ticket, note)) => "Ticket {ticket}: {note}")
  "The treasurer marked these entries void, so they earn nothing:\n{lines.join("\n")}"
}

pub fn expected_pot(season: Season) -> Text {
  var text = ""
  for at, cents in season.sales() { text.add("Sale: Lot {at} {two_places(cents)}\n") }
  for at, rate in season.fees {
    text.add(
      "Fee: Service {at} {two_places(Member.all.sum(member => fee_due(season, member, rate)))}\n"
    )
  }

  if is_itemized(season) {
    text.add("Oil taken home {two_places(all_had(season, :oil))}\n")
  }

  for at, cents in season.costs { text.add("Cost: Bill {at} {negated(cents)}\n") }

  "{text}Left to divide {two_places(pot_of(season))}"
}

pub fn expected_working(season: Season, paid: [Int], own: Int) -> Text {
  pot = pot_of(season)
  earned = points_by_member(typed_in(season))
  total = earned.sum()
  floors = earned.map(each => Int(each * pot / total))
  remainders = earned.map(each => each * pot % total)
  dots = if earned[own] * pot * 10_000 % total == 0 { "" } else { "..." }
  share = """
    = {two_places(pot)} × {fixed(earned[own], 8)} ÷ {fixed(total, 8)}
    = {fixed(earned[own] * pot * 10_000 / total, 6)}{dots}
    Rounded down to the cent {two_places(floors[own])}
    Spare cent {two_places(paid[own] - floors[own])}
    {if is_itemized(season) { "Your share" } else { "You are paid" }} {two_places(paid[own])}
    SPARE CENTS
    """

  spare = pot - floors.sum()
  if spare == 0 {
    return "{share}\nEvery share came to whole cents, so none were left over."
  }

  left = "{share}\nRounding down left {spare} {if spare == 1 { "cent" } else { "cents" }} over."
  if remainders[own] == 0 {
    return "{left}\nYour share has no remainder, so you don't get one."
  }

  members = [0, 1, 2]
  is_lucky = members.map(at => paid[at] > floors[at])
  ahead = members.count(at => (remainders[at], -at) > (remainders[own], -own))
  is_tied = members.any(at => remainders[at] == remainders[own] and is_lucky[at] != is_lucky[own])
  """
    {left}
    Your remainder is {fixed(remainders[own] * 10_000 / total, 4)}{dots} of a cent.
    That puts you in place {ahead + 1} of 3, so you {if is_lucky[own] { "get" } else { "don't get" }} one.
    {if is_tied { "Your remainder tied with another member's, so member numbers decided it." } else { "" }}
    """
}

pub fn expected_outcome(left: Int) -> Text {
  if left < 0 { "You owe {two_places(-left)}" } else { "You are paid {two_places(left)}" }
}

pub fn expected_bill(season: Season, shares: [Int], member: Member) -> Text {
  var text = ""
  if season.fees.size > 0 {
    text.add("Each fee is on the total weight of your loads, and is rounded down to the cent.\n")
  }

  text.add("Your share {two_places(shares[Int(member)])}\n")
  for at, rate in season.fees {
    working = "{two_places(kilos_of(season, member))} kg × {two_places(rate)} per 100 kg"
    text.add("Fee: Service {at} {negated(fee_due(season, member, rate))} {working}\n")
  }

  for at, receipt in (season.receipts else []) {
    if receipt.member != member { continue }
    text.add("Receipt {at}: {receipt.kind.name} {negated(receipt.cents)} receipt;{at}\n")
  }

  "{text}{expected_outcome(left_to(season, shares, member))}"
}

pub fn expected_totals(season: Season, shares: [Int]) -> Text {
  sales = "Sales {two_places(season.sales().sum())}"
  costs = "Costs {two_places(season.costs.sum())}"
  if not is_itemized(season) {
    return "{sales}\n{costs}\nPayouts {two_places(pot_of(season))}"
  }

  left = Member.all.map(member => left_to(season, shares, member))
  """
    {sales}
    Fees {two_places(all_fees(season))}
    Oil {two_places(all_had(season, :oil))}
    {costs}
    Shares {two_places(pot_of(season))}
    Advances {two_places(all_had(season, :advance))}
    Debts {two_places(all_had(season, :debt))}
    Payouts {two_places(left.sum(cents => max(cents, 0)))}
    Owed {two_places(left.sum(cents => max(-cents, 0)))}
    """
}
