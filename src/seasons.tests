// Draws seasons, shuffles them, and checks every figure that's written against a plain model, as a
// member would with a pencil.
import ./drawn {
  Cents, Doubt, Kind, Load, Loads, Member, Receipt, ReceiptCents, Season, WeightUnits, all_void,
  marked, shuffled_receipts, shuffled_stack, terms_with_pot, two_places,
}
import ./expected {
  expected_bill, expected_deliveries, expected_outcome, expected_pot, expected_totals,
  expected_unsampled, expected_voided, expected_working, fixed, plain_lines,
}
import ./held { Held }
import ./helpers {
  after_void, line_of, no_previous, problems_of, refusal_of, shuffled, small_payout, small_terms,
  statements_of,
}
import ./model {
  fees_of, had_by, is_itemized, left_to, points_by_member, pot_of, previous_ticket, shares_of,
  typed_in, unsampled_in, void_before,
}
import ./payout { Payout }
import ./sheet
import ./terms { Terms }
import ./tickets { Tickets }

fn cents_paid(result: Payout) -> List<Int> {
  result.division.awards.map(award => award.amount.units)
}

// The terms, with the totals of the loads that crossed the weighbridge.
fn terms_with_totals(pot: Cents, weighed: [Load]) -> Terms {
  kilos = two_places(weighed.sum(load => load.hundredths().0))
  Terms.read("{terms_with_pot(pot)}total,kg,{kilos}\ntotal,loads,{weighed.size}")
}

fn Season.payout(self, seed: u32) -> Payout { @payout_from(@terms_lines(), seed) }

fn Season.payout_from(self, lines: [Text], seed: u32) -> Payout {
  stack = shuffled_stack(@loads, all_void(@voided), seed, unsampled_in(self))
  terms_text = lines.join("\n").replace(",", if @has_semicolons { ";" } else { "," })
  receipts = @receipts else return Payout.read(terms_text, stack)
  Payout.read(terms_text, stack, shuffled_receipts(receipts, seed))
}

test "any season, in any order, is paid as a plain model pays it" (
  pot: Cents,
  loads: List<Load>,
  seed: u32,
) {
  lines = shuffled(List.filled_by(loads.size, ticket => loads[ticket].line(ticket)), seed)
  if shares_of(pot, loads) is some(cents) {
    expect cents_paid(small_payout(lines.join("\n"), terms_with_pot(pot))) == cents
  } else {
    expect small_payout(lines.join("\n"), terms_with_pot(pot)) fails Held { cause: :points, .. }
  }
}

test "in any order, each doubt holds up the payout until it's void, and then earns nothing" (
  pot: Cents,
  loads: Loads,
  doubts: List<Doubt>,
  seed: u32,
) {
  agreed = Terms.read(terms_with_pot(pot))
  var settled = copy doubts
  for at in 0..=doubts.size {
    problems = problems_of(() => {
      _ = Tickets.read(shuffled_stack(loads, settled, seed), agreed)
    })

    expect problems.size == settled.count(doubt => not doubt.is_void)
    if at < doubts.size { settled[at].is_void = true }
  }

  vetted = Tickets.read(shuffled_stack(loads, settled, seed), agreed)
  if shares_of(pot, loads) is some(cents) {
    expect cents_paid(Payout.of(vetted)) == cents
  } else {
    expect Payout.of(vetted) fails Held { cause: :points, .. }
  }
}

test "in any order, a season whose totals agree is paid as the model pays it" (
  pot: Cents,
  loads: Loads,
  doubts: List<Doubt>,
  seed: u32,
) {
  stack = shuffled_stack(loads, all_void(doubts), seed)
  vetted = Tickets.read(stack, terms_with_totals(pot, loads))
  if shares_of(pot, loads) is some(cents) {
    expect cents_paid(Payout.of(vetted)) == cents
  } else {
    expect Payout.of(vetted) fails Held { cause: :points, .. }
  }
}

type Slip = lost | entered_twice | wrong_weight(WeightUnits)

test "in any order, the totals show a lost load, one under two numbers, or a wrong weight" (
  others: Loads,
  load: Load,
  slip: Slip,
  doubts: List<Doubt>,
  seed: u32,
) {
  (weight, _) = load.hundredths()
  copies: List<Load> = match slip {
    :lost => []
    :entered_twice => [load, load]
    :wrong_weight(typed) if typed == weight => return
    :wrong_weight(typed) => [Load { ..load, figures: :exact(typed, 2000) }]
  }

  weighed = others + [load]
  entered = others + copies
  kilos = [weighed, entered].map(loads => two_places(loads.sum(each => each.hundredths().0)))
  var expected: List<Text> = ["the terms expect {kilos[0]} kg, but the tickets have {kilos[1]}"]
  if slip is :lost | :entered_twice {
    expected.insert(0, "the terms expect {weighed.size} loads, but the tickets have {entered.size}")
  }

  stack = shuffled_stack(entered, all_void(doubts), seed)
  expect problems_of(() => { _ = Tickets.read(stack, terms_with_totals(100, weighed)) }) == expected
}

test "in any order, same holds up the payout just where it has no previous load, or follows a void" (
  loads: Loads,
  marks: List<Bool>,
  doubts: List<Doubt>,
  seed: u32,
) {
  unsampled = marked(loads, marks)
  stack = shuffled_stack(loads, all_void(doubts), seed, unsampled)
  expected = unsampled.filter_map(ticket => {
    message: Text = if previous_ticket(loads, ticket) is none {
      no_previous
    } else {
      after_void(try void_before(loads, doubts, ticket))
    }

    row = "{loads[ticket].line(ticket, says_same: true)},,a;b"
    some((line_of(row, stack), message))
  })

  expect problems_of(() => { _ = Tickets.read(stack, Terms.read(small_terms)) })
    == expected.sorted().map(((line, message)) => "{line}: {message}")
}

fn check_statements(season: Season, seed: u32) {
  shares = shares_of(pot_of(season), typed_in(season)) else return
  texts = statements_of(season.payout(seed))
  expect texts.keys() == [1, 2, 10]
  for own, member in Member.all {
    (start, bill) = texts[member.number].cut_text("YOUR FEES AND RECEIPTS")
    expect (bill is not none) == is_itemized(season)
    if bill is some(section) {
      expect plain_lines(section) == plain_lines(expected_bill(season, shares, member))
    }

    (working, rule) = start.cut_text("The rule: ")
    expect rule is some(text) and text.contains("the lower member number goes first")
    expect plain_lines(working) == plain_lines("""
      Hill Mill 2026
      Statement for {member.full_name}, member {member.number}
      {expected_outcome(left_to(season, shares, member))}
      YOUR DELIVERIES
      {expected_deliveries(season, member)}
      {expected_unsampled(season, member)}
      {expected_voided(season, member)}
      THE POT
      {expected_pot(season)}
      YOUR SHARE
      The pot × your points ÷ all members' points
      {expected_working(season, shares, own)}
      """)
  }
}

test "every statement, in any order, says what the model works out" (season: Season, seed: u32) {
  check_statements(season, seed)
  check_statements(season.plain(), seed)
}

fn check_sheet_and_summary(season: Season, seed: u32) {
  shares = shares_of(pot_of(season), typed_in(season)) else return
  result = season.payout(seed)
  written = sheet.as_csv(result)
  unquoted = if season.has_semicolons { written.replace(`"`, "") } else { written }
  expect unquoted.lines()[1..].map(line => "{line}") == Member.all.map(member => {
    own = typed_in(season).filter(load => load.member == member)
    kilos = two_places(own.sum(load => load.hundredths().0))
    points = fixed(points_by_member(own).sum(), 8).without_trailing_zeros()
    left = left_to(season, shares, member)
    var amounts: List<Int> = [max(left, 0)]
    if is_itemized(season) {
      amounts.extend([max(-left, 0), shares[Int(member)], fees_of(season, member)])
      amounts += Kind.all.map(kind => had_by(season, member, kind))
    }

    figures = amounts.map(cents => two_places(cents)).join(",")
    line = "{member.number},{member.full_name},{own.size},{kilos},{points},{figures}"
    if season.has_semicolons { line.replace(",", ";").replace(".", ",") } else { line }
  })

  loads = season.loads.size.with_noun("load", "loads")
  voided = season.voided.size.with_noun("void ticket", "void tickets")
  expect plain_lines(sheet.summary(result)) == plain_lines("""
    Hill Mill 2026: 3 members, {loads}, {voided}
    {expected_totals(season, shares)}
    """)
}

test "the sheet and the summary, in any order, say what the model works out" (
  season: Season,
  seed: u32,
) {
  check_sheet_and_summary(season, seed)
  check_sheet_and_summary(season.plain(), seed)
}

test "the order of the terms changes nothing in the sheet or the summary" (
  season: Season,
  seed: u32,
) {
  if shares_of(pot_of(season), typed_in(season)) is none { return }
  in_order = season.terms_lines()
  lines = in_order[..1] + shuffled(in_order[1..], seed)
  (first, second) = (season.payout(seed), season.payout_from(lines, seed))
  expect sheet.as_csv(first) == sheet.as_csv(second)
  expect sheet.summary(first) == sheet.summary(second)
}

test "in any order, a total of receipts shows one that's lost or mistyped, and else changes nothing" (
  season: Season,
  receipt: Receipt,
  typed: ReceiptCents?,
  seed: u32,
) {
  others = season.receipts else []
  whole = Season { ..season, receipts: others + [receipt] }
  rest = others.sum(each => Int(each.cents))
  total = two_places(rest + receipt.cents)
  lines = whole.terms_lines() + ["total,receipts,{total}"]
  if typed != receipt.cents {
    receipts = if typed is some(cents) {
      some(others + [Receipt { ..receipt, cents }])
    } else {
      season.receipts
    }

    found = two_places(rest + (typed else 0))
    message = "the terms expect receipts of {total}, but they come to {found}"
    expect refusal_of(() => { _ = Season { ..season, receipts }.payout_from(lines, seed) })
      == (:total_of_receipts, message)
  }

  if shares_of(pot_of(whole), typed_in(whole)) is none { return }
  expect whole.payout_from(lines, seed).accounts() == whole.payout(seed).accounts()
}
