// Generated seasons, in any order, against a plain model that calls none of the program's code.
import ./held { Held }
import ./helpers {
  after_void, full_header, line_of, no_previous, problems_of, refusal_of, shuffled, small_payout,
  small_terms, statements_of,
}
import ./payout { Payout }
import ./sheet
import ./terms { Terms }
import ./tickets { Tickets }

// Most generated loads use a few round figures, so that remainders often tie.
table Member | number: Int | full_name: Str {
  ana        | 1           | "Ana"
  bruno      | 2           | "Bruno"
  carla      | 10          | "Carla"
}

table Grade | written: Str   | percent: Int {
  extra     | "extra virgin" | 120
  virgin    | "virgin"       | 100
  spoiled   | "spoiled"      | 0
}

type WeightUnits = Int where 1 <= it <= 100_000_000
type YieldUnits = Int where 800 <= it <= 3000
type Cents = Int where 0 <= it <= 100_000_000_000_000
type Figures = small | large | exact(WeightUnits, YieldUnits)
data Load { member: Member, grade: Grade, figures: Figures }

// Returns hundredths of a kilo, and hundredths of a percent.
fn Load.hundredths(self) -> (Int, Int) {
  match @figures {
    :small => (10_000, 2000)
    :large => (20_000, 2000)
    :exact(weight, oil_yield) => (weight, oil_yield)
  }
}

fn two_places(units: Int) -> Text { "{units / 100}.{(units % 100).zero_pad(2)}" }

// Returns each member's points, in hundred-millionths.
fn claims_of(loads: [Load]) -> List<i128> {
  var claims: List<i128> = [0, 0, 0]
  for load in loads {
    (weight, oil_yield) = load.hundredths()
    claims[Int(load.member)] += weight * oil_yield * load.grade.percent
  }

  claims
}

// Rounds every share down, and then gives one cent at a time to whoever is owed the most.
fn model(pot: Int, loads: [Load]) -> List<Int>? {
  claims = claims_of(loads)
  total = claims.sum()
  if total == 0 { return none }
  var cents = claims.map(own => Int(own * pot / total))
  while cents.sum() < pot {
    owed = List.filled_by(3, at => claims[at] * pot - total * cents[at])
    var most = 0
    for at in 1..3 {
      if owed[at] > owed[most] { most = at }
    }

    cents[most] += 1
  }

  cents
}

fn Load.line(self, ticket: Int, says_same: Bool = false) -> Text {
  (weight, oil_yield) = @hundredths()
  cell: Text = if says_same { "same" } else { two_places(oil_yield) }
  "{ticket},{@member.number},{two_places(weight)},{cell},{@grade.written}"
}

fn terms_with_pot(pot: Cents) -> Text {
  small_terms.replace("Milling,200.00", "Milling,0").replace("1200.00", two_places(pot))
}

fn cents_paid(result: Payout) -> List<Int> {
  result.division.awards.map(award => award.amount.units)
}

test "any season, in any order, is paid as a plain model pays it" (
  pot: Cents,
  loads: List<Load>,
  seed: u32,
) {
  lines = shuffled(List.filled_by(loads.size, ticket => loads[ticket].line(ticket)), seed)
  if model(pot, loads) is some(cents) {
    expect cents_paid(small_payout(lines.join("\n"), terms_with_pot(pot))) == cents
  } else {
    expect small_payout(lines.join("\n"), terms_with_pot(pot)) fails Held { cause: :points, .. }
  }
}

// A row that the treasurer has to settle. `of` picks the good ticket that a duplicate repeats.
type Flaw = duplicate(of: u8) | low_yield(u8) | high_yield(u8) | smudged
data Doubt { load: Load, flaw: Flaw, is_void: Bool }

fn Doubt.line(self, unused_ticket: Int, good_tickets: Int) -> Text {
  start = "{unused_ticket},{@load.member.number}"
  match @flaw {
    :duplicate(of) => @load.line(Int(of) % good_tickets)
    :low_yield(by) => "{start},100,{two_places(799 - Int(by))},virgin"
    :high_yield(by) => "{start},100,{two_places(3001 + Int(by))},virgin"
    :smudged => "{start},1?0,20,virgin"
  }
}

type Loads = List<Load> where it.size > 0

// The good loads are numbered from 0, and those in `unsampled` say same. The notes have another
// separator in them, which mustn't change how the rows are split, whichever comes first.
fn shuffled_stack(loads: Loads, doubts: [Doubt], seed: u32, unsampled: [Int] = []) -> Text {
  var lines = List.filled_by(loads.size, ticket => {
    "{loads[ticket].line(ticket, says_same: unsampled.has(ticket))},,a;b"
  })

  for at, doubt in doubts {
    status = if doubt.is_void { "void" } else { "" }
    lines.push("{doubt.line(loads.size + at, loads.size)},{status},doubt;{at}")
  }

  "{full_header}{shuffled(lines, seed).join("\n")}"
}

test "in any order, each doubt holds up the payout until it's void, and then earns nothing" (
  pot: Cents,
  loads: Loads,
  doubts: List<Doubt>,
  seed: u32,
) {
  agreed = Terms.read(terms_with_pot(pot))
  var settled = copy doubts
  for at in 0..=doubts.size {
    problems = problems_of(() => {
      _ = Tickets.read(shuffled_stack(loads, settled, seed), agreed)
    })

    expect problems.size == settled.count(doubt => not doubt.is_void)
    if at < doubts.size { settled[at].is_void = true }
  }

  vetted = Tickets.read(shuffled_stack(loads, settled, seed), agreed)
  if model(pot, loads) is some(cents) {
    expect cents_paid(Payout.of(vetted)) == cents
  } else {
    expect Payout.of(vetted) fails Held { cause: :points, .. }
  }
}

// The terms, with the totals of the loads that crossed the weighbridge.
fn terms_with_totals(pot: Cents, weighed: [Load]) -> Terms {
  kilos = two_places(weighed.sum(load => load.hundredths().0))
  Terms.read("{terms_with_pot(pot)}total,kg,{kilos}\ntotal,loads,{weighed.size}")
}

fn all_void(doubts: [Doubt]) -> List<Doubt> {
  doubts.map(doubt => Doubt { ..doubt, is_void: true })
}

test "in any order, a season whose totals agree is paid as the model pays it" (
  pot: Cents,
  loads: Loads,
  doubts: List<Doubt>,
  seed: u32,
) {
  stack = shuffled_stack(loads, all_void(doubts), seed)
  vetted = Tickets.read(stack, terms_with_totals(pot, loads))
  if model(pot, loads) is some(cents) {
    expect cents_paid(Payout.of(vetted)) == cents
  } else {
    expect Payout.of(vetted) fails Held { cause: :points, .. }
  }
}

type Slip = lost | entered_twice | wrong_weight(WeightUnits)

test "in any order, the totals show a lost load, one under two numbers, or a wrong weight" (
  others: Loads,
  load: Load,
  slip: Slip,
  doubts: List<Doubt>,
  seed: u32,
) {
  (weight, _) = load.hundredths()
  copies: List<Load> = match slip {
    :lost => []
    :entered_twice => [load, load]
    :wrong_weight(typed) if typed == weight => return
    :wrong_weight(typed) => [Load { ..load, figures: :exact(typed, 2000) }]
  }

  weighed = others + [load]
  entered = others + copies
  kilos = [weighed, entered].map(loads => two_places(loads.sum(each => each.hundredths().0)))
  var expected: List<Text> = ["the terms expect {kilos[0]} kg, but the tickets have {kilos[1]}"]
  if slip is :lost | :entered_twice {
    expected.insert(0, "the terms expect {weighed.size} loads, but the tickets have {entered.size}")
  }

  stack = shuffled_stack(entered, all_void(doubts), seed)
  expect problems_of(() => { _ = Tickets.read(stack, terms_with_totals(100, weighed)) }) == expected
}

fn previous_ticket(loads: [Load], ticket: Int) -> Int? {
  loads[..ticket].find_last_where(load => load.member == loads[ticket].member)
}

// The number on the doubt that's at `at` in its list.
fn Doubt.ticket(self, at: Int, good_tickets: Int) -> Int {
  if @flaw is :duplicate(of) { Int(of) % good_tickets } else { good_tickets + at }
}

// Returns the nearest of the member's void tickets between this load and their previous one.
fn void_before(loads: [Load], voided: [Doubt], ticket: Int) -> Int? {
  previous = try previous_ticket(loads, ticket)
  for number in reverse previous + 1..ticket {
    for at, doubt in voided {
      is_own = doubt.load.member == loads[ticket].member
      if is_own and doubt.ticket(at, loads.size) == number { return number }
    }
  }

  none
}

// Returns the tickets that the marks fall on.
fn marked(loads: [Load], marks: [Bool]) -> List<Int> {
  List.filled_by(loads.size, ticket => ticket).filter(ticket => marks.get(ticket) == true)
}

test "in any order, same holds up the payout just where it has no previous load, or follows a void" (
  loads: Loads,
  marks: List<Bool>,
  doubts: List<Doubt>,
  seed: u32,
) {
  unsampled = marked(loads, marks)
  stack = shuffled_stack(loads, all_void(doubts), seed, unsampled)
  expected = unsampled.filter_map(ticket => {
    message: Text = if previous_ticket(loads, ticket) is none {
      no_previous
    } else {
      after_void(try void_before(loads, doubts, ticket))
    }

    row = "{loads[ticket].line(ticket, says_same: true)},,a;b"
    some((line_of(row, stack), message))
  })

  expect problems_of(() => { _ = Tickets.read(stack, Terms.read(small_terms)) })
    == expected.sorted().map(((line, message)) => "{line}: {message}")
}

// The rest checks every line that's written, as a member would with a pencil.
type EntryCents = Int where 0 <= it <= 1_000_000_000_000
type Entries = List<EntryCents> where it.size <= 5

type FeeCents = Int where 0 <= it <= 5000
type Fees = List<FeeCents> where it.size <= 3
type ReceiptCents = Int where 1 <= it <= 10_000_000_000
type Kind = oil | advance | debt

// A receipt, whose number is its place in the season's list.
data Receipt { member: Member, kind: Kind, cents: ReceiptCents }

// The first sale is what covers the costs and leaves `margin` over.
data Season {
  margin: EntryCents,
  other_sales: Entries,
  costs: Entries,
  loads: Loads,
  marks: List<Bool>,  // for the loads that say same, if that wouldn't hold up the payout
  voided: List<Doubt>,
  has_semicolons: Bool,
  fees: Fees,
  receipts: List<Receipt>?,  // none if there's no file of receipts
}

fn Season.sales(self) -> List<Int> {
  first: List<Int> = [@margin + @costs.sum()]
  first + @other_sales.map(cents => Int(cents))
}

// Few generated seasons have no fees, receipts or marks, so each is also tried without them.
fn Season.plain(self) -> Season { Season { ..self, marks: [], fees: [], receipts: none } }

fn Season.unsampled(self) -> List<Int> {
  marked(@loads, @marks).filter(ticket => @sampled_for(ticket) != ticket)
}

// Follows "same" back, a load at a time, to the one that was sampled.
fn Season.sampled_for(self, ticket: Int) -> Int {
  previous = previous_ticket(@loads, ticket) else return ticket
  says_same = @marks.get(ticket) == true and void_before(@loads, @voided, ticket) is none
  if says_same { @sampled_for(previous) } else { ticket }
}

// The loads, with the yield typed in wherever one says same.
fn Season.typed_in(self) -> Loads {
  List.filled_by(@loads.size, ticket => {
    (weight, _) = @loads[ticket].hundredths()
    (_, oil_yield) = @loads[@sampled_for(ticket)].hundredths()
    Load { ..@loads[ticket], figures: :exact(weight, oil_yield) }
  })
}

fn Season.is_itemized(self) -> Bool { @fees.size > 0 or @receipts is not none }

fn Season.kilos(self, member: Member) -> Int {
  @loads.filter(load => load.member == member).sum(load => load.hundredths().0)
}

fn Season.fee(self, member: Member, rate: Int) -> Int { @kilos(member) * rate / 100 / 100 }
fn Season.fees_of(self, member: Member) -> Int { @fees.sum(rate => @fee(member, rate)) }

fn Season.had(self, member: Member, kind: Kind) -> Int {
  receipts = @receipts else return 0
  receipts
    .filter(receipt => receipt.member == member and receipt.kind == kind)
    .sum(receipt => Int(receipt.cents))
}

fn Season.all_had(self, kind: Kind) -> Int { Member.all.sum(member => @had(member, kind)) }
fn Season.all_fees(self) -> Int { Member.all.sum(member => @fees_of(member)) }
fn Season.pot(self) -> Int { @margin + @other_sales.sum() + @all_fees() + @all_had(:oil) }

// What's left of a member's share, which is negative if they owe.
fn Season.left(self, shares: [Int], member: Member) -> Int {
  shares[Int(member)] - @fees_of(member) - Kind.all.sum(kind => @had(member, kind))
}

fn Season.terms_lines(self) -> List<Text> {
  var lines = small_terms.lines()
    .filter(line => not line.starts_with("sale") and not line.starts_with("cost"))
    .map(line => "{line}")
  for at, cents in @sales() { lines.push("sale,Lot {at},{two_places(cents)}") }
  for at, cents in @costs { lines.push("cost,Bill {at},{two_places(cents)}") }
  for at, cents in @fees { lines.push("fee,Service {at},{two_places(cents)}") }
  lines
}

fn Season.payout(self, seed: u32) -> Payout { @payout_from(@terms_lines(), seed) }

fn Season.payout_from(self, lines: [Text], seed: u32) -> Payout {
  stack = shuffled_stack(@loads, all_void(@voided), seed, @unsampled())
  terms_text = lines.join("\n").replace(",", if @has_semicolons { ";" } else { "," })
  receipts = @receipts else return Payout.read(terms_text, stack)
  Payout.read(terms_text, stack, shuffled_receipts(receipts, seed))
}

fn shuffled_receipts(receipts: [Receipt], seed: u32) -> Text {
  lines = List.filled_by(receipts.size, at => {
    receipt = receipts[at]
    "{at},{receipt.member.number},{receipt.kind.name},{two_places(receipt.cents)},receipt;{at}"
  })

  "receipt,member,kind,amount,note\n{shuffled(lines, seed).join("\n")}"
}

fn fixed(units: i128, places: Int) -> Text {
  "{units / 10.pow(places)}.{Int(units % 10.pow(places)).zero_pad(places)}"
}

// Drops the layout, which the examples in the other tests check: blank lines, padding, commas and
// a figure's trailing zeros.
fn plain_lines(text: Str) -> List<Text> {
  text.replace(",", "").lines().filter(line => not line.is_blank()).map(line => {
    line.words()
      .map(word => if word.to_float() is none { "{word}" } else { word.without_trailing_zeros() })
      .join(" ")
  })
}

fn expected_deliveries(season: Season, member: Member) -> Text {
  var rows = "", kilos = 0, oil = 0
  for ticket, load in season.typed_in() {
    if load.member != member { continue }
    (weight, oil_yield) = load.hundredths()
    (grade, premium) = match load.grade {
      :extra => ("Extra virgin", "+20.00%")
      :virgin => ("Virgin", "0.00%")
      :spoiled => ("Spoiled", "-100.00%")
    }

    rows.add(
      "{ticket} {two_places(weight)} {two_places(oil_yield)}% {fixed(weight * oil_yield, 6)} "
    )
    rows.add("{grade} {premium} {fixed(weight * oil_yield * load.grade.percent, 8)}\n")
    kilos += weight
    oil += weight * oil_yield
  }

  if rows.is_empty() { return "You have no loads to be paid for this season." }
  """
    A load's points are its kilos of oil, adjusted by the premium for its grade.
    Ticket Olives kg Yield Oil kg Grade Premium Points
    {rows}
    Total {two_places(kilos)} {fixed(oil, 6)} {fixed(claims_of(season.typed_in())[Int(member)], 8)}
    """
}

fn expected_unsampled(season: Season, member: Member) -> Text {
  own = season.unsampled().filter(ticket => season.loads[ticket].member == member)
  own
    .map(ticket => {
      "Ticket {ticket} wasn't sampled, and has the yield of ticket {season.sampled_for(ticket)}."
    })
    .join("\n")
}

fn expected_voided(season: Season, member: Member) -> Text {
  var own = List<(Int, Text)>()
  for at, doubt in season.voided {
    ticket = doubt.ticket(at, season.loads.size)
    if doubt.load.member == member { own.push((ticket, "doubt;{at}")) }
  }

  if own.is_empty() { return "" }
  lines = own.sorted().map(((ticket, note)) => "Ticket {ticket}: {note}")
  "The treasurer marked these entries void, so they earn nothing:\n{lines.join("\n")}"
}

fn negated(cents: Int) -> Text { "{if cents > 0 { "-" } else { "" }}{two_places(cents)}" }

fn expected_pot(season: Season) -> Text {
  var text = ""
  for at, cents in season.sales() { text.add("Sale: Lot {at} {two_places(cents)}\n") }
  for at, rate in season.fees {
    text.add("Fee: Service {at} {two_places(Member.all.sum(member => season.fee(member, rate)))}\n")
  }

  if season.is_itemized() {
    text.add("Oil taken home {two_places(season.all_had(:oil))}\n")
  }

  for at, cents in season.costs { text.add("Cost: Bill {at} {negated(cents)}\n") }

  "{text}Left to divide {two_places(season.pot())}"
}

fn expected_working(season: Season, paid: [Int], own: Int) -> Text {
  pot = season.pot()
  claims = claims_of(season.typed_in())
  total = claims.sum()
  floors = claims.map(each => Int(each * pot / total))
  remainders = claims.map(each => each * pot % total)
  dots = if claims[own] * pot * 10_000 % total == 0 { "" } else { "..." }
  share = """
    = {two_places(pot)} × {fixed(claims[own], 8)} ÷ {fixed(total, 8)}
    = {fixed(claims[own] * pot * 10_000 / total, 6)}{dots}
    Rounded down to the cent {two_places(floors[own])}
    Spare cent {two_places(paid[own] - floors[own])}
    {if season.is_itemized() { "Your share" } else { "You are paid" }} {two_places(paid[own])}
    SPARE CENTS
    """

  spare = pot - floors.sum()
  if spare == 0 {
    return "{share}\nEvery share came to whole cents, so none were left over."
  }

  left = "{share}\nRounding down left {spare} {if spare == 1 { "cent" } else { "cents" }} over."
  if remainders[own] == 0 {
    return "{left}\nYour share has no remainder, so you don't get one."
  }

  members = [0, 1, 2]
  is_lucky = members.map(at => paid[at] > floors[at])
  ahead = members.count(at => (remainders[at], -at) > (remainders[own], -own))
  is_tied = members.any(at => remainders[at] == remainders[own] and is_lucky[at] != is_lucky[own])
  """
    {left}
    Your remainder is {fixed(remainders[own] * 10_000 / total, 4)}{dots} of a cent.
    That puts you in place {ahead + 1} of 3, so you {if is_lucky[own] { "get" } else { "don't get" }} one.
    {if is_tied { "Your remainder tied with another member's, so member numbers decided it." } else { "" }}
    """
}

fn expected_outcome(left: Int) -> Text {
  if left < 0 { "You owe {two_places(-left)}" } else { "You are paid {two_places(left)}" }
}

fn expected_bill(season: Season, shares: [Int], member: Member) -> Text {
  var text = ""
  if season.fees.size > 0 {
    text.add("Each fee is on the total weight of your loads, and is rounded down to the cent.\n")
  }

  text.add("Your share {two_places(shares[Int(member)])}\n")
  for at, rate in season.fees {
    working = "{two_places(season.kilos(member))} kg × {two_places(rate)} per 100 kg"
    text.add("Fee: Service {at} {negated(season.fee(member, rate))} {working}\n")
  }

  for at, receipt in (season.receipts else []) {
    if receipt.member != member { continue }
    text.add("Receipt {at}: {receipt.kind.name} {negated(receipt.cents)} receipt;{at}\n")
  }

  "{text}{expected_outcome(season.left(shares, member))}"
}

fn check_statements(season: Season, seed: u32) {
  shares = model(season.pot(), season.typed_in()) else return
  texts = statements_of(season.payout(seed))
  expect texts.keys() == [1, 2, 10]
  for own, member in Member.all {
    (start, bill) = texts[member.number].cut_text("YOUR FEES AND RECEIPTS")
    expect (bill is not none) == season.is_itemized()
    if bill is some(section) {
      expect plain_lines(section) == plain_lines(expected_bill(season, shares, member))
    }

    (working, rule) = start.cut_text("The rule: ")
    expect rule is some(text) and text.contains("the lower member number goes first")
    expect plain_lines(working) == plain_lines("""
      Hill Mill 2026
      Statement for {member.full_name}, member {member.number}
      {expected_outcome(season.left(shares, member))}
      YOUR DELIVERIES
      {expected_deliveries(season, member)}
      {expected_unsampled(season, member)}
      {expected_voided(season, member)}
      THE POT
      {expected_pot(season)}
      YOUR SHARE
      The pot × your points ÷ all members' points
      {expected_working(season, shares, own)}
      """)
  }
}

test "every statement, in any order, says what the model works out" (season: Season, seed: u32) {
  check_statements(season, seed)
  check_statements(season.plain(), seed)
}

fn expected_totals(season: Season, shares: [Int]) -> Text {
  sales = "Sales {two_places(season.sales().sum())}"
  costs = "Costs {two_places(season.costs.sum())}"
  if not season.is_itemized() {
    return "{sales}\n{costs}\nPayouts {two_places(season.pot())}"
  }

  left = Member.all.map(member => season.left(shares, member))
  """
    {sales}
    Fees {two_places(season.all_fees())}
    Oil {two_places(season.all_had(:oil))}
    {costs}
    Shares {two_places(season.pot())}
    Advances {two_places(season.all_had(:advance))}
    Debts {two_places(season.all_had(:debt))}
    Payouts {two_places(left.sum(cents => max(cents, 0)))}
    Owed {two_places(left.sum(cents => max(-cents, 0)))}
    """
}

fn check_sheet_and_summary(season: Season, seed: u32) {
  shares = model(season.pot(), season.typed_in()) else return
  result = season.payout(seed)
  written = sheet.as_csv(result)
  unquoted = if season.has_semicolons { written.replace(`"`, "") } else { written }
  expect unquoted.lines()[1..].map(line => "{line}") == Member.all.map(member => {
    own = season.typed_in().filter(load => load.member == member)
    kilos = two_places(own.sum(load => load.hundredths().0))
    points = fixed(claims_of(own).sum(), 8).without_trailing_zeros()
    left = season.left(shares, member)
    var amounts: List<Int> = [max(left, 0)]
    if season.is_itemized() {
      amounts.extend([max(-left, 0), shares[Int(member)], season.fees_of(member)])
      amounts += Kind.all.map(kind => season.had(member, kind))
    }

    figures = amounts.map(cents => two_places(cents)).join(",")
    line = "{member.number},{member.full_name},{own.size},{kilos},{points},{figures}"
    if season.has_semicolons { line.replace(",", ";").replace(".", ",") } else { line }
  })

  loads = season.loads.size.with_noun("load", "loads")
  voided = season.voided.size.with_noun("void ticket", "void tickets")
  expect plain_lines(sheet.summary(result)) == plain_lines("""
    Hill Mill 2026: 3 members, {loads}, {voided}
    {expected_totals(season, shares)}
    """)
}

test "the sheet and the summary, in any order, say what the model works out" (
  season: Season,
  seed: u32,
) {
  check_sheet_and_summary(season, seed)
  check_sheet_and_summary(season.plain(), seed)
}

test "the order of the terms changes nothing in the sheet or the summary" (
  season: Season,
  seed: u32,
) {
  if model(season.pot(), season.typed_in()) is none { return }
  in_order = season.terms_lines()
  lines = in_order[..1] + shuffled(in_order[1..], seed)
  (first, second) = (season.payout(seed), season.payout_from(lines, seed))
  expect sheet.as_csv(first) == sheet.as_csv(second)
  expect sheet.summary(first) == sheet.summary(second)
}

test "in any order, a total of receipts shows one that's lost or mistyped, and else changes nothing" (
  season: Season,
  receipt: Receipt,
  typed: ReceiptCents?,
  seed: u32,
) {
  others = season.receipts else []
  whole = Season { ..season, receipts: others + [receipt] }
  rest = others.sum(each => Int(each.cents))
  total = two_places(rest + receipt.cents)
  lines = whole.terms_lines() + ["total,receipts,{total}"]
  if typed != receipt.cents {
    receipts = if typed is some(cents) {
      some(others + [Receipt { ..receipt, cents }])
    } else {
      season.receipts
    }

    found = two_places(rest + (typed else 0))
    message = "the terms expect receipts of {total}, but they come to {found}"
    expect refusal_of(() => { _ = Season { ..season, receipts }.payout_from(lines, seed) })
      == (:total_of_receipts, message)
  }

  if model(whole.pot(), whole.typed_in()) is none { return }
  expect whole.payout_from(lines, seed).accounts() == whole.payout(seed).accounts()
}
