// Generated seasons, in any order, against a plain model that calls none of the program's code.
import random
import ./helpers { problems_of, small_payout, small_terms }
import ./payout { Payout }
import ./rows { Held }
import ./terms { Terms }
import ./tickets { Tickets }

// Most generated slips use a few round figures, so that remainders often tie.
table Grower | number: Int {
  ana        | 1
  bruno      | 2
  carla      | 10
}

table Quality | grade: Str     | percent: Int {
  extra       | "extra virgin" | 120
  virgin      | "virgin"       | 100
  spoiled     | "spoiled"      | 0
}

type WeightUnits = Int where 1 <= it <= 100_000_000
type YieldUnits = Int where 800 <= it <= 3000
type Cents = Int where 0 <= it <= 100_000_000_000_000
type Figures = small | large | exact(WeightUnits, YieldUnits)
data Slip { grower: Grower, quality: Quality, figures: Figures }

// Returns hundredths of a kilo, and hundredths of a percent.
fn Slip.hundredths(self) -> (Int, Int) {
  match @figures {
    :small => (10_000, 2000)
    :large => (20_000, 2000)
    :exact(weight, oil_yield) => (weight, oil_yield)
  }
}

fn two_places(units: Int) -> Text { "{units / 100}.{(units % 100).zero_pad(2)}" }

// Rounds every share down, and then gives one cent at a time to whoever is owed the most.
fn model(pot: Int, slips: [Slip]) -> List<Int>? {
  var claims: List<i128> = [0, 0, 0]
  for slip in slips {
    (weight, oil_yield) = slip.hundredths()
    claims[Int(slip.grower)] += weight * oil_yield * slip.quality.percent
  }

  total = claims.sum()
  if total == 0 { return none }
  var cents = claims.map(own => Int(own * pot / total))
  while cents.sum() < pot {
    owed = List.filled_by(3, at => claims[at] * pot - total * cents[at])
    var most = 0
    for at in 1..3 {
      if owed[at] > owed[most] { most = at }
    }

    cents[most] += 1
  }

  cents
}

fn Slip.line(self, ticket: Int) -> Text {
  (weight, oil_yield) = @hundredths()
  "{ticket},{@grower.number},{two_places(weight)},{two_places(oil_yield)},{@quality.grade}"
}

fn terms_with_pot(pot: Cents) -> Text {
  small_terms.replace("Milling,200.00", "Milling,0").replace("1200.00", two_places(pot))
}

fn cents_paid(result: Payout) -> List<Int> { result.division.awards.map(award => award.paid.units) }

test "any season, in any order, is paid as a plain model pays it" (
  pot: Cents,
  slips: List<Slip>,
  seed: u32,
) {
  var lines = List.filled_by(slips.size, ticket => slips[ticket].line(ticket))
  var rng = random.new(seed)
  rng.shuffle(edit lines)
  if model(pot, slips) is some(cents) {
    expect cents_paid(small_payout(lines.join("\n"), terms_with_pot(pot))) == cents
  } else {
    expect small_payout(lines.join("\n"), terms_with_pot(pot)) fails Held { .. }
  }
}

// A row that the treasurer has to settle. `of` picks the good ticket that a duplicate repeats.
type Flaw = duplicate(of: u8) | low_yield(u8) | high_yield(u8) | smudged
data Doubt { slip: Slip, flaw: Flaw, is_void: Bool }

fn Doubt.line(self, unused_ticket: Int, good_tickets: Int) -> Text {
  start = "{unused_ticket},{@slip.grower.number}"
  match @flaw {
    :duplicate(of) => @slip.line(Int(of) % good_tickets)
    :low_yield(by) => "{start},100,{two_places(799 - Int(by))},virgin"
    :high_yield(by) => "{start},100,{two_places(3001 + Int(by))},virgin"
    :smudged => "{start},1?0,20,virgin"
  }
}

type Slips = List<Slip> where it.size > 0

// The good slips are numbered from 0. The notes have the other separator in them, since the reader
// guesses it from the first rows.
fn shuffled_stack(slips: Slips, doubts: [Doubt], seed: u32) -> Text {
  var lines = List.filled_by(slips.size, ticket => "{slips[ticket].line(ticket)},,a;b")
  for at, doubt in doubts {
    status = if doubt.is_void { "void" } else { "" }
    lines.push("{doubt.line(slips.size + at, slips.size)},{status},doubt;{at}")
  }

  var rng = random.new(seed)
  rng.shuffle(edit lines)
  "ticket,member,kg,yield,grade,status,note\n{lines.join("\n")}"
}

test "in any order, each doubt holds up the payout until it's void, and then earns nothing" (
  pot: Cents,
  slips: Slips,
  doubts: List<Doubt>,
  seed: u32,
) {
  agreed = Terms.read(terms_with_pot(pot))
  var settled = copy doubts
  for at in 0..=doubts.size {
    problems = problems_of(() => {
      _ = Tickets.read(shuffled_stack(slips, settled, seed), agreed)
    })

    expect problems.size == settled.count(doubt => not doubt.is_void)
    if at < doubts.size { settled[at].is_void = true }
  }

  vetted = Tickets.read(shuffled_stack(slips, settled, seed), agreed)
  if model(pot, slips) is some(cents) {
    expect cents_paid(Payout.of(vetted)) == cents
  } else {
    expect Payout.of(vetted) fails Held { .. }
  }
}
