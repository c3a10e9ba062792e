import random
import ./amounts { Money }
import ./helpers { small_payout, small_terms }

fn pay(lines: Str, terms_text: Str = small_terms) -> List<Money> {
  small_payout(lines, terms_text).division.awards.map(award => award.paid)
}

test "the pot is divided by oil and grade" {
  // Ana has 24 + 10 points, and Carla has 16.
  expect pay("1,1,100,20,extra virgin\n2,10,200,8,virgin\n3,1,40,25,virgin\n4,2,500,20,spoiled")
    == [680, 0, 320]
}

test "a tie goes to the lower member number, and not to the first ticket or the first listed" {
  expect pay("1,10,100,20,virgin\n2,2,100,20,virgin\n3,1,100,20,virgin") == [333.34, 333.33, 333.33]
}

test "a season with no points is held up" {
  expect pay(each("", "1,1,100,20,spoiled")) fails Held { .. }
}

test "a season is paid up to the most points that fit, and held up beyond" {
  rich = small_terms.replace("highest,30", "highest,100").replace("Virgin,0", "Virgin,1000")
  members = each(1, 2)
  var lines = ""
  for ticket in 0..83 {
    lines.add("{ticket},{1 + ticket % members},1000000,100,virgin\n")
  }

  expect pay(lines, rich).sum() == 1000
  expect pay("{lines}83,1,1000000,100,virgin", rich) fails Held { .. }
}

// `answer_next` sets the operation's next result, so these tests don't run the Python.
test "a wrong answer from Python pays nobody" {
  Calculator.work_out_shares.answer_next(:ok([500.01, 499.99, 0]))
  expect pay("1,1,100,20,virgin\n2,2,100,20,virgin") fails division.WrongShares {}
}

test "no answer from Python pays nobody" {
  Calculator.work_out_shares.answer_next(each(:timed_out, :malformed))
  expect pay("1,1,100,20,virgin") fails NoAnswer {}
}

// Most generated slips use a few round figures, so that remainders often tie.
table Grower | number: Int {
  ana        | 1
  bruno      | 2
  carla      | 10
}

table Quality | grade: Str     | percent: Int {
  extra       | "extra virgin" | 120
  virgin      | "virgin"       | 100
  spoiled     | "spoiled"      | 0
}

type WeightUnits = Int where 1 <= it <= 100_000_000
type YieldUnits = Int where 800 <= it <= 3000
type Cents = Int where 0 <= it <= 100_000_000_000_000
type Figures = small | large | exact(WeightUnits, YieldUnits)
data Slip { grower: Grower, quality: Quality, figures: Figures }

// Returns hundredths of a kilo, and hundredths of a percent.
fn Slip.hundredths(self) -> (Int, Int) {
  match @figures {
    :small => (10_000, 2000)
    :large => (20_000, 2000)
    :exact(weight, oil_yield) => (weight, oil_yield)
  }
}

fn two_places(units: Int) -> Text { "{units / 100}.{(units % 100).zero_pad(2)}" }

// Rounds every share down, and then gives one cent at a time to whoever is owed the most.
fn model(pot: Int, slips: [Slip]) -> List<Int>? {
  var claims: List<i128> = [0, 0, 0]
  for slip in slips {
    (weight, oil_yield) = slip.hundredths()
    claims[Int(slip.grower)] += weight * oil_yield * slip.quality.percent
  }

  total = claims.sum()
  if total == 0 { return none }
  var cents = claims.map(own => Int(own * pot / total))
  while cents.sum() < pot {
    owed = List.filled_by(3, at => claims[at] * pot - total * cents[at])
    var most = 0
    for at in 1..3 {
      if owed[at] > owed[most] { most = at }
    }

    cents[most] += 1
  }

  cents
}

test "any season, in any order, is paid as a plain model pays it" (
  pot: Cents,
  slips: List<Slip>,
  seed: u32,
) {
  var lines = List<Text>(), rng = random.new(seed)
  for ticket, slip in slips {
    (weight, oil_yield) = slip.hundredths()
    lines.push(
      "{ticket},{slip.grower.number},{two_places(weight)},{two_places(oil_yield)},{slip.quality.grade}"
    )
  }

  rng.shuffle(edit lines)
  terms_text =
    small_terms.replace("Milling,200.00", "Milling,0").replace("1200.00", two_places(pot))
  if model(pot, slips) is some(cents) {
    expect pay(lines.join("\n"), terms_text).map(paid => paid.units) == cents
  } else {
    expect pay(lines.join("\n"), terms_text) fails Held { .. }
  }
}
