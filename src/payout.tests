import glue
import sim
import ./amounts { Money }
import ./calculator { Calculator }
import ./helpers { itemized_payout, refusal_of, short_header, small_payout, small_terms }
import ./shares { Share }

fn pay(lines: Str, terms_text: Str = small_terms) -> List<Money> {
  small_payout(lines, terms_text).division.awards.map(award => award.amount)
}

test "the pot is divided by oil and grade" {
  // Ana has 24 + 10 points, and Carla has 16.
  expect pay("1,1,100,20,extra virgin\n2,10,200,8,virgin\n3,1,40,25,virgin\n4,2,500,20,spoiled")
    == [680, 0, 320]
}

test "a tie goes to the lower member number, and not to the first ticket or the first listed" {
  expect pay("1,10,100,20,virgin\n2,2,100,20,virgin\n3,1,100,20,virgin") == [333.34, 333.33, 333.33]
}

test "a member's own fees and receipts come out of their share, and they owe what it can't cover" {
  result = itemized_payout()
  expect result.division.awards.map(award => award.amount) == [880, 440, 0]
  expect result.balances == [
    Balance { paid: 390, owed: 0 },
    Balance { paid: 0, owed: 90 },
    Balance { paid: 0, owed: 25.50 },
  ]
}

test "a spare cent counts toward what a member owes" {
  stack = "{short_header}1,10,100,20,virgin\n2,2,100,20,virgin\n3,1,100,20,virgin"
  advances =
    "receipt,member,kind,amount\n1,1,advance,333.34\n2,2,advance,333.34\n3,10,advance,333.32"
  expect Payout.read(small_terms, stack, advances).balances == [
    Balance { paid: 0, owed: 0 },
    Balance { paid: 0, owed: 0.01 },
    Balance { paid: 0.01, owed: 0 },
  ]
}

test "costs above the sales are a problem with the terms, unless a fee or a receipt could cover them" {
  costly = "{small_terms}cost,Power,1000.01\n"
  stack = "{short_header}1,1,100,20,virgin"
  expect refusal_of(() => { _ = Payout.read(costly, stack) })
    == (:terms, "the costs of 1200.01 are more than the sales of 1200.00")

  later = "the costs of 1200.01 are more than the sales, fees and oil of 1200.00"
  expect refusal_of(() => { _ = Payout.read("{costly}fee,Milling,0", stack) })
    == (:pot_below_zero, later)
  expect refusal_of(() => { _ = Payout.read(costly, stack, "receipt,member,kind,amount") })
    == (:pot_below_zero, later)
}

test "a season with no points is held up" {
  expect pay(each("", "1,1,100,20,spoiled")) fails Held { cause: :points, .. }
}

test "a season is paid up to the most points that fit, and held up beyond" {
  rich = small_terms.replace("highest,30", "highest,100").replace("Virgin,0", "Virgin,1000")
  members = each(1, 2)
  var lines = ""
  for ticket in 0..83 {
    lines.add("{ticket},{1 + ticket % members},1000000,100,virgin\n")
  }

  expect pay(lines, rich).sum() == 1000
  expect pay("{lines}83,1,1000000,100,virgin", rich) fails Held { cause: :points, .. }
}

// `answer_next` sets the operation's next result, so these tests don't run the Python.
test "a wrong answer from Python pays nobody" {
  Calculator.work_out_shares.answer_next(:ok([500.01, 499.99, 0]))
  expect pay("1,1,100,20,virgin\n2,2,100,20,virgin") fails division.WrongShares {}
}

test "no answer from Python pays nobody" {
  Calculator.work_out_shares.answer_next(each(:timed_out, :malformed))
  expect pay("1,1,100,20,virgin") fails NoAnswer {}
}

// Everything that a call to Python can do.
type Conduct = panics | raises | times_out | is_canceled | garbles | is_right | answers(List<Share>)
type WaywardPython { conduct: Conduct }

WaywardPython is Calculator {
  fn work_out_shares(self, _pot: Money, _members: [List<Delivery>]) -> Calculator.work_out_shares {
    match @conduct {
      :panics => panic("the library's process ended")
      :raises => :failed(glue.LibraryError { message: "MemoryError" })
      :times_out => {
        Sim.delay(3_600_000)
        :timed_out
      }
      :is_canceled => :canceled
      :garbles => :malformed
      :is_right => :ok([750, 250, 0])
      :answers(proposed) => :ok(proposed)
    }
  }
}

test "whatever Python does, a payout is right or fails in a way that's reported" (
  conduct: Conduct,
) {
  sim.allow_panics(1)
  stack = "1,1,300,20,virgin\n2,2,100,20,virgin"
  with Calculator = WaywardPython { conduct } {
    match conduct {
      :answers(proposed) if proposed != [750, 250, 0] => {
        expect pay(stack) fails division.WrongShares {}
      }
      :answers(_) | :is_right => expect pay(stack) == [750, 250, 0]
      :raises => expect pay(stack) fails glue.LibraryError { .. }
      else => expect pay(stack) fails NoAnswer {}
    }
  }
}
