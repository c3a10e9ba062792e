// These tests call the real Python, in its sandbox.

fn plain(weight: Kilos) -> Delivery { Delivery { weight, oil_yield: 20, premium: 0 } }

test "a share is cut off, and never rounded up" {
  expect Calculator.work_out_shares(1, [[plain(100), plain(100)], [plain(100)], []])
    == :ok([0.666666, 0.333333, 0])
}

test "weight, yield and premium all count" {
  rich = Delivery { weight: 50, oil_yield: 25, premium: 20 }    // 15 points
  poor = Delivery { weight: 100, oil_yield: 10, premium: -50 }  // 5 points
  expect Calculator.work_out_shares(100, [[rich], [poor]]) == :ok([75, 25])
}

test "the smallest load still counts beside the largest" {
  largest = Delivery { weight: 1_000_000, oil_yield: 100, premium: 1000 }
  smallest = Delivery { weight: 0.01, oil_yield: 0.01, premium: -99.99 }
  expect Calculator.work_out_shares(1_000_000_000_000, [[largest], [smallest]])
    == :ok([999_999_999_999.999990, 0.000009])
}

test "an exception in Python is a failure, and not a panic" {
  // With no points at all, it divides by zero.
  expect ask_for_shares(1, [[]]) fails glue.LibraryError { .. }
}
