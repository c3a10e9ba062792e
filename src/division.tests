fn paid(pot: Amount, points: [Points], proposed: [Share]) -> List<Money> {
  Division.of(pot, points, points.sum(), proposed).awards.map(award => award.amount)
}

test "a spare cent goes to the largest remainder, and not to the largest share" {
  expect paid(1, [5, 1], [0.833333, 0.166666]) == [0.83, 0.17]
}

test "a tie goes to the lower member number" {
  expect paid(1, [1, 1, 1], [0.333333, 0.333333, 0.333333]) == [0.34, 0.33, 0.33]
  expect paid(0.02, [1, 1, 1], [0.006666, 0.006666, 0.006666]) == [0.01, 0.01, 0]
}

test "remainders that differ beyond a share's last place aren't a tie" {
  expect paid(0.01, [1, 1.0000000001], [0.004999, 0.005]) == [0, 0.01]
  expect paid(0.01, [1, 1.0000000001, 1], [0.003333, 0.003333, 0.003333]) == [0, 0.01, 0]
}

test "a member with no points gets no spare cent" {
  expect paid(0.01, [0, 1, 1], [0, 0.005, 0.005]) == [0, 0.01, 0]
}

test "an empty pot pays nothing" { expect paid(0, [1, 2], [0, 0]) == [0, 0] }

test "shares that are swapped, missing or extra are refused, even if they add up" {
  expect paid(1, [1, 3], [0.75, 0.25]) fails WrongShares {}
  expect paid(1, [1, 0], [1]) fails WrongShares {}
  expect paid(1, [1, 3], [0.25, 0.75, 0]) fails WrongShares {}
}
