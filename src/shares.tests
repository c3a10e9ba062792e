test "a third of 1.00 is 33 cents, with a third of a cent over" {
  expect check_share(1, Points.units(1), Points.units(3), 0.333333)
    == Portion { share: 0.333333, rounded_down: 0.33, remainder: 1 }
}

test "a share that's off in its last place is refused" {
  expect check_share(1, 1, 3, each(0.333332, 0.333334)) is none
  expect check_share(1, 1, 2, each(0.499999, 0.500001)) is none
}

test "a wild share is refused without overflow" {
  most = Points.units(Int.max_value())
  share = Share.units(each(Int.min_value(), -1, 0, Int.max_value()))
  expect check_share(1_000_000_000_000, most, most, share) is none
}

test "the largest pot can go to one member" {
  most = Points.units(Int.max_value())
  expect check_share(1_000_000_000_000, most, most, 1_000_000_000_000)?.rounded_down
    == Money(1_000_000_000_000)
}
