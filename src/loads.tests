fn weighed(ticket: Int, member: Int, oil_yield: Yield?) -> Weighing {
  Weighing { ticket, member, weight: 100, oil_yield, grade: Grade { name: "Virgin", premium: 0 } }
}

// Returns each load's ticket, its yield and the ticket that the yield is from.
fn yields_of(weighings: List<Weighing>) -> List<(Int, Yield, Int)> {
  with_yields(weighings).map(load => (load.ticket, load.oil_yield, load.yield_from))
}

test "a load that wasn't sampled takes only the yield of the previous one" {
  spoiled = Weighing { ..weighed(1, 7, 16), grade: Grade { name: "Spoiled", premium: -100 } }
  grade = Grade { name: "Extra", premium: 25 }
  expect with_yields([spoiled, Weighing { ..weighed(2, 7, none), weight: 950.5, grade }])[1]
    == Load { ticket: 2, member: 7, weight: 950.5, oil_yield: 16, grade, yield_from: 1 }
}

test "a run of them all lead back to the latest sample, past other members' loads" {
  stack = [
    weighed(1, 1, 10),
    weighed(2, 1, 20),
    weighed(3, 1, none),
    weighed(4, 2, 15),
    weighed(5, 1, none),
    weighed(6, 1, 25),
    weighed(7, 2, none),
  ]
  expect yields_of(stack)
    == [(1, 10, 1), (2, 20, 2), (3, 20, 2), (4, 15, 4), (5, 20, 2), (6, 25, 6), (7, 15, 4)]
}

test "the previous load goes by ticket number, wherever it is in the list" {
  expect yields_of([weighed(100, 1, 30), weighed(10, 1, none), weighed(9, 1, 12)])
    == [(9, 12, 9), (10, 12, 9), (100, 30, 100)]
}
