import ./helpers { after_void, full_header, no_previous, problems_of, short_header, small_terms }

const two_loads = "{full_header}1,1,1000,20,virgin,,\n2,2,1500.5,20,virgin,,\n"

fn vetted(text: Str, totals: Str = "") -> Tickets {
  Tickets.read(text, Terms.read("{small_terms}{totals}"))
}

fn problems(text: Str, totals: Str = "") -> List<Text> {
  problems_of(() => { _ = vetted(text, totals) })
}

// Returns each load's yield, in order of ticket number, and the ticket that it's from.
fn yields_in(stack: Tickets) -> List<(Yield, Int)> {
  stack.loads.map(load => (load.oil_yield, load.yield_from))
}

// Loads

test "a ticket becomes a load" {
  grade = Grade { name: "Extra virgin", premium: 20 }
  expect vetted("{short_header}007,10,1250.5,18.25,extra virgin").loads
    == [Load { ticket: 7, member: 10, weight: 1250.5, oil_yield: 18.25, grade, yield_from: 7 }]
}

test "tickets that are lined up with tabs are accepted, whichever comes first" {
  lined_up = List.filled_by(25, ticket => "{ticket},\t1,\t100,\t\t20,\tvirgin\n").join("")
  typed = "99,1,100,20,virgin\n"
  lines = each("{typed}{lined_up}", "{lined_up}{typed}")
  stack = vetted("ticket,\tmember,\tkg,\t\tyield,\tgrade\n{lines}")
  expect stack.loads.size == 26
}

test "a repeated number is a duplicate, however it's written and whoever it's for" {
  expect problems(
    "{short_header}7,1,100,20,virgin\n8,1,100,20,virgin\n7,1,100,20,virgin\n007,2,55,18,virgin"
  )
    == [
      "4: ticket 7 is a duplicate of the one on line 2",
      "5: ticket 7 is a duplicate of the one on line 2",
    ]
}

test "a duplicate is found even if the first has another problem" {
  expect problems("{short_header}7,1,0,20,virgin\n7,1,100,20,virgin")
    == ["2: a weight of 0 kg is impossible", "3: ticket 7 is a duplicate of the one on line 2"]
}

test "the agreed limits are possible yields" {
  expect problems("{short_header}1,1,100,8,virgin\n2,1,100,30,virgin").is_empty()
}

test "any other yield is impossible" {
  percent = each("7.99", "30.01", "0.18", "0", "-20", "185")
  expect problems("{short_header}1,1,100,{percent},virgin")
    == ["2: a yield of {percent}% is impossible, as the terms allow 8.00% to 30.00%"]
}

test "every bad ticket is reported at once" {
  stack = """
    ,1,100,20,virgin
    2,3,100,20,virgin
    3,1,1.250,20,virgin
    4,1,-5,20,virgin
    5,1,1000000.01,20,virgin
    6,1,100,,virgin
    7,1,100,20,lampante
    8,1,100,20,virgin
    """
  expect problems("{short_header}{stack}") == [
    `2: "" isn't a ticket number`,
    `3: "3" isn't the number of a member in the terms`,
    `4: "1.250" isn't a weight, such as 1250.5`,
    "5: a weight of -5 kg is impossible",
    "6: a weight of 1000000.01 kg is impossible",
    `7: "" isn't a yield, such as 18.5`,
    `8: "lampante" isn't a grade in the terms`,
  ]
}

test "a load's other problems come before a split figure, and a void ticket has no figures" {
  text = "ticket,member,status,grade,kg,yield,note\n1,1,,lampante,9,20,9\n2,1,void,virgin,9,20,9"
  expect problems(text) == [`2: "lampante" isn't a grade in the terms`]
}

test "a load's other problems come before a note that says void" {
  expect problems("{full_header}1,1,100,20,lampante,,void")
    == [`2: "lampante" isn't a grade in the terms`]
}

// Void tickets

test "a void ticket is no duplicate, and its figures aren't read" {
  stack = vetted(
    "{full_header}7,1,?,81,,VOID,Smudged\n7,1,100,18,virgin,,Retyped\n7,1,100,18,virgin,void,Copy"
  )
  expect stack.loads.map(load => load.oil_yield) == [18]
  expect stack.voided_by_member()[0].map(each => each.reason) == ["Copy", "Smudged"]
}

test "voiding takes the word, a note and a member to tell" {
  lines = "1,1,100,20,virgin,no,Fine\n2,1,100,20,virgin,void,\n3,4,100,20,virgin,void,Who?"
  expect problems("{full_header}{lines}") == [
    `2: the status must be void or blank, and not "no"`,
    "3: a void ticket needs a note that says why",
    `4: "4" isn't the number of a member in the terms`,
  ]
}

test "a void row needs no weight if no load has its number" {
  lines = "1,1,,,,void,Rejected\n1,1,100,20,virgin,void,Rejected\n2,1,100,20,virgin,,"
  expect problems("{full_header}{lines}").is_empty()
}

test "a void that misses its load is listed with the other problems, unless it has its own" {
  expect problems("{full_header}3,1,,,,void,Rejected\n3,1,,,,void,\n3,1,0,20,virgin,,") == [
    "2: ticket 3 still counts on line 4, as this voids only its own row",
    "3: a void ticket needs a note that says why",
    "4: a weight of 0 kg is impossible",
  ]
}

// Loads that say same

test "same, in any case, takes the yield of the member's previous load" {
  word = each("same", "SAME", "Same", " sAmE ")
  expect yields_in(
    vetted("{short_header}1,1,100,16,spoiled\n2,2,100,25,virgin\n3,01,50,{word},virgin")
  ) == [(16, 1), (25, 2), (16, 1)]
}

test "no other word stands for a yield" {
  word = each("", "sam", "same 20", "ditto")
  expect problems("{short_header}1,1,100,20,virgin\n2,1,100,{word},virgin")
    == ["3: \"{word}\" isn't a yield, such as 18.5"]
}

test "the previous load has the next lower number, and needn't be the row above" {
  rows_in_order = ["9,1,100,12,virgin", "010,1,100,same,virgin", "11,1,100,30,virgin"]
  order = each([0, 1, 2], [0, 2, 1], [1, 0, 2], [1, 2, 0], [2, 0, 1], [2, 1, 0])
  expect yields_in(vetted(short_header + order.map(at => rows_in_order[at]).join("\n")))
    == [(12, 9), (12, 9), (30, 11)]
}

test "another member's load, a void ticket or a later load isn't a previous load" {
  above = each("1,2,100,20,virgin,,", "1,1,100,20,virgin,void,Sent back", "6,1,100,20,virgin,,")
  expect problems("{full_header}{above}\n5,1,100,same,virgin,,") == ["3: {no_previous}"]
}

test "only the first of a run has no previous load, and it's listed with the other problems" {
  expect problems(
    "{short_header}3,1,9,same,virgin\n2,1,9,same,lampante\n4,2,0,20,virgin\n1,10,9,same,virgin"
  ) == ["3: {no_previous}", "4: a weight of 0 kg is impossible", "5: {no_previous}"]
}

test "a problem with the previous load is listed once, on its own line" {
  previous = each("1,1,100,85,virgin", "1,1,100,,virgin", "1,1,0,20,virgin", "1,1,100,20,lampante")
  expect problems("{short_header}{previous}\n2,1,100,same,virgin")
    == problems("{short_header}{previous}")
  expect problems("{short_header}{previous}").size == 1
}

test "a void ticket gives no yield, and needs none" {
  lines = "1,2,9,same,virgin,void,Sent back\n2,1,9,20,virgin,,\n3,1,9,30,virgin,void,Bruno's\n4,1,9,same,virgin,,"
  expect problems("{full_header}{lines}") == ["5: {after_void(3)}"]
}

test "a void ticket that's another member's, or isn't strictly between, holds up no same" {
  void = each("1,1", "2,1", "3,2", "4,1", "5,1")
  lines = "2,1,9,20,virgin,,\n{void},9,30,virgin,void,Mistake\n4,1,9,same,virgin,,"
  expect yields_in(vetted("{full_header}{lines}")) == [(20, 2), (20, 2)]
}

test "a same after a void ticket is listed with the other problems, unless it has its own" {
  lines = """
    1,1,9,20,virgin,,
    2,1,9,20,virgin,void,Sent back
    3,1,9,same,lampante,,
    4,1,9,same,virgin,,
    5,1,9,20,virgin,void,Sent back
    6,1,9,20,virgin,VOID,
    7,1,9,same,virgin,,
    8,1,9,20,virgin,ok,
    9,1,9,same,virgin,,
    """
  expect problems("{full_header}{lines}") == [
    `4: "lampante" isn't a grade in the terms`,
    "7: a void ticket needs a note that says why",
    "8: {after_void(6)}",
    `9: the status must be void or blank, and not "ok"`,
  ]
}

// The totals

test "each total that differs is a problem, and loads come first" {
  expect problems(two_loads, "total,kg,3500.5\ntotal,loads,3") == [
    "the terms expect 3 loads, but the tickets have 2",
    "the terms expect 3500.50 kg, but the tickets have 2500.50",
  ]
}

test "a total is compared exactly, whether it's too high or too low" {
  (loads, expected) = each((0, "0 loads"), (1, "1 load"), (1200, "1200 loads"))
  expect problems(two_loads, "total,loads,{loads}\ntotal,kg,2500.5")
    == ["the terms expect {expected}, but the tickets have 2"]

  weight = each("0.00", "2500.49", "2500.51", "92233720368547758.07")
  expect problems(two_loads, "total,loads,2\ntotal,kg,{weight}")
    == ["the terms expect {weight} kg, but the tickets have 2500.50"]
}

test "a file with no tickets is compared too" {
  expect problems(full_header, "total,loads,2\ntotal,kg,5") == [
    "the terms expect 2 loads, but the tickets have 0",
    "the terms expect 5.00 kg, but the tickets have 0.00",
  ]
}

test "a load that earns no points counts toward the totals, and a void ticket doesn't" {
  lines = "{two_loads}3,1,1000,20,spoiled,,\n4,1,70,20,virgin,void,Sent back"
  expect problems(lines, "total,loads,3\ntotal,kg,3500.5").is_empty()
}

test "the totals aren't compared while a ticket has a problem of its own" {
  expect problems("{two_loads}3,1,0,20,virgin,,", "total,loads,9\ntotal,kg,9")
    == ["4: a weight of 0 kg is impossible"]
}

test "the totals aren't compared while a void misses its load" {
  expect problems("{two_loads}2,2,,,,void,Rejected", "total,loads,1")
    == ["4: ticket 2 still counts on line 3, as this voids only its own row"]
}
