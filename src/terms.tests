import ./helpers { problems_of, small_terms }

fn problems(text: Str) -> List<Text> {
  problems_of(() => { _ = Terms.read(text) })
}

fn problems_with(rows: Str) -> List<Text> { problems("{small_terms}{rows}") }

test "members are in order of number, and may share a name" {
  members = Terms.read("{small_terms}member,Ana,9\n").members
  expect members.map(member => "{member.number} {member.name}")
    == ["1 Ana", "2 Bruno", "9 Ana", "10 Carla"]
}

test "a grade is found in any case" {
  terms = Terms.read(small_terms)
  expect terms.grade_named("EXTRA virgin") == Grade { name: "Extra virgin", premium: 20 }
  expect terms.grade_named("extra") is none
}

test "nothing may be given twice" {
  expect problems_with("cost,MILLING,5\nmember,Dora,010\ngrade,virgin,1\nyield,lowest,9\nseason,B,")
    == [
      `13: the cost "MILLING" is already on line 4`,
      "14: member 10 is already on line 10",
      `15: the grade "virgin" is already on line 6`,
      "16: the lowest yield is already on line 8",
      "17: the season is already on line 2",
    ]
}

test "a sale can't be counted twice, but may share its name with a cost" {
  expect problems_with("sale,bulk OIL,1200.00") == [`13: the sale "bulk OIL" is already on line 3`]
  expect Terms.read("{small_terms}cost,Bulk oil,1").costs.map(cost => cost.amount) == [200, 1]
}

test "a cost with no kind isn't skipped" {
  expect problems_with(",Power,100")
    == ["13: the kind must be season, sale, cost, fee, grade, yield, member or total"]
}

test "a premium and a yield may reach their limits, and not pass them" {
  widest = small_terms.replace("lowest,8", "lowest,0.01").replace("highest,30", "highest,100")
  expect problems("{widest}grade,Best,1000").is_empty()
  expect problems(small_terms.replace("lowest,8", "lowest,30")).is_empty()
  expect problems_with("grade,Best,1000.01")
    == [`13: "1000.01" isn't a premium from -100 to 1000 percent, such as 12.5`]
  expect problems(small_terms.replace("highest,30", "highest,100.01"))
    == [`9: "100.01" isn't a yield above 0 and up to 100 percent`]
}

test "every bad row is reported at once" {
  expect problems_with(
    "tax,A,1\ncost,,1\nsale,A,-1\ngrade,A,-101\nyield,A,0\nyield,B,9\nmember,A,x"
  )
    == [
      "13: the kind must be season, sale, cost, fee, grade, yield, member or total",
      "14: the name is blank",
      `15: "-1" isn't an amount from 0 to a trillion, such as 1250.50`,
      `16: "-101" isn't a premium from -100 to 1000 percent, such as 12.5`,
      `17: "0" isn't a yield above 0 and up to 100 percent`,
      "18: a yield's name must be lowest or highest",
      `19: "x" isn't a member number`,
    ]
  expect problems(small_terms.replace("2026,", "2026,5"))
    == ["2: the season takes a name, and no value"]
}

test "nothing that's needed has a default" {
  (start, what) = each(
    ("season", "the season"),
    ("sale", "a sale"),
    ("grade", "a grade"),
    ("member", "a member"),
    ("yield,lowest", "the lowest yield"),
    ("yield,highest", "the highest yield"),
  )
  text = small_terms.lines().filter(line => not line.starts_with(start)).join("\n")
  expect problems(text) == ["there's no row for {what}"]
}

test "the rows have to make sense together" {
  expect problems_with("sale,More,1000000000000") == ["the sales come to more than a trillion"]
  expect problems_with("cost,More,1000000000000") == ["the costs come to more than a trillion"]
  expect problems(small_terms.replace("lowest,8", "lowest,31"))
    == ["the lowest yield is above the highest"]
}

test "each total is optional, and its name may be in any case" {
  expect Terms.read(small_terms).totals == Totals { loads: none, weight: none }
  expect Terms.read("{small_terms}total,Loads,600").totals == Totals { loads: 600 }
  expect Terms.read("{small_terms}TOTAL,KG,1318400.5").totals == Totals { weight: 1_318_400.50 }
  expect Terms.read("{small_terms}total,kg,0\ntotal,loads,0").totals
    == Totals { loads: 0, weight: 0 }
}

test "a total can't be given twice, even with the same value" {
  expect problems_with("total,loads,3\ntotal,kg,5\ntotal,Loads,3\ntotal,KG,6")
    == ["15: the total of loads is already on line 13", "16: the total of kg is already on line 14"]
}

test "a total with another name isn't skipped" {
  expect problems_with("total,kilos,5\ntotal,kilos,5\ntotal,,5") == [
    "13: a total's name must be loads, kg or receipts",
    "14: a total's name must be loads, kg or receipts",
    "15: the name is blank",
  ]
}

test "a total of loads is a whole number" {
  value = each("", "-1", "2.5", "1.200", "many", "99999999999999999999")
  expect problems_with("total,loads,{value}")
    == ["13: \"{value}\" isn't a number of loads, such as 600"]
}

test "a total of kg is a figure that isn't negative" {
  value = each("", "-0.01", "1.250", "5 kg", "99999999999999999999")
  expect problems_with("total,kg,{value}")
    == ["13: \"{value}\" isn't a weight of 0 or more, such as 1318400.50"]
}

test "a total of receipts is an amount of 0 or more, even above a trillion" {
  (value, cents) = each(("0", 0), (`"750,5"`, 75_050), ("1000000000000.01", 100_000_000_000_001))
  expect Terms.read("{small_terms}Total,Receipts,{value}").totals.receipts?.units == cents
}

test "a total of receipts can't be anything else, or be given twice" {
  value = each("", "-0.01", "1.250", "5 EUR", "99999999999999999999")
  expect problems_with("total,receipts,{value}\ntotal,RECEIPTS,5") == [
    "13: \"{value}\" isn't an amount of 0 or more, such as 1250.50",
    "14: the total of receipts is already on line 13",
  ]
}

test "a fee is an amount, and may share its name with a cost" {
  expect Terms.read(small_terms).fees.is_empty()
  expect Terms.read("{small_terms}fee,Milling,9\nFEE,Laboratory,0").fees
    == [Entry { name: "Milling", amount: 9 }, Entry { name: "Laboratory", amount: 0 }]
}

test "a fee can't be given twice, or be anything but an amount" {
  expect problems_with("fee,Milling,9\nfee,MILLING,9\nfee,Rebate,-1\nfee,Laboratory,0.355") == [
    `14: the fee "MILLING" is already on line 13`,
    `15: "-1" isn't an amount from 0 to a trillion, such as 1250.50`,
    `16: "0.355" isn't an amount from 0 to a trillion, such as 1250.50`,
  ]
}
