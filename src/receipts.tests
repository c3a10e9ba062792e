import ./helpers { problems_of, refusal_of, small_terms }

const header = "receipt,member,kind,amount\n"

fn vetted(text: Str) -> List<Receipt> { read(text, Terms.read(small_terms)) }

fn problems(text: Str) -> List<Text> {
  problems_of(() => { _ = vetted(text) })
}

test "each row becomes a receipt, and two may be alike" {
  expect vetted("{header}4,2,advance,200\n5,2,advance,200\n1,10,debt,0.01") == [
    Receipt { number: 4, member: 2, kind: :advance, amount: 200, note: "" },
    Receipt { number: 5, member: 2, kind: :advance, amount: 200, note: "" },
    Receipt { number: 1, member: 10, kind: :debt, amount: 0.01, note: "" },
  ]
}

test "receipts follow the tickets' rules for separators, numbers, figures and case" {
  expect vetted("Note;Receipt;Member;Kind;Amount\n 50  litres ;007;01;OIL;465,03")
    == [Receipt { number: 7, member: 1, kind: :oil, amount: 465.03, note: "50 litres" }]
}

test "a header alone is fine" { expect vetted(header).is_empty() }

test "a column that's missing or unknown is refused, so a receipt can't be marked void" {
  expect problems("receipt,member,kind,status\n1,1,oil,void")
    == [`the column "amount" is missing`, `the column "status" is unknown`]
}

test "a repeated number is a duplicate, even if the first has another problem" {
  expect problems("{header}7,1,oil,0\n007,2,debt,30\n8,1,oil,5\n7,1,oil,5") == [
    `2: "0" isn't an amount above 0 and up to a trillion, such as 1250.50`,
    "3: receipt 7 is a duplicate of the one on line 2",
    "5: receipt 7 is a duplicate of the one on line 2",
  ]
}

test "every bad receipt is reported at once" {
  expect problems("{header},1,oil,5\nR2,1,oil,5\n3,9,oil,5\n4,1,loan,5\n5,1,,5\n6,1,oil,5") == [
    `2: "" isn't a receipt number`,
    `3: "R2" isn't a receipt number`,
    `4: "9" isn't the number of a member in the terms`,
    `5: the kind must be oil, advance or debt, and not "loan"`,
    `6: the kind must be oil, advance or debt, and not ""`,
  ]
}

test "an amount is above 0, and up to a trillion" {
  expect problems("{header}1,1,debt,1000000000000").is_empty()
  amount = each("", "0.00", "-5", "1.250", "5 EUR", "1000000000000.01", "99999999999999999999")
  expect problems("{header}1,1,debt,{amount}")
    == ["2: \"{amount}\" isn't an amount above 0 and up to a trillion, such as 1250.50"]
}

test "a receipt's other problems come before a split figure" {
  expect problems("receipt,member,kind,amount,note\n1,1,oil,0,50\n1,1,oil,5,50") == [
    `2: "0" isn't an amount above 0 and up to a trillion, such as 1250.50`,
    "3: receipt 1 is a duplicate of the one on line 2",
  ]
}

test "a total is compared exactly, even with receipts that come to more than money can hold" {
  stack = List.filled_by(100_000, number => {
    Receipt { number, member: 1, kind: :debt, amount: 1_000_000_000_000, note: "" }
  })

  expect refusal_of(() => check_total(stack, Terms.read("{small_terms}total,receipts,0")))
    == (
      :total_of_receipts,
      "the terms expect receipts of 0.00, but they come to 100000000000000000.00",
    )
}
