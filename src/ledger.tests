import ./helpers { full_header, refusal_of, short_header, small_terms }
import ./terms { Terms }

// Before any more terms, the sales are 1,200.00 and the costs are 200.00.
fn ledger_of(more_terms: Str, loads: Str = "", receipt_lines: Str = "") -> Ledger {
  agreed = Terms.read("{small_terms}{more_terms}")
  Ledger.of(
    Tickets.read("{full_header}{loads}", agreed),
    receipts.read("receipt,member,kind,amount\n{receipt_lines}", agreed),
  )
}

const one_tonne = "1,1,1000,20,virgin,,"

test "the pot is the sales less the costs" {
  expect ledger_of("Sale,Bottles,0.55\ncost,Power,100\n").pot == 900.55
  expect ledger_of("cost,Power,1000\n").pot == 0
}

test "fees and oil may cover costs above the sales, but the pot can't be below zero" {
  more_terms = "cost,Power,1100\nfee,Milling,9"
  expect ledger_of(more_terms, one_tonne, "1,2,oil,10").pot == 0
  expect refusal_of(() => {
    _ = ledger_of(more_terms, one_tonne, "1,2,oil,9.99\n2,2,advance,50\n3,2,debt,50")
  }) == (:pot_below_zero, "the costs of 1300.00 are more than the sales, fees and oil of 1299.99")
}

test "each fee is worked out once on a member's total weight, and rounded down" {
  // Load by load, Ana would pay 18.00 for milling. With the fees as one, Bruno would pay 31.16.
  loads = "1,1,100.10,20,virgin,,\n2,1,100.10,20,virgin,,\n3,2,333.33,20,virgin,,"
  result = ledger_of("fee,Milling,9.00\nfee,Laboratory,0.35", loads)
  expect result.bills.map(bill => bill.fees) == [[18.01, 0.70], [29.99, 1.16], [0, 0]]
  expect result.pot == 1049.86
}

test "a load that earns no points bears a fee, and a void ticket doesn't" {
  loads = "1,10,200,20,spoiled,,\n2,10,500,20,virgin,void,Sent back"
  expect ledger_of("fee,Milling,9", loads).bills[2]
    == Bill { weight: 200, fees: [18], receipts: [] }
}

test "a bill has its member's own receipts, in order of number" {
  bills = ledger_of("fee,Milling,9", one_tonne, "10,1,oil,1\n3,10,debt,2\n9,1,advance,4").bills
  expect bills.map(bill => bill.receipts.map(receipt => receipt.number)) == [[9, 10], [], [3]]
  expect bills.map(bill => bill.total()) == [95, 0, 2]
}

test "oil goes into the pot, and advances and debts don't touch it" {
  expect ledger_of("", "", "1,1,oil,0.55\n2,1,advance,5000\n3,2,debt,70").pot == 1000.55
}

test "the sales, fees and receipts may come to a trillion, and no more" {
  kind = each("oil", "advance", "debt")
  expect ledger_of("fee,Milling,9", one_tonne, "1,2,{kind},999999998710").pot >= 1090
  expect refusal_of(() => {
    _ = ledger_of("fee,Milling,9", one_tonne, "1,2,{kind},999999998710.01")
  }) == (:over_a_trillion, "the sales, fees and receipts come to more than a trillion")
}

test "fees or receipts far beyond what an amount can hold are refused, and don't overflow" {
  heavy = List.filled_by(20, ticket => "{ticket},1,1000000,20,virgin,,").join("\n")
  expect ledger_of("fee,Milling,1000000000000", heavy) fails Held { cause: :over_a_trillion, .. }

  agreed = Terms.read(small_terms)
  largest = List.filled_by(100_000, number => {
    Receipt { number, member: 1, kind: :oil, amount: 1_000_000_000_000, note: "" }
  })

  expect Ledger.of(Tickets.read(short_header, agreed), largest) fails Held {
    cause: :over_a_trillion,
    ..,
  }
}
