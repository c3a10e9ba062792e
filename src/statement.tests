import ./helpers {
  busy_payout, full_header, itemized_payout, small_payout, small_terms, statements_of,
}

fn statements(lines: Str) -> Map<Int, Text> { statements_of(small_payout(lines)) }

test "a statement explains each step" {
  expect statements("3,1,40,25,virgin\n2,10,200.5,8.25,virgin\n1,1,1000.5,20,extra virgin")[1]
    == """
      Hill Mill 2026
      Statement for Ana, member 1

      You are paid 937.97

      YOUR DELIVERIES
      A load's points are its kilos of oil, adjusted by the premium for its grade.

      Ticket  Olives kg   Yield  Oil kg  Grade         Premium  Points
      1        1,000.50  20.00%  200.10  Extra virgin  +20.00%  240.12
      3           40.00  25.00%   10.00  Virgin          0.00%   10.00
      Total    1,040.50          210.10                         250.12

      THE POT
      Sale: Bulk oil  1,200.00
      Cost: Milling    -200.00
      Left to divide  1,000.00

      YOUR SHARE
      The pot × your points ÷ all members' points
      = 1,000.00 × 250.12 ÷ 266.66125
      = 937.969052...

      Rounded down to the cent  937.96
      Spare cent                  0.01
      You are paid              937.97

      SPARE CENTS
      Rounding down left 1 cent over.
      Your remainder is 0.9052... of a cent.
      That puts you in place 1 of 3, so you get one.

      The rule: every share is rounded down to the cent. The cents left over go, one
      each, to the members with the largest remainders, compared exactly. If two
      remainders are equal, the lower member number goes first. The order of the
      tickets never matters.

      """
}

test "a statement leads from the share, through fees and receipts, to what its member owes" {
  expect statements_of(itemized_payout())[2] == """
    Hill Mill 2026
    Statement for Bruno, member 2

    You owe 90.00

    YOUR DELIVERIES
    A load's points are its kilos of oil, adjusted by the premium for its grade.

    Ticket  Olives kg   Yield  Oil kg  Grade   Premium  Points
    2          500.00  20.00%  100.00  Virgin    0.00%  100.00
    Total      500.00          100.00                   100.00

    THE POT
    Sale: Bulk oil  1,100.00
    Fee: Milling      135.00
    Oil taken home    285.00
    Cost: Milling    -200.00
    Left to divide  1,320.00

    YOUR SHARE
    The pot × your points ÷ all members' points
    = 1,320.00 × 100 ÷ 300
    = 440.000000

    Rounded down to the cent  440.00
    Spare cent                  0.00
    Your share                440.00

    SPARE CENTS
    Every share came to whole cents, so none were left over.

    {rule}

    YOUR FEES AND RECEIPTS
    Each fee is on the total weight of your loads, and is rounded down to the cent.

    Your share            440.00
    Fee: Milling          -45.00  500.00 kg × 9.00 per 100 kg
    Receipt 2: oil       -285.00  50 litres
    Receipt 10: advance  -200.00  December
    You owe                90.00

    """
}

test "a member who is paid is told the amount to transfer, and never that their share is paid" {
  text = statements_of(itemized_payout())[1]
  expect text.lines()[3] == "You are paid 390.00" and text.count("paid") == 2
  expect text.ends_with("""
    Your share           880.00
    Fee: Milling         -90.00  1,000.00 kg × 9.00 per 100 kg
    Receipt 1: advance  -400.00
    You are paid         390.00

    """)
}

test "a member with no loads is still told what they owe" {
  text = statements_of(itemized_payout())[10]
  expect text.lines()[3] == "You owe 25.50" and not text.contains("You are paid")
  expect text.ends_with("""
    Your share         0.00
    Fee: Milling       0.00  0.00 kg × 9.00 per 100 kg
    Receipt 3: debt  -25.50  From last season
    You owe           25.50

    """)
}

test "a statement lists all of its member's void tickets, and nobody else's" {
  texts = statements_of(busy_payout())
  expect texts[1].contains("""
    The treasurer marked these entries void, so they earn nothing:
    Ticket 3: Entered twice
    Ticket 3: Entered twice
    Ticket 12: Weighed with the trailer

    THE POT
    """)
  expect texts[2].contains("""
    You have no loads to be paid for this season.

    The treasurer marked these entries void, so they earn nothing:
    Ticket 5: Sent back

    THE POT
    """)
  expect not texts[10].contains("void")
}

test "a statement shows the yield that was used, and names the load that was sampled" {
  tickets_text = """
    {full_header}5,1,1000,Same,virgin,,
    1,1,1000,10,virgin,,
    2,1,500,20,virgin,,
    3,1,250,SAME,extra virgin,,
    6,1,800,30,virgin,void,Wrong member
    6,2,800,30,virgin,,
    """
  texts = statements_of(Payout.read(small_terms, tickets_text))
  expect texts[1].contains("""
    Ticket  Olives kg   Yield  Oil kg  Grade         Premium  Points
    1        1,000.00  10.00%  100.00  Virgin          0.00%  100.00
    2          500.00  20.00%  100.00  Virgin          0.00%  100.00
    3          250.00  20.00%   50.00  Extra virgin  +20.00%   60.00
    5        1,000.00  20.00%  200.00  Virgin          0.00%  200.00
    Total    2,750.00          450.00                         460.00

    Ticket 3 wasn't sampled, and has the yield of ticket 2.
    Ticket 5 wasn't sampled, and has the yield of ticket 2.

    The treasurer marked these entries void, so they earn nothing:
    Ticket 6: Wrong member

    THE POT
    """)
  expect not texts[2].contains("sampled")
}

test "every statement lists every sale and cost, so that its pot adds up" {
  expect statements_of(busy_payout())[each(1, 2, 10)].contains("""
    THE POT
    Sale: Bulk oil    1,200.00
    Sale: Bottles       310.55
    Sale: Pomace          5.00
    Cost: Milling      -200.00
    Cost: Laboratory    -80.25
    Cost: Postage        -0.99
    Left to divide    1,234.31

    YOUR SHARE
    """)
}

test "a tie is pointed out to those that it decided, and to nobody else" {
  texts = statements("1,10,100,20,virgin\n2,2,100,20,virgin\n3,1,100,20,virgin")
  expect texts[1].contains("place 1 of 3, so you get one.\nYour remainder tied")
  expect texts[2].contains("place 2 of 3, so you don't get one.\nYour remainder tied")

  // Ana and Bruno each have 0.43 of a cent over, and Carla has 0.14.
  others = statements("1,1,200,20,virgin\n2,2,200,20,virgin\n3,10,300,20,virgin")
  expect others[2].contains("tied") and not others[10].contains("tied")
}

test "a member who delivered nothing still gets a statement, with the rule" {
  text = statements("1,1,100,20,virgin\n2,10,200,20,virgin")[2]
  expect text.contains("You are paid 0.00\n") and text.contains("You have no loads")
  expect text.contains("Your share has no remainder") and text.ends_with("{rule}\n")
}

test "a share that comes out even says so" {
  text = statements("1,1,100,20,virgin\n2,2,300,20,virgin")[1]
  expect text.contains("= 250.000000\n") and text.contains("none were left over")
}

test "a share is marked as cut off only if it goes on beyond its last place" {
  // Ana has 1 point in 512, and then 1 in 1,024, which comes to 0.9765625.
  expect statements("1,1,10,10,virgin\n2,2,5110,10,virgin")[1].contains("= 1.953125\n")
  expect statements("1,1,10,10,virgin\n2,2,10230,10,virgin")[1].contains("= 0.976562...\n")
}

test "points are printed in full, however small" {
  expect column_with_total([12_345_000_000_000, 1])
    == ["1,234.5000000000", "0.0000000001", "1,234.5000000001"]
  expect column_with_total([0, 70_000_000_000]) == ["0.00", "7.00", "7.00"]
}

test "oil that earns no points may add up to more than points can" {
  var lines = "0,2,100,20,virgin\n"
  for ticket in 1..=4000 { lines.add("{ticket},1,1000000,30,spoiled\n") }
  expect statements(lines)[1].contains(" 1,200,000,000.00 ")
}
