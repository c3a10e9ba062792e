import ./helpers { busy_payout, small_payout, small_terms }

const stack = "1,1,100,20,extra virgin\n2,10,200.5,8.25,virgin\n3,1,40,25,virgin"

test "the sheet has a row for every member, even one who delivered nothing" {
  expect as_csv(small_payout(stack))
    == [
      "\u{feff}member,name,loads,kg,points,payout",
      "1,Ana,2,140.00,34,672.72",
      "2,Bruno,0,0.00,0,0.00",
      "10,Carla,1,200.50,16.54125,327.28",
      "",
    ].join("\r\n")
}

test "a name can't run as a formula, or shift the columns" {
  terms_text = "{small_terms}member,=1+1,11\nmember,\"Ruiz, Eva\",12"
  expect as_csv(small_payout(stack, terms_text)).lines().last_items(2)
    == [`"11","'=1+1","0","0.00","0","0.00"`, `12,"Ruiz, Eva",0,0.00,0,0.00`]
}

test "the summary shows that the money adds up" {
  expect summary(small_payout(stack)) == """
    Hill Mill 2026: 3 members, 3 loads, 0 void tickets
    Sales    1,200.00
    Costs      200.00
    Payouts  1,000.00

    """
}

test "the summary counts every sale, cost and void ticket" {
  expect summary(busy_payout()) == """
    Hill Mill 2026: 3 members, 2 loads, 4 void tickets
    Sales    1,515.55
    Costs      281.24
    Payouts  1,234.31

    """
}
