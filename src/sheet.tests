import ./helpers {
  Separator, busy_payout, itemized_payout, short_header, small_payout, small_terms,
}

const stack = "1,1,100,20,extra virgin\n2,10,200.5,8.25,virgin\n3,1,40,25,virgin"

test "the sheet has a row for every member, even one who delivered nothing" {
  expect as_csv(small_payout(stack))
    == [
      "\u{feff}member,name,loads,kg,points,payout",
      "1,Ana,2,140.00,34,672.72",
      "2,Bruno,0,0.00,0,0.00",
      "10,Carla,1,200.50,16.54125,327.28",
      "",
    ].join("\r\n")
}

test "a name can't run as a formula, or shift the columns" {
  terms_text = "{small_terms}member,=1+1,11\nmember,\"Ruiz, Eva\",12"
  expect as_csv(small_payout(stack, terms_text)).lines().last_items(2)
    == [`"11","'=1+1","0","0.00","0","0.00"`, `12,"Ruiz, Eva",0,0.00,0,0.00`]
}

test "terms with semicolons get a sheet with semicolons and decimal commas" {
  // It's still so after a mark and a blank line, or with tabs that line up the columns.
  terms_text = each("", "\u{feff}\r\n") + small_terms.replace(",", each(";", "\t;\t"))
  expect as_csv(small_payout(stack, terms_text)).replace(`"`, "")  // Any cell may be in quotes.
    == [
      "\u{feff}member;name;loads;kg;points;payout",
      "1;Ana;2;140,00;34;672,72",
      "2;Bruno;0;0,00;0;0,00",
      "10;Carla;1;200,50;16,54125;327,28",
      "",
    ].join("\r\n")
}

test "any other terms get commas and points, whatever the tickets and the figures have" {
  terms_text = small_terms
    .replace(",", each(",", "\t", "|"))
    .replace("1200.00", `"1200,00"`)
    .replace("Bulk oil", "Oil; bulk; first; second")
  tickets_text = "{short_header}{stack}".replace(",", ";").replace(".", ",")
  expect as_csv(Payout.read(terms_text, tickets_text)) == as_csv(small_payout(stack))
}

// The parts of a name that a separator, a decimal mark or the guard against formulas could disturb.
table Piece | text: Str {
  word      | "Ruiz"
  digit     | "1"
  space     | " "
  point     | "."
  comma     | ","
  semicolon | ";"
  quote     | `"`
  equals    | "="
  minus     | "-"
}

fn cells_with_member(name: Str, separator: csv.Separator) -> List<List<Text>> {
  terms_text =
    small_terms.replace(",", "{Char(separator)}").replace("Ana", "\"{name.replace(`"`, `""`)}\"")
  csv.rows(as_csv(small_payout(stack, terms_text)), separator)
}

test "a name is the same in either form of the sheet, and stays in its column" (
  pieces: List<Piece>,
) {
  name = pieces.map(piece => piece.text).join("")
  if name.is_blank() { return }
  with_commas = cells_with_member(name, ',')[1]
  expect with_commas == ["1", with_commas[1], "2", "140.00", "34", "672.72"]
  expect cells_with_member(name, ';')[1] == ["1", with_commas[1], "2", "140,00", "34", "672,72"]
  expect csv.unescape_formula(with_commas[1]) == name.words().list().join(" ")
}

test "the summary shows that the money adds up" {
  expect summary(small_payout(stack)) == """
    Hill Mill 2026: 3 members, 3 loads, 0 void tickets
    Sales    1,200.00
    Costs      200.00
    Payouts  1,000.00

    """
}

test "the summary counts every sale, cost and void ticket" {
  expect summary(busy_payout()) == """
    Hill Mill 2026: 3 members, 2 loads, 4 void tickets
    Sales    1,515.55
    Costs      281.24
    Payouts  1,234.31

    """
}

test "with a fee or receipts, the sheet leads from each share to the amount to transfer" {
  lines = [
    "\u{feff}member,name,loads,kg,points,payout,owes,share,fees,oil,advances,debts",
    "1,Ana,1,1000.00,200,390.00,0.00,880.00,90.00,0.00,400.00,0.00",
    "2,Bruno,1,500.00,100,0.00,90.00,440.00,45.00,285.00,200.00,0.00",
    "10,Carla,0,0.00,0,0.00,25.50,0.00,0.00,0.00,0.00,25.50",
    "",
  ].join("\r\n")
  expect as_csv(itemized_payout()) == lines
  expect as_csv(itemized_payout(";")).replace(`"`, "") == lines.replace(",", ";").replace(".", ",")
}

test "with a fee or receipts, the summary has every total" {
  expect summary(itemized_payout()) == """
    Hill Mill 2026: 3 members, 2 loads, 0 void tickets
    Sales     1,100.00
    Fees        135.00
    Oil         285.00
    Costs       200.00
    Shares    1,320.00
    Advances    600.00
    Debts        25.50
    Payouts     390.00
    Owed        115.50

    """
}

test "a fee of nothing still brings the longer sheet and summary" {
  result = small_payout(stack, "{small_terms}fee,Milling,0")
  expect as_csv(result).lines()[1] == "1,Ana,2,140.00,34,672.72,0.00,672.72,0.00,0.00,0.00,0.00"
  expect summary(result).contains("\nFees          0.00\n")
}
