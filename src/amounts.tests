test "a figure may have a decimal point, a decimal comma or a sign" {
  expect read_figure<Money>(each("1250.5", "1250,50", "+1250.50", "01250.5"))
    == Money.units(125_050)
  expect read_figure<Percent>("-10") == Percent(-10)
}

test "a figure that could be misread is refused" {
  text = each("1.250", "1,250", "1,250.00", "1.250,00", "1 250", "1e3", "1.e3", "18%", "5.", ".5")
  expect read_figure<Money>(text) is none
}

test "what isn't a figure, or doesn't fit, is refused" {
  expect read_figure<Money>(each("", "-", "+-1", "-+1", "ten", "99999999999999999999")) is none
}

test "an amount reads back as it's printed" (amount: Money) {
  expect read_figure<Money>(amount.text()) == amount
}

test "a number is digits alone" {
  expect read_number(each("7", "007")) == 7
  expect read_number(each("", "-7", "+7", "7.0", "A7", "99999999999999999999")) is none
}
