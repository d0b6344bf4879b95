test "cents are written only when there are some" {
  expect [0, 1500, 1550, 5, 20010].map(rands) == ["R0", "R15", "R15.50", "R0.05", "R200.10"]
}

test "an amount can be typed in the ways that people write it" {
  for text in ["15.50", "15,50", "15.5", "R15.50", " r 15,5 "] { expect parse_amount(text) == 1550 }
  expect parse_amount("15") == 1500 and parse_amount("15.") == 1500
  expect parse_amount(".5") == 50 and parse_amount("15.05") == 1505
}

test "anything else is refused" {
  for text in ["", ".", "R", "0", "0.00", "-5", "+5", "1.234", "1.2.3", "1 5", "ten", "10000"] {
    expect parse_amount(text) is none
  }
}

test "an amount reads back as it was written" (amount: Amount) {
  expect parse_amount(rands(amount)) == amount
}
