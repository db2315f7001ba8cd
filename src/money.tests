test "amounts are read as spreadsheets write them" {
  expect parse(each("1200.5", "1200.50", "1,200.50", "$1,200.50")) == 1200.50
  expect parse(each("0", "$0.00")) == 0
  expect parse("1,234,567") == 1_234_567
}

test "an amount that could be misread is refused" {
  expect parse(each("", "$", ".", "5.", "-5", "(5)", "+5", "1e3", "1 200", "€5")) is none
  expect parse(each("12,50", "1,2000", ",200", "0,200", "1.200", "1.200,50", "0.005")) is none
}

test "an amount that doesn't fit is refused" {
  expect parse("92233720368547758.07") is not none
  expect parse("92233720368547758.08") is none
}

test dollars {
  0       => "$0.00"
  999.99  => "$999.99"
  1234.50 => "$1,234.50"
}

test "a printed amount reads back" (amount: Amount) { expect parse(dollars(amount)) == amount }
