import ./samples { burned_carpet, date }

test "a bill's finding is the one that it cites" {
  case = burned_carpet()
  expect finding_for(case, case.bills[0]) == case.move_out[0]
  expect finding_for(case, Bill { ..case.bills[0], finding: Name("F2") }) is none
  expect finding_for(case, Bill { ..case.bills[0], finding: none }) is none
}

test "an invoice needs a number, a vendor, an amount and a date no earlier than move-in" {
  case = burned_carpet()
  bill = case.bills[0]
  expect line_for(case, Bill { ..bill, date: date("2024-01-01") }).amount == 1200
  expect line_for(case, Bill { ..bill, date: date("2023-12-31") }) fails :invoiced_before_move_in
  expect line_for(case, Bill { ..bill, invoice: none }) fails :no_invoice_number
  expect line_for(case, Bill { ..bill, vendor: none }) fails :no_vendor
  expect line_for(case, Bill { ..bill, date: none }) fails :no_invoice_date
  expect line_for(case, Bill { ..bill, amount: none }) fails :no_amount
}

test "one digit of any script makes an invoice number" {
  case = burned_carpet()
  bill = case.bills[0]
  expect line_for(case, Bill { ..bill, invoice: Name(each("0", "INV-9a", "\u{667}")) }) succeeds
  expect line_for(case, Bill { ..bill, invoice: Name("INV-") }) fails :not_an_invoice_number
}
