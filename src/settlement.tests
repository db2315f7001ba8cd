import ./records { Bill, Name }
import ./samples { burned_carpet }

fn balance(deposit: Amount) -> Balance {
  var case = burned_carpet()
  case.tenancy.deposit = deposit
  settle(case).balance
}

test balance {
  1000   => :refund(675.16)
  324.84 => :refund(0)
  324.83 => :owed(0.01)
  0      => :owed(324.84)
}

test "what's flagged or waived stays out of the total" {
  var case = burned_carpet()
  finding = case.move_out[0]
  bill = case.bills[0]
  case.move_out.push(Finding { ..finding, id: Name("F2") })
  case.move_out.push(Finding { ..finding, id: Name("F3"), condition: :wear })
  case.bills.push(Bill { ..bill, line: :written(2), finding: Name("F3") })
  case.bills.push(Bill { ..bill, line: :written(4), invoice: none })
  case.bills.push(Bill { ..bill, line: :written(3), work: :repair, amount: 10 })

  settled = settle(case)
  expect settled.total == 334.84
  expect settled.waivers.map(waiver => waiver.finding.id.text).join(" ") == "F3"
  expect settled.flags.map(flag => flag.finding?.id.text else "none").join(" ") == "F1 F2"
}

test "wear and old damage are waived even if nothing was billed for them" {
  var case = burned_carpet()
  case.bills = []
  case.move_in[0].condition = :damage
  case.move_out.push(Finding { ..case.move_out[0], id: Name("F2"), condition: :wear })

  settled = settle(case)
  expect settled.waivers == [
    Waiver { finding: case.move_out[0], bill: none, excuse: :old_damage },
    Waiver { finding: case.move_out[1], bill: none, excuse: :ordinary_wear },
  ]
  expect settled.flags.is_empty()
}

test "a tenancy with no findings gets its whole deposit back" {
  case = Records { ..burned_carpet(), move_in: [], move_out: [], bills: [] }
  expect settle(case).balance == :refund(1000)
}

test "a total that doesn't fit is refused" {
  var case = burned_carpet()
  huge = Bill { ..case.bills[0], work: :repair, amount: 92233720368547758.07 }
  case.bills = [huge]
  expect settle(case) succeeds

  case.bills.push(Bill { ..huge, line: :written(2), amount: 0.01 })
  expect settle(case) fails TotalTooLarge {}
}
