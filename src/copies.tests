import ./deductions { for_bill }
import ./evidence { Gap, line_for }
import ./samples { burned_carpet, date, for_job }

test "an invoice line counts only if it's entered once" {
  var case = burned_carpet()
  bill = case.bills[0]
  case.bills.push(Bill { ..bill, line: :written(2) })
  case.bills.push(Bill { ..bill, vendor: Name("Best Floors"), amount: 300 })
  case.bills.push(Bill { ..bill, invoice: Name("A-8"), amount: 400 })
  expect line_for(case, bill) succeeds

  case.bills.push(Bill { ..bill, vendor: Name("ACE floors"), finding: Name("F2"), amount: 5 })
  expect line_for(case, bill) fails :entered_twice(:same_line)
}

test "a line with the same four values is a copy, whatever else it has or lacks" {
  var case = burned_carpet()
  bill = case.bills[0]
  case.bills.push(Bill {
    ..bill,
    invoice: each<Name?>(Name("A-07"), none),
    vendor: each<Name?>(bill.vendor, Name("Best Floors"), none),
    finding: Name("F1"),
    work: each(:repair, :replacement),
    description: "Retyped",
  })

  expect line_for(case, bill) fails :entered_twice(:retyped_line)
}

test "a blank finding, date or amount matches nothing, even another blank" {
  bill = burned_carpet().bills[0]
  blank =
    each(Bill { ..bill, finding: none }, Bill { ..bill, date: none }, Bill { ..bill, amount: none })
  expect not is_retyped_line(blank, blank)
  expect not is_retyped_line(bill, blank) and not is_retyped_line(blank, bill)
}

test "rows with any finding in common are copies, whether they cite it or a job" {
  direct = burned_carpet().bills[0]
  carpet = for_job(direct, "Carpet", [("F2", 1), ("F1", 1)])
  padding = for_job(direct, "Padding", [("F3", 5), ("f2", 5)])
  expect is_retyped_line(direct, carpet) and is_retyped_line(carpet, direct)
  expect is_retyped_line(carpet, padding) and is_retyped_line(padding, carpet)
  expect not is_retyped_line(direct, padding) and not is_retyped_line(padding, direct)
}

test "copies are whole rows, so a row's shares aren't copies of each other or of a share's cost" {
  var case = burned_carpet()
  half = Bill { ..case.bills[0], invoice: Name("A-8"), amount: 600 }
  case.bills = [for_job(case.bills[0], "Carpet", [("F1", 1), ("F2", 1)]), half]
  expect line_for(case, case.bills[each(0, 1)]) succeeds
}

test "a counted number doesn't tell apart two rows with the same finding, date and amount" {
  var case = burned_carpet()
  direct = Bill { ..case.bills[0], line: :written(2), invoice: Name(each("A-7", "A-07")) }
  case.bills.push(each(direct, for_job(direct, "Carpet", [("F2", 1), ("F1", 1)])))
  expect case.bills.all(bill => line_for(case, bill).amount == 1200)

  for at in each<List<Int>>([0], [1], [0, 1]) {
    case.bills[at].line = :counted(case.bills[at].line.number())
  }

  for bill in case.bills {
    expect line_for(case, bill) fails :entered_twice(:counted_copy)
  }
}

test "a counted row isn't a copy of one with another finding, date or amount" {
  bill = Bill { ..burned_carpet().bills[0], line: :counted(1) }
  next = Bill { ..bill, line: :counted(2) }
  other = each(
    Bill { ..next, finding: Name("F2") },
    Bill { ..next, date: date("2027-01-05") },
    Bill { ..next, amount: 1200.01 },
  )
  expect not is_counted_copy(bill, other) and not is_counted_copy(other, bill)
}

test "a counted tax or fee is a copy of one with the same invoice, kind, date and amount" {
  (kind, other_kind) = each<(records.Work, records.Work)>((:tax, :fee), (:fee, :tax))
  tax = Bill { ..burned_carpet().bills[0], finding: none, work: kind }
  next = Bill { ..tax, line: :counted(2), description: "Retyped" }
  expect is_counted_copy(tax, next) and is_counted_copy(next, tax)

  other = each(
    Bill { ..next, line: :written(2) },
    Bill { ..next, vendor: Name("Best Floors") },
    Bill { ..next, invoice: Name("A-8") },
    Bill { ..next, work: other_kind },
    Bill { ..next, date: date("2027-01-05") },
    Bill { ..next, amount: 1200.01 },
  )
  expect not is_counted_copy(tax, other) and not is_counted_copy(other, tax)
}

// The carpet has a second finding, F2, and F3 is on a door.
fn stained_carpet() -> Records {
  var case = burned_carpet()
  case.move_out.push(Finding { ..case.move_out[0], id: Name("F2"), item: Name("HALL carpet") })
  case.move_out.push(Finding { ..case.move_out[0], id: Name("F3"), item: Name("Door") })
  case
}

test "a counted number doesn't tell apart two rows with the same item, date and amount" {
  var case = stained_carpet()
  case.move_out[1].condition = each(:damage, :wear)
  first = case.bills[0]
  again = Bill { ..first, finding: Name("F2") }
  second = each(Bill { ..again, line: :written(2) }, Bill { ..again, invoice: Name("A-8") })
  case.bills = [
    each(first, for_job(first, "Carpet", [("F9", 1), ("F1", 1)])),
    each(second, for_job(second, "Padding", [("F3", 1), ("F2", 1)])),
  ]
  expect case.bills.all(bill => line_for(case, bill).amount == 1200)

  for at in each<List<Int>>([0], [1], [0, 1]) {
    case.bills[at].line = :counted(case.bills[at].line.number())
  }

  for bill in case.bills { expect line_for(case, bill) fails :entered_twice(:item_copy) }
}

test "a counted row isn't a copy of itself, or of one with another item, date or amount" {
  var case = stained_carpet()
  bill = Bill { ..case.bills[0], line: :counted(1) }
  next = Bill { ..bill, line: :counted(2), finding: Name("F2") }
  case.bills = [
    for_job(bill, "Carpet", [("F1", 1), ("F2", 2)]),
    each(
      Bill { ..next, finding: Name(each("F3", "F9")) },
      Bill { ..next, invoice: Name("A-8"), date: date("2027-01-05") },
      Bill { ..next, amount: 1200.01 },
    ),
  ]
  expect line_for(case, case.bills[each(0, 1)]) succeeds
}

test "a counted row is held back if its invoice has two dates, and a written one isn't" {
  var case = burned_carpet()
  written = Bill { ..case.bills[0], date: date(each("2023-12-31", "2027-01-05")), amount: 5 }
  counted = Bill { ..case.bills[0], line: :counted(2), finding: none }
  case.bills = [written, Bill { ..counted, work: each(:repair, :replacement, :tax, :fee) }]
  expect line_for(case, case.bills[1]) fails :entered_twice(:second_date)

  case.bills[1].line = :written(2)
  expect line_for(case, case.bills[1]) succeeds
}

test "a blank date isn't a second date, and nor is another invoice's" {
  var case = burned_carpet()
  other = Bill { ..case.bills[0], line: :written(2), date: date("2027-01-05") }
  case.bills[0].line = :counted(1)
  case.bills.push(
    each(
      Bill { ..other, date: none },
      Bill { ..other, vendor: Name("Best Floors") },
      Bill { ..other, invoice: Name("A-8") },
    )
  )
  expect line_for(case, case.bills[0]) succeeds
}

// The carpet has a second finding, F2, and its line is for a job that has both at one size.
fn carpet_twice_in_job() -> Records {
  var case = burned_carpet()
  case.move_out.push(Finding { ..case.move_out[0], id: Name("F2"), item: Name("HALL carpet") })
  case.bills[0] = for_job(case.bills[0], "Carpet", [("F1", 240), ("f2", 240)])
  case
}

fn gaps(case: Records) -> List<Gap> {
  for_bill(case, case.bills[0])
    .filter_map(each => if each is :flagged(flag) { flag.gap } else { none })
}

test "equal shares of one item are flagged after the line's own checks, and before the item's age" {
  var case = carpet_twice_in_job()
  case.installations = []
  expect gaps(case) == [:equal_share, :equal_share]

  case.bills[0].line = :counted(1)
  case.bills.push(Bill { ..case.bills[0], line: :counted(2), date: date("2027-01-05") })
  expect gaps(case) == [:entered_twice(:second_date), :entered_twice(:second_date)]
}

test "a share that the inspections excuse or leave in doubt doesn't hold back an equal one" {
  var case = carpet_twice_in_job()
  case.move_out[1].condition = each(:good, :wear, :worse)
  expect for_bill(case, case.bills[0])[0] is :charged(charge) and charge.amount == 162.42
}

test "separate damage to an item that was damaged at move-in is only held back for a repair" {
  var case = carpet_twice_in_job()
  case.move_in[0].condition = :damage
  for edit finding in case.move_out { finding.condition = :separate }
  expect for_bill(case, case.bills[0]) is [:waived(_), :waived(_)]

  case.bills[0].work = :repair
  expect gaps(case) == [:equal_share, :equal_share]

  case.move_out[1].condition = :damage
  expect for_bill(case, case.bills[0]) is [:charged(_), :waived(_)]
}
