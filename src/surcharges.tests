import ./records { Name }
import ./samples { burned_carpet, date }
import ./settlement

// The tenant pays $324.84 of the carpet's $1,200, and the second row is $99 of tax on it.
fn taxed_carpet() -> Records {
  var case = burned_carpet()
  case.bills.push(Bill {
    ..case.bills[0],
    row: 3,
    line: :written(2),
    finding: none,
    work: :tax,
    amount: 99,
  })

  case
}

fn taxes_paid(case: Records) -> List<Amount> {
  settlement.settle(case).surcharges.map(surcharge => surcharge.amount)
}

fn gaps(case: Records) -> List<Gap> { settlement.settle(case).flags.map(flagged => flagged.gap) }

test "a tax or a fee is shared as its invoice's work is, and rounded down" {
  var case = taxed_carpet()
  case.bills[1].work = each(:tax, :fee)
  case.bills[1].vendor = Name("ACE  floors")
  expect taxes_paid(case) == [26.79]  // It's 26.7993.
  expect settlement.settle(case).total == 351.63
}

test "flagged work counts toward its invoice, and another invoice's work doesn't" {
  var case = taxed_carpet()
  carpet = case.bills[0]
  case.bills.push(Bill { ..carpet, line: :written(3), finding: none, date: none })
  case.bills.push(Bill { ..carpet, vendor: Name("Best Floors"), amount: 50 })
  case.bills.push(Bill { ..carpet, invoice: Name("A-8"), amount: 60 })
  expect taxes_paid(case) == [13.39]
}

test "a tax is left off if the tenant pays nothing for the work, but not if it comes to nothing" {
  var case = taxed_carpet()
  case.bills[1].amount = 0.01
  expect taxes_paid(case) == [0]

  var worn = case, worn_out = case, free = case
  worn.move_out[0].condition = :wear
  worn_out.installations[0].date = date("2010-01-01")
  free.bills[0].amount = 0
  for unpaid in [worn, worn_out, free] {
    expect taxes_paid(unpaid).is_empty() and gaps(unpaid).is_empty()
  }
}

test "a tax needs what any invoice line does, even if the tenant pays for none of the work" {
  var case = taxed_carpet()
  case.move_out[0].condition = each(:damage, :wear)
  tax = case.bills[1]
  (spoiled, gap) = each<(Bill, Gap)>(
    (Bill { ..tax, invoice: none }, :no_invoice_number),
    (Bill { ..tax, invoice: Name("pending") }, :not_an_invoice_number),
    (Bill { ..tax, vendor: none }, :no_vendor),
    (Bill { ..tax, date: none }, :no_invoice_date),
    (Bill { ..tax, amount: none }, :no_amount),
    (Bill { ..tax, date: date("2023-12-31") }, :invoiced_before_move_in),
    (Bill { ..tax, invoice: Name("A-8") }, :no_work),
  )
  case.bills[1] = spoiled
  expect taxes_paid(case).is_empty() and gaps(case) == [gap]
}

test "a tax with the line number of another row is a copy, and so is that row" {
  var case = taxed_carpet()
  case.bills[1].line = :written(1)
  expect gaps(case) == [:entered_twice(:same_line), :entered_twice(:same_line)]
}

test "work that's too large to add up is refused, if a tax needs it" {
  var case = taxed_carpet()
  case.move_out[0].condition = :wear
  case.bills.push(Bill { ..case.bills[0], line: :written(3), amount: 92233720368547758.07 })
  expect settlement.settle(case) fails WorkTooLarge { row: 3 }

  _ = case.bills.remove(1)
  expect settlement.settle(case) succeeds
}

test "the largest tax is shared without overflow, and has to fit in the total" {
  var case = taxed_carpet()
  case.bills[1].amount = 92233720368547758.07
  expect taxes_paid(case) == [24967668103765878.10]

  case.bills[0].work = :repair
  expect settlement.settle(case) fails settlement.TotalTooLarge {}
}
