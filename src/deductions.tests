import ./records { Name }
import ./samples { burned_carpet, date, for_job }

fn first_outcome(case: Records) -> WorkOutcome { for_bill(case, case.bills[0])[0] }

test "a replacement is prorated, and a repair is charged in full with no need of an age" {
  var case = burned_carpet()
  expect first_outcome(case) is :charged(charge) and charge.amount == 324.84

  case.installations = []
  expect first_outcome(case) is :flagged(Flag { gap: :no_installation_date, .. })

  case.bills[0].work = :repair
  expect first_outcome(case) is :charged(charge) and charge.amount == 1200
}

test "a carpet that's past its expected life costs nothing" {
  var case = burned_carpet()
  case.installations[0].date = date("2018-12-31")
  expect first_outcome(case) is :charged(charge) and charge.amount == 0
}

test "renewing an item doesn't clear the damage that it had at move-in" {
  var case = burned_carpet()
  case.move_in[0].condition = :damage
  case.move_out[0].condition = each(:damage, :worse, :separate)
  case.installations[0].date = date("2025-01-01")
  case.installations[0].is_renewed = each(false, true)
  expect first_outcome(case) is :waived(_)
}

test "ordinary wear needs no evidence, since nothing is deducted" {
  var case = burned_carpet()
  case.move_out[0].condition = :wear
  case.bills[0].invoice = none
  expect first_outcome(case) is :waived(Waiver { excuse: :ordinary_wear, .. })
  expect for_unbilled(case, case.move_out[0]) is :waived(Waiver { excuse: :ordinary_wear, .. })
}

test "a bill with no finding is flagged, and so is new damage with no bill" {
  var case = burned_carpet()
  case.bills[0].finding = Name("F9")
  expect first_outcome(case) is :flagged(Flag { gap: :no_finding, .. })
  expect for_unbilled(case, case.move_out[0]) is :flagged(Flag { gap: :not_billed, .. })
}

test "a misspelled item doesn't turn old damage into new" {
  var case = burned_carpet()
  case.move_in[0].condition = :damage
  case.move_out[0].item = Name("Hall carpt")
  expect first_outcome(case) is :flagged(Flag { gap: :inspections(:not_inspected_at_move_in), .. })
}

test "a replacement prorates the rounded share, and an unknown finding's size counts" {
  var case = burned_carpet()
  case.installations[0].date = date("2023-12-31")
  case.lifespans[1].months = 144
  case.bills[0] = for_job(Bill { ..case.bills[0], amount: 0.11 }, "Carpet", [("F9", 3), ("f1", 1)])

  // The share is 2.75 cents, and about 3/4 of the life is left. Rounding once would give 2 cents.
  expect for_bill(case, case.bills[0])
    is [:flagged(Flag { gap: :no_finding, .. }), :charged(Charge { amount: 0.01, .. })]
}

test "the largest amount is split without overflow" {
  var case = burned_carpet()
  bill = Bill { ..case.bills[0], work: :repair, amount: 92233720368547758.07 }
  case.bills[0] = for_job(bill, "Carpet", [("F1", 999_999), ("F2", 999_999)])
  expect first_outcome(case) is :charged(charge) and charge.amount == 46116860184273879.03
}

test "a job's line shows when a replacement was billed, as a finding's own line does" {
  var case = burned_carpet()
  case.installations[0].date = date("2026-06-15")
  case.installations[0].is_renewed = true
  earlier = Bill { ..case.bills[0], line: :written(2), date: date("2026-06-15") }
  case.bills.push(for_job(earlier, "Carpet", [("F2", 1)]))
  expect first_outcome(case) is :charged(_)

  case.bills[1] = for_job(earlier, "Carpet", [("F2", 1), ("F1", 1)])
  expect first_outcome(case) is :flagged(Flag { gap: :installed_after_invoice, .. })
}
