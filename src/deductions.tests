import ./records { Name }
import ./samples { burned_carpet, date, for_job }

fn first_outcome(case: Records) -> Outcome { for_bill(case, case.bills[0])[0] }

test "a replacement is prorated, and a repair is charged in full with no need of an age" {
  var case = burned_carpet()
  expect first_outcome(case) is :charged(charge) and charge.amount == 324.84

  case.installations = []
  expect first_outcome(case) is :flagged(Flag { gap: :no_installation_date, .. })

  case.bills[0].work = :repair
  expect first_outcome(case) is :charged(charge) and charge.amount == 1200
}

test "a carpet that's past its expected life costs nothing" {
  var case = burned_carpet()
  case.installations[0].date = date("2018-12-31")
  expect first_outcome(case) is :charged(charge) and charge.amount == 0
}

test "renewing an item doesn't clear the damage that it had at move-in" {
  var case = burned_carpet()
  case.move_in[0].condition = :damage
  case.move_out[0].condition = each(:damage, :worse, :separate)
  case.installations[0].date = date("2025-01-01")
  case.installations[0].is_renewed = each(false, true)
  expect first_outcome(case) is :waived(_)
}

test "ordinary wear needs no evidence, since nothing is deducted" {
  var case = burned_carpet()
  case.move_out[0].condition = :wear
  case.bills[0].invoice = none
  expect first_outcome(case) is :waived(Waiver { excuse: :ordinary_wear, .. })
  expect for_unbilled(case, case.move_out[0]) is :waived(Waiver { excuse: :ordinary_wear, .. })
}

test "a bill with no finding is flagged, and so is new damage with no bill" {
  var case = burned_carpet()
  case.bills[0].finding = Name("F9")
  expect first_outcome(case) is :flagged(Flag { gap: :no_finding, .. })
  expect for_unbilled(case, case.move_out[0]) is :flagged(Flag { gap: :not_billed, .. })
}

test "a misspelled item doesn't turn old damage into new" {
  var case = burned_carpet()
  case.move_in[0].condition = :damage
  case.move_out[0].item = Name("Hall carpt")
  expect first_outcome(case) is :flagged(Flag { gap: :inspections(:not_inspected_at_move_in), .. })
}

test "a replacement prorates the rounded share, and an unknown finding's size counts" {
  var case = burned_carpet()
  case.installations[0].date = date("2023-12-31")
  case.lifespans[1].months = 144
  case.bills[0] = for_job(Bill { ..case.bills[0], amount: 0.11 }, "Carpet", [("F9", 3), ("f1", 1)])

  // The share is 2.75 cents, and about 3/4 of the life is left. Rounding once would give 2 cents.
  expect for_bill(case, case.bills[0])
    is [:flagged(Flag { gap: :no_finding, .. }), :charged(Charge { amount: 0.01, .. })]
}

test "the largest amount is split without overflow" {
  var case = burned_carpet()
  bill = Bill { ..case.bills[0], work: :repair, amount: 92233720368547758.07 }
  case.bills[0] = for_job(bill, "Carpet", [("F1", 999_999), ("F2", 999_999)])
  expect first_outcome(case) is :charged(charge) and charge.amount == 46116860184273879.03
}

test "a job's line shows when a replacement was billed, as a finding's own line does" {
  var case = burned_carpet()
  case.installations[0].date = date("2026-06-15")
  case.installations[0].is_renewed = true
  earlier = Bill { ..case.bills[0], line: 2, date: date("2026-06-15") }
  case.bills.push(for_job(earlier, "Carpet", [("F2", 1)]))
  expect first_outcome(case) is :charged(_)

  case.bills[1] = for_job(earlier, "Carpet", [("F2", 1), ("F1", 1)])
  expect first_outcome(case) is :flagged(Flag { gap: :installed_after_invoice, .. })
}

// The carpet has a second finding, F2, and its line is for a job that has both at one size.
fn carpet_twice_in_job() -> Records {
  var case = burned_carpet()
  case.move_out.push(Finding { ..case.move_out[0], id: Name("F2"), item: Name("HALL carpet") })
  case.bills[0] = for_job(case.bills[0], "Carpet", [("F1", 240), ("f2", 240)])
  case
}

fn gaps(case: Records) -> List<Gap> {
  for_bill(case, case.bills[0])
    .filter_map(each => if each is :flagged(flag) { flag.gap } else { none })
}

test "equal shares of one item are flagged after the line's own checks, and before the item's age" {
  var case = carpet_twice_in_job()
  case.installations = []
  expect gaps(case) == [:share_repeated, :share_repeated]

  case.bills[0].is_counted = true
  case.bills.push(Bill { ..case.bills[0], line: 2, date: date("2027-01-05") })
  expect gaps(case) == [:dates_differ, :dates_differ]
}

test "a share that the inspections excuse or leave in doubt doesn't hold back its twin" {
  var case = carpet_twice_in_job()
  case.move_out[1].condition = each(:good, :wear, :worse)
  expect first_outcome(case) is :charged(charge) and charge.amount == 162.42
}

test "separate damage to an item that was damaged at move-in is only a twin for a repair" {
  var case = carpet_twice_in_job()
  case.move_in[0].condition = :damage
  for edit finding in case.move_out { finding.condition = :separate }
  expect for_bill(case, case.bills[0]) is [:waived(_), :waived(_)]

  case.bills[0].work = :repair
  expect gaps(case) == [:share_repeated, :share_repeated]

  case.move_out[1].condition = :damage
  expect for_bill(case, case.bills[0]) is [:charged(_), :waived(_)]
}
