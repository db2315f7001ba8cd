import ./command/folder { words }
import ./records { Bill, MoveInCondition, MoveOutCondition, Name, Observation }
import ./samples { burned_carpet }

fn wording(case: Records) -> Text { words(text(case, settlement.settle(case))) }

test "a deduction cites its finding and invoice, and shows its arithmetic" {
  expect wording(burned_carpet())
    == "SECURITY DEPOSIT STATEMENT "
      + "Tenant: Ann Lee Address: 1 Elm St Tenancy: 2024-01-01 to 2026-12-31 "
      + "DEDUCTIONS 1. Hall carpet, replacement $324.84 "
      + "Move-in: good Move-out: damage (finding F1): Burned "
      + "Invoice: Ace Floors invoice A-7, line 1, dated 2027-01-04, for $1,200.00: New carpet "
      + "Life: The old one was installed on 2021-03-01 and expected to last 8 years, until "
      + "2029-03-01. At move-out it had 791 of its 2,922 days left. You pay that share, rounded "
      + "down to the cent. Charge: $1,200.00 x 791 / 2,922 days = $324.84 "
      + "SUMMARY 1. Hall carpet, replacement $324.84 Total deductions $324.84 "
      + "Deposit held $1,000.00 REFUND DUE TO TENANT $675.16"
}

test "tax comes after the other deductions, and shows which of them it's on" {
  var case = burned_carpet()
  case.bills.insert(0, Bill {
    ..case.bills[0],
    line: :written(2),
    finding: none,
    work: :tax,
    amount: 99,
    description: "",
  })

  expect wording(case).contains(
    "days = $324.84 2. Ace Floors invoice A-7, tax $26.79 "
      + "Invoice: Ace Floors invoice A-7, line 2, dated 2027-01-04, for $99.00 "
      + "Share: You pay $324.84 of this invoice's $1,200.00 of work (deduction 1). "
      + "Charge: $99.00 x $324.84 / $1,200.00 = $26.79 "
      + "SUMMARY 1. Hall carpet, replacement $324.84 2. Ace Floors invoice A-7, tax $26.79 "
      + "Total deductions $351.63 "
  )
}

test "it ends with the balance owed if the deposit falls short" {
  var case = burned_carpet()
  case.bills[0].work = :repair
  expect wording(case).ends_with("$1,200.00 Deposit held $1,000.00 BALANCE OWED BY TENANT $200.00")
}

test "an item with no life left is shown at no cost" {
  var case = burned_carpet()
  case.lifespans[1].months = 30
  expect wording(case).contains("30 months, until 2023-09-01. It had no life left at move-out")
  expect wording(case).contains("$1,200.00 x 0 / 914 days = $0.00")
}

test "what isn't charged is listed with its reason" {
  var case = burned_carpet()
  case.move_in[0].condition = :damage
  expect wording(case).contains(
    "DEDUCTIONS None. NOT CHARGED - Hall carpet Move-in: damage "
      + "Move-out: damage (finding F1): Burned Work: replacement for $1,200.00: New carpet "
      + "Reason: Damage that was recorded at move-in is never charged. SUMMARY"
  )
}

test "all of an item's move-in rows are quoted, in order, and no other item's" {
  var case = burned_carpet()
  case.move_in += [
    Observation { row: 3, item: Name("Oven"), condition: :damage, notes: "Dent" },
    Observation { row: 4, item: Name("HALL CARPET"), condition: :damage, notes: "Stain" },
    Observation { row: 5, item: Name("Hall carpet"), condition: :wear, notes: "" },
  ]
  case.move_out[0].condition = :separate

  // The repair is a deduction, and the replacement is waived.
  case.bills[0].work = each(:repair, :replacement)
  expect wording(case).contains(
    " Move-in: good Move-in: damage: Stain Move-in: ordinary wear "
      + "Move-out: new, separate damage (finding F1): Burned "
  )
}

test "wear with no invoice is listed as not charged" {
  var case = burned_carpet()
  case.bills = []
  case.move_out[0].condition = :wear
  expect wording(case).contains(
    "NOT CHARGED - Hall carpet Move-in: good Move-out: ordinary wear (finding F1): Burned "
      + "Reason: Ordinary wear is never charged. SUMMARY"
  )
}

fn printed_reason(before: MoveInCondition, now: MoveOutCondition) -> Text {
  var case = burned_carpet()
  case.move_in[0].condition = before
  case.move_out[0].condition = now
  statement = wording(case)
  (_, some(rest)) = statement.cut_text(" Reason: ") else panic("the replacement is waived")
  rest.cut_text(" SUMMARY ").0
}

test printed_reason {
  :good, :good       => "The move-out inspection found no damage."
  :good, :wear       => "Ordinary wear is never charged."
  :damage, :wear     => "Ordinary wear is never charged."
  :damage, :damage   => "Damage that was recorded at move-in is never charged."
  :damage, :worse    => "Damage that was recorded at move-in isn't charged, even if it got worse."
  :damage, :separate => "The replacement also mends damage that was recorded at move-in."
}

test "what's flagged, or in good order with no work done, isn't mentioned" {
  var case = burned_carpet()
  case.bills = []
  case.move_out[0].condition = each(:damage, :good)
  expect wording(case).ends_with(
    "2026-12-31 DEDUCTIONS None. SUMMARY Total deductions $0.00 Deposit held $1,000.00 "
      + "REFUND DUE TO TENANT $1,000.00"
  )
}
