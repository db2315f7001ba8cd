// Carries what's known of each invoice line over to the whole settlement.
part of settlement

// What `settle` needs to know of the repairs and replacements.
proof fn work_is_sound(case: Records, outcomes: [WorkOutcome], charges: [Charge]) {
  require outcomes == outcomes_for(case)
  require identical(
    charges,
    case.bills
      .flat_map(bill => deductions.for_bill(case, bill))
      .filter_map(each => charge_in(each)),
  )

  claim identical(charges, charges_for(case))
  claim every charge in charges { is_harmless(case, charge) }
  claim are_distinct(charges)
  claim every finding in case.move_out { outcomes.any(outcome => is_about(outcome, finding)) } by {
    some_outcome_is_about(case, finding)
  }

  claim every charge in charges {
    any bill in case.bills { is_within_share(bill, charge) }
  } by {
    some_bill_has_share(case, charge)
  }

  charges_by_bill(case, case.bills)
  charges_are_sound(case, case.bills.size)
}

// What `settle` needs to know once the taxes and fees are added.
proof fn surcharges_are_sound(
  case: Records,
  outcomes: [SurchargeOutcome],
  taxes_and_fees: [Surcharge],
) {
  require are_right(case, surcharges.rows_in(case), outcomes)
  require identical(taxes_and_fees, outcomes.filter_map(each => surcharge_in(each)))

  spec charges = charges_for(case)

  claim taxes_and_fees.sum(each => each.amount.units)
    == surcharges.rows_in(case).sum(tax => surcharges.owed_for(case, tax, charges))
  claim every surcharge in taxes_and_fees {
    any tax in case.bills { is_in_proportion(case, tax, charges, surcharge) }
  } by {
    some_tax_is_in_proportion(case, outcomes, surcharge)
  }

  claim every bill in case.bills {
    if bill.amount is some(amount) { paid_from(bill, charges, taxes_and_fees) <= amount.units }
  } by {
    line_is_not_overpaid(case, outcomes, bill)
  }

  surcharges_add_up(case, surcharges.rows_in(case), charges, outcomes)
}

// Whether this bill has the evidence for this deduction, and cites its finding.
spec fn is_from(case: Records, bill: Bill, charge: Charge) -> Bool {
  not bill.work.is_surcharge
    and evidence.is_invoiced(case, bill)
    and evidence.is_line_of(charge.line, bill)
    and records.is_for(bill, charge.finding.id)
}

spec fn is_about(outcome: WorkOutcome, finding: Finding) -> Bool {
  match outcome {
    :charged(charge) => charge.finding.id.key == finding.id.key
    :waived(waiver) => waiver.finding.id.key == finding.id.key
    :flagged(flag) => flag.finding?.id.key == finding.id.key
  }
}

proof fn share_is_sound(case: Records, bill: Bill, share: Share?, outcome: WorkOutcome) {
  require deductions.is_right_for_share(case, bill, share, outcome)
  claim if outcome is :charged(charge) {
    is_harmless(case, charge)
      and evidence.is_invoiced(case, bill)
      and evidence.is_line_of(charge.line, bill)
      and (share?.finding.key else bill.finding?.key) == charge.finding.id.key
      and charge.amount <= jobs.cost_of(share, charge.line.amount)
  }

  claim every finding in case.move_out {
    if (share?.finding.key else bill.finding?.key) == finding.id.key { is_about(outcome, finding) }
  }
}

// The key of the finding that a bill's outcome at this index is for.
spec fn is_key_at(bill: Bill, at: Int, key: Str) -> Bool {
  job = bill.job else return bill.finding?.key == key
  job.parts.get(at) is some(part) and part.finding.key == key
}

proof fn outcome_is_sound(case: Records, bill: Bill, at: Size) {
  require at < deductions.for_bill(case, bill).size
  claim if deductions.for_bill(case, bill)[at] is :charged(charge) {
    is_from(case, bill, charge)
      and is_harmless(case, charge)
      and is_key_at(bill, at, charge.finding.id.key)
  }

  claim every finding in case.move_out {
    if is_key_at(bill, at, finding.id.key) {
      is_about(deductions.for_bill(case, bill)[at], finding)
    }
  }

  outcome = deductions.for_bill(case, bill)[at]
  share_is_sound(
    case,
    bill,
    if bill.job is none { none } else { deductions.share_in(outcome) },
    outcome,
  )
}

proof fn some_outcome_is_about(case: Records, finding: Finding) {
  require case.move_out.has(finding)
  claim outcomes_for(case).any(outcome => is_about(outcome, finding))

  if case.bills.first_where(bill => records.is_for(bill, finding.id)) is some(bill) {
    at = bill.job.map(
      job => job.parts.find_where(part => part.finding.key == finding.id.key) else 0
    ) else 0
    outcome_is_sound(case, bill, at)
  }
}

proof fn distinct_outcomes(outcomes: [WorkOutcome]) {
  require every j in 0..outcomes.size {
    every i in 0..j {
      if outcomes[i] is :charged(a) and outcomes[j] is :charged(b) { not look_alike(a, b) }
    }
  }

  claim are_distinct(outcomes.filter_map(each => charge_in(each)))

  if outcomes.size > 0 { distinct_outcomes(outcomes[..outcomes.size - 1]) }
}

proof fn charges_match_bill(case: Records, bill: Bill) {
  claim every charge in charges_of(case, bill) {
    is_from(case, bill, charge) and is_harmless(case, charge)
  }

  claim are_distinct(charges_of(case, bill))

  outcomes = deductions.for_bill(case, bill)
  prove every at in 0..outcomes.size {
    if outcomes[at] is :charged(charge) {
      is_from(case, bill, charge)
        and is_harmless(case, charge)
        and is_key_at(bill, at, charge.finding.id.key)
    }
  } by {
    outcome_is_sound(case, bill, at)
  }

  distinct_outcomes(outcomes)
}

// If they looked alike, each bill would be a copy of the other.
proof fn two_bills_differ(case: Records, i: Size, j: Size, a: Charge, b: Charge) {
  require i < j < case.bills.size
  require is_from(case, case.bills[i], a), is_from(case, case.bills[j], b)
  claim not look_alike(a, b)
}

proof fn charges_by_bill(case: Records, bills: [Bill]) {
  claim identical(
    bills.flat_map(bill => deductions.for_bill(case, bill)).filter_map(each => charge_in(each)),
    bills.flat_map(bill => charges_of(case, bill)),
  )
}

spec fn charges_before(case: Records, count: Size) -> [Charge] {
  case.bills.first_items(count).flat_map(bill => charges_of(case, bill))
}

proof fn charges_are_sound(case: Records, count: Size) {
  require count <= case.bills.size
  claim every charge in charges_before(case, count) {
    is_harmless(case, charge) and any at in 0..count { is_from(case, case.bills[at], charge) }
  }

  claim are_distinct(charges_before(case, count))

  if count > 0 {
    charges_are_sound(case, count - 1)
    charges_match_bill(case, case.bills[count - 1])
    prove every a in charges_before(case, count - 1) {
      every b in charges_of(case, case.bills[count - 1]) { not look_alike(a, b) }
    } by {
      if case.bills[..count - 1].find_where(bill => is_from(case, bill, a)) is some(at) {
        two_bills_differ(case, at, count - 1, a, b)
      }
    }

    prove identical(
      charges_before(case, count),
      charges_before(case, count - 1) + charges_of(case, case.bills[count - 1]),
    )
  }
}

proof fn surcharges_add_up(
  case: Records,
  rows: [Bill],
  charges: [Charge],
  outcomes: [SurchargeOutcome],
) {
  require outcomes.size == rows.size
  require every at, outcome in outcomes { surcharges.is_right(case, rows[at], charges, outcome) }
  claim outcomes.filter_map(each => surcharge_in(each)).sum(each => each.amount.units)
    == rows.sum(tax => surcharges.owed_for(case, tax, charges))

  if rows.size > 0 {
    last = rows.size - 1
    surcharges_add_up(case, rows[..last], charges, outcomes[..last])
    tax_is_as_owed(case, rows[last], charges, outcomes[last])
  }
}

proof fn tax_is_as_owed(case: Records, tax: Bill, charges: [Charge], outcome: SurchargeOutcome) {
  require surcharges.is_right(case, tax, charges, outcome)
  claim surcharges.owed_for(case, tax, charges)
    == if outcome is :charged(surcharge) { surcharge.amount.units } else { 0 }
}

proof fn outcome_is_within_share(case: Records, bill: Bill, at: Size) {
  require at < deductions.for_bill(case, bill).size
  claim if deductions.for_bill(case, bill)[at] is :charged(charge) {
    bill.amount == charge.line.amount
      and charge.amount <= charge.line.amount
      and if bill.job is some(job) {
        job.parts[at].finding.key == charge.finding.id.key
          and charge.amount.units * job.parts.sum(each => each.size)
            <= charge.line.amount.units * job.parts[at].size
      }
  }

  outcome = deductions.for_bill(case, bill)[at]
  share = if bill.job is none { none } else { deductions.share_in(outcome) }
  share_is_sound(case, bill, share, outcome)
}

proof fn some_bill_has_share(case: Records, charge: Charge) {
  require charges_for(case).any(each => identical(each, charge))
  claim any bill in case.bills { is_within_share(bill, charge) }

  prove every bill in case.bills {
    every each in charges_of(case, bill) { is_within_share(bill, each) }
  } by {
    charges_match_bill(case, bill)
    outcomes = deductions.for_bill(case, bill)
    if outcomes.find_where(outcome => identical(charge_in(outcome), some(each))) is some(at) {
      outcome_is_within_share(case, bill, at)
    }
  }
}

// Amounts that are each within their part of a whole add up to no more than those parts of it.
proof fn parts_add_up(outcomes: [WorkOutcome], parts: [jobs.Part], cents: Int, total_size: Int) {
  require outcomes.size == parts.size, cents >= 0
  require every at, outcome in outcomes {
    if outcome is :charged(charge) { charge.amount.units * total_size <= cents * parts[at].size }
  }

  claim outcomes.filter_map(each => charge_in(each)).sum(charge => charge.amount.units) * total_size
    <= cents * parts.sum(each => each.size)

  if parts.size > 0 {
    last = parts.size - 1
    parts_add_up(outcomes[..last], parts[..last], cents, total_size)
    prove outcomes.filter_map(each => charge_in(each)).sum(charge => charge.amount.units)
      == outcomes[..last].filter_map(each => charge_in(each)).sum(charge => charge.amount.units)
        + if outcomes[last] is :charged(charge) { charge.amount.units } else { 0 }
  }
}

// The most that can be charged for a bill.
spec fn payable(case: Records, bill: Bill) -> Int {
  opaque

  claim result >= 0

  if evidence.is_invoiced(case, bill) and bill.amount is some(amount) { amount.units } else { 0 }
}

// Each share is rounded down, so together they can't pass the line's amount.
proof fn shares_add_up(case: Records, bill: Bill) {
  claim charges_of(case, bill).sum(charge => charge.amount.units) <= payable(case, bill)

  charges_match_bill(case, bill)
  outcomes = deductions.for_bill(case, bill)
  if charges_of(case, bill).size > 0 and bill.amount is some(amount) {
    if bill.job is some(job) {
      total_size = job.parts.sum(each => each.size)
      prove every at in 0..outcomes.size {
        if outcomes[at] is :charged(charge) {
          charge.amount.units * total_size <= amount.units * job.parts[at].size
        }
      } by {
        outcome_is_within_share(case, bill, at)
      }

      parts_add_up(outcomes, job.parts, amount.units, total_size)
    }
  }
}

// The most that can be charged from the work rows, or the other rows, that share this bill's line.
spec fn payable_from(case: Records, rows: [Bill], bill: Bill, is_surcharge: Bool) -> Int {
  rows.sum(row => if row.work.is_surcharge == is_surcharge and copies.is_same_line(row, bill) {
    payable(case, row)
  } else {
    0
  })
}

proof fn bill_is_not_overpaid(case: Records, row: Bill, bill: Bill) {
  claim surcharges.paid_on(charges_of(case, row), bill) <= surcharges.billed_on([row], bill)
  claim paid_from(bill, charges_of(case, row), []) <= payable_from(case, [row], bill, false)

  charges_match_bill(case, row)
  shares_add_up(case, row)
  charges = charges_of(case, row)

  prove paid_from(bill, charges, [])
    == if not row.work.is_surcharge and copies.is_same_line(row, bill) {
      charges.sum(charge => charge.amount.units)
    } else {
      0
    }
}

proof fn work_is_not_overpaid(case: Records, rows: [Bill], bill: Bill) {
  claim surcharges.paid_on(rows.flat_map(row => charges_of(case, row)), bill)
    <= surcharges.billed_on(rows, bill)
  claim paid_from(bill, rows.flat_map(row => charges_of(case, row)), [])
    <= payable_from(case, rows, bill, false)

  if rows.size > 0 {
    work_is_not_overpaid(case, rows[..rows.size - 1], bill)
    bill_is_not_overpaid(case, rows[rows.size - 1], bill)
  }
}

// The tenant pays no more for the work than was billed, and so no more than the whole tax.
proof fn tax_is_in_proportion(case: Records, tax: Bill, outcome: SurchargeOutcome) {
  require tax.work is :tax | :fee, surcharges.is_right(case, tax, charges_for(case), outcome)
  claim if outcome is :charged(surcharge) {
    is_in_proportion(case, tax, charges_for(case), surcharge)
      and surcharge.amount.units <= payable(case, tax)
  }

  work_is_not_overpaid(case, case.bills, tax)
}

spec fn are_right(case: Records, rows: [Bill], outcomes: [SurchargeOutcome]) -> Bool {
  outcomes.size == rows.size and every at, outcome in outcomes {
    rows[at].work is :tax | :fee and surcharges.is_right(case, rows[at], charges_for(case), outcome)
  }
}

proof fn some_tax_is_in_proportion(
  case: Records,
  outcomes: [SurchargeOutcome],
  surcharge: Surcharge,
) {
  require are_right(case, surcharges.rows_in(case), outcomes)
  require outcomes.any(each => identical(surcharge_in(each), some(surcharge)))
  claim any tax in case.bills { is_in_proportion(case, tax, charges_for(case), surcharge) }

  if outcomes.find_where(each => identical(surcharge_in(each), some(surcharge))) is some(at) {
    tax_is_in_proportion(case, surcharges.rows_in(case)[at], outcomes[at])
  }
}

proof fn tax_is_not_overpaid(
  case: Records,
  rows: [Bill],
  outcomes: [SurchargeOutcome],
  bill: Bill,
) {
  require are_right(case, rows, outcomes)
  claim paid_from(bill, [], outcomes.filter_map(each => surcharge_in(each)))
    <= payable_from(case, rows, bill, true)

  if rows.size > 0 {
    last = rows.size - 1
    tax_is_not_overpaid(case, rows[..last], outcomes[..last], bill)
    tax_is_in_proportion(case, rows[last], outcomes[last])
  }
}

proof fn rows_by_kind(case: Records, rows: [Bill], bill: Bill) {
  claim payable_from(case, rows, bill, false)
      + payable_from(case, rows.filter(row => row.work is :tax | :fee), bill, true)
    == rows.sum(row => if copies.is_same_line(row, bill) { payable(case, row) } else { 0 })

  if rows.size > 0 { rows_by_kind(case, rows[..rows.size - 1], bill) }
}

// Any other row with this bill's line is a copy, so nothing can be charged for it.
proof fn copies_pay_nothing(case: Records, at: Size) {
  require at < case.bills.size
  claim case.bills.sum(row => if copies.is_same_line(row, case.bills[at]) {
    payable(case, row)
  } else {
    0
  }) <= payable(case, case.bills[at])
}

proof fn line_is_not_overpaid(case: Records, outcomes: [SurchargeOutcome], bill: Bill) {
  require are_right(case, surcharges.rows_in(case), outcomes),
    case.bills.any(each => identical(each, bill))
  claim if bill.amount is some(amount) {
    paid_from(bill, charges_for(case), outcomes.filter_map(each => surcharge_in(each)))
      <= amount.units
  }

  work_is_not_overpaid(case, case.bills, bill)
  tax_is_not_overpaid(case, surcharges.rows_in(case), outcomes, bill)
  rows_by_kind(case, case.bills, bill)
  if case.bills.find_where(each => identical(each, bill)) is some(at) {
    copies_pay_nothing(case, at)
  }
}
