// Carries what's known of each invoice line over to the whole settlement.
part of settlement

spec fn is_from(case: Records, bill: Bill, charge: Charge) -> Bool {
  not bill.work.is_surcharge
    and evidence.is_invoiced(case, bill)
    and evidence.is_invoice_of(charge.invoice, bill)
    and evidence.is_for(bill, charge.finding.id)
}

spec fn is_about(outcome: Outcome, finding: Finding) -> Bool {
  match outcome {
    :charged(charge) => charge.finding.id.key == finding.id.key
    :waived(waiver) => waiver.finding.id.key == finding.id.key
    :flagged(flag) => flag.finding?.id.key == finding.id.key
  }
}

proof fn share_is_sound(case: Records, bill: Bill, share: Share?, outcome: Outcome) {
  require deductions.is_right_for_share(case, bill, share, outcome)
  claim if outcome is :charged(charge) {
    is_harmless(case, charge)
      and evidence.is_invoiced(case, bill)
      and evidence.is_invoice_of(charge.invoice, bill)
      and (share?.finding.key else bill.finding?.key) == charge.finding.id.key
      and charge.amount <= jobs.cost_of(share, charge.invoice.amount)
  }

  claim every finding in case.move_out {
    if (share?.finding.key else bill.finding?.key) == finding.id.key { is_about(outcome, finding) }
  }
}

// The key of the finding that a bill's outcome at this index is for.
spec fn is_key_at(bill: Bill, at: Int, key: Str) -> Bool {
  job = bill.job else return bill.finding?.key == key
  job.parts.get(at) is some(part) and part.finding.key == key
}

proof fn outcome_is_sound(case: Records, bill: Bill, at: Size) {
  require at < deductions.for_bill(case, bill).size
  claim if deductions.for_bill(case, bill)[at] is :charged(charge) {
    is_from(case, bill, charge)
      and is_harmless(case, charge)
      and is_key_at(bill, at, charge.finding.id.key)
  }

  claim every finding in case.move_out {
    if is_key_at(bill, at, finding.id.key) {
      is_about(deductions.for_bill(case, bill)[at], finding)
    }
  }

  outcome = deductions.for_bill(case, bill)[at]
  share_is_sound(
    case,
    bill,
    if bill.job is none { none } else { deductions.share_in(outcome) },
    outcome,
  )
}

proof fn some_outcome_is_about(case: Records, finding: Finding) {
  require case.move_out.has(finding)
  claim outcomes_for(case).any(outcome => is_about(outcome, finding))

  if case.bills.first_where(bill => evidence.is_for(bill, finding.id)) is some(bill) {
    at = bill.job.map(
      job => job.parts.find_where(part => part.finding.key == finding.id.key) else 0
    ) else 0
    outcome_is_sound(case, bill, at)
    prove case.bills
      .flat_map(each => deductions.for_bill(case, each))
      .has(deductions.for_bill(case, bill)[at])
  } else {
    prove is_about(deductions.for_unbilled(case, finding), finding)
  }
}

proof fn distinct_outcomes(outcomes: [Outcome]) {
  require every j in 0..outcomes.size {
    every i in 0..j {
      if outcomes[i] is :charged(a) and outcomes[j] is :charged(b) { not look_alike(a, b) }
    }
  }

  claim are_distinct(outcomes.filter_map(each => charge_in(each)))

  if outcomes.size > 0 { distinct_outcomes(outcomes[..outcomes.size - 1]) }
}

proof fn charges_match_bill(case: Records, bill: Bill) {
  claim every charge in charges_of(case, bill) {
    is_from(case, bill, charge) and is_harmless(case, charge)
  }

  claim are_distinct(charges_of(case, bill))

  outcomes = deductions.for_bill(case, bill)
  prove every at in 0..outcomes.size {
    if outcomes[at] is :charged(charge) {
      is_from(case, bill, charge)
        and is_harmless(case, charge)
        and is_key_at(bill, at, charge.finding.id.key)
    }
  } by {
    outcome_is_sound(case, bill, at)
  }

  distinct_outcomes(outcomes)
}

proof fn two_bills_differ(case: Records, i: Size, j: Size, a: Charge, b: Charge) {
  require i < j < case.bills.size
  require is_from(case, case.bills[i], a), is_from(case, case.bills[j], b)
  claim not look_alike(a, b)

  if look_alike(a, b) {
    prove evidence.is_for(case.bills[j], a.finding.id)
    prove evidence.has_same_values(case.bills[i], case.bills[i])
    prove evidence.has_same_values(case.bills[i], case.bills[j])
  }
}

proof fn charges_by_bill(case: Records, bills: [Bill]) {
  claim identical(
    bills.flat_map(bill => deductions.for_bill(case, bill)).filter_map(each => charge_in(each)),
    bills.flat_map(bill => charges_of(case, bill)),
  )
}

spec fn charges_before(case: Records, count: Size) -> [Charge] {
  case.bills.first_items(count).flat_map(bill => charges_of(case, bill))
}

proof fn charges_are_sound(case: Records, count: Size) {
  require count <= case.bills.size
  claim every charge in charges_before(case, count) {
    is_harmless(case, charge) and any at in 0..count { is_from(case, case.bills[at], charge) }
  }

  claim are_distinct(charges_before(case, count))

  if count > 0 {
    charges_are_sound(case, count - 1)
    charges_match_bill(case, case.bills[count - 1])
    prove every a in charges_before(case, count - 1) {
      every b in charges_of(case, case.bills[count - 1]) { not look_alike(a, b) }
    } by {
      if case.bills[..count - 1].find_where(bill => is_from(case, bill, a)) is some(at) {
        two_bills_differ(case, at, count - 1, a, b)
      }
    }

    prove identical(
      charges_before(case, count),
      charges_before(case, count - 1) + charges_of(case, case.bills[count - 1]),
    )
  }
}

proof fn surcharges_add_up(
  case: Records,
  rows: [Bill],
  charges: [Charge],
  outcomes: [surcharges.Outcome],
) {
  require outcomes.size == rows.size
  require every at, outcome in outcomes { surcharges.is_right(case, rows[at], charges, outcome) }
  claim outcomes.filter_map(each => surcharge_in(each)).sum(each => each.amount.units)
    == rows.sum(tax => surcharges.owed_for(case, tax, charges))

  if rows.size > 0 {
    surcharges_add_up(case, rows[..rows.size - 1], charges, outcomes[..rows.size - 1])
  }
}
