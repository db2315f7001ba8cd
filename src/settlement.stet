// Settles a whole tenancy: every outcome, the total, and who owes whom.
part proofs/settlement

import time { Date }
import unicode
import ./copies
import ./deductions { Charge, Flag, WorkOutcome, Waiver }
import ./evidence
import ./jobs { Share }
import ./liability
import ./money { Amount }
import ./records { Bill, Finding, Records }
import ./surcharges { Surcharge, SurchargeOutcome }

pub type Balance = refund(Amount) | owed(Amount)

pub data Settlement {
  charges: List<Charge>,
  surcharges: List<Surcharge>,
  waivers: List<Waiver>,
  flags: List<Flag>,
  total: Amount,
  balance: Balance,
}

pub data TotalTooLarge {}

pub fn settle(case: Records) -> Settlement {
  // Only a sum that doesn't fit is refused.
  claim fails
    == (total_for(case) > Int.max_value()
      or any tax in surcharges.rows_in(case) { surcharges.is_too_large(case, tax) })
  claim if succeeds { result.charges == charges_for(case) }
  claim if succeeds {
    result.surcharges
      == surcharges.for_each(case, result.charges).filter_map(each => surcharge_in(each))
  }

  // The waivers and flags are those of each bill and each finding with no bill, once and in order.
  claim if succeeds {
    result.waivers
      == outcomes_for(case).filter_map(each => if each is :waived(waiver) { waiver } else { none })
  }

  claim if succeeds {
    result.flags
      == outcomes_for(case).filter_map(each => if each is :flagged(flag) { flag } else { none })
        + surcharges.for_each(case, result.charges)
          .filter_map(each => if each is :flagged(flag) { flag } else { none })
  }

  // Nothing drops out of sight: every finding is in a deduction, a waiver or a flag.
  claim if succeeds {
    every finding in case.move_out { is_accounted_for(finding, result) }
  }

  // No deduction is for wear, old damage, a worn-out item or a new one, or is above its invoice.
  // That invoice has a real number, with a digit in it.
  claim if succeeds {
    every charge in result.charges { is_harmless(case, charge) }
  }

  // No two deductions have the same finding, invoice date and invoice amount, unless the manager
  // wrote a different line number on each.
  claim if succeeds { are_distinct(result.charges) }

  // What the tenant pays from one invoice line, over all its shares, is no more than the line says.
  claim if succeeds {
    every bill in case.bills {
      if bill.amount is some(amount) {
        paid_from(bill, result.charges, result.surcharges) <= amount.units
      }
    }
  }

  // A share of a job is never above its part of all the sizes, whatever becomes of the others.
  claim if succeeds {
    every charge in result.charges {
      any bill in case.bills { is_within_share(bill, charge) }
    }
  }

  // The tenant never pays a larger part of a tax or a fee than of its invoice's work.
  claim if succeeds {
    every surcharge in result.surcharges {
      any tax in case.bills { is_in_proportion(case, tax, result.charges, surcharge) }
    }
  }

  // The total is the deductions and nothing else, and the deposit is accounted for to the cent.
  claim if succeeds {
    result.total.units
      == result.charges.sum(charge => charge.amount.units)
        + result.surcharges.sum(surcharge => surcharge.amount.units)
  }

  claim if succeeds {
    match result.balance {
      :refund(refund) => refund + result.total == case.tenancy.deposit
      :owed(owed) => owed > 0 and case.tenancy.deposit + owed == result.total
    }
  }

  // What may be new damage is flagged if nothing is billed for it.
  claim if succeeds {
    every finding in case.move_out {
      if liability.may_be_new_damage(case.move_in, finding, none) and not is_billed(case, finding) {
        result.flags.any(flag => flag.finding == finding)
      }
    }
  }

  billed = case.bills.flat_map(bill => deductions.for_bill(case, bill))
  unbilled = unbilled_findings(case).map(finding => deductions.for_unbilled(case, finding))
  work_outcomes = billed + unbilled
  charges = billed.filter_map(outcome => charge_in(outcome))
  proof work_is_sound(case, work_outcomes, charges)

  surcharge_outcomes = surcharges.for_each(case, charges)
  taxes_and_fees = surcharge_outcomes.filter_map(outcome => surcharge_in(outcome))
  proof surcharges_are_sound(case, surcharge_outcomes, taxes_and_fees)

  total = total_of(charges, taxes_and_fees) else fail TotalTooLarge {}
  Settlement {
    charges,
    surcharges: taxes_and_fees,
    waivers: waivers_in(work_outcomes),
    flags: flags_in(work_outcomes, surcharge_outcomes),
    total,
    balance: balance_of(case.tenancy.deposit, total),
  }
}

fn unbilled_findings(case: Records) -> List<Finding> {
  claim identical(result, case.move_out.filter(finding => not is_billed(case, finding)))

  cited = Set.of(case.bills.flat_map(bill => records.cited_keys(bill)))
  prove every id: records.Name {
    cited.has(id.key) == any bill in case.bills { records.is_for(bill, id) }
  }

  case.move_out.filter(finding => not cited.has(finding.id.key))
}

// Returns none if the sum doesn't fit.
fn total_of(charges: [Charge], taxes_and_fees: [Surcharge]) -> Amount? {
  spec cents =
    charges.sum(charge => charge.amount.units) + taxes_and_fees.sum(each => each.amount.units)
  claim (result is none) == (cents > Int.max_value())
  claim if result is some(total) { total.units == cents }

  money.total(charges.map(charge => charge.amount) + taxes_and_fees.map(each => each.amount))
}

fn waivers_in(outcomes: [WorkOutcome]) -> List<Waiver> {
  outcomes.filter_map(outcome => if outcome is :waived(waiver) { waiver } else { none })
}

fn flags_in(work_outcomes: [WorkOutcome], surcharge_outcomes: [SurchargeOutcome]) -> List<Flag> {
  work_outcomes.filter_map(each => if each is :flagged(flag) { flag } else { none })
    + surcharge_outcomes.filter_map(each => if each is :flagged(flag) { flag } else { none })
}

fn balance_of(deposit: Amount, total: Amount) -> Balance {
  if total <= deposit { :refund(deposit - total) } else { :owed(total - deposit) }
}

// Each bill, or share of one, gives at most one deduction, and none is left out.
spec fn charges_for(case: Records) -> [Charge] {
  case.bills.flat_map(bill => charges_of(case, bill))
}

spec fn charges_of(case: Records, bill: Bill) -> List<Charge> {
  deductions.for_bill(case, bill).filter_map(each => charge_in(each))
}

spec fn total_for(case: Records) -> Int {
  charges_for(case).sum(charge => charge.amount.units)
    + surcharges.rows_in(case).sum(tax => surcharges.owed_for(case, tax, charges_for(case)))
}

spec fn outcomes_for(case: Records) -> [WorkOutcome] {
  case.bills.flat_map(bill => deductions.for_bill(case, bill))
    + case.move_out
      .filter(finding => not is_billed(case, finding))
      .map(finding => deductions.for_unbilled(case, finding))
}

spec fn is_accounted_for(finding: Finding, settled: Settlement) -> Bool {
  settled.charges.any(charge => charge.finding.id.key == finding.id.key)
    or settled.waivers.any(waiver => waiver.finding.id.key == finding.id.key)
    or settled.flags.any(flag => flag.finding is some(flagged) and flagged.id.key == finding.id.key)
}

spec fn is_billed(case: Records, finding: Finding) -> Bool {
  any bill in case.bills { records.is_for(bill, finding.id) }
}

fn charge_in(outcome: WorkOutcome) -> Charge? {
  claim (result is none) == (outcome is :waived(_) | :flagged(_))
  claim if result is some(charge) { outcome == :charged(charge) }

  if outcome is :charged(charge) { charge } else { none }
}

fn surcharge_in(outcome: SurchargeOutcome) -> Surcharge? {
  claim (result is none) == (outcome is :left_off | :flagged(_))
  claim if result is some(surcharge) { outcome == :charged(surcharge) }

  if outcome is :charged(surcharge) { surcharge } else { none }
}

// What a tenant would check of a deduction. It's worded apart from the rules that decide one.
spec fn is_harmless(case: Records, charge: Charge) -> Bool {
  opaque
  finding = charge.finding
  case.move_out.has(finding)
    and finding.condition is not :good | :wear | :worse
    and charge.line.invoice.key.chars.any(char => unicode.is_digit(char))
    and charge.amount <= charge.line.amount
    and (if charge.life is some(life) and life.ends <= case.tenancy.moved_out {
      charge.amount == 0
    })
    and (if charge.life is some(life) {
      was_there_before_replacement(case, finding, life.installed)
        and (life.installed <= case.tenancy.moved_in or is_confirmed_renewed(case, finding))
    })
    and every seen in case.move_in {
      if seen.item.key == finding.item.key and seen.condition is :damage {
        finding.condition is :separate and charge.life is none
      }
    }
}

// The life that the tenant pays for is that of an item which was in place before they left, and
// before any part of its replacement was billed.
spec fn was_there_before_replacement(case: Records, finding: Finding, installed: Date) -> Bool {
  installed < case.tenancy.moved_out and every bill in case.bills {
    if records.is_for(bill, finding.id) and bill.work is :replacement and bill.date is some(date) {
      installed < date or date < case.tenancy.moved_in
    }
  }
}

// Only the manager can say that an item from after move-in is the old one, and not its replacement.
spec fn is_confirmed_renewed(case: Records, finding: Finding) -> Bool {
  case.installations.any(each => each.item.key == finding.item.key and each.is_renewed)
}

// The cents of every deduction that quotes this bill's vendor, invoice number and line number.
spec fn paid_from(bill: Bill, charges: [Charge], taxes_and_fees: [Surcharge]) -> Int {
  charges.sum(charge => if quotes(charge.line, bill) { charge.amount.units } else { 0 })
    + taxes_and_fees.sum(each => if quotes(each.line, bill) { each.amount.units } else { 0 })
}

spec fn quotes(line: evidence.InvoiceLine, bill: Bill) -> Bool {
  bill.vendor?.key == line.vendor.key
    and bill.invoice?.key == line.invoice.key
    and bill.line.number() == line.number
}

spec fn is_within_share(bill: Bill, charge: Charge) -> Bool {
  evidence.is_line_of(charge.line, bill)
    and records.is_for(bill, charge.finding.id)
    and if bill.job is some(job) {
      any part in job.parts {
        part.finding.key == charge.finding.id.key
          and charge.amount.units * job.parts.sum(each => each.size)
            <= charge.line.amount.units * part.size
      }
    }
}

spec fn is_in_proportion(
  case: Records,
  tax: Bill,
  charges: [Charge],
  surcharge: Surcharge,
) -> Bool {
  (paid, billed) = (surcharges.paid_on(charges, tax), surcharges.billed_on(case.bills, tax))
  tax.work is :tax | :fee
    and evidence.is_line_of(surcharge.line, tax)
    and 0 < paid <= billed
    and surcharge.amount.units * billed <= surcharge.line.amount.units * paid
}

spec fn are_distinct(charges: [Charge]) -> Bool {
  every j in 0..charges.size {
    every i in 0..j { not look_alike(charges[i], charges[j]) }
  }
}

spec fn look_alike(a: Charge, b: Charge) -> Bool {
  a.finding.id.key == b.finding.id.key
    and (a.line.number == b.line.number or a.line.is_counted or b.line.is_counted)
    and a.line.date == b.line.date
    and a.line.amount == b.line.amount
}

// No invoice line is charged twice, however the bills are entered.
pub proof fn no_line_is_charged_twice(case: Records, i: Size, j: Size) {
  require i < j < case.bills.size
  claim every a in charges_of(case, case.bills[i]) {
    every b in charges_of(case, case.bills[j]) {
      a.line.vendor.key != b.line.vendor.key
        or a.line.invoice.key != b.line.invoice.key
        or a.line.number != b.line.number
    }
  }

  charges_match_bill(case, case.bills[i])
  charges_match_bill(case, case.bills[j])
}

// No two rows with the same item, date and amount are both charged, unless the manager numbered
// both.
pub proof fn no_item_is_charged_twice(case: Records, i: Size, j: Size, a: Finding, b: Finding) {
  require i < j < case.bills.size

  spec (first, second) = (case.bills[i], case.bills[j])

  require case.move_out.has(a), case.move_out.has(b), a.item.key == b.item.key
  require records.is_for(first, a.id), records.is_for(second, b.id)
  require (first.date, first.amount) == (second.date, second.amount)
  require first.line.is_counted() or second.line.is_counted()

  claim charges_of(case, first).size == 0 and charges_of(case, second).size == 0

  prove not evidence.is_invoiced(case, first)
  prove not evidence.is_invoiced(case, second)
}

// No row with a counted line is charged while its invoice has two dates.
pub proof fn no_line_of_two_dates_is_charged(case: Records, bill: Bill, a: Bill, b: Bill) {
  require bill.line.is_counted(), case.bills.has(a), case.bills.has(b)
  require (a.vendor?.key, a.invoice?.key) == (bill.vendor?.key, bill.invoice?.key)
  require (b.vendor?.key, b.invoice?.key) == (bill.vendor?.key, bill.invoice?.key)
  require a.date is not none, b.date is not none, a.date != b.date

  claim charges_of(case, bill).size == 0
  claim every outcome: SurchargeOutcome {
    if surcharges.is_right(case, bill, charges_for(case), outcome) { outcome is :flagged(_) }
  }
}

// No line is charged for two equal-sized shares of one item.
pub proof fn no_share_is_charged_twice(case: Records, bill: Bill, i: Size, j: Size) {
  spec outcomes = deductions.for_bill(case, bill)

  require i < j < outcomes.size

  claim if outcomes[i] is :charged(a) and outcomes[j] is :charged(b) {
    a.finding.item.key != b.finding.item.key or a.share?.size != b.share?.size
  }
}
