// Decides what becomes of one invoice line, or of a finding that has none.
import ./evidence { Gap, Invoice }
import ./liability { Excuse }
import ./life { Life }
import ./money { Amount }
import ./records { Bill, Finding, Records }

// `life` is none for a repair.
pub data Charge {
  finding: Finding,
  invoice: Invoice,
  description: Text,
  life: Life?,
  amount: Amount,
}

pub data Waiver { finding: Finding, bill: Bill?, excuse: Excuse }
pub data Flag { finding: Finding?, bill: Bill?, gap: Gap }

pub type Outcome = charged(Charge) | waived(Waiver) | flagged(Flag)

pub fn for_bill(case: Records, bill: Bill) -> Outcome {
  claim is_right_for_bill(case, bill, result)
  claim if result is :charged(charge) {
    bill.finding is some(id) and id.key == charge.finding.id.key
  }

  finding = evidence.finding_for(case, bill)
    else return :flagged(Flag { finding: none, bill, gap: :no_finding })

  match liability.judge(case.move_in, finding, bill.work) {
    :excused(excuse) => :waived(Waiver { finding, bill, excuse })
    :unclear(doubt) => :flagged(Flag { finding, bill, gap: :inspections(doubt) })
    :liable => {
      charge = price(case, finding, bill) catch gap { return :flagged(Flag { finding, bill, gap }) }
      :charged(charge)
    }
  }
}

fn price(case: Records, finding: Finding, bill: Bill) -> Charge {
  invoice = evidence.invoice_for(case, bill)
  charge = Charge {
    finding,
    invoice,
    description: bill.description,
    life: none,
    amount: invoice.amount,
  }

  match bill.work {
    :repair => charge
    :replacement => {
      old_life = evidence.life_for(case, finding)
      Charge { ..charge, life: old_life, amount: old_life.share_of(invoice.amount) }
    }
  }
}

pub fn for_unbilled(case: Records, finding: Finding) -> Outcome {
  claim is_right_for_unbilled(case, finding, result)

  match liability.judge(case.move_in, finding, none) {
    :excused(excuse) => :waived(Waiver { finding, bill: none, excuse })
    :unclear(doubt) => :flagged(Flag { finding, bill: none, gap: :inspections(doubt) })
    :liable => :flagged(Flag { finding, bill: none, gap: :no_invoice })
  }
}

// A bill is charged exactly when it mends new damage and has its evidence. A bill that may be
// for new damage, or is for no finding at all, is never dropped without a flag.
pub spec fn is_right_for_bill(case: Records, bill: Bill, outcome: Outcome) -> Bool {
  finding = case.move_out.first_where(each => evidence.cites(bill, each))
    else return outcome is :flagged(Flag { finding: none, bill: some(flagged), gap: :no_finding })
      and flagged == bill

  if not liability.may_be_new_damage(case.move_in, finding, bill.work) {
    outcome is :waived(waiver)
      and waiver.finding == finding
      and waiver.bill == bill
      and liability.is_true_excuse(case.move_in, finding, bill.work, waiver.excuse)
  } else if liability.mends_new_damage(case.move_in, finding, bill.work)
      and has_evidence(case, finding, bill) {
    outcome is :charged(charge)
      and charge.finding == finding
      and charge.description == bill.description
      and is_priced_right(case, bill, charge)
  } else {
    outcome is :flagged(flag)
      and flag.bill == bill
      and flag.finding == finding
      and evidence.is_true_gap(case, finding, bill, flag.gap)
  }
}

// A finding with no bill is never charged. It's flagged exactly when it may be new damage.
pub spec fn is_right_for_unbilled(case: Records, finding: Finding, outcome: Outcome) -> Bool {
  if liability.may_be_new_damage(case.move_in, finding, none) {
    outcome is :flagged(flag) and flag.finding == finding and flag.bill is none and match flag.gap {
      :inspections(doubt) => liability.is_true_doubt(case.move_in, finding, doubt)
      :no_invoice => liability.mends_new_damage(case.move_in, finding, none)
      else => false
    }
  } else {
    outcome is :waived(waiver)
      and waiver.finding == finding
      and waiver.bill is none
      and liability.is_true_excuse(case.move_in, finding, none, waiver.excuse)
  }
}

spec fn has_evidence(case: Records, finding: Finding, bill: Bill) -> Bool {
  evidence.is_invoiced(case, bill)
    and (bill.work is :repair or evidence.has_known_life(case, finding))
}

spec fn is_priced_right(case: Records, bill: Bill, charge: Charge) -> Bool {
  evidence.is_invoice_of(charge.invoice, bill) and match bill.work {
    :repair => charge.life is none and charge.amount == charge.invoice.amount
    :replacement => charge.life is some(old_life)
      and evidence.is_recorded_life(case, charge.finding.item, old_life)
      and life.is_share(charge.amount, charge.invoice.amount, old_life)
  }
}
