// Decides what becomes of one invoice line and its shares, or of a finding that has no line.
import ./ages
import ./copies
import ./evidence { Gap, InvoiceLine }
import ./jobs { Share }
import ./liability { Excuse }
import ./life { Life }
import ./money { Amount }
import ./records { Bill, Finding, Records }

// `share` is none unless the line cites a job, and `life` is none for a repair.
pub data Charge {
  finding: Finding,
  line: InvoiceLine,
  description: Text,
  share: Share?,
  life: Life?,
  amount: Amount,
}

pub data Waiver { finding: Finding, bill: Bill?, share: Share? = none, excuse: Excuse }
pub data Flag { finding: Finding?, bill: Bill?, share: Share? = none, gap: Gap }

pub type WorkOutcome = charged(Charge) | waived(Waiver) | flagged(Flag)

// What the inspections make of a line or a share. One that's liable still needs its evidence.
type Ruling = decided(WorkOutcome) | liable(Finding, Share?)

// A line that cites a job has an outcome for each of its shares, and other work has one. A tax or a
// fee has none here, since it depends on all of these.
pub fn for_bill(case: Records, bill: Bill) -> List<WorkOutcome> {
  claim is_right_for_bill(case, bill, result)

  if bill.work.is_surcharge { return [] }
  rulings = shares_of(bill).map(share => by_inspections(case, bill, share))

  // Checking a line reads every other row, so it's done once, and only if a share needs it.
  if rulings.all(ruling => ruling is :decided(_)) { return decide(rulings, (_, _) => never) }
  line = evidence.line_for(case, bill) catch gap {
    return decide(rulings, (finding, share) => :flagged(Flag { finding, bill, share, gap }))
  }

  decide(rulings, (finding, share) => {
    charge = price(case, finding, bill, share, line) catch gap {
      return :flagged(Flag { finding, bill, share, gap })
    }

    :charged(charge)
  })
}

// A line that isn't split has the one share `none`, which stands for all of it.
fn shares_of(bill: Bill) -> List<Share?> {
  job = bill.job else return [none]
  job.shares().map(share => some(share))
}

fn by_inspections(case: Records, bill: Bill, share: Share?) -> Ruling {
  finding = evidence.finding_for(case, bill, share)
    else return :decided(:flagged(Flag { finding: none, bill, share, gap: :no_finding }))

  match liability.judge(case.move_in, finding, bill.work) {
    :excused(excuse) => :decided(:waived(Waiver { finding, bill, share, excuse }))
    :unclear(doubt) => :decided(:flagged(Flag { finding, bill, share, gap: :inspections(doubt) }))
    :liable => :liable(finding, share)
  }
}

fn decide(rulings: [Ruling], if_liable: fn(Finding, Share?) -> WorkOutcome) -> List<WorkOutcome> {
  rulings.map(ruling => match ruling {
    :decided(outcome) => outcome
    :liable(finding, share) => if_liable(finding, share)
  })
}

fn price(case: Records, finding: Finding, bill: Bill, share: Share?, line: InvoiceLine) -> Charge {
  if copies.has_equal_share(case, finding, bill, share) { fail Gap.equal_share }

  cost = jobs.cost_of(share, line.amount)
  charge = Charge { finding, line, description: bill.description, share, life: none, amount: cost }

  match bill.work {
    :repair => charge
    :replacement => {
      old_life = ages.life_for(case, finding)
      Charge { ..charge, life: old_life, amount: old_life.share_of(cost) }
    }
    :tax | :fee => never
  }
}

pub fn for_unbilled(case: Records, finding: Finding) -> WorkOutcome {
  claim is_right_for_unbilled(case, finding, result)

  match liability.judge(case.move_in, finding, none) {
    :excused(excuse) => :waived(Waiver { finding, bill: none, excuse })
    :unclear(doubt) => :flagged(Flag { finding, bill: none, gap: :inspections(doubt) })
    :liable => :flagged(Flag { finding, bill: none, gap: :not_billed })
  }
}

pub spec fn is_right_for_bill(case: Records, bill: Bill, outcomes: [WorkOutcome]) -> Bool {
  if bill.work.is_surcharge { return outcomes.size == 0 }

  job = bill.job
    else return outcomes.size == 1 and is_right_for_share(case, bill, none, outcomes[0])
  outcomes.size == job.parts.size and every at, outcome in outcomes {
    share_in(outcome) is some(share)
      and jobs.is_share_for(share, job, job.parts[at])
      and is_right_for_share(case, bill, share, outcome)
  }
}

pub spec fn share_in(outcome: WorkOutcome) -> Share? {
  match outcome {
    :charged(charge) => charge.share
    :waived(waiver) => waiver.share
    :flagged(flag) => flag.share
  }
}

// A bill, or a share of one, is charged exactly when it mends new damage and has its evidence. One
// that may be for new damage, or is for no finding at all, is never dropped without a flag.
pub spec fn is_right_for_share(
  case: Records,
  bill: Bill,
  share: Share?,
  outcome: WorkOutcome,
) -> Bool {
  opaque
  finding = evidence.cited_finding(case, bill, share)
    else return outcome is :flagged(flag)
      and flag.finding is none
      and flag.bill == bill
      and flag.share == share
      and flag.gap is :no_finding

  if not liability.may_be_new_damage(case.move_in, finding, bill.work) {
    outcome is :waived(waiver)
      and waiver.finding == finding
      and waiver.bill == bill
      and waiver.share == share
      and liability.is_true_excuse(case.move_in, finding, bill.work, waiver.excuse)
  } else if liability.mends_new_damage(case.move_in, finding, bill.work)
      and has_evidence(case, finding, bill, share) {
    outcome is :charged(charge)
      and charge.finding == finding
      and charge.description == bill.description
      and charge.share == share
      and is_priced_right(case, bill, charge)
  } else {
    outcome is :flagged(flag)
      and flag.bill == bill
      and flag.share == share
      and flag.finding == finding
      and is_true_gap(case, finding, bill, share, flag.gap)
  }
}

// A finding with no bill is never charged. It's flagged exactly when it may be new damage.
pub spec fn is_right_for_unbilled(case: Records, finding: Finding, outcome: WorkOutcome) -> Bool {
  if liability.may_be_new_damage(case.move_in, finding, none) {
    outcome is :flagged(flag) and flag.finding == finding and flag.bill is none and match flag.gap {
      :inspections(doubt) => liability.is_true_doubt(case.move_in, finding, doubt)
      :not_billed => liability.mends_new_damage(case.move_in, finding, none)
      else => false
    }
  } else {
    outcome is :waived(waiver)
      and waiver.finding == finding
      and waiver.bill is none
      and liability.is_true_excuse(case.move_in, finding, none, waiver.excuse)
  }
}

spec fn has_evidence(case: Records, finding: Finding, bill: Bill, share: Share?) -> Bool {
  evidence.is_invoiced(case, bill)
    and not copies.is_equal_share(case, finding, bill, share)
    and (bill.work is :repair or ages.has_known_life(case, finding))
}

// Whether a bill that cites this finding really has the gap, so that the manager isn't sent to mend
// something that's already there.
spec fn is_true_gap(case: Records, finding: Finding, bill: Bill, share: Share?, gap: Gap) -> Bool {
  if gap is :inspections(doubt) { return liability.is_true_doubt(case.move_in, finding, doubt) }
  if gap is :equal_share { return copies.is_equal_share(case, finding, bill, share) }

  evidence.is_invoice_gap(case, bill, gap)
    or (bill.work is :replacement and ages.is_life_gap(case, finding, gap))
}

spec fn is_priced_right(case: Records, bill: Bill, charge: Charge) -> Bool {
  cost = jobs.cost_of(charge.share, charge.line.amount)
  evidence.is_line_of(charge.line, bill) and match bill.work {
    :repair => charge.life is none and charge.amount == cost
    :replacement => charge.life is some(old_life)
      and ages.is_recorded_life(case, charge.finding.item, old_life)
      and life.is_share(charge.amount, cost, old_life)
    :tax | :fee => false
  }
}
