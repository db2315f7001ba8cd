// Decides what becomes of a tax or a fee. The tenant pays the same part of it as of its invoice's
// work.
import ./deductions { Charge, Flag }
import ./evidence { Gap, InvoiceLine }
import ./money { Amount }
import ./records { Bill, InvoiceKey, Records, Work }

pub data Surcharge {
  kind: Work,
  line: InvoiceLine,
  description: Text,
  work_billed: Amount,
  work_paid: Amount,
  // These make up `work_paid`, and count from 1 as the statement does.
  deduction_numbers: List<Int>,
  amount: Amount,
}

pub type SurchargeOutcome = charged(Surcharge) | left_off | flagged(Flag)

// `row` is the line in the manager's file of the tax or fee that needed the sum.
pub data WorkTooLarge { row: Int }

// `charges` is all of the deductions for work, in the statement's order.
pub fn for_each(case: Records, charges: [Charge]) -> List<SurchargeOutcome> {
  claim fails == any bill in rows_in(case) { is_too_large(case, bill) }
  claim if succeeds {
    result.size == rows_in(case).size
      and every at, outcome in result { is_right(case, rows_in(case)[at], charges, outcome) }
  }

  case.bills.filter(bill => bill.work.is_surcharge).map(bill => for_bill(case, bill, charges))
}

fn for_bill(case: Records, bill: Bill, charges: [Charge]) -> SurchargeOutcome {
  claim fails == is_too_large(case, bill)
  claim if succeeds { is_right(case, bill, charges, result) }

  line = evidence.line_for(case, bill) catch gap { return flag(bill, gap) }
  invoice = line.invoice_key()
  rows = case.bills.filter(each => is_work_on(invoice, each))
  if rows.is_empty() { return flag(bill, :no_work) }
  if rows.any(row => row.amount is none) { return flag(bill, :work_without_amount) }

  proof work_adds_up(case.bills, bill, line)
  work_billed = money.total(rows.filter_map(row => row.amount))
    else fail WorkTooLarge { row: bill.row }

  var work_paid: Amount = 0, deduction_numbers = List<Int>()
  for at, charge in charges {
    invariant work_paid.units == paid_on(charges[..at], bill)

    if charge.line.invoice_key() != invoice { continue }
    work_paid += charge.amount
    deduction_numbers.push(at + 1)
  }

  if work_paid == 0 { return :left_off }
  :charged(Surcharge {
    kind: bill.work,
    line,
    description: bill.description,
    work_billed,
    work_paid,
    deduction_numbers,
    amount: line.amount.mul_div_decimal(work_paid, work_billed, :down) else never,
  })
}

fn flag(bill: Bill, gap: Gap) -> SurchargeOutcome { :flagged(Flag { finding: none, bill, gap }) }

fn is_work_on(invoice: InvoiceKey, bill: Bill) -> Bool {
  not bill.work.is_surcharge and bill.invoice_key() == invoice
}

pub spec fn rows_in(case: Records) -> [Bill] { case.bills.filter(bill => bill.work is :tax | :fee) }

// Whether `row` is a repair or a replacement with the vendor and number of `tax`.
pub spec fn is_work_for(tax: Bill, row: Bill) -> Bool {
  row.work is :repair | :replacement
    and row.vendor?.key == tax.vendor?.key
    and row.invoice?.key == tax.invoice?.key
}

// The cents that were billed for the work on this tax's invoice, whatever became of them.
pub spec fn billed_on(bills: [Bill], tax: Bill) -> Int {
  bills.sum(row => if is_work_for(tax, row) and row.amount is some(amount) {
    amount.units
  } else {
    0
  })
}

// The cents that the tenant pays for that work.
pub spec fn paid_on(charges: [Charge], tax: Bill) -> Int {
  charges.sum(
    charge => if tax.vendor?.key == charge.line.vendor.key
        and tax.invoice?.key == charge.line.invoice.key {
      charge.amount.units
    } else {
      0
    }
  )
}

pub spec fn has_evidence(case: Records, tax: Bill) -> Bool {
  evidence.is_invoiced(case, tax)
    and case.bills.any(row => is_work_for(tax, row))
    and not case.bills.any(row => is_work_for(tax, row) and row.amount is none)
}

pub spec fn is_too_large(case: Records, tax: Bill) -> Bool {
  has_evidence(case, tax) and billed_on(case.bills, tax) > Int.max_value()
}

// A tax or fee is flagged exactly when it lacks evidence, and what the flag finds wrong really is.
// Any other is charged if some of its work is.
pub spec fn is_right(
  case: Records,
  tax: Bill,
  charges: [Charge],
  outcome: SurchargeOutcome,
) -> Bool {
  opaque
  if not has_evidence(case, tax) {
    return outcome is :flagged(flagged) and flagged.bill == tax and match flagged.gap {
      :no_work => not case.bills.any(row => is_work_for(tax, row))
      :work_without_amount => case.bills.any(row => is_work_for(tax, row) and row.amount is none)
      else => evidence.is_invoice_gap(case, tax, flagged.gap)
    }
  }

  (paid, billed) = (paid_on(charges, tax), billed_on(case.bills, tax))
  if paid == 0 { return outcome is :left_off }

  outcome is :charged(surcharge)
    and surcharge.kind == tax.work
    and evidence.is_line_of(surcharge.line, tax)
    and surcharge.description == tax.description
    and surcharge.work_paid.units == paid
    and surcharge.work_billed.units == billed
    and surcharge.amount.units * billed
      <= surcharge.line.amount.units * paid
      < (surcharge.amount.units + 1) * billed
}

// The cents that the tenant owes for this tax or fee.
pub spec fn owed_for(case: Records, tax: Bill, charges: [Charge]) -> Int {
  billed = billed_on(case.bills, tax)
  if has_evidence(case, tax) and billed > 0 and tax.amount is some(amount) {
    amount.units * paid_on(charges, tax) / billed
  } else {
    0
  }
}

proof fn work_adds_up(bills: [Bill], tax: Bill, line: InvoiceLine) {
  require evidence.is_line_of(line, tax)
  claim bills
      .filter(each => is_work_on(line.invoice_key(), each))
      .filter_map(row => row.amount)
      .sum(amount => amount.units)
    == billed_on(bills, tax)

  if bills.size > 0 { work_adds_up(bills[..bills.size - 1], tax, line) }
}

// A tax or fee that's entered twice is flagged, unless the manager gave each its own line number.
pub proof fn no_copy_is_charged(case: Records, charges: [Charge], i: Size, j: Size) {
  require i != j, i < case.bills.size, j < case.bills.size

  spec (tax, other) = (case.bills[i], case.bills[j])

  require tax.work is :tax | :fee and tax.work == other.work
  require (tax.vendor?.key, tax.invoice?.key) == (other.vendor?.key, other.invoice?.key)
  require (tax.date, tax.amount) == (other.date, other.amount)
  require tax.line.number() == other.line.number()
    or tax.line.is_counted()
    or other.line.is_counted()

  claim every outcome: SurchargeOutcome {
    if is_right(case, tax, charges, outcome) { outcome is :flagged(_) }
  }
}
