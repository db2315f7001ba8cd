// Decides what becomes of a tax or a fee. The tenant pays the same part of it as of its invoice's
// work.
import ./deductions { Charge, Flag }
import ./evidence { Gap, Invoice }
import ./money { Amount }
import ./records { Bill, Records, Work }

pub data Surcharge {
  kind: Work,
  invoice: Invoice,
  description: Text,
  work_billed: Amount,
  work_paid: Amount,
  // These make up `work_paid`, and count from 1 as the statement does.
  deduction_numbers: List<Int>,
  amount: Amount,
}

pub type Outcome = charged(Surcharge) | left_off | flagged(Flag)

// `row` is the line in the manager's file of the tax or fee that needed the sum.
pub data WorkTooLarge { row: Int }

// `charges` is all of the deductions for work, in the statement's order.
pub fn for_bill(case: Records, bill: Bill, charges: [Charge]) -> Outcome {
  invoice = evidence.invoice_for(case, bill) catch gap { return flag(bill, gap) }
  rows = case.bills.filter(each => is_work_on(invoice, each))
  if rows.is_empty() { return flag(bill, :no_work) }
  if rows.any(row => row.amount is none) { return flag(bill, :work_without_amount) }

  work_billed = money.total(rows.filter_map(row => row.amount))
    else fail WorkTooLarge { row: bill.row }

  var work_paid: Amount = 0, deduction_numbers = List<Int>()
  for at, charge in charges {
    if not is_charge_on(invoice, charge) { continue }
    work_paid += charge.amount
    deduction_numbers.push(at + 1)
  }

  if work_paid == 0 { return :left_off }
  :charged(Surcharge {
    kind: bill.work,
    invoice,
    description: bill.description,
    work_billed,
    work_paid,
    deduction_numbers,
    amount: invoice.amount.mul_div_decimal(work_paid, work_billed, :down) else never,
  })
}

fn flag(bill: Bill, gap: Gap) -> Outcome { :flagged(Flag { finding: none, bill, gap }) }

fn is_work_on(invoice: Invoice, bill: Bill) -> Bool {
  not bill.work.is_surcharge
    and bill.invoice is some(number)
    and number.key == invoice.number.key
    and bill.vendor is some(vendor)
    and vendor.key == invoice.vendor.key
}

fn is_charge_on(invoice: Invoice, charge: Charge) -> Bool {
  charge.invoice.number.key == invoice.number.key
    and charge.invoice.vendor.key == invoice.vendor.key
}
