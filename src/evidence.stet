// Finds the finding and the invoice line that a deduction needs, and names each gap in evidence.
import time { Date }
import unicode
import ./copies
import ./jobs { Share }
import ./liability { Doubt }
import ./money { Amount }
import ./records { Bill, Finding, InvoiceKey, Name, Records }

pub type Gap =
  | no_finding
  | inspections(Doubt)
  | not_billed
  | no_invoice_number
  | not_an_invoice_number
  | no_vendor
  | no_invoice_date
  | no_amount
  | invoiced_before_move_in
  | entered_twice(copies.Sign)
  | equal_share
  | no_installation_date
  | installed_after_move_out
  | installed_after_invoice
  | no_lifespan(kind: Name?)
  | life_past_calendar
  | renewal_unconfirmed
  | no_work
  | work_without_amount

// A bill's evidence, with nothing missing. `invoice` is the invoice's number, and `number` is the
// line's.
pub data InvoiceLine {
  invoice: Name,
  number: Int,
  is_counted: Bool,
  vendor: Name,
  date: Date,
  amount: Amount,
}

pub fn InvoiceLine.invoice_key(self) -> InvoiceKey { InvoiceKey(@invoice, @vendor) }

// The finding that a share is for, or the one that the bill cites if it isn't split.
pub fn finding_for(case: Records, bill: Bill, share: Share? = none) -> Finding? {
  claim result == cited_finding(case, bill, share)

  id = if share is some(part) { part.finding } else { try bill.finding }
  case.move_out.first_where(finding => finding.id.key == id.key)
}

pub spec fn cited_finding(case: Records, bill: Bill, share: Share?) -> Finding? {
  case.move_out.first_where(
    finding => (share?.finding.key else bill.finding?.key) == finding.id.key
  )
}

pub fn line_for(case: Records, bill: Bill) -> InvoiceLine {
  claim succeeds == is_invoiced(case, bill)
  claim if succeeds { is_line_of(result, bill) }
  claim if fails Gap(gap) { is_invoice_gap(case, bill, gap) }

  invoice = bill.invoice else fail Gap.no_invoice_number
  if not has_digit(invoice) { fail Gap.not_an_invoice_number }
  vendor = bill.vendor else fail Gap.no_vendor
  date = bill.date else fail Gap.no_invoice_date
  amount = bill.amount else fail Gap.no_amount
  if date < case.tenancy.moved_in { fail Gap.invoiced_before_move_in }
  if copies.first_sign(case, bill) is some(sign) { fail Gap.entered_twice(sign) }

  InvoiceLine {
    invoice,
    number: bill.line.number(),
    is_counted: bill.line.is_counted(),
    vendor,
    date,
    amount,
  }
}

// Tells an invoice number from a note such as "pending" or "N/A".
pub fn has_digit(number: Name) -> Bool { number.key.chars.any(char => unicode.is_digit(char)) }

pub spec fn is_invoiced(case: Records, bill: Bill) -> Bool {
  bill.invoice is some(number)
    and has_digit(number)
    and bill.vendor is not none
    and bill.amount is not none
    and bill.date is some(date)
    and date >= case.tenancy.moved_in
    and copies.is_entered_once(case, bill)
}

pub spec fn is_line_of(line: InvoiceLine, bill: Bill) -> Bool {
  bill.invoice == line.invoice
    and bill.line.number() == line.number
    and bill.line.is_counted() == line.is_counted
    and bill.vendor == line.vendor
    and bill.date == line.date
    and bill.amount == line.amount
}

pub spec fn is_invoice_gap(case: Records, bill: Bill, gap: Gap) -> Bool {
  match gap {
    :no_invoice_number => bill.invoice is none
    :not_an_invoice_number => bill.invoice is some(number) and not has_digit(number)
    :no_vendor => bill.vendor is none
    :no_invoice_date => bill.date is none
    :no_amount => bill.amount is none
    :invoiced_before_move_in => bill.date is some(date) and date < case.tenancy.moved_in
    :entered_twice(sign) => copies.has_sign(case, bill, sign)
    else => false
  }
}
