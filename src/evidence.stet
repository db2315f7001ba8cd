// Finds the finding and the invoice line that a deduction needs, and names each gap in evidence.
import time { Date }
import unicode
import ./jobs { Share }
import ./liability { Doubt }
import ./money { Amount }
import ./records { Bill, Finding, InvoiceKey, MoveOutCondition, Name, Records }

pub type Gap =
  | no_finding
  | inspections(Doubt)
  | not_billed
  | no_invoice_number
  | not_an_invoice_number
  | no_vendor
  | no_invoice_date
  | no_amount
  | invoiced_before_move_in
  | line_repeated
  | values_repeated
  | repeated_without_number
  | repeated_for_item
  | dates_differ
  | share_repeated
  | no_installation_date
  | installed_after_move_out
  | installed_after_invoice
  | no_lifespan(kind: Name?)
  | life_past_calendar
  | renewal_unconfirmed
  | no_work
  | work_without_amount

// A bill's evidence, with nothing missing. `invoice` is the invoice's number, and `number` is the
// line's.
pub data InvoiceLine {
  invoice: Name,
  number: Int,
  is_counted: Bool,
  vendor: Name,
  date: Date,
  amount: Amount,
}

pub fn InvoiceLine.invoice_key(self) -> InvoiceKey { InvoiceKey(@invoice, @vendor) }

// The finding that a share is for, or the one that the bill cites if it isn't split.
pub fn finding_for(case: Records, bill: Bill, share: Share? = none) -> Finding? {
  claim result == cited_finding(case, bill, share)

  id = if share is some(part) { part.finding } else { try bill.finding }
  case.move_out.first_where(finding => finding.id.key == id.key)
}

pub spec fn cited_finding(case: Records, bill: Bill, share: Share?) -> Finding? {
  case.move_out.first_where(
    finding => (share?.finding.key else bill.finding?.key) == finding.id.key
  )
}

// Whether the bill is for the finding with this id, directly or through a job.
pub fn cites(bill: Bill, id: Name) -> Bool {
  claim result == is_for(bill, id)

  if bill.job is some(job) { job.has(id) } else { bill.finding is some(own) and own.key == id.key }
}

pub spec fn is_for(bill: Bill, id: Name) -> Bool {
  job = bill.job else return bill.finding?.key == id.key
  any part in job.parts { part.finding.key == id.key }
}

pub fn line_for(case: Records, bill: Bill) -> InvoiceLine {
  claim succeeds == is_invoiced(case, bill)
  claim if succeeds { is_line_of(result, bill) }
  claim if fails Gap(gap) { is_invoice_gap(case, bill, gap) }

  invoice = bill.invoice else fail Gap.no_invoice_number
  if not has_digit(invoice) { fail Gap.not_an_invoice_number }
  vendor = bill.vendor else fail Gap.no_vendor
  date = bill.date else fail Gap.no_invoice_date
  amount = bill.amount else fail Gap.no_amount
  if date < case.tenancy.moved_in { fail Gap.invoiced_before_move_in }

  var same_lines = 0, same_values = 0
  var has_counted_copy = false, has_twin = false, has_two_dates = false
  for at, other in case.bills {
    invariant has_counted_copy == case.bills[..at].any(each => is_counted_copy(bill, each))
    invariant has_twin == case.bills[..at].any(each => is_counted_twin(bill, each))
    invariant has_two_dates == case.bills[..at].any(each => is_misdated(bill, each))

    if is_same_line(bill, other) { same_lines += 1 }
    if has_same_values(bill, other) { same_values += 1 }
    if is_counted_copy(bill, other) { has_counted_copy = true }
    if is_counted_twin(bill, other) { has_twin = true }
    if is_misdated(bill, other) { has_two_dates = true }
  }

  // Every copy is held back, since there's no telling which of them is right.
  if same_lines > 1 { fail Gap.line_repeated }
  if same_values > 1 { fail Gap.values_repeated }
  if has_counted_copy { fail Gap.repeated_without_number }
  if has_twin and has_twin_for_item(case, bill) { fail Gap.repeated_for_item }
  if has_two_dates { fail Gap.dates_differ }

  InvoiceLine { invoice, number: bill.line, is_counted: bill.is_counted, vendor, date, amount }
}

// What `invoice_for` made of a line, kept for all of its shares.
pub type InvoiceCheck = complete(InvoiceLine) | lacking(Gap)

pub fn check_invoice(case: Records, bill: Bill) -> InvoiceCheck {
  claim is_check_of(case, bill, result)

  :complete(line_for(case, bill) catch gap { return :lacking(gap) })
}

pub spec fn is_check_of(case: Records, bill: Bill, check: InvoiceCheck) -> Bool {
  match check {
    :complete(line) => is_invoiced(case, bill) and is_line_of(line, bill)
    :lacking(gap) => not is_invoiced(case, bill) and is_invoice_gap(case, bill, gap)
  }
}

// Tells an invoice number from a note such as "pending" or "N/A".
pub fn has_digit(number: Name) -> Bool { number.key.chars.any(char => unicode.is_digit(char)) }

pub fn is_same_line(a: Bill, b: Bill) -> Bool {
  // Two vendors may use the same number, and lines with no vendor or number aren't copies.
  claim result
    == (a.vendor is not none
      and a.invoice is not none
      and a.vendor?.key == b.vendor?.key
      and a.invoice?.key == b.invoice?.key
      and a.line == b.line)

  a.line == b.line and is_same_invoice(a, b)
}

// Finds a line that was retyped with another spelling of its vendor or number.
fn has_same_values(a: Bill, b: Bill) -> Bool {
  // A blank finding, date or amount matches nothing.
  claim result
    == (a.date is not none
      and a.amount is not none
      and (a.line, a.date, a.amount) == (b.line, b.date, b.amount)
      and any id: Name { is_for(a, id) and is_for(b, id) })

  a.line == b.line and have_same_date_and_amount(a, b) and have_finding_in_common(a, b)
}

// Finds a line that only its count tells from another. Counting gives a copy a number of its own,
// so only numbers that the manager wrote show that two such lines are different.
fn is_counted_copy(a: Bill, b: Bill) -> Bool {
  claim result
    == ((a.is_counted or b.is_counted)
      and a.line != b.line
      and a.date is not none
      and a.amount is not none
      and (a.date, a.amount) == (b.date, b.amount)
      and if a.work is :tax | :fee {
        a.vendor is not none
          and a.invoice is not none
          and (a.work, a.vendor?.key, a.invoice?.key) == (b.work, b.vendor?.key, b.invoice?.key)
      } else {
        any id: Name { is_for(a, id) and is_for(b, id) }
      })

  (a.is_counted or b.is_counted)
    and a.line != b.line
    and have_same_date_and_amount(a, b)
    and if a.work.is_surcharge {
      a.work == b.work and is_same_invoice(a, b)
    } else {
      have_finding_in_common(a, b)
    }
}

// Finds another line with the same date and amount, unless the manager numbered both.
fn is_counted_twin(a: Bill, b: Bill) -> Bool {
  (a.is_counted or b.is_counted) and have_same_date_and_amount(a, b) and not is_same_line(a, b)
}

// Finds a line that was entered again for another finding on one of its items.
fn has_twin_for_item(case: Records, bill: Bill) -> Bool {
  claim result == case.bills.any(other => is_item_copy(case, bill, other))

  own = case.move_out.filter(finding => cites(bill, finding.id))
  related = case.move_out.filter(finding => own.any(each => each.item.key == finding.item.key))
  case.bills.any(
    other => is_counted_twin(bill, other) and related.any(finding => cites(other, finding.id))
  )
}

spec fn is_item_copy(case: Records, a: Bill, b: Bill) -> Bool {
  opaque
  (a.is_counted or b.is_counted)
    and not is_same_line(a, b)
    and a.date is not none
    and a.amount is not none
    and (a.date, a.amount) == (b.date, b.amount)
    and any first in case.move_out {
      is_for(a, first.id) and any second in case.move_out {
        is_for(b, second.id) and first.item.key == second.item.key
      }
    }
}

// Finds a second date on a counted line's invoice, which may be a copy's that counting has hidden.
fn is_misdated(a: Bill, b: Bill) -> Bool {
  claim result
    == (a.is_counted
      and a.vendor is not none
      and a.invoice is not none
      and (a.vendor?.key, a.invoice?.key) == (b.vendor?.key, b.invoice?.key)
      and a.date is not none
      and b.date is not none
      and a.date != b.date)

  a.is_counted
    and a.date is some(first)
    and b.date is some(second)
    and first != second
    and is_same_invoice(a, b)
}

fn is_same_invoice(a: Bill, b: Bill) -> Bool {
  a.invoice_key() is some(key) and b.invoice_key() == key
}

fn have_same_date_and_amount(a: Bill, b: Bill) -> Bool {
  a.date is not none and a.date == b.date and a.amount is not none and a.amount == b.amount
}

fn have_finding_in_common(a: Bill, b: Bill) -> Bool {
  job = b.job else return b.finding is some(id) and cites(a, id)
  job.parts.any(part => cites(a, part.finding))
}

// Finds an item that's in a job at its full size for each of two findings that the tenant pays for.
pub fn has_twin_share(case: Records, finding: Finding, bill: Bill, share: Share?) -> Bool {
  claim result == is_share_repeated(case, finding, bill, share)

  (some(job), some(own)) = (bill.job, share) else return false
  conditions = case.move_out.filter_map(other => {
    is_twin = other.item.key == finding.item.key
      and other.id.key != finding.id.key
      and job.has_part(other.id, own.size)
    if is_twin { other.condition } else { none }
  })

  // Judging is slow, and findings on one item are judged alike if they have one condition.
  MoveOutCondition.all.any(
    condition => conditions.has(condition)
      and liability.judge(case.move_in, Finding { ..finding, condition }, bill.work) is :liable
  )
}

pub spec fn is_share_repeated(case: Records, finding: Finding, bill: Bill, share: Share?) -> Bool {
  bill.job is some(job) and any part in job.parts {
    part.finding.key != finding.id.key and share?.size == part.size and any other in case.move_out {
      other.id.key == part.finding.key
        and other.item.key == finding.item.key
        and liability.mends_new_damage(case.move_in, other, bill.work)
    }
  }
}

pub spec fn is_invoiced(case: Records, bill: Bill) -> Bool {
  bill.invoice is some(number)
    and has_digit(number)
    and bill.vendor is not none
    and bill.amount is not none
    and bill.date is some(date)
    and date >= case.tenancy.moved_in
    and case.bills.count(other => is_same_line(bill, other)) <= 1
    and case.bills.count(other => has_same_values(bill, other)) <= 1
    and not case.bills.any(other => is_counted_copy(bill, other))
    and not case.bills.any(other => is_item_copy(case, bill, other))
    and not case.bills.any(other => is_misdated(bill, other))
}

pub spec fn is_line_of(line: InvoiceLine, bill: Bill) -> Bool {
  bill.invoice == line.invoice
    and bill.line == line.number
    and bill.is_counted == line.is_counted
    and bill.vendor == line.vendor
    and bill.date == line.date
    and bill.amount == line.amount
}

pub spec fn is_invoice_gap(case: Records, bill: Bill, gap: Gap) -> Bool {
  match gap {
    :no_invoice_number => bill.invoice is none
    :not_an_invoice_number => bill.invoice is some(number) and not has_digit(number)
    :no_vendor => bill.vendor is none
    :no_invoice_date => bill.date is none
    :no_amount => bill.amount is none
    :invoiced_before_move_in => bill.date is some(date) and date < case.tenancy.moved_in
    :line_repeated => case.bills.count(other => is_same_line(bill, other)) > 1
    :values_repeated => case.bills.count(other => has_same_values(bill, other)) > 1
    :repeated_without_number => case.bills.any(other => is_counted_copy(bill, other))
    :repeated_for_item => case.bills.any(other => is_item_copy(case, bill, other))
    :dates_differ => case.bills.any(other => is_misdated(bill, other))
    else => false
  }
}
