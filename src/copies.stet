// Finds what may have been entered twice: a row of invoices.csv, or a share of a job.
import ./jobs { Share }
import ./liability
import ./records { Bill, Finding, MoveOutCondition, Name, Records, cites, is_for }

// What another row can show to suggest that this one is a copy. The first that fits is reported.
pub type Sign =
  | same_line     // the same invoice and line number
  | retyped_line  // the same finding, date, amount and line number, on any invoice
  | counted_copy  // the same finding (or tax or fee), date and amount, and a counted line
  | item_copy     // the same item, date and amount, and a counted line
  | second_date   // another date on a counted line's invoice

// Every copy gets a sign, and not just the later ones, since there's no telling which is right.
pub fn first_sign(case: Records, bill: Bill) -> Sign? {
  claim (result is none) == is_entered_once(case, bill)
  claim if result is some(sign) { has_sign(case, bill, sign) }

  matches = count_matches(case.bills, bill)
  if matches.same_lines > 1 { return :same_line }
  if matches.retyped_lines > 1 { return :retyped_line }
  if matches.counted_copies > 0 { return :counted_copy }

  // Lookalikes are counted only to save time. Every item copy is one, and finding items is slow.
  if matches.lookalikes > 0 and has_item_copy(case, bill) { return :item_copy }
  if case.bills.any(other => is_second_date(bill, other)) { return :second_date }
  none
}

pub spec fn has_sign(case: Records, bill: Bill, sign: Sign) -> Bool {
  match sign {
    :same_line => case.bills.count(other => is_same_line(bill, other)) > 1
    :retyped_line => case.bills.count(other => is_retyped_line(bill, other)) > 1
    :counted_copy => case.bills.any(other => is_counted_copy(bill, other))
    :item_copy => case.bills.any(other => is_item_copy(case, bill, other))
    :second_date => case.bills.any(other => is_second_date(bill, other))
  }
}

pub spec fn is_entered_once(case: Records, bill: Bill) -> Bool {
  every sign: Sign { not has_sign(case, bill, sign) }
}

// A row is among its own same lines and retyped lines, but isn't its own lookalike.
data Matches { same_lines: Int, retyped_lines: Int, counted_copies: Int, lookalikes: Int }

// Every row needs these counts, and a pass for each would slow a large folder by a fifth.
fn count_matches(bills: [Bill], bill: Bill) -> Matches {
  claim result.same_lines == bills.count(other => is_same_line(bill, other))
  claim result.retyped_lines == bills.count(other => is_retyped_line(bill, other))
  claim result.counted_copies == bills.count(other => is_counted_copy(bill, other))
  claim result.lookalikes == bills.count(other => is_lookalike(bill, other))

  var same_lines = 0, retyped_lines = 0, counted_copies = 0, lookalikes = 0
  for other in bills {
    if is_same_line(bill, other) { same_lines += 1 }
    if is_retyped_line(bill, other) { retyped_lines += 1 }
    if is_lookalike(bill, other) {
      lookalikes += 1
      if is_counted_copy(bill, other) { counted_copies += 1 }
    }
  }

  Matches { same_lines, retyped_lines, counted_copies, lookalikes }
}

pub fn is_same_line(a: Bill, b: Bill) -> Bool {
  // Two vendors may use the same number, and lines with no vendor or number aren't copies.
  claim result
    == (a.vendor is not none
      and a.invoice is not none
      and a.vendor?.key == b.vendor?.key
      and a.invoice?.key == b.invoice?.key
      and a.line.number() == b.line.number())

  a.line.number() == b.line.number() and is_same_invoice(a, b)
}

// Finds a line that was retyped with another spelling of its vendor or number.
fn is_retyped_line(a: Bill, b: Bill) -> Bool {
  // A blank finding, date or amount matches nothing.
  claim result
    == (a.date is not none
      and a.amount is not none
      and (a.line.number(), a.date, a.amount) == (b.line.number(), b.date, b.amount)
      and any id: Name { is_for(a, id) and is_for(b, id) })

  a.line.number() == b.line.number()
    and have_same_date_and_amount(a, b)
    and have_finding_in_common(a, b)
}

// Finds a line that only its count tells from another. Counting gives a copy a number of its own,
// so only numbers that the manager wrote show that two such lines are different.
fn is_counted_copy(a: Bill, b: Bill) -> Bool {
  claim result
    == ((a.line.is_counted() or b.line.is_counted())
      and a.line.number() != b.line.number()
      and a.date is not none
      and a.amount is not none
      and (a.date, a.amount) == (b.date, b.amount)
      and if a.work is :tax | :fee {
        a.vendor is not none
          and a.invoice is not none
          and (a.work, a.vendor?.key, a.invoice?.key) == (b.work, b.vendor?.key, b.invoice?.key)
      } else {
        any id: Name { is_for(a, id) and is_for(b, id) }
      })

  (a.line.is_counted() or b.line.is_counted())
    and a.line.number() != b.line.number()
    and have_same_date_and_amount(a, b)
    and if a.work.is_surcharge {
      a.work == b.work and is_same_invoice(a, b)
    } else {
      have_finding_in_common(a, b)
    }
}

// Finds a line that was entered again for another finding on one of its items.
fn has_item_copy(case: Records, bill: Bill) -> Bool {
  claim result == case.bills.any(other => is_item_copy(case, bill, other))

  own = case.move_out.filter(finding => cites(bill, finding.id))
  related = case.move_out.filter(finding => own.any(each => each.item.key == finding.item.key))
  case.bills.any(
    other => is_lookalike(bill, other) and related.any(finding => cites(other, finding.id))
  )
}

// Finds another line with the same date and amount, unless the manager numbered both.
fn is_lookalike(a: Bill, b: Bill) -> Bool {
  (a.line.is_counted() or b.line.is_counted())
    and have_same_date_and_amount(a, b)
    and not is_same_line(a, b)
}

spec fn is_item_copy(case: Records, a: Bill, b: Bill) -> Bool {
  opaque
  (a.line.is_counted() or b.line.is_counted())
    and not is_same_line(a, b)
    and a.date is not none
    and a.amount is not none
    and (a.date, a.amount) == (b.date, b.amount)
    and any first in case.move_out {
      is_for(a, first.id) and any second in case.move_out {
        is_for(b, second.id) and first.item.key == second.item.key
      }
    }
}

// Finds a second date on a counted line's invoice, which may be a copy's that counting has hidden.
fn is_second_date(a: Bill, b: Bill) -> Bool {
  claim result
    == (a.line.is_counted()
      and a.vendor is not none
      and a.invoice is not none
      and (a.vendor?.key, a.invoice?.key) == (b.vendor?.key, b.invoice?.key)
      and a.date is not none
      and b.date is not none
      and a.date != b.date)

  a.line.is_counted()
    and a.date is some(first)
    and b.date is some(second)
    and first != second
    and is_same_invoice(a, b)
}

fn is_same_invoice(a: Bill, b: Bill) -> Bool {
  a.invoice_key() is some(first) and b.invoice_key() is some(second) and first == second
}

fn have_same_date_and_amount(a: Bill, b: Bill) -> Bool {
  a.amount is some(amount) and b.amount == amount and a.date is some(date) and b.date == date
}

fn have_finding_in_common(a: Bill, b: Bill) -> Bool {
  job = b.job else return b.finding is some(id) and cites(a, id)
  job.parts.any(part => cites(a, part.finding))
}

// Finds an item that's in a job at its full size for each of two findings that the tenant pays for.
pub fn has_equal_share(case: Records, finding: Finding, bill: Bill, share: Share?) -> Bool {
  claim result == is_equal_share(case, finding, bill, share)

  (some(job), some(own)) = (bill.job, share) else return false
  conditions = case.move_out.filter_map(other => {
    is_equal = other.item.key == finding.item.key
      and other.id.key != finding.id.key
      and job.has_part(other.id, own.size)
    if is_equal { other.condition } else { none }
  })

  // Judging is slow, and findings on one item are judged alike if they have one condition.
  MoveOutCondition.all.any(
    condition => conditions.has(condition)
      and liability.judge(case.move_in, Finding { ..finding, condition }, bill.work) is :liable
  )
}

pub spec fn is_equal_share(case: Records, finding: Finding, bill: Bill, share: Share?) -> Bool {
  bill.job is some(job) and any part in job.parts {
    part.finding.key != finding.id.key and share?.size == part.size and any other in case.move_out {
      other.id.key == part.finding.key
        and other.item.key == finding.item.key
        and liability.mends_new_damage(case.move_in, other, bill.work)
    }
  }
}
