// Counts the lines of an invoice whose vendor didn't number them.
import ./copies
import ./evidence
import ./records { Bill, InvoiceKey }

// Gives each row that's to be counted the lowest number that its invoice has free.
pub fn count_lines(bills: [Bill]) -> List<Bill> {
  require bills.all(bill => not bill.line.is_counted())

  // Only the rows that are to be counted change, and only in their line numbers.
  claim result.size == bills.size
  claim every at, bill in bills { is_kept(bill, result[at]) }
  claim if bills.all(bill => not is_to_be_counted(bill)) { identical(result[..], bills) }

  claim every at, bill in result {
    if bill.line is :counted(line) {
      is_lowest_free(bills, result[..at], bill.invoice_key(), line)
    }
  }

  // Counting never gives two rows of one invoice the same number.
  claim every j in 0..result.size {
    every i in 0..j {
      if result[i].line.is_counted() or result[j].line.is_counted() {
        not copies.is_same_line(result[i], result[j])
      }
    }
  }

  var written = Set<(InvoiceKey?, Int)>()
  for at, bill in bills {
    invariant every key: InvoiceKey?, line: Int {
      written.has((key, line)) == is_written(bills[..at], key, line)
    }

    if bill.line is :written(line) { written.add((bill.invoice_key(), line)) }
  }

  // No number up to an invoice's last counted one is free, so the search carries on from there.
  var last_counted = Map<InvoiceKey?, Int>(), numbered = List<Bill>()
  for at, bill in bills {
    invariant numbered.size == at
    invariant every before, row in numbered { is_kept(bills[before], row) }
    invariant every before, row in numbered {
      if row.line is :counted(number) {
        is_lowest_free(bills, numbered[..before], row.invoice_key(), number)
          and number <= (last_counted.get(row.invoice_key()) else 0)
      }
    }

    invariant every key, last in last_counted {
      last >= 1 and every lower in 1..=last { is_taken(bills, numbered, key, lower) }
    }

    if not is_to_be_counted(bill) {
      numbered.push(bill)
      continue
    }

    key = bill.invoice_key()
    var line = (last_counted.get(key) else 0) + 1
    while written.has((key, line)) {
      invariant line > (last_counted.get(key) else 0)
      invariant every lower in 1..line { is_taken(bills, numbered, key, lower) }

      line += 1
    }

    last_counted[key] = line
    numbered.push(Bill { ..bill, line: :counted(line) })
  }

  numbered
}

// A row with no vendor or no invoice number has no invoice to be counted on.
fn is_to_be_counted(bill: Bill) -> Bool {
  // A number that the manager wrote is never changed.
  claim if bill.line is :written(_) { not result }

  bill.line is :blank
    and bill.vendor is not none
    and bill.invoice is some(number)
    and evidence.has_digit(number)
}

spec fn is_kept(before: Bill, after: Bill) -> Bool {
  if not is_to_be_counted(before) { return identical(after, before) }
  after.line.is_counted() and identical(after, Bill { ..before, line: after.line })
}

spec fn is_written(bills: [Bill], key: InvoiceKey?, line: Int) -> Bool {
  bills.any(row => row.line == :written(line) and row.invoice_key() == key)
}

// `earlier` is the rows before the one that's being counted, with their numbers.
spec fn is_taken(bills: [Bill], earlier: [Bill], key: InvoiceKey?, line: Int) -> Bool {
  is_written(bills, key, line)
    or earlier.any(row => row.line == :counted(line) and row.invoice_key() == key)
}

spec fn is_lowest_free(bills: [Bill], earlier: [Bill], key: InvoiceKey?, line: Int) -> Bool {
  line >= 1
    and not is_taken(bills, earlier, key, line)
    and every lower in 1..line { is_taken(bills, earlier, key, lower) }
}
