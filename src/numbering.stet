// Counts the lines of an invoice whose vendor didn't number them.
import ./copies
import ./records { Bill, InvoiceKey }

// Gives each row that's to be counted the lowest number that its invoice has free.
pub fn count_lines(bills: [Bill]) -> List<Bill> {
  // Only a counted row's number changes, so rows that all have their numbers stay as they are.
  claim result.size == bills.size
  claim every at, bill in bills { is_kept(bill, result[at]) }
  claim if bills.all(bill => not bill.is_counted) { identical(result[..], bills) }

  claim every at, bill in result {
    if bill.is_counted {
      is_lowest_free(bills, result[..at], bill.invoice_key(), bill.line)
    }
  }

  // Counting never gives two rows of one invoice the same number.
  claim every j in 0..result.size {
    every i in 0..j {
      if result[i].is_counted or result[j].is_counted {
        not copies.is_same_line(result[i], result[j])
      }
    }
  }

  var written = Set<(InvoiceKey?, Int)>()
  for at, bill in bills {
    invariant every key: InvoiceKey?, line: Int {
      written.has((key, line)) == is_written(bills[..at], key, line)
    }

    if not bill.is_counted { written.add((bill.invoice_key(), bill.line)) }
  }

  // No number up to an invoice's last counted one is free, so the search carries on from there.
  var last_counted = Map<InvoiceKey?, Int>(), numbered = List<Bill>()
  for at, bill in bills {
    invariant numbered.size == at
    invariant every before, row in numbered { is_kept(bills[before], row) }
    invariant every before, row in numbered {
      if row.is_counted {
        is_lowest_free(bills, numbered[..before], row.invoice_key(), row.line)
          and row.line <= (last_counted.get(row.invoice_key()) else 0)
      }
    }

    invariant every key, last in last_counted {
      last >= 1 and every lower in 1..=last { is_taken(bills, numbered, key, lower) }
    }

    var line = bill.line
    if bill.is_counted {
      key = bill.invoice_key()
      line = (last_counted.get(key) else 0) + 1
      while written.has((key, line)) {
        invariant line > (last_counted.get(key) else 0)
        invariant every lower in 1..line { is_taken(bills, numbered, key, lower) }

        line += 1
      }

      last_counted[key] = line
    }

    numbered.push(Bill { ..bill, line })
  }

  numbered
}

spec fn is_kept(before: Bill, after: Bill) -> Bool {
  identical(after, if before.is_counted { Bill { ..before, line: after.line } } else { before })
}

spec fn is_written(bills: [Bill], key: InvoiceKey?, line: Int) -> Bool {
  bills.any(row => not row.is_counted and row.invoice_key() == key and row.line == line)
}

// `earlier` is the rows before the one that's being counted, with their numbers.
spec fn is_taken(bills: [Bill], earlier: [Bill], key: InvoiceKey?, line: Int) -> Bool {
  is_written(bills, key, line)
    or earlier.any(row => row.is_counted and row.invoice_key() == key and row.line == line)
}

spec fn is_lowest_free(bills: [Bill], earlier: [Bill], key: InvoiceKey?, line: Int) -> Bool {
  line >= 1
    and not is_taken(bills, earlier, key, line)
    and every lower in 1..line { is_taken(bills, earlier, key, lower) }
}
