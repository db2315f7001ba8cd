// Counts the lines of an invoice whose vendor didn't number them.
import ./records { Bill }

data InvoiceKey { vendor: Text?, number: Text? }

fn invoice_key(bill: Bill) -> InvoiceKey {
  InvoiceKey { vendor: bill.vendor?.key, number: bill.invoice?.key }
}

// Gives each row that's to be counted the lowest number that its invoice has free.
pub fn count_lines(bills: [Bill]) -> List<Bill> {
  var written = Set<(InvoiceKey, Int)>()
  for bill in bills {
    if not bill.is_counted { written.add((invoice_key(bill), bill.line)) }
  }

  // No number up to an invoice's last counted one is free, so the search carries on from there.
  var last_counted = Map<InvoiceKey, Int>(), numbered = List<Bill>()
  for bill in bills {
    var line = bill.line
    if bill.is_counted {
      key = invoice_key(bill)
      line = (last_counted.get(key) else 0) + 1
      while written.has((key, line)) { line += 1 }
      last_counted[key] = line
    }

    numbered.push(Bill { ..bill, line })
  }

  numbered
}
