
FOR THE MANAGER: 2 items are left out of the statement and its total.

!  Kitchen blinds, finding F7; replacement for $95.00 (invoices.csv:7)
   The replaced item's age is unknown. Give its date in installed.csv.

!  Bathroom mirror, finding F6
   There's no invoice for it. It needs a row in invoices.csv with an invoice
   number. If one line covers both this and another finding on its item, merge
   the two findings.
