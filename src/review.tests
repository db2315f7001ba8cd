import ./records { Name }
import ./samples { burned_carpet }
import ./settlement

test "a flag says which row is left out, and what it lacks" {
  var case = burned_carpet()
  case.lifespans = []
  expect text(settlement.settle(case).flags) == """
    FOR THE MANAGER: 1 item is left out of the statement and its total.

    !  Hall carpet, finding F1; replacement for $1,200.00 (invoices.csv:2)
       The table of lifespans has no row for "Carpet".

    """
}

test "a bill that cites the wrong finding is flagged, along with the finding that it missed" {
  var case = burned_carpet()
  case.bills[0].finding = Name("F11")
  case.bills[0].amount = none
  expect text(settlement.settle(case).flags) == """
    FOR THE MANAGER: 2 items are left out of the statement and its total.

    !  replacement (invoices.csv:2)
       It doesn't cite any finding that's in move-out.csv.

    !  Hall carpet, finding F1
       There's no invoice for it. It needs a row in invoices.csv with an invoice
       number.

    """
}

test "each gap has its own advice" (a: Gap, b: Gap) {
  if a is :no_lifespan(some(_)) and b is :no_lifespan(some(_)) { return }
  expect (advice(a) == advice(b)) == (a == b)
}
