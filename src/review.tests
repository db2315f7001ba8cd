import ./records { Name, Records }
import ./samples { burned_carpet, date }
import ./settlement

test "a flag says which row is left out, and what it lacks" {
  var case = burned_carpet()
  case.lifespans = []
  expect text(settlement.settle(case).flags) == """
    FOR THE MANAGER: 1 item is left out of the statement and its total.

    !  Hall carpet, finding F1; replacement for $1,200.00 (invoices.csv:2)
       The table of lifespans has no row for "Carpet".

    """
}

test "a bill that cites the wrong finding is flagged, along with the finding that it missed" {
  var case = burned_carpet()
  case.bills[0].finding = Name("F11")
  case.bills[0].amount = none
  expect text(settlement.settle(case).flags) == """
    FOR THE MANAGER: 2 items are left out of the statement and its total.

    !  replacement (invoices.csv:2)
       It doesn't cite any finding that's in move-out.csv.

    !  Hall carpet, finding F1
       There's no invoice for it. It needs a row in invoices.csv with an invoice
       number. If one line covers both this and another finding on its item, merge
       the two findings.

    """
}

// What the manager is told when `spoil` takes some evidence from a tenancy that had it all.
fn advice_after(spoil: fn(edit Records)) -> Text {
  var case = burned_carpet()
  spoil(edit case)
  flags = settlement.settle(case).flags
  advice(flags[0].gap)
}

test "the advice names what's wrong with the invoice" {
  expect advice_after((edit case) => case.bills[0].invoice = none)
    == "There's no invoice for it. It needs a row in invoices.csv with an invoice number."
  expect advice_after((edit case) => case.bills[0].vendor = none) == "The invoice has no vendor."
  expect advice_after((edit case) => case.bills[0].date = none) == "The invoice has no date."
  expect advice_after((edit case) => case.bills[0].amount = none) == "The invoice has no amount."
  expect advice_after((edit case) => case.bills[0].date = date("2023-12-31"))
    == "The invoice is dated before the tenant moved in."
  expect advice_after((edit case) => case.bills.push(case.bills[0]))
    .starts_with("This invoice line is entered more than once.")
}

test "the advice names what's wrong with the inspections" {
  expect advice_after((edit case) => case.move_in = [])
    .starts_with("The item isn't in move-in.csv,")
  expect advice_after((edit case) => case.move_out[0].condition = :worse)
    .starts_with("It's marked as worse, but move-in.csv has no damage for the item.")
}

test "the advice names what's wrong with the item's life" {
  expect advice_after((edit case) => case.installations = [])
    .starts_with("The replaced item's age is unknown.")
  expect advice_after((edit case) => case.installations[0].date = date("2026-12-31"))
    .starts_with("The date in installed.csv isn't before move-out.")
  expect advice_after((edit case) => case.installations[0].kind = none)
    .starts_with("The item has no kind in installed.csv,")
  expect advice_after((edit case) => case.lifespans[1].months = 96_000)
    .starts_with("The item's expected life would end after the year 9999.")
}

test "each gap has its own advice" (a: Gap, b: Gap) {
  if a is :no_lifespan(some(_)) and b is :no_lifespan(some(_)) { return }
  expect (advice(a) == advice(b)) == (a == b)
}
