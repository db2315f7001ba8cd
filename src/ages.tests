import ./records { Bill }
import ./samples { burned_carpet, date }

fn days_left(
  kind: Name?,
  installed: Date?,
  months: life.Months = 96,
  is_renewed: Bool = false,
) -> Int {
  var case = burned_carpet()
  case.installations = [
    Installation { item: Name("Hall carpet"), kind, date: installed, is_renewed },
  ]
  case.lifespans[1].months = months
  life_for(case, Finding { ..case.move_out[0], item: Name("HALL CARPET") }).days_left
}

test "a life needs an installation date before move-out, and a lifespan" {
  carpet = Name("carpet")
  expect days_left(carpet, date("2021-03-01")) == 791
  expect days_left(carpet, date("2026-12-30"), is_renewed: true) == 2921
  expect days_left(carpet, date("2026-12-31")) fails :installed_after_move_out
  expect days_left(carpet, none) fails :no_installation_date
  expect days_left(none, date("2021-03-01")) fails :no_lifespan(none)
  expect days_left(Name("rug"), date("2021-03-01")) fails :no_lifespan(some(_))
  expect days_left(carpet, date("2021-03-01"), Int.max_value()) fails :life_past_calendar

  case = burned_carpet()
  oven = Finding { ..case.move_out[0], item: Name("Oven") }
  expect life_for(case, oven) fails :no_installation_date
}

test "an item that was installed after the day of move-in has to be confirmed as renewed" {
  carpet = Name("carpet")
  expect days_left(carpet, date("2024-01-01"), is_renewed: each(false, true)) == 1827
  expect days_left(carpet, date("2024-01-02")) fails :renewal_unconfirmed
  expect days_left(carpet, date("2024-01-02"), is_renewed: true) == 1828
}

test "any other gap in a life comes first, and renewal doesn't lift it" {
  is_renewed = each(false, true)
  (carpet, during) = (Name("carpet"), date("2025-01-01"))
  expect days_left(carpet, none, 96, is_renewed) fails :no_installation_date
  expect days_left(carpet, date("2026-12-31"), 96, is_renewed) fails :installed_after_move_out
  expect days_left(none, during, 96, is_renewed) fails :no_lifespan(none)
  expect days_left(carpet, during, 96_000, is_renewed) fails :life_past_calendar
}

// The carpet was renewed on 2026-06-15 and replaced after move-out, and there's one more bill.
fn is_age_trusted(billed: Str, work: records.Work, finding: Str) -> Bool {
  var case = burned_carpet()
  case.installations[0].date = date("2026-06-15")
  case.installations[0].is_renewed = true
  case.bills.push(Bill {
    ..case.bills[0],
    line: :written(2),
    date: date(billed),
    work,
    finding: Name(finding),
  })

  _ = life_for(case, case.move_out[0]) catch :installed_after_invoice { return false }
  true
}

test is_age_trusted {
  "2026-06-16", :replacement, "F1" => true
  "2026-06-15", :replacement, "F1" => false
  "2024-01-01", :replacement, "F1" => false
  "2023-12-31", :replacement, "F1" => true
  "2026-06-15", :repair, "F1"      => true
  "2026-06-15", :replacement, "F2" => true
}
