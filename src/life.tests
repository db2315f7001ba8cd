import ./samples { date }

fn share(cost: Amount, installed: Str, months: Months, moved_out: Str) -> Amount? {
  (try measure(date(installed), months, date(moved_out))).share_of(cost)
}

test share {
  // 791 of 2,922 days are left, and 324.845… is rounded down.
  1200, "2021-03-01", 96, "2026-12-31"                => 324.84
  // The first day of use, the last day of life, the day it ends, and long after.
  365, "2025-01-01", 12, "2025-01-02"                 => 364
  365, "2025-01-01", 12, "2025-12-31"                 => 1
  365, "2025-01-01", 12, "2026-01-01"                 => 0
  365, "2025-01-01", 12, "9999-12-31"                 => 0
  // A life that starts on a leap day ends on February 28.
  365, "2024-02-29", 12, "2025-02-27"                 => 1
  365, "2024-02-29", 12, "2025-02-28"                 => 0
  // The product of the cost and the days doesn't have to fit in an Int.
  92233720368547758.06, "2025-04-01", 1, "2025-04-16" => 46116860184273879.03
  365, "9999-01-01", 12, "9999-06-01"                 => none
}
