// How much of its useful life an item had left, and what that share of a replacement costs.
import time { Date }
import ./money { Amount }

pub type Months = Int where it >= 1

// An item's expected life, counted in calendar days, as it stood on the day of move-out.
pub data Life { installed: Date, months: Months, ends: Date, days: Int, days_left: Int }
  where days >= 1, 0 <= days_left <= days

// Returns none if the life would end after the year 9999.
pub fn measure(installed: Date, months: Months, moved_out: Date) -> Life? {
  require installed < moved_out
  claim (result is none) == (installed.plus_months(months) is none)
  claim if result is some(life) { is_life_of(life, installed, months, moved_out) }

  ends = try installed.plus_months(months)
  days = time.days_between(installed, ends)
  days_used = time.days_between(installed, moved_out)
  Life { installed, months, ends, days, days_left: max(days - days_used, 0) }
}

pub spec fn is_life_of(life: Life, installed: Date, months: Months, moved_out: Date) -> Bool {
  life.installed == installed
    and life.months == months
    and installed.plus_months(months) == life.ends
    and life.days == time.days_between(installed, life.ends)
    and life.days_left
      == if moved_out >= life.ends { 0 } else { time.days_between(moved_out, life.ends) }
}

// The tenant's share of a replacement. A part of a cent goes in the tenant's favor.
pub fn Life.share_of(self, cost: Amount) -> Amount {
  claim is_share(result, cost, self)
  claim result <= cost
  claim if @days_left == 0 { result == 0 }

  cost.mul_div(@days_left, @days, :down) else never
}

// The share is never above cost × days left ÷ days, and is less than a cent below it.
pub spec fn is_share(share: Amount, cost: Amount, life: Life) -> Bool {
  share.units * life.days <= cost.units * life.days_left < (share.units + 1) * life.days
}
