// Finds a replaced item's age and expected life in the records, or fails with the gap in them.
import time { Date }
import ./evidence { Gap }
import ./life { Life }
import ./records { Finding, Installation, Lifespan, Name, Records, cites, is_for }

// The life of the item that was replaced.
pub fn life_for(case: Records, finding: Finding) -> Life {
  claim succeeds == has_known_life(case, finding)
  claim if succeeds { is_recorded_life(case, finding.item, result) }
  claim if fails Gap(gap) { is_life_gap(case, finding, gap) }

  installation = case.installations.first_where(each => each.item.key == finding.item.key)
    else fail Gap.no_installation_date
  installed = installation.date else fail Gap.no_installation_date

  // Such a date is probably the new item's, and would charge the tenant for the whole of it.
  if installed >= case.tenancy.moved_out { fail Gap.installed_after_move_out }
  if was_replaced_by(case, finding, installed) { fail Gap.installed_after_invoice }

  kind = installation.kind else fail Gap.no_lifespan(none)
  lifespan =
    case.lifespans.first_where(each => each.kind.key == kind.key) else fail Gap.no_lifespan(kind)
  measured = life.measure(installed, lifespan.months, case.tenancy.moved_out)
    else fail Gap.life_past_calendar

  // This comes last, so that the manager isn't asked to confirm a date that's refused anyway.
  if installed > case.tenancy.moved_in and not installation.is_renewed {
    fail Gap.renewal_unconfirmed
  }

  measured
}

// Whether any part of the finding's replacement was billed between move-in and `day`, inclusive.
fn was_replaced_by(case: Records, finding: Finding, day: Date) -> Bool {
  claim result == any bill in case.bills {
    is_for(bill, finding.id)
      and bill.work is :replacement
      and bill.date is some(date)
      and case.tenancy.moved_in <= date <= day
  }

  case.bills.any(
    bill => bill.work is :replacement
      and bill.date is some(date)
      and case.tenancy.moved_in <= date <= day
      and cites(bill, finding.id)
  )
}

spec fn installation_of(case: Records, item: Name) -> Installation? {
  case.installations.first_where(each => each.item.key == item.key)
}

spec fn lifespan_of(case: Records, installation: Installation) -> Lifespan? {
  case.lifespans.first_where(each => installation.kind is some(kind) and kind.key == each.kind.key)
}

pub spec fn has_known_life(case: Records, finding: Finding) -> Bool {
  installation_of(case, finding.item) is some(installation)
    and installation.date is some(installed)
    and installed < case.tenancy.moved_out
    and not was_replaced_by(case, finding, installed)
    and lifespan_of(case, installation) is some(lifespan)
    and installed.plus_months(lifespan.months) is not none
    and (installed <= case.tenancy.moved_in or installation.is_renewed)
}

pub spec fn is_recorded_life(case: Records, item: Name, found: Life) -> Bool {
  installation_of(case, item) is some(installation)
    and installation.date is some(installed)
    and lifespan_of(case, installation) is some(lifespan)
    and life.is_life_of(found, installed, lifespan.months, case.tenancy.moved_out)
}

pub spec fn is_life_gap(case: Records, finding: Finding, gap: Gap) -> Bool {
  installation = installation_of(case, finding.item) else return gap is :no_installation_date
  installed = installation.date else return gap is :no_installation_date
  match gap {
    :installed_after_move_out => installed >= case.tenancy.moved_out
    :installed_after_invoice => was_replaced_by(case, finding, installed)
    :no_lifespan(kind) => kind == installation.kind and lifespan_of(case, installation) is none
    :life_past_calendar => lifespan_of(case, installation) is some(lifespan)
      and installed.plus_months(lifespan.months) is none
    :renewal_unconfirmed => installed > case.tenancy.moved_in and not installation.is_renewed
    else => false
  }
}
