// Decides, from the two inspections alone, whether the tenant is liable for a finding.
import ./records { Finding, MoveOutCondition, Observation, Work }

// Why the tenant isn't charged.
pub type Excuse = no_damage | ordinary_wear | old_damage | old_damage_worse | replaces_old_damage

// Why the inspections don't settle the matter.
pub type Doubt = not_inspected_at_move_in | no_old_damage

pub type Liability = liable | excused(Excuse) | unclear(Doubt)

// What the move-in inspection says of an item.
type History = unlisted | undamaged | damaged

pub spec fn was_inspected(move_in: [Observation], finding: Finding) -> Bool {
  move_in.any(seen => seen.item.key == finding.item.key)
}

pub spec fn was_damaged(move_in: [Observation], finding: Finding) -> Bool {
  move_in.any(seen => seen.item.key == finding.item.key and seen.condition is :damage)
}

// Whether this work mends new damage and nothing else.
pub spec fn mends_new_damage(move_in: [Observation], finding: Finding, work: Work?) -> Bool {
  if was_damaged(move_in, finding) {
    finding.condition is :separate and work != Work.replacement
  } else {
    was_inspected(move_in, finding) and finding.condition is :damage | :separate
  }
}

// The same, or the inspections leave it open.
pub spec fn may_be_new_damage(move_in: [Observation], finding: Finding, work: Work?) -> Bool {
  mends_new_damage(move_in, finding, work)
    or (not was_damaged(move_in, finding) and finding.condition is not :good | :wear)
}

// Whether the inspections bear out this reason for not charging. At most one reason fits.
pub spec fn is_true_excuse(
  move_in: [Observation],
  finding: Finding,
  work: Work?,
  excuse: Excuse,
) -> Bool {
  match excuse {
    :no_damage => finding.condition is :good
    :ordinary_wear => finding.condition is :wear
    :old_damage => was_damaged(move_in, finding) and finding.condition is :damage
    :old_damage_worse => was_damaged(move_in, finding) and finding.condition is :worse
    :replaces_old_damage =>
      was_damaged(move_in, finding) and finding.condition is :separate and work == Work.replacement
  }
}

// Whether the inspections really leave this doubt.
pub spec fn is_true_doubt(move_in: [Observation], finding: Finding, doubt: Doubt) -> Bool {
  match doubt {
    :not_inspected_at_move_in => not was_inspected(move_in, finding)
    :no_old_damage => was_inspected(move_in, finding)
      and not was_damaged(move_in, finding)
      and finding.condition is :worse
  }
}

// `work` is none if nothing has been billed for the finding.
pub fn judge(move_in: [Observation], finding: Finding, work: Work?) -> Liability {
  claim (result is :liable) == mends_new_damage(move_in, finding, work)
  claim (result is not :excused(_)) == may_be_new_damage(move_in, finding, work)
  claim if finding.condition is :wear { result is :excused(:ordinary_wear) }
  claim if result is :excused(excuse) { is_true_excuse(move_in, finding, work, excuse) }
  claim if result is :unclear(doubt) { is_true_doubt(move_in, finding, doubt) }

  liability(finding.condition, history(move_in, finding), work == Work.replacement)
}

// The damage at move-in whose item no finding names. It may be a misspelling of an item that one
// does name, whose old damage would then pass for new.
pub fn unmatched_damage(move_in: [Observation], move_out: [Finding]) -> List<Observation> {
  move_in.filter(
    seen => seen.condition is :damage
      and not move_out.any(finding => finding.item.key == seen.item.key)
  )
}

table liability(now: MoveOutCondition, before: History, is_replaced: Bool) -> Liability {
  :good                | _          | _     => :excused(:no_damage)
  :wear                | _          | _     => :excused(:ordinary_wear)
  _                    | :unlisted  | _     => :unclear(:not_inspected_at_move_in)
  :damage or :separate | :undamaged | _     => :liable
  :worse               | :undamaged | _     => :unclear(:no_old_damage)
  :damage              | :damaged   | _     => :excused(:old_damage)
  :worse               | :damaged   | _     => :excused(:old_damage_worse)
  :separate            | :damaged   | true  => :excused(:replaces_old_damage)
  :separate            | :damaged   | false => :liable
}

fn history(move_in: [Observation], finding: Finding) -> History {
  if move_in.any(seen => seen.item.key == finding.item.key and seen.condition is :damage) {
    :damaged
  } else if move_in.any(seen => seen.item.key == finding.item.key) {
    :undamaged
  } else {
    :unlisted
  }
}
