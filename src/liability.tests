import ./records { MoveInCondition, Name }

// Judges a finding on a wall, in a home whose door was damaged at move-in.
fn wall(before: [MoveInCondition], now: MoveOutCondition, work: Work?) -> Liability {
  door = Observation { row: 2, item: Name("door"), condition: :damage, notes: "" }
  walls = before.map(condition => Observation { ..door, item: Name("WALL"), condition })
  judge(
    walls + [door],
    Finding { id: Name("1"), item: Name("Wall"), condition: now, notes: "" },
    work,
  )
}

test wall {
  [:good], :damage, :repair              => :liable
  [:wear], :damage, :replacement         => :liable
  [:good], :separate, :replacement       => :liable
  [:good], :good, :repair                => :excused(:no_damage)
  [:good], :wear, :repair                => :excused(:ordinary_wear)
  [], :wear, none                        => :excused(:ordinary_wear)
  [:damage], :damage, :repair            => :excused(:old_damage)
  [:good, :damage, :wear], :damage, none => :excused(:old_damage)
  [:damage], :worse, :repair             => :excused(:old_damage_worse)
  [:damage], :separate, :repair          => :liable
  [:damage], :separate, none             => :liable
  [:damage], :separate, :replacement     => :excused(:replaces_old_damage)
  [], :damage, :repair                   => :unclear(:not_inspected_at_move_in)
  [], :separate, :repair                 => :unclear(:not_inspected_at_move_in)
  [:good], :worse, :repair               => :unclear(:no_old_damage)
}
