// What a replay holds before and after each month's events, in the terms of history.stet.
part of standing

spec fn Replay.is_ready_for(self, case: Case, age: Int) -> Bool {
  identical(case.start_of(age), some(@real))
    and @real.age == age
    and case.is_in_stage(@stage, age - 1)
    and keeps(@stage, age, case.found_from(age), case.followed_from(age))
    and case.is_plan(@planned)
    and case.has_insured_counts(@ledger.entries, age - 1)
    and case.has_past(@ledger.entries, age)
    and @ledger.has_forecast(@stage.followed(@real))
    and case.has_crossings(@crossings, age - 1)
}

spec fn Replay.has_played(self, case: Case, age: Int) -> Bool {
  identical(case.condition_at(age), some(@real))
    and @real.age == age
    and case.is_stage_at(@stage, age)
    and case.is_plan(@planned)
    and case.has_insured_counts(@ledger.entries, age)
    and case.has_past(@ledger.entries, age)
    and @ledger.has_forecast(@stage.followed(@real))
    and case.has_crossings(@crossings, age)
}

spec fn Case.is_in_stage(self, stage: Stage, age: Int) -> Bool {
  match stage {
    :not_started => @policy.cover is none or age < @first_age()
    :in_force(_) => @is_in_cover(age)
    :ended(_) => @is_after_cover(age)
  }
}

// Whichever of the two satellites it has is the one that's given.
spec fn keeps(stage: Stage, age: Int, found: Condition?, left: Condition?) -> Bool {
  match stage {
    :not_started => true
    :in_force(kept) => kept.age == age and identical(found, some(kept))
    :ended(kept) => kept.age == age and identical(left, some(kept))
  }
}

spec fn Case.is_stage_at(self, stage: Stage, age: Int) -> Bool {
  @is_in_stage(stage, age) and keeps(stage, age, @found_at(age), @followed_at(age))
}

spec fn Case.is_plan(self, counts: [Size]) -> Bool {
  counts.size == @plan.life_months and every age, count in counts { count == @planned_at(age) }
}

// It has the positions of the first `count` events, each under its month's age.
spec fn Case.is_schedule(self, schedule: Map<Int, List<Size>>, count: Int) -> Bool {
  0 <= count <= @events.size and every age: Int {
    positions = schedule.get(age) else []
    events = @events[..count].filter(event => @plan.age_of(event.month()) == age)
    @are_positions_of(positions, events)
  }
}

spec fn Case.are_positions_of(self, positions: [Size], events: [Event]) -> Bool {
  positions.size == events.size and every i, at in positions { @events.get(at) == events[i] }
}

proof fn a_quiet_month_changes_nothing(case: Case, stage: Stage, real: Condition, age: Int) {
  require case.has_possible_cover() and age >= 0 and case.events_in(age).is_empty()
  require identical(case.start_of(age), some(real)) and case.is_in_stage(stage, age)
  require keeps(stage, age, case.found_from(age), case.followed_from(age))
  require not case.is_in_cover(age) or age > case.first_age()
  claim identical(case.condition_at(age), some(real)) and case.is_stage_at(stage, age)
  claim every month: Size {
    case.insured_at(month, age) == case.insured_at(month, age - 1)
  }

  a_quiet_month_insures_the_same(case, age)
  if age > 0 { no_workaround_is_missed(case, age - 1) }
}

proof fn a_forecast_gives_the_service(
  case: Case,
  stage: Stage,
  real: Condition,
  ledger: Ledger,
  age: Int,
) {
  require case.has_possible_cover() and real.age == age
  require identical(case.condition_at(age), some(real)) and case.is_stage_at(stage, age)
  require case.has_insured_counts(ledger.entries, age) and case.has_past(ledger.entries, age)
  require ledger.has_forecast(stage.followed(real))
  claim case.is_service(ledger.entries, age)
  claim identical(case.followed_at(age), some(stage.followed(real)))
}

proof fn only_a_cover_in_force_changes_the_counts(case: Case, now: Int) {
  require case.has_possible_cover() and now >= 0 and case.condition_at(now) is not none
  claim if not case.is_in_cover(now) {
    every age: Size { case.insured_at(age, now) == case.insured_at(age, now - 1) }
  }

  if not case.is_in_cover(now) { a_quiet_month_insures_the_same(case, now) }
}

proof fn the_next_month_is_ready(case: Case, before: Replay, after: Replay, age: Int) {
  require case.has_possible_cover() and before.has_played(case, age)
  require after.planned == before.planned and after.crossings == before.crossings
  require after.ledger.entries == before.ledger.entries
  require identical(before.real.a_month_later(), some(after.real))
  require match (before.stage, after.stage) {
    (:not_started, :not_started) => true
    (:in_force(a), :in_force(b)) | (:ended(a), :ended(b)) => identical(a.a_month_later(), some(b))
    else => false
  }

  claim after.is_ready_for(case, age + 1)

  followed = before.stage.followed(before.real)
  prove identical(case.followed_at(age), some(followed))
  prove identical(followed.a_month_later(), some(after.stage.followed(after.real)))
  prove case.has_past(after.ledger.entries, age + 1)
}
