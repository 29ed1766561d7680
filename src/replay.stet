// Replays a case's history a month at a time, and keeps the ledger up to date as it goes.
part of standing

// The satellite and the books in one month, which is `real.age`.
type Replay {
  // The plan's count in each month of the life.
  planned: List<Size>,
  // Events are checked against this satellite, whatever the cover.
  real: Condition,
  stage: Stage,
  ledger: Ledger,
  crossings: List<Crossing> = [],
}

// `now` is the age of the report's month.
fn Case.replay(self, now: Size) -> Replay {
  proved require @has_possible_cover()
  claim if succeeds {
    result.has_played(self, now)
      and result.ledger.insured > 0
      and result.planned[@first_age()..].sum() == @planned_from_first()
      and @satellite.spells_each_band_one_way()
      and @has_plan_within_reach()
  }

  var replay = Replay(self)
  schedule = @events_by_age()
  replay.play_month(self, schedule.get(0) else [])
  for age in 0..now {
    invariant replay.has_played(self, age)

    spec before = replay
    replay.end_month()
    proof the_next_month_is_ready(self, before, replay, age)
    replay.play_month(self, schedule.get(age + 1) else [])
  }

  if replay.ledger.insured == 0 { fail Flaw.nothing_left_to_cover }
  replay
}

fn Replay.new(case: Case) -> Replay {
  proved require case.has_possible_cover()
  claim if succeeds {
    result.is_ready_for(case, 0)
      and case.satellite.spells_each_band_one_way()
      and case.has_plan_within_reach()
  }

  real = Condition(case.satellite)
  planned = case.plan.monthly_counts(real)
  var ledger = Ledger(opening_counts(case.policy.cover, planned))
  ledger.record_forecast(real)
  Replay { planned, real, stage: :not_started, ledger }
}

// All that happens in one month. `positions` are those of its events in the case's list.
fn Replay.play_month(edit self, case: Case, positions: [Size]) {
  spec age = old @real.age

  proved require case.has_possible_cover() and @is_ready_for(case, age)
  proved require case.are_positions_of(positions, case.events_in(age))
  claim if succeeds { @has_played(case, age) }

  is_cover_starting = @stage.start_month(case.policy.cover, case.plan, @real)
  prove keeps(@stage, age, case.found_from(age), case.followed_from(age))

  // In a quiet month the forecast comes true, so the ledger stands.
  if is_cover_starting or not positions.is_empty() {
    case.apply_events(edit @real, positions)
    @stage.take_workarounds(@real)
    @stage.revise_counts(edit @ledger, @planned)
    @ledger.record_forecast(@stage.followed(@real))
    proof only_a_cover_in_force_changes_the_counts(case, age)
  } else {
    proof a_quiet_month_changes_nothing(case, @stage, @real, age)
  }

  proof a_forecast_gives_the_service(case, @stage, @real, @ledger, age)
  case.note_crossing(edit @crossings, @ledger, @real.age)
}

fn Replay.end_month(edit self) {
  @real.end_month()
  @stage.end_month()
}

fn Case.apply_events(self, edit condition: Condition, positions: [Size]) {
  spec events = @events_in(old condition.age)

  proved require @are_positions_of(positions, events)
  claim if succeeds {
    condition.age == old condition.age
      and identical(after_events(old condition, events), some(condition))
  }

  for done, at in positions {
    invariant identical(after_events(old condition, events[..done]), some(condition))

    prove events[done] == @events[at]
    condition.apply(@events[at]) catch refusal { fail Flaw.refused_event(at + 1, refusal) }
  }
}

fn Case.note_crossing(self, edit crossings: List<Crossing>, ledger: Ledger, age: Size) {
  proved require @first_age() >= 0
  proved require @is_service(ledger.entries, age) and @has_crossings(crossings, age - 1)
  claim @has_crossings(crossings, age)

  proof entries_add_up(self, ledger.entries, age)

  // What's insured never falls, so the verdict has been within the deductible all along.
  if ledger.insured == 0 {
    proof no_verdict_comes_before_anything_is_insured(self, ledger.entries, age)
    return
  }

  verdict = @policy.verdict(ledger.loss())
  if verdict != (crossings.last()?.verdict else :within_deductible) {
    month = @plan.month_at(age)
    crossings.push(Crossing { month, verdict, loss_percent: ledger.loss().percent() })
  }
}

// The positions of each month's events, in the order that they're listed.
fn Case.events_by_age(self) -> Map<Int, List<Size>> {
  claim if succeeds { @is_schedule(result, @events.size) }

  var schedule = Map<Int, List<Size>>()
  for at, event in @events {
    invariant @is_schedule(schedule, at)

    age = @plan.first_month.months_until(event.month())
    if age < 0 { fail Flaw.refused_event(at + 1, :before_first_month) }
    schedule.get_or_insert(age, []).push(at)
  }

  schedule
}
