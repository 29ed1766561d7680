// What a case's history means, for the claims on `assess`. Months are given by age, and `now` is
// the age of the report's month. Each month is worked out afresh, with no ledger.
part of standing

spec fn Case.events_in(self, age: Int) -> [Event] {
  @events.filter(event => @plan.age_of(event.month()) == age)
}

// This and the next two are none if the satellite or an event is refused.
spec fn after_events(start: Condition?, events: [Event]) -> Condition? {
  last = events.last() else return start
  before = after_events(start, events[..events.size - 1]) else return none
  before.after(last)
}

spec fn Case.start_of(self, age: Int) -> Condition? {
  if age <= 0 { return intact(@satellite) }
  before = after_events(@start_of(age - 1), @events_in(age - 1)) else return none
  before.a_month_later()
}

spec fn Case.condition_at(self, age: Int) -> Condition? {
  after_events(@start_of(age), @events_in(age))
}

// The age of the first month that the policy is charged for.
spec fn Case.first_age(self) -> Int {
  period = @policy.cover else return 0
  @plan.age_of(period.from)
}

// It starts within the life, and no later than it ends. That's true too if none is given.
spec fn Case.has_possible_cover(self) -> Bool {
  0 <= @first_age() < @plan.life_months and not @is_after_cover(@first_age())
}

spec fn Case.is_after_cover(self, age: Int) -> Bool {
  @policy.cover is some(period) and age > @plan.age_of(period.to)
}

spec fn Case.is_in_cover(self, age: Int) -> Bool {
  @policy.cover is not none and age >= @first_age() and not @is_after_cover(age)
}

// The satellite that the report follows. It's the real one until the cover ends, and then it only
// ages and takes the real one's workarounds.
spec fn Case.followed_at(self, age: Int) -> Condition? {
  real = @condition_at(age) else return none
  if not @is_after_cover(age) { return real }
  start = @followed_from(age) else return none
  start.with_workarounds(real)
}

// The same, before the month's events.
spec fn Case.followed_from(self, age: Int) -> Condition? {
  if age <= 0 { return intact(@satellite) }
  before = @followed_at(age - 1) else return none
  before.a_month_later()
}

// The satellite that a cover insures. It's the real one as the cover begins, and then it only ages
// and takes the real one's workarounds, until the cover ends.
spec fn Case.found_at(self, age: Int) -> Condition? {
  real = @condition_at(age) else return none
  start = @found_from(age) else return none
  if @is_in_cover(age) { start.with_workarounds(real) } else { start }
}

// The same, before the month's events.
spec fn Case.found_from(self, age: Int) -> Condition? {
  if age <= max(@first_age(), 0) { return @start_of(age) }
  before = @found_at(age - 1) else return none
  before.a_month_later()
}

spec fn Case.planned_at(self, age: Int) -> Int {
  @plan.planned_at(age, @satellite.transponders.size)
}

spec fn Case.has_plan_within_reach(self) -> Bool {
  new = @start_of(0) else return false
  every age in 0..@plan.life_months { @planned_at(age) <= new.running_in(age) }
}

spec fn Case.planned_from_first(self) -> Int {
  range_list(@first_age(), @plan.life_months).sum(age => @planned_at(age))
}

// The count that's insured in the month `age`, as of the month `now`. A workaround changes no month
// before its own.
spec fn Case.insured_at(self, age: Int, now: Int) -> Int {
  if @policy.cover is none { return @planned_at(age) }
  if min(age, now) < @first_age() { return 0 }
  found = @found_at(min(age, now)) else return 0
  min(@planned_at(age), found.running_in(max(age - now, 0)))
}

// A past month follows from the events up to it. The rest are forecast from the report's month.
spec fn Case.capacity_of(self, age: Int, now: Int) -> Capacity? {
  condition = @followed_at(min(age, now)) else return none
  condition.capacity_in(max(age - now, 0))
}

spec fn Case.has_insured_counts(self, entries: [Entry], now: Int) -> Bool {
  entries.size == @plan.life_months
    and every age, entry in entries { entry.insured == @insured_at(age, now) }
}

spec fn Case.has_past(self, entries: [Entry], now: Int) -> Bool {
  every age, entry in entries {
    age >= now or (@followed_at(age) is some(then) and entry.records(then.capacity_in(0)))
  }
}

spec fn Case.is_service(self, entries: [Entry], now: Int) -> Bool {
  @has_insured_counts(entries, now) and every age, entry in entries {
    @capacity_of(age, now) is some(capacity) and entry.records(capacity)
  }
}

spec fn Case.has_right_warning(self, standing: Standing) -> Bool {
  warning = standing.tipping
  if standing.verdict == :total or @is_after_cover(@plan.age_of(standing.as_of)) {
    return warning.units.is_empty() and warning.fuel_kg is none
  }

  condition = @condition_at(@plan.age_of(standing.as_of)) else return false
  warning.is_possible(condition) and warning.is_exact(standing.entries(), condition, @policy)
}

// The transponder-months that a report in the month `now` counts as lost in the month `age`.
spec fn Case.lost_in(self, age: Int, now: Int) -> Int {
  max(@insured_at(age, now) - @running_in(age, now), 0)
}

spec fn Case.running_in(self, age: Int, now: Int) -> Int {
  capacity = @capacity_of(age, now) else return 0
  if capacity.has_fuel { capacity.powered } else { 0 }
}

spec fn Case.verdict_at(self, now: Int) -> Verdict {
  if now < @first_age() { return :within_deductible }
  life = range_list(0, @plan.life_months)
  lost = life.sum(age => @lost_in(age, now))
  insured = life.sum(age => @insured_at(age, now))
  if insured == 0 { return :within_deductible }
  if lost * 10_000 >= @policy.total_loss_percent.units * insured { return :total }
  if lost * 10_000 > @policy.deductible_percent.units * insured {
    :partial
  } else {
    :within_deductible
  }
}

// They're the months up to `now` whose verdict differs from the month before's, in order.
spec fn Case.has_crossings(self, crossings: [Crossing], now: Int) -> Bool {
  changes = range_list(0, now + 1).filter(age => @verdict_at(age) != @verdict_at(age - 1))
  crossings.map(crossing => @plan.age_of(crossing.month)) == changes
    and (every crossing in crossings {
      crossing.verdict == @verdict_at(@plan.age_of(crossing.month))
    })
    and (crossings.last()?.verdict else :within_deductible) == @verdict_at(now)
}
