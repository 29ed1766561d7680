// What a case's history means, for the claims on `assess`. Months are given by age, and `now` is
// the age of the report's month. Each month is worked out afresh, with no ledger.
part of standing

spec fn Case.events_in(self, age: Int) -> [Event] {
  @events.filter(event => @plan.age_of(event.month()) == age)
}

// This and the next two are none if the satellite or an event is refused.
spec fn after_events(start: Condition?, events: [Event]) -> Condition? {
  last = events.last() else return start
  before = after_events(start, events[..events.size - 1]) else return none
  before.after(last)
}

spec fn Case.start_of(self, age: Int) -> Condition? {
  if age <= 0 { return intact(@satellite) }
  before = after_events(@start_of(age - 1), @events_in(age - 1)) else return none
  before.a_month_later()
}

spec fn Case.condition_at(self, age: Int) -> Condition? {
  after_events(@start_of(age), @events_in(age))
}

// A past month follows from the events up to it. The rest are forecast from the report's month.
spec fn Case.capacity_of(self, age: Int, now: Int) -> Capacity? {
  condition = @condition_at(min(age, now)) else return none
  condition.capacity_in(max(age - now, 0))
}

spec fn Case.has_plan(self, entries: [Entry]) -> Bool {
  entries.size == @plan.life_months and every age, entry in entries {
    entry.planned == @plan.insured_at(age, @satellite.transponders.size)
  }
}

spec fn Case.has_past(self, entries: [Entry], now: Int) -> Bool {
  every age, entry in entries {
    age >= now or (@condition_at(age) is some(then) and entry.records(then.capacity_in(0)))
  }
}

spec fn Case.is_service(self, entries: [Entry], now: Int) -> Bool {
  @has_plan(entries) and every age, entry in entries {
    @capacity_of(age, now) is some(capacity) and entry.records(capacity)
  }
}

spec fn Case.has_right_warning(self, standing: Standing) -> Bool {
  warning = standing.tipping
  if standing.verdict == :total { return warning.units.is_empty() and warning.fuel_kg is none }
  condition = @condition_at(@plan.age_of(standing.as_of)) else return false
  warning.is_possible(condition) and warning.is_exact(standing.entries(), condition, @policy)
}

// The transponder-months that a report in the month `now` counts as lost in the month `age`.
spec fn Case.lost_in(self, age: Int, now: Int) -> Int {
  capacity = @capacity_of(age, now) else return 0
  running = if capacity.has_fuel { capacity.powered } else { 0 }
  max(@plan.insured_at(age, @satellite.transponders.size) - running, 0)
}

spec fn Case.verdict_at(self, now: Int) -> Verdict {
  if now < 0 { return :within_deductible }
  life = range_list(0, @plan.life_months)
  lost = life.sum(age => @lost_in(age, now))
  planned = life.sum(age => @plan.insured_at(age, @satellite.transponders.size))
  if lost * 10_000 >= @policy.total_loss_percent.units * planned { return :total }
  if lost * 10_000 > @policy.deductible_percent.units * planned {
    :partial
  } else {
    :within_deductible
  }
}

// They're the months up to `now` whose verdict differs from the month before's, in order.
spec fn Case.has_crossings(self, crossings: [Crossing], now: Int) -> Bool {
  changes = range_list(0, now + 1).filter(age => @verdict_at(age) != @verdict_at(age - 1))
  crossings.map(crossing => @plan.age_of(crossing.month)) == changes
    and (every crossing in crossings {
      crossing.verdict == @verdict_at(@plan.age_of(crossing.month))
    })
    and (crossings.last()?.verdict else :within_deductible) == @verdict_at(now)
}
