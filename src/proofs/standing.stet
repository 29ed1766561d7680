// Lemmas about a case's history, and about how two cases' histories compare.
part of standing

// It has the positions of the first `count` events, each under its month's age.
spec fn Case.is_schedule(self, schedule: Map<Int, List<Size>>, count: Int) -> Bool {
  0 <= count <= @events.size and every age: Int {
    positions = schedule.get(age) else []
    events = @events[..count].filter(event => @plan.age_of(event.month()) == age)
    positions.size == events.size and every i, at in positions { @events.get(at) == events[i] }
  }
}

proof fn entries_add_up(case: Case, entries: [Entry], now: Int) {
  spec life = range_list(0, case.plan.life_months)

  require case.is_service(entries, now)

  claim entries.sum(entry => missing(entry)) == life.sum(age => case.lost_in(age, now))
  claim entries.sum(entry => entry.planned)
    == life.sum(age => case.plan.insured_at(age, case.satellite.transponders.size))
}

proof fn age_is_kept(case: Case, age: Int) {
  require age >= 0
  claim if case.condition_at(age) is some(condition) { condition.age == age }

  if age > 0 { age_is_kept(case, age - 1) }
  events_keep_the_age(case.start_of(age), case.events_in(age))
}

proof fn events_keep_the_age(start: Condition?, events: [Event]) {
  claim if after_events(start, events) is some(condition) {
    start is some(first) and first.age == condition.age
  }

  if not events.is_empty() { events_keep_the_age(start, events[..events.size - 1]) }
}

proof fn same_events_same_history(a: Case, b: Case, last: Int) {
  require a.satellite == b.satellite
  require every age in 0..=last { a.events_in(age) == b.events_in(age) }
  claim every age in 0..=last { identical(a.condition_at(age), b.condition_at(age)) }
  claim identical(a.start_of(last + 1), b.start_of(last + 1))
  decreases last + 1

  if last >= 0 { same_events_same_history(a, b, last - 1) }
}

proof fn one_more_event(case: Case, next: Case, event: Event, now: Int) {
  require is_case_with(next, case, [event], []) and 0 <= now == case.plan.age_of(event.month())
  claim every age in 0..now { identical(case.condition_at(age), next.condition_at(age)) }
  claim if next.condition_at(now) is some(after) {
    case.condition_at(now) is some(before) and identical(before.after(event), some(after))
  }

  // The earlier months have the same events.
  same_events_same_history(case, next, now - 1)
}

proof fn same_capacity_same_months(a: Case, first: Standing, b: Case, second: Standing, now: Int) {
  require a.plan == b.plan and a.satellite == b.satellite
  require a.is_service(first.entries(), now) and b.is_service(second.entries(), now)
  require every age in 0..a.plan.life_months { a.capacity_of(age, now) == b.capacity_of(age, now) }
  claim first.entries() == second.entries()
  claim first.months.sum(each => each.planned) == second.months.sum(each => each.planned)
  claim first.months.sum(each => max(each.planned - each.running, 0))
    == second.months.sum(each => max(each.planned - each.running, 0))
}

proof fn same_past_gives_the_loss(
  a: Case,
  first: Standing,
  b: Case,
  second: Standing,
  worse: Condition,
) {
  spec now = worse.age

  require a.plan == b.plan and a.satellite == b.satellite
  require a.is_service(first.entries(), now) and b.is_service(second.entries(), now)
  require every age in 0..now { identical(a.condition_at(age), b.condition_at(age)) }
  require identical(b.condition_at(now), some(worse))

  claim second.months.sum(each => max(each.planned - each.running, 0))
    == lost_under(first.entries(), worse)
  claim second.months.sum(each => each.planned) == first.entries().sum(entry => entry.planned)

  prove every age, each in second.months {
    max(each.planned - each.running, 0) == missing_under(first.entries(), worse, age)
  }
}

proof fn quiet_months_follow_the_forecast(case: Case, from: Int, to: Int, age: Size) {
  require 0 <= from <= to <= age
  require every event in case.events { case.plan.age_of(event.month()) <= from }
  claim if case.condition_at(to) is some(later) {
    case.condition_at(from) is some(earlier)
      and later.capacity_in(age - to, :as_switched) == earlier.capacity_in(age - from, :as_switched)
      and later.capacity_in(age - to, :all_usable) == earlier.capacity_in(age - from, :all_usable)
  }

  decreases to

  if from < to {
    prove case.events_in(to).is_empty()
    quiet_months_follow_the_forecast(case, from, to - 1, age)
  }
}
