// Lemmas about a case's history, and about how two cases' histories compare.
part of standing

// It has the positions of the first `count` events, each under its month's age.
spec fn Case.is_schedule(self, schedule: Map<Int, List<Size>>, count: Int) -> Bool {
  0 <= count <= @events.size and every age: Int {
    positions = schedule.get(age) else []
    events = @events[..count].filter(event => @plan.age_of(event.month()) == age)
    positions.size == events.size and every i, at in positions { @events.get(at) == events[i] }
  }
}

proof fn entries_add_up(case: Case, entries: [Entry], now: Int) {
  spec life = range_list(0, case.plan.life_months)

  require case.is_service(entries, now)

  claim entries.sum(entry => missing(entry)) == life.sum(age => case.lost_in(age, now))
  claim entries.sum(entry => entry.planned)
    == life.sum(age => case.plan.insured_at(age, case.satellite.transponders.size))
}

proof fn age_is_kept(case: Case, age: Int) {
  require age >= 0
  claim if case.condition_at(age) is some(condition) { condition.age == age }

  if age > 0 { age_is_kept(case, age - 1) }
  events_keep_the_age(case.start_of(age), case.events_in(age))
}

proof fn events_keep_the_age(start: Condition?, events: [Event]) {
  claim if after_events(start, events) is some(condition) {
    start is some(first) and first.age == condition.age
  }

  if not events.is_empty() { events_keep_the_age(start, events[..events.size - 1]) }
}

proof fn same_events_same_history(a: Case, b: Case, last: Int) {
  require a.satellite == b.satellite
  require every age in 0..=last { a.events_in(age) == b.events_in(age) }
  claim every age in 0..=last { identical(a.condition_at(age), b.condition_at(age)) }
  claim identical(a.start_of(last + 1), b.start_of(last + 1))
  decreases last + 1

  if last >= 0 { same_events_same_history(a, b, last - 1) }
}

proof fn one_more_event(case: Case, next: Case, event: Event, now: Int) {
  require is_case_with(next, case, [event], []) and 0 <= now == case.plan.age_of(event.month())
  claim every age in 0..now { identical(case.condition_at(age), next.condition_at(age)) }
  claim if next.condition_at(now) is some(after) {
    case.condition_at(now) is some(before) and identical(before.after(event), some(after))
  }

  // The earlier months have the same events.
  same_events_same_history(case, next, now - 1)
}

proof fn same_capacity_same_months(
  a: Case,
  first: Standing,
  b: Case,
  second: Standing,
  a_now: Int,
  b_now: Int,
) {
  require a.plan == b.plan and a.satellite == b.satellite
  require a.is_service(first.entries(), a_now) and b.is_service(second.entries(), b_now)
  require every age in 0..a.plan.life_months {
    a.capacity_of(age, a_now) == b.capacity_of(age, b_now)
  }

  claim first.entries() == second.entries()
  claim first.months.sum(each => each.planned) == second.months.sum(each => each.planned)
  claim first.months.sum(each => max(each.planned - each.running, 0))
    == second.months.sum(each => max(each.planned - each.running, 0))
}

proof fn same_past_gives_the_loss(
  a: Case,
  first: Standing,
  b: Case,
  second: Standing,
  worse: Condition,
) {
  spec now = worse.age

  require a.plan == b.plan and a.satellite == b.satellite
  require a.is_service(first.entries(), now) and b.is_service(second.entries(), now)
  require every age in 0..now { identical(a.condition_at(age), b.condition_at(age)) }
  require identical(b.condition_at(now), some(worse))

  claim second.months.sum(each => max(each.planned - each.running, 0))
    == lost_under(first.entries(), worse)
  claim second.months.sum(each => each.planned) == first.entries().sum(entry => entry.planned)

  prove every age, each in second.months {
    max(each.planned - each.running, 0) == missing_under(first.entries(), worse, age)
  }
}

proof fn quiet_months_follow_the_forecast(case: Case, from: Int, to: Int, age: Size) {
  require 0 <= from <= to <= age
  require every event in case.events { not from < case.plan.age_of(event.month()) <= to }
  claim if case.condition_at(to) is some(later) {
    case.condition_at(from) is some(earlier)
      and later.capacity_in(age - to) == earlier.capacity_in(age - from)
  }

  decreases to

  if from < to {
    prove case.events_in(to).is_empty()
    quiet_months_follow_the_forecast(case, from, to - 1, age)
  }
}

// Month by month, the two histories have the same forecast. Until the switchover comes, its band
// has an idle spare for every transponder that's waiting.
proof fn a_covered_failure_keeps_capacity(
  case: Case,
  next: Case,
  failure: Failure,
  switchover: Switchover?,
  now: Int,
  age: Size,
) {
  spec then = case.plan.age_of(failure.month)

  require ends_with_covered_failure(next, case, failure, switchover) and 0 <= now <= age

  claim if case.condition_at(now) is some(a) and next.condition_at(now) is some(b) {
    a.capacity_in(age - now) == b.capacity_in(age - now)
  }

  claim if next.condition_at(now) is some(b) and switchover is some(own) {
    if then <= now < case.plan.age_of(own.month) { b.has_spares_for(own.transponder) }
  }

  decreases now

  if now < then {
    same_events_same_history(case, next, now)
  } else if now == then {
    same_events_same_history(case, next, then - 1)
    up_to_failure = case.events_in(then) + [:failure(failure)]
    prove identical(
      after_events(next.start_of(then), up_to_failure),
      case.condition_at(then)?.after(:failure(failure)),
    )

    if switchover is some(own) and case.plan.age_of(own.month) == now {
      prove next.events_in(now) == up_to_failure + [:switchover(own)]
    } else {
      prove next.events_in(now) == up_to_failure
    }
  } else {
    a_covered_failure_keeps_capacity(case, next, failure, switchover, now - 1, age)
    prove case.events_in(now).is_empty()
    if switchover is some(own) and case.plan.age_of(own.month) == now {
      prove next.events_in(now) == [:switchover(own)]
    } else {
      prove next.events_in(now).is_empty()
    }
  }
}
