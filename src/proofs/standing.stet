// Lemmas that compare the histories of two cases.
part of standing

proof fn age_is_kept(case: Case, age: Int) {
  require age >= 0
  claim if case.condition_at(age) is some(condition) { condition.age == age }

  if age > 0 { age_is_kept(case, age - 1) }
  events_keep_the_age(case.start_of(age), case.events_in(age))
}

proof fn events_keep_the_age(start: Condition?, events: [Event]) {
  claim if after_events(start, events) is some(condition) {
    start is some(first) and first.age == condition.age
  }

  if not events.is_empty() { events_keep_the_age(start, events[..events.size - 1]) }
}

proof fn same_events_same_history(a: Case, b: Case, last: Int) {
  require a.satellite == b.satellite
  require every age in 0..=last { a.events_in(age) == b.events_in(age) }
  claim every age in 0..=last { identical(a.condition_at(age), b.condition_at(age)) }
  claim identical(a.start_of(last + 1), b.start_of(last + 1))
  decreases last + 1

  if last >= 0 { same_events_same_history(a, b, last - 1) }
}

proof fn one_more_event(case: Case, next: Case, event: Event, now: Int) {
  require is_case_with(next, case, [event], []) and 0 <= now == case.plan.age_of(event.month())
  claim every age in 0..now { identical(case.condition_at(age), next.condition_at(age)) }
  claim if next.condition_at(now) is some(after) {
    case.condition_at(now) is some(before) and identical(before.after(event), some(after))
  }

  prove every age in 0..now { case.events_in(age) == next.events_in(age) }

  same_events_same_history(case, next, now - 1)
  prove next.events_in(now) == case.events_in(now) + [event]
}

proof fn same_capacity_same_months(a: Case, first: Standing, b: Case, second: Standing, now: Int) {
  require a.plan == b.plan and a.satellite == b.satellite
  require a.is_service(first.entries(), now) and b.is_service(second.entries(), now)
  require every age in 0..a.plan.life_months { a.capacity_of(age, now) == b.capacity_of(age, now) }
  claim first.entries() == second.entries()
  claim first.months.sum(each => each.planned) == second.months.sum(each => each.planned)
  claim first.months.sum(each => max(each.planned - each.running, 0))
    == second.months.sum(each => max(each.planned - each.running, 0))

  prove every age, entry in first.entries() { entry == second.entries()[age] }
}

proof fn same_past_gives_the_loss(
  a: Case,
  first: Standing,
  b: Case,
  second: Standing,
  worse: Condition,
) {
  spec now = worse.age

  require a.plan == b.plan and a.satellite == b.satellite
  require a.is_service(first.entries(), now) and b.is_service(second.entries(), now)
  require every age in 0..now { identical(a.condition_at(age), b.condition_at(age)) }
  require identical(b.condition_at(now), some(worse))

  claim second.months.sum(each => max(each.planned - each.running, 0))
    == lost_under(first.entries(), worse)
  claim second.months.sum(each => each.planned) == first.entries().sum(entry => entry.planned)

  prove every age, each in second.months {
    max(each.planned - each.running, 0) == missing_under(first.entries(), worse, age)
  }

  prove every age, each in second.months { each.planned == first.entries()[age].planned }
}
