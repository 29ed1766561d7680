// Lemmas about a case's history, and about how two cases' histories compare.
part of standing

proof fn entries_add_up(case: Case, entries: [Entry], now: Int) {
  spec life = range_list(0, case.plan.life_months)

  require case.is_service(entries, now)

  claim entries.sum(entry => missing(entry)) == life.sum(age => case.lost_in(age, now))
  claim entries.sum(entry => entry.insured) == life.sum(age => case.insured_at(age, now))
}

proof fn months_add_up(case: Case, report: Standing, now: Int) {
  spec life = range_list(0, case.plan.life_months)

  require case.is_service(report.entries(), now)

  claim report.months.sum(each => max(each.planned - each.running, 0))
    == life.sum(age => case.lost_in(age, now))
  claim report.months.sum(each => each.planned) == life.sum(age => case.insured_at(age, now))

  entries_add_up(case, report.entries(), now)
}

proof fn reported_months_are_possible(case: Case, entries: [Entry], now: Int) {
  require case.is_service(entries, now)
  claim every age in 0..case.plan.life_months { case.condition_at(min(age, now)) is not none }
}

proof fn smaller_months_add_up_to_less(
  case: Case,
  before: Standing,
  after: Standing,
  then: Int,
  now: Int,
) {
  require case.is_service(before.entries(), then) and case.is_service(after.entries(), now)
  require case.insures_the_same_as(case, then, now)
  require every age in 0..case.plan.life_months {
    case.lost_in(age, now) <= case.lost_in(age, then)
  }

  claim after.months.sum(each => max(each.planned - each.running, 0))
    <= before.months.sum(each => max(each.planned - each.running, 0))
  claim after.months.sum(each => each.planned) == before.months.sum(each => each.planned)

  months_add_up(case, before, then)
  months_add_up(case, after, now)
}

proof fn age_is_kept(case: Case, age: Int) {
  require age >= 0
  claim if case.condition_at(age) is some(condition) { condition.age == age }

  if age > 0 { age_is_kept(case, age - 1) }
  events_keep_the_age(case.start_of(age), case.events_in(age))
}

proof fn events_keep_the_age(start: Condition?, events: [Event]) {
  claim if after_events(start, events) is some(condition) {
    start is some(first)
      and first.age == condition.age
      and first.arrays.size == condition.arrays.size
  }

  if not events.is_empty() { events_keep_the_age(start, events[..events.size - 1]) }
}

proof fn same_events_same_history(a: Case, b: Case, last: Int) {
  require a.satellite == b.satellite
  require every age in 0..=last { a.events_in(age) == b.events_in(age) }
  claim every age in 0..=last { identical(a.condition_at(age), b.condition_at(age)) }
  claim every age in 0..=last + 1 { identical(a.start_of(age), b.start_of(age)) }
  claim if a.has_same_terms(b) {
    identical(a.followed_from(last + 1), b.followed_from(last + 1))
      and every age in 0..=last { identical(a.followed_at(age), b.followed_at(age)) }
  }

  decreases last + 1

  if last >= 0 { same_events_same_history(a, b, last - 1) }
}

proof fn one_more_event(case: Case, next: Case, event: Event, now: Int) {
  require is_case_with(next, case, [event], []) and 0 <= now == case.plan.age_of(event.month())
  claim every age in 0..now { identical(case.condition_at(age), next.condition_at(age)) }
  claim if next.condition_at(now) is some(after) {
    case.condition_at(now) is some(before) and identical(before.after(event), some(after))
  }

  claim every age in 0..=now { identical(case.start_of(age), next.start_of(age)) }
  claim every age in 0..now { identical(case.followed_at(age), next.followed_at(age)) }
  claim identical(case.followed_from(now), next.followed_from(now))

  // The earlier months have the same events.
  same_events_same_history(case, next, now - 1)
}

spec fn Case.insures_the_same_as(self, other: Case, now: Int, other_now: Int) -> Bool {
  @plan == other.plan and every age in 0..@plan.life_months {
    @insured_at(age, now) == other.insured_at(age, other_now)
  }
}

// This says nothing if either is refused.
spec fn are_alike(a: Condition?, b: Condition?) -> Bool {
  first = a else return true
  second = b else return true
  first.is_like(second)
}

spec fn Case.has_same_terms(self, other: Case) -> Bool {
  @satellite == other.satellite and @plan == other.plan and @policy == other.policy
}

proof fn alike_satellites_are_followed_alike(a: Case, b: Case, now: Int) {
  require a.has_same_terms(b) and now >= 0
  require every age in 0..=now { are_alike(a.condition_at(age), b.condition_at(age)) }
  claim are_alike(a.followed_at(now), b.followed_at(now))
  decreases now

  if now > 0 { alike_satellites_are_followed_alike(a, b, now - 1) }
  prove are_alike(a.followed_from(now), b.followed_from(now))
}

proof fn alike_satellites_give_the_same_months(
  a: Case,
  first: Standing,
  b: Case,
  second: Standing,
  now: Int,
) {
  require a.has_same_terms(b) and 0 <= a.first_age() <= now and a.first_age() < a.plan.life_months
  require a.is_service(first.entries(), now) and b.is_service(second.entries(), now)
  require every age in 0..=now { are_alike(a.condition_at(age), b.condition_at(age)) }

  claim first.entries() == second.entries()
  claim first.months.sum(each => each.planned) == second.months.sum(each => each.planned)
  claim first.months.sum(each => max(each.planned - each.running, 0))
    == second.months.sum(each => max(each.planned - each.running, 0))

  prove every age in 0..a.plan.life_months { a.insured_at(age, now) == b.insured_at(age, now) } by {
    prove a.capacity_of(age, now) is not none and b.capacity_of(age, now) is not none
    alike_satellites_insure_the_same(a, b, now, age)
  }

  prove every age in 0..a.plan.life_months {
    a.capacity_of(age, now) == b.capacity_of(age, now)
  } by {
    alike_satellites_are_followed_alike(a, b, min(age, now))
  }
}

// After a month's events, the satellite that's followed has all of the real one's workarounds.
proof fn no_workaround_is_missed(case: Case, age: Int) {
  require age >= 0
  claim if case.followed_at(age) is some(followed) {
    followed.age == age
      and case.condition_at(age) is some(real)
      and followed.has_workarounds_of(real)
  }

  decreases age

  if age > 0 { no_workaround_is_missed(case, age - 1) }
  events_keep_the_age(case.start_of(age), case.events_in(age))
}

proof fn same_capacity_same_months(
  a: Case,
  first: Standing,
  b: Case,
  second: Standing,
  a_now: Int,
  b_now: Int,
) {
  require a.insures_the_same_as(b, a_now, b_now)
  require a.is_service(first.entries(), a_now) and b.is_service(second.entries(), b_now)
  require every age in 0..a.plan.life_months {
    a.capacity_of(age, a_now) == b.capacity_of(age, b_now)
  }

  claim first.entries() == second.entries()
  claim first.months.sum(each => each.planned) == second.months.sum(each => each.planned)
  claim first.months.sum(each => max(each.planned - each.running, 0))
    == second.months.sum(each => max(each.planned - each.running, 0))
}

proof fn same_past_gives_the_loss(
  a: Case,
  first: Standing,
  b: Case,
  second: Standing,
  worse: Condition,
) {
  spec now = worse.age

  require a.insures_the_same_as(b, now, now)
  require a.is_service(first.entries(), now) and b.is_service(second.entries(), now)
  require every age in 0..now { identical(a.followed_at(age), b.followed_at(age)) }
  require identical(b.followed_at(now), some(worse))

  claim second.months.sum(each => max(each.planned - each.running, 0))
    == lost_under(first.entries(), worse)
  claim second.months.sum(each => each.planned) == first.entries().sum(entry => entry.insured)

  prove every age, each in second.months {
    max(each.planned - each.running, 0) == missing_under(first.entries(), worse, age)
  }
}

proof fn quiet_months_follow_the_forecast(case: Case, from: Int, to: Int, age: Size) {
  require 0 <= from <= to <= age
  require every event in case.events { not from < case.plan.age_of(event.month()) <= to }
  claim if case.followed_at(to) is some(later) {
    case.followed_at(from) is some(earlier)
      and later.capacity_in(age - to) == earlier.capacity_in(age - from)
  }

  decreases to

  if from < to {
    prove case.events_in(to).is_empty()
    no_workaround_is_missed(case, to - 1)
    prove if case.followed_at(to) is some(later) { identical(case.followed_from(to), some(later)) }
    quiet_months_follow_the_forecast(case, from, to - 1, age)
  }
}

// Month by month, the two histories have the same forecast. Until the switchover comes, its band
// has an idle spare for every transponder that's waiting.
proof fn an_absorbed_failure_keeps_capacity(
  case: Case,
  next: Case,
  failure: Failure,
  switchover: Switchover?,
  now: Int,
) {
  spec then = case.plan.age_of(failure.month)

  require ends_with_absorbed_failure(next, case, failure, switchover) and 0 <= now

  claim are_alike(case.condition_at(now), next.condition_at(now))

  claim if next.condition_at(now) is some(b) and switchover is some(own) {
    if then <= now < case.plan.age_of(own.month) { b.has_spares_for(own.transponder) }
  }

  decreases now

  if now < then {
    same_events_same_history(case, next, now)
  } else if now == then {
    same_events_same_history(case, next, then - 1)
    up_to_failure = case.events_in(then) + [:failure(failure)]
    prove identical(
      after_events(next.start_of(then), up_to_failure),
      case.condition_at(then)?.after(:failure(failure)),
    )

    if switchover is some(own) and case.plan.age_of(own.month) == now {
      prove next.events_in(now) == up_to_failure + [:switchover(own)]
    } else {
      prove next.events_in(now) == up_to_failure
    }
  } else {
    an_absorbed_failure_keeps_capacity(case, next, failure, switchover, now - 1)
    prove case.events_in(now).is_empty()
    if switchover is some(own) and case.plan.age_of(own.month) == now {
      prove next.events_in(now) == [:switchover(own)]
    } else {
      prove next.events_in(now).is_empty()
    }
  }
}
