// Lemmas about the satellite that a cover found, and the counts that it insures.
part of standing

proof fn the_found_keeps_up_with_the_real(case: Case, age: Int) {
  require age >= 0
  claim if case.condition_at(age) is some(real) {
    case.found_from(age) is some(start)
      and start.arrays.size == real.arrays.size
      and case.found_at(age) is some(found)
      and found.age == age
      and found.arrays.size == real.arrays.size
      and (not case.is_in_cover(age) or found.has_workarounds_of(real))
  }

  decreases age

  if age > 0 { the_found_keeps_up_with_the_real(case, age - 1) }
  events_keep_the_age(case.start_of(age), case.events_in(age))
  age_is_kept(case, age)
  if case.start_of(age) is some(real) {
    if age > max(case.first_age(), 0) {
      prove case.condition_at(age - 1) is some(before) and before.arrays.size == real.arrays.size
    }
  }
}

// Whether the cover has started by `from`, and has no event after that month and up to `to`.
spec fn Case.has_no_news_for_cover(self, from: Int, to: Int) -> Bool {
  0 <= @first_age() <= from <= to and every event in @events {
    age = @plan.age_of(event.month())
    not from < age <= to or @is_after_cover(age)
  }
}

proof fn a_quiet_month_insures_the_same(case: Case, now: Int) {
  require now >= 0 and case.condition_at(now) is not none and case.first_age() >= 0
  require not case.is_after_cover(case.first_age())
  require not case.is_in_cover(now) or (now > case.first_age() and case.events_in(now).is_empty())
  claim identical(case.found_at(now), case.found_from(now))
  claim every age: Size { case.insured_at(age, now) == case.insured_at(age, now - 1) }

  the_found_keeps_up_with_the_real(case, now)
  if now > case.first_age() { the_found_keeps_up_with_the_real(case, now - 1) }
}

proof fn quiet_months_insure_the_same(case: Case, from: Int, to: Int) {
  require case.has_no_news_for_cover(from, to) and not case.is_after_cover(case.first_age())
  claim every age: Size {
    if case.condition_at(min(age, to)) is not none {
      case.insured_at(age, to) == case.insured_at(age, from)
    }
  }

  decreases to

  if from < to {
    quiet_months_insure_the_same(case, from, to - 1)
    events_keep_the_age(case.start_of(to), case.events_in(to))
    if case.condition_at(to) is not none { a_quiet_month_insures_the_same(case, to) }
  }
}

proof fn an_insured_count_never_falls(case: Case, now: Int, age: Size) {
  require now >= 0 and case.first_age() >= 0 and case.condition_at(min(age, now)) is not none
  claim case.insured_at(age, now) >= case.insured_at(age, now - 1) >= 0

  the_found_keeps_up_with_the_real(case, now)
  if age >= now > case.first_age()
      and case.found_at(now) is some(helped)
      and case.found_from(now) is some(start) {
    a_better_satellite_runs_no_fewer(helped, start, age - now)
    prove case.found_at(now - 1) is some(before)
      and before.capacity_in(age - now + 1) == start.capacity_in(age - now)
  }
}

proof fn no_verdict_comes_before_anything_is_insured(case: Case, entries: [Entry], now: Int) {
  require now >= 0 and case.first_age() >= 0
  require case.is_service(entries, now) and entries.sum(entry => entry.insured) == 0
  claim case.verdict_at(now - 1) == :within_deductible

  prove every age in 0..case.plan.life_months { case.insured_at(age, now - 1) == 0 } by {
    an_insured_count_never_falls(case, now, age)
  }
}

proof fn alike_satellites_are_found_alike(a: Case, b: Case, now: Int) {
  require a.has_same_terms(b) and now >= 0
  require every age in 0..=now { are_alike(a.condition_at(age), b.condition_at(age)) }
  claim are_alike(a.found_at(now), b.found_at(now))
  decreases now

  if now > 0 { alike_satellites_are_found_alike(a, b, now - 1) }
  prove are_alike(a.start_of(now), b.start_of(now))
  prove are_alike(a.found_from(now), b.found_from(now))
}

proof fn alike_satellites_insure_the_same(a: Case, b: Case, now: Int, age: Size) {
  require a.has_same_terms(b) and now >= 0
  require every then in 0..=now { are_alike(a.condition_at(then), b.condition_at(then)) }
  require a.condition_at(min(age, now)) is not none and b.condition_at(min(age, now)) is not none
  claim a.insured_at(age, now) == b.insured_at(age, now)

  the_found_keeps_up_with_the_real(a, min(age, now))
  the_found_keeps_up_with_the_real(b, min(age, now))
  alike_satellites_are_found_alike(a, b, min(age, now))
}

proof fn the_same_past_is_found_the_same(a: Case, b: Case, now: Int) {
  require a.has_same_terms(b) and now >= 0
  require every age in 0..now { identical(a.condition_at(age), b.condition_at(age)) }
  claim every age in 0..now { identical(a.found_at(age), b.found_at(age)) }
  claim identical(a.found_from(now), b.found_from(now))
  decreases now

  if now > 0 { the_same_past_is_found_the_same(a, b, now - 1) }
}

// Neither changes an array's lost power or the burn.
proof fn a_failure_or_a_leak_insures_the_same(case: Case, next: Case, event: Event, now: Int) {
  require is_case_with(next, case, [event], []) and event is :failure(_) | :fuel_loss(_)
  require 0 <= now == case.plan.age_of(event.month())
  claim every age: Size {
    if next.condition_at(min(age, now)) is not none {
      case.insured_at(age, now) == next.insured_at(age, now)
    }
  }

  one_more_event(case, next, event, now)
  the_same_past_is_found_the_same(case, next, now)
  prove if next.condition_at(now) is not none { identical(case.found_at(now), next.found_at(now)) }
}

// Both take the same workarounds while the later cover lasts, and the earlier one's goes on.
proof fn a_cover_leaves_no_worse_than_a_later_one_found(case: Case, later: Case, age: Int) {
  spec start = later.first_age()

  require case.has_same_history(later) and case.is_after_cover(start) and 0 < start <= age

  claim if case.followed_at(age) is some(left) and later.found_at(age) is some(found) {
    left.is_no_worse_than(found)
  }

  decreases age

  same_events_same_history(case, later, age)
  no_workaround_is_missed(case, age)
  if age == start {
    a_cover_leaves_no_worse_than_the_real(case, age - 1)
  } else {
    a_cover_leaves_no_worse_than_a_later_one_found(case, later, age - 1)
  }

  before = if age == start { later.condition_at(age - 1) } else { later.found_at(age - 1) }
  if case.followed_at(age - 1) is some(left) and before is some(found) {
    a_better_satellite_stays_better(left, found)
    prove identical(later.found_from(age), found.a_month_later())   // Both are a month older,
    prove identical(case.followed_from(age), left.a_month_later())  // and nothing else changes.
  }

  prove if case.followed_from(age) is some(left) and later.found_from(age) is some(found) {
    left.is_no_worse_than(found)
  }
}
