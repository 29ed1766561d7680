// Lemmas about the satellite that a cover leaves.
part of standing

// From a cover's last month on, a later report runs no fewer in any month.
proof fn workarounds_only_help(case: Case, from: Int, to: Int, age: Int) {
  require 0 <= from <= to and case.is_after_cover(from + 1) and age >= 0
  claim if case.capacity_of(age, to) is not none {
    case.capacity_of(age, from) is not none
      and case.running_in(age, to) >= case.running_in(age, from)
  }

  decreases to

  if from < to {
    workarounds_only_help(case, from, to - 1, age)
    if age >= to and case.followed_at(to) is some(helped) and case.followed_from(to) is some(left) {
      a_better_satellite_runs_no_fewer(helped, left, age - to)
      prove case.running_in(age, to) == helped.running_in(age - to)
      prove case.followed_at(to - 1) is some(before)
        and before.capacity_in(age - to + 1) == left.capacity_in(age - to)
    }
  }
}

// If nothing happens from the cover's start up to `now`, all that it insures runs.
proof fn a_quiet_cover_runs_what_it_insures(case: Case, now: Int, age: Size) {
  spec first = case.first_age()

  require case.policy.cover is not none and 0 <= first <= now and not case.is_after_cover(now)
  require every event in case.events { not first <= case.plan.age_of(event.month()) <= now }

  claim if case.capacity_of(age, now) is not none { case.lost_in(age, now) == 0 }

  if age >= first {
    prove identical(case.found_at(first), case.condition_at(first))
    quiet_months_insure_the_same(case, first, now)
    quiet_months_follow_the_forecast(case, first, min(age, now), age)
  }
}

proof fn only_workarounds_help(start: Condition?, events: [Event]) {
  claim if after_events(start, events) is some(condition) {
    start is some(first) and first.is_as_sound_as(condition)
  }

  if not events.is_empty() { only_workarounds_help(start, events[..events.size - 1]) }
}

proof fn a_cover_leaves_no_worse_than_the_real(case: Case, age: Int) {
  require age >= 0
  claim if case.followed_at(age) is some(followed) {
    case.condition_at(age) is some(real) and followed.is_no_worse_than(real)
  }

  decreases age

  no_workaround_is_missed(case, age)
  only_workarounds_help(case.start_of(age), case.events_in(age))
  if age > 0 { a_cover_leaves_no_worse_than_the_real(case, age - 1) }
  prove if case.followed_from(age) is some(left) and case.start_of(age) is some(real) {
    left.is_as_sound_as(real)
  }
}

// They may differ in their policies and payments.
spec fn Case.has_same_history(self, other: Case) -> Bool {
  @satellite == other.satellite and @plan == other.plan and @events == other.events
}

proof fn a_cover_runs_no_fewer_than_the_real(case: Case, whole: Case, now: Int, age: Int) {
  require case.has_same_history(whole) and whole.policy.cover is none and now >= 0 and age >= 0
  require case.capacity_of(age, now) is not none
  claim case.running_in(age, now) >= whole.running_in(age, now)

  then = min(age, now)
  a_cover_leaves_no_worse_than_the_real(case, then)
  if case.followed_at(then) is some(followed) and case.condition_at(then) is some(real) {
    a_better_satellite_runs_no_fewer(followed, real, age - then)
  }
}

// So what a later cover insures is no part of an earlier one's loss.
proof fn a_cover_runs_what_a_later_one_insures(case: Case, later: Case, now: Int, age: Int) {
  spec start = later.first_age()

  require case.has_same_history(later) and case.is_after_cover(start) and 0 < start <= now
  require age >= 0 and case.capacity_of(age, now) is not none

  claim case.running_in(age, now) >= later.insured_at(age, now)

  if age >= start {
    then = min(age, now)
    a_cover_leaves_no_worse_than_a_later_one_found(case, later, then)
    if case.followed_at(then) is some(left) and later.found_at(then) is some(found) {
      a_better_satellite_runs_no_fewer(left, found, age - then)
    }
  }
}

// The last cover's loss is of what every earlier one runs. So the earlier ones together lose no
// more than the plan's count less `floor`, which is any number that they all run.
proof fn losses_stack(whole: Case, cases: [Case], now: Int, age: Int, floor: Int) {
  require every case in cases {
    case.insured_at(age, now) <= whole.planned_at(age) and case.running_in(age, now) >= floor
  }

  require every j in 0..cases.size {
    every i in 0..j {
      cases[i].running_in(age, now) >= cases[j].insured_at(age, now)
    }
  }

  claim cases.sum(case => case.lost_in(age, now)) <= max(whole.planned_at(age) - floor, 0)
  decreases cases.size

  if cases.last() is some(last) {
    losses_stack(whole, cases[..cases.size - 1], now, age, max(floor, last.insured_at(age, now)))
  }
}

// What `assess` claims of a report under a cover.
spec fn Case.is_reported_in(self, report: Standing, now: Int) -> Bool {
  @policy.cover is some(period)
    and period.from <= period.to
    and 0 <= @first_age() <= now
    and @is_service(report.entries(), now)
}

proof fn reported_losses_stack(
  whole: Case,
  cases: [Case],
  reports: [Standing],
  now: Int,
  age: Int,
) {
  require are_successive_covers(cases, whole) and reports.size == cases.size
  require every at, case in cases { case.is_reported_in(reports[at], now) }
  require 0 <= age < whole.plan.life_months and now >= 0

  claim reports.sum(report => report.lost_in(age)) <= whole.lost_in(age, now)

  prove every at, case in cases {
    case.capacity_of(age, now) is not none and reports[at].lost_in(age) == case.lost_in(age, now)
  }

  prove every case in cases { case.running_in(age, now) >= whole.running_in(age, now) } by {
    a_cover_runs_no_fewer_than_the_real(case, whole, now, age)
  }

  prove every j in 0..cases.size {
    every i in 0..j {
      cases[i].running_in(age, now) >= cases[j].insured_at(age, now)
    }
  } by {
    a_cover_runs_what_a_later_one_insures(cases[i], cases[j], now, age)
  }

  losses_stack(whole, cases, now, age, whole.running_in(age, now))
}
