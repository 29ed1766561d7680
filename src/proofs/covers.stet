// Lemmas about the satellite that a cover leaves.
part of standing

// From a cover's last month on, a later report runs no fewer in any month.
proof fn workarounds_only_help(case: Case, from: Int, to: Int, age: Int) {
  require 0 <= from <= to and case.is_after_cover(from + 1) and age >= 0
  claim if case.capacity_of(age, to) is not none {
    case.capacity_of(age, from) is not none
      and case.running_in(age, to) >= case.running_in(age, from)
  }

  decreases to

  if from < to {
    workarounds_only_help(case, from, to - 1, age)
    if age >= to and case.followed_at(to) is some(helped) and case.followed_from(to) is some(left) {
      a_better_satellite_runs_no_fewer(helped, left, age - to)
      prove case.running_in(age, to) == helped.running_in(age - to)
      prove case.followed_at(to - 1) is some(before)
        and before.capacity_in(age - to + 1) == left.capacity_in(age - to)
      prove case.running_in(age, to - 1) == left.running_in(age - to)
    }
  }
}

// If nothing happens from the cover's start up to `now`, all that it insures runs.
proof fn a_quiet_cover_runs_what_it_insures(case: Case, now: Int, age: Size) {
  spec first = case.first_age()

  require case.policy.cover is not none and 0 <= first <= now and not case.is_after_cover(now)
  require every event in case.events { not first <= case.plan.age_of(event.month()) <= now }

  claim if case.capacity_of(age, now) is not none { case.lost_in(age, now) == 0 }

  if age >= first {
    prove case.events_in(first).is_empty()
    quiet_months_follow_the_forecast(case, first, min(age, now), age)
  }
}
