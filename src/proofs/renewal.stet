// Lemmas about a cover that starts with the plan, and the one that follows it.
part of standing

proof fn a_month_is_reported(case: Case, report: Standing, now: Int, age: Int) {
  require case.is_service(report.entries(), now) and 0 <= age < case.plan.life_months
  claim case.capacity_of(age, now) is not none and report.lost_in(age) == case.lost_in(age, now)
}

proof fn a_first_cover_insures_the_whole_plan(case: Case, now: Int, age: Size) {
  require case.first_age() == 0 and case.is_in_cover(0) and case.has_plan_within_reach()
  require now >= 0 and age < case.plan.life_months and case.condition_at(min(age, now)) is not none
  claim case.insured_at(age, now) == case.planned_at(age)
  decreases now

  events_keep_the_age(case.start_of(now), case.events_in(now))
  if now > 0 {
    a_first_cover_insures_the_whole_plan(case, now - 1, age)
    an_insured_count_never_falls(case, now, age)
  } else if case.found_at(0) is some(helped) and case.start_of(0) is some(new) {
    a_better_satellite_runs_no_fewer(helped, new, age)
  }
}

proof fn a_renewal_insures_what_the_last_cover_left(
  whole: Case,
  first: Case,
  second: Case,
  age: Int,
) {
  require is_renewal(whole, first, second) and second.first_age() > 0 and second.is_in_cover(age)
  claim identical(first.followed_at(age), second.found_at(age))
  decreases age

  if age > second.first_age() {
    a_renewal_insures_what_the_last_cover_left(whole, first, second, age - 1)
  }
}

// What the first cover left runs no fewer than the real satellite. The first cover loses from the
// plan's count down to that, and the second from there down to what really runs.
proof fn a_renewal_splits_the_loss(whole: Case, first: Case, second: Case, now: Int, age: Size) {
  require is_renewal(whole, first, second)
  require first.is_in_cover(0) and second.is_in_cover(now) and age < whole.plan.life_months
  require first.has_plan_within_reach() and first.capacity_of(age, now) is not none

  claim first.lost_in(age, now) + second.lost_in(age, now) == whole.lost_in(age, now)

  then = min(age, now)
  same_events_same_history(whole, first, then)
  same_events_same_history(whole, second, then)
  a_first_cover_insures_the_whole_plan(first, now, age)
  prove second.running_in(age, now) == whole.running_in(age, now)
  if age >= second.first_age() {
    a_cover_runs_no_fewer_than_the_real(first, whole, now, age)
    a_renewal_insures_what_the_last_cover_left(whole, first, second, then)

    // So the second cover's loss starts where the first one's stops.
    prove second.insured_at(age, now) == min(whole.planned_at(age), first.running_in(age, now))
  }
}
