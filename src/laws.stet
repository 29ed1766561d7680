// Rules that compare two reports: on one case in two months, or on a case with and without more
// news.
part of standing

// `next` is `case` with these added to the ends of its lists.
spec fn is_case_with(next: Case, case: Case, events: [Event], payments: [Payment]) -> Bool {
  next.satellite == case.satellite
    and next.plan == case.plan
    and next.policy == case.policy
    and next.events == case.events + events
    and next.payments == case.payments + payments
}

// Once the amount payable has been paid and recorded, in any month, nothing more is payable.
pub proof fn a_recorded_payment_is_not_payable_again(
  case: Case,
  next: Case,
  payment: Payment,
  month: YearMonth,
) {
  require is_case_with(next, case, [], [payment])
  claim if assess(case, month) returns before and assess(next, month) returns after {
    if payment.amount == before.settlement.payable {
      after.settlement.payable == 0 and after.settlement.owed == before.settlement.owed
    }
  }

  if assess(case, month) returns before and assess(next, month) returns after {
    now = case.plan.age_of(month)

    // A payment is no part of the satellite's history.
    same_events_same_history(case, next, now)
    alike_satellites_give_the_same_months(case, before, next, after, now)
  }
}

// A failure or a loss of fuel is in the warning just if adding it to the case makes the loss total.
pub proof fn the_warning_comes_true(case: Case, next: Case, event: Event) {
  require is_case_with(next, case, [event], []) and event is :failure(_) | :fuel_loss(_)
  claim if assess(case, event.month()) returns before
      and assess(next, event.month()) returns after {
    if before.verdict != :total { before.tipping.warns_of(event) == (after.verdict == :total) }
  }

  if assess(case, event.month()) returns before and assess(next, event.month()) returns after {
    now = case.plan.age_of(event.month())
    one_more_event(case, next, event, now)
    a_failure_or_a_leak_insures_the_same(case, next, event, now)
    reported_months_are_possible(next, after.entries(), now)
    prove case.insures_the_same_as(next, now, now)
    if case.is_after_cover(now) {
      prove if next.followed_at(now) is some(same) { identical(case.followed_at(now), some(same)) }
      prove every age in 0..case.plan.life_months {
        case.capacity_of(age, now) == next.capacity_of(age, now)
      }

      same_capacity_same_months(case, before, next, after, now, now)
    } else if next.condition_at(now) is some(worse) {
      age_is_kept(next, now)
      same_past_gives_the_loss(case, before, next, after, worse)
    }
  }
}

// Adding an absorbed failure to a case, or then its switchover, changes no service and no amount in
// the report for the event's own month. Later events may cost more, since a spare is gone.
pub proof fn an_absorbed_failure_pays_nothing_in_its_month(case: Case, next: Case, event: Event) {
  spec now = case.plan.age_of(event.month())

  require is_case_with(next, case, [event], [])
  require case.condition_at(now) is some(condition) and condition.spares_absorb(event)

  claim if assess(case, event.month()) returns before
      and assess(next, event.month()) returns after {
    after.entries() == before.entries()
      and after.verdict == before.verdict
      and after.settlement == before.settlement
  }

  if assess(case, event.month()) returns before and assess(next, event.month()) returns after {
    one_more_event(case, next, event, now)
    alike_satellites_give_the_same_months(case, before, next, after, now)
  }
}

// If nothing follows an absorbed failure but its own switchover, however late, or nothing at all,
// it changes no service and no amount in any month's report.
pub proof fn an_absorbed_last_failure_pays_nothing_in_any_month(
  case: Case,
  next: Case,
  failure: Failure,
  switchover: Switchover?,
  as_of: YearMonth,
) {
  require ends_with_absorbed_failure(next, case, failure, switchover)

  claim if assess(case, as_of) returns before and assess(next, as_of) returns after {
    after.entries() == before.entries()
      and after.verdict == before.verdict
      and after.settlement == before.settlement
  }

  if assess(case, as_of) returns before and assess(next, as_of) returns after {
    now = case.plan.age_of(as_of)
    prove every age in 0..=now { are_alike(case.condition_at(age), next.condition_at(age)) } by {
      an_absorbed_failure_keeps_capacity(case, next, failure, switchover, age)
    }

    alike_satellites_give_the_same_months(case, before, next, after, now)
  }
}

// `next` is `case` with an absorbed failure after all of its events, and then any switchover that
// replaces the failed unit.
spec fn ends_with_absorbed_failure(
  next: Case,
  case: Case,
  failure: Failure,
  switchover: Switchover?,
) -> Bool {
  condition = case.condition_at(case.plan.age_of(failure.month)) else return false
  case.plan.first_month <= failure.month
    and (every event in case.events { event.month() <= failure.month })
    and condition.spares_absorb(:failure(failure))
    and match switchover {
      none => is_case_with(next, case, [:failure(failure)], [])
      some(own) => is_case_with(next, case, [:failure(failure), :switchover(own)], [])
        and own.month >= failure.month
        and condition.serves(failure.unit, own.transponder)
    }
}

// Two reports with no event between them give the same service, verdict and amount owed.
pub proof fn time_alone_changes_no_loss(case: Case, earlier: YearMonth, later: YearMonth) {
  require earlier <= later
  require every event in case.events { event.month() <= earlier or event.month() > later }

  claim if assess(case, earlier) returns before and assess(case, later) returns after {
    after.entries() == before.entries()
      and after.verdict == before.verdict
      and after.settlement.owed == before.settlement.owed
  }

  if assess(case, earlier) returns before and assess(case, later) returns after {
    then = case.plan.age_of(earlier)
    now = case.plan.age_of(later)
    prove every age in 0..case.plan.life_months {
      case.capacity_of(age, then) == case.capacity_of(age, now)
    } by {
      if age > then {
        quiet_months_follow_the_forecast(case, then, min(age, now), age)
      }
    }

    quiet_months_insure_the_same(case, then, now)
    same_capacity_same_months(case, before, case, after, then, now)
  }
}

// From its last month on, a cover's loss never rises from one report to a later one.
pub proof fn an_ended_cover_never_loses_more(case: Case, earlier: YearMonth, later: YearMonth) {
  require case.policy.cover is some(period) and period.to <= earlier <= later

  claim if assess(case, earlier) returns before and assess(case, later) returns after {
    after.loss.lost <= before.loss.lost and after.loss.planned == before.loss.planned
  }

  if assess(case, earlier) returns before and assess(case, later) returns after {
    then = case.plan.age_of(earlier)
    now = case.plan.age_of(later)
    quiet_months_insure_the_same(case, then, now)

    // That lemma is only about months whose events were accepted, as every reported one's were.
    reported_months_are_possible(case, after.entries(), now)
    prove every age in 0..case.plan.life_months {
      case.lost_in(age, now) <= case.lost_in(age, then)
    } by {
      workarounds_only_help(case, then, now, age)
    }

    smaller_months_add_up_to_less(case, before, after, then, now)
  }
}

// A cover with no event in its months loses nothing, whatever happens before or after it.
pub proof fn a_quiet_cover_loses_nothing(case: Case, period: Cover, as_of: YearMonth) {
  require case.policy.cover == period
  require every event in case.events { not period.from <= event.month() <= period.to }
  claim if assess(case, as_of) returns report {
    report.loss.lost == 0 and report.settlement.owed == 0
  }

  if assess(case, as_of) returns report {
    now = case.plan.age_of(as_of)
    last = min(now, case.plan.age_of(period.to))
    prove every age in 0..case.plan.life_months { case.lost_in(age, now) == 0 } by {
      a_quiet_cover_runs_what_it_insures(case, last, age)
      if last < now {
        workarounds_only_help(case, last, now, age)
        quiet_months_insure_the_same(case, last, now)
      }
    }

    months_add_up(case, report, now)
  }
}

// Each is `whole` under a policy with a cover, and each cover ends before the next ones start.
spec fn are_successive_covers(cases: [Case], whole: Case) -> Bool {
  whole.policy.cover is none and every j, case in cases {
    case.has_same_history(whole) and case.policy.cover is some(period) and every i in 0..j {
      cases[i].policy.cover is some(earlier) and earlier.to < period.from
    }
  }
}

// In reports for one month, the losses of any number of covers that don't overlap add up to no more
// than the loss with no cover, in each month of the life.
pub proof fn covers_never_charge_twice(
  whole: Case,
  cases: [Case],
  reports: [Standing],
  as_of: YearMonth,
) {
  require are_successive_covers(cases, whole) and reports.size == cases.size

  claim if assess(whole, as_of) returns all
      and every at, case in cases { assess(case, as_of) returns each and each == reports[at] } {
    every age in 0..whole.plan.life_months {
      reports.sum(report => report.lost_in(age)) <= all.lost_in(age)
    }
  }

  if assess(whole, as_of) returns all
      and every at, case in cases { assess(case, as_of) returns each and each == reports[at] } {
    now = whole.plan.age_of(as_of)

    prove every age in 0..whole.plan.life_months {
      reports.sum(report => report.lost_in(age)) <= all.lost_in(age)
    } by {
      reported_losses_stack(whole, cases, reports, now, age)
    }
  }
}

// If one cover starts with the plan, and a second starts the month after it ends, then in reports
// for any month of the second, their losses add up to exactly the loss with no cover, in each month
// of the life.
pub proof fn a_renewal_leaves_no_loss_uninsured(
  whole: Case,
  first: Case,
  second: Case,
  as_of: YearMonth,
) {
  require is_renewal(whole, first, second)
  require second.policy.cover is some(period) and as_of <= period.to

  claim if assess(whole, as_of) returns all
      and assess(first, as_of) returns earlier
      and assess(second, as_of) returns later {
    every age in 0..whole.plan.life_months {
      earlier.lost_in(age) + later.lost_in(age) == all.lost_in(age)
    }
  }

  if assess(whole, as_of) returns all
      and assess(first, as_of) returns earlier
      and assess(second, as_of) returns later {
    now = whole.plan.age_of(as_of)
    prove first.is_in_cover(0)
    prove second.is_in_cover(now)
    prove every age in 0..whole.plan.life_months {
      earlier.lost_in(age) + later.lost_in(age) == all.lost_in(age)
    } by {
      a_month_is_reported(whole, all, now, age)
      a_month_is_reported(first, earlier, now, age)
      a_month_is_reported(second, later, now, age)
      a_renewal_splits_the_loss(whole, first, second, now, age)
    }
  }
}

spec fn is_renewal(whole: Case, first: Case, second: Case) -> Bool {
  earlier = first.policy.cover else return false
  later = second.policy.cover else return false
  whole.policy.cover is none
    and first.has_same_history(whole)
    and second.has_same_history(whole)
    and earlier.from == whole.plan.first_month
    and whole.plan.age_of(later.from) == whole.plan.age_of(earlier.to) + 1
}
