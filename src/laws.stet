// Rules that compare two reports: one on a case, and one on that case with one more piece of news.
part of standing

// `next` is `case` with these added to the ends of its lists.
spec fn is_case_with(next: Case, case: Case, events: [Event], payments: [Payment]) -> Bool {
  next.satellite == case.satellite
    and next.plan == case.plan
    and next.policy == case.policy
    and next.events == case.events + events
    and next.payments == case.payments + payments
}

// Once the amount payable has been paid and recorded, in any month, nothing more is payable.
pub proof fn a_recorded_payment_is_not_payable_again(
  case: Case,
  next: Case,
  payment: Payment,
  month: YearMonth,
) {
  require is_case_with(next, case, [], [payment])
  claim if assess(case, month) returns before and assess(next, month) returns after {
    if payment.amount == before.settlement.payable {
      after.settlement.payable == 0 and after.settlement.owed == before.settlement.owed
    }
  }

  if assess(case, month) returns before and assess(next, month) returns after {
    now = case.plan.age_of(month)

    // A payment is no part of the satellite's history.
    same_events_same_history(case, next, now)
    same_capacity_same_months(case, before, next, after, now)
  }
}

// A failure or a loss of fuel is in the warning just if adding it to the case makes the loss total.
pub proof fn the_warning_comes_true(case: Case, next: Case, event: Event) {
  require is_case_with(next, case, [event], []) and event is :failure(_) | :fuel_loss(_)
  claim if assess(case, event.month()) returns before
      and assess(next, event.month()) returns after {
    if before.verdict != :total { before.tipping.warns_of(event) == (after.verdict == :total) }
  }

  if assess(case, event.month()) returns before and assess(next, event.month()) returns after {
    now = case.plan.age_of(event.month())
    one_more_event(case, next, event, now)
    if next.condition_at(now) is some(worse) {
      age_is_kept(next, now)
      same_past_gives_the_loss(case, before, next, after, worse)
    }
  }
}

// Adding a covered failure to a case, or then its switchover, changes no month and no amount.
pub proof fn a_covered_failure_pays_nothing(case: Case, next: Case, event: Event) {
  spec now = case.plan.age_of(event.month())

  require is_case_with(next, case, [event], [])
  require case.condition_at(now) is some(condition) and condition.covers(event)

  claim if assess(case, event.month()) returns before
      and assess(next, event.month()) returns after {
    after.entries() == before.entries()
      and after.verdict == before.verdict
      and after.settlement == before.settlement
  }

  if assess(case, event.month()) returns before and assess(next, event.month()) returns after {
    one_more_event(case, next, event, now)
    prove every age in 0..case.plan.life_months {
      case.capacity_of(age, now) == next.capacity_of(age, now)
    }

    same_capacity_same_months(case, before, next, after, now)
  }
}

// If the spare is switched in that same month, and nothing happens later, no later report changes
// either.
pub proof fn a_prompt_switchover_never_pays(
  case: Case,
  next: Case,
  failure: Failure,
  switchover: Switchover,
  as_of: YearMonth,
) {
  spec then = case.plan.age_of(failure.month)

  require is_case_with(next, case, [:failure(failure), :switchover(switchover)], [])
  require case.plan.first_month <= failure.month <= as_of and switchover.month == failure.month
  require every event in case.events { event.month() <= failure.month }
  require case.condition_at(then) is some(condition)
    and condition.covers(:failure(failure))
    and condition.serves(failure.unit, switchover.transponder)

  claim if assess(case, as_of) returns before and assess(next, as_of) returns after {
    after.entries() == before.entries()
      and after.verdict == before.verdict
      and after.settlement == before.settlement
  }

  if assess(case, as_of) returns before and assess(next, as_of) returns after {
    now = case.plan.age_of(as_of)
    a_prompt_switchover_keeps_capacity(case, next, failure, switchover, now)
    same_capacity_same_months(case, before, next, after, now)
  }
}
