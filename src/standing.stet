// The library's entry point. `assess` replays a satellite's history and reports on its loss.
import json { Json }
import time { YearMonth }
import ./condition {
  Capacity, Condition, a_better_satellite_runs_no_fewer, a_better_satellite_stays_better, intact,
}
import ./cover { Cover, CoverSummary, Stage, opening_counts }
import ./event { Event, Failure, Switchover }
import ./flaw { Flaw }
import ./ledger { Entry, Ledger, lost_under, missing, missing_under }
import ./payload { Payload }
import ./payment { Payment, all_cents_paid, cents_paid_by, cents_paid_from, paid_by_and_after }
import ./plan { Plan, Shortfall }
import ./policy { Loss, Money, Percent, Policy, Settlement, Verdict }
import ./satellite { Satellite }
import ./tipping { Tipping }

part history, laws, replay
part proofs/covers, proofs/insured, proofs/renewal, proofs/replay, proofs/standing

pub data Case is Json {
  satellite: Satellite,
  plan: Plan,
  policy: Policy,
  events: List<Event> = [],
  payments: List<Payment> = [],
}

pub data Standing {
  satellite: Text,
  as_of: YearMonth,
  cover: CoverSummary? = none,
  loss: Loss,
  loss_percent: Percent,
  verdict: Verdict,
  settlement: Settlement,
  crossings: List<Crossing>,
  tipping: Tipping,
  // The whole planned life. The months before `as_of` are as they were, and the rest are forecast.
  months: List<MonthOfService>,
}

pub Standing is Json { writes_null = true }

spec fn Standing.entries(self) -> [Entry] { @months.map(each => each.entry()) }

spec fn Standing.lost_in(self, age: Int) -> Int {
  month = @months.get(age) else return 0
  max(month.planned - month.running, 0)
}

// A month whose verdict differs from the month before's.
pub data Crossing { month: YearMonth, verdict: Verdict, loss_percent: Percent }

// `planned` is the count that the policy insures, which under a cover may be less than the plan's.
pub data MonthOfService { month: YearMonth, planned: Size, running: Size, lost: Shortfall }

spec fn MonthOfService.entry(self) -> Entry {
  Entry { insured: @planned, running: @running, lost: @lost }
}

// Reports the standing in the month `as_of`, leaving out later events. Without it, the month is
// that of the latest event or payment, or the cover's first if that's later.
pub fn assess(case: Case, as_of: YearMonth? = none) -> Standing fails Flaw {
  claim if succeeds {
    result.verdict == case.policy.verdict(result.loss)
      and result.settlement
        == case.policy.settle(result.loss, result.settlement.paid, result.settlement.paid_later)
  }

  // The loss is the sum over the months that are reported, and each lost transponder has one cause.
  claim if succeeds {
    result.loss.planned == result.months.sum(each => each.planned)
      and result.loss.lost == result.months.sum(each => max(each.planned - each.running, 0))
      and every each in result.months {
        each.lost.fuel + each.lost.hardware + each.lost.power == max(each.planned - each.running, 0)
      }
  }

  // Every month of the life is reported, with what the policy insures and what its history lets
  // run.
  claim if succeeds {
    case.is_service(result.entries(), case.plan.age_of(result.as_of))
      and every age, each in result.months { case.plan.age_of(each.month) == age }
  }

  claim if succeeds {
    case.has_crossings(result.crossings, case.plan.age_of(result.as_of))
  }

  claim if succeeds { case.has_right_warning(result) }

  // The cover is a possible one, and is shown with what it excludes.
  claim if succeeds {
    match case.policy.cover {
      some(period) => 0 <= case.first_age() < case.plan.life_months
        and period.from <= period.to
        and period.from <= result.as_of
        and result.cover is some(shown)
        and shown.from == period.from
        and shown.to == period.to
        and shown.excluded == case.planned_from_first() - result.loss.planned
      none => result.cover is none
    }
  }

  // With no failures, the satellite could run the whole plan.
  claim if succeeds { case.has_plan_within_reach() }

  // No transponder is parted from its band's spares by a slip in the spelling.
  claim if succeeds { case.satellite.spells_each_band_one_way() }

  // Whatever the report's month, only what no payment has covered is payable, and paying it never
  // takes the payments above the sum insured.
  claim if succeeds {
    result.settlement.payable.units
        == max(result.settlement.owed.units - all_cents_paid(case.payments), 0)
      and all_cents_paid(case.payments) + result.settlement.payable.units
        <= case.policy.sum_insured.units
  }

  // Nothing that was paid before a cover began is taken off what it owes.
  claim if succeeds and case.policy.cover is some(period) {
    result.settlement.payable.units
      == max(result.settlement.owed.units - cents_paid_from(case.payments, period.from), 0)
  }

  // Every payment is shown, as made by the report's month or as made later.
  claim if succeeds {
    result.settlement.paid.units == cents_paid_by(case.payments, result.as_of)
      and result.settlement.paid.units + result.settlement.paid_later.units
        == all_cents_paid(case.payments)
  }

  // If no month is given, no event or payment is left out.
  claim if succeeds {
    result.as_of >= case.plan.first_month and match as_of {
      some(asked) => result.as_of == asked
      none => result.settlement.paid.units == all_cents_paid(case.payments)
        and case.events.all(event => event.month() <= result.as_of)
    }
  }

  // So all of that holds of the command's reports too, which it takes from an Assessment.
  claim if Assessment.new(case, as_of) returns whole { succeeds and result == whole.standing }

  Assessment(case, as_of).standing
}

// A standing, with what the text report also needs to know of its month. Only `new` makes one, so
// the two always belong together.
pub type Assessment { pub readonly standing: Standing, pub readonly payload: Payload }

pub fn Assessment.new(case: Case, as_of: YearMonth? = none) -> Assessment fails Flaw {
  month = as_of else case.latest_month()
  if case.policy.cover is some(period) {
    period.validate(case.plan, case.payments.map(payment => payment.month), month)
  }

  if month < case.plan.first_month { fail Flaw.assessed_too_early(case.plan.first_month) }
  (paid, paid_later) = paid_by_and_after(case.payments, month, case.policy.sum_insured)
  replay = case.replay(case.plan.first_month.months_until(month))
  loss = replay.ledger.loss()
  months = months_of_service(replay.ledger, case.plan)

  standing = Standing {
    satellite: case.satellite.name,
    as_of: month,
    cover: case.policy.cover.map(period => period.summary(case.plan, replay.planned, loss.planned)),
    loss,
    loss_percent: loss.percent(),
    verdict: case.policy.verdict(loss),
    settlement: case.policy.settle(loss, paid, paid_later),
    crossings: replay.crossings,
    tipping: if replay.stage is :ended(_) {
      Tipping {}
    } else {
      tipping.find(replay.real, replay.ledger, case.policy)
    },
    months,
  }

  Assessment { standing, payload: replay.real.payload }
}

fn Case.latest_month(self) -> YearMonth {
  claim every payment in @payments { payment.month <= result }
  claim every event in @events { event.month() <= result }

  months = @events.map(event => event.month()) + @payments.map(payment => payment.month)
  months.filter(month => month > @first_month()).max() else @first_month()
}

// The first month that the policy is charged for.
fn Case.first_month(self) -> YearMonth { @policy.cover?.from else @plan.first_month }

fn months_of_service(ledger: Ledger, plan: Plan) -> List<MonthOfService> {
  claim result.size == ledger.entries.size and result.map(each => each.entry()) == ledger.entries
  claim every age, each in result {
    plan.age_of(each.month) == age and each.entry() == ledger.entries[age]
  }

  List.filled_by(ledger.entries.size, age => {
    entry = ledger.entries[age]
    MonthOfService {
      month: plan.month_at(age),
      planned: entry.insured,
      running: entry.running,
      lost: entry.lost,
    }
  })
}
