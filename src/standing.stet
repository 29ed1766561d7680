// The library's entry point. `assess` replays a satellite's history and reports on its loss.
import json { Json }
import time { YearMonth }
import ./condition { Condition }
import ./event { Event }
import ./flaw { Flaw }
import ./ledger { Entry, Ledger }
import ./plan { Plan, Shortfall }
import ./policy { Loss, Money, Percent, Policy, Settlement, Verdict }
import ./satellite { Satellite }
import ./tipping { Tipping }

pub data Case is Json {
  satellite: Satellite,
  plan: Plan,
  policy: Policy,
  events: List<Event> = [],
  payments: List<Payment> = [],
}

pub data Payment { month: YearMonth, amount: Money }

pub data Standing is Json {
  satellite: Text,
  as_of: YearMonth,
  loss: Loss,
  loss_percent: Percent,
  verdict: Verdict,
  settlement: Settlement,
  crossings: List<Crossing>,
  tipping: Tipping,
  // The whole planned life. The months before `as_of` are as they were, and the rest are forecast.
  months: List<MonthOfService>,
}

// A month whose verdict differs from the month before's.
pub data Crossing { month: YearMonth, verdict: Verdict, loss_percent: Percent }

pub data MonthOfService { month: YearMonth, planned: Size, running: Size, lost: Shortfall }

spec fn MonthOfService.entry(self) -> Entry {
  Entry { planned: @planned, running: @running, lost: @lost }
}

// Reports the standing in the month `as_of`, leaving out later events and payments. Without it, the
// month is that of the latest event or payment.
pub fn assess(case: Case, as_of: YearMonth? = none) -> Standing fails Flaw {
  claim if succeeds {
    result.verdict == case.policy.verdict(result.loss)
      and result.settlement == case.policy.settle(result.loss, result.settlement.paid)
      and result.settlement.paid + result.settlement.payable <= case.policy.sum_insured
  }

  // The loss is the sum over the months that are reported, and each lost transponder has one cause.
  claim if succeeds {
    result.loss.planned == result.months.sum(each => each.planned)
      and result.loss.lost == result.months.sum(each => max(each.planned - each.running, 0))
      and every each in result.months {
        each.lost.fuel + each.lost.hardware + each.lost.power == max(each.planned - each.running, 0)
      }
  }

  // Every payment up to the report's month is deducted. If no month is given, that's all of them.
  claim if succeeds {
    result.settlement.paid.units == cents_paid(case.payments, result.as_of)
  }

  claim if succeeds {
    match as_of {
      some(asked) => result.as_of == asked
      none => result.settlement.paid.units == case.payments.sum(payment => payment.amount.units)
    }
  }

  month = as_of else case.latest_month()
  if month < case.plan.first_month { fail Flaw.assessed_too_early(case.plan.first_month) }
  paid = case.paid_by(month)
  replayed = case.replay(month)
  loss = replayed.ledger.loss()

  Standing {
    satellite: case.satellite.name,
    as_of: month,
    loss,
    loss_percent: loss.percent(),
    verdict: case.policy.verdict(loss),
    settlement: case.policy.settle(loss, paid),
    crossings: replayed.crossings,
    tipping: tipping.find(replayed.condition, replayed.ledger, case.policy),
    months: months_of_service(replayed.ledger, case.plan),
  }
}

fn Case.latest_month(self) -> YearMonth {
  claim every payment in @payments { payment.month <= result }
  claim every event in @events { event.month() <= result }

  months = @events.map(event => event.month()) + @payments.map(payment => payment.month)
  months.filter(month => month > @plan.first_month).max() else @plan.first_month
}

pub spec fn cents_paid(payments: [Payment], month: YearMonth) -> Int {
  payments.sum(payment => if payment.month <= month { payment.amount.units } else { 0 })
}

fn Case.paid_by(self, month: YearMonth) -> Money {
  claim succeeds == (cents_paid(@payments, month) <= @policy.sum_insured.units)
  claim if succeeds {
    result.units == cents_paid(@payments, month) and result <= @policy.sum_insured
  }

  var paid: Money = 0
  for at, payment in @payments {
    invariant paid.units == cents_paid(@payments[..at], month) and paid <= @policy.sum_insured

    if payment.month > month { continue }
    if payment.amount > @policy.sum_insured - paid { fail Flaw.paid_above_sum_insured }
    paid += payment.amount
  }

  paid
}

type Replayed { condition: Condition, ledger: Ledger, crossings: List<Crossing> }

fn Case.replay(self, as_of: YearMonth) -> Replayed {
  var condition = Condition(@satellite), crossings = List<Crossing>()
  var ledger = Ledger(@plan.monthly_counts(condition))
  ledger.record_forecast(condition)

  schedule = @events_by_month()
  for month in @plan.first_month.through(as_of) {
    // The forecast only changes when something happens.
    if schedule.get(month) is some(positions) {
      for at in positions {
        condition.apply(@events[at]) catch refusal { fail Flaw.refused_event(at + 1, refusal) }
      }

      ledger.record_forecast(condition)
    }

    verdict = @policy.verdict(ledger.loss())
    if verdict != (crossings.last()?.verdict else :within_deductible) {
      crossings.push(Crossing { month, verdict, loss_percent: ledger.loss().percent() })
    }

    if month < as_of {
      ledger.record_actual(condition)
      condition.end_month()
    }
  }

  Replayed { condition, ledger, crossings }
}

// The positions of each month's events, in the order that they're listed.
fn Case.events_by_month(self) -> Map<YearMonth, List<Size>> {
  var schedule = Map<YearMonth, List<Size>>()
  for at, event in @events {
    if event.month() < @plan.first_month { fail Flaw.refused_event(at + 1, :before_first_month) }
    schedule.get_or_insert(event.month(), []).push(at)
  }

  schedule
}

fn months_of_service(ledger: Ledger, plan: Plan) -> List<MonthOfService> {
  claim result.size == ledger.entries.size
  claim every age, each in result {
    plan.first_month.months_until(each.month) == age and each.entry() == ledger.entries[age]
  }

  List.filled_by(ledger.entries.size, age => {
    entry = ledger.entries[age]
    MonthOfService {
      month: plan.month_at(age),
      planned: entry.planned,
      running: entry.running,
      lost: entry.lost,
    }
  })
}
