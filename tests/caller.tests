// These tests import the library by name, so they see only what another project would.
import json
import standing {
  BurnChange, Case, Cover, CoverSummary, Crossing, Failure, Fuel, FuelLoss, Loss, Money,
  MonthOfService, Payment, Plan, Policy, PowerChange, Satellite, Settlement, Shortfall, SolarArray,
  Spare, Standing, Step, Switchover, Tipping, Transponder,
}
import time { YearMonth }

const aurora: [u8] = embed "../examples/aurora.json"

fn payable_now(case_json: [u8]) -> Money {
  standing.assess(json.decode_strict<Case>(case_json)).settlement.payable
}

test "another project can assess a case that it reads from JSON" {
  expect payable_now(aurora) == 53_846_153.85
}

const january = YearMonth { year: 2030, month: 1 }
const february = YearMonth { year: 2030, month: 2 }

// It has every part of a case, and every kind of event.
fn built_in_code() -> Case {
  Case {
    satellite: Satellite {
      name: "Pair",
      transponders: [
        Transponder { name: "K", band: "Ku", watts: 100 },
        Transponder { name: "C", band: "C", watts: 100 },
      ],
      spares: [Spare { name: "KS", band: "Ku" }],
      arrays: [SolarArray { name: "wing", watts: 300 }],
      platform_watts: 100,
      fuel: Fuel { kg: 4, monthly_burn_kg: 2 },
    },
    plan: Plan {
      first_month: january,
      life_months: 2,
      steps: [Step { from: february, transponders: 1 }],
    },
    policy: Policy { sum_insured: 300, deductible_percent: 0, total_loss_percent: 60 },
    events: [
      :failure(Failure { month: january, unit: "K" }),
      :switchover(Switchover { month: january, spare: "KS", transponder: "K" }),
      :power_loss(PowerChange { month: january, array: "wing", watts: 200 }),
      :power_recovery(PowerChange { month: january, array: "wing", watts: 100 }),
      :fuel_loss(FuelLoss { month: january, kg: 1 }),
      :burn_change(BurnChange { month: january, monthly_burn_kg: 1 }),
    ],
    payments: [Payment { month: february, amount: 40 }],
  }
}

test "another project can build a whole case in code, and read the whole answer" {
  expect standing.assess(built_in_code(), january) == Standing {
    satellite: "Pair",
    as_of: january,
    loss: Loss { lost: 1, planned: 3 },
    loss_percent: 33.33,
    verdict: :partial,
    settlement: Settlement { owed: 100, paid: 0, paid_later: 40, payable: 60, overpaid: 0 },
    crossings: [Crossing { month: january, verdict: :partial, loss_percent: 33.33 }],
    tipping: Tipping { units: ["wing"], fuel_kg: 1.001 },
    months: [
      MonthOfService { month: january, planned: 2, running: 1, lost: Shortfall { power: 1 } },
      MonthOfService { month: february, planned: 1, running: 1, lost: Shortfall {} },
    ],
  }
}

test "another project can give a cover, and read what it excludes" {
  var case = built_in_code()
  case.policy.cover = Cover { from: february, to: february }
  expect standing.assess(case).cover == CoverSummary { from: february, to: february, excluded: 0 }
}

test "another project can tell why a case is refused" {
  var case = built_in_code()
  case.events.push(:failure(Failure { month: february, unit: "K" }))
  expect standing.assess(case) fails flaw
    and flaw == :refused_event(7, :already_failed)
    and flaw.message() == "event 7: that unit has already failed"
}
