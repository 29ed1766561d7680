// A sample satellite and its events, for the tests of the library. Month 1 is 2030-01.
import time { YearMonth }
import ./cover { Cover }
import ./demand { Watts }
import ./event { BurnChange, Event, Failure, FuelLoss, PowerChange, Switchover }
import ./fuel { Burn, Fuel, Kg }
import ./payload { Spare, Transponder }
import ./plan { Plan }
import ./policy { Policy }
import ./satellite { Satellite }
import ./solar { SolarArray }
import ./standing { Case }

pub fn month(number: Int) -> YearMonth {
  YearMonth { year: 2030, month: 1 }.plus_months(number - 1) else panic("it's in the calendar")
}

pub fn number_of(calendar_month: YearMonth) -> Int { month(1).months_until(calendar_month) + 1 }

// It has exactly the power for its four transponders, and fuel for 12 months.
pub fn sample_satellite() -> Satellite {
  Satellite {
    name: "Sample",
    transponders: [
      Transponder { name: "K1", band: "Ku", watts: 100 },
      Transponder { name: "K2", band: "Ku", watts: 100 },
      Transponder { name: "C1", band: "C", watts: 100 },
      Transponder { name: "C2", band: "C", watts: 100 },
    ],
    spares: [Spare { name: "KS", band: "Ku" }],
    arrays: [SolarArray { name: "north", watts: 300 }, SolarArray { name: "south", watts: 200 }],
    platform_watts: 100,
    fuel: Fuel { kg: 24, monthly_burn_kg: 2 },
  }
}

// The plan has 40 transponder-months, and each is worth 100.
pub fn sample_case(events: [Event]) -> Case {
  Case {
    satellite: sample_satellite(),
    plan: Plan { first_month: month(1), life_months: 10 },
    policy: Policy { sum_insured: 4000, deductible_percent: 10, total_loss_percent: 75 },
    events,
  }
}

pub fn with_cover(take case: Case, from: Int, to: Int) -> Case {
  case.policy.cover = Cover { from: month(from), to: month(to) }
  case
}

pub fn without_cover(take case: Case) -> Case {
  case.policy.cover = none
  case
}

pub fn with_event(case: Case, event: Event) -> Case {
  Case { ..case, events: case.events + [event] }
}

pub fn failure(number: Int, unit: Str) -> Event { :failure(Failure { month: month(number), unit }) }

pub fn switchover(number: Int, spare: Str, transponder: Str) -> Event {
  :switchover(Switchover { month: month(number), spare, transponder })
}

pub fn power_loss(number: Int, array: Str, watts: Watts) -> Event {
  :power_loss(PowerChange { month: month(number), array, watts })
}

pub fn power_recovery(number: Int, array: Str, watts: Watts) -> Event {
  :power_recovery(PowerChange { month: month(number), array, watts })
}

pub fn fuel_loss(number: Int, kg: Kg) -> Event { :fuel_loss(FuelLoss { month: month(number), kg }) }

pub fn burn_change(number: Int, monthly_burn_kg: Burn) -> Event {
  :burn_change(BurnChange { month: month(number), monthly_burn_kg })
}
