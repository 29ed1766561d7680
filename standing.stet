// The library, as another project sees it: `assess`, and the types that it takes and returns.
pub module

import time { YearMonth }
import ./src/cover
import ./src/demand
import ./src/event
import ./src/flaw
import ./src/fuel
import ./src/payload
import ./src/payment
import ./src/plan
import ./src/policy
import ./src/refusal
import ./src/satellite
import ./src/solar
import ./src/standing
import ./src/tipping

// Reports the standing in the month `as_of`, leaving out later events. Without it, the month is
// that of the latest event or payment, or the cover's first if that's later.
pub fn assess(case: Case, as_of: YearMonth? = none) -> Standing fails Flaw {
  // So all that's proved of that function holds of this one.
  claim if succeeds {
    standing.assess(case, as_of) returns inner and result == inner
  }

  standing.assess(case, as_of)
}

// A case and its parts.
pub type Case = standing.Case
pub type Satellite = satellite.Satellite
pub type Transponder = payload.Transponder
pub type Spare = payload.Spare
pub type SolarArray = solar.SolarArray
pub type Fuel = fuel.Fuel
pub type Plan = plan.Plan
pub type Step = plan.Step
pub type Policy = policy.Policy
pub type Cover = cover.Cover
pub type Payment = payment.Payment

// Its events.
pub type Event = event.Event
pub type Failure = event.Failure
pub type Switchover = event.Switchover
pub type PowerChange = event.PowerChange
pub type FuelLoss = event.FuelLoss
pub type BurnChange = event.BurnChange

// The answer and its parts.
pub type Standing = standing.Standing
pub type CoverSummary = cover.CoverSummary
pub type Loss = policy.Loss
pub type Verdict = policy.Verdict
pub type Settlement = policy.Settlement
pub type Crossing = standing.Crossing
pub type Tipping = tipping.Tipping
pub type MonthOfService = standing.MonthOfService
pub type Shortfall = plan.Shortfall

// Why a case, or one of its events, is refused.
pub type Flaw = flaw.Flaw
pub type Refusal = refusal.Refusal
pub type Death = refusal.Death

// Quantities.
pub type Money = policy.Money
pub type Percent = policy.Percent
pub type TotalLossPercent = policy.TotalLossPercent
pub type Watts = demand.Watts
pub type Need = payload.Need
pub type Kg = fuel.Kg
pub type Burn = fuel.Burn
pub type Life = plan.Life
