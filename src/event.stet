// The failures and workarounds in a satellite's history. Each counts from the start of its month.
import json { Json }
import time { YearMonth }
import ./demand { Watts }
import ./fuel { Burn, Kg }

pub type Event =
  | failure(Failure)
  | switchover(Switchover)
  | power_loss(PowerChange)
  | power_recovery(PowerChange)
  | fuel_loss(FuelLoss)
  | burn_change(BurnChange)

pub Event is Json { tag = :member("type") }

// A transponder, a spare or an array stops working for good.
pub data Failure { month: YearMonth, unit: Text }
pub data Switchover { month: YearMonth, spare: Text, transponder: Text }
pub data PowerChange { month: YearMonth, array: Text, watts: Watts }
pub data FuelLoss { month: YearMonth, kg: Kg }
pub data BurnChange { month: YearMonth, monthly_burn_kg: Burn }

pub fn Event.month(self) -> YearMonth {
  match self {
    :failure(failure) => failure.month
    :switchover(switchover) => switchover.month
    :power_loss(change) | :power_recovery(change) => change.month
    :fuel_loss(loss) => loss.month
    :burn_change(change) => change.month
  }
}
