// The single further failures that would make the loss total, if they came in the current month.
import json { Json }
import ./condition { Condition }
import ./fuel { Kg }
import ./ledger { Ledger }
import ./policy { Policy }

// Both are empty if the loss is total already.
pub data Tipping {
  // The transponders, spares and arrays whose failure would be enough by itself.
  units: List<Text> = [],
  // The smallest loss of fuel that would be, if any would.
  fuel_kg: Kg? = none,
}

pub Tipping is Json { writes_null = true }

pub fn find(condition: Condition, ledger: Ledger, policy: Policy) -> Tipping {
  if policy.verdict(ledger.loss()) == :total { return Tipping {} }

  var units = List<Text>()
  for name, unit in condition.units {
    if condition.has_failed(unit) { continue }
    var worse = copy condition
    worse.fail_unit(unit) catch _ { panic("a unit that hasn't failed can") }
    if is_total(worse, ledger, policy) { units.push(name) }
  }

  Tipping { units, fuel_kg: least_fuel_loss(condition, ledger, policy) }
}

// Losing more fuel never lowers the loss, so a binary search finds the least that's enough.
fn least_fuel_loss(condition: Condition, ledger: Ledger, policy: Policy) -> Kg? {
  grams_left = condition.tank.left.units
  most_to_spare = grams_left.partition_point(grams => {
    var worse = copy condition
    worse.lose_fuel(Kg.units(grams + 1)) catch _ { panic("that much fuel is left") }
    not is_total(worse, ledger, policy)
  })

  if most_to_spare < grams_left { Kg.units(most_to_spare + 1) } else { none }
}

fn is_total(condition: Condition, ledger: Ledger, policy: Policy) -> Bool {
  var revised = copy ledger
  revised.record_forecast(condition)
  policy.verdict(revised.loss()) == :total
}
