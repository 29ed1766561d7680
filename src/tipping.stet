// The single further failures that would make the loss total, if they came in the current month.
import json { Json }
import ./condition { Condition }
import ./event { Event }
import ./fuel { Kg }
import ./ledger { Entry, Ledger, lost_under, missing, missing_under }
import ./policy { Policy }

part proofs/tipping

// Both are empty if the loss is total already, or the cover has ended.
pub data Tipping {
  // The transponders, spares and arrays whose failure would be enough by itself.
  units: List<Text> = [],
  // The smallest loss of fuel that would be, if any would.
  fuel_kg: Kg? = none,
}

pub Tipping is Json { writes_null = true }

pub spec fn is_total_under(entries: [Entry], condition: Condition, policy: Policy) -> Bool {
  lost_under(entries, condition) * 10_000
    >= policy.total_loss_percent.units * entries.sum(entry => entry.insured)
}

// Whether the warning names this event. It's only about failures and losses of fuel.
internal spec fn Tipping.warns_of(self, event: Event) -> Bool {
  match event {
    :failure(failure) => @units.has(failure.unit)
    :fuel_loss(loss) => @fuel_kg is some(least) and loss.kg >= least
    else => false
  }
}

// Of all the failures and losses of fuel that could come next, it names just those that would make
// the loss total.
internal spec fn Tipping.is_exact(
  self,
  entries: [Entry],
  condition: Condition,
  policy: Policy,
) -> Bool {
  every event: Event {
    if event is :failure(_) | :fuel_loss(_) and condition.after(event) is some(worse) {
      @warns_of(event) == is_total_under(entries, worse, policy)
    } else {
      true
    }
  }
}

// It names no unit that has failed already, and no more fuel than is left.
internal spec fn Tipping.is_possible(self, condition: Condition) -> Bool {
  (@fuel_kg else 0) <= condition.tank.left and every name in @units { condition.can_fail(name) }
}

pub fn find(condition: Condition, ledger: Ledger, policy: Policy) -> Tipping {
  proved require ledger.has_forecast(condition)
  claim result.is_possible(condition)
  claim if policy.verdict(ledger.loss()) == :total {
    result.units.is_empty() and result.fuel_kg is none
  } else {
    result.is_exact(ledger.entries, condition, policy)
  }

  if policy.verdict(ledger.loss()) == :total { return Tipping {} }

  Tipping {
    units: critical_units(condition, ledger, policy),
    fuel_kg: least_fuel_loss(condition, ledger, policy),
  }
}

fn critical_units(condition: Condition, ledger: Ledger, policy: Policy) -> List<Text> {
  claim every name in result { condition.can_fail(name) }

  claim every event: Event {
    if event is :failure(failure) and condition.after(event) is some(worse) {
      result.has(failure.unit) == is_total_under(ledger.entries, worse, policy)
    }
  }

  var units = List<Text>()
  for name, unit in condition.units {
    invariant every each in units { not _rest.has(each) and condition.can_fail(each) }

    invariant every event: Event {
      if event is :failure(failure)
          and not _rest.has(failure.unit)
          and condition.after(event) is some(worse) {
        units.has(failure.unit) == is_total_under(ledger.entries, worse, policy)
      }
    }

    if condition.has_failed(unit) { continue }
    var worse = copy condition
    worse.fail_unit(unit) catch _ { panic("a unit that hasn't failed can") }
    if is_total(worse, ledger, policy) { units.push(name) }
  }

  units
}

// Losing more fuel never lowers the loss, so a binary search finds the least that's enough.
fn least_fuel_loss(condition: Condition, ledger: Ledger, policy: Policy) -> Kg? {
  proved require not is_total_under(ledger.entries, condition, policy)
  claim (result else 0) <= condition.tank.left
  claim every kg: Kg {
    if kg <= condition.tank.left {
      is_total_under(ledger.entries, condition.without_fuel(kg), policy)
        == (result is some(least) and kg >= least)
    }
  }

  var too_little: Kg = 0, enough = condition.tank.left
  if not is_total_without(enough, condition, ledger, policy) {
    proof verdicts_on_either_side(ledger.entries, condition, policy, enough)
    return none
  }

  while enough - too_little > 0.001 {
    invariant not is_total_under(ledger.entries, condition.without_fuel(too_little), policy)
    invariant is_total_under(ledger.entries, condition.without_fuel(enough), policy)

    middle = too_little + Kg.units((enough - too_little).units / 2)
    if is_total_without(middle, condition, ledger, policy) {
      enough = middle
    } else {
      too_little = middle
    }
  }

  proof verdicts_on_either_side(ledger.entries, condition, policy, too_little)
  proof verdicts_on_either_side(ledger.entries, condition, policy, enough)
  enough
}

fn is_total_without(kg: Kg, condition: Condition, ledger: Ledger, policy: Policy) -> Bool {
  claim result == is_total_under(ledger.entries, condition.without_fuel(kg), policy)

  var worse = copy condition
  worse.lose_fuel(kg) catch _ { panic("that much fuel is left") }
  is_total(worse, ledger, policy)
}

fn is_total(condition: Condition, ledger: Ledger, policy: Policy) -> Bool {
  claim result == is_total_under(ledger.entries, condition, policy)

  var revised = copy ledger
  revised.record_forecast(condition)
  proof forecast_gives_the_loss(ledger, revised, condition)
  policy.verdict(revised.loss()) == :total
}
