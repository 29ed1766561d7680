import random
import ./event { Event }
import ./model
import ./random_cases
import ./samples { failure, fuel_loss, month, sample_case, switchover }
import ./standing { Case, assess }

fn tipping_after(events: [Event], as_of: Int) -> Tipping {
  assess(sample_case(events), month(as_of)).tipping
}

test "a new satellite is one array, or most of its fuel, from a total loss" {
  expect tipping_after([], as_of: 1) == Tipping { units: ["north"], fuel_kg: 18.001 }
}

test "a transponder is safe while it has a spare, and then the spare is what matters" {
  half_gone = [failure(1, "C1"), failure(1, "C2")]
  expect tipping_after(half_gone, as_of: 1).units == ["north"]
  expect tipping_after(half_gone + [failure(1, "K1")], as_of: 1).units == ["K2", "KS", "north"]
  expect tipping_after(half_gone + [failure(1, "K1"), switchover(1, "KS", "K1")], as_of: 1).units
    == ["K2", "KS", "north"]
}

test "there's no warning once the loss is total, or when too little life is left to lose" {
  expect tipping_after([failure(1, "north")], as_of: 1) == Tipping {}
  expect tipping_after([], as_of: each(4, 11)) == Tipping {}
}

fn would_be_total(take case: Case, event: Event, as_of: Int) -> Bool {
  case.events.push(event)
  model.is_possible(case, as_of) and model.outcome(case, as_of).verdict == :total
}

test "the warning is what trying every failure in the model finds" (seed: u64) {
  var rng = random.new(seed)
  for (case, as_of) in random_cases.histories(edit rng) { compare_with_model(case, as_of) }
}

// Once the cover has ended, the model finds that no failure would do it.
test "the warning under a cover is what the model finds too" (seed: u64) {
  var rng = random.new(seed)
  for (case, as_of) in random_cases.covered_histories(edit rng) { compare_with_model(case, as_of) }
}

fn compare_with_model(case: Case, as_of: Int) {
  var expected = Tipping {}
  if model.outcome(case, as_of).verdict != :total {
    names = case.satellite.transponders.map(each => copy each.name)
      + case.satellite.spares.map(each => copy each.name)
      + case.satellite.arrays.map(each => copy each.name)
    expected.units = names.filter(name => would_be_total(case, failure(as_of, name), as_of))

    for grams in 1..=case.satellite.fuel.kg.units {
      if would_be_total(case, fuel_loss(as_of, Kg.units(grams)), as_of) {
        expected.fuel_kg = Kg.units(grams)
        break
      }
    }
  }

  expect assess(case, month(as_of)).tipping == expected
}
