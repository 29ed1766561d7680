import ./samples {
  burn_change, failure, fuel_loss, power_loss, power_recovery, sample_satellite, switchover,
}

fn after(events: [Event]) -> Condition {
  var condition = Condition(sample_satellite())
  for event in events { condition.apply(event) }
  condition
}

fn running(condition: Condition) -> List<Size> {
  condition.forecast(3).map(capacity => capacity.running())
}

test "a spare counts from the current month on, whether it's idle or switched in" {
  expect running(after([failure(1, "K1")])) == [4, 4, 4]
  expect running(after([failure(1, "K1"), switchover(1, "KS", "K1")])) == [4, 4, 4]
}

test "each kind of event changes what can run" {
  expect running(after([failure(1, "C1")])) == [3, 3, 3]
  expect running(after([failure(1, "KS"), failure(1, "K1")])) == [3, 3, 3]
  expect running(after([failure(1, "north")])) == [1, 1, 1]
  expect running(after([power_loss(1, "south", 101)])) == [2, 2, 2]
  expect running(after([power_loss(1, "south", 101), power_recovery(1, "south", 1)])) == [3, 3, 3]
  expect running(after([fuel_loss(1, 21)])) == [4, 0, 0]
  expect running(after([fuel_loss(1, 21), burn_change(1, 1.5)])) == [4, 4, 0]
}

test "an event has to name a unit of the right kind" {
  expect after([failure(1, "k1")]) fails Refusal.unknown_unit("k1")
  expect after([switchover(1, "K2", "K1")]) fails Refusal.not_a_spare("K2")
  expect after([switchover(1, "KS", "KS")]) fails Refusal.not_a_transponder("KS")
  expect after([power_loss(1, "K1", 5)]) fails Refusal.not_an_array("K1")
}

test "a flawed satellite is refused" {
  expect Condition(Satellite { ..sample_satellite(), transponders: [] }) fails :no_transponders

  var repeated = sample_satellite()
  repeated.arrays[0].name = "K1"
  expect Condition(repeated) fails :repeated_name("K1")

  var misspelled = sample_satellite()
  misspelled.spares[0].band = "KU"
  expect Condition(misspelled) fails :spare_without_band("KS")

  var huge = sample_satellite()
  huge.arrays[0].watts = Int.max_value()
  expect Condition(huge) fails :too_much_power
}
