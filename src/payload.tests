// Transponders 0 to 2 and spares 0 and 1 are in the Ku band, and the last of each is in the C band.
fn sample() -> Payload {
  Payload(
    [
      Transponder { name: "K1", band: "Ku", watts: 300 },
      Transponder { name: "K2", band: "Ku", watts: 200 },
      Transponder { name: "K3", band: "Ku", watts: 100 },
      Transponder { name: "C1", band: "C", watts: 50 },
    ],
    [
      Spare { name: "KS1", band: "Ku" },
      Spare { name: "KS2", band: "Ku" },
      Spare { name: "CS1", band: "C" },
    ],
  )
}

test "a transponder is out of service until it's replaced, and again when its spare fails" {
  var payload = sample()
  payload.fail_transponder(1)
  expect payload.demand_in_service().needs == [50, 100, 300]
  payload.switch_over(0, 1)
  expect payload.demand_in_service().needs == [50, 100, 200, 300]
  payload.fail_spare(0)
  expect payload.demand_in_service().needs == [50, 100, 300]
  payload.switch_over(1, 1)
  expect payload.demand_in_service().needs == [50, 100, 200, 300]
}

test "an impossible switchover or failure is refused" {
  var payload = sample()
  expect payload.switch_over(0, 0) fails :transponder_in_service
  payload.fail_transponder(0)
  payload.fail_transponder(1)
  expect payload.switch_over(2, 0) fails :wrong_band
  payload.switch_over(0, 0)
  expect payload.switch_over(0, 1) fails :spare_in_use
  expect payload.switch_over(1, 0) fails :transponder_in_service
  payload.fail_spare(1)
  expect payload.switch_over(1, 1) fails :spare_failed
  expect payload.fail_spare(1) fails :already_failed
  expect payload.fail_transponder(each(0, 1)) fails :already_failed
}

test "idle spares go to the transponders in their band that need least" {
  var payload = sample()
  for transponder in 0..3 { payload.fail_transponder(transponder) }
  payload.use_idle_spares()
  expect payload.transponder_states == [:down, :replaced_by(1), :replaced_by(0), :working]
  expect payload.spare_states[2] == :idle
}

test "a recorded switchover stands, even if another would use less power" {
  var payload = sample()
  for transponder in 0..3 { payload.fail_transponder(transponder) }
  payload.switch_over(0, 0)
  payload.use_idle_spares()
  expect payload.demand_in_service().needs == [50, 100, 300]
}
