// The power that the solar arrays leave for transponders, as they age and are damaged.
import json { Json }
import ./demand { Watts }
import ./refusal { Refusal }

// `watts` is the output in the first month. Each later month's is lower by `monthly_decay_watts`.
pub data SolarArray is Json { name: Text, watts: Watts, monthly_decay_watts: Watts = 0 }

pub type ArrayState {
  pub readonly design: SolarArray,
  lost: Watts = 0,
  pub readonly has_failed: Bool = false,
}

pub fn ArrayState.new(design: SolarArray) -> ArrayState { ArrayState { design } }

// `age` is the number of months since the first.
pub spec fn ArrayState.watts_at(self, age: Int) -> Int {
  if @has_failed {
    0
  } else {
    max(@design.watts - @design.monthly_decay_watts * age - @lost, 0)
  }
}

pub fn ArrayState.output(self, age: Size) -> Watts {
  claim result == @watts_at(age) and result <= @design.watts

  if @has_failed { return 0 }
  Int(max(i128(@design.watts) - @lost - i128(@design.monthly_decay_watts) * age, 0))
}

pub fn ArrayState.fail_entirely(edit self) {
  if @has_failed { fail Refusal.already_failed }
  @has_failed = true
}

pub fn ArrayState.lose(edit self, watts: Watts, age: Size) {
  if @has_failed { fail Refusal.already_failed }
  if watts > @output(age) { fail Refusal.more_than_output(@output(age)) }
  @lost += watts
}

// A workaround can win back what `lose` took, but not what ageing did.
pub fn ArrayState.recover(edit self, watts: Watts) {
  if @has_failed { fail Refusal.already_failed }
  if watts > @lost { fail Refusal.more_than_power_lost(@lost) }
  @lost -= watts
}

// Counts the lost power as no more than the real array's.
pub fn ArrayState.take_recoveries(edit self, real: ArrayState) { @lost = min(@lost, real.lost) }

pub spec fn ArrayState.with_recoveries(self, real: ArrayState) -> ArrayState {
  if real.lost < @lost { ArrayState { ..self, lost: real.lost } } else { self }
}

// Apart from the power that it has lost, which a workaround can win back.
pub spec fn ArrayState.is_as_sound_as(self, other: ArrayState) -> Bool {
  @design == other.design and (other.has_failed or not @has_failed)
}

// The platform, which keeps the satellite alive, is served before any transponder.
pub spec fn watts_to_share(arrays: [ArrayState], platform_watts: Watts, age: Int) -> Int {
  max(arrays.sum(array => array.watts_at(age)) - platform_watts, 0)
}

pub fn supply(arrays: [ArrayState], platform_watts: Watts, age: Size) -> Watts {
  claim result == watts_to_share(arrays, platform_watts, age)

  max(arrays.sum(array => array.output(age)) - platform_watts, 0)
}

fn sample() -> ArrayState {
  ArrayState(SolarArray { name: "north", watts: 1000, monthly_decay_watts: 10 })
}

test "an array's output falls with age, and stops at zero" {
  expect [0, 1, 100, 101].map(age => sample().output(age)) == [1000, 990, 0, 0]
}

test "an array can't lose more than it gives, or recover more than it lost" {
  var array = sample()
  expect array.lose(901, age: 10) fails :more_than_output(900)
  array.lose(300, age: 10)
  expect array.recover(301) fails :more_than_power_lost(300)
  array.recover(100)
  expect array.output(10) == 700
}

test "a failed array gives nothing, for good" {
  var array = sample()
  array.lose(100, age: 0)
  array.fail_entirely()
  expect array.output(0) == 0
  expect array.recover(100) fails :already_failed
  expect array.lose(0, age: 0) fails :already_failed
  expect array.fail_entirely() fails :already_failed
}

test "transponders get what the platform leaves" {
  expect [0, 50, 90].map(age => supply([sample(), sample()], 400, age)) == [1600, 600, 0]
}
