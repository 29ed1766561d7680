// The fuel that keeps the satellite in position. Nothing runs in a month that it can't last out.
import json { Json }
import ./refusal { Refusal }

pub type Kg = Decimal(3) where it >= 0
pub type Burn = Kg where it > 0

pub data Fuel is Json { kg: Kg, monthly_burn_kg: Burn }

// `left` is the fuel at the start of the current month. A satellite that has once run short is
// retired, and a later saving doesn't bring it back.
pub type Tank { pub readonly left: Kg, burn: Burn, pub readonly is_retired: Bool = false }

pub fn Tank.new(fuel: Fuel) -> Tank { Tank { left: fuel.kg, burn: fuel.monthly_burn_kg } }

// Whether it holds the whole burn of the current month, and of `months` more.
pub spec fn Tank.lasts(self, months: Int) -> Bool {
  not @is_retired and (months + 1) * @burn.units <= @left.units
}

// This counts the current month.
pub fn Tank.months_left(self) -> Int {
  claim every months: Size { (months < result) == @lasts(months) }

  if @is_retired { 0 } else { @left.units / @burn.units }
}

pub fn Tank.end_month(edit self) {
  // The forecast comes true: time passing neither gains nor loses a month of flight.
  claim @months_left() == max((old self).months_left() - 1, 0)

  if @months_left() == 0 { @is_retired = true } else { @left -= @burn }
}

pub spec fn Tank.without(self, kg: Kg) -> Tank { Tank { ..self, left: max(@left - kg, 0) } }

pub fn Tank.lose(edit self, kg: Kg) {
  claim succeeds == (kg <= old @left)
  claim if succeeds { self == (old self).without(kg) }
  claim @months_left() <= (old self).months_left()

  if kg > @left { fail Refusal.more_than_fuel_left(@left) }
  @left -= kg
}

pub fn Tank.change_burn(edit self, burn: Burn) { @burn = burn }

// Counts the burn as no more than the real tank's.
pub fn Tank.take_savings(edit self, real: Tank) { @burn = min(@burn, real.burn) }

pub spec fn Tank.with_savings(self, real: Tank) -> Tank {
  if real.burn < @burn { Tank { ..self, burn: real.burn } } else { self }
}

// Apart from its burn.
pub spec fn Tank.is_as_sound_as(self, other: Tank) -> Bool {
  other.is_retired or (not @is_retired and @left >= other.left)
}

test "only whole months of fuel count" {
  var tank = Tank(Fuel { kg: 10, monthly_burn_kg: 2.5 })
  expect tank.months_left() == 4
  tank.lose(0.001)
  expect tank.months_left() == 3
  tank.end_month()
  expect tank.lose(7.5) fails :more_than_fuel_left(7.499)
}

test "a lower burn stretches the fuel, unless the satellite has been retired" {
  var tank = Tank(Fuel { kg: 5, monthly_burn_kg: 3 })
  tank.end_month()
  var in_time = copy tank
  in_time.change_burn(1)
  expect in_time.months_left() == 2
  tank.end_month()
  tank.change_burn(1)
  expect tank.months_left() == 0
}
