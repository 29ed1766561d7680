// The state of the whole satellite in one month, and what it can run then and later.
import ./demand { Demand, Watts, easier_needs_run_no_fewer, most_that_fit }
import ./event { Event }
import ./fuel { Kg, Tank }
import ./payload { Payload }
import ./refusal { Death, Refusal }
import ./satellite { Satellite, Unit }
import ./solar { ArrayState, watts_to_share }

part proofs/condition

pub type Condition {
  // The number of months since the first.
  pub readonly age: Size = 0,
  pub readonly units: Frozen<Map<Text, Unit>>,
  pub readonly payload: Payload,
  pub readonly arrays: List<ArrayState>,
  pub readonly tank: Tank,
  platform_watts: Watts,
}
  claim every _, unit in @units {
    unit.is_within(@payload.transponders.size, @payload.spares.size, @arrays.size)
  }

// One month's limits: how many transponders have working hardware, and how many of those have
// power.
pub data Capacity { working: Size, powered: Size, has_fuel: Bool } where powered <= working

pub fn Capacity.running(self) -> Size {
  if @has_fuel { @powered } else { 0 }
}

pub fn Condition.new(satellite: Satellite) -> Condition {
  // Every unit can fail, so the warning looks at all of them.
  claim if succeeds {
    satellite.transponders.all(each => result.can_fail(each.name))
      and satellite.spares.all(each => result.can_fail(each.name))
      and satellite.arrays.all(each => result.can_fail(each.name))
  }

  claim if succeeds { satellite.spells_each_band_one_way() }

  satellite.validate()
  Condition {
    units: Frozen.of(satellite.units()),
    payload: Payload(satellite.transponders, satellite.spares),
    arrays: satellite.arrays.map(array => ArrayState(array)),
    tank: Tank(satellite.fuel),
    platform_watts: satellite.platform_watts,
  }
}

// Spares absorb a failure if its band has an idle spare that no other transponder is waiting for.
// SPEC.md calls that "fully covered", but in the code a cover is always the policy's. The unit may
// be a transponder or a spare. They absorb a switchover if its band has an idle spare for every
// transponder that's waiting.
pub spec fn Condition.spares_absorb(self, event: Event) -> Bool {
  match event {
    :failure(failure) => @band_of(failure.unit) is some(band) and @payload.surplus(band) > 0
    :switchover(names) => @has_spares_for(names.transponder)
    else => false
  }
}

// Whether this unit's band has an idle spare for every transponder that's waiting.
pub spec fn Condition.has_spares_for(self, unit: Text) -> Bool {
  @band_of(unit) is some(band) and @payload.surplus(band) >= 0
}

// Whether the unit is this transponder itself, or the spare that replaces it.
pub spec fn Condition.serves(self, unit: Text, transponder: Text) -> Bool {
  :transponder(at) = @units.get(transponder) else return false
  unit == transponder
    or (@units.get(unit) is some(:spare(spare))
      and @payload.transponder_states.get(at) == :replaced_by(spare))
}

spec fn Condition.band_of(self, name: Text) -> Text? {
  match @units.get(name) {
    some(:transponder(at)) => @payload.transponders.get(at)?.band
    some(:spare(at)) => @payload.spares.get(at)?.band
    else => none
  }
}

// They differ at most in which units serve the same needs.
pub spec fn Condition.is_like(self, other: Condition) -> Bool {
  @payload.needs() == other.payload.needs()
    and @age == other.age
    and @arrays == other.arrays
    and @tank == other.tank
    and @platform_watts == other.platform_watts
}

// The event is taken to be in the current month.
pub fn Condition.apply(edit self, event: Event) {
  claim @age == old @age

  // Any unit can fail once, any fuel that's left can be lost, and a switchover joins what it names.
  claim match event {
    :failure(failure) =>
      succeeds == (old self).can_fail(failure.unit) and not @can_fail(failure.unit)
    :fuel_loss(loss) => if loss.kg <= old @tank.left {
      succeeds and identical(self, (old self).without_fuel(loss.kg))
    } else {
      fails
    }
    :switchover(names) => fails or @serves(names.spare, names.transponder)
    else => true
  }

  claim if succeeds and (old self).spares_absorb(event) {
    @is_like(old self)
      and every months: Size { @capacity_in(months) == (old self).capacity_in(months) }
  }

  // Only a recovery or a lower burn can help. Even a switchover is no better than standing in.
  claim if succeeds { (old self).is_as_sound_as(self) }

  // No event of any kind lowers a dead satellite's lost power or its burn.
  claim if succeeds and (old self).death() is not none { (old self).has_workarounds_of(self) }

  // It would win back no service, but would still lower an earlier cover's claim.
  if event is :power_recovery(_) | :burn_change(_) and @death() is some(death) {
    fail Refusal.satellite_dead(death)
  }

  match event {
    :failure(failure) => @fail_unit(@unit_named(failure.unit))
    :switchover(names) => {
      :spare(spare) = @unit_named(names.spare) else fail Refusal.not_a_spare(names.spare)
      :transponder(transponder) =
        @unit_named(names.transponder) else fail Refusal.not_a_transponder(names.transponder)
      @payload.switch_over(spare, transponder)
    }
    :power_loss(change) => @arrays[@array_named(change.array)].lose(change.watts, @age)
    :power_recovery(change) => @arrays[@array_named(change.array)].recover(change.watts)
    :fuel_loss(loss) => @lose_fuel(loss.kg)
    :burn_change(change) => @tank.change_burn(change.monthly_burn_kg)
  }
}

fn Condition.death(self) -> Death? {
  // A satellite that could still run anything, in any month, isn't dead.
  claim if result is not none {
    every months: Size { @running_in(months) == 0 }
  }

  if @tank.is_retired { return :ran_short }
  if @tank.left == 0 { return :empty_tank }
  if @arrays.all(array => array.has_failed) { :arrays_failed } else { none }
}

pub spec fn Condition.without_fuel(self, kg: Kg) -> Condition {
  Condition { ..self, tank: @tank.without(kg) }
}

pub fn Condition.lose_fuel(edit self, kg: Kg) { @tank.lose(kg) }

// Whether there's a unit with this name that hasn't failed yet.
pub spec fn Condition.can_fail(self, name: Text) -> Bool {
  match @units.get(name) {
    some(:transponder(at)) => @payload.transponder_states.get(at) == :working
    some(:spare(at)) => @payload.spare_states.get(at) is some(state) and state != :failed
    some(:array(at)) => @arrays.get(at) is some(array) and not array.has_failed
    none => false
  }
}

pub fn Condition.has_failed(self, unit: Unit) -> Bool {
  match unit {
    :transponder(at) => @payload.transponder_states[at] != :working
    :spare(at) => @payload.spare_states[at] == :failed
    :array(at) => @arrays[at].has_failed
  }
}

pub fn Condition.fail_unit(edit self, unit: Unit) {
  match unit {
    :transponder(at) => @payload.fail_transponder(at)
    :spare(at) => @payload.fail_spare(at)
    :array(at) => @arrays[at].fail_entirely()
  }
}

fn Condition.unit_named(self, name: Str) -> Unit {
  @units.get(name) else fail Refusal.unknown_unit(name)
}

fn Condition.array_named(self, name: Str) -> Size {
  :array(at) = @unit_named(name) else fail Refusal.not_an_array(name)
  at
}

// For the satellite as a cover found it or left it. The real one's workarounds help it, but no
// damage does harm.
pub fn Condition.take_workarounds(edit self, real: Condition) {
  require real.arrays.size == @arrays.size
  claim identical(self, (old self).with_workarounds(real))

  for at, array in real.arrays { @arrays[at].take_recoveries(array) }
  @tank.take_savings(real.tank)
}

pub spec fn Condition.with_workarounds(self, real: Condition) -> Condition {
  arrays = range_list(0, @arrays.size).map(at => {
    @arrays[at].with_recoveries(real.arrays.get(at) else @arrays[at])
  })

  Condition { ..self, arrays, tank: @tank.with_savings(real.tank) }
}

// Whether the real satellite has no workaround left for this one to take.
pub spec fn Condition.has_workarounds_of(self, real: Condition) -> Bool {
  @arrays.size == real.arrays.size
    and (every at, array in @arrays { array.with_recoveries(real.arrays[at]) == array })
    and @tank.with_savings(real.tank) == @tank
}

pub fn Condition.end_month(edit self) {
  // The forecast comes true if nothing happens.
  claim @age == old @age + 1
  claim every months: Size { @capacity_in(months) == (old self).capacity_in(months + 1) }

  @tank.end_month()
  @age += 1
}

// Claims can't call a function that edits, so they use these three. Each is none if it's refused.
pub fn intact(satellite: Satellite) -> Condition? {
  Condition(satellite) catch _ { return none }
}

pub fn Condition.after(take self, event: Event) -> Condition? {
  @apply(event) catch _ { return none }
  self
}

pub fn Condition.a_month_later(take self) -> Condition? {
  @end_month()
  self
}

// The capacity `months` from now if nothing else happens, on that month's own power and fuel.
pub spec fn Condition.capacity_in(self, months: Int) -> Capacity {
  needs = @payload.needs()
  Capacity {
    working: needs.size,
    powered: most_that_fit(needs, watts_to_share(@arrays, @platform_watts, @age + months)),
    has_fuel: @tank.lasts(months),
  }
}

pub spec fn Condition.running_in(self, months: Int) -> Int {
  capacity = @capacity_in(months)
  if capacity.has_fuel { capacity.powered } else { 0 }
}

// The capacity of `count` months from the current one, if nothing else fails and every idle spare
// that can help is used.
pub fn Condition.forecast(self, count: Size) -> List<Capacity> {
  claim result.size == count
  claim every months, capacity in result { capacity == @capacity_in(months) }

  demand = @payload.demand()
  List.filled_by(count, months => @capacity_after(months, demand))
}

fn Condition.capacity_after(self, months: Size, demand: Demand) -> Capacity {
  Capacity {
    working: demand.needs.size,
    powered: demand.most_that_run(solar.supply(@arrays, @platform_watts, @age + months)),
    has_fuel: months < @tank.months_left(),
  }
}
