// A slow model of the rules, and random cases to try it on. It shares only data types with the
// library. Months are numbered from 1, as in samples.tests.
import random
import ./event { Event }
import ./fuel { Fuel, Kg }
import ./payload { Spare, Transponder }
import ./plan { Plan, Step }
import ./policy { Money, Percent, Policy, Verdict }
import ./samples { burn_change, failure, fuel_loss, month, power_loss, power_recovery, switchover }
import ./satellite { Satellite }
import ./solar { SolarArray }
import ./standing { Case }

data Facts {
  failed: Set<Text> = Set(),
  // Each spare that was ever switched in, and its transponder.
  switched: Map<Text, Text> = Map(),
  watts_lost: Map<Text, Int> = Map(),
  grams: Int,
  burn: Int,
  has_fuel: Bool = true,
}

// The facts in month `number`, given the events up to `as_of`. None if an event is impossible.
fn facts_in(case: Case, number: Int, as_of: Int) -> Facts? {
  fuel = case.satellite.fuel
  var facts = Facts { grams: fuel.kg.units, burn: fuel.monthly_burn_kg.units }
  for now in 1..=number {
    for event in case.events {
      if now <= as_of and event.month() == month(now) and not facts.learn(case, event, now) {
        return none
      }
    }

    if facts.grams < facts.burn { facts.has_fuel = false }
    if facts.has_fuel and now < number { facts.grams -= facts.burn }
  }

  facts
}

fn Facts.learn(edit self, case: Case, event: Event, now: Int) -> Bool {
  match event {
    :failure(it) => {
      if @failed.has(it.unit) { return false }
      @failed.add(it.unit)
    }
    :switchover(it) => {
      spare_band = case.satellite.spares.first_where(each => each.name == it.spare)?.band
      band = case.satellite.transponders.first_where(each => each.name == it.transponder)?.band
      if spare_band != band or not @is_idle(it.spare) or @works(it.transponder) { return false }
      @switched[it.spare] = it.transponder
    }
    :power_loss(it) => {
      array = case.satellite.arrays.first_where(each => each.name == it.array) else return false
      if @failed.has(it.array) or it.watts > @output(array, now) { return false }
      @watts_lost.get_or_insert(it.array, 0) += it.watts
    }
    :power_recovery(it) => {
      if @failed.has(it.array) or it.watts > (@watts_lost.get(it.array) else 0) { return false }
      @watts_lost.get_or_insert(it.array, 0) -= it.watts
    }
    :fuel_loss(it) => {
      if it.kg.units > @grams { return false }
      @grams -= it.kg.units
    }
    :burn_change(it) => @burn = it.monthly_burn_kg.units
  }

  true
}

fn Facts.is_idle(self, spare: Str) -> Bool { not @failed.has(spare) and not @switched.has(spare) }

fn Facts.works(self, name: Str) -> Bool {
  not @failed.has(name)
    or @switched.any((spare, served) => served == name and not @failed.has(spare))
}

fn Facts.output(self, array: SolarArray, now: Int) -> Int {
  if @failed.has(array.name) { return 0 }
  max(array.watts - array.monthly_decay_watts * (now - 1) - (@watts_lost.get(array.name) else 0), 0)
}

pub fn is_possible(case: Case, as_of: Int) -> Bool { facts_in(case, as_of, as_of) is not none }

// Tries every set of transponders, and returns the size of the largest that can run.
pub fn running(case: Case, number: Int, as_of: Int) -> Int {
  facts = facts_in(case, number, as_of) else panic("the case is possible")
  if not facts.has_fuel { return 0 }

  satellite = case.satellite
  watts = satellite.arrays.sum(array => facts.output(array, number)) - satellite.platform_watts
  var most = 0
  for choice in 0..(1 << satellite.transponders.size) {
    var count = 0, needed = 0, spares_needed = [0, 0]
    for at, transponder in satellite.transponders {
      if ((choice >> at) & 1) == 0 { continue }
      count += 1
      needed += transponder.watts
      if not facts.works(transponder.name) { spares_needed[Int(transponder.band == "Ku")] += 1 }
    }

    if count <= most or needed > watts { continue }
    idle = satellite.spares.filter(spare => number >= as_of and facts.is_idle(spare.name))
    if spares_needed[0] <= idle.count(spare => spare.band == "C")
        and spares_needed[1] <= idle.count(spare => spare.band == "Ku") {
      most = count
    }
  }

  most
}

pub data Outcome { lost: Int, planned: Int, verdict: Verdict, cents_owed: Int }

pub fn outcome(case: Case, as_of: Int) -> Outcome {
  var lost = 0, planned = 0
  for number in 1..=case.plan.life_months {
    step = case.plan.steps.last_where(each => each.from <= month(number))
    count = step?.transponders else case.satellite.transponders.size
    planned += count
    lost += max(count - running(case, number, as_of), 0)
  }

  cents = case.policy.sum_insured.units
  if lost * 10_000 >= case.policy.total_loss_percent.units * planned {
    return Outcome { lost, planned, verdict: :total, cents_owed: cents }
  }

  above = lost * 10_000 - case.policy.deductible_percent.units * planned
  if above <= 0 {
    return Outcome { lost, planned, verdict: :within_deductible, cents_owed: 0 }
  }

  Outcome { lost, planned, verdict: :partial, cents_owed: cents * above / (planned * 10_000) }
}

pub const life = 6

// A case with no events. Its margins are thin, so that most failures matter.
pub fn random_case(edit rng: random.Rng) -> Case {
  var satellite = Satellite {
    name: "Random",
    transponders: [],
    arrays: [],
    platform_watts: rng.below(3),
    fuel: Fuel { kg: Kg.units(3 * life + rng.below(4)), monthly_burn_kg: 0.003 },
  }

  for at, band in ["C", "Ku", "C", "Ku", "Ku"] {
    satellite.transponders.push(Transponder { name: "T{at}", band, watts: 1 + rng.below(4) })
  }

  for at in 0..rng.below(4) {
    satellite.spares.push(Spare { name: "S{at}", band: if rng.below(3) == 0 { "C" } else { "Ku" } })
  }

  needed = satellite.platform_watts + satellite.transponders.sum(each => Int(each.watts))
  for at in 0..2 {
    decay = rng.below(2)
    watts = needed.ceil_div(2) + decay * (life - 1) + rng.below(2)
    satellite.arrays.push(SolarArray { name: "A{at}", watts, monthly_decay_watts: decay })
  }

  var plan = Plan { first_month: month(1), life_months: life }
  if rng.below(2) == 0 {
    plan.steps.push(Step { from: month(2 + rng.below(life - 1)), transponders: rng.below(6) })
  }

  policy = Policy {
    sum_insured: Money.units(rng.below(1_000_000)),
    deductible_percent: Percent(10 * rng.below(3)),
    total_loss_percent: Percent(30 + 10 * rng.below(8)),
  }

  Case { satellite, plan, policy }
}

// It names units of the right kind, but may be impossible.
pub fn random_event(edit rng: random.Rng, satellite: Satellite, number: Int) -> Event {
  transponder = "T{rng.below(5)}"
  array = "A{rng.below(2)}"
  spare = rng.choice(satellite.spares)?.name
  match (rng.below(20), spare) {
    (0..=6, some(name)) => switchover(number, name, transponder)
    (7..=8, some(name)) => failure(number, name)
    (9, _) => if rng.below(2) == 0 {
      failure(number, array)
    } else {
      power_recovery(number, array, 1)
    }
    (10..=11, _) => power_loss(number, array, rng.below(8))
    (12, _) => fuel_loss(number, Kg.units(rng.below(10)))
    (13, _) => burn_change(number, Kg.units(1 + rng.below(4)))
    else => failure(number, transponder)
  }
}

// A case with possible events up to the month `as_of`.
pub fn random_history(edit rng: random.Rng, as_of: Int) -> Case {
  var case = random_case(edit rng)
  for number in 1..=as_of {
    for _ in 0..rng.below(6) {
      case.events.push(random_event(edit rng, case.satellite, number))
      if not is_possible(case, number) { _ = case.events.pop() }
    }
  }

  case
}
