// A slow model of the rules, which random_cases.tests makes cases for. It shares only data types
// with the library. Months are numbered from 1, as in samples.tests.
import time { YearMonth }
import ./cover { Cover }
import ./event { Event }
import ./plan { Shortfall }
import ./policy { Verdict }
import ./samples { month, number_of }
import ./satellite { Satellite }
import ./solar { SolarArray }
import ./standing { Case }

data Facts {
  failed: Set<Text> = Set(),
  // Each spare that was ever switched in, and its transponder.
  switched: Map<Text, Text> = Map(),
  watts_lost: Map<Text, Int> = Map(),
  grams: Int,
  burn: Int,
  has_fuel: Bool = true,
}

// The facts in month `number`, given the events up to `as_of`. None if an event is impossible.
// They're the real satellite's, except that after the month `cutoff`, only its workarounds count.
fn facts_in(case: Case, number: Int, as_of: Int, cutoff: YearMonth? = none) -> Facts? {
  fuel = case.satellite.fuel
  var facts = Facts { grams: fuel.kg.units, burn: fuel.monthly_burn_kg.units }
  for now in 1..=number {
    if now <= as_of and cutoff is some(last) and month(now) > last {
      real = try facts_in(case, now, now)
      for array, watts in real.watts_lost {
        facts.watts_lost[array] = min(facts.watts_lost.get(array) else 0, watts)
      }

      facts.burn = min(facts.burn, real.burn)
    } else {
      for event in case.events {
        if now <= as_of and event.month() == month(now) and not facts.learn(case, event, now) {
          return none
        }
      }
    }

    if facts.grams < facts.burn { facts.has_fuel = false }
    if facts.has_fuel and now < number { facts.grams -= facts.burn }
  }

  facts
}

fn Facts.learn(edit self, case: Case, event: Event, now: Int) -> Bool {
  // `has_fuel` is still as the month before left it.
  is_alive =
    @has_fuel and @grams > 0 and case.satellite.arrays.any(each => not @failed.has(each.name))
  match event {
    :failure(it) => {
      if @failed.has(it.unit) { return false }
      @failed.add(it.unit)
    }
    :switchover(it) => {
      spare_band = case.satellite.spares.first_where(each => each.name == it.spare)?.band
      band = case.satellite.transponders.first_where(each => each.name == it.transponder)?.band
      if spare_band != band or not @is_idle(it.spare) or @works(it.transponder) { return false }
      @switched[it.spare] = it.transponder
    }
    :power_loss(it) => {
      array = case.satellite.arrays.first_where(each => each.name == it.array) else return false
      if @failed.has(it.array) or it.watts > @output(array, now) { return false }
      @watts_lost.get_or_insert(it.array, 0) += it.watts
    }
    :power_recovery(_) | :burn_change(_) if not is_alive => return false
    :power_recovery(it) => {
      if @failed.has(it.array) or it.watts > (@watts_lost.get(it.array) else 0) { return false }
      @watts_lost.get_or_insert(it.array, 0) -= it.watts
    }
    :fuel_loss(it) => {
      if it.kg.units > @grams { return false }
      @grams -= it.kg.units
    }
    :burn_change(it) => @burn = it.monthly_burn_kg.units
  }

  true
}

fn Facts.is_idle(self, spare: Str) -> Bool { not @failed.has(spare) and not @switched.has(spare) }

fn Facts.works(self, name: Str) -> Bool {
  not @failed.has(name)
    or @switched.any((spare, served) => served == name and not @failed.has(spare))
}

fn Facts.output(self, array: SolarArray, now: Int) -> Int {
  if @failed.has(array.name) { return 0 }
  max(array.watts - array.monthly_decay_watts * (now - 1) - (@watts_lost.get(array.name) else 0), 0)
}

pub fn is_possible(case: Case, as_of: Int) -> Bool { facts_in(case, as_of, as_of) is not none }

// Both are in grams, after the month's events.
pub fn fuel_and_burn(case: Case, as_of: Int) -> (Int, Int) {
  facts = facts_in(case, as_of, as_of) else panic("the case is possible")
  (facts.grams, facts.burn)
}

// The transponder itself or the spare that replaces it, unless it's down.
pub fn unit_serving(case: Case, transponder: Str, as_of: Int) -> Text? {
  facts = facts_in(case, as_of, as_of) else panic("the case is possible")
  if not facts.failed.has(transponder) { return transponder }
  for spare, served in facts.switched {
    if served == transponder and not facts.failed.has(spare) { return spare }
  }

  none
}

// The band's idle spares that no transponder is waiting for.
pub fn free_spares(case: Case, band: Str, as_of: Int) -> List<Text> {
  facts = facts_in(case, as_of, as_of) else panic("the case is possible")
  idle = case.satellite.spares.filter(each => each.band == band and facts.is_idle(each.name))
  down = case.satellite.transponders.count(each => each.band == band and not facts.works(each.name))
  idle[min(down, idle.size)..].map(spare => copy spare.name)
}

// Tries every set of transponders, and returns the size of the largest that can run on `watts`.
// Each idle spare may stand in for one that's down in its band.
fn Facts.largest_set(self, satellite: Satellite, watts: Int) -> Int {
  idle = satellite.spares.filter(spare => @is_idle(spare.name))
  works = satellite.transponders.map(transponder => @works(transponder.name))
  var most = 0
  for choice in 0..(1 << satellite.transponders.size) {
    var count = 0, needed = 0, bands_needed = List<Str>()
    for at, transponder in satellite.transponders {
      if ((choice >> at) & 1) == 0 { continue }
      count += 1
      needed += transponder.watts
      if not works[at] { bands_needed.push(transponder.band) }
    }

    if count <= most or needed > watts { continue }
    has_spares = bands_needed.all(band => {
      bands_needed.count(each => each == band) <= idle.count(spare => spare.band == band)
    })

    if has_spares { most = count }
  }

  most
}

pub fn running(case: Case, number: Int, as_of: Int) -> Int {
  facts = facts_in(case, number, as_of, case.policy.cover?.to) else panic("the case is possible")
  facts.running(case.satellite, number)
}

fn Facts.running(self, satellite: Satellite, number: Int) -> Int {
  if not @has_fuel { return 0 }

  watts = satellite.arrays.sum(array => @output(array, number)) - satellite.platform_watts
  @largest_set(satellite, watts)
}

fn planned_in(case: Case, number: Int) -> Int {
  started = case.plan.steps.filter(step => step.from <= month(number))
  started.max_by(step => step.from)?.transponders else case.satellite.transponders.size
}

pub fn insured(case: Case, number: Int, as_of: Int) -> Int {
  cover = case.policy.cover else return planned_in(case, number)
  if month(number) < cover.from { return 0 }

  // Damage counts only up to the month before the cover, and workarounds up to the cover's last.
  month_before = month(number_of(cover.from) - 1)
  last = min(as_of, number_of(cover.to))
  found = facts_in(case, number, last, month_before) else panic("the case is possible")
  min(planned_in(case, number), found.running(case.satellite, number))
}

pub fn excluded(case: Case, cover: Cover, as_of: Int) -> Int {
  var count = 0
  for number in 1..=case.plan.life_months {
    if month(number) >= cover.from {
      count += planned_in(case, number) - insured(case, number, as_of)
    }
  }

  count
}

// Hardware is blamed for what would still be lost with unlimited power.
pub fn causes(case: Case, number: Int, as_of: Int) -> Shortfall {
  facts = facts_in(case, number, as_of, case.policy.cover?.to) else panic("the case is possible")
  count = insured(case, number, as_of)
  lost = max(count - running(case, number, as_of), 0)
  if not facts.has_fuel { return Shortfall { fuel: lost } }

  working = facts.largest_set(case.satellite, Int.max_value())
  hardware = max(count - working, 0)
  Shortfall { hardware, power: lost - hardware }
}

pub data Outcome { lost: Int, insured: Int, verdict: Verdict, cents_owed: Int }

pub fn outcome(case: Case, as_of: Int) -> Outcome {
  var lost = 0, in_all = 0
  for number in 1..=case.plan.life_months {
    count = insured(case, number, as_of)
    in_all += count
    lost += max(count - running(case, number, as_of), 0)
  }

  if in_all == 0 {
    return Outcome { lost, insured: in_all, verdict: :within_deductible, cents_owed: 0 }
  }

  cents = case.policy.sum_insured.units
  if lost * 10_000 >= case.policy.total_loss_percent.units * in_all {
    return Outcome { lost, insured: in_all, verdict: :total, cents_owed: cents }
  }

  above = lost * 10_000 - case.policy.deductible_percent.units * in_all
  if above <= 0 {
    return Outcome { lost, insured: in_all, verdict: :within_deductible, cents_owed: 0 }
  }

  Outcome {
    lost,
    insured: in_all,
    verdict: :partial,
    cents_owed: cents * above / (in_all * 10_000),
  }
}

pub fn cents_paid(case: Case, as_of: Int) -> Int {
  var cents = 0
  for payment in case.payments {
    if payment.month <= month(as_of) { cents += payment.amount.units }
  }

  cents
}
