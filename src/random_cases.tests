// Random cases, small enough for the model to try every set of transponders.
import random { Rng }
import ./event { Event }
import ./fuel { Fuel, Kg }
import ./model
import ./payload { Spare, Transponder }
import ./payment { Payment }
import ./plan { Plan, Step }
import ./policy { Money, Percent, Policy }
import ./samples {
  burn_change, failure, fuel_loss, month, number_of, power_loss, power_recovery, switchover,
  with_cover, with_event, without_cover,
}
import ./satellite { Satellite }
import ./solar { SolarArray }
import ./standing { Case }

// Its margins are thin, so that most failures matter. Some run short of power or fuel by design.
fn satellite(edit rng: Rng, life: Int) -> Satellite {
  burn = 1 + rng.below(3)
  grams = max(burn * (life - 1) + rng.below(3 * burn), burn)
  var built = Satellite {
    name: "Random",
    transponders: [],
    arrays: [],
    platform_watts: rng.below(3),
    fuel: Fuel { kg: Kg.units(grams), monthly_burn_kg: Kg.units(burn) },
  }

  bands = 1 + rng.below(3)
  for at in 0..1 + max(rng.below(6), rng.below(6)) {
    band = "B{rng.below(bands)}"
    built.transponders.push(Transponder { name: "T{at}", band, watts: 1 + rng.below(4) })
  }

  for at in 0..rng.below(5) {
    band = built.transponders[rng.below(built.transponders.size)].band
    built.spares.push(Spare { name: "S{at}", band })
  }

  needed = built.platform_watts + built.transponders.sum(each => Int(each.watts))
  arrays = 1 + rng.below(3)
  for at in 0..arrays {
    decay = rng.below(2)
    watts = needed.ceil_div(arrays) + decay * max(life - 1 - rng.below(3), 0) + rng.below(2)
    built.arrays.push(SolarArray { name: "A{at}", watts, monthly_decay_watts: decay })
  }

  built
}

// The steps go up and down, in any order, and never ask for more than the intact satellite can run.
fn add_steps(edit rng: Rng, edit case: Case) {
  for number in 1..=case.plan.life_months {
    possible = model.running(case, number, as_of: 1)
    if model.insured(case, number, as_of: 1) > possible or rng.below(5) == 0 {
      least = if number == 1 { 1 } else { 0 }
      transponders = max(possible - rng.below(3), least)
      case.plan.steps.push(Step { from: month(number), transponders })
    }
  }

  rng.shuffle(edit case.plan.steps)
}

// It's at a loss that can occur, or a hundredth of a percent to either side.
fn threshold(edit rng: Rng, insured: Int) -> Int {
  (10_000 * rng.below(insured + 1) / insured + rng.below(3) - 1).clamp(0, 10_000)
}

fn policy(edit rng: Rng, insured: Int) -> Policy {
  total_loss = max(max(threshold(edit rng, insured), threshold(edit rng, insured)), 101)
  deductible = min(threshold(edit rng, insured), threshold(edit rng, insured))
  Policy {
    sum_insured: Money.units(rng.below(if rng.below(4) == 0 { 10 } else { 1_000_000 })),
    deductible_percent: Percent.units(if deductible < total_loss { deductible } else { 0 }),
    total_loss_percent: Percent.units(total_loss),
  }
}

// A case with no events or payments. The longest lives run into a second year.
pub fn intact(edit rng: Rng) -> Case {
  life = 1 + rng.below(if rng.below(4) == 0 { 14 } else { 8 })
  var case = Case {
    satellite: satellite(edit rng, life),
    plan: Plan { first_month: month(1), life_months: life },
    policy: Policy { sum_insured: 0, deductible_percent: 0, total_loss_percent: 100 },
  }

  add_steps(edit rng, edit case)
  case.policy = policy(edit rng, model.outcome(case, as_of: 1).insured)
  case
}

// It names units of the right kind, but may be impossible.
pub fn event(edit rng: Rng, case: Case, number: Int) -> Event {
  built = case.satellite
  transponder = "T{rng.below(built.transponders.size)}"
  array = "A{rng.below(built.arrays.size)}"
  spare = rng.choice(built.spares)?.name
  failed = built.transponders.filter(each => {
    case.events.any(earlier => earlier is :failure(it) and it.unit == each.name)
  })

  match (rng.below(24), spare) {
    (0..=7, some(name)) if rng.choice(failed) is some(down) => switchover(number, name, down.name)
    (8, some(name)) => switchover(number, name, transponder)
    (9..=10, some(name)) => failure(number, name)
    (11, _) if rng.below(2) == 0 => failure(number, array)
    (11..=12, _) => power_recovery(number, array, rng.below(4))
    (13..=14, _) => power_loss(number, array, rng.below(8))
    (15, _) => fuel_loss(number, Kg.units(rng.below(10)))
    (16, _) => burn_change(number, Kg.units(1 + rng.below(4)))
    else => failure(number, transponder)
  }
}

// Puts the event at this position in the list, or else at its end. It's taken back if that makes
// the history impossible by the month `last`. Returns whether it stayed.
fn add_if_possible(edit case: Case, take event: Event, last: Int, at: Int? = none) -> Bool {
  position = at else case.events.size
  case.events.insert(position, event)
  if model.is_possible(case, last) { return true }
  _ = case.events.remove(position)
  false
}

// Adds possible events up to the month `last`. Some months are quiet, and the months are mixed up.
fn add_events(edit rng: Rng, edit case: Case, last: Int) {
  busiest = 2 + rng.below(5)
  for number in 1..=last {
    var at = 0
    for _ in 0..rng.below(busiest) {
      at += rng.below(case.events.size - at + 1)
      if add_if_possible(edit case, event(edit rng, case, number), number, at) { at += 1 }
    }
  }
}

// Adds payments that come to at most the sum insured, in any order, from month 0 to `last`.
fn add_payments(edit rng: Rng, edit case: Case, last: Int) {
  var cents_left = case.policy.sum_insured.units
  for _ in 0..rng.below(4) {
    cents = rng.below(cents_left + 1)
    case.payments.push(Payment { month: month(rng.below(last + 1)), amount: Money.units(cents) })
    cents_left -= cents
  }
}

// Puts the total loss threshold just above the loss, where one more small failure would reach it.
fn bring_to_the_brink(edit rng: Rng, edit case: Case, as_of: Int) {
  now = model.outcome(case, as_of)
  brink = Percent.units(min(10_000 * (now.lost + 1 + rng.below(3)) / now.insured, 10_000))
  if brink > case.policy.deductible_percent { case.policy.total_loss_percent = brink }
}

// Cases, each with a month to report on, which may be just after the life. Their events and
// payments go on for `months_beyond` after that month.
pub fn histories(edit rng: Rng, months_beyond: Int = 0, count: Size = 10) -> List<(Case, Int)> {
  List.filled_by(count, _ => {
    var case = intact(edit rng)
    as_of = 1 + rng.below(case.plan.life_months + 2)
    add_events(edit rng, edit case, as_of + months_beyond)
    add_payments(edit rng, edit case, as_of + months_beyond)
    if rng.below(3) == 0 { bring_to_the_brink(edit rng, edit case, as_of) }
    (case, as_of)
  })
}

// Power and burn go up and down, since they're what still counts after a cover.
pub fn workaround_or_setback(edit rng: Rng, case: Case, number: Int) -> Event {
  array = "A{rng.below(case.satellite.arrays.size)}"
  match rng.below(5) {
    0..=1 => power_loss(number, array, rng.below(4))
    2..=3 => power_recovery(number, array, rng.below(4))
    else => burn_change(number, Kg.units(1 + rng.below(4)))
  }
}

fn add_workarounds(edit rng: Rng, edit case: Case, last: Int) {
  for _ in 0..rng.below(3 * last) {
    number = 1 + rng.below(last)
    _ = add_if_possible(edit case, workaround_or_setback(edit rng, case, number), last)
  }
}

// All power is lost and soon won back, which can leave a cover nothing to insure at first.
fn add_blackout(edit rng: Rng, edit case: Case, last: Int) {
  number = 1 + rng.below(min(last, 3))
  for array in copy case.satellite.arrays {
    watts = max(array.watts - array.monthly_decay_watts * (number - 1), 0)
    case.events.push(power_loss(number, array.name, watts))
    recovery = power_recovery(min(number + 1 + rng.below(4), last), array.name, watts)
    _ = add_if_possible(edit case, recovery, last)
  }
}

// A case with no cover, and the last month of its events, which may be just after the life.
pub fn history_with_workarounds(edit rng: Rng) -> (Case, Int) {
  var case = intact(edit rng)
  last = case.plan.life_months + rng.below(2)
  if rng.below(4) == 0 { add_blackout(edit rng, edit case, last) }
  add_workarounds(edit rng, edit case, last)
  for _ in 0..rng.below(2 * last) {
    _ = add_if_possible(edit case, event(edit rng, case, 1 + rng.below(last)), last)
  }

  add_payments(edit rng, edit case, last)
  (case, last)
}

// Ends the history in month `number`, in one of the three ways that a satellite dies. It also
// returns the first month in which a further event finds it dead.
pub fn killed(edit rng: Rng, take case: Case, number: Int) -> (Case, Int) {
  case.events.retain(event => event.month() <= month(number))
  (grams, burn) = model.fuel_and_burn(case, number)
  match rng.below(3) {
    0 => (with_event(case, fuel_loss(number, Kg.units(max(grams - burn + 1, 0)))), number + 1)
    1 => (with_event(case, fuel_loss(number, Kg.units(grams))), number)
    else => {
      for array in copy case.satellite.arrays {
        _ = add_if_possible(edit case, failure(number, array.name), number)
      }

      (case, number)
    }
  }
}

// The history with this cover, and without the payments that an earlier policy made.
pub fn under_cover(history: Case, from: Int, to: Int) -> Case {
  payments = history.payments.filter(payment => payment.month >= month(from))
  with_cover(Case { ..history, payments }, from, to)
}

pub fn insures_something(case: Case, as_of: Int) -> Bool {
  for number in 1..=case.plan.life_months {
    if model.insured(case, number, as_of) > 0 { return true }
  }

  false
}

// Cases with a cover that's accepted, each with a month to report on, in the cover or after it.
pub fn covered_histories(edit rng: Rng, count: Size = 5) -> List<(Case, Int)> {
  var cases = List<(Case, Int)>()
  while cases.size < count {
    (history, last) = history_with_workarounds(edit rng)
    from = 1 + min(rng.below(history.plan.life_months), rng.below(history.plan.life_months))
    var case = under_cover(history, from, from + rng.below(4))
    as_of = from + rng.below(last + 2 - from)
    if not insures_something(case, as_of) { continue }
    if rng.below(3) == 0 { bring_to_the_brink(edit rng, edit case, as_of) }
    cases.push((case, as_of))
  }

  cases
}

// The tests that use these cases would still pass if the cases became dull.
test "the random histories reach every verdict, cause and kind of warning" {
  var rng = random.new(1), seen = Set<Text>()
  for (case, as_of) in histories(edit rng, count: 200) {
    report = standing.assess(case, month(as_of))
    seen.add(report.verdict.name)
    if report.settlement.paid > 0 and report.settlement.payable > 0 { seen.add("second payment") }
    if report.settlement.overpaid > 0 { seen.add("overpaid") }
    if report.months.any(each => each.lost.fuel > 0) { seen.add("fuel") }
    if report.months.any(each => each.lost.hardware > 0 and each.lost.power > 0) {
      seen.add("hardware and power")
    }

    if report.tipping.fuel_kg is not none { seen.add("fuel warning") }
    for name in report.tipping.units { seen.add("{name[..1]} warning") }
    if case.plan.steps.size > 1 { seen.add("steps") }
    if not case.events.map(each => each.month()).is_sorted() { seen.add("out of order") }
  }

  expect seen.keys().sorted() == [
    "A warning", "S warning", "T warning", "fuel", "fuel warning", "hardware and power",
    "out of order", "overpaid", "partial", "second payment", "steps", "total", "within_deductible",
  ]
}

test "the random covers reach earlier and later damage, and workarounds in and after them" {
  var rng = random.new(1), seen = Set<Text>()
  for (case, as_of) in covered_histories(edit rng, count: 300) {
    report = standing.assess(case, month(as_of))
    cover = report.cover else panic("the case has a cover")
    seen.add(report.verdict.name)
    if cover.excluded > 0 and report.loss.lost > 0 { seen.add("earlier damage") }
    if not report.tipping.units.is_empty() { seen.add("warning") }
    if not insures_something(case, number_of(cover.from)) {
      seen.add("nothing at first")
    } else if standing.assess(case, cover.from).loss.planned < report.loss.planned {
      seen.add("won back")
    }

    if report.as_of <= cover.to { continue }

    real = standing.assess(without_cover(case), report.as_of)
    if real.months.map(each => each.running) != report.months.map(each => each.running) {
      seen.add("later damage")
    }

    at_end = standing.assess(case, cover.to)
    if report.months.sum(each => each.lost.fuel) < at_end.months.sum(each => each.lost.fuel) {
      seen.add("later saving")
    } else if report.loss.lost < at_end.loss.lost {
      seen.add("later recovery")
    }
  }

  expect seen.keys().sorted() == [
    "earlier damage", "later damage", "later recovery", "later saving", "nothing at first",
    "partial", "total", "warning", "within_deductible", "won back",
  ]
}
