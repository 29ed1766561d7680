import random
import ./event { Event }
import ./model
import ./payment { Payment }
import ./plan { Step }
import ./random_cases
import ./samples {
  burn_change, failure, fuel_loss, month, number_of, power_loss, power_recovery, sample_case,
  switchover, with_cover, with_event,
}
import ./standing { Case, Crossing, Standing, assess }
import ./tipping { Tipping }

fn covered(from: Int, to: Int, events: [Event], as_of: Int = 10) -> Standing {
  assess(with_cover(sample_case(events), from, to), month(as_of))
}

fn Standing.insured(self) -> List<Size> { @months.map(each => each.planned) }
fn Standing.running(self) -> List<Size> { @months.map(each => each.running) }

test "earlier damage is neither claimed nor insured" {
  report = covered(4, 10, [failure(2, "C1"), fuel_loss(3, 8)])
  expect report.insured() == [0, 0, 0, 3, 3, 3, 3, 3, 0, 0]
  expect report.running() == [4, 3, 3, 3, 3, 3, 3, 3, 0, 0]
  expect report.loss.lost == 0
  expect report.cover == CoverSummary { from: month(4), to: month(10), excluded: 28 - 15 }
}

test "an event in the cover's first month is claimed" {
  report = covered(4, 10, [failure(3, "C1"), failure(4, "C2")])
  expect report.loss.lost == 7 and report.loss.planned == 21
}

test "a recovery in the cover is insured from its month on, and one after it isn't" {
  dip = [power_loss(2, "north", 200)]
  expect covered(4, 6, dip + [power_recovery(4, "north", 200)]).insured()
    == [0, 0, 0, 4, 4, 4, 4, 4, 4, 4]
  expect covered(4, 6, dip + [power_recovery(6, "north", 100)]).insured()
    == [0, 0, 0, 2, 2, 3, 3, 3, 3, 3]
  expect covered(4, 6, dip + [power_recovery(7, "north", 200)]).insured()
    == [0, 0, 0, 2, 2, 2, 2, 2, 2, 2]
}

test "a recovery insures no more if it's undone in its month, or only undoes the cover's own loss" {
  events = each(
    [power_recovery(5, "north", 100), power_loss(5, "north", 100)],
    [power_loss(4, "north", 100), power_recovery(5, "north", 100)],
  )
  expect covered(4, 6, [power_loss(2, "north", 200)] + events).loss.planned == 14
}

test "a lower burn in the cover insures the months that it wins, even if it's later undone" {
  report = covered(4, 8, [fuel_loss(2, 13), burn_change(5, 1), burn_change(6, 2)])
  expect report.insured() == [0, 0, 0, 4, 4, 4, 4, 0, 0, 0]
  expect report.running() == [4, 4, 4, 4, 4, 4, 0, 0, 0, 0]
}

test "a report and each of its verdicts use the counts as of their own months" {
  events = [power_loss(2, "north", 200), fuel_loss(4, 14), power_recovery(5, "north", 200)]
  expect covered(4, 8, events, as_of: 4).cover?.excluded == 14
  expect covered(4, 8, events).cover?.excluded == 2
  expect covered(4, 8, events).crossings == [
    Crossing { month: month(4), verdict: :partial, loss_percent: 71.42 },
    Crossing { month: month(5), verdict: :total, loss_percent: 76.92 },
  ]
}

test "verdicts start in the cover's first month" {
  events = [power_loss(1, "north", 300), power_recovery(3, "north", 300), failure(4, "C1")]
  expect covered(4, 10, events).crossings
    == [Crossing { month: month(4), verdict: :partial, loss_percent: 25 }]
}

test "the default month is the cover's first, unless there's later news" {
  var case = with_cover(sample_case([failure(2, "C1")]), 4, 6)
  expect assess(case).as_of == month(4)
  case.payments = [Payment { month: month(4), amount: 10 }]
  expect assess(case).as_of == month(4) and assess(case).settlement.overpaid == 10
  case.events.push(failure(8, "C2"))
  expect assess(case).as_of == month(8)
}

test "the first listed payment from before the cover is refused, whatever the report's month" {
  var case = with_cover(sample_case([]), 4, 6)
  case.payments = [4, 7, 2, 1, 3].map(number => Payment { month: month(number), amount: 1000 })
  expect assess(case, month(each(1, 4, 9))) fails flaw
    and flaw == :paid_before_cover(month(2), month(4))

  case.payments.truncate(2)
  expect assess(case).settlement.paid == 2000
  case.payments.push(Payment { month: month(3), amount: 0 })
  expect assess(case) fails :paid_before_cover(_, _)
}

test "a cover has to start within the life, and by the report's month" {
  expect covered(each(0, 11), 12, [], as_of: 12) fails :cover_outside_life(_)
  expect covered(4, 3, []) fails :cover_ends_before_start(_, _)
  expect covered(4, 6, [], as_of: each(3, 0)) fails :assessed_before_cover(_)
  expect covered(10, each(10, 500), []).loss.planned == 4
}

test "a cover with nothing to insure as of the report's month is refused" {
  expect covered(4, 6, [fuel_loss(3, 17)]) fails :nothing_left_to_cover
  expect covered(4, 6, [fuel_loss(3, 17), burn_change(4, 0.1)]).loss.planned == 28

  blackout = [failure(2, "south"), power_loss(2, "north", 200), power_recovery(6, "north", 200)]
  expect covered(4, 6, blackout, as_of: 5) fails :nothing_left_to_cover
  expect covered(4, 5, blackout) fails :nothing_left_to_cover
  expect covered(4, 6, blackout, as_of: 6).crossings.is_empty()

  var case = with_cover(sample_case([]), 4, 6)
  case.plan.steps = [Step { from: month(4), transponders: 0 }]
  expect assess(case) fails :nothing_left_to_cover
}

test "an impossible event is refused before the cover too" {
  expect covered(4, 6, [switchover(2, "KS", "K1")]) fails :refused_event(1, :transponder_in_service)
}

test "damage counts up to the cover's last month, and no later" {
  later = [failure(5, "C2"), failure(5, "south"), power_loss(6, "north", 300), fuel_loss(7, 12)]
  expect covered(1, 4, [failure(4, "C1")] + later).running() == [4, 4, 4, 3, 3, 3, 3, 3, 3, 3]
}

test "a spare that was idle when the cover ended stands in, whatever became of it" {
  fate = each(failure(5, "KS"), switchover(5, "KS", "K2"))
  expect covered(1, 4, [failure(2, "K1"), failure(5, "K2"), fate]).loss.lost == 0
}

test "a recovery after the cover undoes a later loss first, and a later loss doesn't undo it" {
  events = [
    power_loss(2, "north", 200),
    power_loss(4, "north", 100),
    power_recovery(5, "north", 100),
    power_recovery(7, "north", 100),
    power_loss(8, "north", 200),
    failure(9, "north"),
  ]
  expect covered(1, 3, events).running() == [4, 2, 2, 2, 2, 2, 3, 3, 3, 3]
}

test "one array's recovery isn't set against another's later loss" {
  events = [
    power_loss(2, "north", 100),
    power_loss(4, "south", 200),
    power_recovery(5, "north", 100),
  ]
  expect covered(1, 3, events).loss.lost == 3
}

test "a workaround that's undone within its month counts for nothing" {
  power = [power_recovery(5, "north", 100), power_loss(5, "north", 100)]
  expect covered(1, 3, [power_loss(2, "north", 100)] + power).loss.lost == 9
  expect covered(1, 3, [fuel_loss(2, 10), burn_change(5, 1), burn_change(5, 2)]).loss.lost == 12
}

test "the burn counts as the lowest since the cover ended, but can't undo a retirement" {
  expect covered(1, 3, [fuel_loss(2, 10), burn_change(5, 1), burn_change(6, 3)]).loss.lost == 0
  expect covered(1, 3, [burn_change(1, 1), burn_change(2, 4), burn_change(4, 5)]).loss.lost == 16
  expect covered(1, 3, [fuel_loss(2, 11), burn_change(8, 0.1)]) fails :refused_event(
    2,
    :satellite_dead(:ran_short),
  )
}

test "events after the cover are checked against the real satellite" {
  expect covered(1, 3, [failure(5, "C1"), failure(6, "C1")]) fails :refused_event(2, _)
  expect covered(1, 3, [fuel_loss(4, 10), fuel_loss(4, 10)]) fails :refused_event(2, _)
  expect covered(1, 3, [failure(5, "K1"), switchover(6, "KS", "K1")]).loss.lost == 0
}

test "the warning lasts until the cover's last month" {
  expect covered(1, 1, [], as_of: 1).tipping == Tipping { units: ["north"], fuel_kg: 18.001 }
  expect covered(1, 1, [], as_of: 2).tipping == Tipping {}
}

test "covers that don't overlap never charge for the same service twice" (seed: u64) {
  var rng = random.new(seed)
  for _ in 0..10 {
    (case, last) = random_cases.history_with_workarounds(edit rng)
    as_of = 1 + rng.below(last + 1)
    var uncharged = assess(case, month(as_of)).months.map(each => Int(each.lost.total()))

    // Most covers start as the one before ends, and some leave a gap.
    var from = 1 + rng.below(2)
    while from <= min(as_of, case.plan.life_months) {
      to = from + rng.below(3)
      policy = random_cases.under_cover(case, from, to)
      if random_cases.insures_something(policy, as_of) {
        for age, each in assess(policy, month(as_of)).months { uncharged[age] -= each.lost.total() }
      }

      from = to + 1 + rng.below(4) / 3
    }

    expect uncharged.all(count => count >= 0)
  }
}

test "a renewal leaves no loss uninsured" (seed: u64) {
  var rng = random.new(seed)
  for _ in 0..10 {
    (case, last) = random_cases.history_with_workarounds(edit rng)
    for renewal in 2..=case.plan.life_months {
      as_of = renewal + rng.below(last + 2 - renewal)
      earlier = monthly_losses(random_cases.under_cover(case, 1, renewal - 1), as_of)
      later = monthly_losses(random_cases.under_cover(case, renewal, as_of + rng.below(2)), as_of)
      for age, lost in monthly_losses(case, as_of) { expect earlier[age] + later[age] == lost }
    }
  }
}

// A cover with nothing to insure loses nothing.
fn monthly_losses(case: Case, as_of: Int) -> List<Size> {
  report = assess(case, month(as_of)) catch :nothing_left_to_cover {
    return List.filled(case.plan.life_months, Size(0))
  }

  report.months.map(each => each.lost.total())
}

test "a cover with no event in its months loses nothing" (seed: u64) {
  var rng = random.new(seed)
  for _ in 0..10 {
    (history, last) = random_cases.history_with_workarounds(edit rng)
    for from in 1..=history.plan.life_months {
      next_event = history.events.map(event => event.month()).filter(at => at >= month(from)).min()
      to = number_of(next_event else month(last + 1)) - 1
      case = random_cases.under_cover(history, from, to)
      if to < from or not random_cases.insures_something(case, from) { continue }
      for as_of in from..=last + 1 { expect assess(case, month(as_of)).loss.lost == 0 }
    }
  }
}

test "once a cover has ended, its loss never rises" (seed: u64) {
  var rng = random.new(seed)
  for (case, _) in random_cases.covered_histories(edit rng, count: 10) {
    cover = case.policy.cover else panic("the case has a cover")
    losses = cover.to.through(month(20)).map(as_of => assess(case, as_of).loss.lost)
    expect losses.reversed().is_sorted()
  }
}

test "nothing that's recorded of a dead satellite lowers an earlier cover's loss" (seed: u64) {
  var rng = random.new(seed)
  for (history, _) in random_cases.covered_histories(edit rng) {
    cover = history.policy.cover else panic("the case has a cover")
    after_cover = number_of(cover.to) + 1
    (dead, since) = random_cases.killed(edit rng, history, after_cover)
    as_of = month(since + 2)
    loss = assess(dead, as_of).loss
    for _ in 0..10 {
      event = random_cases.workaround_or_setback(edit rng, dead, since + rng.below(3))
      next = with_event(dead, event)
      report = assess(next, as_of) catch :refused_event(_, _) { continue }
      if undoes_a_recovery_in_its_month(event, dead.events) {
        expect report.loss.lost == model.outcome(next, since + 2).lost >= loss.lost
      } else {
        expect report.loss == loss
      }
    }
  }
}

// A recovery from just before the satellite died counts only if it lasts to the end of its month.
fn undoes_a_recovery_in_its_month(event: Event, earlier: [Event]) -> Bool {
  event is :power_loss(loss) and earlier.any(each => {
    each is :power_recovery(recovery)
      and recovery.month == loss.month
      and recovery.array == loss.array
  })
}
