import random { Rng }
import ./model
import ./payload { Spare, Transponder }
import ./plan { Step }
import ./random_cases
import ./samples {
  burn_change, failure, fuel_loss, month, power_loss, power_recovery, sample_case, switchover,
  with_cover, with_event,
}

fn lost(events: [Event], as_of: Int = 10) -> Size {
  assess(sample_case(events), month(as_of)).loss.lost
}

test "an intact satellite has lost nothing" {
  standing = assess(sample_case([]))
  expect standing.as_of == month(1) and standing.loss == Loss { lost: 0, planned: 40 }
  expect standing.settlement.payable == 0 and standing.crossings.is_empty()
}

test "a failure loses its own month and every later one" {
  standing = assess(sample_case([failure(4, "C1")]))
  expect standing.months.map(each => each.running) == [4, 4, 4, 3, 3, 3, 3, 3, 3, 3]
  expect standing.loss_percent == 17.5 and standing.settlement.payable == 300
}

test "a month is lost once when power and hardware both fail" {
  expect lost([failure(3, "C1")]) == 8 and lost([power_loss(3, "north", 100)]) == 8
  expect lost([failure(3, "C1"), power_loss(3, "north", 100)]) == 8
  expect lost([failure(3, "C1"), power_loss(3, "north", 100), fuel_loss(3, 6)]) == 7 + 4
}

test "a spare absorbs a failure, whether it's switched in that month, later or never" {
  expect lost([failure(3, "K1")], as_of: 3) == 0
  expect lost([failure(3, "K1"), switchover(3, "KS", "K1")]) == 0
  expect lost([failure(3, "K1")], as_of: 5) == 0
  expect lost([failure(3, "K1"), switchover(5, "KS", "K1")]) == 0
}

test "a spare that fails in service is replaced by another" {
  var case = sample_case([failure(2, "K1"), switchover(2, "KS", "K1"), failure(5, "KS")])
  expect assess(case).settlement.payable == 200

  case.satellite.spares.push(Spare { name: "KS2", band: "Ku" })
  expect assess(case).loss.lost == 0
  expect assess(with_event(case, switchover(5, "KS2", "K1")), month(10)).loss.lost == 0
}

test "one spare absorbs one of two failures" {
  expect lost([failure(3, "K1"), failure(3, "K2")], as_of: each(3, 7, 11)) == 8
  expect lost([
    failure(3, "K1"),
    failure(3, "K2"),
    switchover(3, "KS", "K1"),
    switchover(4, "KS", "K2"),
  ]) fails :refused_event(4, :spare_in_use)
}

test "a spare that has stood in for one transponder can be switched over to another" {
  events = [failure(2, "K1"), failure(6, "K2"), switchover(6, "KS", "K2")]
  expect assess(sample_case(events), month(10)).months.map(each => each.running)
    == [4, 4, 4, 4, 4, 3, 3, 3, 3, 3]
}

test "losing fuel costs nothing until the margin is gone" {
  expect lost([fuel_loss(2, 4)]) == 0 and lost([fuel_loss(2, 4.001)]) == 4
  expect lost([fuel_loss(2, 10), burn_change(4, 1)]) == 0
}

test "a dead satellite has no workaround, and no other change of burn" {
  dip = [power_loss(1, "north", 100)]
  late = each(power_recovery(4, "north", 100), burn_change(4, 0.1), burn_change(4, 3))
  expect lost(dip + [fuel_loss(3, 19), late]) fails :refused_event(3, :satellite_dead(:ran_short))
  expect lost(dip + [fuel_loss(each(3, 4), 18), late]) fails :refused_event(
    3,
    :satellite_dead(:empty_tank),
  )
  expect lost(dip + [failure(2, "south"), failure(4, "north"), late]) fails :refused_event(
    4,
    :satellite_dead(:arrays_failed),
  )
}

test "a workaround counts up to the moment that the satellite dies" {
  expect lost([fuel_loss(3, 19), burn_change(3, 0.125)]) == 0
  expect lost([fuel_loss(3, 17), burn_change(4, 0.125)]) == 0
  expect lost([burn_change(4, 1), fuel_loss(4, 18)]) == 28
  expect lost([failure(2, "south"), power_loss(2, "north", 300), power_recovery(4, "north", 300)])
    == 2 * 4 + 7 * 2
}

test "a dead satellite can still be damaged, and later events aren't checked" {
  expect lost([fuel_loss(3, 19), failure(5, "C1"), power_loss(5, "north", 1), fuel_loss(5, 1)])
    == 32
  expect lost([fuel_loss(3, 19), burn_change(5, 1)], as_of: 4) == 32
}

test "each crossing of a threshold is dated, in either direction" {
  events = [
    power_loss(2, "north", 300),
    power_loss(3, "south", 100),
    power_recovery(4, "north", 300),
  ]
  expect assess(sample_case(events)).crossings == [
    Crossing { month: month(2), verdict: :partial, loss_percent: 67.5 },
    Crossing { month: month(3), verdict: :total, loss_percent: 87.5 },
    Crossing { month: month(4), verdict: :partial, loss_percent: 35 },
  ]
}

test "only what hasn't been paid is payable, and later events are left out" {
  var case = sample_case([failure(2, "C1"), failure(6, "C2")])
  case.payments = [Payment { month: month(4), amount: 500 }]
  expect assess(case, month(3)).settlement
    == Settlement { owed: 500, paid: 0, paid_later: 500, payable: 0, overpaid: 0 }
  expect assess(case, month(4)).settlement.payable == 0
  expect assess(case).settlement == Settlement { owed: 1000, paid: 500, payable: 500, overpaid: 0 }

  case.payments.push(Payment { month: month(7), amount: 3500.01 })
  expect assess(case) fails :paid_above_sum_insured
}

test "payments count up to the sum insured exactly, whatever their months and order" {
  var case = sample_case([failure(1, "north")])
  case.payments = [
    Payment { month: month(500), amount: 1000 },
    Payment { month: month(-5), amount: 1500 },
    Payment { month: month(-5), amount: 1500 },
  ]
  expect assess(case).settlement == Settlement { owed: 4000, paid: 4000, payable: 0, overpaid: 0 }
  expect assess(case, month(499)).settlement
    == Settlement { owed: 4000, paid: 3000, paid_later: 1000, payable: 0, overpaid: 0 }

  case.payments.push(Payment { month: month(501), amount: 0.01 })
  expect assess(case) fails :paid_above_sum_insured
  expect assess(case, month(499)) fails :paid_above_sum_insured
}

test "months may be listed in any order, but a month's events are taken as listed" {
  expect lost([switchover(5, "KS", "K1"), failure(3, "K1")]) == 0
  expect lost([switchover(3, "KS", "K1"), failure(3, "K1")]) fails :refused_event(
    1,
    :transponder_in_service,
  )
}

test "months outside the planned life" {
  expect lost([failure(0, "C1")]) fails :refused_event(1, :before_first_month)
  expect lost([], as_of: 0) fails :assessed_too_early(_)
  expect lost([failure(10, "C1"), failure(11, "C2")], as_of: 11) == 1
  expect assess(sample_case([failure(10, "C1")]), YearMonth { year: 9999, month: 12 }).loss.lost
    == 1
}

test "the standing matches the model's" (seed: u64) {
  var rng = random.new(seed)
  for (case, as_of) in random_cases.histories(edit rng, months_beyond: 2) {
    compare_with_model(case, as_of)
  }
}

test "the standing under a cover matches the model's" (seed: u64) {
  var rng = random.new(seed)
  for (case, as_of) in random_cases.covered_histories(edit rng) { compare_with_model(case, as_of) }
}

fn compare_with_model(case: Case, as_of: Int) {
  standing = assess(case, month(as_of))
  expected = model.outcome(case, as_of)
  expect standing.loss.lost == expected.lost and standing.loss.planned == expected.insured
  expect standing.loss_percent.units == expected.lost * 10_000 / expected.insured
  expect standing.verdict == expected.verdict
  expect standing.cover == case.policy.cover.map(cover => {
    CoverSummary { from: cover.from, to: cover.to, excluded: model.excluded(case, cover, as_of) }
  })

  paid = model.cents_paid(case, as_of)
  paid_in_all = case.payments.sum(payment => payment.amount.units)
  expect standing.settlement == Settlement {
    owed: Money.units(expected.cents_owed),
    paid: Money.units(paid),
    paid_later: Money.units(paid_in_all - paid),
    payable: Money.units(max(expected.cents_owed - paid_in_all, 0)),
    overpaid: Money.units(max(paid - expected.cents_owed, 0)),
  }

  expect standing.months.sum(each => each.lost.total()) == expected.lost
  expect standing.months == List.filled_by(case.plan.life_months, age => MonthOfService {
    month: month(age + 1),
    planned: model.insured(case, age + 1, as_of),
    running: model.running(case, age + 1, as_of),
    lost: model.causes(case, age + 1, as_of),
  })

  var changes = List<Crossing>(), previous = Verdict.within_deductible
  for number in 1..=as_of {
    if case.policy.cover is some(cover) and month(number) < cover.from { continue }
    then = model.outcome(case, number)
    if then.verdict != previous {
      loss_percent = Percent.units(then.lost * 10_000 / then.insured)
      changes.push(Crossing { month: month(number), verdict: then.verdict, loss_percent })
    }

    previous = then.verdict
  }

  expect standing.crossings == changes
}

test "an event is refused just when it's really impossible, whatever the cover" (seed: u64) {
  var rng = random.new(seed)
  histories = random_cases.histories(edit rng) + random_cases.covered_histories(edit rng)
  for (history, as_of) in histories {
    case = with_event(history, random_cases.event(edit rng, history, as_of))

    // The histories with no cover stop at `as_of`, so that's also their default month.
    asked = case.policy.cover.map(_ => month(as_of))
    if model.is_possible(case, as_of) {
      _ = assess(case, asked)
    } else {
      expect assess(case, asked) fails :refused_event(number, _) and number == case.events.size
    }
  }
}

test "a cover is refused just when the model finds nothing to insure" (seed: u64) {
  var rng = random.new(seed)
  (history, _) = random_cases.history_with_workarounds(edit rng)
  for from in 1..=history.plan.life_months {
    case = random_cases.under_cover(history, from, from + rng.below(3))
    as_of = from + rng.below(5)
    if random_cases.insures_something(case, as_of) {
      _ = assess(case, month(as_of))
    } else {
      expect assess(case, month(as_of)) fails :nothing_left_to_cover
    }
  }
}

test "a plan is refused just when it asks for more than the model can run" (seed: u64) {
  var rng = random.new(seed), case = random_cases.intact(edit rng)
  from = month(1 + rng.below(case.plan.life_months))
  case.plan.steps.retain(step => step.from != from)
  case.plan.steps.push(Step { from, transponders: 1 + rng.below(case.satellite.transponders.size) })
  for number in 1..=case.plan.life_months {
    planned = model.insured(case, number, as_of: 1)
    possible = model.running(case, number, as_of: 1)
    if planned > possible {
      expect assess(case) fails flaw
        and flaw == :plan_out_of_reach(month(number), planned, possible)
      return
    }
  }

  expect assess(case).loss.lost == 0
}

test "a failure that a spare absorbs pays nothing" (seed: u64) {
  var rng = random.new(seed)
  for (history, as_of) in random_cases.histories(edit rng) {
    transponder = history.satellite.transponders[rng.below(history.satellite.transponders.size)]

    // The second time, and the third, it's a spare that fails in service.
    var case = copy history
    for round in 0..3 {
      unit = model.unit_serving(case, transponder.name, as_of) else break
      fail_with_new_spare(edit case, unit, transponder, "extra {round}", as_of)
    }
  }
}

// The new spare may have stood in for earlier failures. So it's in the case that's compared with
// too, where it's lost in the month of this one.
fn fail_with_new_spare(
  edit case: Case,
  unit: Str,
  transponder: Transponder,
  spare: Str,
  as_of: Int,
) {
  case.satellite.spares.push(Spare { name: spare, band: transponder.band })
  without_spare = with_event(case, failure(as_of, spare))
  before = assess(without_spare, month(as_of))
  later = assess(without_spare, month(as_of + 2))
  case.events.push(failure(as_of, unit))
  expect assess(case).settlement.payable <= before.settlement.payable

  case.events.push(switchover(as_of, spare, transponder.name))
  after = assess(case)
  expect after.months == before.months and after.settlement == before.settlement

  // It still costs nothing once its month is in the past.
  expect assess(case, month(as_of + 2)).months == later.months
}

test "an absorbed failure changes no report, however late its switchover or with none" (seed: u64) {
  var rng = random.new(seed)
  for (case, last) in random_cases.histories(edit rng) {
    try_absorbed_failures(edit rng, case, then: last, first: 1, last: last + 5)
  }
}

// In the month `then`, it fails each transponder that has a free spare, and switches that over up
// to four months later. Before and after, it compares the reports for the months `first` to `last`.
fn try_absorbed_failures(edit rng: Rng, case: Case, then: Int, first: Int, last: Int) {
  for transponder in case.satellite.transponders {
    unit = model.unit_serving(case, transponder.name, then) else continue
    spares = model.free_spares(case, transponder.band, then)
    spare = rng.choice(spares) else continue
    failed = with_event(case, failure(then, unit))
    switched = with_event(failed, switchover(then + rng.below(5), spare, transponder.name))
    for number in first..=last {
      if not random_cases.insures_something(case, number) { continue }
      expected = assess(case, month(number))
      expect_same_loss(assess(failed, month(number)), expected)
      expect_same_loss(assess(switched, month(number)), expected)
    }
  }
}

test "time alone changes no loss" (seed: u64) {
  var rng = random.new(seed)
  for (history, earlier) in random_cases.histories(edit rng, months_beyond: 4) {
    later = earlier + 1 + rng.below(6)
    var case = copy history
    case.events.retain(event => event.month() <= month(earlier) or event.month() > month(later))
    expect_same_loss(assess(case, month(later)), assess(case, month(earlier)))
  }
}

test "under a cover too, neither time nor an absorbed failure changes the loss" (seed: u64) {
  var rng = random.new(seed)
  for _ in 0..10 {
    (history, last) = random_cases.history_with_workarounds(edit rng)

    // The failure comes before the cover, during it or after it, and so may its switchover.
    then = 1 + rng.below(last)
    from = 1 + rng.below(history.plan.life_months)
    var case = random_cases.under_cover(history, from, from + rng.below(3))
    case.events.retain(event => event.month() <= month(then))
    if not random_cases.insures_something(case, max(then, from)) { continue }
    expect_same_loss(assess(case, month(last + 3)), assess(case, month(max(then, from))))
    try_absorbed_failures(edit rng, case, then, first: from, last: last + 5)
  }
}

fn expect_same_loss(standing: Standing, expected: Standing) {
  expect standing.loss == expected.loss and standing.months == expected.months
  expect standing.verdict == expected.verdict and standing.crossings == expected.crossings
  expect standing.settlement.owed == expected.settlement.owed
  expect standing.settlement.payable == expected.settlement.payable
}

test "paying what's payable, month after month, pays for each loss once" (seed: u64) {
  var rng = random.new(seed)
  for (history, as_of) in random_cases.histories(edit rng) {
    var case = Case { ..history, payments: [] }, most_owed = 0
    for number in 1..=as_of {
      amount = assess(case, month(number)).settlement.payable
      case.payments.push(Payment { month: month(number), amount })
      expect assess(case, month(number)).settlement.payable == 0

      most_owed = max(most_owed, model.outcome(case, number).cents_owed)
      expect model.cents_paid(case, number) == most_owed
    }
  }
}

test "each loss is paid once, whichever months are reported on and paid in" (seed: u64) {
  var rng = random.new(seed)
  for (history, as_of) in random_cases.histories(edit rng) {
    var case = Case { ..history, payments: [] }, most_owed = 0, cents_paid = 0
    for _ in 0..5 {
      number = 1 + rng.below(as_of)
      amount = assess(case, month(number)).settlement.payable
      case.payments.push(Payment { month: month(rng.below(as_of + 4)), amount })
      cents_paid += amount.units

      most_owed = max(most_owed, model.outcome(case, number).cents_owed)
      expect cents_paid == most_owed
    }
  }
}
