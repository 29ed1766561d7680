import ./samples { month, sample_satellite }

fn counts(life_months: Life, steps: [(Int, Size)]) -> List<Size> {
  Plan {
    first_month: month(1),
    life_months,
    steps: steps.map(((from, transponders)) => Step { from: month(from), transponders }),
  }.monthly_counts(Condition(sample_satellite()))
}

test "a plan insures every transponder until a step changes that, in whatever order they come" {
  expect counts(3, []) == [4, 4, 4]
  expect counts(5, [(4, 1), (2, 3)]) == [4, 3, 3, 1, 1]
}

test "a flawed plan is refused" {
  expect counts(Int.max_value(), []) fails :life_too_long
  expect counts(3, [(each(0, 4), 1)]) fails :step_outside_life(_)
  expect counts(3, [(2, 1), (2, 3)]) fails :repeated_step(_)
  expect counts(3, [(1, 0)]) fails :nothing_insured
}

test "a plan that the intact satellite can't meet is refused" {
  expect counts(3, [(2, 5)]) fails :plan_out_of_reach(YearMonth { year: 2030, month: 2 }, 5, 4)
  expect counts(13, []) fails :plan_out_of_reach(YearMonth { year: 2031, month: 1 }, 4, 0)
}

test "each lost transponder has one cause" {
  expect shortfall(10, Capacity { working: 8, powered: 7, has_fuel: true })
    == Shortfall { hardware: 2, power: 1 }
  expect shortfall(10, Capacity { working: 8, powered: 7, has_fuel: false })
    == Shortfall { fuel: 10 }
  expect shortfall(6, Capacity { working: 8, powered: 7, has_fuel: true }) == Shortfall {}
}
