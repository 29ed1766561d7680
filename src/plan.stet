// The plan's count for each month, and how far a month's capacity falls short of what's insured.
import json { Json }
import time { YearMonth }
import ./condition { Capacity, Condition }
import ./flaw { Flaw }

pub type Life = Int where it >= 1

// The plan has every transponder in every month of the life, until a step gives another count.
pub data Plan is Json { first_month: YearMonth, life_months: Life, steps: List<Step> = [] }
pub data Step { from: YearMonth, transponders: Size }

// The number of months since the first.
internal spec fn Plan.age_of(self, month: YearMonth) -> Int {
  (month.year - @first_month.year) * 12 + month.month - @first_month.month
}

// The count in the latest step so far, or else `all`.
internal spec fn Plan.planned_at(self, age: Int, all: Int) -> Int {
  claim all < 0 or result >= 0
  decreases age + 1

  if age < 0 { return all }
  step = @steps.first_where(each => @age_of(each.from) == age) else return @planned_at(age - 1, all)
  step.transponders
}

// The plan's count in each month of the life. A cover may insure fewer.
internal fn Plan.monthly_counts(self, intact: Condition) -> List<Size> {
  claim if succeeds {
    result.size == @life_months
      and every age, count in result { count == @planned_at(age, intact.payload.transponders.size) }
  }

  claim if succeeds {
    every age, count in result { count <= intact.running_in(age) }
  }

  if @first_month.plus_months(@life_months - 1) is none { fail Flaw.life_too_long }

  var steps = Map<Int, Size>()
  for at, step in @steps {
    invariant every age: Int {
      steps.get(age) == @steps[..at].first_where(each => @age_of(each.from) == age)?.transponders
    }

    age = @first_month.months_until(step.from)
    if not 0 <= age < @life_months { fail Flaw.step_outside_life(step.from) }
    if steps.has(age) { fail Flaw.repeated_step(step.from) }
    steps[age] = step.transponders
  }

  var counts = List<Size>(), planned: Size = intact.payload.transponders.size
  for age, capacity in intact.forecast(@life_months) {
    invariant counts.size == age
      and planned == @planned_at(age - 1, intact.payload.transponders.size)

    planned = steps.get(age) else planned

    // Such a plan would show a loss, and might pay for it, before anything had failed.
    if planned > capacity.running() {
      fail Flaw.plan_out_of_reach(@month_at(age), planned, capacity.running())
    }

    counts.push(planned)
  }

  if counts.all(count => count == 0) { fail Flaw.nothing_insured }
  counts
}

internal fn Plan.month_at(self, age: Size) -> YearMonth {
  @first_month.plus_months(age) else panic("an age comes from a month in the calendar")
}

// Lost transponder-months, by cause.
pub data Shortfall is Json { fuel: Size = 0, hardware: Size = 0, power: Size = 0 }

pub fn Shortfall.total(self) -> Size { @fuel + @hardware + @power }

// Where causes overlap, the loss is put down to fuel, then to hardware, and only then to power. So
// hardware is blamed for what more power wouldn't bring back.
pub spec fn is_put_down_to_causes(lost: Shortfall, insured: Int, capacity: Capacity) -> Bool {
  if not capacity.has_fuel {
    return lost.fuel == insured and lost.hardware == 0 and lost.power == 0
  }

  lost.fuel == 0
    and lost.hardware == max(insured - capacity.working, 0)
    and lost.hardware + lost.power == max(insured - capacity.powered, 0)
}

pub fn shortfall(insured: Size, capacity: Capacity) -> Shortfall {
  // Whatever the causes, the loss is just the insured transponders that don't run.
  claim result.total() == max(insured - capacity.running(), 0)

  // When both hardware and power fall short, the loss is the larger of the two and not their sum.
  claim if capacity.has_fuel {
    result.total() == max(max(insured - capacity.working, insured - capacity.powered), 0)
  }

  claim result.total() <= insured
  claim is_put_down_to_causes(result, insured, capacity)

  if not capacity.has_fuel { return Shortfall { fuel: insured } }
  working = min(capacity.working, insured)
  Shortfall { hardware: insured - working, power: working - min(capacity.powered, insured) }
}
