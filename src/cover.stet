// A policy's period of cover, and what earlier damage leaves for it to insure.
import json { Json }
import time { YearMonth }
import ./condition { Condition }
import ./flaw { Flaw }
import ./plan { Plan }

// Both months are included.
pub data Cover is Json { from: YearMonth, to: YearMonth }

// `excluded` is the plan's transponder-months from `from` on, less those that are insured.
pub data CoverSummary is Json { from: YearMonth, to: YearMonth, excluded: Size }

internal fn Cover.validate(self, plan: Plan, paid_in: [YearMonth], report_month: YearMonth) {
  if not 0 <= plan.first_month.months_until(@from) < plan.life_months {
    fail Flaw.cover_outside_life(@from)
  }

  if @to < @from { fail Flaw.cover_ends_before_start(@from, @to) }

  // It would be an earlier policy's, and deducting it would leave this one's claim short.
  if paid_in.first_where(month => month < @from) is some(month) {
    fail Flaw.paid_before_cover(month, @from)
  }

  if report_month < @from { fail Flaw.assessed_before_cover(@from) }
}

// What earlier damage leaves of the plan's count in each month of the life. `start` is the
// satellite as the cover begins, before that month's events.
internal fn counts_left(planned: [Size], start: Condition) -> List<Size> {
  require start.age <= planned.size
  claim if succeeds {
    result.size == planned.size and every age, count in result {
      count
        == if age < start.age { 0 } else { min(planned[age], start.running_in(age - start.age)) }
    }
  }

  forecast = start.forecast(planned.size - start.age)
  counts: List<Size> = List.filled_by(planned.size, age => {
    if age < start.age { 0 } else { min(planned[age], forecast[age - start.age].running()) }
  })

  if counts.all(count => count == 0) { fail Flaw.nothing_left_to_cover }
  counts
}
