// A policy's period of cover, and what earlier damage leaves for it to insure.
import json { Json }
import time { YearMonth }
import ./condition { Condition }
import ./flaw { Flaw }
import ./plan { Plan }

// Both months are included.
pub data Cover is Json { from: YearMonth, to: YearMonth }

// `excluded` is the plan's transponder-months from `from` on, less those that are insured.
pub data CoverSummary is Json { from: YearMonth, to: YearMonth, excluded: Size }

internal fn Cover.validate(self, plan: Plan, paid_in: [YearMonth], report_month: YearMonth) {
  if not 0 <= plan.first_month.months_until(@from) < plan.life_months {
    fail Flaw.cover_outside_life(@from)
  }

  if @to < @from { fail Flaw.cover_ends_before_start(@from, @to) }

  // It would be an earlier policy's, and deducting it would leave this one's claim short.
  if paid_in.first_where(month => month < @from) is some(month) {
    fail Flaw.paid_before_cover(month, @from)
  }

  if report_month < @from { fail Flaw.assessed_before_cover(@from) }
}

// What earlier damage leaves of the plan's counts, from `found`'s month to the end of the life.
// `found` is the satellite as the cover found it, with the workarounds in the cover so far.
internal fn counts_left(planned: [Size], found: Condition) -> List<Size> {
  claim result.size == max(planned.size - found.age, 0)
  claim every months, count in result {
    count == min(planned[found.age + months], found.running_in(months))
  }

  forecast = found.forecast(max(planned.size - found.age, 0))
  List.filled_by(forecast.size, months => {
    min(planned[found.age + months], forecast[months].running())
  })
}
