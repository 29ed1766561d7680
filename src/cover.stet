// A policy's period of cover: what it insures, and which satellite its report follows.
import json { Json }
import time { YearMonth }
import ./condition { Condition }
import ./flaw { Flaw }
import ./ledger { Ledger }
import ./plan { Plan }

// Both months are included.
pub data Cover is Json { from: YearMonth, to: YearMonth }

// `excluded` is the plan's transponder-months from `from` on, less those that are insured.
pub data CoverSummary is Json { from: YearMonth, to: YearMonth, excluded: Size }

internal fn Cover.validate(self, plan: Plan, paid_in: [YearMonth], report_month: YearMonth) {
  if not 0 <= plan.first_month.months_until(@from) < plan.life_months {
    fail Flaw.cover_outside_life(@from)
  }

  if @to < @from { fail Flaw.cover_ends_before_start(@from, @to) }

  // It would be an earlier policy's, and deducting it would leave this one's claim short.
  if paid_in.first_where(month => month < @from) is some(month) {
    fail Flaw.paid_before_cover(month, @from)
  }

  if report_month < @from { fail Flaw.assessed_before_cover(@from) }
}

// `planned` has the plan's count for each month, and `insured` is in transponder-months.
internal fn Cover.summary(self, plan: Plan, planned: [Size], insured: Size) -> CoverSummary {
  first = plan.first_month.months_until(@from)
  CoverSummary { from: @from, to: @to, excluded: planned[first..].sum() - insured }
}

// How far a replay has come through the cover. Once that starts, one more satellite is kept beside
// the real one. It ages and takes the real one's workarounds, but none of its damage.
pub type Stage =
  | not_started                 // A policy that gives no cover stays here.
  | in_force(found: Condition)  // The cover insures what the satellite that it found could run.
  | ended(left: Condition)      // The report follows the satellite that the cover left.

// `real` is as it was before the month's events. Returns whether the cover starts in this month.
internal fn Stage.start_month(edit self, cover: Cover?, plan: Plan, real: Condition) -> Bool {
  period = cover else return false
  match self {
    :not_started if real.age == plan.first_month.months_until(period.from) => {
      self = :in_force(real)
      return true
    }
    :in_force(_) if real.age > plan.first_month.months_until(period.to) => self = :ended(real)
    else => {}
  }

  false
}

// `real` is as it is after all of the month's events.
internal fn Stage.take_workarounds(edit self, real: Condition) {
  if edit self is :in_force(kept) | :ended(kept) { kept.take_workarounds(real) }
}

internal fn Stage.end_month(edit self) {
  if edit self is :in_force(kept) | :ended(kept) { kept.end_month() }
}

// The satellite whose service is reported.
internal fn Stage.followed(self, real: Condition) -> read Condition {
  if self is :ended(left) { left } else { real }
}

// The insured counts before the first month is played. A cover insures nothing until it starts.
internal fn opening_counts(cover: Cover?, planned: [Size]) -> List<Size> {
  if cover is none { planned } else { List.filled(planned.size, Size(0)) }
}

// While the cover is in force, it insures what its workarounds win back, from their month on.
internal fn Stage.revise_counts(self, edit ledger: Ledger, planned: [Size]) {
  if self is :in_force(found) { ledger.insure_from(found.age, counts_left(planned, found)) }
}

// What earlier damage leaves of the plan's counts, from `found`'s month to the end of the life.
fn counts_left(planned: [Size], found: Condition) -> List<Size> {
  claim result.size == max(planned.size - found.age, 0)
  claim every months, count in result {
    count == min(planned[found.age + months], found.running_in(months))
  }

  forecast = found.forecast(max(planned.size - found.age, 0))
  List.filled_by(forecast.size, months => {
    min(planned[found.age + months], forecast[months].running())
  })
}
