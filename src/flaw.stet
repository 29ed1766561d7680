// What can be wrong with a case.
import time { YearMonth }
import ./refusal { Refusal }

pub type Flaw =
  | no_transponders
  | repeated_name(Text)
  | band_spelled_two_ways(first: Text, second: Text)
  | spare_without_band(Text)
  | too_much_power
  | life_too_long
  | step_outside_life(YearMonth)
  | repeated_step(YearMonth)
  | plan_out_of_reach(month: YearMonth, planned: Size, possible: Size)
  | nothing_insured
  | refused_event(number: Size, Refusal)  // The first event in the list is number 1.
  | paid_above_sum_insured
  | assessed_too_early(first_month: YearMonth)
  | cover_outside_life(from: YearMonth)
  | cover_ends_before_start(from: YearMonth, to: YearMonth)
  | paid_before_cover(month: YearMonth, from: YearMonth)
  | assessed_before_cover(from: YearMonth)
  | nothing_left_to_cover

pub fn Flaw.message(self) -> Text {
  match self {
    :no_transponders => "the satellite has no transponders"
    :repeated_name(name) => "two units are named \"{name}\""
    :band_spelled_two_ways(first, second) =>
      "the bands \"{first}\" and \"{second}\" differ only in capitals or in spaces at either end"
    :spare_without_band(name) => "no transponder is in the band of the spare \"{name}\""
    :too_much_power => "the arrays' watts are too large to add up"
    :life_too_long => "the planned life ends after the year 9999"
    :step_outside_life(month) => "the plan's step from {month} is outside the planned life"
    :repeated_step(month) => "the plan has two steps from {month}"
    :plan_out_of_reach(month, planned, possible) =>
      "the plan insures {planned} in {month}, but even with no failures only {possible} could run"
    :nothing_insured => "the plan insures no transponders in any month"
    :refused_event(number, refusal) => "event {number}: {refusal.message()}"
    :paid_above_sum_insured => "the payments add up to more than the sum insured"
    :assessed_too_early(first_month) => "there's no standing before the first month, {first_month}"
    :cover_outside_life(from) => "the cover starts in {from}, which is outside the planned life"
    :cover_ends_before_start(from, to) => "the cover ends in {to}, before it starts in {from}"
    :paid_before_cover(month, from) =>
      "the payment in {month} is before the cover starts, in {from}"
    :assessed_before_cover(from) => "there's no standing before the cover starts, in {from}"
    :nothing_left_to_cover => "nothing is left to insure when the cover starts"
  }
}
