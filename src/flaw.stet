// What can be wrong with the description of a satellite or its plan.
import time { YearMonth }

pub type Flaw =
  | no_transponders
  | repeated_name(Text)
  | spare_without_band(Text)
  | too_much_power
  | life_too_long
  | step_outside_life(YearMonth)
  | repeated_step(YearMonth)
  | plan_out_of_reach(month: YearMonth, planned: Size, possible: Size)
  | nothing_insured

pub fn Flaw.message(self) -> Text {
  match self {
    :no_transponders => "the satellite has no transponders"
    :repeated_name(name) => "two units are named \"{name}\""
    :spare_without_band(name) => "no transponder is in the band of the spare \"{name}\""
    :too_much_power => "the arrays' watts are too large to add up"
    :life_too_long => "the planned life ends after the year 9999"
    :step_outside_life(month) => "the plan's step from {month} is outside the planned life"
    :repeated_step(month) => "the plan has two steps from {month}"
    :plan_out_of_reach(month, planned, possible) =>
      "the plan insures {planned} in {month}, but even with no failures only {possible} could run"
    :nothing_insured => "the plan insures no transponders in any month"
  }
}
