// Why an event can't have happened. Guessing what was meant could change what's paid.
import ./demand { Watts }
import ./fuel { Kg }

pub type Refusal =
  | before_first_month
  | unknown_unit(Text)
  | not_a_transponder(Text)
  | not_a_spare(Text)
  | not_an_array(Text)
  | already_failed
  | transponder_in_service
  | spare_in_use
  | spare_failed
  | wrong_band
  | more_than_output(Watts)
  | more_than_power_lost(Watts)
  | more_than_fuel_left(Kg)
  | satellite_dead(Death)

pub table Death | reason: Str {
  ran_short     | "it ran short of fuel in an earlier month"
  empty_tank    | "its tank is empty"
  arrays_failed | "every array has failed"
}

pub fn Refusal.message(self) -> Text {
  match self {
    :before_first_month => "it's before the plan's first month"
    :unknown_unit(name) => "no unit is named \"{name}\""
    :not_a_transponder(name) => "\"{name}\" isn't a transponder"
    :not_a_spare(name) => "\"{name}\" isn't a spare"
    :not_an_array(name) => "\"{name}\" isn't an array"
    :already_failed => "that unit has already failed"
    :transponder_in_service => "that transponder is in service, so it needs no spare"
    :spare_in_use => "that spare already replaces a transponder"
    :spare_failed => "that spare has failed"
    :wrong_band => "that spare and that transponder are in different bands"
    :more_than_output(watts) => "that array gives only {watts} W in that month"
    :more_than_power_lost(watts) => "that array has only {watts} W of losses to recover"
    :more_than_fuel_left(kg) => "only {kg} kg of fuel is left in that month"
    :satellite_dead(death) => "the satellite is dead, since {death.reason}"
  }
}
