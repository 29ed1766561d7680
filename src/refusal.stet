// Why an event can't have happened. Guessing what was meant could change what's paid.
import ./demand { Watts }
import ./fuel { Kg }

pub type Refusal =
  | already_failed
  | transponder_in_service
  | spare_in_use
  | spare_failed
  | wrong_band
  | more_than_output(Watts)
  | more_than_power_lost(Watts)
  | more_than_fuel_left(Kg)

pub fn Refusal.message(self) -> Text {
  match self {
    :already_failed => "that unit has already failed"
    :transponder_in_service => "that transponder is in service, so it needs no spare"
    :spare_in_use => "that spare already replaces a transponder"
    :spare_failed => "that spare has failed"
    :wrong_band => "that spare and that transponder are in different bands"
    :more_than_output(watts) => "that array gives only {watts} W in that month"
    :more_than_power_lost(watts) => "that array has only {watts} W of losses to recover"
    :more_than_fuel_left(kg) => "only {kg} kg of fuel is left in that month"
  }
}
