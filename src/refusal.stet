// Why an event can't have happened. Guessing what was meant could change what's paid.

pub type Refusal =
  | already_failed
  | transponder_in_service
  | spare_in_use
  | spare_failed
  | wrong_band

pub fn Refusal.message(self) -> Text {
  match self {
    :already_failed => "that unit has already failed"
    :transponder_in_service => "that transponder is in service, so it needs no spare"
    :spare_in_use => "that spare already replaces a transponder"
    :spare_failed => "that spare has failed"
    :wrong_band => "that spare and that transponder are in different bands"
  }
}
