// What can be wrong with the description of a satellite or its plan.

pub type Flaw = no_transponders | repeated_name(Text) | spare_without_band(Text) | too_much_power

pub fn Flaw.message(self) -> Text {
  match self {
    :no_transponders => "the satellite has no transponders"
    :repeated_name(name) => "two units are named \"{name}\""
    :spare_without_band(name) => "no transponder is in the band of the spare \"{name}\""
    :too_much_power => "the arrays' watts are too large to add up"
  }
}
