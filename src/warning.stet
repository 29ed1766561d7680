// What each line of the text report's warning is about. A band's transponders may share one.
import ./payload { Transponder }

// A band stands for any one of its working transponders.
pub type Subject = unit(Text) | band(Text)

// `units` are the names in the warning, and `working` the transponders that haven't failed. A band
// takes the place of the first of its names.
pub fn subjects(units: [Text], working: [Transponder]) -> List<Subject> {
  bands = bands_by_name(Set.of(units), working)
  each_unit = units.map(name => {
    if bands.get(name) is some(band) { Subject.band(band) } else { Subject.unit(name) }
  })

  Set.of(each_unit).keys()
}

// The band of each transponder that shares a line. If the warning leaves out one of a band's
// transponders, "any" would be untrue, so the others keep their names.
fn bands_by_name(warned: Set<Text>, working: [Transponder]) -> Map<Text, Text> {
  var bands = Map<Text, Text>()
  for band, members in working.group_by(each => copy each.band) {
    if members.size < 2 or not members.all(each => warned.has(each.name)) { continue }
    for each in members { bands[each.name] = band }
  }

  bands
}
