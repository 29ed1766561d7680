// What each line of the text report's warning is about. A band's transponders may share one.
import ./payload { Transponder }

// A band stands for any one of its working transponders.
pub type Subject = unit(Text) | band(Text)

spec fn shares_a_line(band: Text, units: [Text], working: [Transponder]) -> Bool {
  working.count(each => each.band == band) >= 2
    and every each in working { each.band != band or units.has(each.name) }
}

// `units` are the names in the warning, and `working` the transponders that haven't failed. A band
// takes the place of the first of its names.
pub fn subjects(units: [Text], working: [Transponder]) -> List<Subject> {
  claim result.size <= units.size

  // No line warns of a failure that isn't in the warning.
  claim every subject in result {
    match subject {
      :unit(name) => units.has(name)
      :band(band) => every each in working { each.band != band or units.has(each.name) }
    }
  }

  // Every name has a line of its own, or is a working transponder whose band has one.
  claim every name in units {
    result.has(:unit(name))
      or any each in working { each.name == name and result.has(:band(each.band)) }
  }

  // Just the bands that should share a line do, and none of their names is left beside it.
  claim every band: Text {
    not result.has(:band(band)) or shares_a_line(band, units, working)
  }

  claim every each in working {
    not shares_a_line(each.band, units, working) or not result.has(:unit(each.name))
  }

  bands = bands_by_name(units, working)
  each_unit = units.map(name => {
    if bands.get(name) is some(band) { Subject.band(band) } else { Subject.unit(name) }
  })

  Set.of(each_unit).keys()
}

// The band of each transponder that shares a line. If the warning leaves out one of a band's
// transponders, "any" would be untrue, so the others keep their names.
fn bands_by_name(units: [Text], working: [Transponder]) -> Map<Text, Text> {
  claim every name, band in result {
    shares_a_line(band, units, working)
      and any each in working { each.name == name and each.band == band }
  }

  claim every each in working {
    not shares_a_line(each.band, units, working) or result.has(each.name)
  }

  warned = Set.of(units)
  var sizes = Map<Text, Int>(), incomplete = Set<Text>()
  for at, transponder in working {
    invariant every band: Text {
      (sizes.get(band) else 0) == working[..at].count(each => each.band == band)
    }

    invariant every band: Text {
      incomplete.has(band)
        == any each in working[..at] { each.band == band and not units.has(each.name) }
    }

    sizes.increment(transponder.band)
    if not warned.has(transponder.name) { incomplete.add(transponder.band) }
  }

  sharing =
    working.filter(each => (sizes.get(each.band) else 0) >= 2 and not incomplete.has(each.band))
  Map.of(sharing, each => (copy each.name, copy each.band))
}
