// The satellite as it was built, and the names of its units.
import json { Json }
import ./demand { Watts }
import ./flaw { Flaw }
import ./fuel { Fuel }
import ./payload { Spare, Transponder }
import ./solar { SolarArray }

pub data Satellite is Json {
  name: Text,
  transponders: List<Transponder>,
  spares: List<Spare> = [],
  arrays: List<SolarArray>,
  platform_watts: Watts,
  fuel: Fuel,
}

// Something that can fail, by its position in the Satellite's list of its kind.
pub type Unit = transponder(Size) | spare(Size) | array(Size)

pub spec fn Unit.is_within(self, transponders: Int, spares: Int, arrays: Int) -> Bool {
  match self {
    :transponder(at) => at < transponders
    :spare(at) => at < spares
    :array(at) => at < arrays
  }
}

// Every unit by its name: the transponders, then the spares, then the arrays.
internal fn Satellite.units(self) -> Map<Text, Unit> {
  claim if succeeds {
    (every at, each in @transponders { result.get(each.name) == :transponder(at) })
      and (every at, each in @spares { result.get(each.name) == :spare(at) })
      and (every at, each in @arrays { result.get(each.name) == :array(at) })
  }

  claim if succeeds {
    every _, unit in result {
      unit.is_within(@transponders.size, @spares.size, @arrays.size)
    }
  }

  var units = Map<Text, Unit>()
  for at, transponder in @transponders { add_unit(edit units, transponder.name, :transponder(at)) }
  for at, spare in @spares { add_unit(edit units, spare.name, :spare(at)) }
  for at, array in @arrays { add_unit(edit units, array.name, :array(at)) }
  units
}

fn add_unit(edit units: Map<Text, Unit>, name: Str, unit: Unit) {
  if units.has(name) { fail Flaw.repeated_name(name) }
  units[name] = unit
}

// Two spellings with the same key are taken to be meant for one band.
fn band_key(band: Str) -> Text { band.trim_chars(" ").lower_ascii() }

internal spec fn Satellite.spells_each_band_one_way(self) -> Bool {
  every a in @transponders {
    every b in @transponders { a.band == b.band or band_key(a.band) != band_key(b.band) }
  }
}

internal fn Satellite.validate(self) {
  if @transponders.is_empty() { fail Flaw.no_transponders }

  // A misspelled band would leave a spare unused, and the insurer paying for what it covers.
  @check_band_spellings()
  bands = Set.of(@transponders.map(transponder => transponder.band))
  for spare in @spares {
    if not bands.has(spare.band) { fail Flaw.spare_without_band(spare.name) }
  }

  if @arrays.sum(array => i128(array.watts)) > Int.max_value() { fail Flaw.too_much_power }
}

fn Satellite.check_band_spellings(self) {
  claim succeeds == @spells_each_band_one_way()

  var spellings = Map<Text, Text>()
  for at, transponder in @transponders {
    invariant every each in @transponders[..at] { spellings.get(band_key(each.band)) == each.band }
    invariant every key, band in spellings {
      band_key(band) == key and @transponders.any(each => each.band == band)
    }

    first = spellings.get_or_insert(band_key(transponder.band), transponder.band)
    if first != transponder.band { fail Flaw.band_spelled_two_ways(first, transponder.band) }
  }
}
