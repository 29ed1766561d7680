import random
import ./model
import ./random_cases
import ./report
import ./samples { failure, month, with_event }
import ./standing { Assessment, Case, assess }

// The lines about units. A band gets one line, in the place of its first name, if two or more of
// its transponders can still fail and all of those are in the warning. The model says which can
// fail.
fn expected_lines(case: Case, as_of: Int, units: [Text]) -> List<Text> {
  var lines = List<Text>()
  for name in units {
    band = case.satellite.transponders.first_where(each => each.name == name)?.band
    members = if band is some(it) { able_to_fail(case, as_of, it) } else { [] }
    if band is some(it) and members.size >= 2 and members.all(each => units.has(each)) {
      if name == members[0] { lines.push("- any {it} transponder fails") }
    } else {
      lines.push("- {name} fails")
    }
  }

  lines
}

fn able_to_fail(case: Case, as_of: Int, band: Str) -> List<Text> {
  names = case.satellite.transponders.filter(each => each.band == band).map(each => copy each.name)
  names.filter(name => model.is_possible(with_event(case, failure(as_of, name)), as_of))
}

fn printed_lines(case: Case, as_of: Int) -> List<Text> {
  printed = report.text(Assessment(case, month(as_of)))
  printed.lines().filter(line => line.ends_with(" fails")).map(line => Text(line))
}

// Some have events after the report's month, and some have a cover.
fn cases_from(seed: u64, count: Size) -> List<(Case, Int)> {
  var rng = random.new(seed)
  random_cases.histories(edit rng, months_beyond: 2, count: count)
    + random_cases.covered_histories(edit rng, count)
}

test "the warning's lines are the model's, and no more than its names" (seed: u64) {
  for (case, as_of) in cases_from(seed, 5) {
    units = assess(case, month(as_of)).tipping.units
    lines = printed_lines(case, as_of)
    expect lines == expected_lines(case, as_of, units) and lines.size <= units.size
  }
}

test "a reader of the warning is right about every transponder that could fail" (seed: u64) {
  for (case, as_of) in cases_from(seed, 5) {
    if model.outcome(case, as_of).verdict == :total { continue }
    lines = printed_lines(case, as_of)
    for transponder in case.satellite.transponders {
      next = with_event(case, failure(as_of, transponder.name))
      if not model.is_possible(next, as_of) { continue }
      is_warned_of = lines.has("- {transponder.name} fails")
        or lines.has("- any {transponder.band} transponder fails")
      expect is_warned_of == (model.outcome(next, as_of).verdict == :total)
    }
  }
}

// The tests above would still pass if the cases became dull.
test "the random cases reach whole bands, partly warned bands and earlier failures" {
  var seen = Set<Text>()
  for (case, as_of) in cases_from(1, 2000) {
    units = assess(case, month(as_of)).tipping.units
    for band, members in case.satellite.transponders.group_by(each => copy each.band) {
      warned = members.count(each => units.has(each.name))
      if warned == 1 { seen.add("one name") }
      if warned < 2 { continue }
      if case.policy.cover is not none { seen.add("cover") }
      seen.add(
        if warned == members.size {
          "whole"
        } else if warned == able_to_fail(case, as_of, band).size {
          "whole but for failures"
        } else {
          "part"
        }
      )
    }
  }

  expect seen.keys().sorted() == ["cover", "one name", "part", "whole", "whole but for failures"]
}
