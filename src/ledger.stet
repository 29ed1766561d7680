// The service in each month of the planned life, and the loss that it adds up to.
import ./condition { Capacity, Condition }
import ./plan { Shortfall, is_put_down_to_causes, shortfall }
import ./policy { Loss }

pub data Entry { planned: Size, running: Size, lost: Shortfall }

// A month has one entry, which later news replaces, so no month's loss is added to itself.
pub type Ledger { pub readonly entries: List<Entry>, pub readonly planned: Size, lost: Size }
  claim @planned == @entries.sum(entry => entry.planned)
  claim @lost == @entries.sum(entry => missing(entry))
  claim every entry in @entries {
    entry.lost.fuel + entry.lost.hardware + entry.lost.power == missing(entry)
  }

// Running more than was planned in one month doesn't make up for another.
pub spec fn missing(entry: Entry) -> Int { max(entry.planned - entry.running, 0) }

pub spec fn Entry.records(self, capacity: Capacity) -> Bool {
  @running == (if capacity.has_fuel { capacity.powered } else { 0 })
    and is_put_down_to_causes(@lost, @planned, capacity)
}

pub spec fn Ledger.has_same_plan(self, other: Ledger) -> Bool {
  @entries.size == other.entries.size
    and every age, entry in @entries { entry.planned == other.entries[age].planned }
}

// From the condition's month on, each entry is what that condition would run.
pub spec fn Ledger.has_forecast(self, condition: Condition) -> Bool {
  every age, entry in @entries {
    age < condition.age or entry.records(condition.capacity_in(age - condition.age))
  }
}

// The loss if the past stays as recorded, and the remaining months are forecast from `condition`.
pub spec fn lost_under(entries: [Entry], condition: Condition) -> Int {
  range_list(0, entries.size).sum(age => missing_under(entries, condition, age))
}

pub spec fn missing_under(entries: [Entry], condition: Condition, age: Int) -> Int {
  entry = entries.get(age) else return 0
  if age < condition.age { return missing(entry) }
  max(entry.planned - condition.running_in(age - condition.age), 0)
}

// It starts with every month going to plan.
pub fn Ledger.new(counts: [Size]) -> Ledger {
  claim result.entries.size == counts.size
  claim every age, entry in result.entries { entry.planned == counts[age] }

  Ledger { entries: counts.map(going_to_plan), planned: counts.sum(), lost: 0 }
}

pub fn Ledger.loss(self) -> Loss {
  claim result.planned == @entries.sum(entry => entry.planned)
  claim result.lost == @entries.sum(entry => missing(entry))

  Loss { lost: @lost, planned: @planned }
}

// Gives the months from the age `from` on new counts. They go to plan until the next forecast.
pub fn Ledger.replan(edit self, from: Size, counts: [Size]) {
  require counts.size == max(@entries.size - from, 0)
  claim @entries.size == (old @entries).size
  claim every age, entry in @entries {
    if age < from { entry == (old @entries)[age] } else { entry.planned == counts[age - from] }
  }

  for months, planned in counts { @reset(from + months, planned) }
}

fn Ledger.reset(edit self, age: Size, planned: Size) {
  require age < @entries.size

  @planned += planned - @entries[age].planned
  @lost -= @entries[age].lost.total()
  @entries[age] = going_to_plan(planned)
}

fn going_to_plan(planned: Size) -> Entry { Entry { planned, running: planned, lost: Shortfall {} } }

// Replaces the entries from the condition's month on.
pub fn Ledger.record_forecast(edit self, condition: Condition) {
  claim @has_same_plan(old self) and @has_forecast(condition)

  // No later news changes a past month.
  claim every age, entry in @entries { age >= condition.age or entry == (old @entries)[age] }

  for months, capacity in condition.forecast(max(@entries.size - condition.age, 0)) {
    @record(condition.age + months, capacity)
  }
}

fn Ledger.record(edit self, age: Size, capacity: Capacity) {
  require age < @entries.size

  planned = @entries[age].planned
  lost = shortfall(planned, capacity)
  @lost += lost.total() - @entries[age].lost.total()
  @entries[age] = Entry { planned, running: capacity.running(), lost }
}
