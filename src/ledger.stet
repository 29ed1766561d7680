// The service in each month of the planned life, and the loss that it adds up to.
import ./condition { Capacity, Condition }
import ./plan { Shortfall, is_put_down_to_causes, shortfall }
import ./policy { Loss }

pub data Entry { insured: Size, running: Size, lost: Shortfall }

// A month has one entry, which later news replaces, so no month's loss is added to itself.
pub type Ledger { pub readonly entries: List<Entry>, pub readonly insured: Size, lost: Size }
  claim @insured == @entries.sum(entry => entry.insured)
  claim @lost == @entries.sum(entry => missing(entry))
  claim every entry in @entries {
    entry.lost.fuel + entry.lost.hardware + entry.lost.power == missing(entry)
  }

// Running more than was insured in one month doesn't make up for another.
pub spec fn missing(entry: Entry) -> Int { max(entry.insured - entry.running, 0) }

pub spec fn Entry.records(self, capacity: Capacity) -> Bool {
  @running == (if capacity.has_fuel { capacity.powered } else { 0 })
    and is_put_down_to_causes(@lost, @insured, capacity)
}

pub spec fn Ledger.has_same_counts(self, other: Ledger) -> Bool {
  @entries.size == other.entries.size
    and every age, entry in @entries { entry.insured == other.entries[age].insured }
}

// From the condition's month on, each entry is what that condition would run.
pub spec fn Ledger.has_forecast(self, condition: Condition) -> Bool {
  every age, entry in @entries {
    age < condition.age or entry.records(condition.capacity_in(age - condition.age))
  }
}

// The loss if the past stays as recorded, and the remaining months are forecast from `condition`.
pub spec fn lost_under(entries: [Entry], condition: Condition) -> Int {
  range_list(0, entries.size).sum(age => missing_under(entries, condition, age))
}

pub spec fn missing_under(entries: [Entry], condition: Condition, age: Int) -> Int {
  entry = entries.get(age) else return 0
  if age < condition.age { return missing(entry) }
  max(entry.insured - condition.running_in(age - condition.age), 0)
}

// It starts with no loss in any month.
pub fn Ledger.new(counts: [Size]) -> Ledger {
  claim result.entries.size == counts.size
  claim every age, entry in result.entries { entry.insured == counts[age] }

  Ledger { entries: counts.map(without_loss), insured: counts.sum(), lost: 0 }
}

pub fn Ledger.loss(self) -> Loss {
  claim result.planned == @entries.sum(entry => entry.insured)
  claim result.lost == @entries.sum(entry => missing(entry))

  Loss { lost: @lost, planned: @insured }
}

// Gives the months from the age `from` on new counts. They show no loss until the next forecast.
pub fn Ledger.insure_from(edit self, from: Size, counts: [Size]) {
  require counts.size == max(@entries.size - from, 0)
  claim @entries.size == (old @entries).size
  claim every age, entry in @entries {
    if age < from { entry == (old @entries)[age] } else { entry.insured == counts[age - from] }
  }

  for months, insured in counts { @reset(from + months, insured) }
}

fn Ledger.reset(edit self, age: Size, insured: Size) {
  require age < @entries.size

  @insured += insured - @entries[age].insured
  @lost -= @entries[age].lost.total()
  @entries[age] = without_loss(insured)
}

fn without_loss(insured: Size) -> Entry { Entry { insured, running: insured, lost: Shortfall {} } }

// Replaces the entries from the condition's month on.
pub fn Ledger.record_forecast(edit self, condition: Condition) {
  claim @has_same_counts(old self) and @has_forecast(condition)

  // No later news changes a past month.
  claim every age, entry in @entries { age >= condition.age or entry == (old @entries)[age] }

  for months, capacity in condition.forecast(max(@entries.size - condition.age, 0)) {
    @record(condition.age + months, capacity)
  }
}

fn Ledger.record(edit self, age: Size, capacity: Capacity) {
  require age < @entries.size

  insured = @entries[age].insured
  lost = shortfall(insured, capacity)
  @lost += lost.total() - @entries[age].lost.total()
  @entries[age] = Entry { insured, running: capacity.running(), lost }
}
