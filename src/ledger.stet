// The service in each month of the planned life, and the loss that it adds up to.
import ./condition { Capacity, Condition }
import ./plan { Shortfall, shortfall }
import ./policy { Loss }

pub data Entry { planned: Size, running: Size, lost: Shortfall }

// A month has one entry, which later news replaces, so no month's loss is added to itself.
pub type Ledger { pub readonly entries: List<Entry>, planned: Size, lost: Size }
  claim @planned == @entries.sum(entry => entry.planned)
  claim @lost == @entries.sum(entry => missing(entry))
  claim every entry in @entries {
    entry.lost.fuel + entry.lost.hardware + entry.lost.power == missing(entry)
  }

// Running more than was planned in one month doesn't make up for another.
spec fn missing(entry: Entry) -> Int { max(entry.planned - entry.running, 0) }

// It starts with every month going to plan.
pub fn Ledger.new(counts: [Size]) -> Ledger {
  Ledger {
    entries: counts.map(planned => Entry { planned, running: planned, lost: Shortfall {} }),
    planned: counts.sum(),
    lost: 0,
  }
}

pub fn Ledger.loss(self) -> Loss {
  claim result.planned == @entries.sum(entry => entry.planned)
  claim result.lost == @entries.sum(entry => missing(entry))

  Loss { lost: @lost, planned: @planned }
}

// Replaces the forecast for the condition's month with what really ran.
pub fn Ledger.record_actual(edit self, condition: Condition) {
  if condition.age < @entries.size { @record(condition.age, condition.capacity()) }
}

// Replaces the entries from the condition's month on.
pub fn Ledger.record_forecast(edit self, condition: Condition) {
  for months, capacity in condition.forecast(max(@entries.size - condition.age, 0)) {
    @record(condition.age + months, capacity)
  }
}

fn Ledger.record(edit self, age: Size, capacity: Capacity) {
  require age < @entries.size

  planned = @entries[age].planned
  lost = shortfall(planned, capacity)
  @lost += lost.total() - @entries[age].lost.total()
  @entries[age] = Entry { planned, running: capacity.running(), lost }
}
