// Lemmas that compare two states of one satellite in the same month.
part of condition

// It has no damage that the other lacks, apart from lost power and a higher burn.
pub spec fn Condition.is_as_sound_as(self, other: Condition) -> Bool {
  @age == other.age
    and @platform_watts == other.platform_watts
    and @payload.is_as_sound_as(other.payload)
    and @tank.is_as_sound_as(other.tank)
    and @arrays.size == other.arrays.size
    and every at, array in @arrays { array.is_as_sound_as(other.arrays[at]) }
}

pub spec fn Condition.is_no_worse_than(self, other: Condition) -> Bool {
  @is_as_sound_as(other) and @has_workarounds_of(other)
}

pub proof fn a_better_satellite_runs_no_fewer(better: Condition, worse: Condition, months: Int) {
  require better.is_no_worse_than(worse) and months >= 0
  claim better.running_in(months) >= worse.running_in(months)

  age = better.age + months
  more = watts_to_share(better.arrays, better.platform_watts, age)
  less = watts_to_share(worse.arrays, worse.platform_watts, age)
  easier_needs_run_no_fewer(better.payload.needs(), more, worse.payload.needs(), less)
}

pub proof fn a_better_satellite_stays_better(better: Condition, worse: Condition) {
  require better.is_no_worse_than(worse)
  claim if better.a_month_later() is some(a) and worse.a_month_later() is some(b) {
    a.is_no_worse_than(b)
  }
}
