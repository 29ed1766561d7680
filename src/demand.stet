// How many transponders can run at once on a limited supply of power.

pub type Watts = Int where it >= 0

// The power that each of some transponders needs. Finding the best use of a supply starts from the
// smallest need, so they're sorted once here, and not again for each month.
pub type Demand { pub readonly needs: List<Watts> }
  claim @needs.is_sorted()

pub fn Demand.new(needs: [Watts]) -> Demand {
  claim is_permutation(result.needs, needs)

  Demand { needs: needs.sorted() }
}

// How many are left when the last needs are dropped until the supply is enough.
pub spec fn most_that_fit(needs: [Watts], supply: Int) -> Int {
  claim 0 <= result <= needs.size
  claim result == 0 or needs[0] <= supply

  if needs.is_empty() or needs.sum() <= supply { return needs.size }
  most_that_fit(needs[..needs.size - 1], supply)
}

// It has at least as many needs, and place by place they're no larger.
pub spec fn is_as_easy_to_run(needs: [Watts], others: [Watts]) -> Bool {
  needs.size >= others.size and every at, other in others { needs[at] <= other }
}

pub proof fn easier_needs_run_no_fewer(needs: [Watts], more: Int, others: [Watts], less: Int) {
  require is_as_easy_to_run(needs, others) and more >= less
  claim most_that_fit(needs, more) >= most_that_fit(others, less)
  decreases needs.size + others.size

  if needs.size > others.size {
    easier_needs_run_no_fewer(needs[..needs.size - 1], more, others, less)
  } else if not others.is_empty() {
    easier_needs_run_no_fewer(needs, more, others[..others.size - 1], less)
  }
}

// Of two sorted lists, the easier one has at least as many needs within any limit.
pub proof fn more_small_needs_are_easier(needs: [Watts], others: [Watts]) {
  require needs.is_sorted() and others.is_sorted()
  require every limit in others {
    needs.count(need => need <= limit) >= others.count(need => need <= limit)
  }

  claim is_as_easy_to_run(needs, others)

  prove every at, limit in others { at < needs.size and needs[at] <= limit } by {
    prove others[..at + 1].count(need => need <= limit) == at + 1
    prove if needs[at] > limit { needs[at..].count(need => need <= limit) == 0 }
  }
}

proof fn fit_ends_at(needs: [Watts], supply: Int, count: Int) {
  require 0 <= count < needs.size and needs[..count].sum() <= supply < needs[..count + 1].sum()
  claim most_that_fit(needs, supply) == count

  if count + 1 < needs.size { fit_ends_at(needs[..needs.size - 1], supply, count) }
}

pub fn Demand.most_that_run(self, supply: Watts) -> Size {
  // There's power for that many, and not for one more.
  claim result <= @needs.size and @needs[..result].sum() <= supply
  claim result == @needs.size or @needs[..result + 1].sum() > supply
  claim result == most_that_fit(@needs, supply)

  var left = supply
  for count, need in @needs {
    if need > left {
      proof fit_ends_at(@needs, supply, count)
      return count
    }

    left -= need
  }

  @needs.size
}

// However the transponders are divided into those that are on and those that are off, no more can
// be on than `most_that_run` says.
pub proof fn no_choice_runs_more(demand: Demand, supply: Watts, on: [Watts], off: [Watts]) {
  require is_permutation(on + off, demand.needs) and on.sum() <= supply
  claim on.size <= demand.most_that_run(supply)

  // Measure each need against the first that doesn't fit. The ones that run already take every
  // saving there is on it, so a longer choice costs at least as much as they do, plus that need.
  count = demand.most_that_run(supply)
  if count < demand.needs.size {
    next = demand.needs[count]
    permutation_sum(on + off, demand.needs, need => saving(need, next))
    sum_join(on, off, need => saving(need, next))
    sum_join(demand.needs[..count], demand.needs[count..], need => saving(need, next))
    savings_bound_the_sum(on, next)
    savings_bound_the_sum(demand.needs[..count], next)
    prove demand.needs[count..].sum(need => saving(need, next)) == 0
    prove off.sum(need => saving(need, next)) >= 0
  }
}

spec fn saving(need: Int, next: Int) -> Int { max(next - need, 0) }

proof fn savings_bound_the_sum(needs: [Watts], next: Int) {
  claim needs.sum() >= needs.size * next - needs.sum(need => saving(need, next))
  claim if needs.all(need => need <= next) {
    needs.sum() == needs.size * next - needs.sum(need => saving(need, next))
  }

  if needs.size > 0 { savings_bound_the_sum(needs[..needs.size - 1], next) }
}

test "the transponders that need least run first" {
  demand = Demand([300, 100, 150, 100])
  expect [0, 99, 100, 349, 350, 649, 650].map(supply => demand.most_that_run(supply))
    == [0, 0, 1, 2, 3, 3, 4]
}

test "no needs, and needs too large to add up" {
  expect Demand([]).most_that_run(500) == 0
  expect Demand([Int.max_value(), Int.max_value()]).most_that_run(Int.max_value()) == 1
}
