// The transponders and their spares: which have failed, and which spare replaces which.
import json { Json }
import ./demand { Demand, Watts }
import ./refusal { Refusal }

// If a transponder needed no power, it would count as running on a satellite that had none.
pub type Need = Watts where it > 0

pub data Transponder is Json { name: Text, band: Text, watts: Need }

// A spare can replace any transponder in its band, and then needs the same power as that did.
pub data Spare is Json { name: Text, band: Text }

// The numbers in these two are positions in a Payload's lists.
pub type TransponderState = working | replaced_by(Size) | down
pub type SpareState = idle | replacing(Size) | failed

pub type Payload {
  pub readonly transponders: List<Transponder>,
  pub readonly spares: List<Spare>,
  pub readonly transponder_states: List<TransponderState>,
  pub readonly spare_states: List<SpareState>,
}
  claim @transponder_states.size == @transponders.size and @spare_states.size == @spares.size
  // A replaced transponder has a spare from its own band, which hasn't failed and serves it alone.
  claim every transponder, state in @transponder_states {
    if state is :replaced_by(spare) {
      spare < @spares.size
        and @spare_states[spare] == :replacing(transponder)
        and @spares[spare].band == @transponders[transponder].band
    }
  }
  // No spare is held for a transponder that isn't using it.
  claim every spare, state in @spare_states {
    if state is :replacing(transponder) {
      transponder < @transponders.size and @transponder_states[transponder] == :replaced_by(spare)
    }
  }

pub proof fn one_spare_replaces_one_unit(payload: Payload, spare: Size, first: Size, second: Size) {
  require payload.transponder_states.get(first) == :replaced_by(spare)
  require payload.transponder_states.get(second) == :replaced_by(spare)
  claim first == second
}

pub fn Payload.new(transponders: [Transponder], spares: [Spare]) -> Payload {
  Payload {
    transponders,
    spares,
    transponder_states: List.filled(transponders.size, TransponderState.working),
    spare_states: List.filled(spares.size, SpareState.idle),
  }
}

pub fn Payload.fail_transponder(edit self, transponder: Size) {
  require transponder < @transponders.size

  if @transponder_states[transponder] != :working { fail Refusal.already_failed }
  @transponder_states[transponder] = :down
}

pub fn Payload.fail_spare(edit self, spare: Size) {
  require spare < @spares.size

  match @spare_states[spare] {
    :idle => {}
    :replacing(transponder) => @transponder_states[transponder] = :down
    :failed => fail Refusal.already_failed
  }

  @spare_states[spare] = :failed
}

pub fn Payload.switch_over(edit self, spare: Size, transponder: Size) {
  require spare < @spares.size and transponder < @transponders.size
  claim succeeds == (old self).can_replace(spare, transponder)
  claim if fails { self == old self }
  claim if succeeds { @transponder_states[transponder] == :replaced_by(spare) }

  match @spare_states[spare] {
    :idle => {}
    :replacing(_) => fail Refusal.spare_in_use
    :failed => fail Refusal.spare_failed
  }

  if @transponder_states[transponder] != :down { fail Refusal.transponder_in_service }
  if @spares[spare].band != @transponders[transponder].band { fail Refusal.wrong_band }
  @connect(spare, transponder)
}

fn Payload.can_replace(self, spare: Size, transponder: Size) -> Bool {
  @spare_states[spare] == :idle
    and @transponder_states[transponder] == :down
    and @spares[spare].band == @transponders[transponder].band
}

fn Payload.connect(edit self, spare: Size, transponder: Size) {
  proved require spare < @spares.size and transponder < @transponders.size
  proved require @can_replace(spare, transponder)

  @spare_states[spare] = :replacing(transponder)
  @transponder_states[transponder] = :replaced_by(spare)
}

// Gives the idle spares to the transponders that are down. Those that need least power get them
// first, which lets the most run on any supply.
pub fn Payload.use_idle_spares(edit self) {
  // No transponder is left down while an idle spare could replace it.
  claim every transponder in 0..@transponders.size {
    every spare in 0..@spares.size { not @can_replace(spare, transponder) }
  }

  var down = List<Size>()
  for transponder, state in @transponder_states {
    invariant every at in 0..transponder { @transponder_states[at] != :down or down.has(at) }

    if state == :down { down.push(transponder) }
  }

  queue = down.sorted_by(at => @transponders[at].watts)
  for served, transponder in queue {
    invariant every at in 0..@transponders.size {
      every spare in 0..@spares.size { not @can_replace(spare, at) or queue[served..].has(at) }
    }

    if @idle_spare_for(transponder) is some(spare) { @connect(spare, transponder) }
  }
}

fn Payload.idle_spare_for(self, transponder: Size) -> Size? {
  require transponder < @transponders.size
  claim match result {
    some(spare) => spare < @spares.size and @can_replace(spare, transponder)
    none => every spare in 0..@spares.size { not @can_replace(spare, transponder) }
  }

  for spare in 0..@spares.size {
    if @can_replace(spare, transponder) { return spare }
  }

  none
}

// The needs of the transponders that have working hardware, whether it's their own or a spare.
pub fn Payload.demand(self) -> Demand {
  claim result.needs == @needs_among_first(@transponders.size).sorted()

  var needs = List<Watts>()
  for at, transponder in @transponders {
    invariant needs == @needs_among_first(at)

    if @transponder_states[at] != :down { needs.push(transponder.watts) }
  }

  Demand(needs)
}

spec fn Payload.needs_among_first(self, count: Int) -> [Watts] {
  if not 0 < count <= @transponders.size { return [] }
  earlier = @needs_among_first(count - 1)
  if @transponder_states[count - 1] == :down { return earlier }
  earlier + [Watts(@transponders[count - 1].watts)]
}

proof fn only_outages_change_needs(a: Payload, b: Payload, count: Int) {
  require a.transponders == b.transponders
  require every at, state in a.transponder_states {
    (state == :down) == (b.transponder_states[at] == :down)
  }

  claim a.needs_among_first(count) == b.needs_among_first(count)

  if count > 0 { only_outages_change_needs(a, b, count - 1) }
}

// A failure that a spare covers leaves the same transponders in service, with the same needs.
pub fn a_spare_restores_service(before: Payload, transponder: Size, spare: Size) -> Bool {
  require transponder < before.transponders.size and spare < before.spares.size
  require before.transponder_states[transponder] == :working and before.spare_states[spare] == :idle
  require before.spares[spare].band == before.transponders[transponder].band
  claim succeeds and result

  var after = copy before
  after.fail_transponder(transponder)
  after.switch_over(spare, transponder)
  proof only_outages_change_needs(before, after, before.transponders.size)
  after.demand() == before.demand()
}
