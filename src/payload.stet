// The transponders and their spares: which have failed, and which spare replaces which.
import json { Json }
import ./demand { Demand, Watts, is_as_easy_to_run, more_small_needs_are_easier }
import ./refusal { Refusal }

part proofs/payload, proofs/wear

// If a transponder needed no power, it would count as running on a satellite that had none.
pub type Need = Watts where it > 0

pub data Transponder is Json { name: Text, band: Text, watts: Need }

// A spare can replace any transponder in its band, and then needs the same power as that did.
pub data Spare is Json { name: Text, band: Text }

// The numbers in these two are positions in a Payload's lists.
pub type TransponderState = working | replaced_by(Size) | down
pub type SpareState = idle | replacing(Size) | failed

pub type Payload {
  pub readonly transponders: List<Transponder>,
  pub readonly spares: List<Spare>,
  pub readonly transponder_states: List<TransponderState>,
  pub readonly spare_states: List<SpareState>,
}
  claim @transponder_states.size == @transponders.size and @spare_states.size == @spares.size
  // A replaced transponder has a spare from its own band, which hasn't failed and serves it alone.
  claim every transponder, state in @transponder_states {
    if state is :replaced_by(spare) {
      spare < @spares.size
        and @spare_states[spare] == :replacing(transponder)
        and @spares[spare].band == @transponders[transponder].band
    }
  }
  // No spare is held for a transponder that isn't using it.
  claim every spare, state in @spare_states {
    if state is :replacing(transponder) {
      transponder < @transponders.size and @transponder_states[transponder] == :replaced_by(spare)
    }
  }

pub proof fn one_spare_replaces_one_unit(payload: Payload, spare: Size, first: Size, second: Size) {
  require payload.transponder_states.get(first) == :replaced_by(spare)
  require payload.transponder_states.get(second) == :replaced_by(spare)
  claim first == second
}

pub fn Payload.new(transponders: [Transponder], spares: [Spare]) -> Payload {
  Payload {
    transponders,
    spares,
    transponder_states: List.filled(transponders.size, TransponderState.working),
    spare_states: List.filled(spares.size, SpareState.idle),
  }
}

pub fn Payload.fail_transponder(edit self, transponder: Size) {
  require transponder < @transponders.size
  spec band = (old @transponders)[transponder].band
  claim if succeeds { @surplus(band) == (old self).surplus(band) - 1 }
  claim if succeeds and (old self).surplus(band) > 0 { @needs() == (old self).needs() }

  claim if succeeds { (old self).is_as_sound_as(self) }

  spec before = self
  if @transponder_states[transponder] != :working { fail Refusal.already_failed }
  @transponder_states[transponder] = :down
  proof a_surplus_absorbs_the_change(before, self, band)
  proof a_failure_never_helps(before, self)
}

pub fn Payload.fail_spare(edit self, spare: Size) {
  require spare < @spares.size
  spec band = (old @spares)[spare].band
  claim if succeeds { @surplus(band) == (old self).surplus(band) - 1 }
  claim if succeeds and (old self).surplus(band) > 0 { @needs() == (old self).needs() }

  claim if succeeds { (old self).is_as_sound_as(self) }

  spec before = self
  match @spare_states[spare] {
    :idle => {}
    :replacing(transponder) => @transponder_states[transponder] = :down
    :failed => fail Refusal.already_failed
  }

  @spare_states[spare] = :failed
  proof a_surplus_absorbs_the_change(before, self, band)
  proof a_failure_never_helps(before, self)
}

pub fn Payload.switch_over(edit self, spare: Size, transponder: Size) {
  require spare < @spares.size and transponder < @transponders.size
  claim succeeds == (old self).can_replace(spare, transponder)
  claim if fails { self == old self }
  claim if succeeds { @transponder_states[transponder] == :replaced_by(spare) }
  claim if succeeds and (old self).surplus(@spares[spare].band) >= 0 {
    @needs() == (old self).needs()
  }

  claim if succeeds { (old self).is_as_sound_as(self) }

  spec before = self
  match @spare_states[spare] {
    :idle => {}
    :replacing(_) => fail Refusal.spare_in_use
    :failed => fail Refusal.spare_failed
  }

  if @transponder_states[transponder] != :down { fail Refusal.transponder_in_service }
  if @spares[spare].band != @transponders[transponder].band { fail Refusal.wrong_band }
  @connect(spare, transponder)
  proof a_surplus_absorbs_the_change(before, self, @spares[spare].band)
  proof a_switchover_never_helps(before, self, spare, transponder)
  prove @surplus(@spares[spare].band) == before.surplus(@spares[spare].band)
}

// Those that haven't failed, whether or not they have power. One that a spare replaces has failed.
pub fn Payload.working_transponders(self) -> List<Transponder> {
  var working = List<Transponder>()
  for at, transponder in @transponders {
    if @transponder_states[at] == :working { working.push(transponder) }
  }

  working
}

fn Payload.can_replace(self, spare: Size, transponder: Size) -> Bool {
  @spare_states[spare] == :idle
    and @transponder_states[transponder] == :down
    and @spares[spare].band == @transponders[transponder].band
}

fn Payload.connect(edit self, spare: Size, transponder: Size) {
  proved require spare < @spares.size and transponder < @transponders.size
  proved require @can_replace(spare, transponder)
  claim every band: Text {
    @idle_count(band) == (old self).idle_count(band) - Int(band == @spares[spare].band)
  }

  @spare_states[spare] = :replacing(transponder)
  @transponder_states[transponder] = :replaced_by(spare)
}

// In each band, the transponders that are down wait in line for the idle spares.
spec fn Payload.is_waiting(self, transponder: Int, band: Text) -> Bool {
  @transponder_states.get(transponder) == :down and @transponders[transponder].band == band
}

spec fn Payload.is_idle(self, spare: Int, band: Text) -> Bool {
  @spare_states.get(spare) == :idle and @spares[spare].band == band
}

spec fn Payload.idle_count(self, band: Text) -> Int {
  range_list(0, @spares.size).count(spare => @is_idle(spare, band))
}

// A band's idle spares, less the transponders that are waiting for one.
pub spec fn Payload.surplus(self, band: Text) -> Int {
  @idle_count(band) - range_list(0, @transponders.size).count(at => @is_waiting(at, band))
}

// The one that needs less power is ahead, or else the one that's listed first.
spec fn is_ahead(transponders: [Transponder], a: Int, b: Int) -> Bool {
  first = transponders.get(a) else return false
  second = transponders.get(b) else return false
  first.watts < second.watts or (first.watts == second.watts and a < b)
}

spec fn Payload.waiting_ahead_of(self, transponder: Int, band: Text) -> Int {
  range_list(0, @transponders.size)
    .count(other => @is_waiting(other, band) and is_ahead(@transponders, other, transponder))
}

// Whether a transponder has hardware, once the idle spares have been handed out.
spec fn Payload.can_work(self, transponder: Int) -> Bool {
  if not 0 <= transponder < @transponders.size { return false }
  band = @transponders[transponder].band
  @transponder_states[transponder] != :down
    or @waiting_ahead_of(transponder, band) < @idle_count(band)
}

// Gives the idle spares to the transponders that are down. Those that need least power get them
// first, which lets the most run on any supply.
pub fn Payload.use_idle_spares(edit self) {
  // No transponder is left down while an idle spare could replace it.
  claim every transponder in 0..@transponders.size {
    every spare in 0..@spares.size { not @can_replace(spare, transponder) }
  }

  // Those at the front of each band's line get a spare, and none that was in service stops.
  claim every transponder, state in @transponder_states {
    (state != :down) == (old self).can_work(transponder)
  }

  // The only way back into service is by a spare that was idle, and each of those serves just one.
  claim every transponder, state in @transponder_states {
    state == (old @transponder_states)[transponder]
      or (state is :replaced_by(spare) and (old @spare_states).get(spare) == :idle)
  }

  claim @transponders == old @transponders

  spec before = self
  queue = @waiting_line()
  for served, transponder in queue {
    invariant @transponders == before.transponders and @spares == before.spares
    invariant every at in 0..@transponders.size {
      every spare in 0..@spares.size { not @can_replace(spare, at) or queue[served..].has(at) }
    }

    invariant every at, state in @transponder_states {
      if queue[..served].has(at) {
        (state != :down) == before.can_work(at)
      } else {
        state == before.transponder_states[at]
      }
    }

    invariant every at, state in @transponder_states {
      state == before.transponder_states[at]
        or (state is :replaced_by(spare) and before.spare_states.get(spare) == :idle)
    }

    invariant every spare, state in @spare_states {
      state != :idle or before.spare_states[spare] == :idle
    }

    invariant every band: Text {
      @idle_count(band) == max(
        before.idle_count(band) - queue[..served].count(at => before.is_waiting(at, band)),
        0,
      )
    }

    spec band = @transponders[transponder].band
    proof place_in_line(before, queue, served, band)
    prove not queue[..served].has(transponder)
    prove @transponder_states[transponder] == :down
    prove before.can_work(transponder) == (@idle_count(band) > 0)
    if @idle_spare_for(transponder) is some(spare) {
      prove @is_idle(spare, band)
      @connect(spare, transponder)
    } else {
      prove every spare in 0..@spares.size { not @is_idle(spare, band) }
    }
  }
}

fn Payload.waiting_line(self) -> List<Size> {
  claim @is_waiting_line(result)

  var down = List<Size>()
  for transponder, state in @transponder_states {
    invariant down == range_list(0, transponder).filter(at => @transponder_states.get(at) == :down)
    invariant every j in 0..down.size {
      down[j] < transponder and every i in 0..j { down[i] < down[j] }
    }

    if state == :down { down.push(transponder) }
  }

  down.sorted_by(at => @transponders[at].watts)
}

fn Payload.idle_spare_for(self, transponder: Size) -> Size? {
  require transponder < @transponders.size
  claim match result {
    some(spare) => spare < @spares.size and @can_replace(spare, transponder)
    none => every spare in 0..@spares.size { not @can_replace(spare, transponder) }
  }

  for spare in 0..@spares.size {
    if @can_replace(spare, transponder) { return spare }
  }

  none
}

// The needs of the transponders that are in service, by their own hardware or by a switchover.
fn Payload.demand_in_service(self) -> Demand {
  claim result.needs == needs_among_first(@transponders, @in_service(), @transponders.size).sorted()

  var needs = List<Watts>()
  for at, transponder in @transponders {
    invariant needs == needs_among_first(@transponders, @in_service(), at)

    if @transponder_states[at] != :down { needs.push(transponder.watts) }
  }

  Demand(needs)
}

// What counts in every month: the same, with the idle spares standing in. That records nothing, so
// they stay idle.
pub fn Payload.demand(self) -> Demand {
  claim result.needs == @needs()

  var repaired = copy self
  repaired.use_idle_spares()
  repaired.demand_in_service()
}

spec fn Payload.in_service(self) -> [Bool] { @transponder_states.map(state => state != :down) }

spec fn Payload.able_to_work(self) -> [Bool] {
  range_list(0, @transponders.size).map(at => @can_work(at))
}

// The needs of the transponders that have hardware once the idle spares stand in, smallest first.
pub spec fn Payload.needs(self) -> [Watts] {
  claim result.size <= @transponders.size and every need in result { need > 0 }

  needs_among_first(@transponders, @able_to_work(), @transponders.size).sorted()
}

spec fn needs_among_first(
  transponders: [Transponder],
  has_hardware: [Bool],
  count: Int,
) -> [Watts] {
  claim result.size <= max(count, 0) and every need in result { need > 0 }

  if not 0 < count <= transponders.size { return [] }
  earlier = needs_among_first(transponders, has_hardware, count - 1)
  if has_hardware.get(count - 1) != true { return earlier }
  earlier + [Watts(transponders[count - 1].watts)]
}

// So it runs at least as many on any supply of power.
pub spec fn Payload.is_as_sound_as(self, other: Payload) -> Bool {
  is_as_easy_to_run(@needs(), other.needs())
}

// When the unit that serves a transponder fails, any idle spare in its band can be switched over,
// and the same needs are then in service as before. The laws about absorbed failures don't say
// this. They suppose that both events are accepted, and that no other transponder waits for the
// spare.
pub fn a_switchover_restores_service(before: Payload, transponder: Size, spare: Size) -> Bool {
  require transponder < before.transponders.size and spare < before.spares.size
  require before.transponder_states[transponder] != :down and before.spare_states[spare] == :idle
  require before.spares[spare].band == before.transponders[transponder].band
  claim succeeds and result

  var after = copy before
  if before.transponder_states[transponder] is :replaced_by(first) {
    after.fail_spare(first)
  } else {
    after.fail_transponder(transponder)
  }

  after.switch_over(spare, transponder)
  after.demand_in_service() == before.demand_in_service()
}
