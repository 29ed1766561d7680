// Lemmas that no failure or switchover lets more transponders run, on any supply of power.
part of payload

spec fn Payload.works_within(self, transponder: Int, limit: Int) -> Bool {
  @can_work(transponder) and @transponders[transponder].watts <= limit
}

// How many have hardware, and need no more than `limit` watts.
spec fn Payload.count_within(self, limit: Int) -> Int {
  range_list(0, @transponders.size).count(at => @works_within(at, limit))
}

proof fn needs_within(payload: Payload, count: Int, limit: Int) {
  require 0 <= count <= payload.transponders.size
  claim needs_among_first(payload.transponders, payload.able_to_work(), count)
      .count(need => need <= limit)
    == range_list(0, count).count(at => payload.works_within(at, limit))

  if count > 0 { needs_within(payload, count - 1, limit) }
}

proof fn sorted_needs_within(payload: Payload, limit: Int) {
  claim payload.needs().count(need => need <= limit) == payload.count_within(limit)

  listed =
    needs_among_first(payload.transponders, payload.able_to_work(), payload.transponders.size)
  needs_within(payload, payload.transponders.size, limit)
  permutation_sum(payload.needs(), listed, need => Int(need <= limit))
}

proof fn counts_show_soundness(a: Payload, b: Payload) {
  require every limit in b.needs() { a.count_within(limit) >= b.count_within(limit) }
  claim a.is_as_sound_as(b)

  prove every limit in b.needs() {
    a.needs().count(need => need <= limit) >= b.needs().count(need => need <= limit)
  } by {
    // Each side is that payload's `count_within`.
    sorted_needs_within(a, limit)
    sorted_needs_within(b, limit)
  }

  more_small_needs_are_easier(a.needs(), b.needs())
}

// Each line gets no shorter and has no more spares, so none that was left out is now served.
proof fn a_failure_never_helps(before: Payload, after: Payload) {
  require before.transponders == after.transponders and before.spares == after.spares
  require every at, state in before.transponder_states {
    state != :down or after.transponder_states[at] == :down
  }

  require every at, state in after.spare_states {
    state != :idle or before.spare_states[at] == :idle
  }

  claim before.is_as_sound_as(after)

  prove every at, each in before.transponders { before.can_work(at) or not after.can_work(at) } by {
    prove before.idle_count(each.band) >= after.idle_count(each.band)
    prove before.waiting_ahead_of(at, each.band) <= after.waiting_ahead_of(at, each.band)
  }

  counts_show_soundness(before, after)
}

// Of the first `count` transponders, the last in line of those that wait ahead of this one.
spec fn Payload.just_ahead_of(self, transponder: Int, band: Text, count: Int) -> Int? {
  claim if result is some(last) {
    0 <= last < count and @is_waiting(last, band) and is_ahead(@transponders, last, transponder)
  }

  claim every at in 0..count {
    if @is_waiting(at, band) and is_ahead(@transponders, at, transponder) {
      result is some(last) and (at == last or is_ahead(@transponders, at, last))
    }
  }

  if count <= 0 { return none }
  next = count - 1
  so_far = @just_ahead_of(transponder, band, next)
  if not @is_waiting(next, band) or not is_ahead(@transponders, next, transponder) { return so_far }
  if so_far is some(last) and is_ahead(@transponders, next, last) { last } else { next }
}

spec fn Payload.is_at_place(self, transponder: Int, band: Text, place: Int) -> Bool {
  @is_waiting(transponder, band) and @waiting_ahead_of(transponder, band) == place
}

proof fn the_line_has_no_gap(payload: Payload, transponder: Int, band: Text, place: Int) {
  spec all = payload.transponders

  require payload.is_waiting(transponder, band)
  require 0 <= place < payload.waiting_ahead_of(transponder, band)

  claim any at in 0..all.size {
    payload.is_at_place(at, band, place) and is_ahead(all, at, transponder)
  }

  decreases payload.waiting_ahead_of(transponder, band)

  if payload.just_ahead_of(transponder, band, all.size) is some(last) {
    count_differs_at(
      range_list(0, all.size),
      last,
      at => payload.is_waiting(at, band) and is_ahead(all, at, transponder),
      at => payload.is_waiting(at, band) and is_ahead(all, at, last),
    )

    // It's one place further forward, so stepping from each to the next visits every place.
    prove payload.is_at_place(last, band, payload.waiting_ahead_of(transponder, band) - 1)
    if place < payload.waiting_ahead_of(last, band) {
      the_line_has_no_gap(payload, last, band, place)
    }
  }
}

// If the transponder jumps the line, the last that had a spare loses it, and needed no more power.
proof fn a_switchover_never_helps(before: Payload, after: Payload, spare: Size, transponder: Size) {
  require before.transponders == after.transponders and before.spares == after.spares
  require spare < before.spares.size and transponder < before.transponders.size

  spec all = before.transponders
  spec band = all[transponder].band

  require before.is_idle(spare, band) and before.is_waiting(transponder, band)
  require after.spare_states == before.spare_states.with_item_at(spare, :replacing(transponder))
  require after.transponder_states
    == before.transponder_states.with_item_at(transponder, :replaced_by(spare))

  claim before.is_as_sound_as(after)

  prove every other: Text {
    after.idle_count(other) == before.idle_count(other) - Int(other == band)
  }

  prove every at, each in all {
    after.waiting_ahead_of(at, each.band)
      == before.waiting_ahead_of(at, each.band)
        - Int(each.band == band and is_ahead(all, transponder, at))
  } by {
    count_differs_at(
      range_list(0, all.size),
      transponder,
      other => before.is_waiting(other, each.band) and is_ahead(all, other, at),
      other => after.is_waiting(other, each.band) and is_ahead(all, other, at),
    )
  }

  prove every at in 0..all.size {
    at == transponder or before.can_work(at) or not after.can_work(at)
  }

  if not before.can_work(transponder) {
    place = before.idle_count(band) - 1
    the_line_has_no_gap(before, transponder, band, place)
    loser = range_list(0, all.size).first_where(at => {
      before.is_at_place(at, band, place) and is_ahead(all, at, transponder)
    })

    prove loser is not none
    if loser is some(at) { an_exchange_never_helps(before, after, at, transponder) }
  } else {
    counts_show_soundness(before, after)
  }
}

proof fn an_exchange_never_helps(before: Payload, after: Payload, loser: Int, winner: Int) {
  spec all = range_list(0, before.transponders.size)

  require before.transponders == after.transponders
  require is_ahead(before.transponders, loser, winner)
  require before.can_work(loser) and not after.can_work(loser)
  require every at in all {
    at == winner or before.can_work(at) or not after.can_work(at)
  }

  claim before.is_as_sound_as(after)

  prove every limit in after.needs() {
    before.count_within(limit) >= after.count_within(limit)
  } by {
    count_differs_at(
      all,
      loser,
      at => before.works_within(at, limit),
      at => before.works_within(at, limit) and at != loser,
    )
    count_differs_at(
      all,
      winner,
      at => after.works_within(at, limit),
      at => after.works_within(at, limit) and at != winner,
    )
    prove all.count(at => before.works_within(at, limit) and at != loser)
      >= all.count(at => after.works_within(at, limit) and at != winner)
  }

  counts_show_soundness(before, after)
}
