// Lemmas about which transponders have hardware.
part of payload

spec fn Payload.is_waiting_line(self, queue: [Size]) -> Bool {
  down = range_list(0, @transponders.size).filter(at => @transponder_states.get(at) == :down)
  is_permutation(queue, down) and every j in 0..queue.size {
    every i in 0..j { is_ahead(@transponders, queue[i], queue[j]) }
  }
}

proof fn place_in_line(payload: Payload, queue: [Size], place: Int, band: Text) {
  require payload.is_waiting_line(queue) and 0 <= place < queue.size
  claim payload.waiting_ahead_of(queue[place], band)
    == queue[..place].count(at => payload.is_waiting(at, band))

  all = payload.transponders
  next = queue[place]
  down = range_list(0, all.size).filter(at => payload.transponder_states.get(at) == :down)
  prove payload.waiting_ahead_of(next, band)
    == down.count(at => payload.is_waiting(at, band) and is_ahead(all, at, next))
  prove payload.waiting_ahead_of(next, band)
    == queue.count(at => payload.is_waiting(at, band) and is_ahead(all, at, next))
  count_join(
    queue[..place],
    queue[place..],
    at => payload.is_waiting(at, band) and is_ahead(all, at, next),
  )
  prove queue[place..].count(at => payload.is_waiting(at, band) and is_ahead(all, at, next)) == 0
  count_same(
    queue[..place],
    at => payload.is_waiting(at, band) and is_ahead(all, at, next),
    at => payload.is_waiting(at, band),
  )
}

proof fn only_outages_change_needs(
  a: Payload,
  a_spares: SparesCounted,
  b: Payload,
  b_spares: SparesCounted,
  count: Int,
) {
  require a.transponders == b.transponders
  require every at in 0..a.transponders.size {
    a.has_hardware(at, a_spares) == b.has_hardware(at, b_spares)
  }

  claim a.needs_among_first(count, a_spares) == b.needs_among_first(count, b_spares)

  if count > 0 {
    only_outages_change_needs(a, a_spares, b, b_spares, count - 1)
  }
}
