// Lemmas about which transponders have hardware.
part of payload

spec fn Payload.is_waiting_line(self, queue: [Size]) -> Bool {
  down = range_list(0, @transponders.size).filter(at => @transponder_states.get(at) == :down)
  is_permutation(queue, down) and every j in 0..queue.size {
    every i in 0..j { is_ahead(@transponders, queue[i], queue[j]) }
  }
}

proof fn place_in_line(payload: Payload, queue: [Size], place: Int, band: Text) {
  require payload.is_waiting_line(queue) and 0 <= place < queue.size
  claim payload.waiting_ahead_of(queue[place], band)
    == queue[..place].count(at => payload.is_waiting(at, band))

  all = payload.transponders
  next = queue[place]
  down = range_list(0, all.size).filter(at => payload.transponder_states.get(at) == :down)
  prove payload.waiting_ahead_of(next, band)
    == down.count(at => payload.is_waiting(at, band) and is_ahead(all, at, next))
  prove payload.waiting_ahead_of(next, band)
    == queue.count(at => payload.is_waiting(at, band) and is_ahead(all, at, next))
  prove queue[place..].count(at => payload.is_waiting(at, band) and is_ahead(all, at, next)) == 0
}

// A change within one band makes no difference to the forecast while that band has enough spares.
proof fn a_surplus_absorbs_the_change(a: Payload, b: Payload, band: Text) {
  require a.transponders == b.transponders and a.spares == b.spares
  require every at, each in a.transponders {
    each.band == band or a.transponder_states[at] == b.transponder_states[at]
  }

  require every at, each in a.spares {
    each.band == band or a.spare_states[at] == b.spare_states[at]
  }

  claim if a.surplus(band) >= 0 and b.surplus(band) >= 0 { a.needs() == b.needs() }

  if a.surplus(band) >= 0 and b.surplus(band) >= 0 {
    prove every at, each in a.transponders { a.can_work(at) == b.can_work(at) } by {
      if each.band == band {
        enough_spares_for_all(a, at)  // It works before the change,
        enough_spares_for_all(b, at)  // and after it.
      } else {
        prove a.idle_count(each.band) == b.idle_count(each.band)
        prove a.waiting_ahead_of(at, each.band) == b.waiting_ahead_of(at, each.band)
      }
    }

    prove a.able_to_work() == b.able_to_work()
  }
}

proof fn enough_spares_for_all(payload: Payload, transponder: Int) {
  require 0 <= transponder < payload.transponders.size

  spec band = payload.transponders[transponder].band

  require payload.surplus(band) >= 0

  claim payload.can_work(transponder)

  all = range_list(0, payload.transponders.size)
  count_differs_at(
    all,
    transponder,
    at => payload.is_waiting(at, band),
    at => payload.is_waiting(at, band) and at != transponder,
  )
}
