// Why a step can close a cycle only through a call that's then searched from.

part of switchboard

// Whether each cycle has a call from one of the suspects, or from the one that's being searched
// from.
spec fn are_cycles_suspected<Q: Owned + Copy, R: Owned + Copy>(
  lanes: [Lane<Q, R>],
  suspects: [Place],
  current: Place?,
) -> Bool {
  opaque
  every waits: List<Wait> {
    if is_cycle(lanes, waits) {
      any wait in waits { suspects.has(wait.caller) or current == wait.caller }
    }
  }
}

spec fn Books.adds_no_cycle(self, before: Books<Q, R>) -> Bool {
  every suspects: List<Place> {
    every current: Place? {
      if are_cycles_suspected(before.lanes, suspects, current) {
        are_cycles_suspected(@lanes, suspects, current)
      }
    }
  }
}

spec fn Switchboard.suspects_its_new_cycles(self, before: Switchboard<Q, R>) -> Bool {
  every current: Place? {
    if are_cycles_suspected(before.lanes, before.suspects, current) {
      are_cycles_suspected(@lanes, @suspects, current)
    }
  }
}

// Whether a call that's newly held up is a suspect's, or is held up by a frame that's free to go
// on.
spec fn Books.has_only_old_holdups(self, before: Books<Q, R>, suspects: [Place]) -> Bool {
  every obstacle: Place {
    every caller: Place {
      if holds_up(@lanes, obstacle, caller) {
        holds_up(before.lanes, obstacle, caller) or suspects.has(caller) or @is_free_from(obstacle)
      }
    }
  }
}

// Whether neither this frame nor any on top of it is waiting for a call.
spec fn Books.is_free_from(self, lowest: Place) -> Bool {
  every place: Place {
    if place.thread == lowest.thread and place.level >= lowest.level { not @is_waiting(place) }
  }
}

spec fn Books.is_vacant_from(self, lowest: Place) -> Bool {
  every place: Place {
    if place.thread == lowest.thread and place.level >= lowest.level { @at(place) is none }
  }
}

proof fn ring_has_neighbors(waits: [Wait], at: Int) {
  require is_ring(waits), 0 <= at < waits.size
  claim any next in waits { leads_to(waits[at], next) }
  claim any previous in waits { leads_to(previous, waits[at]) }
}

proof fn held_up_calls_are_waiting<Q: Owned + Copy, R: Owned + Copy>(books: Books<Q, R>) {
  require books.is_sound()
  claim every obstacle: Place {
    every caller: Place {
      if holds_up(books.lanes, obstacle, caller) { books.is_waiting(caller) }
    }
  }
}

proof fn new_cycles_are_suspected<Q: Owned + Copy, R: Owned + Copy>(
  before: Books<Q, R>,
  after: Books<Q, R>,
  earlier: [Place],
  suspects: [Place],
) {
  require after.is_sound(), after.has_only_old_holdups(before, suspects)
  require every suspect in earlier { suspects.has(suspect) }
  claim every current: Place? {
    if are_cycles_suspected(before.lanes, earlier, current) {
      are_cycles_suspected(after.lanes, suspects, current)
    }
  }

  held_up_calls_are_waiting(after)
  prove every waits: List<Wait> {
    if is_cycle(after.lanes, waits) and not waits.any(wait => suspects.has(wait.caller)) {
      is_cycle(before.lanes, waits)
    }
  } by {
    // A frame that's free to go on is in no cycle, since the next call would have to be waiting.
    prove every at in 0..waits.size { not after.is_free_from(waits[at].obstacle) } by {
      ring_has_neighbors(waits, at)
    }
  }
}

proof fn no_cycle_forms<Q: Owned + Copy, R: Owned + Copy>(before: Books<Q, R>, after: Books<Q, R>) {
  require after.is_sound(), after.has_only_old_holdups(before, [])
  claim after.adds_no_cycle(before)

  prove every suspects: List<Place> {
    every current: Place? {
      if are_cycles_suspected(before.lanes, suspects, current) {
        are_cycles_suspected(after.lanes, suspects, current)
      }
    }
  } by {
    new_cycles_are_suspected(before, after, suspects, suspects)
  }
}

// A suspect can be dropped if its call is in no cycle.
proof fn suspects_change<Q: Owned + Copy, R: Owned + Copy>(
  lanes: [Lane<Q, R>],
  earlier: [Place],
  last: Place?,
  suspects: [Place],
  current: Place?,
) {
  require every place: Place {
    if earlier.has(place) or last == place {
      suspects.has(place) or current == place or is_in_no_cycle(lanes, place)
    }
  }

  claim if are_cycles_suspected(lanes, earlier, last) {
    are_cycles_suspected(lanes, suspects, current)
  }
}

// These are the calls that aren't searched from: one that isn't waiting, one that nothing forbids,
// and one from a frame that's in nobody's way.
proof fn needs_no_search<Q: Owned + Copy, R: Owned + Copy>(books: Books<Q, R>, caller: Place) {
  require books.is_sound()
  claim if not books.is_waiting(caller) { is_in_no_cycle(books.lanes, caller) }
  claim every thread: Size {
    if books.queued(thread, caller) is some(call) and books.allows(call) {
      is_in_no_cycle(books.lanes, caller)
    }
  }

  claim if books.at(caller) is some(frame)
      and frame.source is :own_code
      and books.has_empty_inbox(caller.thread) {
    is_in_no_cycle(books.lanes, caller)
  } by {
    prove every waits: List<Wait> {
      if is_cycle(books.lanes, waits) {
        every wait in waits { wait.caller != caller }
      }
    } by {
      if waits.find_where(wait => wait.caller == caller) is some(at) {
        ring_has_neighbors(waits, at)
      }
    }
  }

  held_up_calls_are_waiting(books)
  look_up(books, caller)
  prove every obstacle: Place {
    if books.at(obstacle)?.source == :call(caller) { books.is_running(caller, obstacle) }
  } by {
    look_up(books, obstacle)
  }
}

proof fn empty_lane_is_in_no_cycle<Q: Owned + Copy, R: Owned + Copy>(
  books: Books<Q, R>,
  thread: Size,
) {
  require books.is_sound(), books.is_vacant_from(Place { thread, level: 0 })
  claim every place: Place {
    if place.thread == thread { is_in_no_cycle(books.lanes, place) }
  }
}

proof fn slots_are_current<Q: Owned + Copy, R: Owned + Copy>(books: Books<Q, R>) {
  require books.is_sound(), books.is_caught_up()
  claim are_slots_current(books.lanes)
}
