// Why the search finds a cycle if there is one, and only then.

part of deadlock

// What the slots say that this frame is waiting for.
spec fn wait_of<Q: Owned + Copy, R: Owned + Copy>(lanes: [Lane<Q, R>], caller: Place) -> Wait? {
  frame = frame_at(lanes, caller) else return none
  match frame.slot {
    :empty | :settled(_) => none
    :running(callee) => Wait { caller, chain: frame.chain, obstacle: callee, is_deferred: false }
    :queued(thread) => {
      call = queued_at(lanes, thread, caller) else return none
      level = lanes[thread].frames.find_where(each => is_harmed(each, call)) else return none
      Wait { caller, chain: frame.chain, obstacle: Place { thread, level }, is_deferred: true }
    }
  }
}

spec fn are_real<Q: Owned + Copy, R: Owned + Copy>(lanes: [Lane<Q, R>], waits: [Wait]) -> Bool {
  every wait in waits { wait_of(lanes, wait.caller) == wait }
}

spec fn has_parents(visits: [Visit]) -> Bool {
  every i in 0..visits.size {
    if visits[i].parent is some(parent) {
      parent < i and leads_to(visits[parent].wait, visits[i].wait)
    } else {
      i == 0
    }
  }
}

spec fn is_tree<Q: Owned + Copy, R: Owned + Copy>(
  lanes: [Lane<Q, R>],
  visits: [Visit],
  first: Wait,
) -> Bool {
  visits.size > 0
    and visits[0].wait == first
    and has_parents(visits)
    and every visit in visits { wait_of(lanes, visit.wait.caller) == visit.wait }
}

spec fn is_above(floors: [Size], place: Place) -> Bool {
  place.thread < floors.size and place.level >= floors[place.thread]
}

spec fn is_visited<Q: Owned + Copy, R: Owned + Copy>(
  lanes: [Lane<Q, R>],
  visits: [Visit],
  place: Place,
) -> Bool {
  wait_of(lanes, place) is none or any visit in visits { visit.wait.caller == place }
}

// Whether the call from `start` leads above the floors, from where nothing leads back down to it.
spec fn is_fenced_off<Q: Owned + Copy, R: Owned + Copy>(
  lanes: [Lane<Q, R>],
  floors: [Size],
  start: Place,
) -> Bool {
  not is_above(floors, start) and every place: Place {
    if (place == start or is_above(floors, place)) and wait_of(lanes, place) is some(wait) {
      is_above(floors, wait.obstacle)
    }
  }
}

proof fn search_is_right<Q: Owned + Copy, R: Owned + Copy>(lanes: [Lane<Q, R>], start: Place) {
  require are_slots_current(lanes)
  claim every waits: List<Wait> {
    if is_ring(waits) and are_real(lanes, waits) {
      is_cycle(lanes, waits) and has_true_chains(lanes, waits)
    }
  }

  claim if wait_of(lanes, start) is none { is_in_no_cycle(lanes, start) }
  claim every floors: List<Size> {
    if is_fenced_off(lanes, floors, start) { is_in_no_cycle(lanes, start) }
  } by {
    fence_holds(lanes, floors, start)
  }

  slots_show_obstacles(lanes)
}

// The slots lead to a call's lowest obstacle.
proof fn slots_show_obstacles<Q: Owned + Copy, R: Owned + Copy>(lanes: [Lane<Q, R>]) {
  require are_slots_current(lanes)
  claim every caller: Place {
    if wait_of(lanes, caller) is some(wait) { holds_up(lanes, wait.obstacle, caller) }
  }

  claim every caller: Place {
    every obstacle: Place {
      if holds_up(lanes, obstacle, caller) {
        wait_of(lanes, caller) is some(wait)
          and wait.obstacle.thread == obstacle.thread
          and wait.obstacle.level <= obstacle.level
      }
    }
  }
}

proof fn fence_holds<Q: Owned + Copy, R: Owned + Copy>(
  lanes: [Lane<Q, R>],
  floors: [Size],
  start: Place,
) {
  require are_slots_current(lanes), is_fenced_off(lanes, floors, start)
  claim is_in_no_cycle(lanes, start)

  prove every waits: List<Wait> {
    if is_cycle(lanes, waits) {
      every wait in waits { wait.caller != start }
    }
  } by {
    if waits.find_where(wait => wait.caller == start) is some(at) {
      stays_above(waits, floors, at, waits.size - 1)
      stays_above(waits, floors, 0, waits.size - 1)
    }
  }
}

proof fn stays_above(waits: [Wait], floors: [Size], from: Int, to: Int) {
  require is_ring(waits), 0 <= from <= to < waits.size, is_above(floors, waits[from].obstacle)
  require every wait in waits {
    if is_above(floors, wait.caller) { is_above(floors, wait.obstacle) }
  }

  decreases to
  claim every i in from..=to { is_above(floors, waits[i].obstacle) }

  if from < to { stays_above(waits, floors, from, to - 1) }
}
