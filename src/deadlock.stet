// Finds calls that are waiting for each other in a cycle, and chooses which of them fails.
//
// A call is named here by the place of the frame that made it. It can't be answered until one
// frame, its *obstacle*, has returned. That frame can't return until its own call has been
// answered, along with the calls of all the frames on top of it.

part proofs/deadlock

import ./errors { Chain }
import ./lane { Lane, Place, frame_at, is_harmed, queued_at }

// A call that's in a cycle. If it's deferred, its obstacle is the frame that forbids it, and
// otherwise that's the frame which is running it.
pub data Wait { caller: Place, chain: Chain, obstacle: Place, is_deferred: Bool }

// `parent` is the position of the visit that led here.
data Visit { wait: Wait, parent: Size? }

// Scratch space, which is kept so that a search that finds nothing allocates nothing.
pub type Search {
  visits: List<Visit> = [],
  floors: List<Size> = [],  // For each thread, the lowest level that has been visited.
}

pub fn Search.new() -> Search { Search {} }

// Returns a cycle through the call that `start` made. Of several, it's the one whose youngest chain
// is oldest. That chain has to fail in any case, and its failure may spare the younger ones.
pub fn Search.find_cycle<Q: Owned + Copy, R: Owned + Copy>(
  edit self,
  lanes: [Lane<Q, R>],
  start: Place,
) -> List<Wait>? {
  // A cycle that's found is a real one, and it's known which chain each of its calls is in.
  claim if are_slots_current(lanes) and result is some(cycle) {
    is_cycle(lanes, cycle) and has_true_chains(lanes, cycle)
  }

  // None is missed.
  claim if are_slots_current(lanes) and result is none { is_in_no_cycle(lanes, start) }

  proof if are_slots_current(lanes) { search_is_right(lanes, start) }
  first = try wait_at(lanes, start)
  var cycle = try @shortest_cycle(lanes, first, Int.max_value())
  loop {
    youngest = victim(cycle).chain
    if youngest == first.chain { return cycle }
    cycle = @shortest_cycle(lanes, first, youngest - 1) else return cycle
  }
}

// Chooses the call that fails, in order to break a cycle.
pub fn victim(cycle: [Wait]) -> Wait {
  require not cycle.is_empty()
  claim cycle.has(result)
  claim every wait in cycle { wait.chain <= result.chain }

  // No work is thrown away if failing a call that hasn't started would do.
  claim every wait in cycle {
    if wait.chain == result.chain and wait.is_deferred { result.is_deferred }
  }

  cycle.max_by(wait => (wait.chain, wait.is_deferred)) else panic("the cycle isn't empty")
}

// Searches breadth first, among the calls of chains that are no younger than `limit`.
fn Search.shortest_cycle<Q: Owned + Copy, R: Owned + Copy>(
  edit self,
  lanes: [Lane<Q, R>],
  first: Wait,
  limit: Chain,
) -> List<Wait>? {
  proved require wait_of(lanes, first.caller) == first
  claim if result is some(cycle) { is_ring(cycle) and are_real(lanes, cycle) }
  claim if result is none and limit == Int.max_value() {
    is_fenced_off(lanes, @floors, first.caller)
  }

  @floors.clear()
  for thread, lane in lanes {
    invariant @floors.size == thread
    invariant every done in 0..thread { @floors[done] == lanes[done].frames.size }

    @floors.push(lane.frames.size)
  }

  @visits.clear()
  @visits.push(Visit { wait: first, parent: none })

  var at: Size = 0
  while at < @visits.size {
    // Each visit is a real call, and its parents lead back to the first.
    invariant is_tree(lanes, @visits, first)
    invariant first.caller.level < @floors[first.caller.thread]
    invariant every done in 0..at { is_above(@floors, @visits[done].wait.obstacle) }
    invariant if limit == Int.max_value() {
      every place: Place {
        if is_above(@floors, place) { is_visited(lanes, @visits, place) }
      }
    }

    Place { thread, level } = @visits[at].wait.obstacle
    if thread == first.caller.thread and level <= first.caller.level { return @path_to(at) }

    // The top comes first, so that a chain which loses several calls loses its newest first.
    for above in reverse level..@floors[thread] {
      invariant is_tree(lanes, @visits, first)
      invariant if limit == Int.max_value() {
        every place: Place {
          if is_above(@floors, place) or (place.thread == thread and place.level >= above) {
            is_visited(lanes, @visits, place)
          }
        }
      }

      wait = wait_at(lanes, Place { thread, level: above }) else continue
      if wait.chain <= limit { @visits.push(Visit { wait, parent: at }) }
    }

    @floors[thread] = min(@floors[thread], level)
    at += 1
  }

  none
}

fn Search.path_to(self, last: Size) -> List<Wait> {
  proved require last < @visits.size and has_parents(@visits)
  claim result.size > 0
    and result[0] == @visits[0].wait
    and result[result.size - 1] == @visits[last].wait
  claim every i in 1..result.size { leads_to(result[i - 1], result[i]) }
  claim every wait in result {
    any visit in @visits { visit.wait == wait }
  }

  var path = List<Wait>(), next: Size? = last
  while next is some(at) {
    invariant if path.is_empty() {
      next == last
    } else {
      path[0] == @visits[last].wait
        and if next is some(at) {
          leads_to(@visits[at].wait, path[path.size - 1])
        } else {
          path[path.size - 1] == @visits[0].wait
        }
    }

    invariant every i in 1..path.size { leads_to(path[i], path[i - 1]) }
    invariant every wait in path {
      any visit in @visits { visit.wait == wait }
    }

    path.push(@visits[at].wait)
    next = @visits[at].parent
  }

  path.reversed()
}

// Returns none if the frame isn't waiting, or if nothing forbids its queued call.
fn wait_at<Q: Owned + Copy, R: Owned + Copy>(lanes: [Lane<Q, R>], caller: Place) -> Wait? {
  claim result == wait_of(lanes, caller)

  frame = lanes[caller.thread].frames[caller.level]
  match frame.slot {
    :empty | :settled(_) => none
    :running(callee) => Wait { caller, chain: frame.chain, obstacle: callee, is_deferred: false }
    :queued(thread) => {
      level = try lanes[thread].blocker_of(lanes[thread].call_from(caller))
      Wait { caller, chain: frame.chain, obstacle: Place { thread, level }, is_deferred: true }
    }
  }
}

// Whether the frame at `obstacle` has to return before the call from `caller` can be answered,
// because it's running that call or forbids it. Unlike the search, this doesn't go by the slots.
pub spec fn holds_up<Q: Owned + Copy, R: Owned + Copy>(
  lanes: [Lane<Q, R>],
  obstacle: Place,
  caller: Place,
) -> Bool {
  frame_at(lanes, obstacle) is some(frame)
    and (frame.source == :call(caller)
      or (queued_at(lanes, obstacle.thread, caller) is some(call) and is_harmed(frame, call)))
}

// Whether the first call's obstacle made the next call, or is beneath the frame that did.
pub spec fn leads_to(wait: Wait, next: Wait) -> Bool {
  next.caller.thread == wait.obstacle.thread and next.caller.level >= wait.obstacle.level
}

pub spec fn is_ring(waits: [Wait]) -> Bool {
  waits.size > 0
    and leads_to(waits[waits.size - 1], waits[0])
    and every i in 1..waits.size { leads_to(waits[i - 1], waits[i]) }
}

// Whether each of these calls can't be answered until the next one has been.
pub spec fn is_cycle<Q: Owned + Copy, R: Owned + Copy>(lanes: [Lane<Q, R>], waits: [Wait]) -> Bool {
  is_ring(waits) and every wait in waits { holds_up(lanes, wait.obstacle, wait.caller) }
}

pub spec fn is_in_no_cycle<Q: Owned + Copy, R: Owned + Copy>(
  lanes: [Lane<Q, R>],
  caller: Place,
) -> Bool {
  every waits: List<Wait> {
    if is_cycle(lanes, waits) {
      every wait in waits { wait.caller != caller }
    }
  }
}

pub spec fn has_true_chains<Q: Owned + Copy, R: Owned + Copy>(
  lanes: [Lane<Q, R>],
  waits: [Wait],
) -> Bool {
  every wait in waits {
    frame_at(lanes, wait.caller) is some(frame) and frame.chain == wait.chain
  }
}

// Whether each slot says where its call is, which the search relies on.
pub spec fn are_slots_current<Q: Owned + Copy, R: Owned + Copy>(lanes: [Lane<Q, R>]) -> Bool {
  every caller: Place {
    slot = frame_at(lanes, caller)?.slot
    (every callee: Place {
      (frame_at(lanes, callee) is some(frame) and frame.source == :call(caller))
        == (slot is some(:running(it)) and it == callee)
    })
      and every thread: Size {
        if queued_at(lanes, thread, caller) is not none {
          slot is some(:queued(home)) and home == thread
        }
      }
  }
}
