// The plain version of src/deadlock.stet.

import ../../src/errors { Chain }
import ./lane { Lane, Place }

// A call that's in a cycle. If it's deferred, its obstacle is the frame that forbids it, and
// otherwise that's the frame which is running it.
pub data Wait { caller: Place, chain: Chain, obstacle: Place, is_deferred: Bool }

// `parent` is the position of the visit that led here.
data Visit { wait: Wait, parent: Size? }

// Scratch space, which is kept so that a search that finds nothing allocates nothing.
pub type Search {
  visits: List<Visit> = [],
  floors: List<Size> = [],  // For each thread, the lowest level that has been visited.
}

pub fn Search.new() -> Search { Search {} }

// Returns a cycle through the call that `start` made. Of several, it's the one whose youngest chain
// is oldest. That chain has to fail in any case, and its failure may spare the younger ones.
pub fn Search.find_cycle<Q: Owned + Copy, R: Owned + Copy>(
  edit self,
  lanes: [Lane<Q, R>],
  start: Place,
) -> List<Wait>? {
  first = try wait_at(lanes, start)
  var cycle = try @shortest_cycle(lanes, first, Int.max_value())
  loop {
    youngest = victim(cycle).chain
    if youngest == first.chain { return cycle }
    cycle = @shortest_cycle(lanes, first, youngest - 1) else return cycle
  }
}

// Chooses the call that fails, in order to break a cycle.
pub fn victim(cycle: [Wait]) -> Wait {
  require not cycle.is_empty()

  cycle.max_by(wait => (wait.chain, wait.is_deferred)) else panic("the cycle isn't empty")
}

// Searches breadth first, among the calls of chains that are no younger than `limit`.
fn Search.shortest_cycle<Q: Owned + Copy, R: Owned + Copy>(
  edit self,
  lanes: [Lane<Q, R>],
  first: Wait,
  limit: Chain,
) -> List<Wait>? {
  @floors.clear()
  for lane in lanes { @floors.push(lane.frames.size) }
  @visits.clear()
  @visits.push(Visit { wait: first, parent: none })

  var at: Size = 0
  while at < @visits.size {
    Place { thread, level } = @visits[at].wait.obstacle
    if thread == first.caller.thread and level <= first.caller.level { return @path_to(at) }

    // The top comes first, so that a chain which loses several calls loses its newest first.
    for above in reverse level..@floors[thread] {
      wait = wait_at(lanes, Place { thread, level: above }) else continue
      if wait.chain <= limit { @visits.push(Visit { wait, parent: at }) }
    }

    @floors[thread] = min(@floors[thread], level)
    at += 1
  }

  none
}

fn Search.path_to(self, last: Size) -> List<Wait> {
  var path = List<Wait>(), next: Size? = last
  while next is some(at) {
    path.push(@visits[at].wait)
    next = @visits[at].parent
  }

  path.reversed()
}

// Returns none if the frame isn't waiting, or if nothing forbids its queued call.
fn wait_at<Q: Owned + Copy, R: Owned + Copy>(lanes: [Lane<Q, R>], caller: Place) -> Wait? {
  frame = lanes[caller.thread].frames[caller.level]
  match frame.slot {
    :empty | :settled(_) => none
    :running(callee) => Wait { caller, chain: frame.chain, obstacle: callee, is_deferred: false }
    :queued(thread) => {
      level = try lanes[thread].blocker_of(lanes[thread].call_from(caller))
      Wait { caller, chain: frame.chain, obstacle: Place { thread, level }, is_deferred: true }
    }
  }
}
