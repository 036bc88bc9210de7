// What's true of the switchboard between moves, in the words that its claims use. None of it is
// built into the program.

part of switchboard

// How far a frame's call has got. The code keeps this in several places, and some of them lag.
pub type Stage<Q: Owned, R> = idle | sent(Message<Q>) | running(Place) | answered(Outcome<Q, R>)

// Whether a call can go from one stage to the other in a move. It's idle again once its caller has
// taken the outcome.
spec fn may_follow<Q: Owned, R>(stage: Stage<Q, R>, next: Stage<Q, R>) -> Bool {
  match stage {
    :idle => next is :sent(_) | :answered(:failed(_))
    :sent(_) => next is :running(_) | :answered(:failed(_))
    :running(_) => next is :answered(_)
    :answered(_) => next is :idle
  }
}

// What the switchboard has on record about calls and posts.
pub spec data Books<Q: Owned + Copy, R: Owned + Copy> {
  lanes: List<Lane<Q, R>>,
  letter: Letter<Q, R>?,
  backlog: Backlog<Q>,
  stages: SpecMap<Place, Stage<Q, R>>,
  depths: Depths,
  last_chain: Chain,
}

pub spec fn Switchboard.books(self) -> Books<Q, R> {
  Books {
    lanes: @lanes,
    letter: @traffic.handoff.letter(@layout, @backlog.newest),
    backlog: @backlog,
    stages: @stages,
    depths: @depths,
    last_chain: @last_chain,
  }
}

pub spec fn Switchboard.is_sound(self) -> Bool {
  @traffic.handoff.is_addressed(@layout)
    and @books().is_sound()
    and @are_counters_right()
    and (@books().letter is not none or @traffic.handoff.due_a_wake() is none)
}

// Whether no calls are waiting for each other in a cycle.
pub spec fn Switchboard.has_no_deadlock(self) -> Bool {
  @suspects.is_empty() and are_cycles_suspected(@lanes, @suspects, none)
}

// A chain has one frame that nobody is waiting for, which is its first.
spec fn Switchboard.are_counters_right(self) -> Bool {
  opaque
  @traffic.chains == count_first_frames(@lanes)
    and @traffic.no_reentry_frames == count_no_reentry_frames(@lanes)
    and @are_posts_accounted_for()
}

// How many posts have been accepted, have had a reply, and have had their failures taken.
pub spec data Tally { accepted: Int = 0, replied: Int = 0, reported: Int = 0 }

// No accepted post is lost. It's waiting, is running, has had a reply or has a failure on record.
spec fn Switchboard.are_posts_accounted_for(self) -> Bool {
  failed = @failures.count() + @tally.reported
  @tally.accepted == @backlog.size() + count_post_frames(@lanes) + @tally.replied + failed
}

spec fn count_post_frames<Q: Owned + Copy, R: Owned + Copy>(lanes: [Lane<Q, R>]) -> Int {
  lanes.sum(lane => lane.frames.count(frame => frame.source.is_post()))
}

// Whether the outcome is a new failure if the frame was a post's, and there's no other change to
// them.
pub spec fn Switchboard.has_noted(
  self,
  before: Switchboard<Q, R>,
  place: Place,
  outcome: Outcome<Q, R>,
) -> Bool {
  if before.books().at(place) is some(frame)
      and frame.source.is_post()
      and outcome is :failed(error) {
    @failures.has_added(before.failures, error)
  } else {
    identical(@failures, before.failures)
  }
}

spec fn count_first_frames<Q: Owned + Copy, R: Owned + Copy>(lanes: [Lane<Q, R>]) -> Int {
  lanes.sum(lane => lane.frames.count(frame => frame.source is not :call(_)))
}

spec fn count_no_reentry_frames<Q: Owned + Copy, R: Owned + Copy>(lanes: [Lane<Q, R>]) -> Int {
  lanes.sum(
    lane => lane.frames.count(
      frame => frame.message is some(message) and message.target.policy is :no_reentry
    )
  )
}

pub spec fn Switchboard.stage(self, caller: Place) -> Stage<Q, R> { @books().stage(caller) }

pub spec fn Switchboard.has_ended(self, thread: Size) -> Bool { @phases.get(thread) == :ended }

// The place of the thread's top frame, or of the one that its own code would get.
pub spec fn Switchboard.top_of(self, thread: Size) -> Place {
  Place {
    thread,
    level: if thread < @lanes.size { max(@lanes[thread].frames.size - 1, 0) } else { 0 },
  }
}

spec fn Books.is_sound(self) -> Bool {
  opaque
  @are_calls_accounted_for() and @are_chains_paths() and @are_posts_apart()
}

// A waiting post has a chain to itself.
spec fn Books.are_posts_apart(self) -> Bool {
  @backlog.newest <= @last_chain and every place: Place {
    if @at(place) is some(frame) { @backlog.get(frame.chain) is none }
  }
}

pub spec fn Books.stage(self, caller: Place) -> Stage<Q, R> { @stages.get(caller) else :idle }

pub spec fn Books.at(self, place: Place) -> Frame<Q, R>? { frame_at(@lanes, place) }

pub spec fn Books.queued(self, thread: Size, caller: Place) -> Queued<Q>? {
  queued_at(@lanes, thread, caller)
}

pub spec fn Books.has_empty_inbox(self, thread: Size) -> Bool {
  every caller: Place { @queued(thread, caller) is none }
}

// A frame is one deeper than its caller.
spec fn Books.depth(self, place: Place) -> Int { @depths.of(place) }

// Each call is in just one place, which is the one that its stage says, and nothing is anywhere
// without a caller that's waiting for it.
spec fn Books.are_calls_accounted_for(self) -> Bool {
  (every caller: Place { @is_at_its_stage(caller) })
    and (every callee: Place {
      if @at(callee) is some(frame) and frame.source is :call(caller) {
        @is_running(caller, callee)
      }
    })
    and (every thread: Size {
      every caller: Place {
        if @queued(thread, caller) is some(call) {
          @is_sent(call) and call.caller == caller and call.message.target.home.number == thread
        }
      }
    })
    and @is_letter_expected()
}

spec fn Books.is_letter_expected(self) -> Bool {
  match @letter {
    none => true
    some(:call(call)) => @is_sent(call)
      and @allows(call)
      and @queued(call.message.target.home.number, call.caller) is none
    some(:reply(caller, outcome)) => @stage(caller) is :answered(given)
      and identical(given, outcome)
      and @at(caller) is some(frame)
      and frame.slot is :queued(_) | :running(_)
  }
}

spec fn Books.is_at_its_stage(self, caller: Place) -> Bool {
  frame = @at(caller) else return @stage(caller) is :idle
  match @stage(caller) {
    :idle => frame.slot is :empty
    :sent(message) => frame.slot is :queued(home)
      and home == message.target.home.number
      and (@queued(home, caller) is not none
        or (@letter is some(:call(call)) and call.caller == caller))
    :running(callee) => @at(callee) is some(running)
      and running.source == :call(caller)
      and ((frame.slot is :running(marked) and marked == callee)
        or (frame.slot is :queued(_) and not is_marked(@lanes, callee)))
    :answered(outcome) => (frame.slot is :settled(kept) and identical(kept, outcome))
      or (@letter is some(:reply(receiver, _)) and receiver == caller)
  }
}

// Whether this is the call that its caller sent, and is tagged with that caller's chain.
pub spec fn Books.is_sent(self, call: Queued<Q>) -> Bool {
  @stage(call.caller) is :sent(message)
    and identical(message, call.message)
    and @at(call.caller) is some(frame)
    and frame.chain == call.chain
}

// Whether nothing that's in progress on the call's thread forbids it.
spec fn Books.allows(self, call: Queued<Q>) -> Bool {
  every place: Place {
    if place.thread == call.message.target.home.number and @at(place) is some(frame) {
      not is_harmed(frame, call)
    }
  }
}

pub spec fn Books.is_running(self, caller: Place, callee: Place) -> Bool {
  @stage(caller) is :running(place) and place == callee
}

pub spec fn Books.is_waiting(self, caller: Place) -> Bool {
  @stage(caller) is :sent(_) | :running(_)
}

// The frames that have one tag are a single line of callers and callees.
spec fn Books.are_chains_paths(self) -> Bool {
  (every place: Place { @is_linked(place) }) and every early: Place {
    every late: Place {
      if early != late
          and @at(early) is some(first)
          and @at(late) is some(second)
          and first.chain == second.chain
          and @depth(early) <= @depth(late) {
        @depth(early) < @depth(late) and @stage(early) is :running(_) and second.source is :call(_)
      }
    }
  }
}

spec fn Books.is_linked(self, place: Place) -> Bool {
  if @at(place) is some(frame) {
    frame.chain <= @last_chain
      and @depth(place) >= 0
      and (frame.source is :own_code) == (frame.message is none)
      and (if frame.source is :own_code { place.level == 0 })
      and if frame.source is :call(caller) {
        @at(caller) is some(calling)
          and calling.chain == frame.chain
          and @depth(place) == @depth(caller) + 1
      }
  }
}

// The frame that set off the calls which led to this one.
pub spec fn Books.origin(self, place: Place) -> Place {
  decreases max(@depth(place), 0)

  some(:call(caller)) = @at(place)?.source else return place
  if 0 <= @depth(caller) < @depth(place) { @origin(caller) } else { place }
}

// Two frames have the same tag if they have the same cause, and only then.
pub proof fn tags_tell_causes<Q: Owned + Copy, R: Owned + Copy>(
  books: Books<Q, R>,
  one: Place,
  other: Place,
) {
  require books.is_sound()
  claim if books.at(one) is some(first) and books.at(other) is some(second) {
    (first.chain == second.chain) == (books.origin(one) == books.origin(other))
  }

  // Each frame's origin is the first frame of its chain, and a chain has only one of those.
  origin_is_first(books, one)
  origin_is_first(books, other)  // Likewise.
}

// Whether the call is at the stage that it was at.
pub spec fn Switchboard.is_as_in(self, before: Switchboard<Q, R>, caller: Place) -> Bool {
  identical(@stage(caller), before.stage(caller))
}

// Whether the call is at the stage that it was at, or else was waiting and has now failed.
pub spec fn Switchboard.is_as_in_or_failed(self, before: Switchboard<Q, R>, caller: Place) -> Bool {
  @is_as_in(before, caller)
    or (before.books().is_waiting(caller) and @stage(caller) is :answered(:failed(_)))
}

pub proof fn no_deadlock_means_no_cycle<Q: Owned + Copy, R: Owned + Copy>(
  board: Switchboard<Q, R>,
  waits: List<Wait>,
) {
  require board.has_no_deadlock()
  claim not is_cycle(board.lanes, waits)
}

// Whether the thread has nothing to do and would be woken for any work, or else is due a wake now.
pub spec fn Switchboard.may_sleep(self, thread: Size) -> Bool {
  @is_due_a_wake(thread) or (@is_resting(thread) and @books().has_no_work(thread))
}

// Whether `next_to_wake` has yet to return the thread.
pub spec fn Switchboard.is_due_a_wake(self, thread: Size) -> Bool {
  @to_wake.has(thread) or @traffic.handoff.due_a_wake() == thread
}

pub spec fn Switchboard.has_no_wakes_due(self) -> Bool {
  @to_wake.is_empty() and @traffic.handoff.due_a_wake() is none
}

// Whether the thread hasn't been released from serving, and hasn't promised to look for work.
pub spec fn Switchboard.is_resting(self, thread: Size) -> Bool {
  @phases.get(thread) != :released and @traffic.handoff.looker() != thread
}

pub spec fn Books.has_no_work(self, thread: Size) -> Bool {
  opaque
  @has_no_letter(thread)
    and @has_no_outcome(thread)
    and @has_no_call_to_start(thread)
    and @has_no_post_to_start(thread)
}

pub spec fn Books.has_no_letter(self, thread: Size) -> Bool {
  match @letter {
    none => true
    some(:call(call)) => call.message.target.home.number != thread
    some(:reply(caller, _)) => caller.thread != thread
  }
}

// An outcome is of no use to a thread while another frame is on top of the caller.
pub spec fn Books.has_no_outcome(self, thread: Size) -> Bool {
  every caller: Place {
    if caller.thread == thread and @stage(caller) is :answered(_) {
      any above: Place {
        above.thread == thread and above.level > caller.level and @at(above) is not none
      }
    }
  }
}

pub spec fn Books.has_no_call_to_start(self, thread: Size) -> Bool {
  every caller: Place {
    if @queued(thread, caller) is some(call) { not @allows(call) }
  }
}

pub spec fn Books.has_no_post_to_start(self, thread: Size) -> Bool {
  not @has_urgent_post_to_start(thread)
    and not (@backlog.has_post_for(thread) and @allows_post(thread, is_urgent: false))
}

pub spec fn Books.has_urgent_post_to_start(self, thread: Size) -> Bool {
  @backlog.has_urgent_post_for(thread) and @allows_post(thread, is_urgent: true)
}

pub spec fn Books.is_urgent(self, job: Job<Q>) -> Bool {
  job.source is :urgent_post(_) and @backlog.get(job.chain) is some(post) and post.is_urgent
}

pub spec fn Books.allows_post(self, thread: Size, is_urgent: Bool) -> Bool {
  every place: Place {
    if place.thread == thread and @at(place) is some(frame) {
      not holds_back_post(frame, is_urgent)
    }
  }
}

// Whether the job is the thread's new top frame. If it's a call, it hadn't started, and is as its
// caller sent it, with that caller's chain. If it's a post, it was first in line, and has left
// the backlog with its newest request.
pub spec fn Switchboard.has_started(
  self,
  before: Switchboard<Q, R>,
  thread: Size,
  job: Job<Q>,
) -> Bool {
  job.message.target.home.number == thread
    and if job.source is :call(caller) {
      before.books().is_sent(Queued { message: job.message, chain: job.chain, caller })
        and @books().is_running(caller, @top_of(thread))
        and identical(@backlog, before.backlog)
    } else {
      before.backlog.get(job.chain) is some(post)
        and identical(post.message, job.message)
        and before.backlog.is_first_in_line(job.chain)
        and before.backlog.has_added(@backlog, job.chain, post)
        and @books().at(@top_of(thread)) is some(frame)
        and identical(frame.message, some(job.message))
        and frame.chain == job.chain
        and frame.source == job.source
        and job.source
          == if post.is_urgent { :urgent_post(post.poster) } else { :post(post.poster) }
    }
}

pub spec fn Switchboard.adds_no_wakes(self, before: Switchboard<Q, R>) -> Bool {
  if before.has_no_wakes_due() { @has_no_wakes_due() }
}
