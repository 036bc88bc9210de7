// The state of every call and post, and the moves that change it. Nothing here waits or locks, so a
// test can play all of the threads' parts, in any order.
//
// This file has a call's ordinary path, which is `send`, `start_next`, `finish` and `take_outcome`.
// Posts, threads' phases, cutting calls off, breaking deadlocks and writing stacks each have a
// part.

part posts
part phases
part cutoffs
part cycles
part outlines
part rules
part proofs/steps
part proofs/helpers
part proofs/counters
part proofs/cycles
part proofs/wakes
part proofs/posts

import ./backlog { Backlog, Post }
import ./deadlock {
  Search, Wait, are_slots_current, has_true_chains, holds_up, is_cycle, is_in_no_cycle, is_ring,
  leads_to,
}
import ./drafts { Blank, ErrorDraft, FrameId, StackDraft, Transcript, blank_code, draft_error }
import ./errors { CallError, Chain, Holdup, PostError, Reason, Stack, Step, most_steps_in_error }
import ./failures { Failures }
import ./handoff { Handoff, Letter }
import ./lane {
  Frame, Job, Lane, Message, Outcome, Place, Poster, Queued, Slot, Source, frame_at,
  holds_back_post, is_harmed, is_marked, queued_at,
}
import ./layout { Layout, Object, Thread }

// All that two threads both write to, while one chain has the broker to itself. It's boxed to give
// it a cache line of its own.
//
// Nothing can deadlock then, so a call or a reply may lie in the handoff until its receiver looks.
// Any other move that could depend on it delivers it first.
data Traffic<Q: Owned + Copy, R: Owned + Copy> {
  handoff: Handoff<Q, R> = Handoff.new(),
  chains: u32 = 0,             // How many are in progress. A waiting post's isn't yet.
  no_reentry_frames: u32 = 0,  // How many calls to `no_reentry` objects are running.
}

// Q isn't `Shown` here. Printing a request may panic, which under the lock would end the process.
pub type Switchboard<Q: Owned + Copy, R: Owned + Copy> {
  pub readonly layout: Layout,
  pub readonly lanes: List<Lane<Q, R>>,
  pub readonly has_objects: List<Bool>,
  phases: List<Phase>,
  traffic: Box<Traffic<Q, R>>,
  backlog: Backlog<Q>,
  failures: Failures<Q> = Failures.new(),
  to_wake: List<Size> = [],                   // The threads that may have something new to do.
  suspects: List<Place> = [],                 // The callers whose calls may have closed a cycle.
  last_errors: List<Frozen<ErrorDraft<Q>>?>,  // For each thread. See `keep_if_error`.
  search: Search = Search.new(),
  transcript: Transcript = Transcript.new(),
  padding: [u64; 7] = [0; 7],  // Each new chain writes `last_chain`, and every move reads the rest.
  last_chain: Chain = 0,

  // Only proofs see these. See rules.stet.
  stages: ProofOnly<SpecMap<Place, Stage<Q, R>>> = proof_only(SpecMap<Place, Stage<Q, R>>()),
  depths: ProofOnly<Depths> = proof_only(Depths {}),
  tally: ProofOnly<Tally> = proof_only(Tally {}),
}
  // No move leaves a cycle behind.
  claim every pub method {
    if (old self).has_no_deadlock() { @has_no_deadlock() }
  }
  // A call never goes back a stage, so it starts at most once and gets at most one outcome.
  claim every pub method except [end_thread] {
    every caller: Place {
      @is_as_in(old self, caller) or may_follow((old self).stage(caller), @stage(caller))
    }
  }
  // Nothing else touches a waiting post, or a failure that's been kept.
  claim every pub method except [post, start_next, end_thread] { identical(@backlog, old @backlog) }
  claim every pub method except [finish, end_thread, take_failures] {
    identical(@failures, old @failures)
  }
  // Nothing else tells a thread to stop serving.
  claim every pub method except [release_if_quiet] {
    every thread: Size {
      if @phases.get(thread) == :released { (old @phases).get(thread) == :released }
    }
  }
  // Nothing brings an ended thread back, unless it goes on to serve.
  claim every pub method except [begin_serving, end_serving] {
    every thread: Size {
      if (old self).has_ended(thread) { @has_ended(thread) }
    }
  }

pub fn Switchboard.new(take layout: Layout) -> Switchboard<Q, R> {
  claim result.is_sound() and result.has_no_deadlock() and result.has_no_wakes_due()

  count = layout.thread_count()
  lanes = List.filled_by(count, thread => Lane<Q, R>.new(thread))
  has_objects = layout.which_have_objects()
  Switchboard {
    layout,
    lanes,
    has_objects,
    last_errors: List.filled(count, none),
    phases: List.filled(count, Phase.absent),
    traffic: Box.of(Traffic<Q, R> {}),
    backlog: Backlog.new(count),
  }
}

// Makes a call for the thread's top frame. If it has none, the call is from its own code, and
// begins a chain.
pub fn Switchboard.send(edit self, thread: Thread, take message: Message<Q>) {
  require @layout.has_object(message.target)
  proved require @is_sound()
  claim @is_sound() and @keeps_sleepers(old self, thread.number)

  // The caller's slot was free, and now has this call or its error. Other calls can only fail.
  spec sender = (old self).top_of(thread.number)
  claim (old self).stage(sender) is :idle
  claim identical(@stage(sender), :sent(message)) or @stage(sender) is :answered(:failed(_))
  claim every other: Place { other == sender or @is_as_in_or_failed(old self, other) }

  // No call fails unless its thread has ended, or it's chosen to break a cycle.
  claim Switchboard.break_cycle called
    or (old self).has_ended(message.target.home.number)
    or identical(@stages, (old @stages).with_entry(sender, :sent(message)))
  claim if (old self).has_ended(message.target.home.number) {
    @stage(sender) is :answered(:failed(_))
  }

  caller = @prepare_call(thread)
  if @is_surely_allowed(caller, message) { return @hand_off_call(caller, message) }

  home = message.target.home.number
  @queue_call(caller, message)
  proof if @books().queued(home, caller) is not none {
    deferred_call_is_no_work(@books(), home, caller)
  }

  if @phases[home] is :ended {
    @fail_call(caller, :thread_ended)
  } else if @is_allowed(home, caller) {
    @to_wake.push(home)
  } else if @may_be_waited_for(caller) {
    @catch_up()
    @suspects.push(caller)
    return @break_deadlocks()
  }

  proof needs_no_search(@books(), caller)
  proof suspects_change(@lanes, [caller], none, @suspects, none)
}

// Of what the thread may run now, starts the oldest urgent post, or else the oldest call or post.
pub fn Switchboard.start_next(edit self, thread: Size) -> Job<Q>? {
  spec earlier = (old self).books()
  proved require @is_sound()
  claim @is_sound() and @keeps_sleepers(old self, thread) and @adds_no_wakes(old self)
  claim if result is some(job) { @has_started(old self, thread, job) }
  claim every other: Place { result?.source == :call(other) or @is_as_in(old self, other) }
  claim if result is none {
    @books().has_no_call_to_start(thread)
      and @books().has_no_post_to_start(thread)
      and identical(@backlog, old @backlog)
  }

  claim if result is none and earlier.has_no_letter(thread) { identical(@books(), earlier) }

  // Nothing overtakes an urgent post that may start.
  claim if earlier.has_urgent_post_to_start(thread) {
    result is some(job) and earlier.is_urgent(job)
  }

  if @traffic.handoff.has_letter_for(thread) { @deliver() }
  if @is_post_next(thread) { return @start_post(thread) }
  call = try @start_call(thread)
  Job { message: take call.message, chain: call.chain, source: :call(call.caller) }
}

// Starts the oldest call that the thread may run now.
fn Switchboard.start_call(edit self, thread: Size) -> Queued<Q>? {
  spec before = (old self).books()
  proved require @is_sound() and before.has_no_letter(thread)
  claim @is_sound() and @keeps_sleepers(old self, thread) and @books().adds_no_cycle(before)

  // A call starts only if it hasn't yet, and only as its caller sent it, with that caller's chain.
  claim if result is some(call) {
    before.is_sent(call)
      and @books().is_running(call.caller, @top_of(thread))
      and call.message.target.home.number == thread
  }

  claim every other: Place { result?.caller == other or @is_as_in(old self, other) }
  claim if result is none {
    @books().has_no_call_to_start(thread) and identical(@books(), before)
  }

  proof if thread < @lanes.size { blocked_calls_cant_start(before, thread) }

  call = try @lanes[thread].start_call()
  if call.message.target.policy is :no_reentry { @traffic.no_reentry_frames += 1 }
  prove @are_counters_right()
  @stages = proof_only(@stages.with_entry(call.caller, :running(@top_of(thread))))
  @depths = proof_only(@depths.with_depth(@top_of(thread), @books().depth(call.caller) + 1))
  proof call_starts(before, @books(), call, @top_of(thread))
  proof look_up(before, call.caller)
  call
}

// Ends the call that the thread started last, and gives its outcome to the caller.
pub fn Switchboard.finish(edit self, thread: Size, take outcome: Outcome<Q, R>) {
  proved require @is_sound()
  claim @is_sound() and @keeps_sleepers(old self, thread)

  // The outcome goes to the call that the frame was running, unless that has failed, and to no
  // other.
  claim every caller: Place {
    if (old self).books().is_running(caller, (old self).top_of(thread)) {
      identical(@stage(caller), :answered(outcome))
    } else {
      @is_as_in(old self, caller)
    }
  }

  // If the frame was running a post, its error is kept or counted.
  claim @has_noted(old self, (old self).top_of(thread), outcome)

  @deliver()
  if @frame(@top(thread)).slot is not :empty { panic("a frame returns only once its own call has") }
  proof look_up(@books(), @top_of(thread))
  @leave(thread, outcome)
}

// Takes the outcome of the top frame's call, if it has come.
pub fn Switchboard.take_outcome(edit self, thread: Size) -> Outcome<Q, R>? {
  proved require @is_sound()
  claim @is_sound() and @keeps_sleepers(old self, thread) and @adds_no_wakes(old self)
  claim result is not none or (@books().has_no_letter(thread) and @books().has_no_outcome(thread))

  // The caller gets its own call's outcome as soon as there is one, and only once.
  spec caller = (old self).top_of(thread)
  claim if (old self).stage(caller) is :answered(outcome) {
    identical(result, some(outcome)) and @stage(caller) is :idle
  } else {
    result is none and @is_as_in(old self, caller)
  }

  claim every other: Place { other == caller or @is_as_in(old self, other) }

  if @traffic.handoff.has_letter_for(thread) { @deliver() }
  spec before = @books()
  proof look_up(before, caller)
  proof top_has_the_only_outcome(self, thread)

  outcome = try @free_slot(thread)
  @stages = proof_only(@stages.without(caller))
  proof if before.at(caller)?.source == :own_code {
    chain_ends(before, @books(), caller)
  } else {
    slot_is_freed(before, @books(), caller)
  }

  outcome
}

// Returns true if the thread should soon look for work again, since it may not be woken.
pub fn Switchboard.start_looking(edit self, thread: Size) -> Bool {
  @traffic.handoff.start_looking(thread)
}

// Makes sure that the thread is woken for any new work.
pub fn Switchboard.stop_looking(edit self, thread: Size) { @traffic.handoff.stop_looking(thread) }

// Whether the thread's own code is waiting for a call, and other chains are in progress too.
pub fn Switchboard.is_one_of_several_callers(self, thread: Size) -> Bool {
  @traffic.chains > 1 and @lanes[thread].frames.first()?.source == :own_code
}

// Counts the calls and posts that are waiting for the thread.
pub fn Switchboard.waiting_count(self, thread: Size) -> Size {
  @lanes[thread].inbox.size + Int(@traffic.handoff.has_call_for(thread)) + @backlog.count_on(thread)
}

// Returns a thread that should be woken, if any is left since the last move.
pub fn Switchboard.next_to_wake(edit self) -> Size? {
  @traffic.handoff.next_to_wake() else @to_wake.pop()
}

// Returns the frame that the thread's next call is from. If it has none, this begins a chain.
fn Switchboard.prepare_call(edit self, thread: Thread) -> Place {
  spec earlier = (old self).books()
  proved require @is_sound()
  claim @is_sound() and @keeps_sleepers(old self, thread.number) and @books().adds_no_cycle(earlier)
  claim @books().letter is none
    and identical(@stages, old @stages)
    and identical(@layout, old @layout)
  claim result == (old self).top_of(thread.number)
    and result == @top_of(thread.number)
    and @books().at(result) is not none

  // A new chain is the youngest, and the thread's own code waits under the thread's policy.
  claim earlier.at(result) is not none
    or (@books().at(result) is some(frame)
      and frame.chain > earlier.last_chain
      and frame.policy == thread.policy)

  @deliver()
  if @lanes[thread.number].frames.is_empty() { @begin_chain(thread) }
  @top(thread.number)
}

// Gives the thread's own code a frame.
inline fn Switchboard.begin_chain(edit self, thread: Thread) {
  spec before = (old self).books()
  spec top = Place { thread: thread.number, level: 0 }
  proved require @is_sound() and before.letter is none and before.at(top) is none
  claim @is_sound() and @keeps_sleepers(old self, thread.number) and @books().adds_no_cycle(before)
  claim @top_of(thread.number) == top
    and @books().at(top) is some(frame)
    and frame.chain > before.last_chain
    and frame.policy == thread.policy

  chain = @new_chain()
  @lanes[thread.number].begin_chain(chain, thread.policy)
  prove @are_counters_right()
  @depths = proof_only(@depths.with_depth(top, 0))
  proof chain_begins(before, @books(), top)
}

// Sends a call by way of the handoff.
fn Switchboard.hand_off_call(edit self, caller: Place, take message: Message<Q>) {
  spec before = (old self).books()
  proved require @is_sound() and before.letter is none and @layout.has_object(message.target)
  proved require before.at(caller) is some(frame)
    and before.allows(Queued { message, chain: frame.chain, caller })
  claim @has_sent(old self, caller, message) and @keeps_sleepers(old self, none)
  claim @books().adds_no_cycle(before)

  call = @begin_call(caller, message)
  spec sent = call
  @traffic.handoff.put_call(call)
  proof call_is_sent((old self).books(), @books(), sent)
}

// Sends a call straight to its thread's inbox.
fn Switchboard.queue_call(edit self, caller: Place, take message: Message<Q>) {
  proved require @is_sound() and @books().letter is none
  claim @has_sent(old self, caller, message) and @books().letter is none
  claim if (old self).has_no_deadlock() { are_cycles_suspected(@lanes, [caller], none) }
  claim every thread: Size {
    if (old self).may_sleep(thread) { @may_sleep_but_for(thread, caller) }
  }

  proof look_up(@books(), caller)
  call = @begin_call(caller, message)
  spec sent = call
  @enqueue(call)
  proof call_is_sent((old self).books(), @books(), sent)
  proof if @suspects.is_empty() {
    new_cycles_are_suspected((old self).books(), @books(), @suspects, [caller])
  }
}

// Has the frame wait for a call, which is returned for passing on.
fn Switchboard.begin_call(edit self, caller: Place, take message: Message<Q>) -> Queued<Q> {
  spec before = (old self).books()
  claim before.at(caller) is some(frame) and frame.slot is :empty and identical(result, Queued {
    message,
    chain: frame.chain,
    caller,
    newest_post: @backlog.newest,
  })

  claim @has_only_set_slot(old self, caller, :queued(message.target.home.number))
  claim identical(@stages, before.stages.with_entry(caller, :sent(message)))

  @lanes[caller.thread].mark_queued(caller.level, message.target.home.number)
  @stages = proof_only(@stages.with_entry(caller, :sent(message)))
  Queued { message, chain: @frame(caller).chain, caller, newest_post: @backlog.newest }
}

// Whether nothing forbids the queued call that this frame made.
fn Switchboard.is_allowed(self, home: Size, caller: Place) -> Bool {
  proved require @is_sound()
  claim @books().queued(home, caller) is some(call) and result == @books().allows(call)

  blocker = @lanes[home].blocker_of(@lanes[home].call_from(caller))
  proof if blocker is some(level) { prove @books().at(Place { thread: home, level }) is not none }
  blocker is none
}

// Whether a new call can be known to run, without a look at its thread's lane. Only the claim needs
// to know the caller.
fn Switchboard.is_surely_allowed(self, _caller: Place, message: Message<Q>) -> Bool {
  proved require @is_sound()
  claim if result and @books().at(_caller) is some(frame) {
    @books().allows(Queued { message, chain: frame.chain, caller: _caller })
  }

  proof lone_chain_has_every_frame(@books(), _caller)
  proof no_reentry_frames_are_counted(@lanes)
  @traffic.chains == 1
    and (message.target.policy is not :no_reentry or @traffic.no_reentry_frames == 0)
    and @phases[message.target.home.number] is not :ended
}

inline fn Switchboard.enqueue(edit self, take call: Queued<Q>) {
  home = call.message.target.home.number
  @lanes[home].enqueue(call)
}

// Empties the handoff into its receiver's lane.
inline fn Switchboard.deliver(edit self) {
  spec before = (old self).books()
  proved require @is_sound()
  claim @has_only_tidied(old self) and @adds_no_wakes(old self) and identical(@layout, old @layout)
  claim every thread: Size { @top_of(thread) == (old self).top_of(thread) }
  claim every place: Place { @books().at(place)?.chain == before.at(place)?.chain }
  claim every place: Place { @books().at(place)?.source == before.at(place)?.source }
  claim every place: Place { @books().at(place)?.policy == before.at(place)?.policy }
  claim if before.are_all_marked() { @books().are_all_marked() }
  claim if before.letter is not some(:call(_)) { @books().keeps_queues(before) }

  if @traffic.handoff.is_empty() { return }
  if @traffic.handoff.next_to_wake() is some(thread) { @to_wake.push(thread) }
  match take @traffic.handoff.take_letter(@layout, @backlog.newest) {
    some(:call(call)) => {
      spec filed = call
      proof look_up(before, call.caller)
      @enqueue(call)
      proof call_is_filed(before, @books(), filed)
    }
    some(:reply(caller, outcome)) => {
      spec filed = outcome
      @lanes[caller.thread].settle(caller.level, outcome)
      proof reply_is_filed(before, @books(), caller, filed)
    }
    none => {}
  }
}

// Removes the thread's top frame, and gives the outcome to its caller.
fn Switchboard.leave(edit self, thread: Size, take outcome: Outcome<Q, R>) {
  spec before = (old self).books()
  spec top = (old self).top_of(thread)
  proved require @is_sound() and before.letter is none and not before.is_waiting(top)
  claim @is_sound() and @keeps_sleepers(old self, thread) and @books().adds_no_cycle(before)
  claim @stage(top) is :idle and @books().letter is not some(:call(_))
  claim every caller: Place {
    if before.is_running(caller, top) {
      identical(@stage(caller), :answered(outcome))
    } else {
      caller == top or @is_as_in(old self, caller)
    }
  }

  claim if before.are_all_marked() { @books().are_all_marked() }
  claim @books().keeps_queues(before) and @has_noted(old self, top, outcome)

  proof look_up(before, top)
  @stages = proof_only(@stages.without(top))
  :call(caller) = @pop(thread, outcome) else {
    proof chain_ends(before, @books(), top)
    return
  }

  spec given = outcome
  @keep_if_error(caller.thread, outcome)
  if @traffic.chains == 1 {
    @stages = proof_only(@stages.with_entry(caller, :answered(outcome)))
    @traffic.handoff.put_reply(thread, caller, outcome)
  } else {
    @settle(caller, outcome)
  }

  proof frame_returns(before, @books(), top, caller, given)
}

// Removes the thread's top frame, and returns its source. Unless a caller is waiting for it, that
// ends a chain. A post's outcome is noted.
fn Switchboard.pop(edit self, thread: Size, outcome: Outcome<Q, R>) -> Source {
  spec before = (old self).books()
  spec top = (old self).top_of(thread)
  claim if (old self).are_counters_right() { @are_counters_right() }
  claim before.at(top) is some(frame) and result == frame.source and @books().at(top) is none
  claim @books().keeps_frames_but(before, top, none)
    and @books().keeps_queues(before)
    and @books().keeps_marks_but(before, top)
  claim @has_noted(old self, top, outcome)

  if @frame(@top(thread)).message?.target.policy == :no_reentry { @traffic.no_reentry_frames -= 1 }
  @transcript.forget(@top(thread))
  source = @lanes[thread].pop()
  if source is not :call(_) { @traffic.chains -= 1 }
  if source is :post(_) | :urgent_post(_) { @end_post(outcome) }
  source
}

// Takes the outcome from the top frame's slot. If that's the thread's own code, this ends a chain.
inline fn Switchboard.free_slot(edit self, thread: Size) -> Outcome<Q, R>? {
  spec before = (old self).books()
  spec top = (old self).top_of(thread)
  proved require @are_counters_right()
  proved require if before.at(top) is some(frame) and frame.source is :own_code {
    top.level == 0 and frame.message is none
  }

  claim @are_counters_right()
  claim if before.at(top)?.slot is some(:settled(outcome)) {
    identical(result, some(outcome))
  } else {
    result is none and identical(self, old self)
  }

  claim @books().keeps_frames_but(before, top, none) and @books().keeps_queues(before)
  claim if result is not none {
    if before.at(top)?.source == :own_code {
      @books().at(top) is none and @books().keeps_marks_but(before, top)
    } else {
      @books().has_new_slot(before, top, :empty) and @books().keeps_marks(before)
    }
  }

  outcome = try @lanes[thread].take_outcome()
  if @lanes[thread].frames.is_empty() { @traffic.chains -= 1 }
  outcome
}

fn Switchboard.new_chain(edit self) -> Chain {
  @traffic.chains += 1
  @last_chain += 1
  @last_chain
}

fn Switchboard.top(self, thread: Size) -> Place {
  Place { thread, level: @lanes[thread].frames.size - 1 }
}

fn Switchboard.frame(self, place: Place) -> read Frame<Q, R> {
  @lanes[place.thread].frames[place.level]
}

fn Switchboard.settle(edit self, caller: Place, take outcome: Outcome<Q, R>) {
  claim @has_only_set_slot(old self, caller, :settled(outcome))
  claim identical(@stages, (old @stages).with_entry(caller, :answered(outcome)))
  claim @to_wake == old @to_wake + [caller.thread]

  @stages = proof_only(@stages.with_entry(caller, :answered(outcome)))
  @lanes[caller.thread].settle(caller.level, outcome)
  @to_wake.push(caller.thread)
}

// Keeps an error until the next one for the same thread, so that it's freed by a thread that makes
// errors. A thread that only receives them would fill its allocator's cache with blocks that it
// never uses, which came to 0.3 MB for each busy feed.
fn Switchboard.keep_if_error(edit self, receiver: Size, outcome: Outcome<Q, R>) {
  if outcome is :failed(error) { @last_errors[receiver] = error }
}
