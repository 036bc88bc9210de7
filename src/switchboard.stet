// The state of every call, and the moves that change it. Nothing here waits or locks, so a test can
// play all of the threads' parts, in any order.

import ./deadlock { Search, Wait }
import ./errors { CallError, Chain, Holdup, Reason, Stack, Step }
import ./lane { Frame, Lane, Message, Outcome, Place, Queued }
import ./layout { Layout, Object, Thread }
import ./postbox { Postbox }

// - `absent`: the thread hasn't begun yet, so calls to it wait.
// - `working`: its own code may begin chains.
// - `serving`: it only answers calls, until it's released.
// - `released`: it has been told to stop serving, and hasn't yet.
// - `ended`: calls to it fail.
type Phase = absent | working | serving | released | ended

// All that two threads both write to, while one chain has the broker to itself. It's boxed to give
// it a cache line of its own.
//
// Nothing can deadlock then, so a call or a reply may lie in the postbox until its receiver looks.
// Any other move that could depend on it delivers it first.
data Traffic<Q: Owned + Copy, R: Owned + Copy> {
  postbox: Postbox<Q, R> = Postbox.new(),
  chains: u32 = 0,             // How many are in progress.
  no_reentry_frames: u32 = 0,  // How many calls to `no_reentry` objects are running.
}

pub type Switchboard<Q: Owned + Copy + Shown, R: Owned + Copy> {
  pub readonly layout: Layout,
  pub readonly lanes: List<Lane<Q, R>>,
  pub readonly has_objects: List<Bool>,
  phases: List<Phase>,
  traffic: Box<Traffic<Q, R>>,
  to_wake: List<Size> = [],               // The threads that may have something new to do.
  suspects: List<Place> = [],             // The callers whose calls may have closed a cycle.
  last_errors: List<Frozen<CallError>?>,  // For each thread. See `keep_if_error`.
  search: Search = Search.new(),
  padding: [u64; 7] = [0; 7],  // Each new chain writes `last_chain`, and every move reads the rest.
  last_chain: Chain = 0,
}

pub fn Switchboard.new(take layout: Layout) -> Switchboard<Q, R> {
  count = layout.thread_count()
  lanes = List.filled_by(count, thread => Lane<Q, R>.new(thread))
  has_objects = layout.which_have_objects()
  Switchboard {
    layout,
    lanes,
    has_objects,
    last_errors: List.filled(count, none),
    phases: List.filled(count, Phase.absent),
    traffic: Box.of(Traffic<Q, R> {}),
  }
}

// Makes a call for the thread's top frame. If it has none, the call is from its own code, and
// begins a chain.
pub fn Switchboard.send(edit self, thread: Thread, take message: Message<Q>) {
  call = @begin_call(thread, message)
  if @is_surely_allowed(call.message.target) { return @traffic.postbox.put_call(call) }

  home = call.message.target.home.number
  caller = @enqueue(call)
  if @phases[home] is :ended {
    @fail_call(caller, :thread_ended)
  } else if @lanes[home].blocker_of(@lanes[home].call_from(caller)) is none {
    @to_wake.push(home)
  } else if @may_be_waited_for(caller) {
    @catch_up()
    @suspects.push(caller)
    @break_deadlocks()
  }
}

// Makes a call that fails at once, before it can start or get in another chain's way.
pub fn Switchboard.send_failed(
  edit self,
  thread: Thread,
  take message: Message<Q>,
  take reason: Reason,
) {
  @fail_call(@enqueue(@begin_call(thread, message)), reason)
}

// Starts the oldest call that the thread may run now.
pub fn Switchboard.start_next(edit self, thread: Size) -> Queued<Q>? {
  if @traffic.postbox.has_post_for(thread) { @deliver() }
  call = try @lanes[thread].start_next()
  if call.message.target.policy is :no_reentry { @traffic.no_reentry_frames += 1 }
  call
}

// Ends the call that the thread started last, and gives its outcome to the caller.
pub fn Switchboard.finish(edit self, thread: Size, take outcome: Outcome<R>) {
  @deliver()
  caller = @pop(thread) else return
  @keep_if_error(caller.thread, outcome)
  if @traffic.chains == 1 {
    @traffic.postbox.put_reply(thread, caller, outcome)
  } else {
    @settle(caller, outcome)
  }
}

// Takes the outcome of the top frame's call, if it has come.
pub fn Switchboard.take_outcome(edit self, thread: Size) -> Outcome<R>? {
  if @traffic.postbox.has_post_for(thread) { @deliver() }
  outcome = try @lanes[thread].take_outcome()
  if @lanes[thread].frames.is_empty() { @traffic.chains -= 1 }
  outcome
}

// Returns true if the thread should soon look for work again, since it may not be woken.
pub fn Switchboard.start_looking(edit self, thread: Size) -> Bool {
  @traffic.postbox.start_looking(thread)
}

// Makes sure that the thread is woken for any new work.
pub fn Switchboard.stop_looking(edit self, thread: Size) { @traffic.postbox.stop_looking(thread) }

// Whether the thread's own code is waiting for a call, and other chains are in progress too.
pub fn Switchboard.is_one_of_several_callers(self, thread: Size) -> Bool {
  @traffic.chains > 1 and @lanes[thread].frames.first() is some(frame) and frame.message is none
}

pub fn Switchboard.queued_count(self, thread: Size) -> Size {
  @lanes[thread].inbox.size + Int(@traffic.postbox.has_call_for(thread))
}

// Fails the top frame's call, unless its outcome has already come.
pub fn Switchboard.give_up(edit self, thread: Size, take reason: Reason) {
  @deliver()
  @catch_up()
  @fail_call(@top(thread), reason)
  @break_deadlocks()
}

// Returns false if the thread has begun before.
pub fn Switchboard.begin_thread(edit self, thread: Size) -> Bool {
  if @phases[thread] is not :absent { return false }
  @phases[thread] = :working
  true
}

// Fails the calls that the thread was running, those that are queued for it, and all later ones.
pub fn Switchboard.end_thread(edit self, thread: Size) {
  @deliver()
  @catch_up()
  @phases[thread] = :ended
  for caller in @lanes[thread].inbox.map(call => call.caller) { @fail_call(caller, :thread_ended) }

  // Frames are left only after a panic. A chain's callers all get the error of its newest call
  // here, since a stack for each would take memory by the square of the chain's length.
  var errors_by_chain = Map<Chain, CallError>()
  while not @lanes[thread].frames.is_empty() {
    top = @top(thread)
    @drop_call(top)
    error = errors_by_chain.get_or_insert_by(@frame(top).chain, () => {
      CallError { reason: :thread_ended, stack: Frozen.of(@stack_from(top)), had_started: true }
    })

    if @pop(thread) is some(caller) { @settle(caller, :failed(Frozen.of(error))) }
  }

  @suspects.retain(suspect => suspect.thread != thread)
  @break_deadlocks()
}

pub fn Switchboard.begin_serving(edit self, thread: Size) { @phases[thread] = :serving }

pub fn Switchboard.end_serving(edit self, thread: Size) { @phases[thread] = :working }

pub fn Switchboard.is_released(self, thread: Size) -> Bool { @phases[thread] is :released }

// Releases all the serving threads if no call is in progress, and no thread is left to make one.
pub fn Switchboard.release_if_quiet(edit self) {
  if @traffic.chains > 0 or not @phases.all(phase => phase is :serving | :ended) { return }

  for thread, edit phase in @phases {
    if phase is :serving {
      phase = :released
      @to_wake.push(thread)
    }
  }
}

// Returns a thread that should be woken, if any is left since the last move.
pub fn Switchboard.next_to_wake(edit self) -> Size? {
  @traffic.postbox.next_to_wake() else @to_wake.pop()
}

// Returns the steps that led to the call that the thread is running.
pub fn Switchboard.stack(self, thread: Size) -> Stack { @stack_from(@top(thread)) }

// Has the thread's top frame wait for a call, which is returned for passing on.
fn Switchboard.begin_call(edit self, thread: Thread, take message: Message<Q>) -> Queued<Q> {
  @deliver()
  if @lanes[thread.number].frames.is_empty() {
    chain = @new_chain()
    @lanes[thread.number].begin_chain(chain, thread.policy)
  }

  caller = @top(thread.number)
  @lanes[caller.thread].mark_queued(caller.level, message.target.home.number)
  Queued { message, chain: @frame(caller).chain, caller }
}

// Whether a new call to the object can be known to run, without a look at its thread's lane.
fn Switchboard.is_surely_allowed(self, target: Object) -> Bool {
  @traffic.chains == 1
    and (target.policy is not :no_reentry or @traffic.no_reentry_frames == 0)
    and @phases[target.home.number] is not :ended
}

// Queues a call, and returns the frame that's waiting for it.
fn Switchboard.enqueue(edit self, take call: Queued<Q>) -> Place {
  (caller, home) = (call.caller, call.message.target.home.number)
  @lanes[home].enqueue(call)
  caller
}

// Empties the postbox into its receiver's lane.
inline fn Switchboard.deliver(edit self) {
  if @traffic.postbox.is_empty() { return }
  if @traffic.postbox.next_to_wake() is some(thread) { @to_wake.push(thread) }
  match take @traffic.postbox.take_post(@layout) {
    some(:call(call)) => _ = @enqueue(call)
    some(:reply(caller, outcome)) => @lanes[caller.thread].settle(caller.level, outcome)
    none => {}
  }
}

// Removes the thread's top frame, and returns the frame that's waiting for its reply. If none is,
// that ends a chain.
fn Switchboard.pop(edit self, thread: Size) -> Place? {
  if @frame(@top(thread)).message?.target.policy == :no_reentry { @traffic.no_reentry_frames -= 1 }
  caller = @lanes[thread].pop()
  if caller is none { @traffic.chains -= 1 }
  caller
}

fn Switchboard.new_chain(edit self) -> Chain {
  @traffic.chains += 1
  @last_chain += 1
  @last_chain
}

fn Switchboard.top(self, thread: Size) -> Place {
  Place { thread, level: @lanes[thread].frames.size - 1 }
}

fn Switchboard.frame(self, place: Place) -> read Frame<Q, R> {
  @lanes[place.thread].frames[place.level]
}

// Tells each caller's slot which frame is running its call. That's needed only to fail a call or to
// search for a cycle, so a call that goes well never has its thread write to the caller's memory.
fn Switchboard.catch_up(edit self) {
  for thread in 0..@lanes.size {
    (marked, depth) = (@lanes[thread].marked, @lanes[thread].frames.size)
    if marked == depth { continue }
    for level in marked..depth {
      callee = Place { thread, level }
      caller = @frame(callee).caller else continue
      @lanes[caller.thread].mark_running(caller.level, callee)
    }

    @lanes[thread].set_all_marked()
  }
}

// This is false for a thread's own code if no call is queued for that thread. Such a frame is in
// nobody's way, so its call can't close a cycle.
fn Switchboard.may_be_waited_for(self, top: Place) -> Bool {
  @frame(top).message is not none or not @lanes[top.thread].inbox.is_empty()
}

fn Switchboard.settle(edit self, caller: Place, take outcome: Outcome<R>) {
  @lanes[caller.thread].settle(caller.level, outcome)
  @to_wake.push(caller.thread)
}

// Keeps an error until the next one for the same thread, so that it's freed by a thread that makes
// errors. A thread that only receives them would fill its allocator's cache with blocks that it
// never uses, which came to 0.3 MB for each busy feed.
fn Switchboard.keep_if_error(edit self, receiver: Size, outcome: Outcome<R>) {
  if outcome is :failed(error) { @last_errors[receiver] = error }
}

// Fails the call that the frame is waiting for, if there is one.
fn Switchboard.fail_call(edit self, caller: Place, take reason: Reason) {
  if not @frame(caller).is_waiting() { return }

  had_started = @frame(caller).slot is :running(_)
  error = CallError { reason, stack: @stack_of_call(caller), had_started }
  outcome = Outcome<R>.failed(Frozen.of(error))
  @drop_call(caller)
  @keep_if_error(caller.thread, outcome)
  @settle(caller, outcome)
}

// Makes sure that the frame's call never replies. A queued call is withdrawn. One that has started
// can't be stopped, so it runs on with no caller.
fn Switchboard.drop_call(edit self, caller: Place) {
  match @frame(caller).slot {
    :queued(home) => @lanes[home].withdraw(caller)
    :running(callee) => @detach(callee)
    :empty | :settled(_) => {}
  }
}

// Cuts a frame off from its caller, so that its reply can't land in a slot that has been reused.
// The frame and the calls it's waiting for become a chain of their own, since they now run
// alongside whatever the caller does next, and mustn't pass for its callbacks.
fn Switchboard.detach(edit self, first: Place) {
  chain = @new_chain()
  var place = first, caller: Place? = none
  loop {
    @lanes[place.thread].retag_frame(place.level, chain, caller)
    :running(callee) = @frame(place).slot else break
    caller = place
    place = callee
  }

  if @frame(place).slot is :queued(home) {
    @lanes[home].retag_call(place, chain)
    @suspects.push(place)
  }
}

// Fails calls until no cycle is left. Only a deferred call can close a cycle, when it's sent or
// changes chain: a frame that has just started waits for nothing, and nor does an allowed call.
fn Switchboard.break_deadlocks(edit self) {
  while @suspects.pop() is some(suspect) {
    while @search.find_cycle(@lanes, suspect) is some(cycle) {
      victim = deadlock.victim(cycle)
      @fail_call(victim.caller, @explain(cycle, victim))
    }
  }
}

fn Switchboard.explain(self, cycle: [Wait], victim: Wait) -> Reason {
  if victim.is_deferred and @frame(victim.obstacle).chain == victim.chain { return :reentry }

  start = cycle.find(victim) else panic("the victim comes from the cycle")
  var holdups = List<Holdup>()
  for at in start..start + cycle.size {
    wait = cycle[at % cycle.size]
    next = cycle[(at + 1) % cycle.size]
    if @holdup(wait, next) is some(holdup) { holdups.push(holdup) }
  }

  :deadlock(holdups)
}

// Returns none for a call that's only waiting for the rest of its own chain.
fn Switchboard.holdup(self, wait: Wait, next: Wait) -> Holdup? {
  if not wait.is_deferred and next.chain == wait.chain { return none }

  behind = if wait.is_deferred { wait.obstacle } else { next.caller }
  Holdup {
    waiting: @stack_of_call(wait.caller),
    behind: @step(behind.thread, @frame(behind).message),
    behind_chain: @frame(behind).chain,
    is_deferred: wait.is_deferred,
  }
}

// Returns the steps up to and including the call that the frame is waiting for.
fn Switchboard.stack_of_call(self, caller: Place) -> Frozen<Stack> {
  var stack = @stack_from(caller)
  stack.steps.insert(0, match @frame(caller).slot {
    :queued(home) => @step(home, @lanes[home].call_from(caller).message)
    :running(callee) => @step(callee.thread, @frame(callee).message)
    :empty | :settled(_) => panic("the frame is waiting for a call")
  })

  Frozen.of(stack)
}

fn Switchboard.stack_from(self, newest: Place) -> Stack {
  var steps = List<Step>(), next: Place? = newest
  while next is some(place) {
    steps.push(@step(place.thread, @frame(place).message))
    next = @frame(place).caller
  }

  Stack { chain: @frame(newest).chain, steps }
}

fn Switchboard.step(self, thread: Size, message: Message<Q>?) -> Step {
  code = message.map(each => "{@layout.object_name(each.target)}.{each.request}")
  Step { thread: @layout.thread_name(thread), code }
}
