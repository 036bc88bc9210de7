// The state of every call, and the moves that change it. Nothing here waits or locks, so a test can
// play all of the threads' parts, in any order.

import ./errors { CallError, Chain, Reason, Stack, Step }
import ./lane { Frame, Lane, Message, Outcome, Place, Queued }
import ./layout { Layout, Object, Thread }

pub type Switchboard<Q: Owned + Copy + Shown, R: Owned + Copy> {
  pub readonly layout: Layout,
  lanes: List<Lane<Q, R>>,
  has_ended: List<Bool>,
  last_chain: Chain = 0,
  to_wake: List<Size> = [],  // The threads that may have something new to do.
}

pub fn Switchboard.new(take layout: Layout) -> Switchboard<Q, R> {
  count = layout.thread_count()
  lanes = List.filled_by(count, thread => Lane<Q, R>.new(thread))
  Switchboard { layout, lanes, has_ended: List.filled(count, false) }
}

// Makes a call for the thread's top frame. If it has none, the call is from its own code, and
// begins a chain.
pub fn Switchboard.send(edit self, thread: Thread, take message: Message<Q>) {
  if @lanes[thread.number].frames.is_empty() {
    frame = Frame<Q, R> { message: none, policy: thread.policy, chain: @new_chain(), caller: none }
    @lanes[thread.number].frames.push(frame)
  }

  caller = @top(thread.number)
  if @frame(caller).slot is not :empty { panic("a frame makes one call at a time") }

  home = message.target.home.number
  call = Queued { message, chain: @frame(caller).chain, caller }
  @frame(caller).slot = :queued(home)
  @lanes[home].enqueue(call)
  if @has_ended[home] { @fail_call(caller, :thread_ended) } else { @to_wake.push(home) }
}

// Starts the oldest call that the thread may run now.
pub fn Switchboard.start_next(edit self, thread: Size) -> Queued<Q>? {
  call = try @lanes[thread].start_next()
  callee = @top(thread)
  @frame(call.caller).slot = :running(callee)
  call
}

// Ends the call that the thread started last, and gives its outcome to the caller.
pub fn Switchboard.finish(edit self, thread: Size, take outcome: Outcome<R>) {
  frame = @lanes[thread].frames.pop() else panic("a thread only finishes a call that it started")
  if frame.caller is some(caller) { @settle(caller, outcome) }
}

// Takes the outcome of the top frame's call, if it has come, and so frees that frame's slot.
pub fn Switchboard.take_outcome(edit self, thread: Size) -> Outcome<R>? {
  edit frames = @lanes[thread].frames
  edit top = try frames.last()
  if top.slot is not :settled(_) { return none }
  :settled(outcome) = replace(edit top.slot, :empty) else panic("it was settled just above")
  if top.message is none { _ = frames.pop() }
  outcome
}

// Fails the top frame's call, unless its outcome has already come.
pub fn Switchboard.give_up(edit self, thread: Size, take reason: Reason) {
  @fail_call(@top(thread), reason)
}

// Fails the calls that are queued for an idle thread, and all later calls to it.
pub fn Switchboard.end_thread(edit self, thread: Size) {
  @has_ended[thread] = true
  for caller in @lanes[thread].inbox.map(call => call.caller) { @fail_call(caller, :thread_ended) }
}

// Returns a thread that should be woken, if any is left since the last move.
pub fn Switchboard.next_to_wake(edit self) -> Size? { @to_wake.pop() }

// Returns the steps that led to the call that the thread is running.
pub fn Switchboard.stack(self, thread: Size) -> Stack { @stack_from(@top(thread)) }

fn Switchboard.new_chain(edit self) -> Chain {
  @last_chain += 1
  @last_chain
}

fn Switchboard.top(self, thread: Size) -> Place {
  Place { thread, level: @lanes[thread].frames.size - 1 }
}

fn Switchboard.frame(self, place: Place) -> edit Frame<Q, R> {
  @lanes[place.thread].frames[place.level]
}

// Every reply and error is delivered through here.
fn Switchboard.settle(edit self, caller: Place, take outcome: Outcome<R>) {
  edit slot = @frame(caller).slot
  if slot is :empty | :settled(_) { panic("a call gets only one outcome") }
  slot = :settled(outcome)
  @to_wake.push(caller.thread)
}

// Fails the call that the frame is waiting for, if there is one. A queued call is withdrawn. One
// that has started can't be stopped, so it runs on with no caller.
fn Switchboard.fail_call(edit self, caller: Place, take reason: Reason) {
  error = match @frame(caller).slot {
    :empty | :settled(_) => return
    :queued(home) => {
      call = @lanes[home].withdraw(caller)
      CallError { reason, stack: @stack_of_queued(call), had_started: false }
    }
    :running(callee) => {
      stack = @stack_from(callee)
      @detach(callee)
      CallError { reason, stack, had_started: true }
    }
  }

  @settle(caller, :failed(Box.of(error)))
}

// Cuts a frame off from its caller, so that its reply can't land in a slot that has been reused.
// The frame and the calls it's waiting for become a chain of their own, since they now run
// alongside whatever the caller does next, and mustn't pass for its callbacks.
fn Switchboard.detach(edit self, first: Place) {
  @frame(first).caller = none
  chain = @new_chain()
  var place = first
  loop {
    @frame(place).chain = chain
    :running(callee) = @frame(place).slot else break
    place = callee
  }

  if @frame(place).slot is :queued(home) { @lanes[home].retag(place, chain) }
}

fn Switchboard.stack_of_queued(self, call: Queued<Q>) -> Stack {
  var stack = @stack_from(call.caller)
  stack.steps.insert(0, @step(call.message.target.home.number, call.message))
  stack
}

fn Switchboard.stack_from(self, newest: Place) -> Stack {
  var steps = List<Step>(), next: Place? = newest
  while next is some(place) {
    steps.push(@step(place.thread, @frame(place).message))
    next = @frame(place).caller
  }

  Stack { chain: @frame(newest).chain, steps }
}

fn Switchboard.step(self, thread: Size, message: Message<Q>?) -> Step {
  code = message.map(each => "{@layout.object_name(each.target)}.{each.request}")
  Step { thread: @layout.thread_name(thread), code }
}
