// The plain version of src/lane.stet.

import ../../src/errors { CallError, Chain }
import ../../src/layout { Object, Policy }

// Where a frame is: its thread's number, and its position from the bottom of that thread's stack.
pub data Place { thread: Size, level: Size }

pub data Message<Q> { target: Object, request: Q }

// A call that hasn't started.
pub data Queued<Q> { message: Message<Q>, chain: Chain, caller: Place }

// The error is boxed to keep frames small, since their memory passes between processors.
pub type Outcome<R> = replied(R) | failed(Box<CallError>)

// A reply slot, which follows a call from the thread that it's queued for, to the frame that runs
// it, to its outcome. Calls block, so a frame needs just one slot, and uses it for all of them.
pub type Slot<R> = empty | queued(Size) | running(Place) | settled(Outcome<R>)

// Code that has started on a thread and hasn't returned.
pub data Frame<Q, R> {
  message: Message<Q>?,  // This is none for the thread's own code.
  policy: Policy,
  chain: Chain,
  caller: Place?,  // This is none if nobody is waiting for a reply.
  slot: Slot<R> = :empty,
}

pub fn Frame.is_waiting(self) -> Bool { @slot is :queued(_) | :running(_) }

fn Frame.is_in(self, object: Object) -> Bool {
  @message is some(message) and message.target == object
}

// Whether this frame lets the call run on top of it.
fn Frame.allows(self, call: Queued<Q>) -> Bool {
  match @policy {
    :any_chain => true
    :own_chain => call.chain == @chain
    :no_reentry => call.chain == @chain and not @is_in(call.message.target)
  }
}

pub type Lane<Q: Owned + Copy, R: Owned + Copy> {
  pub readonly thread: Size,
  pub readonly inbox: List<Queued<Q>> = [],  // Oldest first. A chain has at most one queued call.
  pub readonly frames: List<Frame<Q, R>> = [],
}

pub fn Lane.new(thread: Size) -> Lane<Q, R> { Lane { thread } }

pub fn Lane.enqueue(edit self, take call: Queued<Q>) { @inbox.push(call) }

// Returns the queued call that this frame made.
pub fn Lane.call_from(self, caller: Place) -> read Queued<Q> { @inbox[@position_of(caller)] }

// Takes the call that this frame made out of the inbox.
pub fn Lane.withdraw(edit self, caller: Place) { @inbox.remove(@position_of(caller)) }

// Moves the queued call that this frame made to another chain.
pub fn Lane.retag_call(edit self, caller: Place, chain: Chain) {
  position = @position_of(caller)
  @inbox[position].chain = chain
}

fn Lane.position_of(self, caller: Place) -> Size {
  @inbox.find_where(call => call.caller == caller) else panic("a queued call is in its inbox")
}

// Returns the level of the lowest frame that forbids the call, which is deferred until that frame
// has returned.
pub fn Lane.blocker_of(self, call: Queued<Q>) -> Size? {
  @frames.find_where(frame => not frame.allows(call))
}

// Starts the oldest call that every frame allows, as a new frame on top, and returns that call.
pub fn Lane.start_next(edit self) -> Queued<Q>? {
  position = try @inbox.find_where(call => @blocker_of(call) is none)
  call = @inbox.remove(position)
  @frames.push(Frame {
    message: call.message,
    policy: call.message.target.policy,
    chain: call.chain,
    caller: call.caller,
  })

  call
}

// Adds a frame for the thread's own code, which is about to make a call.
pub fn Lane.begin_chain(edit self, chain: Chain, policy: Policy) {
  @frames.push(Frame { message: none, policy, chain, caller: none })
}

// Removes the top frame, and returns the frame that's waiting for its reply.
pub fn Lane.pop(edit self) -> Place? {
  frame = @frames.pop() else panic("a thread only leaves a frame that it entered")
  frame.caller
}

// Moves a frame to another chain, in which `caller` is waiting for it.
pub fn Lane.retag_frame(edit self, level: Size, chain: Chain, caller: Place?) {
  @frames[level].chain = chain
  @frames[level].caller = caller
}

// The next three move a frame's slot along. Each checks the step, so that a bug in the broker would
// panic before it gave a call a second outcome.

pub fn Lane.mark_queued(edit self, level: Size, home: Size) {
  if @frames[level].slot is not :empty { panic("a frame makes one call at a time") }
  @frames[level].slot = :queued(home)
}

pub fn Lane.mark_running(edit self, level: Size, callee: Place) {
  if @frames[level].slot is not :queued(_) { panic("a call starts only once") }
  @frames[level].slot = :running(callee)
}

pub fn Lane.settle(edit self, level: Size, take outcome: Outcome<R>) {
  if not @frames[level].is_waiting() { panic("a call gets only one outcome") }
  @frames[level].slot = :settled(outcome)
}

// Takes the outcome of the top frame's call, if it has come, and so frees that frame's slot. If the
// call was from the thread's own code, that ends its chain.
pub fn Lane.take_outcome(edit self) -> Outcome<R>? {
  edit top = try @frames.last()
  if top.slot is not :settled(_) { return none }
  :settled(outcome) = replace(edit top.slot, :empty) else panic("it was settled just above")
  if top.message is none { _ = @pop() }
  outcome
}
