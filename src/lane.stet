// What the broker knows about one thread: the calls that are queued for it, and the calls and posts
// that it's in the middle of. This is where it's decided which call or post a thread may run. The
// posts that are waiting are in backlog.stet.

import ./drafts { ErrorDraft }
import ./errors { Chain }
import ./layout { Object, Policy }

// Where a frame is: its thread's number, and its position from the bottom of that thread's stack.
pub data Place { thread: Size, level: Size }

pub data Message<Q> { target: Object, request: Q }

// Who made a post: a thread's own code or an object, by its number.
pub type Poster = thread(Size) | object(Size)

pub fn Poster.of(object: Object) -> Poster { :object(object.number) }

// A call that hasn't started. `newest_post` is the chain of the last post that was accepted before
// it was sent, which gives posts and calls one order.
pub data Queued<Q> { message: Message<Q>, chain: Chain, caller: Place, newest_post: Chain = 0 }

// Why some code is running, and so what becomes of its outcome.
//
// - `own_code`: it's the thread's own code, which has no outcome.
// - `call`: the frame at this place called it, and is waiting for the outcome.
// - `cut_off_call`: its call failed after it had started, so the outcome is dropped.
// - `post`, `urgent_post`: it was posted, so a reply is dropped and an error is kept.
pub type Source = own_code | call(Place) | cut_off_call | post(Poster) | urgent_post(Poster)

// A call or a post that has just started, for its thread to run.
pub data Job<Q> { message: Message<Q>, chain: Chain, source: Source }

// The error is frozen to keep frames small, and so that it isn't copied on its way through the
// lock.
pub type Outcome<Q: Owned, R> = replied(R) | failed(Frozen<ErrorDraft<Q>>)

// A reply slot, which follows a call from the thread that it's queued for, to the frame that runs
// it, to its outcome. Calls block, so a frame needs just one slot, and uses it for all of them.
//
// A slot goes on saying `queued` after its call has started, until `Switchboard.catch_up` is run.
pub type Slot<Q: Owned, R> = empty | queued(Size) | running(Place) | settled(Outcome<Q, R>)

// Code that has started on a thread and hasn't returned.
pub data Frame<Q: Owned, R> {
  message: Message<Q>?,  // This is none for the thread's own code.
  policy: Policy,
  chain: Chain,
  source: Source,
  slot: Slot<Q, R> = :empty,
}

pub fn Frame.is_waiting(self) -> Bool { @slot is :queued(_) | :running(_) }

fn Frame.is_in(self, object: Object) -> Bool {
  @message is some(message) and message.target == object
}

// Whether this frame lets the call run on top of it.
fn Frame.allows(self, call: Queued<Q>) -> Bool {
  match @policy {
    :any_chain => true
    :own_chain => call.chain == @chain
    :no_reentry => call.chain == @chain and not @is_in(call.message.target)
  }
}

// The chains that a thread's strict frames may belong to. A frame is strict unless its policy is
// `any_chain`. This is only narrowed again when the stack empties.
type StrictChains = no_chain | only(Chain) | unknown

// Whether no strict frame belongs to a chain other than this one.
fn StrictChains.are_all(self, chain: Chain) -> Bool { self is :no_chain or self == :only(chain) }

pub type Lane<Q: Owned + Copy, R: Owned + Copy> {
  pub readonly thread: Size,
  pub readonly inbox: List<Queued<Q>> = [],  // Oldest first. A chain has at most one queued call.
  pub readonly frames: List<Frame<Q, R>> = [],
  pub readonly marked: Size = 0,  // How many frames, from the bottom, their callers' slots know of.
  strict_chains: StrictChains = :no_chain,

  // These are narrow because a lane's size decides how many cache lines each move has to fetch. As
  // Sizes, they slowed the two pairs of bench/main.stet by about 7%.
  strict_frames: u32 = 0,
  post_frames: u32 = 0,
  urgent_frames: u32 = 0,
  padding: [u64; 8] = [0; 8],  // This keeps the next thread's lane off this one's cache lines.
}
  claim every call in @inbox { call.message.target.home.number == @thread }
  // A frame has at most one call here.
  claim every late in 0..@inbox.size {
    every early in 0..late { @inbox[early].caller != @inbox[late].caller }
  }
  claim @marked <= @frames.size
  // An object only ever has a frame on its home thread, and under its own policy.
  claim every frame in @frames {
    if frame.message is some(message) {
      message.target.home.number == @thread and frame.policy == message.target.policy
    }
  }
  claim every frame in @frames {
    frame.policy is :any_chain or @strict_chains is :unknown or @strict_chains == :only(frame.chain)
  }
  claim @strict_frames == @frames.count(frame => frame.policy is not :any_chain)
  claim @post_frames == @frames.count(frame => frame.source.is_post())
  claim @urgent_frames == @frames.count(frame => frame.source is :urgent_post(_))
  // The only post that's ever on top of another is an urgent one, on an ordinary one. So a thread
  // has at most one of each in progress.
  claim every upper in 0..@frames.size {
    every lower in 0..upper {
      if @frames[lower].source.is_post() and @frames[upper].source.is_post() {
        @frames[upper].source is :urgent_post(_) and @frames[lower].source is :post(_)
      }
    }
  }

pub fn Lane.new(thread: Size) -> Lane<Q, R> { Lane { thread } }

pub fn Lane.enqueue(edit self, take call: Queued<Q>) {
  require call.message.target.home.number == @thread
  proved require @call_of(call.caller) is none
  claim identical(@inbox, old @inbox + [old call])
  claim every caller: Place {
    identical(
      @call_of(caller),
      if caller == call.caller { some(call) } else { (old self).call_of(caller) },
    )
  }

  @inbox.push(call)
}

// Returns the queued call that this frame made.
pub fn Lane.call_from(self, caller: Place) -> read Queued<Q> { @inbox[@position_of(caller)] }

// Takes the call that this frame made out of the inbox.
pub fn Lane.withdraw(edit self, caller: Place) {
  claim every other: Place {
    identical(@call_of(other), if other == caller { none } else { (old self).call_of(other) })
  }

  @inbox.remove(@position_of(caller))
}

// Moves the queued call that this frame made to another chain.
pub fn Lane.retag_call(edit self, caller: Place, chain: Chain) {
  claim (old self).call_of(caller) is some(call)
    and identical(@call_of(caller), some(Queued { ..call, chain }))
  claim every other: Place {
    other == caller or identical(@call_of(other), (old self).call_of(other))
  }

  position = @position_of(caller)
  @inbox[position].chain = chain
}

fn Lane.position_of(self, caller: Place) -> Size {
  @inbox.find_where(call => call.caller == caller) else panic("a queued call is in its inbox")
}

// Returns the level of the lowest frame that forbids the call, which is deferred until that frame
// has returned.
pub fn Lane.blocker_of(self, call: Queued<Q>) -> Size? {
  claim result == @frames.find_where(frame => is_harmed(frame, call))

  // This spares most callbacks a search, which would make a long chain take quadratic time.
  if @strict_chains.are_all(call.chain) and call.message.target.policy is not :no_reentry {
    return none
  }

  @frames.find_where(frame => not frame.allows(call))
}

// Whether a waiting post of this kind may start here.
pub fn Lane.allows_post(self, is_urgent: Bool) -> Bool {
  claim result == @frames.all(frame => not holds_back_post(frame, is_urgent))

  @strict_frames == 0 and if is_urgent { @urgent_frames == 0 } else { @post_frames == 0 }
}

// Starts the oldest call that every frame allows, as a new frame on top, and returns that call.
pub fn Lane.start_call(edit self) -> Queued<Q>? {
  // An object's code runs only on its home thread.
  claim if result is some(call) { call.message.target.home.number == @thread }

  // Nothing that's in progress is interrupted against its will.
  claim if result is some(call) {
    every frame in old @frames { not is_harmed(frame, call) }
  }

  // The new frame is protected by its own object's policy, and the others stay as they were.
  claim if result is some(call) {
    @frames.size == old @frames.size + 1
      and identical(@frames[..@frames.size - 1], old @frames)
      and @frames.last() is some(top)
      and top.is_in(call.message.target)
      and top.policy == call.message.target.policy
      and top.chain == call.chain
      and top.source == :call(call.caller)
  }

  // A call is passed over only if it would do harm, and the rest keep their order.
  spec first =
    (old @inbox).find_where(call => (old @frames).all(frame => not is_harmed(frame, call)))
  claim if first is some(at) {
    identical(result, some((old @inbox)[at]))
      and identical(@inbox, (old @inbox)[..at] + (old @inbox)[at + 1..])
  } else {
    result is none and identical(self, old self)
  }

  // The call leaves the inbox as it starts.
  claim if result is some(call) {
    identical((old self).call_of(call.caller), result) and every caller: Place {
      identical(
        @call_of(caller),
        if caller == call.caller { none } else { (old self).call_of(caller) },
      )
    }
  }

  position = try @inbox.find_where(call => @blocker_of(call) is none)
  call = @inbox.remove(position)
  @push(Frame {
    message: call.message,
    policy: call.message.target.policy,
    chain: call.chain,
    source: :call(call.caller),
  })

  call
}

// Adds a frame for the thread's own code, which is about to make a call.
pub fn Lane.begin_chain(edit self, chain: Chain, policy: Policy) {
  @push(Frame { message: none, policy, chain, source: :own_code })
}

pub fn Lane.start_post(edit self, take job: Job<Q>) {
  // A post runs only on its object's thread, and interrupts nothing that forbids it.
  require job.message.target.home.number == @thread
  proved require job.source.is_post()
  proved require every frame in @frames {
    not holds_back_post(frame, job.source is :urgent_post(_))
  }

  Job { message, chain, source } = take job
  policy = message.target.policy
  @push(Frame { message, policy, chain, source })
}

fn Lane.push(edit self, take frame: Frame<Q, R>) {
  proved require if frame.message is some(message) {
    message.target.home.number == @thread and frame.policy == message.target.policy
  }

  proved require not frame.source.is_post()
    or every below in @frames { not holds_back_post(below, frame.source is :urgent_post(_)) }

  if frame.policy is not :any_chain {
    @strict_chains = if @strict_chains.are_all(frame.chain) { :only(frame.chain) } else { :unknown }
    @strict_frames += 1
  }

  if frame.source is :post(_) | :urgent_post(_) { @post_frames += 1 }
  if frame.source is :urgent_post(_) { @urgent_frames += 1 }
  @frames.push(frame)
}

// Removes the top frame, and returns its source.
pub fn Lane.pop(edit self) -> Source {
  frame = @frames.pop() else panic("a thread only leaves a frame that it entered")
  if frame.policy is not :any_chain { @strict_frames -= 1 }
  if frame.source is :post(_) | :urgent_post(_) { @post_frames -= 1 }
  if frame.source is :urgent_post(_) { @urgent_frames -= 1 }
  if @frames.is_empty() { @strict_chains = :no_chain }
  @marked = min(@marked, @frames.size)
  frame.source
}

// Records that one more frame's caller has had its slot marked as running.
pub fn Lane.count_as_marked(edit self) {
  require @marked < @frames.size

  @marked += 1
}

// Moves a call's frame to another chain, in which it has this source.
pub fn Lane.retag_frame(edit self, level: Size, chain: Chain, source: Source) {
  proved require level < @frames.size and @frames[level].source is :call(_)
  proved require source is :call(_) | :cut_off_call

  @strict_chains = :unknown
  @frames[level].chain = chain
  @frames[level].source = source
}

// The next three move a frame's slot along. Each checks the step, so that a bug in the broker would
// panic before it gave a call a second outcome.

pub fn Lane.mark_queued(edit self, level: Size, home: Size) {
  if @frames[level].slot is not :empty { panic("a frame makes one call at a time") }
  @frames[level].slot = :queued(home)
}

pub fn Lane.mark_running(edit self, level: Size, callee: Place) {
  if @frames[level].slot is not :queued(_) { panic("a call starts only once") }
  @frames[level].slot = :running(callee)
}

pub fn Lane.settle(edit self, level: Size, take outcome: Outcome<Q, R>) {
  if not @frames[level].is_waiting() { panic("a call gets only one outcome") }
  @frames[level].slot = :settled(outcome)
}

// Takes the outcome of the top frame's call, if it has come, and so frees that frame's slot. If the
// call was from the thread's own code, that ends its chain.
pub fn Lane.take_outcome(edit self) -> Outcome<Q, R>? {
  claim if (old @frames).last() is some(top) and top.slot is :settled(outcome) {
    below = (old @frames)[..old @frames.size - 1]
    identical(result, some(outcome))
      and identical(
        @frames,
        if top.source is :own_code { below } else { below + [Frame { ..top, slot: :empty }] },
      )
  } else {
    result is none and identical(self, old self)
  }

  edit top = try @frames.last()
  if top.slot is not :settled(_) { return none }
  :settled(outcome) = replace(edit top.slot, :empty) else panic("it was settled just above")
  if top.source is :own_code { _ = @pop() }
  outcome
}

// Whether running the call on top of the frame would break what the frame's object relies on.
pub spec fn is_harmed<Q: Owned, R>(frame: Frame<Q, R>, call: Queued<Q>) -> Bool {
  is_unrelated = call.chain != frame.chain
  is_reentry = frame.message is some(message) and message.target == call.message.target
  (is_unrelated and frame.policy != :any_chain) or (is_reentry and frame.policy == :no_reentry)
}

pub spec fn Source.is_post(self) -> Bool { self is :post(_) | :urgent_post(_) }

// Whether a post of this kind has to wait for the frame. A post is a new chain, so every strict
// frame holds it back. So does another post, unless that's ordinary and this one is urgent.
pub spec fn holds_back_post<Q: Owned, R>(frame: Frame<Q, R>, is_urgent: Bool) -> Bool {
  frame.policy is not :any_chain
    or frame.source is :urgent_post(_)
    or (frame.source is :post(_) and not is_urgent)
}

// The queued call that this frame made, if it's here.
pub spec fn Lane.call_of(self, caller: Place) -> Queued<Q>? {
  if @inbox.find_where(call => call.caller == caller) is some(at) { @inbox[at] } else { none }
}

pub spec fn frame_at<Q: Owned + Copy, R: Owned + Copy>(
  lanes: [Lane<Q, R>],
  place: Place,
) -> Frame<Q, R>? {
  opaque
  if place.thread < lanes.size and place.level < lanes[place.thread].frames.size {
    lanes[place.thread].frames[place.level]
  } else {
    none
  }
}

// The call from `caller` that's queued for `thread`.
pub spec fn queued_at<Q: Owned + Copy, R: Owned + Copy>(
  lanes: [Lane<Q, R>],
  thread: Size,
  caller: Place,
) -> Queued<Q>? {
  opaque
  if thread < lanes.size { lanes[thread].call_of(caller) } else { none }
}

// Whether the frame's caller has had its slot marked as running.
pub spec fn is_marked<Q: Owned + Copy, R: Owned + Copy>(lanes: [Lane<Q, R>], place: Place) -> Bool {
  opaque
  place.thread < lanes.size and place.level < lanes[place.thread].marked
}
