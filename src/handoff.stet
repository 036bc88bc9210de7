// Holds one *letter*, which is a call or a reply on its way to another thread.
//
// Most of a hand-off's time goes on moving cache lines between processors. If the sender leaves its
// message here, and the receiver files it in its own lane, only this has to move. So its numbers
// are narrow, to fit it in one line along with a request of 16 bytes.
//
// When two threads have passed letters back and forth for a while, they're in a *rally*. The sender
// may then promise to look for the answer by itself, which is quicker than being woken.

import ./errors { Chain }
import ./lane { Message, Outcome, Place, Queued }
import ./layout { Layout }

// These count letters in a row that went back to the last sender. A rally that ends before it's
// `established` was no use, as when its threads share a core, so the next needs a longer run-up.
const rally_size = 16
const established = 20
const longer_run_up = 200

pub type Letter<Q: Owned, R> = call(Queued<Q>) | reply(Place, Outcome<Q, R>)

type Contents<Q: Owned, R> = nothing | request(Q) | outcome(Outcome<Q, R>)

pub type Handoff<Q: Owned + Copy, R: Owned + Copy> {
  contents: Contents<Q, R> = :nothing,
  chain: Chain = 0,
  object: u32 = 0,
  sender: u32 = 0,
  receiver: u32 = 0,
  caller_level: u32 = 0,
  returns: i16 = 0,  // The count toward a rally.
  needs_wake: Bool = false,
  sender_will_look: Bool = false,
}

pub fn Handoff.new() -> Handoff<Q, R> { Handoff {} }

pub fn Handoff.is_empty(self) -> Bool { @contents is :nothing }

pub fn Handoff.has_letter_for(self, thread: Size) -> Bool {
  @receiver == thread and not @is_empty()
}

pub fn Handoff.has_call_for(self, thread: Size) -> Bool {
  @receiver == thread and @contents is :request(_)
}

pub fn Handoff.put_call(edit self, take call: Queued<Q>) {
  require @is_empty()

  @address(call.caller.thread, call.message.target.home.number, call.caller.level)
  @chain = call.chain
  @object = u32(call.message.target.number)
  @contents = :request(take call.message.request)
}

pub fn Handoff.put_reply(edit self, sender: Size, caller: Place, take outcome: Outcome<Q, R>) {
  require @is_empty()

  @address(sender, caller.thread, caller.level)
  @contents = :outcome(outcome)
}

fn Handoff.address(edit self, sender: Size, receiver: Size, caller_level: Size) {
  is_return = receiver == @sender and sender == @receiver and sender != receiver
  @returns = if is_return { min(@returns + 1, established) } else { 0 }
  @needs_wake = not (is_return and @sender_will_look)
  @sender_will_look = false
  @sender = u32(sender)
  @receiver = u32(receiver)
  @caller_level = u32(caller_level)
}

// Returns whether the thread sent the latest letter of a rally. If so, it isn't woken for the
// answer until it calls `stop_looking`.
pub fn Handoff.start_looking(edit self, thread: Size) -> Bool {
  if @sender != thread or @returns < rally_size { return false }
  @sender_will_look = true
  true
}

// A thread has to call this before it sleeps. If its answer hadn't come, the rally is over.
pub fn Handoff.stop_looking(edit self, thread: Size) {
  if @sender != thread or not @sender_will_look { return }
  @sender_will_look = false
  @returns = if @returns < established { -longer_run_up } else { 0 }
}

// Returns the latest letter's receiver, once.
pub fn Handoff.next_to_wake(edit self) -> Size? {
  if not @needs_wake { return none }
  @needs_wake = false
  Size(@receiver)
}

// Takes out what's here. `layout` is the one that a call's object came from. There's no space for
// its `newest_post`, so that mustn't have changed.
pub fn Handoff.take_letter(edit self, layout: Layout, newest_post: Chain) -> Letter<Q, R>? {
  match take replace(edit @contents, :nothing) {
    :nothing => none
    :request(request) => Letter.call(Queued {
      message: Message { target: layout.object(@object), request },
      chain: @chain,
      caller: Place { thread: @sender, level: @caller_level },
      newest_post,
    })
    :outcome(outcome) => Letter.reply(Place { thread: @receiver, level: @caller_level }, outcome)
  }
}

// What `take_letter` would return.
pub spec fn Handoff.letter(self, layout: Layout, newest_post: Chain) -> Letter<Q, R>? {
  match @contents {
    :nothing => none
    :request(request) => {
      target = layout.object_at(@object) else return none
      caller = Place { thread: @sender, level: @caller_level }
      Letter.call(Queued {
        message: Message { target, request },
        chain: @chain,
        caller,
        newest_post,
      })
    }
    :outcome(outcome) => Letter.reply(Place { thread: @receiver, level: @caller_level }, outcome)
  }
}

// Whether any call that's here is addressed to its object's thread.
pub spec fn Handoff.is_addressed(self, layout: Layout) -> Bool {
  if @contents is :request(_) {
    layout.object_at(@object) is some(target) and target.home.number == @receiver
  }
}

// The thread that `next_to_wake` would return.
pub spec fn Handoff.due_a_wake(self) -> Size? {
  if @needs_wake { Size(@receiver) } else { none }
}

// The thread that won't be woken for an answer, since it has promised to look for one.
pub spec fn Handoff.looker(self) -> Size? {
  if @sender_will_look { Size(@sender) } else { none }
}
