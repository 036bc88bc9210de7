// A call broker for objects that must stay on their home threads.
//
// A call blocks until its reply comes. Meanwhile its thread serves the callbacks that the call has
// caused, and defers unrelated calls, as its objects' policies say. A post is a request that nobody
// waits for.

pub module

part src/exchange, src/printing

import tasks
import ./src/backlog { Post }
import ./src/backoff { Backoff }
import ./src/drafts { Blank, ErrorDraft, FrameId, StackDraft }
import ./src/errors
import ./src/failures { Failures }
import ./src/lane { Job, Message, Outcome, Place, Poster }
import ./src/layout as layouts
import ./src/spinner { Spinner }
import ./src/switchboard { Switchboard }

const most_looks = 3

pub type Layout = layouts.Layout
pub type Thread = layouts.Thread
pub type Object = layouts.Object
pub type Policy = layouts.Policy
pub type Room = layouts.Room

pub type CallError = errors.CallError
pub type Reason = errors.Reason
pub type Holdup = errors.Holdup
pub type Stack = errors.Stack
pub type Step = errors.Step
pub type Chain = errors.Chain

pub type Posted = switchboard.Posted
pub type PostError = errors.PostError

// Returns a layout with no threads or objects yet.
pub fn new_layout() -> Layout uses tasks { layouts.new_layout() }

// Carries requests of type `Q`, and replies of type `R`, between the threads of one layout. The
// field is only public because `with` lends it.
pub type Broker<Q: Owned + Copy + Shown, R: Owned + Copy> { pub exchange: Exchange<Q, R> }

pub fn Broker.new(take layout: Layout) -> Broker<Q, R> uses tasks {
  Broker { exchange: Exchange.new(layout) }
}

pub Broker<Q, R> is Calls<Q, R> {
  with Calls = edit @exchange
  with Calls = Printer<Q, R> {}
}

// The state and code of the objects that live on one thread. If there are several, `call.target`
// says which was called.
pub trait Resident<Q: Owned + Copy + Shown, R: Owned + Copy> {
  answer(edit self, edit call: Call<Q, R>, take request: Q) -> R fails CallError
}

// The resident of a thread that only makes calls.
pub data NoObjects {}

pub NoObjects is Resident {
  fn answer(edit self, edit call: Call<Q, R>, take _request: Q) -> R uses Calls {
    fail call.refusal("this thread has no objects")
  }
}

pub type EnterError = other_layout | already_entered

EnterError is Shown {
  fn text(self) -> Text {
    match self {
      :other_layout => "the thread isn't in this broker's layout"
      :already_entered => "a home thread can be entered only once"
    }
  }
}

// Makes the calling thread the home `thread` while `body` runs. Calls and posts that came earlier
// have waited for it. However `body` ends, those that it hasn't answered fail, and so do all later
// ones. If `body` or an object panics, this fails with a `tasks.StopReport`. If a panic or a limit
// stops the work around this call, the thread's callers get their errors all the same.
pub fn enter<Q: Owned + Copy + Shown, R: Owned + Copy, E: Copy>(
  thread: Thread,
  body: concurrent fn(edit Home<Q, R>) fails E,
) fails E | EnterError | tasks.StopReport uses Calls, tasks {
  line = Line<Q, R> { thread, bell: Calls<Q, R>.begin_thread(thread) }
  tasks.cancel_when(
    () => tasks.isolated(() => {
      var home = Home { line }
      body(edit home)
    }),
    watch_for_stops<Q, R>,
  ) catch failure {
    Calls<Q, R>.end_thread(thread)
    fail failure
  }

  Calls<Q, R>.end_thread(thread)
}

// A thread can't end itself once the work around its `enter` is stopped, and a cleanup can't call a
// generic port. So every thread has a task that's woken to do that for the others.
fn watch_for_stops<Q: Owned + Copy + Shown, R: Owned + Copy>() {
  loop {
    // This looks even when it's canceled, in case it took the only wake.
    stop_bell = Calls<Q, R>.end_stopped_threads()
    if tasks.is_canceled() { return }
    _ = stop_bell.wait()
  }
}

// Lets a thread's own code call, post and serve. Objects get a `Call` instead, so they can't
// serve in the middle of their work.
pub unique type Home<Q: Owned + Copy + Shown, R: Owned + Copy> {
  line: Line<Q, R>,
  backoff: Backoff = Backoff.new(),
}

// Calls `target` in a new chain, and returns its reply. `resident` answers the calls and posts that
// are let through meanwhile. To limit the wait, use `tasks.limit_waits`. If a thread with no
// objects keeps losing deadlocks, their errors come up to 4 ms late.
pub fn Home.ask<Q, R, S: Resident<Q, R>>(
  edit self,
  edit resident: S,
  target: Object,
  take request: Q,
) -> R fails CallError uses Calls, tasks {
  reply = @line.ask(edit resident, Message { target, request }) catch error {
    if error.reason is :deadlock(_) and @backoff.note_deadlock() { @pause() }
    fail error
  }

  @backoff.note_reply()
  reply
}

// The chain has ended by now, so the thread is in nobody's way.
fn Home.pause(self) {
  duration = Calls<Q, R>.begin_pause(@line.thread) else return
  _ = tasks.sleep(duration)
  Calls<Q, R>.end_pause(@line.thread)
}

// Leaves a request for `target` in a new chain, and returns at once. It serves nothing, and works
// after a cancel or a deadline too. If a post with the same `key` is still waiting for `target`,
// that takes this request instead. The reply is dropped, and an error is kept for `take_failures`.
pub fn Home.post(self, target: Object, take request: Q, key: Int? = none) -> ignorable Posted
    fails PostError uses Calls {
  @line.post(:thread(@line.thread.number), Message { target, request }, key)
}

// As `post`, but it starts ahead of every call and ordinary post that's waiting on `target`'s
// thread. It never merges, and has a room of its own. It only interrupts `any_chain` code, and
// never another urgent post.
pub fn Home.post_urgent(self, target: Object, take request: Q) fails PostError uses Calls {
  _ = @line.post(:thread(@line.thread.number), Message { target, request }, is_urgent: true)
}

// The errors of posts that have failed, with the oldest first. The broker keeps 1,000 at a time,
// and `not_kept` counts those that came while it was full.
pub data PostFailures { errors: List<CallError>, not_kept: Int }

// Returns the failures since the last time that any thread took them. It can be called inside
// `enter` or outside it, even when all the threads have ended.
pub fn take_failures<Q: Owned + Copy + Shown, R: Owned + Copy>() -> PostFailures uses Calls, tasks {
  taken = Calls<Q, R>.take_failures()
  PostFailures {
    errors: taken.kept.map(draft => complete_error<Q, R>(draft.value)),
    not_kept: taken.not_kept,
  }
}

// Answers calls and posts until no more can come, because every thread has ended or is idle in
// `serve` too. It fails if the task is canceled.
pub fn Home.serve<Q, R, S: Resident<Q, R>>(edit self, edit resident: S) fails tasks.CancelReason
    uses Calls, tasks {
  thread = @line.thread
  Calls<Q, R>.begin_serving(thread)
  var move = Move<Q, R>.poll
  loop {
    event = @line.play(move) catch reason {
      Calls<Q, R>.end_serving(thread)
      fail reason
    }

    // A serving thread has no call of its own, so its only other event is to be released.
    :run(job) = take event else break
    move = :reply(@line.run(edit resident, job))
  }

  Calls<Q, R>.end_serving(thread)
}

// Answers as many calls and posts as are waiting now, and doesn't wait for more. An urgent post
// that comes meanwhile takes one of those turns. Then it lets the core's other tasks run.
pub fn Home.serve_pending<Q, R, S: Resident<Q, R>>(edit self, edit resident: S) uses Calls, tasks {
  @line.serve_waiting(edit resident, () => true)
}

// Answers calls and posts until `duration` has passed, for a thread that has a loop of its own. It
// takes up none after that, but finishes the one that it has started. If any is waiting, it answers
// one even with no time, so a loop that's running late starves nobody. It fails if the task is
// canceled.
pub fn Home.serve_for<Q, R, S: Resident<Q, R>>(edit self, edit resident: S, duration: Duration)
    fails tasks.CancelReason uses Calls, Clock, tasks {
  // This isn't a task's deadline, since that would cut short the calls that are being answered.
  end = Clock.monotonic() + duration

  // What's already waiting has a loop of its own, since it's answered even after a cancel or a
  // deadline, and the first of it even with no time.
  @line.serve_waiting(edit resident, () => Clock.monotonic() < end)

  // This one waits for more, so it has to stop for either.
  while tasks.may_wait() {
    left = end - Clock.monotonic()
    if left <= 0s { return }
    if not @line.serve_one(edit resident) { _ = @line.bell.wait(left) }
  }

  fail why_interrupted()
}

// The call or post that an object is answering. `chain` is the one that it arrived in.
pub unique type Call<Q: Owned + Copy + Shown, R: Owned + Copy> {
  line: Line<Q, R>,
  pub readonly target: Object,
  pub readonly chain: Chain,
}

// Calls `target` as part of this call's chain, and returns its reply. Pass `edit self` as
// `resident`. Callbacks may change it before this returns, so leave it consistent.
pub fn Call.ask<Q, R, S: Resident<Q, R>>(
  edit self,
  edit resident: S,
  target: Object,
  take request: Q,
) -> R fails CallError uses Calls, tasks {
  @line.ask(edit resident, Message { target, request })
}

// As `Home.post`. The post isn't part of this call's chain, and may run after this call has ended.
pub fn Call.post(self, target: Object, take request: Q, key: Int? = none) -> ignorable Posted
    fails PostError uses Calls {
  @line.post(Poster.of(@target), Message { target, request }, key)
}

// As `Home.post_urgent`. Like `Call.post`, it begins a new chain.
pub fn Call.post_urgent(self, target: Object, take request: Q) fails PostError uses Calls {
  _ = @line.post(Poster.of(@target), Message { target, request }, is_urgent: true)
}

// Returns the calls that led to this one, across all threads.
pub fn Call.stack(self) -> Stack uses Calls { @line.stack(most_steps: none) }

// Returns an error for the object to fail with, as in `fail call.refusal("no such team")`.
pub fn Call.refusal(self, message: Str) -> CallError uses Calls {
  stack = @line.stack(errors.most_steps_in_error)
  CallError { reason: :refused(message), stack: Frozen.of(stack), had_started: true }
}

// One thread's connection to the broker.
type Line<Q: Owned + Copy + Shown, R: Owned + Copy> {
  thread: Thread,
  bell: tasks.Notify,
  spinner: Spinner = Spinner.new(),
}

// What a thread has to tell the broker, before it waits for its next event.
type Move<Q: Owned, R> =
  | send(Message<Q>)
  | reply(Outcome<Q, R>)
  | give_up(tasks.CancelReason)
  | poll

// This is on the stack once for each callback in a chain, so it leaves all that it can to `play`.
fn Line.ask<Q, R, S: Resident<Q, R>>(edit self, edit resident: S, take message: Message<Q>) -> R
    fails CallError {
  @check_target(message.target)

  var move = Move<Q, R>.send(message)
  loop {
    event = @play(move) catch why {
      @play(:give_up(why)) catch _ { panic("a call that's given up has an outcome") }
    }

    move = match take event {
      :settled(:replied(reply)) => return reply
      :settled(:failed(draft)) => {
        // A call can fail with no wait, and a loop that retries it has to notice a cancel too.
        _ = may_go_on()
        fail complete_error<Q, R>(draft.value)
      }
      :run(job) => :reply(@run(edit resident, job))
      :released | :wait(_) => panic("a caller is only woken by a call, a post or an outcome")
    }
  }
}

fn Line.post(
  self,
  poster: Poster,
  take message: Message<Q>,
  key: Int? = none,
  is_urgent: Bool = false,
) -> Posted fails PostError {
  require key is none or not is_urgent

  @check_target(message.target)
  Calls<Q, R>.post(@thread, Post { message, poster, key, is_urgent })
}

// Under the lock, this panic would end the process.
fn Line.check_target(self, target: Object) {
  if not @thread.shares_layout(target.home) { panic("the object is from another layout") }
}

// As `tasks.may_wait`, which lets a cancel arrive. But that stops a task which calls it 1,000 times
// after a cancel, and a chain that's returning may be longer.
fn may_go_on() -> Bool { not tasks.is_canceled() and tasks.may_wait() }

fn why_interrupted() -> tasks.CancelReason {
  tasks.cancel_reason() else panic("only a cancel or a deadline interrupts a wait")
}

table reason_for(why: tasks.CancelReason) -> Reason {
  :timed_out                                => :timed_out
  :disconnected or :shutdown or :by_sibling => :canceled
}

// Makes the move, and waits until the thread has something to do.
fn Line.play(edit self, take move: Move<Q, R>) -> Event<Q, R> fails tasks.CancelReason {
  var event = match take move {
    :send(message) => @send(message)
    :reply(outcome) => @reply(outcome)
    :give_up(why) => Calls<Q, R>.give_up(@thread, reason_for(why)).begin()
    :poll => Calls<Q, R>.poll(@thread).begin()
  }

  while event is :wait(how) { event = @wait(how) }
  event
}

fn Line.send(self, take message: Message<Q>) -> Event<Q, R> {
  match tasks.cancel_reason() {
    some(why) => Calls<Q, R>.send_failed(@thread, message, reason_for(why)).begin()
    none => Calls<Q, R>.send(@thread, message).begin()
  }
}

fn Line.reply(self, take outcome: Outcome<Q, R>) -> Event<Q, R> fails tasks.CancelReason {
  // A thread that's never idle has to notice a cancel too.
  if may_go_on() { return Calls<Q, R>.finish_and_poll(@thread, outcome).begin() }
  Calls<Q, R>.finish(@thread, outcome)
  fail why_interrupted()
}

fn Line.wait(edit self, how: Wait) -> Event<Q, R> fails tasks.CancelReason {
  end = match how {
    :look => return @look()
    :spin => @spinner.wait(@bell)
    :sleep => @bell.wait()
  }

  if end is not :woke { fail why_interrupted() }
  Calls<Q, R>.poll(@thread).begin()
}

// Looks for the answer in a rally, which comes too soon to be worth waiting for a bell.
fn Line.look(edit self) -> Event<Q, R> fails tasks.CancelReason {
  // A rally has no other waits, at which a cancel could arrive or another task could run.
  if not tasks.may_wait() { fail why_interrupted() }

  for _ in 1..most_looks {
    @spinner.idle_for_one_turn()
    event = Calls<Q, R>.look(@thread).begin()
    if event is not :wait(:look) { return event }
  }

  @spinner.idle_for_one_turn()
  Calls<Q, R>.poll(@thread).begin()
}

// Answers as many calls and posts as are waiting, unless `has_time` says to stop after one of them.
fn Line.serve_waiting<Q, R, S: Resident<Q, R>>(
  edit self,
  edit resident: S,
  has_time: fn() -> Bool,
) {
  for _ in 0..Calls<Q, R>.waiting_count(@thread) {
    if not @serve_one(edit resident) or not has_time() { break }
  }

  // The caller may be about to retry something that's up to another home on this core.
  _ = tasks.sleep(0s)
}

// Returns false if there was no call or post to answer.
fn Line.serve_one<Q, R, S: Resident<Q, R>>(edit self, edit resident: S) -> Bool {
  :run(job) = Calls<Q, R>.poll(@thread).begin() else return false
  Calls<Q, R>.finish(@thread, @run(edit resident, job))
  true
}

fn Line.run<Q, R, S: Resident<Q, R>>(
  edit self,
  edit resident: S,
  take job: Job<Q>,
) -> Outcome<Q, R> {
  var call = Call { line: self, target: job.message.target, chain: job.chain }
  outcome = Outcome<Q, R>.replied(resident.answer(edit call, job.message.request)) catch error {
    :failed(Frozen.of(ErrorDraft<Q> { outline: CallError { ..error, had_started: true } }))
  }

  @spinner = call.line.spinner
  outcome
}
