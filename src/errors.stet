// What a failed call reports, and how that reads.

// The calls that one post, or one call by a thread's own code, has caused. A later chain has a
// higher number.
pub type Chain = Int

// One step of a chain. `code` is a call such as `clock.stop`, or none for the thread's own code. A
// post's stack ends with a step for its poster, as `poster_step` says.
pub data Step { thread: Text, code: Text? }

// A poster is told from a call by its `code`, since a new field would break the programs that match
// on a Step. Only the next two functions know how that's spelled.
const posted_by = "posted by"

// Returns the step for a post's poster. Its code is like `posted by clock` for an object, and just
// `posted by` for the thread's own code.
pub fn poster_step(thread: Str, object: Str?) -> Step {
  Step { thread, code: if object is some(name) { "{posted_by} {name}" } else { posted_by } }
}

// Returns how the step reads, if it's spelled as a poster's.
fn Step.poster_text(self) -> Text? {
  code = try @code
  rest = try code.strip_prefix(posted_by)
  if rest.is_empty() { "{code} thread {@thread}'s own code" } else { "{code} on thread {@thread}" }
}

Step is Shown {
  fn text(self) -> Text {
    code = @code else return "thread {@thread}'s own code"
    @poster_text() else "{code} on thread {@thread}"
  }
}

// The steps that led to a call, across threads, with the newest first. If `is_partial`, older ones
// were left out. An error keeps one in a Frozen, since it's copied at each step of its way up a
// chain.
pub data Stack { chain: Chain, steps: List<Step>, is_partial: Bool = false }

// Every call in a chain may fail with an error of its own, so whole stacks would take time by the
// square of the chain's length.
pub const most_steps_in_error = 100

Stack is Shown {
  fn text(self) -> Text {
    var text = "chain {@chain}:"
    for at, step in @steps {
      text.add(if @is_poster(at) { "\n  {step}" } else { "\n  at {step}" })
    }

    if @is_partial { text.add("\n  (older steps are left out)") }
    text
  }
}

// An object's name could make a call look like a poster, so the step's position has to fit too.
fn Stack.is_poster(self, at: Size) -> Bool {
  is_oldest = at == @steps.size - 1 and not @is_partial
  is_oldest and at > 0 and @steps[at].poster_text() is not none
}

// One link in a deadlock. The newest call in `waiting` can't be answered until `behind` returns.
// If `is_deferred`, that's because of `behind`'s policy. Otherwise the call has started, and
// `behind` is running on top of it.
pub data Holdup { waiting: Frozen<Stack>, behind: Step, behind_chain: Chain, is_deferred: Bool }

Holdup is Shown {
  fn text(self) -> Text {
    how = if @is_deferred { "is deferred by" } else { "is interrupted by" }
    "{@waiting}\n  {how} {@behind}, in chain {@behind_chain}"
  }
}

// Why a call failed.
//
// - `deadlock`: its chain was the youngest of those that blocked each other in this cycle. That
//   chain comes first.
// - `reentry`: it was a callback to an object whose policy is `no_reentry`.
// - `refused`: an object refused it, with this message.
// - `thread_ended`: the object's thread ended without replying.
// - `timed_out`, `canceled`: the caller's task passed its deadline, or was canceled.
pub type Reason =
  | deadlock(List<Holdup>)
  | reentry
  | refused(Text)
  | thread_ended
  | timed_out
  | canceled

// A call's failure. If objects passed it up the chain, `reason` and `stack` are about the call that
// failed first. `had_started` is always about the call that you made: if it's false, the object
// never saw the request, and never will.
pub data CallError { reason: Reason, stack: Frozen<Stack>, had_started: Bool }

CallError is Shown {
  fn text(self) -> Text {
    match @reason {
      :deadlock(cycle) => {
        links = cycle.map(holdup => "{holdup}").join("\n")
        "deadlock: chain {@stack.chain} fails, as the youngest of these\n{links}"
      }
      :reentry => "the object is waiting for this chain, and forbids reentry\n{@stack}"
      :refused(message) => "refused: {message}\n{@stack}"
      :thread_ended => "the object's thread has ended\n{@stack}"
      :timed_out => "{@caller()} ran out of time\n{@stack}"
      :canceled => "{@caller()} was canceled\n{@stack}"
    }
  }
}

// Says who made the call that failed first. That call is the stack's newest step, so it's the next.
// Only an error that a program has built for itself can lack one.
fn CallError.caller(self) -> Text {
  step = @stack.steps.get(1) else return "the caller"
  "the caller on thread {step.thread}"
}

// Why a post was turned down. `no_room` has the object's name.
pub type PostError = no_room(Text) | thread_ended

PostError is Shown {
  fn text(self) -> Text {
    match self {
      :no_room(object) => "{object} has no room for more posts"
      :thread_ended => "the object's thread has ended"
    }
  }
}
