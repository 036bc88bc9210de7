import sim
import ./drafts
import ./layout { Policy, new_layout }

// Threads 0, 1 and 2, which are named a, b and c. Each has one object, named A, B or C.
type Rig { board: Switchboard<Text, Int>, objects: List<Object> }

const a = 0
const b = 1
const c = 2

// Each policy is both for a thread's own code and for its object.
fn Rig.new(policies: [Policy] = [:own_chain, :own_chain, :own_chain]) -> Rig {
  var layout = new_layout(), objects = List<Object>()
  for number, name in ["a", "b", "c"] {
    home = layout.add_thread(name, policies[number])
    objects.push(layout.add_object(name.upper_ascii(), home, policies[number]))
  }

  Rig { board: Switchboard.new(layout), objects }
}

fn Rig.send(edit self, from: Size, to: Size, request: Str = "go") {
  @board.send(@objects[from].home, Message { target: @objects[to], request: Text(request) })
}

// Sends a call, which has to start at once.
fn Rig.enter(edit self, from: Size, to: Size, request: Str = "go") {
  @send(from, to, request)
  expect @board.start_next(to)?.source is some(:call(caller)) and caller.thread == from
}

fn Rig.post(edit self, from: Size, to: Size, request: Str = "go", is_urgent: Bool = false) {
  message = Message { target: @objects[to], request: Text(request) }
  expect @board.post(Post {
    message,
    poster: :thread(from),
    key: none,
    is_urgent,
  }) returns :accepted
}

fn Rig.start(edit self, thread: Size) -> Text? { @board.start_next(thread)?.message.request }

fn Rig.reply(edit self, thread: Size) -> Int? {
  if try @board.take_outcome(thread) is :replied(reply) { reply } else { none }
}

fn Rig.error(edit self, thread: Size) -> CallError {
  some(:failed(draft)) = @board.take_outcome(thread) else panic("the call should have failed")
  draft.complete(@print(draft.blanks))
}

fn Rig.failures(edit self) -> List<CallError> {
  @board.take_failures().kept.map(draft => draft.complete(drafts.print(draft.blanks)))
}

fn Rig.stack(edit self, thread: Size) -> Stack {
  draft = @board.stack(thread)
  draft.complete(@print(draft.blanks))
}

fn Rig.print(edit self, blanks: [Blank<Text>]) -> List<Text> {
  codes = drafts.print(blanks)
  @board.record_codes(blanks.map(blank => blank.frame), codes)
  codes
}

test "a reply reaches its caller once" {
  var rig = Rig.new()
  rig.enter(a, b)
  expect rig.board.next_to_wake() == b and rig.board.take_outcome(a) is none
  rig.board.finish(b, :replied(7))
  expect rig.board.next_to_wake() == a
  expect rig.reply(a) == 7
  expect rig.board.take_outcome(a) is none
}

test "a callback gets through while an unrelated call waits its turn" {
  var rig = Rig.new()
  rig.enter(a, b)
  rig.send(c, a, "unrelated")
  expect rig.board.start_next(a) is none

  rig.enter(b, a, "callback")
  rig.board.finish(a, :replied(1))
  expect rig.reply(b) == 1 and rig.board.start_next(a) is none
  rig.board.finish(b, :replied(2))
  expect rig.reply(a) == 2
  expect rig.board.start_next(a)?.message.request == "unrelated"
}

test "a stack follows the chain across threads" {
  var rig = Rig.new()
  rig.enter(a, b, "first")
  rig.enter(b, c, "second")
  rig.enter(c, b, "third")
  expect "{rig.stack(b)}" == """
    chain 1:
      at B.third on thread b
      at C.second on thread c
      at B.first on thread b
      at thread a's own code
    """
}

test "calls to a thread fail once it has ended, whether they came before or after" {
  var rig = Rig.new()
  rig.send(a, c)
  rig.board.end_thread(c)
  rig.send(b, c)
  for thread in [a, b] {
    error = rig.error(thread)
    expect error.reason == :thread_ended and not error.had_started
    expect "{error.stack.steps[0]}" == "C.go on thread c"
  }
}

test "a call that's given up before it starts never runs" {
  var rig = Rig.new()
  rig.send(a, b)
  rig.board.give_up(a, :timed_out)
  error = rig.error(a)
  expect error.reason == :timed_out and not error.had_started
  expect rig.board.start_next(b) is none
}

test "a reply that has already come isn't lost by giving up" {
  var rig = Rig.new()
  rig.enter(a, b)
  rig.board.finish(b, :replied(7))
  rig.board.give_up(a, :timed_out)
  expect rig.reply(a) == 7
}

test "a late reply isn't taken for the reply to the slot's next call" {
  var rig = Rig.new()
  rig.enter(a, b)
  rig.board.give_up(a, :canceled)
  expect rig.error(a).had_started

  rig.enter(a, c)
  rig.board.finish(b, :replied(1))
  expect rig.board.take_outcome(a) is none
  rig.board.finish(c, :replied(2))
  expect rig.reply(a) == 2
}

test "a call that was given up can no longer call back into its old chain" {
  var rig = Rig.new()
  rig.enter(a, b)
  rig.enter(b, c)
  calls_back_first = each(true, false)
  if calls_back_first { rig.send(c, b) }
  rig.board.give_up(b, :timed_out)
  expect rig.error(b).had_started
  if not calls_back_first { rig.send(c, b) }

  rig.send(b, a)
  expect rig.board.start_next(b) is none
}

test "when two chains block each other, the younger fails and is told why" {
  var rig = Rig.new()
  rig.send(a, b, "older")
  rig.send(b, a, "younger")
  expect "{rig.error(b)}" == """
    deadlock: chain 2 fails, as the youngest of these
    chain 2:
      at A.younger on thread a
      at thread b's own code
      is deferred by thread a's own code, in chain 1
    chain 1:
      at B.older on thread b
      at thread a's own code
      is deferred by thread b's own code, in chain 2
    """

  expect rig.board.start_next(b)?.message.request == "older"
}

test "the younger chain fails even if the older one closes the cycle" {
  var rig = Rig.new()
  rig.enter(a, b)
  rig.send(c, a)
  rig.send(b, c)
  expect rig.board.next_to_wake() == c
  error = rig.error(c)
  expect error.reason is :deadlock(_) and error.stack.chain == 2 and not error.had_started
  expect rig.board.take_outcome(b) is none and rig.board.start_next(c)?.chain == 1
}

test "in a ring of three chains only the youngest fails" {
  var rig = Rig.new()
  rig.send(a, b)
  rig.send(c, a)
  rig.send(b, c)
  expect rig.error(b).reason is :deadlock(cycle)
    and cycle.map(each => each.waiting.chain) == [3, 2, 1]
  expect rig.board.take_outcome(a) is none and rig.board.take_outcome(c) is none
}

test "the younger chain fails even if its call has started, and is buried under the older one" {
  var rig = Rig.new([:own_chain, :any_chain, :own_chain])
  rig.enter(c, c)
  rig.enter(a, b, "buried")
  rig.send(b, c)
  rig.enter(c, b, "on_top")
  rig.send(b, a)

  // It wouldn't help to fail chain 2's deferred call to C, since b can't get back to that.
  error = rig.error(a)
  expect error.had_started
  expect "{error}" == """
    deadlock: chain 2 fails, as the youngest of these
    chain 2:
      at B.buried on thread b
      at thread a's own code
      is interrupted by B.on_top on thread b, in chain 1
    chain 1:
      at A.go on thread a
      at B.on_top on thread b
      at C.go on thread c
      at thread c's own code
      is deferred by thread a's own code, in chain 2
    """

  expect rig.board.start_next(a)?.chain == 1
}

test "threads that allow any chain can call each other at once" {
  var rig = Rig.new([:any_chain, :any_chain, :any_chain])
  rig.send(a, b)
  rig.send(b, a)
  expect rig.board.start_next(a)?.chain == 2 and rig.board.start_next(b)?.chain == 1
}

test "a callback to an object that forbids reentry fails at once" {
  var rig = Rig.new([:own_chain, :no_reentry, :own_chain])
  rig.enter(a, b)
  rig.enter(b, c)
  rig.send(c, b)
  error = rig.error(c)
  expect error.reason == :reentry and not error.had_started and error.stack.steps.size == 4
}

test "a thread that ends in the middle of a call fails its caller, and drops its callee's reply" {
  var rig = Rig.new()
  rig.enter(a, b)
  rig.enter(b, c)
  rig.board.end_thread(b)
  error = rig.error(a)
  expect error.reason == :thread_ended and error.had_started
  rig.board.finish(c, :replied(1))
  expect rig.board.lanes.all(each => each.frames.is_empty())
}

test "a thread can begin only once" {
  var rig = Rig.new()
  expect rig.board.begin_thread(a)
  if each(true, false) { rig.board.end_thread(a) }
  expect not rig.board.begin_thread(a)
}

test "serving goes on while a thread might call, or a call is running" {
  var rig = Rig.new()
  rig.board.begin_serving(b)
  rig.board.begin_serving(c)
  rig.board.release_if_quiet()
  expect not rig.board.is_released(c)

  rig.enter(a, b)
  rig.board.end_thread(a)
  rig.board.release_if_quiet()
  expect not rig.board.is_released(c)

  rig.board.finish(b, :replied(1))
  rig.board.release_if_quiet()
  expect rig.board.is_released(b) and rig.board.is_released(c)
}

test "a thread that ends deep in a chain gives all of its callers one stack" {
  var rig = Rig.new()
  for _ in 0..500 {
    rig.enter(a, b)
    rig.enter(b, a)
  }

  expect sim.bytes_allocated(() => rig.board.end_thread(b)) < 1_000_000
  for _ in 0..500 {
    rig.board.finish(a, :replied(0))
    error = rig.error(a)
    expect error.reason == :thread_ended and error.stack.steps.size == 1000
  }
}

test "an error has the newest 100 steps of its stack, and says if there were more" {
  depth = each(98, 99)
  var rig = Rig.new()
  for level in 0..depth { rig.enter(a, a, "{level}") }
  rig.send(a, b, "last")
  rig.board.give_up(a, :timed_out)

  stack = rig.error(a).stack
  expect stack.steps.size == 100 and stack.steps[0].code == "B.last"
  expect stack.steps[1..] == rig.stack(a).steps[..99]
  expect "{stack}".ends_with(match depth {
    98 => "at A.0 on thread a\n  at thread a's own code"
    else => "at A.0 on thread a\n  (older steps are left out)"
  })
}

test "a time limit in a long chain takes memory in proportion to the chain" {
  var rig = Rig.new()
  for _ in 0..1000 {
    rig.enter(a, b)
    rig.enter(b, a)
  }

  // Thread a gives up on each of its calls, before b can pass the last error on.
  expect sim.bytes_allocated(() => {
    for _ in 0..1000 {
      rig.board.finish(a, :replied(0))
      rig.board.give_up(a, :timed_out)
      expect rig.error(a).reason == :timed_out
      expect rig.board.take_outcome(b) is not none
      rig.board.finish(b, :replied(0))
    }
  }) < 20_000_000
}

test "a running call's request is left out of drafts once it has been printed" {
  var rig = Rig.new()
  rig.enter(a, b, "first")
  _ = rig.stack(b)
  rig.enter(b, c, "second")
  expect rig.board.stack(c).blanks.map(blank => blank.request) == ["second"]
  expect rig.stack(c).steps.map(step => step.code) == ["C.second", "B.first", none]
}

test "a call isn't given the code of one that had its place, however late that's printed" {
  var rig = Rig.new()
  rig.enter(a, b, "first")
  blanks = rig.board.stack(b).blanks
  moment = each(0..4)
  if moment == 0 { _ = rig.print(blanks) }
  rig.board.finish(b, :replied(0))
  expect rig.reply(a) == 0
  if moment == 1 { _ = rig.print(blanks) }
  rig.enter(a, b, "second")
  if moment == 2 { _ = rig.print(blanks) }
  _ = rig.board.stack(b)
  if moment == 3 { _ = rig.print(blanks) }
  expect rig.stack(b).steps[0].code == "B.second"
}

// A callback, while a third thread's call is deferred and searched for a deadlock.
fn round_trips(edit board: Switchboard<Int, Int>, objects: [Object]) {
  for (from, to) in [(a, b), (c, a), (b, a)] {
    board.send(objects[from].home, Message { target: objects[to], request: 0 })
    expect (board.start_next(to) is none) == (from == c)
  }

  for (from, to) in [(b, a), (a, b), (c, a)] {
    if from == c { expect board.start_next(to) is not none }
    board.finish(to, :replied(0))
    expect board.take_outcome(from) is some(:replied(0))
  }

  while board.next_to_wake() is not none {}
}

test "once the slots exist, round trips allocate nothing" {
  var layout = new_layout()
  objects = List.filled_by(3, _ => {
    home = layout.add_thread("thread")
    layout.add_object("object", home)
  })

  var board = Switchboard<Int, Int>.new(layout)
  round_trips(edit board, objects)
  expect sim.bytes_allocated(() => {
    for _ in 0..1000 { round_trips(edit board, objects) }
  }) == 0
}

test "posts and calls start in the order they came, even if a call is still in the handoff" {
  var rig = Rig.new()
  rig.post(c, b, "first")
  rig.send(a, b, "second")
  rig.post(c, b, "third")
  rig.send(c, b, "fourth")
  expect rig.board.waiting_count(b) == 4
  for at, request in ["first", "second", "third", "fourth"] {
    job = rig.board.start_next(b)
    expect job?.message.request == request and job?.chain == at + 1
    rig.board.finish(b, :replied(0))
  }
}

test "a callback overtakes a post, even one from its own chain" {
  var rig = Rig.new()
  rig.enter(a, b)
  rig.post(b, a, "post")
  expect rig.start(a) is none

  rig.enter(b, a, "callback")
  rig.board.finish(a, :replied(1))
  expect rig.reply(b) == 1 and rig.start(a) is none
  rig.board.finish(b, :replied(2))
  expect rig.reply(a) == 2 and rig.start(a) == "post"
}

test "a post is as old as its acceptance, however late it starts" {
  var rig = Rig.new()
  rig.post(c, b)
  rig.send(a, b)
  expect rig.board.start_next(b)?.chain == 1
  rig.send(b, a)
  error = rig.error(a)
  expect error.reason is :deadlock(_) and error.stack.chain == 2
}

test "a running post is protected from reentry" {
  var rig = Rig.new([:own_chain, :no_reentry, :own_chain])
  rig.post(a, b)
  expect rig.start(b) == "go"
  rig.enter(b, c)
  rig.send(c, b)
  expect rig.error(c).reason == :reentry
}

test "serving goes on while a post is waiting or running" {
  var rig = Rig.new()
  rig.post(a, b)
  rig.board.end_thread(a)
  rig.board.begin_serving(b)
  rig.board.begin_serving(c)
  rig.board.release_if_quiet()
  expect rig.start(b) == "go"
  rig.board.release_if_quiet()
  expect not rig.board.is_released(b) and not rig.board.is_released(c)

  rig.board.finish(b, :replied(1))
  rig.board.release_if_quiet()
  expect rig.board.is_released(b) and rig.board.is_released(c)
}

test "a post's stack ends with the object that posted it, and not with that object's callers" {
  var rig = Rig.new()
  rig.enter(a, b)
  message = Message { target: rig.objects[c], request: Text("posted") }
  _ = rig.board.post(Post { message, poster: :object(b), key: none })
  expect rig.start(c) == "posted"
  rig.enter(c, c, "asked")
  expect "{rig.stack(c)}" == """
    chain 2:
      at C.asked on thread c
      at C.posted on thread c
      posted by B on thread b
    """
}

test "an error only names the poster if its stack is whole" {
  depth = each(97, 98, 99)
  var rig = Rig.new()
  rig.post(c, a, "posted")
  expect rig.start(a) == "posted"
  for level in 0..depth { rig.enter(a, a, "{level}") }
  rig.send(a, b)
  rig.board.give_up(a, :timed_out)

  error = rig.error(a)
  expect error.stack.steps.size == 100 and "{error}".starts_with("the caller on thread a ran")
  expect "{error}".ends_with(match depth {
    97 => "at A.posted on thread a\n  posted by thread c's own code"
    98 => "at A.posted on thread a\n  (older steps are left out)"
    else => "at A.0 on thread a\n  (older steps are left out)"
  })

  expect "{rig.stack(a)}".ends_with("posted by thread c's own code")
}

test "a call that a post has given up on names no poster" {
  var rig = Rig.new()
  rig.post(c, a)
  expect rig.start(a) == "go"
  rig.enter(a, b)
  rig.board.give_up(a, :timed_out)
  expect "{rig.stack(b)}" == "chain 2:\n  at B.go on thread b"
}

test "when a thread ends, its running posts fail from the top down, and then its waiting ones" {
  var rig = Rig.new([:own_chain, :any_chain, :own_chain])
  rig.post(a, b, "lower")
  expect rig.start(b) == "lower"
  rig.post(a, b, "upper", is_urgent: true)
  for request in ["older", "newer"] { rig.post(a, b, request) }
  rig.post(b, c, "elsewhere")
  rig.send(b, a)
  expect rig.start(b) == "upper"
  rig.board.end_thread(b)

  kept = rig.failures()
  expect kept.all(error => error.reason == :thread_ended)
  expect kept.map(error => (error.stack.chain, error.had_started))
    == [(2, true), (1, true), (3, false), (4, false)]
  expect rig.failures().is_empty() and rig.start(c) == "elsewhere"
}

test "a post whose thread ends in a callback fails once, with the error that its callers get" {
  var rig = Rig.new()
  rig.post(c, a)
  expect rig.start(a) == "go"
  rig.enter(a, b)
  rig.enter(b, a)
  rig.board.end_thread(a)
  error = rig.error(b)
  rig.board.finish(b, :failed(Frozen.of(ErrorDraft<Text> { outline: error })))
  expect rig.failures() == [error] and error.stack.steps.size == 4
}

test "an urgent post overtakes posts and calls, even one in the handoff, and they keep their order" {
  var rig = Rig.new()
  rig.post(c, b, "older post")
  rig.send(a, b, "call")
  rig.post(c, b, "urgent", is_urgent: true)
  rig.post(c, b, "newer post")
  expect rig.board.waiting_count(b) == 4
  for request in ["urgent", "older post", "call", "newer post"] {
    expect rig.start(b) == request
    rig.board.finish(b, :replied(0))
  }
}

test "an urgent post waits for a strict caller, and doesn't hold up its callbacks" {
  var rig = Rig.new([each(Policy.own_chain, :no_reentry), :own_chain, :own_chain])
  rig.enter(a, b)
  rig.send(c, a, "deferred")
  rig.post(b, a, "urgent", is_urgent: true)
  expect rig.start(a) is none

  rig.enter(b, a, "callback")
  rig.board.finish(a, :replied(1))
  expect rig.reply(b) == 1 and rig.start(a) is none
  rig.board.finish(b, :replied(2))
  expect rig.reply(a) == 2 and rig.start(a) == "urgent"
}
