import ./layout { Policy, new_layout }

// Threads 0, 1 and 2, which are named a, b and c. Each has one object, named A, B or C.
type Rig { board: Switchboard<Text, Int>, objects: List<Object> }

const a = 0
const b = 1
const c = 2

// Each policy is both for a thread's own code and for its object.
fn Rig.new(policies: [Policy] = [:own_chain, :own_chain, :own_chain]) -> Rig {
  var layout = new_layout(), objects = List<Object>()
  for number, name in ["a", "b", "c"] {
    home = layout.add_thread(name, policies[number])
    objects.push(layout.add_object(name.upper_ascii(), home, policies[number]))
  }

  Rig { board: Switchboard.new(layout), objects }
}

fn Rig.send(edit self, from: Size, to: Size, request: Str = "go") {
  @board.send(@objects[from].home, Message { target: @objects[to], request: Text(request) })
}

// Sends a call, which has to start at once.
fn Rig.enter(edit self, from: Size, to: Size, request: Str = "go") {
  @send(from, to, request)
  expect @board.start_next(to)?.caller.thread == from
}

fn Rig.reply(edit self, thread: Size) -> Int? {
  if try @board.take_outcome(thread) is :replied(reply) { reply } else { none }
}

fn Rig.error(edit self, thread: Size) -> CallError {
  some(:failed(error)) = @board.take_outcome(thread) else panic("the call should have failed")
  error
}

test "a reply reaches its caller once" {
  var rig = Rig.new()
  rig.enter(a, b)
  expect rig.board.next_to_wake() == b and rig.board.take_outcome(a) is none
  rig.board.finish(b, :replied(7))
  expect rig.board.next_to_wake() == a
  expect rig.reply(a) == 7
  expect rig.board.take_outcome(a) is none
}

test "a callback gets through while an unrelated call waits its turn" {
  var rig = Rig.new()
  rig.enter(a, b)
  rig.send(c, a, "unrelated")
  expect rig.board.start_next(a) is none

  rig.enter(b, a, "callback")
  rig.board.finish(a, :replied(1))
  expect rig.reply(b) == 1 and rig.board.start_next(a) is none
  rig.board.finish(b, :replied(2))
  expect rig.reply(a) == 2
  expect rig.board.start_next(a)?.message.request == "unrelated"
}

test "a stack follows the chain across threads" {
  var rig = Rig.new()
  rig.enter(a, b, "first")
  rig.enter(b, c, "second")
  rig.enter(c, b, "third")
  expect "{rig.board.stack(b)}" == """
    chain 1:
      at B.third on thread b
      at C.second on thread c
      at B.first on thread b
      at thread a's own code
    """
}

test "calls to a thread fail once it has ended, whether they came before or after" {
  var rig = Rig.new()
  rig.send(a, c)
  rig.board.end_thread(c)
  rig.send(b, c)
  for thread in [a, b] {
    error = rig.error(thread)
    expect error.reason == :thread_ended and not error.had_started
    expect "{error.stack.steps[0]}" == "C.go on thread c"
  }
}

test "a call that's given up before it starts never runs" {
  var rig = Rig.new()
  rig.send(a, b)
  rig.board.give_up(a, :timed_out)
  error = rig.error(a)
  expect error.reason == :timed_out and not error.had_started
  expect rig.board.start_next(b) is none
}

test "a reply that has already come isn't lost by giving up" {
  var rig = Rig.new()
  rig.enter(a, b)
  rig.board.finish(b, :replied(7))
  rig.board.give_up(a, :timed_out)
  expect rig.reply(a) == 7
}

test "a late reply isn't taken for the reply to the slot's next call" {
  var rig = Rig.new()
  rig.enter(a, b)
  rig.board.give_up(a, :canceled)
  expect rig.error(a).had_started

  rig.enter(a, c)
  rig.board.finish(b, :replied(1))
  expect rig.board.take_outcome(a) is none
  rig.board.finish(c, :replied(2))
  expect rig.reply(a) == 2
}

test "a call that was given up can no longer call back into its old chain" {
  var rig = Rig.new()
  rig.enter(a, b)
  rig.enter(b, c)
  calls_back_first = each(true, false)
  if calls_back_first { rig.send(c, b) }
  rig.board.give_up(b, :timed_out)
  expect rig.error(b).had_started
  if not calls_back_first { rig.send(c, b) }

  rig.send(b, a)
  expect rig.board.start_next(b) is none
}
