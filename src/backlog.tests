import ./layout { new_layout }

// Returns a renderer and a ticker on thread 0, and a clock on thread 1.
fn cast() -> (Object, Object, Object) {
  var layout = new_layout()
  render = layout.add_thread("render")
  time = layout.add_thread("time")
  renderer = layout.add_object("renderer", render)
  ticker = layout.add_object("ticker", render)
  (renderer, ticker, layout.add_object("clock", time))
}

fn post_to(target: Object, request: Int, key: Int? = none) -> Post<Int> {
  Post { message: Message { target, request }, poster: :thread(0), key }
}

test "each thread's posts leave in the order they came, and free their object's room" {
  (renderer, ticker, clock) = cast()
  var backlog = Backlog<Int>.new(2)
  for at, target in [renderer, clock, ticker, renderer] { backlog.add(at + 1, post_to(target, at)) }
  expect backlog.count_on(0) == 3 and backlog.count_for(renderer, is_urgent: false) == 2

  expect backlog.take_next(0) == (1, post_to(renderer, 0))
  expect backlog.count_for(renderer, is_urgent: false) == 1 and backlog.next_on(0) == 3
  expect backlog.take_next(0) == (3, post_to(ticker, 2))
  expect backlog.take_next(0) == (4, post_to(renderer, 3))
  expect backlog.take_next(0) is none and not backlog.is_empty()
  expect backlog.take_next(1) == (2, post_to(clock, 1))
  expect backlog.is_empty()
}

test "a post only merges with one that's still waiting for the same object under the same key" {
  (renderer, ticker, _) = cast()
  var backlog = Backlog<Int>.new(2)
  backlog.add(1, post_to(renderer, 1, key: 7))
  backlog.add(2, post_to(renderer, 2))
  for other in [post_to(ticker, 3, key: 7), post_to(renderer, 3, key: -7), post_to(renderer, 2)] {
    expect backlog.merge(other) == other
  }

  newer = Post { ..post_to(renderer, 4, key: 7), poster: :object(1) }
  expect backlog.merge(newer) is none and backlog.count_for(renderer, is_urgent: false) == 2
  expect backlog.take_next(0) == (1, newer)
  expect backlog.merge(newer) == newer
}

test "a thread's urgent posts leave first, and each kind keeps its own order and count" {
  (renderer, ticker, clock) = cast()
  var backlog = Backlog<Int>.new(2)
  for at, target in [renderer, ticker, ticker, renderer, renderer] {
    backlog.add(at + 1, Post { ..post_to(target, at), is_urgent: at % 2 == 1 })
  }

  backlog.add(6, post_to(clock, 5))
  expect backlog.has_urgent_on(0) and not backlog.has_urgent_on(1) and backlog.count_on(0) == 5
  expect [true, false].map(is_urgent => backlog.count_for(renderer, is_urgent)) == [1, 2]

  for chain in [2, 4] {
    expect backlog.next_on(0) == chain and backlog.take_next(0)?.0 == chain
  }

  expect not backlog.has_urgent_on(0)
  expect [true, false].map(is_urgent => backlog.count_for(renderer, is_urgent)) == [0, 2]
  for chain in [1, 3, 5] {
    expect backlog.next_on(0) == chain and backlog.take_next(0)?.0 == chain
  }
}
