import ./layout { new_layout }

// Returns a renderer and a ticker on thread 0, and a clock on thread 1.
fn cast() -> (Object, Object, Object) {
  var layout = new_layout()
  render = layout.add_thread("render")
  time = layout.add_thread("time")
  renderer = layout.add_object("renderer", render)
  ticker = layout.add_object("ticker", render)
  (renderer, ticker, layout.add_object("clock", time))
}

fn post_to(target: Object, request: Int, key: Int? = none) -> Post<Int> {
  Post { message: Message { target, request }, poster: :thread(0), key }
}

test "each thread's posts leave in the order they came, and free their object's room" {
  (renderer, ticker, clock) = cast()
  var backlog = Backlog<Int>.new(2)
  for at, target in [renderer, clock, ticker, renderer] { backlog.add(at + 1, post_to(target, at)) }
  expect backlog.count_on(0) == 3 and backlog.count_for(renderer) == 2

  expect backlog.take_oldest(0) == (1, post_to(renderer, 0))
  expect backlog.count_for(renderer) == 1 and backlog.oldest_on(0) == 3
  expect backlog.take_oldest(0) == (3, post_to(ticker, 2))
  expect backlog.take_oldest(0) == (4, post_to(renderer, 3))
  expect backlog.take_oldest(0) is none and not backlog.is_empty()
  expect backlog.take_oldest(1) == (2, post_to(clock, 1))
  expect backlog.is_empty()
}

test "a post only merges with one that's still waiting for the same object under the same key" {
  (renderer, ticker, _) = cast()
  var backlog = Backlog<Int>.new(2)
  backlog.add(1, post_to(renderer, 1, key: 7))
  backlog.add(2, post_to(renderer, 2))
  for other in [post_to(ticker, 3, key: 7), post_to(renderer, 3, key: -7), post_to(renderer, 2)] {
    expect backlog.merge(other) == other
  }

  newer = Post { ..post_to(renderer, 4, key: 7), poster: :object(1) }
  expect backlog.merge(newer) is none and backlog.count_for(renderer) == 2
  expect backlog.take_oldest(0) == (1, newer)
  expect backlog.merge(newer) == newer
}
