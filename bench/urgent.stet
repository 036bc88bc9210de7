// Times urgent posts against ordinary ones, and checks the order that they start in.

import broker { Broker, Calls, Object, Resident }

type Call = broker.Call<Int, Int>
type Home = broker.Home<Int, Int>

// Each request is the number of posts that should start before it.
type Renderer { seen: Int = 0 }

Renderer is Resident<Int, Int> {
  fn answer(edit self, edit _call: Call, take turn: Int) -> Int {
    if turn != @seen { panic("a post started out of turn") }
    @seen += 1
    0
  }
}

// Posts a logo and then a flash, `pairs` times.
fn feed(home: Home, renderer: Object, pairs: Int, are_flashes_urgent: Bool) {
  for at in 0..pairs {
    if are_flashes_urgent {
      home.post(renderer, pairs + at)
      home.post_urgent(renderer, at)
    } else {
      home.post(renderer, 2 * at)
      home.post(renderer, 2 * at + 1)
    }
  }
}

// The renderer only begins to serve once all of the posts are waiting.
fn time_pairs(pairs: Int, are_flashes_urgent: Bool) {
  var layout = broker.new_layout()
  threads = ["feed", "render"].map(name => layout.add_thread(name))
  room = if are_flashes_urgent { pairs } else { 2 * pairs }
  renderer = layout.add_object("renderer", threads[1], room: room)

  start = Clock.monotonic()
  with Calls = Broker<Int, Int>.new(layout) {
    broker.enter(threads[0], (edit home: Home) => feed(home, renderer, pairs, are_flashes_urgent))
    broker.enter(threads[1], (edit home: Home) => {
      var state = Renderer {}
      home.serve(edit state)
      if state.seen != 2 * pairs { panic("a post was lost") }
    })
  }

  kind = if are_flashes_urgent { "half of them urgent" } else { "all ordinary" }
  Console.print("{(2 * pairs).with_commas()} posts, {kind}: {(Clock.monotonic() - start).ms()} ms")
}

fn main() {
  for pairs in [100_000, 1_000_000] {
    for are_flashes_urgent in [false, true] { time_pairs(pairs, are_flashes_urgent) }
  }
}
