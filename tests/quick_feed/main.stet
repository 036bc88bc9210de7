// Posts to a lenient renderer faster than it can answer. test/real_threads.sh runs this.

import broker { Broker, Calls, Object, Resident }
import cores
import tasks
import ../means { Means }

type Call = broker.Call<Int, Int>
type Home = broker.Home<Int, Int>

const logo_count = 100_000

// Each request is a logo's number.
type Renderer { scoreboard: Object, drawn: Int = 0 }

Renderer is Resident<Int, Int> {
  fn answer(edit self, edit call: Call, take logo: Int) -> Int {
    if logo != @drawn + 1 {
      panic("logo {logo} started before logo {@drawn + 1} had finished")
    }

    // allow(may-not-terminate): the scoreboard makes no calls.
    @drawn = call.ask(edit self, @scoreboard, logo)
    0
  }
}

data Scoreboard {}

Scoreboard is Resident<Int, Int> {
  fn answer(edit self, edit _call: Call, take logo: Int) -> Int {
    end = Clock.monotonic() + 20us
    while Clock.monotonic() < end {}
    logo
  }
}

fn post_when_there_is_room(home: Home, renderer: Object, logo: Int, means: Means) {
  loop {
    means.post_from_home(home, renderer, logo) catch :no_room(_) {
      if tasks.sleep(100us) is :woke { continue }
      panic("the feed was canceled")
    }

    return
  }
}

fn run(means: Means) {
  var layout = broker.new_layout()
  threads = ["render", "score", "feed"].map(name => layout.add_thread(name))
  renderer = layout.add_object("renderer", threads[0], :any_chain, room: 10)
  scoreboard = layout.add_object("scoreboard", threads[1])
  with Calls = Broker<Int, Int>.new(layout) {
    cores.each(3, number => broker.enter(threads[number], (edit home: Home) => match number {
      0 => {
        var state = Renderer { scoreboard }
        home.serve(edit state)
        if state.drawn != logo_count { panic("a logo wasn't drawn") }
      }
      1 => {
        var state = Scoreboard {}
        home.serve(edit state)
      }
      else => {
        for logo in 1..=logo_count { post_when_there_is_room(home, renderer, logo, means) }
      }
    }))

    if not broker.take_failures<Int, Int>().errors.is_empty() { panic("a post failed") }
  }
}

fn main() {
  for means in [Means.post, :post_urgent] { run(means) }
}
