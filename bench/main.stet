// Times calls between real threads, and checks every reply. The argument is the calls per scene.

import broker { Broker, Call, Calls, Home, Object, Policy, Resident }
import cores

// Each of the first `callers` threads calls a partner, and the two call back `callbacks` times.
table Scene  | title: Str                               | threads: Size | callers: Size | callbacks: Size | policy: Policy {
  own_thread | "a call on the same thread"              | 1             | 1             | 0               | :own_chain
  round_trip | "a round trip"                           | 2             | 1             | 0               | :own_chain
  callback   | "a round trip with a callback"           | 2             | 1             | 1               | :own_chain
  two_pairs  | "two pairs of threads at once"           | 4             | 2             | 0               | :own_chain
  crossing   | "two lenient threads calling each other" | 2             | 2             | 0               | :any_chain
  deadlocks  | "two strict threads calling each other"  | 2             | 2             | 0               | :own_chain
  deep       | "a chain of 1,000 calls"                 | 2             | 1             | 999             | :own_chain
}

data Bounce { tag: Int, callbacks: Size }

type Player { partner: Object }

Player is Resident<Bounce, Int> {
  fn answer(edit self, edit call: Call<Bounce, Int>, take request: Bounce) -> Int {
    if request.callbacks == 0 { return request.tag }

    // allow(may-not-terminate): each call has one callback fewer left than its caller.
    call.ask(edit self, @partner, Bounce { ..request, callbacks: request.callbacks - 1 })
  }
}

fn Player.play(edit self, edit home: Home<Bounce, Int>, rounds: Int, callbacks: Size) {
  var tag = 0
  while tag < rounds {
    reply = home.ask(edit self, @partner, Bounce { tag, callbacks }) catch error {
      if error.reason is not :deadlock(_) { fail error }
      home.serve_pending(edit self)
      continue
    }

    if reply != tag { panic("a call got another call's reply") }
    tag += 1
  }
}

fn run(scene: Scene, rounds: Int) {
  var layout = broker.new_layout()
  players = List.filled_by(scene.threads, number => {
    thread = layout.add_thread("{number}", scene.policy)
    layout.add_object("player", thread, scene.policy)
  })

  with Calls = Broker<Bounce, Int>.new(layout) {
    cores.each(scene.threads, number => {
      broker.enter(players[number].home, (edit home: Home<Bounce, Int>) => {
        var player = Player { partner: players[scene.threads - 1 - number] }
        if number < scene.callers { player.play(edit home, rounds, scene.callbacks) }
        home.serve(edit player)
      })
    })
  }
}

fn main() -> u8 {
  calls = match Env.args() {
    [] => some(1_000_000)
    [count] => count.to_int()
    else => none
  }

  if calls is some(count) and count > 0 {
    for scene in Scene.all {
      rounds = count.ceil_div(scene.callbacks + 1)
      start = Clock.monotonic()
      run(scene, rounds)
      Console.print("{scene.title}: {(Clock.monotonic() - start).micros() * 1000 / rounds} ns")
    }

    return 0
  }

  Log.line("usage: bench [CALLS]")
  2
}
