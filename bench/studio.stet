// Times a busy studio, and plain round trips, on real threads. It checks what the calls did.
//
// The first argument is the number of requests that the feeds make in all. There are ten times as
// many round trips. Any other arguments name the scenes to run.

import broker { Broker, Calls, NoObjects, Object, Resident }
import cores
import ./cast { Call, Cast, Home, Request, lay_out_pair, lay_out_studio }

type Renderer { cast: Cast }

Renderer is Resident<Request, Int> {
  fn answer(edit self, edit call: Call, take _request: Request) -> Int {
    // allow(may-not-terminate): `score` and `minute` make no calls.
    goals = call.ask(edit self, @cast.scoreboard, :score)
    goals + call.ask(edit self, @cast.clock, :minute)
  }
}

// The scoreboard or the clock. Each counts events, and has the renderer show the new count.
type Counter { renderer: Object, count: Int = 0 }

Counter is Resident<Request, Int> {
  fn answer(edit self, edit call: Call, take request: Request) -> Int {
    if request is :score | :minute { return @count }
    @count += 1

    // allow(may-not-terminate): a redraw only reads the counts.
    call.ask(edit self, @renderer, :redraw) catch error {
      @count -= 1  // The feed will send the event again.
      fail error
    }
  }
}

fn count_events(edit home: Home, renderer: Object, expected: Int) {
  var counter = Counter { renderer }
  home.serve(edit counter)
  if counter.count != expected { panic("an event was lost, or counted twice") }
}

// What the feeds had to put up with. `slowest` is the longest that a request took, with its
// retries.
data Tally { deadlocks: Int = 0, slowest: Duration = 0s }

fn Tally.add(edit self, other: Tally) {
  @deadlocks += other.deadlocks
  @slowest = max(@slowest, other.slowest)
}

fn Tally.total(self) -> Tally { self }

locked port Tallies = Tally { add, total }

// Returns the number of retries.
fn ask_until_answered(edit home: Home, target: Object, request: Request) -> Int {
  var nobody = NoObjects {}, retries = 0
  loop {
    _ = home.ask(edit nobody, target, request) catch error {
      if error.reason is not :deadlock(_) { fail error }
      home.serve_pending(edit nobody)
      retries += 1
      continue
    }

    return retries
  }
}

fn feed(edit home: Home, cast: Cast, rounds: Int) {
  round = [
    (cast.scoreboard, Request.score),
    (cast.renderer, Request.redraw),
    (cast.scoreboard, Request.goal),
    (cast.clock, Request.tick),
  ]

  var tally = Tally {}, start = Clock.monotonic()
  for _ in 0..rounds {
    for (target, request) in round {
      deadlocks = ask_until_answered(edit home, target, request)
      end = Clock.monotonic()
      tally.add(Tally { deadlocks, slowest: end - start })
      start = end
    }
  }

  Tallies.add(tally)
}

fn run_studio(feeds: Size, requests: Int) {
  rounds = requests.ceil_div(4 * feeds)
  (layout, threads, cast) = lay_out_studio(feeds, renderer_policy: :no_reentry)
  with Calls = Broker<Request, Int>.new(layout) {
    cores.each(threads.size, number => broker.enter(threads[number], (edit home: Home) => {
      match number {
        0 => {
          var renderer = Renderer { cast }
          home.serve(edit renderer)
        }
        1 | 2 => count_events(edit home, cast.renderer, rounds * feeds)
        else => feed(edit home, cast, rounds)
      }
    }))
  }
}

data Ping { tag: Int, wants_callback: Bool }

type Echo { partner: Object }

Echo is Resident<Ping, Int> {
  fn answer(edit self, edit call: broker.Call<Ping, Int>, take ping: Ping) -> Int {
    if not ping.wants_callback { return ping.tag }

    // allow(may-not-terminate): the callback wants none of its own.
    call.ask(edit self, @partner, Ping { ..ping, wants_callback: false })
  }
}

fn run_round_trips(count: Int) {
  (layout, echoes) = lay_out_pair()
  with Calls = Broker<Ping, Int>.new(layout) {
    cores.each(
      2,
      number => broker.enter(echoes[number].home, (edit home: broker.Home<Ping, Int>) => {
        partner = echoes[1 - number]
        var echo = Echo { partner }
        if number == 1 { return home.serve(edit echo) }
        for tag in 0..count {
          reply = home.ask(edit echo, partner, Ping { tag, wants_callback: tag % 2 == 1 })
          if reply != tag { panic("a call got another call's reply") }
        }
      }),
    )
  }
}

table Scene | title: Str                        | feeds: Size {
  one       | "a studio with one feed"          | 1
  four      | "a studio with four feeds"        | 4
  sixteen   | "a studio with sixteen feeds"     | 16
  pair      | "round trips between two threads" | 0
}

fn time(scene: Scene, requests: Int) {
  with Tallies = Tally {} {
    start = Clock.monotonic()
    if scene is :pair { run_round_trips(10 * requests) } else { run_studio(scene.feeds, requests) }
    Console.print("{scene.title}: {(Clock.monotonic() - start).ms()} ms")
    Tally { deadlocks, slowest } = Tallies.total()
    if deadlocks > 0 {
      Console.print("  {deadlocks} deadlocks, slowest request {slowest}")
    }
  }
}

fn usage() -> u8 {
  Log.line("usage: studio [REQUESTS [one | four | sixteen | pair]...]")
  2
}

fn main() -> u8 {
  args = Env.args()
  requests = if args.is_empty() { 200_000 } else { args[0].to_int() else return usage() }
  if not (0 < requests <= Int.max_value() / 10) { return usage() }

  var scenes = List<Scene>()
  for at in 1..args.size { scenes.push(Scene.from_name(args[at]) else return usage()) }
  if scenes.is_empty() { scenes.extend(Scene.all) }
  for scene in scenes { time(scene, requests) }
  0
}
