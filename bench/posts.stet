// Times posts on real threads, and checks what they did.
//
// The argument is how many posts are left waiting, to show that they slow nothing down.

import broker { Broker, Calls, NoObjects, Object, Resident }
import cores
import ./cast { Call, Cast, Home, Request, lay_out_pair, lay_out_studio }

const feeds = 16
const rounds_per_feed = 3125

type Renderer { cast: Cast, goals: Int = 0, ticks: Int = 0 }

Renderer is Resident<Request, Int> {
  fn answer(edit self, edit call: Call, take _request: Request) -> Int {
    // allow(may-not-terminate): `score` and `minute` make no calls.
    @goals = call.ask(edit self, @cast.scoreboard, :score)
    @ticks = call.ask(edit self, @cast.clock, :minute)
    0
  }
}

// The scoreboard or the clock. Each counts events, and posts a redraw for the new count.
type Counter { renderer: Object, count: Int = 0 }

Counter is Resident<Request, Int> {
  fn answer(edit self, edit call: Call, take request: Request) -> Int {
    if request is :score | :minute { return @count }
    @count += 1
    _ = call.post(@renderer, :redraw, key: 1) catch error { fail call.refusal("{error}") }
    @count
  }
}

fn feed(edit home: Home, cast: Cast) {
  var nobody = NoObjects {}
  for _ in 0..rounds_per_feed {
    _ = home.ask(edit nobody, cast.scoreboard, :goal)
    _ = home.ask(edit nobody, cast.clock, :tick)
    _ = home.ask(edit nobody, cast.renderer, :redraw)
    _ = home.ask(edit nobody, cast.scoreboard, :score)
  }
}

fn check_count(count: Int) {
  if count != 50_000 { panic("an event was lost, or counted twice") }
}

fn time_studio() {
  (layout, threads, cast) = lay_out_studio(feeds, renderer_policy: :own_chain)
  start = Clock.monotonic()
  with Calls = Broker<Request, Int>.new(layout) {
    cores.each(threads.size, number => broker.enter(threads[number], (edit home: Home) => {
      match number {
        0 => {
          var renderer = Renderer { cast }
          home.serve(edit renderer)
          check_count(renderer.goals)
          check_count(renderer.ticks)
        }
        1 | 2 => {
          var counter = Counter { renderer: cast.renderer }
          home.serve(edit counter)
          check_count(counter.count)
        }
        else => feed(edit home, cast)
      }
    }))

    if not broker.take_failures<Request, Int>().errors.is_empty() { panic("a post failed") }
  }

  Console.print("a studio with sixteen feeds: {(Clock.monotonic() - start).ms()} ms")
}

const repeats = 100_000

// It calls its partner back for a goal, and counts the ticks that reach it.
type Echo { partner: Object, ticks: Int = 0 }

Echo is Resident<Request, Int> {
  fn answer(edit self, edit call: Call, take request: Request) -> Int {
    if request is :tick { @ticks += 1 }

    // allow(may-not-terminate): `score` makes no calls.
    if request is :goal { call.ask(edit self, @partner, :score) } else { 0 }
  }
}

fn report(title: Str, start: MonotonicTime, count: Int) {
  Console.print("  {title}: {(Clock.monotonic() - start).micros() * 1000 / count} ns")
}

// The posts are to the thread's own object, which its own code doesn't let in until it serves.
fn Echo.time_moves(edit self, edit home: Home, itself: Object, waiting: Int) {
  for key in 0..waiting { home.post(itself, :tick, key) }

  var start = Clock.monotonic()
  for _ in 0..repeats { _ = home.ask(edit self, @partner, :goal) }
  report("a round trip with a callback", start, repeats)

  for (title, expected) in [("a post", broker.Posted.accepted), ("a merge", :merged)] {
    start = Clock.monotonic()
    for key in waiting..waiting + repeats {
      if home.post(itself, :tick, key) != expected { panic("posts merged by the wrong key") }
    }

    report(title, start, repeats)
  }

  if @ticks > 0 { panic("a post interrupted a strict thread") }
  start = Clock.monotonic()
  home.serve(edit self)
  report("answering a post", start, waiting + repeats)
  if @ticks != waiting + repeats { panic("a post was lost, or answered twice") }
}

fn time_backlog(waiting: Size) {
  (layout, echoes) = lay_out_pair(room: waiting + repeats)
  Console.print("behind {waiting.with_commas()} waiting posts")
  with Calls = Broker<Request, Int>.new(layout) {
    cores.each(2, number => broker.enter(echoes[number].home, (edit home: Home) => {
      var echo = Echo { partner: echoes[1 - number] }
      if number == 0 {
        echo.time_moves(edit home, echoes[0], waiting)
      } else {
        home.serve(edit echo)
      }
    }))
  }
}

fn main() -> u8 {
  count = match Env.args() {
    [] => some(1_000_000)
    [text] => text.to_int()
    else => none
  }

  if count is some(number) and Size.of(number) is some(waiting) {
    time_studio()
    time_backlog(0)
    time_backlog(waiting)
    return 0
  }

  Log.line("usage: posts [WAITING]")
  2
}
