// Live sports graphics. A renderer, a scoreboard and a match clock each stay on their own thread,
// and an operator and an advertising feed call them from two more.

import broker { Broker, Calls, Object, Resident }
import cores
import tasks

type Request = goal(Text) | score | stop | minute | redraw | advert(Text)
type Call = broker.Call<Request, Text>
type Home = broker.Home<Request, Text>

// The addresses that the objects know each other by.
data Cast { renderer: Object, scoreboard: Object, clock: Object }

type Renderer { cast: Cast, banner: Text = "" }

Renderer is Resident<Request, Text> {
  fn answer(edit self, edit call: Call, take request: Request) -> Text {
    match request {
      // The banner is half drawn during these calls, so an advert mustn't get in.
      :redraw => {
        // allow(may-not-terminate): `score` and `minute` make no calls.
        @banner = call.ask(edit self, @cast.scoreboard, :score)
        minute = call.ask(edit self, @cast.clock, :minute)
        @banner.add(", {minute}")
      }
      :advert(slogan) => @banner = slogan
      else => fail call.refusal("the renderer can't do that")
    }

    Console.print("on air: {@banner}")
    @banner
  }
}

type Scoreboard { cast: Cast, goals: Map<Text, Int> = Map.of_pairs([("Rovers", 0), ("City", 0)]) }

Scoreboard is Resident<Request, Text> {
  fn answer(edit self, edit call: Call, take request: Request) -> Text {
    match request {
      :goal(team) => {
        if not @goals.has(team) { fail call.refusal("{team} aren't playing") }
        @goals.increment(team)

        // allow(may-not-terminate): a redraw scores no goals.
        call.ask(edit self, @cast.renderer, :redraw)
      }
      :score => @goals.map((team, goals) => "{team} {goals}").join(" - ")
      else => fail call.refusal("the scoreboard can't do that")
    }
  }
}

type MatchClock { cast: Cast }

MatchClock is Resident<Request, Text> {
  fn answer(edit self, edit call: Call, take request: Request) -> Text {
    _ = tasks.sleep(200ms)  // The stadium's timer is slow to read.
    match request {
      :minute => "45 min"
      // allow(may-not-terminate): a redraw doesn't stop the clock.
      :stop => call.ask(edit self, @cast.renderer, :redraw)
      else => fail call.refusal("the clock can't do that")
    }
  }
}

fn operate(edit home: Home, cast: Cast) {
  var nobody = broker.NoObjects {}

  // The renderer calls back to the scoreboard, which is still waiting for it.
  _ = home.ask(edit nobody, cast.scoreboard, :goal("Rovers"))

  // This chain holds the clock, and is about to need the renderer.
  _ = home.ask(edit nobody, cast.clock, :stop)
}

fn feed(edit home: Home, cast: Cast) {
  var nobody = broker.NoObjects {}

  // This arrives in the middle of the goal's redraw, and waits its turn.
  _ = tasks.sleep(100ms)
  _ = home.ask(edit nobody, cast.renderer, :advert("Drink more tea"))

  // This chain holds the renderer and needs the clock. It's younger than the operator's, so it
  // fails.
  _ = tasks.sleep(100ms)
  _ = home.ask(edit nobody, cast.renderer, :redraw) catch error {
    if error.reason is not :deadlock(_) { fail error }
    Console.print("{error}")
    home.ask(edit nobody, cast.renderer, :redraw)
  }
}

fn serve<S: Resident<Request, Text>>(edit home: Home, take first: S) {
  var resident = first
  home.serve(edit resident)
}

fn main() {
  var layout = broker.new_layout()
  threads = ["render", "score", "time", "operator", "feed"].map(name => layout.add_thread(name))
  cast = Cast {
    renderer: layout.add_object("renderer", threads[0], :no_reentry),
    scoreboard: layout.add_object("scoreboard", threads[1]),
    clock: layout.add_object("clock", threads[2]),
  }

  with Calls = Broker<Request, Text>.new(layout) {
    // Each object is made on its own thread, so no other thread can reach it.
    cores.each(threads.size, number => broker.enter(threads[number], (edit home: Home) => {
      match number {
        0 => serve(edit home, Renderer { cast })
        1 => serve(edit home, Scoreboard { cast })
        2 => serve(edit home, MatchClock { cast })
        3 => operate(edit home, cast)
        else => feed(edit home, cast)
      }
    }))
  }
}
