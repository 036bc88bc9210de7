// The studio that most tests share. Its objects do what the test's script says, and note what they
// see.

import broker { Broker, Calls, Object, Policy, PostFailures, Resident, Thread }
import cores
import sim
import tasks

pub type Request =
  | goal(Int)
  | score
  | redraw
  | advert
  | width
  | caption(Int)
  | draw(Int)
  | flash(Int)
  | logo
  | scroll
  | stop
  | minute
  | set(Int)
  | get
  | crash        // Any object panics on this.
  | unprintable  // Printing this panics.

Request is Shown {
  fn text(self) -> Text {
    match self {
      :goal(team) => "goal({team})"
      :score => "score"
      :redraw => "redraw"
      :advert => "advert"
      :width => "width"
      :caption(number) => "caption({number})"
      :draw(number) => "draw({number})"
      :flash(number) => "flash({number})"
      :logo => "logo"
      :scroll => "scroll"
      :stop => "stop"
      :minute => "minute"
      :set(value) => "set({value})"
      :get => "get"
      :crash => "crash"
      :unprintable => team_name(2)  // There's no such team.
    }
  }
}

const teams: List<Text> = ["home", "away"]

fn team_name(team: Size) -> Text { teams[team] }

pub type Call = broker.Call<Request, Int>
pub type Home = broker.Home<Request, Int>

// The threads, by their names.
pub type Desk = score | render | time | feed | operator

pub data Cast {
  scoreboard: Object,
  renderer: Object,
  ticker: Object,
  clock: Object,
  threads: List<Thread>,
}

pub fn Cast.thread(self, desk: Desk) -> Thread { @threads[Int(desk)] }

// One thing that an object does as it answers. `ask` has the reply to expect.
pub type Action =
  | ask(Object, Request, Int)
  | post(Object, Request, Int?)
  | post_urgent(Object, Request)
  | sleep(Duration)
  | sleep_through_cancel(Duration)
  | note(Text)
  | note_stack
  | refuse(Text)
  | crash
  | reply(Int)

// The objects of one thread. They answer a request by taking the script's actions for it in order.
pub data Crew { script: List<(Request, Action)> = [], seen: List<Text> = [] }

pub fn Crew.on(edit self, request: Request, actions: [Action]) {
  for action in actions { @script.push((request, action)) }
}

pub Crew is Resident<Request, Int> {
  fn answer(edit self, edit call: Call, take request: Request) -> Int {
    if request is :crash { panic("as requested") }
    if request is not :unprintable { @seen.push("{request}") }
    for (cue, action) in copy @script {
      if cue != request { continue }
      match action {
        :ask(target, next, reply) => {
          answer = call.ask(edit self, target, next)
          expect answer == reply
        }
        :post(target, next, key) => expect call.post(target, next, key) returns :accepted
        :post_urgent(target, next) => expect call.post_urgent(target, next) returns _
        :sleep(duration) => sleep(duration)
        :sleep_through_cancel(duration) => tasks.uncanceled(forever, () => sleep(duration))
        :note(text) => @seen.push(text)
        :note_stack => @seen.push("{call.stack()}")
        :refuse(why) => fail call.refusal(why)
        :crash => panic("the object has a bug")
        :reply(reply) => return reply
      }
    }

    0
  }
}

// The renderer has `policy`. It and the scoreboard have `room`.
pub fn set_up(
  policy: Policy = :own_chain,
  room: broker.Room = 1000,
  ticker_policy: Policy = :own_chain,
  render_policy: Policy = :own_chain,  // For that thread's own code.
) -> (Broker<Request, Int>, Cast) {
  var layout = broker.new_layout()
  threads = Desk.all.map(
    desk => layout.add_thread(desk.name, if desk is :render { render_policy } else { :own_chain })
  )
  [score, render, time, ..] = threads else panic("each desk has a thread")
  cast = Cast {
    scoreboard: layout.add_object("scoreboard", score, room: room),
    renderer: layout.add_object("renderer", render, policy, room),
    ticker: layout.add_object("ticker", render, ticker_policy),
    clock: layout.add_object("clock", time),
    threads,
  }

  (Broker.new(layout), cast)
}

// Runs `body` on each thread, in many different orders. Only the `enter` of `doomed` fails.
pub fn Cast.run<E: Copy>(
  self,
  doomed: Desk? = none,
  body: concurrent fn(Desk, edit Home, edit Crew) fails E,
) {
  simulate(only: [], () => cores.each(@threads.size, number => {
    desk = Desk.all[number]
    broker.enter(@thread(desk), (edit home: Home) => {
      var crew = Crew {}
      body(desk, edit home, edit crew)
    }) catch tasks.StopReport(_) {
      expect desk == doomed
      return
    }

    expect desk != doomed
  }))
}

pub fn take_failures() -> PostFailures { broker.take_failures<Request, Int>() }

pub fn expect_no_failures() {
  expect take_failures() == PostFailures { errors: [], not_kept: 0 }
}

pub fn sleep(duration: Duration) { _ = tasks.sleep(duration) }
