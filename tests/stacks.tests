// Reads errors and stacks in a small studio, one of whose requests can't be printed.

import broker { Broker, CallError, Calls, NoObjects, Object, Policy, Resident, Thread }
import cores
import sim
import tasks

type Request = goal(Size) | score | redraw | minute
type Call = broker.Call<Request, Int>
type Home = broker.Home<Request, Int>

const teams: List<Text> = ["home", "away"]

// This panics for `goal(2)`.
Request is Shown {
  fn text(self) -> Text {
    match self {
      :goal(team) => "goal for {teams[team]}"
      :score => "score"
      :redraw => "redraw"
      :minute => "minute"
    }
  }
}

// What an object does about a request. One that refuses still answers `score`, with 0.
type Actor =
  | replies(Int)
  | takes(Duration)
  | refuses
  | panics
  | asks(Object, Request)
  | expects_stack(Text)

Actor is Resident<Request, Int> {
  fn answer(edit self, edit call: Call, take request: Request) -> Int {
    match copy self {
      :replies(reply) => reply
      :takes(time) => {
        _ = tasks.sleep(time)
        0
      }
      :refuses if request is :score => 0
      :refuses => fail call.refusal("no such team")
      :panics => panic("the object has a bug")
      :asks(target, next) => call.ask(edit self, target, next)
      :expects_stack(text) => {
        expect "{call.stack()}" == text
        5
      }
    }
  }
}

type Role = score | render | time | feed
data Studio { threads: List<Thread>, scoreboard: Object, renderer: Object, clock: Object }

fn set_up(panics: Int = 10, render: Policy = :own_chain) -> (Broker<Request, Int>, Studio) {
  sim.allow_panics(panics)
  sim.set_max_delay(0ms)
  var layout = broker.new_layout()
  threads = Role.all.map(
    role => layout.add_thread(role.name, if role is :render { render } else { :own_chain })
  )
  studio = Studio {
    threads,
    scoreboard: layout.add_object("scoreboard", threads[0]),
    renderer: layout.add_object("renderer", threads[1], render),
    clock: layout.add_object("clock", threads[2]),
  }

  (Broker.new(layout), studio)
}

// Runs `body` on each thread, in many different orders. Only the `enter` of `doomed` fails.
fn Studio.run<E: Copy>(self, doomed: Role? = none, body: concurrent fn(edit Home, Role) fails E) {
  simulate(only: [], () => cores.each(@threads.size, number => {
    role = Role.all[number]
    broker.enter(@threads[number], (edit home: Home) => {
      body(edit home, role)
    }) catch tasks.StopReport(_) {
      expect role == doomed
      return
    }

    expect role != doomed
  }))
}

fn serve(edit home: Home, take actor: Actor) {
  var state = actor
  home.serve(edit state)
}

fn ask(edit home: Home, target: Object, request: Request) -> Int {
  var nobody = NoObjects {}
  home.ask(edit nobody, target, request)
}

// Makes a call that has to fail.
fn error_of(edit home: Home, target: Object, request: Request) -> CallError {
  _ = ask(edit home, target, request) catch error { return error }
  panic("the call should have failed")
}

const bad_goal_stack = """
  chain 1:
    at scoreboard.(unprintable request) on thread score
    at thread feed's own code
  """

test "a request that can't be printed gets its refusal, and its object lives on" {
  (calls, studio) = set_up()
  with Calls = take calls {
    studio.run((edit home, role) => match role {
      :score => serve(edit home, :refuses)
      :feed => {
        error = error_of(edit home, studio.scoreboard, :goal(2))
        expect error.had_started and "{error}" == "refused: no such team\n{bad_goal_stack}"
        expect ask(edit home, studio.scoreboard, :score) == 0
      }
      else => {}
    })
  }
}

test "a request that can't be printed can run out of time, or be canceled" {
  why: broker.Reason = each(:timed_out, :canceled)
  (calls, studio) = set_up()
  with Calls = take calls {
    studio.run((edit home, role) => match role {
      :score => {
        _ = tasks.sleep(100ms)
        serve(edit home, :panics)
      }
      :feed => {
        error = if why is :timed_out {
          tasks.limit_waits(10ms, () => error_of(edit home, studio.scoreboard, :goal(2)))
        } else {
          tasks.cancel_when(
            () => error_of(edit home, studio.scoreboard, :goal(2)),
            () => { _ = tasks.sleep(10ms) },
          )
        }

        expect error.reason == why and not error.had_started
        what = if why is :timed_out { "ran out of time" } else { "was canceled" }
        expect "{error}" == "the caller on thread feed {what}\n{bad_goal_stack}"
      }
      else => {}
    })
  }
}

test "a request that can't be printed fails if its thread ends, before or after it's sent" {
  delay = each(0ms, 20ms)
  (calls, studio) = set_up()
  with Calls = take calls {
    studio.run((edit home, role) => match role {
      :score => _ = tasks.sleep(10ms)
      :feed => {
        _ = tasks.sleep(delay)
        error = error_of(edit home, studio.scoreboard, :goal(2))
        expect error.reason == :thread_ended and not error.had_started
        expect "{error.stack}" == bad_goal_stack
      }
      else => {}
    })
  }
}

test "an object that panics on a request that can't be printed ends only its own thread" {
  (calls, studio) = set_up()
  with Calls = take calls {
    studio.run(doomed: :score, (edit home, role) => match role {
      :score => serve(edit home, :panics)
      :time => serve(edit home, :replies(45))
      :feed => {
        error = error_of(edit home, studio.scoreboard, :goal(2))
        expect error.reason == :thread_ended and error.had_started
        expect "{error.stack}" == bad_goal_stack
        expect ask(edit home, studio.clock, :minute) == 45
      }
      :render => {}
    })
  }
}

test "a deadlock is explained although the other chain's request can't be printed" {
  (calls, studio) = set_up()
  with Calls = take calls {
    studio.run((edit home, role) => match role {
      :render => expect ask(edit home, studio.scoreboard, :goal(2)) == 1
      :score => {
        _ = tasks.sleep(10ms)
        error = error_of(edit home, studio.renderer, :redraw)
        expect not error.had_started
        expect "{error}" == """
          deadlock: chain 2 fails, as the youngest of these
          chain 2:
            at renderer.redraw on thread render
            at thread score's own code
            is deferred by thread render's own code, in chain 1
          chain 1:
            at scoreboard.(unprintable request) on thread score
            at thread render's own code
            is deferred by thread score's own code, in chain 2
          """

        serve(edit home, :replies(1))
      }
      else => {}
    })
  }
}

test "an object can read a stack that has a request which can't be printed" {
  stack = """
    chain 1:
      at renderer.redraw on thread render
      at scoreboard.(unprintable request) on thread score
      at thread feed's own code
    """

  (calls, studio) = set_up()
  with Calls = take calls {
    studio.run((edit home, role) => match role {
      :score => serve(edit home, :asks(studio.renderer, :redraw))
      :render => serve(edit home, :expects_stack(stack))
      :feed => expect ask(edit home, studio.scoreboard, :goal(2)) == 5
      :time => {}
    })
  }
}

test "a caller that's far past its time limit can have any number of errors, and they read as usual" {
  (calls, studio) = set_up()
  with Calls = take calls {
    studio.run((edit home, role) => if role is :feed {
      tasks.limit_waits(0s, () => {
        sim.block_core(60s)
        for _ in 0..1100 {
          error = error_of(edit home, studio.scoreboard, :goal(1))
          expect error.stack.steps[0].code == "scoreboard.goal for away"
        }

        error = error_of(edit home, studio.scoreboard, :goal(2))
        expect error.stack.steps[0].code == "scoreboard.(unprintable request)"
      })
    })
  }
}

// A program's lists are held to what the package does, so this wouldn't build if that needed more.
fn refuse_with_stack(call: Call) -> CallError uses Calls { call.refusal("{call.stack().steps[0]}") }

data Refuser {}

Refuser is Resident<Request, Int> {
  fn answer(edit self, edit call: Call, take _request: Request) -> Int {
    fail refuse_with_stack(call)
  }
}

test "an object that only uses `Calls` can refuse and read its stack, whatever faults are simulated" {
  (calls, studio) = set_up(panics: 0)
  with Calls = take calls {
    broker.enter(studio.scoreboard.home, (edit home: Home) => {
      var refuser = Refuser {}
      expect simulate(
        except: [:task_panic],
        () => home.ask(edit refuser, studio.scoreboard, :goal(0)),
      ) fails error and error.reason == :refused("scoreboard.goal for home on thread score")
    })
  }
}

test "a call that gets a reply prints no request" {
  (calls, studio) = set_up(panics: 0)
  with Calls = take calls {
    studio.run((edit home, role) => match role {
      :score => serve(edit home, :asks(studio.renderer, :redraw))
      :render => serve(edit home, :replies(5))
      :feed => expect ask(edit home, studio.scoreboard, :goal(2)) == 5
      :time => {}
    })
  }
}

test "a feed with no limit is told that it was the render thread's time that ran out" {
  (calls, studio) = set_up(panics: 0, render: :any_chain)
  with Calls = take calls {
    studio.run((edit home, role) => match role {
      :score => serve(edit home, :takes(400ms))
      :time => serve(edit home, :takes(200ms))
      :render => {
        var renderer = Actor.asks(studio.clock, :minute)
        expect tasks.limit_waits(
          100ms,
          () => home.ask(edit renderer, studio.scoreboard, :score),
        ) fails error and error.reason == :timed_out
      }
      :feed => {
        _ = tasks.sleep(50ms)
        error = error_of(edit home, studio.renderer, :redraw)
        expect error.reason == :timed_out and error.had_started
        expect "{error}" == """
          the caller on thread render ran out of time
          chain 2:
            at clock.minute on thread time
            at renderer.redraw on thread render
            at thread feed's own code
          """
      }
    })
  }
}
