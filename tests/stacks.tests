// Reads errors and stacks in the studio, one of whose requests can't be printed.

import broker { CallError, Calls, NoObjects, Object, Resident, Step }
import sim
import tasks
import ./studio { Action, Call, Crew, Home, Request, expect_no_failures, set_up, sleep }

// Lets printing panic, and keeps the threads to the times that the test gives them.
fn allow_failed_prints() {
  sim.allow_panics(10)
  sim.set_max_delay(0ms)
}

// Serves with objects that do just this about the request.
fn serve(edit home: Home, request: Request, actions: [Action]) {
  var crew = Crew {}
  crew.on(request, actions)
  home.serve(edit crew)
}

fn ask(edit home: Home, target: Object, request: Request) -> Int {
  var nobody = NoObjects {}
  home.ask(edit nobody, target, request)
}

// Makes a call that has to fail.
fn error_of(edit home: Home, target: Object, request: Request) -> CallError {
  _ = ask(edit home, target, request) catch error { return error }
  panic("the call should have failed")
}

const unprintable_stack = """
  chain 1:
    at scoreboard.(unprintable request) on thread score
    at thread feed's own code
  """

test "a request that can't be printed gets its refusal, and its object lives on" {
  allow_failed_prints()
  (calls, cast) = set_up()
  with Calls = take calls {
    cast.run((desk, edit home, edit _crew) => match desk {
      :score => serve(edit home, :unprintable, [:refuse("no such team")])
      :feed => {
        error = error_of(edit home, cast.scoreboard, :unprintable)
        expect error.had_started and "{error}" == "refused: no such team\n{unprintable_stack}"
        expect ask(edit home, cast.scoreboard, :score) == 0
      }
      else => {}
    })
  }
}

test "a request that can't be printed can run out of time, or be canceled" {
  why: broker.Reason = each(:timed_out, :canceled)
  allow_failed_prints()
  (calls, cast) = set_up()
  with Calls = take calls {
    cast.run((desk, edit home, edit _crew) => match desk {
      :score => {
        sleep(100ms)
        serve(edit home, :unprintable, [:crash])
      }
      :feed => {
        error = if why is :timed_out {
          tasks.limit_waits(10ms, () => error_of(edit home, cast.scoreboard, :unprintable))
        } else {
          tasks.cancel_when(
            () => error_of(edit home, cast.scoreboard, :unprintable),
            () => sleep(10ms),
          )
        }

        expect error.reason == why and not error.had_started
        what = if why is :timed_out { "ran out of time" } else { "was canceled" }
        expect "{error}" == "the caller on thread feed {what}\n{unprintable_stack}"
      }
      else => {}
    })
  }
}

test "a request that can't be printed fails if its thread ends, before or after it's sent" {
  delay = each(0ms, 20ms)
  allow_failed_prints()
  (calls, cast) = set_up()
  with Calls = take calls {
    cast.run((desk, edit home, edit _crew) => match desk {
      :score => sleep(10ms)
      :feed => {
        sleep(delay)
        error = error_of(edit home, cast.scoreboard, :unprintable)
        expect error.reason == :thread_ended and not error.had_started
        expect "{error.stack}" == unprintable_stack
      }
      else => {}
    })
  }
}

test "an object that panics on a request that can't be printed ends only its own thread" {
  allow_failed_prints()
  (calls, cast) = set_up()
  with Calls = take calls {
    cast.run(doomed: :score, (desk, edit home, edit _crew) => match desk {
      :score => serve(edit home, :unprintable, [:crash])
      :time => serve(edit home, :minute, [:reply(45)])
      :feed => {
        error = error_of(edit home, cast.scoreboard, :unprintable)
        expect error.reason == :thread_ended and error.had_started
        expect "{error.stack}" == unprintable_stack
        expect ask(edit home, cast.clock, :minute) == 45
      }
      :render | :operator => {}
    })
  }
}

test "a deadlock is explained although the other chain's request can't be printed" {
  allow_failed_prints()
  (calls, cast) = set_up()
  with Calls = take calls {
    cast.run((desk, edit home, edit _crew) => match desk {
      :render => expect ask(edit home, cast.scoreboard, :unprintable) == 1
      :score => {
        sleep(10ms)
        error = error_of(edit home, cast.renderer, :redraw)
        expect not error.had_started
        expect "{error}" == """
          deadlock: chain 2 fails, as the youngest of these
          chain 2:
            at renderer.redraw on thread render
            at thread score's own code
            is deferred by thread render's own code, in chain 1
          chain 1:
            at scoreboard.(unprintable request) on thread score
            at thread render's own code
            is deferred by thread score's own code, in chain 2
          """

        serve(edit home, :unprintable, [:reply(1)])
      }
      else => {}
    })
  }
}

test "an object can read a stack that has a request which can't be printed" {
  stack = """
    chain 1:
      at renderer.redraw on thread render
      at scoreboard.(unprintable request) on thread score
      at thread feed's own code
    """

  allow_failed_prints()
  (calls, cast) = set_up()
  with Calls = take calls {
    cast.run((desk, edit home, edit crew) => match desk {
      :score => serve(edit home, :unprintable, [:ask(cast.renderer, :redraw, 5), :reply(5)])
      :render => {
        crew.on(:redraw, [:note_stack, :reply(5)])
        home.serve(edit crew)
        expect crew.seen == ["redraw", stack]
      }
      :feed => expect ask(edit home, cast.scoreboard, :unprintable) == 5
      :time | :operator => {}
    })
  }
}

test "a caller that's far past its time limit can have any number of errors, and they read as usual" {
  allow_failed_prints()
  (calls, cast) = set_up()
  with Calls = take calls {
    cast.run((desk, edit home, edit _crew) => if desk is :feed {
      tasks.limit_waits(0s, () => {
        sim.block_core(60s)
        for _ in 0..1100 {
          error = error_of(edit home, cast.scoreboard, :goal(1))
          expect error.stack.steps[0].code == "scoreboard.goal(1)"
        }

        error = error_of(edit home, cast.scoreboard, :unprintable)
        expect error.stack.steps[0].code == "scoreboard.(unprintable request)"
      })
    })
  }
}

// A program's lists are held to what the package does, so this wouldn't build if that needed more.
fn refuse_with_stack(call: Call) -> CallError uses Calls { call.refusal("{call.stack().steps[0]}") }

data Refuser {}

Refuser is Resident<Request, Int> {
  fn answer(edit self, edit call: Call, take _request: Request) -> Int {
    fail refuse_with_stack(call)
  }
}

test "an object that only uses `Calls` can refuse and read its stack, whatever faults are simulated" {
  sim.set_max_delay(0ms)
  (calls, cast) = set_up()
  with Calls = take calls {
    broker.enter(cast.scoreboard.home, (edit home: Home) => {
      var refuser = Refuser {}
      expect simulate(
        except: [:task_panic],
        () => home.ask(edit refuser, cast.scoreboard, :goal(0)),
      ) fails error and error.reason == :refused("scoreboard.goal(0) on thread score")
    })
  }
}

test "a call that gets a reply prints no request" {
  sim.set_max_delay(0ms)
  (calls, cast) = set_up()
  with Calls = take calls {
    cast.run((desk, edit home, edit _crew) => match desk {
      :score => serve(edit home, :unprintable, [:ask(cast.renderer, :redraw, 5), :reply(5)])
      :render => serve(edit home, :redraw, [:reply(5)])
      :feed => expect ask(edit home, cast.scoreboard, :unprintable) == 5
      :time | :operator => {}
    })
  }
}

test "a feed with no limit is told that it was the render thread's time that ran out" {
  sim.set_max_delay(0ms)
  (calls, cast) = set_up(:any_chain, render_policy: :any_chain)
  with Calls = take calls {
    cast.run((desk, edit home, edit crew) => match desk {
      :score => serve(edit home, :score, [:sleep(400ms)])
      :time => serve(edit home, :minute, [:sleep(200ms)])
      :render => {
        crew.on(:redraw, [:ask(cast.clock, :minute, 0)])
        expect tasks.limit_waits(
          100ms,
          () => home.ask(edit crew, cast.scoreboard, :score),
        ) fails error and error.reason == :timed_out
      }
      :feed => {
        sleep(50ms)
        error = error_of(edit home, cast.renderer, :redraw)
        expect error.reason == :timed_out and error.had_started
        expect "{error}" == """
          the caller on thread render ran out of time
          chain 2:
            at clock.minute on thread time
            at renderer.redraw on thread render
            at thread feed's own code
          """
      }
      :operator => {}
    })
  }
}

// Keeps the steps that led to each request.
type Tracer { stacks: List<List<Step>> = [] }

Tracer is Resident<Request, Int> {
  fn answer(edit self, edit call: Call, take _request: Request) -> Int {
    @stacks.push(call.stack().steps)
    0
  }
}

test "a post's last step is its poster, which is an object or a thread's own code" {
  (calls, cast) = set_up()
  redraw = Step { thread: "render", code: "renderer.redraw" }
  by_object = Step { thread: "score", code: "posted by scoreboard" }
  by_thread = Step { thread: "feed", code: "posted by" }
  with Calls = take calls {
    cast.run((desk, edit home, edit _crew) => match desk {
      :score => serve(edit home, :goal(0), [:post(cast.renderer, :redraw, none)])
      :feed => {
        _ = ask(edit home, cast.scoreboard, :goal(0))
        home.post(cast.renderer, :redraw)
      }
      :render => {
        var tracer = Tracer {}
        home.serve(edit tracer)
        expect tracer.stacks == [[redraw, by_object], [redraw, by_thread]]
      }
      :time | :operator => {}
    })

    expect_no_failures()
  }

  expect "{by_object}" == "posted by scoreboard on thread score"
  expect "{by_thread}" == "posted by thread feed's own code"
}
