// Meets the rare limits that README.md lists, and the edges of what a program may pass.

import broker { CallError, Calls, NoObjects, Policy, Resident }
import sim
import tasks
import ./means { Means }
import ./studio { Call, Crew, Home, Request, expect_no_failures, set_up, sleep, take_failures }

fn expect_one_failure(text: Str) {
  failures = take_failures()
  expect failures.errors is [CallError { had_started: true, .. }] and failures.not_kept == 0
  expect "{failures.errors[0]}" == text
}

test "an urgent post fails for a deadlock if it asks an object whose call it overtook" {
  means = each(Means.post_urgent, :post)
  is_urgent = means is :post_urgent
  (calls, cast) = set_up()
  with Calls = take calls {
    cast.run((desk, edit home, edit crew) => {
      crew.on(:goal(0), [:ask(cast.renderer, :redraw, 0)])
      crew.on(:flash(1), [:ask(cast.scoreboard, :score, 0)])
      if desk is :feed {
        home.post(cast.scoreboard, :goal(0))
        sleep(1h)
        means.post_from_home(home, cast.renderer, :flash(1))
      }

      if desk is :render { sleep(2h) }
      home.serve(edit crew)
      if desk is :score { expect crew.seen.has("score") != is_urgent }
      if desk is :render {
        expect crew.seen.join(", ")
          == if is_urgent { "flash(1), redraw" } else { "redraw, flash(1)" }
      }
    })

    if not is_urgent { return expect_no_failures() }
    expect_one_failure("""
      deadlock: chain 2 fails, as the youngest of these
      chain 2:
        at scoreboard.score on thread score
        at renderer.flash(1) on thread render
        posted by thread feed's own code
        is deferred by scoreboard.goal(0) on thread score, in chain 1
      chain 1:
        at renderer.redraw on thread render
        at scoreboard.goal(0) on thread score
        posted by thread feed's own code
        is deferred by renderer.flash(1) on thread render, in chain 2
      """)
  }
}

type Register { value: Int = 0 }

Register is Resident<Request, Int> {
  fn answer(edit self, edit _call: Call, take request: Request) -> Int {
    if request is :set(value) { @value = value }
    @value
  }
}

test "a thread's call overtakes its earlier post to its own object, unless its own code is lenient" {
  (policy, means) = (each(Policy.own_chain, :any_chain), each(Means.post, :post_urgent))
  (calls, cast) = set_up(render_policy: policy)
  with Calls = take calls {
    broker.enter(cast.thread(:render), (edit home: Home) => {
      var register = Register {}
      means.post_from_home(home, cast.renderer, :set(1))
      expect home.ask(edit register, cast.renderer, :get) == Int(policy is :any_chain)
      home.serve_pending(edit register)
      expect home.ask(edit register, cast.renderer, :get) == 1
    })

    expect_no_failures()
  }
}

test "a time limit also fails the call of a post that its thread serves meanwhile" {
  sim.set_max_delay(0ms)
  (calls, cast) = set_up(render_policy: :any_chain)
  with Calls = take calls {
    cast.run((desk, edit home, edit crew) => {
      crew.on(:score, [:sleep(200ms)])
      crew.on(:caption(1), [:ask(cast.clock, :minute, 0)])
      crew.on(:minute, [:sleep(100ms)])
      if desk is :render {
        expect tasks.limit_waits(
          50ms,
          () => home.ask(edit crew, cast.scoreboard, :score),
        ) fails CallError { reason: :timed_out, .. }
      }

      if desk is :feed {
        sleep(20ms)
        home.post(cast.renderer, :caption(1))
      }

      home.serve(edit crew)
    })

    expect_one_failure("""
      the caller on thread render ran out of time
      chain 2:
        at clock.minute on thread time
        at renderer.caption(1) on thread render
        posted by thread feed's own code
      """)
  }
}

test "canceling `serve` also fails the next call of the object that's answering" {
  sim.set_max_delay(0ms)
  (calls, cast) = set_up()
  with Calls = take calls {
    cast.run((desk, edit home, edit crew) => match desk {
      :render => {
        crew.on(:advert, [:sleep_through_cancel(100ms), :ask(cast.scoreboard, :score, 0)])
        expect tasks.cancel_when(() => home.serve(edit crew), () => sleep(50ms)) fails _
      }
      :feed => {
        expect home.ask(edit crew, cast.renderer, :advert) fails error
          and error.had_started
          and "{error}" == """
            the caller on thread render was canceled
            chain 1:
              at scoreboard.score on thread score
              at renderer.advert on thread render
              at thread feed's own code
            """
      }
      :score | :time | :operator => {
        home.serve(edit crew)
        expect crew.seen.is_empty()
      }
    })

    expect_no_failures()
  }
}

test "any Int may be a post's key" {
  keys = [Int.min_value(), -1, 0, Int.max_value()]
  (calls, cast) = set_up(room: 4)
  with Calls = take calls {
    broker.enter(cast.thread(:feed), (edit home: Home) => {
      for at, key in keys {
        expect home.post(cast.renderer, :caption(1 + at), key) returns :accepted
      }

      for at, key in keys {
        expect home.post(cast.renderer, :caption(5 + at), key) returns :merged
      }

      expect home.post(cast.renderer, :caption(9), key: 1) fails error
        and "{error}" == "renderer has no room for more posts"
    })

    broker.enter(cast.thread(:render), (edit home: Home) => {
      var crew = Crew {}
      home.serve_pending(edit crew)
      expect crew.seen == ["caption(5)", "caption(6)", "caption(7)", "caption(8)"]
    })

    expect_no_failures()
  }
}

test "a thread that has objects, but passes `NoObjects`, refuses their callbacks" {
  (calls, cast) = set_up()
  with Calls = take calls {
    cast.run((desk, edit home, edit crew) => {
      crew.on(:goal(0), [:ask(cast.renderer, :redraw, 0)])
      if desk is not :render { return home.serve(edit crew) }

      var nobody = NoObjects {}
      expect home.ask(edit nobody, cast.scoreboard, :goal(0)) fails error
        and error.had_started
        and "{error}" == """
          refused: this thread has no objects
          chain 1:
            at renderer.redraw on thread render
            at scoreboard.goal(0) on thread score
            at thread render's own code
          """
    })

    expect_no_failures()
  }
}

test "entering a home again, or another layout's of the same name, runs nothing and says why" {
  (calls, cast) = set_up()
  (_, strangers) = set_up()
  with Calls = take calls {
    broker.enter(cast.thread(:render), (edit _home: Home) => {})
    expect broker.enter(cast.thread(:render), must_not_run) fails error
      and "{error}" == "a home thread can be entered only once"
    expect broker.enter(strangers.thread(:render), must_not_run) fails error
      and "{error}" == "the thread isn't in this broker's layout"
  }
}

fn must_not_run(edit _home: Home) { panic("the thread shouldn't have been entered") }
