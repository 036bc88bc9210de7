// Has posts fail, and checks what the program is told of it.

import broker { CallError, Calls }
import sim
import tasks
import ./studio { Crew, Home, expect_no_failures, set_up, sleep, take_failures }

test "a refusal, a crash and a post that never started are each kept once, in that order" {
  sim.allow_panics(3)
  (calls, cast) = set_up()
  with Calls = take calls {
    cast.run(doomed: :score, (desk, edit home, edit crew) => {
      crew.on(:unprintable, [:refuse("no such team")])
      if desk is :feed {
        home.post(cast.scoreboard, :unprintable)
        home.post(cast.scoreboard, :crash)
        home.post(cast.scoreboard, :goal(0))
        sleep(2h)
        expect home.post(cast.scoreboard, :goal(0)) fails error
          and error is :thread_ended
          and "{error}" == "the object's thread has ended"
      }

      if desk is :score { sleep(1h) }
      home.serve(edit crew)
    })

    failures = take_failures()
    expect failures.not_kept == 0
    expect failures.errors.map(error => error.had_started) == [true, true, false]
    expect failures.errors.map(error => "{error}").join("\n") == """
      refused: no such team
      chain 1:
        at scoreboard.(unprintable request) on thread score
        posted by thread feed's own code
      the object's thread has ended
      chain 2:
        at scoreboard.crash on thread score
        posted by thread feed's own code
      the object's thread has ended
      chain 3:
        at scoreboard.goal(0) on thread score
        posted by thread feed's own code
      """

    expect_no_failures()
  }
}

test "the first 1,000 failures are kept and the rest are counted, until any thread takes them" {
  is_served = each(true, false)
  (calls, cast) = set_up(room: 2000)
  with Calls = take calls {
    broker.enter(cast.thread(:feed), (edit home: Home) => {
      for _ in 0..1005 { home.post(cast.scoreboard, :goal(3)) }
    })

    broker.enter(cast.scoreboard.home, (edit home: Home) => {
      var crew = Crew {}
      crew.on(:goal(3), [:refuse("no such team")])
      if is_served { home.serve_pending(edit crew) }
    })

    broker.enter(cast.clock.home, (edit home: Home) => {
      failures = take_failures()
      expect failures.errors.map(error => error.stack.chain) == List.filled_by(1000, at => at + 1)
      expect failures.errors.all(error => error.had_started == is_served) and failures.not_kept == 5
      expect_no_failures()
      home.post(cast.clock, :stop)
    })

    expect take_failures().errors.map(error => error.stack.chain) == [1006]
  }
}

test "of two posts that block each other, the younger fails, whichever closes the cycle" {
  (clock_delay, renderer_delay) = each((1h, 2h), (2h, 1h), (1h, 1h))
  (calls, cast) = set_up()
  with Calls = take calls {
    cast.run((desk, edit home, edit crew) => {
      crew.on(:stop, [:sleep(clock_delay), :ask(cast.renderer, :width, 1920), :note("got it")])
      crew.on(:redraw, [:sleep(renderer_delay), :ask(cast.clock, :minute, 0)])
      crew.on(:width, [:reply(1920)])
      if desk is :feed {
        home.post(cast.clock, :stop)
        home.post(cast.renderer, :redraw)
      }

      home.serve(edit crew)
      if desk is :time { expect crew.seen == ["stop", "got it"] }
    })

    failures = take_failures()
    expect failures.errors is [CallError { had_started: true, .. }] and failures.not_kept == 0
    expect "{failures.errors[0]}" == """
      deadlock: chain 2 fails, as the youngest of these
      chain 2:
        at clock.minute on thread time
        at renderer.redraw on thread render
        posted by thread feed's own code
        is deferred by clock.stop on thread time, in chain 1
      chain 1:
        at renderer.width on thread render
        at clock.stop on thread time
        posted by thread feed's own code
        is deferred by renderer.redraw on thread render, in chain 2
      """
  }
}

test "a post that can't be printed is still reported, even to a thread that's out of time" {
  sim.allow_panics(2)
  (calls, cast) = set_up()
  with Calls = take calls {
    broker.enter(cast.clock.home, (edit home: Home) => { home.post(cast.clock, :unprintable) })
    broker.enter(cast.scoreboard.home, (edit _home: Home) => tasks.limit_waits(1s, () => {
      sleep(1h)
      expect take_failures().errors.map(error => error.stack.steps[0].code)
        == ["clock.(unprintable request)"]
    }))
  }
}

fn panic_later() {
  sleep(1h)
  panic("a helper has a bug")
}

test "posts fail when their thread is stopped, even if no other thread is left to notice" {
  sim.allow_panics(1)
  (calls, cast) = set_up()
  with Calls = take calls {
    expect tasks.isolated(
      () => tasks.all(
        () => broker.enter(cast.clock.home, (edit home: Home) => {
          var crew = Crew {}
          crew.on(:stop, [:sleep(2h)])
          home.post(cast.clock, :stop)
          home.post(cast.clock, :minute)
          home.serve(edit crew)
        }),
        panic_later,
      )
    ) fails _

    expect take_failures().errors.map(error => error.had_started) == [true, false]
  }
}
