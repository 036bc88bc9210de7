// Posts as a program would, with threads that act at the same time.

import broker { Calls }
import sim
import tasks
import ./studio { Home, Request, expect_no_failures, set_up, sleep }

test "a post outlives its poster's chain, and serving only ends after it" {
  (calls, cast) = set_up()
  start = Clock.monotonic()
  with Calls = take calls {
    cast.run((desk, edit home, edit crew) => {
      crew.on(:goal(0), [:post(cast.renderer, :redraw, none), :reply(1)])
      crew.on(:redraw, [:note_stack, :ask(cast.scoreboard, :score, 1), :sleep(1h)])
      crew.on(:score, [:reply(1)])
      if desk is :feed {
        expect home.ask(edit crew, cast.scoreboard, :goal(0)) == 1
        expect Clock.monotonic() - start < 1h
        return
      }

      if desk is :render { sleep(1h) }
      home.serve(edit crew)
      expect Clock.monotonic() - start >= 2h
      if desk is :score { expect crew.seen == ["goal(0)", "score"] }
      if desk is :render {
        expect crew.seen.join("\n") == """
          redraw
          chain 2:
            at renderer.redraw on thread render
            posted by scoreboard on thread score
          """
      }
    })

    expect_no_failures()
  }
}

test "a post is unrelated to its poster's chain, so it only interrupts a lenient object" {
  policy = each(broker.Policy.own_chain, :any_chain)
  (calls, cast) = set_up(policy)
  with Calls = take calls {
    cast.run((desk, edit home, edit crew) => {
      crew.on(:advert, [:ask(cast.scoreboard, :goal(0), 0), :note("advert ends")])
      crew.on(:goal(0), [:post(cast.renderer, :redraw, none), :ask(cast.renderer, :width, 0)])
      if desk is :feed { _ = home.ask(edit crew, cast.renderer, :advert) }
      home.serve(edit crew)
      if desk is :render {
        expect crew.seen.join(", ") == match policy {
          :any_chain => "advert, redraw, width, advert ends"
          else => "advert, width, advert ends, redraw"
        }
      }
    })

    expect_no_failures()
  }
}

test "a merged post keeps its place, and one that has started doesn't merge" {
  (calls, cast) = set_up()
  with Calls = take calls {
    cast.run((desk, edit home, edit crew) => match desk {
      :feed => {
        expect home.post(cast.renderer, :caption(1), key: 7) returns :accepted
        expect home.post(cast.ticker, :caption(9), key: 7) returns :accepted
        expect home.post(cast.renderer, :logo) returns :accepted
        expect home.post(cast.renderer, :caption(2), key: 7) returns :merged
        expect home.post(cast.renderer, :logo) returns :accepted
        _ = home.ask(edit crew, cast.renderer, :width)
      }
      :render => {
        crew.on(:caption(2), [:post(cast.renderer, :caption(3), 7)])
        sleep(1h)
        home.serve_pending(edit crew)
        expect crew.seen == ["caption(2)", "caption(9)", "logo", "logo", "width"]
        home.serve_pending(edit crew)
        expect crew.seen[5..] == ["caption(3)"]
      }
      :score | :time | :operator => home.serve(edit crew)
    })

    expect_no_failures()
  }
}

test "a merged post keeps its chain, and names its newest poster" {
  (calls, cast) = set_up()
  with Calls = take calls {
    cast.run((desk, edit home, edit crew) => match desk {
      :feed => home.post(cast.renderer, :caption(1), key: 7)
      :time => {
        sleep(1h)
        expect home.post(cast.renderer, :caption(2), key: 7) returns :merged
        home.post(cast.renderer, :caption(2))
      }
      :render => {
        crew.on(:caption(2), [:note_stack])
        sleep(2h)
        home.serve(edit crew)
        steps = "at renderer.caption(2) on thread render\n  posted by thread time's own code"
        expect crew.seen
          == ["caption(2)", "chain 1:\n  {steps}", "caption(2)", "chain 2:\n  {steps}"]
      }
      :score | :operator => {}
    })
  }
}

test "a post needs room at its own object, and merges and calls need none" {
  (calls, cast) = set_up(room: 2)
  with Calls = take calls {
    cast.run((desk, edit home, edit crew) => {
      if desk is :feed {
        expect home.post(cast.renderer, :caption(1), key: 7) returns :accepted
        expect home.post(cast.renderer, :logo) returns :accepted
        expect home.post(cast.renderer, :logo) fails error
          and error is :no_room(_)
          and "{error}" == "renderer has no room for more posts"
        expect home.post(cast.renderer, :caption(2), key: 7) returns :merged
        expect home.post(cast.ticker, :scroll) returns :accepted
        _ = home.ask(edit crew, cast.renderer, :width)
        expect home.post(cast.renderer, :logo) returns :accepted
      }

      if desk is :render { sleep(1h) }
      home.serve(edit crew)
      if desk is :render {
        expect crew.seen == ["caption(2)", "logo", "scroll", "width", "logo"]
      }
    })

    expect_no_failures()
  }
}

test "a thread that's out of time or canceled can still post" {
  reason = each(broker.Reason.timed_out, :canceled)
  (calls, cast) = set_up()
  with Calls = take calls {
    cast.run((desk, edit home, edit crew) => {
      if desk is :feed {
        return tasks.cancel_when(
          () => tasks.limit_waits(if reason is :timed_out { 10ms } else { forever }, () => {
            expect home.ask(edit crew, cast.renderer, :width) fails error and error.reason == reason
            expect home.post(cast.renderer, :logo) returns :accepted
          }),
          () => sleep(if reason is :canceled { 10ms } else { forever }),
        )
      }

      if desk is :render { sleep(100ms) }
      home.serve(edit crew)
      if desk is :render { expect crew.seen == ["logo"] }
    })

    expect_no_failures()
  }
}

test "`serve_for` serves the posts that are waiting, and is woken for later ones" {
  (calls, cast) = set_up()
  with Calls = take calls {
    cast.run((desk, edit home, edit crew) => match desk {
      :feed => {
        home.post(cast.renderer, :logo)
        sleep(2h)
        home.post(cast.ticker, :scroll)
      }
      :render => {
        sleep(1h)
        home.serve_for(edit crew, 0s)
        expect crew.seen == ["logo"]
        home.serve_for(edit crew, 2h)
        expect crew.seen == ["logo", "scroll"]
      }
      :score | :time | :operator => {}
    })

    expect_no_failures()
  }
}

// Printing this request would panic, which the test hasn't allowed.
test "posting serves nothing, and a post that's answered prints no request" {
  (calls, cast) = set_up()
  with Calls = take calls {
    cast.run((desk, edit home, edit crew) => if desk is :score {
      crew.on(:unprintable, [:note("answered")])
      for _ in 0..2 { home.post(cast.scoreboard, :unprintable) }
      expect crew.seen.is_empty()
      home.serve(edit crew)
      expect crew.seen == ["answered", "answered"]
    })

    expect_no_failures()
  }
}

test "a post to another layout's object panics in its own thread" {
  sim.allow_panics(1)
  (calls, cast) = set_up()
  (_, strangers) = set_up()
  with Calls = take calls {
    expect broker.enter(cast.clock.home, (edit home: Home) => {
      home.post(strangers.clock, :stop)
    }) fails tasks.StopReport { .. }

    expect_no_failures()
  }
}
