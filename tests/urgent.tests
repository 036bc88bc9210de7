// Makes urgent posts as a program would, with threads that act at the same time.

import broker { Calls }
import sim
import tasks
import ./studio { Crew, Desk, Home, expect_no_failures, set_up, sleep, take_failures }

test "an urgent post overtakes what's waiting for any object on its thread, and keeps its number" {
  (calls, cast) = set_up()
  with Calls = take calls {
    cast.run((desk, edit home, edit crew) => match desk {
      :feed => {
        home.post(cast.ticker, :caption(1), key: 7)
        home.post(cast.ticker, :scroll)
        home.post_urgent(cast.renderer, :flash(1))
        expect home.post(cast.ticker, :caption(2), key: 7) returns :merged
        _ = home.ask(edit crew, cast.renderer, :width)
      }
      :render => {
        crew.on(:flash(1), [:note_stack])
        sleep(1h)
        home.serve(edit crew)
        expect crew.seen.join("\n") == """
          flash(1)
          chain 3:
            at renderer.flash(1) on thread render
            posted by thread feed's own code
          caption(2)
          scroll
          width
          """
      }
      :score | :time | :operator => {}
    })

    expect_no_failures()
  }
}

test "urgent posts start in the order they were accepted, and the call they overtake is answered" {
  (calls, cast) = set_up()
  with Calls = take calls {
    cast.run((desk, edit home, edit crew) => match desk {
      :operator => expect home.ask(edit crew, cast.renderer, :width) == 1920
      :feed => {
        sleep(1h)
        home.post_urgent(cast.ticker, :flash(1))
        home.post(cast.renderer, :logo)
        home.post_urgent(cast.renderer, :flash(2))
      }
      :render => {
        crew.on(:width, [:reply(1920)])
        sleep(2h)
        home.serve(edit crew)
        expect crew.seen == ["flash(1)", "flash(2)", "width", "logo"]
      }
      :score | :time => {}
    })

    expect_no_failures()
  }
}

test "an object's urgent post goes next, and takes one of `serve_pending`'s turns" {
  serves_only_pending = each(false, true)
  (calls, cast) = set_up()
  with Calls = take calls {
    broker.enter(cast.thread(:feed), (edit home: Home) => {
      for number in 1..=500 { home.post(cast.ticker, :caption(number)) }
    })

    broker.enter(cast.renderer.home, (edit home: Home) => {
      var expected = List.filled_by(500, at => "caption({at + 1})")
      expected.insert(3, "flash(1)")
      var crew = Crew {}
      crew.on(:caption(3), [:post_urgent(cast.renderer, :flash(1))])
      if serves_only_pending {
        home.serve_pending(edit crew)
        expect crew.seen == expected[..500] and crew.seen[499] == "caption(499)"
        home.serve_pending(edit crew)
      } else {
        for desk in [Desk.score, :time, :operator] {
          broker.enter(cast.thread(desk), (edit _idle: Home) => {})
        }

        home.serve(edit crew)
      }

      expect crew.seen == expected
    })

    expect_no_failures()
  }
}

test "an object has a room for each kind of post, and neither takes the other's" {
  (calls, cast) = set_up(room: 2)
  with Calls = take calls {
    cast.run((desk, edit home, edit crew) => match desk {
      :feed => {
        home.post(cast.renderer, :caption(1))
        home.post_urgent(cast.renderer, :flash(1))
        home.post_urgent(cast.renderer, :flash(2))
        home.post(cast.renderer, :caption(2))
        expect home.post_urgent(cast.renderer, :flash(3)) fails error
          and "{error}" == "renderer has no room for more posts"
        expect home.post(cast.renderer, :caption(3)) fails error
          and "{error}" == "renderer has no room for more posts"
        home.post_urgent(cast.ticker, :flash(4))
        sleep(2h)
        home.post_urgent(cast.renderer, :flash(5))
      }
      :render => {
        sleep(1h)
        home.serve_pending(edit crew)
        expect crew.seen == ["flash(1)", "flash(2)", "flash(4)", "caption(1)", "caption(2)"]
        home.serve(edit crew)
        expect crew.seen[5..] == ["flash(5)"]
      }
      :score | :time | :operator => {}
    })

    expect_no_failures()
  }
}

test "when a thread ends, its waiting posts fail in the order that they would have started" {
  sim.allow_panics(3)
  (calls, cast) = set_up()
  with Calls = take calls {
    cast.run(doomed: :score, (desk, edit home, edit crew) => {
      crew.on(:unprintable, [:refuse("no such team")])
      if desk is :feed {
        home.post(cast.scoreboard, :goal(0))
        home.post_urgent(cast.scoreboard, :unprintable)
        home.post_urgent(cast.scoreboard, :crash)
        home.post_urgent(cast.scoreboard, :goal(1))
        sleep(2h)
        expect home.post_urgent(cast.scoreboard, :goal(1)) fails error
          and "{error}" == "the object's thread has ended"
      }

      if desk is :score { sleep(1h) }
      home.serve(edit crew)
    })

    failures = take_failures()
    expect failures.not_kept == 0
    expect failures.errors.map(error => error.had_started) == [true, true, false, false]
    expect failures.errors.map(error => "{error}").join("\n") == """
      refused: no such team
      chain 2:
        at scoreboard.(unprintable request) on thread score
        posted by thread feed's own code
      the object's thread has ended
      chain 3:
        at scoreboard.crash on thread score
        posted by thread feed's own code
      the object's thread has ended
      chain 4:
        at scoreboard.goal(1) on thread score
        posted by thread feed's own code
      the object's thread has ended
      chain 1:
        at scoreboard.goal(0) on thread score
        posted by thread feed's own code
      """
  }
}

test "an urgent post wakes a sleeping thread, and serving only ends after it" {
  (calls, cast) = set_up()
  start = Clock.monotonic()
  with Calls = take calls {
    cast.run((desk, edit home, edit crew) => {
      if desk is :feed {
        sleep(1h)
        return home.post_urgent(cast.renderer, :flash(1))
      }

      crew.on(:flash(1), [:sleep(1h)])
      home.serve(edit crew)
      expect Clock.monotonic() - start >= 2h
      if desk is :render { expect crew.seen == ["flash(1)"] }
    })

    expect_no_failures()
  }
}

test "an urgent post only interrupts a lenient object, and names the object that posted it" {
  policy = each(broker.Policy.all)
  (calls, cast) = set_up(policy)
  with Calls = take calls {
    cast.run((desk, edit home, edit crew) => {
      crew.on(:advert, [:ask(cast.scoreboard, :goal(0), 0), :note("advert ends")])
      crew.on(:goal(0), [:post_urgent(cast.renderer, :flash(1)), :ask(cast.ticker, :scroll, 0)])
      crew.on(:flash(1), [:note_stack])
      if desk is :feed { _ = home.ask(edit crew, cast.renderer, :advert) }
      home.serve(edit crew)
      if desk is :render {
        stack = "chain 2:\n  at renderer.flash(1) on thread render\n  posted by scoreboard on thread score"
        expect crew.seen.join(", ") == match policy {
          :any_chain => "advert, flash(1), {stack}, scroll, advert ends"
          :own_chain | :no_reentry => "advert, scroll, advert ends, flash(1), {stack}"
        }
      }
    })

    expect_no_failures()
  }
}

// All but the first caption are calls, so each starts on top of the last.
test "an urgent post doesn't wait for a lenient object's pile of replies" {
  (calls, cast) = set_up(:any_chain)
  with Calls = take calls {
    cast.run((desk, edit home, edit crew) => {
      for number in 1..=4 {
        crew.on(:caption(number), [:ask(cast.scoreboard, :score, 0), :note("drew {number}")])
      }

      crew.on(:caption(3), [:post_urgent(cast.renderer, :flash(1))])
      if desk is :feed { home.post(cast.renderer, :caption(1)) }
      for (caller, number) in [(Desk.feed, 2), (:time, 3), (:operator, 4)] {
        if desk != caller { continue }
        sleep(1h * number)
        _ = home.ask(edit crew, cast.renderer, :caption(number))
      }

      if desk is :score { sleep(5h) }
      home.serve(edit crew)
      if desk is :render {
        expect crew.seen[4..] == ["drew 4", "drew 3", "flash(1)", "drew 2", "drew 1"]
      }
    })

    expect_no_failures()
  }
}

test "a steady stream of urgent posts holds a reply back, but only until its caller is out of time" {
  (calls, cast) = set_up(:any_chain)
  with Calls = take calls {
    broker.enter(cast.renderer.home, (edit home: Home) => {
      var crew = Crew {}
      crew.on(:advert, [:ask(cast.ticker, :scroll, 0), :note("advert ends")])
      crew.on(:scroll, [:post_urgent(cast.renderer, :flash(1))])
      crew.on(:flash(1), [:sleep(1h), :post_urgent(cast.renderer, :flash(1))])
      home.post(cast.renderer, :advert)
      tasks.limit_waits(90m, () => home.serve_pending(edit crew))
      expect crew.seen == ["advert", "scroll", "flash(1)", "flash(1)", "advert ends"]
    })
  }
}

test "a caller that's already out of time starts no urgent post" {
  (calls, cast) = set_up(:any_chain)
  with Calls = take calls {
    broker.enter(cast.renderer.home, (edit home: Home) => {
      var crew = Crew {}
      crew.on(:advert, [
        :sleep(2h),
        :post_urgent(cast.renderer, :flash(1)),
        :ask(cast.clock, :minute, 0),
      ])
      home.post(cast.renderer, :advert)
      tasks.limit_waits(1h, () => home.serve_pending(edit crew))
      expect crew.seen == ["advert"]
      expect take_failures().errors.map(error => error.reason) == [broker.Reason.timed_out]
    })
  }
}
