// Posts to lenient objects that make calls, so that only the limit on posts holds any back.

import broker { Calls }
import sim
import ./studio { Action, expect_no_failures, set_up, sleep }

test "a post that's held back takes room and merges, while a call and an urgent post overtake it" {
  sim.set_max_delay(0ms)
  (calls, cast) = set_up(:any_chain, room: 1)
  with Calls = take calls {
    cast.run((desk, edit home, edit crew) => {
      for number in 1..=3 {
        crew.on(:draw(number), [:ask(cast.scoreboard, :score, 0), :note("shows {number}")])
      }

      crew.on(:score, [:sleep(100ms)])
      if desk is :feed {
        home.post(cast.renderer, :draw(1), key: 7)
        sleep(10ms)
        expect home.post(cast.renderer, :draw(2), key: 7) returns :accepted
        sleep(10ms)
        expect home.post(cast.renderer, :draw(3), key: 7) returns :merged
        expect home.post(cast.renderer, :logo) fails :no_room(_)
        home.post_urgent(cast.renderer, :flash(1))
      }

      if desk is :operator {
        start = Clock.monotonic()
        sleep(30ms)
        _ = home.ask(edit crew, cast.renderer, :width)
        expect Clock.monotonic() - start == 30ms
      }

      home.serve(edit crew)
      if desk is :render {
        expect crew.seen == ["draw(1)", "flash(1)", "width", "shows 1", "draw(3)", "shows 3"]
      }
    })

    expect_no_failures()
  }
}

// Whom a flash asks. With `scoreboard_like_the_captions`, the ticker is lenient too.
type Question = ticker | scoreboard_which_calls_back | scoreboard_like_the_captions

test "an urgent post that makes a call finishes before any waiting post starts" {
  question = each(Question.all)
  do_captions_ask = question is :scoreboard_like_the_captions
  (calls, cast) =
    set_up(:any_chain, ticker_policy: if do_captions_ask { :any_chain } else { :own_chain })
  with Calls = take calls {
    cast.run((desk, edit home, edit crew) => match desk {
      :feed => {
        for number in 1..=500 { home.post(cast.ticker, :caption(number)) }
        for number in 1..=2 { home.post_urgent(cast.renderer, :flash(number)) }
      }
      :score => {
        if question is :scoreboard_which_calls_back {
          crew.on(:score, [:ask(cast.renderer, :width, 0)])
        }

        home.serve(edit crew)
      }
      :render => {
        ask = if question is :ticker {
          Action.ask(cast.ticker, :width, 0)
        } else {
          :ask(cast.scoreboard, :score, 0)
        }

        var expected = List<Text>()
        for number in 1..=2 {
          crew.on(:flash(number), [ask, :note("flashed")])
          expected.push("flash({number})")
          if not do_captions_ask { expected.push("width") }
          expected.push("flashed")
        }

        for number in 1..=500 {
          if do_captions_ask { crew.on(:caption(number), [ask]) }
          expected.push("caption({number})")
        }

        sleep(1h)
        home.serve(edit crew)
        expect crew.seen == expected
      }
      :time | :operator => {}
    })

    expect_no_failures()
  }
}

test "an urgent post wakes a thread whose ordinary posts are held back" {
  (calls, cast) = set_up(:any_chain)
  with Calls = take calls {
    cast.run((desk, edit home, edit crew) => {
      crew.on(:draw(1), [:ask(cast.scoreboard, :score, 0), :note("shows 1")])
      crew.on(:flash(1), [:post(cast.clock, :stop, none)])
      crew.on(:score, [:sleep(9h)])
      if desk is :feed {
        for number in 1..=2 { home.post(cast.renderer, :draw(number)) }
        sleep(1h)
        home.post_urgent(cast.renderer, :flash(1))
      }

      if desk is :time {
        home.serve_for(edit crew, 2h)
        expect crew.seen == ["stop"]
      }

      home.serve(edit crew)
      if desk is :render {
        expect crew.seen == ["draw(1)", "flash(1)", "shows 1", "draw(2)"]
      }
    })

    expect_no_failures()
  }
}
