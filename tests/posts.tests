// Posts as a program would, with threads that act at the same time.

import broker { Calls }
import ./studio { expect_no_failures, pause, set_up }

test "a post outlives its poster's chain, and serving only ends after it" {
  (calls, cast) = set_up()
  start = Clock.monotonic()
  with Calls = take calls {
    cast.run((desk, edit home, edit crew) => {
      crew.on(:goal(0), [:post(cast.renderer, :redraw, none), :reply(1)])
      crew.on(:redraw, [:note_stack, :ask(cast.scoreboard, :score, 1), :sleep(1h)])
      crew.on(:score, [:reply(1)])
      if desk is :feed {
        expect home.ask(edit crew, cast.scoreboard, :goal(0)) == 1
        expect Clock.monotonic() - start < 1h
        return
      }

      if desk is :render { pause() }
      home.serve(edit crew)
      expect Clock.monotonic() - start >= 2h
      if desk is :score { expect crew.seen == ["goal(0)", "score"] }
      if desk is :render {
        expect crew.seen.join("\n") == """
          redraw
          chain 2:
            at renderer.redraw on thread render
            posted by scoreboard on thread score
          """
      }
    })

    expect_no_failures()
  }
}

test "a post is unrelated to its poster's chain, so it only interrupts a lenient object" {
  policy = each(broker.Policy.own_chain, :any_chain)
  (calls, cast) = set_up(policy)
  with Calls = take calls {
    cast.run((desk, edit home, edit crew) => {
      crew.on(:advert, [:ask(cast.scoreboard, :goal(0), 0), :note("advert ends")])
      crew.on(:goal(0), [:post(cast.renderer, :redraw, none), :ask(cast.renderer, :width, 0)])
      if desk is :feed { _ = home.ask(edit crew, cast.renderer, :advert) }
      home.serve(edit crew)
      if desk is :render {
        expect crew.seen.join(", ") == match policy {
          :any_chain => "advert, redraw, width, advert ends"
          else => "advert, width, advert ends, redraw"
        }
      }
    })

    expect_no_failures()
  }
}
