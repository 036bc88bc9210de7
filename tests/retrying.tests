// Has the renderer's thread ask for the score, while two feeds keep the scoreboard busy with goals
// that call the renderer.

import broker { CallError, Calls, Policy }
import sim
import ./studio { Cast, Crew, Home, set_up }

const goal_count = 150  // For each feed, so the goals go on for 300 ms.

// Asks until there's a reply, and returns how many deadlocks were lost first.
fn ask_for_score(edit home: Home, edit crew: Crew, cast: Cast) -> Int {
  var losses = 0
  loop {
    score = home.ask(
      edit crew,
      cast.scoreboard,
      :score,
    ) catch CallError { reason: :deadlock(_), .. } {
      losses += 1
      home.serve_pending(edit crew)
      continue
    }

    expect score == 7
    return losses
  }
}

test "a retry can lose until the goals stop, but lenient own code is answered at the first try" {
  policy = each(Policy.own_chain, :any_chain)
  sim.set_max_delay(0ms)
  (calls, cast) = set_up(render_policy: policy)
  with Calls = take calls {
    cast.run((desk, edit home, edit crew) => {
      crew.on(:goal(0), [:sleep(1ms), :ask(cast.renderer, :redraw, 0), :reply(1)])
      crew.on(:score, [:reply(7)])
      if desk is :feed | :operator {
        for _ in 0..goal_count { expect home.ask(edit crew, cast.scoreboard, :goal(0)) == 1 }
      }

      if desk is :render {
        home.serve_for(edit crew, 100500us)
        losses = ask_for_score(edit home, edit crew, cast)
        redraws = crew.seen.size
        if policy is :any_chain {
          expect losses == 0 and redraws == 102
        } else {
          expect losses >= 200 and redraws == 2 * goal_count
        }
      }

      home.serve(edit crew)
    })
  }
}
