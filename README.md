# broker
A call broker for objects that must stay on their home threads. A call blocks until its reply comes, and is tagged with the *chain* of calls that caused it. Meanwhile the waiting thread serves its own chain's callbacks, and unrelated calls wait their turn.

## Start
Add the package to your program with `stet add DIR studio/broker`, and write `may use Clock, tasks`, indented, below its entry in package.stet.

```stet
import cores
import studio/broker { Broker, Calls, Object, Resident }

type Request = goal | score | redraw
type Call = broker.Call<Request, Int>
type Home = broker.Home<Request, Int>

type Scoreboard { renderer: Object, goals: Int = 0 }
type Renderer { scoreboard: Object }

Scoreboard is Resident<Request, Int> {
  fn answer(edit self, edit call: Call, take request: Request) -> Int {
    if request is :score { return @goals }
    @goals += 1

    // allow(may-not-terminate): a redraw only asks for the score.
    call.ask(edit self, @renderer, :redraw)  // `edit self` lets callbacks in.
  }
}

Renderer is Resident<Request, Int> {
  fn answer(edit self, edit call: Call, take _request: Request) -> Int {
    Console.print("{call.stack()}")

    // allow(may-not-terminate): `score` makes no calls.
    call.ask(edit self, @scoreboard, :score)
  }
}

fn main() {
  var layout = broker.new_layout()
  threads = [layout.add_thread("score"), layout.add_thread("render")]
  scoreboard = layout.add_object("scoreboard", threads[0])
  renderer = layout.add_object("renderer", threads[1], :no_reentry)

  with Calls = Broker<Request, Int>.new(layout) {
    cores.each(2, number => broker.enter(threads[number], (edit home: Home) => {
      if number == 0 {
        var state = Scoreboard { renderer }
        home.serve(edit state)
      } else {
        var state = Renderer { scoreboard }
        goals = home.ask(edit state, scoreboard, :goal)
        Console.print("{goals} on air")
      }
    }))
  }
}
```
```text
chain 1:
  at renderer.redraw on thread render
  at scoreboard.goal on thread score
  at thread render's own code
1 on air
```
demo/main.stet adds a clock, an advert that waits its turn, and a deadlock. Run it with `stet build demo/main.stet -o tmp/demo && tmp/demo`.

## Calls
| Call | What it does |
|-|-|
| `broker.enter(thread, body)` | Makes this thread that home, once, while `body` runs. Make the objects' state inside `body`, where no other thread can reach it. |
| `home.ask(edit state, object, request)` | Calls an object in a new chain. A thread with no objects passes a `broker.NoObjects`. |
| `home.serve(edit state)` | Answers calls until every thread has ended or is idle in `serve` too. |
| `home.serve_for(edit state, 16ms)` | Answers calls for a while, as between a renderer's frames. |
| `home.serve_pending(edit state)` | Answers the calls that are waiting now. |
| `call.ask(edit self, object, request)` | Calls an object as part of this call's chain. |
| `call.target`, `call.chain`, `call.stack()` | Say which of the thread's objects was called, and what led to that. |
| `fail call.refusal("why")` | Answers with an error. |

Requests and replies are copied on their way, so put a large one in a `Frozen`. Stacks print each request, so give its type a line for `Shown` if it's long or private.

## Policies
| While an object waits, its policy | lets these calls run on its thread |
|-|-|
| `:any_chain` | all |
| `:own_chain`, the default | those of its own chain |
| `:no_reentry` | those of its own chain that are for other objects |

A call runs only if everything that's in progress on its thread allows it. That includes the thread's own code while it's in `home.ask`, whose policy is given to `add_thread`.

## Errors
A call returns its reply, or fails with a `CallError`. That has a `stack`, a `reason` (`:deadlock`, `:reentry`, `:refused`, `:thread_ended`, `:timed_out` or `:canceled`) and `had_started`, which is false if the object never saw the request. A deadlock is found as it forms, with no timer:
```text
deadlock: chain 4 fails, as the youngest of these
chain 4:
  at clock.minute on thread time
  at renderer.redraw on thread render
  at thread feed's own code
  is deferred by clock.stop on thread time, in chain 3
chain 3:
  at renderer.redraw on thread render
  at clock.stop on thread time
  at thread operator's own code
  is deferred by renderer.redraw on thread render, in chain 4
```
- **To retry after a deadlock,** let the error pass up to `home.ask`, and call `serve_pending` before you ask again. Until then, your chain or your thread is still in the older one's way.
- **A thread with no objects that keeps losing deadlocks** pauses for up to 4 ms before `home.ask` fails, so that the other callers get through. The cycle is still broken at once, and a rare deadlock is reported at once.
- **To limit a wait,** put `tasks.limit_waits` around `ask`. The deadline also applies to the calls that the thread serves meanwhile.
- **A panic in an object** ends that thread's `enter`, which fails, and its callers get `:thread_ended`.
- **The broker sees only its own waits.** A call to a thread that's never entered, or that never serves, waits until its time limit.

## Speed
Each frame has one reply slot, which it reuses, so round trips allocate nothing of their own once the first have been made. On four virtual Xeon cores, `stet build bench/main.stet -o tmp/bench && tmp/bench` gives about:

| | |
|-|-|
| A call on the same thread | 0.19 µs |
| A round trip to another thread | 0.9 µs |
| The same with a callback | 1.8 µs |
| A round trip while another pair of threads is busy | 4 µs |

bench/studio.stet has feeds make 200,000 requests of a renderer, a scoreboard and a clock, which call each other back. It peaks at 5.5 MB.

| | |
|-|-|
| One feed | 1.0 s |
| Four feeds | 1.5 s |
| Sixteen feeds | 2.0 s |
| 2,000,000 round trips, half with a callback | 2.3 s |

- **A broker is quickest while it has one chain in progress,** and it has one lock. So give unrelated groups of threads a broker each.
- **A waiting thread spins** for up to about 50 µs before it sleeps, so busy homes each keep a core busy. It stops spinning where that doesn't pay, as on a single core, where a round trip takes 3 µs.

## What's proved
- A thread only starts calls to the objects that live on it. That rests on a check of each call as it's queued.
- When a thread starts a call, nothing in progress there forbids it, and it's the oldest queued call of which that's true. If there's such a call, one is started.
- Given a cycle of blocked calls, the one that's chosen to fail is in its youngest chain.
- The pause that's chosen for a thread that keeps losing deadlocks is at most 4 ms. The system may wake it later.

## What's only tested or checked
- Finding every cycle and no false ones, tagging each call with the right chain, and giving each call exactly one outcome, its own, are tested against a slow model on random moves (tests/model.tests). That no slot is filled twice is also checked on every call.
- A lone chain's calls and replies take a shortcut on their way to a thread's queue or slot. That this changes no outcome, order or error is tested against the plain version in tests/plain, on random moves and a studio's (tests/same_as_plain.tests).
- That each real thread works from its own queue and is woken when it has work, along with time limits, cancels and panics, is tested on simulated threads (tests/threads.tests). test/real_threads.sh runs calls, callbacks, deadlocks, time limits and cancels on real ones.
- When a thread pauses, and when it spins, are tested by example.
- The wording of stacks and errors, and that routing a call allocates nothing, are tested by example.
