# broker
A call broker for objects that must stay on their home threads. A call blocks until its reply comes, and is tagged with the *chain* of calls that caused it. Meanwhile the waiting thread serves its own chain's callbacks, and unrelated calls wait their turn. A request that nobody needs to wait for can be *posted* instead.

## Start
Add the package to your program with `stet add DIR studio/broker`, and write `may use Clock, tasks`, indented, below its entry in package.stet.

```stet
import cores
import studio/broker { Broker, Calls, Object, Resident }

type Request = goal | score | redraw
type Call = broker.Call<Request, Int>
type Home = broker.Home<Request, Int>

type Scoreboard { renderer: Object, goals: Int = 0 }
type Renderer { scoreboard: Object }

Scoreboard is Resident<Request, Int> {
  fn answer(edit self, edit call: Call, take request: Request) -> Int {
    if request is :score { return @goals }
    @goals += 1

    // allow(may-not-terminate): a redraw only asks for the score.
    call.ask(edit self, @renderer, :redraw)  // `edit self` lets callbacks in.
  }
}

Renderer is Resident<Request, Int> {
  fn answer(edit self, edit call: Call, take _request: Request) -> Int {
    Console.print("{call.stack()}")

    // allow(may-not-terminate): `score` makes no calls.
    call.ask(edit self, @scoreboard, :score)
  }
}

fn main() {
  var layout = broker.new_layout()
  threads = [layout.add_thread("score"), layout.add_thread("render")]
  scoreboard = layout.add_object("scoreboard", threads[0])
  renderer = layout.add_object("renderer", threads[1], :no_reentry)

  with Calls = Broker<Request, Int>.new(layout) {
    cores.each(2, number => broker.enter(threads[number], (edit home: Home) => {
      if number == 0 {
        var state = Scoreboard { renderer }
        home.serve(edit state)
      } else {
        var state = Renderer { scoreboard }
        goals = home.ask(edit state, scoreboard, :goal)
        Console.print("{goals} on air")
      }
    }))
  }
}
```
```text
chain 1:
  at renderer.redraw on thread render
  at scoreboard.goal on thread score
  at thread render's own code
1 on air
```
demo/main.stet adds a clock, an advert that waits its turn, and a deadlock. Run it with `stet build demo/main.stet -o tmp/demo && tmp/demo`.

## Calls
| Call | What it does |
|-|-|
| `broker.enter(thread, body)` | Makes this thread that home, once, while `body` runs. Make the objects' state inside `body`, where no other thread can reach it. |
| `home.ask(edit state, object, request)` | Calls an object in a new chain. A thread with no objects passes a `broker.NoObjects`. |
| `home.serve(edit state)` | Answers calls and posts until none is left, and every thread has ended or is idle in `serve` too. |
| `home.serve_for(edit state, 16ms)` | Answers them for a while, as between a renderer's frames. Once the time is up it takes up no more, urgent or not, but what it has started runs to its end, with whatever that lets in. If any is waiting it answers one, even with no time. |
| `home.serve_pending(edit state)` | Answers those that are waiting now, and then lets the core's other tasks run. |
| `call.ask(edit self, object, request)` | Calls an object as part of this call's chain. |
| `call.target`, `call.chain`, `call.stack()` | Say which of the thread's objects was called, and what led to that. |
| `fail call.refusal("why")` | Answers with an error. |

Requests and replies are copied on their way, so put a large one in a `Frozen`. Stacks print each request, so give its type a line for `Shown` if it's long or private. If that code panics, the step has `(unprintable request)` in place of the request's text, and the call ends as it would have. The panic may still be reported on standard error. A call or a post that gets a reply prints no request, unless an object asks for the stack.

## Posts
**Call** when you need the reply, or can't go on until the work is done. **Post** when you only have something to tell, above all once you've changed your own state. The goal above waits for its redraw, so under load it can lose a deadlock after the score has changed, and a retry then counts it twice. This one waits for nothing:

```stet
Scoreboard is Resident<Request, Int> {
  fn answer(edit self, edit call: Call, take request: Request) -> Int {
    if request is :score { return @goals }
    @goals += 1

    // With a key, a burst of goals leaves one redraw waiting. The goal counts even if this fails.
    _ = call.post(@renderer, :redraw, key: 1) catch error { Log.line("no redraw: {error}") }
    @goals
  }
}
```
The renderer answers a post as it does a call, and its reply is dropped. Its thread has to serve for that, so add `home.serve(edit state)` after that thread's `ask`.
```text
1 on air
chain 2:
  at renderer.redraw on thread render
  posted by scoreboard on thread score
```

| Call | What it does |
|-|-|
| `home.post(object, request)`, `call.post(object, request)` | Returns `:accepted` or `:merged` at once, or fails with a `PostError`, which is `:no_room(name)` or `:thread_ended`. It serves nothing, and works after a cancel or a deadline too. |
| `broker.take_failures<Request, Reply>()` | Returns the `errors` of the posts that have failed since it was last called, oldest first. The broker keeps 1,000, and `not_kept` counts the rest. Call it anywhere inside `with Calls`, on a home thread or after they've all ended. |

- **A post is a new chain,** so to the policies it's unrelated to its poster. Ordinary posts and calls wait in one order, but a call that's allowed overtakes a post that isn't.
- **A thread runs one ordinary post at a time,** whatever the policies. It starts none while any post is in progress there, even one that's waiting for a reply. A post that's held back takes room and can merge, and is never part of a deadlock.
- **Posts with the same `key` merge** while the first is still waiting for that object. It keeps its place and chain, and takes the new request and poster.
- **An object has room for 1,000 waiting posts,** or for the number in `layout.add_object(name, thread, room: 50)`. Merges and calls need none. Posting isn't a wait, so sleep or serve before you try again.
- **A post fails** if its object answers with an error, or its thread ends first. The `CallError` is the one that a caller would have had. Nothing else reports it, so take the failures now and then, and at the end.
- **The last of a stack's `steps` is the poster.** Its `code` is like `posted by scoreboard`, or just `posted by` for a thread's own code.

### Urgent posts
When the renderer is behind, an urgent post goes ahead of every call and ordinary post that's waiting for any object on its thread:

```stet
_ = call.post_urgent(@renderer, :flash) catch error { Log.line("no flash: {error}") }
```
A thread's own code has `home.post_urgent`. Both return nothing, and fail as `post` does. Behind 500 captions of a millisecond each, the flash waits only for the one that's being drawn.

- **A steady stream of urgent posts holds other work back** for as long as it lasts. No ordinary post starts on that thread, and a call only does while one of them is waiting for a reply. An `:any_chain` caller beneath them isn't even given its own, until its time limit. So keep them for what's rare.
- **They run one at a time, in the order that they were accepted.** One may start on top of an ordinary post, and it finishes before any waiting post starts. They have no key, and never merge.
- **Each object has a second room for them,** as large as its first. Neither kind takes the other's.
- **The policies still apply.** While anything on the thread that isn't `:any_chain` is waiting for a reply, an urgent post waits too, and callbacks overtake it. That call isn't hurried, even if it's behind another thread's backlog.
- **`serve_pending` goes by count.** An urgent post that comes meanwhile takes a turn, which leaves the last in line for next time.
- **They're numbered, shown in stacks and kept on failure like any post.** When a thread ends, its waiting posts fail in the order that they would have started.

## Policies
| While an object waits, its policy | lets these calls run on its thread |
|-|-|
| `:any_chain` | all |
| `:own_chain`, the default | those of its own chain |
| `:no_reentry` | those of its own chain that are for other objects |

A call or a post runs only if everything that's in progress on its thread allows it. That includes the thread's own code while it's in `home.ask`, whose policy is given to `add_thread`. A post may also have to wait for another post, as above.

## Errors
A call returns its reply, or fails with a `CallError`. That has a `stack`, a `reason` (`:deadlock`, `:reentry`, `:refused`, `:thread_ended`, `:timed_out` or `:canceled`) and `had_started`, which is false if the object never saw the request. A deadlock is found as it forms, with no timer:
```text
deadlock: chain 4 fails, as the youngest of these
chain 4:
  at clock.minute on thread time
  at renderer.redraw on thread render
  at thread feed's own code
  is deferred by clock.stop on thread time, in chain 3
chain 3:
  at renderer.redraw on thread render
  at clock.stop on thread time
  at thread operator's own code
  is deferred by renderer.redraw on thread render, in chain 4
```
- **To retry after a deadlock,** let the error pass up to `home.ask`, and call `serve_pending` before you ask again. Until then, your chain or your thread is still in the older one's way.
- **A retry can lose every time,** even so. It's a new chain, and so the youngest again. If two feeds keep the scoreboard busy with goals that call the renderer, the renderer's thread may not get the score until they stop.
- **What works is to make that thread's own code lenient,** with `layout.add_thread("render", :any_chain)`. It then answers the redraws while it waits, so there's no deadlock, and it gets the score at the first try. Any call or post may run on its objects during its `home.ask`, so leave them consistent. Their own calls still go by their own policies.
- **A thread with no objects that keeps losing deadlocks** pauses for up to 4 ms before `home.ask` fails, so that the other callers get through. The cycle is still broken at once, and a rare deadlock is reported at once.
- **To limit a wait,** put `tasks.limit_waits` around `ask`. The deadline also applies to the calls that the thread serves meanwhile, so their callers may get `:timed_out` too.
- **A timeout or a cancel says whose it was,** as in `the caller on thread render ran out of time` or `the caller on thread render was canceled`. That's the thread that made the call which failed first, however far the error is passed up.
- **An error in a very long chain** may have only the newest 100 steps of its stack, and then `stack.is_partial` is true. `call.stack()` has them all.
- **A panic in an object** ends that thread's `enter`, which fails, and its callers get `:thread_ended`. They also get that if a panic or a limit stops the work around `enter`, and the very next post to that thread is turned down.
- **The broker sees only its own waits.** A call to a thread that's never entered, or that never serves, waits until its time limit.

## Speed
Each frame has one reply slot, which it reuses, so round trips allocate nothing of their own once the first have been made. On four virtual Xeon cores, `stet build bench/main.stet -o tmp/bench && tmp/bench` gives about:

| | |
|-|-|
| A call on the same thread | 0.19 µs |
| A round trip to another thread | 0.9 µs |
| The same with a callback | 1.8 µs |
| A round trip while another pair of threads is busy | 4 µs |

bench/studio.stet has feeds make 200,000 requests of a renderer, a scoreboard and a clock, which call each other back. It peaks at 5.8 MB.

| | |
|-|-|
| One feed | 1.0 s |
| Four feeds | 1.5 s |
| Sixteen feeds | 2.0 s |
| 2,000,000 round trips, half with a callback | 2.3 s |

In bench/posts.stet, goals and ticks post their redraws. Sixteen feeds then take 1.1 s, and no call fails. It also times these:

| | No posts waiting | A million waiting |
|-|-|-|
| A round trip with a callback | 1.6 µs | 1.6 µs |
| A post with a new key | 0.2 µs | 0.4 µs, or up to 1 µs while its tables grow |
| A merge | 0.1 µs | 0.2 µs |

In bench/urgent.stet, making and answering 200,000 posts takes about 0.1 s, and two million about 1 s. If half are urgent, that's a tenth to a third longer.

- **A broker is quickest while it has one chain in progress,** and it has one lock. So give unrelated groups of threads a broker each.
- **An error takes a few microseconds more than a reply,** since its requests are printed in a task of their own.
- **A waiting thread spins** for up to about 50 µs before it sleeps, so busy homes each keep a core busy. It stops spinning where that doesn't pay, as on a single core, where a round trip takes 3 µs.

## What's proved
The proofs cover the decisions that the broker makes under its lock, for any layout and in whatever order the threads act. src/rules.stet has the terms that the claims use.

- **Home threads.** A thread is only given calls and posts for the objects that live on it, or the reply or error of its own last call.
- **No interruptions.** A call only starts if nothing in progress on its thread forbids it. A post, urgent or not, only starts if everything in progress there is `:any_chain`.
- **Posts don't pile up.** A thread never has more than one ordinary and one urgent post in progress, and no ordinary post starts on top of an urgent one.
- **Waiting in turn.** A thread that looks for work starts a call or a post if those two rules allow any. Of the calls, it takes the first in its queue that's allowed. That the queue stays in the order that they were sent is only tested.
- **Chains.** A call carries its caller's chain. Two calls in progress have the same chain if the same cause led to both, and only then. A new chain is the youngest. A post counts as a new cause, and so does a call that runs on after it has failed.
- **One start and one outcome.** A call starts at most once, as it was sent, and never after it has failed. It's never dropped while it waits. Its caller gets just one outcome, which is what that call's own run ended with, or else an error from the broker.
- **No post is lost.** Every accepted post is counted as waiting, running, answered or failed. It starts at most once, with its newest request and poster. If its object answers with an error, that's kept after the earlier ones, or counted if there are 1,000 already.
- **When a thread ends,** no call or post is left waiting for it, and later ones fail. That this fails no unrelated call is only tested.
- **Merging.** A post merges if one with its key is waiting for its object, and only then. That changes only the waiting one's request and poster. An urgent post never merges.
- **Room.** A post is turned down if its object's thread has ended, or if it doesn't merge and the room for its kind is full, and only then. That changes nothing, and the post itself never fails a call.
- **A post to a stopped thread is told.** Before it's accepted, merged or refused room, every post asks whether the work on record for its object's thread has been stopped. If so, that thread is ended and the post is turned down. That `enter` puts the right work on record, and that asking gives the true answer, are only tested.
- **Urgent posts start first.** If one is waiting, the policies allow it and no other is in progress on its thread, an urgent post is the next thing that its thread is given, however much else is waiting. The exceptions are a thread whose call has just been canceled or run out of time, and one that has been told to stop serving. No other post starts there until it has finished, though calls may.
- **Posts keep their order.** A thread's posts of each kind start in the order that they were accepted. Starting one leaves the other posts and the queued calls as they were.
- **No deadlock is missed.** Calls are never left waiting for each other in a cycle.
- **No deadlock is made up.** A call only fails to break a cycle if that's a real one, and the call is in its youngest chain. If there's no cycle to break, sending a call fails none, unless its object's thread has ended.
- **No thread sleeps through its work.** A thread is only told to sleep if it has nothing to do. When work comes, the broker wakes it, or has the thread that brought the work do so.
- **Serving doesn't end early.** The broker only ends it if no call or post is waiting or running, and every thread is serving or has ended.
- **A pause after a deadlock** is never chosen to be over 4 ms. The system may wake the thread later.

Where the proofs stop:
- **They start from what the broker's records are told.** That each call, post, answer, time limit and thread's end reaches those records, and does so unchanged, is only tested. That includes the lock's own methods, in src/exchange.stet, apart from a post's look for a stop.
- **They say what a thread is told to do,** and not that it goes on to do that, or that an object ever returns.
- **They assume that the broker's own code returns.** That it never panics, and that its search for cycles ends, are only tested.
- **They set no limit on how many calls are running at once,** so endless callbacks can run a thread out of stack.
- **They're for the request and reply types of the demo and the benchmarks.** Your program's `stet prove` or `stet release` checks the main ones again for its own types, which takes a minute or two the first time.

## What's only tested or checked
- **Checked on every call,** and relied on by the proofs: the thread and the object are from this broker's layout, a call is queued on its object's thread, running code makes one call at a time and returns only after it, and no call is given two outcomes.
- **The threads' side of the lock** is tested on simulated threads (tests/threads.tests, tests/impatient.tests and tests/endings.tests). That's running the call that a thread is given and passing on its answer, checking for a quick reply without being woken, sleeping and waking, time limits, cancels, panics, and noticing that a thread has been stopped. test/real_threads.sh runs calls, callbacks, deadlocks, time limits, cancels and stops on real ones. It also has a feed outrun a lenient renderer, post to a stopped one without ever waiting, and share a core with one.
- **Posts outside the lock** are tested by example (tests/posts.tests, tests/urgent.tests, tests/lenient.tests and tests/post_failures.tests), on random calls, posts and crashes (tests/mixed.tests), and on real threads. That includes the room that a layout gives each object, that `post_urgent` marks its post, that only a cancel or a time limit lets a caller pass an urgent post, the count that `serve_pending` goes by, and handing the kept errors to the program. The order between an ordinary post and a call, and which errors posts get when their thread ends and in what order, are compared with the slow model.
- **Printing requests.** The compiler checks that no code under the lock can print one. That a panic in printing costs only that step's text, and that a timeout or a cancel names the right thread, are tested by example (tests/stacks.tests) and on random calls (tests/impatient.tests).
- **Which error a call gets,** which of several cycles is broken first, that serving does end, and that queued calls stay in order, are tested on random sequences of events. Those are compared with a slow model (tests/model.tests), and with the version from before the tuning (tests/same_as_plain.tests), which has no posts.
- **Serving between frames** is tested by example, and on random calls and posts (tests/serving.tests). That's stopping when the time is up, always answering one, and letting a home on the same core run.
- That a retry can lose every time, and that lenient own code doesn't, are tested by example (tests/retrying.tests).
- When a thread pauses and for how long, that a time limit or a cancel ends the pause, and when a thread spins, are tested by example.
- The wording of stacks and errors, what errors cost in a long chain, and that routing a call allocates nothing, are tested by example.
