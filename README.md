# broker
This package is for programs whose objects are each safe on only one thread, but have to call one another. In a sports graphics system, say, the scoreboard asks the renderer to redraw, and the renderer calls back for the score.

The broker carries each call to its object's *home* thread, and the caller waits for the reply. Every call is tagged with the *chain* of calls that caused it. A waiting thread answers the callbacks of its own chain, while unrelated calls wait their turn. If chains block each other, the youngest fails with an explanation.

## Calling an object on another thread
Add the package to your program with `stet add DIR studio/broker`, where DIR is this folder. Then write `may use Clock, tasks`, indented, below its entry in package.stet.

In this program, the render thread reports a goal. The scoreboard answers by asking for a redraw, which gets through although the render thread is still waiting.

```stet
import cores
import studio/broker { Broker, Calls, Object, Resident }

type Request = goal | score | redraw
type Call = broker.Call<Request, Int>
type Home = broker.Home<Request, Int>

type Scoreboard { renderer: Object, goals: Int = 0 }
type Renderer { scoreboard: Object }

Scoreboard is Resident<Request, Int> {
  fn answer(edit self, edit call: Call, take request: Request) -> Int {
    if request is :score { return @goals }
    @goals += 1

    // allow(may-not-terminate): a redraw only asks for the score.
    call.ask(edit self, @renderer, :redraw)  // `edit self` lets callbacks in.
  }
}

Renderer is Resident<Request, Int> {
  fn answer(edit self, edit call: Call, take _request: Request) -> Int {
    Console.print("{call.stack()}")

    // allow(may-not-terminate): `score` makes no calls.
    call.ask(edit self, @scoreboard, :score)
  }
}

fn main() {
  var layout = broker.new_layout()
  threads = [layout.add_thread("score"), layout.add_thread("render")]
  scoreboard = layout.add_object("scoreboard", threads[0])
  renderer = layout.add_object("renderer", threads[1], :no_reentry)

  with Calls = Broker<Request, Int>.new(layout) {
    cores.each(2, number => broker.enter(threads[number], (edit home: Home) => {
      if number == 0 {
        var state = Scoreboard { renderer }
        home.serve(edit state)
      } else {
        var state = Renderer { scoreboard }
        goals = home.ask(edit state, scoreboard, :goal)
        Console.print("{goals} on air")
      }
    }))
  }
}
```
```text
chain 1:
  at renderer.redraw on thread render
  at scoreboard.goal on thread score
  at thread render's own code
1 on air
```

A program takes four steps, as this one does.

1. It makes a layout, which names the threads and the objects that live on each.
2. It gives each thread a `Resident`, which holds the state of that thread's objects and answers their requests. If there are several objects, `call.target` says which was called. A thread with none passes a `broker.NoObjects`.
3. It provides a `Broker`, and has each thread call `broker.enter` once. Make the resident inside `enter`, where no other thread can reach it.
4. A thread's own code begins a chain with `home.ask`, and an object continues one with `call.ask`. A thread with nothing to ask calls `home.serve`, which answers requests until none is left and every thread has ended or is idle in `serve` too.

A thread with a loop of its own, such as a renderer between frames, can serve in two other ways. `home.serve_pending(edit state)` answers the requests that are waiting now. `home.serve_for(edit state, 16ms)` answers them until the time is up, and then finishes the one that it has started. If any is waiting, it answers one even with no time.

Requests and replies are copied on their way, so put a large one in a `Frozen`. Stacks print each request, so give its type a line for `Shown` if it's long or private.

For a larger example, with a call that waits its turn and a deadlock, run `stet build demo/main.stet -o tmp/demo && tmp/demo`.

## Choosing what may interrupt an object
Each object has a *policy*, which says what may run on its thread while it waits for a reply. A thread's own code has one too, for when it's in `home.ask`. Pass them to `add_object` and `add_thread`.

| Policy | What it lets run |
|-|-|
| `:own_chain`, the default | The calls of its own chain |
| `:no_reentry` | The calls of its own chain that are for other objects |
| `:any_chain`, which is called *lenient* | Every call and post |

A request only starts if everything that's in progress on its thread allows it. Whatever is let in may change the resident, so leave that consistent before you ask.

## When a call fails
A call returns its reply, or fails with a `CallError`. Its `stack` lists the calls that led to it, and its `had_started` is false if the object never saw the request. Its `reason` is one of these.

| Reason | What happened |
|-|-|
| `:refused` | The object answered with `fail call.refusal("why")`. |
| `:deadlock` | Chains blocked each other, and this one was the youngest. |
| `:reentry` | The call came back to a `:no_reentry` object. |
| `:thread_ended` | The object's thread left `enter`, or was stopped by a panic or a limit. A panic in an object ends only its own thread, whose `enter` then fails. |
| `:timed_out`, `:canceled` | A caller ran out of time or was canceled, and the error names its thread. There's no time limit unless you put `tasks.limit_waits` around `ask`. |

A deadlock is found as it forms, with no timer, and its error reads like this:
```text
deadlock: chain 4 fails, as the youngest of these
chain 4:
  at clock.minute on thread time
  at renderer.redraw on thread render
  at thread feed's own code
  is deferred by clock.stop on thread time, in chain 3
chain 3:
  at renderer.redraw on thread render
  at clock.stop on thread time
  at thread operator's own code
  is deferred by renderer.redraw on thread render, in chain 4
```
To retry, let the error pass up to `home.ask`, and call `serve_pending` before you ask again. Until then, your chain or your thread is still in the older one's way.

## Posting when you need no reply
The goal above waits for its redraw, so under load it could lose a deadlock after the score has changed, and a retry would count it twice. When you only have something to tell, *post* it instead:

```stet fragment
_ = call.post(@renderer, :redraw, key: 1) catch error { Log.line("no redraw: {error}") }
```
`call.post` and `home.post` return at once. The post begins a new chain, and waits in one line with the calls for its object's thread, so that thread has to serve. The object answers it as it would a call, and the reply is dropped.

If a post with the same `key` is still waiting for that object, it takes the new request, so a burst of goals leaves one redraw. The result says whether yours was `:accepted` or `:merged`. An object has room for 1,000 waiting posts, unless you pass another `room` to `add_object`. Posting fails with `:no_room` if that's full, and you should then sleep or serve before you try again. It fails with `:thread_ended` if the object's thread has ended.

An accepted post fails if its object answers with an error, or its thread ends first. Only `broker.take_failures<Request, Reply>()` reports that, so call it now and then, and once more after the threads have ended. It returns the oldest 1,000 `errors` since it was last called, and `not_kept` counts the rest.

`call.post_urgent` and `home.post_urgent` go ahead of every call and ordinary post that's waiting on the object's thread, though the policies still apply. Urgent posts have no key, and each object has a second room for them. A thread runs at most one post of each kind at a time.

## Rare limits
- A retry is a new chain, and so it can lose every deadlock while other threads stay busy. The cure is to make the caller's own code lenient, as in `layout.add_thread("render", :any_chain)`, so that it answers the other chains while it waits.
- A thread with no objects that keeps losing deadlocks is told up to 4 ms late, so that other callers get through.
- A time limit or a cancel also fails the calls made by whatever the thread is serving, posts included.
- The broker sees only its own waits. A call to a thread that's never entered, or never serves, waits until its time limit, or forever.
- Unless a thread's own code is lenient, its call overtakes its earlier post to its own object, even an urgent one.
- An urgent post fails for a deadlock if it asks an object whose call it overtook, so its request should carry what it needs.
- A steady stream of urgent posts holds the thread's other work back for as long as it lasts, so keep them for what's rare.
- Parallel loops use one core inside `enter`.
- An error may keep only the newest 100 steps of its stack, and then `stack.is_partial` is true. `call.stack()` has them all.
- Endless callbacks run a thread out of stack. A chain of 100,000 callbacks that each ask a `:no_reentry` neighbor takes over ten seconds.

NOTES.md has the finer rules.

## Speed
Each running call reuses one reply slot, so round trips allocate nothing of their own after the first few. These times are from the programs in bench/, on four virtual Xeon cores.

| Work | Time |
|-|-|
| A call on the same thread | 0.2 µs |
| A round trip to another thread | 0.8 µs |
| The same with a callback | 1.6 µs |
| A round trip while another pair of threads is busy | 3 µs |
| A post | 0.2 µs, or up to 1 µs behind a million others |

A broker has one lock, and is quickest with one chain in progress, so give unrelated groups of threads a broker each. A waiting thread spins for up to about 50 µs before it sleeps, so each busy home keeps a core busy.

## What's proved
The proofs cover the decisions that the broker makes under its lock, for any layout and in whatever order the threads act. src/rules.stet defines their terms.

- **Objects stay on their threads.** A thread is only given calls and posts for its own objects, or the outcome of its own last call.
- **Nothing is interrupted against its policy.** A call or a post only starts if everything in progress on its thread allows it. A thread has at most one ordinary and one urgent post in progress, and no ordinary post starts on top of an urgent one.
- **Work that may start does start.** A thread that looks for work gets some if those rules allow any, and of the calls it takes the first in its queue that's allowed. It's only told to sleep if it has nothing to do, and when work comes, the broker wakes it or has the sender do so.
- **Chains are true.** A call carries its caller's chain, and two calls in progress share a chain just when they have the same cause. A new chain is the youngest.
- **A call has one outcome.** It starts at most once, as it was sent, and is never dropped while it waits. Its caller gets what that run ended with, or else an error from the broker.
- **No deadlock is missed or made up.** Calls are never left waiting in a cycle, and a call only fails to break one if the cycle is real and the call is in its youngest chain. The pause after a deadlock is never chosen to be over 4 ms.
- **No post is lost.** Every accepted post is counted as waiting, running, answered or failed. It starts at most once, with its newest request, and an error that its object answers with is kept or counted.
- **Posts merge and are turned down as described.** A post merges just when one with its key is waiting for its object. It's turned down just when its object's thread has ended, or it doesn't merge and its room is full. Before any other answer, it asks whether that thread has been stopped.
- **Posts keep their order.** Those of each kind start in the order that they were accepted. An urgent one that may start is the next thing that its thread is given, unless that thread has just been canceled, run out of time or been told to stop serving.
- **Endings strand nobody.** When a thread ends, no call or post is left waiting for it, and later ones fail. Serving only ends if nothing is waiting or running, and every thread is serving or has ended.

The proofs say what a thread is told to do, and not that it does so or that an object returns. They assume that the broker's own code returns. They also rely on checks that are made on every call, such as that the object is from this broker's layout and that no call is given two outcomes.

They're for the request and reply types in this folder. Your program's `stet prove` or `stet release` checks the main ones again for its own types, which takes a minute or two the first time.

## What's only tested
- **The threads' side of the lock** is tested on simulated threads, and by test/real_threads.sh on real ones. That includes getting each request, answer, time limit and thread's end to the broker's records unchanged, sleeping and waking, panics, and truly telling whether a thread has been stopped.
- **The remaining choices** are compared on random events with a slow model (tests/model.tests), and with the broker from before its tuning (tests/plain/). Those are the order of waiting calls and their place among posts, which error each call or post gets, which of several cycles is broken first, that a thread's end fails no unrelated call, and that serving does end.
- **The rest of the interface** is tested by example, and partly on random requests. That covers the rooms that a layout gives, marking a post as urgent, taking failures, `serve_for` and `serve_pending`, retries, pauses, and the wording of stacks and errors. It also covers requests that can't be printed, and that routing a call allocates nothing.

That the broker's own code never panics, and that its search for cycles ends, are only tested too.
