// Uses the package as a program would, with threads that act at the same time.

import broker { Broker, Call, CallError, Calls, Home, Object, Policy, Resident }
import cores
import net { ThisCore }
import sim
import tasks
import ./ledger { Entries, Ledger }

// `visit` passes along a route of objects, by their numbers, and replies with the route's tag.
type Request = visit(Int, List<Size>) | refuse | crash | sleep(Duration)

// Each thread has one of these, which checks the broker's promises from the inside.
type Relay { number: Size, objects: List<Object>, chains: List<Int> = [], tags: List<Int> = [] }

Relay is Resident<Request, Int> {
  fn answer(edit self, edit call: Call<Request, Int>, take request: Request) -> Int {
    expect ThisCore.me() == @number and call.target == @objects[@number]
    match call.target.policy {
      :any_chain => {}
      :own_chain => expect @chains.all(chain => chain == call.chain)
      :no_reentry => expect @chains.is_empty()
    }

    @chains.push(call.chain)
    reply = @act(edit call, request) catch error {
      _ = @chains.pop()
      fail error
    }

    _ = @chains.pop()
    reply
  }
}

fn Relay.act(edit self, edit call: Call<Request, Int>, request: Request) -> Int {
  match request {
    :visit(tag, route) => {
      @tags.push(tag)
      next = @objects[route.first() else return tag]
      call.ask(edit self, next, :visit(tag, copy route[1..]))
    }
    :refuse => fail call.refusal("not today")
    :sleep(duration) => {
      _ = tasks.sleep(duration)
      -1
    }
    :crash => panic("as requested")
  }
}

fn Relay.ask(edit self, edit home: Home<Request, Int>, to: Size, take request: Request) -> Int {
  target = @objects[to]
  home.ask(edit self, target, request)
}

// Makes a call that has to fail.
fn Relay.error(edit self, edit home: Home<Request, Int>, to: Size, request: Request) -> CallError {
  _ = @ask(edit home, to, request) catch error { return error }
  panic("the call should have failed")
}

// Makes `count` threads, named t0 and so on, with an object on each, named o0 and so on.
fn set_up(count: Size, policy: Policy = :own_chain) -> (Broker<Request, Int>, List<Object>) {
  var layout = broker.new_layout(), objects = List<Object>()
  for number in 0..count {
    thread = layout.add_thread("t{number}", policy)
    objects.push(layout.add_object("o{number}", thread, policy))
  }

  (Broker.new(layout), objects)
}

// Runs `body` on each object's thread, in many different orders.
fn on_threads<E: Copy>(
  objects: [Object],
  body: concurrent fn(edit Home<Request, Int>, edit Relay) fails E,
) {
  simulate(only: [], () => cores.each(objects.size, number => {
    broker.enter(objects[number].home, (edit home: Home<Request, Int>) => {
      var relay = Relay { number, objects }
      body(edit home, edit relay)
    })
  }))
}

test "a chain of callbacks crosses three threads and comes back" {
  (calls, objects) = set_up(3)
  with Calls = take calls {
    on_threads(objects, (edit home, edit relay) => {
      if relay.number == 0 {
        expect relay.ask(edit home, 1, :visit(7, [2, 0, 0, 1, 0])) == 7
      }

      home.serve(edit relay)
      expect relay.tags.size == [3, 2, 1][relay.number]
    })
  }
}

test "a refusal reaches the caller, with its stack" {
  (calls, objects) = set_up(2)
  with Calls = take calls {
    on_threads(objects, (edit home, edit relay) => {
      if relay.number == 1 { return home.serve(edit relay) }
      expect "{relay.error(edit home, 1, :refuse)}" == """
        refused: not today
        chain 1:
          at o1.refuse on thread t1
          at thread t0's own code
        """
    })
  }
}

test "a call fails if its thread ends without serving it" {
  (calls, objects) = set_up(2)
  with Calls = take calls {
    on_threads(objects, (edit home, edit relay) => {
      if relay.number == 1 { return }
      error = relay.error(edit home, 1, :refuse)
      expect error.reason == :thread_ended and not error.had_started
    })
  }
}

test "an error that's passed up a chain doesn't say that the outer call never started" {
  (calls, objects) = set_up(2, :no_reentry)
  with Calls = take calls {
    on_threads(objects, (edit home, edit relay) => {
      if relay.number == 1 { return home.serve(edit relay) }
      error = relay.error(edit home, 1, :visit(7, [0, 1]))
      expect error.reason == :reentry and error.had_started
    })
  }
}

test "of two threads that call each other at once, the younger fails and the older is answered" {
  (calls, objects) = set_up(2)
  with Calls = take calls, Ledger = Entries<Entry> {} {
    on_threads(objects, (edit home, edit relay) => {
      reply = relay.ask(edit home, 1 - relay.number, :visit(7, [])) catch error {
        expect error.reason is :deadlock([younger, older])
          and (younger.waiting.chain, older.waiting.chain) == (2, 1)
        home.serve(edit relay)
        return Ledger<Entry>.add(:failed(relay.tags.size))
      }

      Ledger<Entry>.add(:replied(reply))
    })

    expect Set.of(Ledger<Entry>.all()) == Set.of([Entry.failed(1), :replied(7)])
  }
}

type Entry = replied(Int) | failed(Int) | said_to_have_run(Int) | ran(Int)

type Stop = Int where 0 <= it < 3
type Route = List<Stop> where it.size <= 4
data Trip { from: Stop, to: Stop, route: Route }
type Trips = List<Trip> where it.size <= 8

test "when every thread calls at once, each call gets its own outcome and runs at most once" (
  policy: Policy,
  trips: Trips,
) {
  (calls, objects) = set_up(3, policy)
  with Calls = take calls, Ledger = Entries<Entry> {} {
    on_threads(objects, (edit home, edit relay) => {
      for tag, trip in trips {
        if trip.from != relay.number { continue }
        reply = relay.ask(
          edit home,
          trip.to,
          :visit(tag, trip.route.map(stop => Size(stop))),
        ) catch error {
          expect policy is not :any_chain
          expect error.reason is :deadlock(_)
            or (error.reason is :reentry and policy is :no_reentry)

          // Each step that led to the failed call was run, and that call itself wasn't.
          for _ in 0..error.stack.steps.size - 2 { Ledger<Entry>.add(:said_to_have_run(tag)) }
          continue
        }

        expect reply == tag
        for _ in 0..=trip.route.size { Ledger<Entry>.add(:said_to_have_run(tag)) }
      }

      home.serve(edit relay)
      for tag in relay.tags { Ledger<Entry>.add(:ran(tag)) }
    })

    entries = Ledger<Entry>.all()
    for tag in 0..trips.size {
      expect entries.count(each => each == :ran(tag))
        == entries.count(each => each == :said_to_have_run(tag))
    }
  }
}

test "an object's panic fails its caller and its own thread, and the other threads go on" {
  sim.allow_panics(1)
  (calls, objects) = set_up(3)
  with Calls = take calls {
    cores.each(3, number => {
      broker.enter(objects[number].home, (edit home: Home<Request, Int>) => {
        var relay = Relay { number, objects }
        if number != 0 { return home.serve(edit relay) }
        error = relay.error(edit home, 1, :crash)
        expect error.reason == :thread_ended and error.had_started
        expect relay.ask(edit home, 2, :visit(7, [])) == 7
      }) catch tasks.StopReport(_) {
        expect number == 1
        return
      }

      expect number != 1
    })
  }
}

test "a call fails if the work around its thread's `enter` is stopped" {
  sim.allow_panics(1)
  (calls, objects) = set_up(2)
  with Calls = take calls {
    cores.each(2, number => if number == 0 {
      broker.enter(objects[0].home, (edit home: Home<Request, Int>) => {
        var relay = Relay { number, objects }
        error = tasks.limit_waits(3h, () => relay.error(edit home, 1, :sleep(2h)))
        expect error.reason == :thread_ended and error.had_started
      })
    } else {
      expect tasks.isolated(
        () => tasks.all(
          () => broker.enter(objects[1].home, (edit home: Home<Request, Int>) => {
            var relay = Relay { number, objects }
            home.serve(edit relay)
          }),
          () => {
            _ = tasks.sleep(1h)
            panic("a helper has a bug")
          },
        )
      ) fails tasks.StopReport { .. }
    })
  }
}

test "a home can't be entered twice, or through another broker" {
  (calls, objects) = set_up(1)
  (_, strangers) = set_up(1)
  with Calls = take calls {
    broker.enter(objects[0].home, do_nothing)
    expect broker.enter(objects[0].home, do_nothing) fails :already_entered
    expect broker.enter(strangers[0].home, do_nothing) fails :other_layout
  }
}

fn do_nothing(edit _home: Home<Request, Int>) {}

test "a call that outlasts its time limit fails, and the next call gets its own reply" {
  (calls, objects) = set_up(2)
  with Calls = take calls {
    on_threads(objects, (edit home, edit relay) => {
      if relay.number == 1 { return home.serve(edit relay) }
      error = tasks.limit_waits(1h, () => relay.error(edit home, 1, :sleep(2h)))
      expect error.reason == :timed_out and error.had_started
      expect relay.ask(edit home, 1, :visit(7, [0])) == 7
    })
  }
}

test "a caller that's already out of time sends nothing" {
  (calls, objects) = set_up(2)
  with Calls = take calls {
    on_threads(objects, (edit home, edit relay) => {
      error = tasks.limit_waits(0s, () => relay.error(edit home, 1, :visit(7, [])))
      expect error.reason == :timed_out and not error.had_started
      home.serve(edit relay)
      expect relay.tags.is_empty()
    })
  }
}

data Broken {}

test "when one thread fails, the others stop calling and serving" {
  // The fourth thread never begins, so only the cancel can end these waits.
  (calls, objects) = set_up(4)
  with Calls = take calls {
    expect on_threads(objects[..3], (edit home, edit relay) => match relay.number {
      0 => expect home.ask(edit relay, objects[3], :refuse) fails CallError {
        reason: :canceled,
        ..,
      }
      1 => expect home.serve(edit relay) fails :by_sibling
      else => {
        _ = tasks.sleep(1h)
        fail Broken {}
      }
    }) fails Broken {}
  }
}

test "a thread with a loop of its own serves calls between its steps" {
  (calls, objects) = set_up(2)
  with Calls = take calls {
    on_threads(objects, (edit home, edit relay) => {
      if relay.number == 0 {
        for tag in 0..3 { expect relay.ask(edit home, 1, :visit(tag, [0])) == tag }
        return
      }

      start = Clock.monotonic()
      home.serve_for(edit relay, 1h)
      expect relay.tags == [0, 1, 2] and 1h <= Clock.monotonic() - start < 2h
      expect tasks.limit_waits(1s, () => home.serve_for(edit relay, forever)) fails :timed_out
    })
  }
}

test "`serve_pending` answers the calls that are waiting, and no others" {
  (calls, objects) = set_up(3)
  with Calls = take calls {
    on_threads(objects, (edit home, edit relay) => {
      if relay.number != 0 {
        expect relay.ask(edit home, 0, :visit(7, [])) == 7
        expect relay.error(edit home, 0, :visit(8, [])).reason == :thread_ended
        return
      }

      _ = tasks.sleep(1h)
      home.serve_pending(edit relay)
      expect relay.tags == [7, 7]
    })
  }
}

test "a reply that's ready when time runs out is still delivered" {
  (calls, objects) = set_up(1)
  with Calls = take calls {
    on_threads(objects, (edit home, edit relay) => {
      expect tasks.limit_waits(1h, () => relay.ask(edit home, 0, :sleep(2h))) == -1
    })
  }
}

test "a call to another layout's object panics, and isn't given to one with the same number" {
  sim.allow_panics(1)
  (calls, objects) = set_up(1)
  (_, strangers) = set_up(1)
  with Calls = take calls {
    expect broker.enter(objects[0].home, (edit home: Home<Request, Int>) => {
      var nobody = broker.NoObjects {}
      _ = home.ask(edit nobody, strangers[0], :refuse)
    }) fails tasks.StopReport { .. }
  }
}

// A thread only spins once it has made some dozens of calls.
fn Relay.warm_up(edit self, edit home: Home<Request, Int>, partner: Size) {
  for tag in 0..60 {
    expect @ask(edit home, partner, :visit(tag, [@number])) == tag
  }
}

test "threads that have been busy still notice a time limit, and still end" {
  (calls, objects) = set_up(2)
  with Calls = take calls {
    on_threads(objects, (edit home, edit relay) => {
      if relay.number == 1 { return home.serve(edit relay) }
      relay.warm_up(edit home, 1)
      error = tasks.limit_waits(1h, () => relay.error(edit home, 1, :sleep(2h)))
      expect error.reason == :timed_out and error.had_started
      relay.warm_up(edit home, 1)
    })
  }
}

test "a thread's own code can call again after it has served, however that ended" {
  (calls, objects) = set_up(2)
  with Calls = take calls {
    on_threads(objects, (edit home, edit relay) => {
      if relay.number == 1 {
        _ = tasks.sleep(2h)
        for _ in 0..2 { home.serve(edit relay) }
        expect relay.tags == [7, 8]
        return
      }

      expect tasks.limit_waits(1h, () => home.serve(edit relay)) fails :timed_out
      _ = tasks.sleep(2h)
      expect relay.ask(edit home, 1, :visit(7, [])) == 7
      home.serve(edit relay)
      expect relay.ask(edit home, 1, :visit(8, [])) == 8
    })
  }
}

test "a serving thread that's out of time finishes its call, and starts no other" {
  (calls, objects) = set_up(3)
  with Calls = take calls {
    on_threads(objects, (edit home, edit relay) => match relay.number {
      0 => expect tasks.limit_waits(2h, () => home.serve(edit relay)) fails :timed_out
      1 => expect relay.ask(edit home, 0, :sleep(3h)) == -1
      else => {
        _ = tasks.sleep(1h)
        error = relay.error(edit home, 0, :visit(7, []))
        expect error.reason == :thread_ended and not error.had_started
      }
    })
  }
}

test "a reply isn't lost if its thread is stopped before it can wake the caller" {
  sim.allow_panics(1)
  (calls, objects) = set_up(2)
  with Calls = take calls {
    cores.each(2, number => {
      thread = objects[number].home
      broker.enter(thread, (edit home: Home<Request, Int>) => {
        var relay = Relay { number, objects }
        if number == 0 {
          expect relay.ask(edit home, 1, :refuse) == 7
          return
        }

        // These are the moves of `serve`, without the wakes that follow them.
        _ = tasks.sleep(1h)
        _started = Calls<Request, Int>.poll(thread)
        _finished = Calls<Request, Int>.finish_and_poll(thread, :replied(7))
        panic("stopped")
      }) catch tasks.StopReport(_) {
        expect number == 1
      }
    })
  }
}
