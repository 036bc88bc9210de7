// Has things go wrong at the far end of a long chain of calls.

import broker { Broker, Call, CallError, Calls, Home, Object, Resident }
import cores
import sim
import tasks

// The ways for an error to begin, without a search for a cycle.
type Mishap = refusal | ended_thread | out_of_time_already | time_runs_out

// This calls itself as often as its request says. Then it has its mishap, and replies with the
// bytes that took. `gone` is on a thread that has ended, and `absent` on one that never begins.
type Diver { mishap: Mishap, gone: Object, absent: Object }

Diver is Resident<Int, Int> {
  fn answer(edit self, edit call: Call<Int, Int>, take left: Int) -> Int {
    itself = call.target
    if left > 0 { return call.ask(edit self, itself, left - 1) }
    sim.bytes_allocated(() => expect @stumble(edit call) fails _)
  }
}

fn Diver.stumble(edit self, edit call: Call<Int, Int>) -> Int {
  gone = @gone
  absent = @absent
  match @mishap {
    :refusal => fail call.refusal("too deep")
    :ended_thread => call.ask(edit self, gone, 0)
    :out_of_time_already => tasks.limit_waits(0s, () => call.ask(edit self, absent, 0))
    :time_runs_out => tasks.limit_waits(1s, () => call.ask(edit self, absent, 0))
  }
}

// Every level of a chain may have an error of its own, so they would add up to its length squared.
test "an error costs no more in a very long chain than in a long one" {
  mishap = each(Mishap.all)
  var layout = broker.new_layout()
  objects = ["diver", "gone", "absent"].map(name => {
    thread = layout.add_thread(name)
    layout.add_object(name, thread)
  })

  with Calls = Broker<Int, Int>.new(layout) {
    broker.enter(objects[1].home, (edit _home: Home<Int, Int>) => {})
    broker.enter(objects[0].home, (edit home: Home<Int, Int>) => {
      var diver = Diver { mishap, gone: objects[1], absent: objects[2] }
      bytes = [200, 1000].map(depth => home.ask(edit diver, objects[0], depth))
      expect bytes[1] < 2 * bytes[0]
    })
  }
}

// What each call does once the one that it made has returned.
type WayBack = reply | refuse | ask_again

// This calls itself as often as its request says, and then keeps its thread busy for a minute.
data Plodder { way_back: WayBack }

Plodder is Resident<Int, Int> {
  fn answer(edit self, edit call: Call<Int, Int>, take left: Int) -> Int {
    if left == 0 {
      _ = tasks.sleep(2s)
      sim.block_core(60s)
      return 7
    }

    itself = call.target
    reply = call.ask(edit self, itself, left - 1) catch _ { 0 }
    match @way_back {
      :reply => reply
      :refuse => fail call.refusal("too late")
      :ask_again => call.ask(edit self, itself, 0)
    }
  }
}

fn plod(edit home: Home<Int, Int>, object: Object, way_back: WayBack, why: broker.Reason) {
  var plodder = Plodder { way_back }
  reply = home.ask(edit plodder, object, 1500) catch error {
    expect way_back is not :reply
    expect error.reason == if way_back is :refuse { :refused("too late") } else { why }
    return
  }

  expect way_back is :reply and reply == 7
}

test "a long chain that's far past a time limit or a cancel returns, and its thread lives on" {
  way_back = each(WayBack.all)
  why: broker.Reason = each(:timed_out, :canceled)
  var layout = broker.new_layout()
  thread = layout.add_thread("plodder")
  object = layout.add_object("plodder", thread)
  with Calls = Broker<Int, Int>.new(layout) {
    broker.enter(thread, (edit home: Home<Int, Int>) => if why is :timed_out {
      tasks.limit_waits(1s, () => plod(edit home, object, way_back, why))
    } else {
      tasks.cancel_when(() => plod(edit home, object, way_back, why), () => { _ = tasks.sleep(1s) })
    })
  }
}

// Two of these call each other as often as the request says. The last one panics, which fails all
// of the other's calls at once.
type Juggler { partner: Object, steps: Size }

Juggler is Resident<Int, Int> {
  fn answer(edit self, edit call: Call<Int, Int>, take left: Int) -> Int {
    if left == 0 { panic("dropped") }
    call.ask(edit self, @partner, left - 1) catch error {
      expect error.reason == :thread_ended and error.stack.steps.size == @steps
      expect error.stack.steps[left].code == "near.{left}"
      fail error
    }
  }
}

fn bytes_to_drop(depth: Size) -> Int {
  var layout = broker.new_layout()
  objects = ["near", "far"].map(name => {
    thread = layout.add_thread(name)
    layout.add_object(name, thread)
  })

  with Calls = Broker<Int, Int>.new(layout) {
    sim.bytes_allocated(() => cores.each(2, number => {
      broker.enter(objects[number].home, (edit home: Home<Int, Int>) => {
        var juggler = Juggler { partner: objects[1 - number], steps: depth + 2 }
        if number == 1 { return home.serve(edit juggler) }
        expect home.ask(edit juggler, objects[1], depth) fails CallError {
          reason: :thread_ended,
          ..,
        }
      }) catch _ {
        expect number == 1
      }
    }))
  }
}

test "when a thread ends in a long chain, its callers' errors cost no more than the chain" {
  sim.allow_panics(2)
  expect bytes_to_drop(1000) < 10 * bytes_to_drop(200)
}

// A large request, which can't be printed.
data Parcel { left: Int, contents: List<u8> }

Parcel is Shown {
  fn text(self) -> Text { panic("the parcel can't be printed") }
}

// This passes a parcel to itself as often as that says, and refuses each one on the way back.
data Courier {}

Courier is Resident<Parcel, Int> {
  fn answer(edit self, edit call: Call<Parcel, Int>, take parcel: Parcel) -> Int {
    itself = call.target
    if parcel.left > 0 {
      expect call.ask(edit self, itself, Parcel { ..parcel, left: parcel.left - 1 }) fails _
    }

    fail call.refusal("not known here")
  }
}

test "a request isn't copied and printed again for each error that it's in" {
  (depth, size) = (300, 100_000)
  sim.allow_panics(2 * depth)
  var layout = broker.new_layout()
  thread = layout.add_thread("depot")
  object = layout.add_object("courier", thread)
  with Calls = Broker<Parcel, Int>.new(layout) {
    bytes = sim.bytes_allocated(() => broker.enter(thread, (edit home: Home<Parcel, Int>) => {
      var courier = Courier {}
      parcel = Parcel { left: depth - 1, contents: List.filled(size, u8(0)) }
      expect home.ask(edit courier, object, parcel) fails error
        and error.stack.steps[0].code == "courier.(unprintable request)"
    }))

    expect bytes < 20 * depth * size
  }
}
