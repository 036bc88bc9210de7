// Has a feed lose deadlocks again and again, and times its errors.

import broker { Broker, Call, Calls, Home, NoObjects, Object, Resident }
import cores
import sim
import tasks

// `cross` holds its object until the next whole second, and then calls the other one.
type Request = cross | touch

type Crosser { other: Object, start: MonotonicTime }

Crosser is Resident<Request, Int> {
  fn answer(edit self, edit call: Call<Request, Int>, take request: Request) -> Int {
    if request is :touch { return 0 }
    _ = tasks.sleep(1s - into_second(@start))

    // allow(may-not-terminate): `touch` makes no calls.
    call.ask(edit self, @other, :touch)
  }
}

fn into_second(start: MonotonicTime) -> Duration {
  Duration.from_ms((Clock.monotonic() - start).ms() % 1000)
}

// Returns, for each of three deadlocks, whether its error came late.
fn lose_three(edit home: Home<Request, Int>, target: Object, start: MonotonicTime) -> List<Bool> {
  var nobody = NoObjects {}, were_late = List<Bool>()
  for second in 1..=3 {
    _ = tasks.sleep(500ms)
    expect home.ask(edit nobody, target, :cross) fails broker.CallError { reason: :deadlock(_), .. }
    delay = Clock.monotonic() - start - 1s * second
    expect 0s <= delay <= 4ms
    were_late.push(delay > 0s)
  }

  were_late
}

test "a feed's second deadlock in a row is reported late, unless an object lives on its thread" {
  sim.set_max_delay(0ms)
  has_object = each(false, true)
  var layout = broker.new_layout()
  threads = ["left", "right", "operator", "feed"].map(name => layout.add_thread(name))
  objects = [layout.add_object("left", threads[0]), layout.add_object("right", threads[1])]
  if has_object { _ = layout.add_object("ticker", threads[3]) }

  start = Clock.monotonic()
  with Calls = Broker<Request, Int>.new(layout) {
    cores.each(4, number => broker.enter(threads[number], (edit home: Home<Request, Int>) => {
      var crosser = Crosser { other: objects[1 - number % 2], start }
      match number {
        0 | 1 => home.serve(edit crosser)
        2 => for _ in 0..3 { _ = home.ask(edit crosser, objects[0], :cross) }
        else => expect lose_three(edit home, objects[1], start) == [false, not has_object, false]
      }
    }))
  }
}
