// Has a feed lose deadlocks again and again, and times its errors.

import broker { Broker, Call, CallError, Calls, Home, NoObjects, Object, Resident }
import cores
import sim
import tasks

// `cross` holds its object until the next whole second, and then calls the other one.
type Request = cross | touch | refuse

type Crosser { other: Object, start: MonotonicTime }

Crosser is Resident<Request, Int> {
  fn answer(edit self, edit call: Call<Request, Int>, take request: Request) -> Int {
    if request is :touch { return 0 }
    if request is :refuse { fail call.refusal("not today") }
    _ = tasks.sleep(1s - into_second(@start))

    // allow(may-not-terminate): `touch` makes no calls.
    call.ask(edit self, @other, :touch)
  }
}

fn into_second(start: MonotonicTime) -> Duration {
  Duration.from_ms((Clock.monotonic() - start).ms() % 1000)
}

// Runs `lose_four` on a feed's thread, with an object to send `cross` to. An operator's older
// chain crosses the other way in each of the first four seconds.
fn run_feed(scene: Scene) {
  sim.set_max_delay(0ms)
  var layout = broker.new_layout()
  threads = ["left", "right", "operator", "feed"].map(name => layout.add_thread(name))
  objects = [layout.add_object("left", threads[0]), layout.add_object("right", threads[1])]
  if scene is :has_object { _ = layout.add_object("ticker", threads[3]) }
  other_feeds = List.filled_by(11, _ => layout.add_thread("other feed"))

  start = Clock.monotonic()
  with Calls = Broker<Request, Int>.new(layout) {
    // The simulated clock counts milliseconds, so have eleven other feeds make the pause longer.
    // They're ended first, or serving would wait for them.
    for other in other_feeds {
      Calls<Request, Int>.end_thread(other)
      _ = Calls<Request, Int>.begin_pause(other)
    }

    cores.each(
      4,
      number => broker.enter(threads[number], (edit home: Home<Request, Int>) => {
        var crosser = Crosser { other: objects[1 - number % 2], start }
        match number {
          0 | 1 => home.serve(edit crosser)
          2 => for _ in 0..4 { _ = home.ask(edit crosser, objects[0], :cross) }
          else => lose_four(edit home, objects[1], start, scene)
        }
      }) catch tasks.StopReport(_) {
        expect number == 3 and scene is :stop
      },
    )

    // However the pause ended, the feed no longer counts toward the next one's length.
    expect Calls<Request, Int>.begin_pause(threads[2]) == 3ms
  }
}

// `delay` is how late the second error comes. A time limit, a cancel or a panic comes 1 ms into the
// pause.
table Scene   | delay: Duration {
  undisturbed | 3ms
  has_object  | 0s
  time_limit  | 1ms
  cancel      | 1ms
  stop        | 1ms
}

fn lose_four(edit home: Home<Request, Int>, target: Object, start: MonotonicTime, scene: Scene) {
  // Other errors don't count as losses.
  var nobody = NoObjects {}
  for _ in 0..2 {
    expect home.ask(edit nobody, target, :refuse) fails CallError { reason: :refused(_), .. }
  }

  expect lose(edit home, target, start) == 0s
  delay = match scene {
    :undisturbed | :has_object => lose(edit home, target, start)
    :time_limit => tasks.limit_waits(1s + 1ms, () => lose(edit home, target, start))
    :cancel => tasks.race(() => lose(edit home, target, start), () => Timer.sleep(1s + 1ms)).0
    :stop => tasks.race(() => lose(edit home, target, start), () => panic_after(1s + 1ms)).0
  }

  expect delay == scene.delay

  // It doesn't pause again until it has had a reply.
  expect lose(edit home, target, start) == 0s
  expect home.ask(edit nobody, target, :touch) == 0
  expect lose(edit home, target, start) == if scene is :has_object { 0s } else { 3ms }
}

fn panic_after(duration: Duration) {
  _ = tasks.sleep(duration)
  panic("a helper has a bug")
}

// Loses a deadlock at the next whole second, and returns how long after that its error came.
fn lose(edit home: Home<Request, Int>, target: Object, start: MonotonicTime) -> Duration {
  var nobody = NoObjects {}
  _ = tasks.sleep(500ms)
  due = start + 1s * ((Clock.monotonic() - start).seconds() + 1)
  expect home.ask(edit nobody, target, :cross) fails CallError { reason: :deadlock([_, _]), .. }
  Clock.monotonic() - due
}

test "a feed's second deadlock in a row is reported late, unless an object lives on its thread" {
  run_feed(each(:undisturbed, :has_object))
}

test "a time limit or a cancel ends a pause early, with the same error" {
  run_feed(each(:time_limit, :cancel))
}

test "a thread that's stopped in its pause doesn't make later pauses longer" {
  sim.allow_panics(1)
  run_feed(:stop)
}
