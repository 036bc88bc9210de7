// Ends a home thread in every way, at every point in its work, and checks that nobody is left
// waiting for it.

import broker { Broker, Call, CallError, Calls, Home, NoObjects, Object, Resident }
import cores
import sim
import tasks
import ./means { means_of_posting }

// What ends the thread, after an hour. A helper is another task in the work around `enter`.
type Ending = time_limit | helper_fails | helper_panics | helper_uses_too_much_memory

// What it's doing by then about a call to its object.
type Activity = not_serving | answering | calling_on

data Broken {}

// This is a thread's only object. It calls `next` if there is one, or else takes two hours.
type Staller { next: Object? }

Staller is Resident<Int, Int> {
  fn answer(edit self, edit call: Call<Int, Int>, take request: Int) -> Int {
    if @next is some(next) { return call.ask(edit self, next, request) }
    _ = tasks.sleep(2h)
    fail call.refusal("too late")
  }
}

fn live(object: Object, next: Object, activity: Activity) {
  broker.enter(object.home, (edit home: Home<Int, Int>) => {
    var staller = Staller { next: if activity is :calling_on { next } else { none } }
    if activity is :not_serving { _ = tasks.sleep(forever) } else { home.serve(edit staller) }
  }) catch _ {}
}

fn help(ending: Ending) fails Broken {
  _ = tasks.sleep(1h)
  match ending {
    :time_limit => {}
    :helper_fails => fail Broken {}
    :helper_panics => panic("a helper has a bug")
    :helper_uses_too_much_memory => expect List.filled(32 << 20, u8(1)).is_empty()
  }
}

fn live_and_end(object: Object, next: Object, activity: Activity, ending: Ending) {
  _ = tasks.isolated(
    limits: tasks.Limits { memory: 16 << 20 },
    () => tasks.all(
      () => tasks.limit_waits(
        if ending is :time_limit { 1h } else { forever },
        () => live(object, next, activity),
      ),
      () => help(ending),
    ),
  ) catch _ {
    return
  }
}

// A time limit or a cancel leaves an object the time to answer.
fn reason_for(ending: Ending, activity: Activity) -> broker.Reason {
  match (ending, activity) {
    (:time_limit | :helper_fails, :answering) => :refused("too late")
    (:time_limit, :calling_on) => :timed_out
    (:helper_fails, :calling_on) => :canceled
    else => :thread_ended
  }
}

test "however a thread ends, its caller is told at once, later calls fail, and serving ends" {
  ending = each(Ending.all)
  activity = each(Activity.all)
  sim.allow_panics(1)
  var layout = broker.new_layout()
  threads = ["doomed", "bystander", "caller"].map(name => layout.add_thread(name))
  objects = [layout.add_object("doomed", threads[0]), layout.add_object("next", threads[1])]
  start = Clock.monotonic()
  with Calls = Broker<Int, Int>.new(layout) {
    cores.each(3, number => match number {
      0 => live_and_end(objects[0], objects[1], activity, ending)
      1 => broker.enter(threads[1], (edit home: Home<Int, Int>) => {
        var staller = Staller { next: none }
        tasks.limit_waits(9h, () => home.serve(edit staller))
      })
      else => broker.enter(threads[2], (edit home: Home<Int, Int>) => tasks.limit_waits(9h, () => {
        var nobody = NoObjects {}
        expect home.ask(edit nobody, objects[0], 1) fails error
          and error.reason == reason_for(ending, activity)
          and error.had_started == (activity is not :not_serving)
        expect 1h <= Clock.monotonic() - start < 2h
        expect home.ask(edit nobody, objects[0], 2) fails CallError {
          reason: :thread_ended,
          had_started: false,
          ..,
        }
      }))
    })
  }
}

// The doomed thread is on the feed's core, so the feed can post before any other task has run.
test "however a thread ends, the very next post is turned down, and an earlier one fails" {
  (ending, means, earlier) = (each(Ending.all), each(means_of_posting), each(0, 1))
  sim.allow_panics(1)
  var layout = broker.new_layout()
  threads = ["doomed", "feed"].map(name => layout.add_thread(name))
  doomed = layout.add_object("doomed", threads[0], room: 1)
  with Calls = Broker<Int, Int>.new(layout) {
    simulate(only: [], () => broker.enter(threads[1], (edit home: Home<Int, Int>) => {
      for _ in 0..earlier { means.post_from_home(home, doomed, 1) }
      live_and_end(doomed, doomed, :not_serving, ending)
      expect means.post_from_home(home, doomed, 1) fails :thread_ended
    }))

    expect broker.take_failures<Int, Int>().errors.size == earlier
  }
}
