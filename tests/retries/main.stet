// Cancels a thread that repeats a call which ends without a wait. A simulated task isn't made to
// take turns as a real one is, so test/real_threads.sh runs this.

import broker { Broker, Call, Calls, Home, NoObjects, Object, Resident }
import cores
import tasks

// How the call ends each time. The first two are for an object on the caller's own thread.
type Ending = reply | refusal | ended_thread | deadlock

data Answerer {}

Answerer is Resident<Ending, Int> {
  fn answer(edit self, edit call: Call<Ending, Int>, take ending: Ending) -> Int {
    if ending is :refusal { fail call.refusal("not today") }
    0
  }
}

fn repeat_until_canceled(edit home: Home<Ending, Int>, target: Object, ending: Ending) {
  var answerer = Answerer {}
  end = Clock.monotonic() + 20s
  while Clock.monotonic() < end {
    _ = home.ask(edit answerer, target, ending) catch error {
      if error.reason is :canceled { return }
      0
    }
  }

  panic("the cancel never arrived")
}

// Waits for a call that the caller never serves, so each of the caller's own closes a cycle.
fn get_in_the_way(edit home: Home<Ending, Int>, target: Object) {
  var nobody = NoObjects {}
  loop {
    _ = home.ask(edit nobody, target, :reply) catch error {
      if error.reason is :thread_ended { return }
      0
    }
  }
}

fn run(ending: Ending) {
  var layout = broker.new_layout()
  threads = ["caller", "other"].map(name => layout.add_thread(name))
  objects = threads.map(thread => layout.add_object("answerer", thread))
  target = objects[if ending is :reply | :refusal { 0 } else { 1 }]
  with Calls = Broker<Ending, Int>.new(layout) {
    cores.each(2, number => broker.enter(threads[number], (edit home: Home<Ending, Int>) => {
      if number == 0 {
        _ = tasks.sleep(50ms)  // This lets the other thread's chain be the older.
        tasks.cancel_when(
          () => repeat_until_canceled(edit home, target, ending),
          () => { _ = tasks.sleep(100ms) },
        )
      } else if ending is :deadlock {
        get_in_the_way(edit home, objects[0])
      }
    }))
  }
}

fn main() {
  for ending in Ending.all { run(ending) }
}
