// Cancels a thread that repeats a call which ends without a wait. A simulated task isn't made to
// take turns as a real one is, so test/real_threads.sh runs this.

import broker { Broker, Calls, Home, NoObjects, Object }
import tasks

fn repeat_until_canceled(edit home: Home<Int, Int>, target: Object) {
  var nobody = NoObjects {}
  end = Clock.monotonic() + 20s
  while Clock.monotonic() < end {
    _ = home.ask(edit nobody, target, 0) catch error {
      if error.reason is :canceled { return }
      0
    }
  }

  panic("the cancel never arrived")
}

fn main() {
  var layout = broker.new_layout()
  threads = ["caller", "gone"].map(name => layout.add_thread(name))
  target = layout.add_object("gone", threads[1])
  with Calls = Broker<Int, Int>.new(layout) {
    broker.enter(threads[1], (edit _home: Home<Int, Int>) => {})
    broker.enter(
      threads[0],
      (edit home: Home<Int, Int>) => tasks.cancel_when(
        () => repeat_until_canceled(edit home, target),
        () => { _ = tasks.sleep(50ms) },
      ),
    )
  }
}
