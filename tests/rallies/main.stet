// Interrupts two threads that are calling each other as fast as they can. They then look for work
// without being woken, which only works well on real threads, so test/real_threads.sh runs this.

import broker { Broker, Call, Calls, Home, NoObjects, Object, Resident }
import cores
import tasks

// - `time_limit`: the caller runs out of time.
// - `cancel`: a third thread fails.
// - `visitor`: a third thread calls in now and then, and some of the answers are slow.
// - `stop`: the answering thread passes a CPU limit that's set around its `enter`.
type Interruption = time_limit | cancel | visitor | stop

data Broken {}

type Echo { is_uneven: Bool }

Echo is Resident<Int, Int> {
  fn answer(edit self, edit _call: Call<Int, Int>, take tag: Int) -> Int {
    if @is_uneven and tag % 100 == 0 { _ = tasks.sleep(50us) }
    tag
  }
}

fn call_often(edit home: Home<Int, Int>, echo: Object, count: Int, gap: Duration = 0s) {
  var nobody = NoObjects {}
  for tag in 0..count {
    if home.ask(edit nobody, echo, tag) != tag { panic("a call got another call's reply") }
    if gap > 0s { _ = tasks.sleep(gap) }
  }
}

fn call_until(edit home: Home<Int, Int>, echo: Object, expected: broker.Reason) {
  call_often(edit home, echo, Int.max_value()) catch error {
    // The cancel may have reached the echo's thread first.
    is_ended_by_cancel = expected is :canceled and error.reason is :thread_ended
    if error.reason != expected and not is_ended_by_cancel { panic("{error}") }
  }
}

fn run(interruption: Interruption) {
  var layout = broker.new_layout()
  threads = ["echo", "caller", "third"].map(name => layout.add_thread(name))
  echo = layout.add_object("echo", threads[0])
  with Calls = Broker<Int, Int>.new(layout) {
    cores.each(3, number => if number == 0 and interruption is :stop {
      limits = tasks.Limits { cpu: :total(50ms) }
      tasks.isolated(limits, () => live(threads[number], echo, interruption) catch _ {}) catch _ {}
    } else {
      live(threads[number], echo, interruption)
    }) catch Broken(_) {}
  }
}

fn live(thread: broker.Thread, echo: Object, interruption: Interruption) {
  broker.enter(thread, (edit home: Home<Int, Int>) => match (thread.number, interruption) {
    (0, _) => {
      var state = Echo { is_uneven: interruption is :visitor }
      home.serve(edit state)
    }
    (1, :time_limit) => tasks.limit_waits(50ms, () => call_until(edit home, echo, :timed_out))
    (1, :cancel) => call_until(edit home, echo, :canceled)
    (1, :visitor) => call_often(edit home, echo, 100_000)
    (1, :stop) => call_until(edit home, echo, :thread_ended)
    (_, :time_limit | :stop) => {}
    (_, :cancel) => {
      _ = tasks.sleep(50ms)
      fail Broken {}
    }
    (_, :visitor) => call_often(edit home, echo, 1000, gap: 100us)
  })
}

fn main() {
  for interruption in Interruption.all { run(interruption) }
}
