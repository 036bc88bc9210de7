// Has a feed that never sleeps post to a renderer, which is stopped or shares its core. There's no
// third home to notice anything for them. A simulated task can't be busy while time passes, so
// test/real_threads.sh runs this.

import broker { Broker, Calls, NoObjects, Object, Resident }
import cores
import tasks
import ../means { Means, means_of_posting }

type Call = broker.Call<Int, Int>
type Home = broker.Home<Int, Int>

// What stops the work around the renderer's `enter`, after 100 ms.
type Stop = panic_beside_it | cpu_limit

type Record { answered: Int = 0, is_stopped: Bool = false }

fn Record.note_answer(edit self) { @answered += 1 }
fn Record.note_stop(edit self) { @is_stopped = true }
fn Record.all(self) -> Record { self }

locked port Records = Record { note_answer, note_stop, all }

// Each request is a logo's number, or 0 if it has none.
data Renderer {}

Renderer is Resident<Int, Int> {
  fn answer(edit self, edit _call: Call, take logo: Int) -> Int {
    if logo != 0 and logo != Records.all().answered + 1 { panic("a logo was out of turn") }
    Records.note_answer()
    0
  }
}

fn render(renderer: Object) {
  broker.enter(renderer.home, (edit home: Home) => {
    var state = Renderer {}
    home.serve(edit state)
  })
}

fn render_until_stopped(renderer: Object, stop: Stop) {
  limits = tasks.Limits { cpu: if stop is :cpu_limit { :total(100ms) } else { :unset } }
  _ = tasks.isolated(limits, () => tasks.all(() => render(renderer), () => help(stop))) catch _ {
    return Records.note_stop()
  }

  panic("the renderer's thread wasn't stopped")
}

fn help(stop: Stop) {
  _ = tasks.sleep(100ms)
  if stop is :panic_beside_it { panic("as planned") }
  end = Clock.monotonic() + 1m
  while Clock.monotonic() < end {}
}

// Returns how many posts were accepted.
fn post_until_told(edit home: Home, renderer: Object, means: Means) -> Int {
  var nobody = NoObjects {}, accepted = 0
  loop {
    was_stopped = Records.all().is_stopped
    posted = some(means.post_from_home(home, renderer, 0)) catch error {
      if error is :thread_ended { return accepted }
      home.serve_pending(edit nobody)
      none
    }

    if was_stopped { panic("a post came after the stop, and wasn't told of it") }
    accepted += Int(posted == :accepted)
  }
}

fn check_none_was_lost(accepted: Int) {
  failures = broker.take_failures<Int, Int>()

  // A limit may stop a post after the renderer has counted it. The chains number the posts.
  answered = if failures.errors.first() is some(first) and first.had_started {
    first.stack.chain - 1
  } else {
    Records.all().answered
  }

  if accepted != answered + failures.errors.size + failures.not_kept { panic("a post was lost") }
}

fn run_with_stop(stop: Stop, means: Means) {
  var layout = broker.new_layout()
  threads = ["render", "feed"].map(name => layout.add_thread(name))
  renderer = layout.add_object("renderer", threads[0])
  with Calls = Broker<Int, Int>.new(layout), Records = Record {} {
    cores.each(2, number => if number == 0 {
      render_until_stopped(renderer, stop)
    } else {
      broker.enter(threads[1], (edit home: Home) => {
        check_none_was_lost(post_until_told(edit home, renderer, means))
      })
    })
  }
}

fn post_logos(edit home: Home, renderer: Object, count: Int) {
  var nobody = NoObjects {}, logo = 1
  end = Clock.monotonic() + 1s
  while logo <= count {
    if Clock.monotonic() > end { panic("the renderer never made room") }
    home.post(renderer, logo) catch :no_room(_) {
      home.serve_pending(edit nobody)
      continue
    }

    logo += 1
  }
}

fn run_on_one_core() {
  var layout = broker.new_layout()
  threads = ["render", "feed"].map(name => layout.add_thread(name))
  renderer = layout.add_object("renderer", threads[0])
  with Calls = Broker<Int, Int>.new(layout), Records = Record {} {
    _ = tasks.all(
      () => render(renderer),
      () => broker.enter(threads[1], (edit home: Home) => post_logos(edit home, renderer, 2000)),
    )

    if Records.all().answered != 2000 { panic("a logo wasn't drawn") }
  }
}

fn main() {
  run_on_one_core()
  for stop in Stop.all {
    for means in means_of_posting { run_with_stop(stop, means) }
  }
}
