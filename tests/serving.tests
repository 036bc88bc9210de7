// Serves for a while, or just what's waiting, as a thread with a loop of its own does.

import broker { Calls, Resident }
import sim
import tasks
import ./means { Means }
import ./studio { Call, Cast, Crew, Home, Request, expect_no_failures, set_up, sleep }

// The ways to serve that needn't wait for anything.
type Way = pending | no_time

// What else is true of the feed. A `busy` one always has a post of its own to answer.
type Plight = idle | busy | out_of_time | canceled

fn retry_by_serving(edit home: Home, cast: Cast, way: Way, plight: Plight) {
  var crew = Crew {}
  if plight is :busy {
    crew.on(:minute, [:post(cast.clock, :minute, none)])
    home.post(cast.clock, :minute)
  }

  if plight is :out_of_time | :canceled { sleep(forever) }

  // A canceled task is stopped if it makes some kinds of wait 1,000 times.
  var number = 1, tries = 0
  while number <= 1500 {
    tries += 1
    expect tries < 100 * number
    home.post(cast.renderer, :caption(number)) catch :no_room(_) {
      match way {
        :pending => home.serve_pending(edit crew)
        :no_time => home.serve_for(edit crew, 0s)
      }

      continue
    }

    number += 1
  }
}

test "a feed that serves between its tries lets a renderer on the same core make room" {
  (way, plight) = (each(Way.all), each(Plight.all))
  if way is :no_time and plight is :out_of_time | :canceled { return }  // `serve_for` then fails.
  (calls, cast) = set_up(room: 1)
  with Calls = take calls {
    _ = tasks.all(
      () => broker.enter(cast.renderer.home, (edit home: Home) => {
        var crew = Crew {}
        home.serve_for(edit crew, 9h)
        expect crew.seen == List.filled_by(1500, at => "caption({at + 1})")
      }),
      () => broker.enter(
        cast.clock.home,
        (edit home: Home) => tasks.cancel_when(
          () => tasks.limit_waits(
            if plight is :out_of_time { 1h } else { forever },
            () => retry_by_serving(edit home, cast, way, plight),
          ),
          () => sleep(if plight is :canceled { 1h } else { forever }),
        ),
      ),
    )
  }
}

test "serving for a while stops when its time is up, and the rest keep their places" {
  sim.set_max_delay(0ms)
  (calls, cast) = set_up()
  with Calls = take calls {
    cast.run((desk, edit home, edit crew) => match desk {
      :feed => {
        for number in 1..=500 { home.post(cast.ticker, :caption(number)) }
        sleep(2h)
        home.post_urgent(cast.renderer, :flash(1))
      }
      :render => {
        captions = List.filled_by(500, at => "caption({at + 1})")
        for number in 1..=500 { crew.on(:caption(number), [:sleep(1ms)]) }
        sleep(1h)
        var start = Clock.monotonic()
        home.serve_for(edit crew, 15500us)
        expect crew.seen == captions[..16] and Clock.monotonic() - start == 16ms
        home.serve_for(edit crew, 0s)
        expect crew.seen == captions[..17]

        sleep(2h)
        home.serve_for(edit crew, 0s)
        expect crew.seen[17..] == ["flash(1)"]
        home.serve_pending(edit crew)
        expect crew.seen[18..] == captions[17..]

        start = Clock.monotonic()
        home.serve_for(edit crew, 0s)
        expect crew.seen.size == 501 and Clock.monotonic() == start
      }
      :score | :time | :operator => {}
    })

    expect_no_failures()
  }
}

test "serving for no time answers only the oldest call" {
  (calls, cast) = set_up()
  with Calls = take calls {
    cast.run((desk, edit home, edit crew) => match desk {
      :operator | :feed => {
        if desk is :feed { sleep(1h) }
        _ = home.ask(edit crew, cast.renderer, :width)
      }
      :render => {
        crew.on(:width, [:note_stack])
        sleep(2h)
        for at, caller in ["operator", "feed"] {
          home.serve_for(edit crew, 0s)
          expect crew.seen.size == 2 * (at + 1)
            and crew.seen[2 * at + 1].ends_with("thread {caller}'s own code")
        }
      }
      :score | :time => {}
    })
  }
}

type Millis = Int where 0 <= it <= 4

// A request that's made `gap` after the last, and takes `length` to answer.
data Task { means: Means, gap: Millis, length: Millis }
type Tasks = List<Task> where it.size <= 12

// Notes when it starts each request. A caption's number is how many milliseconds it takes.
type Stopwatch { starts: List<MonotonicTime> = [] }

Stopwatch is Resident<Request, Int> {
  fn answer(edit self, edit _call: Call, take request: Request) -> Int {
    @starts.push(Clock.monotonic())
    if request is :caption(length) { sleep(1ms * length) }
    0
  }
}

test "serving for a while takes up nothing after its time, except its first call or post" (
  backlog: Tasks,
  later: Tasks,
  frames: [Millis; 3],
) {
  sim.set_max_delay(0ms)
  (calls, cast) = set_up()
  with Calls = take calls {
    cast.run((desk, edit home, edit crew) => match desk {
      :feed | :operator => {
        if desk is :operator { sleep(1h) }
        for task in if desk is :feed { backlog } else { later } {
          sleep(1ms * task.gap)
          request = Request.caption(task.length)
          target = if task.means is :post_urgent { cast.renderer } else { cast.ticker }
          if task.means is :call {
            _ = home.ask(edit crew, target, request)
          } else {
            task.means.post_from_home(home, target, request)
          }
        }
      }
      :render => {
        sleep(1h)
        for at, frame in frames {
          var stopwatch = Stopwatch {}
          duration = 1ms * (frame - 1)  // A loop that's running late has less than no time.
          end = Clock.monotonic() + duration
          home.serve_for(edit stopwatch, duration)
          expect Clock.monotonic() >= end
          for turn, start in stopwatch.starts { expect turn == 0 or start < end }
          if at == 0 and not backlog.is_empty() { expect not stopwatch.starts.is_empty() }
        }

        home.serve(edit crew)
      }
      :score | :time => {}
    })

    expect_no_failures()
  }
}

test "serving for a while answers what's waiting before it reports a deadline" {
  (calls, cast) = set_up()
  with Calls = take calls {
    broker.enter(cast.clock.home, (edit home: Home) => tasks.limit_waits(1s, () => {
      var crew = Crew {}
      for _ in 0..2 { home.post(cast.clock, :minute) }
      sleep(1h)
      expect home.serve_for(edit crew, 1h) fails :timed_out
      expect crew.seen == ["minute", "minute"]
    }))
  }
}
