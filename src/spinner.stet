// Waits for a wake by spinning, for as long as that pays.
//
// The runtime spins too, but stops after a few long waits. If several threads take turns, each
// one's sleep then makes the others' waits long, and none of them starts spinning again.
//
// Time is counted in spins, of some 60 ns each. Nothing here decides what a thread does, only how
// soon it hears of it.

import tasks { WaitEnd }

const longest_spin = 800
const sleep_cost = 200     // What a spin is taken to save, if the wake comes.
const needless_cost = 50   // What a spin is charged, if the wake comes at once.
const sleep_allowance = 4  // What each sleep puts aside, for trying to spin again.

// The system takes a few of its ticks to move two spinning threads off one processor, and this
// outlasts that.
const most_credit = 300_000

// This takes about 0.6 us. A look that comes sooner is likely to find the lock still held by the
// thread that's answering, and waiting for a lock takes longer than that.
const steps_per_turn = 350

// One thread's account of the time that spinning has saved it, which is all that it may waste. When
// that runs out, as it does on a single core, the thread sleeps until it has saved up its `stake`.
// It's kept small, since each running call has a copy.
pub type Spinner {
  credit: i32 = 0,
  stake: i32 = sleep_cost,
  is_saving: Bool = true,
  has_just_failed: Bool = false,
  scratch: u32 = 1,
}

pub fn Spinner.new() -> Spinner { Spinner {} }

// As `bell.wait()`. A wake that a spin misses isn't lost, since a spin that fails returns `:woke`
// too. So the caller always looks for work just before the real sleep.
pub fn Spinner.wait(edit self, bell: tasks.Notify) -> WaitEnd uses tasks {
  limit = @next_limit()
  if limit == 0 { return bell.wait() }

  (spins, end) = bell.watch(watch => {
    for spins in 0..limit {
      if watch.was_woken() { return (spins, WaitEnd.woke) }

      // This lets in wakes from other cores, and this core's other tasks.
      end = tasks.sleep(0s)
      if end is not :woke { return (spins, end) }
    }

    (limit, WaitEnd.woke)
  })

  if end is :woke and spins < limit { @succeed(spins) } else { @waste(spins) }
  end
}

// Lets the time pass in which another thread can answer a call, and touches no shared memory.
pub fn Spinner.idle_for_one_turn(edit self) {
  // Each step needs the one before it, so they can't be skipped or overlapped.
  var noise = @scratch
  for _ in 0..steps_per_turn { noise = noise *% noise +% 1 }
  @scratch = noise
}

// Returns the most spins that the next wait may take, which is 0 if it should sleep.
fn Spinner.next_limit(edit self) -> Int {
  if replace(edit @has_just_failed, false) { return 0 }
  if @is_saving {
    @credit += sleep_allowance
    if @credit < @stake { return 0 }
    @is_saving = false
  }

  min(@credit, longest_spin)
}

fn Spinner.succeed(edit self, spins: Int) {
  // A wake that comes at once would have spared it the sleep anyway. A slow one earns as much as a
  // quick one, since it's often from a thread that would be quick if it were spinning too.
  @book(if spins > 2 { sleep_cost } else { -needless_cost })
}

fn Spinner.waste(edit self, spins: Int) {
  @has_just_failed = true
  @book(-spins)
}

fn Spinner.book(edit self, gain: Int) {
  @credit = i32(min(Int(@credit) + gain, most_credit))
  if @credit <= 0 {
    @is_saving = true
    @stake = min(4 * @stake, most_credit)
  }
}
