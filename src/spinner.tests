// Plays a wait whose wake comes after `delay` spins, and returns the spins that it took.
fn Spinner.play(edit self, delay: Int) -> Int {
  limit = @next_limit()
  if limit == 0 { return 0 }
  if delay < limit {
    @succeed(delay)
    return delay
  }

  @waste(limit)
  expect @next_limit() == 0
  limit
}

fn Spinner.play_many(edit self, count: Int, delay: Int) -> Int {
  var spins = 0
  for _ in 0..count { spins += @play(delay) }
  spins
}

test "a thread whose wakes come quickly spins for them, even after a long wait" {
  var spinner = Spinner.new()
  expect spinner.play_many(1000, 20) > 900 * 20
  expect spinner.play(1_000_000) == longest_spin
  expect spinner.play_many(1000, 20) == 1000 * 20
}

test "a thread keeps spinning while the others are still slow to wake" {
  var spinner = Spinner.new()
  _ = spinner.play_many(1000, 20)
  expect spinner.play_many(10_000, 700) == 10_000 * 700
}

test "a thread that never gains by spinning wastes no more than its allowance" {
  var spinner = Spinner.new(), spins = 0
  for _ in 0..50_000 { spins += spinner.play(1_000_000) + spinner.play(0) }
  expect spins <= 100_000 * sleep_allowance
}

test "a thread whose wakes come at once, as from its own core, seldom spins" {
  var spinner = Spinner.new()
  expect spinner.play_many(10_000, 1) < 1000
}

test "a thread that gave up spinning takes it up again" {
  var spinner = Spinner.new()
  _ = spinner.play_many(200_000, 1_000_000)
  _ = spinner.play_many(most_credit / sleep_allowance, 20)
  expect spinner.play(20) == 20
}

// Returns a spinner whose next wait spins this many times before it gives up.
fn spinner_with(spins: i32) -> Spinner { Spinner { credit: spins, is_saving: false } }

type Flag { is_set: Bool = false }

fn Flag.set(edit self) { @is_set = true }
fn Flag.get(self) -> Bool { @is_set }

locked port Work = Flag { set, get }

test "a wake isn't lost, at whichever spin it comes" with Work = Flag {} {
  delay = each(0..8)
  bell = tasks.Notify.new()
  var spinner = spinner_with(4)
  _ = tasks.all(
    () => while not Work.get() { expect spinner.wait(bell) == :woke },
    () => {
      for _ in 0..delay { _ = tasks.sleep(0s) }
      Work.set()
      bell.wake_all()
    },
  )
}

test "a spinning thread notices that it's out of time" {
  var spinner = spinner_with(100)
  expect tasks.limit_waits(0s, () => spinner.wait(tasks.Notify.new())) != :woke
}
