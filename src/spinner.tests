// Plays a wait whose wake comes after `delay` spins, and returns the spins that it took.
fn Spinner.play(edit self, delay: Int) -> Int {
  limit = @next_limit()
  if limit == 0 { return 0 }
  if delay < limit {
    @succeed(delay)
    return delay
  }

  @waste(limit)
  expect @next_limit() == 0
  limit
}

fn Spinner.play_many(edit self, count: Int, delay: Int) -> Int {
  var spins = 0
  for _ in 0..count { spins += @play(delay) }
  spins
}

test "a thread whose wakes come quickly spins for them, even after a long wait" {
  var spinner = Spinner.new()
  expect spinner.play_many(1000, 20) > 900 * 20
  expect spinner.play(1_000_000) == longest_spin
  expect spinner.play_many(1000, 20) == 1000 * 20
}

test "a thread keeps spinning while the others are still slow to wake" {
  var spinner = Spinner.new()
  _ = spinner.play_many(1000, 20)
  expect spinner.play_many(10_000, 700) == 10_000 * 700
}

test "a thread that never gains by spinning wastes no more than its allowance" {
  var spinner = Spinner.new(), spins = 0
  for _ in 0..50_000 { spins += spinner.play(1_000_000) + spinner.play(0) }
  expect spins <= 100_000 * sleep_allowance
}

test "a thread whose wakes come at once, as from its own core, seldom spins" {
  var spinner = Spinner.new()
  expect spinner.play_many(10_000, 1) < 1000
}

test "a thread that gave up spinning takes it up again" {
  var spinner = Spinner.new()
  _ = spinner.play_many(200_000, 1_000_000)
  _ = spinner.play_many(most_credit / sleep_allowance, 20)
  expect spinner.play(20) == 20
}
