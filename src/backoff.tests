test "a rare deadlock is never paused for" {
  var backoff = Backoff.new()
  for _ in 0..3 {
    expect not backoff.note_deadlock()
    for _ in 0..calm_calls { backoff.note_reply() }
  }
}

test "a thread that keeps losing pauses once between replies" {
  var backoff = Backoff.new()
  expect List.filled_by(4, _ => backoff.note_deadlock()) == [false, true, false, false]
  backoff.note_reply()
  expect List.filled_by(2, _ => backoff.note_deadlock()) == [true, false]
}

test pause {
  1   => 250us
  4   => 1ms
  16  => 4ms
  256 => 4ms
}
