// Decides when a thread that keeps losing deadlocks is told of one a little late.
//
// A retry is the youngest chain, so with many callers most retries lose too, and each holds up the
// objects that it reaches. If the losers pause, the others get through.

const pause_per_thread = 250us
const longest_pause = 4ms

// A deadlock is taken as a rare one if this many calls have been answered since the last.
const calm_calls = 100

// One thread's recent luck.
pub type Backoff { answered: Int = calm_calls, has_paused: Bool = false }

pub fn Backoff.new() -> Backoff { Backoff {} }

pub fn Backoff.note_reply(edit self) {
  @answered = min(@answered + 1, calm_calls)
  @has_paused = false
}

// Returns whether the thread should pause. It does so at most once between two replies, so that a
// request's retries don't add up to a long wait.
pub fn Backoff.note_deadlock(edit self) -> Bool {
  should_pause = @answered < calm_calls and not @has_paused
  @answered = 0
  @has_paused = @has_paused or should_pause
  should_pause
}

// Returns how long to pause, if that makes `threads` that are pausing. The more there are, the
// longer each stays away, so that they come back at about the same rate.
pub fn pause(threads: Size) -> Duration {
  claim result <= 4ms
  claim if threads <= 16 { result == 250us * threads } else { result == 4ms }

  min(pause_per_thread * threads, longest_pause)
}
