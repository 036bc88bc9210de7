// Errors and stacks whose requests haven't all been printed yet.
//
// Printing a request runs the program's code, which may panic. So under its lock the broker only
// makes an *outline*, in which such a step's `code` is left blank. The thread that gets the draft
// prints the requests, and fills in the blanks.

import runs
import tasks
import ./errors { CallError, Reason, Stack, Step }
import ./lane { Place }

// No call reads like this, since its code has at least a dot.
pub const blank_code = ""

// What a blank step is to say. `frame` is none if the call hasn't started.
pub data Blank<Q> { object: Text, request: Q, frame: FrameId? }

// The blanks are in the order of their steps.
pub data StackDraft<Q> { outline: Stack, blanks: List<Blank<Q>> }

// The blanks of a deadlock's holdups come first, with each one's `waiting` before its `behind`, and
// then those of the stack. An error that an object failed with has none.
//
// When a thread ends, many calls may get the same long draft. That has a `shared_key`, so that they
// can share the completed error too. It's the place of its newest frame, which is never used again.
pub data ErrorDraft<Q> {
  outline: CallError,
  blanks: List<Blank<Q>> = [],
  shared_key: Place? = none,
}

// The draft is frozen so that it isn't copied on its way through the lock.
pub fn draft_error<Q: Owned>(
  take reason: Reason,
  take stack: Stack,
  take blanks: List<Blank<Q>>,
  had_started: Bool,
  shared_key: Place? = none,
) -> Frozen<ErrorDraft<Q>> {
  outline = CallError { reason, stack: Frozen.of(stack), had_started }
  Frozen.of(ErrorDraft { outline, blanks, shared_key })
}

// Returns the code for each blank.
pub fn print<Q: Owned + Shown>(blanks: [Blank<Q>]) -> List<Text> uses tasks {
  // Printing them all at once is much quicker than one by one.
  unless_it_panics(() => blanks.map(blank => blank.code())) else blanks.map(blank => {
    unless_it_panics(() => blank.code()) else "{blank.object}.(unprintable request)"
  })
}

fn Blank.code<Q: Shown>(self) -> Text { "{@object}.{@request}" }

fn unless_it_panics<T: Owned + Copy>(work: concurrent fn() -> T) -> T? {
  // `isolated` counts as a wait. A task that's 5 s past a cancel or a deadline is stopped after
  // 1,000 of those, and a chain that's returning may have more errors. A scope starts that count
  // again, but takes over ten times as long.
  if tasks.is_canceled() { runs.scope(() => isolate(work)) } else { isolate(work) }
}

fn isolate<T: Owned + Copy>(work: concurrent fn() -> T) -> T? {
  tasks.isolated(work) catch tasks.StopReport(_) { return none }
}

// `codes` has one for each of the draft's blanks.
pub fn StackDraft.complete(take self, codes: [Text]) -> Stack {
  var stack = take @outline, filler = Filler { codes }
  filler.fill_stack(edit stack)
  stack
}

pub fn ErrorDraft.complete(self, codes: [Text]) -> CallError {
  var error = @outline, filler = Filler { codes }
  if edit error.reason is :deadlock(holdups) {
    for edit holdup in holdups {
      holdup.waiting.edit_value(stack => filler.fill_stack(edit stack))
      filler.fill_step(edit holdup.behind)
    }
  }

  error.stack.edit_value(stack => filler.fill_stack(edit stack))
  error
}

// Gives the next code to each blank step that it comes to.
type Filler { codes: [Text], used: Size = 0 }

fn Filler.fill_stack(edit self, edit stack: Stack) {
  for edit step in stack.steps { @fill_step(edit step) }
}

fn Filler.fill_step(edit self, edit step: Step) {
  if step.code != blank_code { return }
  step.code = @codes[@used]
  @used += 1
}

// Tells a frame from the others that have had its place.
pub data FrameId { place: Place, serial: Int }

data Entry { serial: Int, code: Text? = none }

// The codes of the running calls that have been printed. A call in a long chain is in up to 100
// errors' stacks, and its request may be large, or slow to panic.
pub type Transcript { entries: Map<Place, Entry> = Map(), last_serial: Int = 0 }

pub fn Transcript.new() -> Transcript { Transcript {} }

pub fn Transcript.code_at(self, place: Place) -> Text? { @entries.get(place)?.code }

// Returns the id to `record` the frame's code by.
pub fn Transcript.identify(edit self, place: Place) -> FrameId {
  @last_serial += 1
  FrameId { place, serial: @entries.get_or_insert(place, Entry { serial: @last_serial }).serial }
}

// Keeps the code that was printed for each frame, unless that has returned meanwhile.
pub fn Transcript.record(edit self, frames: [FrameId?], codes: [Text]) {
  for at, frame in frames {
    id = frame else continue
    edit entry = @entries.get(id.place) else continue
    if entry.serial == id.serial { entry.code = codes[at] }
  }
}

// Call this when a frame returns.
pub fn Transcript.forget(edit self, place: Place) {
  if not @entries.is_empty() { _ = @entries.swap_remove(place) }
}
