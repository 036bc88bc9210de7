// Writes the outlines of stacks and errors, from the switchboard's records. See drafts.stet. A
// function that takes `blanks` adds one for each step that it leaves blank.

part of switchboard

// Returns the steps that led to the call that the thread is running.
pub fn Switchboard.stack(edit self, thread: Size, most_steps: Size? = none) -> StackDraft<Q> {
  var blanks = List<Blank<Q>>()
  outline = @stack_from(@top(thread), edit blanks, most_steps)
  StackDraft { outline, blanks }
}

// Keeps the codes that were printed for a draft's blanks, so that later drafts can have them.
pub fn Switchboard.record_codes(edit self, frames: [FrameId?], codes: [Text]) {
  @transcript.record(frames, codes)
}

// Returns the error for the call that the frame is waiting for. `reason_blanks` are those of the
// steps in the reason.
fn Switchboard.error_of_call(
  edit self,
  caller: Place,
  take reason: Reason,
  take reason_blanks: List<Blank<Q>>,
) -> Frozen<ErrorDraft<Q>> {
  var blanks = reason_blanks
  stack = @stack_of_call(caller, edit blanks)
  draft_error(reason, stack, blanks, had_started: @frame(caller).slot is :running(_))
}

// Returns the error for a frame whose thread has ended. It has the whole stack, since its chain's
// other callers share it.
fn Switchboard.error_of_ended_frame(edit self, place: Place) -> Frozen<ErrorDraft<Q>> {
  var blanks = List<Blank<Q>>()
  stack = @stack_from(place, edit blanks, most_steps: none)
  draft_error(:thread_ended, stack, blanks, had_started: true, shared_key: place)
}

// Returns the error for a post that was still waiting when its thread ended.
fn Switchboard.error_of_waiting_post(self, chain: Chain, post: Post<Q>) -> Frozen<ErrorDraft<Q>> {
  var blanks = List<Blank<Q>>()
  steps: List<Step> = [@blank_step(post.message, none, edit blanks), @step_for(post.poster)]
  draft_error(:thread_ended, Stack { chain, steps }, blanks, had_started: false)
}

// Says why the victim's call fails.
fn Switchboard.explain(
  edit self,
  cycle: [Wait],
  victim: Wait,
  edit blanks: List<Blank<Q>>,
) -> Reason {
  proved require is_cycle(@lanes, cycle) and cycle.has(victim)

  if victim.is_deferred and @frame(victim.obstacle).chain == victim.chain { return :reentry }

  start = cycle.find(victim) else panic("the victim comes from the cycle")
  var holdups = List<Holdup>()
  for at in start..start + cycle.size {
    wait = cycle[at % cycle.size]
    next = cycle[(at + 1) % cycle.size]
    if @holdup(wait, next, edit blanks) is some(holdup) { holdups.push(holdup) }
  }

  :deadlock(holdups)
}

// Returns none for a call that's only waiting for the rest of its own chain.
fn Switchboard.holdup(edit self, wait: Wait, next: Wait, edit blanks: List<Blank<Q>>) -> Holdup? {
  if not wait.is_deferred and next.chain == wait.chain { return none }

  behind = if wait.is_deferred { wait.obstacle } else { next.caller }
  Holdup {
    waiting: Frozen.of(@stack_of_call(wait.caller, edit blanks)),
    behind: @step_at(behind, edit blanks),
    behind_chain: @frame(behind).chain,
    is_deferred: wait.is_deferred,
  }
}

// Returns the last steps up to and including the call that the frame is waiting for.
fn Switchboard.stack_of_call(edit self, caller: Place, edit blanks: List<Blank<Q>>) -> Stack {
  newest = match @frame(caller).slot {
    :queued(home) => @blank_step(@lanes[home].call_from(caller).message, none, edit blanks)
    :running(callee) => @step_at(callee, edit blanks)
    :empty | :settled(_) => panic("the frame is waiting for a call")
  }

  var stack = @stack_from(caller, edit blanks, most_steps_in_error - 1)
  stack.steps.insert(0, newest)
  stack
}

fn Switchboard.stack_from(
  edit self,
  newest: Place,
  edit blanks: List<Blank<Q>>,
  most_steps: Size?,
) -> Stack {
  var steps = List<Step>(), source = Source.call(newest)
  while source is :call(place) and steps.size != most_steps {
    steps.push(@step_at(place, edit blanks))
    source = @frame(place).source
  }

  var is_partial = source is :call(_)
  if source is :post(poster) | :urgent_post(poster) {
    if steps.size == most_steps { is_partial = true } else { steps.push(@step_for(poster)) }
  }

  Stack { chain: @frame(newest).chain, steps, is_partial }
}

fn Switchboard.step_for(self, poster: Poster) -> Step {
  match poster {
    :thread(number) => errors.poster_step(@layout.thread_name(number), object: none)
    :object(number) => {
      object = @layout.object(number)
      errors.poster_step(@layout.thread_name(object.home.number), @layout.object_name(object))
    }
  }
}

fn Switchboard.step_at(edit self, place: Place, edit blanks: List<Blank<Q>>) -> Step {
  code = @transcript.code_at(place)
  if code is none and @lanes[place.thread].frames[place.level].message is some(message) {
    frame = @transcript.identify(place)
    return @blank_step(message, frame, edit blanks)
  }

  Step { thread: @layout.thread_name(place.thread), code }
}

fn Switchboard.blank_step(
  self,
  message: Message<Q>,
  frame: FrameId?,
  edit blanks: List<Blank<Q>>,
) -> Step {
  blanks.push(Blank {
    object: @layout.object_name(message.target),
    request: message.request,
    frame,
  })

  Step { thread: @layout.thread_name(message.target.home.number), code: blank_code }
}
