// Shares the switchboard between threads, behind a lock, and wakes the threads that have work.

part of broker

// What a thread should do next.
type Event<Q: Owned, R> = run(Job<Q>) | settled(Outcome<Q, R>) | released | wait(Wait)

// With `spin` or `sleep`, a thread waits for its bell. With `look` the bell may not ring, so it has
// to ask again in a moment.
type Wait = look | spin | sleep

// An event, and the bell of a thread that has to be woken first. Ringing that under the lock would
// only have the woken thread queue for the lock. A turn can't be dropped, or that wake would be
// lost.
unique type Turn<Q: Owned, R> { event: Event<Q, R>, bell: tasks.Notify? } must finish

fn Turn.begin(take self) -> Event<Q, R> {
  claim if @bell is some(bell) { ring(bell) called }

  Turn { event, bell } = take self
  if bell is some(rung) { ring(rung) }
  event
}

// This is here so that claims can name it.
fn ring(bell: tasks.Notify) { bell.wake_all() }

// The port that threads reach their broker through. Provide it with a `Broker`, around the call
// that starts the threads.
pub port Calls<Q: Owned + Copy, R: Owned + Copy> {
  // Returns what the thread should sleep on.
  internal begin_thread(thread: Thread) -> tasks.Notify fails EnterError
  internal end_thread(thread: Thread)
  internal begin_serving(thread: Thread)
  internal end_serving(thread: Thread)

  // Ends the threads that a panic or a limit has stopped. Returns what's rung for the next one.
  internal end_stopped_threads() -> tasks.Notify

  // Returns how long the thread should pause, or none if it has objects, which others may need.
  internal begin_pause(thread: Thread) -> Duration?
  internal end_pause(thread: Thread)

  // Each of these also returns the next turn, to save taking the lock again.
  internal send(thread: Thread, take message: Message<Q>) -> Turn<Q, R>
  internal send_failed(thread: Thread, take message: Message<Q>, take reason: Reason) -> Turn<Q, R>
  internal give_up(thread: Thread, take reason: Reason) -> Turn<Q, R>
  internal finish_and_poll(thread: Thread, take outcome: Outcome<Q, R>) -> Turn<Q, R>

  internal finish(thread: Thread, take outcome: Outcome<Q, R>)
  internal poll(thread: Thread) -> Turn<Q, R>
  internal look(thread: Thread) -> Turn<Q, R>  // Unlike `poll`, this may say to look again.
  internal waiting_count(thread: Thread) -> Size
  internal draft_stack(thread: Thread, most_steps: Size?) -> StackDraft<Q>
  internal stack(take order: StackOrder) within forever -> Stack  // See `Printer`.

  internal post(thread: Thread, take post: Post<Q>) -> Posted fails PostError
  internal take_failures() -> Failures<Q>

  // These keep what one thread has printed, to spare the next.
  internal record_codes(frames: [FrameId?], codes: [Text])
  internal share_error(key: Place, take error: CallError)
  internal shared_error(key: Place) -> CallError?
}

// A thread that's in `enter`, the work that it was entered from, and the wake for that work's end.
type Stay { thread: Thread, work: tasks.UnitId, wake: tasks.EndWake }

fn Stay.is_stopped(self) -> Bool uses tasks { @work.has_ended() }

// The part of a `Broker` that's behind its lock. It can't print a request, since Q isn't `Shown`.
pub locked type Exchange<Q: Owned + Copy, R: Owned + Copy> {
  bells: List<tasks.Notify>,
  board: Switchboard<Q, R>,
  pausing: Set<Size> = Set<Size>(),
  stays: List<Stay?>,
  stop_bell: tasks.Notify,
  shared_errors: Map<Place, CallError> = Map<Place, CallError>(),

  // The threads that have been told to wait for their bells, and haven't been rung since.
  sleepers: ProofOnly<SpecSet<Size>> = proof_only(SpecSet<Size>()),
}
  // The rules in src/rules.stet hold whenever the lock is free.
  claim @board.is_sound() and @board.has_no_deadlock()
  // No thread is left asleep while it has work, or after it has promised to look for an answer.
  claim every thread: Size {
    if @sleepers.has(thread) { @board.may_sleep(thread) }
  }
  claim every number, stay in @stays { stay is none or stay?.thread.number == number }
  claim every pub method {
    if (old @board).has_no_wakes_due() { @board.has_no_wakes_due() }
  }

fn Exchange.new(take layout: Layout) -> Exchange<Q, R> uses tasks {
  claim result.board.has_no_wakes_due()

  bells = List.filled_by(layout.thread_count(), _ => tasks.Notify.new())
  stays = List<Stay?>.filled(layout.thread_count(), none)
  Exchange { bells, stays, board: Switchboard.new(layout), stop_bell: tasks.Notify.new() }
}

pub Exchange<Q, R> is Calls<Q, R> {
  fn begin_thread(edit self, thread: Thread) -> tasks.Notify fails EnterError uses tasks {
    claim if succeeds { @bells.get(thread.number) == result }

    if not @board.layout.has(thread) { fail EnterError.other_layout }
    if not @board.begin_thread(thread.number) { fail EnterError.already_entered }
    stay = Stay { thread, work: tasks.current_unit(), wake: @stop_bell.wake_one_at_end() }
    @stays[thread.number] = stay
    @bells[thread.number]
  }

  fn end_thread(edit self, thread: Thread) uses tasks {
    claim @board.has_ended(thread.number)

    number = @begin_move(thread)
    if @stays[number].take() is some(stay) { stay.wake.cancel() }
    @end_pause(thread)
    @board.end_thread(number)
    @release_and_wake()

    // The thread may have been stopped with a turn that it hadn't begun.
    for bell in @bells { ring(bell) }
  }

  fn end_stopped_threads(edit self) -> tasks.Notify uses tasks {
    for number in 0..@stays.size { @end_if_stopped(number) }
    @stop_bell
  }

  fn begin_serving(edit self, thread: Thread) { @board.begin_serving(@number_of(thread)) }

  fn end_serving(edit self, thread: Thread) { @board.end_serving(@number_of(thread)) }

  fn begin_pause(edit self, thread: Thread) -> Duration? {
    if @board.has_objects[@number_of(thread)] { return none }
    @pausing.add(thread.number)
    backoff.pause(@pausing.size)
  }

  fn end_pause(edit self, thread: Thread) { _ = @pausing.swap_remove(thread.number) }

  fn send(edit self, thread: Thread, take message: Message<Q>) -> Turn<Q, R> uses tasks {
    number = @begin_move(thread)
    @board.send(thread, message)
    @next_turn(number, may_look: true)
  }

  fn send_failed(
    edit self,
    thread: Thread,
    take message: Message<Q>,
    take reason: Reason,
  ) -> Turn<Q, R> uses tasks {
    number = @begin_move(thread)
    @board.send_failed(thread, message, reason)
    @next_turn(number, is_giving_up: true)
  }

  fn give_up(edit self, thread: Thread, take reason: Reason) -> Turn<Q, R> uses tasks {
    number = @begin_move(thread)
    @board.give_up(number, reason)
    @next_turn(number, is_giving_up: true)
  }

  fn finish_and_poll(edit self, thread: Thread, take outcome: Outcome<Q, R>) -> Turn<Q, R>
      uses tasks {
    number = @begin_move(thread)
    @board.finish(number, outcome)
    @next_turn(number, may_look: true)
  }

  fn finish(edit self, thread: Thread, take outcome: Outcome<Q, R>) uses tasks {
    number = @begin_move(thread)
    @board.finish(number, outcome)
    @release_and_wake()
  }

  fn poll(edit self, thread: Thread) -> Turn<Q, R> uses tasks {
    number = @begin_move(thread)
    @next_turn(number)
  }

  fn look(edit self, thread: Thread) -> Turn<Q, R> uses tasks {
    number = @begin_move(thread)
    @next_turn(number, may_look: true)
  }

  fn waiting_count(self, thread: Thread) -> Size { @board.waiting_count(@number_of(thread)) }

  fn stack(self, take _order: StackOrder) -> Calls.stack<Q, R> { panic("the printer answers this") }

  fn draft_stack(edit self, thread: Thread, most_steps: Size?) -> StackDraft<Q> {
    @board.stack(@number_of(thread), most_steps)
  }

  fn post(edit self, thread: Thread, take post: Post<Q>) -> Posted fails PostError uses tasks {
    // A post to a thread that has been stopped gets no other answer.
    claim if (old @stays).get((old post).home()) is some(some(stay)) {
      fails :thread_ended or Stay.is_stopped(stay) returned false
    }

    _ = @begin_move(thread)

    // A poster may never wait, and then its `watch_for_stops` doesn't get to run.
    @end_if_stopped(post.message.target.home.number)

    posted = @board.post(post)
    @release_and_wake()
    posted
  }

  fn take_failures(edit self) -> Failures<Q> uses tasks {
    // If the last thread was stopped, there was no other to notice that and fail its posts.
    _ = @end_stopped_threads()
    @board.take_failures()
  }

  fn record_codes(edit self, frames: [FrameId?], codes: [Text]) {
    @board.record_codes(frames, codes)
  }

  fn share_error(edit self, key: Place, take error: CallError) { @shared_errors[key] = error }

  fn shared_error(self, key: Place) -> CallError? { @shared_errors.get(key) }
}

// Without this check, a `Home` under another broker's `with` would take some other thread's calls.
fn Exchange.number_of(self, thread: Thread) -> Size {
  claim @board.layout.has(thread) and result == thread.number

  if not @board.layout.has(thread) { panic("the thread was entered under another broker") }
  thread.number
}

fn Exchange.end_if_stopped(edit self, thread: Size) {
  if @stays[thread] is some(stay) and stay.is_stopped() { @end_thread(stay.thread) }
}

// Returns the number of a thread that's making a move, and so is awake.
fn Exchange.begin_move(edit self, thread: Thread) -> Size {
  @sleepers = proof_only(@sleepers.without(thread.number))
  @number_of(thread)
}

fn Exchange.next_turn(
  edit self,
  thread: Size,
  may_look: Bool = false,
  is_giving_up: Bool = false,
) -> Turn<Q, R> {
  proved require not @sleepers.has(thread)
  claim @board.has_no_wakes_due()
  claim is_meant_for(thread, result.event, old @board, @board)
  claim is_giving_up or puts_urgent_first(thread, result.event, old @board)

  // A thread that's told to wait for its bell is a sleeper, until that's rung or handed out to be.
  claim (result.event is :wait(:spin | :sleep)) == @sleepers.has(thread)
  claim may_look or result.event is not :wait(:look)
  claim every other: Size {
    if (old @sleepers).has(other) and not @sleepers.has(other) {
      @bells.get(other) is some(rung) and (result.bell == rung or ring(rung) called)
    }
  }

  var bell: tasks.Notify? = none
  if @board.next_to_wake() is some(other) and other != thread {
    bell = @bells[other]
    @sleepers = proof_only(@sleepers.without(other))
  }

  @release_and_wake()
  Turn { event: @next_event(thread, may_look, is_giving_up), bell }
}

fn Exchange.next_event(edit self, thread: Size, may_look: Bool, is_giving_up: Bool) -> Event<Q, R> {
  proved require not @sleepers.has(thread) and @board.has_no_wakes_due()
  claim @board.has_no_wakes_due() and (may_look or result is not :wait(:look))
  claim is_meant_for(thread, result, old @board, @board)
  claim is_giving_up or puts_urgent_first(thread, result, old @board)
  claim every other: Size {
    @sleepers.has(other)
      == if other == thread { result is :wait(:spin | :sleep) } else { (old @sleepers).has(other) }
  }

  if @board.is_released(thread) { return :released }

  // An urgent post goes ahead of an outcome too, since a lenient thread may have many calls on
  // its stack, with every reply in. But a caller that's canceled or out of time has to get away.
  is_urgent_first = not is_giving_up and @board.can_start_urgent_post(thread)
  if not is_urgent_first and take @board.take_outcome(thread) is some(outcome) {
    return :settled(outcome)
  }

  if take @board.start_next(thread) is some(job) { return :run(job) }

  if may_look and @board.start_looking(thread) { return :wait(:look) }
  @board.stop_looking(thread)
  @sleepers = proof_only(@sleepers.with_key(thread))

  // There may be many callers like this, and their spinning would keep the objects off the cores.
  :wait(if @board.is_one_of_several_callers(thread) { :sleep } else { :spin })
}

// Whether the thread is handed only what's its own: a call or a post to one of its objects that it
// has just started, or the outcome of the call that it made last.
spec fn is_meant_for<Q: Owned + Copy, R: Owned + Copy>(
  thread: Size,
  event: Event<Q, R>,
  before: Switchboard<Q, R>,
  after: Switchboard<Q, R>,
) -> Bool {
  match event {
    :run(job) => after.has_started(before, thread, job)
    :settled(outcome) => identical(before.stage(before.top_of(thread)), :answered(outcome))
      and after.stage(before.top_of(thread)) is :idle
    :released => after.is_released(thread)
    :wait(_) => true
  }
}

// Whether the thread is handed an urgent post if it may start one, unless its serving was over.
spec fn puts_urgent_first<Q: Owned + Copy, R: Owned + Copy>(
  thread: Size,
  event: Event<Q, R>,
  before: Switchboard<Q, R>,
) -> Bool {
  if before.books().has_urgent_post_to_start(thread) {
    (event is :run(job) and before.books().is_urgent(job))
      or (event is :released and before.is_released(thread))
  }
}

// Ends serving if nothing is left to serve, and then wakes each thread that has something new to
// do.
fn Exchange.release_and_wake(edit self) {
  claim @board.has_no_wakes_due()
  claim every thread: Size {
    @sleepers.has(thread) == (old @sleepers).has(thread)
      or ((old @sleepers).has(thread) and @bells.get(thread) is some(rung) and ring(rung) called)
  }

  claim every thread: Size {
    if (old @board).has_ended(thread) { @board.has_ended(thread) }
  }

  @board.release_if_quiet()
  while @board.next_to_wake() is some(thread) {
    invariant @board.is_sound() and @board.has_no_deadlock()
    invariant every other: Size {
      if (old @board).has_ended(other) { @board.has_ended(other) }
    }

    ring(@bells[thread])
    @sleepers = proof_only(@sleepers.without(thread))
  }
}
