// The switchboard's moves that fail a call before its object has answered. A call that's waiting is
// withdrawn, and one that has started is cut off from its caller.

part of switchboard

// Makes a call that fails at once, before it can start or get in another chain's way.
pub fn Switchboard.send_failed(
  edit self,
  thread: Thread,
  take message: Message<Q>,
  take reason: Reason,
) {
  proved require @is_sound()
  claim @is_sound() and @keeps_sleepers(old self, thread.number)
  spec sender = (old self).top_of(thread.number)
  claim (old self).stage(sender) is :idle and @stage(sender) is :answered(:failed(_))
  claim every other: Place { other == sender or @is_as_in(old self, other) }

  caller = @prepare_call(thread)
  @queue_call(caller, message)
  @fail_call(caller, reason)
  proof needs_no_search(@books(), caller)
  proof suspects_change(@lanes, [caller], none, @suspects, none)
}

// Fails the top frame's call, unless its outcome has already come.
pub fn Switchboard.give_up(edit self, thread: Size, take reason: Reason) {
  proved require @is_sound()
  claim @is_sound() and @keeps_sleepers(old self, none)
  claim not @books().is_waiting((old self).top_of(thread))
  claim Switchboard.break_cycle called or every other: Place {
    other == (old self).top_of(thread) or @is_as_in(old self, other)
  }

  claim every caller: Place { @is_as_in_or_failed(old self, caller) }

  @deliver()
  @catch_up()
  @fail_call(@top(thread), reason)
  @break_deadlocks()
}

// Fails the call that the frame is waiting for, if there is one. `reason_blanks` are those of the
// steps in the reason.
fn Switchboard.fail_call(
  edit self,
  caller: Place,
  take reason: Reason,
  take reason_blanks: List<Blank<Q>> = [],
) {
  proved require @may_cut_off(caller)
  claim @has_cut_off(old self, caller)
  claim every other: Place { other == caller or @is_as_in(old self, other) }

  // The error says truly whether the object saw the request.
  claim if (old self).books().is_waiting(caller) {
    @stage(caller) is :answered(:failed(error))
      and error.outline.had_started == ((old self).stage(caller) is :running(_))
  } else {
    @is_as_in(old self, caller)
  }

  proof look_up(@books(), caller)
  if not @frame(caller).is_waiting() { return }

  error = @error_of_call(caller, reason, reason_blanks)
  @keep_if_error(caller.thread, :failed(error))
  @cut_off(caller, error)
}

// Gives the frame's call an error, and makes sure that it never replies. A queued call is
// withdrawn. One that has started can't be stopped, so it runs on with no caller.
fn Switchboard.cut_off(edit self, caller: Place, take error: Frozen<ErrorDraft<Q>>) {
  proved require @may_cut_off(caller) and @books().is_waiting(caller)
  claim @has_cut_off(old self, caller)
  claim identical(@stages, (old @stages).with_entry(caller, :answered(:failed(error))))

  spec before = @books()
  spec outcome = Outcome<Q, R>.failed(error)
  proof look_up(before, caller)
  match @frame(caller).slot {
    :queued(home) => @withdraw(home, caller)
    :running(callee) => @detach(callee)
    :empty | :settled(_) => panic("the frame is waiting for a call")
  }

  @settle(caller, :failed(error))
  proof if before.stage(caller) is :running(callee) {
    call_is_detached(before, @books(), caller, callee, outcome, @suspects)
    new_cycles_are_suspected(before, @books(), old @suspects, @suspects)
  }

  proof if before.stage(caller) is :sent(message) {
    call_is_withdrawn(before, @books(), caller, message.target.home.number, outcome)
  }
}

fn Switchboard.withdraw(edit self, home: Size, caller: Place) {
  spec before = (old self).books()
  claim @books().has_queue_change(before, home, caller, none)
  claim @books().keeps_frames(before) and @books().keeps_marks(before)
  claim if (old self).are_counters_right() { @are_counters_right() }

  @lanes[home].withdraw(caller)
}

// Cuts a frame off from its caller, so that its reply can't land in a slot that has been reused.
// The frame and the calls it's waiting for become a chain of their own, since they now run
// alongside whatever the caller does next, and mustn't pass for its callbacks.
fn Switchboard.detach(edit self, first: Place) {
  spec before = (old self).books()
  proved require @is_sound()
    and before.is_caught_up()
    and before.at(first)?.source is some(:call(_))
  claim before.are_queued_suspects(first, @suspects)
    and every suspect in old @suspects { @suspects.has(suspect) }
  claim @are_counters_right()
  claim @books().keeps_marks(before) and @last_chain == before.last_chain + 1
  claim identical(@traffic.handoff, old @traffic.handoff) and identical(@layout, old @layout)
  claim identical(@stages, before.stages) and identical(@depths, before.depths)
  claim @books().has_moved_frames(before, first) and @books().has_moved_queued(before, first)

  chain = @new_chain()
  var place = first, source = Source.cut_off_call
  loop {
    invariant @books().keeps_marks(before) and @books().keeps_queues(before)

    // Only the first pass makes a frame the first of a chain.
    invariant count_first_frames(@lanes) == count_first_frames(before.lanes) + Int(place != first)

    // No frame changes its object.
    invariant count_no_reentry_frames(@lanes) == count_no_reentry_frames(before.lanes)

    // Only calls are moved, and never a post.
    invariant count_post_frames(@lanes) == count_post_frames(before.lanes)
    invariant before.at(place) is some(frame)
      and frame.source is :call(_)
      and source == if place == first { :cut_off_call } else { frame.source }
    invariant every other: Place {
      if before.follows(other, first) and before.depth(other) < before.depth(place) {
        @books().has_moved(before, other, first)
      } else {
        identical(@books().at(other), before.at(other))
      }
    }

    proof look_up(before, place)
    proof chain_goes_on(before, first, place)
    @retag_frame(place, chain, source)
    prove @books().has_moved(before, place, first)  // The invariant is slow to prove without this.
    :running(callee) = @frame(place).slot else break
    source = :call(place)
    place = callee
  }

  // The new chain has one first frame, and nothing else that's counted has changed.
  prove count_first_frames(@lanes) == count_first_frames(before.lanes) + 1
  prove @are_counters_right()  // This is several times slower to prove at the end.

  spec moved = @books()
  proof chain_ends_here(before, first, place)
  prove moved.has_moved_frames(before, first)
  if @frame(place).slot is :queued(home) {
    @retag_call(home, place, chain)
    @suspects.push(place)
  }
}

fn Switchboard.retag_frame(edit self, place: Place, chain: Chain, source: Source) {
  spec before = (old self).books()
  proved require before.at(place)?.source is some(:call(_)) and source is :call(_) | :cut_off_call
  claim before.at(place) is some(frame)
    and identical(@books().at(place), some(Frame { ..frame, chain, source }))
    and count_first_frames(@lanes)
      == count_first_frames(before.lanes) + Int(source is :cut_off_call)
  claim @books().keeps_frames_but(before, place, none)
    and @books().keeps_queues(before)
    and @books().keeps_marks(before)
  claim count_no_reentry_frames(@lanes) == count_no_reentry_frames(before.lanes)
  claim count_post_frames(@lanes) == count_post_frames(before.lanes)

  @lanes[place.thread].retag_frame(place.level, chain, source)
}

fn Switchboard.retag_call(edit self, home: Size, caller: Place, chain: Chain) {
  spec before = (old self).books()
  claim before.queued(home, caller) is some(call)
    and @books().has_queue_change(before, home, caller, Queued { ..call, chain })
  claim @books().keeps_frames(before) and @books().keeps_marks(before)
  claim if (old self).are_counters_right() { @are_counters_right() }

  @lanes[home].retag_call(caller, chain)
}

// Tells each caller's slot which frame is running its call. That's needed only to fail a call or to
// search for a cycle, so a call that goes well never has its thread write to the caller's memory.
fn Switchboard.catch_up(edit self) {
  proved require @is_sound() and @books().letter is none
  claim @has_only_tidied(old self) and @books().are_all_marked()

  for thread in 0..@lanes.size {
    invariant every done in 0..thread { @lanes[done].marked == @lanes[done].frames.size }

    while @lanes[thread].marked < @lanes[thread].frames.size { @mark_next(thread) }
  }
}

// Does that for the thread's lowest frame that isn't marked yet.
fn Switchboard.mark_next(edit self, thread: Size) {
  proved require @is_sound() and @books().letter is none
  claim @has_only_tidied(old self)
  claim every other in 0..@lanes.size {
    other == thread or @lanes[other].marked == (old @lanes)[other].marked
  }

  callee = Place { thread, level: @lanes[thread].marked }
  if @frame(callee).source is :call(caller) { @mark_running(caller, callee) }
  @lanes[thread].count_as_marked()
  prove @are_counters_right()
  proof frame_is_marked((old self).books(), @books(), callee)
}

fn Switchboard.mark_running(edit self, caller: Place, callee: Place) {
  claim @has_only_set_slot(old self, caller, :running(callee))

  @lanes[caller.thread].mark_running(caller.level, callee)
}
