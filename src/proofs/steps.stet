// The smallest steps that the switchboard takes. Each has a lemma, which requires just what the
// step does to the books, and claims that they're sound after it.

part of switchboard

// A map from places to numbers of any size, which a SpecMap can't hold.
pub spec data Depths { entries: List<Depth> = [] }
pub spec data Depth { place: Place, value: Int }

spec fn Depths.of(self, place: Place) -> Int {
  opaque
  if @entries.find_where(entry => entry.place == place) is some(at) {
    @entries[at].value
  } else {
    0
  }
}

spec fn Depths.with_depth(self, place: Place, value: Int) -> Depths {
  opaque

  claim every other: Place {
    result.of(other) == if other == place { value } else { @of(other) }
  }

  Depths { entries: [Depth { place, value }] + @entries }
}

spec fn Books.is_caught_up(self) -> Bool { @letter is none and @are_all_marked() }

spec fn Books.are_all_marked(self) -> Bool {
  every place: Place {
    if @at(place) is not none { is_marked(@lanes, place) }
  }
}

spec fn Books.queues_only_shrink(self, before: Books<Q, R>) -> Bool {
  every thread: Size {
    every caller: Place {
      if before.queued(thread, caller) is none { @queued(thread, caller) is none }
    }
  }
}

// What sound books say about one frame and its call.
proof fn look_up<Q: Owned + Copy, R: Owned + Copy>(books: Books<Q, R>, place: Place) {
  require books.is_sound()
  claim books.is_at_its_stage(place) and books.is_letter_expected()
  claim every thread: Size {
    if books.queued(thread, place) is some(call) {
      books.is_sent(call) and call.caller == place and call.message.target.home.number == thread
    }
  }

  claim every caller: Place {
    books.is_running(caller, place)
      == (books.at(place) is some(frame) and frame.source == :call(caller))
  }

  claim books.is_linked(place)
  claim if books.stage(place) is :running(callee) { books.is_linked(callee) }
}

// A frame is the next in its chain after its caller, and one that has no callee is the last.
proof fn chain_goes_on<Q: Owned + Copy, R: Owned + Copy>(
  books: Books<Q, R>,
  first: Place,
  place: Place,
) {
  require books.is_sound(), books.follows(place, first)
  claim every other: Place {
    if books.follows(other, first) and books.depth(other) >= books.depth(place) {
      other == place
        or (books.depth(other) > books.depth(place) and books.stage(place) is :running(_))
    }
  }
}

spec fn Books.keeps_frames(self, before: Books<Q, R>) -> Bool {
  every place: Place { identical(@at(place), before.at(place)) }
}

spec fn Books.keeps_frames_but(self, before: Books<Q, R>, one: Place, other: Place?) -> Bool {
  every place: Place {
    place == one or other == place or identical(@at(place), before.at(place))
  }
}

spec fn Books.has_new_slot(self, before: Books<Q, R>, place: Place, slot: Slot<Q, R>) -> Bool {
  before.at(place) is some(frame) and identical(@at(place), some(Frame { ..frame, slot }))
}

spec fn Books.keeps_queues(self, before: Books<Q, R>) -> Bool {
  every thread: Size {
    every caller: Place {
      identical(@queued(thread, caller), before.queued(thread, caller))
    }
  }
}

spec fn Books.has_queue_change(
  self,
  before: Books<Q, R>,
  home: Size,
  sender: Place,
  call: Queued<Q>?,
) -> Bool {
  every thread: Size {
    every caller: Place {
      identical(
        @queued(thread, caller),
        if thread == home and caller == sender { call } else { before.queued(thread, caller) },
      )
    }
  }
}

spec fn Books.keeps_marks(self, before: Books<Q, R>) -> Bool {
  every place: Place { is_marked(@lanes, place) == is_marked(before.lanes, place) }
}

spec fn Books.keeps_marks_but(self, before: Books<Q, R>, one: Place) -> Bool {
  every place: Place {
    place == one or is_marked(@lanes, place) == is_marked(before.lanes, place)
  }
}

spec fn Books.keeps_chains(self, before: Books<Q, R>) -> Bool {
  identical(@depths, before.depths)
    and @last_chain == before.last_chain
    and identical(@backlog, before.backlog)
}

proof fn chain_begins<Q: Owned + Copy, R: Owned + Copy>(
  before: Books<Q, R>,
  after: Books<Q, R>,
  top: Place,
) {
  require before.is_sound(), before.letter is none, after.letter is none
  require before.at(top) is none, top.level == 0, after.keeps_frames_but(before, top, none)
  require after.at(top) is some(frame)
    and frame.message is none
    and frame.source is :own_code
    and frame.slot is :empty
    and frame.chain == after.last_chain
  require after.keeps_queues(before),
    after.keeps_marks(before),
    identical(after.stages, before.stages)
  require after.last_chain == before.last_chain + 1,
    identical(after.depths, before.depths.with_depth(top, 0))
  require before.is_vacant_from(top), identical(after.backlog, before.backlog)
  claim after.is_sound()
  claim after.adds_no_cycle(before)
  claim after.gives_work_only_to(before, top.thread, none)

  prove after.are_calls_accounted_for()
  prove after.are_chains_paths()

  no_cycle_forms(before, after)
}

proof fn call_is_sent<Q: Owned + Copy, R: Owned + Copy>(
  before: Books<Q, R>,
  after: Books<Q, R>,
  call: Queued<Q>,
) {
  home = call.message.target.home.number

  require before.is_sound(), before.letter is none
  require before.at(call.caller) is some(frame)
    and frame.slot is :empty
    and frame.chain == call.chain
  require after.has_new_slot(before, call.caller, :queued(home)),
    after.keeps_frames_but(before, call.caller, none)
  require if after.letter is none {
    after.has_queue_change(before, home, call.caller, call)
  } else {
    identical(after.letter, some(Letter<Q, R>.call(call))) and after.keeps_queues(before)
  }

  require after.keeps_marks(before), after.keeps_chains(before)
  require identical(after.stages, before.stages.with_entry(call.caller, :sent(call.message)))

  require after.letter is none or before.allows(call)

  claim after.is_sound()
  claim if after.letter is none {
    after.has_only_old_holdups(before, [call.caller])
  } else {
    after.adds_no_cycle(before)
  }

  claim after.gives_work_only_to(before, home, none)
  claim every thread: Size {
    if after.letter is none and before.has_no_work(thread) {
      after.has_no_work_but(thread, call.caller)
    }
  }

  prove before.stage(call.caller) is :idle
  prove after.are_calls_accounted_for()
  prove after.are_chains_paths()
  if after.letter is not none { no_cycle_forms(before, after) }
}

proof fn call_is_filed<Q: Owned + Copy, R: Owned + Copy>(
  before: Books<Q, R>,
  after: Books<Q, R>,
  call: Queued<Q>,
) {
  require before.is_sound(),
    identical(before.letter, some(Letter<Q, R>.call(call))),
    after.letter is none
  require after.has_queue_change(before, call.message.target.home.number, call.caller, call)
  require after.keeps_frames(before),
    after.keeps_marks(before),
    after.keeps_chains(before),
    identical(after.stages, before.stages)
  claim after.is_sound()
  claim after.adds_no_cycle(before)
  claim after.gives_work_only_to(before, none, none)

  no_cycle_forms(before, after)
}

proof fn reply_is_filed<Q: Owned + Copy, R: Owned + Copy>(
  before: Books<Q, R>,
  after: Books<Q, R>,
  caller: Place,
  outcome: Outcome<Q, R>,
) {
  require before.is_sound(),
    identical(before.letter, some(Letter<Q, R>.reply(caller, outcome))),
    after.letter is none
  require after.has_new_slot(before, caller, :settled(outcome)),
    after.keeps_frames_but(before, caller, none)
  require after.keeps_queues(before),
    after.keeps_marks(before),
    after.keeps_chains(before),
    identical(after.stages, before.stages)
  claim after.is_sound()
  claim after.adds_no_cycle(before)
  claim after.gives_work_only_to(before, none, none)

  prove after.are_calls_accounted_for()

  no_cycle_forms(before, after)
}

proof fn call_starts<Q: Owned + Copy, R: Owned + Copy>(
  before: Books<Q, R>,
  after: Books<Q, R>,
  call: Queued<Q>,
  top: Place,
) {
  require before.is_sound(), identical(before.queued(top.thread, call.caller), some(call))
  require before.at(top) is none,
    not is_marked(before.lanes, top),
    after.keeps_frames_but(before, top, none)
  require after.at(top) is some(frame)
    and frame.message is not none
    and frame.source == :call(call.caller)
    and frame.slot is :empty
    and frame.chain == call.chain
  require after.has_queue_change(before, top.thread, call.caller, none), after.keeps_marks(before)
  require identical(after.letter, before.letter), after.last_chain == before.last_chain
  require identical(after.stages, before.stages.with_entry(call.caller, :running(top)))
  require identical(after.depths, before.depths.with_depth(top, before.depth(call.caller) + 1))
  require if before.letter is some(:call(passing)) {
    passing.message.target.home.number != top.thread
  }

  require before.is_vacant_from(top), identical(after.backlog, before.backlog)
  claim after.is_sound() and before.is_sent(call)
  claim after.adds_no_cycle(before)
  claim after.gives_work_only_to(before, top.thread, none)

  prove before.is_sent(call) and before.stage(top) is :idle
  prove after.are_calls_accounted_for()
  prove after.are_chains_paths()

  no_cycle_forms(before, after)
}

// The outcome goes into the caller's slot, or else into the handoff.
proof fn frame_returns<Q: Owned + Copy, R: Owned + Copy>(
  before: Books<Q, R>,
  after: Books<Q, R>,
  top: Place,
  caller: Place,
  outcome: Outcome<Q, R>,
) {
  require before.is_sound(), before.letter is none, not before.is_waiting(top)
  require before.at(top) is some(frame) and frame.source == :call(caller), after.at(top) is none
  require if after.letter is none {
    after.has_new_slot(before, caller, :settled(outcome))
      and after.keeps_frames_but(before, top, caller)
  } else {
    identical(after.letter, some(Letter<Q, R>.reply(caller, outcome)))
      and after.keeps_frames_but(before, top, none)
  }

  require after.keeps_queues(before), after.keeps_marks_but(before, top), after.keeps_chains(before)
  require identical(after.stages, before.stages.without(top).with_entry(caller, :answered(outcome)))
  claim after.is_sound()
  claim after.adds_no_cycle(before)
  claim after.gives_work_only_to(before, top.thread, caller.thread)

  prove before.is_running(caller, top) and caller != top
  prove after.are_calls_accounted_for()

  no_cycle_forms(before, after)
}

proof fn chain_ends<Q: Owned + Copy, R: Owned + Copy>(
  before: Books<Q, R>,
  after: Books<Q, R>,
  top: Place,
) {
  require before.is_sound(), identical(after.letter, before.letter)
  require before.at(top) is some(frame)
    and frame.source is not :call(_)
    and frame.slot is :empty | :settled(_)
  require after.at(top) is none, after.keeps_frames_but(before, top, none)
  require after.keeps_queues(before), after.keeps_marks_but(before, top), after.keeps_chains(before)
  require identical(after.stages, before.stages.without(top))
  claim after.is_sound()
  claim after.adds_no_cycle(before)
  claim after.gives_work_only_to(before, top.thread, none)

  unfold before.is_sound()
  prove not before.is_waiting(top)
  prove after.are_calls_accounted_for()
  prove after.are_chains_paths()
  no_cycle_forms(before, after)
}

proof fn slot_is_freed<Q: Owned + Copy, R: Owned + Copy>(
  before: Books<Q, R>,
  after: Books<Q, R>,
  top: Place,
) {
  require before.is_sound(), identical(after.letter, before.letter)
  require before.at(top) is some(frame) and frame.slot is :settled(_)
  require after.has_new_slot(before, top, :empty), after.keeps_frames_but(before, top, none)
  require after.keeps_queues(before), after.keeps_marks(before), after.keeps_chains(before)
  require identical(after.stages, before.stages.without(top))
  claim after.is_sound()
  claim after.adds_no_cycle(before)
  claim after.gives_work_only_to(before, top.thread, none)

  prove before.stage(top) is :answered(_)
  prove after.are_calls_accounted_for()

  no_cycle_forms(before, after)
}

proof fn frame_is_marked<Q: Owned + Copy, R: Owned + Copy>(
  before: Books<Q, R>,
  after: Books<Q, R>,
  callee: Place,
) {
  require before.is_sound(), before.letter is none, after.letter is none
  require before.at(callee) is some(frame)
    and if frame.source is :call(caller) {
      after.has_new_slot(before, caller, :running(callee))
        and after.keeps_frames_but(before, caller, none)
    } else {
      after.keeps_frames(before)
    }

  require after.keeps_queues(before),
    after.keeps_marks_but(before, callee),
    after.keeps_chains(before),
    identical(after.stages, before.stages)
  claim after.is_sound()
  claim after.adds_no_cycle(before)
  claim after.gives_work_only_to(before, none, none)

  prove after.are_calls_accounted_for()
  prove after.are_chains_paths()

  no_cycle_forms(before, after)
}

proof fn call_is_withdrawn<Q: Owned + Copy, R: Owned + Copy>(
  before: Books<Q, R>,
  after: Books<Q, R>,
  caller: Place,
  home: Size,
  outcome: Outcome<Q, R>,
) {
  require before.is_sound(),
    before.letter is none,
    after.letter is none,
    before.queued(home, caller) is not none
  require after.has_new_slot(before, caller, :settled(outcome)),
    after.keeps_frames_but(before, caller, none)
  require after.has_queue_change(before, home, caller, none),
    after.keeps_marks(before),
    after.keeps_chains(before)
  require identical(after.stages, before.stages.with_entry(caller, :answered(outcome)))
  claim after.is_sound()
  claim after.adds_no_cycle(before)
  claim after.gives_work_only_to(before, caller.thread, none)
  claim every thread: Size {
    if thread != caller.thread and before.has_no_work_but(thread, caller) {
      after.has_no_work(thread)
    }
  }

  prove before.stage(caller) is :sent(_)
  prove after.are_calls_accounted_for()

  no_cycle_forms(before, after)
}

// Whether the frame at `place` is `first`, or is running a call that `first` led to.
spec fn Books.follows(self, place: Place, first: Place) -> Bool {
  @at(place) is some(frame)
    and @at(first) is some(start)
    and frame.chain == start.chain
    and @depth(place) >= @depth(first)
}

// Only a chain's last frame can have a call queued.
proof fn chain_ends_here<Q: Owned + Copy, R: Owned + Copy>(
  books: Books<Q, R>,
  first: Place,
  last: Place,
) {
  require books.is_sound(), books.follows(last, first), books.stage(last) is not :running(_)
  claim every other: Place {
    if books.follows(other, first) { other == last or books.depth(other) < books.depth(last) }
  }

  claim every other: Place {
    every thread: Size {
      if books.follows(other, first) and books.queued(thread, other) is not none {
        other == last
          and books.at(last) is some(frame)
          and frame.slot is :queued(home)
          and home == thread
      }
    }
  }
}

// Whether the frame is as it was, apart from being in the newest chain, which begins at `first`.
spec fn Books.has_moved(self, before: Books<Q, R>, place: Place, first: Place) -> Bool {
  before.at(place) is some(frame)
    and identical(
      @at(place),
      some(Frame {
        ..frame,
        chain: @last_chain,
        source: if place == first { :cut_off_call } else { frame.source },
      }),
    )
}

spec fn Books.has_moved_frames(self, before: Books<Q, R>, first: Place) -> Bool {
  every place: Place {
    if before.follows(place, first) {
      @has_moved(before, place, first)
    } else {
      identical(@at(place), before.at(place))
    }
  }
}

// Whether the queued calls are as they were, apart from any that follows `first`.
spec fn Books.has_moved_queued(self, before: Books<Q, R>, first: Place) -> Bool {
  every thread: Size {
    every caller: Place {
      if before.queued(thread, caller) is some(call) and before.follows(caller, first) {
        identical(@queued(thread, caller), some(Queued { ..call, chain: @last_chain }))
      } else {
        identical(@queued(thread, caller), before.queued(thread, caller))
      }
    }
  }
}

spec fn Books.are_queued_suspects(self, first: Place, suspects: [Place]) -> Bool {
  every thread: Size {
    every caller: Place {
      if @queued(thread, caller) is not none and @follows(caller, first) { suspects.has(caller) }
    }
  }
}

proof fn call_is_detached<Q: Owned + Copy, R: Owned + Copy>(
  before: Books<Q, R>,
  after: Books<Q, R>,
  caller: Place,
  first: Place,
  outcome: Outcome<Q, R>,
  suspects: [Place],
) {
  require before.is_sound(),
    before.letter is none,
    after.letter is none,
    before.is_running(caller, first)
  require after.has_new_slot(before, caller, :settled(outcome))
  require every place: Place {
    if before.follows(place, first) {
      after.has_moved(before, place, first)
    } else {
      place == caller or identical(after.at(place), before.at(place))
    }
  }

  require after.has_moved_queued(before, first), after.keeps_marks(before)
  require identical(after.depths, before.depths), after.last_chain == before.last_chain + 1
  require identical(after.stages, before.stages.with_entry(caller, :answered(outcome)))
  require before.are_queued_suspects(first, suspects), identical(after.backlog, before.backlog)
  claim after.is_sound()
  claim after.has_only_old_holdups(before, suspects)
  claim after.gives_work_only_to(before, caller.thread, none)

  prove before.follows(first, first) and not before.follows(caller, first)
  prove after.are_calls_accounted_for()
  prove every thread: Size {
    every sender: Place {
      if before.queued(thread, sender) is some(call) and not before.follows(sender, first) {
        call.chain <= before.last_chain and before.at(first)?.chain != call.chain
      }
    }
  }
}
