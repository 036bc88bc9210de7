// Why a step gives work only to the threads that it wakes.

part of switchboard

// Whether each thread that could sleep still can, apart from the one that made the move.
pub spec fn Switchboard.keeps_sleepers(self, before: Switchboard<Q, R>, mover: Size?) -> Bool {
  every thread: Size {
    if mover != thread and before.may_sleep(thread) { @may_sleep(thread) }
  }
}

// As `may_sleep`, if it weren't for the call from `caller`.
spec fn Switchboard.may_sleep_but_for(self, thread: Size, caller: Place) -> Bool {
  @is_due_a_wake(thread) or (@is_resting(thread) and @books().has_no_work_but(thread, caller))
}

spec fn Books.has_no_work_but(self, thread: Size, ignored: Place) -> Bool {
  opaque
  @has_no_letter(thread)
    and @has_no_outcome(thread)
    and @has_no_post_to_start(thread)
    and every caller: Place {
      if caller != ignored and @queued(thread, caller) is some(call) { not @allows(call) }
    }
}

spec fn Books.gives_work_only_to(self, before: Books<Q, R>, one: Size?, other: Size?) -> Bool {
  every thread: Size {
    if one != thread and other != thread and before.has_no_work(thread) { @has_no_work(thread) }
  }
}

proof fn deferred_call_is_no_work<Q: Owned + Copy, R: Owned + Copy>(
  books: Books<Q, R>,
  home: Size,
  caller: Place,
) {
  require books.is_sound(), books.queued(home, caller) is not none
  claim every thread: Size {
    if books.has_no_work_but(thread, caller)
        and (thread != home
          or (books.queued(home, caller) is some(call) and not books.allows(call))) {
      books.has_no_work(thread)
    }
  }
}

proof fn blocked_calls_cant_start<Q: Owned + Copy, R: Owned + Copy>(
  books: Books<Q, R>,
  thread: Size,
) {
  require books.is_sound(), thread < books.lanes.size

  frames = books.lanes[thread].frames
  claim if books.lanes[thread].inbox.all(call => frames.any(frame => is_harmed(frame, call))) {
    books.has_no_call_to_start(thread)
  } by {
    prove every caller: Place {
      if books.queued(thread, caller) is some(call) { not books.allows(call) }
    } by {
      if books.queued(thread, caller) is some(call)
          and frames.find_where(frame => is_harmed(frame, call)) is some(level) {
        prove books.at(Place { thread, level }) is some(frame) and is_harmed(frame, call)
      }
    }
  }
}

proof fn top_has_the_only_outcome<Q: Owned + Copy, R: Owned + Copy>(
  board: Switchboard<Q, R>,
  thread: Size,
) {
  books = board.books()

  require books.is_sound()

  claim if books.stage(board.top_of(thread)) is not :answered(_) { books.has_no_outcome(thread) }
}
