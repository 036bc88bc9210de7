// The steps that only posts take, as in steps.stet.

part of switchboard

// Posts come, merge or go, and any that comes has a new chain.
proof fn backlog_changes<Q: Owned + Copy, R: Owned + Copy>(
  before: Books<Q, R>,
  after: Books<Q, R>,
) {
  require before.is_sound()
  require identical(after, Books { ..before, backlog: after.backlog, last_chain: after.last_chain })
  require before.last_chain <= after.last_chain, after.backlog.newest <= after.last_chain
  require every chain: Chain {
    if chain <= before.last_chain and before.backlog.get(chain) is none {
      after.backlog.get(chain) is none
    }
  }

  claim after.is_sound()
  claim every thread: Size {
    if before.has_no_work(thread) {
      before.has_no_post_to_start(thread)
        and after.has_no_work(thread) == after.has_no_post_to_start(thread)
    }
  }

  prove after.are_calls_accounted_for()
}

proof fn post_starts<Q: Owned + Copy, R: Owned + Copy>(
  before: Books<Q, R>,
  after: Books<Q, R>,
  top: Place,
) {
  require before.is_sound(), before.has_no_letter(top.thread), before.is_vacant_from(top)
  require after.at(top) is some(frame)
    and frame.message is not none
    and frame.source.is_post()
    and frame.slot is :empty
    and before.backlog.get(frame.chain) is not none
    and after.backlog.get(frame.chain) is none
  require after.keeps_frames_but(before, top, none), after.backlog.has_no_new_posts(before.backlog)
  require after.keeps_queues(before), after.keeps_marks(before)
  require identical(after.letter, before.letter), identical(after.stages, before.stages)
  require after.last_chain == before.last_chain
  require identical(after.depths, before.depths.with_depth(top, 0))
  claim after.is_sound()
  claim after.adds_no_cycle(before)
  claim after.gives_work_only_to(before, top.thread, none)

  prove after.are_calls_accounted_for()
  prove after.are_chains_paths()

  no_cycle_forms(before, after)
}

proof fn lane_shows_posts_allowed<Q: Owned + Copy, R: Owned + Copy>(
  books: Books<Q, R>,
  thread: Size,
  is_urgent: Bool,
) {
  claim if thread < books.lanes.size {
    books.allows_post(thread, is_urgent)
      == books.lanes[thread].frames.all(frame => not holds_back_post(frame, is_urgent))
  }

  if thread < books.lanes.size
      and books.lanes[thread].frames.find_where(frame => holds_back_post(frame, is_urgent))
        is some(level) {
    prove books.at(Place { thread, level }) is some(frame) and holds_back_post(frame, is_urgent)
  }
}
