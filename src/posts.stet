// The switchboard's moves for posts. A post waits in the backlog, where it's in nobody's way. Once
// it starts, it's the first frame of its chain.

part of switchboard

pub type Posted = accepted | merged

pub fn Switchboard.post(edit self, take post: Post<Q>) -> Posted fails PostError {
  require @layout.has_object(post.message.target)
  proved require @is_sound()
  claim @is_sound() and @keeps_sleepers(old self, none) and identical(@stages, old @stages)

  // A post is turned down only for these two reasons, and then nothing changes.
  spec object = (old post).message.target
  spec has_ended = (old self).has_ended(object.home.number)
  spec has_match = (old @backlog).has_match_for(old post)
  spec is_full = (old @layout).room_at(object.number) is some(room)
    and (old @backlog).size_for(object, (old post).is_urgent) >= room
  claim if has_ended {
    fails :thread_ended
  } else if is_full and not has_match {
    fails :no_room(_)
  } else {
    succeeds
  }

  claim if fails { identical(self, old self) }
  claim if succeeds and (old post).is_urgent { result is :accepted }
  claim if succeeds {
    if has_match {
      result is :merged
        and @backlog.has_merged(old @backlog, post)
        and @last_chain == old @last_chain
    } else {
      result is :accepted
        and @backlog.has_added(old @backlog, @last_chain, post)
        and @last_chain == old @last_chain + 1
    }
  }

  target = post.message.target
  if @phases[target.home.number] is :ended { fail PostError.thread_ended }
  unmerged = @backlog.merge(post) else {
    proof backlog_changes((old self).books(), @books())
    return :merged
  }

  if @backlog.count_for(target, unmerged.is_urgent) >= @layout.room(target) {
    fail PostError.no_room(@layout.object_name(target))
  }

  @deliver()  // A call in the handoff came before this post.
  @accept(unmerged)
  :accepted
}

pub fn Switchboard.take_failures(edit self) -> Failures<Q> {
  claim identical(result, old @failures) and @failures.kept.is_empty() and @failures.not_kept == 0
  claim if (old self).is_sound() { @is_sound() }

  @tally = proof_only(Tally { ..@tally, reported: @tally.reported + @failures.count() })
  replace(edit @failures, Failures.new())
}

// Every move asks this, so it looks no further if no post is waiting.
pub fn Switchboard.can_start_urgent_post(self, thread: Size) -> Bool {
  claim result == @books().has_urgent_post_to_start(thread)

  proof lane_shows_posts_allowed(@books(), thread, is_urgent: true)
  not @backlog.is_empty()
    and @backlog.has_urgent_on(thread)
    and @lanes[thread].allows_post(is_urgent: true)
}

fn Switchboard.accept(edit self, take post: Post<Q>) {
  proved require @is_sound() and @books().letter is none and not @backlog.has_match_for(post)
  claim @is_sound() and @keeps_sleepers(old self, none)
  claim @backlog.has_added(old @backlog, @last_chain, post) and @last_chain == old @last_chain + 1

  // If a post is ahead of this one, the thread has been woken for that, or can start neither.
  home = post.message.target.home.number
  is_first = if post.is_urgent {
    not @backlog.has_urgent_on(home)
  } else {
    @backlog.next_on(home) is none
  }

  if is_first and @lanes[home].allows_post(post.is_urgent) { @to_wake.push(home) }
  @last_chain += 1
  @backlog.add(@last_chain, post)
  @tally = proof_only(Tally { ..@tally, accepted: @tally.accepted + 1 })
  proof lane_shows_posts_allowed(@books(), home, (old post).is_urgent)
  proof backlog_changes((old self).books(), @books())
}

// Whether the next thing that the thread should run is a post.
fn Switchboard.is_post_next(self, thread: Size) -> Bool {
  proved require @is_sound()
  claim if result { not @books().has_no_post_to_start(thread) }
  claim if @books().has_urgent_post_to_start(thread) { result }
  claim result or @books().has_no_post_to_start(thread) or not @books().has_no_call_to_start(thread)

  proof lane_shows_posts_allowed(@books(), thread, is_urgent: false)
  if @backlog.is_empty() { return false }
  if @can_start_urgent_post(thread) { return true }
  if not @lanes[thread].allows_post(is_urgent: false) { return false }

  // Every call is allowed too, so only the first can be ahead of the post.
  chain = @backlog.next_on(thread) else return false
  call = @lanes[thread].inbox.first() else return true
  prove identical(@books().queued(thread, call.caller), some(call))
  chain <= call.newest_post
}

// Starts the first post in the thread's line.
fn Switchboard.start_post(edit self, thread: Size) -> Job<Q> {
  spec before = (old self).books()
  proved require @is_sound()
    and before.has_no_letter(thread)
    and not before.has_no_post_to_start(thread)
  claim @is_sound() and @keeps_sleepers(old self, thread) and @books().adds_no_cycle(before)
  claim result.source.is_post() and @has_started(old self, thread, result)
  claim if before.has_urgent_post_to_start(thread) { before.is_urgent(result) }

  // The calls that it overtakes stay as they were, in their order.
  claim every at, lane in before.lanes { identical(@lanes[at].inbox, lane.inbox) }

  (chain, post) = @backlog.take_next(thread) else panic("a post is waiting")
  proof lane_shows_posts_allowed(before, thread, post.is_urgent)
  job = post.into_job(chain)
  @lanes[thread].start_post(job)
  @traffic.chains += 1
  if job.message.target.policy is :no_reentry { @traffic.no_reentry_frames += 1 }

  // The post has gone from waiting to running, so it's still counted once.
  prove count_post_frames(@lanes) == count_post_frames(before.lanes) + 1
  prove count_first_frames(@lanes) == count_first_frames(before.lanes) + 1
  prove @are_counters_right()
  @depths = proof_only(@depths.with_depth(@top_of(thread), 0))
  proof post_starts(before, @books(), @top_of(thread))
  job
}

fn Switchboard.end_post(edit self, outcome: Outcome<Q, R>) {
  match outcome {
    :replied(_) => @tally = proof_only(Tally { ..@tally, replied: @tally.replied + 1 })
    :failed(error) => @failures.add(error)
  }
}

fn Switchboard.fail_waiting_posts(edit self, thread: Size) {
  proved require @is_sound()
  claim @is_sound() and @keeps_sleepers(old self, none) and not @backlog.has_post_for(thread)
  claim @backlog.keeps_posts_but(old @backlog, thread)

  while @backlog.take_next(thread) is some((chain, post)) {
    invariant @backlog.keeps_posts_but(old @backlog, thread)
    invariant @backlog.size() + @failures.count() == (old @backlog).size() + (old @failures).count()

    @failures.add(@error_of_waiting_post(chain, post))
  }

  proof backlog_changes((old self).books(), @books())
}
