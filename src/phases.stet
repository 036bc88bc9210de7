// The switchboard's moves for a thread that begins, serves or ends.

part of switchboard

// - `absent`: the thread hasn't begun yet, so calls and posts to it wait.
// - `working`: its own code may begin chains.
// - `serving`: it only answers calls and posts, until it's released.
// - `released`: it has been told to stop serving, and hasn't yet.
// - `ended`: calls to it fail, and posts are turned down.
type Phase = absent | working | serving | released | ended

// Returns false if the thread has begun before.
pub fn Switchboard.begin_thread(edit self, thread: Size) -> Bool {
  if @phases[thread] is not :absent { return false }
  @phases[thread] = :working
  true
}

pub fn Switchboard.begin_serving(edit self, thread: Size) { @phases[thread] = :serving }

pub fn Switchboard.end_serving(edit self, thread: Size) { @phases[thread] = :working }

pub fn Switchboard.is_released(self, thread: Size) -> Bool { @phases[thread] is :released }

// Releases all the serving threads if no call or post is waiting or running, and no thread is left
// to make one.
pub fn Switchboard.release_if_quiet(edit self) {
  proved require @is_sound()
  claim @keeps_sleepers(old self, none)
  claim @is_sound() and identical(@books(), (old self).books())
  spec is_quiet = (old @phases).all(phase => phase is :serving | :ended)
    and (old @backlog).size() == 0
    and every place: Place { (old self).books().at(place) is none }
  claim @phases.size == old @phases.size
  claim every thread, phase in old @phases {
    @phases[thread] == if is_quiet and phase is :serving { :released } else { phase }
  }

  proof no_chain_means_no_frame(@books())
  if @traffic.chains > 0 or not @backlog.is_empty() { return }
  if not @phases.all(phase => phase is :serving | :ended) { return }

  for thread, edit phase in @phases {
    if phase is :serving {
      phase = :released
      @to_wake.push(thread)
    }
  }
}

// Fails the calls and posts that the thread was running, those that are waiting for it, and all
// later calls.
pub fn Switchboard.end_thread(edit self, thread: Size) {
  proved require @is_sound()
  claim @is_sound() and @keeps_sleepers(old self, thread)
  claim @has_ended(thread)
  claim not @backlog.has_post_for(thread) and @backlog.keeps_posts_but(old @backlog, thread)

  // Nothing is left for the thread to answer, so all of its callers have their errors.
  claim @books().has_empty_inbox(thread) and @books().is_vacant_from(Place { thread, level: 0 })
  claim every caller: Place {
    caller.thread == thread or @is_as_in_or_failed(old self, caller)
  }

  @deliver()
  @catch_up()
  @phases[thread] = :ended
  spec start = self
  while @lanes[thread].inbox.first()?.caller is some(caller) {
    invariant @has_only_failed_calls(start) and @suspects_its_new_cycles(start)

    @fail_call(caller, :thread_ended)
  }

  // Frames are left only after a panic. A chain's callers all get the error of its newest call
  // here, since a stack for each would take memory by the square of the chain's length.
  var errors_by_chain = Map<Chain, Frozen<ErrorDraft<Q>>>()
  while not @lanes[thread].frames.is_empty() {
    invariant @is_sound() and @books().is_caught_up() and @books().has_empty_inbox(thread)
    invariant @keeps_sleepers(old self, thread) and @suspects_its_new_cycles(old self)

    top = @top(thread)
    error = errors_by_chain.get_or_insert_by(@frame(top).chain, () => @error_of_ended_frame(top))
    proof look_up(@books(), top)
    if @frame(top).is_waiting() { @cut_off(top, error) }
    @leave(thread, :failed(error))
    @deliver()
  }

  @fail_waiting_posts(thread)

  spec earlier = @suspects
  @suspects.retain(suspect => suspect.thread != thread)
  proof empty_lane_is_in_no_cycle(@books(), thread)
  proof suspects_change(@lanes, earlier, none, @suspects, none)
  @break_deadlocks()
}
