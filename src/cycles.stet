// How the switchboard breaks deadlocks. deadlock.stet finds each cycle, and chooses its victim.

part of switchboard

// This is false for a thread's own code if no call is queued for that thread. Such a frame is in
// nobody's way, so its call can't close a cycle.
fn Switchboard.may_be_waited_for(self, top: Place) -> Bool {
  claim result
    or (@books().at(top) is some(frame)
      and frame.source is :own_code
      and @books().has_empty_inbox(top.thread))

  @frame(top).source is not :own_code or not @lanes[top.thread].inbox.is_empty()
}

// Fails calls until no cycle is left. Only a deferred call can close a cycle, when it's sent or
// changes chain: a frame that has just started waits for nothing, and nor does an allowed call.
fn Switchboard.break_deadlocks(edit self) {
  spec were_suspected = are_cycles_suspected(old @lanes, old @suspects, none)
  proved require @is_sound() and @books().is_caught_up()
  claim @has_only_failed_calls(old self)
  claim if were_suspected { @has_no_deadlock() }
  claim Switchboard.break_cycle called or identical(@stages, old @stages)
  claim never uses Switchboard.fail_call except [Switchboard.break_cycle]

  while not @suspects.is_empty() {
    invariant if were_suspected { are_cycles_suspected(@lanes, @suspects, none) }

    suspect = @suspects.remove(@suspects.size - 1)
    loop {
      invariant @has_only_failed_calls(old self)
      invariant if were_suspected { are_cycles_suspected(@lanes, @suspects, suspect) }

      proof slots_are_current(@books())
      cycle = @search.find_cycle(@lanes, suspect) else break
      @break_cycle(cycle)
    }
  }
}

fn Switchboard.break_cycle(edit self, cycle: [Wait]) {
  spec before = (old self).books()
  proved require @is_sound() and before.is_caught_up()
  claim @has_only_failed_calls(old self) and @suspects_its_new_cycles(old self)

  // The cycle is a real one. One of its calls fails, and that's in its youngest chain.
  proved require is_cycle(@lanes, cycle) and has_true_chains(@lanes, cycle)
  claim any wait in cycle {
    before.is_waiting(wait.caller) and not @books().is_waiting(wait.caller)
  }

  claim every caller: Place {
    @is_as_in(old self, caller)
      or (cycle.any(wait => wait.caller == caller)
        and before.at(caller) is some(failed)
        and every wait in cycle { wait.chain <= failed.chain })
  }

  proof held_up_calls_are_waiting(before)
  victim = deadlock.victim(cycle)
  var blanks = List<Blank<Q>>()
  reason = @explain(cycle, victim, edit blanks)
  @fail_call(victim.caller, reason, blanks)
}
