// What the switchboard's private methods promise each other.

part of switchboard

// Whether it has only moved its records about, and left the handoff empty.
spec fn Switchboard.has_only_tidied(self, before: Switchboard<Q, R>) -> Bool {
  @is_sound()
    and @books().letter is none
    and identical(@stages, before.stages)
    and @books().adds_no_cycle(before.books())
    and @keeps_sleepers(before, none)
}

spec fn Switchboard.has_only_set_slot(
  self,
  before: Switchboard<Q, R>,
  place: Place,
  slot: Slot<Q, R>,
) -> Bool {
  @books().has_new_slot(before.books(), place, slot)
    and @books().keeps_frames_but(before.books(), place, none)
    and @books().keeps_queues(before.books())
    and @books().keeps_marks(before.books())
    and if before.are_counters_right() { @are_counters_right() }
}

spec fn Switchboard.has_sent(
  self,
  before: Switchboard<Q, R>,
  caller: Place,
  message: Message<Q>,
) -> Bool {
  @is_sound()
    and before.stage(caller) is :idle
    and identical(@stages, before.stages.with_entry(caller, :sent(message)))
}

// Whether the caller's slot can be trusted to say where its call is.
spec fn Switchboard.may_cut_off(self, caller: Place) -> Bool {
  @is_sound()
    and @books().letter is none
    and (@books().are_all_marked() or @stage(caller) is :sent(_))
}

spec fn Switchboard.has_cut_off(self, before: Switchboard<Q, R>, caller: Place) -> Bool {
  @is_sound()
    and @books().letter is none
    and (if before.books().are_all_marked() { @books().are_all_marked() })
    and @books().queues_only_shrink(before.books())
    and @books().keeps_places(before.books())
    and @keeps_sleepers(before, none)
    and @suspects_its_new_cycles(before)
    and if before.stage(caller) is :sent(_) {
      @suspects == before.suspects
        and @books().adds_no_cycle(before.books())
        and every thread: Size {
          if before.may_sleep_but_for(thread, caller) { @may_sleep(thread) }
        }
    }
}

spec fn Switchboard.has_only_failed_calls(self, before: Switchboard<Q, R>) -> Bool {
  @is_sound()
    and @books().is_caught_up()
    and @books().queues_only_shrink(before.books())
    and @books().keeps_places(before.books())
    and @keeps_sleepers(before, none)
    and every caller: Place { @is_as_in_or_failed(before, caller) }
}

// Whether there are frames in just the same places.
spec fn Books.keeps_places(self, before: Books<Q, R>) -> Bool {
  every place: Place { (@at(place) is none) == (before.at(place) is none) }
}
