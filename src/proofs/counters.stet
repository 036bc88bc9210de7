// What the two counters in `Traffic` say about the frames.

part of switchboard

proof fn origin_is_first<Q: Owned + Copy, R: Owned + Copy>(books: Books<Q, R>, place: Place) {
  require books.is_sound()
  decreases max(books.depth(place), 0)
  claim if books.at(place) is some(frame) {
    books.at(books.origin(place)) is some(first)
      and first.source is not :call(_)
      and first.chain == frame.chain
  }

  if books.at(place)?.source is some(:call(caller)) { origin_is_first(books, caller) }
}

proof fn first_frames_are_counted<Q: Owned + Copy, R: Owned + Copy>(
  lanes: [Lane<Q, R>],
  one: Place,
  other: Place,
) {
  require frame_at(lanes, one) is some(frame) and frame.source is not :call(_)
  require frame_at(lanes, other) is some(frame) and frame.source is not :call(_)
  claim count_first_frames(lanes) >= if one == other { 1 } else { 2 }
}

proof fn lone_chain_has_every_frame<Q: Owned + Copy, R: Owned + Copy>(
  books: Books<Q, R>,
  one: Place,
) {
  require books.is_sound()
  claim every other: Place {
    if count_first_frames(books.lanes) == 1
        and books.at(one) is some(first)
        and books.at(other) is some(second) {
      first.chain == second.chain
    }
  } by {
    origin_is_first(books, one)
    first_frames_are_counted(books.lanes, books.origin(one), books.origin(other))
  }
}

proof fn no_chain_means_no_frame<Q: Owned + Copy, R: Owned + Copy>(books: Books<Q, R>) {
  require books.is_sound(), books.lanes.size <= 1 << 48
  claim (count_first_frames(books.lanes) == 0) == every place: Place { books.at(place) is none }

  prove every place: Place {
    if books.at(place) is not none { count_first_frames(books.lanes) > 0 }
  } by {
    origin_is_first(books, place)
  }

  if books.lanes.find_where(lane => lane.frames.size > 0) is some(thread) {
    prove books.at(Place { thread, level: 0 }) is not none
  }
}

proof fn no_reentry_frames_are_counted<Q: Owned + Copy, R: Owned + Copy>(lanes: [Lane<Q, R>]) {
  claim every place: Place {
    if frame_at(lanes, place) is some(frame)
        and frame.message is not none
        and frame.policy is :no_reentry {
      count_no_reentry_frames(lanes) > 0
    }
  }
}
