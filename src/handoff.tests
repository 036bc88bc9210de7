import ./layout { new_layout }

// Has two threads pass 1,000 replies back and forth, and counts the wakes and the looks.
fn bounce(looks_in_vain: Bool) -> (Int, Int) {
  layout = new_layout()
  var handoff = Handoff<Int, Int>.new(), wakes = 0, looks = 0
  for turn in 0..1000 {
    sender = turn % 2
    handoff.put_reply(sender, Place { thread: 1 - sender, level: 0 }, :replied(turn))
    wakes += Int(handoff.next_to_wake() is not none)
    looks += Int(handoff.start_looking(sender))
    if looks_in_vain { handoff.stop_looking(sender) }
    expect handoff.take_letter(layout, 0) is some(:reply(_, :replied(reply))) and reply == turn
  }

  (wakes, looks)
}

test "threads in a rally aren't woken" { expect bounce(looks_in_vain: false) == (17, 984) }

test "threads that look in vain are always woken, and seldom look" {
  expect bounce(looks_in_vain: true) == (1000, 5)
}
