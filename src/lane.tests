import ./layout { new_layout }

fn call_to(target: Object, chain: Chain) -> Queued<Int> {
  Queued {
    message: Message { target, request: 0 },
    chain,
    caller: Place { thread: 1, level: chain },
  }
}

// Returns a lane on which an object with this policy is working for chain 1, that object, and an
// idle neighbor that allows everything.
fn busy_lane(policy: Policy) -> (Lane<Int, Int>, Object, Object) {
  var layout = new_layout()
  home = layout.add_thread("render")
  busy = layout.add_object("renderer", home, policy)
  neighbor = layout.add_object("ticker", home, :any_chain)
  var lane = Lane<Int, Int>.new(0)
  lane.enqueue(call_to(busy, 1))
  expect lane.start_call() is not none
  (lane, busy, neighbor)
}

type Target = itself | neighbor

fn gets_in(policy: Policy, chain: Chain, target: Target) -> Bool {
  var (lane, busy, neighbor) = busy_lane(policy)
  lane.enqueue(call_to(if target is :itself { busy } else { neighbor }, chain))
  lane.start_call() is not none
}

test gets_in {
  :any_chain, 1, :itself    => true
  :any_chain, 1, :neighbor  => true
  :any_chain, 2, :itself    => true
  :any_chain, 2, :neighbor  => true
  :own_chain, 1, :itself    => true
  :own_chain, 1, :neighbor  => true
  :own_chain, 2, :itself    => false
  :own_chain, 2, :neighbor  => false
  :no_reentry, 1, :itself   => false
  :no_reentry, 1, :neighbor => true
  :no_reentry, 2, :itself   => false
  :no_reentry, 2, :neighbor => false
}

test "a lenient object on top doesn't expose a strict one beneath it" {
  var (lane, _, neighbor) = busy_lane(:own_chain)
  lane.enqueue(call_to(neighbor, 1))
  expect lane.start_call() is not none
  lane.enqueue(call_to(neighbor, 2))
  expect lane.start_call() is none
}

test "a callback overtakes deferred calls, which then start in the order they came" {
  var (lane, busy, _) = busy_lane(:own_chain)
  for chain in [3, 2, 1] { lane.enqueue(call_to(busy, chain)) }
  for chain in [1, 3, 2] {
    expect lane.start_call()?.chain == chain
    while not lane.frames.is_empty() { _ = lane.pop() }
  }
}
