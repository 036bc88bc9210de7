// Plays the same moves on the switchboard and on its plain version. Each thread has to see the same
// of both, down to the wording of errors.

import random
import ./plain/lane as plain_lane
import ./plain/switchboard as plain
import ../src/drafts { Blank }
import ../src/errors { CallError }
import ../src/lane { Message }
import ../src/layout { Layout, Object, Policy, new_layout }
import ../src/switchboard { Switchboard }

// What a thread is doing. It's `waiting` once it has made a call, or has finished a callback.
type Doing = own_code | serving | answering | waiting | ended

// A request is a number that no other call has, and a reply is the number of its move.
type Twins {
  fast: Switchboard<Int, Int>,
  plain: plain.Switchboard<Int, Int>,
  objects: List<Object>,
  stacks: List<List<Doing>>,
  is_asleep: List<Bool>,
  moves: Int = 0,
  errors: Int = 0,
  looks: Int = 0,
}

// Thread `n` has the policy `policies[n]`, and so does each object `n`, `n + threads` and so on.
fn lay_out(threads: Size, policies: [Policy]) -> (Layout, List<Object>) {
  var layout = new_layout()
  homes = List.filled_by(threads, n => layout.add_thread("t{n}", policies[n]))
  objects =
    List.filled_by(policies.size, n => layout.add_object("o{n}", homes[n % threads], policies[n]))

  (layout, objects)
}

fn Twins.new(threads: Size, policies: [Policy]) -> Twins {
  (fast_layout, objects) = lay_out(threads, policies)
  (plain_layout, plain_objects) = lay_out(threads, policies)
  var twins = Twins {
    fast: Switchboard.new(fast_layout),
    plain: plain.Switchboard.new(plain_layout),
    objects: objects + plain_objects,
    stacks: List.filled_by(threads, _ => [Doing.own_code]),
    is_asleep: List.filled(threads, false),
  }

  for thread in 0..threads {
    expect twins.fast.begin_thread(thread) and twins.plain.begin_thread(thread)
  }

  twins
}

fn Twins.object_count(self) -> Size { @objects.size / 2 }

// Returns one object's address on the fast board, and on the plain one.
fn Twins.addresses(self, object: Size) -> (Object, Object) {
  (@objects[object], @objects[@object_count() + object])
}

fn Twins.doing(self, thread: Size) -> Doing { @stacks[thread].last() else :ended }

fn Twins.send(edit self, thread: Size, object: Size, is_late: Bool = false) {
  (from, plain_from) = @addresses(thread)
  (target, plain_target) = @addresses(object)
  message = Message { target, request: @moves }
  plain_message = plain_lane.Message { target: plain_target, request: @moves }
  if is_late {
    @fast.send_failed(from.home, message, :timed_out)
    @plain.send_failed(plain_from.home, plain_message, :timed_out)
  } else {
    @fast.send(from.home, message)
    @plain.send(plain_from.home, plain_message)
  }

  @looks += Int(@fast.start_looking(thread))
  @stacks[thread].push(:waiting)
  @is_asleep[thread] = false
  @end_move()
}

// Prints the blanks of a draft from the fast board.
fn Twins.print(edit self, blanks: [Blank<Int>]) -> List<Text> {
  codes = blanks.map(blank => "{blank.object}.{blank.request}")
  @fast.record_codes(blanks.map(blank => blank.frame), codes)
  codes
}

fn Twins.finish(edit self, thread: Size) {
  draft = @fast.stack(thread)
  expect draft.complete(@print(draft.blanks)) == @plain.stack(thread)
  @fast.finish(thread, :replied(@moves))
  @plain.finish(thread, :replied(@moves))
  @looks += Int(@fast.start_looking(thread))
  _ = @stacks[thread].pop()
  @end_move()
}

fn Twins.give_up(edit self, thread: Size) {
  @fast.give_up(thread, :canceled)
  @plain.give_up(thread, :canceled)
  @end_move()
}

fn Twins.serve(edit self, thread: Size) {
  @fast.begin_serving(thread)
  @plain.begin_serving(thread)
  @stacks[thread].push(:serving)
  @end_move()
}

fn Twins.end_thread(edit self, thread: Size) {
  @fast.end_thread(thread)
  @plain.end_thread(thread)
  @stacks[thread].clear()
  @end_move()
}

fn Twins.end_move(edit self) {
  @moves += 1
  @fast.release_if_quiet()
  @plain.release_if_quiet()
  while @fast.next_to_wake() is some(thread) { @is_asleep[thread] = false }
  while @plain.next_to_wake() is not none {}
}

// Has the thread look for something to do. If it was left asleep, there mustn't be anything.
fn Twins.poll(edit self, thread: Size) {
  expect @fast.is_released(thread) == @plain.is_released(thread)
  expect @fast.waiting_count(thread) == @plain.lanes[thread].inbox.size
  has_work = @leave_serving(thread) or @collect(thread) or @start(thread)
  expect not (has_work and @is_asleep[thread])
  if not has_work { @fast.stop_looking(thread) }
  @is_asleep[thread] = not has_work
  @end_move()
}

fn Twins.leave_serving(edit self, thread: Size) -> Bool {
  if not @plain.is_released(thread) { return false }
  @fast.end_serving(thread)
  @plain.end_serving(thread)
  _ = @stacks[thread].pop()
  true
}

fn Twins.collect(edit self, thread: Size) -> Bool {
  match (@fast.take_outcome(thread), @plain.take_outcome(thread)) {
    (none, none) => return false
    (some(:replied(reply)), some(:replied(expected))) => expect reply == expected
    (some(:failed(draft)), some(:failed(expected))) => {
      expect draft.complete(@print(draft.blanks)) == CallError { ..expected }
      @errors += 1
    }
    else => panic("the outcomes are of different kinds")
  }

  _ = @stacks[thread].pop()
  true
}

fn Twins.start(edit self, thread: Size) -> Bool {
  started = @fast.start_next(thread)
  expected = @plain.start_next(thread)
  expect started?.message.request == expected?.message.request and started?.chain == expected?.chain
  target = started?.message.target else return false
  at = @objects.find(target) else panic("the target is in the layout")
  expect expected?.message.target == @addresses(at).1
  @stacks[thread].push(:answering)
  true
}

// Own code makes a call in `eagerness` of each hundred turns, so the lower that is, the more often
// a chain has the broker to itself.
fn Twins.move_at_random(edit self, edit rng: random.Rng, eagerness: Int) {
  thread = rng.below(@stacks.size)
  object = rng.below(@object_count())
  roll = rng.below(100)
  match @doing(thread) {
    :ended => {}
    _ if rng.below(1000) == 0 => @end_thread(thread)
    :waiting if roll < 3 => @give_up(thread)
    :waiting | :serving => @poll(thread)
    :answering if roll < 55 => @finish(thread)
    :own_code if roll == 99 => @serve(thread)
    :own_code if roll >= eagerness => @poll(thread)
    :own_code | :answering => @send(thread, object, is_late: rng.below(40) == 0)
  }
}

fn play(seed: u64) -> Twins {
  var rng = random.new(seed)
  threads = 1 + rng.below(5)
  policies = List.filled_by(threads + 2, _ => Policy.all[rng.below(3)])
  eagerness = [3, 15, 60][rng.below(3)]
  var twins = Twins.new(threads, policies)
  for _ in 0..600 { twins.move_at_random(edit rng, eagerness) }
  twins
}

test "the switchboard agrees with its plain version on random moves" (seed: u64) { _ = play(seed) }

test "it agrees in hundreds of fixed games, which reach many errors" {
  expect List.filled_by(300, seed => play(u64(seed)).errors).sum() > 3000
}

// Threads 0 and 1 mostly take turns, and now and then any thread makes any move.
fn play_rally(seed: u64) -> Twins {
  var rng = random.new(seed)
  var twins = Twins.new(3, List.filled_by(3, _ => Policy.all[rng.below(2)]))
  for step in 0..600 {
    if rng.below(40) == 0 { twins.move_at_random(edit rng, 30) }
    thread = if rng.below(50) == 0 { rng.below(3) } else { step % 2 }
    if twins.doing(thread) is not :answering | :ended { twins.poll(thread) }
    match twins.doing(thread) {
      :own_code if thread == 0 => twins.send(0, 1)
      :answering if thread < 2 and rng.below(4) == 0 => twins.send(thread, 1 - thread)
      :answering => twins.finish(thread)
      else => {}
    }
  }

  twins
}

test "it agrees in rallies, and wakes a thread that has stopped looking" {
  expect List.filled_by(100, seed => play_rally(u64(seed)).looks).sum() > 10_000
}

const renderer = 0
const scoreboard = 1
const clock = 2

// The calls that an object in the benchmark's studio makes for one request, from last to first.
fn studio_calls(thread: Size, is_event: Bool) -> List<Size> {
  if thread == renderer { return [clock, scoreboard] }
  if is_event { [renderer] } else { [] }
}

test "it agrees on a studio's calls" {
  feeds = each(1, 4, 16)
  policies =
    List.filled_by(3 + feeds, n => if n == renderer { Policy.no_reentry } else { :own_chain })
  var twins = Twins.new(3 + feeds, policies), rng = random.new(1)
  var to_call = List.filled(3 + feeds, List<List<Size>>())
  for thread in 0..3 { twins.serve(thread) }
  for _ in 0..20_000 {
    thread = rng.below(3 + feeds)
    edit plans = to_call[thread]
    match twins.doing(thread) {
      :own_code => twins.send(thread, rng.below(3))
      :answering => if plans[plans.size - 1].pop() is some(object) {
        twins.send(thread, object)
      } else {
        _ = plans.pop()
        twins.finish(thread)
      }
      else => {
        depth = twins.stacks[thread].size
        twins.poll(thread)
        if twins.stacks[thread].size > depth {
          is_from_feed = twins.plain.stack(thread).steps.size == 2
          plans.push(studio_calls(thread, is_from_feed and rng.below(3) > 0))
        }
      }
    }
  }

  expect (twins.errors == 0) == (feeds == 1)
}
