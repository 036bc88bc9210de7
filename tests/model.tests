// Plays random moves on the switchboard and on a slow model that's written from the spec. The model
// keeps every call and post that was ever made, under an id that's never reused.

import random
import ../src/backlog { Post }
import ../src/drafts { ErrorDraft }
import ../src/errors { CallError }
import ../src/lane { Message }
import ../src/layout { Object, Policy, Thread, new_layout }
import ../src/switchboard { Switchboard }

type Result = reply | error

// What a post was last given. `poster` is a thread.
data Note { request: Size, key: Int?, poster: Size, is_urgent: Bool }

data Failure { chain: Int, request: Size, poster: Text, had_started: Bool }

// A call, a post if it has a `note`, or the own code of a thread if `object` is none. Its id is its
// position in `Model.jobs`.
data Job {
  thread: Size,
  object: Size?,
  policy: Policy,
  chain: Int,
  note: Note? = none,
  has_started: Bool = false,
  result: Result? = none,
  awaited: Size? = none,  // Its own call, until it has collected the result.
}

type Model {
  jobs: List<Job> = [],
  stacks: List<List<Size>>,
  chain_count: Int = 0,
  waiting_posts: List<Size> = [],
  failures: List<Failure> = [],
}

fn Model.forbids(self, running: Size, call: Size) -> Bool {
  (held, new) = (@jobs[running], @jobs[call])
  if held.policy is :any_chain { return false }
  held.chain != new.chain or (held.policy is :no_reentry and held.object == new.object)
}

fn Model.unanswered(self) -> List<Size> {
  @stacks
    .flat_map(stack => stack.filter_map(id => @jobs[id].awaited))
    .filter(id => @jobs[id].result is none)
    .sorted()
}

fn Model.is_urgent(self, id: Size) -> Bool { @jobs[id].note?.is_urgent == true }

// Puts jobs in the order that they'd start in, if nothing forbade any.
fn Model.in_line(self, ids: [Size]) -> List<Size> {
  ids.filter(id => @is_urgent(id)).sorted() + ids.filter(id => not @is_urgent(id)).sorted()
}

// An ordinary post waits while any post is in progress on its thread, and an urgent one while an
// urgent one is.
fn Model.is_held_back(self, id: Size) -> Bool {
  note = @jobs[id].note else return false
  in_progress = @stacks[@jobs[id].thread].filter_map(running => @jobs[running].note)
  if note.is_urgent {
    in_progress.any(other => other.is_urgent)
  } else {
    not in_progress.is_empty()
  }
}

fn Model.next_to_start(self, thread: Size) -> Size? {
  allowed = (@unanswered() + @waiting_posts).filter(
    id => @jobs[id].thread == thread
      and not @jobs[id].has_started
      and not @is_held_back(id)
      and not @stacks[thread].any(running => @forbids(running, id))
  )

  @in_line(allowed).first()
}

// The calls that have to be answered before this one can be.
fn Model.needs(self, call: Size) -> List<Size> {
  stack = @stacks[@jobs[call].thread]
  has_started = @jobs[call].has_started
  from =
    stack.find_where(id => if has_started { id == call } else { @forbids(id, call) }) else return []
  stack[from..].filter_map(id => @jobs[id].awaited).filter(id => @jobs[id].result is none)
}

// Whether the call needs itself, by way of its own and older chains.
fn Model.is_youngest_in_cycle(self, call: Size) -> Bool {
  var seen = Set<Size>(), left = @needs(call)
  while left.pop() is some(id) {
    if @jobs[id].chain <= @jobs[call].chain and seen.add(id) { left.append(@needs(id)) }
  }

  seen.has(call)
}

fn Model.fail_call(edit self, call: Size) {
  @jobs[call].result = :error
  if not @jobs[call].has_started { return }
  @chain_count += 1
  var id = call
  loop {
    @jobs[id].chain = @chain_count
    id = @jobs[id].awaited else return
    if @jobs[id].result is not none { return }
  }
}

// Does nothing unless the job is a post.
fn Model.keep_failure(edit self, id: Size) {
  Job { chain, has_started, note, .. } = @jobs[id]
  Note { request, poster, .. } = note else return
  @failures.push(Failure { chain, request, poster: "{poster}", had_started: has_started })
}

fn Model.awaited(self, thread: Size) -> Size? { @jobs[try @stacks[thread].last()].awaited }

fn Model.result_for(self, thread: Size) -> Result? { @jobs[try @awaited(thread)].result }

// A call's request is its id, and so is the reply. A post's is the number of posts before it.
type Game {
  board: Switchboard<Size, Size>,
  model: Model,
  threads: List<Thread>,
  objects: List<Object>,
  is_asleep: List<Bool>,
  ended: Set<Size> = Set(),
  failed_before_start: Int = 0,
  failed_after_start: Int = 0,
  posts: List<Fate> = [],
  urgent_posts: List<Fate> = [],
  calls_overtaken: Int = 0,  // By urgent posts.
  failures: List<Failure> = [],
}

type Fate = accepted | merged | no_room | thread_ended

fn room_of(object: Size) -> Int { 1 + object % 3 }

fn Game.new(edit rng: random.Rng) -> Game {
  var layout = new_layout()
  count = 2 + rng.below(4)
  threads = List.filled_by(count, at => layout.add_thread("{at}", any_policy(edit rng)))
  objects = List.filled_by(
    count + 2,
    at => layout.add_object("object", threads[at % count], any_policy(edit rng), room_of(at)),
  )
  model = Model { stacks: List.filled(count, List<Size>()) }
  Game {
    board: Switchboard.new(layout),
    model,
    threads,
    objects,
    is_asleep: List.filled(count, false),
  }
}

// Half are lenient, since the tangled cycles need chains to pile up on one thread.
fn any_policy(edit rng: random.Rng) -> Policy {
  [Policy.any_chain, :any_chain, :own_chain, :no_reentry][rng.below(4)]
}

fn Game.send(edit self, thread: Size, object: Size) {
  edit model = @model
  if model.stacks[thread].is_empty() {
    model.chain_count += 1
    model.stacks[thread].push(model.jobs.size)
    policy = @threads[thread].policy
    model.jobs.push(Job { thread, object: none, policy, chain: model.chain_count })
  }

  caller = model.stacks[thread].last() else panic("it was filled above")
  id = model.jobs.size
  target = @objects[object]
  chain = model.jobs[caller].chain
  model.jobs.push(Job { thread: target.home.number, object, policy: target.policy, chain })
  model.jobs[caller].awaited = id
  if @ended.has(target.home.number) { model.fail_call(id) }
  @board.send(@threads[thread], Message { target, request: id })
}

fn Game.post(edit self, thread: Size, object: Size, key: Int?, is_urgent: Bool = false) {
  note = Note { request: @posts.size, key, poster: thread, is_urgent }
  message = Message { target: @objects[object], request: note.request }
  post = Post { message, poster: :thread(thread), key, is_urgent }
  fate = @post_in_model(object, note)
  match fate {
    :accepted => expect @board.post(post) returns :accepted
    :merged => expect @board.post(post) returns :merged
    :no_room => expect @board.post(post) fails :no_room(_)
    :thread_ended => expect @board.post(post) fails :thread_ended
  }

  @posts.push(fate)
  if is_urgent { @urgent_posts.push(fate) }
}

fn Game.post_in_model(edit self, object: Size, note: Note) -> Fate {
  edit model = @model
  (thread, policy) = (@objects[object].home.number, @objects[object].policy)
  if @ended.has(thread) { return :thread_ended }

  waiting = model.waiting_posts.filter(
    id => model.jobs[id].object == object and model.is_urgent(id) == note.is_urgent
  )
  for id in waiting {
    if note.key is not none and model.jobs[id].note?.key == note.key {
      model.jobs[id].note = note
      return :merged
    }
  }

  if waiting.size == room_of(object) { return :no_room }
  model.chain_count += 1
  model.waiting_posts.push(model.jobs.size)
  model.jobs.push(Job { thread, object, policy, chain: model.chain_count, note })
  :accepted
}

fn Game.refuse(edit self, thread: Size) {
  id = @model.stacks[thread].pop() else panic("the thread is running a call")
  if @model.jobs[id].result is none { @model.jobs[id].result = :error }
  @model.keep_failure(id)

  draft = @board.stack(thread)
  outline = CallError { reason: :refused("no"), stack: Frozen.of(draft.outline), had_started: true }
  @board.finish(thread, :failed(Frozen.of(ErrorDraft { outline, blanks: draft.blanks })))
}

// A post is the oldest request in its error's stack, and its poster is the oldest step.
fn Game.take_failures(edit self) {
  taken = @board.take_failures().kept.map(draft => {
    stack = draft.outline.stack
    Failure {
      chain: stack.chain,
      request: draft.blanks[draft.blanks.size - 1].request,
      poster: stack.steps[stack.steps.size - 1].thread,
      had_started: draft.outline.had_started,
    }
  })

  expect taken == @model.failures
  @model.failures.clear()
  @failures.append(taken)
}

fn Game.finish(edit self, thread: Size) {
  id = @model.stacks[thread].pop() else panic("the thread is running a call")
  if @model.jobs[id].result is none { @model.jobs[id].result = :reply }
  @board.finish(thread, :replied(id))
}

fn Game.give_up(edit self, thread: Size, call: Size) {
  if @model.jobs[call].result is none { @model.fail_call(call) }
  @board.give_up(thread, :timed_out)
}

// Ends a thread whatever it's doing, as a panic would.
fn Game.end_thread(edit self, thread: Size) {
  edit model = @model
  for id in model.unanswered() {
    if model.jobs[id].thread == thread and not model.jobs[id].has_started { model.fail_call(id) }
  }

  while model.stacks[thread].pop() is some(id) {
    if model.jobs[id].result is none { model.jobs[id].result = :error }
    model.keep_failure(id)
    call = model.jobs[id].awaited else continue
    if model.jobs[call].result is none { model.fail_call(call) }
  }

  stranded = model.waiting_posts.filter(id => model.jobs[id].thread == thread)
  for id in model.in_line(stranded) { model.keep_failure(id) }
  model.waiting_posts.retain(id => not stranded.has(id))

  @ended.add(thread)
  @board.end_thread(thread)
}

// Starts an urgent post, or else collects a result, or else starts a call or a post, or else goes
// to sleep.
fn Game.poll(edit self, thread: Size) {
  next = @model.next_to_start(thread)
  is_urgent = next is some(first) and @model.is_urgent(first)
  expect @board.can_start_urgent_post(thread) == is_urgent

  outcome = if is_urgent { none } else { @board.take_outcome(thread) }
  if not is_urgent and @model.result_for(thread) is some(result) {
    match result {
      :reply => expect outcome is some(:replied(id)) and id == @model.awaited(thread)
      :error => expect outcome is some(:failed(_))
    }

    edit stack = @model.stacks[thread]
    edit caller = @model.jobs[stack[stack.size - 1]]
    caller.awaited = none
    if caller.object is none { stack.clear() }
    return
  }

  started = @board.start_next(thread)
  expect outcome is none
    and started?.message.request == next.map(id => @model.jobs[id].note?.request else id)
  @is_asleep[thread] = started is none
  id = next else return
  expect started?.chain == @model.jobs[id].chain
  if is_urgent {
    @calls_overtaken += @model.unanswered().count(
      call => call < id and @model.jobs[call].thread == thread and not @model.jobs[call].has_started
    )
  }

  @model.waiting_posts.retain(other => other != id)
  @model.jobs[id].has_started = true
  @model.stacks[thread].push(id)
}

// Returns the calls that the switchboard has failed and the model hasn't.
fn Game.victims(self) -> List<Size> {
  var victims = List<Size>()
  for thread, stack in @model.stacks {
    for level, id in stack {
      call = @model.jobs[id].awaited else continue
      is_settled = @board.lanes[thread].frames[level].slot is :settled(_)
      if is_settled and @model.jobs[call].result is none { victims.push(call) }
    }
  }

  victims
}

// One move can fail several calls, and the spec gives no order. This looks for one in which each is
// the youngest in a cycle at its turn, and which leaves the frames in the switchboard's chains.
fn Game.justify(self, model: Model, victims: [Size]) -> Model? {
  for id in victims {
    if not model.is_youngest_in_cycle(id) { continue }
    var next = copy model
    next.fail_call(id)
    if @justify(next, victims.filter(other => other != id)) is some(last) { return last }
  }

  expected = model.stacks.map(stack => stack.map(id => model.jobs[id].chain))
  actual = @board.lanes.map(lane => lane.frames.map(frame => frame.chain))
  if victims.is_empty() and actual == expected { model } else { none }
}

fn Game.check(edit self) {
  victims = @victims()
  if not victims.is_empty() {
    @model = @justify(@model, victims) else panic("a call failed that shouldn't have")
  }

  for id in victims {
    if @model.jobs[id].has_started { @failed_after_start += 1 } else { @failed_before_start += 1 }
  }

  // No deadlock is left, and no thread sleeps while it has something to do.
  expect not @model.unanswered().any(id => @model.is_youngest_in_cycle(id))
  while @board.next_to_wake() is some(thread) { @is_asleep[thread] = false }
  for thread, is_asleep in @is_asleep {
    if is_asleep {
      expect @model.result_for(thread) is none and @model.next_to_start(thread) is none
    }
  }
}

fn play(seed: u64, has_posts: Bool = false, has_urgent: Bool = false) -> Game {
  var rng = random.new(seed)
  var game = Game.new(edit rng)
  for _ in 0..400 {
    thread = rng.below(game.threads.size)
    if game.ended.has(thread) { continue }
    if rng.below(500) == 0 {
      game.end_thread(thread)
    } else if game.model.awaited(thread) is some(call) {
      if rng.below(20) == 0 { game.give_up(thread, call) } else { game.poll(thread) }
    } else if has_urgent and rng.below(6) == 0 {
      game.is_asleep[thread] = false
      game.post(thread, rng.below(game.objects.size), key: none, is_urgent: true)
    } else if has_posts and rng.below(3) == 0 {
      game.is_asleep[thread] = false
      game.post(thread, rng.below(game.objects.size), [none, some(0), some(1)][rng.below(3)])
      if rng.below(10) == 0 { game.take_failures() }
    } else if rng.below(5) < 3 {
      game.is_asleep[thread] = false
      game.send(thread, rng.below(game.objects.size))
    } else if game.model.stacks[thread].is_empty() {
      game.poll(thread)
    } else if has_posts and rng.below(3) == 0 {
      game.refuse(thread)
    } else {
      game.finish(thread)
    }

    game.check()
  }

  game.take_failures()
  game
}

test "the switchboard agrees with the model" (seed: u64) { _ = play(seed) }

test "the games reach both kinds of deadlock" {
  games = List.filled_by(600, seed => play(u64(seed)))
  expect games.sum(game => game.failed_before_start) > 1000
  expect games.sum(game => game.failed_after_start) > 50
}

test "it agrees when posts and calls are mixed" (seed: u64) { _ = play(seed, has_posts: true) }

test "the games with posts reach deadlocks, every fate and both kinds of failure" {
  games = List.filled_by(600, seed => play(u64(seed), has_posts: true))
  expect games.sum(game => game.failed_before_start) > 1000
  expect games.sum(game => game.failed_after_start) > 30
  for fate in Fate.all {
    expect games.sum(game => game.posts.count(each => each == fate)) > 1000
  }

  for had_started in [true, false] {
    expect games.sum(game => game.failures.count(each => each.had_started == had_started)) > 300
  }
}

test "it agrees when some posts are urgent" (seed: u64) {
  _ = play(seed, has_posts: true, has_urgent: true)
}

test "the games' urgent posts overtake calls, and reach every fate but merging" {
  games = List.filled_by(400, seed => play(u64(seed), has_posts: true, has_urgent: true))
  expect games.sum(game => game.calls_overtaken) > 1000
  for fate in Fate.all {
    count = games.sum(game => game.urgent_posts.count(each => each == fate))
    expect if fate is :merged { count == 0 } else { count > 200 }
  }
}
