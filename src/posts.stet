// The switchboard's moves for posts. A post waits in the backlog, where it's in nobody's way. Once
// it starts, it's the first frame of its chain.

part of switchboard

pub type Posted = accepted | merged

pub fn Switchboard.post(edit self, take post: Post<Q>) -> Posted fails PostError {
  require @layout.has_object(post.message.target)
  proved require @is_sound()

  target = post.message.target
  if @phases[target.home.number] is :ended { fail PostError.thread_ended }
  unmerged = @backlog.merge(post) else return :merged
  if @backlog.count_for(target) >= @layout.room(target) {
    fail PostError.no_room(@layout.object_name(target))
  }

  @deliver()  // A call in the postbox came before this post.
  @accept(unmerged)
  :accepted
}

pub fn Switchboard.take_failures(edit self) -> Failures<Q> {
  replace(edit @failures, Failures.new())
}

fn Switchboard.accept(edit self, take post: Post<Q>) {
  // If an older post is waiting, the thread has been woken for that, or can start neither.
  home = post.message.target.home.number
  if @backlog.oldest_on(home) is none and @lanes[home].allows_any_chain() { @to_wake.push(home) }
  @last_chain += 1
  @backlog.add(@last_chain, post)
}

// Whether the oldest thing that the thread may run now is a post.
fn Switchboard.is_post_next(self, thread: Size) -> Bool {
  if @backlog.is_empty() or not @lanes[thread].allows_any_chain() { return false }

  // Every call is allowed too, so only the first can be ahead of the post.
  chain = @backlog.oldest_on(thread) else return false
  call = @lanes[thread].inbox.first() else return true
  chain <= call.newest_post
}

// Starts the thread's oldest post.
fn Switchboard.start_post(edit self, thread: Size) -> Job<Q> {
  (chain, post) = @backlog.take_oldest(thread) else panic("a post is waiting")
  @lanes[thread].start_post(chain, post.message, post.poster)
  @traffic.chains += 1
  if post.message.target.policy is :no_reentry { @traffic.no_reentry_frames += 1 }
  Job { message: take post.message, chain, caller: none }
}

fn Switchboard.fail_waiting_posts(edit self, thread: Size) {
  while @backlog.take_oldest(thread) is some((chain, post)) {
    @failures.add(@error_before_start(chain, post))
  }
}

fn Switchboard.error_before_start(self, chain: Chain, post: Post<Q>) -> Frozen<ErrorDraft<Q>> {
  var blanks = List<Blank<Q>>()
  steps: List<Step> = [@blank_step(post.message, none, edit blanks), @step_for(post.poster)]
  stack = Frozen.of(Stack { chain, steps })
  outline = CallError { reason: :thread_ended, stack, had_started: false }
  Frozen.of(ErrorDraft { outline, blanks })
}
