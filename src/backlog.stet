// The posts that have been accepted, and haven't started.
//
// They're kept apart from the calls, and nothing here looks through them, so no move takes longer
// for there being many.

import ./errors { Chain }
import ./lane { Job, Message, Poster, Source }
import ./layout { Object }

// A request that nobody waits for.
pub data Post<Q> { message: Message<Q>, poster: Poster, key: Int?, is_urgent: Bool = false }
  where key is none or not is_urgent

// Returns what the post's thread runs, once it starts.
pub fn Post.into_job(take self, chain: Chain) -> Job<Q> {
  source: Source = if @is_urgent { :urgent_post(@poster) } else { :post(@poster) }
  Job { message: take @message, chain, source }
}

// Posts merge if they have the same one of these.
data Topic { object: Size, key: Int }

// The order and the number of the urgent posts, or of the ordinary ones.
type Tier {
  queues: List<Deque<Chain>>,      // For each thread, with the oldest first.
  counts: Map<Size, Int> = Map(),  // By object.
}

pub type Backlog<Q: Owned + Copy> {
  pub readonly newest: Chain = 0,  // The chain of the last post that was added.
  waiting: Map<Chain, Post<Q>> = Map(),
  urgent: Tier,
  ordinary: Tier,
  by_topic: Map<Topic, Chain> = Map(),
}
  claim every chain, _ in @waiting { chain <= @newest }
  // The indexes agree with the posts.
  claim @urgent.is_index_of(@waiting, is_urgent: true)
  claim @ordinary.is_index_of(@waiting, is_urgent: false)
  claim every chain, post in @waiting {
    if post.topic() is some(topic) { @by_topic.get(topic) == chain }
  }
  claim every topic, chain in @by_topic {
    @waiting.get(chain) is some(post) and post.topic() == topic
  }
  // A post that has left never comes back, so it starts at most once.
  claim every method {
    @newest >= old @newest and every chain: Chain {
      if chain <= old @newest and (old self).get(chain) is none { @get(chain) is none }
    }
  }

pub fn Backlog.new(thread_count: Size) -> Backlog<Q> {
  claim result.newest == 0 and result.size() == 0

  empty = Tier { queues: List.filled(thread_count, Deque<Chain>()) }
  Backlog { urgent: empty, ordinary: empty }
}

pub fn Backlog.is_empty(self) -> Bool {
  claim result == (@size() == 0)
  claim if result {
    every thread: Size { not @has_post_for(thread) }
  }

  @waiting.is_empty()
}

pub fn Backlog.count_on(self, thread: Size) -> Size {
  @urgent.queues[thread].size + @ordinary.queues[thread].size
}

pub fn Backlog.count_for(self, object: Object, is_urgent: Bool) -> Int {
  claim result == @size_for(object, is_urgent)

  tier = if is_urgent { @urgent } else { @ordinary }
  tier.counts.get(object.number) else 0
}

pub fn Backlog.has_urgent_on(self, thread: Size) -> Bool {
  claim result == @has_urgent_post_for(thread)

  not @urgent.queues[thread].is_empty()
}

// Returns the chain of the thread's oldest urgent post, or else of its oldest ordinary one.
pub fn Backlog.next_on(self, thread: Size) -> Chain? {
  claim (result is not none) == @has_post_for(thread)
  claim if result is some(chain) { @is_first_in_line(chain) }

  @urgent.queues[thread].first() else @ordinary.queues[thread].first()
}

// Puts the post in the place of one that's waiting for the same object under the same key. If there
// isn't one, it gives the post back.
pub fn Backlog.merge(edit self, take post: Post<Q>) -> Post<Q>? {
  claim (result is none) == (old self).has_match_for(post)
  claim if result is some(returned) {
    identical(returned, post) and identical(self, old self)
  } else {
    @has_merged(old self, post)
  }

  claim @has_no_new_posts(old self) and @size() == (old self).size()

  topic = post.topic() else return post
  chain = @by_topic.get(topic) else return post
  edit earlier = @waiting[chain]
  earlier.poster = post.poster
  earlier.message.request = take post.message.request
  none
}

// Adds a post that didn't merge.
pub fn Backlog.add(edit self, chain: Chain, take post: Post<Q>) {
  proved require chain > @newest and not @has_match_for(post)
  claim @has_added(old self, chain, post) and @newest == chain and @size() == (old self).size() + 1
  claim every thread: Size {
    @has_post_for(thread) == ((old self).has_post_for(thread) or thread == post.home())
      and @has_urgent_post_for(thread)
        == ((old self).has_urgent_post_for(thread) or (thread == post.home() and post.is_urgent))
  }

  target = post.message.target
  if post.topic() is some(topic) { @by_topic[topic] = chain }
  edit tier = if post.is_urgent { @urgent } else { @ordinary }
  tier.counts.get_or_insert(target.number, 0) += 1
  tier.queues[target.home.number].push_back(chain)
  @waiting[chain] = post
  @newest = chain
}

pub fn Backlog.take_next(edit self, thread: Size) -> (Chain, Post<Q>)? {
  claim (result is not none) == (old self).has_post_for(thread)
  claim if result is some((chain, post)) {
    post.home() == thread
      and (old self).has_added(self, chain, post)
      and @size() == (old self).size() - 1
      and (old self).is_first_in_line(chain)
  } else {
    identical(self, old self)
  }

  claim @has_no_new_posts(old self)

  chain = try @next_on(thread)
  post = @waiting.swap_remove(chain) else panic("a queued post is waiting")
  if post.topic() is some(topic) { @by_topic.swap_remove(topic) }
  edit tier = if post.is_urgent { @urgent } else { @ordinary }
  _ = tier.queues[thread].pop_front()
  tier.counts[post.message.target.number] -= 1
  (chain, post)
}

fn Post.topic(self) -> Topic? { Topic { object: @message.target.number, key: try @key } }

pub spec fn Post.home(self) -> Size { @message.target.home.number }

spec fn Post.matches(self, other: Post<Q>) -> Bool {
  @key is not none and @key == other.key and @message.target.number == other.message.target.number
}

// The waiting post that has this chain.
pub spec fn Backlog.get(self, chain: Chain) -> Post<Q>? {
  opaque

  claim result is none or chain <= @newest

  @waiting.get(chain)
}

pub spec fn Backlog.size(self) -> Int { @waiting.size }

pub spec fn Backlog.size_for(self, object: Object, is_urgent: Bool) -> Int {
  opaque
  count_posts(@waiting, object.number, is_urgent)
}

spec fn count_posts<Q: Owned + Copy>(
  posts: Map<Chain, Post<Q>>,
  object: Size,
  is_urgent: Bool,
) -> Int {
  posts.values().count(post => post.message.target.number == object and post.is_urgent == is_urgent)
}

// Whether each thread's queue has all of its posts of this kind and no others, in the order of
// their chains, and each object's count is right.
spec fn Tier.is_index_of<Q: Owned + Copy>(
  self,
  posts: Map<Chain, Post<Q>>,
  is_urgent: Bool,
) -> Bool {
  (every chain, post in posts {
    if post.is_urgent == is_urgent {
      post.home() < @queues.size and @queues[post.home()].items().has(chain)
    }
  })
    and (every thread, queue in @queues {
      every chain in queue.items() {
        posts.get(chain) is some(post) and post.home() == thread and post.is_urgent == is_urgent
      }
    })
    and (every queue in @queues { is_rising(queue.items()) })
    and every object: Size {
      (@counts.get(object) else 0) == count_posts(posts, object, is_urgent)
    }
}

spec fn is_rising(chains: [Chain]) -> Bool {
  every late in 0..chains.size {
    every early in 0..late { chains[early] < chains[late] }
  }
}

pub spec fn Backlog.has_post_for(self, thread: Size) -> Bool {
  opaque
  any chain: Chain { @get(chain) is some(post) and post.home() == thread }
}

pub spec fn Backlog.has_urgent_post_for(self, thread: Size) -> Bool {
  opaque
  any chain: Chain {
    @get(chain) is some(post) and post.home() == thread and post.is_urgent
  }
}

// Whether this post is the oldest of its kind on its thread, and is urgent if any there is.
pub spec fn Backlog.is_first_in_line(self, chain: Chain) -> Bool {
  opaque
  @get(chain) is some(post) and every other: Chain {
    if @get(other) is some(rival) and rival.home() == post.home() {
      if rival.is_urgent == post.is_urgent { chain <= other } else { post.is_urgent }
    }
  }
}

pub spec fn Backlog.has_match_for(self, post: Post<Q>) -> Bool {
  opaque
  any chain: Chain { @get(chain) is some(earlier) and earlier.matches(post) }
}

pub spec fn Backlog.has_added(self, before: Backlog<Q>, chain: Chain, post: Post<Q>) -> Bool {
  before.get(chain) is none
    and identical(@get(chain), some(post))
    and every other: Chain { other == chain or identical(@get(other), before.get(other)) }
}

// Whether the post's match has taken its request and its poster, and nothing else has changed.
pub spec fn Backlog.has_merged(self, before: Backlog<Q>, post: Post<Q>) -> Bool {
  opaque
  every chain: Chain {
    if before.get(chain) is some(earlier) and earlier.matches(post) {
      message = Message { ..earlier.message, request: post.message.request }
      identical(@get(chain), some(Post { ..earlier, message, poster: post.poster }))
    } else {
      identical(@get(chain), before.get(chain))
    }
  }
}

pub spec fn Backlog.has_no_new_posts(self, before: Backlog<Q>) -> Bool {
  @newest == before.newest
    and (every chain: Chain {
      if before.get(chain) is none { @get(chain) is none }
    })
    and every thread: Size {
      (if @has_post_for(thread) { before.has_post_for(thread) })
        and if @has_urgent_post_for(thread) { before.has_urgent_post_for(thread) }
    }
}

// Whether the only change is that some of the thread's posts have left.
pub spec fn Backlog.keeps_posts_but(self, before: Backlog<Q>, thread: Size) -> Bool {
  @has_no_new_posts(before) and every chain: Chain {
    identical(@get(chain), before.get(chain))
      or (@get(chain) is none and before.get(chain) is some(post) and post.home() == thread)
  }
}
