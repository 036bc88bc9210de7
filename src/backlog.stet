// The posts that have been accepted, and haven't started.
//
// They're kept apart from the calls, and nothing here looks through them, so no move takes longer
// for there being many.

import ./errors { Chain }
import ./lane { Message, Poster }
import ./layout { Object }

// A request that nobody waits for.
pub data Post<Q> { message: Message<Q>, poster: Poster, key: Int? }

// Posts merge if they have the same one of these.
data Topic { object: Size, key: Int }

pub type Backlog<Q: Owned + Copy> {
  pub readonly newest: Chain = 0,  // The chain of the last post that was added.
  waiting: Map<Chain, Post<Q>> = Map(),
  queues: List<Deque<Chain>>,  // For each thread, with the oldest first.
  by_topic: Map<Topic, Chain> = Map(),
  counts: Map<Size, Int> = Map(),  // By object.
}

pub fn Backlog.new(thread_count: Size) -> Backlog<Q> {
  Backlog { queues: List.filled(thread_count, Deque<Chain>()) }
}

pub fn Backlog.is_empty(self) -> Bool { @waiting.is_empty() }

pub fn Backlog.count_on(self, thread: Size) -> Size { @queues[thread].size }

pub fn Backlog.count_for(self, object: Object) -> Int { @counts.get(object.number) else 0 }

pub fn Backlog.oldest_on(self, thread: Size) -> Chain? { @queues[thread].first() }

// Puts the post in the place of one that's waiting for the same object under the same key. If there
// isn't one, it gives the post back.
pub fn Backlog.merge(edit self, take post: Post<Q>) -> Post<Q>? {
  topic = post.topic() else return post
  chain = @by_topic.get(topic) else return post
  @waiting[chain] = post
  none
}

// Adds a post that didn't merge.
pub fn Backlog.add(edit self, chain: Chain, take post: Post<Q>) {
  target = post.message.target
  if post.topic() is some(topic) { @by_topic[topic] = chain }
  @counts[target.number] = (@counts.get(target.number) else 0) + 1
  @queues[target.home.number].push_back(chain)
  @waiting[chain] = post
  @newest = chain
}

pub fn Backlog.take_oldest(edit self, thread: Size) -> (Chain, Post<Q>)? {
  chain = try @queues[thread].pop_front()
  post = @waiting.swap_remove(chain) else panic("a queued post is waiting")
  if post.topic() is some(topic) { @by_topic.swap_remove(topic) }
  @counts[post.message.target.number] -= 1
  (chain, post)
}

fn Post.topic(self) -> Topic? { Topic { object: @message.target.number, key: try @key } }
