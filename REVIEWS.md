# Reviews

## 2027-01-08, at f53c8e6
Two bugs, both with an `:any_chain` object that makes calls. I found none with only the default policies. The times are from built programs on four cores.

### Bugs
**1. The room doesn't limit an `:any_chain` object's posts, so a feed that's too quick ends its thread.**
- Input: `renderer` is `:any_chain`, with `room: 10`, and answers each post by asking `scoreboard` once. That's on another thread, has the default policy, and takes 20 µs. Both threads `serve`. A feed makes 400,000 posts, 10 µs apart, and after `:no_room` it sleeps 100 µs and tries again.
- Right answer: the feed is held back by `:no_room`, and every post is answered. README.md gives a small room as the cure for posts that pile up on such an object. With `:own_chain`, the same run answers them all in 10 s.
- What it did: 214,971 posts were accepted, and none of them ever finished. After 53 s the render thread was stopped with `Depth: it's nearly out of stack`, and they all failed: 1,000 kept, and 213,971 only counted.
- With the default room, a scoreboard that answers at once and no gap between posts, the thread ends in about 5 s, after 216,156 posts.
- At a gentler pace, with `room: 1`, a 1 ms scoreboard and 5,000 posts 0.5 ms apart, all 5,000 were running at once. So the first only finished after the last. Urgent posts, with `room: 10`, did the same.

**2. An urgent post to an `:any_chain` object waits for its own thread's whole backlog, if it makes a call.**
- Input: `renderer` (`:any_chain`) and `ticker` (the default) live on `render`. The feed posts the ticker 500 captions, which take 1 ms each and make no calls, and then an urgent `flash` to the renderer. To draw the flash, the renderer asks the ticker for `width`. Then `render` serves.
- Right answer: the flash is drawn ahead of the backlog. The ticket says that "an urgent post never waits for a backlog to clear", and rule 10 in NOTES.md allows no such wait. With an `:own_chain` renderer, it's drawn in 0.04 ms, before any caption.
- What it did: the flash started first, but was drawn last, after all 500 captions and 503 ms. No error was kept.
- It's the same if the flash asks an idle scoreboard on another thread, which calls the renderer back. It's also the same with no callback, if the ticker is `:any_chain` too and each caption asks the scoreboard.

### For the owner to decide
Each of these was tried, and looks deliberate.
- **Should a flash wait for another thread's backlog?** With the default policies, one caption had asked a scoreboard that was 500 posts of 1 ms behind. A flash then took 502 ms to start. This is the open question in NOTES.md.
- **Should an urgent post go ahead of a reply that has come, if that makes it fail?** The scoreboard's `goal` asks an `:any_chain` renderer to `redraw`, which makes a call. An urgent `flash` comes just before that call's reply, and asks the scoreboard. It fails for a deadlock and is never drawn, which only `take_failures` shows. As an ordinary post, it's drawn.
- **Should `serve_for` and `serve_pending` stop when time is up?** Behind 500 captions of 1 ms, `serve_for(16ms)` took 501 ms, which is 30 frames. So did `serve_pending` under a 16 ms `limit_waits`. README.md offers `serve_for` for use between frames, and only a comment in the code says that it first answers all that's waiting.
- **Should one call's time limit fail somebody else's post?** An `:any_chain` thread made a call with a limit, and served a caption meanwhile. The caption's own call got `:timed_out`, so that post failed. README.md only warns of this for callers.

### Tried, with nothing wrong
- 40 s of random calls, posts, urgent posts, time limits and panics, on 187 layouts of 2 to 7 real threads with all three policies. Nothing hung, got another's reply, ran on the wrong thread or reentered a `:no_reentry` object. No post started out of order or interrupted strict code, and each of the 489,221 had a reply or a failure.
- Endless callbacks, on one thread and on two. They end only the thread whose stack runs out.
- The smallest and largest keys and rooms, a merge and an urgent post when the ordinary room is full, and empty, non-ASCII and two-line names.
- A limit of 0, one that passes during busy work, one around `enter`, and `serve_for` with a negative or endless time.
- A steady urgent stream, a retry without `serve_pending`, and a thread that's never entered. Each does what NOTES.md says.
- bench/urgent.stet, and bench/studio.stet on one core, on two, and beside four busy programs. The studio took up to about eight times as long, and always finished.

### What's called proved
Two slips, made in a scratch copy, each passed `stet prove broker.stet`. One reorders the queued calls when one is withdrawn. The other has the lock's `end_thread` skip the switchboard's for one thread. README.md now says that those jobs are only tested.
