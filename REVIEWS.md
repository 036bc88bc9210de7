# Reviews

## 2027-01-08, at f53c8e6
Two bugs, both with an `:any_chain` object that makes calls. I found none with only the default policies. The times are from built programs on four cores.

### Bugs
**1. The room doesn't limit an `:any_chain` object's posts, so a feed that's too quick ends its thread.**
- Input: `renderer` is `:any_chain`, with `room: 10`, and answers each post by asking `scoreboard` once. That's on another thread, has the default policy, and takes 20 µs. Both threads `serve`. A feed makes 400,000 posts, 10 µs apart, and after `:no_room` it sleeps 100 µs and tries again.
- Right answer: the feed is held back by `:no_room`, and every post is answered. README.md gives a small room as the cure for posts that pile up on such an object. With `:own_chain`, the same run answers them all in 10 s.
- What it did: 214,971 posts were accepted, and none of them ever finished. After 53 s the render thread was stopped with `Depth: it's nearly out of stack`, and they all failed: 1,000 kept, and 213,971 only counted.
- With the default room, a scoreboard that answers at once and no gap between posts, the thread ends in about 5 s, after 216,156 posts.
- At a gentler pace, with `room: 1`, a 1 ms scoreboard and 5,000 posts 0.5 ms apart, all 5,000 were running at once. So the first only finished after the last. Urgent posts, with `room: 10`, did the same.

**2. An urgent post to an `:any_chain` object waits for its own thread's whole backlog, if it makes a call.**
- Input: `renderer` (`:any_chain`) and `ticker` (the default) live on `render`. The feed posts the ticker 500 captions, which take 1 ms each and make no calls, and then an urgent `flash` to the renderer. To draw the flash, the renderer asks the ticker for `width`. Then `render` serves.
- Right answer: the flash is drawn ahead of the backlog. The ticket says that "an urgent post never waits for a backlog to clear", and rule 10 in NOTES.md allows no such wait. With an `:own_chain` renderer, it's drawn in 0.04 ms, before any caption.
- What it did: the flash started first, but was drawn last, after all 500 captions and 503 ms. No error was kept.
- It's the same if the flash asks an idle scoreboard on another thread, which calls the renderer back. It's also the same with no callback, if the ticker is `:any_chain` too and each caption asks the scoreboard.

### For the owner to decide
Each of these was tried, and looks deliberate.
- **Should a flash wait for another thread's backlog?** With the default policies, one caption had asked a scoreboard that was 500 posts of 1 ms behind. A flash then took 502 ms to start. This is the open question in NOTES.md.
- **Should an urgent post go ahead of a reply that has come, if that makes it fail?** The scoreboard's `goal` asks an `:any_chain` renderer to `redraw`, which makes a call. An urgent `flash` comes just before that call's reply, and asks the scoreboard. It fails for a deadlock and is never drawn, which only `take_failures` shows. As an ordinary post, it's drawn.
- **Should `serve_for` and `serve_pending` stop when time is up?** Behind 500 captions of 1 ms, `serve_for(16ms)` took 501 ms, which is 30 frames. So did `serve_pending` under a 16 ms `limit_waits`. README.md offers `serve_for` for use between frames, and only a comment in the code says that it first answers all that's waiting.
- **Should one call's time limit fail somebody else's post?** An `:any_chain` thread made a call with a limit, and served a caption meanwhile. The caption's own call got `:timed_out`, so that post failed. README.md only warns of this for callers.

### Tried, with nothing wrong
- 40 s of random calls, posts, urgent posts, time limits and panics, on 187 layouts of 2 to 7 real threads with all three policies. Nothing hung, got another's reply, ran on the wrong thread or reentered a `:no_reentry` object. No post started out of order or interrupted strict code, and each of the 489,221 had a reply or a failure.
- Endless callbacks, on one thread and on two. They end only the thread whose stack runs out.
- The smallest and largest keys and rooms, a merge and an urgent post when the ordinary room is full, and empty, non-ASCII and two-line names.
- A limit of 0, one that passes during busy work, one around `enter`, and `serve_for` with a negative or endless time.
- A steady urgent stream, a retry without `serve_pending`, and a thread that's never entered. Each does what NOTES.md says.
- bench/urgent.stet, and bench/studio.stet on one core, on two, and beside four busy programs. The studio took up to about eight times as long, and always finished.

### What's called proved
Two slips, made in a scratch copy, each passed `stet prove broker.stet`. One reorders the queued calls when one is withdrawn. The other has the lock's `end_thread` skip the switchboard's for one thread. README.md now says that those jobs are only tested.

## 2027-01-08, a second look, at 4dd2e0a
One more bug, which needs only the default policies. The code hasn't changed, so the two above are still open. The times are from built programs that added the package with `stet add`, on four cores.

### Bugs
**1. A feed that serves between its retries is never told that the object's thread was stopped.**
- Input: there are two threads. `render` serves `renderer`, and its `enter` is inside `tasks.isolated`, beside a helper task that panics after 100 ms. `feed` posts to the renderer in a loop, and stops at `:thread_ended`. After `:no_room` it calls `serve_pending` and tries again, since README.md says to "sleep or serve before you try again".
- Right answer: the feed gets `:thread_ended` at about 100 ms. README.md says that a post is turned down if its object's thread has ended, and counts a panic or a limit around `enter` as an end. With a sleep or `serve_for(0s)` in place of `serve_pending`, it gets that within 3 ms.
- What it did: it filled the dead thread's room, and then got `:no_room` 176 million times, until I ended the loop at 30 s. A CPU limit around `enter` does the same.
- With a key on each post, the feed got no error at all. Its posts were accepted or merged for all of the 10 s that I gave it, though the renderer had been stopped at 0.2 s.
- It doesn't happen if a third home is idle in `serve`. The waiting posts did show as failures once the feed had ended.
- The same retry loop also hangs with no stop, if the two homes are tasks on one core. Of 2,000 posts, 1,000 were accepted, and the rest got `:no_room` for 30 s. With a sleep, all were accepted in 0.5 ms.

### For the owner to decide
Each of these was tried with the default policies, unless it names another, and breaks no written rule.
- **Should marking a flash urgent make it fail?** The renderer is 500 captions of 1 ms behind, and the scoreboard's `goal` is waiting there for its `redraw`. Then the feed posts a `flash`, which asks the scoreboard for the score. As an ordinary post it's drawn, after the captions. As an urgent one it overtakes the redraw, fails for a deadlock and is never drawn, in four runs of four. Only `take_failures` shows that. The last review saw this in a narrow race with `:any_chain`, but here the window is the whole backlog.
- **Should a retry keep its age?** Two feeds keep asking the scoreboard for a `goal`, which works for 1 ms and then asks the renderer. Thread `render` asks for the score, and retries just as README.md says, with `serve_pending`. In three runs of four it lost over 4,000 deadlocks in a row, and was only answered when the feeds stopped, after 5 s. With one feed it took two tries. NOTES.md only warns of this for a retry without `serve_pending`.
- **Should a call overtake its own thread's earlier post?** A thread's own code posts `set(1)` to an object and then asks it for `get`. It gets 1 from an object on another thread, and the old 0 from one on its own, even after an urgent post. README.md only says that a callback can overtake a post.
- **Should README.md say that `enter` turns parallel loops off?** A `parallel.filled_by` took 0.2 s on a core of `cores.each`, and 0.9 s in an object. A renderer may well have such a loop.
- **Should canceling `serve` fail another thread's call?** A home ran `serve` inside `tasks.cancel_on_wake`, to break off for news. The call that it was answering had a callback to make, so its caller got `:canceled`. README.md only warns of this for a time limit.
- **Does a very long chain have to be quick with `:no_reentry`?** If each of 100,000 nested callbacks also asks such a clock, the chain takes 15 s, against 0.4 s with `:own_chain`. At 1,000 there's no difference.

### Tried, with nothing wrong
- README.md's first program in a new project. `stet release` of a program with floats, a Map and a `Frozen` in its requests, which proved in 87 s.
- 1,000 rounds of three threads that call, post and take failures, with a CPU limit of 10 ms around one's `enter`. No call hung, and no posted text was damaged.
- Ten million posts of a 300-byte text, and a million rounds of refused calls and posts. Each run stayed within 13 MB.
- A 32 MB `Frozen` request, which isn't copied, and a request that's nested a million deep. Endless callbacks with a recursive request, which end only a thread.
- Calls inside `as_cleanup` and `uncanceled` after a time limit, and 1,800 posts that are refused over 5 s past it.
- Callbacks between homes on one core, to a home that `cores.with_threads` starts late, and to a `serve_for` loop. A timer beside a busy caller, which was at most 2 ms late.
- Rings of 3 to 256 threads that all call at once and retry. Every call was answered in the end.
