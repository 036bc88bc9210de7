# Notes

## Rules that must always hold
These hold for any mix of calls, ordinary posts and urgent posts.

1. An object's code runs only on its home thread.
2. An unrelated call or a post never interrupts code that forbids it, even if it's for a neighbor on the same thread.
3. A callback gets through to a waiting thread, unless its object forbids reentry, and deferred calls are served in the order they came.
4. Chains never block each other forever. The youngest fails and is told why, and no call fails for a deadlock that isn't one.
5. Every call gets exactly one reply or error, and never another call's.
6. A panic in printing a request never ends the process or a thread, and never changes how a call ends.
7. A timeout or a cancel names the thread that it happened to.
8. An accepted post is never lost in silence. It starts at most once, with its newest request, and either it's answered with a reply or its failure is kept or counted.
9. An urgent post never waits for a backlog on its thread to clear. It only waits for earlier urgent posts, for the code that's running, and for what rule 2 protects. What it overtakes keeps its own order, and none of it is lost.
10. Whatever the policies and rooms, a thread never has more than one ordinary and one urgent post in progress, and no ordinary post starts on top of an urgent one.
11. A feed that keeps posting to a stopped thread is always told, by its very next post.
12. Serving for a while takes up nothing after its time, except its first call or post.

## Other rules
### Calls
- A call to an object on the caller's own thread follows the same rules as any other.
- A call that has started can't be stopped. If it fails for a time limit or a deadlock, or its caller's thread ends, it runs on and its outcome is dropped. From then on it's a new chain, so it can't call back into objects that only allow its old one, and its stack names no poster.
- A reply that has come when a time limit is noticed is delivered. A caller that's already canceled or out of time sends nothing.
- A thread's other tasks may run during any `ask`, even one that fails at once, and during `call.stack()` or `call.refusal`. So none of those can be called where waiting isn't allowed, as in a `nonblocking` closure.
- Using an object with a broker that wasn't made from its layout is a panic.

### Deadlocks
- A chain's age is set when a thread's own code makes its first call, or when its post is accepted. A post that's merged or turned down takes no chain's number.
- A chain fails by one of its calls failing. A waiting post is never part of a deadlock.
- If one call closes several cycles, the one whose youngest chain is oldest is broken first, since that may spare the others.
- `home.ask` serves nothing extra before it reports a deadlock, apart from urgent posts on a lenient thread.
- A thread with no objects only hears of a deadlock late if fewer than 100 of its calls have had a reply since its last one, and only once between two replies. The cycle is still broken at once. The pause is 0.25 ms for each thread that's pausing, up to 4 ms, and a time limit or a cancel ends it early with the same error.

### Errors and stacks
- An error passes up its chain unless an object catches it, and keeps the reason and the stack of the call that failed first. So a timeout or a cancel names the thread that made that call.
- A call or a post that gets a reply prints no request, unless an object asks for the stack. If printing one panics, its step says `(unprintable request)`, and the panic may still be reported on standard error.
- A post's whole stack ends with a step for its poster. That step's `code` is like `posted by scoreboard`, or just `posted by` for a thread's own code.
- A failed post's error is the one that a caller would have had. `take_failures` can be called anywhere inside `with Calls`, and gives them in the order that they happened.
- When a thread ends, its running posts fail first, innermost first, and then its waiting ones, in the order that they would have started.

### Posts
- A thread's own code, or an object, may post to any object, even itself, and even when it's canceled or out of time. Posting serves nothing and isn't a wait, so a loop that only posts lets none of its thread's other tasks run.
- An accepted post outlives its poster. One to a thread that's never entered stays waiting, and so doesn't fail.
- A key may be any `Int`. A post that's merged into keeps its place and chain, and takes the new poster with the new request.
- A room may be any size from 1 up. The room for urgent posts is as large as the other, and neither kind takes the other's. Calls, merges and posts that have started need no room.
- Unless it can start an urgent post, a thread starts the oldest call or ordinary post that's allowed and that rule 10 doesn't hold back. A post that's held back is waiting like any other, and calls that the policies allow overtake it.
- A call that's in an urgent post's way isn't hurried, even if it's waiting behind another thread's backlog.
- An urgent post that may start also starts before a waiting caller on its thread is given a reply or an error that has come, unless that caller has been seen to be canceled or out of time.

### Serving
- Once the broker has ended serving, a new post doesn't take that back, even for a thread that hasn't left `serve` yet.
- If its task is canceled or out of time, `serve_for` still answers what was waiting, for as long as its own time lasts, and then fails.
- `serve_pending` goes by the number of calls and posts that were waiting. If some of those are withdrawn, or are served while a lenient object waits, newer ones may be served in their place. An urgent post that comes meanwhile takes a turn, which leaves the last in line for next time.
- `serve_pending` and `serve_for` always let the core's other tasks run, even with nothing to answer.
