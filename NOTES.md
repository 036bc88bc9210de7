# Notes

## Rules that must always hold
1. My object's code runs only on its home thread.
2. An unrelated call never interrupts an object that forbids it.
3. A callback gets through to a waiting thread, unless its object forbids reentry, and deferred calls are served in the order they came.
4. Chains never block each other forever. The youngest fails and is told why, and no call fails for a deadlock that isn't one.
5. Every call gets exactly one reply or error, and never another call's.
6. A panic in printing a request never ends the process or a thread, and never changes how a call ends.
7. A timeout or a cancel names the thread that it happened to.
8. An accepted post is never lost in silence. It starts at most once, with its newest request, and either it's answered with a reply or its failure is kept or counted.
9. Rules 1 to 7 hold when posts and calls are mixed. Here and in rule 8, that includes urgent posts.
10. An urgent post never waits for a backlog on its thread to clear. It only waits for earlier urgent posts, for the code that's running, and for what rule 2 protects.
11. What an urgent post overtakes keeps its own order, and none of it is lost.
12. A thread never has more than one ordinary and one urgent post in progress, and no ordinary post starts on top of an urgent one.
13. A feed that keeps posting to a stopped thread is always told.
14. Serving for a while takes up nothing after its time, except its first call or post.

## Other rules
- There are three policies: `any_chain`, `own_chain` (the default) and `no_reentry`.
- A call to an object's neighbor is an interruption, so everything that's in progress on that thread has to allow it.
- A chain fails by one of its calls failing. The error passes up the chain unless an object catches it.
- A chain's age is set when a thread's own code makes its first call. A retry is a new chain, and so the youngest. It can lose every time, even after `serve_pending`.
- `home.ask` serves nothing extra before it reports a deadlock, apart from urgent posts on a lenient thread. So a caller that retries without `serve_pending` can lose every time, while the older chain waits.
- A caller that keeps losing deadlocks may hear up to 4 ms late. Its error is held back only on a thread with no objects, only if fewer than 100 of its calls have had a reply since its last deadlock, and only once between two replies. The pause is 0.25 ms for each thread that's pausing, up to 4 ms, and a time limit or a cancel ends it early with the same error.
- A call that has started can't be stopped. If it fails for a time limit or a deadlock, or its caller's thread ends, it runs on and its reply is dropped. From then on it's a new chain, so it can't call back into objects that only allow its old one.
- If one call closes several cycles, the one whose youngest chain is oldest is broken first, since that may spare the others.
- A time limit covers all that its thread serves meanwhile, unrelated calls included.
- There's no default time limit. A call to a thread that's never entered, or never serves, waits until its caller's limit, or forever.
- A reply that has come when a time limit is noticed is delivered. A caller that's already canceled or out of time sends nothing.
- A thread's other tasks may run during any `ask`, even one that fails at once, and during `call.stack()` or `call.refusal`. So none of those can be called where waiting isn't allowed, as in a `nonblocking` closure.
- A call to an object on the caller's own thread follows the same rules as any other.
- An error that objects pass up a chain keeps the reason and the stack of the call that failed first.
- An error's stack may keep only its newest 100 steps.
- Using an object with a broker that wasn't made from its layout is a panic.
- A thread's own code, or an object, may post to any object, even itself, and even when it's canceled or out of time. Posting waits for no object and serves nothing.
- An accepted post is a new chain, numbered at that moment, and outlives its poster. One that's merged or turned down takes no number.
- Ordinary posts and calls wait in one order, and a thread starts the oldest that's allowed and isn't held back, unless it can start an urgent post. Those start in the order that they were accepted. A waiting post is never part of a deadlock.
- Whatever the policies and rooms, an ordinary post only starts if no post is in progress on its thread, and an urgent one if no urgent one is. One that's held back is waiting like any other, and calls that the policies allow overtake it.
- An urgent post never interrupts code that forbids it, even if that's waiting behind another thread's backlog. Callbacks overtake it meanwhile.
- An urgent post that's allowed, and isn't held back by another, also starts before a waiting caller on its thread is given a reply or an error that has come, unless that caller has been seen to be canceled or out of time.
- An urgent post has no key and never merges. It's made, numbered, shown in stacks and kept on failure like any post.
- The broker doesn't end serving while a post is waiting or running. Once it has ended it, a new post doesn't take that back, even for a thread that hasn't left `serve` yet.
- If its task is canceled or out of time, `serve_for` still answers what was waiting, for as long as its own time lasts, and then fails.
- `serve_pending` goes by the number of calls and posts that were waiting. If some of those are withdrawn, or are served while a lenient object waits, newer ones may be served in their place. Urgent posts count, and one that comes meanwhile takes a turn, which leaves the last in line for next time.
- Posting isn't a wait, so a loop that only posts lets none of its thread's other tasks run. `serve_pending` and `serve_for` always let them run, even with nothing to answer.
- A post with a key, which may be any `Int`, merges with one that's still waiting for the same object under that key. The waiting one keeps its place and chain, and takes the new request and poster.
- An object has room for 1,000 waiting ordinary posts, unless the layout gives it another number, from 1 up. It has a second room of that size for urgent ones, and neither kind takes the other's. Calls, merges and posts that have started need no room.
- A post to a thread that's never entered stays waiting, and so doesn't fail.
- A post fails if its object answers with an error, or its thread ends first. When a thread ends, its running posts fail first, innermost first, and then its waiting ones, in the order that they would have started.
- The broker keeps up to 1,000 failures, in the order that they happened, and counts the rest. Taking them resets both.
- A post's whole stack ends with who posted it, which counts as one of its steps. A call that runs on after it has failed is a new chain, so its stack names no poster, and its error isn't kept.
