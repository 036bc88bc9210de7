# Notes

## Open questions about the spec
- **Which policies are there?** The spec names none. There are three: `any_chain`, `own_chain` (the default) and `no_reentry`.
- **Is a call to an object's neighbor an interruption?** Taken as yes. It would run on top of the waiting object and hold it up, so it has to be allowed by everything that is in progress on that thread.
- **What does it mean for a chain to fail?** Taken as: one of its calls fails, and the error passes up the chain unless an object catches it.
- **How soon must the youngest chain hear that it failed?** The spec doesn't say. Taken as: its call fails at once, but a caller that keeps losing may be told up to 4 ms late. Without that, sixteen feeds that retry have about five deadlocks for each request.
- **May a request's `Shown` code end the process?** It runs under the lock, so a panic there does, even while an object's own panic is being reported. The alternative is to keep requests in errors, and print them outside the lock.
- **May one caller's time limit fail another's call?** It can, since the calls that a thread serves while it waits share its deadline. On an `any_chain` thread, that includes unrelated ones. The alternative is to start no unrelated call during a limited wait.
- **Should a retry keep its chain's age?** Taken as no, so a caller can lose every time. It does if it never calls `serve_pending`, and the older chain then waits forever. The alternative is for `home.ask` to serve the waiting calls before it reports a deadlock.
- **Should a call fail if its thread is never entered, or never serves?** Taken as no, since the thread may only be late. The call waits until its caller's time limit, or forever. The alternative is a default limit.
- **How long may an error's stack be?** Taken as its newest 100 steps, or else a time limit in a long chain takes time by the square of its length.

## Rules that must always hold
1. My object's code runs only on its home thread.
2. An unrelated call never interrupts an object that forbids it.
3. A callback gets through to a waiting thread, unless its object forbids reentry, and deferred calls are served in the order they came.
4. Chains never block each other forever. The youngest fails and is told why, and no call fails for a deadlock that isn't one.
5. Every call gets exactly one reply or error, and never another call's.

## Other rules
- A chain's age is set when a thread's own code makes its first call. A retry is a new chain, and so the youngest.
- A deadlock's error is held back only on a thread with no objects, only if fewer than 100 of its calls have had a reply since its last deadlock, and only once between two replies. The pause is 0.25 ms for each thread that's pausing, up to 4 ms, and a time limit or a cancel ends it early with the same error.
- A call that has started can't be stopped. If it fails for a time limit or a deadlock, or its caller's thread ends, it runs on and its reply is dropped. From then on it's a new chain, so it can't call back into objects that only allow its old one.
- If one call closes several cycles, the one whose youngest chain is oldest is broken first, since that may spare the others.
- A reply that has come when a time limit is noticed is delivered. A caller that's already canceled or out of time sends nothing.
- A thread's other tasks may run during any `ask`, even one that fails at once.
- A call to an object on the caller's own thread follows the same rules as any other.
- An error that objects pass up a chain keeps the reason and the stack of the call that failed first.
- Using an object with a broker that wasn't made from its layout is a panic.
