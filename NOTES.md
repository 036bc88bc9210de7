# Notes

## Open questions about the spec
- **Which policies are there?** The spec names none. There are three: `any_chain`, `own_chain` (the default) and `no_reentry`.
- **Is a call to an object's neighbor an interruption?** Taken as yes. It would run on top of the waiting object and hold it up, so it has to be allowed by everything that is in progress on that thread.
- **What does it mean for a chain to fail?** Taken as: one of its calls fails, and the error passes up the chain unless an object catches it.

## Rules that must always hold
1. My object's code runs only on its home thread.
2. An unrelated call never interrupts an object that forbids it.
3. A callback gets through to a waiting thread, unless its object forbids reentry, and deferred calls are served in the order they came.
4. Chains never block each other forever. The youngest fails and is told why, and no call fails for a deadlock that isn't one.
5. Every call gets exactly one reply or error, and never another call's.
