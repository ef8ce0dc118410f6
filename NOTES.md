# Notes

## Open questions about the spec
- **Does a flush cover one queue or the whole pool?** One queue, as in Linux.
- **Is a flush "waiting for" later work if that work has the CPU?** We say yes. So the CPU always goes to the earliest submission that can use it, and a worker that wakes takes it from a later one. Later work can still delay a flush when memory is out, by holding a worker that an earlier run needs.
- **What if an item that's pending on one queue is submitted to another?** It's refused. It can't get a second run, and if it were accepted, a flush of the second queue wouldn't wait for it.
- **Does each urgent queue have a reserved worker?** No. The spec says "a reserved worker", so they share one.

## Rules that must always hold
1. An item never runs alongside itself.
2. Submitting an item that's already pending adds no second run. Every other accepted submission runs exactly once, unless it's canceled.
3. A flush waits for everything submitted before it, and for nothing submitted later.
4. An ordered queue starts its items in exactly the order they were submitted, one at a time.
5. At the moment when a cancellation is done, the item is neither pending nor running, so a driver can free what it uses.
6. The pool adds a worker only when the running one has blocked, and urgent work gets done even if no worker can be added.
7. Submitting allocates nothing.
