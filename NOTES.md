# Notes

## Open questions about the spec
- **Does a flush cover one queue or the whole pool?** One queue, as in Linux.
- **Is a flush "waiting for" later work if that work has the CPU?** We say yes. So the CPU always goes to the earliest submission that can use it, and a worker that wakes takes it from a later one.
- **Which rule gives way when a flush could only avoid later work by starting a worker?** The flush does, for as long as the later run computes. The alternative is to start a worker though the running one hasn't blocked. It comes up when a later run is computing or awake, and:
  - a cancellation frees a slot for an earlier run, or
  - memory comes back while an earlier run is waiting for a worker, or
  - the rescuer finishes, no worker is idle, and the earlier run is on an ordinary queue.
- **While memory is out, may later work take a worker that an earlier run will need?** Yes, even the rescuer, and it keeps that worker through its sleeps, so a flush can wait that long. The alternative is to hold later work back, even if it's urgent, while a flush is outstanding.
- **What if an item that's pending on one queue is submitted to another?** It's refused. It can't get a second run, and if it were accepted, a flush of the second queue wouldn't wait for it.
- **Does each urgent queue have a reserved worker?** No. The spec says "a reserved worker", so they share one, and a long sleep on it holds up every urgent queue.
- **Should a pool refuse another pool's handles and tickets?** It doesn't, and takes one for its own in the same position. So `cancel` on the wrong pool can drop another item's run, and give a done ticket while the intended item still runs. To tell pools apart, `Pool.new` would need an id from its caller, or a port.

## Rules that must always hold
1. An item never runs alongside itself.
2. Submitting an item that's already pending adds no second run. Every other accepted submission runs exactly once, unless it's canceled.
3. A flush waits for everything submitted before it, and for nothing submitted later, apart from the delays in the open questions.
4. An ordered queue starts its items in exactly the order they were submitted, one at a time.
5. At the moment when a cancellation is done, the item is neither pending nor running, so a driver can free what it uses.
6. The pool adds a worker only when the running one has blocked, and urgent work gets done even if no worker can be added.
7. Submitting allocates nothing.

## Other rules
- The rescuer is used only when no worker is idle and none can be added. That's while memory is exhausted, or when it has just finished a run and another is awake, since the pool doesn't grow then. It takes urgent runs one at a time, earliest first, and keeps a run until it finishes, even through a sleep. It isn't in `worker_count`.
- An urgent queue has no priority over an ordinary one while there are workers to be had.
- A run that's waiting for its item's previous run counts against its queue's limit. In an ordered queue, nothing passes it, and in any other, later items may.
- Work goes to the worker that went idle last. Workers are numbered from 1, and a number is never used again.
- A worker that's needed at the moment when it would retire gets the work.
- A sleep of no length still blocks, and a run needs the CPU to finish after its last sleep.
- The clock counts microseconds, never goes back, and ends at the longest Duration, about 36,000 years. What's due after that never happens, and `wait` fails with `OutOfTime`.
- Queues last as long as their pool.
