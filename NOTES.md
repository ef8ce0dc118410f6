# Notes

## Rules that must always hold
1. An item never runs alongside itself.
2. Submitting an item that's already pending adds no second run. Every other accepted submission runs exactly once, however often it's moved, unless it's canceled.
3. A flush's ticket is done exactly when every run that its queue had at the flush has finished or been canceled. It waits for nothing submitted later, not even by waiting for the CPU, apart from these two delays:
   - A cancellation, a move or a shortage of memory can leave a run ready to start while later work has the CPU. Until it starts, any later run that's under way may compute, and so may urgent runs that the rescuer starts. Whenever memory is available, and a run sleeps, or finishes on any worker but the rescuer, the earliest run that's awake or ready to start gets the CPU next. A flush can be late by that wait, and by the computing of earlier runs that the wait put off or brought forward.
   - While memory is out, later work may take a worker that an earlier run will need, even the rescuer. It keeps the worker through its sleeps, and a flush can wait that long.
4. An ordered queue starts its items in exactly the order they were submitted, one at a time.
5. At the moment when a cancellation is done, the item isn't armed, pending or running, and it never runs again unless the driver asks. So a driver can free what it uses.
6. The pool adds a worker only when the running one has blocked, and urgent work gets done even if no worker can be added.
7. Arming, re-arming, submitting, moving and canceling allocate nothing.
8. The rescuer starts a run only when no worker is idle and none can be added. That's while memory is exhausted, or when it was itself the last to have the CPU and another run is awake, since the pool doesn't grow then. It takes only urgent runs, one at a time and earliest first, and keeps each until it finishes. All the urgent queues share it, so a long sleep on it holds them all up.
9. An item has one deadline at most, and is never both armed and pending. Every deadline that isn't moved or dropped submits its item exactly once, at exactly that time, even while memory is exhausted. One that was moved or dropped never does.
10. A move that answers false changes nothing.
11. What a queue keeps for its flushes grows with the most runs that it has had unfinished at once, and not with the number of flushes.

## Other rules
- An urgent queue has no priority over an ordinary one while there are workers to be had.
- A run that's waiting for its item's previous run counts against its queue's limit. In an ordered queue, nothing passes it, and in any other, later items may.
- Work goes to the worker that went idle last, even at the moment when it would retire.
- Workers are numbered from 1, and a number is never used again. The rescuer has none, and isn't in `worker_count`.
- A sleep of no length still blocks, and a run needs the CPU to finish after its last sleep.
- Equal deadlines expire one event at a time. Between those events, the rest are still armed and can be moved or dropped, and a submission or a flush comes before them.
- Queues last as long as their pool.
