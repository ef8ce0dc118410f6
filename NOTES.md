# Notes

## Open questions about the spec
- **Should the rule on delays cover earlier runs that a wait brings forward?** As the owner worded it, a flush can be late by the wait and by the computing that the wait *put off*. But a wait can also let an earlier run go sooner, so that it computes before the flush is done and not after. In tests/delays.tests, a wait of 1 ms turns 21 ms into an hour that way. No event or time may change, so rule 3 has one more sentence than the owner gave it, and README.md says to allow for all earlier runs' computing.

## Rules that must always hold
1. An item never runs alongside itself.
2. Submitting an item that's already pending adds no second run. Every other accepted submission runs exactly once, unless it's canceled.
3. A flush's ticket is done exactly when every run that its queue had at the flush has finished or been canceled. It waits for nothing submitted later, apart from these two delays:
   - A cancellation, a move or a shortage of memory can leave a run ready to start while later work has the CPU. Until it starts, any later run that's under way may compute, and so may urgent runs that the rescuer starts. While memory is available, the earliest run that's awake or ready gets the CPU as soon as any run sleeps, or finishes on a worker other than the rescuer. A flush can be late by that wait, and by the computing of earlier runs that the wait put off. It can also be late by the computing of earlier runs that the wait brought forward.
   - While memory is out, later work may take a worker that an earlier run will need, even the rescuer. It keeps the worker through its sleeps, and a flush can wait that long.
4. An ordered queue starts its items in exactly the order they were submitted, one at a time.
5. At the moment when a cancellation is done, the item isn't armed, pending or running, and it never runs again unless the driver asks. So a driver can free what it uses.
6. The pool adds a worker only when the running one has blocked, and urgent work gets done even if no worker can be added.
7. Arming, re-arming, submitting, moving and canceling allocate nothing.
8. The rescuer starts a run only while memory is exhausted, or when it was itself the last to have the CPU.
9. Every deadline that isn't moved or dropped submits its item exactly once, at exactly that time, even while memory is exhausted. One that was moved or dropped never does.
10. An item has one deadline at most, and is never both armed and pending.
11. A run that's moved, however often, still runs exactly once unless it's canceled.
12. A move that answers false changes nothing.
13. While memory is available, when a run sleeps, or finishes on any worker but the rescuer, the earliest run that's awake or ready to start gets the CPU next.
14. What a queue keeps for its flushes grows with the most runs that it has had unfinished at once, and not with the number of flushes.

## Other rules
- A flush covers one queue, as in Linux.
- A moved run counts as submitted to its new queue at the moment of the move, for order, flushes and the CPU. So only a later flush of the new queue waits for it, and no flush of the old one does.
- It's a limit that a run that a flush is waiting for can't be moved, even to rescue it, and even if the ticket was thrown away. A flush that only waits for the item's run in progress doesn't stop its pending run from moving.
- A flush counts as waiting for later work if that work has the CPU. That's why the CPU goes to the earliest submission that can use it.
- A run is ready to start when its queue's limit lets it, and its item's previous run has finished. The pool doesn't grow early for one, nor hold later work back, to hasten a flush.
- The urgent queues share one rescuer, so a long sleep on it holds them all up.
- Using handles and tickets with their own pool is the caller's duty. A pool takes another's for its own in the same position. So `cancel` on the wrong pool can drop another item's run or deadline, and give a done ticket while the intended item still runs.
- The rescuer is used only when no worker is idle and none can be added. That's while memory is exhausted, or when it was the last to have the CPU and another run is awake, since the pool doesn't grow then. It takes urgent runs one at a time, earliest first, and keeps a run until it finishes, even through a sleep. It isn't in `worker_count`.
- An urgent queue has no priority over an ordinary one while there are workers to be had.
- A run that's waiting for its item's previous run counts against its queue's limit. In an ordered queue, nothing passes it, and in any other, later items may.
- Work goes to the worker that went idle last. Workers are numbered from 1, and a number is never used again.
- A worker that's needed at the moment when it would retire gets the work.
- A sleep of no length still blocks, and a run needs the CPU to finish after its last sleep.
- Equal deadlines expire one event at a time. Between those events, the rest are still armed and can be moved or dropped, and a submission or a flush comes before them.
- A repeating item's deadline is set as its run finishes, and takes its place among equal ones from then.
- The clock counts microseconds, never goes back, and ends at the longest Duration, about 36,000 years. What's due after that never happens, and `wait` fails with `OutOfTime`.
- `wait` doesn't give up early while an item repeats. It fails only once the events have run out, so if a run computes or sleeps past the clock's end, a wait for it goes through the repeats until the clock ends, which is forever in practice.
- Queues last as long as their pool.
