# Notes

## Open questions about the spec
- **Should a run that a flush is waiting for be movable?** It isn't: `move` answers false and changes nothing, since rule 3 outranks the ticket on moves, which doesn't mention flushes. If the flush let the run go, it could be done before the run had happened. If it followed the run to the back of the new queue, it would wait for later work. The price is that flushing a queue pins the runs that are pending there, even in a jam or with no memory, and even if the ticket is thrown away. So move first, and then flush. Allowing it means giving up one half of rule 3.

## Rules that must always hold
1. An item never runs alongside itself.
2. Submitting an item that's already pending adds no second run. Every other accepted submission runs exactly once, unless it's canceled.
3. A flush waits for everything submitted before it, and for nothing submitted later, apart from the delays listed below.
4. An ordered queue starts its items in exactly the order they were submitted, one at a time.
5. At the moment when a cancellation is done, the item isn't armed, pending or running, and it never runs again unless the driver asks. So a driver can free what it uses.
6. The pool adds a worker only when the running one has blocked, and urgent work gets done even if no worker can be added.
7. Arming, re-arming, submitting, moving and canceling allocate nothing.
8. The rescuer starts a run only while memory is exhausted, or when it was itself the last to have the CPU.
9. Every deadline that isn't moved or dropped submits its item exactly once, at exactly that time, even while memory is exhausted. One that was moved or dropped never does.
10. An item has one deadline at most, and is never both armed and pending.
11. A run that's moved, however often, still runs exactly once unless it's canceled.
12. A move that answers false changes nothing.

## Other rules
- A flush covers one queue, as in Linux.
- A moved run counts as submitted to its new queue at the moment of the move, for order, flushes and the CPU. So only a later flush of the new queue waits for it, and no flush of the old one does.
- A run that a flush is waiting for can't be moved. A flush that only waits for the item's run in progress doesn't stop its pending run from moving.
- A flush counts as waiting for later work if that work has the CPU. That's why the CPU goes to the earliest submission that can use it.
- The pool doesn't grow early to hasten a flush. So a flush waits for as long as a later run computes, if that run is computing or awake when:
  - a cancellation frees a slot for an earlier run, or
  - memory comes back while an earlier run is waiting for a worker, or
  - the rescuer finishes, no worker is idle, and the earlier run is on an ordinary queue.
- Nor does the pool hold later work back. While memory is out, that work may take a worker that an earlier run will need, even the rescuer. It keeps the worker through its sleeps, and a flush can wait that long.
- The urgent queues share one rescuer, so a long sleep on it holds them all up.
- Using handles and tickets with their own pool is the caller's duty. A pool takes another's for its own in the same position. So `cancel` on the wrong pool can drop another item's run or deadline, and give a done ticket while the intended item still runs.
- The rescuer is used only when no worker is idle and none can be added. That's while memory is exhausted, or when it was the last to have the CPU and another run is awake, since the pool doesn't grow then. It takes urgent runs one at a time, earliest first, and keeps a run until it finishes, even through a sleep. It isn't in `worker_count`.
- An urgent queue has no priority over an ordinary one while there are workers to be had.
- A run that's waiting for its item's previous run counts against its queue's limit. In an ordered queue, nothing passes it, and in any other, later items may.
- Work goes to the worker that went idle last. Workers are numbered from 1, and a number is never used again.
- A worker that's needed at the moment when it would retire gets the work.
- A sleep of no length still blocks, and a run needs the CPU to finish after its last sleep.
- Equal deadlines expire one event at a time. Between those events, the rest are still armed and can be moved or dropped, and a submission or a flush comes before them.
- A repeating item's deadline is set as its run finishes, and takes its place among equal ones from then.
- The clock counts microseconds, never goes back, and ends at the longest Duration, about 36,000 years. What's due after that never happens, and `wait` fails with `OutOfTime`.
- `wait` doesn't give up early while an item repeats. It fails only once the events have run out, so if a run computes or sleeps past the clock's end, a wait for it goes through the repeats until the clock ends, which is forever in practice.
- Queues last as long as their pool.
