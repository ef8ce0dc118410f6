# workpools
A kernel work queue, with simulated workers, one simulated CPU and a simulated clock. Drivers submit items, made of steps of computing and sleeping, to ordered or concurrent queues. The queues share a pool that adds a worker only when the running one blocks, and retires those that stay idle. If memory runs out, a reserved worker serves the urgent queues. An item can also be armed to be submitted after a delay, and can repeat, and a pending one can be moved to another queue.

Add it to a project with `stet add DIR kernel/workpools`, where DIR is this folder. Your first `stet prove` after that takes up to a minute longer, since it checks that the scheduler uses its heaps correctly.

```stet
import kernel/workpools { Pool }

fn main() {
  var pool = Pool.new()
  queue = pool.add_queue(:concurrent)
  read_disk = pool.add_item([:compute(1ms), :sleep(8ms), :compute(1ms)])
  checksum = pool.add_item([:compute(3ms)])

  pool.submit(read_disk, queue)
  pool.submit(read_disk, queue)  // It's already pending, so it will run once.
  pool.submit(checksum, queue)  // This gets a second worker when read_disk sleeps.

  pool.wait(pool.flush(queue))
  Console.print("{pool.now()}, {pool.worker_count()} workers")  // 10ms, 2 workers
}
```

demo/main.stet prints a longer story, with a rescue and a cancellation. Run it with `stet run demo/main.stet`.

## Delayed and repeating work
```stet
pool.arm(timeout, queue, 30ms)  // A timeout...
_ = pool.cancel(timeout)  // ...that's called off.

pool.rearm(read_key, queue, 10ms)  // Debouncing: each call moves the deadline.

poll = pool.add_item([:compute(1ms)], interval: 10ms)
pool.submit(poll, queue)  // Polling: it's armed again as each run finishes.
pool.advance(1s)
pool.wait(pool.cancel(poll).ticket)
```

**Events needn't run out while an item repeats.** So give an `until` to a loop over `next_event`, or cancel the item first. `wait` still returns as soon as its ticket is done. But if the ticket never can be, because a run outlasts the clock, `wait` goes through the repeats until the clock ends, which can be forever in practice.

## Moving a pending item
```stet
pool.submit(write_pages, ordinary)
pool.set_memory(:exhausted)
if pool.move(write_pages, urgent) {  // Now the rescuer can take it.
  pool.wait(pool.flush(urgent))
}
```

**Move first, and then flush.** A run that a flush is waiting for can't be moved, even to rescue it, since the flush would have to either let it go or wait behind later work. That's so even if you've thrown the ticket away.

## How later work can delay a flush
The pool doesn't add a worker early, or hold later work back, to hasten a flush. So there are two ways, and a timeout should allow for both.

**It can keep the CPU.** A cancellation, a move or a shortage of memory can leave a run ready to start while later work has the CPU. Until it starts, any later run that's under way may compute, and so may urgent runs that the rescuer starts. While memory is available, the earliest run that's awake or ready gets the CPU as soon as any run sleeps, or finishes on a worker other than the rescuer. A flush can be late by that wait, and by the computing of earlier runs that the wait put off or brought forward.

A long job can end that wait by sleeping, even for no time at all, so long as memory is available. A wait can also bring an earlier run forward, so that it computes before the flush is done and not after. So allow for all the computing of earlier runs, on any queue.

**It can take a worker while memory is out,** even the rescuer. It keeps the worker through its sleeps, and a flush whose run needs that worker can wait that long.

## The calls
| Call | What it does |
|-|-|
| `Pool.new(idle_timeout: 5m)` | Makes a pool with one worker. Any worker but the last retires after idling that long. |
| `add_queue(concurrency, is_urgent: false)` | Adds a queue that's `:ordered` (one run at a time), `:concurrent` or `:up_to(n)`. |
| `add_item(steps, interval: none)` | Adds an item, which takes its `:compute(span)` and `:sleep(span)` steps each time it runs. An interval starts nothing. But as each run finishes, the item is armed for that run's queue with that delay, unless it's already armed, pending or being canceled. |
| `submit(item, queue)` | Asks for a run, and returns false if one was already pending. A running item gets another run afterward, and an armed one loses its deadline. It fails if the item is pending on or armed for another queue, or is being canceled. |
| `arm(item, queue, delay)` | Has the item submitted after the delay, or at once if that's zero. Until then it isn't pending, and no flush waits for it. Returns false, and changes nothing, if it was already armed or pending. It fails as `submit` does. |
| `rearm(item, queue, delay)` | The same, but an item that's already armed gets a fresh deadline, earlier or later, and the answer is true. |
| `deadline(item)` | Returns when the item will expire, or none if it isn't armed. A deadline past the clock's end never expires, and reads as the clock's end. |
| `move(item, queue)` | Moves the item's pending run to the back of that queue, as if it had been submitted there just now, and returns true. A run in progress stays where it is. Returns false, and changes nothing, if the item isn't pending (an armed one isn't), is pending there already, or has a flush waiting for its pending run. |
| `flush(queue)` | Returns a ticket that's done once the queue's runs so far have finished or been canceled. Those that are pending can't be moved from then on. |
| `cancel(item)` | Drops the item's deadline or pending run, and stops it repeating until it's next submitted or armed. A run that has started is left to finish, and the item can't be submitted or armed until it has. Returns `was_pending`, `was_armed`, and a `ticket` that's done when the item is idle. |
| `remove_item(item)` | Frees an item. It fails if the item is armed, pending or running. |
| `is_done(ticket)`, `wait(ticket)` | Tests a ticket, or runs until it's done. |
| `advance(span)` | Lets time pass. |
| `next_event(until)` | Runs until an item expires, a run starts, sleeps, resumes or finishes, or a worker is added or retires, and returns that event. You can make any call between events. |
| `set_memory(memory)` | Says whether memory is `:available` or `:exhausted`. While it's exhausted, no worker can be added. |
| `now()`, `is_pending(item)`, `is_running(item)`, `worker_count()`, `idle_worker_count()` | Read the pool's state. |

Nothing runs except in `wait`, `advance` and `next_event`, and the same calls always give the same events. Expiries come before the other events of their instant, in the order their deadlines were last set. The CPU goes to the earliest submission that can use it, so a worker that wakes takes it from a later one. A run is ready to start once its queue's limit lets it and its item's previous run has finished, but it can't start while another has the CPU. NOTES.md has the finer rules.

`submit`, `flush` and `is_done` take constant time (amortized for `flush`), unless `submit` drops a deadline. Setting or dropping a deadline, a move, a cancellation or an event takes logarithmic time at worst, amortized. In test/scale.stet, submitting and running an item takes about 50 to 100 ns, or about 2 µs with a million workers asleep for random times. With a million armed, arming, re-arming and then canceling or running one takes about 1 µs. With a million pending, a move at random takes up to about 1 µs, and a cancellation up to about 3 µs if each has a flush of its own.

What a queue keeps for its flushes grows with the most runs that it has had unfinished at once, and not with the number of flushes, however many old runs are stuck. Tickets are plain values, so keep or throw away as many as you like.

## What's proved
The claims are in workpools.stet, and the terms that they use are in core/terms.stet.

**Items**
- An item never runs alongside itself. It starts only if it's pending and not running, and starting uses up its pending run. No other event takes a pending run away.
- Submitting a pending item changes nothing. Any other submission makes the item pending, unless it's being canceled or is armed for another queue.
- `add_item`, `remove_item`, `add_queue` and `set_memory` leave every run and deadline as it was. `remove_item` fails exactly when the item is armed, pending or running, and then changes nothing.
- Only `next_event`, `wait` and `advance` move the clock, the CPU or the workers, and only `set_memory` changes whether there's memory.
- `submit`, `arm`, `rearm`, `move`, `cancel` and an expiry never allocate. The compiler checks this.

**Deadlines**
- An item has one deadline at most, and is never both armed and pending.
- `arm` and `rearm` return true, return false or fail just as the table says. If they don't return true, nothing changes. If they do, the deadline is now plus the delay and nothing else changes, or with a delay of zero, the item is submitted.
- The clock never passes a deadline, whether or not there's memory, and nothing but an expiry happens while one is due.
- An item expires only at exactly its present deadline. That uses the deadline up, and submits the item to its queue, after all earlier submissions. Equal deadlines expire in the order they were last set.
- A repeating item is armed with its interval as its run finishes, unless it's already armed, pending or being canceled. That it's armed for that run's queue is only tested.
- No event but an expiry or that finish sets, moves or drops a deadline, and no call on one item touches another's.
- An item that isn't armed, pending or running stays that way until it's submitted or armed.

**Moves**
- After a move, the item still has one pending run. It's on the new queue, after all earlier submissions, and every other run and deadline is as it was. So the rules here hold for it as for a new submission, however often it's moved, and it starts only once.
- `move` returns true only if the item is pending on another queue, and no flush is waiting for that run. That it returns true in every such case is only tested. If it returns false, nothing changes.
- A move never makes a ticket done, and no flush from before the move waits for the moved run.

**Order and limits**
- When an ordered queue starts a run, nothing else is running on it, and all else that's pending there was submitted later.
- No queue has more runs in progress than its limit. A pending run has its turn, so that its queue no longer holds it back, exactly when fewer than that many of the queue's earlier runs are unfinished.
- The lines in which runs and deadlines wait lose none of them, and give out the earliest first.

**Flushes and cancellations**
- A flush's ticket is done exactly when every run that its queue had at the flush has finished, or was canceled before it started. That follows from several claims together. How soon it happens, and how much later work can delay it, is only tested.
- For its flushes, a queue keeps no more than two counts for each of the most runs that it has had unfinished at once. How many bytes the pool takes is only tested.
- `cancel` drops the item's deadline or pending run, and no other, and says which it had. Its ticket is done at once if the item isn't running. Otherwise `submit`, `arm` and `rearm` refuse the item until its run finishes, and after the call in which the ticket becomes done, the item isn't armed, pending or running.
- A ticket that's done stays done, even if its item is submitted again or removed.
- `wait` changes nothing if its ticket is done already. Otherwise it returns as the last run that it waits for finishes, with no later event and no more time passed.

**Progress**
- The clock never goes back. `advance` moves it by exactly its span, up to the clock's end, and leaves no run's work or deadline overdue. `next_event` never takes it past `until`, and stops it there if nothing happens.
- No run is left out. If `next_event` is called while the CPU is free and a run could use it, no time passes. After any expiries, it gives the CPU to the earliest run that has a worker or can get one, or else adds a worker.
- A run never gets the CPU while an earlier one is awake.
- While memory is available, when a run sleeps, or finishes on any worker but the rescuer, the earliest run that's awake or ready to start gets the CPU next. If there is one, no time passes, and only expiries or a new worker can come first.
- `next_event`, `wait` and `advance` always come to an end, since the events run out unless more is submitted or armed. While an item repeats, that may be only because the clock ends. If they've run out and nothing is running, nothing is pending. `wait` fails only if a run in progress is due to compute or sleep past the end of the clock.
- If memory is exhausted and every worker is asleep, a free rescuer starts an urgent run at once, after any expiries. The run must have its turn, and not be waiting for its item's previous run.
- The rescuer takes only urgent runs, one at a time, and only when no worker is idle or can be added.
- The rescuer starts a run only while memory is exhausted, or when it was itself the last to have the CPU. That means that no run has started or resumed since the rescuer finished one.
- A worker is added only if memory is available, no worker is idle and none has the CPU. While a run is awake, the last one to have the CPU must also have blocked.

**Where the proofs stop.** They don't rule out a panic, and say nothing about a call that panics. They cover only the tickets that this pool gave out. They also take as given how long each run has left to compute or sleep, since that's only tested. The rules about events are proved of `next_event`. `wait` and `advance` call it in a loop, and it's only tested that they do nothing else, such as drop a run.

## What's only tested
- That a run takes each of its steps, and when each thing happens.
- That a worker that wakes takes the CPU from a later submission, and that later submissions don't delay a flush at all, if memory has never run out and, after the flush, nothing is canceled and no earlier run is moved. If every queue is urgent, memory need only be back by the time of the flush.
- That no move leaves a flushed run waiting for the CPU while later work computes, in a pool that has had no cancellation or shortage of memory.
- That only a cancellation, a move or a shortage of memory leaves a run ready to start while later work has the CPU, and that only the rescuer starts later work meanwhile.
- That while memory is available, a flush is late by no more than those waits and the computing of earlier runs, and not at all if no earlier run has to wait. Late means later than if the earliest run that's awake or ready always had the CPU.
- Which reason a refusal gives.
- Which idle worker gets a run, and that idle workers retire.
- That a run's later events name the same worker and queue as its start did.
- That correct use never panics.
- How long the calls take.

Random workloads are compared, event for event, with a plain version in tests/model.tests, and tests/rules.tests watches them for each broken rule. tests/delays/ checks the delays, in workloads where cancellations, moves and shortages meet.

## What's checked at run time
A negative span or delay, an interval that isn't positive, a limit below 1 or a removed item's handle is a panic. So is an item past the 4,294,967,295th at once. Indexes and sums are checked wherever the compiler can't prove them safe. When a flushed run finishes or is canceled, the search for its count is checked to have found the right one. Nothing ties a handle or a ticket to its pool, so use each only with the pool that it came from. Another pool may silently act on the wrong item.
