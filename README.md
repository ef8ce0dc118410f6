# workpools
This package is a kernel work queue, with simulated workers, one simulated CPU and a simulated clock. It lets a driver put off slow jobs until after an interrupt.

A driver describes a job as an *item*, which is made of steps of computing and sleeping, and submits it to an ordered or a concurrent *queue*. That asks for one *run* of the item, which is *pending* until it starts. The queues share a *pool* that adds a worker only when the running one blocks, and retires those that stay idle. If memory runs out, a reserved worker, the *rescuer*, serves the urgent queues. A *flush* gives the driver a ticket, with which it can wait for a queue's runs so far.

## Running some work
Add the package to a project with `stet add DIR kernel/workpools`, where DIR is this folder. Then save this as src/main.stet, and run it with `stet run src/main.stet`. Each example on this page is a whole program, and its comments show what it prints.

```stet
import kernel/workpools { Pool }

fn main() {
  var pool = Pool.new()
  queue = pool.add_queue(:concurrent)
  read_disk = pool.add_item([:compute(1ms), :sleep(8ms), :compute(1ms)])
  checksum = pool.add_item([:compute(3ms)])

  pool.submit(read_disk, queue)
  pool.submit(read_disk, queue)  // It's already pending, so it will run once.
  pool.submit(checksum, queue)  // This gets a second worker when read_disk sleeps.

  pool.wait(pool.flush(queue))
  Console.print("{pool.now()}, {pool.worker_count()} workers")  // 10ms, 2 workers
}
```

For a longer story, with a rescue and a cancellation, run `stet run demo/main.stet` in this folder.

Your first `stet prove` after adding the package takes up to a minute longer, since it checks that the scheduler uses its heaps correctly.

## What it promises
Each of these is proved, except where it says otherwise.

- **An item never runs alongside itself.** It starts only if it's pending and not running.
- **Submitting an item that's already pending adds no second run.** It changes nothing at all.
- **A flush waits for every run that was submitted to its queue before it, and for no later one.** Its ticket is done exactly when those runs have finished, or were canceled before they started. How soon that happens is only tested, and [later work can delay it](#how-later-work-can-delay-a-flush) after a cancellation, a move or a shortage of memory.
- **An ordered queue starts its items in exactly the order they were submitted,** one at a time.
- **Cancellation is safe.** After the call in which its ticket becomes done, the item isn't armed, pending or running, and it stays that way until it's submitted or armed.
- **The pool adds a worker only when none is idle and none has the CPU.** That idle workers retire is only tested.
- **Urgent work goes on when memory runs out.** If every worker is asleep and the rescuer is free, it starts an urgent run that's ready, with no time lost.
- **Submitting allocates nothing.** Nor does arming, re-arming, moving, canceling or an expiry. The compiler checks this.

The last sections of this page give the finer rules that are proved, where the proofs stop, and all that's only tested.

## Delayed and repeating work
You can *arm* an item, so that it's submitted when a delay expires. An item that has an interval repeats.

```stet
import kernel/workpools { Pool }

fn main() {
  var pool = Pool.new()
  queue = pool.add_queue(:concurrent)

  // This timeout is called off before it expires.
  timeout = pool.add_item([:compute(1ms)])
  pool.arm(timeout, queue, 30ms)
  Console.print("{pool.cancel(timeout).was_armed}")  // true

  // This debounces a key, since each call moves the deadline.
  read_key = pool.add_item([:compute(1ms)])
  pool.rearm(read_key, queue, 10ms)
  pool.advance(4ms)
  pool.rearm(read_key, queue, 10ms)
  if pool.deadline(read_key) is some(time) { Console.print("{time}") }  // 14ms

  // This polls until it's canceled, since it's armed again as each run finishes.
  poll = pool.add_item([:compute(1ms)], interval: 10ms)
  pool.submit(poll, queue)
  pool.advance(1s)
  pool.wait(pool.cancel(poll).ticket)
  Console.print("{pool.next_event() is none}")  // true
}
```

**Events needn't run out while an item repeats.** So give an `until` to a loop over `next_event`, or cancel the item first. `wait` still returns as soon as its ticket is done. But if the ticket never can be, because a run outlasts the clock, `wait` goes through the repeats until the clock ends, which can be forever in practice.

## Moving a pending item
You can move a run that's stuck on one queue to another, such as an urgent one.

```stet
import kernel/workpools { Pool }

fn main() {
  var pool = Pool.new()
  ordinary = pool.add_queue(:ordered)
  urgent = pool.add_queue(:ordered, is_urgent: true)
  reset_link = pool.add_item([:sleep(1h)])
  write_pages = pool.add_item([:compute(2ms)])

  pool.submit(reset_link, ordinary)
  pool.submit(write_pages, ordinary)  // This would have to wait for an hour.
  pool.set_memory(:exhausted)
  if pool.move(write_pages, urgent) {  // Now the rescuer can take it.
    pool.wait(pool.flush(urgent))
  }

  Console.print("{pool.now()}")  // 2ms
}
```

**Move first, and then flush.** A run that a flush is waiting for can't be moved, even to rescue it, since the flush would have to either let it go or wait behind later work. That's so even if you've thrown the ticket away.

## How later work can delay a flush
The pool doesn't add a worker early, or hold later work back, to hasten a flush. So there are two ways, and a timeout should allow for both.

**It can keep the CPU.** A cancellation, a move or a shortage of memory can leave a run ready to start while later work has the CPU. Until it starts, any later run that's under way may compute, and so may urgent runs that the rescuer starts. While memory is available, the earliest run that's awake or ready gets the CPU as soon as any run sleeps, or finishes on a worker other than the rescuer. A flush can be late by that wait, and by the computing of earlier runs that the wait put off or brought forward.

A long job can end that wait by sleeping, even for no time at all, so long as memory is available. A wait can also bring an earlier run forward, so that it computes before the flush is done and not after. So allow for all the computing of earlier runs, on any queue.

**It can take a worker while memory is out,** even the rescuer. It keeps the worker through its sleeps, and a flush whose run needs that worker can wait that long.

## The calls
| Call | What it does |
|-|-|
| `Pool.new(idle_timeout: 5m)` | Makes a pool with one worker. Any worker but the last retires after idling that long. |
| `add_queue(concurrency, is_urgent: false)` | Adds a queue that's `:ordered` (one run at a time), `:concurrent` or `:up_to(n)`. |
| `add_item(steps, interval: none)` | Adds an item, which takes its `:compute(span)` and `:sleep(span)` steps each time it runs. An interval starts nothing. But as each run finishes, the item is armed for that run's queue with that delay, unless it's already armed, pending or being canceled. |
| `submit(item, queue)` | Asks for a run, and returns false if one was already pending. A running item gets another run afterward, and an armed one loses its deadline. It fails if the item is pending on or armed for another queue, or is being canceled. |
| `arm(item, queue, delay)` | Has the item submitted after the delay, or at once if that's zero. Until then it isn't pending, and no flush waits for it. Returns false, and changes nothing, if it was already armed or pending. It fails as `submit` does. |
| `rearm(item, queue, delay)` | The same, but an item that's already armed gets a fresh deadline, earlier or later, and the answer is true. |
| `deadline(item)` | Returns when the item will expire, or none if it isn't armed. A deadline past the clock's end never expires, and reads as the clock's end. |
| `move(item, queue)` | Moves the item's pending run to the back of that queue, as if it had been submitted there just now, and returns true. A run in progress stays where it is. Returns false, and changes nothing, if the item isn't pending (an armed one isn't), is pending there already, or has a flush waiting for its pending run. |
| `flush(queue)` | Returns a ticket that's done once the queue's runs so far have finished or been canceled. Those that are pending can't be moved from then on. |
| `cancel(item)` | Drops the item's deadline or pending run, and stops it repeating until it's next submitted or armed. A run that has started is left to finish, and the item can't be submitted or armed until it has. Returns `was_pending`, `was_armed`, and a `ticket` that's done when the item is idle. |
| `remove_item(item)` | Frees an item. It fails if the item is armed, pending or running. |
| `is_done(ticket)`, `wait(ticket)` | Tests a ticket, or runs until it's done. |
| `advance(span)` | Lets time pass. |
| `next_event(until)` | Runs until an item expires, a run starts, sleeps, resumes or finishes, or a worker is added or retires, and returns that event. You can make any call between events. |
| `set_memory(memory)` | Says whether memory is `:available` or `:exhausted`. While it's exhausted, no worker can be added. |
| `now()`, `is_pending(item)`, `is_running(item)`, `worker_count()`, `idle_worker_count()` | Read the pool's state. |

Nothing runs except in `wait`, `advance` and `next_event`, and the same calls always give the same events. Expiries come before the other events of their instant, in the order their deadlines were last set. The CPU goes to the earliest submission that can use it, so a worker that wakes takes it from a later one. A run is ready to start once its queue's limit lets it and its item's previous run has finished, but it can't start while another has the CPU. NOTES.md has the finer rules.

The clock counts microseconds, and ends at the longest Duration, about 36,000 years. What's due after that never happens, and a `wait` for it fails with `OutOfTime`.

## Speed and memory
`submit`, `flush` and `is_done` take constant time (amortized for `flush`), unless `submit` drops a deadline. Setting or dropping a deadline, a move, a cancellation or an event takes logarithmic time at worst, amortized.

The timings below are for an optimized build of test/scale.stet, which prints them. `stet run` doesn't optimize, and a run there takes three or four times as long. So build it first:

```sh
stet build test/scale.stet -o tmp/scale
tmp/scale
```

Submitting and running an item takes about 50 to 100 ns, or about 2 µs with a million workers asleep for random times. With a million armed, arming, re-arming and then canceling or running one takes about 1 µs. With a million pending, a move at random takes up to about 1 µs, and a cancellation up to about 3 µs if each has a flush of its own.

What a queue keeps for its flushes grows with the most runs that it has had unfinished at once, and not with the number of flushes, however many old runs are stuck. Tickets are plain values, so keep or throw away as many as you like.

## What's proved, in detail
These rules add to the promises above. The claims are in workpools.stet, and the terms that they use are in core/terms.stet. The promise about flushes follows from several claims together.

**Items**
- Starting uses up an item's pending run, and no other event takes a pending run away.
- Submitting an item that isn't pending makes it pending, unless it's being canceled or is armed for another queue.
- `add_item`, `remove_item`, `add_queue` and `set_memory` leave every run and deadline as it was. `remove_item` fails exactly when the item is armed, pending or running, and then changes nothing.
- Only `next_event`, `wait` and `advance` move the clock, the CPU or the workers, and only `set_memory` changes whether there's memory.

**Deadlines**
- An item has one deadline at most, and is never both armed and pending.
- `arm` and `rearm` return true, return false or fail just as the table says. If they don't return true, nothing changes. If they do, the deadline is now plus the delay and nothing else changes, or with a delay of zero, the item is submitted.
- The clock never passes a deadline, whether or not there's memory, and nothing but an expiry happens while one is due.
- An item expires only at exactly its present deadline. That uses the deadline up, and submits the item to its queue, after all earlier submissions. Equal deadlines expire in the order they were last set.
- A repeating item is armed with its interval as its run finishes, unless it's already armed, pending or being canceled. That it's armed for that run's queue is only tested.
- No event but an expiry or that finish sets, moves or drops a deadline, and no call on one item touches another's.
- Any item that isn't armed, pending or running stays that way until it's submitted or armed.

**Moves**
- After a move, the item still has one pending run. It's on the new queue, after all earlier submissions, and every other run and deadline is as it was. So the rules here hold for it as for a new submission, however often it's moved, and it starts only once.
- `move` returns true only if the item is pending on another queue, and no flush is waiting for that run. That it returns true in every such case is only tested. If it returns false, nothing changes.
- A move never makes a ticket done, and no flush from before the move waits for the moved run.

**Order and limits**
- When an ordered queue starts a run, nothing else is running on it, and all else that's pending there was submitted later.
- No queue has more runs in progress than its limit. A pending run has its turn, so that its queue no longer holds it back, exactly when fewer than that many of the queue's earlier runs are unfinished.
- The lines in which runs and deadlines wait lose none of them, and give out the earliest first.

**Flushes and cancellations**
- For its flushes, a queue keeps no more than two counts for each of the most runs that it has had unfinished at once. How many bytes the pool takes is only tested.
- `cancel` drops the item's deadline or pending run, and no other, and says which it had. Its ticket is done at once if the item isn't running. Otherwise `submit`, `arm` and `rearm` refuse the item until its run finishes.
- A ticket that's done stays done, even if its item is submitted again or removed.
- `wait` changes nothing if its ticket is done already. Otherwise it returns as the last run that it waits for finishes, with no later event and no more time passed.

**Progress**
- The clock never goes back. `advance` moves it by exactly its span, up to the clock's end, and leaves no run's work or deadline overdue. `next_event` never takes it past `until`, and stops it there if nothing happens.
- No run is left out. If `next_event` is called while the CPU is free and a run could use it, no time passes. After any expiries, it gives the CPU to the earliest run that has a worker or can get one, or else adds a worker.
- A run never gets the CPU while an earlier one is awake.
- While memory is available, when a run sleeps, or finishes on any worker but the rescuer, the earliest run that's awake or ready to start gets the CPU next. If there is one, no time passes, and only expiries or a new worker can come first.
- `next_event`, `wait` and `advance` always come to an end, since the events run out unless more is submitted or armed. While an item repeats, that may be only because the clock ends. If they've run out and nothing is running, nothing is pending. `wait` fails only if a run in progress is due to compute or sleep past the end of the clock.
- If memory is exhausted and every worker is asleep, a free rescuer starts an urgent run at once, after any expiries. The run must have its turn, and not be waiting for its item's previous run.
- The rescuer takes only urgent runs, one at a time, and only when no worker is idle or can be added.
- The rescuer starts a run only while memory is exhausted, or when it was itself the last to have the CPU. That means that no run has started or resumed since the rescuer finished one.
- A worker is added only if memory is available, no worker is idle and none has the CPU. While a run is awake, the last one to have the CPU must also have blocked.

**Where the proofs stop.** They don't rule out a panic, and say nothing about a call that panics. They cover only the tickets that this pool gave out. They also take as given how long each run has left to compute or sleep, since that's only tested. The rules about events are proved of `next_event`. `wait` and `advance` call it in a loop, and it's only tested that they do nothing else, such as drop a run.

## What's only tested
- A run takes each of its steps, and each event comes at the right time.
- A worker that wakes takes the CPU from a later submission.
- Later submissions don't delay a flush at all, if memory has never run out and, after the flush, nothing is canceled and no earlier run is moved. If every queue is urgent, memory need only be back by the time of the flush.
- No move leaves a flushed run waiting for the CPU while later work computes, in a pool that has had no cancellation or shortage of memory.
- Only a cancellation, a move or a shortage of memory leaves a run ready to start while later work has the CPU, and only the rescuer starts later work meanwhile.
- While memory is available, a flush is late by no more than those waits and the computing of earlier runs, and not at all if no earlier run has to wait. Late means later than if the earliest run that's awake or ready always had the CPU.
- A refusal gives the right reason.
- The right idle worker gets a run, and idle workers retire.
- A run's later events name the same worker and queue as its start did.
- Correct use never panics.

Random workloads are compared, event for event, with the plain version in tests/model.tests, and tests/rules.tests watches them for each broken rule. How long the calls take is only measured. The checks of flush delays are in tests/delays/. To run the proofs and then the tests, use `stet prove` and `stet test --scripts`.

## What's checked at run time
A negative span or delay, an interval that isn't positive, a limit below 1 or a removed item's handle is a panic. So is an item past the 4,294,967,295th at once. Indexes and sums are checked wherever the compiler can't prove them safe. When a flushed run finishes or is canceled, the search for its count is checked to have found the right one. Nothing ties a handle or a ticket to its pool, so use each only with the pool that it came from. Another pool may silently act on the wrong item.
