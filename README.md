# workpools
A kernel work queue, with simulated workers, one simulated CPU and a simulated clock. Drivers submit items, made of steps of computing and sleeping, to ordered or concurrent queues. The queues share a pool that adds a worker only when the running one blocks, and retires those that stay idle. If memory runs out, a reserved worker serves the urgent queues.

Add it to a project with `stet add DIR kernel/workpools`, where DIR is this folder. Your first `stet prove` after that takes about half a minute longer, since it checks that the scheduler uses its heaps correctly.

```stet
import kernel/workpools { Pool }

fn main() {
  var pool = Pool.new()
  queue = pool.add_queue(:concurrent)
  read_disk = pool.add_item([:compute(1ms), :sleep(8ms), :compute(1ms)])
  checksum = pool.add_item([:compute(3ms)])

  pool.submit(read_disk, queue)
  pool.submit(read_disk, queue)  // It's already pending, so it will run once.
  pool.submit(checksum, queue)  // This gets a second worker when read_disk sleeps.

  pool.wait(pool.flush(queue))
  Console.print("{pool.now()}, {pool.worker_count()} workers")  // 10ms, 2 workers
}
```

demo/main.stet prints a longer story, with a rescue and a cancellation. Run it with `stet run demo/main.stet`.

## The calls
| Call | What it does |
|-|-|
| `Pool.new(idle_timeout: 5m)` | Makes a pool with one worker. Any worker but the last retires after idling that long. |
| `add_queue(concurrency, is_urgent: false)` | Adds a queue that's `:ordered` (one run at a time), `:concurrent` or `:up_to(n)`. |
| `add_item(steps)` | Adds an item, which takes its `:compute(span)` and `:sleep(span)` steps each time it runs. |
| `submit(item, queue)` | Asks for a run, and returns false if one was already pending. A running item gets another run afterward. It fails if the item is pending on another queue, or is being canceled. |
| `flush(queue)` | Returns a ticket that's done once the queue's runs so far have finished or been canceled. |
| `cancel(item)` | Drops the item's pending run. A run that has started is left to finish, and the item can't be submitted until it has. Returns `was_pending`, and a `ticket` that's done when the item is idle. |
| `remove_item(item)` | Frees an item. It fails if the item is pending or running. |
| `is_done(ticket)`, `wait(ticket)` | Tests a ticket, or runs until it's done. |
| `advance(span)` | Lets time pass. |
| `next_event(until)` | Runs until a run starts, sleeps, resumes or finishes, or a worker is added or retires, and returns that event. You can make any call between events. |
| `set_memory(memory)` | Says whether memory is `:available` or `:exhausted`. While it's exhausted, no worker can be added. |
| `now()`, `is_pending(item)`, `is_running(item)`, `worker_count()`, `idle_worker_count()` | Read the pool's state. |

Nothing runs except in `wait`, `advance` and `next_event`, and the same calls always give the same events. The CPU goes to the earliest submission that can use it, so a worker that wakes takes it from a later one. Later work can delay a flush only after a cancellation or a shortage of memory. NOTES.md lists those cases, and the finer rules.

`submit`, `flush` and `is_done` take constant time (amortized for `flush`). A cancellation or an event takes logarithmic time at worst, amortized. In test/scale.stet, submitting and running an item takes about 50 to 100 ns, or about 2 µs with a million workers asleep for random times.

## What's proved
The claims are in workpools.stet, and the terms that they use are in core/terms.stet.

**Items**
- An item never runs alongside itself. It starts only if it's pending and not running, and starting uses up its pending run. No other event takes a pending run away.
- Submitting a pending item changes nothing. Any other submission makes the item pending, unless it's being canceled.
- `add_item`, `remove_item`, `add_queue` and `set_memory` leave every run as it was. `remove_item` fails exactly when the item is pending or running, and then changes nothing.
- Only `next_event`, `wait` and `advance` move the clock, the CPU or the workers, and only `set_memory` changes whether there's memory.
- `submit` and `cancel` never allocate. The compiler checks this.

**Order and limits**
- When an ordered queue starts a run, nothing else is running on it, and all else that's pending there was submitted later.
- No queue has more runs in progress than its limit. A run gets its turn exactly when fewer than that many of its queue's earlier runs are unfinished.
- The linked heaps in core/lines.stet lose no member, and give out one with the lowest key.

**Flushes and cancellations**
- A flush's ticket is done exactly when none of the runs submitted to its queue before it is still pending or running. This is proved in parts: each run keeps its generation, the generations' counts stay right, and a flush's boundary falls between the earlier runs and the later ones.
- `cancel` drops the item's pending run, and no other. Its ticket is done at once if the item isn't running. Otherwise `submit` refuses the item until its run finishes, and after the call in which the ticket becomes done, the item is neither pending nor running.
- A ticket that's done stays done, even if its item is submitted again or removed.
- `wait` changes nothing if its ticket is done already. Otherwise it returns as the last run that it waits for finishes, with no later event and no more time passed.

**Progress**
- The clock never goes back. `advance` moves it by exactly its span, up to the clock's end, and leaves no run's work overdue. `next_event` never takes it past `until`, and stops it there if nothing happens.
- No run is left out. If the CPU is free and a run could use it, `next_event` lets no time pass. It gives the CPU to the earliest run that has a worker or can get one, or else adds a worker.
- A run never gets the CPU while an earlier one is awake.
- `next_event`, `wait` and `advance` always come to an end, since the events run out unless more is submitted. If they've run out and nothing is running, nothing is pending. `wait` fails only if a run in progress is due to compute or sleep past the end of the clock.
- The rescuer starts a run at once if memory is exhausted, every other worker is asleep, it's free itself, and an urgent run has its turn and isn't waiting for its item's previous run. It takes only urgent runs, one at a time, and only when no worker is idle or can be added.
- A worker is added only if memory is available, no worker is idle and none has the CPU. While a run is awake, the last one to have the CPU must also have blocked.

**Where the proofs stop.** They don't rule out a panic, and say nothing about a call that panics. They cover only the tickets that this pool gave out. They also take as given how long each run has left to compute or sleep, since that's only tested. The rules about events are proved of `next_event`. `wait` and `advance` call it in a loop, and it's only tested that they do nothing else, such as drop a run.

## What's only tested
- That a run takes each of its steps, and when each thing happens.
- That a worker that wakes takes the CPU from a later submission, and that later submissions don't delay a flush at all, if memory has never run out and nothing is canceled after the flush. If every queue is urgent, memory need only be back by the time of the flush.
- Which idle worker gets a run, and that idle workers retire.
- That correct use never panics.
- How long the calls take.

Random workloads are compared, event for event, with a plain version in tests/model.tests, and tests/rules.tests watches them for each broken rule.

## What's checked at run time
A negative span, a limit below 1 or a removed item's handle is a panic. So is an item past the 4,294,967,295th at once. Indexes and sums are checked wherever the compiler can't prove them safe. Nothing ties a handle or a ticket to its pool, so use each only with the pool that it came from. Another pool may silently act on the wrong item.
