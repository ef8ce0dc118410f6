# Reviews

## 2027-01-07, of e4c8a05
One bug, a small one. No run was lost, repeated or started out of order, and nothing panicked.

### What was tried
All from a program that imports the package by `stet add`.
- 20,000 random workloads (26 million events, up to 120 items and 6 queues), with moves, deadlines, repeats, cancellations and memory coming and going. A new watcher checked each start, expiry, move and flush, the queues' limits, and each run's time on the CPU.
- The same flush with and without a later submission, around a move, a cancellation and a shortage of memory.
- The longest Duration as a step, a delay, an interval and an idle timeout, calls at the clock's end, an `until` in the past, and the largest limit.
- Two million submissions and moves, or cancellations and re-armings, in rising, falling and random order, with up to a million items, a million queues or 100,000 steps an item. They took 30 to 520 ns each.

### Bug: after a move, later work delays a flush
**Input.** A new pool, with memory available throughout and nothing canceled. P and Q are ordered queues, and R and S are concurrent. Times are in ms.
1. Submit A, which sleeps for 1000, to R, and `advance(0ms)` so that it starts.
2. Submit A again, to P, and then B, which computes for 80, to P.
3. Submit X, which sleeps for 100, to Q, and flush Q.
4. Submit L, which computes for 99, to S. This is the later work.
5. `advance(10ms)`, move A to R (the answer is true), and wait for the flush.

**Right answer.** The flush is done at 100, as it is if step 4 is left out. README.md says "Later work can delay a flush only after a cancellation or a shortage of memory", and rule 3 of NOTES.md allows only the delays that it lists, none of which is a move.

**What it did.** The flush is done at 179. L computes until 99, B from 99 to 179, and only then does X finish. Without L, B computes from 10 to 90. With L and no move, the flush is done at 100 too.

README.md's list of what's tested leaves out moves of earlier runs, but its promise doesn't. While the flush is overdue, it's B and not L that has the CPU, so the owner might accept this as one more listed delay.

### Known gaps, for the owner to decide
README.md or NOTES.md names each of these, so none is counted as a bug. Each was tried, and could hurt a user.
1. **A flush stops a rescue by `move`,** even if its ticket was thrown away. With memory exhausted, A is behind a sleep of an hour on an ordinary queue. Moved to an urgent queue at 5 ms, it's done at 7 ms. If anyone has flushed the old queue, the move answers false and A waits the hour. The ticket on moves has no such exception. This is the open question in NOTES.md.
2. **Later work can hold up a flush for as long as it lasts,** though SPEC.md says that a flush waits for nothing submitted later. In each case that NOTES.md lists, one later item of an hour was added:

   | Case | Flush done without it | With it |
   |-|-|-|
   | A cancellation frees a slot for the flushed run | 11 ms | 1001 ms, when an earlier run wakes |
   | Memory comes back while the flushed run waits for a worker | 11 ms | an hour |
   | The rescuer finishes, and the flushed run is on an ordinary queue | 20 ms | an hour |
   | Memory is out, and the later item sleeps on the rescuer, which the flushed urgent run then needs | 20 ms | an hour |
3. **A handle used on the wrong pool acts on another item, with no warning.** With two pools and an item pending in each, `two.cancel(item_of_one)` drops the second pool's run, says `was_pending`, and gives a done ticket, while the intended item is still pending. A driver would then free what that item uses.
4. **`wait` can hang instead of failing.** If a flushed run sleeps for the longest Duration while another item repeats, `wait` goes through every repeat before it fails with `OutOfTime`. That took 1.3 s with an interval of a day, so it would take about four months with one of 10 ms.

## 2027-01-07, of efa5405
Two bugs, both in how long later work can hold up a flush. The review above tried the delays that NOTES.md lists, and this one looked for delays outside that list. Neither bug needs a move. The code hasn't changed since that review, so its bug and its gaps still stand, and weren't tried again.

### What was tried
All but the last from programs that import the package by `stet add`.
- Each listed delay with two later items in place of one. That found both bugs.
- 40,000 random workloads, with a new watcher for exact times: each sleep, each preempted step, which idle worker gets a run, and when it retires. It also checked each refusal's reason, and reused removed items' places. All were right. It saw one flush delay outside the list, so random workloads rarely reach these bugs.
- A million second runs waiting for their first, a million runs that preempt each other, and a million deadlines in orders meant to hurt the heap. Each took under 2 s, or 3 s unoptimized.
- Memory over 20 million rounds of adding and removing an item, adding and retiring a worker, and flushing. It stays flat, except as in the gap below.
- README.md's three examples, with `stet prove` (57 s) and `stet release` of the program that holds them.
- The package's tests with `--js` and `--wasm`. They pass, though Wasm skips six.

### Bug: a flush waits for a later run that was asleep at the cancellation
**Input.** A new pool, with memory available throughout. P is an ordered queue, and C is concurrent. Times are in ms unless they say otherwise.
1. Submit A, which sleeps for two hours, to C, and `advance(0ms)`.
2. Submit A again, to P, and then B, which computes for 1, to P. Flush P.
3. Submit S, which sleeps for 11 and then computes for an hour, to C. Then submit L, which computes for 12, to C. These are the later work.
4. `advance(10ms)`, cancel A, and wait for the flush.

**Right answer.** The flush is done by 13. Rule 3 of NOTES.md lets it wait for a later run only "if that run is computing or awake" when the cancellation frees the slot. L is, and has 2 left. S is asleep. README.md also says that "The CPU goes to the earliest submission that can use it", which is B and not S.

**What it did.** S resumes at 11, and the flush is done at an hour and 12 ms. It's done at 13 without S, and at 11 without L. B waits the hour even if two workers are idle, and they retire meanwhile.

The same happens when memory comes back while the flushed run waits for a worker. There a later run that was asleep, and then computed for 30 minutes, turned a wait of 3 ms into one of 30 minutes.

### Bug: with memory available, the rescuer starts later work ahead of a flushed run
**Input.** A new pool, with nothing canceled. Q is an urgent ordered queue, P is an ordinary ordered one, and C is concurrent.
1. Exhaust memory. Submit an item that sleeps for 1 to C, and then W, which sleeps for 10, to Q. The rescuer will take W.
2. `advance(2ms)`, and make memory available again.
3. Submit W again, to P, and flush P.
4. Submit U, which computes for an hour, to Q. Then submit L, which computes for 10, to C. These are the later work.
5. Wait for the flush.

**Right answer.** The flush is done by 22. When the rescuer finishes at 10, L is awake with 2 left, which is a listed delay. U hasn't started, so it's neither computing nor awake, and NOTES.md lets later work take the rescuer at a flush's expense only "while memory is out". Rule 8 lets the rescuer stay on, but rule 3 has no exception for that.

**What it did.** The rescuer starts U at 10, and the flush is done at an hour and 22 ms, though memory was available from before the flush. It's done at 22 without U, and at 20 without L.

Both bugs make a listed delay longer, so the owner might choose to widen the list. As it's written, it rules them out.

### A gap, for the owner to decide
Nothing promises otherwise, so this isn't counted as a bug. **Flushes use up memory while an old run on their queue is unfinished,** even if their tickets are thrown away. With one item asleep on a concurrent queue, 20 million rounds of submitting a short item there, flushing and letting it finish peaked at 290 MB. Without the sleeper they took 13 MB.
