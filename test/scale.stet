// Puts a million runs through each kind of load, checks the outcome, and prints how long each took.
// Anything that scanned the items, in a flush or elsewhere, would take hours here.

import bytes
import random
import workpools { Concurrency, Item, Pool, Step }

const run_count = 1_000_000

data WrongOutcome { expected: Text }

fn confirm(is_true: Bool, expected: Str) {
  if not is_true { fail WrongOutcome { expected } }
}

fn timed<E>(name: Str, load: fn() fails E, runs: Size = run_count) fails E {
  start = Clock.monotonic()
  load()
  nanoseconds = (Clock.monotonic() - start).micros() * 1000 / runs
  Console.print("{name.pad_end(44)}{nanoseconds} ns a run")
}

// Submits all the items and waits for them, as many times as makes a million runs.
fn in_batches(
  name: Str,
  concurrency: Concurrency,
  batch_size: Size,
  steps: [Step],
  end: Duration,
  worker_count: Size,
) {
  var pool = Pool.new()
  queue = pool.add_queue(concurrency)
  items = List.filled_by(batch_size, _ => pool.add_item(steps))
  timed(name, () => {
    for _ in 0..run_count / batch_size {
      for item in items { pool.submit(item, queue) }
      pool.wait(pool.flush(queue))
    }
  })

  confirm(
    pool.now() == end and pool.worker_count() == worker_count,
    "{end} with {worker_count} workers",
  )
}

fn scattered_sleepers() {
  var pool = Pool.new(), rng = random.new(1)
  queue = pool.add_queue(:concurrent)
  naps = List.filled_by(run_count, _ => rng.below(100_000_000) * 1us)
  items = naps.map(nap => pool.add_item([:sleep(nap)]))
  timed("all asleep at once, for random times", () => {
    for item in items { pool.submit(item, queue) }
    pool.wait(pool.flush(queue))
  })

  confirm(
    pool.now() == naps.max() and pool.worker_count() == run_count,
    "a worker for each sleeper",
  )
  pool.advance(5m)
  confirm(pool.worker_count() == 1, "all but one worker to retire")
}

fn flush_after_each() {
  var pool = Pool.new()
  queue = pool.add_queue(:ordered)
  items = List.filled_by(run_count, _ => pool.add_item([:compute(1us)]))
  timed("a flush outstanding for each", () => {
    flushes = items.map(item => {
      pool.submit(item, queue)
      pool.flush(queue)
    })

    for at, flush in flushes {
      pool.wait(flush)
      confirm(pool.now() == (at + 1) * 1us, "each flush to end with its own item")
    }
  })
}

// Flushes 20 million times, and throws the tickets away, behind runs that sleep for a day.
fn watchdog(name: Str, stuck_count: Size) {
  var pool = Pool.new()
  queue = pool.add_queue(:concurrent)
  kept = List.filled_by(stuck_count, _ => {
    pool.submit(pool.add_item([:sleep(24h)]), queue)
    pool.flush(queue)
  })

  item = pool.add_item([:compute(1ms)])
  pool.advance(0s)
  size_before = size_of(pool)
  timed(name, () => {
    for _ in 0..20 * run_count {
      pool.submit(item, queue)
      _ = pool.flush(queue)
      pool.advance(1ms)
    }
  }, runs: 20 * run_count)

  confirm(size_of(pool) <= size_before + 100 * (stuck_count + 1), "the flushes to take no memory")
  flushes = kept + [pool.flush(queue)]
  pool.advance(24h - 1us - pool.now())
  confirm(not flushes.any(flush => pool.is_done(flush)), "every flush to wait for a sleeper")
  pool.advance(1us)
  confirm(flushes.all(flush => pool.is_done(flush)), "every flush to be done at a day")
}

fn size_of(pool: Pool) -> Int { bytes.memory_size(pool) else panic("a pool is plain data") }

// Cancels a million flushed runs at random, with a gap in the generations after each.
fn cancel_between_sweeps() {
  var pool = Pool.new(), rng = random.new(6)
  queue = pool.add_queue(:ordered)
  var items = List.filled_by(run_count, _ => pool.add_item([]))
  brief = pool.add_item([])
  timed("flushed with gaps, and canceled at random", () => {
    for item in items {
      for next in [item, brief, brief] {
        pool.submit(next, queue)
        _ = pool.flush(queue)
        _ = pool.cancel(brief)
      }
    }

    flush = pool.flush(queue)
    rng.shuffle(edit items)
    for item in items {
      confirm(not pool.is_done(flush), "the flush to wait for the last run")
      _ = pool.cancel(item)
    }

    confirm(pool.is_done(flush), "the flush to be done once all are canceled")
  })
}

fn cancel_at_random() {
  var pool = Pool.new(), rng = random.new(2)
  queue = pool.add_queue(:concurrent)
  items = List.filled_by(run_count, _ => pool.add_item([:compute(1us)]))
  var shuffled: List<Item> = copy items
  rng.shuffle(edit shuffled)
  timed("half canceled, at random", () => {
    for item in items { pool.submit(item, queue) }
    for item in shuffled[..run_count / 2] { _ = pool.cancel(item) }
    pool.wait(pool.flush(queue))
  })

  confirm(pool.now() == run_count / 2 * 1us, "only the other half to run")
}

// Moves every run to an urgent queue and back, each time in a random order, and then runs them.
fn move_at_random(name: Str, concurrency: Concurrency) {
  var pool = Pool.new(), rng = random.new(5)
  (home, away) = (pool.add_queue(concurrency), pool.add_queue(concurrency, is_urgent: true))
  var items = List.filled_by(run_count, _ => pool.add_item([:compute(1us)]))
  for item in items { pool.submit(item, home) }
  var started = List<Item>()
  pool.set_memory(:exhausted)
  timed(name, () => {
    for queue in [away, home] {
      rng.shuffle(edit items)
      for item in items { confirm(pool.move(item, queue), "every run to move") }
    }

    while pool.next_event() is some(event) {
      if event is :started(run) { started.push(run.item) }
    }
  })

  confirm(started == items, "each to run once, in the order they were last moved")
}

fn rescue_past_ordinary_work() {
  var pool = Pool.new()
  (ordinary, urgent) = (pool.add_queue(:concurrent), pool.add_queue(:concurrent, is_urgent: true))
  pool.set_memory(:exhausted)
  pool.submit(pool.add_item([:sleep(1h)]), ordinary)
  for _ in 0..run_count { pool.submit(pool.add_item([]), ordinary) }
  items = List.filled_by(run_count, _ => pool.add_item([:sleep(1us)]))
  timed("rescued, from behind a million others", () => {
    for item in items { pool.submit(item, urgent) }
    pool.wait(pool.flush(urgent))
  })

  confirm(pool.now() == 1s, "the rescuer to run them one after another")
}

// Arms every item, moves each deadline in another order, and calls off half of them.
fn debounced(name: Str, delays: [Duration]) {
  var pool = Pool.new(), rng = random.new(3)
  queue = pool.add_queue(:ordered)
  items = List.filled_by(run_count, _ => pool.add_item([]))
  var moves = List.filled_by(run_count, at => (items[at], delays[at]))
  rng.shuffle(edit moves)
  var expiries = List<(Item, Duration)>()
  pool.set_memory(:exhausted)
  timed(name, () => {
    for at, item in items { pool.arm(item, queue, moves[at].1) }
    for (item, delay) in moves { pool.rearm(item, queue, delay) }
    for (item, _) in moves[..run_count / 2] { _ = pool.cancel(item) }
    while pool.next_event() is some(event) {
      if event is :expired(item, _) { expiries.push((item, pool.now())) }
    }
  })

  confirm(
    expiries == moves[run_count / 2..].sorted_by(((_, delay)) => delay),
    "the other half to expire on time, and in the order they were last set",
  )
}

fn polling() {
  var pool = Pool.new()
  queue = pool.add_queue(:concurrent)
  items = List.filled_by(run_count, _ => pool.add_item([:compute(1us)], interval: 2s))
  for item in items { pool.submit(item, queue) }
  pool.advance(2s)
  timed("all repeating", () => pool.advance(2s))
  for at, item in items {
    confirm(pool.deadline(item) == 4s + (at + 2) * 1us, "each to be armed for its third run")
  }
}

fn main() {
  in_batches("computing, 100 at a time", :concurrent, 100, [:compute(1us)], 1s, 1)
  in_batches("computing, all at once", :concurrent, run_count, [:compute(1us)], 1s, 1)
  in_batches("sleeping, 100 at a time", :concurrent, 100, [:sleep(1ms)], 10s, 100)
  in_batches("sleeping, in order", :ordered, run_count, [:compute(1us), :sleep(1us)], 2s, 1)
  scattered_sleepers()
  flush_after_each()
  watchdog("flushed, behind one stuck run", 1)
  watchdog("flushed, behind a million stuck runs", run_count)
  cancel_between_sweeps()
  cancel_at_random()
  move_at_random("moved twice, between ordered queues", :ordered)
  move_at_random("moved twice, between concurrent queues", :concurrent)
  rescue_past_ordinary_work()

  var rng = random.new(4)
  debounced(
    "armed and re-armed, for random times",
    List.filled_by(run_count, _ => (1 + rng.below(run_count)) * 1us),
  )
  debounced("armed and re-armed, for the same time", List.filled(run_count, 1s))
  polling()
}
