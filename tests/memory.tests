// What a pool keeps for its flushes mustn't grow with their number.

import random
import sim
import workpools { Pool }

test "a watchdog's flushes take no more memory while an old run is asleep" {
  var pool = Pool.new()
  queue = pool.add_queue(:concurrent)
  pool.submit(pool.add_item([:sleep(24h)]), queue)
  kept = pool.flush(queue)
  item = pool.add_item([:compute(1ms)])
  allocated = [100, 10_000].map(rounds => sim.bytes_allocated(() => {
    for _ in 0..rounds {
      pool.submit(item, queue)
      _ = pool.flush(queue)
      pool.advance(1ms)
    }
  }))

  // The first hundred rounds have made all the room that the rest need.
  expect allocated[1] == 0

  last = pool.flush(queue)
  pool.advance(24h - 1us - pool.now())
  expect not pool.is_done(kept) and not pool.is_done(last)
  pool.advance(1us)
  expect pool.is_done(kept) and pool.is_done(last)
}

// Some items get stuck at random moments, and the others' runs finish, or are canceled or moved.
test "a pool's memory grows with its most unfinished runs, and not with its flushes" (seed: u64) {
  var pool = Pool.new(), rng = random.new(seed)
  queues = [pool.add_queue(:concurrent), pool.add_queue(each(:ordered, :up_to(3), :concurrent))]
  stuck = List.filled_by(rng.below(8), _ => pool.add_item([:sleep(24h)]))
  brief = List.filled_by(1 + rng.below(8), _ => pool.add_item([:sleep(rng.below(9) * 1us)]))
  items = stuck + brief
  var most_runs = 0
  allocated = sim.bytes_allocated(() => {
    for _ in 0..3000 {
      choices = if rng.below(100) == 0 { items[..] } else { brief[..] }
      (item, queue) = (choices[rng.below(choices.size)], queues[rng.below(2)])
      match rng.below(8) {
        0..=3 => _ = pool.submit(item, queue) catch _ { false }
        4 => _ = pool.cancel(item)
        5 => _ = pool.move(item, queue)
        else => pool.advance(rng.below(9) * 1us)
      }

      _ = pool.flush(queues[rng.below(2)])
      runs = items.sum(other => Int(pool.is_pending(other)) + Int(pool.is_running(other)))
      most_runs = max(most_runs, runs)
    }
  })

  // This counts the workers too, and every buffer that was outgrown.
  expect allocated <= 256 * (most_runs + 1)
}
