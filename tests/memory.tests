// What a pool keeps for its flushes mustn't grow with their number.

import sim
import workpools { Pool }

test "a watchdog's flushes take no more memory while an old run is asleep" {
  var pool = Pool.new()
  queue = pool.add_queue(:concurrent)
  pool.submit(pool.add_item([:sleep(24h)]), queue)
  kept = pool.flush(queue)
  item = pool.add_item([:compute(1ms)])
  allocated = [100, 10_000].map(rounds => sim.bytes_allocated(() => {
    for _ in 0..rounds {
      pool.submit(item, queue)
      _ = pool.flush(queue)
      pool.advance(1ms)
    }
  }))

  // The first hundred rounds have made all the room that the rest need.
  expect allocated[1] == 0

  last = pool.flush(queue)
  pool.advance(24h - 1us - pool.now())
  expect not pool.is_done(kept) and not pool.is_done(last)
  pool.advance(1us)
  expect pool.is_done(kept) and pool.is_done(last)
}
