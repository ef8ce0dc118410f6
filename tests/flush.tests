// What a flush waits for. How later work can delay one is checked in delays/.

import workpools { OutOfTime, Pool, Ticket }
import ./helpers { time_done }

test "a flush of an empty queue is done at once" {
  var pool = Pool.new()
  queue = pool.add_queue(:concurrent)
  pool.submit(pool.add_item([:sleep(1ms)]), pool.add_queue(:concurrent))
  flush = pool.flush(queue)
  expect pool.is_done(flush)
}

test "each flush waits for what came before it, though later items finish first" {
  var pool = Pool.new()
  queue = pool.add_queue(:concurrent)
  flushes = [5ms, 1ms, 9ms].map(span => {
    pool.submit(pool.add_item([:sleep(span)]), queue)
    pool.flush(queue)
  })

  pool.advance(4ms)
  expect flushes.map(flush => pool.is_done(flush)) == [false, false, false]
  pool.wait(flushes[0])
  expect pool.now() == 5ms and flushes.map(flush => pool.is_done(flush)) == [true, true, false]
  pool.wait(flushes[2])
  expect pool.now() == 9ms
}

test "a flush waits for an item's second run only if that was submitted first" {
  var pool = Pool.new()
  queue = pool.add_queue(:concurrent)
  item = pool.add_item([:compute(4ms)])
  pool.submit(item, queue)
  pool.advance(1ms)
  before = pool.flush(queue)
  pool.submit(item, queue)
  after = pool.flush(queue)

  pool.wait(before)
  expect pool.now() == 4ms
  pool.wait(after)
  expect pool.now() == 8ms
}

test "a flush waits for the pending run that a repeated submission joined" {
  var pool = Pool.new()
  queue = pool.add_queue(:concurrent)
  item = pool.add_item([:compute(4ms)])
  pool.submit(item, queue)
  _ = pool.flush(queue)
  expect not pool.submit(item, queue)
  pool.wait(pool.flush(queue))
  expect pool.now() == 4ms
}

test "an item that's pending on one queue is refused by another, whose flush wouldn't cover it" {
  var pool = Pool.new()
  queues = [pool.add_queue(:concurrent), pool.add_queue(:concurrent)]
  item = pool.add_item([])
  pool.submit(item, queues[0])
  expect pool.submit(item, queues[1]) fails :pending_elsewhere(queue) and queue == queues[0]
}

test "waiting fails if the work would outlast the clock" {
  var pool = Pool.new()
  queue = pool.add_queue(:concurrent)
  forever = Duration.from_seconds(Int.max_value())
  pool.advance(1ms)
  pool.submit(
    pool.add_item([if each(true, false) { :sleep(forever) } else { :compute(forever) }]),
    queue,
  )
  flush = pool.flush(queue)
  expect pool.wait(flush) fails OutOfTime {}
  expect pool.now() == 1ms

  pool.advance(forever)
  expect pool.now() == forever and not pool.is_done(flush)
}

fn times_across_finished_runs(first_sleep: Duration) -> List<Duration> {
  var pool = Pool.new(), flushes = List<Ticket>()
  queue = pool.add_queue(:concurrent)
  brief = pool.add_item([:compute(1ms)])
  for span in [first_sleep, 200ms] {
    for item in [pool.add_item([:sleep(span)]), brief] {
      pool.submit(item, queue)
      flushes.push(pool.flush(queue))
    }

    pool.advance(2ms)
  }

  expect flushes.all(flush => not pool.is_done(flush))
  flushes.map(flush => time_done(pool, flush))
}

test "a flush whose own run has finished still waits for the older ones, and for no newer one" {
  expect times_across_finished_runs(100ms) == [100ms, 100ms, 202ms, 202ms]
  expect times_across_finished_runs(300ms) == [300ms, 300ms, 300ms, 300ms]
}

test "a flush whose own run was canceled still waits for the older one, and later ones stay put" {
  var pool = Pool.new()
  (p, q) = (pool.add_queue(:ordered), pool.add_queue(:ordered))
  sleeper = pool.add_item([:sleep(100ms)])
  items = List.filled_by(3, _ => pool.add_item([:compute(1ms)]))
  flushes = [sleeper, items[0], items[1]].map(item => {
    pool.submit(item, p)
    pool.flush(p)
  })

  pool.submit(items[2], p)
  _ = pool.cancel(items[0])
  expect not pool.move(items[1], q) and pool.move(items[2], q)
  expect flushes.map(flush => time_done(pool, flush)) == [100ms, 100ms, 101ms]
}
