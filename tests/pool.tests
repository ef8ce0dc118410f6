import workpools { Pool }
import ./helpers { outline, story }

test "items that only compute share one worker" {
  var pool = Pool.new()
  queue = pool.add_queue(:concurrent)
  items = [pool.add_item([:compute(2ms), :compute(1ms)]), pool.add_item([])]
  for item in items { pool.submit(item, queue) }
  expect story(edit pool, items)
    == ["0 a starts on 1", "3 a finishes", "3 b starts on 1", "3 b finishes"]
}

test "a worker is added when the running one blocks, and one retires when it has idled" {
  var pool = Pool.new(idle_timeout: 100ms)
  queue = pool.add_queue(:concurrent)
  items = [pool.add_item([:compute(1ms), :sleep(9ms)]), pool.add_item([:compute(2ms)])]
  for item in items { pool.submit(item, queue) }
  expect story(edit pool, items) == [
    "0 a starts on 1",
    "1 a sleeps",
    "1 worker 2 is added",
    "1 b starts on 2",
    "3 b finishes",
    "10 a resumes",
    "10 a finishes",
    "103 worker 2 retires",
  ]

  expect pool.worker_count() == 1 and pool.idle_worker_count() == 1 and pool.now() == 1s
}

test "a worker that wakes takes the CPU from a later submission, but not from an earlier one" {
  var pool = Pool.new()
  queue = pool.add_queue(:concurrent)
  items = [
    pool.add_item([:sleep(2ms), :compute(5ms)]),
    pool.add_item([:sleep(3ms)]),
    pool.add_item([:compute(4ms)]),
  ]

  for item in items { pool.submit(item, queue) }
  expect story(edit pool, items)[6..] == [
    "0 c starts on 3", "2 a resumes", "7 a finishes", "7 b resumes", "7 b finishes", "7 c resumes",
    "9 c finishes",
  ]
}

test "submitting a pending item adds no second run" {
  var pool = Pool.new()
  queue = pool.add_queue(:concurrent)
  item = pool.add_item([:compute(1ms)])
  expect pool.submit(item, queue) and not pool.submit(item, queue)
  expect outline(edit pool, [item]) == ["0 a starts on 1", "1 a finishes"]
}

test "an item that's submitted as it runs waits for itself, on any queue, and others pass it" {
  var pool = Pool.new()
  queues = [pool.add_queue(:concurrent), pool.add_queue(:concurrent)]
  items = [pool.add_item([:sleep(10ms)]), pool.add_item([:compute(1ms)])]
  pool.submit(items[0], queues[0])
  pool.advance(2ms)

  queue = queues[each(0, 1)]
  expect pool.submit(items[0], queue) and pool.submit(items[1], queue)
  expect pool.is_running(items[0]) and pool.is_pending(items[0])
  expect outline(edit pool, items)
    == ["2 b starts on 2", "3 b finishes", "10 a finishes", "10 a starts on 1", "20 a finishes"]
}

test "the clock never goes back" {
  var pool = Pool.new()
  pool.advance(5ms)
  expect pool.next_event(1ms) is none and pool.next_event() is none and pool.now() == 5ms
}

// Worker 2 goes idle at 1 ms, so it's due to retire at 11. Then b is armed with this delay.
fn story_near_retirement(delay: Duration) -> List<Text> {
  var pool = Pool.new(idle_timeout: 10ms)
  queue = pool.add_queue(:concurrent)
  items = [pool.add_item([:sleep(100ms)]), pool.add_item([:compute(1ms)])]
  for item in items { pool.submit(item, queue) }
  expect outline(edit pool, items, until: 1ms)
    == ["0 a starts on 1", "0 b starts on 2", "1 b finishes"]

  pool.arm(items[1], queue, delay)
  story(edit pool, items, until: 99ms)
}

test "a worker that's needed just as it would retire gets the work" {
  expect story_near_retirement(10ms)
    == ["11 b expires", "11 b starts on 2", "12 b finishes", "22 worker 2 retires"]
}

test "work that comes just too late gets a new worker, with a new number" {
  expect story_near_retirement(11ms) == [
    "11 worker 2 retires",
    "12 b expires",
    "12 worker 3 is added",
    "12 b starts on 3",
    "13 b finishes",
    "23 worker 3 retires",
  ]
}
