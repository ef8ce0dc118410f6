import workpools { Pool }
import ./helpers { outline, story }

test "an ordered queue runs one item at a time, even if it sleeps" {
  var pool = Pool.new()
  queue = pool.add_queue(:ordered)
  items = [pool.add_item([:sleep(5ms)]), pool.add_item([:sleep(1ms)]), pool.add_item([])]
  for at in [0, 2, 1] { pool.submit(items[at], queue) }
  expect outline(edit pool, items) == [
    "0 a starts on 1", "5 a finishes", "5 c starts on 1", "5 c finishes", "5 b starts on 1",
    "6 b finishes",
  ]
}

test "submitting a pending item again doesn't move it in the order" {
  var pool = Pool.new()
  queue = pool.add_queue(:ordered)
  items = [pool.add_item([]), pool.add_item([])]
  for at in [0, 1, 0] { pool.submit(items[at], queue) }
  expect outline(edit pool, items)
    == ["0 a starts on 1", "0 a finishes", "0 b starts on 1", "0 b finishes"]
}

test "nothing in an ordered queue passes an item that's still running on another queue" {
  var pool = Pool.new()
  ordered = pool.add_queue(:ordered)
  items = [pool.add_item([:sleep(5ms)]), pool.add_item([])]
  pool.submit(items[0], pool.add_queue(:concurrent))
  pool.advance(1ms)

  for item in items { pool.submit(item, ordered) }
  expect outline(edit pool, items)
    == ["5 a finishes", "5 a starts on 1", "10 a finishes", "10 b starts on 1", "10 b finishes"]
}

test "a queue with a limit has no more runs in progress than that" {
  var pool = Pool.new()
  queue = pool.add_queue(:up_to(2))
  items = [pool.add_item([:sleep(5ms)]), pool.add_item([:sleep(2ms)]), pool.add_item([])]
  for item in items { pool.submit(item, queue) }
  expect outline(edit pool, items) == [
    "0 a starts on 1", "0 b starts on 2", "2 b finishes", "2 c starts on 2", "2 c finishes",
    "5 a finishes",
  ]
}

// At 1 ms, while a sleeps, it's submitted again, and then so is b.
fn story_behind_second_run(limit: Int) -> List<Text> {
  var pool = Pool.new()
  queue = pool.add_queue(:up_to(limit))
  items = [pool.add_item([:sleep(10ms)]), pool.add_item([:compute(1ms)])]
  pool.submit(items[0], queue)
  pool.advance(1ms)
  for item in items { pool.submit(item, queue) }
  story(edit pool, items, detail: :runs)
}

test "a run that waits for its item's previous run counts against the limit" {
  expect story_behind_second_run(limit: 2) == [
    "10 a resumes", "10 a finishes", "10 a starts on 1", "10 a sleeps", "10 b starts on 2",
    "11 b finishes", "20 a resumes", "20 a finishes",
  ]

  expect story_behind_second_run(limit: 3) == [
    "1 b starts on 2", "2 b finishes", "10 a resumes", "10 a finishes", "10 a starts on 1",
    "10 a sleeps", "20 a resumes", "20 a finishes",
  ]
}
