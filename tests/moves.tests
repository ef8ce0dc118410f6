import sim
import tasks
import workpools { Item, Pool }
import ./helpers { story }

fn add_computers(edit pool: Pool, count: Size) -> List<Item> {
  List.filled_by(count, _ => pool.add_item([:compute(2ms)]))
}

test "a run that's moved out of a jam goes ahead, and runs once" {
  var pool = Pool.new()
  (p, q) = (pool.add_queue(:ordered), pool.add_queue(:ordered))
  items = [pool.add_item([:sleep(100ms)]), pool.add_item([:compute(2ms)])]
  for item in items { pool.submit(item, p) }
  pool.advance(5ms)

  expect pool.move(items[1], q) and pool.is_pending(items[1])
  expect story(edit pool, items, [p, q]) == [
    "5 worker 2 is added",
    "5 Q: b starts on 2",
    "7 Q: b finishes",
    "100 P: a resumes",
    "100 P: a finishes",
  ]
}

test "a moved run goes to the back of its new queue" {
  var pool = Pool.new()
  (p, q) = (pool.add_queue(:ordered), pool.add_queue(:ordered))
  items = add_computers(edit pool, 3)
  pool.submit(items[0], p)
  for item in items[1..] { pool.submit(item, q) }

  expect pool.move(items[0], q)
  expect story(edit pool, items, [p, q]) == [
    "0 Q: b starts on 1", "2 Q: b finishes", "2 Q: c starts on 1", "4 Q: c finishes",
    "4 Q: a starts on 1", "6 Q: a finishes",
  ]
}

test "a moved run gives its place to the next in line, and is pending on its new queue" {
  var pool = Pool.new()
  (p, q) = (pool.add_queue(:ordered), pool.add_queue(:ordered))
  items = add_computers(edit pool, 2)
  for item in items { pool.submit(item, p) }

  expect pool.move(items[0], q)
  expect pool.submit(items[0], p) fails :pending_elsewhere(queue) and queue == q
  expect not pool.submit(items[0], q)
  expect story(edit pool, items, [p, q])
    == ["0 P: b starts on 1", "2 P: b finishes", "2 Q: a starts on 1", "4 Q: a finishes"]
}

test "a run that's moved to an urgent queue is rescued, unless it's moved off again" {
  var pool = Pool.new()
  (p, q) = (pool.add_queue(:ordered), pool.add_queue(:ordered, is_urgent: true))
  items = [pool.add_item([:sleep(100ms)]), pool.add_item([:compute(2ms)])]
  pool.set_memory(:exhausted)
  for item in items { pool.submit(item, p) }
  pool.advance(5ms)
  expect pool.move(items[1], q)

  var other = copy pool
  expect story(edit pool, items, [p, q], until: 99ms)
    == ["5 Q: b starts on the rescuer", "7 Q: b finishes"]
  expect other.move(items[1], other.add_queue(:concurrent)) and other.next_event(99ms) is none
}

test "there's nothing to move if an item is idle, armed, only running or already there" {
  var pool = Pool.new()
  (p, q) = (pool.add_queue(:ordered), pool.add_queue(:ordered))
  items = add_computers(edit pool, 3)
  expect not pool.move(items[0], q)
  for item in items[..2] { pool.submit(item, p) }
  pool.arm(items[2], p, 10ms)

  expect not pool.move(items[0], p)
  expect not pool.move(items[2], q) and pool.deadline(items[2]) == 10ms
  expect story(edit pool, items, [p, q], until: 1ms) == ["0 P: a starts on 1"]
  expect not pool.move(items[0], q)
  expect story(edit pool, items, [p, q]) == [
    "2 P: a finishes",
    "2 P: b starts on 1",
    "4 P: b finishes",
    "10 P: c expires",
    "10 P: c starts on 1",
    "12 P: c finishes",
  ]
}

test "a run in progress stays where it is, and the moved run waits for it" {
  var pool = Pool.new()
  (p, q) = (pool.add_queue(:ordered), pool.add_queue(:ordered))
  item = pool.add_item([:sleep(10ms)])
  pool.submit(item, p)
  pool.advance(1ms)

  expect pool.submit(item, p) and pool.move(item, q)
  expect story(edit pool, [item], [p, q]) == [
    "10 P: a resumes",
    "10 P: a finishes",
    "10 Q: a starts on 1",
    "10 Q: a sleeps",
    "20 Q: a resumes",
    "20 Q: a finishes",
  ]
}

test "a moved item repeats on its new queue" {
  var pool = Pool.new()
  (p, q) = (pool.add_queue(:ordered), pool.add_queue(:ordered))
  item = pool.add_item([:compute(2ms)], interval: 10ms)
  pool.submit(item, p)

  expect pool.move(item, q)
  expect story(edit pool, [item], [p, q], until: 20ms) == [
    "0 Q: a starts on 1",
    "2 Q: a finishes",
    "12 Q: a expires",
    "12 Q: a starts on 1",
    "14 Q: a finishes",
  ]
}

test "a run that's moved there and back can be canceled, with no event at all" {
  var pool = Pool.new()
  (p, q) = (pool.add_queue(:ordered), pool.add_queue(:ordered))
  item = pool.add_item([:compute(2ms)])
  pool.submit(item, p)
  expect pool.move(item, q) and pool.move(item, p)

  cancellation = pool.cancel(item)
  expect cancellation.was_pending and not cancellation.was_armed
  expect pool.is_done(cancellation.ticket) and pool.next_event() is none
}

test "a run that a flush is waiting for stays put, so the flush waits for it and nothing later" {
  var pool = Pool.new()
  (p, q) = (pool.add_queue(each(:ordered, :concurrent)), pool.add_queue(:ordered))
  item = pool.add_item([:compute(2ms)])
  pool.submit(item, p)
  flush = pool.flush(p)
  pool.submit(pool.add_item([:compute(1h)]), q)

  expect not pool.move(item, q) and not pool.is_done(flush)
  pool.wait(flush)
  expect pool.now() == 2ms and not pool.is_pending(item) and not pool.is_running(item)
}

test "a flush of the item's run in progress doesn't pin its later run" {
  var pool = Pool.new()
  (p, q) = (pool.add_queue(:ordered), pool.add_queue(:ordered))
  item = pool.add_item([:sleep(10ms)])
  pool.submit(item, p)
  pool.advance(1ms)
  flush = pool.flush(p)

  expect pool.submit(item, p) and pool.move(item, q)
  pool.wait(flush)
  expect pool.now() == 10ms and pool.is_pending(item)
}

test "only a later flush of its new queue waits for a moved run" {
  var pool = Pool.new()
  (p, q) = (pool.add_queue(:ordered), pool.add_queue(:ordered))
  items = add_computers(edit pool, 2)
  pool.submit(items[0], p)
  pool.submit(items[1], q)
  earlier = pool.flush(q)
  expect pool.move(items[0], q)

  (of_old_queue, later) = (pool.flush(p), pool.flush(q))
  expect pool.is_done(of_old_queue) and not pool.move(items[0], p)
  pool.wait(earlier)
  expect pool.now() == 2ms
  pool.wait(later)
  expect pool.now() == 4ms
}

test "moving a removed item is a panic" {
  sim.allow_panics(1)
  expect tasks.isolated(() => {
    var pool = Pool.new()
    item = pool.add_item([])
    pool.remove_item(item)
    pool.move(item, pool.add_queue(:ordered))
  }) fails tasks.StopReport { .. }
}

test "a repeating item can be moved once it has expired, and then repeats on its new queue" {
  var pool = Pool.new()
  (p, q) = (pool.add_queue(:ordered), pool.add_queue(:ordered))
  pool.submit(pool.add_item([:sleep(100ms)]), p)
  item = pool.add_item([:compute(2ms)], interval: 10ms)
  pool.arm(item, p, 5ms)
  pool.advance(4ms)
  expect not pool.move(item, q)

  pool.advance(2ms)
  expect pool.move(item, q)
  expect story(edit pool, [item], [p, q], until: 18ms, detail: :outline)
    == ["6 Q: a starts on 2", "8 Q: a finishes", "18 Q: a expires", "18 Q: a starts on 2"]
}

test "a flush whose ticket was thrown away still keeps a run from the rescuer" {
  var pool = Pool.new()
  (p, q) = (pool.add_queue(:ordered), pool.add_queue(:ordered, is_urgent: true))
  items = [pool.add_item([:sleep(100ms)]), pool.add_item([:compute(2ms)])]
  pool.set_memory(:exhausted)
  for item in items { pool.submit(item, p) }
  var unflushed = copy pool
  _ = pool.flush(p)

  pool.advance(5ms)
  expect not pool.move(items[1], q)
  expect story(edit pool, items, [p, q], detail: :outline)
    == ["100 P: a finishes", "100 P: b starts on 1", "102 P: b finishes"]

  unflushed.advance(5ms)
  expect unflushed.move(items[1], q)
  expect story(edit unflushed, items, [p, q], detail: :outline)
    == ["5 Q: b starts on the rescuer", "7 Q: b finishes", "100 P: a finishes"]
}
