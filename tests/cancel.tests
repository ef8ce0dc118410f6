import sim
import tasks
import workpools { Pool, StillBusy }
import ./helpers { outline, time_done }

test "a canceled item doesn't run, and the others keep their order" {
  var pool = Pool.new()
  queue = pool.add_queue(each(:ordered, :concurrent, :up_to(2)))
  var items = List.filled_by(3, _ => pool.add_item([]))
  for item in items { pool.submit(item, queue) }

  cancellation = pool.cancel(items.remove(each(0..3)))
  expect cancellation.was_pending and pool.is_done(cancellation.ticket)
  expect outline(edit pool, items)
    == ["0 a starts on 1", "0 a finishes", "0 b starts on 1", "0 b finishes"]
}

test "canceling an idle item does nothing" {
  var pool = Pool.new()
  item = pool.add_item([])
  cancellation = pool.cancel(item)
  expect not cancellation.was_pending and pool.is_done(cancellation.ticket)
  expect pool.submit(item, pool.add_queue(:ordered))
}

test "a running item is left to finish, and can't be submitted until it has" {
  var pool = Pool.new()
  queue = pool.add_queue(each(:ordered, :concurrent))
  item = pool.add_item([:sleep(5ms)])
  pool.submit(item, queue)
  pool.advance(1ms)
  pool.submit(item, queue)
  pool.advance(1ms)

  cancellation = pool.cancel(item)
  expect cancellation.was_pending and not pool.is_done(cancellation.ticket)
  expect pool.submit(item, queue) fails :being_canceled
  pool.wait(cancellation.ticket)
  expect pool.now() == 5ms and not pool.is_pending(item) and not pool.is_running(item)

  expect pool.submit(item, queue)
  pool.advance(1ms)
  expect pool.is_running(item) and pool.is_done(cancellation.ticket)
}

test "a second cancellation drops nothing more, and is done when the first is" {
  var pool = Pool.new()
  queue = pool.add_queue(:concurrent)
  item = pool.add_item([:sleep(10ms)])
  pool.submit(item, queue)
  pool.advance(1ms)
  pool.submit(item, queue)
  flush = pool.flush(queue)

  (first, second) = (pool.cancel(item), pool.cancel(item))
  expect first.was_pending and not second.was_pending
  expect not first.was_armed and not second.was_armed
  tickets = [flush, first.ticket, second.ticket]
  expect not tickets.any(ticket => pool.is_done(ticket))
  expect pool.submit(item, queue) fails :being_canceled

  expect tickets.all(ticket => time_done(pool, ticket) == 10ms)
  pool.advance(9ms)
  expect pool.submit(item, queue)
}

test "a flush stops waiting for a run that's canceled" {
  var pool = Pool.new()
  queue = pool.add_queue(:ordered)
  item = pool.add_item([:sleep(1h)])
  pool.submit(item, queue)
  flush = pool.flush(queue)
  _ = pool.cancel(item)
  expect pool.is_done(flush)
}

test "an item can be removed only when it's idle, and its tickets stay done" {
  var pool = Pool.new()
  queue = pool.add_queue(:ordered)
  item = pool.add_item([:sleep(5ms)])
  pool.submit(item, queue)
  expect pool.remove_item(item) fails StillBusy {}
  pool.advance(1ms)
  expect pool.remove_item(item) fails StillBusy {}

  ticket = pool.cancel(item).ticket
  pool.wait(ticket)
  pool.remove_item(item)
  successor = pool.add_item([:compute(1ms)])
  pool.submit(successor, queue)
  expect outline(edit pool, [item, successor], until: 5ms) == ["5 b starts on 1"]
  expect pool.is_done(ticket)
  expect outline(edit pool, [item, successor]) == ["6 b finishes"]
}

test "a removed item's handle can't reach the item that takes its place" {
  var pool = Pool.new()
  item = pool.add_item([])
  pool.remove_item(item)
  _ = pool.add_item([])
  sim.allow_panics(1)
  expect tasks.isolated(() => pool.is_pending(item)) fails tasks.StopReport { .. }
}

test "another pool's handle can't put a run in a removed item's place" {
  var pool = Pool.new(), other = Pool.new()
  pool.remove_item(pool.add_item([]))
  other.remove_item(other.add_item([]))
  stranger = other.add_item([])
  sim.allow_panics(1)
  expect tasks.isolated(() => pool.is_pending(stranger)) fails tasks.StopReport { .. }
}
