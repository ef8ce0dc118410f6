import sim
import tasks
import workpools { Pool, StillBusy }
import ./helpers { Request, ask, outline, story }

const requests: List<Request> = [:submit, :arm(0s), :arm(9ms), :rearm(0s), :rearm(9ms)]

test "an armed item isn't submitted until its deadline, which arming again doesn't move" {
  var pool = Pool.new()
  queue = pool.add_queue(:ordered)
  item = pool.add_item([:compute(2ms)])
  expect pool.deadline(item) is none and pool.arm(item, queue, 10ms)
  pool.advance(4ms)
  expect not pool.arm(item, queue, each(1ms, 0s)) and pool.deadline(item) == 10ms
  expect not pool.is_pending(item) and not pool.is_running(item)

  flush = pool.flush(queue)
  expect pool.is_done(flush)
  expect pool.remove_item(item) fails StillBusy {}
  expect story(edit pool, [item]) == ["10 a expires", "10 a starts on 1", "12 a finishes"]
  expect pool.deadline(item) is none
}

test "re-arming moves a deadline either way, and the item expires once" {
  var pool = Pool.new()
  queue = pool.add_queue(:ordered)
  item = pool.add_item([:compute(2ms)])
  for (time, delay, deadline) in [(0ms, 10ms, 10ms), (4ms, 10ms, 14ms), (8ms, 3ms, 11ms)] {
    expect pool.next_event(time) is none
    expect pool.rearm(item, queue, delay) and pool.deadline(item) == deadline
  }

  expect story(edit pool, [item]) == ["11 a expires", "11 a starts on 1", "13 a finishes"]
  expect pool.next_event() is none
}

test "equal deadlines expire in the order they were last set, before the other events" {
  var pool = Pool.new()
  queue = pool.add_queue(:ordered)
  items = List.filled_by(3, _ => pool.add_item([:compute(2ms)]))
  for item in items[..2] { pool.arm(item, queue, 5ms) }
  pool.advance(3ms)
  pool.rearm(items[0], queue, 2ms)
  pool.submit(items[2], queue)
  flush = pool.flush(queue)

  var waiter = copy pool
  waiter.wait(flush)
  expect waiter.now() == 5ms and items[..2].all(item => waiter.is_pending(item))
  expect story(edit pool, items) == [
    "3 c starts on 1", "5 b expires", "5 a expires", "5 c finishes", "5 b starts on 1",
    "7 b finishes", "7 a starts on 1", "9 a finishes",
  ]
}

test "an item that's armed for one queue is refused by another" {
  var pool = Pool.new()
  queues = [pool.add_queue(:ordered), pool.add_queue(:ordered)]
  item = pool.add_item([:compute(2ms)])
  pool.arm(item, queues[0], 50ms)
  for request in requests {
    expect ask(edit pool, request, item, queues[1]) fails :armed_elsewhere(queue)
      and queue == queues[0]
    expect pool.deadline(item) == 50ms
  }

  expect pool.next_event() == :expired(item, queues[0])
}

test "an armed item can be run now, and can't be armed while it's pending" {
  var pool = Pool.new()
  queues = [pool.add_queue(:ordered), pool.add_queue(:ordered)]
  item = pool.add_item([:compute(2ms)])
  pool.arm(item, queues[0], 50ms)
  expect ask(edit pool, each(:submit, :rearm(0s)), item, queues[0])
  for request in requests {
    expect not ask(edit pool, request, item, queues[0])
    expect ask(edit pool, request, item, queues[1]) fails :pending_elsewhere(_)
    expect pool.deadline(item) is none
  }

  pool.wait(pool.flush(queues[0]))
  expect pool.now() == 2ms and pool.next_event() is none
}

test "a running item can be armed, and its next run waits for it" {
  var pool = Pool.new()
  queue = pool.add_queue(:concurrent)
  item = pool.add_item([:sleep(10ms)])
  expect pool.arm(item, queue, 0s) and pool.is_pending(item)
  expect story(edit pool, [item], until: 1ms) == ["0 a starts on 1", "0 a sleeps"]
  expect pool.arm(item, queue, 3ms)
  expect outline(edit pool, [item])
    == ["4 a expires", "10 a finishes", "10 a starts on 1", "20 a finishes"]
  expect pool.worker_count() == 1
}

test "deadlines are set and expire on time while memory is exhausted" {
  var pool = Pool.new()
  items = List.filled_by(2, _ => pool.add_item([:compute(2ms)]))
  pool.set_memory(:exhausted)
  sleeper = pool.add_item([:sleep(100ms)])
  pool.submit(sleeper, pool.add_queue(:ordered))
  pool.arm(items[0], pool.add_queue(:ordered), 5ms)
  pool.arm(items[1], pool.add_queue(:ordered, is_urgent: true), 5ms)
  expect outline(edit pool, items + [sleeper]) == [
    "0 c starts on 1",
    "5 a expires",
    "5 b expires",
    "5 b starts on the rescuer",
    "7 b finishes",
    "100 c finishes",
    "100 a starts on 1",
    "102 a finishes",
  ]
}

test "a timeout that's called off never expires" {
  var pool = Pool.new()
  item = pool.add_item([:compute(2ms)])
  pool.arm(item, pool.add_queue(:ordered), 30ms)
  expect pool.next_event(29ms) is none

  cancellation = pool.cancel(item)
  expect cancellation.was_armed and not cancellation.was_pending
  expect pool.is_done(cancellation.ticket)
  expect pool.deadline(item) is none and pool.next_event() is none
}

test "a deadline can be called off between the expiries of its instant" {
  var pool = Pool.new()
  queue = pool.add_queue(:ordered)
  items = List.filled_by(2, _ => pool.add_item([]))
  for item in items { pool.arm(item, queue, 5ms) }
  expect pool.next_event() == :expired(items[0], queue) and pool.deadline(items[1]) == pool.now()
  expect pool.cancel(items[1]).was_armed
  expect story(edit pool, items) == ["5 a starts on 1", "5 a finishes"]
}

test "a submission and a flush between two expiries come before the second" {
  var pool = Pool.new()
  queue = pool.add_queue(:ordered)
  items = List.filled_by(3, _ => pool.add_item([:compute(1ms)]))
  for item in items[..2] { pool.arm(item, queue, 5ms) }
  expect pool.next_event() == :expired(items[0], queue)
  pool.submit(items[2], queue)
  flush = pool.flush(queue)

  var waiter = copy pool
  waiter.wait(flush)
  expect waiter.now() == 7ms and waiter.is_pending(items[1])
  expect story(edit pool, items) == [
    "5 b expires", "5 a starts on 1", "6 a finishes", "6 c starts on 1", "7 c finishes",
    "7 b starts on 1", "8 b finishes",
  ]
}

test "a deadline at the clock's end expires, and one past it reads the same but never does" {
  var pool = Pool.new()
  queue = pool.add_queue(:ordered)
  (late, last) = (pool.add_item([]), pool.add_item([]))
  end = Duration.from_seconds(Int.max_value())
  pool.advance(1ms)
  pool.arm(late, queue, each(end - 999us, end))
  expect pool.next_event() is none and pool.now() == 1ms

  pool.arm(last, queue, end - 1ms)
  expect pool.deadline(late) == end and pool.deadline(last) == end
  expect pool.next_event() == :expired(last, queue) and pool.now() == end
  pool.advance(end)
  expect pool.arm(last, queue, end) and pool.next_event() is none
  expect pool.deadline(late) == end and pool.deadline(last) == end
}

test "a negative delay is a panic, even where it would set no deadline" {
  request: Request = each(:arm(-1us), :rearm(-1us))
  earlier: Request? = each(none, :submit, :arm(1ms))
  sim.allow_panics(1)
  expect tasks.isolated(() => {
    var pool = Pool.new()
    (item, queue) = (pool.add_item([]), pool.add_queue(:ordered))
    if earlier is some(first) { _ = ask(edit pool, first, item, queue) }
    ask(edit pool, request, item, queue)
  }) fails tasks.StopReport { .. }
}

test "a removed item's handle can't reach the deadline of the item that takes its place" {
  request: Request? = each(none, :arm(1ms), :rearm(1ms))
  sim.allow_panics(1)
  expect tasks.isolated(() => {
    var pool = Pool.new()
    (item, queue) = (pool.add_item([]), pool.add_queue(:ordered))
    pool.remove_item(item)
    pool.arm(pool.add_item([]), queue, 5ms)
    if request is some(call) {
      ask(edit pool, call, item, queue)
    } else {
      pool.deadline(item) is none
    }
  }) fails tasks.StopReport { .. }
}
