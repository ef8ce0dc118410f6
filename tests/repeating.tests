import sim
import tasks
import workpools { OutOfTime, Pool }
import ./helpers { outline }

test "an item polls until it's canceled, and can then be removed" {
  var pool = Pool.new()
  queue = pool.add_queue(:ordered)
  item = pool.add_item([:compute(1ms), :sleep(2ms)], interval: 10ms)
  pool.submit(item, queue)
  expect outline(edit pool, [item], until: 27ms) == [
    "0 a starts on 1", "3 a finishes", "13 a expires", "13 a starts on 1", "16 a finishes",
    "26 a expires", "26 a starts on 1",
  ]

  cancellation = pool.cancel(item)
  expect not cancellation.was_pending and not cancellation.was_armed
  for delay in [0s, 1ms] {
    expect pool.arm(item, queue, delay) fails :being_canceled
    expect pool.rearm(item, queue, delay) fails :being_canceled
  }

  pool.wait(cancellation.ticket)
  expect pool.now() == 29ms and pool.deadline(item) is none
  expect pool.next_event(129ms) is none
  pool.remove_item(item)
}

test "a repeating item is quiet until it's asked for, at first and after a cancellation" {
  var pool = Pool.new()
  queue = pool.add_queue(:ordered)
  item = pool.add_item([:compute(2ms)], interval: 10ms)
  for _ in 0..2 {
    expect pool.deadline(item) is none and pool.next_event() is none
    pool.arm(item, queue, 1ms)
    pool.advance(3ms)
    expect pool.deadline(item) == pool.now() + 10ms
    expect pool.cancel(item).was_armed
  }
}

test "what a driver asks for during a run comes instead of the repeat, and moves it to that queue" {
  var pool = Pool.new()
  queues = [pool.add_queue(:ordered), pool.add_queue(:ordered)]
  item = pool.add_item([:compute(2ms)], interval: 10ms)
  pool.submit(item, queues[0])
  pool.advance(1ms)

  (delay, deadline, repeat) =
    each<(Duration, Duration?, Duration)>((0s, none, 14ms), (50ms, 51ms, 63ms))
  pool.arm(item, queues[1], delay)
  expect pool.next_event() is some(:finished(_)) and pool.deadline(item) == deadline
  pool.advance(repeat - 1ms - pool.now())
  expect pool.next_event() == :expired(item, queues[1]) and pool.now() == repeat
}

test "a flush doesn't wait for the next repeat" {
  var pool = Pool.new()
  queue = pool.add_queue(:ordered)
  for _ in 0..2 {
    pool.submit(pool.add_item([:compute(2ms)], interval: 1us), queue)
  }

  pool.wait(pool.flush(queue))
  expect pool.now() == 4ms
}

test "a wait that can't succeed fails once the repeats have run out" {
  var pool = Pool.new()
  queue = pool.add_queue(:concurrent)
  end = Duration.from_seconds(Int.max_value())
  pool.advance(end - 25ms)
  pool.submit(pool.add_item([], interval: 10ms), queue)
  pool.submit(pool.add_item([:sleep(1h)]), queue)
  expect pool.wait(pool.flush(queue)) fails OutOfTime {}
  expect pool.now() == end - 5ms
}

test "an item doesn't inherit the interval of the one whose place it takes" {
  var pool = Pool.new()
  pool.remove_item(pool.add_item([], interval: 1ms))
  interval: Duration? = each(none, 5ms)
  item = pool.add_item([], interval)
  pool.submit(item, pool.add_queue(:ordered))
  pool.advance(0s)
  expect pool.deadline(item) == interval
}

test "an interval that isn't positive is a panic" {
  interval = each(0s, -1us)
  sim.allow_panics(1)
  expect tasks.isolated(() => {
    var pool = Pool.new()
    pool.add_item([], interval)
  }) fails tasks.StopReport { .. }
}
