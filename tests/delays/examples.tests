// An example of each way in which later work can delay a flush, with its exact times.

import workpools { Item, Pool, Step, Ticket }
import ../helpers { story, time_done }

// A flush, and the items that the test names a, b, c and so on.
type Stage { pool: Pool, flush: Ticket, items: List<Item> }

fn Stage.story(edit self, until: Duration) -> List<Text> {
  story(edit @pool, @items, until: until, detail: :runs)
}

fn Stage.time_done(self) -> Duration { time_done(@pool, @flush) }

// At 10 ms, canceling a's second run leaves b ready to start. b is flushed, and c and d are later.
fn after_cancellation(sleeper: [Step], computer: [Step]) -> Stage {
  var pool = Pool.new()
  (ordered, concurrent) = (pool.add_queue(:ordered), pool.add_queue(:concurrent))
  (a, b) = (pool.add_item([:sleep(2h)]), pool.add_item([:compute(1ms)]))
  pool.submit(a, concurrent)
  pool.advance(0s)
  for item in [a, b] { pool.submit(item, ordered) }
  flush = pool.flush(ordered)

  later = [pool.add_item(sleeper), pool.add_item(computer)]
  for item in later { pool.submit(item, concurrent) }
  pool.advance(10ms)
  _ = pool.cancel(a)
  Stage { pool, flush, items: [a, b, later[0], later[1]] }
}

test "after a cancellation, a later run that wakes may compute ahead of a flushed one" {
  var stage = after_cancellation([:sleep(11ms), :compute(1h)], [:compute(12ms)])
  expect stage.story(until: 1s) == ["11 c resumes"]
  expect stage.time_done() == 1h + 12ms
}

test "a later run that wakes and finishes ends the wait, however long another has left" {
  expect after_cancellation([:sleep(11ms), :compute(1ms)], [:compute(1h)]).time_done() == 13ms
}

test "a long job ends the wait by sleeping" {
  var stage =
    after_cancellation([:sleep(11ms), :compute(5ms), :sleep(1ms), :compute(1h)], [:compute(1h)])
  expect stage.story(until: 16ms) == ["11 c resumes", "16 c sleeps", "16 b starts on 4"]
  expect stage.time_done() == 17ms

  // Even a sleep of no length will do.
  brief: List<Step> = [:sleep(11ms), :compute(5ms), :sleep(0s), :compute(1h)]
  expect after_cancellation(brief, [:compute(1h)]).time_done() == 17ms
}

// At 10 ms, with memory back, the rescuer finishes a. That leaves a's second run ready to start, on
// an ordinary queue that's flushed. b and c are later, and b is urgent.
fn after_shortage(urgent_job: [Step], computer: [Step]) -> Stage {
  var pool = Pool.new()
  (ordered, urgent) = (pool.add_queue(:ordered), pool.add_queue(:ordered, is_urgent: true))
  concurrent = pool.add_queue(:concurrent)
  pool.set_memory(:exhausted)
  pool.submit(pool.add_item([:sleep(1ms)]), concurrent)
  items = [pool.add_item([:sleep(10ms)]), pool.add_item(urgent_job), pool.add_item(computer)]
  pool.submit(items[0], urgent)
  pool.advance(2ms)
  pool.set_memory(:available)
  pool.submit(items[0], ordered)
  flush = pool.flush(ordered)

  pool.submit(items[1], urgent)
  pool.submit(items[2], concurrent)
  Stage { pool, flush, items }
}

test "after a shortage, the rescuer may start a later urgent run ahead of a flushed one" {
  var stage = after_shortage([:compute(1h)], [:compute(10ms)])
  expect stage.story(until: 1s)
    == ["2 c starts on 1", "10 a resumes", "10 a finishes", "10 b starts on the rescuer"]
  expect stage.time_done() == 1h + 22ms
}

test "a later urgent run that sleeps on the rescuer ends the wait" {
  expect after_shortage([:sleep(1ms)], [:compute(1h)]).time_done() == 20ms
}

// At 10 ms, moving a's second run leaves b ready to start. The flush is of c alone.
fn after_move(has_later_work: Bool) -> Stage {
  var pool = Pool.new()
  (ordered, flushed) = (pool.add_queue(:ordered), pool.add_queue(:ordered))
  concurrent = pool.add_queue(:concurrent)
  var items = [:sleep(1000ms), :compute(80ms), Step.sleep(100ms)].map(step => pool.add_item([step]))
  pool.submit(items[0], concurrent)
  pool.advance(0s)
  for item in items[..2] { pool.submit(item, ordered) }
  pool.submit(items[2], flushed)
  flush = pool.flush(flushed)

  items.push(pool.add_item([:compute(99ms)]))
  if has_later_work { pool.submit(items[3], concurrent) }
  pool.advance(10ms)
  expect pool.move(items[0], concurrent)
  Stage { pool, flush, items }
}

test "after a move, a flush can be late by the computing that a wait put off" {
  var stage = after_move(has_later_work: true)
  expect stage.story(until: 178ms) == ["99 d finishes", "99 b starts on 3"]
  expect stage.time_done() == 179ms
  expect after_move(has_later_work: false).time_done() == 100ms
}

// At 10 ms, a cancellation leaves b ready to start. Just afterward, c and then d wake, and the
// flush is of d alone. All three came before the flush.
fn with_earlier_sleepers(has_later_work: Bool) -> Stage {
  var pool = Pool.new()
  (ordered, flushed) = (pool.add_queue(:ordered), pool.add_queue(:ordered))
  concurrent = pool.add_queue(:concurrent)
  items = [
    pool.add_item([:sleep(2h)]),
    pool.add_item([:compute(10ms)]),
    pool.add_item([:sleep(11ms), :sleep(5ms), :compute(1h)]),
    pool.add_item([:sleep(12ms), :compute(1ms)]),
  ]

  pool.submit(items[0], concurrent)
  pool.advance(0s)
  for at, queue in [ordered, ordered, concurrent, flushed] { pool.submit(items[at], queue) }
  flush = pool.flush(flushed)

  if has_later_work { pool.submit(pool.add_item([:compute(12ms)]), concurrent) }
  pool.advance(10ms)
  _ = pool.cancel(items[0])
  Stage { pool, flush, items }
}

// b waits for just 1 ms. But that lets c begin its second sleep sooner, and so wake ahead of d.
test "a flush can also be late by the computing of an earlier run that a wait brought forward" {
  expect with_earlier_sleepers(has_later_work: false).time_done() == 21ms
  expect with_earlier_sleepers(has_later_work: true).time_done() == 1h + 22ms
}

// Memory is out. a has the only worker until 10 ms, and then c takes it for two hours. So a's
// second run, which is urgent and flushed, will need the rescuer. b is later, and is urgent too.
fn during_shortage(has_later_work: Bool) -> Stage {
  var pool = Pool.new()
  flushed = pool.add_queue(:ordered, is_urgent: true)
  other = pool.add_queue(:ordered, is_urgent: true)
  concurrent = pool.add_queue(:concurrent)
  items = [pool.add_item([:sleep(10ms)]), pool.add_item([:sleep(1h)]), pool.add_item([:sleep(2h)])]
  pool.set_memory(:exhausted)
  for item in [items[0], items[2]] { pool.submit(item, concurrent) }
  pool.advance(0s)
  pool.submit(items[0], flushed)
  flush = pool.flush(flushed)

  if has_later_work { pool.submit(items[1], other) }
  Stage { pool, flush, items }
}

test "while memory is out, later work can take the rescuer that a flushed run will need" {
  var stage = during_shortage(has_later_work: true)
  expect stage.story(until: 10ms) == [
    "0 b starts on the rescuer",
    "0 b sleeps",
    "10 a resumes",
    "10 a finishes",
    "10 c starts on 1",
    "10 c sleeps",
  ]

  expect stage.time_done() == 1h + 10ms
  expect during_shortage(has_later_work: false).time_done() == 20ms
}
