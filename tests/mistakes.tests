// What a driver is told when a call fails, and which of its mistakes are panics.

import sim
import tasks
import workpools { Pool }

fn failure_text<E: Shown>(call: fn() fails E) -> Text? {
  call() catch failure { return "{failure}" }
  none
}

test "each failure says what's wrong" {
  var pool = Pool.new()
  (queue, other) = (pool.add_queue(:concurrent), pool.add_queue(:concurrent))
  (pending, armed) = (pool.add_item([]), pool.add_item([]))
  endless = pool.add_item([:sleep(Duration.from_seconds(Int.max_value()))])
  pool.advance(1ms)
  pool.submit(endless, queue)
  pool.advance(0s)
  ticket = pool.cancel(endless).ticket
  pool.submit(pending, queue)
  pool.arm(armed, queue, 1ms)

  expect failure_text(() => { pool.submit(pending, other) })
    == "the item is pending on another queue"
  expect failure_text(() => { pool.submit(armed, other) }) == "the item is armed for another queue"
  expect failure_text(() => { pool.submit(endless, queue) }) == "the item is being canceled"
  expect failure_text(() => pool.remove_item(armed))
    == "the item is still armed, pending or running"
  expect failure_text(() => pool.wait(ticket))
    == "the work wouldn't finish before the simulated clock ends"
}

fn panics(call: fn()) -> Bool {
  tasks.isolated(() => call()) catch _ { return true }
  false
}

test "a limit below 1 is a panic" {
  limit = each(0, 1)
  sim.allow_panics(1)
  expect (limit < 1) == panics(() => {
    var pool = Pool.new()
    _ = pool.add_queue(:up_to(limit))
  })
}

type SpanUse = compute | sleep | idle_timeout | advance

test "a negative step, idle timeout or advance is a panic" {
  (use, span) = (each(SpanUse.all), each(-1us, 0s))
  sim.allow_panics(1)
  expect (span < 0s) == panics(() => {
    var pool = Pool.new()
    match use {
      :compute => _ = pool.add_item([:compute(span)])
      :sleep => _ = pool.add_item([:sleep(span)])
      :idle_timeout => _ = Pool.new(idle_timeout: span)
      :advance => pool.advance(span)
    }
  })
}
