import workpools { Pool }
import ./helpers { outline, starve, starved_pool, story }
import ./scenario { Scenario }

test "the rescuer runs urgent items one at a time, and the rest wait for memory" {
  var pool = starved_pool()
  ordinary = pool.add_queue(:concurrent)
  urgent = List.filled_by(2, _ => pool.add_queue(:concurrent, is_urgent: true))
  items = List.filled_by(3, _ => pool.add_item([:sleep(2ms)]))
  for at, queue in [ordinary, urgent[1], urgent[0]] { pool.submit(items[at], queue) }
  expect outline(edit pool, items, until: 10ms)
    == ["0 b starts on the rescuer", "2 b finishes", "2 c starts on the rescuer", "4 c finishes"]

  pool.set_memory(:available)
  expect outline(edit pool, items) == ["10 a starts on 2", "12 a finishes"]
}

test "the rescuer stays in reserve while a worker is idle or can be added" {
  var pool = Pool.new()
  queue = pool.add_queue(:concurrent, is_urgent: true)
  items = List.filled_by(2, _ => pool.add_item([:sleep(1ms)]))
  for memory_left in [true, false] {
    pool.set_memory(if memory_left { :available } else { :exhausted })
    for item in items { pool.submit(item, queue) }
    expect outline(edit pool, items, until: pool.now() + 5ms)
        .count(line => line.contains("rescuer"))
      == 0
    expect pool.worker_count() == 2 and pool.idle_worker_count() == 2
  }
}

test "the rescuer doesn't stay on for its item's next run on an ordinary queue" {
  var pool = starved_pool()
  item = pool.add_item([:sleep(2ms)])
  pool.submit(item, pool.add_queue(:ordered, is_urgent: true))
  pool.advance(1ms)
  pool.submit(item, pool.add_queue(:ordered))
  expect outline(edit pool, [item]) == ["2 a finishes"] and pool.is_pending(item)
}

// Tells what happens as the rescuer finishes a, whose next run was submitted before b.
fn story_after_rescue(is_next_run_urgent: Bool) -> List<Text> {
  var pool = starved_pool()
  urgent = pool.add_queue(:concurrent, is_urgent: true)
  items = [pool.add_item([:sleep(2ms)]), pool.add_item([:compute(5ms)])]
  pool.submit(items[0], urgent)
  pool.advance(1ms)
  pool.set_memory(:available)
  pool.submit(items[0], if is_next_run_urgent { urgent } else { pool.add_queue(:concurrent) })
  pool.submit(items[1], urgent)
  story(edit pool, items, until: 6ms)
}

test "the pool doesn't grow just because the rescuer has finished" {
  expect story_after_rescue(is_next_run_urgent: false) == [
    "1 worker 2 is added",
    "1 b starts on 2",
    "2 a resumes",
    "2 a finishes",
    "2 b resumes",
    "6 b finishes",
    "6 a starts on 2",
    "6 a sleeps",
  ]
}

test "the rescuer stays on for urgent work that would otherwise wait for a later run" {
  expect story_after_rescue(is_next_run_urgent: true) == [
    "1 worker 2 is added",
    "1 b starts on 2",
    "2 a resumes",
    "2 a finishes",
    "2 a starts on the rescuer",
    "2 a sleeps",
    "2 b resumes",
    "4 a resumes",
    "4 a finishes",
    "4 b resumes",
    "6 b finishes",
  ]
}

test "while there's memory, the rescuer doesn't step in after another worker has had the CPU" {
  var pool = Pool.new(idle_timeout: 1ms)
  (urgent, ordinary) = (pool.add_queue(:ordered, is_urgent: true), pool.add_queue(:concurrent))
  blocker = pool.add_item([:sleep(1h)])
  (held_up, sleeper, timer) = (pool.add_item([]), pool.add_item([:sleep(5ms)]), pool.add_item([]))

  // The blocker's second run has the urgent queue's only slot.
  pool.submit(blocker, ordinary)
  pool.advance(0s)
  for item in [blocker, held_up] { pool.submit(item, urgent) }

  // The last worker to have the CPU finishes and retires, so none is idle when the sleeper wakes.
  for item in [sleeper, pool.add_item([])] { pool.submit(item, ordinary) }
  pool.arm(timer, ordinary, 5ms)
  pool.advance(4ms)
  expect pool.next_event() == :expired(timer, ordinary) and pool.idle_worker_count() == 0

  // The expiry lets a driver free that slot after the sleeper wakes, and before it resumes.
  _ = pool.cancel(blocker)
  expect story(edit pool, [held_up, sleeper, timer])[..3]
    == ["5 b resumes", "5 b finishes", "5 a starts on 2"]
}

test "urgent work gets done with no memory and no worker to spare" (seed: u64) {
  scenario = Scenario.new(seed, has_deadlines: each(false, true), has_moves: each(false, true))
    .with_steady_memory()
  var rig = scenario.rig()
  starve(edit rig.pool)
  for command in scenario.commands { rig.obey(command) }
  for at, plan in scenario.queues {
    if plan.is_urgent { rig.pool.wait(rig.pool.flush(rig.queues[at])) }
  }

  expect rig.pool.now() < 1h and rig.pool.worker_count() == 1
}
