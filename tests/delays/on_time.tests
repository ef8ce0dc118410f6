// When later work mustn't delay a flush at all. late.tests has the limits on the delays that
// NOTES.md allows, and examples.tests shows each of them.

import workpools { Pool, Ticket }
import ../helpers { starved_pool, time_done }
import ../pair { Pair }
import ../scenario { Command, QueuePlan, Rig, Scenario }

test "a flush isn't held up by a later item that has the CPU" {
  var pool = Pool.new()
  queue = pool.add_queue(:ordered)
  for _ in 0..2 {
    pool.submit(pool.add_item([:sleep(2ms), :compute(1ms)]), queue)
  }

  flush = pool.flush(queue)
  pool.submit(pool.add_item([:compute(1h)]), pool.add_queue(:concurrent))
  pool.wait(flush)
  expect pool.now() == 6ms
}

test "a rescued queue's flush doesn't wait for later work, whether or not memory comes back" {
  var pool = starved_pool()
  disk = pool.add_queue(:ordered, is_urgent: true)
  for _ in 0..2 { pool.submit(pool.add_item([:sleep(2ms)]), disk) }
  pool.advance(1ms)
  pool.set_memory(each(:exhausted, :available))

  flush = pool.flush(disk)
  pool.submit(pool.add_item([:compute(30m)]), pool.add_queue(:concurrent))
  pool.wait(flush)
  expect pool.now() == 4ms and pool.worker_count() <= 2
}

// When a ticket becomes done, if the pool is given these commands in the meantime.
fn time_done_amid(take rig: Rig, ticket: Ticket, commands: [Command]) -> Duration {
  for command in commands {
    if rig.pool.is_done(ticket) { break }
    rig.obey(command, awaited: ticket)
  }

  time_done(rig.pool, ticket)
}

// When it becomes done if no more commands come, and the deadlines so far are called off.
fn time_done_alone(take rig: Rig, ticket: Ticket) -> Duration {
  for item in rig.items {
    if rig.pool.deadline(item) is not none { _ = rig.pool.cancel(item) }
  }

  time_done(rig.pool, ticket)
}

// Flushes every queue, so that only later runs can be moved. Moving an earlier run off another
// queue would change how much earlier work there is to share the CPU with.
fn with_runs_pinned(take rig: Rig) -> Rig {
  for queue in rig.queues { _ = rig.pool.flush(queue) }
  rig
}

test "while there's memory, later submissions don't delay a flush at all" (seed: u64) {
  scenario = Scenario.new(seed, has_deadlines: each(false, true), has_moves: each(false, true))
    .with_steady_memory()
  var rig = scenario.rig()
  for at, command in scenario.commands {
    rig.obey(command)
    if command is :flush(queue) {
      ticket = rig.pool.flush(rig.queues[queue])
      later = scenario.commands[at..].filter(other => other is not :cancel(_))
      expect time_done_amid(with_runs_pinned(rig), ticket, later) == time_done_alone(rig, ticket)
    }
  }
}

test "once memory is back, later submissions don't delay a flush if all work is urgent" (
  seed: u64,
) {
  mixed = Scenario.new(seed, has_deadlines: each(false, true), has_moves: each(false, true))
    .with_steady_memory()
  queues = mixed.queues.map(plan => QueuePlan { ..plan, is_urgent: true })
  scenario = Scenario { ..mixed, queues }
  var rig = scenario.rig()
  rig.pool.set_memory(:exhausted)
  for at, command in scenario.commands {
    rig.obey(command)
    if command is :flush(queue) {
      var recovered = copy rig
      recovered.pool.set_memory(:available)
      ticket = recovered.pool.flush(rig.queues[queue])
      later = scenario.commands[at..].filter(other => other is not :cancel(_))
      expect time_done_amid(with_runs_pinned(recovered), ticket, later)
        == time_done_alone(recovered, ticket)
    }
  }
}

// A cancellation can do that, by freeing a slot for a flushed run, so those are left out. A move
// frees slots too.
test "no move leaves a flushed run waiting while later work computes" (seed: u64) {
  scenario =
    Scenario.new(seed, has_deadlines: each(false, true), has_moves: true).with_steady_memory()
  var pair = Pair.new(scenario)
  for command in scenario.commands {
    if command is :cancel(_) { continue }
    pair.obey(command)

    var settled = copy pair.model
    while settled.event_now(pair.rig) is not none {}
    holder = settled.holder else continue
    for at, job in settled.jobs {
      if job.flushed_at is some(first_later) and holder >= first_later {
        expect not settled.is_awake(job) and not settled.is_ready(at)
      }
    }
  }
}
