// Watches random workloads for the harms that NOTES.md rules out. Unlike the model, this knows
// nothing of how the pool chooses what to run.

import workpools { Event, Item, Memory, Queue, Run, Ticket, Worker }
import ./helpers { Request, ask }
import ./scenario { Command, QueuePlan, Rig, Scenario }

type Alarm { item: Item, queue: Queue, time: Duration }

// `owed` and `in_progress` are the items whose runs it's still waiting for, wherever those go.
type Flush { ticket: Ticket, owed: List<Item>, in_progress: List<Item> }

type Watcher {
  scenario: Scenario,
  rig: Rig,
  memory: Memory = :available,
  alarms: List<Alarm> = [],
  owed: List<(Item, Queue)> = [],
  in_progress: List<(Run, Duration)> = [],
  asleep: List<Run> = [],
  last_action: Event? = none,
  last_on_cpu: Worker? = none,
  cancellations: List<(Item, Ticket)> = [],
  flushes: List<Flush> = [],
}

fn Watcher.new(scenario: Scenario) -> Watcher { Watcher { scenario, rig: scenario.rig() } }

fn Watcher.plan(self, queue: Queue) -> QueuePlan {
  @scenario.queues[@rig.queues.find(queue) else panic("an unknown queue")]
}

fn Watcher.position(self, item: Item) -> Size {
  @rig.items.find(item) else panic("an unknown item")
}

fn Watcher.is_armed(self, item: Item) -> Bool { @alarms.any(alarm => alarm.item == item) }

fn Watcher.is_owed(self, item: Item) -> Bool { @owed.any(((other, _)) => other == item) }

fn Watcher.least_time(self, item: Item) -> Duration {
  steps = @scenario.scripts[@position(item)]
  steps.sum(step => match step {
    :compute(span) | :sleep(span) => span.micros()
  }) * 1us
}

fn Watcher.see_start(edit self, run: Run) {
  expect @in_progress.all(((other, _)) => other.item != run.item and other.worker != run.worker)

  plan = @plan(run.queue)
  expect plan.has_room(@in_progress.count(((other, _)) => other.queue == run.queue))
  if run.worker == :rescuer {
    expect plan.is_urgent and (@memory == :exhausted or @last_on_cpu == :rescuer)
  }

  at = @owed.find((run.item, run.queue)) else panic("a run that nobody is owed")
  if plan.concurrency == :ordered { expect @owed[..at].all(((_, queue)) => queue != run.queue) }
  @owed.remove(at)
  @in_progress.push((run, @rig.pool.now()))
  for edit flush in @flushes {
    if flush.owed.find(run.item) is some(place) { flush.in_progress.push(flush.owed.remove(place)) }
  }
}

fn Watcher.see_repeat(edit self, run: Run) {
  Run { item, queue, .. } = run
  interval = @scenario.intervals[@position(item)] else return
  if @is_armed(item) or @is_owed(item) or @cancellations.any(((other, _)) => other == item) {
    return
  }

  @alarms.push(Alarm { item, queue, time: @rig.pool.now() + interval })
}

fn Watcher.see(edit self, event: Event) {
  match event {
    :expired(item, queue) => {
      at = @alarms.find(Alarm { item, queue, time: @rig.pool.now() }) else panic("no such deadline")
      @alarms.remove(at)
      expect not @is_owed(item)
      @owed.push((item, queue))
    }
    :started(run) => @see_start(run)
    :slept(run) => @asleep.push(run)
    :resumed(run) => @asleep.retain(other => other != run)
    :finished(run) => {
      at = @in_progress.find_where(((other, _)) => other == run) else panic("it never started")
      expect @rig.pool.now() - @in_progress.remove(at).1 >= @least_time(run.item)
      for edit flush in @flushes { flush.in_progress.retain(item => item != run.item) }
      @see_repeat(run)
    }
    :worker_added(_) => {
      expect @memory == :available and @rig.pool.idle_worker_count() == 1
      expect @last_action is some(:slept(_)) or @asleep.size == @in_progress.size
    }
    :worker_retired(worker) => expect @in_progress.all(((run, _)) => run.worker != worker)
  }

  if event is not (:worker_retired(_) | :expired(_, _)) { @last_action = event }
  if event is :started(run) | :resumed(run) { @last_on_cpu = run.worker }
  if event is not :expired(_, _) { expect @alarms.all(alarm => alarm.time > @rig.pool.now()) }
  @see_cancellations()
  @see_flushes()
}

fn Watcher.see_flushes(edit self) {
  for flush in @flushes {
    expect @rig.pool.is_done(flush.ticket)
      == (flush.owed.is_empty() and flush.in_progress.is_empty())
  }

  @flushes.retain(flush => not @rig.pool.is_done(flush.ticket))
}

fn Watcher.see_cancellations(edit self) {
  for (item, ticket) in @cancellations {
    if @rig.pool.is_done(ticket) {
      expect not @is_owed(item) and @rig.pool.deadline(item) is none
      expect @in_progress.all(((run, _)) => run.item != item)
    }
  }

  @cancellations.retain(((_, ticket)) => not @rig.pool.is_done(ticket))
}

fn Watcher.ask(edit self, request: Request, item: Item, queue: Queue) {
  is_new = ask(edit @rig.pool, request, item, queue) catch _ { return }
  expect is_new != (@is_owed(item) or (request is :arm(_) and @is_armed(item)))
  if not is_new { return }

  @alarms.retain(alarm => alarm.item != item)
  match request {
    :arm(delay) | :rearm(delay) if delay > 0s =>
      @alarms.push(Alarm { item, queue, time: @rig.pool.now() + delay })
    else => @owed.push((item, queue))
  }
}

fn Watcher.move(edit self, item: Item, queue: Queue) {
  if not @rig.pool.move(item, queue) { return }
  expect @is_owed(item) and not @owed.has((item, queue))
  @owed.retain(((other, _)) => other != item)
  @owed.push((item, queue))
}

fn Watcher.flush(edit self, queue: Queue) {
  owed = @owed.filter(((_, other)) => other == queue).map(((item, _)) => item)
  in_progress = @in_progress.filter(((run, _)) => run.queue == queue).map(((run, _)) => run.item)
  @flushes.push(Flush { ticket: @rig.pool.flush(queue), owed, in_progress })
}

fn Watcher.obey(edit self, command: Command) {
  edit pool = @rig.pool
  match command {
    :ask(request, item, queue) => @ask(request, @rig.items[item], @rig.queues[queue])
    :move(item, queue) => @move(@rig.items[item], @rig.queues[queue])
    :flush(queue) => @flush(@rig.queues[queue])
    :cancel(at) => {
      item = @rig.items[at]
      @cancellations.push((item, pool.cancel(item).ticket))
      @alarms.retain(alarm => alarm.item != item)
      @owed.retain(((other, _)) => other != item)
      for edit flush in @flushes { flush.owed.retain(other => other != item) }
      @see_cancellations()
    }
    :renew(at) => {
      item = @rig.items[at]
      is_busy =
        @is_armed(item) or @is_owed(item) or @in_progress.any(((run, _)) => run.item == item)
      expect @rig.renew(at) != is_busy
    }
    :set_memory(memory) => {
      pool.set_memory(memory)
      @memory = memory
    }
    :step(span) => if pool.next_event(pool.now() + span * 1us) is some(event) { @see(event) }
    :advance(span) => @watch(until: pool.now() + span * 1us)
  }

  @see_flushes()
}

fn Watcher.watch(edit self, until: Duration) {
  while @rig.pool.next_event(until) is some(event) { @see(event) }
}

// Watches until the events run out, which takes canceling each item that would repeat.
fn Watcher.wind_down(edit self) {
  while @rig.pool.next_event() is some(event) {
    @see(event)
    for at, item in copy @rig.items {
      if @scenario.intervals[at] is not none and @is_armed(item) { @obey(:cancel(at)) }
    }
  }
}

test "no rule is broken, all the work gets done, and the pool shrinks to one worker" (seed: u64) {
  scenario = Scenario.new(seed, has_deadlines: each(false, true), has_moves: each(false, true))
  var watcher = Watcher.new(scenario)
  for command in scenario.commands { watcher.obey(command) }
  watcher.wind_down()
  expect watcher.alarms.is_empty() and watcher.owed.is_empty() and watcher.in_progress.is_empty()
  expect watcher.cancellations.is_empty() and watcher.rig.pool.worker_count() == 1
}
