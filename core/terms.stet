// The terms that the claims in workpools.stet are written in. None of this is compiled.

part of workpools

// Items, and what a call may do to their runs.

spec fn Scheduler.has_item(self, item: Item) -> Bool {
  @items.get(item.index) is some(state) and state.serial == item.serial and not state.is_vacant
}

spec fn ItemState.has_no_run(self) -> Bool { @pending is none and @running is none }

spec fn ItemState.is_canceling(self) -> Bool { @running is some(running) and running.is_canceled }

spec fn Scheduler.is_canceling(self, item: Item) -> Bool {
  @items.get(item.index) is some(state) and state.is_canceling()
}

spec fn Scheduler.is_armed(self, index: Int) -> Bool { @deadlines.of(index) is not none }

// The item isn't armed, pending or running.
spec fn Scheduler.is_idle(self, index: Int) -> Bool {
  @items.get(index) is some(state) and state.has_no_run() and not @is_armed(index)
}

spec fn Scheduler.refuses(self, item: Item, queue: Queue) -> Bool {
  if @deadlines.of(item.index) is some(deadline) { return deadline.queue != queue.index }
  pending = @items.get(item.index)?.pending else return @is_canceling(item)
  pending.submission.queue != queue
}

// The item is pending on another queue, and no flush has closed its run's generation.
spec fn Scheduler.can_move(self, item: Item, queue: Queue) -> Bool {
  @items.get(item.index)?.pending is some(pending)
    and pending.submission.queue != queue
    and pending.submission.generation == @current(pending.submission.queue.index)
}

// The same handles are good, and each has the same steps and interval.
spec fn same_items(before: [ItemState], after: [ItemState]) -> Bool {
  after.size == before.size and every at, state in before {
    after[at].serial == state.serial
      and after[at].is_vacant == state.is_vacant
      and after[at].steps == state.steps
      and after[at].interval == state.interval
  }
}

// Each item but `except` is running the same submission as before, or still running none, and is
// being canceled only if it was.
spec fn same_running(before: [ItemState], after: [ItemState], except: Member?) -> Bool {
  after.size == before.size and every at, state in before {
    (except is some(changed) and at == changed)
      or (after[at].running?.submission == state.running?.submission
        and after[at].is_canceling() == state.is_canceling())
  }
}

spec fn same_pending(before: [ItemState], after: [ItemState], except: Member?) -> Bool {
  after.size == before.size and every at, state in before {
    (except is some(changed) and at == changed)
      or after[at].pending?.submission == state.pending?.submission
  }
}

// An item starts only if it's pending and not running, which uses up its pending run. It's then
// running until it finishes. An expiry adds a pending run, and no other event changes whether an
// item is pending or running.
spec fn accounts_for(event: Event?, before: [ItemState], after: [ItemState]) -> Bool {
  same_items(before, after) and match event {
    some(:expired(item, queue)) => same_running(before, after, except: none)
      and same_pending(before, after, except: item.index)
      and item.index < before.size
      and before[item.index].pending is none
      and after[item.index].is_pending_on(queue.index)
    some(:started(run)) => {
      at = run.item.index
      same_running(before, after, except: at)
        and same_pending(before, after, except: at)
        and at < before.size
        and before[at].pending is not none
        and before[at].running is none
        and after[at].pending is none
        and not after[at].is_canceling()
        and after[at].running?.submission == before[at].pending?.submission
    }
    some(:finished(run)) => {
      at = run.item.index
      same_running(before, after, except: at)
        and same_pending(before, after, except: none)
        and at < before.size
        and before[at].running is not none
        and after[at].running is none
    }
    else => same_running(before, after, except: none) and same_pending(before, after, except: none)
  }
}

// The item is armed, or it repeats and has a run that will arm it.
spec fn Scheduler.may_expire(self, index: Int) -> Bool {
  @is_armed(index)
    or (@items.get(index) is some(state)
      and state.interval is not none
      and not state.has_no_run()
      and not state.is_canceling())
}

// However many events there were, each run was there before or was pending, unless it's a later
// submission of an item that could expire.
spec fn only_ran(before: Scheduler, after: Scheduler) -> Bool {
  count = before.submission_count
  after.submission_count >= count
    and (if every at in 0..before.items.size { not before.may_expire(at) } {
      after.submission_count == count
    })
    and same_items(before.items, after.items)
    and every at, was in before.items {
      now = after.items[at]
      (if after.may_expire(at) { before.may_expire(at) })
        and (now.pending is none
          or now.pending?.submission == was.pending?.submission
          or (before.may_expire(at) and after.pending_number(at) > count))
        and (now.running is none
          or (now.running?.submission == was.running?.submission
            and now.is_canceling() == was.is_canceling())
          or now.running?.submission == was.pending?.submission
          or (before.may_expire(at) and after.running_number(at) > count))
    }
}

// No time has passed, and the CPU, the workers and the sleepers are as they were.
spec fn runs_nothing(before: Scheduler, after: Scheduler) -> Bool {
  after.time == before.time
    and after.cpu == before.cpu
    and identical(after.workers, before.workers)
    and same_places(before.running_links, after.running_links, except: before.items.size)
}

// The item at `index` had no run or deadline, and has none. Every other item is just as it was, and
// so are the queues, the lines, the workers and the clock.
spec fn only_edits_idle_item(before: Scheduler, after: Scheduler, index: Int) -> Bool {
  Scheduler { items, vacant, pending_links, running_links, deadlines, .. } = after
  identical(after, Scheduler { ..before, items, vacant, pending_links, running_links, deadlines })
    and same_deadlines(before.deadlines, deadlines, except: index)
    and not before.is_armed(index)
    and not after.is_armed(index)
    and same_places(before.pending_links, pending_links, except: index)
    and same_places(before.running_links, running_links, except: index)
    and items.size == max(before.items.size, index + 1)
    and index <= before.items.size
    and items.get(index) is some(state)
    and state.has_no_run()
    and every at, was in before.items {
      if at == index { was.has_no_run() } else { identical(items[at], was) }
    }
}

// Deadlines.

// The item has no deadline, and a new run that comes after all others, in order and in flushes.
// Every other run and deadline is as it was.
spec fn submits(before: Scheduler, after: Scheduler, index: Member, queue: Queue) -> Bool {
  drops_deadline(before.deadlines, after.deadlines, index)
    and same_running(before.items, after.items, except: none)
    and same_pending(before.items, after.items, except: index)
    and after.items.get(index)?.pending is some(pending)
    and pending.submission.is_in(queue.index, after.current(queue.index))
    and every state in before.items { state.is_all_before(pending.submission.number) }
}

// The item's deadline is now plus the delay, and nothing else has changed. With no delay, it was
// submitted instead.
spec fn arms(
  before: Scheduler,
  after: Scheduler,
  index: Member,
  queue: Queue,
  delay: Duration,
) -> Bool {
  if delay == 0s { return submits(before, after, index, queue) }
  time = before.time + delay.micros()
  sets_deadline(before.deadlines, after.deadlines, index, time, queue.index)
    and identical(after, Scheduler { ..before, deadlines: after.deadlines })
}

// The item is armed for exactly this queue and time, and no other deadline comes before its own.
spec fn Scheduler.expires_next(self, item: Item, queue: Queue, time: Int) -> Bool {
  @has_item(item)
    and @deadlines.of(item.index) is some(deadline)
    and deadline.queue == queue.index
    and deadline.time == time
    and @deadlines.is_first(deadline)
}

spec fn keeps_future_deadlines(before: Scheduler, after: Scheduler) -> Bool {
  every at, entry in before.deadlines.by_item {
    if entry is some(deadline) and deadline.time > after.time { after.deadlines.of(at) == deadline }
  }
}

// The interval that an item is to be armed with if its run finishes now.
spec fn Scheduler.next_interval(self, index: Int) -> Interval? {
  state = try @items.get(index)
  if @is_armed(index) or state.pending is not none or state.is_canceling() {
    none
  } else {
    state.interval
  }
}

// An expiry uses up its deadline, a repeating item's finish sets one, and no other event sets,
// moves or drops any.
spec fn accounts_for_deadlines(event: Event?, before: Scheduler, after: Scheduler) -> Bool {
  if event is some(:expired(item, _)) {
    drops_deadline(before.deadlines, after.deadlines, item.index)
  } else if event is some(:finished(run))
      and before.next_interval(run.item.index) is some(interval) {
    time = after.time + interval.micros()
    sets_deadline(before.deadlines, after.deadlines, run.item.index, time, run.queue.index)
  } else {
    identical(after.deadlines, before.deadlines)
  }
}

// Order and limits.

// Queues are never removed, and keep the settings that they were added with. A later submission
// never joins a generation that a flush has closed, and one that has drained stays so.
spec fn keeps_queues(before: [QueueState], after: [QueueState]) -> Bool {
  after.size >= before.size and every at, queue in before {
    after[at].concurrency == queue.concurrency
      and after[at].lane == queue.lane
      and after[at].generations.current() >= queue.generations.current()
      and after[at].generations.drained_to() >= queue.generations.drained_to()
  }
}

// A pool can't have enough runs at once to reach a concurrent queue's limit.
spec fn limit_of(concurrency: Concurrency) -> Int {
  match concurrency {
    :ordered => 1
    :concurrent => Int.max_value()
    :up_to(limit) => limit
  }
}

spec fn ItemState.is_pending_on(self, queue: Int) -> Bool {
  @pending is some(pending) and pending.submission.queue.index == queue
}

spec fn ItemState.is_running_on(self, queue: Int) -> Bool {
  @running is some(running) and running.submission.queue.index == queue
}

spec fn ItemState.is_all_before(self, number: Int) -> Bool {
  (if @pending is some(pending) { pending.submission.number < number })
    and if @running is some(running) { running.submission.number < number }
}

spec fn Submission.is_ahead_of(self, later: Submission) -> Bool {
  @queue == later.queue and @number < later.number
}

// How many of this item's runs went to the same queue as a submission, and before it.
spec fn ItemState.runs_ahead_of(self, later: Submission) -> Int {
  Int(@pending is some(pending) and pending.submission.is_ahead_of(later))
    + Int(@running is some(running) and running.submission.is_ahead_of(later))
}

// A run has its turn when its queue no longer holds it back, since fewer of the queue's earlier
// runs are unfinished than its limit.
spec fn Scheduler.has_turn(self, submission: Submission) -> Bool {
  @queues.get(submission.queue.index) is some(queue)
    and @items.sum(state => state.runs_ahead_of(submission)) < limit_of(queue.concurrency)
}

// A run is in the backlog only until its turn comes.
spec fn Scheduler.gives_turns(self) -> Bool {
  opaque
  every state in @items {
    if state.pending is some(pending) {
      @has_turn(pending.submission) == (pending.place != :backlog)
    }
  }
}

// No queue has more runs in progress than its limit.
spec fn Scheduler.keeps_limits(self) -> Bool {
  every at, queue in @queues {
    @items.sum(state => Int(state.is_running_on(at))) <= limit_of(queue.concurrency)
  }
}

// A run that's about to start was submitted to the queue that it names, and its turn has come. If
// the queue is ordered, nothing is running on it, and all else that's pending there came later.
spec fn Scheduler.is_next(self, run: Run) -> Bool {
  opaque
  @items.get(run.item.index) is some(state)
    and state.serial == run.item.serial
    and state.pending is some(pending)
    and pending.submission.queue == run.queue
    and @has_turn(pending.submission)
    and if @queues.get(run.queue.index)?.concurrency == :ordered {
      every at, other in @items {
        not other.is_running_on(run.queue.index)
          and if at != run.item.index
              and other.pending is some(rival)
              and rival.submission.queue == run.queue {
                rival.submission.number > pending.submission.number
              }
      }
    }
}

// Tickets.

spec fn Scheduler.current(self, queue: Int) -> Int {
  if @queues.get(queue) is some(state) { state.generations.current() } else { 0 }
}

spec fn Submission.is_in(self, queue: Int, generation: Int) -> Bool {
  @queue.index == queue and @generation == generation
}

spec fn ItemState.runs_in(self, queue: Int, generation: Int) -> Int {
  (if @pending is some(pending) and pending.submission.is_in(queue, generation) { 1 } else { 0 })
    + if @running is some(running) and running.submission.is_in(queue, generation) { 1 } else { 0 }
}

// What's true of a ticket from when `flush` or `cancel` returns it.
spec fn Pool.has_issued(self, ticket: Ticket) -> Bool {
  match ticket.goal {
    :drained(queue, boundary) =>
      queue.index < @scheduler.queues.size and boundary <= @scheduler.current(queue.index)
    :stopped(index, number) => @scheduler.items.get(index) is some(state)
      and number <= @scheduler.submission_count
      and state.pending?.submission.number != number
      and if state.running?.submission.number == number { state.is_canceling() }
    :nothing => true
  }
}

// A ticket that was done still is. If a cancellation's has become done, its item is idle.
spec fn keeps_tickets(before: Pool, after: Pool) -> Bool {
  every ticket: Ticket {
    if before.has_issued(ticket) {
      after.has_issued(ticket)
        and if before.is_done(ticket) {
          after.is_done(ticket)
        } else if after.is_done(ticket) and ticket.goal is :stopped(index, _) {
          after.scheduler.is_idle(index)
        } else {
          true
        }
    }
  }
}

spec fn Ticket.waits_for(self, submission: Submission) -> Bool {
  match @goal {
    :drained(queue, boundary) => submission.queue == queue and submission.generation < boundary
    :stopped(_, number) => submission.number == number
    :nothing => false
  }
}

spec fn Pool.waits_for_pending(self, ticket: Ticket, item: Item) -> Bool {
  @scheduler.items.get(item.index)?.pending is some(pending)
    and ticket.waits_for(pending.submission)
}

// This was the last run to finish, and since then no time has passed and no run has had the CPU.
spec fn Scheduler.has_just_finished(self, submission: Submission?) -> Bool {
  @last_finish is some(finish)
    and submission == finish.submission
    and finish.time == @time
    and @cpu is :free | :left_by_rescuer
}

spec fn Scheduler.records_finish(self, event: Event?, before: [ItemState]) -> Bool {
  if event is some(:finished(run)) {
    @has_just_finished(before.get(run.item.index)?.running?.submission)
  }
}

spec fn Pool.has_just_completed(self, ticket: Ticket) -> Bool {
  @scheduler.last_finish is some(finish)
    and ticket.waits_for(finish.submission)
    and @scheduler.has_just_finished(finish.submission)
}

// Who gets the CPU and the workers.

spec fn Scheduler.pending_lane(self, index: Int) -> Lane? {
  @queues.get((try @items.get(index)?.pending).submission.queue.index)?.lane
}

spec fn Scheduler.pending_number(self, index: Int) -> Int {
  @items.get(index)?.pending?.submission.number else 0
}

spec fn Scheduler.running_number(self, index: Int) -> Int {
  @items.get(index)?.running?.submission.number else 0
}

// The item's pending run is ready to start: it has its turn, and the item's previous run has
// finished. It may still lack a worker or the CPU.
spec fn Scheduler.is_ready(self, index: Int) -> Bool {
  @items.get(index) is some(state)
    and state.pending is some(pending)
    and pending.place != :backlog
    and state.running is none
}

// The pool doesn't grow while a run is awake, unless the last one to have the CPU blocked.
spec fn Scheduler.may_grow(self) -> Bool {
  @memory == :available and (@cpu == :blocked or every at in 0..@items.size { not @is_awake(at) })
}

// Memory is exhausted, or the rescuer was itself the last to have the CPU.
spec fn Scheduler.may_rescue(self) -> Bool { @memory == :exhausted or @cpu == :left_by_rescuer }

// The item's pending run is ready, and there's a worker to be had for it. All it lacks is the CPU.
spec fn Scheduler.is_ready_with_worker(self, index: Int) -> Bool {
  @is_ready(index)
    and (@workers.idle_count() > 0
      or @may_grow()
      or (@pending_lane(index) == :urgent and @may_rescue() and @workers.is_rescuer_free))
}

spec fn Scheduler.sleeps_past(self, index: Int, time: Int) -> Bool {
  @running_links.is_in(asleep_name, index) and @running_links.key_of(index) > time
}

spec fn Scheduler.is_awake(self, index: Int) -> Bool {
  @items.get(index)?.running is not none and not @sleeps_past(index, @time)
}

spec fn Scheduler.has_ready_or_awake(self) -> Bool {
  any at in 0..@items.size { @is_ready(at) or @is_awake(at) }
}

// The CPU is in use, or no run could use it.
spec fn Scheduler.wastes_no_time(self) -> Bool {
  @cpu is :held(_)
    or every at in 0..@items.size { not @is_ready_with_worker(at) and not @is_awake(at) }
}

// Which of the runs that are ready compete for the CPU. Those that are awake always do.
type Rivals = all_ready | ready_with_worker

spec fn Scheduler.is_rival(self, index: Int, among: Rivals) -> Bool {
  match among {
    :all_ready => @is_ready(index)
    :ready_with_worker => @is_ready_with_worker(index)
  }
}

// No run that competes for the CPU was submitted before this one.
spec fn Scheduler.is_earliest(self, number: Int, among: Rivals) -> Bool {
  every at in 0..@items.size {
    (if @is_rival(at, among) { number <= @pending_number(at) })
      and if @is_awake(at) { number <= @running_number(at) }
  }
}

// The event gives the CPU to the earliest run that competes for it.
spec fn Scheduler.picks_earliest(self, event: Event?, among: Rivals) -> Bool {
  match event {
    some(:started(run)) =>
      @is_rival(run.item.index, among) and @is_earliest(@pending_number(run.item.index), among)
    some(:resumed(run)) =>
      @is_awake(run.item.index) and @is_earliest(@running_number(run.item.index), among)
    else => false
  }
}

// The event gives a free CPU to the earliest run that can use it, or adds a worker for it.
spec fn Scheduler.takes_up_work(self, event: Event?) -> Bool {
  if event is some(:worker_added(_)) {
    @workers.idle_count() == 0
      and @may_grow()
      and any at in 0..@items.size { @is_ready_with_worker(at) }
  } else {
    @picks_earliest(event, among: :ready_with_worker)
  }
}

// A handover lasts from a sleep, or a finish on any worker but the rescuer, until a run gets the
// CPU. During one, a run that's ready can't lack a worker while there's memory.
spec fn Scheduler.is_handing_over(self) -> Bool {
  @cpu == :blocked or (@cpu == :free and @workers.idle_count() > 0)
}

spec fn begins_handover(event: Event?) -> Bool {
  event is some(:slept(_)) or (event is some(:finished(run)) and run.worker != :rescuer)
}

// The event gives the CPU to the earliest run that's awake or ready, whatever workers there are.
// Only an expiry or a new worker can come first, and then the handover goes on. No time passes.
spec fn hands_over(event: Event?, before: Scheduler, after: Scheduler) -> Bool {
  after.time == before.time
    and if event is some(:expired(_, _) | :worker_added(_)) {
      after.is_handing_over()
    } else {
      before.picks_earliest(event, among: :all_ready)
    }
}

// If the event gave a run the CPU, no earlier run is awake, even one that has only just woken.
spec fn Scheduler.passes_over_none_awake(self, event: Event?) -> Bool {
  match event {
    some(:started(run)) | some(:resumed(run)) => every at in 0..@items.size {
      if @is_awake(at) { @running_number(run.item.index) <= @running_number(at) }
    }
    else => true
  }
}

// The latest time at which `next_event` looks for an event.
spec fn horizon(until: Duration?) -> Int { until?.micros() else end_of_time }

// The run that has the CPU, if one does, computes past this time, and each sleeper sleeps past it.
spec fn Scheduler.is_quiet_until(self, time: Int) -> Bool {
  (if @cpu is :held(holder) {
    @items.get(holder)?.running is some(running) and @time + running.compute_left > time
  })
    and every at in 0..@items.size {
      if @running_links.is_in(asleep_name, at) { @sleeps_past(at, time) }
    }
}

spec fn cpu_after(event: Event?, before: Cpu) -> Cpu {
  match event {
    some(:started(run)) | some(:resumed(run)) => :held(run.item.index)
    some(:slept(_)) => :blocked
    some(:finished(run)) => if run.worker == :rescuer { :left_by_rescuer } else { :free }
    else => before
  }
}

// The pool grows by one worker at a time, and only if it has none that's running or idle.
spec fn grows_only_if_needed(event: Event?, before: Scheduler, after: Scheduler) -> Bool {
  if after.workers.count > before.workers.count {
    event is some(:worker_added(_))
      and after.workers.count == before.workers.count + 1
      and before.cpu is not :held(_)
      and before.workers.idle_count() == 0
      and after.memory == :available
  }
}

// A run gets the rescuer just when no worker is idle, and then it's urgent, the rescuer may serve
// and the pool can't grow.
spec fn Scheduler.is_right_worker(self, run: Run) -> Bool {
  if @workers.idle_count() > 0 {
    run.worker != :rescuer
  } else {
    run.worker == :rescuer
      and @may_rescue()
      and not @may_grow()
      and @queues.get(run.queue.index)?.lane == :urgent
  }
}

// No worker is idle or can be added, every run in progress is asleep on one of them, and an urgent
// run's turn has come.
spec fn Scheduler.needs_rescuer(self) -> Bool {
  @memory == :exhausted
    and @workers.idle_count() == 0
    and (every at, state in @items {
      if state.running is some(running) { running.worker != :rescuer and @sleeps_past(at, @time) }
    })
    and any at in 0..@items.size { @is_ready(at) and @pending_lane(at) == :urgent }
}
