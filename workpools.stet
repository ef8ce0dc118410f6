// A kernel work queue, with simulated workers, one simulated CPU and a simulated clock.
//
// Drivers submit items to queues, and all the queues of a Pool share its workers. The pool adds a
// worker only when the running one blocks, and retires those that stay idle. If memory runs out, a
// reserved worker serves the urgent queues. Nothing runs until the caller lets time pass.

pub module

part core/scheduler, core/terms, core/soundness, core/lemmas, core/progress

import ./core/deadlines { Deadline, Deadlines, drops_deadline, same_deadlines, sets_deadline }
import ./core/generations { Generation, Generations }
import ./core/lines { Line, Links, Member, first_is_lowest, same_places }
import ./core/workers { Workers }

pub type Span = Duration where it >= 0s
pub type Interval = Duration where it > 0s

// Computing needs the CPU. Sleeping gives up the CPU, but keeps the worker.
pub type Step = compute(Span) | sleep(Span)

pub type Limit = Int where it >= 1

// How many of a queue's runs may be in progress at once: one, any number, or up to a limit.
pub type Concurrency = ordered | concurrent | up_to(Limit)

pub type Worker = workers.Worker

// While memory is exhausted, the pool can't add a worker.
pub type Memory = available | exhausted

// Items and queues are small handles. Use each only with the pool that it came from.
pub type Item { index: Member, serial: Int }
pub type Queue { index: u32 }

Item is Equal
Queue is Equal

pub data Run { item: Item, queue: Queue, worker: Worker }

// A run has the CPU from when it's `started` or `resumed` until it has `slept` or `finished`, or
// until another is `resumed`. An item that has `expired` has reached its deadline, and has just
// been submitted to that queue.
pub type Event =
  | expired(Item, Queue)
  | started(Run)
  | slept(Run)
  | resumed(Run)
  | finished(Run)
  | worker_added(Worker)
  | worker_retired(Worker)

// Something to wait for. It stays done once it's done, and any number can be outstanding.
pub type Ticket { goal: Goal }

// `stopped` has the number of the submission that the item was running.
type Goal = drained(Queue, Generation) | stopped(Member, Int) | nothing

// The ticket is done when the item has stopped running, which is at once if it wasn't.
pub data Cancellation { was_pending: Bool, was_armed: Bool, ticket: Ticket }

// Why an item wasn't submitted or armed. A flush doesn't wait for a submission that was refused.
pub type Refusal = pending_elsewhere(Queue) | armed_elsewhere(Queue) | being_canceled

Refusal is Shown {
  fn text(self) -> Text {
    match self {
      :pending_elsewhere(_) => "the item is pending on another queue"
      :armed_elsewhere(_) => "the item is armed for another queue"
      :being_canceled => "the item is being canceled"
    }
  }
}

// An item can't be removed while it's armed, pending or running.
pub data StillBusy {}

StillBusy is Shown {
  fn text(self) -> Text { "the item is still armed, pending or running" }
}

// The clock ends after about 36,000 years.
pub data OutOfTime {}

OutOfTime is Shown {
  fn text(self) -> Text { "the work wouldn't finish before the simulated clock ends" }
}

// A pool leaves every change to its scheduler's methods. Those pass through states that break these
// claims, so the claims are made here.
pub type Pool { scheduler: Scheduler }
  claim @scheduler.is_sound()
  // These two follow from soundness, and are here for the reader.
  claim @scheduler.keeps_limits() and @scheduler.gives_turns()
  claim every pub method { keeps_tickets(old self, self) }
  claim every pub method except [add_item, remove_item] {
    same_items(old @scheduler.items, @scheduler.items)
  }
  claim every pub method except [next_event, wait, advance] {
    runs_nothing(old @scheduler, @scheduler)
  }
  claim every pub method except [set_memory] { @scheduler.memory == old @scheduler.memory }
  claim 0 <= @scheduler.time <= end_of_time
  claim every pub method { @scheduler.time >= old @scheduler.time }
  claim every pub method { keeps_queues(old @scheduler.queues, @scheduler.queues) }

  // An item is never both armed and pending, and the clock never passes a deadline.
  claim every at, state in @scheduler.items {
    if @scheduler.deadlines.of(at) is some(deadline) {
      state.pending is none and deadline.time >= @scheduler.time
    }
  }

  // An item that isn't armed, pending or running stays that way until its driver asks.
  claim every pub method except [submit, arm, rearm] {
    every at in 0..@scheduler.items.size {
      if (old @scheduler).is_idle(at) { @scheduler.is_idle(at) }
    }
  }

// A pool starts with one worker. Any but the last retires once it has been idle for `idle_timeout`.
pub fn Pool.new(idle_timeout: Span = 5m) -> Pool {
  Pool { scheduler: Scheduler { workers: Workers.new(idle_timeout.micros()) } }
}

// An urgent queue keeps going when memory is exhausted, and has no other privilege.
pub fn Pool.add_queue(edit self, concurrency: Concurrency, is_urgent: Bool = false) -> Queue {
  claim identical(@scheduler, Scheduler { ..old @scheduler, queues: @scheduler.queues })
  claim result.index == old @scheduler.queues.size and @scheduler.queues.size == result.index + 1
  claim every at, queue in old @scheduler.queues { identical(@scheduler.queues[at], queue) }
  claim @scheduler.queues.get(result.index) is some(queue)
    and queue.concurrency == concurrency
    and (queue.lane == :urgent) == is_urgent

  @scheduler.add_queue(concurrency, if is_urgent { :urgent } else { :ordinary })
}

// Adds an item that takes these steps each time it runs. This allocates all that submitting or
// arming it will need.
//
// An interval starts nothing. But whenever a run finishes, the item is armed for that run's queue
// with the interval as its delay, unless it's already armed, pending or being canceled.
pub fn Pool.add_item(edit self, take steps: List<Step>, interval: Interval? = none) -> Item {
  claim @scheduler.has_item(result) and @scheduler.items[result.index].steps == steps
  claim @scheduler.items[result.index].interval == interval
  claim only_edits_idle_item(old @scheduler, @scheduler, result.index)

  // It takes no other item's place, and revives no removed item's handle.
  claim if (old @scheduler.items).get(result.index) is some(was) {
    was.is_vacant and was.serial == result.serial
  }

  @scheduler.add_item(steps, interval)
}

// Frees an idle item. To make it idle, cancel it and wait. Using its handle afterward is a panic.
pub fn Pool.remove_item(edit self, item: Item) fails StillBusy {
  claim fails
    == ((old @scheduler).is_armed(item.index)
      or (old self).is_pending(item)
      or (old self).is_running(item))
  claim if fails {
    identical(self, old self)
  } else {
    only_edits_idle_item(old @scheduler, @scheduler, item.index)
      and @scheduler.items[item.index].serial > item.serial
  }

  if @deadline(item) is not none or @is_pending(item) or @is_running(item) { fail StillBusy {} }
  @scheduler.remove_item(item.index)
}

// Asks for one run of an item. Returns false if it was already pending, since that run will do. An
// item stops being pending when it starts, so one that's running gets another run afterward. If it
// was armed for this queue, its deadline is dropped.
pub fn Pool.submit(edit self, item: Item, queue: Queue) -> ignorable Bool fails Refusal {
  claim never allocates
  claim if (old self).is_pending(item) or fails { identical(self, old self) }
  claim if succeeds {
    @is_pending(item) and result == not (old self).is_pending(item)
  }

  claim if succeeds and result { submits(old @scheduler, @scheduler, item.index, queue) }
  claim fails == (old @scheduler).refuses(item, queue)

  if not @scheduler.takes_request(item, queue) { return false }
  @scheduler.submit(item.index, queue)
  true
}

// Has an item submitted after a delay, or at once if that's zero. Until then it isn't pending, and
// no flush waits for it. Returns false, and changes nothing, if it was already armed or pending.
pub fn Pool.arm(edit self, item: Item, queue: Queue, delay: Span) -> ignorable Bool fails Refusal {
  claim never allocates
  claim fails == (old @scheduler).refuses(item, queue)
  claim if succeeds {
    result == not ((old self).is_pending(item) or (old @scheduler).is_armed(item.index))
  }

  claim if succeeds and result {
    arms(old @scheduler, @scheduler, item.index, queue, delay)
  } else {
    identical(self, old self)
  }

  if @scheduler.deadline(item)?.queue == queue.index { return false }
  @rearm(item, queue, delay)
}

// Like `arm`, but an item that's already armed gets a fresh deadline, whether earlier or later.
pub fn Pool.rearm(edit self, item: Item, queue: Queue, delay: Span) -> ignorable Bool
    fails Refusal {
  claim never allocates
  claim fails == (old @scheduler).refuses(item, queue)
  claim if succeeds { result == not (old self).is_pending(item) }
  claim if succeeds and result {
    arms(old @scheduler, @scheduler, item.index, queue, delay)
  } else {
    identical(self, old self)
  }

  if delay == 0s { return @submit(item, queue) }
  if not @scheduler.takes_request(item, queue) { return false }
  @scheduler.arm(item.index, queue, delay)
  true
}

// Moves an item's pending run to the back of another queue, as if it had been submitted there just
// now. A run in progress stays where it is. Returns false, and changes nothing, if the item isn't
// pending, is pending there already, or has a flush waiting for its pending run.
pub fn Pool.move(edit self, item: Item, queue: Queue) -> Bool {
  claim never allocates
  claim result == (old @scheduler).can_move(item, queue)
  claim if result {
    submits(old @scheduler, @scheduler, item.index, queue)
  } else {
    identical(self, old self)
  }

  // No run is lost or gained, and no ticket becomes done.
  claim @is_pending(item) == (old self).is_pending(item)
  claim every ticket: Ticket {
    if (old self).has_issued(ticket) { @is_done(ticket) == (old self).is_done(ticket) }
  }

  // No flush so far loses the run, or comes to wait for it.
  claim every ticket: Ticket {
    if result and (old self).has_issued(ticket) and ticket.goal is :drained(_, _) {
      not (old self).waits_for_pending(ticket, item) and not @waits_for_pending(ticket, item)
    }
  }

  proof generation_has_begun(@scheduler, item.index)
  @scheduler.move(item, queue)
}

// Returns a ticket that's done once every run submitted to the queue so far has finished or been
// canceled. Those that are pending can't be moved from then on.
pub fn Pool.flush(edit self, queue: Queue) -> Ticket {
  claim identical(@scheduler.items, old @scheduler.items)
  claim identical(@scheduler.deadlines, old @scheduler.deadlines)
  claim @has_issued(result)
  claim result.goal is :drained(flushed, boundary)
    and flushed == queue
    and boundary == @scheduler.current(queue.index)

  // Every run that the queue has now is below the boundary.
  claim every state in @scheduler.items {
    every generation: Generation {
      if state.runs_in(queue.index, generation) > 0 { generation < @scheduler.current(queue.index) }
    }
  }

  Ticket { goal: :drained(queue, @scheduler.close_generation(queue)) }
}

// Drops an item's deadline or pending run. A run that has started is left to finish, and until it
// has, the item can't be submitted or armed, so it's idle at the moment when the ticket is done.
pub fn Pool.cancel(edit self, item: Item) -> Cancellation {
  claim never allocates
  claim not @is_pending(item) and result.was_pending == (old self).is_pending(item)
  claim result.was_armed == (old @scheduler).is_armed(item.index)
  claim drops_deadline(old @scheduler.deadlines, @scheduler.deadlines, item.index)
  claim @is_done(result.ticket) == not @is_running(item)
  claim @scheduler.is_canceling(item) == @is_running(item)
  claim @has_issued(result.ticket)
  claim if @is_running(item) {
    result.ticket.goal is :stopped(index, _) and index == item.index
  }

  claim @scheduler.items[item.index].running?.submission
    == (old @scheduler.items)[item.index].running?.submission
  claim same_running(old @scheduler.items, @scheduler.items, except: item.index)
    and same_pending(old @scheduler.items, @scheduler.items, except: item.index)

  @scheduler.cancel(item)
}

pub fn Pool.is_done(self, ticket: Ticket) -> Bool {
  // A flush is done exactly when no run below its boundary is pending or running.
  claim if ticket.goal is :drained(queue, boundary)
      and boundary <= @scheduler.current(queue.index) {
    result == every state in @scheduler.items {
      every generation in 0..boundary { state.runs_in(queue.index, generation) == 0 }
    }
  }

  match ticket.goal {
    :drained(queue, boundary) => @scheduler.has_drained(queue, boundary)
    :stopped(index, number) => @scheduler.has_stopped(index, number)
    :nothing => true
  }
}

// Runs until a ticket is done, and stops right there. If it never will be, this fails once the
// events run out, and a repeating item can keep them coming until the clock ends.
pub fn Pool.wait(edit self, ticket: Ticket) fails OutOfTime {
  claim terminates
  claim only_ran(old @scheduler, @scheduler)
  claim keeps_future_deadlines(old @scheduler, @scheduler)
  claim if succeeds { @is_done(ticket) }
  claim if (old self).has_issued(ticket) and fails { not @is_done(ticket) }

  // It takes no event once the ticket is done, and returns as the last run that it waits for ends.
  claim before Pool.next_event(pool, _) { not pool.is_done(ticket) }
  claim if (old self).has_issued(ticket) and (old self).is_done(ticket) {
    identical(self, old self)
  }

  claim if (old self).has_issued(ticket) and not (old self).is_done(ticket) and succeeds {
    @has_just_completed(ticket)
  }

  // It only gives up if a run in progress would outlast the clock.
  claim if (old self).has_issued(ticket) and fails {
    @scheduler.wastes_no_time()
      and @scheduler.is_quiet_until(end_of_time)
      and any state in @scheduler.items { state.running is not none }
  }

  if not @run_until(ticket, none) {
    // With no runs left, the ticket would be done. So one is in progress, and outlasts the clock.
    proof no_runs_means_done(self, ticket)
    fail OutOfTime {}
  }
}

pub fn Pool.set_memory(edit self, memory: Memory) {
  claim identical(@scheduler, Scheduler { ..old @scheduler, memory })

  @scheduler.set_memory(memory)
}

// Runs until something happens, and returns it. If nothing will by the time `until`, it moves the
// clock on to that time and returns none. With no `until`, it returns none once nothing ever will.
// Events needn't run out while an item repeats, so give an `until` to a loop that takes them all.
pub fn Pool.next_event(edit self, until: Duration? = none) -> Event? {
  // Runs. One changes only as the event says, and starts only when its queue lets it.
  claim accounts_for(result, old @scheduler.items, @scheduler.items)
  claim if result is some(:started(run)) { (old @scheduler).is_next(run) }
  claim only_ran(old @scheduler, @scheduler)
  claim @scheduler.records_finish(result, old @scheduler.items)

  // Deadlines. One submits its item at exactly its time, and before anything else happens then.
  claim accounts_for_deadlines(result, old @scheduler, @scheduler)
  claim keeps_future_deadlines(old @scheduler, @scheduler)
  claim if result is some(:expired(item, queue)) {
    (old @scheduler).expires_next(item, queue, @scheduler.time)
      and submits(old @scheduler, @scheduler, item.index, queue)
  } else {
    @scheduler.deadlines.are_all_after(@scheduler.time)
  }

  // The CPU. If it's free and a run could use it, that's dealt with before any time passes. Only an
  // expiry can come first.
  claim @scheduler.cpu == cpu_after(result, old @scheduler.cpu)
  claim @scheduler.passes_over_none_awake(result)
  claim if not (old @scheduler).wastes_no_time() {
    @scheduler.time == old @scheduler.time
      and (result is some(:expired(_, _)) or (old @scheduler).takes_up_work(result))
  }

  // Handovers. While there's memory, one ends a ready run's wait for later work. No other call can
  // stop a handover, since none touches the CPU or the workers.
  claim if begins_handover(result) { @scheduler.is_handing_over() }
  claim if (old @scheduler).is_handing_over()
      and @scheduler.memory == :available
      and (old @scheduler).has_ready_or_awake() {
    hands_over(result, old @scheduler, @scheduler)
  }

  // Workers. When there's no other to be had, urgent work that's next in line gets the rescuer.
  claim grows_only_if_needed(result, old @scheduler, @scheduler)
  claim if result is some(:started(run)) { (old @scheduler).is_right_worker(run) }
  claim if (old @scheduler).needs_rescuer() {
    (result is some(:expired(_, _)) or (result is some(:started(run)) and run.worker == :rescuer))
      and @scheduler.time == old @scheduler.time
  }

  // The clock. It stops at `until` if nothing happens, and never passes it.
  claim if until is some(limit) {
    latest = max(limit.micros(), old @scheduler.time)
    if result is none { @scheduler.time == latest } else { @scheduler.time <= latest }
  }

  // A result of none. Nothing was due, and if no run is in progress, none is stranded pending.
  claim if result is none { @scheduler.deadlines.are_all_after(horizon(until)) }
  claim if result is none {
    @scheduler.wastes_no_time() and @scheduler.is_quiet_until(horizon(until))
  }

  claim if result is none and every state in @scheduler.items { state.running is none } {
    every state in @scheduler.items { state.pending is none }
  }

  // Progress. The call ends, and each event brings the last one nearer.
  claim terminates
  claim if result is not none { moves_on(old @scheduler, @scheduler) }
  claim if result is some(event) and event is not :expired(_, _) {
    makes_progress(old @scheduler, @scheduler)
  }

  proof rescuer_is_ready(@scheduler)
  loop {
    invariant is_lull(old @scheduler.items, @scheduler.items)
    invariant identical(@scheduler.queues, old @scheduler.queues)
    invariant identical(@scheduler.deadlines, old @scheduler.deadlines)
    invariant @scheduler.switches_left() <= (old @scheduler).switches_left()
    invariant (old @scheduler).wastes_no_time() or identical(self, old self)
    decreases max(horizon(until) - @scheduler.time, 0)

    // Expiries come before the other events of their instant.
    if @scheduler.expire() is some(event) { return event }
    if @scheduler.act() is some(event) {
      proof if event is :started(run) { may_start(old @scheduler, run) }
      return event
    }

    if not @scheduler.pass_time(until) {
      proof nothing_is_stranded(@scheduler)
      return none
    }
  }
}

// Lets some time pass.
pub fn Pool.advance(edit self, span: Span) {
  claim terminates
  claim only_ran(old @scheduler, @scheduler)
  claim keeps_future_deadlines(old @scheduler, @scheduler)
  claim @now() == (old self).now() + span

  // Nothing that's due by then is left undone.
  claim @scheduler.wastes_no_time() and @scheduler.is_quiet_until(@scheduler.time)
  claim @scheduler.deadlines.are_all_after(@scheduler.time)

  _ = @run_until(none, @now() + span)
}

// Takes events until the ticket is done, and returns true, or until `next_event` has none to give.
inline fn Pool.run_until(edit self, ticket: Ticket?, until: Duration?) -> Bool {
  loop {
    // Each event makes one of these smaller, and none before it larger. See core/progress.stet.
    decreases (
      end_of_time - @scheduler.time,
      @scheduler.expiries_left(),
      work_left(@scheduler.items),
      @scheduler.switches_left(),
      @worker_count(),
    )

    if ticket is some(awaited) and @is_done(awaited) { return true }
    spec before = self
    event = @next_event(until)
    proof if ticket is some(awaited) { only_a_finish_completes(before, self, event, awaited) }
    if event is none { return false }
  }
}

// The simulated time since the pool was made.
pub fn Pool.now(self) -> Duration { @scheduler.time * 1us }

// When an item will expire, or none if it isn't armed. A deadline past the clock's end never
// expires, and reads as the clock's end, since that's the longest Duration.
pub fn Pool.deadline(self, item: Item) -> Duration? {
  claim if @scheduler.deadlines.of(item.index) is some(deadline) {
    result is some(time) and time.micros() == min(deadline.time, end_of_time)
  } else {
    result is none
  }

  (try @scheduler.deadline(item)).time * 1us
}

// Whether an item has a run that's yet to start.
pub fn Pool.is_pending(self, item: Item) -> Bool { @scheduler.state(item).pending is not none }

// Whether an item has a run that has started and not finished, even if it's asleep.
pub fn Pool.is_running(self, item: Item) -> Bool { @scheduler.state(item).running is not none }

// Neither of these counts the rescuer.
pub fn Pool.worker_count(self) -> Size { @scheduler.workers.count }

pub fn Pool.idle_worker_count(self) -> Size { @scheduler.workers.idle_count() }
