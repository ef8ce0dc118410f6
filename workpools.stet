// A kernel work queue, with simulated workers, one simulated CPU and a simulated clock.
//
// Drivers submit items to queues, and all the queues of a Pool share its workers. The pool adds a
// worker only when the running one blocks, and retires those that stay idle. If memory runs out, a
// reserved worker serves the urgent queues. Nothing runs until the caller lets time pass.

pub module

part core/scheduler

import ./core/generations { Generation, Generations }
import ./core/lines { Line, Links, Member }
import ./core/workers { Workers }

pub type Span = Duration where it >= 0s

// Computing needs the CPU. Sleeping gives up the CPU, but keeps the worker.
pub type Step = compute(Span) | sleep(Span)

pub type Limit = Int where it >= 1

// How many of a queue's runs may be in progress at once: one, any number, or up to a limit.
pub type Concurrency = ordered | concurrent | up_to(Limit)

pub type Worker = workers.Worker

// While memory is exhausted, the pool can't add a worker.
pub type Memory = available | exhausted

// Items and queues are small handles. Use each only with the pool that it came from.
pub type Item { index: Member, serial: Int }
pub type Queue { index: u32 }

Item is Equal
Queue is Equal

pub data Run { item: Item, queue: Queue, worker: Worker }

// A run has the CPU from when it's `started` or `resumed` until it has `slept` or `finished`, or
// until another is `resumed`.
pub type Event =
  | started(Run)
  | slept(Run)
  | resumed(Run)
  | finished(Run)
  | worker_added(Worker)
  | worker_retired(Worker)

// Something to wait for. It stays done once it's done, and any number can be outstanding.
pub type Ticket { goal: Goal }

// `stopped` has the number of the submission that the item was running.
type Goal = drained(Queue, Generation) | stopped(Member, Int) | nothing

// The ticket is done when the item has stopped running, which is at once if it wasn't.
pub data Cancellation { was_pending: Bool, ticket: Ticket }

// Why a submission wasn't accepted. A flush doesn't wait for one that was refused.
pub type Refusal = pending_elsewhere(Queue) | being_canceled

Refusal is Shown {
  fn text(self) -> Text {
    match self {
      :pending_elsewhere(_) => "the item is pending on another queue"
      :being_canceled => "the item is being canceled"
    }
  }
}

// An item can't be removed while it's pending or running.
pub data StillBusy {}

StillBusy is Shown {
  fn text(self) -> Text { "the item is still pending or running" }
}

// The clock ends after about 36,000 years.
pub data OutOfTime {}

OutOfTime is Shown {
  fn text(self) -> Text { "the work wouldn't finish before the simulated clock ends" }
}

// `time` is in microseconds. An item can be pending and running at once, so it has two sets of
// links: one for `ready` and the backlogs, and one for `awake` and `asleep`. `asleep` is ordered by
// waking time, and the other lines by submission number.
pub type Pool {
  items: List<ItemState> = [],
  vacant: List<Member> = [],
  queues: List<QueueState> = [],
  workers: Workers,
  memory: Memory = :available,
  time: Int = 0,
  cpu: Cpu = :free,
  submission_count: Int = 0,
  pending_links: Links = Links.new(),
  ready: [Line; 2] = [Line.new(proof_only(ready_name(0))), Line.new(proof_only(ready_name(1)))],
  running_links: Links = Links.new(),
  awake: Line = Line.new(proof_only(awake_name)),
  asleep: Line = Line.new(proof_only(asleep_name)),
}
  // A flush can trust the counts, and a later submission never joins a generation that it closed.
  claim every pub method {
    if (old self).counts_agree() { @counts_agree() }
  }
  claim every pub method {
    every queue in 0..old @queues.size { @current(queue) >= (old self).current(queue) }
  }

// Each of a queue's runs needs one of its slots, from when it leaves the backlog until it finishes.
type QueueState {
  lane: Lane,
  free_slots: Int,
  backlog: Line,
  generations: Generations = Generations.new(),
}

// Each lane has a line in `ready`, so that the rescuer can find urgent work without a search.
type Lane = ordinary | urgent

// `serial` counts the items that were removed from this position, so their handles don't match.
type ItemState {
  serial: Int = 0,
  steps: List<Step>,
  pending: Pending? = none,
  running: Running? = none,
}

type Submission { number: Int, queue: Queue, generation: Generation }

type Pending { submission: Submission, place: Place }

// A parked run is in no line. Its turn came while its item was still running. It keeps its slot, so
// that nothing passes it in an ordered queue.
type Place = backlog | ready | parked

type Running {
  submission: Submission,
  worker: Worker,
  next_step: Size = 0,
  compute_left: Int = 0,
  is_canceled: Bool = false,
}

// A pool starts with one worker. Any but the last retires once it has been idle for `idle_timeout`.
pub fn Pool.new(idle_timeout: Span = 5m) -> Pool {
  claim result.counts_agree()

  Pool { workers: Workers.new(idle_timeout.micros()) }
}

// An urgent queue keeps going when memory is exhausted, and has no other privilege.
pub fn Pool.add_queue(edit self, concurrency: Concurrency, is_urgent: Bool = false) -> Queue {
  free_slots = match concurrency {
    :ordered => 1
    :concurrent => Int.max_value()
    :up_to(limit) => limit
  }

  lane: Lane = if is_urgent { :urgent } else { :ordinary }
  @queues.push(QueueState { lane, free_slots, backlog: Line.new(proof_only(@queues.size)) })
  Queue { index: u32(@queues.size - 1) }
}

// Adds an item that takes these steps each time it runs. This allocates all that `submit` will
// need.
pub fn Pool.add_item(edit self, take steps: List<Step>) -> Item {
  if @vacant.pop() is some(index) {
    @items[index].steps = steps
    return Item { index, serial: @items[index].serial }
  }

  @pending_links.add_member()
  @running_links.add_member()
  @items.push(ItemState { steps })
  Item { index: u32(@items.size - 1), serial: 0 }
}

// Frees an idle item. To make it idle, cancel it and wait. Using its handle afterward is a panic.
pub fn Pool.remove_item(edit self, item: Item) fails StillBusy {
  if @is_pending(item) or @is_running(item) { fail StillBusy {} }
  @items[item.index].serial += 1
  @items[item.index].steps = []
  @vacant.push(item.index)
}

// Asks for one run of an item. Returns false if it was already pending, since that run will do. An
// item stops being pending when it starts, so one that's running gets another run afterward.
pub fn Pool.submit(edit self, item: Item, queue: Queue) -> ignorable Bool fails Refusal {
  claim never allocates
  claim if (old self).is_pending(item) or fails { identical(self, old self) }
  claim if succeeds {
    @is_pending(item) and result == not (old self).is_pending(item)
  }

  claim if succeeds and result {
    @items[item.index].pending is some(pending)
      and pending.submission.is_in(queue.index, @current(queue.index))
  }

  claim fails == (old self).refuses(item, queue)
  claim same_running(old @items, @items, except: none)
    and same_pending(old @items, @items, except: item.index)

  if @state(item).pending is some(pending) {
    if pending.submission.queue == queue { return false }
    fail :pending_elsewhere(pending.submission.queue)
  }

  if @state(item).running is some(running) and running.is_canceled { fail :being_canceled }

  generation = @queues[queue.index].generations.enter()
  @submission_count += 1
  @enqueue(item.index, Submission { number: @submission_count, queue, generation })
  true
}

// Returns a ticket that's done once every run submitted to the queue so far has finished.
pub fn Pool.flush(edit self, queue: Queue) -> Ticket {
  claim identical(@items, old @items)
  claim result.goal is :drained(flushed, boundary)
    and flushed == queue
    and boundary == @current(queue.index)

  // Every run that the queue has now is below the boundary.
  claim if (old self).counts_agree() {
    every state in @items {
      every generation: Generation {
        if state.runs_in(queue.index, generation) > 0 { generation < @current(queue.index) }
      }
    }
  }

  Ticket { goal: :drained(queue, @queues[queue.index].generations.close()) }
}

// Drops an item's pending run. A run that has started is left to finish, and until it has, the item
// can't be submitted, so it's idle at the moment when the ticket is done.
pub fn Pool.cancel(edit self, item: Item) -> Cancellation {
  claim never allocates
  claim not @is_pending(item) and result.was_pending == (old self).is_pending(item)
  claim @is_done(result.ticket) == not @is_running(item)
  claim @is_canceling(item) == @is_running(item)
  claim same_running(old @items, @items, except: none)
    and same_pending(old @items, @items, except: item.index)

  was_pending = @is_pending(item)
  if was_pending { @withdraw(item.index) }
  edit running = @state(item).running
    else return Cancellation { was_pending, ticket: Ticket { goal: :nothing } }

  running.is_canceled = true
  Cancellation {
    was_pending,
    ticket: Ticket { goal: :stopped(item.index, running.submission.number) },
  }
}

pub fn Pool.is_done(self, ticket: Ticket) -> Bool {
  // A flush is done exactly when no run below its boundary is pending or running.
  claim if ticket.goal is :drained(queue, boundary)
      and @counts_agree()
      and boundary <= @current(queue.index) {
    result == every state in @items {
      every generation in 0..boundary { state.runs_in(queue.index, generation) == 0 }
    }
  }

  match ticket.goal {
    :drained(queue, boundary) => @queues[queue.index].generations.has_drained(boundary)
    :stopped(index, number) => @items[index].running?.submission.number != number
    :nothing => true
  }
}

// Runs until a ticket is done, and stops right there.
pub fn Pool.wait(edit self, ticket: Ticket) fails OutOfTime {
  claim if succeeds { @is_done(ticket) }

  while not @is_done(ticket) {
    if @next_event() is none { fail OutOfTime {} }
  }
}

pub fn Pool.set_memory(edit self, memory: Memory) { @memory = memory }

// Runs until something happens, and returns it. If nothing will by the time `until`, it moves the
// clock on to that time and returns none. With no `until`, it returns none once nothing ever will.
pub fn Pool.next_event(edit self, until: Duration? = none) -> Event? {
  claim accounts_for(result, old @items, @items)

  // The pool grows by one worker at a time, and only if it has none that's running or idle.
  claim if @worker_count() > (old self).worker_count() {
    result is some(:worker_added(_))
      and @worker_count() == (old self).worker_count() + 1
      and old @cpu is not :held(_)
      and (old self).idle_worker_count() == 0
      and @memory == :available
  }

  loop {
    invariant if (old self).counts_agree() { @counts_agree() }
    invariant accounts_for(none, old @items, @items)
    invariant identical(@workers, old @workers) and @memory == old @memory
    invariant if old @cpu is :held(_) { @cpu is :held(_) }

    if @act() is some(event) { return event }
    if not @pass_time(until) { return none }
  }
}

// Lets some time pass.
pub fn Pool.advance(edit self, span: Span) {
  until = @now() + span
  while @next_event(until) is not none {}
}

// The simulated time since the pool was made.
pub fn Pool.now(self) -> Duration { @time * 1us }

// Whether an item has a run that's yet to start.
pub fn Pool.is_pending(self, item: Item) -> Bool { @state(item).pending is not none }

// Whether an item has a run that has started and not finished, even if it's asleep.
pub fn Pool.is_running(self, item: Item) -> Bool { @state(item).running is not none }

// Neither of these counts the rescuer.
pub fn Pool.worker_count(self) -> Size { @workers.count }

pub fn Pool.idle_worker_count(self) -> Size { @workers.idle_count() }

fn Pool.state(self, item: Item) -> edit ItemState {
  if @items[item.index].serial != item.serial { panic("the item has been removed") }
  @items[item.index]
}

// The claims above are written in terms of these definitions, which are never compiled.

// A backlog is named by its queue's position.
spec fn ready_name(lane: Int) -> Int { -1 - lane }

const awake_name = 0
const asleep_name = 1

spec fn Pool.refuses(self, item: Item, queue: Queue) -> Bool {
  pending = @items.get(item.index)?.pending else return @is_canceling(item)
  pending.submission.queue != queue
}

spec fn Pool.is_canceling(self, item: Item) -> Bool {
  @items.get(item.index)?.running is some(running) and running.is_canceled
}

// Each item but `except` is running the same submission as before, or still running none.
spec fn same_running(before: [ItemState], after: [ItemState], except: Member?) -> Bool {
  after.size == before.size and every at, state in before {
    (except is some(changed) and at == changed)
      or after[at].running?.submission == state.running?.submission
  }
}

spec fn same_pending(before: [ItemState], after: [ItemState], except: Member?) -> Bool {
  after.size == before.size and every at, state in before {
    (except is some(changed) and at == changed)
      or after[at].pending?.submission == state.pending?.submission
  }
}

// An item starts only if it's pending and not running, which uses up its pending run. It's then
// running until it finishes, and no other event changes whether an item is pending or running.
spec fn accounts_for(event: Event?, before: [ItemState], after: [ItemState]) -> Bool {
  match event {
    some(:started(run)) => {
      at = run.item.index
      same_running(before, after, except: at)
        and same_pending(before, after, except: at)
        and at < before.size
        and before[at].pending is not none
        and before[at].running is none
        and after[at].pending is none
        and after[at].running?.submission == before[at].pending?.submission
    }
    some(:finished(run)) => {
      at = run.item.index
      same_running(before, after, except: at)
        and same_pending(before, after, except: none)
        and at < before.size
        and before[at].running is not none
        and after[at].running is none
    }
    else => same_running(before, after, except: none) and same_pending(before, after, except: none)
  }
}

// Each generation's count is the number of runs in it that are pending or running.
spec fn Pool.counts_agree(self) -> Bool {
  every queue: Int {
    every generation: Generation {
      @counted(queue, generation) == @items.sum(state => state.runs_in(queue, generation))
    }
  }
}

spec fn Pool.current(self, queue: Int) -> Int {
  if @queues.get(queue) is some(state) { state.generations.current() } else { 0 }
}

spec fn Pool.counted(self, queue: Int, generation: Int) -> Int {
  if @queues.get(queue) is some(state) { state.generations.runs_in(generation) } else { 0 }
}

spec fn ItemState.runs_in(self, queue: Int, generation: Int) -> Int {
  (if @pending is some(pending) and pending.submission.is_in(queue, generation) { 1 } else { 0 })
    + if @running is some(running) and running.submission.is_in(queue, generation) { 1 } else { 0 }
}

spec fn Submission.is_in(self, queue: Int, generation: Int) -> Bool {
  @queue.index == queue and @generation == generation
}
