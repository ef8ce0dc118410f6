// Decides who gets the CPU and the workers.
//
// The CPU goes to the earliest submission that can use it. That's what keeps later work from
// holding up a flush.

part of workpools

// The longest Duration, in microseconds. What's due after this never happens.
const end_of_time = 1 << 60

// Nobody holds the CPU if it's `free` or `blocked`. It's `blocked` if its last holder went to
// sleep.
type Cpu = held(Member) | free | blocked

type Source = idle | new | rescuer

// Does the next thing that's due at the present time, if there is one.
fn Pool.act(edit self) -> Event? {
  claim accounts_for(result, old @items, @items)
  claim if (old self).counts_agree() { @counts_agree() }

  if @cpu is :held(holder) and @take_steps(holder) is some(event) { return event }
  @wake_sleepers()
  if @start_or_grow() is some(event) { return event }
  if @resume() is some(event) { return event }

  // This comes last, so that a worker doesn't retire at the moment when it's needed.
  :worker_retired(try @workers.retire(@time))
}

// Moves the clock on to when something is next due, or else to `until`, and says whether something
// is.
fn Pool.pass_time(edit self, until: Duration?) -> Bool {
  claim if (old self).counts_agree() { @counts_agree() }

  var due = @workers.next_retirement() else Int.max_value()
  if @asleep.first() is some(sleeper) { due = min(due, @running_links.key(sleeper)) }
  if @cpu is :held(holder) { due = min(due, @time + @running(holder).compute_left) }

  is_reached = due <= (until?.micros() else end_of_time)
  stop = if is_reached { due } else { until?.micros() else @time }
  if stop > @time {
    if @cpu is :held(holder) { @running(holder).compute_left -= stop - @time }
    @time = stop
  }

  is_reached
}

// Takes the CPU's holder through its steps, until it has to compute, sleeps or finishes.
fn Pool.take_steps(edit self, holder: Member) -> Event? {
  while @running(holder).compute_left == 0 {
    step =
      @items[holder].steps.get(@running(holder).next_step) else return :finished(@finish(holder))
    @running(holder).next_step += 1
    match step {
      :compute(span) => @running(holder).compute_left = span.micros()
      :sleep(span) => {
        @running_links.join(edit @asleep, holder, @time + span.micros())
        @cpu = :blocked
        return :slept(@run_of(holder))
      }
    }
  }

  none
}

fn Pool.finish(edit self, index: Member) -> Run {
  claim if (old self).counts_agree() { @counts_agree() }

  run = @run_of(index)
  @queues[run.queue.index].generations.leave(@running(index).submission.generation)
  @items[index].running = none
  @cpu = :free
  @workers.release(run.worker, @time)
  @release_slot(run.queue)
  if @items[index].pending is some(pending) and pending.place == :parked {
    @make_ready(index, pending.submission)
  }

  run
}

fn Pool.wake_sleepers(edit self) {
  while @asleep.first() is some(sleeper) and @running_links.key(sleeper) <= @time {
    @running_links.leave(edit @asleep, sleeper)
    @make_awake(sleeper)
  }
}

// If a run that's ready should have the CPU next, starts it, or adds the worker that it needs.
fn Pool.start_or_grow(edit self) -> Event? {
  source = try @worker_source()
  index = try @first_ready(is_urgent_only: source == :rescuer)
  if @awake.first() is some(rival) and @running_links.key(rival) < @pending_links.key(index) {
    return none
  }

  match source {
    :idle => :started(@start(index, @workers.take_idle()))
    :new => :worker_added(@workers.add(@time))
    :rescuer => :started(@start(index, @workers.take_rescuer()))
  }
}

// Where the worker would come from if a run started now, or none if no run may start.
fn Pool.worker_source(self) -> Source? {
  if @cpu is :held(_) { return none }
  if @workers.idle_count() > 0 { return :idle }
  if @memory == :exhausted {
    return if @workers.is_rescuer_free { :rescuer } else { none }
  }

  // The CPU is also let go when the rescuer finishes, but that's no reason to grow.
  if @cpu == :blocked or @awake.is_empty() { :new } else { none }
}

// Returns the item with the earliest submission that could start.
fn Pool.first_ready(edit self, is_urgent_only: Bool) -> Member? {
  urgent = first_startable(edit @ready[Int(Lane.urgent)], edit @pending_links, edit @items)
  if is_urgent_only { return urgent }
  ordinary = first_startable(edit @ready[Int(Lane.ordinary)], edit @pending_links, edit @items)
    else return urgent
  if urgent is some(index) and @pending_links.key(index) < @pending_links.key(ordinary) {
    index
  } else {
    ordinary
  }
}

// Returns the first item in a line that isn't still running, and parks those ahead of it.
fn first_startable(edit line: Line, edit links: Links, edit items: [ItemState]) -> Member? {
  loop {
    index = try line.first()
    if items[index].running is none { return index }
    links.leave(edit line, index)
    edit pending = items[index].pending else panic("only a pending item is in line")
    pending.place = :parked
  }
}

fn Pool.start(edit self, index: Member, worker: Worker) -> Run {
  proved require @items.get(index)?.running is none
  claim if (old self).counts_agree() { @counts_agree() }

  pending = @items[index].pending.take() else panic("only a pending item is in line")
  @pending_links.leave(edit @ready[@lane_of(pending.submission)], index)
  @items[index].running = Running { submission: pending.submission, worker }
  @cpu = :held(index)
  @run_of(index)
}

// Gives the CPU to the earliest run that's awake, unless an earlier one holds it.
fn Pool.resume(edit self) -> Event? {
  index = try @awake.first()
  if @cpu is :held(holder) {
    if @running(holder).submission.number < @running_links.key(index) { return none }
    @make_awake(holder)
  }

  @running_links.leave(edit @awake, index)
  @cpu = :held(index)
  :resumed(@run_of(index))
}

fn Pool.enqueue(edit self, index: Member, submission: Submission) {
  edit queue = @queues[submission.queue.index]
  if queue.free_slots > 0 {
    queue.free_slots -= 1
    @make_ready(index, submission)
  } else {
    @pending_links.join(edit queue.backlog, index, submission.number)
    @items[index].pending = Pending { submission, place: :backlog }
  }
}

// Takes back a pending run.
fn Pool.withdraw(edit self, index: Member) {
  pending = @items[index].pending.take() else panic("the caller has seen that it's pending")
  queue = pending.submission.queue
  match pending.place {
    :backlog => @pending_links.leave(edit @queues[queue.index].backlog, index)
    :ready => @pending_links.leave(edit @ready[@lane_of(pending.submission)], index)
    :parked => {}
  }

  if pending.place != :backlog { @release_slot(queue) }
  @queues[queue.index].generations.leave(pending.submission.generation)
}

// Hands a slot straight to the first run in the backlog, so no slot is free while a run waits.
fn Pool.release_slot(edit self, queue: Queue) {
  edit state = @queues[queue.index]
  if state.backlog.first() is some(index) {
    @pending_links.leave(edit state.backlog, index)
    pending = @items[index].pending else panic("only a pending item is in line")
    @make_ready(index, pending.submission)
  } else {
    state.free_slots += 1
  }
}

fn Pool.make_ready(edit self, index: Member, submission: Submission) {
  @items[index].pending = Pending { submission, place: :ready }
  @pending_links.join(edit @ready[@lane_of(submission)], index, submission.number)
}

fn Pool.make_awake(edit self, index: Member) {
  @running_links.join(edit @awake, index, @running(index).submission.number)
}

fn Pool.lane_of(self, submission: Submission) -> Int { Int(@queues[submission.queue.index].lane) }

fn Pool.running(self, index: Member) -> edit Running {
  @items[index].running else panic("only a running item has the CPU or waits for it")
}

fn Pool.run_of(self, index: Member) -> Run {
  running = @running(index)
  item = Item { index, serial: @items[index].serial }
  Run { item, queue: running.submission.queue, worker: running.worker }
}
