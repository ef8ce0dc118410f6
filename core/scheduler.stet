// Owns a pool's items, queues and lines, and decides who gets the CPU and the workers. Only the
// methods in this file change a Scheduler.
//
// A free CPU goes to the earliest submission that can use it, and a run that wakes takes it from a
// later one. But a run that's yet to start never does, so later work can still hold up a flush, as
// README.md describes.

part of workpools

// The longest Duration, in microseconds. What's due after this never happens.
const end_of_time = 1 << 60

// `time` is in microseconds. An item can be pending and running at once, so it has two sets of
// links: one for `lanes` and the backlogs, and one for `awake` and `asleep`. `asleep` is ordered by
// waking time, and the other lines by submission number. `last_finish` lets a claim say when
// `wait` stops.
type Scheduler {
  items: List<ItemState> = [],
  vacant: List<Member> = [],
  queues: List<QueueState> = [],
  workers: Workers,
  memory: Memory = :available,
  time: Int = 0,
  cpu: Cpu = :free,
  submission_count: Count = 0,
  last_finish: ProofOnly<Finish?> = proof_only(none),
  pending_links: Links = Links.new(),
  lanes: [Line; 2] = [Line.new(proof_only(lane_name(0))), Line.new(proof_only(lane_name(1)))],
  running_links: Links = Links.new(),
  awake: Line = Line.new(proof_only(awake_name)),
  asleep: Line = Line.new(proof_only(asleep_name)),
  deadlines: Deadlines = Deadlines.new(),
}

// Each of a queue's runs needs one of its slots, from when it leaves the backlog until it finishes.
type QueueState {
  concurrency: ProofOnly<Concurrency>,
  lane: Lane,
  free_slots: Int,
  backlog: Line,
  generations: Generations = Generations.new(),
}

// Each lane has a line in `lanes`, so that the rescuer can find urgent work without a search.
type Lane = ordinary | urgent

// `serial` counts the items that were removed from this position, so their handles don't match.
type ItemState {
  serial: Int = 0,
  is_vacant: Bool = false,
  steps: List<Step>,
  interval: Interval? = none,
  pending: Pending? = none,
  running: Running? = none,
}

type Count = Int where it >= 0

type Submission { number: Count, queue: Queue, generation: Generation }

type Pending { submission: Submission, place: Place }

// A pending run waits in its queue's backlog until it has its turn, and then in its queue's lane.
// If it gets to the front of that while its item is still running, it's parked, and is in no line.
// It keeps its slot, so that nothing passes it in an ordered queue.
type Place = backlog | lane | parked

type Running {
  submission: Submission,
  worker: Worker,
  next_step: Size = 0,
  compute_left: Count = 0,
  is_canceled: Bool = false,
}

type Finish { submission: Submission, time: Int }

// If nobody holds the CPU, it's `blocked` if its last holder went to sleep, `left_by_rescuer` if
// that was the rescuer and it finished, and otherwise `free`.
type Cpu = held(Member) | free | blocked | left_by_rescuer

// Where a run's worker comes from. A new one is added in an event of its own, and is then idle.
type Source = idle | new | rescuer

// What a driver's calls do. Their claims are on the Pool's methods, in workpools.stet.

fn Scheduler.add_queue(edit self, concurrency: Concurrency, lane: Lane) -> Queue {
  free_slots = match concurrency {
    :ordered => 1
    :concurrent => Int.max_value()
    :up_to(limit) => limit
  }

  backlog = Line.new(proof_only(@queues.size))
  @queues.push(QueueState { concurrency: proof_only(concurrency), lane, free_slots, backlog })
  Queue { index: u32(@queues.size - 1) }
}

fn Scheduler.add_item(edit self, take steps: List<Step>, interval: Interval?) -> Item {
  if @vacant.pop() is some(index) {
    @items[index].is_vacant = false
    @items[index].steps = steps
    @items[index].interval = interval
    return Item { index, serial: @items[index].serial }
  }

  @pending_links.add_member(0)
  @running_links.add_member(0)
  @deadlines.add_item()
  @items.push(ItemState { steps, interval })
  Item { index: u32(@items.size - 1), serial: 0 }
}

fn Scheduler.remove_item(edit self, index: Member) {
  @items[index].is_vacant = true
  @items[index].serial += 1
  @items[index].steps = []
  @vacant.push(index)
}

// Whether to go ahead with submitting or arming an item. There's no need if it's pending there.
fn Scheduler.takes_request(self, item: Item, queue: Queue) -> Bool fails Refusal {
  state = @state(item)
  if state.pending is some(pending) {
    if pending.submission.queue == queue { return false }
    fail :pending_elsewhere(pending.submission.queue)
  }

  if @deadlines.get(item.index) is some(deadline) and deadline.queue != queue.index {
    fail :armed_elsewhere(Queue { index: deadline.queue })
  }

  if state.running is some(running) and running.is_canceled { fail :being_canceled }
  true
}

// Adds a pending run, in place of any deadline.
inline fn Scheduler.submit(edit self, index: Member, queue: Queue) {
  @deadlines.drop(index)
  @enqueue(index, queue)
}

// Sets a deadline, in place of any that the item had.
fn Scheduler.arm(edit self, index: Member, queue: Queue, delay: Duration) {
  @deadlines.set(index, @time + delay.micros(), queue.index)
}

fn Scheduler.move(edit self, item: Item, queue: Queue) -> Bool {
  proved require @is_sound()

  pending = @state(item).pending else return false
  Submission { queue: from, generation, .. } = pending.submission
  if from == queue { return false }

  // A flush may not let the run go, nor follow it to where it would wait for later work.
  if @queues[from.index].generations.is_closed(generation) { return false }
  @withdraw(item.index)
  @enqueue(item.index, queue)
  true
}

// Returns a boundary that all of the queue's runs so far are below.
fn Scheduler.close_generation(edit self, queue: Queue) -> Generation {
  @queues[queue.index].generations.close()
}

fn Scheduler.cancel(edit self, item: Item) -> Cancellation {
  proved require @is_sound()

  was_pending = @state(item).pending is not none
  was_armed = @deadlines.drop(item.index)
  if was_pending { @withdraw(item.index) }
  edit running = @state(item).running
    else return Cancellation { was_pending, was_armed, ticket: Ticket { goal: :nothing } }

  running.is_canceled = true
  Cancellation {
    was_pending,
    was_armed,
    ticket: Ticket { goal: :stopped(item.index, running.submission.number) },
  }
}

fn Scheduler.set_memory(edit self, memory: Memory) { @memory = memory }

// Events.

// Submits the item with the first deadline, if that's due.
fn Scheduler.expire(edit self) -> Event? {
  proved require @is_sound()
  claim never allocates
  claim @is_sound() and accounts_for(result, old @items, @items)
  claim accounts_for_deadlines(result, old self, self)
  claim keeps_queues(old @queues, @queues)
  claim if result is some(:expired(item, queue)) {
    (old self).expires_next(item, queue, @time)
      and submits(old self, self, item.index, queue)
      and @submission_count == old @submission_count + 1
      and @pending_number(item.index) == @submission_count
      and @expiries_left() < (old self).expiries_left()
  } else {
    result is none and identical(self, old self) and @deadlines.are_all_after(@time)
  }

  (index, deadline) = try @deadlines.first()
  if deadline.time > @time { return none }
  queue = Queue { index: deadline.queue }
  @submit(index, queue)
  :expired(Item { index, serial: @items[index].serial }, queue)
}

// Does the next thing that's due at the present time, other than an expiry, if there is one.
fn Scheduler.act(edit self) -> Event? {
  proved require @is_sound()
  claim terminates
  claim @is_sound() and accounts_for(result, old @items, @items)
  claim if result is none {
    work_left(@items) <= work_left(old @items)
      and @is_quiet_until(@time)
      and not @has_retirement_due()
  } else {
    makes_progress(old self, self)
  }

  claim keeps_queues(old @queues, @queues)
  claim @time == old @time and @memory == old @memory
  claim @submission_count == old @submission_count and result is not some(:expired(_, _))
  claim accounts_for_deadlines(result, old self, self)
  claim @records_finish(result, old @items)
  claim @cpu == cpu_after(result, old @cpu)
  claim if begins_handover(result) { @is_handing_over() }
  claim if result is some(:started(run)) { (old self).is_right_worker(run) }
  claim if not (old self).wastes_no_time() { (old self).takes_up_work(result) }
  claim @passes_over_none_awake(result)
  claim if result is none { @wastes_no_time() }
  claim if result is none { is_lull(old @items, @items) }
  claim if result is some(:started(run)) { has_slot(old @items, run) }
  claim if result is none {
    identical(@workers, old @workers) and identical(@queues, old @queues)
  }

  claim grows_only_if_needed(result, old self, self)

  if @cpu is :held(holder) and @take_steps(holder) is some(event) { return event }
  @wake_sleepers()
  if @start_or_grow() is some(event) { return event }
  if @resume() is some(event) { return event }

  // This comes last, so that a worker doesn't retire at the moment when it's needed.
  :worker_retired(try @workers.retire(@time))
}

// Moves the clock on to when something is next due, or else to `until`, and says whether something
// is.
fn Scheduler.pass_time(edit self, until: Duration?) -> Bool {
  proved require @is_sound() and @wastes_no_time()
  claim @is_sound() and is_lull(old @items, @items)
  claim if result
      and (old self).is_quiet_until(old @time)
      and not (old self).has_retirement_due()
      and @deadlines.are_all_after(old @time) {
    old @time < @time <= horizon(until)
  }

  claim work_left(@items) == work_left(old @items)
  claim identical(self, Scheduler { ..old self, time: @time, items: @items })
  claim if not result { @wastes_no_time() and @is_quiet_until(horizon(until)) }
  claim if not result { @deadlines.are_all_after(horizon(until)) }
  claim if not result { @time == max(until?.micros() else old @time, old @time) }

  var due = @workers.next_retirement() else Int.max_value()
  proof first_is_lowest(@running_links, @asleep)
  if @asleep.first() is some(sleeper) { due = min(due, @running_links.key(sleeper)) }
  if @deadlines.first() is some((_, deadline)) { due = min(due, deadline.time) }
  if @cpu is :held(holder) { due = min(due, @time + @running(holder).compute_left) }

  is_reached = due <= (until?.micros() else end_of_time)
  stop = if is_reached { due } else { until?.micros() else @time }
  if stop > @time {
    if @cpu is :held(holder) { @running(holder).compute_left -= stop - @time }
    @time = stop
  }

  is_reached
}

// Takes the CPU's holder through its steps, until it has to compute, sleeps or finishes.
fn Scheduler.take_steps(edit self, holder: Member) -> Event? {
  proved require @is_sound() and @cpu == :held(holder)
  claim terminates
  claim @is_sound() and accounts_for(result, old @items, @items)
  claim work_left(@items) < work_left(old @items) or (result is none and identical(self, old self))
  claim accounts_for_deadlines(result, old self, self) and result is not some(:expired(_, _))
  claim if result is none { @items.get(holder)?.running?.compute_left != 0 }
  claim keeps_queues(old @queues, @queues)
  claim @records_finish(result, old @items)
  claim @cpu == cpu_after(result, old @cpu)
  claim if begins_handover(result) { @is_handing_over() }
  claim if result is none { is_lull(old @items, @items) }

  while @running(holder).compute_left == 0 {
    invariant @is_sound() and @cpu == :held(holder) and is_lull(old @items, @items)
    invariant work_left(@items) < work_left(old @items) or identical(self, old self)
    decreases work_left(@items)

    step =
      @items[holder].steps.get(@running(holder).next_step) else return :finished(@finish(holder))
    @running(holder).next_step += 1
    match step {
      :compute(span) => @running(holder).compute_left = span.micros()
      :sleep(span) => {
        @running_links.join(edit @asleep, holder, @time + span.micros())
        @cpu = :blocked
        return :slept(@run_of(holder))
      }
    }
  }

  none
}

fn Scheduler.finish(edit self, index: Member) -> Run {
  proved require @is_sound() and @cpu == :held(index)
  claim @is_sound() and accounts_for(:finished(result), old @items, @items)
  claim work_left(@items) < work_left(old @items)
  claim keeps_queues(old @queues, @queues)
  claim accounts_for_deadlines(:finished(result), old self, self)
  claim @records_finish(:finished(result), old @items) and result.item.index == index
  claim if result.worker != :rescuer { @is_handing_over() }

  run = @run_of(index)
  submission = @running(index).submission
  @last_finish = proof_only(Finish { submission, time: @time })
  @queues[run.queue.index].generations.leave(submission.generation)
  if @repeats_after(index) is some(interval) { @arm(index, run.queue, interval) }

  @items[index].running = none
  @cpu = if run.worker == :rescuer { :left_by_rescuer } else { :free }
  @workers.release(run.worker, @time)
  @release_slot(run.queue)
  if @items[index].pending is some(pending) and pending.place == :parked {
    @join_lane(index, pending.submission)
  }

  run
}

// The delay to arm an item with as its run finishes, if it's to be armed then.
fn Scheduler.repeats_after(self, index: Member) -> Interval? {
  interval = try @items[index].interval
  has_next_run = @deadlines.get(index) is not none or @items[index].pending is not none
  if has_next_run or @running(index).is_canceled { none } else { interval }
}

fn Scheduler.wake_sleepers(edit self) {
  proved require @is_sound()
  claim terminates
  claim @is_sound()
  claim identical(self, Scheduler {
    ..old self,
    running_links: @running_links,
    awake: @awake,
    asleep: @asleep,
  })

  claim @has_woken_all()
  claim every at in 0..@items.size { @is_awake(at) == (old self).is_awake(at) }

  while @asleep.first() is some(sleeper) and @running_links.key(sleeper) <= @time {
    invariant @is_sound()
    invariant every at in 0..@items.size { @is_awake(at) == (old self).is_awake(at) }
    decreases range_list(0, @items.size).count(at => @running_links.is_in(asleep_name, at))

    spec links = @running_links
    proof first_is_lowest(@running_links, @asleep)
    @running_links.leave(edit @asleep, sleeper)
    @make_awake(sleeper)
    proof count_differs_at(
      range_list(0, @items.size),
      sleeper,
      at => links.is_in(asleep_name, at),
      at => @running_links.is_in(asleep_name, at),
    )
  }
}

// If a run that's ready should have the CPU next, starts it, or adds the worker that it needs.
fn Scheduler.start_or_grow(edit self) -> Event? {
  proved require @is_sound() and @has_woken_all()
  claim @is_sound() and accounts_for(result, old @items, @items)
  claim if result is none { only_parks(old self, self) } else { makes_progress(old self, self) }
  claim identical(@running_links, old @running_links)
  claim identical(@queues, old @queues) and @time == old @time and @memory == old @memory
  claim @cpu == cpu_after(result, old @cpu)
  claim if result is some(:started(run)) { (old self).is_right_worker(run) }
  claim if result is not none { (old self).takes_up_work(result) }
  claim @passes_over_none_awake(result)
  claim if result is none { @leaves_cpu_to_awake() }
  claim if result is none { identical(@workers, old @workers) }
  claim grows_only_if_needed(result, old self, self)
  claim if result is none { is_lull(old @items, @items) }
  claim if result is some(:started(run)) { has_slot(old @items, run) }

  proof first_is_lowest(@running_links, @awake)
  source = try @worker_source()
  index = try @first_ready(is_urgent_only: source == :rescuer)
  if @awake.first() is some(rival) and @running_links.key(rival) < @pending_links.key(index) {
    return none
  }

  worker = match source {
    :idle => @workers.take_idle()
    :rescuer => @workers.take_rescuer()
    :new => return :worker_added(@workers.add(@time))
  }

  :started(@start(index, worker))
}

// Where the worker would come from if a run started now, or none if no run may start.
fn Scheduler.worker_source(self) -> Source? {
  if @cpu is :held(_) { return none }
  if @workers.idle_count() > 0 { return :idle }

  // The CPU is also let go when the rescuer finishes, but that's no reason to grow. So even if
  // memory is back, the rescuer may have to stay on, or urgent work would wait for later work.
  if @memory == :available and (@cpu == :blocked or @awake.is_empty()) { return :new }
  may_rescue = @memory == :exhausted or @cpu == :left_by_rescuer
  if may_rescue and @workers.is_rescuer_free { :rescuer } else { none }
}

// Returns the item with the earliest run that's ready to start.
fn Scheduler.first_ready(edit self, is_urgent_only: Bool) -> Member? {
  proved require @is_sound()
  claim @is_sound() and only_parks(old self, self)
  claim if result is some(index) and is_urgent_only { @pending_lane(index) == :urgent }
  claim every at in 0..@items.size {
    if @is_ready(at) and (@pending_lane(at) == :urgent or not is_urgent_only) {
      result is some(index) and @pending_number(index) <= @pending_number(at)
    }
  }

  claim if result is some(index) { @is_ready(index) }

  urgent = @first_ready_in(:urgent)
  if is_urgent_only { return urgent }
  ordinary = @first_ready_in(:ordinary) else return urgent
  if urgent is some(index) and @pending_links.key(index) < @pending_links.key(ordinary) {
    index
  } else {
    ordinary
  }
}

// Returns the first item in a lane that isn't still running, and parks those ahead of it.
fn Scheduler.first_ready_in(edit self, lane: Lane) -> Member? {
  proved require @is_sound()
  claim terminates
  claim @is_sound() and only_parks(old self, self)
  claim if result is some(index) { @is_ready(index) }
  claim if result is some(index) { @pending_lane(index) == lane }
  claim every at in 0..@items.size {
    if @is_ready(at) and @pending_lane(at) == lane {
      result is some(index) and @pending_number(index) <= @pending_number(at)
    }
  }

  loop {
    invariant @is_sound() and only_parks(old self, self)
    decreases @items.count(state => state.pending?.place == :lane)

    proof first_is_lowest(@pending_links, @lanes[Int(lane)])
    index = try @lanes[Int(lane)].first()
    if @items[index].running is none { return index }
    @pending_links.leave(edit @lanes[Int(lane)], index)
    edit pending = @items[index].pending else panic("only a pending item is in line")
    pending.place = :parked
  }
}

// Starts a ready run on a worker that has just been taken for it. The scheduler isn't sound while
// that worker has no run, so it's the caller that claims that it is again afterward.
fn Scheduler.start(edit self, index: Member, worker: Worker) -> Run {
  proved require pending_in_line(@items, @queues, @lanes, @pending_links)
  proved require parked_are_running(@items) and @is_ready(index) and @cpu is not :held(_)
  claim accounts_for(:started(result), old @items, @items)
  claim work_left(@items) < work_left(old @items)
  claim result.item.index == index and result.worker == worker

  pending = @items[index].pending.take() else panic("only a pending item is in line")
  @pending_links.leave(edit @lanes[@lane_of(pending.submission)], index)
  @items[index].running = Running { submission: pending.submission, worker }
  @cpu = :held(index)
  @run_of(index)
}

// Gives the CPU to the earliest run that's awake, unless an earlier one holds it.
fn Scheduler.resume(edit self) -> Event? {
  proved require @is_sound() and @has_woken_all() and @leaves_cpu_to_awake()
  claim @is_sound()
  claim if result is none { identical(self, old self) } else { makes_progress(old self, self) }
  claim identical(self, Scheduler {
    ..old self,
    running_links: @running_links,
    awake: @awake,
    cpu: @cpu,
  })

  claim @cpu == cpu_after(result, old @cpu)
  claim result is none or result is some(:resumed(_))
  claim @passes_over_none_awake(result)
  claim if result is none { @wastes_no_time() }
  claim if not (old self).wastes_no_time() { (old self).takes_up_work(result) }

  proof first_is_lowest(@running_links, @awake)
  index = try @awake.first()
  if @cpu is :held(holder) {
    if @running(holder).submission.number < @running_links.key(index) { return none }
    @make_awake(holder)
  }

  @running_links.leave(edit @awake, index)
  @cpu = :held(index)
  :resumed(@run_of(index))
}

// Slots and lines.

// Adds a pending run.
fn Scheduler.enqueue(edit self, index: Member, to: Queue) {
  proved require @is_sound() and @items.get(index) is some(state) and state.pending is none
  proved require not @items[index].is_canceling() and not @items[index].is_vacant
  proved require not @is_armed(index)
  claim @is_sound()

  generation = @queues[to.index].generations.enter()
  @submission_count += 1
  submission = Submission { number: @submission_count, queue: to, generation }
  edit queue = @queues[to.index]
  if queue.free_slots > 0 {
    queue.free_slots -= 1
    @join_lane(index, submission)
  } else {
    @pending_links.join(edit queue.backlog, index, submission.number)
    @items[index].pending = Pending { submission, place: :backlog }
  }
}

// Takes back a pending run.
fn Scheduler.withdraw(edit self, index: Member) {
  proved require @is_sound()
  claim @is_sound()
  claim keeps_queues(old @queues, @queues)
  claim same_items(old @items, @items)
  claim same_running(old @items, @items, except: none)
    and same_pending(old @items, @items, except: index)
  claim @items[index].pending is none

  pending = @items[index].pending.take() else panic("the caller has seen that it's pending")
  queue = pending.submission.queue
  match pending.place {
    :backlog => @pending_links.leave(edit @queues[queue.index].backlog, index)
    :lane => @pending_links.leave(edit @lanes[@lane_of(pending.submission)], index)
    :parked => {}
  }

  if pending.place != :backlog { @release_slot(queue) }
  @queues[queue.index].generations.leave(pending.submission.generation)
}

// Hands a slot straight to the first run in the backlog, so no slot is free while a run waits.
fn Scheduler.release_slot(edit self, queue: Queue) {
  proved require slots_agree(@items, @queues, in_hand: queue.index)
  proved require in_order(@items, @submission_count)
  proved require pending_in_line(@items, @queues, @lanes, @pending_links)
  claim slots_agree(@items, @queues, in_hand: none) and in_order(@items, @submission_count)
  claim pending_in_line(@items, @queues, @lanes, @pending_links)
  claim accounts_for(none, old @items, @items)
  claim keeps_queues(old @queues, @queues)

  edit state = @queues[queue.index]
  proof first_is_lowest(@pending_links, state.backlog)
  if state.backlog.first() is some(index) {
    @pending_links.leave(edit state.backlog, index)
    pending = @items[index].pending else panic("only a pending item is in line")
    @join_lane(index, pending.submission)
  } else {
    state.free_slots += 1
  }
}

inline fn Scheduler.join_lane(edit self, index: Member, submission: Submission) {
  @items[index].pending = Pending { submission, place: :lane }
  @pending_links.join(edit @lanes[@lane_of(submission)], index, submission.number)
}

inline fn Scheduler.make_awake(edit self, index: Member) {
  @running_links.join(edit @awake, index, @running(index).submission.number)
}

// Lookups.

fn Scheduler.lane_of(self, submission: Submission) -> Int {
  Int(@queues[submission.queue.index].lane)
}

fn Scheduler.state(self, item: Item) -> edit ItemState {
  edit state = @items[item.index]
  if state.serial != item.serial or state.is_vacant { panic("the item has been removed") }
  state
}

fn Scheduler.deadline(self, item: Item) -> Deadline? {
  _ = @state(item)  // This checks the handle.
  @deadlines.get(item.index)
}

fn Scheduler.has_drained(self, queue: Queue, boundary: Generation) -> Bool {
  @queues[queue.index].generations.has_drained(boundary)
}

// Whether an item is no longer running the submission with this number.
fn Scheduler.has_stopped(self, index: Member, number: Int) -> Bool {
  @items[index].running?.submission.number != number
}

fn Scheduler.running(self, index: Member) -> edit Running {
  @items[index].running else panic("only a running item has the CPU or waits for it")
}

fn Scheduler.run_of(self, index: Member) -> Run {
  running = @running(index)
  item = Item { index, serial: @items[index].serial }
  Run { item, queue: running.submission.queue, worker: running.worker }
}
