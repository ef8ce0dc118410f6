// The plain version of a pool. It keeps every submission in one list, searches that for each
// decision, and moves its clock a microsecond at a time. pair.tests compares the two.

import workpools { Event, Memory, Refusal, Run, Worker }
import ./helpers { Request }
import ./scenario { Rig, Scenario }

pub type Phase = pending | started | over

// `flushed_at` is how many jobs there were when a flush first waited for this one.
pub data Job {
  item: Size,
  queue: Size,
  phase: Phase = :pending,
  worker: Worker? = none,
  steps_taken: Size = 0,
  compute_left: Int = 0,
  wakes_at: Int = 0,
  is_canceled: Bool = false,
  flushed_at: Size? = none,
}

pub data Alarm { item: Size, queue: Size, time: Int }

pub type Answer = accepted | unchanged | refused(Refusal)

// `alarms` are in the order they were set.
pub data Model {
  scenario: Scenario,
  jobs: List<Job> = [],
  alarms: List<Alarm> = [],
  time: Int = 0,
  holder: Size? = none,
  has_blocked: Bool = false,
  last_on_cpu: Worker? = none,
  memory: Memory = :available,
  idle: List<(Worker, Int)> = [(:numbered(1), 0)],
  worker_count: Int = 1,
  last_worker: Int = 1,
}

pub fn Model.job_of(self, item: Size, phase: Phase) -> Size? {
  @jobs.find_where(job => job.item == item and job.phase == phase)
}

pub fn Model.alarm_of(self, item: Size) -> Alarm? {
  @alarms.first_where(alarm => alarm.item == item)
}

pub fn Model.ask(edit self, request: Request, item: Size, queue: Size, rig: Rig) -> Answer {
  if @job_of(item, :pending) is some(at) {
    if @jobs[at].queue == queue { return :unchanged }
    return :refused(:pending_elsewhere(rig.queues[@jobs[at].queue]))
  }

  if @job_of(item, :started) is some(at) and @jobs[at].is_canceled {
    return :refused(:being_canceled)
  }

  if @alarm_of(item) is some(alarm) {
    if alarm.queue != queue { return :refused(:armed_elsewhere(rig.queues[alarm.queue])) }
    if request is :arm(_) { return :unchanged }
  }

  @alarms.retain(alarm => alarm.item != item)
  match request {
    :arm(delay) | :rearm(delay) if delay > 0s =>
      @alarms.push(Alarm { item, queue, time: @time + delay.micros() })
    else => @jobs.push(Job { item, queue })
  }

  :accepted
}

pub fn Model.move(edit self, item: Size, queue: Size) -> Bool {
  at = @job_of(item, :pending) else return false
  if @jobs[at].queue == queue or @jobs[at].flushed_at is not none { return false }
  @jobs[at].phase = :over
  @jobs.push(Job { item, queue })
  true
}

pub fn Model.unfinished(self, matches: fn(Job) -> Bool) -> List<Size> {
  var found = List<Size>()
  for at, job in @jobs {
    if job.phase != :over and matches(job) { found.push(at) }
  }

  found
}

pub fn Model.is_awake(self, job: Job) -> Bool { job.phase == :started and job.wakes_at <= @time }

fn Model.may_grow(self) -> Bool {
  @memory == :available and (@has_blocked or not @jobs.any(job => @is_awake(job)))
}

pub fn Model.is_ready(self, at: Size) -> Bool {
  job = @jobs[at]
  if job.phase != :pending or @job_of(job.item, :started) is not none { return false }
  ahead = @jobs[..at].count(other => other.queue == job.queue and other.phase != :over)
  @scenario.queues[job.queue].has_room(ahead)
}

fn Model.can_start(self, at: Size) -> Bool {
  if @holder is not none or not @is_ready(at) { return false }
  if not @idle.is_empty() or @may_grow() { return true }
  if @memory == :available and @last_on_cpu != :rescuer { return false }
  @scenario.queues[@jobs[at].queue].is_urgent
    and not @jobs.any(other => other.phase == :started and other.worker == :rescuer)
}

fn Model.run(self, at: Size, rig: Rig) -> Run {
  job = @jobs[at]
  worker = job.worker else panic("the job has started")
  Run { item: rig.items[job.item], queue: rig.queues[job.queue], worker }
}

fn Model.carry_on(edit self, at: Size, rig: Rig) -> Event? {
  run = @run(at, rig)
  @last_on_cpu = run.worker
  edit job = @jobs[at]
  for step in @scenario.scripts[job.item][job.steps_taken..] {
    if job.compute_left > 0 { break }
    job.steps_taken += 1
    match step {
      :compute(span) => job.compute_left = span.micros()
      :sleep(span) => {
        job.wakes_at = @time + span.micros()
        (@holder, @has_blocked) = (none, true)
        return :slept(run)
      }
    }
  }

  if job.compute_left > 0 { return none }
  job.phase = :over
  (@holder, @has_blocked) = (none, false)
  if run.worker != :rescuer { @idle.push((run.worker, @time)) }
  @repeat(@jobs[at])
  :finished(run)
}

fn Model.repeat(edit self, job: Job) {
  interval = @scenario.intervals[job.item] else return
  if @alarm_of(job.item) is none and @job_of(job.item, :pending) is none and not job.is_canceled {
    @alarms.push(Alarm { item: job.item, queue: job.queue, time: @time + interval.micros() })
  }
}

fn Model.start(edit self, at: Size, rig: Rig) -> Event {
  if @idle.is_empty() and @may_grow() {
    @worker_count += 1
    @last_worker += 1
    @idle.push((:numbered(@last_worker), @time))
    return :worker_added(:numbered(@last_worker))
  }

  @jobs[at].worker = if @idle.pop() is some((worker, _)) { worker } else { :rescuer }
  @jobs[at].phase = :started
  @holder = at
  :started(@run(at, rig))
}

pub fn Model.event_now(edit self, rig: Rig) -> Event? {
  if @alarms.find_where(alarm => alarm.time == @time) is some(at) {
    Alarm { item, queue, .. } = @alarms.remove(at)
    @jobs.push(Job { item, queue })
    return :expired(rig.items[item], rig.queues[queue])
  }

  if @holder is some(at) and @carry_on(at, rig) is some(event) { return event }
  for at in 0..@jobs.size {
    if @holder == at { break }
    if @can_start(at) { return @start(at, rig) }
    if @is_awake(@jobs[at]) {
      @holder = at
      return :resumed(@run(at, rig))
    }
  }

  (worker, since) = try @idle.first()
  if @worker_count == 1 or @time - since < @scenario.idle_timeout { return none }
  @idle.remove(0)
  @worker_count -= 1
  :worker_retired(worker)
}

pub fn Model.next_event(edit self, until: Int, rig: Rig) -> Event? {
  loop {
    if @event_now(rig) is some(event) { return event }
    if @time == until { return none }
    @time += 1
    if @holder is some(at) { @jobs[at].compute_left -= 1 }
  }
}
