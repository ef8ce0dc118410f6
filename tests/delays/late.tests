// When later work may delay a flush, and by how much. This checks NOTES.md's rule on that, in
// random workloads where cancellations, moves and shortages of memory meet. The events are the
// pool's, and the model says which runs are awake or ready. A job is earlier than another if its
// position in the model is lower.

import workpools { Event, Ticket }
import ../model { Model }
import ../pair { Pair }
import ../scenario { Command, Rig, Scenario }

// What can leave a run ready to start while later work has the CPU.
type Cause = cancellation | move | shortage

// How later work got or kept the CPU while an earlier run was ready.
type Lead = kept_cpu | woke | rescued | rescued_with_memory

// A run that sleeps, or finishes on any worker but the rescuer, hands the CPU over. `causes` are
// those since the last handover, including a shortage that was still going on then.
type Referee {
  pair: Pair,
  is_handing_over: Bool = false,
  causes: Set<Cause> = Set(),
  seen: Set<(Cause, Lead)> = Set(),
}

fn Referee.new(scenario: Scenario) -> Referee { Referee { pair: Pair.new(scenario) } }

fn earliest_awake_or_ready(model: Model) -> Size? {
  for at, job in model.jobs {
    if model.is_awake(job) or model.is_ready(at) { return at }
  }

  none
}

// Whether a job before `end` is ready to start while a later one has the CPU.
fn has_wait(model: Model, end: Size) -> Bool {
  holder = model.holder else return false
  for at in 0..min(holder, end) {
    if model.is_ready(at) { return true }
  }

  false
}

fn Referee.step(edit self, until: Int) -> Bool {
  (time, earliest) = (@pair.model.time, earliest_awake_or_ready(@pair.model))
  event = @pair.step(until)
  model = @pair.model
  is_due = @is_handing_over and model.memory == :available and earliest is not none
  if is_due {
    expect model.time == time
    expect event is some(:expired(_, _) | :worker_added(_)) or model.holder == earliest
  }

  match event {
    some(:slept(_)) => @hand_over()
    some(:finished(run)) => if run.worker == :rescuer {
      @causes.add(:shortage)
    } else {
      @hand_over()
    }
    else => @is_handing_over = is_due and model.holder is none
  }

  @check_wait(event)
  event is not none
}

fn Referee.hand_over(edit self) {
  @is_handing_over = true
  @causes.retain(cause => cause == :shortage and @pair.model.memory == :exhausted)
}

// Every wait has one of the causes, and only the rescuer starts later work during one.
fn Referee.check_wait(edit self, event: Event?) {
  model = @pair.model
  if not has_wait(model, end: model.jobs.size) { return }
  expect not @causes.is_empty()

  lead: Lead = match event {
    some(:started(run)) => {
      queue = @pair.rig.queues.find(run.queue) else panic("an unknown queue")
      expect run.worker == :rescuer and model.scenario.queues[queue].is_urgent
      if model.memory == :available { :rescued_with_memory } else { :rescued }
    }
    some(:resumed(_)) => :woke
    else => :kept_cpu
  }

  if @causes.keys() is [cause] { @seen.add((cause, lead)) }
}

fn Referee.obey(edit self, command: Command) {
  match command {
    :step(span) => _ = @step(@pair.model.time + span)
    :advance(span) => {
      until = @pair.model.time + span
      while @step(until) {}
    }
    else => {
      unfinished = @pair.model.jobs.map(job => job.phase != :over)
      @pair.obey(command)
      has_withdrawn =
        @pair.model.jobs[..unfinished.size].map(job => job.phase != :over) != unfinished
      if has_withdrawn {
        @causes.add(if command is :cancel(_) { :cancellation } else { :move })
      }

      if @pair.model.memory == :exhausted { @causes.add(:shortage) }
    }
  }
}

test "a ready run waits for later work only as the rule says" (seed: u64) {
  scenario = if each(true, false) {
    Scenario.turbulent(seed)
  } else {
    Scenario.new(seed, has_deadlines: true, has_moves: true)
  }

  var referee = Referee.new(scenario)
  for command in scenario.commands { referee.obey(command) }
}

test "the turbulent workloads reach each kind of wait" {
  var seen = Set<(Cause, Lead)>()
  for seed in 0..100 {
    scenario = Scenario.turbulent(u64(seed))
    var referee = Referee.new(scenario)
    for command in scenario.commands { referee.obey(command) }
    seen.add_all(referee.seen)
  }

  for cause in Cause.all {
    expect seen.has((cause, :kept_cpu)) and seen.has((cause, :woke))
  }

  expect seen.has((:shortage, :rescued)) and seen.has((:shortage, :rescued_with_memory))
}

// When the jobs before `end` that a ticket waits for would be over, with no later jobs at all, and
// if a ready run could always take the CPU from a later one.
fn time_without_waits(take model: Model, rig: Rig, jobs: [Size], end: Size) -> Int {
  model.jobs.truncate(end)
  model.alarms.clear()
  while jobs.any(at => model.jobs[at].phase != :over) {
    if model.holder is some(holder) and (holder >= end or has_wait(model, end)) {
      model.holder = none
    }

    model.has_blocked = true
    expect model.next_event(model.time + 1000, rig) is not none
  }

  model.time
}

// With memory available from now on, a ticket is done on time unless an earlier run has to wait.
// Then it's late by no more than the waits, and what earlier runs compute once the first has begun.
fn check_lateness(take pair: Pair, ticket: Ticket, jobs: [Size]) {
  pair.obey(:set_memory(:available))
  end = (jobs.last() else panic("the ticket isn't done")) + 1
  on_time = time_without_waits(pair.model, pair.rig, jobs, end)
  var has_waited = false, allowance = 0
  while not pair.rig.pool.is_done(ticket) {
    (since, is_waiting) = (pair.model.time, has_wait(pair.model, end))
    has_waited = has_waited or is_waiting
    is_allowed = is_waiting or (has_waited and pair.model.holder is some(holder) and holder < end)
    expect pair.step(since + 1000) is not none
    if is_allowed { allowance += pair.model.time - since }
  }

  time = pair.rig.pool.now().micros()
  expect if has_waited { time <= on_time + allowance } else { time == on_time }
}

test "a flush is late only by the waits, and by the computing of earlier runs" (seed: u64) {
  scenario = Scenario.turbulent(seed)
  var pair = Pair.new(scenario)
  for command in scenario.commands {
    pair.obey(command)
    pair.tickets.retain(((ticket, _)) => not pair.rig.pool.is_done(ticket))
    if command is :cancel(_) | :move(_, _) | :set_memory(:available) {
      for (ticket, jobs) in pair.tickets { check_lateness(pair, ticket, jobs) }
    }
  }
}
