// Runs a pool and the plain model side by side, and compares them after every call and event.

import workpools { Event, Ticket }
import ./helpers { Request, ask }
import ./model { Answer, Model }
import ./scenario { Command, Rig, Scenario }

// Each ticket is kept with the jobs that it waits for.
pub data Pair { rig: Rig, model: Model, tickets: List<(Ticket, List<Size>)> = [] }

pub fn Pair.new(scenario: Scenario) -> Pair {
  Pair { rig: scenario.rig(), model: Model { scenario } }
}

fn Pair.ask(edit self, request: Request, item: Size, queue: Size) -> Answer {
  is_new = ask(edit @rig.pool, request, @rig.items[item], @rig.queues[queue]) catch refusal {
    return :refused(refusal)
  }

  if is_new { :accepted } else { :unchanged }
}

fn Pair.cancel(edit self, item: Size) {
  cancellation = @rig.pool.cancel(@rig.items[item])
  expect cancellation.was_pending == (@model.job_of(item, :pending) is not none)
  expect cancellation.was_armed == (@model.alarm_of(item) is not none)
  @model.alarms.retain(alarm => alarm.item != item)
  if @model.job_of(item, :pending) is some(at) { @model.jobs[at].phase = :over }
  if @model.job_of(item, :started) is some(at) { @model.jobs[at].is_canceled = true }
  @tickets.push((cancellation.ticket, @model.unfinished(job => job.item == item)))
  @try_wait()
}

pub fn Pair.step(edit self, until: Int) -> Event? {
  event = @rig.pool.next_event(until * 1us)
  expect event == @model.next_event(until, @rig)
  @compare()
  event
}

// Waits for the newest ticket in a copy, which has to stop at the same event as the model does.
fn Pair.try_wait(self) {
  var pair = copy self
  (ticket, jobs) = @tickets.last() else panic("the caller has added a ticket")
  pair.rig.pool.wait(ticket)
  while jobs.any(at => pair.model.jobs[at].phase != :over) {
    expect pair.model.next_event(@model.time + 1000, @rig) is not none
  }

  pair.compare()
}

fn Pair.compare(self) {
  pool = @rig.pool
  expect pool.now().micros() == @model.time
  expect pool.worker_count() == @model.worker_count and pool.idle_worker_count() == @model.idle.size
  for at, item in @rig.items {
    expect pool.deadline(item)?.micros() == @model.alarm_of(at)?.time
    expect pool.is_pending(item) == (@model.job_of(at, :pending) is not none)
    expect pool.is_running(item) == (@model.job_of(at, :started) is not none)
  }

  for (ticket, jobs) in @tickets {
    expect pool.is_done(ticket) == jobs.all(at => @model.jobs[at].phase == :over)
  }
}

pub fn Pair.obey(edit self, command: Command) {
  match command {
    :ask(request, item, queue) =>
      expect @ask(request, item, queue) == @model.ask(request, item, queue, @rig)
    :move(item, queue) =>
      expect @rig.pool.move(@rig.items[item], @rig.queues[queue]) == @model.move(item, queue)
    :flush(queue) => {
      jobs = @model.unfinished(job => job.queue == queue)
      for at in jobs {
        @model.jobs[at].flushed_at = @model.jobs[at].flushed_at else @model.jobs.size
      }

      @tickets.push((@rig.pool.flush(@rig.queues[queue]), jobs))
      @try_wait()
    }
    :cancel(item) => @cancel(item)
    :renew(item) => {
      is_idle =
        @model.unfinished(job => job.item == item).is_empty() and @model.alarm_of(item) is none
      expect @rig.renew(item) == is_idle
    }
    :set_memory(memory) => {
      @rig.pool.set_memory(memory)
      @model.memory = memory
    }
    :step(span) => _ = @step(@model.time + span)
    :advance(span) => {
      var in_one_call = copy @rig
      in_one_call.pool.advance(span * 1us)
      until = @model.time + span
      while @step(until) is not none {}
      Pair { ..self, rig: in_one_call }.compare()
    }
  }

  @compare()
}

test "a pool agrees with the plain version, event for event" (seed: u64) {
  scenario = Scenario.new(seed, has_deadlines: each(false, true), has_moves: each(false, true))
  var pair = Pair.new(scenario)
  for command in scenario.commands { pair.obey(command) }
}
