// Why a sound scheduler keeps the pool's promises. None of this is compiled.

part of workpools

// A pending run has a slot exactly when its turn has come.
proof fn slots_go_by_turn(scheduler: Scheduler, index: Int) {
  require scheduler.is_sound()
  claim if scheduler.items.get(index)?.pending is some(pending) {
    scheduler.has_turn(pending.submission) == (pending.place != :backlog)
  }

  if scheduler.items.get(index)?.pending is some(pending) {
    (items, queue) = (scheduler.items, pending.submission.queue.index)
    if pending.place == :backlog {
      sum_le(
        items,
        state => state.slots_in(queue),
        state => state.runs_ahead_of(pending.submission),
      )
    } else {
      rest = items.without(index)
      sum_le(rest, state => state.runs_ahead_of(pending.submission), state => state.slots_in(queue))
      sum_without(items, index, state => state.runs_ahead_of(pending.submission))
    }
  }
}

proof fn turns_are_given(scheduler: Scheduler) {
  require scheduler.is_sound()

  about Scheduler.gives_turns
  claim scheduler.gives_turns()

  prove every at, state in scheduler.items {
    if state.pending is some(pending) {
      scheduler.has_turn(pending.submission) == (pending.place != :backlog)
    }
  } by {
    slots_go_by_turn(scheduler, at)
  }
}

proof fn limits_are_kept(scheduler: Scheduler) {
  require scheduler.is_sound()

  about Scheduler.keeps_limits
  claim scheduler.keeps_limits()
}

// A run that has a slot may start.
proof fn may_start(scheduler: Scheduler, run: Run) {
  require scheduler.is_sound()
  require has_slot(scheduler.items, run)
  claim scheduler.is_next(run)

  (items, index, queue) = (scheduler.items, run.item.index, run.queue.index)
  slots_go_by_turn(scheduler, index)
  sum_without(items, index, state => state.slots_in(queue))
  prove every at, other in items {
    if at != index {
      other.slots_in(queue) + items[index].slots_in(queue)
        <= items.sum(state => state.slots_in(queue))
    }
  }
}

// If no item is running, a worker is idle and no queue is full, so any pending run could start.
proof fn nothing_is_stranded(scheduler: Scheduler) {
  require scheduler.is_sound() and scheduler.wastes_no_time()
  claim if every state in scheduler.items { state.running is none } {
    every state in scheduler.items { state.pending is none }
  }

  items = scheduler.items
  if every state in items { state.running is none } {
    // The last worker never retires, and it has no run.
    prove scheduler.workers.idle_count() > 0

    // So no pending run holds a slot, or it could start, and then none is in a backlog either.
    prove every at, queue in scheduler.queues { queue.free_slots > 0 }
  }
}

proof fn rescuer_is_ready(scheduler: Scheduler) {
  require scheduler.is_sound()
  claim if scheduler.needs_rescuer() {
    scheduler.workers.is_rescuer_free and not scheduler.wastes_no_time()
  }
}

// A pending run is counted in its generation, so that isn't one that's still to come.
proof fn generation_has_begun(scheduler: Scheduler, index: Int) {
  require scheduler.is_sound()
  claim if scheduler.items.get(index)?.pending is some(pending) {
    pending.submission.generation <= scheduler.current(pending.submission.queue.index)
  }

  if scheduler.items.get(index)?.pending is some(pending) {
    Submission { queue, generation, .. } = pending.submission
    sum_without(scheduler.items, index, state => state.runs_in(queue.index, generation))
    prove counted(scheduler.queues, queue.index, generation) > 0
  }
}

// A ticket becomes done in an event only if that's the finish of a run that it waits for.
proof fn only_a_finish_completes(before: Pool, after: Pool, event: Event?, ticket: Ticket) {
  require accounts_for(event, before.scheduler.items, after.scheduler.items)
  claim if before.has_issued(ticket)
      and after.has_issued(ticket)
      and not before.is_done(ticket)
      and after.is_done(ticket) {
    event is some(:finished(run))
      and before.scheduler.items.get(run.item.index)?.running is some(running)
      and ticket.waits_for(running.submission)
  }
}

proof fn no_runs_means_done(pool: Pool, ticket: Ticket) {
  claim if pool.has_issued(ticket) and every state in pool.scheduler.items { state.has_no_run() } {
    pool.is_done(ticket)
  }
}
