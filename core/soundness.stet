// What's true of a scheduler between any two of its steps. None of this is compiled.

part of workpools

spec fn Scheduler.is_sound(self) -> Bool {
  pending_in_line(@items, @queues, @lanes, @pending_links)
    and running_in_line(@items, @cpu, @awake, @asleep, @running_links)
    and counts_agree(@items, @queues)
    and slots_agree(@items, @queues, in_hand: none)
    and in_order(@items, @submission_count)
    and cancellations_hold(@items)
    and vacancies_agree(@items, @vacant)
    and parked_are_running(@items)
    and workers_agree(@items, @workers)
    and deadlines_agree(@items, @deadlines, @time)
}

// A backlog is named by its queue's position.
spec fn lane_name(lane: Int) -> Int { -1 - lane }

const awake_name = 0
const asleep_name = 1

// Each pending run is in the line that its place says, by its number, and nothing else is in one.
spec fn pending_in_line(
  items: [ItemState],
  queues: [QueueState],
  lanes: [Line; 2],
  links: Links,
) -> Bool {
  opaque
  links.size() == items.size
    and (every lane in 0..2 {
      lanes[lane].name == lane_name(lane) and links.agrees_with(lanes[lane])
    })
    and (every at, queue in queues {
      queue.backlog.name == at and links.agrees_with(queue.backlog)
    })
    and every at, state in items {
      if state.pending is some(pending) {
        queue = pending.submission.queue.index
        queue < queues.size
          and links.key_of(at) == pending.submission.number
          and match pending.place {
            :backlog => links.is_in(queue, at)
            :lane => links.is_in(lane_name(Int(queues[queue].lane)), at)
            :parked => links.line_of(at) is none
          }
      } else {
        links.line_of(at) is none
      }
    }
}

// Each running item has the CPU, is waiting for it or is asleep, and no other item is.
spec fn running_in_line(
  items: [ItemState],
  cpu: Cpu,
  awake: Line,
  asleep: Line,
  links: Links,
) -> Bool {
  opaque
  links.size() == items.size
    and awake.name == awake_name
    and links.agrees_with(awake)
    and asleep.name == asleep_name
    and links.agrees_with(asleep)
    and (if cpu is :held(holder) { items.get(holder)?.running is not none })
    and every at, state in items {
      if state.running is some(running) and not (cpu is :held(holder) and holder == at) {
        links.is_in(asleep_name, at)
          or (links.is_in(awake_name, at) and links.key_of(at) == running.submission.number)
      } else {
        links.line_of(at) is none
      }
    }
}

// Each generation's count is the number of runs in it that are pending or running.
spec fn counts_agree(items: [ItemState], queues: [QueueState]) -> Bool {
  opaque
  every queue: Int {
    every generation: Generation {
      counted(queues, queue, generation) == items.sum(state => state.runs_in(queue, generation))
    }
  }
}

spec fn counted(queues: [QueueState], queue: Int, generation: Int) -> Int {
  if queues.get(queue) is some(state) { state.generations.runs_in(generation) } else { 0 }
}

// Each of a queue's slots is free, held by a run or being handed on, and none is free while a run
// is in the backlog.
spec fn slots_agree(items: [ItemState], queues: [QueueState], in_hand: u32?) -> Bool {
  opaque
  (every at, queue in queues {
    queue.free_slots >= 0
      and queue.free_slots
          + items.sum(state => state.slots_in(at))
          + (if in_hand is some(from) and from == at { 1 } else { 0 })
        == limit_of(queue.concurrency)
  })
    and every state in items {
      (if state.running is some(running) { running.submission.queue.index < queues.size })
        and if state.pending is some(pending) and pending.place == :backlog {
          queues.get(pending.submission.queue.index)?.free_slots == 0
        }
    }
}

spec fn ItemState.slots_in(self, queue: Int) -> Int {
  Int(@is_running_on(queue)) + Int(@is_pending_on(queue) and @pending?.place != :backlog)
}

// No two runs have one number, and a queue's runs get their slots in order of number.
spec fn in_order(items: [ItemState], submission_count: Int) -> Bool {
  opaque
  (every state in items { state.is_all_before(submission_count + 1) })
    and every at, state in items {
      every other_at, other in items {
        (if state.pending is some(pending) { other.lets_in(pending, is_same_item: other_at == at) })
          and if state.running is some(running) and other_at != at {
            other.running?.submission.number != running.submission.number
          }
      }
    }
}

spec fn ItemState.lets_in(self, pending: Pending, is_same_item: Bool) -> Bool {
  Submission { number, queue, .. } = pending.submission
  is_waiting = pending.place == :backlog
  (if @running is some(running) {
    running.submission.number != number
      and if is_waiting and running.submission.queue == queue { running.submission.number < number }
  })
    and if @pending is some(other) and not is_same_item {
      other.submission.number != number
        and if is_waiting and other.place != :backlog and other.submission.queue == queue {
          other.submission.number < number
        }
    }
}

spec fn cancellations_hold(items: [ItemState]) -> Bool {
  every state in items {
    if state.is_canceling() { state.pending is none }
  }
}

// A vacant position has no run, and `add_item` will hand it out only once.
spec fn vacancies_agree(items: [ItemState], vacant: [Member]) -> Bool {
  opaque
  (every state in items {
    if state.is_vacant { state.has_no_run() }
  })
    and (every index in vacant { index < items.size and items[index].is_vacant })
    and every j in 0..vacant.size {
      every i in 0..j { vacant[i] != vacant[j] }
    }
}

// So `finish` will put each back in line.
spec fn parked_are_running(items: [ItemState]) -> Bool {
  every state in items {
    if state.pending?.place == :parked { state.running is not none }
  }
}

// Every worker is idle or has one run, and so has the rescuer unless it's free.
spec fn workers_agree(items: [ItemState], workers: Workers) -> Bool {
  opaque
  items.sum(state => Int(state.running?.worker is some(:numbered(_))))
      == workers.count - workers.idle_count()
    and items.sum(state => Int(state.running?.worker == :rescuer))
      == Int(not workers.is_rescuer_free)
}

// No deadline is overdue, and an armed item isn't pending, being canceled or removed.
spec fn deadlines_agree(items: [ItemState], deadlines: Deadlines, time: Int) -> Bool {
  opaque
  deadlines.by_item.size == items.size and every at, state in items {
    if deadlines.by_item[at] is some(deadline) {
      deadline.time >= time
        and state.pending is none
        and not state.is_canceling()
        and not state.is_vacant
    }
  }
}

// What the steps promise each other.

spec fn has_slot(items: [ItemState], run: Run) -> Bool {
  items.get(run.item.index) is some(state)
    and state.serial == run.item.serial
    and state.pending is some(pending)
    and pending.submission.queue == run.queue
    and pending.place != :backlog
}

// No run has started, finished or been given a slot.
spec fn is_lull(before: [ItemState], after: [ItemState]) -> Bool {
  accounts_for(none, before, after) and every at, state in before {
    (after[at].pending?.place == :backlog) == (state.pending?.place == :backlog)
  }
}

spec fn only_parks(before: Scheduler, after: Scheduler) -> Bool {
  Scheduler { items, lanes, pending_links, .. } = after
  identical(after, Scheduler { ..before, items, lanes, pending_links })
    and is_lull(before.items, items)
    and work_left(items) == work_left(before.items)
    and every at, state in before.items { identical(items[at].running, state.running) }
}

spec fn Scheduler.has_woken_all(self) -> Bool {
  every at in 0..@items.size {
    @running_links.is_in(asleep_name, at) == @sleeps_past(at, @time)
  }
}

// Any run that could start comes after one that's awake.
spec fn Scheduler.leaves_cpu_to_awake(self) -> Bool {
  @cpu is :held(_) or every at in 0..@items.size {
    if @is_ready_with_worker(at) {
      @awake.first() is some(rival) and @running_number(rival) <= @pending_number(at)
    }
  }
}
