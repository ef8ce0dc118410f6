// What's true of a scheduler between any two of its steps. None of this is compiled.

part of workpools

spec fn Scheduler.is_sound(self) -> Bool {
  pending_in_line(@items, @queues, @ready, @pending_links)
    and running_in_line(@items, @cpu, @awake, @asleep, @running_links)
    and counts_agree(@items, @queues)
}

// A backlog is named by its queue's position.
spec fn ready_name(lane: Int) -> Int { -1 - lane }

const awake_name = 0
const asleep_name = 1

// Each pending run is in the line that its place says, by its number, and nothing else is in one.
spec fn pending_in_line(
  items: [ItemState],
  queues: [QueueState],
  ready: [Line; 2],
  links: Links,
) -> Bool {
  opaque
  links.size() == items.size
    and (every lane in 0..2 {
      ready[lane].name == ready_name(lane) and links.agrees_with(ready[lane])
    })
    and (every at, queue in queues {
      queue.backlog.name == at and links.agrees_with(queue.backlog)
    })
    and every at, state in items {
      if state.pending is some(pending) {
        queue = pending.submission.queue.index
        queue < queues.size
          and links.key_of(at) == pending.submission.number
          and match pending.place {
            :backlog => links.is_in(queue, at)
            :ready => links.is_in(ready_name(Int(queues[queue].lane)), at)
            :parked => links.line_of(at) is none
          }
      } else {
        links.line_of(at) is none
      }
    }
}

// Each running item has the CPU, is waiting for it or is asleep, and no other item is.
spec fn running_in_line(
  items: [ItemState],
  cpu: Cpu,
  awake: Line,
  asleep: Line,
  links: Links,
) -> Bool {
  opaque
  links.size() == items.size
    and awake.name == awake_name
    and links.agrees_with(awake)
    and asleep.name == asleep_name
    and links.agrees_with(asleep)
    and (if cpu is :held(holder) { items.get(holder)?.running is not none })
    and every at, state in items {
      if state.running is some(running) and not (cpu is :held(holder) and holder == at) {
        links.is_in(asleep_name, at)
          or (links.is_in(awake_name, at) and links.key_of(at) == running.submission.number)
      } else {
        links.line_of(at) is none
      }
    }
}

// Each generation's count is the number of runs in it that are pending or running.
spec fn counts_agree(items: [ItemState], queues: [QueueState]) -> Bool {
  opaque
  every queue: Int {
    every generation: Generation {
      counted(queues, queue, generation) == items.sum(state => state.runs_in(queue, generation))
    }
  }
}

spec fn counted(queues: [QueueState], queue: Int, generation: Int) -> Int {
  if queues.get(queue) is some(state) { state.generations.runs_in(generation) } else { 0 }
}

spec fn Scheduler.is_startable(self, index: Int) -> Bool {
  @items.get(index) is some(state) and state.pending?.place == :ready and state.running is none
}
