// The terms that the claims in workpools.stet are written in. None of this is compiled.

part of workpools

spec fn Scheduler.refuses(self, item: Item, queue: Queue) -> Bool {
  pending = @items.get(item.index)?.pending else return @is_canceling(item)
  pending.submission.queue != queue
}

spec fn Scheduler.is_canceling(self, item: Item) -> Bool {
  @items.get(item.index)?.running is some(running) and running.is_canceled
}

// Each item but `except` is running the same submission as before, or still running none.
spec fn same_running(before: [ItemState], after: [ItemState], except: Member?) -> Bool {
  after.size == before.size and every at, state in before {
    (except is some(changed) and at == changed)
      or after[at].running?.submission == state.running?.submission
  }
}

spec fn same_pending(before: [ItemState], after: [ItemState], except: Member?) -> Bool {
  after.size == before.size and every at, state in before {
    (except is some(changed) and at == changed)
      or after[at].pending?.submission == state.pending?.submission
  }
}

// An item starts only if it's pending and not running, which uses up its pending run. It's then
// running until it finishes, and no other event changes whether an item is pending or running.
spec fn accounts_for(event: Event?, before: [ItemState], after: [ItemState]) -> Bool {
  match event {
    some(:started(run)) => {
      at = run.item.index
      same_running(before, after, except: at)
        and same_pending(before, after, except: at)
        and at < before.size
        and before[at].pending is not none
        and before[at].running is none
        and after[at].pending is none
        and after[at].running?.submission == before[at].pending?.submission
    }
    some(:finished(run)) => {
      at = run.item.index
      same_running(before, after, except: at)
        and same_pending(before, after, except: none)
        and at < before.size
        and before[at].running is not none
        and after[at].running is none
    }
    else => same_running(before, after, except: none) and same_pending(before, after, except: none)
  }
}

spec fn Scheduler.current(self, queue: Int) -> Int {
  if @queues.get(queue) is some(state) { state.generations.current() } else { 0 }
}

spec fn ItemState.runs_in(self, queue: Int, generation: Int) -> Int {
  (if @pending is some(pending) and pending.submission.is_in(queue, generation) { 1 } else { 0 })
    + if @running is some(running) and running.submission.is_in(queue, generation) { 1 } else { 0 }
}

spec fn Submission.is_in(self, queue: Int, generation: Int) -> Bool {
  @queue.index == queue and @generation == generation
}
