// Why a pool can't have events forever, unless more work is submitted. A repeating item adds work,
// but only after time has passed, and the clock has an end. None of this is compiled.

part of workpools

// How many starts, steps and finishes are still to come.
spec fn work_left(items: [ItemState]) -> Int {
  opaque

  claim result >= 0

  items.sum(state => state.work_left())
}

spec fn ItemState.work_left(self) -> Int {
  (if @pending is none { 0 } else { @steps.size + 2 })
    + if @running is some(running) { max(@steps.size - running.next_step, 0) + 1 } else { 0 }
}

// Bounds how often the CPU can switch between runs. A run only gets it from nobody, or from a later
// run, so this falls when one is resumed. It also falls when a worker is added, since that one is
// idle until a run starts.
spec fn Scheduler.switches_left(self) -> Int {
  if @cpu is :held(holder) { return @running_number(holder) }
  lacks_worker = @workers.idle_count() == 0
    and any at in 0..@items.size { @is_ready_with_worker(at) }
  @submission_count + 1 + Int(lacks_worker)
}

// Some work got done, or else the CPU got nearer to doing some, or else a worker retired.
spec fn makes_progress(before: Scheduler, after: Scheduler) -> Bool {
  work_left(after.items) < work_left(before.items)
    or (work_left(after.items) == work_left(before.items)
      and (after.switches_left() < before.switches_left()
        or (after.switches_left() == before.switches_left()
          and after.workers.count < before.workers.count)))
}

spec fn Scheduler.has_retirement_due(self) -> Bool {
  @workers.next_retirement() is some(due) and due <= @time
}

// How many items are still to expire at the present time.
spec fn Scheduler.expiries_left(self) -> Int {
  @deadlines.by_item.count(entry => entry is some(deadline) and deadline.time <= @time)
}

// Time passed, or else an item expired, or else there was progress of those other kinds.
spec fn moves_on(before: Scheduler, after: Scheduler) -> Bool {
  after.time > before.time
    or after.expiries_left() < before.expiries_left()
    or (after.expiries_left() == 0 and makes_progress(before, after))
}
