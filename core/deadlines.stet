// Sets, drops and expires the deadlines of armed items.

part of workpools

// `time` is in microseconds, and may be past the clock's end. Deadlines are numbered in the order
// they were set.
type Deadline { time: Int, number: Count, queue: Queue }

// By time, and then by number.
Deadline is Ranked {
  fn rank(self) -> i128 { i128(@time) * (1 << 63) + @number }
}

// An item's key in `armed_links` until it's first armed. It's never read.
const blank_deadline = Deadline { time: 0, number: 0, queue: Queue { index: 0 } }

fn Scheduler.set_deadline(edit self, index: Member, queue: Queue, delay: Duration) {
  @deadline_count += 1
  deadline = Deadline { time: @time + delay.micros(), number: @deadline_count, queue }
  @items[index].deadline = deadline
  @armed_links.join(edit @armed, index, deadline)
}

// Returns whether the item had a deadline.
fn Scheduler.drop_deadline(edit self, index: Member) -> ignorable Bool {
  if @items[index].deadline is none { return false }
  @items[index].deadline = none
  @armed_links.leave(edit @armed, index)
  true
}

// Submits the item with the first deadline, if that's due.
fn Scheduler.expire(edit self) -> Event? {
  claim never allocates

  index = try @armed.first()
  deadline = @deadline(index)
  if deadline.time > @time { return none }
  @drop_deadline(index)
  @enqueue(index, deadline.queue)
  :expired(Item { index, serial: @items[index].serial }, deadline.queue)
}

// The delay to arm an item with as its run finishes, if it's to be armed then.
fn ItemState.repeats_after(self) -> Interval? {
  interval = try @interval
  if @deadline is not none or @pending is not none or @running?.is_canceled == true { return none }
  interval
}

fn Scheduler.deadline(self, index: Member) -> Deadline {
  @items[index].deadline else panic("only an armed item is in line to expire")
}
