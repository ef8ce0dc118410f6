// Keeps track of a pool's workers: how many there are, and which of them are idle. The rescuer is
// kept apart. It's there from the start, and is never counted or retired.

// Workers are numbered from 1, and a number is never used again.
pub type Worker = numbered(Int) | rescuer

Worker is Shown {
  fn text(self) -> Text {
    match self {
      :numbered(number) => "worker {number}"
      :rescuer => "the rescuer"
    }
  }
}

// `since` is in microseconds, as are all the times here.
type Idler { number: Int, since: Int }

// The worker that has been idle longest is at the front of `idle`. Work goes to the one at the
// back, so that those that the pool can do without stay idle until they retire.
pub type Workers {
  idle_timeout: Int,
  idle: Deque<Idler>,
  last_number: Int = 1,
  pub readonly count: Size = 1,
  pub readonly is_rescuer_free: Bool = true,
}
  claim @count >= 1

pub fn Workers.new(idle_timeout: Int) -> Workers {
  Workers { idle_timeout, idle: Deque.of([Idler { number: 1, since: 0 }]) }
}

pub fn Workers.idle_count(self) -> Size { @idle.size }

// Adds a worker, which is idle at first.
pub fn Workers.add(edit self, now: Int) -> Worker {
  @last_number += 1
  @count += 1
  @idle.push_back(Idler { number: @last_number, since: now })
  :numbered(@last_number)
}

pub fn Workers.take_idle(edit self) -> Worker {
  idler = @idle.pop_back() else panic("the caller has seen that a worker is idle")
  :numbered(idler.number)
}

pub fn Workers.take_rescuer(edit self) -> Worker {
  require @is_rescuer_free

  @is_rescuer_free = false
  :rescuer
}

pub fn Workers.release(edit self, worker: Worker, now: Int) {
  match worker {
    :numbered(number) => @idle.push_back(Idler { number, since: now })
    :rescuer => @is_rescuer_free = true
  }
}

// Returns when a worker will retire if it gets no work before then. The last one never does.
pub fn Workers.next_retirement(self) -> Int? {
  if @count == 1 { none } else { (try @idle.first()).since + @idle_timeout }
}

// Retires a worker, if one has been idle for long enough.
pub fn Workers.retire(edit self, now: Int) -> Worker? {
  if now < try @next_retirement() { return none }
  idler = try @idle.pop_front()
  @count -= 1
  :numbered(idler.number)
}
