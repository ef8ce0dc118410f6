import workpools { Event, Item, Pool, Queue, Ticket }

// The ways to ask for a run.
pub type Request = submit | arm(Duration) | rearm(Duration)

pub fn ask(edit pool: Pool, request: Request, item: Item, queue: Queue) -> Bool {
  match request {
    :submit => pool.submit(item, queue)
    :arm(delay) => pool.arm(item, queue, delay)
    :rearm(delay) => pool.rearm(item, queue, delay)
  }
}

// How much a story tells. `runs` leaves out the workers that are added or retire, and `outline`
// also leaves out the sleeping and resuming.
pub type Detail = everything | runs | outline

fn Detail.includes(self, event: Event) -> Bool {
  match event {
    :expired(_, _) | :started(_) | :finished(_) => true
    :slept(_) | :resumed(_) => self != :outline
    :worker_added(_) | :worker_retired(_) => self == :everything
  }
}

// Runs a pool up to a time, and describes each event, as in "3 b starts on 2". That begins with the
// time in milliseconds, and the items are named a, b, c and so on. If it's given queues, it names
// them P and Q, as in "3 Q: b starts on 2".
pub fn story(
  edit pool: Pool,
  items: [Item],
  queues: [Queue] = [],
  until: Duration = 1s,
  detail: Detail = :everything,
) -> List<Text> {
  var lines = List<Text>()
  while pool.next_event(until) is some(event) {
    if detail.includes(event) {
      lines.push("{pool.now().ms()} {queue_label(event, queues)}{describe(event, items)}")
    }
  }

  lines
}

pub fn outline(edit pool: Pool, items: [Item], until: Duration = 1s) -> List<Text> {
  story(edit pool, items, until: until, detail: :outline)
}

fn queue_label(event: Event, queues: [Queue]) -> Text {
  if queues.is_empty() { return "" }
  queue = match event {
    :expired(_, to) => to
    :started(run) | :slept(run) | :resumed(run) | :finished(run) => run.queue
    :worker_added(_) | :worker_retired(_) => return ""
  }

  ["P: ", "Q: "][queues.find(queue) else panic("the test has named every queue")]
}

fn describe(event: Event, items: [Item]) -> Text {
  match event {
    :expired(item, _) => "{name(item, items)} expires"
    :started(run) => match run.worker {
      :numbered(number) => "{name(run.item, items)} starts on {number}"
      :rescuer => "{name(run.item, items)} starts on the rescuer"
    }
    :slept(run) => "{name(run.item, items)} sleeps"
    :resumed(run) => "{name(run.item, items)} resumes"
    :finished(run) => "{name(run.item, items)} finishes"
    :worker_added(worker) => "{worker} is added"
    :worker_retired(worker) => "{worker} retires"
  }
}

fn name(item: Item, items: [Item]) -> Char {
  Char("abcdefgh".bytes[items.find(item) else panic("the test has named every item")])
}

// When a ticket would be done, if the pool got no more calls. The pool itself is left as it is.
pub fn time_done(pool: Pool, ticket: Ticket) -> Duration {
  var trial = copy pool
  trial.wait(ticket)
  trial.now()
}

// Puts a new pool's only worker to sleep for an hour, and leaves it no memory for another.
pub fn starve(edit pool: Pool) {
  pool.submit(pool.add_item([:sleep(1h)]), pool.add_queue(:concurrent))
  pool.advance(0s)
  pool.set_memory(:exhausted)
}

pub fn starved_pool() -> Pool {
  var pool = Pool.new()
  starve(edit pool)
  pool
}
