import workpools { Event, Item, Pool, Queue }

// The ways to ask for a run.
pub type Request = submit | arm(Duration) | rearm(Duration)

pub fn ask(edit pool: Pool, request: Request, item: Item, queue: Queue) -> Bool {
  match request {
    :submit => pool.submit(item, queue)
    :arm(delay) => pool.arm(item, queue, delay)
    :rearm(delay) => pool.rearm(item, queue, delay)
  }
}

// Runs a pool up to a time, and describes each event, as in "3 b starts on 2". That begins with the
// time in milliseconds, and the items are named a, b, c and so on.
pub fn story(edit pool: Pool, items: [Item], until: Duration = 1s) -> List<Text> {
  var lines = List<Text>()
  while pool.next_event(until) is some(event) {
    lines.push("{pool.now().ms()} {describe(event, items)}")
  }

  lines
}

// The same, with just the expiries, starts and finishes.
pub fn outline(edit pool: Pool, items: [Item], until: Duration = 1s) -> List<Text> {
  story(edit pool, items, until)
    .filter(line => ["expires", "starts", "finishes"].any(verb => line.contains(verb)))
}

pub fn describe(event: Event, items: [Item]) -> Text {
  match event {
    :expired(item, _) => "{name(item, items)} expires"
    :started(run) => match run.worker {
      :numbered(number) => "{name(run.item, items)} starts on {number}"
      :rescuer => "{name(run.item, items)} starts on the rescuer"
    }
    :slept(run) => "{name(run.item, items)} sleeps"
    :resumed(run) => "{name(run.item, items)} resumes"
    :finished(run) => "{name(run.item, items)} finishes"
    :worker_added(worker) => "{worker} is added"
    :worker_retired(worker) => "{worker} retires"
  }
}

fn name(item: Item, items: [Item]) -> Char {
  Char("abcdefgh".bytes[items.find(item) else panic("the test has named every item")])
}
