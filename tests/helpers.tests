import workpools { Event, Item, Pool, Run }

// Runs a pool up to a time, and describes each event, as in "3 b starts on 2". That begins with the
// time in milliseconds, and the items are named a, b, c and so on.
pub fn story(edit pool: Pool, items: [Item], until: Duration = 1s) -> List<Text> {
  var lines = List<Text>()
  while pool.next_event(until) is some(event) {
    lines.push("{pool.now().ms()} {describe(event, items)}")
  }

  lines
}

// The same, with just the starts and finishes.
pub fn outline(edit pool: Pool, items: [Item], until: Duration = 1s) -> List<Text> {
  story(edit pool, items, until)
    .filter(line => line.contains("starts") or line.contains("finishes"))
}

fn describe(event: Event, items: [Item]) -> Text {
  match event {
    :started(run) => match run.worker {
      :numbered(number) => "{name(run, items)} starts on {number}"
      :rescuer => "{name(run, items)} starts on the rescuer"
    }
    :slept(run) => "{name(run, items)} sleeps"
    :resumed(run) => "{name(run, items)} resumes"
    :finished(run) => "{name(run, items)} finishes"
    :worker_added(worker) => "{worker} is added"
    :worker_retired(worker) => "{worker} retires"
  }
}

fn name(run: Run, items: [Item]) -> Char {
  Char("abcdefgh".bytes[items.find(run.item) else panic("the test has named every item")])
}
