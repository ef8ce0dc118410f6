// A disk driver and a network driver share a pool. Memory runs out, and then the network card is
// unplugged.

import workpools { Event, Item, Pool, Ticket }

type Machine { pool: Pool, names: Map<Item, Text> = Map() }

fn Machine.add_item(edit self, name: Str, steps: [workpools.Step]) -> Item {
  item = @pool.add_item(steps)
  @names[item] = name
  item
}

fn Machine.say(self, news: Str) {
  Console.print("{"{@pool.now().ms()}".pad_start(3)} ms  {news}")
}

fn Machine.show(self, event: Event) {
  @say(match event {
    :expired(item, _) => "  {@names[item]} expires"
    :started(run) => "  {@names[run.item]} starts on {run.worker}"
    :slept(run) => "  {@names[run.item]} sleeps"
    :resumed(run) => "  {@names[run.item]} resumes"
    :finished(run) => "  {@names[run.item]} finishes"
    :worker_added(worker) => "  {worker} is added"
    :worker_retired(worker) => "  {worker} retires"
  })
}

// These two are like the pool's own `advance` and `wait`, but print what happens.
fn Machine.advance(edit self, span: Duration) {
  until = @pool.now() + span
  while @pool.next_event(until) is some(event) { @show(event) }
}

fn Machine.wait(edit self, ticket: Ticket) {
  while not @pool.is_done(ticket) and @pool.next_event() is some(event) { @show(event) }
}

fn main() {
  var machine = Machine { pool: Pool.new(idle_timeout: 50ms) }
  disk = machine.pool.add_queue(:ordered, is_urgent: true)
  network = machine.pool.add_queue(:concurrent)
  reset = machine.add_item("reset link", [:compute(1ms), :sleep(40ms)])
  refill = machine.add_item("refill ring", [:compute(2ms), :sleep(20ms)])
  journal = machine.add_item("write journal", [:compute(1ms), :sleep(4ms)])
  pages = machine.add_item("write pages", [:compute(2ms), :sleep(6ms)])

  machine.say("Three interrupts submit two items.")
  for item in [reset, refill, refill] { machine.pool.submit(item, network) }
  machine.advance(5ms)

  machine.say("Memory runs out, so the disk driver writes pages back and flushes.")
  machine.pool.set_memory(:exhausted)
  for item in [journal, pages] { machine.pool.submit(item, disk) }
  machine.wait(machine.pool.flush(disk))

  machine.say("The flush is done, and memory is back.")
  machine.pool.set_memory(:available)
  machine.pool.submit(reset, network)
  machine.advance(10ms)

  machine.say("The card is unplugged, so its driver cancels the reset and its second run.")
  machine.wait(machine.pool.cancel(reset).ticket)
  machine.pool.remove_item(reset)
  machine.say("It's now safe to unload the driver.")
  machine.advance(1s)
}
