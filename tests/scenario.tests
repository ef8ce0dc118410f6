// Makes random workloads. Spans are a few microseconds, so that many things happen at one moment.

import random { Rng }
import workpools { Concurrency, Item, Memory, Pool, Queue, Step, Ticket }
import ./helpers { Request, ask }

pub data QueuePlan { concurrency: Concurrency, is_urgent: Bool }

// Items and queues are named by position. `step` takes one event, if it comes within that many
// microseconds, so the next command lands between the events of one moment.
pub type Command =
  | ask(Request, Size, Size)
  | move(Size, Size)
  | flush(Size)
  | cancel(Size)
  | renew(Size)
  | set_memory(Memory)
  | step(Size)
  | advance(Size)

pub data Scenario {
  idle_timeout: Size,
  queues: List<QueuePlan>,
  scripts: List<List<Step>>,
  intervals: List<Duration?>,
  commands: List<Command>,
}

// A pool that's set up for a scenario.
pub data Rig { scenario: Frozen<Scenario>, pool: Pool, items: List<Item>, queues: List<Queue> }

// How often `Scenario.new` draws each kind of command, compared with the others.
table Kind   | weight: Size {
  ask        | 9
  flush      | 2
  cancel     | 1
  set_memory | 1
  step       | 4
  renew      | 1
  advance    | 3
  move       | 4
}

pub fn Scenario.new(seed: u64, has_deadlines: Bool, has_moves: Bool) -> Scenario {
  var rng = random.new(seed)
  queues = List.filled_by(1 + rng.below(3), _ => random_queue(edit rng))
  scripts = List.filled_by(1 + rng.below(10), _ => random_script(edit rng))
  intervals = scripts.map(_ => if has_deadlines { random_interval(edit rng) } else { none })

  // Some pools are swamped, and others are mostly idle.
  pace = 2 + rng.below(12)
  kinds = Kind.all
    .filter(kind => has_moves or kind != :move)
    .flat_map(kind => List.filled(kind.weight, kind))
  commands = List.filled_by(10 * kinds.size, _ => match kinds[rng.below(kinds.size)] {
    :ask => {
      request = if has_deadlines { random_request(edit rng) } else { :submit }
      Command.ask(request, rng.below(scripts.size), rng.below(queues.size))
    }
    :flush => :flush(rng.below(queues.size))
    :cancel => :cancel(rng.below(scripts.size))
    :set_memory => :set_memory(random_memory(edit rng))
    :step => :step(rng.below(pace))
    :renew => :renew(rng.below(scripts.size))
    :advance => :advance(rng.below(pace))
    :move => :move(rng.below(scripts.size), rng.below(queues.size))
  })

  Scenario { idle_timeout: rng.below(12), queues, scripts, intervals, commands }
}

// A workload in which runs are often left ready to start while later work has the CPU. Items 0 and
// 1 are blockers, whose second runs hold up ordered queues until they're canceled or moved.
pub fn Scenario.turbulent(seed: u64) -> Scenario {
  var rng = random.new(seed)
  queues: List<QueuePlan> = [
    QueuePlan { concurrency: :ordered, is_urgent: false },
    QueuePlan { concurrency: :ordered, is_urgent: true },
    QueuePlan { concurrency: :concurrent, is_urgent: false },
    random_queue(edit rng),
  ]

  scripts: List<List<Step>> = List.filled_by(10, at => match at {
    0 | 1 => [Step.sleep(rng.below(40) * 1us)]
    2..=7 => [Step.sleep(rng.below(16) * 1us)] + random_script(edit rng)
    else => [Step.compute(rng.below(24) * 1us)] + random_script(edit rng)
  })

  var commands = List<Command>()
  for _ in 0..6 { commands.append(turbulent_round(edit rng)) }
  intervals: List<Duration?> = List.filled(scripts.size, none)
  Scenario { idle_timeout: rng.below(4), queues, scripts, intervals, commands }
}

// Starts the blockers, perhaps on the rescuer, and submits every item behind them. Then it
// disturbs the pool at random, and gives it time to catch up.
fn turbulent_round(edit rng: Rng) -> List<Command> {
  var commands: List<Command> = [:set_memory(random_memory(edit rng))]
  for blocker in 0..2 { commands.push(:ask(:submit, blocker, 1 + rng.below(2))) }
  commands.push(:advance(0))
  if rng.below(4) > 0 { commands.push(:set_memory(:available)) }
  for item in 0..10 {
    queue = if item < 4 { rng.below(2) } else { 2 + rng.below(2) }
    commands.push(:ask(:submit, item, queue))
    if rng.below(5) == 0 { commands.push(:flush(queue)) }
  }

  for _ in 0..12 {
    (blocker, item, queue) = (rng.below(2), rng.below(10), rng.below(4))
    commands.push(match rng.below(12) {
      0 => :ask(random_request(edit rng), item, queue)
      1 | 2 => :cancel(blocker)
      3 | 4 => :move(blocker, queue)
      5 => :set_memory(random_memory(edit rng))
      6 | 7 => :step(rng.below(6))
      else => :advance(rng.below(9))
    })
  }

  commands.extend([:set_memory(:available), :advance(rng.below(200))])
  commands
}

// The same workload, but memory stays however the test sets it.
pub fn Scenario.with_steady_memory(self) -> Scenario {
  Scenario { ..self, commands: @commands.filter(command => command is not :set_memory(_)) }
}

pub fn Scenario.rig(self) -> Rig {
  var pool = Pool.new(@idle_timeout * 1us)
  items = List.filled_by(@scripts.size, at => pool.add_item(@scripts[at], @intervals[at]))
  queues = @queues.map(plan => pool.add_queue(plan.concurrency, plan.is_urgent))
  Rig { scenario: Frozen.of(self), pool, items, queues }
}

// Removes an item and adds one just like it, unless it's busy. It also adds a queue and an
// item that get no work, so that the pool's tables grow while runs are in them.
pub fn Rig.renew(edit self, at: Size) -> Bool {
  _ = @pool.add_queue(:ordered)
  _ = @pool.add_item([])
  @pool.remove_item(@items[at]) catch _ { return false }
  @items[at] = @pool.add_item(@scenario.scripts[at], @scenario.intervals[at])
  true
}

// Gives a command to the pool, and checks nothing. Time stops as soon as `awaited` is done.
pub fn Rig.obey(edit self, command: Command, awaited: Ticket? = none) {
  match command {
    :ask(request, item, queue) => {
      _ = ask(edit @pool, request, @items[item], @queues[queue]) catch _ { false }
    }
    :move(item, queue) => _ = @pool.move(@items[item], @queues[queue])
    :flush(queue) => _ = @pool.flush(@queues[queue])
    :cancel(item) => _ = @pool.cancel(@items[item])
    :renew(item) => _ = @renew(item)
    :set_memory(memory) => @pool.set_memory(memory)
    :step(span) => _ = @pool.next_event(@pool.now() + span * 1us)
    :advance(span) => {
      until = @pool.now() + span * 1us
      while @pool.next_event(until) is not none {
        if awaited is some(ticket) and @pool.is_done(ticket) { return }
      }
    }
  }
}

// Whether a queue lets a run be in progress beside this many others.
pub fn QueuePlan.has_room(self, others: Int) -> Bool {
  match @concurrency {
    :ordered => others == 0
    :concurrent => true
    :up_to(limit) => others < limit
  }
}

fn random_queue(edit rng: Rng) -> QueuePlan {
  concurrency: Concurrency = match rng.below(3) {
    0 => :ordered
    1 => :concurrent
    else => :up_to(2 + rng.below(2))
  }

  QueuePlan { concurrency, is_urgent: rng.below(2) == 0 }
}

fn random_script(edit rng: Rng) -> List<Step> {
  List.filled_by(rng.below(5), _ => {
    if rng.below(2) == 0 { Step.compute(rng.below(4) * 1us) } else { :sleep(rng.below(9) * 1us) }
  })
}

fn random_memory(edit rng: Rng) -> Memory {
  if rng.below(2) == 0 { :available } else { :exhausted }
}

fn random_interval(edit rng: Rng) -> Duration? {
  if rng.below(3) == 0 { (1 + rng.below(12)) * 1us } else { none }
}

fn random_request(edit rng: Rng) -> Request {
  match rng.below(4) {
    0 => :submit
    1 => :arm(rng.below(10) * 1us)
    else => :rearm(rng.below(10) * 1us)
  }
}
