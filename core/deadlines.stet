// Keeps the deadlines of a pool's armed items, and gives out the one that's next to expire.
//
// They're kept apart from the items, so that a pool with none armed never has to load them.

import ./lines { Line, Links, Member, Ranked }

// `time` is in microseconds, and may be past the clock's end. Deadlines are numbered in the order
// they were set. `queue` is a queue's position.
pub data Deadline { time: Int, number: Number, queue: u32 }

pub type Number = Int where it >= 0

type Due { time: Int = 0, number: Number = 0 }

// By time, and then by number.
Due is Ranked {
  fn rank(self) -> i128 { i128(@time) * (1 << 63) + @number }
}

// An armed item has a queue in `queues`, and the rest of its deadline is its key in the line.
pub type Deadlines {
  queues: List<u32?> = [],
  links: Links<Due> = Links.new(),
  line: Line = Line.new(proof_only(0)),
  last_number: Number = 0,
}

pub fn Deadlines.new() -> Deadlines { Deadlines {} }

// Makes room for one more item. They're numbered from 0.
pub fn Deadlines.add_item(edit self) {
  @links.add_member(Due {})
  @queues.push(none)
}

pub fn Deadlines.get(self, item: Member) -> Deadline? {
  if @line.is_empty() { return none }
  queue = try @queues[item]
  Due { time, number } = @links.key(item)
  Deadline { time, number, queue }
}

// Returns the earliest deadline and its item. Of equal ones, that's the one that was set first.
pub fn Deadlines.first(self) -> (Member, Deadline)? {
  item = try @line.first()
  (item, @get(item) else panic("only an armed item is in line"))
}

// This replaces any deadline that the item had.
pub fn Deadlines.set(edit self, item: Member, time: Int, queue: u32) {
  @drop(item)
  @last_number += 1
  @queues[item] = queue
  @links.join(edit @line, item, Due { time, number: @last_number })
}

// Returns whether the item had a deadline.
pub fn Deadlines.drop(edit self, item: Member) -> ignorable Bool {
  if @get(item) is none { return false }
  @queues[item] = none
  @links.leave(edit @line, item)
  true
}
