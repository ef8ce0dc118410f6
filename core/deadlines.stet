// Keeps the deadlines of a pool's armed items, and gives out the one that's next to expire.
//
// They're kept apart from the items, so that a pool with none armed never has to load them.

import ./lines { Line, Links, Member, Ranked, first_is_lowest }

// `time` is in microseconds, and may be past the clock's end. Deadlines are numbered in the order
// they were set. `queue` is a queue's position.
pub data Deadline { time: Int, number: Number, queue: u32 }

pub type Number = Int where it >= 0

type Due { time: Int = 0, number: Number = 0 }

// By time, and then by number.
Due is Ranked {
  fn rank(self) -> i128 { i128(@time) * (1 << 63) + @number }
}

// An armed item has a queue in `queues`, and the rest of its deadline is its key in the line.
// `by_item` has the same deadlines in a plain list, for claims.
pub type Deadlines {
  queues: List<u32?> = [],
  links: Links<Due> = Links.new(),
  line: Line = Line.new(proof_only(0)),
  last_number: Number = 0,
  pub readonly by_item: ProofOnly<List<Deadline?>> = proof_only([]),
}
  claim @links.agrees_with(@line)
    and are_in_line(@by_item, @queues, @links, @line.name, @last_number)

pub fn Deadlines.new() -> Deadlines {
  claim result.by_item.size == 0

  Deadlines {}
}

// Makes room for one more item. They're numbered from 0.
pub fn Deadlines.add_item(edit self) {
  claim @by_item == old @by_item + [none]

  @links.add_member(Due {})
  @queues.push(none)
  @by_item = proof_only(@by_item + [none])
}

pub fn Deadlines.get(self, item: Member) -> Deadline? {
  claim result == @of(item)

  proof first_is_lowest(@links, @line)
  if @line.is_empty() { return none }
  queue = try @queues[item]
  Due { time, number } = @links.key(item)
  Deadline { time, number, queue }
}

// Returns the earliest deadline and its item. Of equal ones, that's the one that was set first.
pub fn Deadlines.first(self) -> (Member, Deadline)? {
  claim if result is some((item, deadline)) {
    @of(item) == deadline and @is_first(deadline)
  } else {
    every entry in @by_item { entry is none }
  }

  proof first_is_lowest(@links, @line)
  item = try @line.first()
  (item, @get(item) else panic("only an armed item is in line"))
}

// This replaces any deadline that the item had.
pub fn Deadlines.set(edit self, item: Member, time: Int, queue: u32) {
  claim sets_deadline(old self, self, item, time, queue)

  @drop(item)
  @last_number += 1
  @queues[item] = queue
  @links.join(edit @line, item, Due { time, number: @last_number })
  @by_item = proof_only(@by_item.with_item_at(item, Deadline { time, number: @last_number, queue }))
}

// Returns whether the item had a deadline.
pub fn Deadlines.drop(edit self, item: Member) -> ignorable Bool {
  claim result == ((old self).of(item) is not none) and drops_deadline(old self, self, item)

  if @get(item) is none { return false }
  @queues[item] = none
  @links.leave(edit @line, item)
  @by_item = proof_only(@by_item.with_item_at(item, none))
  true
}

// The claims above are written in terms of these definitions, which are never compiled.

pub spec fn Deadlines.of(self, item: Int) -> Deadline? {
  if 0 <= item < @by_item.size { @by_item[item] } else { none }
}

// No deadline is earlier than this one, and no equal one was set before it.
pub spec fn Deadlines.is_first(self, deadline: Deadline) -> Bool {
  every entry in @by_item {
    if entry is some(other) {
      deadline.time < other.time
        or (deadline.time == other.time and deadline.number <= other.number)
    }
  }
}

pub spec fn Deadlines.are_all_after(self, time: Int) -> Bool {
  every entry in @by_item {
    if entry is some(deadline) { deadline.time > time }
  }
}

pub spec fn same_deadlines(before: Deadlines, after: Deadlines, except: Int) -> Bool {
  every at, entry in before.by_item { at == except or after.of(at) == entry }
}

pub spec fn drops_deadline(before: Deadlines, after: Deadlines, item: Int) -> Bool {
  after.by_item.size == before.by_item.size
    and same_deadlines(before, after, except: item)
    and after.of(item) is none
}

// The item's deadline is now this one, which counts as set after all the others.
pub spec fn sets_deadline(
  before: Deadlines,
  after: Deadlines,
  item: Int,
  time: Int,
  queue: Int,
) -> Bool {
  after.by_item.size == before.by_item.size
    and same_deadlines(before, after, except: item)
    and after.of(item) is some(deadline)
    and deadline.time == time
    and deadline.queue == queue
    and every entry in before.by_item {
      if entry is some(other) { other.number < deadline.number }
    }
}

spec fn are_in_line(
  by_item: [Deadline?],
  queues: [u32?],
  links: Links<Due>,
  name: Int,
  last_number: Int,
) -> Bool {
  opaque
  links.size() == by_item.size and queues.size == by_item.size and every at, entry in by_item {
    if entry is some(Deadline { time, number, queue }) {
      queues[at] == queue
        and links.is_in(name, at)
        and links.key_of(at) == Due { time, number }.rank()
        and number <= last_number
    } else {
      queues[at] is none and links.line_of(at) is none
    }
  }
}
