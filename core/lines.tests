import random

fn links_for(member_count: Size) -> Links {
  var links = Links<Int>.new()
  for _ in 0..member_count { links.add_member(0) }
  links
}

test "members that join in order form a chain" {
  var links = links_for(100), line = Line.new(proof_only(0))
  for member in 0..100 { links.join(edit line, u32(member), member) }
  for member in 0..100 {
    expect line.first() == u32(member) and links.nodes[member].sibling == nobody
    links.leave(edit line, u32(member))
  }

  expect line.first() is none
}

test "two lines that share their links each agree with a Map" (seed: u64) {
  var rng = random.new(seed), links = links_for(40)
  var lines = [Line.new(proof_only(0)), Line.new(proof_only(1))]
  var keys = [Map<Member, Int>(), Map<Member, Int>()]
  for turn in 0..400 {
    side = rng.below(2)
    anyone = u32(rng.below(40))
    member = if rng.below(5) == 0 { lines[side].first() else anyone } else { anyone }
    if keys[side].has(member) {
      links.leave(edit lines[side], member)
      _ = keys[side].swap_remove(member)
    } else if not keys[1 - side].has(member) {
      key = if rng.below(2) == 0 { turn / 4 } else { rng.below(100) }
      links.join(edit lines[side], member, key)
      keys[side][member] = key
    }

    expect lines[side].is_empty() == keys[side].is_empty()
    if lines[side].first() is some(first) {
      expect keys[side].get(first) == keys[side].values().min()
    }
  }
}

data Seat { row: Int, number: u8 }

Seat is Ranked {
  fn rank(self) -> i128 { i128(@row) * 256 + @number }
}

test "a key's rank can break ties, even between the largest Ints" {
  last = Int.max_value()
  seats = [Seat { row: last, number: 2 }, Seat { row: last, number: 1 }, Seat { row: 0, number: 3 }]
  var links = Links<Seat>.new(), line = Line.new(proof_only(0))
  for member, seat in seats {
    links.add_member(seat)
    links.join(edit line, u32(member), seat)
  }

  for member in reverse 0..seats.size {
    expect line.first() == u32(member)
    links.leave(edit line, u32(member))
  }
}
