import random

test "a boundary drains when the runs before it have left, in any order" {
  var generations = Generations.new()
  first = generations.enter()
  after_first = generations.close()
  second = generations.enter()
  after_second = generations.close()
  _ = generations.enter()

  generations.leave(second)
  expect not generations.has_drained(after_first) and not generations.has_drained(after_second)
  generations.leave(first)
  expect generations.has_drained(after_first) and generations.has_drained(after_second)
  expect generations.closed.is_empty()
}

test "a boundary with no runs before it has already drained" {
  var generations = Generations.new()
  boundary = generations.close()
  _ = generations.enter()
  expect generations.has_drained(boundary)
}

test "closing again with no new runs takes no more memory" {
  var generations = Generations.new()
  _ = generations.enter()
  for _ in 0..100 { expect generations.close() == 1 }
  expect generations.closed.size == 1
}

// `runs` is the plain version: the generation of each unfinished run, from oldest to newest.
test "every boundary drains at the right time, however many old runs are stuck" (seed: u64) {
  var generations = Generations.new(), rng = random.new(seed)
  var runs = List<Generation>(), most_runs = 0
  for _ in 0..1000 {
    match rng.below(3) {
      0 => runs.push(generations.enter())
      1 => _ = generations.close()
      else => if not runs.is_empty() {
        // It's usually one of the newest that leaves.
        age = rng.below(if rng.below(8) == 0 { runs.size } else { min(runs.size, 3) })
        generations.leave(runs.remove(runs.size - 1 - age))
      }
    }

    oldest = runs.first() else generations.open
    expect generations.has_drained(oldest) and not generations.has_drained(oldest + 1)
    most_runs = max(most_runs, runs.size)
    expect generations.closed.size <= 2 * most_runs
  }
}
