test "a boundary drains when the runs before it have left, in any order" {
  var generations = Generations.new()
  first = generations.enter()
  after_first = generations.close()
  second = generations.enter()
  after_second = generations.close()
  _ = generations.enter()

  generations.leave(second)
  expect not generations.has_drained(after_first) and not generations.has_drained(after_second)
  generations.leave(first)
  expect generations.has_drained(after_first) and generations.has_drained(after_second)
  expect generations.closed.is_empty()
}

test "a boundary with no runs before it has already drained" {
  var generations = Generations.new()
  boundary = generations.close()
  _ = generations.enter()
  expect generations.has_drained(boundary)
}

test "closing again with no new runs takes no more memory" {
  var generations = Generations.new()
  _ = generations.enter()
  for _ in 0..100 { expect generations.close() == 1 }
  expect generations.closed.size == 1
}
