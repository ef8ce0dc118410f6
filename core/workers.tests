test "work goes to the worker that was busy last, and the others retire in turn" {
  var workers = Workers.new(100)
  expect workers.add(10) == :numbered(2) and workers.add(20) == :numbered(3)
  expect workers.take_idle() == :numbered(3)
  workers.release(:numbered(3), 50)

  expect workers.retire(99) is none and workers.retire(100) == :numbered(1)
  expect workers.next_retirement() == 110 and workers.retire(110) == :numbered(2)
}

test "the last worker never retires" {
  var workers = Workers.new(0)
  expect workers.retire(1000) is none and workers.count == 1
}
