test "a steady turnover of items needs no more memory" {
  var pool = Pool.new()
  for _ in 0..100 { pool.remove_item(pool.add_item([:compute(1ms)])) }
  expect pool.scheduler.items.size == 1
}
