fn member(worker: Size, capacity: Capacity = 1) -> Member { Member { worker, capacity } }

test "a fresh division gives every worker a place, even with no capacity" {
  expect in_order([2, 0]) == [member(0, 2), member(1, 0)]
}

test "a worker's place needn't be its number, and it may have none" {
  expect places([member(3), member(0), member(2)], [1, 0, 1, 1]) == [1, none, 2, 0]
}
