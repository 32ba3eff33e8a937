fn member(worker: Size, capacity: Capacity = 1) -> Member { Member { worker, capacity } }

test "a fresh division gives every worker a place, even with no capacity" {
  expect in_order([2, 0]) == [member(0, 2), member(1, 0)]
}

test "a worker's place needn't be its number, and it may have none" {
  expect places([member(3), member(0), member(2)], [1, 0, 1, 1]) == [1, none, 2, 0]
}

test "joiners and leavers are paired by number, and not by place" {
  members = [member(2), member(1), member(0)]
  expect replace_leavers(members, [1, 1, 1], [0, 5, 0, 6, 7, 8])
    == ([member(4, 7), member(1, 5), member(3, 6)], [member(5, 8)])
  expect replace_leavers(members, [1, 1, 1], [0, 0, 0, 6])
    == ([member(2, 0), member(1, 0), member(3, 6)], [])
}

test "a worker that's no longer listed leaves" {
  expect replace_leavers([member(1), member(0)], [1, 1], [3]) == ([member(1, 0), member(0, 3)], [])
}

test "the place of a worker that had no capacity goes to nobody, even to that worker" {
  expect replace_leavers(in_order([1, 0]), [1, 0], [1, 1, 1])
    == ([member(0), member(1, 0)], [member(1), member(2)])
}
