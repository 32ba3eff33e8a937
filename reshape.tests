import ./space { Cut }

fn fork(position: Int, middle: Size) -> Fork<1> {
  Fork { cut: Cut<1> { axis: 0, position }, middle }
}

const quarters = [fork(50, 2), fork(25, 1), fork(75, 1)]

fn remaining(capacities: [Capacity]) -> List<Fork<1>> {
  leave(quarters, 2, roster.in_order(capacities))
}

test remaining {
  [1, 1, 1, 1] => [fork(50, 2), fork(25, 1), fork(75, 1)]
  [1, 0, 1, 1] => [fork(50, 1), fork(75, 1)]
  [0, 1, 1, 0] => [fork(50, 1)]
  [0, 0, 1, 1] => [fork(75, 1)]
  [0, 1, 0, 0] => []
}

test "a joiner takes the side with fewer workers, however busy the other is" {
  (few, many) =
    (Side { workers: 1, capacity: 9, weight: 0 }, Side { workers: 2, capacity: 2, weight: 9 })
  expect goes_below(few, many) and not goes_below(many, few)
}

test "with as many workers on each side, it takes the busier one, and then the one below" {
  half = Int.max_value() / 2
  busy = Side { workers: 2, capacity: half, weight: half - 1 }
  calm = Side { workers: 2, capacity: half - 1, weight: half - 2 }
  expect goes_below(busy, calm) and not goes_below(calm, busy) and goes_below(calm, calm)
}

test "an earlier joiner counts, and can be a host" {
  everyone = roster.in_order([1, 3, 1, 1])
  var points: List<Point<1>> = []
  team = join([], 2, everyone[..1], everyone[1..], Region<1> { low: [0], high: [80] }, edit points)
  expect team.forks == [fork(20, 2), fork(10, 1), fork(65, 1)]
  expect team.members.map(member => member.worker) == [0, 2, 1, 3]
}
