import ./balance { Capacity }
import ./space { Cut }

fn fork(position: Int, middle: Size) -> Fork<1> {
  Fork { cut: Cut<1> { axis: 0, position }, middle }
}

const quarters = [fork(50, 2), fork(25, 1), fork(75, 1)]

fn remaining(capacities: [Capacity]) -> List<Fork<1>> {
  leave(quarters, roster.in_order(capacities))
}

test remaining {
  [1, 1, 1, 1] => [fork(50, 2), fork(25, 1), fork(75, 1)]
  [1, 0, 1, 1] => [fork(50, 1), fork(75, 1)]
  [0, 1, 1, 0] => [fork(50, 1)]
  [0, 0, 1, 1] => [fork(75, 1)]
  [0, 1, 0, 0] => []
}
