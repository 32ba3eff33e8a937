import ./tests/helpers { points_at }

const even = CutCapacity { below: 1, above: 1 }

test "the cut follows the weights and the capacities, and not the distances" {
  points = points_at([(1, 1), (2, 1), (3, 2), (90, 4)])
  expect best_position(points, 0, even, 0) == 4
  expect best_position(points, 0, CutCapacity { below: 1, above: 3 }, 50) == 3
}

test "points with one coordinate stay together, on the side that suits better" {
  expect best_position(points_at([(1, 1), (5, 3), (5, 3), (9, 2)]), 0, even, 0) == 6
  expect best_position(points_at([(1, 2), (5, 3), (5, 3), (9, 1)]), 0, even, 20) == 5
}

test "of the best positions, the nearest to the preferred one is taken" {
  points = points_at([(10, 1), (12, 0), (20, 1)])
  expect [0, 15, 99].map(preferred => best_position(points, 0, even, preferred)) == [11, 15, 20]
}

test "one unit tips the largest weights" {
  half = Int.max_value() / 2
  capacity = CutCapacity { below: half + 1, above: half }
  expect best_position(points_at([(1, half), (2, 1), (3, half)]), 0, capacity, 0) == 3
}

type Small = Int where 0 <= it < 8

test "it agrees with trying every position" (
  pairs: List<(Small, Small)>,
  below: Small,
  above: Small,
  preferred: Small,
) {
  points = points_at(pairs.map(((x, weight)) => (Int(x), Int(weight))))
  total = points.sum(point => point.weight)
  ranked = List.filled_by(11, i => i - 1).sorted_by(position => {
    weight = points.sum(point => if point.at[0] < position { point.weight } else { 0 })
    (max(weight * above, (total - weight) * below), (position - preferred).abs())
  })

  expect best_position(points, 0, CutCapacity { below, above }, preferred) == ranked[0]
}

fn proportional(low: Int, high: Int, below: Capacity, above: Capacity) -> Int {
  proportional_position(Region<1> { low: [low], high: [high] }, 0, CutCapacity { below, above })
}

test proportional {
  10, 50, 1, 3  => 20
  0, 4, 1, 1000 => 1
  0, 4, 1000, 1 => 3
  0, 4, 0, 1    => Int.min_value()
  0, 4, 1, 0    => Int.max_value()
  7, 7, 1, 1    => 7
  Int.min_value(), Int.max_value(), Int.max_value(), Int.max_value() => 0
}
