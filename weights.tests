import ./tests/helpers { points_at }

test "the quantile is where the running weight passes the limit" {
  points = points_at([(30, 2), (-5, 1), (7, 0), (1000, 1), (30, 1)])
  expect [0, 1, 3, 4].map(limit => quantile(points, 0, limit)) == [-5, 30, 30, 1000]
}

test "the points may span every Int" {
  points = points_at([(Int.max_value(), 1), (Int.min_value(), 1), (-1, 1)])
  expect [0, 1, 2].map(limit => quantile(points, 0, limit))
    == [Int.min_value(), -1, Int.max_value()]
}

test "it agrees with sorting" (pairs: List<(Int, u8)>, pick: u16) {
  // Each coordinate is here once for each unit of its weight.
  units = pairs.flat_map(((x, weight)) => List.filled(weight, x)).sorted()
  if units.is_empty() { return }
  limit = Int(pick) % units.size
  points = points_at(pairs.map(((x, weight)) => (x, Int(weight))))
  expect quantile(points, 0, limit) == units[limit]
}
