// A side of a cut is held to its share of its region's weight, and to its share of the whole box's.
import bisect { Capacity, Migration, Point, Region }
import ./helpers { cuts, field, line, loads, point, points_at, rebalance }

test "a side may be over its share by exactly the tolerance" {
  points = [point(10, 0, 100), point(40, 0, 5), point(90, 0, 95)]
  tolerance = each(4, 5, Int.max_value())
  var layout = bisect.divide(field, [], [1, 1]), owners = layout.owners(points)
  expect layout.rebalance(points, edit owners, tolerance).size == Int(tolerance == 4)
}

test "unless the caller says otherwise, the tolerance is 5 percent and a point weighs 1" {
  excess = each(50, 51)
  points = [
    point(10, 0, 999),
    Point { at: [20, 0] },
    point(40, 0, excess),
    point(90, 0, 1000 - excess),
  ]
  var layout = bisect.divide(field, [], [1, 1]), owners = layout.owners(points)
  expect layout.rebalance(points, edit owners).size == Int(excess == 51)
  expect points[1].weight == 1
}

test "a change of workers has the same default tolerance" {
  excess = each(50, 51)
  points = [point(10, 0, 1000), point(40, 0, excess), point(90, 0, 1000 - excess)]
  var layout = bisect.divide(field, [], [1, 1]), owners = layout.owners(points)
  expect layout.change_workers([2, 2], points, edit owners).size == Int(excess == 51)
}

test "the largest tolerance allows the largest excess" {
  half = Int.max_value() / 2
  points = [point(10, 0, half), point(20, 0, half)]
  var layout = bisect.divide(field, [], [half, half]), owners = layout.owners(points)
  expect layout.rebalance(points, edit owners, Int.max_value()) == []
}

test "a small worker can stay idle while the large one is within the tolerance" {
  points = List.filled_by(50, x => point(x, 0))
  var layout = bisect.divide(field, [], [20, 1]), owners = layout.owners(points)
  _ = layout.rebalance(points, edit owners)
  expect loads(layout, points) == [50, 0]
}

// The first half is 4% over its share, and the first quarter is 8% over.
const lopsided = points_at([(10, 104), (20, 4), (30, 100), (60, 96), (90, 96)])

test "a cut moves if a side is over its share of the whole box" {
  tolerance = each(5, 7)
  var layout = bisect.divide(line, [], [1; 4])
  expect rebalance(edit layout, lopsided, tolerance) == [Migration { point: 1, from: 0, to: 1 }]
  expect cuts(layout) == [20, 50, 75]
  expect rebalance(edit layout, lopsided, tolerance) == [] and cuts(layout) == [20, 50, 75]
}

test "a change of workers holds each side to its share of the whole box too" {
  var layout = bisect.divide(line, [], [1; 4]), owners = layout.owners(lopsided)
  expect layout.change_workers([each(1, 3); 4], lopsided, edit owners)
    == [Migration { point: 1, from: 0, to: 1 }]
  expect cuts(layout) == [20, 50, 75]
}

test "a side may be over its share of the whole box by exactly the tolerance" {
  (scale, capacity) = each((1, 1), (10.pow(16), 10.pow(18)))
  var points = lopsided.map(spot => Point { ..spot, weight: spot.weight * scale })
  var layout = bisect.divide(line, [], [capacity; 4])
  expect rebalance(edit layout, points, 8) == [] and cuts(layout) == [25, 50, 75]

  points[0].weight += 1
  _ = rebalance(edit layout, points, 8)
  expect cuts(layout) == [20, 50, 75]
}

test "a cut moves if a side is over its share of its region alone" {
  points = points_at([(10, 104), (30, 104), (60, 96), (70, 8), (90, 88)])
  var layout = bisect.divide(line, [], [1; 4])
  expect rebalance(edit layout, points, 5) == [Migration { point: 3, from: 2, to: 3 }]
  expect cuts(layout) == [25, 50, 70]
}

test "a tolerance of 100 allows a worker twice its share" {
  points = List.filled_by(10_000, index => Point<2> { at: [index / 100, index % 100] })
  var layout = bisect.divide(Region<2> { low: [0, 0], high: [1000, 1000] }, [], [1; 16])
  _ = rebalance(edit layout, points, 100)
  expect loads(layout, points) == List.filled(8, 1250) + List.filled(8, 0)
}

test "the tolerance doesn't add up over ten levels of cuts" {
  // The low side of every cut is 4.9% over its share of its region.
  var by_cell: List<Int> = [1_000_000_000]
  for _ in 0..10 {
    by_cell = by_cell.flat_map(weight => [weight * 1049 / 2000, weight * 951 / 2000])
  }

  points = List.filled_by(102_400, x => Point<1> { at: [x], weight: by_cell[x / 100] })
  var layout = bisect.divide(Region<1> { low: [0], high: [102_400] }, [], [1; 1024])
  _ = rebalance(edit layout, points, 5)

  // A region that's just within 5% may have no cut that keeps both sides so. Its best cut misses by
  // up to half a point, and the next level halves that, so the misses add up to less than one
  // point.
  totals = loads(layout, points)
  expect ((totals.max() else never) - points[0].weight) * 1024 * 100 < totals.sum() * 105
}

test "a worker with no capacity gains no space when the one beside it is overloaded" {
  (capacities, idle) = each(([1, 0, 1, 1], 1), ([0, 1, 1, 1], 0))
  var layout = bisect.divide(line, [], capacities.map(capacity => Capacity(capacity)))
  expect rebalance(edit layout, points_at([(10, 3), (50, 2), (90, 2)]), 5) == []

  // Its cut was unbalanced there, and must still shut it out once the region has grown.
  _ = rebalance(edit layout, points_at([(70, 1), (80, 1), (90, 1)]), 5)
  expect layout.cell(idle).is_empty()
}
