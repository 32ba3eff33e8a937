// Where an unbalanced cut goes, and which points migrate.
import bisect { Worker, divide }
import ./helpers {
  cut_of, cuts, field, line, loads, move, point, points_at, rebalance, rectangle, three_points,
}

test "only the unbalanced cut moves, and only as far as it has to" {
  var points = [point(10, 10), point(10, 50), point(90, 10), point(90, 50)]
  var layout = divide(field, points, [1, 1, 1, 1]), owners = layout.owners(points)
  points[3] = point(90, 20)
  expect layout.rebalance(points, edit owners) == []
  expect layout.cells() == [
    rectangle(0, 0, 50, 30),
    rectangle(0, 30, 50, 60),
    rectangle(50, 0, 100, 20),
    rectangle(50, 20, 100, 60),
  ]
}

test "an unbalanced cut stays if it's already at a best position" {
  var layout = divide(field, [], [1, 9]), owners = layout.owners(three_points)
  expect cut_of(layout) == 10 and owners == [0, 1, 1]
  expect layout.rebalance(three_points, edit owners) == []
  expect cut_of(layout) == 10 and loads(layout, three_points) == [4, 96]
}

test "a rebalance relieves a small worker that's overloaded" {
  var layout = divide(field, [point(49, 0, 1), point(50, 0, 9)], [1, 9])
  var owners = layout.owners(three_points)
  expect cut_of(layout) == 50 and owners == [0, 0, 1]
  expect layout.rebalance(three_points, edit owners) == [move(1, 0, 1)]
  expect cut_of(layout) == 20
  expect layout.rebalance(three_points, edit owners) == []
  expect cut_of(layout) == 20 and owners == [0, 1, 1]
}

test "a moving cut stops at the nearer of two splits that tie" {
  (start, stop) = each((5, 11), (95, 90))
  points = [point(10, 0, 1), point(40, 0, 2), point(90, 0, 4)]
  var layout = divide(field, [point(start - 1, 0, 1), point(start, 0, 2)], [1, 2])
  var owners = layout.owners(points)
  expect cut_of(layout) == start
  _ = layout.rebalance(points, edit owners)
  expect cut_of(layout) == stop
}

test "a cut that was passed by another comes back when it has work" {
  var layout = divide(rectangle(0, 0, 100, 1), [], [1, 1, 1, 1])
  points = [point(1, 0), point(2, 0), point(3, 0), point(4, 0)]
  var owners = layout.owners(points)
  _ = layout.rebalance(points, edit owners)
  expect owners == [0, 1, 2, 3]
  expect layout.cells().map(cell => cell.high[0]) == [2, 3, 4, 100]
}

test "a worker with no capacity gains no space when the cuts around it move" {
  var layout = divide(rectangle(0, 0, 10, 10), [], [1, 0, 1, 1, 0]), owners: List<Worker> = [3]
  _ = layout.rebalance([point(9, 8)], edit owners)
  expect layout.cell(1).is_empty() and layout.cell(4).is_empty()

  // A point that arrives or moves before the next rebalance goes to a worker that can take it.
  expect layout.owner([8, 2]) == 0
  expect layout.reassign([point(8, 2)], edit owners) == [move(0, 2, 0)]
}

test "a point that stands still migrates when a cut passes it" {
  var points = [point(10, 0), point(40, 0), point(60, 0), point(90, 0)]
  var layout = divide(field, points, [1, 1]), owners = layout.owners(points)
  points[2] = point(20, 0)
  expect layout.rebalance(points, edit owners) == [move(1, 0, 1), move(2, 1, 0)]
  expect owners == [0, 1, 0, 1]
}

test "a point that weighs nothing migrates too" {
  var layout = divide(line, [], [1, 1])
  expect cuts(layout) == [50]
  expect rebalance(edit layout, points_at([(10, 1), (20, 1), (30, 0)]), 5)
    == [move(1, 0, 1), move(2, 0, 1)]
  expect cuts(layout) == [20]
}

test "points that cross a balanced cut migrate" {
  var layout = divide(field, [], [1, 1]), owners: List<Worker> = [0, 1]
  expect layout.rebalance([point(50, 0), point(49, 0)], edit owners)
    == [move(0, 0, 1), move(1, 1, 0)]
  expect layout.cell(0).high == [50, 60]
}

test "reassigning lists the moves to a layout with fewer workers" {
  points = [point(10, 0), point(40, 0), point(60, 0), point(90, 0)]
  var owners: List<Worker> = [0, 0, 1, 2]
  expect divide(field, points, [1, 1]).reassign(points, edit owners) == [move(3, 2, 1)]
}
