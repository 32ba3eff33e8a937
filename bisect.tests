import ./tests/helpers { field, loads, point, rectangle }

test "bad input is refused" {
  expect divide(rectangle(0, 5, 10, 5), [], [1]) fails :empty_box
  expect divide(field, [], []) fails :no_capacity
  expect divide(field, [], [0, 0]) fails :no_capacity
  expect divide(field, [], [Int.max_value(), 1]) fails :too_much_capacity
  expect divide(field, [point(0, 0, Int.max_value()), point(1, 1)], [1]) fails :too_much_weight
  expect divide(field, [point(0, 0), point(100, 0)], [1]) fails :outside_box(1)
  expect divide(field, [], [1]).owners([point(0, 0), point(0, -1)]) fails :outside_box(1)
}

fn message(problem: Problem) -> Text { "{problem}" }

test message {
  :empty_box         => "the box is empty, since high isn't above low on every axis"
  :no_capacity       => "no worker has any capacity"
  :too_much_capacity => "the capacities add up to more than an Int holds"
  :too_much_weight   => "the weights add up to more than an Int holds"
  :outside_box(3)    => "point 3 is outside the box, which doesn't include its high edges"
  :wrong_owner_count => "there has to be one owner for each point"
}

test "cells that meet at a corner are neighbors only if that's asked for" {
  layout = divide(field, [], [1, 1, 1, 1])
  expect layout.neighbors(0) == [1, 2] and layout.neighbors(3) == [1, 2]
  expect layout.neighbors(0, :anywhere) == [1, 2, 3]
}

test "an empty cell has no neighbors, and doesn't keep others apart" {
  layout = divide(field, [], [1, 0, 1])
  expect layout.neighbors(1, each(:face, :anywhere)) == []
  expect layout.neighbors(0) == [2] and layout.neighbors(2) == [0]
}

test "in three dimensions, an edge isn't a face" {
  layout = divide(Region<3> { low: [0, 0, 0], high: [8, 8, 8] }, [], [1; 8])
  expect layout.neighbors(0) == [1, 2, 4]
  expect layout.neighbors(0, :anywhere) == [1, 2, 3, 4, 5, 6, 7]
}

test "a side may be over its share by exactly the tolerance" {
  points = [point(10, 0, 100), point(40, 0, 5), point(90, 0, 95)]
  tolerance = each(4, 5, Int.max_value())
  var layout = divide(field, [], [1, 1]), owners = layout.owners(points)
  expect layout.rebalance(points, edit owners, tolerance).size == Int(tolerance == 4)
}

test "unless the caller says otherwise, the tolerance is 5 percent and a point weighs 1" {
  excess = each(50, 51)
  points = [
    point(10, 0, 999),
    Point { at: [20, 0] },
    point(40, 0, excess),
    point(90, 0, 1000 - excess),
  ]
  var layout = divide(field, [], [1, 1]), owners = layout.owners(points)
  expect layout.rebalance(points, edit owners).size == Int(excess == 51)
  expect points[1].weight == 1
}

test "the largest tolerance allows the largest excess" {
  half = Int.max_value() / 2
  points = [point(10, 0, half), point(20, 0, half)]
  var layout = divide(field, [], [half, half]), owners = layout.owners(points)
  expect layout.rebalance(points, edit owners, Int.max_value()) == []
}

test "a refused call changes nothing" {
  var layout = divide(field, [], [1, 1]), owners: List<Worker> = [1, 1]
  cells = layout.cells()
  strays = [point(1, 1), point(1, 60)]
  expect layout.rebalance(strays, edit owners) fails :outside_box(1)
  expect layout.reassign(strays, edit owners) fails :outside_box(1)
  expect layout.rebalance([point(1, 1)], edit owners) fails :wrong_owner_count
  expect layout.reassign([point(1, 1)], edit owners) fails :wrong_owner_count
  expect layout.rebalance(
    [point(1, 1, Int.max_value()), point(2, 2)],
    edit owners,
  ) fails :too_much_weight
  expect owners == [1, 1] and layout.cells() == cells
}

test "a small worker can stay idle while the large one is within the tolerance" {
  points = List.filled_by(50, x => point(x, 0))
  var layout = divide(field, [], [20, 1]), owners = layout.owners(points)
  _ = layout.rebalance(points, edit owners)
  expect loads(layout, points) == [50, 0]
}

test "past changes leave nothing behind in a layout" {
  var layout = divide(field, [], [1; 100]), owners = List<Worker>()
  for round in 0..50 {
    crowd: List<Capacity> = List.filled_by(40, worker => (worker + round) % 3)
    _ = layout.change_workers(crowd, [], edit owners)
    _ = layout.change_workers([1, 0, 1], [], edit owners)
    expect layout.forks.size == 1 and layout.members.size == 2 and layout.places.size == 3
  }
}
