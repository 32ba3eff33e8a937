import ./tests/helpers { field, loads, point, rectangle }

test "a crowd gets small cells" {
  points = [point(1, 1), point(2, 50), point(3, 2), point(90, 55)]
  layout = divide(field, points, [1, 1, 1, 1])
  expect layout.owners(points) == [0, 1, 2, 3]
  expect layout.cells() == [
    rectangle(0, 0, 3, 30),
    rectangle(0, 30, 3, 60),
    rectangle(3, 0, 51, 60),
    rectangle(51, 0, 100, 60),
  ]
}

test "with no weight, the space is divided by capacity" {
  layout = divide(field, [], [1, 3])
  expect layout.cells() == [rectangle(0, 0, 25, 60), rectangle(25, 0, 100, 60)]
}

test "one worker has the whole box" { expect divide(field, [point(5, 5)], [7]).cells() == [field] }

test "a position on a border belongs to the cell that starts there" {
  layout = divide(field, [], [1, 1, 1, 1])
  expect layout.owner([49, 29]) == 0 and layout.owner([49, 30]) == 1
  expect layout.owner([50, 29]) == 2 and layout.owner([50, 30]) == 3
  expect layout.owner(each([100, 0], [0, 60], [-1, 0])) is none
}

test "a worker with no capacity gets no work" {
  points = [point(0, 0), point(99, 59)]
  layout = divide(field, points, [0, 1, 0, 1, 0])
  expect layout.owners(points) == [1, 3]
  expect layout.cells().map(cell => cell.is_empty()) == [true, false, true, false, true]
}

test "a worker with no capacity gains no space when the cuts around it move" {
  var layout = divide(rectangle(0, 0, 10, 10), [], [1, 0, 1, 1, 0]), owners: List<Worker> = [3]
  _ = layout.rebalance([point(9, 8)], edit owners)
  expect layout.cell(1).is_empty() and layout.cell(4).is_empty()

  // A point that arrives or moves before the next rebalance goes to a worker that can take it.
  expect layout.owner([8, 2]) == 0
  expect layout.reassign([point(8, 2)], edit owners) == [Migration { point: 0, from: 2, to: 0 }]
}

test "a box may have fewer positions than workers" {
  layout = divide(rectangle(0, 0, 2, 1), [point(0, 0), point(1, 0)], [1, 1, 1, 1, 1])
  expect layout.cells().count(cell => not cell.is_empty()) == 2
}

test "a position that can't be shared goes to the worker with more capacity" {
  expect divide(rectangle(0, 0, 1, 1), [], [1, 1000]).owner([0, 0]) == 1
  expect divide(rectangle(0, 0, 1, 1), [], [1000, 1]).owner([0, 0]) == 0
  expect divide(rectangle(0, 0, 1, 1), [], [1, 1]).owner([0, 0]) == 0

  // Here the first cut leaves one position for the two small workers.
  expect divide(rectangle(0, 0, 100, 1), [], [1, 9, 1000, 1000]).owner([0, 0]) == 1
}

test "coordinates, weights and capacities may be as large as an Int" {
  (least, most) = (Int.min_value(), Int.max_value())
  points = [point(least, least, most / 2), point(most - 1, most - 1, most / 2 + 1)]
  layout = divide(rectangle(least, least, most, most), points, [most / 2, most / 2 + 1])
  expect layout.owners(points) == [0, 1]
}

test "bad input is refused" {
  expect divide(rectangle(0, 5, 10, 5), [], [1]) fails :empty_box
  expect divide(field, [], []) fails :no_capacity
  expect divide(field, [], [0, 0]) fails :no_capacity
  expect divide(field, [], [Int.max_value(), 1]) fails :too_much_capacity
  expect divide(field, [point(0, 0, Int.max_value()), point(1, 1)], [1]) fails :too_much_weight
  expect divide(field, [point(0, 0), point(100, 0)], [1]) fails :outside_box(1)
  expect divide(field, [], [1]).owners([point(0, 0), point(0, -1)]) fails :outside_box(1)
}

fn message(problem: Problem) -> Text { "{problem}" }

test message {
  :empty_box         => "the box is empty, since high isn't above low on every axis"
  :no_capacity       => "no worker has any capacity"
  :too_much_capacity => "the capacities add up to more than an Int holds"
  :too_much_weight   => "the weights add up to more than an Int holds"
  :outside_box(3)    => "point 3 is outside the box, which doesn't include its high edges"
  :wrong_owner_count => "there has to be one owner for each point"
}

test "cells that meet at a corner are neighbors only if that's asked for" {
  layout = divide(field, [], [1, 1, 1, 1])
  expect layout.neighbors(0) == [1, 2] and layout.neighbors(3) == [1, 2]
  expect layout.neighbors(0, :anywhere) == [1, 2, 3]
}

test "an empty cell has no neighbors, and doesn't keep others apart" {
  layout = divide(field, [], [1, 0, 1])
  expect layout.neighbors(1, each(:face, :anywhere)) == []
  expect layout.neighbors(0) == [2] and layout.neighbors(2) == [0]
}

test "in three dimensions, an edge isn't a face" {
  layout = divide(Region<3> { low: [0, 0, 0], high: [8, 8, 8] }, [], [1; 8])
  expect layout.neighbors(0) == [1, 2, 4]
  expect layout.neighbors(0, :anywhere) == [1, 2, 3, 4, 5, 6, 7]
}

test "only the unbalanced cut moves, and only as far as it has to" {
  var points = [point(10, 10), point(10, 50), point(90, 10), point(90, 50)]
  var layout = divide(field, points, [1, 1, 1, 1]), owners = layout.owners(points)
  points[3] = point(90, 20)
  expect layout.rebalance(points, edit owners) == []
  expect layout.cells() == [
    rectangle(0, 0, 50, 30),
    rectangle(0, 30, 50, 60),
    rectangle(50, 0, 100, 20),
    rectangle(50, 20, 100, 60),
  ]
}

test "a point that stands still migrates when a cut passes it" {
  var points = [point(10, 0), point(40, 0), point(60, 0), point(90, 0)]
  var layout = divide(field, points, [1, 1]), owners = layout.owners(points)
  points[2] = point(20, 0)
  expect layout.rebalance(points, edit owners)
    == [Migration { point: 1, from: 0, to: 1 }, Migration { point: 2, from: 1, to: 0 }]
  expect owners == [0, 1, 0, 1]
}

test "points that cross a balanced cut migrate" {
  var layout = divide(field, [], [1, 1]), owners: List<Worker> = [0, 1]
  expect layout.rebalance([point(50, 0), point(49, 0)], edit owners)
    == [Migration { point: 0, from: 0, to: 1 }, Migration { point: 1, from: 1, to: 0 }]
  expect layout.cell(0).high == [50, 60]
}

test "a side may be over its share by exactly the tolerance" {
  points = [point(10, 0, 100), point(40, 0, 5), point(90, 0, 95)]
  tolerance = each(4, 5, Int.max_value())
  var layout = divide(field, [], [1, 1]), owners = layout.owners(points)
  expect layout.rebalance(points, edit owners, tolerance).size == Int(tolerance == 4)
}

test "unless the caller says otherwise, the tolerance is 5 percent and a point weighs 1" {
  excess = each(50, 51)
  points = [
    point(10, 0, 999),
    Point { at: [20, 0] },
    point(40, 0, excess),
    point(90, 0, 1000 - excess),
  ]
  var layout = divide(field, [], [1, 1]), owners = layout.owners(points)
  expect layout.rebalance(points, edit owners).size == Int(excess == 51)
  expect points[1].weight == 1
}

test "the largest tolerance allows the largest excess" {
  half = Int.max_value() / 2
  points = [point(10, 0, half), point(20, 0, half)]
  var layout = divide(field, [], [half, half]), owners = layout.owners(points)
  expect layout.rebalance(points, edit owners, Int.max_value()) == []
}

test "a cut that was passed by another comes back when it has work" {
  var layout = divide(rectangle(0, 0, 100, 1), [], [1, 1, 1, 1])
  points = [point(1, 0), point(2, 0), point(3, 0), point(4, 0)]
  var owners = layout.owners(points)
  _ = layout.rebalance(points, edit owners)
  expect owners == [0, 1, 2, 3]
  expect layout.cells().map(cell => cell.high[0]) == [2, 3, 4, 100]
}

test "reassigning lists the moves to a layout with fewer workers" {
  points = [point(10, 0), point(40, 0), point(60, 0), point(90, 0)]
  var owners: List<Worker> = [0, 0, 1, 2]
  expect divide(field, points, [1, 1]).reassign(points, edit owners)
    == [Migration { point: 3, from: 2, to: 1 }]
}

test "a refused call changes nothing" {
  var layout = divide(field, [], [1, 1]), owners: List<Worker> = [1, 1]
  cells = layout.cells()
  strays = [point(1, 1), point(1, 60)]
  expect layout.rebalance(strays, edit owners) fails :outside_box(1)
  expect layout.reassign(strays, edit owners) fails :outside_box(1)
  expect layout.rebalance([point(1, 1)], edit owners) fails :wrong_owner_count
  expect layout.reassign([point(1, 1)], edit owners) fails :wrong_owner_count
  expect layout.rebalance(
    [point(1, 1, Int.max_value()), point(2, 2)],
    edit owners,
  ) fails :too_much_weight
  expect owners == [1, 1] and layout.cells() == cells
}

// The best cut is the one whose busier side is least busy.

const three_points = [point(5, 0, 4), point(20, 0, 11), point(90, 0, 85)]

fn cut_of(layout: Layout<2>) -> Int { layout.cell(0).high[0] }

test "an unbalanced cut stays if it's already at a best position" {
  var layout = divide(field, [], [1, 9]), owners = layout.owners(three_points)
  expect cut_of(layout) == 10 and owners == [0, 1, 1]
  expect layout.rebalance(three_points, edit owners) == []
  expect cut_of(layout) == 10 and loads(layout, three_points) == [4, 96]
}

test "a fresh cut doesn't overload a small worker below it" {
  layout = divide(field, three_points, [1, 9])
  expect cut_of(layout) == 10 and layout.owners(three_points) == [0, 1, 1]
}

test "a fresh cut doesn't overload a small worker above it" {
  points = [point(10, 0, 85), point(80, 0, 11), point(95, 0, 4)]
  layout = divide(field, points, [9, 1])
  expect cut_of(layout) == 90 and layout.owners(points) == [0, 0, 1]
}

test "a rebalance relieves a small worker that's overloaded" {
  var layout = divide(field, [point(49, 0, 1), point(50, 0, 9)], [1, 9])
  var owners = layout.owners(three_points)
  expect cut_of(layout) == 50 and owners == [0, 0, 1]
  expect layout.rebalance(three_points, edit owners) == [Migration { point: 1, from: 0, to: 1 }]
  expect cut_of(layout) == 20
  expect layout.rebalance(three_points, edit owners) == []
  expect cut_of(layout) == 20 and owners == [0, 1, 1]
}

test "a worker with some capacity gets no weight, if that's best" {
  points = [point(5, 0, 15), point(90, 0, 85)]
  layout = divide(field, points, [1, 9])
  expect cut_of(layout) == 5 and layout.owners(points) == [1, 1]
}

test "positions tie if their busier sides are equally busy, however they split the weight" {
  (middle, owner) = each((40, 1), (30, 0))
  points = [point(10, 0, 1), point(middle, 0, 2), point(90, 0, 4)]
  layout = divide(field, points, [1, 2])
  expect cut_of(layout) == 33 and layout.owners(points) == [0, owner, 1]
}

test "a moving cut stops at the nearer of two splits that tie" {
  (start, stop) = each((5, 11), (95, 90))
  points = [point(10, 0, 1), point(40, 0, 2), point(90, 0, 4)]
  var layout = divide(field, [point(start - 1, 0, 1), point(start, 0, 2)], [1, 2])
  var owners = layout.owners(points)
  expect cut_of(layout) == start
  _ = layout.rebalance(points, edit owners)
  expect cut_of(layout) == stop
}

test "one unit of weight breaks a tie between huge loads" {
  (extra, cut, owner) = each((0, 33, 1), (1, 41, 0))
  scale = 1_000_000_000_000_000_000
  points = [point(10, 0, scale), point(40, 0, 2 * scale), point(90, 0, 4 * scale + extra)]
  layout = divide(field, points, [scale, 2 * scale])
  expect cut_of(layout) == cut and layout.owners(points) == [0, owner, 1]
}

// The rules allow uneven work in these cases.

test "a cut along a row of points gives the whole row to one side" {
  road = List.filled_by(1000, x => point(x, 500))
  layout = divide(rectangle(0, 0, 1000, 1000), road, [1; 64])
  expect loads(layout, road).filter(load => load > 0) == [125; 8]
}

test "a small worker can stay idle while the large one is within the tolerance" {
  points = List.filled_by(50, x => point(x, 0))
  var layout = divide(field, [], [20, 1]), owners = layout.owners(points)
  _ = layout.rebalance(points, edit owners)
  expect loads(layout, points) == [50, 0]
}

test "a cell can be empty though the box has a position for each worker" {
  expect divide(rectangle(0, 0, 3, 3), [], [1; 9]).cells().count(cell => cell.is_empty()) == 1
}

test "past changes leave nothing behind in a layout" {
  var layout = divide(field, [], [1; 100]), owners = List<Worker>()
  for round in 0..50 {
    crowd: List<Capacity> = List.filled_by(40, worker => (worker + round) % 3)
    _ = layout.change_workers(crowd, [], edit owners)
    _ = layout.change_workers([1, 0, 1], [], edit owners)
    expect layout.forks.size == 1 and layout.members.size == 2 and layout.places.size == 3
  }
}
