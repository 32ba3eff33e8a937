const field = Region<2> { low: [0, 0], high: [100, 60] }

fn point(x: Int, y: Int, weight: Weight = 1) -> Point<2> { Point { at: [x, y], weight } }

fn rectangle(left: Int, top: Int, right: Int, bottom: Int) -> Region<2> {
  Region { low: [left, top], high: [right, bottom] }
}

test "a crowd gets small cells" {
  points = [point(1, 1), point(2, 50), point(3, 2), point(90, 55)]
  layout = divide(field, points, [1, 1, 1, 1])
  expect layout.owners(points) == [0, 1, 2, 3]
  expect layout.cells() == [
    rectangle(0, 0, 3, 30),
    rectangle(0, 30, 3, 60),
    rectangle(3, 0, 51, 60),
    rectangle(51, 0, 100, 60),
  ]
}

test "with no weight, the space is divided by capacity" {
  layout = divide(field, [], [1, 3])
  expect layout.cells() == [rectangle(0, 0, 25, 60), rectangle(25, 0, 100, 60)]
}

test "one worker has the whole box" { expect divide(field, [point(5, 5)], [7]).cells() == [field] }

test "a position on a border belongs to the cell that starts there" {
  layout = divide(field, [], [1, 1, 1, 1])
  expect layout.owner([49, 29]) == 0 and layout.owner([49, 30]) == 1
  expect layout.owner([50, 29]) == 2 and layout.owner([50, 30]) == 3
  expect layout.owner(each([100, 0], [0, 60], [-1, 0])) is none
}

test "a worker with no capacity gets no work" {
  points = [point(0, 0), point(99, 59)]
  layout = divide(field, points, [0, 1, 0, 1, 0])
  expect layout.owners(points) == [1, 3]
  expect layout.cells().map(cell => cell.is_empty()) == [true, false, true, false, true]
}

test "a box may have fewer positions than workers" {
  layout = divide(rectangle(0, 0, 2, 1), [point(0, 0), point(1, 0)], [1, 1, 1, 1, 1])
  expect layout.cells().count(cell => not cell.is_empty()) == 2
}

test "coordinates, weights and capacities may be as large as an Int" {
  (least, most) = (Int.min_value(), Int.max_value())
  points = [point(least, least, most / 2), point(most - 1, most - 1, most / 2 + 1)]
  layout = divide(rectangle(least, least, most, most), points, [most / 2, most / 2 + 1])
  expect layout.owners(points) == [0, 1]
}

test "bad input is refused" {
  expect divide(rectangle(0, 5, 10, 5), [], [1]) fails :empty_box
  expect divide(field, [], []) fails :no_capacity
  expect divide(field, [], [0, 0]) fails :no_capacity
  expect divide(field, [], [Int.max_value(), 1]) fails :too_much_capacity
  expect divide(field, [point(0, 0, Int.max_value()), point(1, 1)], [1]) fails :too_much_weight
  expect divide(field, [point(0, 0), point(100, 0)], [1]) fails :outside_box(1)
  expect divide(field, [], [1]).owners([point(0, 0), point(0, -1)]) fails :outside_box(1)
}

test "cells that meet at a corner are neighbors only if that's asked for" {
  layout = divide(field, [], [1, 1, 1, 1])
  expect layout.neighbors(0) == [1, 2] and layout.neighbors(3) == [1, 2]
  expect layout.neighbors(0, :anywhere) == [1, 2, 3]
}

test "an empty cell has no neighbors, and doesn't keep others apart" {
  layout = divide(field, [], [1, 0, 1])
  expect layout.neighbors(1, each(:face, :anywhere)) == []
  expect layout.neighbors(0) == [2] and layout.neighbors(2) == [0]
}

test "in three dimensions, an edge isn't a face" {
  layout = divide(Region<3> { low: [0, 0, 0], high: [8, 8, 8] }, [], [1; 8])
  expect layout.neighbors(0) == [1, 2, 4]
  expect layout.neighbors(0, :anywhere) == [1, 2, 3, 4, 5, 6, 7]
}
