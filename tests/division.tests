// Where fresh cuts go, and which cell has each position.
import bisect { divide }
import ./helpers { cut_of, field, line, loads, point, points_at, rectangle, three_points }

test "a crowd gets small cells" {
  points = [point(1, 1), point(2, 50), point(3, 2), point(90, 55)]
  layout = divide(field, points, [1, 1, 1, 1])
  expect layout.owners(points) == [0, 1, 2, 3]
  expect layout.cells() == [
    rectangle(0, 0, 3, 30),
    rectangle(0, 30, 3, 60),
    rectangle(3, 0, 51, 60),
    rectangle(51, 0, 100, 60),
  ]
}

test "with no weight, the space is divided by capacity" {
  layout = divide(field, [], [1, 3])
  expect layout.cells() == [rectangle(0, 0, 25, 60), rectangle(25, 0, 100, 60)]
}

test "of an odd number of workers, the extra one goes below the cut" {
  expect divide(rectangle(0, 0, 100, 90), [], [1, 1, 1]).cells()
    == [rectangle(0, 0, 67, 45), rectangle(0, 45, 67, 90), rectangle(67, 0, 100, 90)]
}

test "one worker has the whole box" { expect divide(field, [point(5, 5)], [7]).cells() == [field] }

test "a position on a border belongs to the cell that starts there" {
  layout = divide(field, [], [1, 1, 1, 1])
  expect layout.owner([49, 29]) == 0 and layout.owner([49, 30]) == 1
  expect layout.owner([50, 29]) == 2 and layout.owner([50, 30]) == 3
  expect layout.owner(each([100, 0], [0, 60], [-1, 0])) is none
}

test "a worker with no capacity gets no work" {
  points = [point(0, 0), point(99, 59)]
  layout = divide(field, points, [0, 1, 0, 1, 0])
  expect layout.owners(points) == [1, 3]
  expect layout.cells().map(cell => cell.is_empty()) == [true, false, true, false, true]
}

test "a box may have fewer positions than workers" {
  layout = divide(rectangle(0, 0, 2, 1), [point(0, 0), point(1, 0)], [1, 1, 1, 1, 1])
  expect layout.cells().count(cell => not cell.is_empty()) == 2
}

test "a cell can be empty though the box has a position for each worker" {
  expect divide(rectangle(0, 0, 3, 3), [], [1; 9]).cells().count(cell => cell.is_empty()) == 1
}

test "a position that can't be shared goes to the worker with more capacity" {
  expect divide(rectangle(0, 0, 1, 1), [], [1, 1000]).owner([0, 0]) == 1
  expect divide(rectangle(0, 0, 1, 1), [], [1000, 1]).owner([0, 0]) == 0
  expect divide(rectangle(0, 0, 1, 1), [], [1, 1]).owner([0, 0]) == 0

  // Here the first cut leaves one position for the two small workers.
  expect divide(rectangle(0, 0, 100, 1), [], [1, 9, 1000, 1000]).owner([0, 0]) == 1
}

test "coordinates, weights and capacities may be as large as an Int" {
  (least, most) = (Int.min_value(), Int.max_value())
  points = [point(least, least, most / 2), point(most - 1, most - 1, most / 2 + 1)]
  layout = divide(rectangle(least, least, most, most), points, [most / 2, most / 2 + 1])
  expect layout.owners(points) == [0, 1]
}

test "a fresh cut doesn't overload a small worker below it" {
  layout = divide(field, three_points, [1, 9])
  expect cut_of(layout) == 10 and layout.owners(three_points) == [0, 1, 1]
}

test "a fresh cut doesn't overload a small worker above it" {
  points = [point(10, 0, 85), point(80, 0, 11), point(95, 0, 4)]
  layout = divide(field, points, [9, 1])
  expect cut_of(layout) == 90 and layout.owners(points) == [0, 0, 1]
}

test "a worker with some capacity gets no weight, if that's best" {
  points = [point(5, 0, 15), point(90, 0, 85)]
  layout = divide(field, points, [1, 9])
  expect cut_of(layout) == 5 and layout.owners(points) == [1, 1]
}

test "positions tie if their busier sides are equally busy, however they split the weight" {
  (middle, owner) = each((40, 1), (30, 0))
  points = [point(10, 0, 1), point(middle, 0, 2), point(90, 0, 4)]
  layout = divide(field, points, [1, 2])
  expect cut_of(layout) == 33 and layout.owners(points) == [0, owner, 1]
}

test "one unit of weight breaks a tie between huge loads" {
  (extra, cut, owner) = each((0, 33, 1), (1, 41, 0))
  scale = 1_000_000_000_000_000_000
  points = [point(10, 0, scale), point(40, 0, 2 * scale), point(90, 0, 4 * scale + extra)]
  layout = divide(field, points, [scale, 2 * scale])
  expect cut_of(layout) == cut and layout.owners(points) == [0, owner, 1]
}

test "a cut along a row of points gives the whole row to one side" {
  road = List.filled_by(1000, x => point(x, 500))
  layout = divide(rectangle(0, 0, 1000, 1000), road, [1; 64])
  expect loads(layout, road).filter(load => load > 0) == [125; 8]
}

test "one heavy point at the small workers' end can idle them all" {
  points = points_at(List.filled_by(100, x => (Int(x), if x == 99 { 100 } else { 1 })))
  expect divide(line, points, [8] + [1; 8]).owners(points) == [0; 100]
}
