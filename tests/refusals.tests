// Which input is refused, with which problem, and what a refused call leaves behind.
import bisect { Problem, Worker, divide }
import ./helpers { field, line, point, points_at, rectangle, spots }

test "bad input is refused" {
  expect divide(rectangle(0, 5, 10, 5), [], [1]) fails :empty_box
  expect divide(field, [], []) fails :no_capacity
  expect divide(field, [], [0, 0]) fails :no_capacity
  expect divide(field, [], [Int.max_value(), 1]) fails :too_much_capacity
  expect divide(field, [point(0, 0, Int.max_value()), point(1, 1)], [1]) fails :too_much_weight
  expect divide(field, [point(0, 0), point(100, 0)], [1]) fails :outside_box(1)
  expect divide(field, [], [1]).owners([point(0, 0), point(0, -1)]) fails :outside_box(1)
}

test "every call reports the first point that's outside the box" {
  var layout = divide(line, [], [1, 1]), owners: List<Worker> = [0, 0, 0]
  strays = points_at([(10, 1), (100, 1), (-1, 1)])
  expect divide(line, strays, [1, 1]) fails :outside_box(1)
  expect layout.owners(strays) fails :outside_box(1)
  expect layout.rebalance(strays, edit owners) fails :outside_box(1)
  expect layout.reassign(strays, edit owners) fails :outside_box(1)
  expect layout.change_workers([1, 1], strays, edit owners) fails :outside_box(1)
}

test "finding owners ignores the weights, and reassigning doesn't" {
  layout = divide(line, [], [1, 1])
  heavy = points_at([(10, Int.max_value()), (60, 1)])
  expect layout.owners(heavy) == [0, 1]

  var owners: List<Worker> = [1, 0]
  expect layout.reassign(heavy, edit owners) fails :too_much_weight
  expect owners == [1, 0]
}

test "a refused call changes nothing" {
  var layout = divide(field, [], [1, 1]), owners: List<Worker> = [1, 1]
  cells = layout.cells()
  strays = [point(1, 1), point(1, 60)]
  expect layout.rebalance(strays, edit owners) fails :outside_box(1)
  expect layout.reassign(strays, edit owners) fails :outside_box(1)
  expect layout.rebalance([point(1, 1)], edit owners) fails :wrong_owner_count
  expect layout.reassign([point(1, 1)], edit owners) fails :wrong_owner_count
  expect layout.rebalance(
    [point(1, 1, Int.max_value()), point(2, 2)],
    edit owners,
  ) fails :too_much_weight
  expect owners == [1, 1] and layout.cells() == cells
}

test "a refused change changes nothing" {
  var layout = divide(field, spots, [1; 4]), owners = layout.owners(spots)
  cells = layout.cells()
  expect layout.change_workers([], spots, edit owners) fails :no_capacity
  expect layout.change_workers([0; 4], spots, edit owners) fails :no_capacity
  expect layout.change_workers([Int.max_value(), 1], spots, edit owners) fails :too_much_capacity

  var seven = copy owners[..7]
  expect layout.change_workers([1; 5], spots, edit seven) fails :wrong_owner_count
  expect seven == owners[..7]

  strays = spots[..7] + [point(100, 50)]
  expect layout.change_workers([1; 5], strays, edit owners) fails :outside_box(7)
  heavy = spots[..7] + [point(90, 50, Int.max_value())]
  expect layout.change_workers([1; 5], heavy, edit owners) fails :too_much_weight

  expect layout.capacities == [1; 4] and layout.cells() == cells
  expect owners == [0, 0, 1, 1, 2, 2, 3, 3]
}

test "of several problems, the capacities' comes first, and then the one a rebalance reports" {
  var layout = divide(field, spots, [1; 4]), owners = layout.owners(spots)
  strays = spots + [point(100, 50)]
  expect layout.change_workers([], strays, edit owners) fails :no_capacity
  expect layout.change_workers([1; 5], strays, edit owners) fails :wrong_owner_count
  expect layout.rebalance(strays, edit owners) fails :wrong_owner_count
}

fn message(problem: Problem) -> Text { "{problem}" }

test message {
  :empty_box         => "the box is empty, since high isn't above low on every axis"
  :no_capacity       => "no worker has any capacity"
  :too_much_capacity => "the capacities add up to more than an Int holds"
  :too_much_weight   => "the weights add up to more than an Int holds"
  :outside_box(3)    => "point 3 is outside the box, which doesn't include its high edges"
  :wrong_owner_count => "there has to be one owner for each point"
}
