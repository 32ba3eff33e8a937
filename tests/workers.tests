// Workers join, leave and change capacity.
import bisect { Capacity, Layout, Migration, Percent, Point, Worker }
import ./helpers { field, line, move, point, points_at, rectangle, spots }

// What a caller keeps between calls.
data Job { layout: Layout<2>, points: List<Point<2>>, owners: List<Worker> }

fn start(capacities: [Capacity]) -> Job {
  layout = bisect.divide(field, spots, capacities)
  Job { owners: layout.owners(spots), layout, points: spots }
}

fn Job.change(edit self, capacities: [Capacity], tolerance: Percent = 5) -> List<Migration> {
  @layout.change_workers(capacities, @points, edit @owners, tolerance)
}

test "four workers start with a quarter each" {
  job = start([1; 4])
  expect job.owners == [0, 0, 1, 1, 2, 2, 3, 3]
  expect job.layout.cells().map(cell => cell.high) == [[50, 30], [50, 60], [100, 30], [100, 60]]
}

test "a joiner takes part of one cell" {
  var job = start([1; 4])
  cells = job.layout.cells()
  expect job.change([1; 5], 100) == [move(1, 0, 4)]
  expect job.layout.cell(4) == rectangle(25, 0, 50, 30) and job.layout.neighbors(4) == [0, 1, 2]
  expect job.layout.cells()[1..4] == cells[1..]
}

test "a cut that a joiner unbalances moves" {
  var job = start([1; 4])
  cells = job.layout.cells()
  expect job.change([1; 5]) == [move(1, 0, 4), move(2, 1, 0)]
  expect job.layout.cell(4) == rectangle(25, 0, 50, 41)
  expect job.layout.cells()[2..4] == cells[2..]
}

test "a joiner goes to the busier side, whatever the owners say" {
  var job = start([1; 4])
  job.points[7].weight = 2
  job.owners[7] = each(3, 0, 99)
  _ = job.change([1; 5], 100)
  expect job.layout.cell(4) == rectangle(75, 30, 100, 60)
}

test "joiners spread out, and give their cells back when they leave" {
  var job = start([1; 4])
  cells = job.layout.cells()
  _ = job.change([1; 8], 100)
  expect job.owners == [0, 4, 1, 6, 2, 5, 3, 7]
  _ = job.change([1; 4], 100)
  expect job.layout.cells() == cells
}

test "a leaver's region goes to the other side of its cut" {
  var job = start([1; 4])
  expect job.change([1, 0, 1, 1]) == [move(1, 0, 2), move(2, 1, 0), move(3, 1, 3)]
  expect job.layout.cell(0) == rectangle(0, 0, 40, 60)
  expect job.layout.cell(1) == rectangle(0, 0, 0, 0) and job.layout.neighbors(1) == []
  expect job.owners == [0, 2, 0, 3, 2, 2, 3, 3]

  _ = job.change([0, 0, 1])
  expect job.layout.cells().size == 3 and job.layout.cell(2) == field
}

test "a joiner takes a leaver's cell" {
  var job = start([1; 4])
  cell = job.layout.cell(1)
  expect job.change([1, 0, 1, 1, 1]) == [move(2, 1, 4), move(3, 1, 4)]
  expect job.layout.cell(4) == cell
}

test "every worker can leave at once, if another joins" {
  var job = start([1; 4])
  _ = job.change([0, 0, 0, 0, 1, 1])
  expect job.layout.cells()[4..] == [rectangle(0, 0, 100, 30), rectangle(0, 30, 100, 60)]
}

test "a change of capacity alone only moves unbalanced cuts" {
  var job = start([1; 4])
  cells = job.layout.cells()
  expect job.change([7; 4]) == [] and job.layout.cells() == cells

  _ = job.change([3, 1, 1, 1])
  expect job.layout.capacities == [3, 1, 1, 1]
  expect job.layout.cell(0) == rectangle(0, 0, 61, 41) and job.owners == [0, 0, 0, 1, 0, 2, 0, 3]

  settled = job.layout.cells()
  expect job.layout.rebalance(job.points, edit job.owners) == [] and job.layout.cells() == settled
}

test "a worker that started with no capacity joins as any other does" {
  var job = start([1, 0, 0, 1])
  _ = job.change([1, 0, 1, 1], 100)
  expect job.layout.cell(0) == rectangle(0, 0, 50, 30)
  expect job.layout.cells()[2..] == [rectangle(0, 30, 50, 60), rectangle(50, 0, 100, 60)]
}

test "a drained worker may not get its old points back" {
  points = points_at([(10, 1), (50, 1), (90, 1)])
  var layout = bisect.divide(line, points, [1, 1, 1]), owners = layout.owners(points)
  expect owners == [0, 1, 2]
  _ = layout.change_workers([0, 1, 1], points, edit owners)
  expect owners == [1, 1, 2]
  _ = layout.change_workers([1, 1, 1], points, edit owners)
  expect owners == [1, 0, 2]
}

test "joining where there's no weight can give uneven cells" {
  var layout = bisect.divide(line, [], [1]), owners = List<Worker>()
  _ = layout.change_workers([1, 1, 1], [], edit owners)
  expect layout.cells().map(cell => (cell.low[0], cell.high[0])) == [(0, 25), (50, 100), (25, 50)]
}

test "one change can leave thin cells" {
  points = List.filled_by(10_000, index => point(5 + index / 100 * 10, 5 + index % 100 * 10))
  var layout = bisect.divide(rectangle(0, 0, 1000, 1000), points, [1; 64])
  var owners = layout.owners(points)
  staying = [0, 2, 8, 10, 32, 34, 40, 42]
  capacities = List.filled_by(64, worker => Capacity(Int(staying.has(worker))))
  _ = layout.change_workers(capacities, points, edit owners)
  for index, worker in staying {
    expect layout.cell(worker) == rectangle(125 * index, 0, 125 * (index + 1), 1000)
  }
}

test "workers that join one at a time end up with equal squares" {
  var layout = bisect.divide(rectangle(0, 0, 1024, 1024), [], [1]), owners = List<Worker>()
  for count in 2..=1024 {
    _ = layout.change_workers(List.filled(count, 1), [], edit owners)
  }

  expect layout.cells().map(cell => [cell.high[0] - cell.low[0], cell.high[1] - cell.low[1]])
    == List.filled(1024, [32, 32])
}
