// The boxes, points and helpers that several files of tests use.
import bisect { Layout, Migration, Percent, Point, Region, Weight, Worker }

pub const line = Region<1> { low: [0], high: [100] }
pub const field = rectangle(0, 0, 100, 60)

// Two points in each quarter of the field.
pub const spots: List<Point<2>> = [
  point(10, 10),
  point(40, 20),
  point(10, 40),
  point(40, 50),
  point(60, 10),
  point(90, 20),
  point(60, 40),
  point(90, 50),
]

// Between capacities of 1 and 9, the small worker is busier with the second point than the large
// one is.
pub const three_points = [point(5, 0, 4), point(20, 0, 11), point(90, 0, 85)]

pub fn rectangle(left: Int, top: Int, right: Int, bottom: Int) -> Region<2> {
  Region { low: [left, top], high: [right, bottom] }
}

pub fn point(x: Int, y: Int, weight: Weight = 1) -> Point<2> { Point { at: [x, y], weight } }

// Each pair is a position and a weight.
pub fn points_at(pairs: [(Int, Int)]) -> List<Point<1>> {
  pairs.map(((x, weight)) => Point<1> { at: [x], weight })
}

pub fn move(index: Size, from: Worker, to: Worker) -> Migration {
  Migration { point: index, from, to }
}

// Rebalances, starting from the owners that the layout gives now.
pub fn rebalance<n>(
  edit layout: Layout<n>,
  points: [Point<n>],
  tolerance: Percent,
) -> List<Migration> {
  var owners = layout.owners(points)
  layout.rebalance(points, edit owners, tolerance)
}

// Returns where each cell but the first begins.
pub fn cuts(layout: Layout<1>) -> List<Int> { layout.cells()[1..].map(cell => cell.low[0]) }

// Returns where worker 0's cell ends on the first axis.
pub fn cut_of(layout: Layout<2>) -> Int { layout.cell(0).high[0] }

// Returns the weight that each worker has.
pub fn loads<n>(layout: Layout<n>, points: [Point<n>]) -> List<Int> {
  var totals = layout.capacities.map(_ => 0)
  for index, owner in layout.owners(points) { totals[owner] += points[index].weight }
  totals
}
