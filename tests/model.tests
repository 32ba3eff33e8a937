// A slow model of the package, for boxes small enough to try every position. It's written from the
// rules in NOTES.md and README.md, and uses only the package's plain types, so that a slip in the
// package can't change it too.
import bisect { Capacity, Point, Region }

pub type Tree = worker(Int) | cut(Node)
data Node { axis: Int, position: Int, below: Tree, above: Tree }

// What one cut has to balance.
data Task<n> { points: List<Point<n>>, axis: Int, capacity_below: Int, capacity_above: Int }

fn Task.below<n>(self, position: Int) -> List<Point<n>> {
  @points.filter(point => point.at[@axis] < position)
}

fn Task.above<n>(self, position: Int) -> List<Point<n>> {
  @points.filter(point => point.at[@axis] >= position)
}

pub fn weight_of<n>(points: [Point<n>]) -> Int { points.sum(point => point.weight) }

// A side's weight divided by its capacity. With no capacity, any weight takes forever.
fn Task.busyness<n>(self, side: [Point<n>], capacity: Int) -> Int {
  if weight_of(side) == 0 { return 0 }
  if capacity == 0 { return Int.max_value() }

  // Either side's capacity divides this, so nothing is rounded.
  scale = max(@capacity_below, 1) * max(@capacity_above, 1)
  weight_of(side) * scale / capacity
}

// The preferred position is tried too, since a cut beside an idle worker lies outside the box.
fn Task.best<n>(self, low: Int, high: Int, preferred: Int) -> Int {
  positions = List.filled_by(high - low + 1, step => low + step) + [preferred]
  positions.sorted_by(position => {
    below = @busyness(@below(position), @capacity_below)
    above = @busyness(@above(position), @capacity_above)
    (max(below, above), (i128(position) - preferred).abs())
  })[0]
}

// Whether either side has too much of a weight that's shared among this much capacity.
fn Task.is_over<n>(self, position: Int, weight: Int, capacity: Int, tolerance: Int) -> Bool {
  allowed = weight * (100 + i128(tolerance))
  weight_of(@below(position)) * capacity * 100 > allowed * @capacity_below
    or weight_of(@above(position)) * capacity * 100 > allowed * @capacity_above
}

fn Task.proportional<n>(self, low: Int, high: Int) -> Int {
  if @capacity_below == 0 or low == high { return low }
  if @capacity_above == 0 { return high }
  if high - low == 1 {
    return if @capacity_above > @capacity_below { low } else { high }
  }

  part =
    (high - low).mul_div(@capacity_below, @capacity_below + @capacity_above, :half_even) else never
  low + part.clamp(1, high - low - 1)
}

pub fn fresh<n>(region: Region<n>, points: [Point<n>], capacities: [Capacity], first: Int) -> Tree {
  if capacities.size == 1 { return :worker(first) }
  axis = List.filled_by(n, i => i).sorted_by(i => region.low[i] - region.high[i])[0]
  (low, high) = (region.low[axis], region.high[axis])
  half = capacities.size.ceil_div(2)
  job = Task {
    points,
    axis,
    capacity_below: capacities[..half].sum(),
    capacity_above: capacities[half..].sum(),
  }

  var position = job.best(low, high, job.proportional(low, high))
  var lower = region, upper = region
  lower.high[axis] = position
  upper.low[axis] = position
  below = fresh(lower, job.below(position), capacities[..half], first)
  above = fresh(upper, job.above(position), capacities[half..], first + half)

  // A side with no capacity stays empty, however the region grows later.
  if job.capacity_below == 0 { position = Int.min_value() }
  if job.capacity_below > 0 and job.capacity_above == 0 { position = Int.max_value() }
  :cut(Node { axis, position, below, above })
}

fn workers_in(tree: Tree) -> List<Int> {
  match tree {
    :worker(worker) => [worker]
    :cut(node) => workers_in(node.below) + workers_in(node.above)
  }
}

fn task<n>(node: Node, points: [Point<n>], capacities: [Capacity]) -> Task<n> {
  Task {
    points,
    axis: node.axis,
    capacity_below: workers_in(node.below).sum(worker => capacities[worker]),
    capacity_above: workers_in(node.above).sum(worker => capacities[worker]),
  }
}

pub fn shifted<n>(
  tree: Tree,
  box: Region<n>,
  points: [Point<n>],
  capacities: [Capacity],
  whole_weight: Int,
  tolerance: Int,
) -> Tree {
  :cut(node) = tree else return tree
  job = task(node, points, capacities)
  is_unbalanced = job.is_over(node.position, whole_weight, capacities.sum(), tolerance)
    or job.is_over(
      node.position,
      weight_of(points),
      job.capacity_below + job.capacity_above,
      tolerance,
    )
  position = if is_unbalanced {
    job.best(box.low[node.axis], box.high[node.axis], node.position)
  } else {
    node.position
  }

  below = shifted(node.below, box, job.below(position), capacities, whole_weight, tolerance)
  above = shifted(node.above, box, job.above(position), capacities, whole_weight, tolerance)
  :cut(Node { axis: node.axis, position, below, above })
}

pub fn active(capacities: [Capacity]) -> List<Int> {
  List.filled_by(capacities.size, i => Int(i)).filter(worker => capacities[worker] > 0)
}

// Gives each worker's place to its heir. A place with no heir goes, and so does its cut.
fn inherited(tree: Tree, heirs: Map<Int, Int>) -> Tree? {
  match tree {
    :worker(worker) => Tree.worker(try heirs.get(worker))
    :cut(node) => {
      below = inherited(node.below, heirs) else return inherited(node.above, heirs)
      above = inherited(node.above, heirs) else return below
      Tree.cut(Node { ..node, below, above })
    }
  }
}

fn joined<n>(
  tree: Tree,
  region: Region<n>,
  points: [Point<n>],
  capacities: [Capacity],
  joiner: Int,
) -> Tree {
  match tree {
    :worker(host) => {
      :cut(node) = fresh(region, points, [capacities[host], capacities[joiner]], 0) else never
      :cut(Node { ..node, below: :worker(host), above: :worker(joiner) })
    }
    :cut(node) => {
      job = task(node, points, capacities)
      (below, above) = (job.below(node.position), job.above(node.position))
      border = node.position.clamp(region.low[node.axis], region.high[node.axis])
      var part = copy region
      if (workers_in(node.below).size, -job.busyness(below, job.capacity_below))
          <= (workers_in(node.above).size, -job.busyness(above, job.capacity_above)) {
        part.high[node.axis] = border
        :cut(Node { ..node, below: joined(node.below, part, below, capacities, joiner) })
      } else {
        part.low[node.axis] = border
        :cut(Node { ..node, above: joined(node.above, part, above, capacities, joiner) })
      }
    }
  }
}

// Replaces, leaves and joins, with the joiners entering one at a time.
pub fn regrouped<n>(
  tree: Tree,
  box: Region<n>,
  points: [Point<n>],
  before: [Capacity],
  after: [Capacity],
) -> Tree {
  (were, are) = (active(before), active(after))
  var joiners = are.filter(worker => not were.has(worker)), heirs = Map<Int, Int>()
  for worker in were {
    if are.has(worker) {
      heirs[worker] = worker
    } else if not joiners.is_empty() {
      heirs[worker] = joiners.remove(0)
    }
  }

  var next = inherited(tree, heirs) else panic("some worker is active")
  for joiner in joiners { next = joined(next, box, points, after, joiner) }
  next
}

pub fn depth(tree: Tree) -> Int {
  if tree is :cut(node) { 1 + max(depth(node.below), depth(node.above)) } else { 0 }
}

pub fn owner_of<n>(tree: Tree, at: [Int; n]) -> Int {
  match tree {
    :worker(worker) => worker
    :cut(node) => owner_of(if at[node.axis] < node.position { node.below } else { node.above }, at)
  }
}
