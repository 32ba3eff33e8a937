// Compares the package with a slow model, in boxes small enough to try every position. The model is
// written from the rules in NOTES.md and README.md, and uses only the package's plain types.
import bisect { Capacity, Layout, Migration, Point, Region }
import bytes
import json
import random

type Tree = worker(Int) | cut(Node)
data Node { axis: Int, position: Int, below: Tree, above: Tree }

// What one cut has to balance.
data Task<n> { points: List<Point<n>>, axis: Int, capacity_below: Int, capacity_above: Int }

fn Task.below<n>(self, position: Int) -> List<Point<n>> {
  @points.filter(point => point.at[@axis] < position)
}

fn Task.above<n>(self, position: Int) -> List<Point<n>> {
  @points.filter(point => point.at[@axis] >= position)
}

fn weight_of<n>(points: [Point<n>]) -> Int { points.sum(point => point.weight) }

// A side's weight divided by its capacity. With no capacity, any weight takes forever.
fn Task.busyness<n>(self, side: [Point<n>], capacity: Int) -> Int {
  if weight_of(side) == 0 { return 0 }
  if capacity == 0 { return Int.max_value() }

  // Either side's capacity divides this, so nothing is rounded.
  scale = max(@capacity_below, 1) * max(@capacity_above, 1)
  weight_of(side) * scale / capacity
}

// The preferred position is tried too, since a cut beside an idle worker lies outside the box.
fn Task.best<n>(self, low: Int, high: Int, preferred: Int) -> Int {
  positions = List.filled_by(high - low + 1, step => low + step) + [preferred]
  positions.sorted_by(position => {
    below = @busyness(@below(position), @capacity_below)
    above = @busyness(@above(position), @capacity_above)
    (max(below, above), (i128(position) - preferred).abs())
  })[0]
}

// Whether either side has too much of a weight that's shared among this much capacity.
fn Task.is_over<n>(self, position: Int, weight: Int, capacity: Int, tolerance: Int) -> Bool {
  allowed = weight * (100 + i128(tolerance))
  weight_of(@below(position)) * capacity * 100 > allowed * @capacity_below
    or weight_of(@above(position)) * capacity * 100 > allowed * @capacity_above
}

fn Task.proportional<n>(self, low: Int, high: Int) -> Int {
  if @capacity_below == 0 or low == high { return low }
  if @capacity_above == 0 { return high }
  if high - low == 1 {
    return if @capacity_above > @capacity_below { low } else { high }
  }

  part =
    (high - low).mul_div(@capacity_below, @capacity_below + @capacity_above, :half_even) else never
  low + part.clamp(1, high - low - 1)
}

fn fresh<n>(region: Region<n>, points: [Point<n>], capacities: [Capacity], first: Int) -> Tree {
  if capacities.size == 1 { return :worker(first) }
  axis = List.filled_by(n, i => i).sorted_by(i => region.low[i] - region.high[i])[0]
  (low, high) = (region.low[axis], region.high[axis])
  half = capacities.size.ceil_div(2)
  job = Task {
    points,
    axis,
    capacity_below: capacities[..half].sum(),
    capacity_above: capacities[half..].sum(),
  }

  var position = job.best(low, high, job.proportional(low, high))
  var lower = region, upper = region
  lower.high[axis] = position
  upper.low[axis] = position
  below = fresh(lower, job.below(position), capacities[..half], first)
  above = fresh(upper, job.above(position), capacities[half..], first + half)

  // A side with no capacity stays empty, however the region grows later.
  if job.capacity_below == 0 { position = Int.min_value() }
  if job.capacity_below > 0 and job.capacity_above == 0 { position = Int.max_value() }
  :cut(Node { axis, position, below, above })
}

fn workers_in(tree: Tree) -> List<Int> {
  match tree {
    :worker(worker) => [worker]
    :cut(node) => workers_in(node.below) + workers_in(node.above)
  }
}

fn task<n>(node: Node, points: [Point<n>], capacities: [Capacity]) -> Task<n> {
  Task {
    points,
    axis: node.axis,
    capacity_below: workers_in(node.below).sum(worker => capacities[worker]),
    capacity_above: workers_in(node.above).sum(worker => capacities[worker]),
  }
}

fn shifted<n>(
  tree: Tree,
  box: Region<n>,
  points: [Point<n>],
  capacities: [Capacity],
  whole_weight: Int,
  tolerance: Int,
) -> Tree {
  :cut(node) = tree else return tree
  job = task(node, points, capacities)
  is_unbalanced = job.is_over(node.position, whole_weight, capacities.sum(), tolerance)
    or job.is_over(
      node.position,
      weight_of(points),
      job.capacity_below + job.capacity_above,
      tolerance,
    )
  position = if is_unbalanced {
    job.best(box.low[node.axis], box.high[node.axis], node.position)
  } else {
    node.position
  }

  below = shifted(node.below, box, job.below(position), capacities, whole_weight, tolerance)
  above = shifted(node.above, box, job.above(position), capacities, whole_weight, tolerance)
  :cut(Node { axis: node.axis, position, below, above })
}

fn active(capacities: [Capacity]) -> List<Int> {
  List.filled_by(capacities.size, i => Int(i)).filter(worker => capacities[worker] > 0)
}

// Gives each worker's place to its heir. A place with no heir goes, and so does its cut.
fn inherited(tree: Tree, heirs: Map<Int, Int>) -> Tree? {
  match tree {
    :worker(worker) => Tree.worker(try heirs.get(worker))
    :cut(node) => {
      below = inherited(node.below, heirs) else return inherited(node.above, heirs)
      above = inherited(node.above, heirs) else return below
      Tree.cut(Node { ..node, below, above })
    }
  }
}

fn joined<n>(
  tree: Tree,
  region: Region<n>,
  points: [Point<n>],
  capacities: [Capacity],
  joiner: Int,
) -> Tree {
  match tree {
    :worker(host) => {
      :cut(node) = fresh(region, points, [capacities[host], capacities[joiner]], 0) else never
      :cut(Node { ..node, below: :worker(host), above: :worker(joiner) })
    }
    :cut(node) => {
      job = task(node, points, capacities)
      (below, above) = (job.below(node.position), job.above(node.position))
      border = node.position.clamp(region.low[node.axis], region.high[node.axis])
      var part = copy region
      if (workers_in(node.below).size, -job.busyness(below, job.capacity_below))
          <= (workers_in(node.above).size, -job.busyness(above, job.capacity_above)) {
        part.high[node.axis] = border
        :cut(Node { ..node, below: joined(node.below, part, below, capacities, joiner) })
      } else {
        part.low[node.axis] = border
        :cut(Node { ..node, above: joined(node.above, part, above, capacities, joiner) })
      }
    }
  }
}

// Replaces, leaves and joins, with the joiners entering one at a time.
fn regrouped<n>(
  tree: Tree,
  box: Region<n>,
  points: [Point<n>],
  before: [Capacity],
  after: [Capacity],
) -> Tree {
  (were, are) = (active(before), active(after))
  var joiners = are.filter(worker => not were.has(worker)), heirs = Map<Int, Int>()
  for worker in were {
    if are.has(worker) {
      heirs[worker] = worker
    } else if not joiners.is_empty() {
      heirs[worker] = joiners.remove(0)
    }
  }

  var next = inherited(tree, heirs) else panic("some worker is active")
  for joiner in joiners { next = joined(next, box, points, after, joiner) }
  next
}

fn depth(tree: Tree) -> Int {
  if tree is :cut(node) { 1 + max(depth(node.below), depth(node.above)) } else { 0 }
}

fn owner_of<n>(tree: Tree, at: [Int; n]) -> Int {
  match tree {
    :worker(worker) => worker
    :cut(node) => owner_of(if at[node.axis] < node.position { node.below } else { node.above }, at)
  }
}

fn positions_in<n>(region: Region<n>) -> List<[Int; n]> {
  var positions = [region.low].list()
  for axis in 0..n {
    positions = positions.flat_map(
      start => List.filled_by(region.high[axis] - start[axis], step => {
        var at = start
        at[axis] += step
        at
      })
    )
  }

  positions
}

fn expect_same<n>(layout: Layout<n>, model: Tree, box: Region<n>, edit rng: random.Rng) {
  cells = layout.cells()
  positions = positions_in(box)
  expect cells.sum(cell => positions_in(cell).size) == positions.size
  for cell in cells {
    for axis in 0..n {
      expect box.low[axis] <= cell.low[axis] <= cell.high[axis] <= box.high[axis]
    }
  }

  for at in positions {
    owner = owner_of(model, at)
    expect layout.owner(at) == owner and cells[owner].contains(at)
    expect layout.capacities[owner] > 0
  }

  var wraps = [false; n]
  expect_same_neighbors(layout, model, box, wraps)
  for edit does_wrap in wraps { does_wrap = rng.below(3) > 0 }
  expect_same_neighbors(layout, model, box, wraps)
}

// Takes every step from every position. A step off an edge that wraps arrives at the opposite one.
fn expect_same_neighbors<n>(layout: Layout<n>, model: Tree, box: Region<n>, wraps: [Bool; n]) {
  var across_faces = layout.capacities.map(_ => Set<Int>()), anywhere = copy across_faces
  steps = positions_in(Region<n> { low: [-1; n], high: [2; n] })
  for at in positions_in(box) {
    owner = owner_of(model, at)
    for step in steps {
      var next = copy at
      for axis in 0..n {
        next[axis] += step[axis]
        (low, high) = (box.low[axis], box.high[axis])
        if wraps[axis] { next[axis] = low + (next[axis] - low).floor_mod(high - low) }
      }

      other = owner_of(model, next)
      if other == owner or not box.contains(next) { continue }
      anywhere[owner].add(other)
      if step.count(part => part != 0) == 1 { across_faces[owner].add(other) }
    }
  }

  for worker in 0..layout.capacities.size {
    expect layout.neighbors(worker, :face, wraps) == across_faces[worker].keys().sorted()
    expect layout.neighbors(worker, :anywhere, wraps) == anywhere[worker].keys().sorted()
  }
}

// Checks what a change of workers must leave alone, without the model's help.
fn expect_no_needless_moves<n>(
  layout: Layout<n>,
  next: [Capacity],
  points: [Point<n>],
  tolerance: Int,
) {
  var unmoved = copy layout, unchanged = copy layout, rebalanced = copy layout
  var owners = layout.owners(points)
  _ = unmoved.change_workers(next, points, edit owners, Int.max_value())
  _ = unchanged.change_workers(layout.capacities, points, edit owners, tolerance)
  _ = rebalanced.rebalance(points, edit owners, tolerance)

  staying = active(layout.capacities).filter(worker => active(next).has(worker))
  for at in positions_in(layout.box) {
    (from, to) = (layout.owner(at) else never, unmoved.owner(at) else never)
    expect from == to or not (staying.has(from) and staying.has(to))
    expect unchanged.owner(at) == rebalanced.owner(at)
  }
}

fn scattered<n>(box: Region<n>, edit rng: random.Rng) -> Point<n> {
  var at = box.low
  for axis in 0..n { at[axis] += rng.below(box.high[axis] - box.low[axis]) }
  Point { at, weight: rng.below(if rng.below(8) == 0 { 50 } else { 4 }) }
}

// Returns the same capacities, or a few changes to them, or a whole new list.
fn altered(capacities: [Capacity], edit rng: random.Rng) -> List<Capacity> {
  var next = copy capacities
  if rng.below(4) == 0 { next = List.filled_by(1 + rng.below(17), _ => rng.below(4)) }
  for _ in 0..rng.below(4) {
    match rng.below(4) {
      0 => next.push(rng.below(5))
      1 => next.truncate(max(next.size - 1, 1))
      2 => next[rng.below(next.size)] = 0
      else => next[rng.below(next.size)] = rng.below(5)
    }
  }

  if next.sum() == 0 { next[rng.below(next.size)] = 1 }
  next
}

// Divides a random box, and then rebalances it as points move, arrive and leave. After three rounds
// of that, the workers come and go too. Now and then, it goes on from a saved copy of the layout.
fn follow_model<n>(longest_side: Int, edit rng: random.Rng) {
  var box = Region<n> { low: [0; n], high: [0; n] }
  for axis in 0..n {
    box.low[axis] = rng.below(9) - 6
    box.high[axis] = box.low[axis] + 1 + rng.below(longest_side)
  }

  var capacities: List<Capacity> = List.filled_by(1 + rng.below(11), _ => rng.below(5))
  capacities[rng.below(capacities.size)] += 1
  var points = List.filled_by(rng.below(30), _ => scattered(box, edit rng))
  var layout = bisect.divide(box, points, capacities), model = fresh(box, points, capacities, 0)
  var owners = layout.owners(points), longest_list = capacities.size
  expect_same(layout, model, box, edit rng)

  for round in 0..10 {
    match rng.below(4) {
      0 => layout = json.decode<Layout<n>>(json.encode(layout))
      1 => layout = bytes.try_decode<Layout<n>>(bytes.encode(layout)) else panic("it was refused")
      else => {}
    }

    expect owners == points.map(point => owner_of(model, point.at))
    for edit point in points {
      if rng.below(3) == 0 { point = scattered(box, edit rng) }
    }

    kept = max(points.size - rng.below(4), 0)
    points.truncate(kept)
    owners.truncate(kept)
    for _ in 0..rng.below(4) {
      point = scattered(box, edit rng)
      points.push(point)
      owners.push(owner_of(model, point.at))
    }

    var tolerance = [0, 5, 25, 150][rng.below(4)]
    is_change = round >= 3 and rng.below(4) > 0
    if is_change {
      next = altered(capacities, edit rng)
      expect_no_needless_moves(layout, next, points, tolerance)
      model = regrouped(model, box, points, capacities, next)
      capacities = next
      longest_list = max(longest_list, capacities.size)
      expect 1 << depth(model) < 2 * longest_list

      // A rebalance could hide a joiner's cut that was in the wrong position.
      if rng.below(3) == 0 { tolerance = Int.max_value() }
    }

    model = shifted(model, box, points, capacities, weight_of(points), tolerance)
    expected = List.filled_by(points.size, point => {
      Migration { point, from: owners[point], to: owner_of(model, points[point].at) }
    })

    migrations = if is_change {
      layout.change_workers(capacities, points, edit owners, tolerance)
    } else {
      layout.rebalance(points, edit owners, tolerance)
    }

    expect migrations == expected.filter(move => move.from != move.to)
    expect layout.capacities == capacities and layout.cells().size == capacities.size
    expect layout.owners(points) == owners and layout.reassign(points, edit owners) == []
    expect_same(layout, model, box, edit rng)

    // Cuts don't dither, and nobody is given work that they have no capacity for.
    cells = layout.cells()
    expect layout.rebalance(points, edit owners, tolerance) == [] and layout.cells() == cells
    for index, point in points { expect point.weight == 0 or capacities[owners[index]] > 0 }
  }
}

test "it follows the model on a line" (seed: u64) {
  var rng = random.new(seed)
  follow_model<1>(300, edit rng)
}

test "it follows the model in a plane" (seed: u64) {
  var rng = random.new(seed)
  follow_model<2>(12, edit rng)
}

test "it follows the model in space" (seed: u64) {
  var rng = random.new(seed)
  follow_model<3>(5, edit rng)
}

test "it follows the model in four dimensions" (seed: u64) {
  var rng = random.new(seed)
  follow_model<4>(3, edit rng)
}
