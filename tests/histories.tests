// Takes the package and the slow model through random histories, and compares them at each step.
import bisect { Capacity, Layout, Migration, Point, Region, Worker }
import bytes
import json
import random
import ./model { Tree, active, depth, fresh, owner_of, regrouped, shifted, weight_of }

test "it follows the model on a line" (seed: u64) {
  var rng = random.new(seed)
  follow_model<1>(300, edit rng)
}

test "it follows the model in a plane" (seed: u64) {
  var rng = random.new(seed)
  follow_model<2>(12, edit rng)
}

test "it follows the model in space" (seed: u64) {
  var rng = random.new(seed)
  follow_model<3>(5, edit rng)
}

test "it follows the model in four dimensions" (seed: u64) {
  var rng = random.new(seed)
  follow_model<4>(3, edit rng)
}

// Divides a random box, and then rebalances it as points move, arrive and leave. After three rounds
// of that, the workers come and go too.
fn follow_model<n>(longest_side: Int, edit rng: random.Rng) {
  var job = random_job<n>(longest_side, edit rng)
  expect_same(job.layout, job.tree, job.box, edit rng)
  for round in 0..10 {
    job.sometimes_restore(edit rng)
    expect job.owners == job.points.map(point => owner_of(job.tree, point.at))
    job.move_points(edit rng)

    tolerance = [0, 5, 25, 150][rng.below(4)]
    if round >= 3 and rng.below(4) > 0 {
      next = altered(job.capacities, edit rng)
      expect_no_needless_moves(job.layout, next, job.points, tolerance)

      // A rebalance could hide a joiner's cut that was in the wrong position.
      job.change_workers(next, if rng.below(3) == 0 { Int.max_value() } else { tolerance })
    } else {
      job.rebalance(tolerance)
    }

    expect_same(job.layout, job.tree, job.box, edit rng)
  }
}

// A caller's input, with the package's layout and the model's tree for it.
type Job<n> {
  box: Region<n>,
  capacities: List<Capacity>,
  longest_list: Size,
  points: List<Point<n>>,
  owners: List<Worker>,
  layout: Layout<n>,
  tree: Tree,
}

fn random_job<n>(longest_side: Int, edit rng: random.Rng) -> Job<n> {
  var box = Region<n> { low: [0; n], high: [0; n] }
  for axis in 0..n {
    box.low[axis] = rng.below(9) - 6
    box.high[axis] = box.low[axis] + 1 + rng.below(longest_side)
  }

  var capacities: List<Capacity> = List.filled_by(1 + rng.below(11), _ => rng.below(5))
  capacities[rng.below(capacities.size)] += 1
  points = List.filled_by(rng.below(30), _ => scattered(box, edit rng))
  layout = bisect.divide(box, points, capacities)
  owners = layout.owners(points)
  tree = fresh(box, points, capacities, 0)
  Job { box, longest_list: capacities.size, capacities, points, owners, layout, tree }
}

// Half the time, the job goes on from a saved copy of its layout.
fn Job.sometimes_restore<n>(edit self, edit rng: random.Rng) {
  match rng.below(4) {
    0 => @layout = json.decode<Layout<n>>(json.encode(@layout))
    1 => @layout = bytes.try_decode<Layout<n>>(bytes.encode(@layout)) else panic("it was refused")
    else => {}
  }
}

// Some points jump, a few leave, and a few arrive.
fn Job.move_points<n>(edit self, edit rng: random.Rng) {
  for edit point in @points {
    if rng.below(3) == 0 { point = scattered(@box, edit rng) }
  }

  kept = max(@points.size - rng.below(4), 0)
  @points.truncate(kept)
  @owners.truncate(kept)
  for _ in 0..rng.below(4) {
    point = scattered(@box, edit rng)
    @points.push(point)
    @owners.push(owner_of(@tree, point.at))
  }
}

fn Job.rebalance<n>(edit self, tolerance: Int) {
  expected = @rebalance_model(tolerance)
  expect @layout.rebalance(@points, edit @owners, tolerance) == expected
  @expect_settled(tolerance)
}

fn Job.change_workers<n>(edit self, next: [Capacity], tolerance: Int) {
  @tree = regrouped(@tree, @box, @points, @capacities, next)
  @capacities = next
  @longest_list = max(@longest_list, next.size)
  expect 1 << depth(@tree) < 2 * @longest_list

  expected = @rebalance_model(tolerance)
  expect @layout.change_workers(next, @points, edit @owners, tolerance) == expected
  @expect_settled(tolerance)
}

// Moves the model's cuts, and returns the migrations that the package should list.
fn Job.rebalance_model<n>(edit self, tolerance: Int) -> List<Migration> {
  @tree = shifted(@tree, @box, @points, @capacities, weight_of(@points), tolerance)
  moves = List.filled_by(@points.size, point => {
    Migration { point, from: @owners[point], to: owner_of(@tree, @points[point].at) }
  })

  moves.filter(move => move.from != move.to)
}

// The layout and the owners are up to date, and the cuts don't dither.
fn Job.expect_settled<n>(edit self, tolerance: Int) {
  cells = @layout.cells()
  expect @layout.capacities == @capacities and cells.size == @capacities.size
  expect @layout.owners(@points) == @owners and @layout.reassign(@points, edit @owners) == []
  expect @layout.rebalance(@points, edit @owners, tolerance) == [] and @layout.cells() == cells
}

fn positions_in<n>(region: Region<n>) -> List<[Int; n]> {
  var positions = [region.low].list()
  for axis in 0..n {
    positions = positions.flat_map(
      start => List.filled_by(region.high[axis] - start[axis], step => {
        var at = start
        at[axis] += step
        at
      })
    )
  }

  positions
}

fn expect_same<n>(layout: Layout<n>, model: Tree, box: Region<n>, edit rng: random.Rng) {
  cells = layout.cells()
  positions = positions_in(box)
  expect cells.sum(cell => positions_in(cell).size) == positions.size
  for cell in cells {
    for axis in 0..n {
      expect box.low[axis] <= cell.low[axis] <= cell.high[axis] <= box.high[axis]
    }
  }

  for at in positions {
    owner = owner_of(model, at)
    expect layout.owner(at) == owner and cells[owner].contains(at)
    expect layout.capacities[owner] > 0
  }

  var wraps = [false; n]
  expect_same_neighbors(layout, model, box, wraps)
  for edit does_wrap in wraps { does_wrap = rng.below(3) > 0 }
  expect_same_neighbors(layout, model, box, wraps)
}

// Takes every step from every position. A step off an edge that wraps arrives at the opposite one.
fn expect_same_neighbors<n>(layout: Layout<n>, model: Tree, box: Region<n>, wraps: [Bool; n]) {
  var across_faces = layout.capacities.map(_ => Set<Int>()), anywhere = copy across_faces
  steps = positions_in(Region<n> { low: [-1; n], high: [2; n] })
  for at in positions_in(box) {
    owner = owner_of(model, at)
    for step in steps {
      var next = copy at
      for axis in 0..n {
        next[axis] += step[axis]
        (low, high) = (box.low[axis], box.high[axis])
        if wraps[axis] { next[axis] = low + (next[axis] - low).floor_mod(high - low) }
      }

      other = owner_of(model, next)
      if other == owner or not box.contains(next) { continue }
      anywhere[owner].add(other)
      if step.count(part => part != 0) == 1 { across_faces[owner].add(other) }
    }
  }

  for worker in 0..layout.capacities.size {
    expect layout.neighbors(worker, :face, wraps) == across_faces[worker].keys().sorted()
    expect layout.neighbors(worker, :anywhere, wraps) == anywhere[worker].keys().sorted()
  }
}

// Checks what a change of workers must leave alone, without the model's help.
fn expect_no_needless_moves<n>(
  layout: Layout<n>,
  next: [Capacity],
  points: [Point<n>],
  tolerance: Int,
) {
  var unmoved = copy layout, unchanged = copy layout, rebalanced = copy layout
  var owners = layout.owners(points)
  _ = unmoved.change_workers(next, points, edit owners, Int.max_value())
  _ = unchanged.change_workers(layout.capacities, points, edit owners, tolerance)
  _ = rebalanced.rebalance(points, edit owners, tolerance)

  staying = active(layout.capacities).filter(worker => active(next).has(worker))
  for at in positions_in(layout.box) {
    (from, to) = (layout.owner(at) else never, unmoved.owner(at) else never)
    expect from == to or not (staying.has(from) and staying.has(to))
    expect unchanged.owner(at) == rebalanced.owner(at)
  }
}

fn scattered<n>(box: Region<n>, edit rng: random.Rng) -> Point<n> {
  var at = box.low
  for axis in 0..n { at[axis] += rng.below(box.high[axis] - box.low[axis]) }
  Point { at, weight: rng.below(if rng.below(8) == 0 { 50 } else { 4 }) }
}

// Returns the same capacities, or a few changes to them, or a whole new list.
fn altered(capacities: [Capacity], edit rng: random.Rng) -> List<Capacity> {
  var next = copy capacities
  if rng.below(4) == 0 { next = List.filled_by(1 + rng.below(17), _ => rng.below(4)) }
  for _ in 0..rng.below(4) {
    match rng.below(4) {
      0 => next.push(rng.below(5))
      1 => next.truncate(max(next.size - 1, 1))
      2 => next[rng.below(next.size)] = 0
      else => next[rng.below(next.size)] = rng.below(5)
    }
  }

  if next.sum() == 0 { next[rng.below(next.size)] = 1 }
  next
}
