// Rules that users rely on, and that no single call can claim, such as those that compare two
// calls. The file ends with the calls that have the whole package proved in one to four dimensions.
import bytes
import json
import ./balance { Allowance, CutCapacity }
import ./bisect { Capacity, Contact, Layout, Percent, Point, Region, Worker }
import ./space { Cut, Wrapping }
import ./tree

// If a rebalance succeeds, so does a second with the same points and tolerance, and it moves no
// cell and no point.
pub fn rebalancing_again_changes_nothing<n>(
  edit layout: Layout<n>,
  points: [Point<n>],
  edit owners: [Worker],
  tolerance: Percent,
) -> Bool {
  claim result

  _ = layout.rebalance(points, edit owners, tolerance) catch _ { return true }
  cells = layout.cells()
  migrations = layout.rebalance(points, edit owners, tolerance) catch _ { return false }

  // The owners were already right, so a migration would lead from a worker to itself.
  prove if migrations.size > 0 { migrations[0].from == migrations[0].to }
  migrations.is_empty() and layout.cells() == cells
}

// With unchanged capacities, a change gives any position the owner that a rebalance would.
pub fn same_capacities_just_rebalance<n>(
  layout: Layout<n>,
  points: [Point<n>],
  owners: [Worker],
  tolerance: Percent,
  at: [Int; n],
) -> Bool {
  claim result

  var rebalanced = copy layout, changed = copy layout, scratch = copy owners
  _ = rebalanced.rebalance(points, edit scratch, tolerance) catch _ { return true }
  _ = changed.change_workers(layout.capacities, points, edit scratch, tolerance) catch _ {
    return false
  }

  changed.owner(at) == rebalanced.owner(at)
}

// If one worker is listed as another's neighbor, the second is listed as the first's.
pub fn neighbors_are_mutual<n>(
  layout: Layout<n>,
  one: Worker,
  other: Worker,
  contact: Contact,
  wraps: [Bool; n],
) -> Bool {
  require one < layout.capacities.size, other < layout.capacities.size
  claim result

  if not layout.neighbors(one, contact, wraps).has(other) { return true }
  spec wrapping = Wrapping { box: layout.box, wraps }
  proof space.touching_is_mutual(layout.cell(other), layout.cell(one), contact, wrapping)
  layout.neighbors(other, contact, wraps).has(one)
}

// A worker keeps all its neighbors when more axes wrap.
pub fn wrapping_takes_no_neighbor_away<n>(
  layout: Layout<n>,
  worker: Worker,
  other: Worker,
  contact: Contact,
  fewer: [Bool; n],
  more: [Bool; n],
) -> Bool {
  require worker < layout.capacities.size, every axis in 0..n { more[axis] or not fewer[axis] }
  claim result

  if not layout.neighbors(worker, contact, fewer).has(other) { return true }
  proof space.touching_lasts(
    layout.cell(other),
    layout.cell(worker),
    contact,
    Wrapping { box: layout.box, wraps: fewer },
    Wrapping { box: layout.box, wraps: more },
  )
  layout.neighbors(worker, contact, more).has(other)
}

// A point that leaves by the high edge and comes back by the low one never lands with a stranger.
// The claim doesn't use the definition of a step, so it would catch a mistake in that.
pub fn owners_across_a_joined_edge_meet<n>(
  layout: Layout<n>,
  at: [Int; n],
  axis: Size,
  contact: Contact,
  wraps: [Bool; n],
) -> Bool {
  require layout.box.contains(at), axis < n, wraps[axis]
  claim result

  var last = at, first = at
  last[axis] = layout.box.high[axis] - 1
  first[axis] = layout.box.low[axis]
  from = layout.owner(last) else return false
  to = layout.owner(first) else return false
  spec wrapping = Wrapping { box: layout.box, wraps }
  prove space.is_step(first, last, contact, wrapping)
  from == to or layout.neighbors(from, contact, wraps).has(to)
}

// In either format, what's read back is the original in every field, so no series of calls can tell
// them apart.
pub fn every_layout_reads_back<n>(layout: Layout<n>) -> Bool {
  claim result

  json.try_decode<Layout<n>>(json.encode(layout)) == layout
    and bytes.try_decode<Layout<n>>(bytes.encode(layout)) == layout
}

// A cut that follows the rule for rebalancing only moves if that makes its busier side less busy.
pub proof fn moving_a_cut_helps<n>(
  before: Cut<n>,
  after: Cut<n>,
  points: [Point<n>],
  capacity: CutCapacity,
  allowance: Allowance,
) {
  claim if tree.is_shifted(before, after, points, capacity, allowance) {
    after == before
      or balance.peak_busyness(points, after.axis, after.position, capacity)
        < balance.peak_busyness(points, before.axis, before.position, capacity)
  }
}

// A generic function is proved for the sizes that the package calls it with, so these call
// everything.

pub fn use_1d(box: Region<1>, points: [Point<1>], capacities: [Capacity]) {
  use_everything(box, points, capacities)
}

pub fn use_2d(box: Region<2>, points: [Point<2>], capacities: [Capacity]) {
  use_everything(box, points, capacities)
}

pub fn use_3d(box: Region<3>, points: [Point<3>], capacities: [Capacity]) {
  use_everything(box, points, capacities)
}

pub fn use_4d(box: Region<4>, points: [Point<4>], capacities: [Capacity]) {
  use_everything(box, points, capacities)
}

// This is `pub` so that the prover doesn't list its generic form as unused code that it can't read.
pub fn use_everything<n>(box: Region<n>, points: [Point<n>], capacities: [Capacity]) {
  var layout = bisect.divide(box, points, capacities)
  _ = "{box} {points}"
  _ = layout.cells()
  _ = layout.neighbors(0)
  var owners = layout.owners(points)
  _ = layout.rebalance(points, edit owners)
  _ = layout.reassign(points, edit owners)
  _ = layout.change_workers(capacities, points, edit owners)
  _ = rebalancing_again_changes_nothing(edit layout, points, edit owners, 5)
  _ = same_capacities_just_rebalance(layout, points, owners, 5, box.low)
  _ = neighbors_are_mutual(layout, 0, 0, :face, [true; n])
  _ = wrapping_takes_no_neighbor_away(layout, 0, 0, :face, [false; n], [true; n])
  _ = owners_across_a_joined_edge_meet(layout, box.low, 0, :face, [true; n])
  _ = every_layout_reads_back(layout)

  // Any arguments will do, since a lemma is proved for all of them.
  spec cut = Cut<n> { axis: 0, position: 0 }
  spec capacity = CutCapacity { below: 1, above: 1 }
  spec allowance = Allowance { tolerance: 5, weight: 1, capacity: 2 }

  // It's here to be proved for each n.
  proof moving_a_cut_helps(cut, cut, points, capacity, allowance)
}
