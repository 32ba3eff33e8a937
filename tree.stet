// The tree of cuts, kept in a flat list. k workers have k - 1 cuts, and the root is the middle one.
// The cuts before it divide the part below it among the first workers, and those after it divide
// the part above among the rest. So a subtree is a slice, and cut i separates worker i from worker
// i + 1.
part proofs/tree

import ./balance { Capacity, Percent, Shares }
import ./space { Contact, Cut, Point, Region }
import ./weights { max_int, min_int }

// Makes fresh cuts that divide a region and its points. It reorders the points.
pub fn build<n>(
  region: Region<n>,
  edit points: [Point<n>],
  capacities: [Capacity],
) -> List<Cut<n>> {
  require n > 0, capacities.size > 0
  proved require weights.are_in_range(points) and capacities.sum() <= max_int
  claim are_fresh(result, region, old points, capacities)
  claim shuts_out_idle(result, capacities)

  // allow(deep-input): each level halves the workers, so there are fewer than 64 levels.
  decreases capacities.size

  if capacities.size == 1 { return [] }

  root = (capacities.size - 1) / 2
  shares = shares_at(capacities, root)
  axis = space.longest_axis(region)
  preferred = balance.proportional_position(region, axis, shares)
  cut = Cut<n> { axis, position: balance.best_position(points, axis, shares, preferred) }
  proof balance.far_cut_is_exact(points, Cut<n> { axis, position: preferred }, shares, 0)
  prove if shares.below == 0 or shares.above == 0 { cut.position == preferred }
  proof balance.best_shares_space(points, region, cut, shares, preferred)

  (below, above) = space.split(region, cut)
  count = partition(edit points, cut)
  (lower, upper) = (capacities[..=root], capacities[root + 1..])
  spec parted = points
  cuts_below = build(below, edit points[..count], lower)
  cuts_above = build(above, edit points[count..], upper)

  // Each side was cut for the right points, though they were in another order.
  proof fresh_in_any_order(cuts_below, below, parted[..count], points_below(old points, cut), lower)
  proof fresh_in_any_order(cuts_above, above, parted[count..], points_above(old points, cut), upper)
  cuts_below + [cut] + cuts_above
}

// Moves the unbalanced cuts, from the root down, so that each is judged by the points that it has
// once those around it have moved. It reorders the points.
//
// A cut that another has passed stays where it is, outside its region, until it's unbalanced too.
pub fn shift<n>(
  edit cuts: [Cut<n>],
  edit points: [Point<n>],
  capacities: [Capacity],
  tolerance: Percent,
) {
  require capacities.size == cuts.size + 1
  proved require weights.are_in_range(points) and capacities.sum() <= max_int
  claim are_shifted(old cuts, cuts, old points, capacities, tolerance)
  claim if shuts_out_idle(old cuts, capacities) { shuts_out_idle(cuts, capacities) }

  // allow(deep-input): each level halves the workers, so there are fewer than 64 levels.
  decreases cuts.size

  if cuts.is_empty() { return }
  root = cuts.size / 2
  shares = shares_at(capacities, root)
  cut = cuts[root]
  proof balance.far_cut_is_exact(points, cut, shares, tolerance)
  if not balance.is_balanced(points, cut, shares, tolerance) {
    cuts[root].position = balance.best_position(points, cut.axis, shares, cut.position)
  }

  count = partition(edit points, cuts[root])
  (lower, upper) = (capacities[..=root], capacities[root + 1..])
  spec parted = points
  shift(edit cuts[..root], edit points[..count], lower, tolerance)
  shift(edit cuts[root + 1..], edit points[count..], upper, tolerance)

  spec was = old cuts
  spec below = points_below(old points, cuts[root])
  spec above = points_above(old points, cuts[root])
  proof shifted_in_any_order(was[..root], cuts[..root], parted[..count], below, lower, tolerance)
  proof shifted_in_any_order(
    was[root + 1..],
    cuts[root + 1..],
    parted[count..],
    above,
    upper,
    tolerance,
  )
}

// Returns the worker that a position falls to. Each step is arithmetic, since a branch on the side
// would be mispredicted half the time.
pub fn owner<n>(cuts: [Cut<n>], at: [Int; n]) -> Size {
  claim result == falls_to(cuts, at)

  var first: Size = 0, count = cuts.size
  while count > 0 {
    invariant falls_to(cuts, at) == first + falls_to(cuts[first..first + count], at)
    decreases count

    above = Int(not cuts[first + count / 2].has_below(at))
    first += above * (count / 2 + 1)
    count = (count - above) / 2
  }

  first
}

// Returns a worker's part of the region.
pub fn cell<n>(cuts: [Cut<n>], region: Region<n>, worker: Size) -> Region<n> {
  require worker <= cuts.size

  // allow(deep-input): each level halves the workers, so there are fewer than 64 levels.
  decreases cuts.size
  claim every at: [Int; n] {
    result.contains(at) == (region.contains(at) and falls_to(cuts, at) == worker)
  }

  claim every axis in 0..n {
    region.low[axis] <= result.low[axis] and result.high[axis] <= region.high[axis]
  }

  claim if space.is_part_of(region, region) { space.is_part_of(result, region) }
  claim result == parts(cuts, region)[worker]

  if cuts.is_empty() { return region }
  root = cuts.size / 2
  (below, above) = space.split(region, cuts[root])
  if worker <= root {
    cell(cuts[..root], below, worker)
  } else {
    cell(cuts[root + 1..], above, worker - root - 1)
  }
}

// Adds the workers whose parts of the region touch the target, in order, numbering them from first.
pub fn add_touching<n>(
  cuts: [Cut<n>],
  region: Region<n>,
  first: Size,
  target: Region<n>,
  contact: Contact,
  edit found: List<Size>,
) {
  require first + cuts.size <= Size.max_items()

  // allow(deep-input): each level halves the workers, so there are fewer than 64 levels.
  decreases cuts.size
  claim every worker: Size {
    found.has(worker)
      == ((old found).has(worker)
        or (first <= worker <= first + cuts.size
          and space.touches(cell(cuts, region, worker - first), target, contact)))
  }

  claim if is_rising(old found) and (every worker in old found { worker < first }) {
    is_rising(found) and every worker in found { worker <= first + cuts.size }
  }

  if not space.touches(region, target, contact) { return }
  if cuts.is_empty() { return found.push(first) }
  root = cuts.size / 2
  (below, above) = space.split(region, cuts[root])
  add_touching(cuts[..root], below, first, target, contact, edit found)
  add_touching(cuts[root + 1..], above, first + root + 1, target, contact, edit found)
}

fn shares_at(capacities: [Capacity], root: Size) -> Shares {
  require root < capacities.size
  proved require capacities.sum() <= max_int

  Shares { below: capacities[..=root].sum(), above: capacities[root + 1..].sum() }
}

// Moves the points that are below a cut to the front, and returns how many there are. It swaps
// every point, since a branch here would be mispredicted half the time.
fn partition<n>(edit points: [Point<n>], cut: Cut<n>) -> Size {
  claim result <= points.size
  claim is_permutation(points[..result], points_below(old points, cut))
  claim is_permutation(points[result..], points_above(old points, cut))
  claim if weights.are_in_range(old points) {
    weights.are_in_range(points[..result]) and weights.are_in_range(points[result..])
  }

  var count: Size = 0
  for index in 0..points.size {
    // Swapping loses no point.
    invariant count <= index and is_permutation(points, old points)

    // Of the points seen so far, those below the cut come first.
    invariant every i in 0..index { cut.has_below(points[i].at) == (i < count) }

    is_below = cut.has_below(points[index].at)
    points.swap(count, index)
    count += Int(is_below)
  }

  proof sides_of_parted(points, cut, count)
  proof parts_in_range(points, old points, count)
  count
}

pub spec fn is_rising(workers: [Size]) -> Bool {
  every later in 0..workers.size {
    every earlier in 0..later { workers[earlier] < workers[later] }
  }
}

// Every worker's part of the region.
pub spec fn parts<n>(cuts: [Cut<n>], region: Region<n>) -> [Region<n>] {
  claim result.size == cuts.size + 1

  if cuts.size == 0 { return [region] }
  root = cuts.size / 2
  (below, above) = space.split(region, cuts[root])
  parts(cuts[..root], below) + parts(cuts[root + 1..], above)
}

// The worker that a position falls to.
pub spec fn falls_to<n>(cuts: [Cut<n>], at: [Int; n]) -> Int {
  claim 0 <= result <= cuts.size

  if cuts.size == 0 { return 0 }
  root = cuts.size / 2
  if at[cuts[root].axis] < cuts[root].position {
    falls_to(cuts[..root], at)
  } else {
    root + 1 + falls_to(cuts[root + 1..], at)
  }
}

// Every cut crosses the longest side of its region, at the best position for that region's points
// and workers. Where the weight leaves a choice, the space is shared by capacity.
pub spec fn are_fresh<n>(
  cuts: [Cut<n>],
  region: Region<n>,
  points: [Point<n>],
  capacities: [Capacity],
) -> Bool {
  if capacities.size != cuts.size + 1 { return false }
  if cuts.size == 0 { return true }
  root = cuts.size / 2
  cut = cuts[root]
  (lower, upper) = (capacities[..=root], capacities[root + 1..])
  (below, above) = space.split(region, cut)
  space.is_longest(region, cut.axis)
    and balance.is_best(points, cut.axis, cut.position, lower.sum(), upper.sum())
    and balance.shares_space(points, region, cut, lower.sum(), upper.sum())
    and are_fresh(cuts[..root], below, points_below(points, cut), lower)
    and are_fresh(cuts[root + 1..], above, points_above(points, cut), upper)
}

// Wherever one side of a cut has no capacity, the cut is so far out that nothing falls to that
// side.
pub spec fn shuts_out_idle<n>(cuts: [Cut<n>], capacities: [Capacity]) -> Bool {
  if capacities.size != cuts.size + 1 { return false }
  if cuts.size == 0 { return true }
  root = cuts.size / 2
  position = cuts[root].position
  (lower, upper) = (capacities[..=root], capacities[root + 1..])
  (if lower.sum() == 0 { position == min_int } else { upper.sum() > 0 or position == max_int })
    and shuts_out_idle(cuts[..root], lower)
    and shuts_out_idle(cuts[root + 1..], upper)
}

// Every cut has followed the rule for rebalancing, with the points that the moved cuts around it
// give it.
pub spec fn are_shifted<n>(
  before: [Cut<n>],
  after: [Cut<n>],
  points: [Point<n>],
  capacities: [Capacity],
  tolerance: Int,
) -> Bool {
  if after.size != before.size or capacities.size != before.size + 1 { return false }
  if before.size == 0 { return true }
  root = before.size / 2
  cut = after[root]
  (lower, upper) = (capacities[..=root], capacities[root + 1..])
  is_shifted(before[root], cut, points, lower.sum(), upper.sum(), tolerance)
    and are_shifted(before[..root], after[..root], points_below(points, cut), lower, tolerance)
    and are_shifted(
      before[root + 1..],
      after[root + 1..],
      points_above(points, cut),
      upper,
      tolerance,
    )
}

// The rule for rebalancing leaves every cut where it is.
pub spec fn are_settled<n>(
  cuts: [Cut<n>],
  points: [Point<n>],
  capacities: [Capacity],
  tolerance: Int,
) -> Bool {
  are_shifted(cuts, cuts, points, capacities, tolerance)
}

// A balanced cut has stayed, and any other has gone to the nearest of the best positions on its
// axis.
pub spec fn is_shifted<n>(
  before: Cut<n>,
  after: Cut<n>,
  points: [Point<n>],
  below: Int,
  above: Int,
  tolerance: Int,
) -> Bool {
  if balance.is_within(points, before, below, above, tolerance) { return after == before }
  after.axis == before.axis
    and balance.is_best(points, after.axis, after.position, below, above)
    and balance.is_nearest(points, after.axis, after.position, below, above, before.position)
}

spec fn points_below<n>(points: [Point<n>], cut: Cut<n>) -> [Point<n>] {
  points.filter(point => point.at[cut.axis] < cut.position)
}

spec fn points_above<n>(points: [Point<n>], cut: Cut<n>) -> [Point<n>] {
  points.filter(point => point.at[cut.axis] >= cut.position)
}
