// The tree of cuts, kept in a flat list. k workers have k - 1 cuts, and the root is the middle one.
// The cuts before it divide the part below it among the first workers, and those after it divide
// the part above among the rest. So a subtree is a slice, and cut i separates worker i from worker
// i + 1.
import ./balance { Capacity, Percent, Shares }
import ./space { Contact, Cut, Point, Region }

// Makes fresh cuts that divide a region and its points. It reorders the points.
pub fn build<n>(
  region: Region<n>,
  edit points: [Point<n>],
  capacities: [Capacity],
) -> List<Cut<n>> {
  require n > 0

  // allow(deep-input): each level halves the workers, so there are fewer than 64 levels.
  decreases capacities.size

  if capacities.size <= 1 { return [] }

  root = (capacities.size - 1) / 2
  shares = shares_at(capacities, root)
  axis = space.longest_axis(region)
  preferred = balance.proportional_position(region, axis, shares)
  cut = Cut<n> { axis, position: balance.best_position(points, axis, shares, preferred) }

  (below, above) = space.split(region, cut)
  count = partition(edit points, cut)
  var cuts = build(below, edit points[..count], capacities[..=root])
  cuts.push(cut)
  cuts.append(build(above, edit points[count..], capacities[root + 1..]))
  cuts
}

// Moves the unbalanced cuts, from the root down, so that each is judged by the points that it has
// once those around it have moved. It reorders the points.
//
// A cut that another has passed stays where it is, outside its region, until it's unbalanced too.
pub fn shift<n>(
  edit cuts: [Cut<n>],
  edit points: [Point<n>],
  capacities: [Capacity],
  tolerance: Percent,
) {
  require capacities.size == cuts.size + 1

  // allow(deep-input): each level halves the workers, so there are fewer than 64 levels.
  decreases cuts.size

  if cuts.is_empty() { return }
  root = cuts.size / 2
  shares = shares_at(capacities, root)
  cut = cuts[root]
  if not balance.is_balanced(points, cut, shares, tolerance) {
    cuts[root].position = balance.best_position(points, cut.axis, shares, cut.position)
  }

  count = partition(edit points, cuts[root])
  shift(edit cuts[..root], edit points[..count], capacities[..=root], tolerance)
  shift(edit cuts[root + 1..], edit points[count..], capacities[root + 1..], tolerance)
}

// Returns the worker that a position falls to. Each step is arithmetic, since a branch on the side
// would be mispredicted half the time.
pub fn owner<n>(cuts: [Cut<n>], at: [Int; n]) -> Size {
  claim result == falls_to(cuts, at)

  var first: Size = 0, count = cuts.size
  while count > 0 {
    invariant first + count <= cuts.size
    invariant falls_to(cuts, at) == first + falls_to(cuts[first..first + count], at)
    decreases count

    above = Int(not cuts[first + count / 2].has_below(at))
    first += above * (count / 2 + 1)
    count = (count - above) / 2
  }

  first
}

// Returns a worker's part of the region.
pub fn cell<n>(cuts: [Cut<n>], region: Region<n>, worker: Size) -> Region<n> {
  require worker <= cuts.size

  // allow(deep-input): each level halves the workers, so there are fewer than 64 levels.
  decreases cuts.size
  claim every at: [Int; n] {
    result.contains(at) == (region.contains(at) and falls_to(cuts, at) == worker)
  }

  claim every axis in 0..n {
    region.low[axis] <= result.low[axis] and result.high[axis] <= region.high[axis]
  }

  if cuts.is_empty() { return region }
  root = cuts.size / 2
  (below, above) = space.split(region, cuts[root])
  if worker <= root {
    cell(cuts[..root], below, worker)
  } else {
    cell(cuts[root + 1..], above, worker - root - 1)
  }
}

// Adds the workers whose parts of the region touch the target, in order, numbering them from first.
pub fn add_touching<n>(
  cuts: [Cut<n>],
  region: Region<n>,
  first: Size,
  target: Region<n>,
  contact: Contact,
  edit found: List<Size>,
) {
  // allow(deep-input): each level halves the workers, so there are fewer than 64 levels.
  decreases cuts.size
  claim every worker: Size {
    found.has(worker)
      == ((old found).has(worker)
        or (first <= worker <= first + cuts.size
          and space.touches(cell(cuts, region, worker - first), target, contact)))
  }

  if not space.touches(region, target, contact) { return }
  if cuts.is_empty() { return found.push(first) }
  root = cuts.size / 2
  (below, above) = space.split(region, cuts[root])
  add_touching(cuts[..root], below, first, target, contact, edit found)
  add_touching(cuts[root + 1..], above, first + root + 1, target, contact, edit found)
}

fn shares_at(capacities: [Capacity], root: Size) -> Shares {
  require root < capacities.size

  Shares { below: capacities[..=root].sum(), above: capacities[root + 1..].sum() }
}

// Moves the points that are below a cut to the front, and returns how many there are. It swaps
// every point, since a branch here would be mispredicted half the time.
fn partition<n>(edit points: [Point<n>], cut: Cut<n>) -> Size {
  var count: Size = 0
  for index in 0..points.size {
    is_below = cut.has_below(points[index].at)
    points.swap(count, index)
    count += Int(is_below)
  }

  count
}

// The worker that a position falls to.
pub spec fn falls_to<n>(cuts: [Cut<n>], at: [Int; n]) -> Int {
  claim 0 <= result <= cuts.size

  if cuts.size == 0 { return 0 }
  root = cuts.size / 2
  if at[cuts[root].axis] < cuts[root].position {
    falls_to(cuts[..root], at)
  } else {
    root + 1 + falls_to(cuts[root + 1..], at)
  }
}
