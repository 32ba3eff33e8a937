// The tree of cuts, kept in a flat list. Its leaves are the places for workers, which are numbered
// from below to above, and k places have k - 1 forks. The root comes first, then the forks below
// it, and then those above it. So a subtree is a slice.
//
// A list with an item for each place is split at a cut into `lower` and `upper`.
part proofs/tree

import ./balance { Allowance, Capacity, CutCapacity }
import ./space { Contact, Cut, Point, Region, Wrapping, max_int, min_int }
import ./weights

// A cut, and how many of its subtree's places are below it. In that subtree, the side below has
// forks[1..middle] and places[..middle], and the side above has the rest of each.
//
// A saved layout holds these fields, and the forks in the order above, so a change to either can
// make users' checkpoints unreadable.
pub data Fork<n> { cut: Cut<n>, middle: Size } where middle > 0

// A limit on how many cuts deep a tree is. Each walk counts it down, which is how a release knows
// that the walk fits on the stack.
//
// A saved layout holds one, so a narrower range can make users' checkpoints unreadable.
pub type Levels = Int where 0 <= it <= 64

// Returns log2 of a number of workers, rounded up.
pub fn levels_for(count: Size) -> Levels {
  require count > 0
  claim result == log2_up(count)

  u64(count - 1).bit_width()
}

// Makes fresh cuts that divide a region and its points. It reorders the points.
pub fn build<n>(
  region: Region<n>,
  edit points: [Point<n>],
  capacities: [Capacity],
) -> List<Fork<n>> {
  require n > 0, capacities.size > 0
  proved require weights.are_in_range(points) and capacities.sum() <= max_int
  claim is_tree(result)
  claim every levels: Levels {
    if capacities.size <= 1 << levels { depth(result) <= levels }
  }

  claim are_fresh(result, region, old points, capacities)
  claim shuts_out_idle(result, capacities)

  // allow(deep-input): each level halves the workers, so there are fewer than 64 levels.
  decreases capacities.size

  if capacities.size == 1 { return [] }

  middle = (capacities.size + 1) / 2
  (lower, upper) = (capacities[..middle], capacities[middle..])
  cut = fresh_cut(region, points, cut_capacity(lower, upper))
  (region_below, region_above) = space.split(region, cut)
  count = partition(edit points, cut)
  spec parted = points
  forks_below = build(region_below, edit points[..count], lower)
  forks_above = build(region_above, edit points[count..], upper)

  // Each side was cut for the right points, though they were in another order.
  proof fresh_in_any_order(
    forks_below,
    region_below,
    parted[..count],
    points_below(old points, cut),
    lower,
  )
  proof fresh_in_any_order(
    forks_above,
    region_above,
    parted[count..],
    points_above(old points, cut),
    upper,
  )
  forked(cut, forks_below, forks_above)
}

pub fn fresh_cut<n>(region: Region<n>, points: [Point<n>], capacity: CutCapacity) -> Cut<n> {
  require n > 0
  proved require weights.are_in_range(points)
  claim is_fresh(result, region, points, capacity)

  // Beside an idle side, the preferred position is the far one, and no other balances better.
  claim is_far_if_idle(result, capacity)

  axis = space.longest_axis(region)
  preferred = balance.proportional_position(region, axis, capacity)
  cut = Cut<n> { axis, position: balance.best_position(points, axis, capacity, preferred) }
  proof balance.far_cut_is_exact(points, Cut<n> { axis, position: preferred }, capacity)

  // The best position that's nearest to the preferred one also shares the space best.
  proof balance.best_shares_space(points, region, cut, capacity, preferred)
  cut
}

// Returns the tree that has a cut at its root, and these trees on its sides.
pub fn forked<n>(cut: Cut<n>, forks_below: [Fork<n>], forks_above: [Fork<n>]) -> List<Fork<n>> {
  spec middle = forks_below.size + 1
  claim result.size == middle + forks_above.size
    and result[0].cut == cut
    and result[0].middle == middle
  claim result[1..middle] == forks_below and result[middle..] == forks_above
  claim if is_tree(forks_below) and is_tree(forks_above) {
    is_tree(result) and depth(result) == 1 + max(depth(forks_below), depth(forks_above))
  }

  claim if is_tree(forks_below) and is_tree(forks_above) {
    every at: [Int; n] {
      falls_to(result, at)
        == if cut.has_below(at) {
          falls_to(forks_below, at)
        } else {
          middle + falls_to(forks_above, at)
        }
    }
  }

  [Fork { cut, middle: forks_below.size + 1 }] + forks_below + forks_above
}

// Moves the unbalanced cuts, from the root down, so that each is judged by the points that it has
// once those around it have moved. It reorders the points.
//
// A cut that another has passed stays where it is, outside its region, until it's unbalanced too.
pub fn shift<n>(
  edit forks: [Fork<n>],
  levels: Levels,
  edit points: [Point<n>],
  capacities: [Capacity],
  allowance: Allowance,
) {
  require capacities.size == forks.size + 1
  proved require weights.are_in_range(points) and capacities.sum() <= max_int
  proved require fits(forks, levels)
  claim fits(forks, levels)
  claim are_shifted(old forks, forks, old points, capacities, allowance)
  claim if shuts_out_idle(old forks, capacities) { shuts_out_idle(forks, capacities) }
  decreases levels

  if forks.is_empty() { return }
  middle = forks[0].middle
  (lower, upper) = (capacities[..middle], capacities[middle..])
  capacity = cut_capacity(lower, upper)
  cut = forks[0].cut
  if not balance.is_balanced(points, cut, capacity, allowance) {
    forks[0].cut.position = balance.best_position(points, cut.axis, capacity, cut.position)
  }

  count = partition(edit points, forks[0].cut)
  spec parted = points
  spec was = old forks
  spec root = forks[0]
  prove is_shifted(cut, root.cut, old points, capacity, allowance)
  proof far_cut_stays(cut, root.cut, old points, capacity, allowance)
  prove forks[1..middle] == was[1..middle]
  shift(edit forks[1..middle], levels - 1, edit points[..count], lower, allowance)
  spec shifted = forks[1..middle]
  prove forks[middle..] == was[middle..]
  shift(edit forks[middle..], levels - 1, edit points[count..], upper, allowance)

  prove forks[0] == root and forks[1..middle] == shifted
  proof shifted_in_any_order(
    was[1..middle],
    forks[1..middle],
    parted[..count],
    points_below(old points, forks[0].cut),
    lower,
    allowance,
  )
  proof shifted_in_any_order(
    was[middle..],
    forks[middle..],
    parted[count..],
    points_above(old points, forks[0].cut),
    upper,
    allowance,
  )
}

// Returns the place that a position falls to. Each `if` picks a value and compiles without a
// branch, since a branch on the side would be mispredicted half the time.
pub fn place_at<n>(forks: [Fork<n>], at: [Int; n]) -> Size {
  proved require is_tree(forks)
  claim result == falls_to(forks, at)

  var root = 0, end: Int = forks.size, first = 0
  while root < end {
    // The position falls in this subtree, whose places are numbered from first.
    invariant root <= end <= forks.size and is_tree(forks[root..end])
    invariant falls_to(forks, at) == first + falls_to(forks[root..end], at)
    decreases forks.size - root

    middle = forks[root].middle
    is_below = forks[root].cut.has_below(at)
    first += if is_below { 0 } else { middle }
    end = if is_below { root + middle } else { end }
    root += if is_below { 1 } else { middle }
  }

  first
}

// Returns a place's part of the region.
pub fn cell<n>(forks: [Fork<n>], levels: Levels, region: Region<n>, place: Size) -> Region<n> {
  require place <= forks.size
  proved require fits(forks, levels)
  decreases levels
  claim every at: [Int; n] {
    result.contains(at) == (region.contains(at) and falls_to(forks, at) == place)
  }

  claim every axis in 0..n {
    region.low[axis] <= result.low[axis] and result.high[axis] <= region.high[axis]
  }

  claim if space.has_ordered_corners(region) { space.is_part_of(result, region) }
  claim result == parts(forks, region)[place]

  if forks.is_empty() { return region }
  middle = forks[0].middle
  (region_below, region_above) = space.split(region, forks[0].cut)
  if place < middle {
    cell(forks[1..middle], levels - 1, region_below, place)
  } else {
    cell(forks[middle..], levels - 1, region_above, place - middle)
  }
}

// Adds the places whose parts of the region touch the target, in order, numbering them from first.
pub fn add_touching<n>(
  forks: [Fork<n>],
  levels: Levels,
  region: Region<n>,
  first: Size,
  target: Region<n>,
  contact: Contact,
  wrapping: Wrapping<n>,
  edit found: List<Size>,
) {
  require first + forks.size <= Size.max_items()
  proved require fits(forks, levels)
  decreases levels
  claim every place: Size {
    found.has(place)
      == ((old found).has(place)
        or (first <= place <= first + forks.size
          and space.touches(cell(forks, levels, region, place - first), target, contact, wrapping)))
  }

  claim if is_rising(old found) and (every place in old found { place < first }) {
    is_rising(found) and every place in found { place <= first + forks.size }
  }

  if not space.touches(region, target, contact, wrapping) { return }
  if forks.is_empty() { return found.push(first) }
  middle = forks[0].middle
  (region_below, region_above) = space.split(region, forks[0].cut)
  add_touching(
    forks[1..middle],
    levels - 1,
    region_below,
    first,
    target,
    contact,
    wrapping,
    edit found,
  )
  add_touching(
    forks[middle..],
    levels - 1,
    region_above,
    first + middle,
    target,
    contact,
    wrapping,
    edit found,
  )
}

// Whether some forks that were read make a tree that's within its levels, and gives nothing to a
// place with no capacity.
pub fn is_sound<n>(forks: [Fork<n>], levels: Levels, capacities: [Capacity]) -> Bool {
  require capacities.size == forks.size + 1
  proved require capacities.sum() <= max_int
  claim result == (fits(forks, levels) and shuts_out_idle(forks, capacities))
  decreases levels

  if forks.is_empty() { return true }
  Fork { cut, middle } = forks[0]
  if levels == 0 or middle > forks.size { return false }
  (lower, upper) = (capacities[..middle], capacities[middle..])
  capacity = cut_capacity(lower, upper)

  // A cut beside an idle side has to be far. If both sides are idle, it shuts out the one below.
  if capacity.below == 0 and cut.position != min_int { return false }
  if capacity.below > 0 and capacity.above == 0 and cut.position != max_int { return false }
  is_sound(forks[1..middle], levels - 1, lower) and is_sound(forks[middle..], levels - 1, upper)
}

fn cut_capacity(lower: [Capacity], upper: [Capacity]) -> CutCapacity {
  proved require lower.sum() <= max_int and upper.sum() <= max_int

  CutCapacity { below: lower.sum(), above: upper.sum() }
}

// Moves the points that are below a cut to the front, and returns how many there are. It swaps
// every point, since a branch here would be mispredicted half the time.
pub fn partition<n>(edit points: [Point<n>], cut: Cut<n>) -> Size {
  claim result <= points.size
  claim is_permutation(points[..result], points_below(old points, cut))
  claim is_permutation(points[result..], points_above(old points, cut))
  claim if weights.are_in_range(old points) {
    weights.are_in_range(points[..result]) and weights.are_in_range(points[result..])
  }

  var count: Size = 0
  for index in 0..points.size {
    // Swapping loses no point.
    invariant count <= index and is_permutation(points, old points)

    // Of the points seen so far, those below the cut come first.
    invariant every i in 0..index { cut.has_below(points[i].at) == (i < count) }

    is_below = cut.has_below(points[index].at)
    points.swap(count, index)
    count += Int(is_below)
  }

  proof sides_of_parted(points, cut, count)
  proof parts_in_range(points, old points, count)
  count
}

pub spec fn is_rising(workers: [Size]) -> Bool {
  every later in 0..workers.size {
    every earlier in 0..later { workers[earlier] < workers[later] }
  }
}

// Each fork has a place on both sides.
pub spec fn is_tree<n>(forks: [Fork<n>]) -> Bool {
  if forks.size == 0 { return true }
  middle = forks[0].middle
  middle <= forks.size and is_tree(forks[1..middle]) and is_tree(forks[middle..])
}

pub spec fn log2_up(count: Int) -> Int {
  claim result >= 0
  claim if count > 0 { count <= 1 << result < 2 * count }
  decreases count

  if count <= 1 { 0 } else { 1 + log2_up((count + 1) / 2) }
}

// The most cuts that lie between the root and a place.
pub spec fn depth<n>(forks: [Fork<n>]) -> Int {
  require is_tree(forks)
  claim result >= 0

  if forks.size == 0 { return 0 }
  middle = forks[0].middle
  1 + max(depth(forks[1..middle]), depth(forks[middle..]))
}

pub spec fn fits<n>(forks: [Fork<n>], levels: Int) -> Bool {
  is_tree(forks) and depth(forks) <= levels
}

// Every place's part of the region.
pub spec fn parts<n>(forks: [Fork<n>], region: Region<n>) -> [Region<n>] {
  require is_tree(forks)
  claim result.size == forks.size + 1

  if forks.size == 0 { return [region] }
  middle = forks[0].middle
  (region_below, region_above) = space.split(region, forks[0].cut)
  parts(forks[1..middle], region_below) + parts(forks[middle..], region_above)
}

// The place that a position falls to.
pub spec fn falls_to<n>(forks: [Fork<n>], at: [Int; n]) -> Int {
  require is_tree(forks)
  claim 0 <= result <= forks.size

  if forks.size == 0 { return 0 }
  middle = forks[0].middle
  if at[forks[0].cut.axis] < forks[0].cut.position {
    falls_to(forks[1..middle], at)
  } else {
    middle + falls_to(forks[middle..], at)
  }
}

// The capacity on each side of a cut between these workers. It's none if a side has more than an
// Int holds, which no layout does.
pub spec fn capacity_between(lower: [Capacity], upper: [Capacity]) -> CutCapacity? {
  if lower.sum() > max_int or upper.sum() > max_int { return none }
  CutCapacity { below: lower.sum(), above: upper.sum() }
}

// The cut crosses the longest side of its region, at the best position for these points and
// capacities. Where the weight leaves a choice, the space is shared by capacity.
pub spec fn is_fresh<n>(
  cut: Cut<n>,
  region: Region<n>,
  points: [Point<n>],
  capacity: CutCapacity,
) -> Bool {
  space.is_longest(region, cut.axis)
    and balance.is_best(points, cut.axis, cut.position, capacity)
    and balance.shares_space(points, region, cut, capacity)
}

// Every cut is fresh for its own region, and that region's points and workers.
pub spec fn are_fresh<n>(
  forks: [Fork<n>],
  region: Region<n>,
  points: [Point<n>],
  capacities: [Capacity],
) -> Bool {
  if not is_tree(forks) or capacities.size != forks.size + 1 { return false }
  if forks.size == 0 { return true }
  middle = forks[0].middle
  cut = forks[0].cut
  (lower, upper) = (capacities[..middle], capacities[middle..])
  capacity = capacity_between(lower, upper) else return false
  (region_below, region_above) = space.split(region, cut)
  is_fresh(cut, region, points, capacity)
    and are_fresh(forks[1..middle], region_below, points_below(points, cut), lower)
    and are_fresh(forks[middle..], region_above, points_above(points, cut), upper)
}

// If the cut has an idle side, it's so far out that nothing falls to that side.
spec fn is_far_if_idle<n>(cut: Cut<n>, capacity: CutCapacity) -> Bool {
  if capacity.below == 0 { return cut.position == min_int }
  capacity.above > 0 or cut.position == max_int
}

// Every cut that has an idle side is far, so nothing falls to that side.
pub spec fn shuts_out_idle<n>(forks: [Fork<n>], capacities: [Capacity]) -> Bool {
  if not is_tree(forks) or capacities.size != forks.size + 1 { return false }
  if forks.size == 0 { return true }
  middle = forks[0].middle
  position = forks[0].cut.position
  (lower, upper) = (capacities[..middle], capacities[middle..])
  (if lower.sum() == 0 { position == min_int } else { upper.sum() > 0 or position == max_int })
    and shuts_out_idle(forks[1..middle], lower)
    and shuts_out_idle(forks[middle..], upper)
}

// Every cut has followed the rule for rebalancing, with the points that the moved cuts around it
// give it.
pub spec fn are_shifted<n>(
  before: [Fork<n>],
  after: [Fork<n>],
  points: [Point<n>],
  capacities: [Capacity],
  allowance: Allowance,
) -> Bool {
  if after.size != before.size or capacities.size != before.size + 1 { return false }
  if before.size == 0 { return true }
  middle = before[0].middle
  if not is_tree(before) or after[0].middle != middle { return false }
  cut = after[0].cut
  (lower, upper) = (capacities[..middle], capacities[middle..])
  capacity = capacity_between(lower, upper) else return false
  is_shifted(before[0].cut, cut, points, capacity, allowance)
    and are_shifted(
      before[1..middle],
      after[1..middle],
      points_below(points, cut),
      lower,
      allowance,
    )
    and are_shifted(before[middle..], after[middle..], points_above(points, cut), upper, allowance)
}

// The rule for rebalancing leaves every cut where it is.
pub spec fn are_settled<n>(
  forks: [Fork<n>],
  points: [Point<n>],
  capacities: [Capacity],
  allowance: Allowance,
) -> Bool {
  are_shifted(forks, forks, points, capacities, allowance)
}

// A balanced cut has stayed, and any other has gone to the nearest of the best positions on its
// axis.
pub spec fn is_shifted<n>(
  before: Cut<n>,
  after: Cut<n>,
  points: [Point<n>],
  capacity: CutCapacity,
  allowance: Allowance,
) -> Bool {
  if balance.is_within_both(points, before, capacity, allowance) { return after == before }
  after.axis == before.axis
    and balance.is_best(points, after.axis, after.position, capacity)
    and balance.is_nearest(points, after.axis, after.position, capacity, before.position)
}

// Both sides of every cut are within the tolerance of their shares of the whole box, unless no
// position on its axis would be. The same goes for their shares of the cut's own region.
pub spec fn avoids_overload<n>(
  forks: [Fork<n>],
  points: [Point<n>],
  capacities: [Capacity],
  allowance: Allowance,
) -> Bool {
  if not is_tree(forks) or capacities.size != forks.size + 1 { return false }
  if forks.size == 0 { return true }
  Fork { cut, middle } = forks[0]
  (lower, upper) = (capacities[..middle], capacities[middle..])
  capacity = capacity_between(lower, upper) else return false
  balance.is_least_over(points, cut, capacity, allowance)
    and avoids_overload(forks[1..middle], points_below(points, cut), lower, allowance)
    and avoids_overload(forks[middle..], points_above(points, cut), upper, allowance)
}

pub spec fn points_below<n>(points: [Point<n>], cut: Cut<n>) -> [Point<n>] {
  points.filter(point => point.at[cut.axis] < cut.position)
}

pub spec fn points_above<n>(points: [Point<n>], cut: Cut<n>) -> [Point<n>] {
  points.filter(point => point.at[cut.axis] >= cut.position)
}
