// Lemmas about the tree of cuts: its cells, its idle sides, and what a rebalance leaves.
part of tree

pub proof fn falls_to_a_capacity<n>(forks: [Fork<n>], capacities: [Capacity], at: [Int; n]) {
  require shuts_out_idle(forks, capacities), capacities.sum() > 0
  claim if (every axis in 0..n { at[axis] < max_int }) { capacities[falls_to(forks, at)] > 0 }

  if forks.size == 0 { return }
  middle = forks[0].middle
  (lower, upper) = (capacities[..middle], capacities[middle..])
  if lower.sum() > 0 { falls_to_a_capacity(forks[1..middle], lower, at) }
  if upper.sum() > 0 { falls_to_a_capacity(forks[middle..], upper, at) }
}

pub proof fn none_to_shut_out<n>(forks: [Fork<n>], capacities: [Capacity]) {
  require is_tree(forks),
    capacities.size == forks.size + 1,
    every capacity in capacities { capacity > 0 }
  claim shuts_out_idle(forks, capacities) and capacities.sum() > 0

  if forks.size == 0 { return }
  middle = forks[0].middle
  none_to_shut_out(forks[1..middle], capacities[..middle])
  none_to_shut_out(forks[middle..], capacities[middle..])
}

pub proof fn parts_add_up<n>(forks: [Fork<n>], region: Region<n>) {
  require is_tree(forks), space.has_ordered_corners(region)
  claim parts(forks, region).sum(part => space.volume(part, n)) == space.volume(region, n)

  if forks.size == 0 { return }
  middle = forks[0].middle
  (region_below, region_above) = space.split(region, forks[0].cut)
  halves_add_up(region, region_below, region_above, forks[0].cut.axis, n)
  parts_add_up(forks[1..middle], region_below)
  parts_add_up(forks[middle..], region_above)
}

// The halves share every side but the one that was cut.
proof fn halves_add_up<n>(
  whole: Region<n>,
  half_below: Region<n>,
  half_above: Region<n>,
  axis: Int,
  sides: Int,
) {
  require 0 <= axis < n, 0 <= sides <= n
  require half_below.low == whole.low,
    half_above.high == whole.high,
    half_below.high[axis] == half_above.low[axis]
  require every other in 0..n {
    other == axis
      or (half_below.high[other] == whole.high[other] and half_above.low[other] == whole.low[other])
  }

  spec volume = space.volume(whole, sides)
  claim if axis < sides {
    space.volume(half_below, sides) + space.volume(half_above, sides) == volume
  } else {
    space.volume(half_below, sides) == volume and space.volume(half_above, sides) == volume
  }

  if sides > 0 {
    halves_add_up(whole, half_below, half_above, axis, sides - 1)
  }
}

pub proof fn shifting_settles<n>(
  before: [Fork<n>],
  after: [Fork<n>],
  points: [Point<n>],
  capacities: [Capacity],
  allowance: Allowance,
) {
  require are_shifted(before, after, points, capacities, allowance)
  claim are_settled(after, points, capacities, allowance)
  claim if are_settled(before, points, capacities, allowance) { after == before }

  if before.size == 0 { return }
  middle = before[0].middle
  cut = after[0].cut
  (lower, upper) = (capacities[..middle], capacities[middle..])
  shifting_settles(before[1..middle], after[1..middle], points_below(points, cut), lower, allowance)
  shifting_settles(before[middle..], after[middle..], points_above(points, cut), upper, allowance)
}

pub proof fn settling_avoids_overload<n>(
  forks: [Fork<n>],
  points: [Point<n>],
  capacities: [Capacity],
  allowance: Allowance,
) {
  require are_settled(forks, points, capacities, allowance)
  claim avoids_overload(forks, points, capacities, allowance)

  if forks.size == 0 { return }
  Fork { cut, middle } = forks[0]
  (lower, upper) = (capacities[..middle], capacities[middle..])
  balance.best_is_least_over(points, cut, capacity_between(lower, upper) else never, allowance)
  settling_avoids_overload(forks[1..middle], points_below(points, cut), lower, allowance)
  settling_avoids_overload(forks[middle..], points_above(points, cut), upper, allowance)
}

// A cut that shuts out an idle side can be unbalanced, but it's already at a best position.
proof fn far_cut_stays<n>(
  before: Cut<n>,
  after: Cut<n>,
  points: [Point<n>],
  capacity: CutCapacity,
  allowance: Allowance,
) {
  require weights.are_in_range(points)
  require is_shifted(before, after, points, capacity, allowance)
  claim if capacity.below == 0 and before.position == min_int { after == before }
  claim if capacity.above == 0 and before.position == max_int { after == before }
}

pub proof fn far_cut_parts_nothing<n>(points: [Point<n>], cut: Cut<n>) {
  require weights.are_in_range(points)
  claim if cut.position == min_int { points_above(points, cut) == points }
  claim if cut.position == max_int { points_below(points, cut) == points }
}

pub proof fn sides_in_range<n>(points: [Point<n>], cut: Cut<n>) {
  require weights.are_in_range(points)
  claim weights.are_in_range(points_below(points, cut))
  claim weights.are_in_range(points_above(points, cut))
}

// The rule for rebalancing leaves no choice.
pub proof fn shifts_one_way<n>(
  before: Cut<n>,
  a: Cut<n>,
  b: Cut<n>,
  points: [Point<n>],
  capacity: CutCapacity,
  allowance: Allowance,
) {
  require is_shifted(before, a, points, capacity, allowance)
  require is_shifted(before, b, points, capacity, allowance)
  claim a == b

  // If two best positions were equally near, the cut would have started between them, at a position
  // that's best too.
  (low, high) = (min(a.position, b.position), max(a.position, b.position))
  balance.no_peak_between(points, before, low, high, capacity)
}

// The code reorders the points as it goes. The rest of these lemmas say that their order doesn't
// matter.

proof fn sides_of_parted<n>(points: [Point<n>], cut: Cut<n>, count: Int) {
  require 0 <= count <= points.size
  require every i, point in points { (point.at[cut.axis] < cut.position) == (i < count) }
  claim points_below(points, cut) == points[..count]
  claim points_above(points, cut) == points[count..]
}

pub proof fn sides_in_any_order<n>(a: [Point<n>], b: [Point<n>], cut: Cut<n>) {
  require is_permutation(a, b)
  claim is_permutation(points_below(a, cut), points_below(b, cut))
  claim is_permutation(points_above(a, cut), points_above(b, cut))
}

pub proof fn weights_in_any_order<n>(a: [Point<n>], b: [Point<n>], axis: Int) {
  require is_permutation(a, b), 0 <= axis < n
  claim weights.total_weight(a) == weights.total_weight(b)
  claim every position: Int {
    weights.weight_below(a, axis, position) == weights.weight_below(b, axis, position)
  }
}

proof fn parts_in_range<n>(a: [Point<n>], b: [Point<n>], count: Int) {
  require is_permutation(a, b), 0 <= count <= a.size
  claim if weights.are_in_range(b) {
    weights.are_in_range(a[..count]) and weights.are_in_range(a[count..])
  }
}

proof fn fresh_in_any_order<n>(
  forks: [Fork<n>],
  region: Region<n>,
  a: [Point<n>],
  b: [Point<n>],
  capacities: [Capacity],
) {
  require is_permutation(a, b), are_fresh(forks, region, a, capacities)
  claim are_fresh(forks, region, b, capacities)

  if forks.size == 0 { return }
  middle = forks[0].middle
  cut = forks[0].cut
  (below, above) = space.split(region, cut)
  weights_in_any_order(a, b, cut.axis)

  // Each side gets the same points from both lists, so the induction applies to it.
  sides_in_any_order(a, b, cut)
  fresh_in_any_order(
    forks[1..middle],
    below,
    points_below(a, cut),
    points_below(b, cut),
    capacities[..middle],
  )
  fresh_in_any_order(
    forks[middle..],
    above,
    points_above(a, cut),
    points_above(b, cut),
    capacities[middle..],
  )
}

proof fn one_shifted_in_any_order<n>(
  before: Cut<n>,
  after: Cut<n>,
  a: [Point<n>],
  b: [Point<n>],
  capacity: CutCapacity,
  allowance: Allowance,
) {
  require is_permutation(a, b), is_shifted(before, after, a, capacity, allowance)
  claim is_shifted(before, after, b, capacity, allowance)

  // The rule sees the points only through their weights.
  weights_in_any_order(a, b, before.axis)
}

proof fn shifted_in_any_order<n>(
  before: [Fork<n>],
  after: [Fork<n>],
  a: [Point<n>],
  b: [Point<n>],
  capacities: [Capacity],
  allowance: Allowance,
) {
  require is_permutation(a, b), are_shifted(before, after, a, capacities, allowance)
  claim are_shifted(before, after, b, capacities, allowance)

  if before.size == 0 { return }
  middle = before[0].middle
  cut = after[0].cut
  capacity = capacity_between(capacities[..middle], capacities[middle..]) else never
  one_shifted_in_any_order(before[0].cut, cut, a, b, capacity, allowance)

  // Each side gets the same points from both lists, so the induction applies to it.
  sides_in_any_order(a, b, cut)
  shifted_in_any_order(
    before[1..middle],
    after[1..middle],
    points_below(a, cut),
    points_below(b, cut),
    capacities[..middle],
    allowance,
  )
  shifted_in_any_order(
    before[middle..],
    after[middle..],
    points_above(a, cut),
    points_above(b, cut),
    capacities[middle..],
    allowance,
  )
}
