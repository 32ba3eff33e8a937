part of tree

pub proof fn falls_to_a_capacity<n>(cuts: [Cut<n>], capacities: [Capacity], at: [Int; n]) {
  require shuts_out_idle(cuts, capacities), capacities.sum() > 0
  claim if (every axis in 0..n { at[axis] < max_int }) { capacities[falls_to(cuts, at)] > 0 }

  if cuts.size == 0 { return }
  root = cuts.size / 2
  (lower, upper) = (capacities[..=root], capacities[root + 1..])
  if lower.sum() > 0 { falls_to_a_capacity(cuts[..root], lower, at) }
  if upper.sum() > 0 { falls_to_a_capacity(cuts[root + 1..], upper, at) }
}

pub proof fn parts_add_up<n>(cuts: [Cut<n>], region: Region<n>) {
  require space.is_part_of(region, region)
  claim parts(cuts, region).sum(part => space.volume(part, n)) == space.volume(region, n)

  if cuts.size == 0 { return }
  root = cuts.size / 2
  (below, above) = space.split(region, cuts[root])
  halves_add_up(region, below, above, cuts[root].axis, n)
  parts_add_up(cuts[..root], below)
  parts_add_up(cuts[root + 1..], above)
}

// The halves share every side but the one that was cut.
proof fn halves_add_up<n>(
  whole: Region<n>,
  below: Region<n>,
  above: Region<n>,
  axis: Int,
  sides: Int,
) {
  require 0 <= axis < n, 0 <= sides <= n
  require below.low == whole.low, above.high == whole.high, below.high[axis] == above.low[axis]
  require every other in 0..n {
    other == axis
      or (below.high[other] == whole.high[other] and above.low[other] == whole.low[other])
  }

  spec volume = space.volume(whole, sides)
  claim if axis < sides {
    space.volume(below, sides) + space.volume(above, sides) == volume
  } else {
    space.volume(below, sides) == volume and space.volume(above, sides) == volume
  }

  if sides > 0 { halves_add_up(whole, below, above, axis, sides - 1) }
}

pub proof fn shifting_settles<n>(
  before: [Cut<n>],
  after: [Cut<n>],
  points: [Point<n>],
  capacities: [Capacity],
  tolerance: Int,
) {
  require are_shifted(before, after, points, capacities, tolerance)
  claim are_settled(after, points, capacities, tolerance)
  claim if are_settled(before, points, capacities, tolerance) { after == before }

  if before.size == 0 { return }
  root = before.size / 2
  (below, above) = (points_below(points, after[root]), points_above(points, after[root]))
  shifting_settles(before[..root], after[..root], below, capacities[..=root], tolerance)
  shifting_settles(before[root + 1..], after[root + 1..], above, capacities[root + 1..], tolerance)
}

// The code reorders the points as it goes. The rest of these lemmas say that their order doesn't
// matter.

proof fn sides_of_parted<n>(points: [Point<n>], cut: Cut<n>, count: Int) {
  require 0 <= count <= points.size
  require every i, point in points { (point.at[cut.axis] < cut.position) == (i < count) }
  claim points_below(points, cut) == points[..count]
  claim points_above(points, cut) == points[count..]
}

proof fn sides_in_any_order<n>(a: [Point<n>], b: [Point<n>], cut: Cut<n>) {
  require is_permutation(a, b)
  claim is_permutation(points_below(a, cut), points_below(b, cut))
  claim is_permutation(points_above(a, cut), points_above(b, cut))
}

proof fn weights_in_any_order<n>(a: [Point<n>], b: [Point<n>], axis: Int) {
  require is_permutation(a, b), 0 <= axis < n
  claim weights.total_weight(a) == weights.total_weight(b)
  claim every position: Int {
    weights.weight_below(a, axis, position) == weights.weight_below(b, axis, position)
  }
}

proof fn parts_in_range<n>(a: [Point<n>], b: [Point<n>], count: Int) {
  require is_permutation(a, b), 0 <= count <= a.size
  claim if weights.are_in_range(b) {
    weights.are_in_range(a[..count]) and weights.are_in_range(a[count..])
  }
}

proof fn fresh_in_any_order<n>(
  cuts: [Cut<n>],
  region: Region<n>,
  a: [Point<n>],
  b: [Point<n>],
  capacities: [Capacity],
) {
  require is_permutation(a, b), are_fresh(cuts, region, a, capacities)
  claim are_fresh(cuts, region, b, capacities)

  if cuts.size == 0 { return }
  root = cuts.size / 2
  cut = cuts[root]
  (below, above) = space.split(region, cut)
  weights_in_any_order(a, b, cut.axis)

  // Each side gets the same points from both lists, so the induction applies to it.
  sides_in_any_order(a, b, cut)
  fresh_in_any_order(
    cuts[..root],
    below,
    points_below(a, cut),
    points_below(b, cut),
    capacities[..=root],
  )
  fresh_in_any_order(
    cuts[root + 1..],
    above,
    points_above(a, cut),
    points_above(b, cut),
    capacities[root + 1..],
  )
}

proof fn one_shifted_in_any_order<n>(
  before: Cut<n>,
  after: Cut<n>,
  a: [Point<n>],
  b: [Point<n>],
  below: Int,
  above: Int,
  tolerance: Int,
) {
  require is_permutation(a, b), is_shifted(before, after, a, below, above, tolerance)
  claim is_shifted(before, after, b, below, above, tolerance)

  // The rule sees the points only through their weights.
  weights_in_any_order(a, b, before.axis)
}

proof fn shifted_in_any_order<n>(
  before: [Cut<n>],
  after: [Cut<n>],
  a: [Point<n>],
  b: [Point<n>],
  capacities: [Capacity],
  tolerance: Int,
) {
  require is_permutation(a, b), are_shifted(before, after, a, capacities, tolerance)
  claim are_shifted(before, after, b, capacities, tolerance)

  if before.size == 0 { return }
  root = before.size / 2
  cut = after[root]
  (below, above) = (capacities[..=root].sum(), capacities[root + 1..].sum())
  one_shifted_in_any_order(before[root], cut, a, b, below, above, tolerance)

  // Each side gets the same points from both lists, so the induction applies to it.
  sides_in_any_order(a, b, cut)
  shifted_in_any_order(
    before[..root],
    after[..root],
    points_below(a, cut),
    points_below(b, cut),
    capacities[..=root],
    tolerance,
  )
  shifted_in_any_order(
    before[root + 1..],
    after[root + 1..],
    points_above(a, cut),
    points_above(b, cut),
    capacities[root + 1..],
    tolerance,
  )
}
