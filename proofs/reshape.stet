// Lemmas about trees that places have been added to or taken out of.
part of reshape

proof fn joined_in_any_order<n>(
  before: [Fork<n>],
  after: [Fork<n>],
  members: [Member],
  region: Region<n>,
  a: [Point<n>],
  b: [Point<n>],
) {
  require is_permutation(a, b), are_joined(before, after, members, region, a)
  claim are_joined(before, after, members, region, b)
  decreases after.size

  if after.size == 0 { return }
  Fork { cut, middle } = after[0]
  (region_below, region_above) = space.split(region, cut)
  tree.weights_in_any_order(a, b, cut.axis)

  // Each side gets the same points from both lists, so the induction applies to it.
  tree.sides_in_any_order(a, b, cut)
  joined_in_any_order(
    forks_below(before),
    after[1..middle],
    members[..middle],
    region_below,
    tree.points_below(a, cut),
    tree.points_below(b, cut),
  )
  joined_in_any_order(
    forks_above(before),
    after[middle..],
    members[middle..],
    region_above,
    tree.points_above(a, cut),
    tree.points_above(b, cut),
  )
}

proof fn joined_by_nobody<n>(
  forks: [Fork<n>],
  members: [Member],
  region: Region<n>,
  points: [Point<n>],
) {
  require tree.is_tree(forks), members.size == forks.size + 1
  claim are_joined(forks, forks, members, region, points)

  if forks.size == 0 { return }
  Fork { cut, middle } = forks[0]
  (region_below, region_above) = space.split(region, cut)
  joined_by_nobody(
    forks[1..middle],
    members[..middle],
    region_below,
    tree.points_below(points, cut),
  )
  joined_by_nobody(forks[middle..], members[middle..], region_above, tree.points_above(points, cut))
}

// A host's cell is cut first, and the later joiners then treat that cut as an old one.
proof fn first_cut_is_new<n>(
  pair: [Fork<n>],
  after: [Fork<n>],
  members: [Member],
  region: Region<n>,
  points: [Point<n>],
) {
  require pair.size == 1, pair[0].middle == 1, are_joined(pair, after, members, region, points)
  require tree.is_fresh(pair[0].cut, region, points, CutCapacity {
    below: members[0].capacity,
    above: members[after[0].middle].capacity,
  })

  claim are_joined([], after, members, region, points)
}

// The cuts that go have no say in a rebalance, so a position gets the same owner without them.
pub proof fn pruned_shifts_alike<n>(
  full: [Fork<n>],
  full_shifted: [Fork<n>],
  members: [Member],
  pruned: [Fork<n>],
  pruned_shifted: [Fork<n>],
  kept: [Member],
  points: [Point<n>],
  allowance: Allowance,
  at: [Int; n],
) {
  require are_pruned(full, members, pruned, kept)
  require tree.are_shifted(full, full_shifted, points, roster.capacities_of(members), allowance)
  require tree.are_shifted(pruned, pruned_shifted, points, roster.capacities_of(kept), allowance)
  require tree.shuts_out_idle(full_shifted, roster.capacities_of(members)),
    tree.is_tree(pruned_shifted)
  require weights.are_in_range(points), every axis in 0..n { at[axis] < max_int }
  claim members[tree.falls_to(full_shifted, at)] == kept[tree.falls_to(pruned_shifted, at)]
  decreases full.size

  if full.size == 0 { return }
  Fork { cut, middle } = full_shifted[0]
  (lower, upper) = (members[..middle], members[middle..])
  capacity =
    tree.capacity_between(roster.capacities_of(lower), roster.capacities_of(upper)) else never
  roster.capacities_split(members, middle)
  tree.far_cut_parts_nothing(points, cut)
  if capacity.below == 0 {
    pruned_shifts_alike(
      full[middle..],
      full_shifted[middle..],
      upper,
      pruned,
      pruned_shifted,
      kept,
      points,
      allowance,
      at,
    )
  } else if capacity.above == 0 {
    pruned_shifts_alike(
      full[1..middle],
      full_shifted[1..middle],
      lower,
      pruned,
      pruned_shifted,
      kept,
      points,
      allowance,
      at,
    )
  } else {
    split = pruned[0].middle
    tree.sides_in_range(points, cut)
    roster.capacities_split(kept, split)
    tree.shifts_one_way(full[0].cut, cut, pruned_shifted[0].cut, points, capacity, allowance)
    pruned_shifts_alike(
      full[1..middle],
      full_shifted[1..middle],
      lower,
      pruned[1..split],
      pruned_shifted[1..split],
      kept[..split],
      tree.points_below(points, cut),
      allowance,
      at,
    )
    pruned_shifts_alike(
      full[middle..],
      full_shifted[middle..],
      upper,
      pruned[split..],
      pruned_shifted[split..],
      kept[split..],
      tree.points_above(points, cut),
      allowance,
      at,
    )
  }
}
