part of reshape

proof fn joined_in_any_order<n>(
  before: [Fork<n>],
  after: [Fork<n>],
  members: [Member],
  region: Region<n>,
  a: [Point<n>],
  b: [Point<n>],
) {
  require is_permutation(a, b), are_joined(before, after, members, region, a)
  claim are_joined(before, after, members, region, b)
  decreases after.size

  if after.size == 0 { return }
  Fork { cut, middle } = after[0]
  (below, above) = space.split(region, cut)
  tree.weights_in_any_order(a, b, cut.axis)

  // Each side gets the same points from both lists, so the induction applies to it.
  tree.sides_in_any_order(a, b, cut)
  joined_in_any_order(
    forks_below(before),
    after[1..middle],
    members[..middle],
    below,
    tree.points_below(a, cut),
    tree.points_below(b, cut),
  )
  joined_in_any_order(
    forks_above(before),
    after[middle..],
    members[middle..],
    above,
    tree.points_above(a, cut),
    tree.points_above(b, cut),
  )
}

proof fn joined_by_nobody<n>(
  forks: [Fork<n>],
  members: [Member],
  region: Region<n>,
  points: [Point<n>],
) {
  require tree.is_tree(forks), members.size == forks.size + 1
  claim are_joined(forks, forks, members, region, points)

  if forks.size == 0 { return }
  Fork { cut, middle } = forks[0]
  (below, above) = space.split(region, cut)
  joined_by_nobody(forks[1..middle], members[..middle], below, tree.points_below(points, cut))
  joined_by_nobody(forks[middle..], members[middle..], above, tree.points_above(points, cut))
}

// A host's cell is cut first, and the later joiners then treat that cut as an old one.
proof fn first_cut_is_new<n>(
  pair: [Fork<n>],
  after: [Fork<n>],
  members: [Member],
  region: Region<n>,
  points: [Point<n>],
) {
  require pair.size == 1, pair[0].middle == 1, are_joined(pair, after, members, region, points)
  require tree.is_fresh(
    pair[0].cut,
    region,
    points,
    members[0].capacity,
    members[after[0].middle].capacity,
  )
  claim are_joined([], after, members, region, points)

  prove forks_below(pair) == [] and forks_above(pair) == []
}
