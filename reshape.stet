// Takes places out of the tree as workers leave, and adds places as they join.
part proofs/reshape

import ./balance { Allowance, Capacity, CutCapacity }
import ./roster { Member }
import ./space { Point, Region, Weight, max_int }
import ./tree { Fork, Levels }
import ./weights

// A tree, and who has each of its places.
pub data Team<n> { forks: List<Fork<n>>, members: List<Member> }

// What a joiner sees on one side of a cut.
data Side { workers: Size, capacity: Capacity, weight: Weight }

// Returns the tree of just the members that have some capacity. A cut with none of them on one side
// goes, and its other side takes over the region.
pub fn leave<n>(forks: [Fork<n>], levels: Levels, members: [Member]) -> List<Fork<n>> {
  require members.size == forks.size + 1
  proved require tree.fits(forks, levels) and members.any(member => member.capacity > 0)
  claim tree.fits(result, levels) and result.size + 1 == roster.active(members).size
  claim are_pruned(forks, members, result, roster.active(members))

  // A member that stays keeps every position that it had.
  claim every at: [Int; n] {
    member = members[tree.falls_to(forks, at)]
    if member.capacity > 0 { roster.active(members)[tree.falls_to(result, at)] == member }
  }

  decreases levels

  if forks.is_empty() { return [] }
  Fork { cut, middle } = forks[0]
  (lower, upper) = (members[..middle], members[middle..])
  proof roster.active_split(members, middle)
  proof roster.idle_has_nothing(lower)
  proof roster.idle_has_nothing(upper)
  if lower.all(member => member.capacity == 0) { return leave(forks[middle..], levels - 1, upper) }
  if upper.all(member => member.capacity == 0) { return leave(forks[1..middle], levels - 1, lower) }
  kept_below = leave(forks[1..middle], levels - 1, lower)
  kept_above = leave(forks[middle..], levels - 1, upper)
  tree.forked(cut, kept_below, kept_above)
}

// Returns the team once each joiner in turn has found a host, and taken part of its cell. It
// reorders the points.
//
// No cut moves meanwhile, so a joiner's choice at a cut depends only on which way the earlier ones
// went there. That lets them all go down the tree together, with one pass over the points per
// level.
pub fn join<n>(
  forks: [Fork<n>],
  levels: Levels,
  members: [Member],
  joiners: [Member],
  region: Region<n>,
  edit points: [Point<n>],
) -> Team<n> {
  require n > 0, members.size == forks.size + 1, members.size + joiners.size <= Size.max_items()
  proved require tree.fits(forks, levels) and weights.are_in_range(points)
  proved require roster.total(members) + roster.total(joiners) <= max_int
  proved require joiners.size == 0 or members.size + joiners.size <= 1 << levels
  claim tree.fits(result.forks, levels) and result.members.size == result.forks.size + 1
  claim is_permutation(result.members, members + joiners)

  // The first member on each side of the root is still the first.
  claim result.members[0] == members[0]
  claim if forks.size > 0 {
    result.forks.size > 0 and result.members[result.forks[0].middle] == members[forks[0].middle]
  }

  claim are_joined(forks, result.forks, result.members, region, old points)

  claim if joiners.size == 0 { result.forks == forks and result.members == members }

  // A position only passes to a joiner.
  claim every at: [Int; n] {
    member = result.members[tree.falls_to(result.forks, at)]
    member == members[tree.falls_to(forks, at)] or joiners.has(member)
  }

  // Most calls go down a level. One that cuts a lone host's cell stays on its level, but goes from
  // no forks to one. A level counts twice, since going down may lead to a lone host again.
  decreases 2 * levels + Int(forks.size == 0)

  if joiners.is_empty() {
    proof joined_by_nobody(forks, members, region, points)
    return Team { forks, members }
  }

  if forks.is_empty() {
    (host, joiner) = (members[0], joiners[0])
    capacity = CutCapacity { below: host.capacity, above: joiner.capacity }
    fresh = tree.fresh_cut(region, points, capacity)
    pair = [Fork { cut: fresh, middle: 1 }]
    team = join(pair, levels, [host, joiner], joiners[1..], region, edit points)
    proof first_cut_is_new(pair, team.forks, team.members, region, old points)
    return team
  }

  Fork { cut, middle } = forks[0]
  (region_below, region_above) = space.split(region, cut)
  (lower, upper) = (members[..middle], members[middle..])
  count = tree.partition(edit points, cut)
  sides = (sum_up_side(lower, points[..count]), sum_up_side(upper, points[count..]))
  (to_lower, to_upper) = pick_sides(joiners, sides)
  spec parted = points
  team_below =
    join(forks[1..middle], levels - 1, lower, to_lower, region_below, edit points[..count])
  team_above =
    join(forks[middle..], levels - 1, upper, to_upper, region_above, edit points[count..])

  // Each side was cut for the right points, though they were in another order.
  proof joined_in_any_order(
    forks[1..middle],
    team_below.forks,
    team_below.members,
    region_below,
    parted[..count],
    tree.points_below(old points, cut),
  )
  proof joined_in_any_order(
    forks[middle..],
    team_above.forks,
    team_above.members,
    region_above,
    parted[count..],
    tree.points_above(old points, cut),
  )
  prove every joiner in to_lower { joiners.has(joiner) }
  prove every joiner in to_upper { joiners.has(joiner) }
  Team {
    forks: tree.forked(cut, team_below.forks, team_above.forks),
    members: team_below.members + team_above.members,
  }
}

fn sum_up_side<n>(members: [Member], points: [Point<n>]) -> Side {
  proved require roster.total(members) <= max_int and weights.are_in_range(points)

  capacity = members.sum(member => member.capacity)
  Side { workers: members.size, capacity, weight: weights.add_up(points) }
}

// Returns the joiners that go below a cut and those that go above it, each in order.
fn pick_sides(joiners: [Member], sides: (Side, Side)) -> (List<Member>, List<Member>) {
  proved require sides.0.capacity + sides.1.capacity + roster.total(joiners) <= max_int
  require sides.0.workers + sides.1.workers + joiners.size <= Size.max_items()
  claim is_permutation(result.0 + result.1, joiners)
  claim roster.total(result.0) + roster.total(result.1) == roster.total(joiners)

  // A side that gains anyone ends up with at most half the workers, so the tree stays shallow.
  spec half = (sides.0.workers + sides.1.workers + joiners.size + 1) / 2
  claim result.0.size == 0 or sides.0.workers + result.0.size <= half
  claim result.1.size == 0 or sides.1.workers + result.1.size <= half

  var below = sides.0, above = sides.1
  var lower = List<Member>(), upper = List<Member>()
  for index, joiner in joiners {
    invariant is_permutation(lower + upper, joiners[..index]) and lower.size + upper.size == index
    invariant below.workers == sides.0.workers + lower.size
      and above.workers == sides.1.workers + upper.size
    invariant below.capacity + above.capacity
      == sides.0.capacity + sides.1.capacity + roster.total(joiners[..index])
    invariant lower.size == 0 or below.workers <= above.workers + 1
    invariant upper.size == 0 or above.workers <= below.workers + 1

    if goes_below(below, above) {
      lower.push(joiner)
      below.workers += 1
      below.capacity += joiner.capacity
    } else {
      upper.push(joiner)
      above.workers += 1
      above.capacity += joiner.capacity
    }
  }

  (lower, upper)
}

// A joiner takes the side with fewer workers, or else the busier side, or else the side below.
fn goes_below(below: Side, above: Side) -> Bool {
  if below.workers != above.workers { return below.workers < above.workers }
  i128(below.weight) * above.capacity >= i128(above.weight) * below.capacity
}

// Some places have been taken out of the tree, and then some have been added.
pub spec fn are_reshaped<n>(
  before: [Fork<n>],
  after: [Fork<n>],
  members: [Member],
  region: Region<n>,
  points: [Point<n>],
) -> Bool {
  any placed: List<Member> {
    any kept: List<Fork<n>> {
      are_pruned(before, placed, kept, roster.active(placed))
        and are_joined(kept, after, members, region, points)
    }
  }
}

// Each cut that had no capacity on one side has gone with that side, and the rest are as they were.
pub spec fn are_pruned<n>(
  before: [Fork<n>],
  members: [Member],
  after: [Fork<n>],
  kept: [Member],
) -> Bool {
  claim if result {
    roster.capacities_of(kept).sum() == roster.capacities_of(members).sum()
  }

  if not tree.is_tree(before) or members.size != before.size + 1 { return false }
  if not tree.is_tree(after) or kept.size != after.size + 1 { return false }
  if before.size == 0 { return kept == members }
  Fork { cut, middle } = before[0]
  (lower, upper) = (members[..middle], members[middle..])
  if roster.capacities_of(lower).sum() == 0 {
    return are_pruned(before[middle..], upper, after, kept)
  }

  if roster.capacities_of(upper).sum() == 0 {
    return are_pruned(before[1..middle], lower, after, kept)
  }

  root = after.first() else return false
  root.cut == cut
    and are_pruned(before[1..middle], lower, after[1..root.middle], kept[..root.middle])
    and are_pruned(before[middle..], upper, after[root.middle..], kept[root.middle..])
}

// The old cuts are as they were, and each new one is fresh for its host's cell. A host stays below
// every later cut of its cell, so the first member on each side is the one that the cut was made
// for.
pub spec fn are_joined<n>(
  before: [Fork<n>],
  after: [Fork<n>],
  members: [Member],
  region: Region<n>,
  points: [Point<n>],
) -> Bool {
  decreases after.size

  if not tree.is_tree(after) or members.size != after.size + 1 { return false }
  if after.size == 0 { return before.size == 0 }
  Fork { cut, middle } = after[0]
  (region_below, region_above) = space.split(region, cut)
  (lower, upper) = (members[..middle], members[middle..])
  is_right = if before.size > 0 {
    cut == before[0].cut
  } else {
    capacity = CutCapacity { below: lower[0].capacity, above: upper[0].capacity }
    tree.is_fresh(cut, region, points, capacity)
  }

  is_right
    and are_joined(
      forks_below(before),
      after[1..middle],
      lower,
      region_below,
      tree.points_below(points, cut),
    )
    and are_joined(
      forks_above(before),
      after[middle..],
      upper,
      region_above,
      tree.points_above(points, cut),
    )
}

spec fn forks_below<n>(forks: [Fork<n>]) -> [Fork<n>] {
  if forks.size > 0 and tree.is_tree(forks) { forks[1..forks[0].middle] } else { [] }
}

spec fn forks_above<n>(forks: [Fork<n>]) -> [Fork<n>] {
  if forks.size > 0 and tree.is_tree(forks) { forks[forks[0].middle..] } else { [] }
}
