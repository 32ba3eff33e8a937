// Takes places out of the tree as workers leave, and adds places as they join.
import ./balance { Capacity, Shares }
import ./roster { Member }
import ./space { Point, Region, Weight }
import ./tree { Fork, Levels }
import ./weights { max_int }

// A tree, and who has each of its places.
pub data Team<n> { forks: List<Fork<n>>, members: List<Member> }

// What a joiner sees on one side of a cut.
data Side { workers: Size, capacity: Capacity, weight: Weight }

// Returns the tree of just the members that have some capacity. A cut with none of them on one side
// goes, and its other side takes over the region.
pub fn leave<n>(forks: [Fork<n>], levels: Levels, members: [Member]) -> List<Fork<n>> {
  require members.size == forks.size + 1
  proved require tree.fits(forks, levels)
  decreases levels

  if forks.is_empty() { return [] }
  Fork { cut, middle } = forks[0]
  (lower, upper) = (members[..middle], members[middle..])
  if lower.all(member => member.capacity == 0) { return leave(forks[middle..], levels - 1, upper) }
  if upper.all(member => member.capacity == 0) { return leave(forks[1..middle], levels - 1, lower) }
  tree.forked(
    cut,
    leave(forks[1..middle], levels - 1, lower),
    leave(forks[middle..], levels - 1, upper),
  )
}

// Returns the team once each joiner in turn has found a host, and taken part of its cell. It
// reorders the points.
//
// No cut moves meanwhile, so a joiner's choice at a cut depends only on which way the earlier ones
// went there. That lets them all go down the tree together, with one pass over the points per
// level.
pub fn join<n>(
  forks: [Fork<n>],
  levels: Levels,
  members: [Member],
  joiners: [Member],
  region: Region<n>,
  edit points: [Point<n>],
) -> Team<n> {
  require n > 0, members.size == forks.size + 1
  proved require tree.fits(forks, levels) and weights.are_in_range(points)
  proved require roster.total(members) + roster.total(joiners) <= max_int
  decreases 2 * levels + Int(forks.size == 0)

  if joiners.is_empty() { return Team { forks, members } }
  if forks.is_empty() {
    (host, joiner) = (members[0], joiners[0])
    fresh = tree.fresh_cut(region, points, Shares { below: host.capacity, above: joiner.capacity })
    return join(
      [Fork { cut: fresh, middle: 1 }],
      levels,
      [host, joiner],
      joiners[1..],
      region,
      edit points,
    )
  }

  Fork { cut, middle } = forks[0]
  (below, above) = space.split(region, cut)
  (lower, upper) = (members[..middle], members[middle..])
  count = tree.partition(edit points, cut)
  sides = (side(lower, points[..count]), side(upper, points[count..]))
  (to_lower, to_upper) = pick_sides(joiners, sides)
  team_below = join(forks[1..middle], levels - 1, lower, to_lower, below, edit points[..count])
  team_above = join(forks[middle..], levels - 1, upper, to_upper, above, edit points[count..])
  Team {
    forks: tree.forked(cut, team_below.forks, team_above.forks),
    members: team_below.members + team_above.members,
  }
}

fn side<n>(members: [Member], points: [Point<n>]) -> Side {
  proved require roster.total(members) <= max_int and weights.are_in_range(points)

  capacity = members.sum(member => member.capacity)
  Side { workers: members.size, capacity, weight: weights.add_up(points) }
}

// Returns the joiners that go below a cut and those that go above it, each in order.
fn pick_sides(joiners: [Member], sides: (Side, Side)) -> (List<Member>, List<Member>) {
  proved require sides.0.capacity + sides.1.capacity + roster.total(joiners) <= max_int

  var below = sides.0, above = sides.1
  var lower = List<Member>(), upper = List<Member>()
  for joiner in joiners {
    if goes_below(below, above) {
      lower.push(joiner)
      below.workers += 1
      below.capacity += joiner.capacity
    } else {
      upper.push(joiner)
      above.workers += 1
      above.capacity += joiner.capacity
    }
  }

  (lower, upper)
}

// A joiner takes the side with fewer workers, or else the busier side, or else the side below.
fn goes_below(below: Side, above: Side) -> Bool {
  if below.workers != above.workers { return below.workers < above.workers }
  i128(below.weight) * above.capacity >= i128(above.weight) * below.capacity
}
