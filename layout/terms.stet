// The terms that the claims of bisect.stet and its parts are written in. They're never compiled.
part of bisect

pub spec fn are_acceptable<n>(box: Region<n>, points: [Point<n>]) -> Bool {
  (every point in points { box.contains(point.at) })
    and points.sum(point => point.weight) <= Int.max_value()
}

// A call's input really has this problem. The count is none if the call takes no owners.
spec fn is_true_of<n>(
  problem: Problem,
  box: Region<n>,
  capacities: [Capacity],
  points: [Point<n>],
  owner_count: Int?,
) -> Bool {
  match problem {
    :empty_box => box.is_empty()
    :no_capacity => capacities.sum() == 0
    :too_much_capacity => capacities.sum() > Int.max_value()
    :too_much_weight | :outside_box(_) => is_wrong_with(problem, box, points)
    :wrong_owner_count => owner_count is some(count) and count != points.size
  }
}

// The points really have this problem. If it names one, that's the first outside the box.
pub spec fn is_wrong_with<n>(problem: Problem, box: Region<n>, points: [Point<n>]) -> Bool {
  match problem {
    :outside_box(index) => index < points.size
      and not box.contains(points[index].at)
      and every earlier in 0..index { box.contains(points[earlier].at) }
    :too_much_weight => points.sum(point => point.weight) > Int.max_value()
    else => false
  }
}

// The cell that the cuts give a worker. One that has no place gets just a corner of the box.
spec fn Layout.part_of<n>(self, worker: Int) -> Region<n> {
  require 0 <= worker < @places.size

  place = @places[worker] else return Region { low: @box.low, high: @box.low }
  tree.parts(@forks, @box)[place]
}

spec fn Layout.is_saved_as<n>(self, saved: SavedLayout<n>) -> Bool {
  saved.box == @box
    and saved.capacities == @capacities
    and saved.forks == @forks
    and saved.levels == @levels
    and saved.workers == roster.workers_of(@members)
}

// What the cuts are held to, or none if the points weigh too much to be accepted.
spec fn Layout.allowance<n>(self, points: [Point<n>], tolerance: Percent) -> Allowance? {
  weight = weights.total_weight(points)
  if weight > max_int { return none }
  Allowance { tolerance, weight, capacity: @capacities.sum() }
}

// Every cut has followed the rule for rebalancing, and each worker has kept its place.
spec fn Layout.is_rebalanced<n>(
  self,
  before: Layout<n>,
  points: [Point<n>],
  tolerance: Percent,
) -> Bool {
  @box == before.box
    and @members == before.members
    and @levels == before.levels
    and before.allowance(points, tolerance) is some(allowance)
    and tree.are_shifted(before.forks, @forks, points, roster.capacities_of(@members), allowance)
}

spec fn Layout.is_settled<n>(self, points: [Point<n>], tolerance: Percent) -> Bool {
  @allowance(points, tolerance) is some(allowance)
    and tree.are_settled(@forks, points, roster.capacities_of(@members), allowance)
}

spec fn Layout.avoids_overload<n>(self, points: [Point<n>], tolerance: Percent) -> Bool {
  @allowance(points, tolerance) is some(allowance)
    and tree.avoids_overload(@forks, points, roster.capacities_of(@members), allowance)
}

// A worker that stays active has only lost positions to joiners. Every cut is either an old one
// that hasn't moved, or a fresh one between a host and a joiner.
spec fn Layout.is_regrouped<n>(
  self,
  before: Layout<n>,
  capacities: [Capacity],
  points: [Point<n>],
) -> Bool {
  @box == before.box
    and @capacities == capacities
    and @levels == max(before.levels, tree.log2_up(capacities.size))
    and (every at: [Int; n] {
      if before.owner(at) is some(from)
          and @owner(at) is some(to)
          and roster.stays(from, before.capacities, capacities) {
        to == from or roster.joins(to, before.capacities, capacities)
      }
    })
    and reshape.are_reshaped(before.forks, @forks, @members, @box, points)
}

pub spec fn Layout.are_owners<n>(self, owners: [Worker], points: [Point<n>]) -> Bool {
  owners.size == points.size and every index, point in points { @owner(point.at) == owners[index] }
}

// Each migration is a real change of owner, they're in order with none repeated, and none is
// missing.
pub spec fn are_the_changes(migrations: [Migration], before: [Worker], after: [Worker]) -> Bool {
  before.size == after.size
    and (every move in migrations {
      move.point < before.size
        and move.from == before[move.point]
        and move.to == after[move.point]
        and move.from != move.to
    })
    and (every i in 1..migrations.size { migrations[i - 1].point < migrations[i].point })
    and every point in 0..before.size {
      before[point] == after[point] or any move in migrations { move.point == point }
    }
}
