// The private steps of the calls that update a layout or its owners. Their input has been checked.
part of bisect

// Returns the layout once the leavers have gone and the joiners have entered, with no cut moved.
fn Layout.regrouped<n>(self, capacities: [Capacity], points: [Point<n>]) -> Layout<n> {
  proved require 0 < capacities.sum() <= max_int and weights.are_in_range(points)
  claim result.is_regrouped(self, capacities, points)
  claim if capacities == @capacities {
    reshape.are_pruned(@forks, @members, result.forks, result.members)
  }

  (placed, joiners) = roster.replace_leavers(@members, @capacities, capacities)
  kept = reshape.leave(@forks, @levels, placed)
  hosts = placed.filter(member => member.capacity > 0)
  prove hosts == roster.active(placed)
  levels = max(@levels, tree.levels_for(capacities.size))
  var scratch = copy points
  proof roster.roster_adds_up(hosts + joiners, capacities)
  reshape.Team { forks, members } = reshape.join(kept, levels, hosts, joiners, @box, edit scratch)
  proof roster.roster_in_any_order(members, hosts + joiners, capacities)
  proof permutation_all(members, hosts + joiners, member => member.capacity > 0)
  proof tree.none_to_shut_out(forks, roster.capacities_of(members))
  places = roster.places(members, capacities)
  Layout { box: @box, capacities, forks, levels, members, places }
}

// Moves the cuts that the points have put out of balance.
fn Layout.shift_cuts<n>(edit self, points: [Point<n>], tolerance: Percent) {
  proved require weights.are_in_range(points)
  claim @is_rebalanced(old self, points, tolerance) and @capacities == old @capacities
  claim @is_settled(points, tolerance) and @avoids_overload(points, tolerance)
  claim if (old self).is_settled(points, tolerance) { self == old self }

  var scratch = copy points
  proof roster.roster_adds_up(@members, @capacities)
  allowance = Allowance { tolerance, weight: weights.add_up(points), capacity: @capacities.sum() }
  tree.shift(edit @forks, @levels, edit scratch, @members.map(member => member.capacity), allowance)
  spec by_place = roster.capacities_of(@members)
  proof tree.shifting_settles(old @forks, @forks, points, by_place, allowance)
  proof tree.settling_avoids_overload(@forks, points, by_place, allowance)
}

// Brings the owners up to date, and returns the changes.
fn Layout.migrate<n>(self, points: [Point<n>], edit owners: [Worker]) -> List<Migration> {
  require owners.size == points.size
  claim every index, point in points {
    owners[index] == @members[tree.falls_to(@forks, point.at)].worker
  }

  claim are_the_changes(result, old owners, owners)

  var migrations = List<Migration>()
  for index, point in points {
    owner = @members[tree.place_at(@forks, point.at)].worker
    if owner != owners[index] {
      migrations.push(Migration { point: index, from: owners[index], to: owner })
      owners[index] = owner
    }
  }

  migrations
}
