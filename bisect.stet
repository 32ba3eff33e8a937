// Cuts a box of weighted points into one compact cell per worker, by recursive bisection, and
// nudges the cuts as the points move.

pub module

// Valid input never ends the caller's program, so every sum and index has to be proved.
must not panic

import bytes { Bytes }
import json { Json }
import ./balance { Allowance }
import ./reshape
import ./roster { Member }
import ./space { Wrapping, max_int }
import ./tree { Fork }
import ./weights

pub type Weight = space.Weight
pub type Point<n> = space.Point<n>
pub type Region<n> = space.Region<n>
pub type Contact = space.Contact

// How much work a worker can do, relative to the others.
pub type Capacity = balance.Capacity

// A worker is known by its position in the list of capacities.
pub type Worker = Size

// How far one side of a cut may be over its share, of its region or of the whole box, before the
// cut is moved.
pub type Percent = balance.Percent

// A point that has changed hands. It's known by its position in the list of points.
pub data Migration { point: Size, from: Worker, to: Worker }

pub type Problem =
  | empty_box
  | no_capacity
  | too_much_capacity
  | too_much_weight
  | outside_box(Size)
  | wrong_owner_count

Problem is Shown {
  fn text(self) -> Text {
    match self {
      :empty_box => "the box is empty, since high isn't above low on every axis"
      :no_capacity => "no worker has any capacity"
      :too_much_capacity => "the capacities add up to more than an Int holds"
      :too_much_weight => "the weights add up to more than an Int holds"
      :outside_box(index) =>
        "point {index} is outside the box, which doesn't include its high edges"
      :wrong_owner_count => "there has to be one owner for each point"
    }
  }
}

// A box in n dimensions, divided into one cell for each worker. It doesn't keep the points.
pub type Layout<n> {
  pub readonly box: Region<n>,
  pub readonly capacities: List<Capacity>,
  forks: List<Fork<n>>,

  // This is log2 of the length of the longest list of capacities so far, rounded up.
  levels: tree.Levels,

  // Who has each of the tree's places, and which place each worker has.
  members: List<Member>,
  places: List<Size?>,
} where members.size == forks.size + 1 and places.size == capacities.size
  claim n > 0 and every axis in 0..n { @box.low[axis] < @box.high[axis] }
  claim 0 < @capacities.sum() <= max_int
  claim tree.fits(@forks, @levels) and @levels >= tree.log2_up(@capacities.size)
  claim tree.shuts_out_idle(@forks, roster.capacities_of(@members))
  claim roster.is_roster(@members, @capacities)
  claim roster.are_places(@places, @members)

// What's written for a layout. It has the cuts and not the cells, since a cut that another has
// passed shows in no cell. The workers are listed in order of place.
//
// Users' checkpoints have these fields, and those of Fork and Cut, so they have to stay readable.
data SavedLayout<n> {
  box: Region<n>,
  capacities: List<Capacity>,
  forks: List<Fork<n>>,
  levels: tree.Levels,
  workers: List<Worker>,
}

pub SavedLayout<n> is Json, Bytes

pub Layout<n> is StandIn {
  is_lossless = true
  rejection = "must be a valid layout"

  fn stand_in(self) -> SavedLayout<n> {
    claim @is_saved_as(result)

    workers = @members.map(member => member.worker)
    SavedLayout { box: @box, capacities: @capacities, forks: @forks, levels: @levels, workers }
  }

  fn from_stand_in(take saved: SavedLayout<n>) -> Layout<n>? {
    claim terminates
    claim if result is some(layout) { layout.is_saved_as(saved) }
    claim every layout: Layout<n> {
      if layout.is_saved_as(saved) { result == layout }
    }

    SavedLayout { box, capacities, forks, levels, workers } = take saved
    if n == 0 or box.is_empty() { return none }
    check_capacities(capacities) catch _ { return none }
    if workers.size != forks.size + 1 or levels < tree.levels_for(capacities.size) { return none }
    members = try roster.of_workers(workers, capacities)
    proof roster.roster_adds_up(members, capacities)
    if not tree.is_sound(forks, levels, members.map(member => member.capacity)) { return none }
    places = roster.places(members, capacities)
    Layout { box, capacities, forks, levels, members, places }
  }
}

// Divides the box among the workers, so that each one's weight follows its capacity.
pub fn divide<n>(box: Region<n>, points: [Point<n>], capacities: [Capacity]) -> Layout<n>
    fails Problem {
  require n > 0
  claim terminates
  claim succeeds
    == (not box.is_empty()
      and 0 < capacities.sum() <= Int.max_value()
      and are_acceptable(box, points))
  claim if fails problem {
    match problem {
      :empty_box => box.is_empty()
      :no_capacity => capacities.sum() == 0
      :too_much_capacity => capacities.sum() > Int.max_value()
      else => is_wrong_with(problem, box, points)
    }
  }

  claim if succeeds { result.box == box and result.capacities == capacities }
  claim if succeeds { tree.are_fresh(result.forks, box, points, capacities) }
  claim if succeeds {
    every place, member in result.members { member.worker == place }
  }

  claim if succeeds { result.levels == tree.log2_up(capacities.size) }

  if box.is_empty() { fail :empty_box }
  check_capacities(capacities)
  check_points(box, points)
  var scratch = copy points
  forks = tree.build(box, edit scratch, capacities)
  members = roster.in_order(capacities)
  places = roster.places(members, capacities)
  Layout { box, capacities, forks, levels: tree.levels_for(capacities.size), members, places }
}

// Returns a worker's cell, which may be empty.
pub fn Layout.cell<n>(self, worker: Worker) -> Region<n> {
  require worker < @capacities.size
  claim terminates

  // A cell has just the positions that its worker owns, so no two cells overlap.
  claim every at: [Int; n] { result.contains(at) == (@owner(at) == worker) }

  claim if @capacities[worker] == 0 { result.is_empty() }

  // Even an empty cell has its corners in the box, and no side of negative length.
  claim space.is_part_of(result, @box)
  claim result == @part_of(worker)

  place = @places[worker] else return Region { low: @box.low, high: @box.low }
  tree.cell(@forks, @levels, @box, place)
}

// Returns every worker's cell.
pub fn Layout.cells<n>(self) -> List<Region<n>> {
  claim terminates

  // The cells cover the box, and nothing else, with each position in its owner's cell alone.
  claim result.size == @capacities.size
  claim every worker, cell in result {
    every at: [Int; n] { cell.contains(at) == (@owner(at) == worker) }
  }

  claim every worker, cell in result { cell == @part_of(worker) }

  // Their areas or volumes add up to the box's, and the empty ones needn't be left out.
  claim every cell in result { space.is_part_of(cell, @box) }
  claim result.sum(cell => space.volume(cell, n)) == space.volume(@box, n)

  cells = List.filled_by(@capacities.size, worker => @cell(worker))
  proof tree.parts_add_up(@forks, @box)
  proof roster.sums_agree(
    @members,
    tree.parts(@forks, @box).map(part => space.volume(part, n)),
    cells.map(cell => space.volume(cell, n)),
  )
  cells
}

// Returns the other workers whose cells touch this one's, in order. On each axis that wraps,
// the box's high edge is joined to its low edge, and cells touch there as they do inside the box.
pub fn Layout.neighbors<n>(
  self,
  worker: Worker,
  contact: Contact = :face,
  wraps: [Bool; n] = [false; n],
) -> List<Worker> {
  require worker < @capacities.size
  claim terminates

  claim every other in 0..@capacities.size {
    result.has(other)
      == (other != worker
        and space.touches(@cell(other), @cell(worker), contact, Wrapping { box: @box, wraps }))
  }

  claim every other in result { other < @capacities.size }

  // They're in order, and none is listed twice.
  claim tree.is_rising(result)

  var found = List<Size>()
  wrapping = Wrapping { box: @box, wraps }
  tree.add_touching(@forks, @levels, @box, 0, @cell(worker), contact, wrapping, edit found)
  roster.others_at(@members, found, worker)
}

// Returns the worker whose cell has this position, or none if it's outside the box.
pub fn Layout.owner<n>(self, at: [Int; n]) -> Worker? {
  claim terminates
  claim (result is not none) == @box.contains(at)
  claim if result is some(worker) { worker < @capacities.size }

  // A worker with no capacity owns nothing, so no call gives it a point.
  claim if result is some(worker) { @capacities[worker] > 0 }

  proof tree.falls_to_a_capacity(@forks, roster.capacities_of(@members), at)
  if @box.contains(at) { @members[tree.place_at(@forks, at)].worker } else { none }
}

// Returns the owner of each point.
pub fn Layout.owners<n>(self, points: [Point<n>]) -> List<Worker> fails Problem {
  claim terminates
  claim succeeds == points.all(point => @box.contains(point.at))
  claim if succeeds { @are_owners(result, points) }
  claim if fails problem { is_wrong_with(problem, @box, points) }

  var owners = List<Worker>()
  for index, point in points { owners.push(@owner(point.at) else fail :outside_box(index)) }
  owners
}

// Moves the cuts that the points have put out of balance, brings the owners up to date, and returns
// the points whose owner changed, in order. That includes those that crossed a cut by themselves.
//
// Points may come and go between calls, so long as each has its owner at the same index.
pub fn Layout.rebalance<n>(
  edit self,
  points: [Point<n>],
  edit owners: [Worker],
  tolerance: Percent = 5,
) -> List<Migration> fails Problem {
  claim terminates
  claim succeeds == (owners.size == points.size and are_acceptable(@box, points))
  claim if succeeds {
    @are_owners(owners, points) and are_the_changes(result, old owners, owners)
  }

  claim if succeeds { @is_rebalanced(old self, points, tolerance) }

  // However deep a worker is, no cut leaves it overloaded if another position would do.
  claim if succeeds { @avoids_overload(points, tolerance) }

  // Cuts don't dither: once they've been rebalanced, the same points won't move them again.
  claim if succeeds { @is_settled(points, tolerance) }
  claim if (old self).is_settled(points, tolerance) { self == old self }

  claim if fails problem {
    if problem is :wrong_owner_count {
      owners.size != points.size
    } else {
      is_wrong_with(problem, @box, points)
    }
  }

  claim if fails { self == old self and owners == old owners }
  claim @box == old @box and @capacities == old @capacities

  if owners.size != points.size { fail :wrong_owner_count }
  check_points(@box, points)
  var scratch = copy points
  proof roster.roster_adds_up(@members, @capacities)
  allowance = Allowance { tolerance, weight: weights.add_up(points), capacity: @capacities.sum() }
  tree.shift(edit @forks, @levels, edit scratch, @members.map(member => member.capacity), allowance)
  spec by_place = roster.capacities_of(@members)
  proof tree.shifting_settles(old @forks, @forks, points, by_place, allowance)
  proof tree.settling_avoids_overload(@forks, points, by_place, allowance)
  @migrate(points, edit owners)
}

// Lets workers join, leave and change capacity, and then rebalances. Workers keep their numbers,
// and one is active if it's listed with a capacity above 0. A joiner takes a leaver's cell if there
// is one, and otherwise part of another worker's. The migrations lead from the given owners to the
// final ones, so no point is listed twice.
pub fn Layout.change_workers<n>(
  edit self,
  capacities: [Capacity],
  points: [Point<n>],
  edit owners: [Worker],
  tolerance: Percent = 5,
) -> List<Migration> fails Problem {
  claim terminates
  claim succeeds
    == (0 < capacities.sum() <= Int.max_value()
      and owners.size == points.size
      and are_acceptable(@box, points))
  claim if succeeds { @capacities == capacities }
  claim if succeeds {
    @are_owners(owners, points) and are_the_changes(result, old owners, owners)
  }

  claim if fails problem {
    match problem {
      :no_capacity => capacities.sum() == 0
      :too_much_capacity => capacities.sum() > Int.max_value()
      :wrong_owner_count => owners.size != points.size
      else => is_wrong_with(problem, @box, points)
    }
  }

  claim if fails { self == old self and owners == old owners }
  claim @box == old @box

  // Once the workers have changed, the cuts move just as they do in a rebalance.
  claim if succeeds {
    any between: Layout<n> {
      between.is_regrouped(old self, capacities, points)
        and @is_rebalanced(between, points, tolerance)
    }
  }

  claim if succeeds {
    @is_settled(points, tolerance) and @avoids_overload(points, tolerance)
  }

  // With the same capacities, every position gets the owner that a rebalance would give it.
  claim if succeeds and capacities == old @capacities {
    every other: Layout<n> {
      if other.is_rebalanced(old self, points, tolerance) {
        every at: [Int; n] { @owner(at) == other.owner(at) }
      }
    }
  }

  claim if succeeds { @levels == max(old @levels, tree.log2_up(capacities.size)) }

  check_capacities(capacities)
  if owners.size != points.size { fail :wrong_owner_count }
  check_points(@box, points)
  self = @regrouped(capacities, points)
  spec regrouped = self
  migrations = @rebalance(points, edit owners, tolerance)

  // With the same capacities, only idle workers have gone, and they had no say in a rebalance.
  prove every other: Layout<n> {
    every at: [Int; n] {
      if capacities == old @capacities
          and other.is_rebalanced(old self, points, tolerance)
          and @box.contains(at) {
        @owner(at) == other.owner(at)
      }
    }
  } by {
    reshape.pruned_shifts_alike(
      old @forks,
      other.forks,
      old @members,
      regrouped.forks,
      @forks,
      @members,
      points,
      @allowance(points, tolerance) else never,
      at,
    )
  }

  migrations
}

// Returns the layout once the leavers have gone and the joiners have entered, with no cut moved.
fn Layout.regrouped<n>(self, capacities: [Capacity], points: [Point<n>]) -> Layout<n> {
  proved require 0 < capacities.sum() <= max_int and weights.are_in_range(points)
  claim result.is_regrouped(self, capacities, points)
  claim if capacities == @capacities {
    reshape.are_pruned(@forks, @members, result.forks, result.members)
  }

  (placed, joiners) = roster.replace_leavers(@members, @capacities, capacities)
  kept = reshape.leave(@forks, @levels, placed)
  hosts = placed.filter(member => member.capacity > 0)
  prove hosts == roster.active(placed)
  levels = max(@levels, tree.levels_for(capacities.size))
  var scratch = copy points
  proof roster.roster_adds_up(hosts + joiners, capacities)
  reshape.Team { forks, members } = reshape.join(kept, levels, hosts, joiners, @box, edit scratch)
  proof roster.roster_in_any_order(members, hosts + joiners, capacities)
  proof permutation_all(members, hosts + joiners, member => member.capacity > 0)
  proof tree.none_to_shut_out(forks, roster.capacities_of(members))
  places = roster.places(members, capacities)
  Layout { box: @box, capacities, forks, levels, members, places }
}

// Brings the owners up to date and returns the changes, as rebalance does, but moves no cut. After
// a new call of divide, this says how to get there from the old layout.
pub fn Layout.reassign<n>(self, points: [Point<n>], edit owners: [Worker]) -> List<Migration>
    fails Problem {
  claim terminates
  claim succeeds == (owners.size == points.size and are_acceptable(@box, points))
  claim if succeeds {
    @are_owners(owners, points) and are_the_changes(result, old owners, owners)
  }

  claim if fails problem {
    if problem is :wrong_owner_count {
      owners.size != points.size
    } else {
      is_wrong_with(problem, @box, points)
    }
  }

  claim if fails { owners == old owners }

  if owners.size != points.size { fail :wrong_owner_count }
  check_points(@box, points)
  @migrate(points, edit owners)
}

fn Layout.migrate<n>(self, points: [Point<n>], edit owners: [Worker]) -> List<Migration> {
  require owners.size == points.size
  claim every index, point in points {
    owners[index] == @members[tree.falls_to(@forks, point.at)].worker
  }

  claim are_the_changes(result, old owners, owners)

  var migrations = List<Migration>()
  for index, point in points {
    owner = @members[tree.place_at(@forks, point.at)].worker
    if owner != owners[index] {
      migrations.push(Migration { point: index, from: owners[index], to: owner })
      owners[index] = owner
    }
  }

  migrations
}

fn check_capacities(capacities: [Capacity]) fails Problem {
  claim succeeds == (0 < capacities.sum() <= Int.max_value())
  claim if succeeds { capacities.size > 0 }

  var total = 0
  for capacity in capacities {
    total = total.checked_add(capacity) else fail :too_much_capacity
  }

  if total == 0 { fail :no_capacity }
}

fn check_points<n>(box: Region<n>, points: [Point<n>]) fails Problem {
  claim succeeds == are_acceptable(box, points)
  claim if fails problem { is_wrong_with(problem, box, points) }

  var total = 0
  for index, point in points {
    if not box.contains(point.at) { fail :outside_box(index) }
    total = total.checked_add(point.weight) else fail :too_much_weight
  }
}

// The claims above are written in terms of these definitions, which are never compiled.

pub spec fn are_acceptable<n>(box: Region<n>, points: [Point<n>]) -> Bool {
  (every point in points { box.contains(point.at) })
    and points.sum(point => point.weight) <= Int.max_value()
}

// The points really have this problem. If it names one, that's the first outside the box.
pub spec fn is_wrong_with<n>(problem: Problem, box: Region<n>, points: [Point<n>]) -> Bool {
  match problem {
    :outside_box(index) => index < points.size
      and not box.contains(points[index].at)
      and every earlier in 0..index { box.contains(points[earlier].at) }
    :too_much_weight => points.sum(point => point.weight) > Int.max_value()
    else => false
  }
}

// The cell that the cuts give a worker. One that has no place gets just a corner of the box.
spec fn Layout.part_of<n>(self, worker: Int) -> Region<n> {
  require 0 <= worker < @places.size

  place = @places[worker] else return Region { low: @box.low, high: @box.low }
  tree.parts(@forks, @box)[place]
}

spec fn Layout.is_saved_as<n>(self, saved: SavedLayout<n>) -> Bool {
  saved.box == @box
    and saved.capacities == @capacities
    and saved.forks == @forks
    and saved.levels == @levels
    and saved.workers == roster.workers_of(@members)
}

// What the cuts are held to, or none if the points weigh too much to be accepted.
spec fn Layout.allowance<n>(self, points: [Point<n>], tolerance: Percent) -> Allowance? {
  weight = weights.total_weight(points)
  if weight > max_int { return none }
  Allowance { tolerance, weight, capacity: @capacities.sum() }
}

// Every cut has followed the rule for rebalancing, and each worker has kept its place.
spec fn Layout.is_rebalanced<n>(
  self,
  before: Layout<n>,
  points: [Point<n>],
  tolerance: Percent,
) -> Bool {
  @box == before.box
    and @members == before.members
    and @levels == before.levels
    and before.allowance(points, tolerance) is some(allowance)
    and tree.are_shifted(before.forks, @forks, points, roster.capacities_of(@members), allowance)
}

spec fn Layout.is_settled<n>(self, points: [Point<n>], tolerance: Percent) -> Bool {
  @allowance(points, tolerance) is some(allowance)
    and tree.are_settled(@forks, points, roster.capacities_of(@members), allowance)
}

spec fn Layout.avoids_overload<n>(self, points: [Point<n>], tolerance: Percent) -> Bool {
  @allowance(points, tolerance) is some(allowance)
    and tree.avoids_overload(@forks, points, roster.capacities_of(@members), allowance)
}

// A worker that stays active has only lost positions to joiners. Every cut is either an old one
// that hasn't moved, or a fresh one between a host and a joiner.
spec fn Layout.is_regrouped<n>(
  self,
  before: Layout<n>,
  capacities: [Capacity],
  points: [Point<n>],
) -> Bool {
  @box == before.box
    and @capacities == capacities
    and @levels == max(before.levels, tree.log2_up(capacities.size))
    and (every at: [Int; n] {
      if before.owner(at) is some(from)
          and @owner(at) is some(to)
          and roster.stays(from, before.capacities, capacities) {
        to == from or roster.joins(to, before.capacities, capacities)
      }
    })
    and reshape.are_reshaped(before.forks, @forks, @members, @box, points)
}

pub spec fn Layout.are_owners<n>(self, owners: [Worker], points: [Point<n>]) -> Bool {
  owners.size == points.size and every index, point in points { @owner(point.at) == owners[index] }
}

// Each migration is a real change of owner, they're in order with none repeated, and none is
// missing.
pub spec fn are_the_changes(migrations: [Migration], before: [Worker], after: [Worker]) -> Bool {
  before.size == after.size
    and (every move in migrations {
      move.point < before.size
        and move.from == before[move.point]
        and move.to == after[move.point]
        and move.from != move.to
    })
    and (every i in 1..migrations.size { migrations[i - 1].point < migrations[i].point })
    and every point in 0..before.size {
      before[point] == after[point] or any move in migrations { move.point == point }
    }
}
