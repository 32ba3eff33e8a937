// Cuts a box of weighted points into one compact cell per worker, by recursive bisection, and
// nudges the cuts as the points move.

pub module

// Valid input never ends the caller's program, so every sum and index has to be proved.
must not panic

part layout/checks, layout/saving, layout/steps, layout/terms, proofs/bisect

import bytes { Bytes }
import json { Json }
import ./balance { Allowance }
import ./reshape
import ./roster { Member }
import ./space { Wrapping, max_int }
import ./tree { Fork }
import ./weights

pub type Weight = space.Weight
pub type Point<n> = space.Point<n>
pub type Region<n> = space.Region<n>
pub type Contact = space.Contact

// How much work a worker can do, relative to the others.
pub type Capacity = balance.Capacity

// A worker is known by its position in the list of capacities.
pub type Worker = Size

// How far one side of a cut may be over its share, of its region or of the whole box, before the
// cut is moved.
pub type Percent = balance.Percent

// A point that has changed hands. It's known by its position in the list of points.
pub data Migration { point: Size, from: Worker, to: Worker }

pub type Problem =
  | empty_box
  | no_capacity
  | too_much_capacity
  | too_much_weight
  | outside_box(Size)
  | wrong_owner_count

Problem is Shown {
  fn text(self) -> Text {
    match self {
      :empty_box => "the box is empty, since high isn't above low on every axis"
      :no_capacity => "no worker has any capacity"
      :too_much_capacity => "the capacities add up to more than an Int holds"
      :too_much_weight => "the weights add up to more than an Int holds"
      :outside_box(index) =>
        "point {index} is outside the box, which doesn't include its high edges"
      :wrong_owner_count => "there has to be one owner for each point"
    }
  }
}

// A box in n dimensions, divided into one cell for each worker. It doesn't keep the points.
pub type Layout<n> {
  pub readonly box: Region<n>,
  pub readonly capacities: List<Capacity>,
  forks: List<Fork<n>>,

  // This is log2 of the length of the longest list of capacities so far, rounded up.
  levels: tree.Levels,

  // Who has each of the tree's places, and which place each worker has.
  members: List<Member>,
  places: List<Size?>,
} where members.size == forks.size + 1 and places.size == capacities.size
  claim n > 0 and every axis in 0..n { @box.low[axis] < @box.high[axis] }
  claim 0 < @capacities.sum() <= max_int
  claim tree.fits(@forks, @levels) and @levels >= tree.log2_up(@capacities.size)
  claim tree.shuts_out_idle(@forks, roster.capacities_of(@members))
  claim roster.is_roster(@members, @capacities)
  claim roster.are_places(@places, @members)

// Divides the box among the workers, so that each one's weight follows its capacity.
pub fn divide<n>(box: Region<n>, points: [Point<n>], capacities: [Capacity]) -> Layout<n>
    fails Problem {
  require n > 0
  claim terminates
  claim succeeds
    == (not box.is_empty()
      and 0 < capacities.sum() <= Int.max_value()
      and are_acceptable(box, points))
  claim if fails problem { is_true_of(problem, box, capacities, points, none) }

  claim if succeeds { result.box == box and result.capacities == capacities }
  claim if succeeds { tree.are_fresh(result.forks, box, points, capacities) }
  claim if succeeds {
    every place, member in result.members { member.worker == place }
  }

  claim if succeeds { result.levels == tree.log2_up(capacities.size) }

  if box.is_empty() { fail :empty_box }
  check_capacities(capacities)
  check_points(box, points)
  var scratch = copy points
  forks = tree.build(box, edit scratch, capacities)
  members = roster.in_order(capacities)
  places = roster.places(members, capacities)
  Layout { box, capacities, forks, levels: tree.levels_for(capacities.size), members, places }
}

// Returns a worker's cell, which may be empty.
pub fn Layout.cell<n>(self, worker: Worker) -> Region<n> {
  require worker < @capacities.size
  claim terminates

  // A cell has just the positions that its worker owns, so no two cells overlap.
  claim every at: [Int; n] { result.contains(at) == (@owner(at) == worker) }

  claim if @capacities[worker] == 0 { result.is_empty() }

  // Even an empty cell has its corners in the box, and no side of negative length.
  claim space.is_part_of(result, @box)
  claim result == @part_of(worker)

  place = @places[worker] else return Region { low: @box.low, high: @box.low }
  tree.cell(@forks, @levels, @box, place)
}

// Returns every worker's cell.
pub fn Layout.cells<n>(self) -> List<Region<n>> {
  claim terminates

  // The cells cover the box, and nothing else, with each position in its owner's cell alone.
  claim result.size == @capacities.size
  claim every worker, cell in result {
    every at: [Int; n] { cell.contains(at) == (@owner(at) == worker) }
  }

  claim every worker, cell in result { cell == @part_of(worker) }

  // Their areas or volumes add up to the box's, and the empty ones needn't be left out.
  claim every cell in result { space.is_part_of(cell, @box) }
  claim result.sum(cell => space.volume(cell, n)) == space.volume(@box, n)

  cells = List.filled_by(@capacities.size, worker => @cell(worker))
  proof tree.parts_add_up(@forks, @box)
  proof roster.sums_agree(
    @members,
    tree.parts(@forks, @box).map(part => space.volume(part, n)),
    cells.map(cell => space.volume(cell, n)),
  )
  cells
}

// Returns the other workers whose cells touch this one's, in order. On each axis that wraps,
// the box's high edge is joined to its low edge, and cells touch there as they do inside the box.
pub fn Layout.neighbors<n>(
  self,
  worker: Worker,
  contact: Contact = :face,
  wraps: [Bool; n] = [false; n],
) -> List<Worker> {
  require worker < @capacities.size
  claim terminates

  claim every other in 0..@capacities.size {
    result.has(other)
      == (other != worker
        and space.touches(@cell(other), @cell(worker), contact, Wrapping { box: @box, wraps }))
  }

  claim every other in result { other < @capacities.size }

  // They're in order, and none is listed twice.
  claim tree.is_rising(result)

  var found = List<Size>()
  wrapping = Wrapping { box: @box, wraps }
  tree.add_touching(@forks, @levels, @box, 0, @cell(worker), contact, wrapping, edit found)
  roster.others_at(@members, found, worker)
}

// Returns the worker whose cell has this position, or none if it's outside the box.
pub fn Layout.owner<n>(self, at: [Int; n]) -> Worker? {
  claim terminates
  claim (result is not none) == @box.contains(at)
  claim if result is some(worker) { worker < @capacities.size }

  // A worker with no capacity owns nothing, so no call gives it a point.
  claim if result is some(worker) { @capacities[worker] > 0 }

  proof tree.falls_to_a_capacity(@forks, roster.capacities_of(@members), at)
  if @box.contains(at) { @members[tree.place_at(@forks, at)].worker } else { none }
}

// Returns the owner of each point.
pub fn Layout.owners<n>(self, points: [Point<n>]) -> List<Worker> fails Problem {
  claim terminates
  claim succeeds == points.all(point => @box.contains(point.at))
  claim if succeeds { @are_owners(result, points) }
  claim if fails problem { is_wrong_with(problem, @box, points) }

  var owners = List<Worker>()
  for index, point in points { owners.push(@owner(point.at) else fail :outside_box(index)) }
  owners
}

// Moves the cuts that the points have put out of balance, brings the owners up to date, and returns
// the points whose owner changed, in order. That includes those that crossed a cut by themselves.
//
// Points may come and go between calls, so long as each has its owner at the same index.
pub fn Layout.rebalance<n>(
  edit self,
  points: [Point<n>],
  edit owners: [Worker],
  tolerance: Percent = 5,
) -> List<Migration> fails Problem {
  claim terminates
  claim succeeds == (owners.size == points.size and are_acceptable(@box, points))
  claim if succeeds {
    @are_owners(owners, points) and are_the_changes(result, old owners, owners)
  }

  claim if succeeds { @is_rebalanced(old self, points, tolerance) }

  // However deep a worker is, no cut leaves it overloaded if another position would do.
  claim if succeeds { @avoids_overload(points, tolerance) }

  // Cuts don't dither: once they've been rebalanced, the same points won't move them again.
  claim if succeeds { @is_settled(points, tolerance) }
  claim if (old self).is_settled(points, tolerance) { self == old self }

  claim if fails problem { is_true_of(problem, @box, @capacities, points, owners.size) }
  claim if fails { self == old self and owners == old owners }
  claim @box == old @box and @capacities == old @capacities

  check_owned_points(@box, points, owners)
  @shift_cuts(points, tolerance)
  @migrate(points, edit owners)
}

// Lets workers join, leave and change capacity, and then rebalances. Workers keep their numbers,
// and one is active if it's listed with a capacity above 0. A joiner takes a leaver's cell if there
// is one, and otherwise part of another worker's. The migrations lead from the given owners to the
// final ones, so no point is listed twice.
pub fn Layout.change_workers<n>(
  edit self,
  capacities: [Capacity],
  points: [Point<n>],
  edit owners: [Worker],
  tolerance: Percent = 5,
) -> List<Migration> fails Problem {
  claim terminates
  claim succeeds
    == (0 < capacities.sum() <= Int.max_value()
      and owners.size == points.size
      and are_acceptable(@box, points))
  claim if succeeds { @capacities == capacities }
  claim if succeeds {
    @are_owners(owners, points) and are_the_changes(result, old owners, owners)
  }

  claim if fails problem { is_true_of(problem, @box, capacities, points, owners.size) }
  claim if fails { self == old self and owners == old owners }
  claim @box == old @box

  // Once the workers have changed, the cuts move just as they do in a rebalance.
  claim if succeeds {
    any between: Layout<n> {
      between.is_regrouped(old self, capacities, points)
        and @is_rebalanced(between, points, tolerance)
    }
  }

  claim if succeeds {
    @is_settled(points, tolerance) and @avoids_overload(points, tolerance)
  }

  // With the same capacities, every position gets the owner that a rebalance would give it.
  claim if succeeds and capacities == old @capacities {
    every other: Layout<n> {
      if other.is_rebalanced(old self, points, tolerance) {
        every at: [Int; n] { @owner(at) == other.owner(at) }
      }
    }
  }

  claim if succeeds { @levels == max(old @levels, tree.log2_up(capacities.size)) }

  check_capacities(capacities)
  check_owned_points(@box, points, owners)
  self = @regrouped(capacities, points)
  spec regrouped = self
  @shift_cuts(points, tolerance)
  proof pruning_changes_no_owner(old self, regrouped, self, points, tolerance)
  @migrate(points, edit owners)
}

// Brings the owners up to date and returns the changes, as rebalance does, but moves no cut. After
// a new call of divide, this says how to get there from the old layout.
pub fn Layout.reassign<n>(self, points: [Point<n>], edit owners: [Worker]) -> List<Migration>
    fails Problem {
  claim terminates
  claim succeeds == (owners.size == points.size and are_acceptable(@box, points))
  claim if succeeds {
    @are_owners(owners, points) and are_the_changes(result, old owners, owners)
  }

  claim if fails problem { is_true_of(problem, @box, @capacities, points, owners.size) }
  claim if fails { owners == old owners }

  check_owned_points(@box, points, owners)
  @migrate(points, edit owners)
}
