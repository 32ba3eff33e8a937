// Where one cut belongs. Shares are compared by cross-multiplying in i128, so nothing is rounded.
part proofs/balance

import ./space { Cut, Point, Region, Weight, max_int, min_int }
import ./weights

pub type Capacity = Int where it >= 0
pub type Percent = Int where it >= 0

// The total capacity of the workers on each side of a cut.
pub data CutCapacity { below: Capacity, above: Capacity }

// A weight that's shared among some capacity, and how far a side of a cut may be over its share of
// it. A rebalance passes the whole box's allowance down to every cut.
pub data Allowance { tolerance: Percent, weight: Weight, capacity: Capacity }

// Returns the position on an axis where the busier side has the least weight for its capacity. If
// several tie, it's the one nearest to the preferred position.
pub fn best_position<n>(
  points: [Point<n>],
  axis: Size,
  capacity: CutCapacity,
  preferred: Int,
) -> Int {
  require axis < n
  proved require weights.are_in_range(points)
  claim is_best(points, axis, result, capacity)
  claim is_nearest(points, axis, result, capacity, preferred)
  claim is_on_the_way(points, axis, result, capacity, preferred)

  total = weights.add_up(points)
  both = i128(capacity.below) + capacity.above
  if total == 0 or both == 0 { return preferred }

  // The weight below a cut reaches its share as the cut passes the pivot. So the best cuts are
  // those in the gap just before it, or just after it, or both.
  fair_weight = Int(i128(total) * capacity.below / both)
  pivot = weights.quantile(points, axis, min(fair_weight, total - 1))
  near = weights.surroundings(points, axis, pivot)

  // The side that gets the pivot is the busier one. Each busyness is times both capacities.
  busyness_above = i128(total - near.weight_before) * capacity.below
  busyness_below = i128(near.weight_through) * capacity.above
  first = if busyness_above <= busyness_below { near.gap_start } else { pivot + 1 }
  last = if busyness_below <= busyness_above { near.gap_end } else { pivot }

  // The best positions are exactly those from first to last.
  spec least = min(busyness_above, busyness_below)
  prove every other: Int {
    peak = peak_busyness(points, axis, other, capacity)
    peak >= least and (peak == least) == (first <= other <= last)
  }

  preferred.clamp(first, last)
}

// Whether neither side of a cut is more than the tolerance over its share of the region's weight,
// or over its share of the whole box's.
pub fn is_balanced<n>(
  points: [Point<n>],
  cut: Cut<n>,
  capacity: CutCapacity,
  whole: Allowance,
) -> Bool {
  proved require weights.are_in_range(points) and capacity.below + capacity.above <= max_int
  claim result == is_within_both(points, cut, capacity, whole)

  total = weights.add_up(points)
  prove weights.weight_below(points, cut.axis, cut.position) <= total
  weight_below = points.sum(point => if cut.has_below(point.at) { point.weight } else { 0 })
  region = Allowance { ..whole, weight: total, capacity: capacity.below + capacity.above }
  region.allows(weight_below, capacity.below)
    and region.allows(total - weight_below, capacity.above)
    and whole.allows(weight_below, capacity.below)
    and whole.allows(total - weight_below, capacity.above)
}

// Whether a side with this weight and capacity is within the tolerance of its share.
fn Allowance.allows(self, weight: Weight, capacity: Capacity) -> Bool {
  claim result == @covers(weight, capacity)

  // Both amounts are times the allowance's capacity.
  share = i128(@weight) * capacity
  is_at_most(i128(weight) * @capacity - share, @tolerance, share)
}

// Whether an amount is at most a percentage of a base. The base is divided first, so that the
// product only overflows if it's more than any amount.
fn is_at_most(amount: i128, percent: Percent, base: i128) -> Bool {
  require base >= 0
  claim result == (100 * amount <= base * percent)

  (hundreds, rest) = (base / 100, base % 100)
  prove base * percent == 100 * (hundreds * percent) + rest * percent
  most = hundreds.checked_mul(percent) else return true
  amount <= most or amount - most <= rest * percent / 100
}

// Returns the position that divides a region's length by capacity. A side of the cut that has any
// capacity gets some of it, if there's enough to go around. A length of 1 goes to the side with
// more capacity, or below if they're equal.
pub fn proportional_position<n>(region: Region<n>, axis: Size, capacity: CutCapacity) -> Int {
  require axis < n
  claim divides_by_capacity(region, axis, result, capacity)

  if far_position(capacity) is some(position) { return position }
  length = space.side_length(region, axis)
  if length <= 0 { return region.low[axis] }
  if length == 1 {
    return if capacity.below >= capacity.above { region.high[axis] } else { region.low[axis] }
  }

  part =
    length.mul_div(capacity.below, i128(capacity.below) + capacity.above, :half_even) else never
  Int(region.low[axis] + max(1, min(part, length - 1)))
}

// Returns where a cut has to be to shut out its idle side, or none if both sides have capacity.
fn far_position(capacity: CutCapacity) -> Int? {
  if capacity.below == 0 { min_int } else if capacity.above == 0 { max_int } else { none }
}

// The claims above are written in terms of these definitions.

// The busier side's weight divided by its capacity, times both capacities. If just one side has no
// capacity, this is 0 where that side has no weight, and more anywhere else.
pub spec fn peak_busyness<n>(
  points: [Point<n>],
  axis: Int,
  position: Int,
  capacity: CutCapacity,
) -> Int {
  require 0 <= axis < n

  weight = weights.weight_below(points, axis, position)
  max(weight * capacity.above, (weights.total_weight(points) - weight) * capacity.below)
}

// No position on the cut's axis leaves the busier side less busy.
pub spec fn is_best<n>(
  points: [Point<n>],
  axis: Int,
  position: Int,
  capacity: CutCapacity,
) -> Bool {
  require 0 <= axis < n

  every other: Int {
    peak_busyness(points, axis, position, capacity) <= peak_busyness(points, axis, other, capacity)
  }
}

// No position that balances as well is nearer to the preferred one.
pub spec fn is_nearest<n>(
  points: [Point<n>],
  axis: Int,
  position: Int,
  capacity: CutCapacity,
  preferred: Int,
) -> Bool {
  require 0 <= axis < n

  every other: Int {
    if peak_busyness(points, axis, other, capacity)
        <= peak_busyness(points, axis, position, capacity) {
      distance(position, preferred) <= distance(other, preferred)
    }
  }
}

// The position lies between the preferred one and any other that balances as well.
pub spec fn is_on_the_way<n>(
  points: [Point<n>],
  axis: Int,
  position: Int,
  capacity: CutCapacity,
  preferred: Int,
) -> Bool {
  require 0 <= axis < n

  every other: Int {
    if peak_busyness(points, axis, other, capacity)
        <= peak_busyness(points, axis, position, capacity) {
      min(preferred, other) <= position <= max(preferred, other)
    }
  }
}

// If both sides have capacity, no position that leaves room divides the side more nearly by it.
pub spec fn divides_by_capacity<n>(
  region: Region<n>,
  axis: Int,
  position: Int,
  capacity: CutCapacity,
) -> Bool {
  require 0 <= axis < n

  capacity.below == 0 or capacity.above == 0 or every other: Int {
    if leaves_room(region, axis, other) {
      leaves_room(region, axis, position)
        and disproportion(region, axis, position, capacity)
          <= disproportion(region, axis, other, capacity)
    }
  }
}

// Of the positions that balance the weight as well and leave room, the cut is the nearest to
// dividing the region's side by capacity. It leaves room itself, if any of them does.
pub spec fn shares_space<n>(
  points: [Point<n>],
  region: Region<n>,
  cut: Cut<n>,
  capacity: CutCapacity,
) -> Bool {
  capacity.below == 0 or capacity.above == 0 or every other: Int {
    if leaves_room(region, cut.axis, other)
        and peak_busyness(points, cut.axis, other, capacity)
          <= peak_busyness(points, cut.axis, cut.position, capacity) {
      leaves_room(region, cut.axis, cut.position)
        and disproportion(region, cut.axis, cut.position, capacity)
          <= disproportion(region, cut.axis, other, capacity)
    }
  }
}

// A cut here is in the region, and gives each side some of it if there's enough to go around.
spec fn leaves_room<n>(region: Region<n>, axis: Int, position: Int) -> Bool {
  require 0 <= axis < n

  (low, high) = (region.low[axis], region.high[axis])
  if high - low >= 2 { low < position < high } else { low <= position <= high }
}

// How far the length below a position is from its share, times the capacity of both sides.
spec fn disproportion<n>(
  region: Region<n>,
  axis: Int,
  position: Int,
  capacity: CutCapacity,
) -> Int {
  require 0 <= axis < n

  (low, high) = (region.low[axis], region.high[axis])
  distance((position - low) * (capacity.below + capacity.above), (high - low) * capacity.below)
}

pub spec fn is_within_both<n>(
  points: [Point<n>],
  cut: Cut<n>,
  capacity: CutCapacity,
  allowance: Allowance,
) -> Bool {
  is_within_region(points, cut, capacity, allowance.tolerance)
    and is_within_whole(points, cut, capacity, allowance)
}

// Each side has at most 100 + tolerance percent of its share of the region's weight.
pub spec fn is_within_region<n>(
  points: [Point<n>],
  cut: Cut<n>,
  capacity: CutCapacity,
  tolerance: Int,
) -> Bool {
  total = weights.total_weight(points)
  weight = weights.weight_below(points, cut.axis, cut.position)
  100 * weight * (capacity.below + capacity.above) <= (100 + tolerance) * total * capacity.below
    and 100 * (total - weight) * (capacity.below + capacity.above)
      <= (100 + tolerance) * total * capacity.above
}

// Each side has at most 100 + tolerance percent of its share of the whole box's weight.
spec fn is_within_whole<n>(
  points: [Point<n>],
  cut: Cut<n>,
  capacity: CutCapacity,
  allowance: Allowance,
) -> Bool {
  weight = weights.weight_below(points, cut.axis, cut.position)
  allowance.covers(weight, capacity.below)
    and allowance.covers(weights.total_weight(points) - weight, capacity.above)
}

spec fn Allowance.covers(self, weight: Int, capacity: Int) -> Bool {
  100 * weight * @capacity <= (100 + @tolerance) * @weight * capacity
}

// If any position on its axis is within the tolerance of either share, so is the cut.
pub spec fn is_least_over<n>(
  points: [Point<n>],
  cut: Cut<n>,
  capacity: CutCapacity,
  allowance: Allowance,
) -> Bool {
  every other: Cut<n> {
    if other.axis == cut.axis {
      (is_within_region(points, cut, capacity, allowance.tolerance)
          or not is_within_region(points, other, capacity, allowance.tolerance))
        and (is_within_whole(points, cut, capacity, allowance)
          or not is_within_whole(points, other, capacity, allowance))
    }
  }
}

spec fn distance(a: Int, b: Int) -> Int { max(a - b, b - a) }
