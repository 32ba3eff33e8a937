// Where one cut belongs. Shares are compared by cross-multiplying in i128, so nothing is rounded.
part proofs/balance

import ./space { Cut, Point, Region, Weight }
import ./weights { max_int }

pub type Capacity = Int where it >= 0
pub type Percent = Int where it >= 0

// The total capacity of the workers on each side of a cut.
pub data Shares { below: Capacity, above: Capacity }

// A weight that's shared among some capacity, and how far a side of a cut may be over its share of
// it. A rebalance passes the whole box's allowance down to every cut.
pub data Allowance { tolerance: Percent, weight: Weight, capacity: Capacity }

// Returns the position on an axis where the busier side has the least weight for its capacity. If
// several tie, it's the one nearest to the preferred position.
pub fn best_position<n>(points: [Point<n>], axis: Size, shares: Shares, preferred: Int) -> Int {
  require axis < n
  proved require weights.are_in_range(points)
  claim is_best(points, axis, result, shares.below, shares.above)
  claim is_nearest(points, axis, result, shares.below, shares.above, preferred)
  claim is_on_the_way(points, axis, result, shares, preferred)

  total = weights.add_up(points)
  capacity = i128(shares.below) + shares.above
  if total == 0 or capacity == 0 { return preferred }

  // The weight below a cut reaches its share as the cut passes the pivot. So the best cuts are
  // those in the gap just before it, or just after it, or both.
  fair_weight = Int(i128(total) * shares.below / capacity)
  pivot = weights.quantile(points, axis, min(fair_weight, total - 1))
  near = weights.surroundings(points, axis, pivot)

  // The side that gets the pivot is the busier one. Each busyness is times both capacities.
  busyness_above = i128(total - near.weight_before) * shares.below
  busyness_below = i128(near.weight_through) * shares.above
  first = if busyness_above <= busyness_below { near.gap_start } else { pivot + 1 }
  last = if busyness_below <= busyness_above { near.gap_end } else { pivot }

  // The best positions are exactly those from first to last.
  spec least = min(busyness_above, busyness_below)
  prove every other: Int {
    peak = peak_busyness(points, axis, other, shares.below, shares.above)
    peak >= least and (peak == least) == (first <= other <= last)
  }

  preferred.clamp(first, last)
}

// Whether neither side of a cut is more than the tolerance over its share of the region's weight,
// or over its share of the whole box's.
pub fn is_balanced<n>(points: [Point<n>], cut: Cut<n>, shares: Shares, whole: Allowance) -> Bool {
  proved require weights.are_in_range(points) and shares.below + shares.above <= max_int
  claim result == is_within_both(points, cut, shares.below, shares.above, whole)

  total = weights.add_up(points)
  prove weights.weight_below(points, cut.axis, cut.position) <= total
  weight_below = points.sum(point => if cut.has_below(point.at) { point.weight } else { 0 })
  region = Allowance { ..whole, weight: total, capacity: shares.below + shares.above }
  region.allows(weight_below, shares.below)
    and region.allows(total - weight_below, shares.above)
    and whole.allows(weight_below, shares.below)
    and whole.allows(total - weight_below, shares.above)
}

// Whether a side with this weight and capacity is within the tolerance of its share.
fn Allowance.allows(self, weight: Weight, capacity: Capacity) -> Bool {
  claim result == @covers(weight, capacity)

  // Both amounts are times the allowance's capacity.
  share = i128(@weight) * capacity
  is_at_most(i128(weight) * @capacity - share, @tolerance, share)
}

// Whether an amount is at most a percentage of a base. The base is divided first, so that the
// product only overflows if it's more than any amount.
fn is_at_most(amount: i128, percent: Percent, base: i128) -> Bool {
  require base >= 0
  claim result == (100 * amount <= base * percent)

  (hundreds, rest) = (base / 100, base % 100)
  prove base * percent == 100 * (hundreds * percent) + rest * percent
  most = hundreds.checked_mul(percent) else return true
  amount <= most or amount - most <= rest * percent / 100
}

// Returns the position that divides a region's side in proportion to the shares. A side that has
// any capacity gets some of it, if there's enough to go around. A length of 1 goes to the larger
// share, or below if they're equal.
//
// If a side has no capacity, the cut goes beyond every box. On the region's edge it would leave
// that side empty only until a rebalance made the region larger.
pub fn proportional_position<n>(region: Region<n>, axis: Size, shares: Shares) -> Int {
  require axis < n
  claim divides_by_capacity(region, axis, result, shares)

  if shares.below == 0 { return Int.min_value() }
  if shares.above == 0 { return Int.max_value() }
  length = space.side(region, axis)
  if length <= 0 { return region.low[axis] }
  if length == 1 {
    return if shares.below >= shares.above { region.high[axis] } else { region.low[axis] }
  }

  part = length.mul_div(shares.below, i128(shares.below) + shares.above, :half_even) else never
  Int(region.low[axis] + max(1, min(part, length - 1)))
}

// The claims above are written in terms of these definitions. In each, below and above are the
// capacities on the two sides of the cut.

// The busier side's weight divided by its capacity, times both capacities. If just one side has no
// capacity, this is 0 where that side has no weight, and more anywhere else.
pub spec fn peak_busyness<n>(
  points: [Point<n>],
  axis: Int,
  position: Int,
  below: Int,
  above: Int,
) -> Int {
  require 0 <= axis < n

  weight = weights.weight_below(points, axis, position)
  max(weight * above, (weights.total_weight(points) - weight) * below)
}

// No position on the cut's axis leaves the busier side less busy.
pub spec fn is_best<n>(
  points: [Point<n>],
  axis: Int,
  position: Int,
  below: Int,
  above: Int,
) -> Bool {
  require 0 <= axis < n

  every other: Int {
    peak_busyness(points, axis, position, below, above)
      <= peak_busyness(points, axis, other, below, above)
  }
}

// No position that balances as well is nearer to the preferred one.
pub spec fn is_nearest<n>(
  points: [Point<n>],
  axis: Int,
  position: Int,
  below: Int,
  above: Int,
  preferred: Int,
) -> Bool {
  require 0 <= axis < n

  every other: Int {
    if peak_busyness(points, axis, other, below, above)
        <= peak_busyness(points, axis, position, below, above) {
      distance(position, preferred) <= distance(other, preferred)
    }
  }
}

// The position lies between the preferred one and any other that balances as well.
pub spec fn is_on_the_way<n>(
  points: [Point<n>],
  axis: Int,
  position: Int,
  shares: Shares,
  preferred: Int,
) -> Bool {
  require 0 <= axis < n

  every other: Int {
    if peak_busyness(points, axis, other, shares.below, shares.above)
        <= peak_busyness(points, axis, position, shares.below, shares.above) {
      min(preferred, other) <= position <= max(preferred, other)
    }
  }
}

// If both sides have capacity, no position that leaves room divides the side more nearly by it.
pub spec fn divides_by_capacity<n>(
  region: Region<n>,
  axis: Int,
  position: Int,
  shares: Shares,
) -> Bool {
  require 0 <= axis < n

  shares.below == 0 or shares.above == 0 or every other: Int {
    if leaves_room(region, axis, other) {
      leaves_room(region, axis, position)
        and disproportion(region, axis, position, shares.below, shares.above)
          <= disproportion(region, axis, other, shares.below, shares.above)
    }
  }
}

// Of the positions that balance the weight as well and leave room, the cut is the nearest to
// dividing the region's side by capacity. It leaves room itself, if any of them does.
pub spec fn shares_space<n>(
  points: [Point<n>],
  region: Region<n>,
  cut: Cut<n>,
  below: Int,
  above: Int,
) -> Bool {
  below == 0 or above == 0 or every other: Int {
    if leaves_room(region, cut.axis, other)
        and peak_busyness(points, cut.axis, other, below, above)
          <= peak_busyness(points, cut.axis, cut.position, below, above) {
      leaves_room(region, cut.axis, cut.position)
        and disproportion(region, cut.axis, cut.position, below, above)
          <= disproportion(region, cut.axis, other, below, above)
    }
  }
}

// A cut here is in the region, and gives each side some of it if there's enough to go around.
spec fn leaves_room<n>(region: Region<n>, axis: Int, position: Int) -> Bool {
  require 0 <= axis < n

  (low, high) = (region.low[axis], region.high[axis])
  if high - low >= 2 { low < position < high } else { low <= position <= high }
}

// How far the length below a position is from its share, times the capacity of both sides.
spec fn disproportion<n>(
  region: Region<n>,
  axis: Int,
  position: Int,
  below: Int,
  above: Int,
) -> Int {
  require 0 <= axis < n

  (low, high) = (region.low[axis], region.high[axis])
  distance((position - low) * (below + above), (high - low) * below)
}

pub spec fn is_within_both<n>(
  points: [Point<n>],
  cut: Cut<n>,
  below: Int,
  above: Int,
  allowance: Allowance,
) -> Bool {
  is_within_region(points, cut, below, above, allowance.tolerance)
    and is_within_whole(points, cut, below, above, allowance)
}

// Each side has at most 100 + tolerance percent of its share of the region's weight.
pub spec fn is_within_region<n>(
  points: [Point<n>],
  cut: Cut<n>,
  below: Int,
  above: Int,
  tolerance: Int,
) -> Bool {
  total = weights.total_weight(points)
  weight = weights.weight_below(points, cut.axis, cut.position)
  100 * weight * (below + above) <= (100 + tolerance) * total * below
    and 100 * (total - weight) * (below + above) <= (100 + tolerance) * total * above
}

// Each side has at most 100 + tolerance percent of its share of the whole box's weight.
spec fn is_within_whole<n>(
  points: [Point<n>],
  cut: Cut<n>,
  below: Int,
  above: Int,
  allowance: Allowance,
) -> Bool {
  weight = weights.weight_below(points, cut.axis, cut.position)
  allowance.covers(weight, below) and allowance.covers(weights.total_weight(points) - weight, above)
}

spec fn Allowance.covers(self, weight: Int, capacity: Int) -> Bool {
  100 * weight * @capacity <= (100 + @tolerance) * @weight * capacity
}

// If any position on its axis is within the tolerance of either share, so is the cut.
pub spec fn is_least_over<n>(
  points: [Point<n>],
  cut: Cut<n>,
  below: Int,
  above: Int,
  allowance: Allowance,
) -> Bool {
  every other: Cut<n> {
    if other.axis == cut.axis {
      (is_within_region(points, cut, below, above, allowance.tolerance)
          or not is_within_region(points, other, below, above, allowance.tolerance))
        and (is_within_whole(points, cut, below, above, allowance)
          or not is_within_whole(points, other, below, above, allowance))
    }
  }
}

spec fn distance(a: Int, b: Int) -> Int { max(a - b, b - a) }
