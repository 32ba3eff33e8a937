// Where one cut belongs. Shares are compared by cross-multiplying in i128, so nothing is rounded.
import ./space { Cut, Point, Region }
import ./weights

pub type Capacity = Int where it >= 0
pub type Percent = Int where it >= 0

// The total capacity of the workers on each side of a cut.
pub data Shares { below: Capacity, above: Capacity }

// Returns the position on an axis that best matches the shares. If several do, it's the one nearest
// to the preferred position.
pub fn best_position<n>(points: [Point<n>], axis: Size, shares: Shares, preferred: Int) -> Int {
  require axis < n

  total = points.sum(point => point.weight)
  capacity = i128(shares.below) + shares.above
  if total == 0 or capacity == 0 { return preferred }

  // The weight below a cut reaches its share as the cut passes the pivot. So the best cuts are
  // those in the gap just before it, or just after it, or both.
  fair_weight = Int(i128(total) * shares.below / capacity)
  pivot = weights.quantile(points, axis, min(fair_weight, total - 1))
  near = weights.surroundings(points, axis, pivot)
  shortfall = -surplus(near.weight_before, total, shares)
  excess = surplus(near.weight_through, total, shares)
  first = if shortfall <= excess { near.gap_start } else { pivot + 1 }
  last = if excess <= shortfall { near.gap_end } else { pivot }
  preferred.clamp(first, last)
}

// Whether neither side of a cut is over its share of the weight by more than the tolerance.
pub fn is_balanced<n>(points: [Point<n>], cut: Cut<n>, shares: Shares, tolerance: Percent) -> Bool {
  total = points.sum(point => point.weight)
  weight_below = points.sum(point => if cut.has_below(point.at) { point.weight } else { 0 })
  excess = surplus(weight_below, total, shares)
  heavier_share = i128(total) * if excess > 0 { shares.below } else { shares.above }

  // An allowance that's too large for an i128 is more than any excess.
  allowance = heavier_share.mul_div(tolerance, 100, :floor) else return true
  excess.abs() <= allowance
}

// Returns how far the weight below a cut is over its share, times the capacity of both sides.
fn surplus(weight_below: Int, total: Int, shares: Shares) -> i128 {
  i128(weight_below) * shares.above - i128(total - weight_below) * shares.below
}

// Returns the position that divides a region's side in proportion to the shares. A side that has
// any capacity gets some of it, if there's enough to go around.
pub fn proportional_position<n>(region: Region<n>, axis: Size, shares: Shares) -> Int {
  require axis < n

  length = space.side(region, axis)
  if shares.below == 0 or length <= 0 { return region.low[axis] }
  if shares.above == 0 { return region.high[axis] }
  part = length.mul_div(shares.below, i128(shares.below) + shares.above, :half_even) else never
  Int(region.low[axis] + max(1, min(part, length - 1)))
}
