// Lemmas about where one cut belongs. Each fact about products stands alone so that the search
// stays short, since a program that imports the package has to find these proofs again.
part of balance

// A far cut gives its idle side no weight.
pub proof fn far_cut_is_exact<n>(points: [Point<n>], cut: Cut<n>, capacity: CutCapacity) {
  require weights.are_in_range(points)

  spec is_far = (capacity.below == 0 and cut.position == min_int)
    or (capacity.above == 0 and cut.position == max_int)
  claim if is_far { peak_busyness(points, cut.axis, cut.position, capacity) == 0 }
}

// A best cut overloads no side needlessly: it's within every tolerance that any cut on its axis is.
// The tolerance isn't defined by busyness, so this would catch a mistake in that.
pub proof fn best_is_least_over<n>(
  points: [Point<n>],
  cut: Cut<n>,
  capacity: CutCapacity,
  allowance: Allowance,
) {
  claim if is_best(points, cut.axis, cut.position, capacity) {
    is_least_over(points, cut, capacity, allowance)
  }

  if not is_best(points, cut.axis, cut.position, capacity) { return }
  total = weights.total_weight(points)
  weight = weights.weight_below(points, cut.axis, cut.position)
  percent = 100 + allowance.tolerance
  prove every other: Cut<n> {
    if other.axis == cut.axis and is_within_region(points, other, capacity, allowance.tolerance) {
      is_within_region(points, cut, capacity, allowance.tolerance)
    }
  } by {
    calmer_split_fits(
      total,
      weight,
      weights.weight_below(points, other.axis, other.position),
      capacity,
      100 * (capacity.below + capacity.above),
      percent * total,
    )
  }

  prove every other: Cut<n> {
    if other.axis == cut.axis and is_within_whole(points, other, capacity, allowance) {
      is_within_whole(points, cut, capacity, allowance)
    }
  } by {
    calmer_split_fits(
      total,
      weight,
      weights.weight_below(points, other.axis, other.position),
      capacity,
      100 * allowance.capacity,
      percent * allowance.weight,
    )
  }
}

// If one split of a total keeps each side's busyness within limit / scale, so does any split whose
// busier side is no busier. A split is known by its weight below the cut.
proof fn calmer_split_fits(
  total: Int,
  calm: Int,
  busy: Int,
  capacity: CutCapacity,
  scale: Int,
  limit: Int,
) {
  require 0 <= calm <= total, 0 <= busy <= total, scale >= 0, limit >= 0
  require max(calm * capacity.above, (total - calm) * capacity.below)
    <= max(busy * capacity.above, (total - busy) * capacity.below)
  require busy * scale <= limit * capacity.below, (total - busy) * scale <= limit * capacity.above
  claim calm * scale <= limit * capacity.below and (total - calm) * scale <= limit * capacity.above
}

// The space is shared less fairly with every step away from the preferred position.
pub proof fn best_shares_space<n>(
  points: [Point<n>],
  region: Region<n>,
  cut: Cut<n>,
  capacity: CutCapacity,
  preferred: Int,
) {
  require divides_by_capacity(region, cut.axis, preferred, capacity)
  require is_on_the_way(points, cut.axis, cut.position, capacity, preferred)
  claim shares_space(points, region, cut, capacity)
}

// A cut between two positions is no worse than the worse of them.
pub proof fn no_peak_between<n>(
  points: [Point<n>],
  cut: Cut<n>,
  low: Int,
  high: Int,
  capacity: CutCapacity,
) {
  spec peak = peak_busyness(points, cut.axis, cut.position, capacity)
  claim if low <= cut.position <= high {
    peak <= peak_busyness(points, cut.axis, low, capacity)
      or peak <= peak_busyness(points, cut.axis, high, capacity)
  }
}
