// Lemmas about where one cut belongs. Each fact about products stands alone so that the search
// stays short, since a program that imports the package has to find these proofs again.
part of balance

// If a side has no capacity, a cut that's beyond every point gives it no weight.
pub proof fn far_cut_is_exact<n>(points: [Point<n>], cut: Cut<n>, shares: Shares) {
  require weights.are_in_range(points)

  spec is_far = (shares.below == 0 and cut.position == weights.min_int)
    or (shares.above == 0 and cut.position == weights.max_int)
  claim if is_far {
    peak_busyness(points, cut.axis, cut.position, shares.below, shares.above) == 0
  }
}

pub proof fn best_is_least_over<n>(
  points: [Point<n>],
  cut: Cut<n>,
  below: Int,
  above: Int,
  allowance: Allowance,
) {
  require below >= 0, above >= 0
  claim if is_best(points, cut.axis, cut.position, below, above) {
    is_least_over(points, cut, below, above, allowance)
  }

  if not is_best(points, cut.axis, cut.position, below, above) { return }
  total = weights.total_weight(points)
  weight = weights.weight_below(points, cut.axis, cut.position)
  percent = 100 + allowance.tolerance
  prove every other: Cut<n> {
    if other.axis == cut.axis
        and is_within_region(points, other, below, above, allowance.tolerance) {
      is_within_region(points, cut, below, above, allowance.tolerance)
    }
  } by {
    calmer_split_fits(
      total,
      weight,
      weights.weight_below(points, other.axis, other.position),
      below,
      above,
      100 * (below + above),
      percent * total,
    )
  }

  prove every other: Cut<n> {
    if other.axis == cut.axis and is_within_whole(points, other, below, above, allowance) {
      is_within_whole(points, cut, below, above, allowance)
    }
  } by {
    calmer_split_fits(
      total,
      weight,
      weights.weight_below(points, other.axis, other.position),
      below,
      above,
      100 * allowance.capacity,
      percent * allowance.weight,
    )
  }
}

// If one split of a total keeps each side's busyness within limit / scale, so does any split whose
// busier side is no busier. A split is known by its weight below the cut.
proof fn calmer_split_fits(
  total: Int,
  calm: Int,
  busy: Int,
  below: Int,
  above: Int,
  scale: Int,
  limit: Int,
) {
  require 0 <= calm <= total, 0 <= busy <= total, below >= 0, above >= 0, scale >= 0, limit >= 0
  require max(calm * above, (total - calm) * below) <= max(busy * above, (total - busy) * below)
  require busy * scale <= limit * below, (total - busy) * scale <= limit * above
  claim calm * scale <= limit * below and (total - calm) * scale <= limit * above
}

// The space is shared less fairly with every step away from the preferred position.
pub proof fn best_shares_space<n>(
  points: [Point<n>],
  region: Region<n>,
  cut: Cut<n>,
  shares: Shares,
  preferred: Int,
) {
  require divides_by_capacity(region, cut.axis, preferred, shares)
  require is_on_the_way(points, cut.axis, cut.position, shares, preferred)
  claim shares_space(points, region, cut, shares.below, shares.above)
}

// A cut between two positions is no worse than the worse of them.
pub proof fn no_peak_between<n>(
  points: [Point<n>],
  cut: Cut<n>,
  low: Int,
  high: Int,
  below: Int,
  above: Int,
) {
  require below >= 0, above >= 0

  spec peak = peak_busyness(points, cut.axis, cut.position, below, above)
  claim if low <= cut.position <= high {
    peak <= peak_busyness(points, cut.axis, low, below, above)
      or peak <= peak_busyness(points, cut.axis, high, below, above)
  }
}
