// The products that best_position's proof needs, each on its own so that the search stays short.
part of balance

// The share lies between the weight before the pivot and the weight through it.
proof fn pivot_straddles_share(before: Int, through: Int, total: Int, shares: Shares, fair: Int) {
  require total > 0, shares.below + shares.above > 0
  require fair == total * shares.below / (shares.below + shares.above)
  require before <= min(fair, total - 1) < through
  claim before * (shares.below + shares.above) <= total * shares.below
  claim total * shares.below <= through * (shares.below + shares.above)
}

// Away from the pivot, any weight that a cut passes makes it worse.
proof fn imbalance_grows<n>(points: [Point<n>], axis: Int, pivot: Int, other: Int, shares: Shares) {
  require 0 <= axis < n, shares.below + shares.above > 0

  spec capacity = shares.below + shares.above
  spec weight = weights.weight_below(points, axis, other)
  spec before = weights.weight_below(points, axis, pivot)
  spec through = weights.weight_below(points, axis, pivot + 1)
  claim if other <= pivot { weight == before or weight * capacity < before * capacity }
  claim if other > pivot { weight == through or weight * capacity > through * capacity }
}
