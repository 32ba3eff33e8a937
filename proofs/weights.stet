// A lemma about the weight below a position. Nothing calls it, since `about` has the prover apply
// it.
part of weights

pub proof fn weight_only_grows<n>(points: [Point<n>], axis: Int, low: Int, high: Int) {
  require 0 <= axis < n

  about weight_below(points, axis, low), weight_below(points, axis, high)
  claim if low <= high {
    weight_below(points, axis, low) <= weight_below(points, axis, high)
  }
}
