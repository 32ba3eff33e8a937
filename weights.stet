// How the weight of some points lies along one axis.
part proofs/weights

import ./space { Point, max_int }

const digit_bits = 8
const bucket_count = 1 << digit_bits

pub fn add_up<n>(points: [Point<n>]) -> Int {
  proved require total_weight(points) <= max_int
  claim result == total_weight(points)

  points.sum(point => point.weight)
}

// Returns the coordinate at which the running weight along an axis first passes the limit, which
// has to be less than the total. This is a radix selection: each pass over the points finds the
// next digit of the answer. So it takes at most eight, however the points are ordered or crowded.
pub fn quantile<n>(points: [Point<n>], axis: Size, limit: Int) -> Int {
  require axis < n
  proved require 0 <= limit < total_weight(points) <= max_int
  claim weight_below(points, axis, result) <= limit < weight_below(points, axis, result + 1)

  (least, greatest) = extent(points, axis)
  var start = least, before = 0
  var shift = max(u64(i128(greatest) - least).bit_width() - digit_bits, 0)
  loop {
    invariant before == weight_below(points, axis, start)

    // The answer is in one of this pass's buckets.
    invariant before <= limit < weight_below(points, axis, start + (bucket_count << shift))
    decreases shift

    buckets = histogram(points, axis, start, shift)
    var bucket = 0
    while before + buckets[bucket] <= limit {
      invariant before == weight_below(points, axis, start + (bucket << shift)) and before <= limit
      decreases bucket_count - bucket

      before += buckets[bucket]
      bucket += 1
    }

    start = Int(i128(start) + (u64(bucket) << shift))
    if shift == 0 { return start }
    shift = max(shift - digit_bits, 0)
  }
}

// Returns the least and the greatest coordinate.
fn extent<n>(points: [Point<n>], axis: Size) -> (Int, Int) {
  require axis < n
  claim every point in points { result.0 <= point.at[axis] <= result.1 }

  var least = Int.max_value(), greatest = Int.min_value()
  for point in points {
    least = min(least, point.at[axis])
    greatest = max(greatest, point.at[axis])
  }

  (least, greatest)
}

// Returns the weights in a row of buckets that begins at start. Each is 1 << shift positions wide.
fn histogram<n>(points: [Point<n>], axis: Size, start: Int, shift: Int) -> [Int; bucket_count] {
  require axis < n, 0 <= shift <= 64 - digit_bits
  proved require total_weight(points) <= max_int
  claim are_buckets(result, points, axis, start, shift)

  var buckets = [0; bucket_count]
  for index, point in points {
    invariant are_buckets(buckets, points[..index], axis, start, shift)

    // The distance from start fits a u64. It wraps for a point before start, which is left out.
    x = point.at[axis]
    bucket = (u64.wrap(x) -% u64.wrap(start)) >> shift
    if bucket < bucket_count and x >= start { buckets[Int(bucket)] += point.weight }
  }

  buckets
}

// The weight on each side of a coordinate, and the weightless gaps beside it. A cut anywhere from
// gap_start to the coordinate has weight_before below it, and one after that, up to and including
// gap_end, has weight_through.
pub data Surroundings { weight_before: Int, weight_through: Int, gap_start: Int, gap_end: Int }

pub fn surroundings<n>(points: [Point<n>], axis: Size, pivot: Int) -> Surroundings {
  require axis < n
  proved require total_weight(points) <= max_int
  claim are_surroundings(result, points, axis, pivot)

  var weight_before = 0, weight_through = 0, gap_start = Int.min_value(), gap_end = Int.max_value()
  for index, point in points {
    invariant are_surroundings(
      Surroundings { weight_before, weight_through, gap_start, gap_end },
      points[..index],
      axis,
      pivot,
    )

    if point.weight == 0 { continue }
    x = point.at[axis]
    weight_before += if x < pivot { point.weight } else { 0 }
    weight_through += if x <= pivot { point.weight } else { 0 }
    gap_start = max(gap_start, if x < pivot { x + 1 } else { Int.min_value() })
    gap_end = min(gap_end, if x > pivot { x } else { Int.max_value() })
  }

  Surroundings { weight_before, weight_through, gap_start, gap_end }
}

// The weights add up to an Int, and there's room for a cut above every point.
pub spec fn are_in_range<n>(points: [Point<n>]) -> Bool {
  total_weight(points) <= max_int and every point in points {
    every axis in 0..n { point.at[axis] < max_int }
  }
}

pub spec fn total_weight<n>(points: [Point<n>]) -> Int {
  claim result >= 0

  points.sum(point => point.weight)
}

pub spec fn weight_below<n>(points: [Point<n>], axis: Int, position: Int) -> Int {
  require 0 <= axis < n
  claim 0 <= result <= total_weight(points)

  points.sum(point => if point.at[axis] < position { point.weight } else { 0 })
}

spec fn are_buckets<n>(
  buckets: [Int; bucket_count],
  points: [Point<n>],
  axis: Int,
  start: Int,
  shift: Int,
) -> Bool {
  require 0 <= axis < n, 0 <= shift < 64

  every bucket in 0..bucket_count {
    buckets[bucket]
      == weight_below(points, axis, start + ((bucket + 1) << shift))
        - weight_below(points, axis, start + (bucket << shift))
  }
}

pub spec fn are_surroundings<n>(
  near: Surroundings,
  points: [Point<n>],
  axis: Int,
  pivot: Int,
) -> Bool {
  require 0 <= axis < n

  near.gap_start <= pivot <= near.gap_end
    and near.weight_before == weight_below(points, axis, pivot)
    and near.weight_through == weight_below(points, axis, pivot + 1)
    and every position: Int {
      if position <= pivot {
        (weight_below(points, axis, position) == near.weight_before) == (near.gap_start <= position)
      } else {
        (weight_below(points, axis, position) == near.weight_through) == (position <= near.gap_end)
      }
    }
}
