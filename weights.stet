// How the weight of some points lies along one axis.
import ./space { Point }

const digit_bits = 8
const bucket_count = 1 << digit_bits

// Returns the coordinate at which the running weight along an axis first passes the limit, which
// has to be less than the total. This is a radix selection: each pass over the points finds the
// next digit of the answer. So it takes at most eight, however the points are ordered or crowded.
pub fn quantile<n>(points: [Point<n>], axis: Size, limit: Int) -> Int {
  require axis < n

  (least, greatest) = extent(points, axis)
  var start = least, before = 0
  var shift = max(u64(i128(greatest) - least).bit_width() - digit_bits, 0)
  loop {
    buckets = histogram(points, axis, start, shift)
    var bucket = 0
    while before + buckets[bucket] <= limit {
      before += buckets[bucket]
      bucket += 1
    }

    start = Int(i128(start) + (u64(bucket) << shift))
    if shift == 0 { return start }
    shift = max(shift - digit_bits, 0)
  }
}

// Returns the least and the greatest coordinate.
fn extent<n>(points: [Point<n>], axis: Size) -> (Int, Int) {
  require axis < n

  var least = Int.max_value(), greatest = Int.min_value()
  for point in points {
    least = min(least, point.at[axis])
    greatest = max(greatest, point.at[axis])
  }

  (least, greatest)
}

// Returns the weights in a row of buckets that begins at start. Each is 1 << shift positions wide.
fn histogram<n>(points: [Point<n>], axis: Size, start: Int, shift: Int) -> [Int; bucket_count] {
  require axis < n, 0 <= shift <= 64 - digit_bits

  var buckets = [0; bucket_count]
  for point in points {
    // The distance from start fits a u64. It wraps for a point before start, which is left out.
    x = point.at[axis]
    bucket = (u64.wrap(x) -% u64.wrap(start)) >> shift
    if bucket < bucket_count and x >= start { buckets[Int(bucket)] += point.weight }
  }

  buckets
}

// The weight on each side of a coordinate, and the weightless gaps beside it. A cut anywhere from
// gap_start to the coordinate has weight_before below it, and one after that, up to and including
// gap_end, has weight_through.
pub data Surroundings { weight_before: Int, weight_through: Int, gap_start: Int, gap_end: Int }

pub fn surroundings<n>(points: [Point<n>], axis: Size, pivot: Int) -> Surroundings {
  require axis < n

  var weight_before = 0, weight_through = 0, gap_start = Int.min_value(), gap_end = Int.max_value()
  for point in points {
    if point.weight == 0 { continue }
    x = point.at[axis]
    weight_before += if x < pivot { point.weight } else { 0 }
    weight_through += if x <= pivot { point.weight } else { 0 }
    gap_start = max(gap_start, if x < pivot { x + 1 } else { Int.min_value() })
    gap_end = min(gap_end, if x > pivot { x } else { Int.max_value() })
  }

  Surroundings { weight_before, weight_through, gap_start, gap_end }
}
