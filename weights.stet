// How the weight of some points lies along one axis.
import ./space { Point }

const digit_bits = 8
const bucket_count = 1 << digit_bits

// Returns the coordinate at which the running weight along an axis first passes the limit, which
// has to be less than the total. This is a radix selection: each pass over the points finds the
// next digit of the answer. So it takes at most eight, however the points are ordered or crowded.
pub fn quantile<n>(points: [Point<n>], axis: Size, limit: Int) -> Int {
  require axis < n

  (least, greatest) = extent(points, axis)
  var start = least, before = 0
  var shift = max(u64(i128(greatest) - least).bit_width() - digit_bits, 0)
  loop {
    buckets = histogram(points, axis, start, shift)
    var bucket = 0
    while before + buckets[bucket] <= limit {
      before += buckets[bucket]
      bucket += 1
    }

    start = Int(i128(start) + (u64(bucket) << shift))
    if shift == 0 { return start }
    shift = max(shift - digit_bits, 0)
  }
}

// Returns the least and the greatest coordinate.
fn extent<n>(points: [Point<n>], axis: Size) -> (Int, Int) {
  require axis < n

  var least = Int.max_value(), greatest = Int.min_value()
  for point in points {
    least = min(least, point.at[axis])
    greatest = max(greatest, point.at[axis])
  }

  (least, greatest)
}

// Returns the weights in a row of buckets that begins at start. Each is 1 << shift positions wide.
fn histogram<n>(points: [Point<n>], axis: Size, start: Int, shift: Int) -> [Int; bucket_count] {
  require axis < n, 0 <= shift <= 64 - digit_bits

  var buckets = [0; bucket_count]
  for point in points {
    bucket = (i128(point.at[axis]) - start) >> shift
    if 0 <= bucket < bucket_count { buckets[Int(bucket)] += point.weight }
  }

  buckets
}
