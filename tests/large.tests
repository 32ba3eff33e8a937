// Tries what the model is too slow for: huge numbers, and many points.
import bisect { Capacity, Percent, Point, Region, Weight }
import random

const everywhere = Region<2> { low: [Int.min_value(); 2], high: [Int.max_value(); 2] }

// Scaling every weight, or every capacity, changes no ratio, so it can't change any cut.
test "the largest weights and capacities give the same cells as small ones" (
  spots: List<([Int; 2], [Int; 2], u8)>,
  others: List<u8>,
  newcomers: List<u8>,
  tolerance: Percent,
) {
  inside = spots.filter(((from, to, _)) => everywhere.contains(from) and everywhere.contains(to))
  before = inside.map(((at, _, weight)) => Point<2> { at, weight })
  after = inside.map(((_, at, weight)) => Point<2> { at, weight })
  var capacities: List<Capacity> = others.map(capacity => Capacity(capacity))
  capacities.push(1)

  weight_scale = Int.max_value() / max(before.sum(point => point.weight), 1)
  capacity_scale = Int.max_value() / capacities.sum()
  heavy_before = before.map(point => Point { ..point, weight: point.weight * weight_scale })
  heavy_after = after.map(point => Point { ..point, weight: point.weight * weight_scale })

  var small = bisect.divide(everywhere, before, capacities)
  var large = bisect.divide(
    everywhere,
    heavy_before,
    capacities.map(capacity => Capacity(capacity * capacity_scale)),
  )
  expect large.cells() == small.cells()

  var small_owners = small.owners(before), large_owners = large.owners(heavy_before)
  expect large.rebalance(heavy_after, edit large_owners, tolerance)
    == small.rebalance(after, edit small_owners, tolerance)
  expect large.cells() == small.cells()

  next = newcomers.map(capacity => Capacity(capacity)) + [1]
  heavy_next = next.map(capacity => Capacity(capacity * (Int.max_value() / next.sum())))
  expect large.change_workers(heavy_next, heavy_before, edit large_owners, tolerance)
    == small.change_workers(next, before, edit small_owners, tolerance)
  expect large.cells() == small.cells()
}

// How far each worker's load is over its share of the whole, times the capacity of them all.
fn surpluses(points: [Point<2>], owners: [Size], capacities: [Capacity]) -> List<Int> {
  var loads = capacities.map(_ => 0)
  for index, point in points { loads[owners[index]] += point.weight }
  (total, capacity) = (loads.sum(), capacities.sum())
  List.filled_by(loads.size, worker => loads[worker] * capacity - total * capacities[worker])
}

// Whether every worker's load is within some slack of its share of the whole.
fn is_fair(points: [Point<2>], owners: [Size], capacities: [Capacity], slack: Weight) -> Bool {
  surpluses(points, owners, capacities).all(surplus => surplus.abs() <= slack * capacities.sum())
}

test "every worker gets its share of a crowd, before and after it moves" {
  var rng = random.new(7)
  var points = List.filled_by(20_000, _ => {
    spread = 1 << (30 + rng.below(30))
    Point<2> { at: [rng.below(spread), rng.below(spread)], weight: 1 + rng.below(5) }
  })

  capacities: List<Capacity> = List.filled_by(37, worker => 2 + worker % 3)
  var layout = bisect.divide(everywhere, points, capacities), owners = layout.owners(points)
  expect is_fair(points, owners, capacities, 2 * 5)

  for edit point in points { point.at = [point.at[1] / 3, -point.at[0]] }
  _ = layout.rebalance(points, edit owners, tolerance: 0)
  expect is_fair(points, owners, capacities, 2 * 5)
}

// If no two points are level on any axis, a best cut misses by a part of the heaviest point. A side
// is over by at most its own part of the region's capacity, and under by at most the other side's
// part, so by half a point if they're equal. Its workers bear that miss by their capacities.
fn expect_near_shares(
  points: [Point<2>],
  owners: [Size],
  capacities: [Capacity],
  heaviest: Weight,
) {
  for worker, surplus in surpluses(points, owners, capacities) {
    scale = heaviest * capacities[worker] * capacities.sum()
    var first = 0, end = capacities.size, most_over = 0, most_under = 0
    while end - first > 1 and capacities[worker] > 0 {
      both = capacities[first..end].sum()
      middle = (first + end).ceil_div(2)
      if worker < middle { end = middle } else { first = middle }
      own = capacities[first..end].sum()
      most_over += scale.ceil_div(both)
      most_under += (scale * (both - own)).ceil_div(both * own)
    }

    expect -most_under <= surplus <= most_over
  }
}

test "no worker is off its share by more than its part of a point for each cut" (seed: u64) {
  var rng = random.new(seed)
  var capacities: List<Capacity> =
    List.filled_by(1 + rng.below(40), _ => rng.below(1 << rng.below(12)))
  capacities[rng.below(capacities.size)] += 1
  heaviest = 1 + rng.below(20)
  count = rng.below(1000)

  var points = crowd(count, heaviest, edit rng)
  var layout = bisect.divide(everywhere, points, capacities), owners = layout.owners(points)
  expect_near_shares(points, owners, capacities, heaviest)

  points = crowd(count, heaviest, edit rng)
  _ = layout.rebalance(points, edit owners, tolerance: 0)
  expect_near_shares(points, owners, capacities, heaviest)
}

// The low digits of each coordinate are the point's index, so no two points are level.
fn crowd(count: Size, heaviest: Weight, edit rng: random.Rng) -> List<Point<2>> {
  List.filled_by(count, index => {
    spread = 1 << rng.below(40)
    at = [rng.below(spread) * count + index, rng.below(spread) * count + index]
    Point { at, weight: 1 + rng.below(heaviest) }
  })
}

test "one worker joining 64 moves about a twentieth of the points" {
  var rng = random.new(1)
  box = Region<2> { low: [0, 0], high: [1_000_000, 1_000_000] }
  points =
    List.filled_by(10_000, _ => Point<2> { at: [rng.below(1_000_000), rng.below(1_000_000)] })
  var layout = bisect.divide(box, points, [1; 64]), owners = layout.owners(points)
  expect layout.change_workers([1; 65], points, edit owners).size <= points.size * 6 / 100

  // The joiner has more than four fifths of its share.
  expect owners.count(owner => owner == 64) > points.size / 65 * 4 / 5
}
