// Measures what a tolerance costs and saves, with 64 equal workers. README.md quotes the results.
import bisect { Percent, Point, Region }
import random

const side = 1_000_000
const flock_count = 8
const worker_count = 64
const steps = 100

type Motion = drifting | noisy_weights

fn measure(motion: Motion, tolerance: Percent) {
  var rng = random.new(1)
  centers =
    List.filled_by(flock_count, _ => [rng.between(300_000, 700_000), rng.between(300_000, 700_000)])
  speeds = List.filled_by(flock_count, _ => [rng.between(-2000, 2000), rng.between(-2000, 2000)])
  var points = List.filled_by(100_000, index => {
    var at = centers[index % flock_count]
    for edit x in at { x += rng.below(80_000) - rng.below(80_000) }
    Point<2> { at, weight: 10 }
  })

  var layout =
    bisect.divide(Region<2> { low: [0, 0], high: [side, side] }, points, [1; worker_count])
  var owners = layout.owners(points), moved = 0, peak = 0.0
  for _ in 0..steps {
    for index, edit point in points {
      match motion {
        :drifting => for axis in 0..2 { point.at[axis] += speeds[index % flock_count][axis] }
        :noisy_weights => point.weight = rng.between(5, 15)
      }
    }

    moved += layout.rebalance(points, edit owners, tolerance).size
    var loads = [0; worker_count]
    for index, point in points { loads[owners[index]] += point.weight }
    peak = max(peak, F64((loads.max() else never) * worker_count) / F64(loads.sum()))
  }

  migrating = (F64(100 * moved) / F64(steps * points.size)).to_fixed(1)
  over = (100.0 * (peak - 1.0)).to_fixed(1)
  Console.print("{motion} at {tolerance}: {migrating}% migrate each step, busiest {over}% over")
}

fn main() {
  for motion in Motion.all {
    for tolerance in [0, 1, 5, 20] { measure(motion, tolerance) }
  }
}
