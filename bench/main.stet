// Times the package on crowded points. It takes a number of points and a number of workers.
import bisect { Capacity, Layout, Point, Region }
import bytes
import json
import random

const side = 1_000_000

fn crowds(count: Int, edit rng: random.Rng) -> List<Point<2>> {
  centers = List.filled_by(12, _ => [rng.below(side / 2), rng.below(side / 2)])
  List.filled_by(count, index => {
    center = centers[index % centers.size]
    spread = 1 + rng.below(side / 4)
    var at = center
    for edit x in at { x += side / 4 + rng.below(2 * spread) - spread }
    Point { at, weight: 1 + rng.below(9) }
  })
}

fn timed<T>(label: Str, work: fn() -> T fails bisect.Problem) -> T {
  start = Clock.monotonic()
  answer = work()
  Console.print("{label}: {(Clock.monotonic() - start).ms()} ms")
  answer
}

fn run(point_count: Size, worker_count: Size) {
  var rng = random.new(1), points = crowds(point_count, edit rng)
  box = Region<2> { low: [0, 0], high: [side, side] }
  capacities: List<Capacity> = List.filled_by(worker_count, worker => 1 + worker % 3)

  var layout = timed("divide", () => bisect.divide(box, points, capacities))
  var owners = timed("owners", () => layout.owners(points))
  links = timed("neighbors", () => List.filled_by(worker_count, worker => layout.neighbors(worker)))
  wrapped = timed("neighbors with both axes wrapping", () => {
    List.filled_by(worker_count, worker => layout.neighbors(worker, wraps: [true, true]))
  })

  layout = timed("writing and reading JSON", () => {
    json.try_decode<Layout<2>>(json.encode(layout)) else panic("every layout reads back")
  })

  layout = timed("writing and reading bytes", () => {
    bytes.try_decode<Layout<2>>(bytes.encode(layout)) else panic("every layout reads back")
  })

  still = timed("rebalance at rest", () => layout.rebalance(points, edit owners))

  for edit point in points {
    for edit x in point.at { x -= x / 100 }
  }

  moved = timed("rebalance after a drift", () => layout.rebalance(points, edit owners))

  Console.print("{links.sum(neighbors => neighbors.size) / 2} pairs of neighbors")
  Console.print("{wrapped.sum(neighbors => neighbors.size) / 2} pairs with wrapping")
  Console.print("{still.size} migrations at rest, and {moved.size} after the drift")

  changes = [
    ("one worker joins", capacities + [1]),
    ("it leaves", capacities),
    ("the workers double", capacities + capacities),
    ("the first half leave", capacities.map(_ => Capacity(0)) + capacities),
    ("all but one leave", [1]),
    ("they join again", capacities),
  ]
  for (label, next) in changes {
    migrations = timed(label, () => layout.change_workers(next, points, edit owners))
    Console.print("  {migrations.size} migrations")
  }
}

fn main() -> u8 {
  counts = Env.args().map(arg => Size.of(try arg.to_int()))
  [some(point_count), some(worker_count)] = counts else {
    Log.line("usage: bench POINTS WORKERS")
    return 2
  }

  run(point_count, worker_count)
  0
}
