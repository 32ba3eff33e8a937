# bisect

A Stet package that cuts a box of weighted points into one compact cell per worker, and nudges the cuts as the points move. Use it to share out particles, markers or creatures that gather in crowds, where equal areas would be unequal work.

Add it with `stet add PATH/TO/THIS/FOLDER local/bisect`, and then:

```stet
import local/bisect { Point, Region }

fn main() {
  // A box includes its low edges, and not its high ones.
  box = Region<2> { low: [0, 0], high: [100, 60] }
  var points: List<Point<2>> = [
    Point { at: [10, 10] },
    Point { at: [20, 50] },
    Point { at: [30, 20] },
    Point { at: [90, 40], weight: 3 },
  ]

  // Worker 1 can do twice as much as worker 0.
  var layout = bisect.divide(box, points, [1, 2])
  var owners = layout.owners(points)
  Console.print("owners {owners}, and worker 0 has x < {layout.cell(0).high[0]}")

  points[2].at = [5, 20]
  for move in layout.rebalance(points, edit owners) {
    Console.print("point {move.point} goes from worker {move.from} to {move.to}")
  }
}
```
```text
owners [0, 0, 1, 1], and worker 0 has x < 30
point 1 goes from worker 0 to 1
point 2 goes from worker 1 to 0
```

`stet run demo/main.stet` draws the cells as two flocks cross a field.

## Calls
The `2` is the number of dimensions, and can be any number from 1 up. Workers and points are known by their positions in your lists.

| Call | What it does |
|-|-|
| `divide(box, points, capacities)` | Makes fresh cuts, and returns a `Layout`. |
| `layout.cell(worker)`, `layout.cells()` | Returns cells, as `Region`s. A cell can be empty, which `is_empty()` tells. |
| `layout.neighbors(worker)` | Lists the workers whose cells share a face with this one's. Pass `:anywhere` to count edges and corners too. |
| `layout.owner(at)`, `layout.owners(points)` | Finds the owner of one position, or of every point. |
| `layout.rebalance(points, edit owners, tolerance: 5)` | Moves the unbalanced cuts, updates `owners`, and returns a `Migration` for each point whose owner changed. |
| `layout.reassign(points, edit owners)` | The same, but moves no cut. |

A layout doesn't keep your points, so they can come and go. Keep `owners` in step with them, and give a new point `layout.owner(at)`.

A call fails with a `Problem` if the box is empty, a point is outside it, no worker has any capacity, the weights or the capacities add up to more than an Int holds, or there isn't one owner for each point. A negative weight, capacity or tolerance, or asking about a worker that doesn't exist, is the caller's bug, and panics.

## How it cuts
- **A fresh cut** crosses the longest side of its region, with the first half of the region's workers below it and the rest above. It goes where the weight on each side is nearest to that side's share by capacity. Points with the same coordinate on that axis stay together, so a heavy point or a row of points can leave even the best cut uneven.
- **A cut is unbalanced** if one side is over its share by more than `tolerance` percent. It then moves along its axis to the nearest best position. Each cut is judged within its own region, so the slack can add up: eight workers are three cuts deep, and at 5% one of them can be 16% over.
- **Cuts keep their axes,** so cells can grow thin after a long drift. To start afresh, or to change the workers, call `divide` again, and then `reassign` on the new layout to get the migrations.

Dividing and rebalancing take time in proportion to points × log(workers), and one temporary copy of the points. With a million points and 1,024 workers, each took about 0.1 s on one core (bench/main.stet).

## What's proved
For two and three dimensions, and for calls that return:
- Every position in the box has one owner, and is in that worker's cell and no other. No cell has a position outside the box.
- Each fresh cut crosses the longest side of its region, and no position on that axis balances better.
- Rebalancing leaves each balanced cut where it is, and puts every other at the nearest of the best positions on its axis.
- After `rebalance` or `reassign`, `owners` is right for every point, and the migrations are exactly its changes, each once and in order.
- Two workers are neighbors exactly when one step can lead from one's cell to the other's.
- `divide`, `owners`, `rebalance` and `reassign` accept all valid input, and a refused call changes nothing.

## What's only tested
- One and four dimensions, which run the same code.
- Which of several equally good cuts `divide` picks, the order of neighbors, and which `Problem` a call fails with.
- That no call overflows or hangs. Sums that aren't proved to fit are checked at run time, and tests use coordinates, weights and capacities as large as an Int.

The tests also compare cells, owners, neighbors and migrations with a slow model that tries every position.
