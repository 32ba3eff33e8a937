# bisect

This Stet package cuts a box of weighted points into one compact cell per worker, and nudges the cuts as the points move. Use it to share out particles, map markers or simulated creatures that gather in crowds, where equal areas would be unequal work.

You give it points with integer coordinates, and each worker's relative capacity. It tells you each worker's cell and neighbors, who owns each point, and which points change hands when the work shifts.

## How to use it
In your program's folder, run `stet add PATH/TO/THIS/FOLDER local/bisect`. Call `divide` once, and keep the layout and the points' owners. Then call `rebalance` when the points have moved, or `change_workers` when workers come or go, and send each point that it lists to its new owner.

To try that, save this as src/main.stet and run `stet run src/main.stet`:

```stet
import local/bisect { Point, Region }

fn main() {
  // A box includes its low edges, and not its high ones.
  box = Region<2> { low: [0, 0], high: [100, 60] }
  var points: List<Point<2>> = [
    Point { at: [10, 10] },
    Point { at: [20, 50] },
    Point { at: [30, 20] },
    Point { at: [90, 40], weight: 3 },
  ]

  // Worker 1 can do twice as much as worker 0.
  var layout = bisect.divide(box, points, [1, 2])
  var owners = layout.owners(points)
  Console.print("owners {owners}, and worker 0 has {layout.cell(0)}")

  points[2].at = [5, 20]
  for move in layout.rebalance(points, edit owners) {
    Console.print("point {move.point} goes from worker {move.from} to {move.to}")
  }

  // Worker 0 leaves, and worker 2 joins.
  for move in layout.change_workers([0, 2, 1], points, edit owners) {
    Console.print("worker {move.to} takes over point {move.point} from worker {move.from}")
  }
}
```

It prints:

```text
owners [0, 0, 1, 1], and worker 0 has [0, 0] to [30, 60]
point 1 goes from worker 0 to 1
point 2 goes from worker 1 to 0
worker 2 takes over point 0 from worker 0
worker 2 takes over point 2 from worker 0
```

The `2` is the number of dimensions, and can be any number from 1 up. Workers and points are known by their positions in your lists, and a point weighs 1 unless you say otherwise.

For a picture, run `stet run demo/main.stet` in this folder. It draws the cells as two flocks cross a field.

### Calls
| Call | What it does |
|-|-|
| `divide(box, points, capacities)` | Makes fresh cuts, and returns a `Layout`. |
| `layout.cell(worker)`, `layout.cells()` | Returns cells, as `Region`s. A cell can be empty, which `is_empty()` tells. |
| `layout.neighbors(worker)` | Lists the workers whose cells share a face with this one's. Pass `:anywhere` to count edges and corners too, and `wraps` if the box wraps around. |
| `layout.owner(at)`, `layout.owners(points)` | Finds the owner of one position, or of every point. |
| `layout.rebalance(points, edit owners, tolerance: 5)` | Moves the unbalanced cuts, updates `owners`, and returns a `Migration` for each point whose owner changed. |
| `layout.reassign(points, edit owners)` | Updates `owners` and returns the migrations, but moves no cut. |
| `layout.change_workers(capacities, points, edit owners, tolerance: 5)` | Lets workers join, leave and change capacity, and then rebalances. The migrations lead from the given owners to the final ones. |

A `Region` prints as `[0, 0] to [33, 60]` and a `Point` as `[90, 40] weight 3`, alone or in a list. They're saved as their fields.

A layout doesn't keep your points, so they can come and go. Keep `owners` in step with them, and give a new point `layout.owner(at)`.

A call fails with a `Problem` if the box is empty, a point is outside it or on a high edge, no worker has any capacity, the weights or the capacities add up to more than an Int holds, or there isn't one owner for each point. `owners` alone ignores the weights. A negative weight, capacity or tolerance, or asking about a worker that doesn't exist, is the caller's bug, and panics.

### How it cuts
- **The best-balanced positions** on an axis are those where the busier side is least busy, and so finishes first. A side's busyness is its weight divided by its workers' total capacity, and it's compared exactly. Positions tie if their busier sides are equally busy, however they split the weight. A side with some capacity gets no weight if that's best. Each cut is judged alone, so nothing is promised about the best layout overall.
- **A fresh cut** crosses the longest side of its region, and `divide` puts the first half of the region's workers below it and the rest above. It goes at a best-balanced position, and of several, the one nearest to dividing the side's length by capacity. A cell can be empty, even in a box with room for every worker.
- **A cut is unbalanced** if either side is more than `tolerance` percent over its share of its region's weight, or over its share of the whole box's weight. Shares go by capacity and are compared exactly, and being exactly at the tolerance is balanced. An unbalanced cut moves along its axis to the nearest best position, or stays if it's already at one. So a worker ends up within the tolerance of its share, however deep it is, unless no position of its innermost cut keeps both sides within it.
- **Cuts keep their axes,** so cells can grow thin, over a long drift or in one call. A single change from 64 workers to eight can leave strips of 125 by 1,000. To start afresh, call `divide` again, and then `reassign` on the new layout to get the migrations.

Dividing and rebalancing take time in proportion to (points + workers) × log(workers), and one temporary copy of the points. With a million points and 1,024 workers, each took about 0.1 s on one core (bench/main.stet).

### Choosing a tolerance
The tolerance limits the busiest worker, whom everyone waits for, and 100 allows it twice its share. A higher one doesn't always move fewer points:

| Points that migrate in each step, among 64 workers | At 0 | At 1 | At 5 | At 20 |
|-|-|-|-|-|
| Drifting flocks | 2.2% | 2.8% | 5.2% | 6.9% |
| Still points with noisy weights | 1.2% | 0.3% | 0.0% | 0.0% |

**If your points drift together, try 0,** so that the cuts travel with them. A cut that waits is crossed by points that it then takes back. **If they stay put and their weights vary, choose a tolerance above that noise,** such as the default of 5. The figures are from bench/tolerance.stet, and yours will differ.

### Changing the workers
`change_workers` keeps the cuts that it can, so one worker joining 64 moves about 5% of the points, where dividing afresh moves about 90%. Workers keep their numbers. The new list may be longer or shorter, and the layout has one cell for each entry. A worker is *active* if it's listed with a capacity above 0, so to drain one, set its capacity to 0. These steps happen in order, with the new capacities:

1. **Replace.** The lowest-numbered joiner takes the lowest-numbered leaver's cell, and so on until either kind runs out.
2. **Leave.** The other leavers go. A cut with no active worker on one side goes too, and its other side takes over the region.
3. **Join.** The other joiners enter, lowest number first. Each starts at the outermost cut, and takes the side with fewer active workers, or else the busier side, or else the side below. The cell that it reaches gets a fresh cut, with its worker below and the joiner above.
4. **Rebalance,** with the given tolerance.

A change usually takes a few times as long as dividing afresh among the larger number of workers, before or after it. The multiple varies with the sizes, and bench/main.stet can time yours. Time and memory don't grow with the number of past changes.

### Edges that wrap around
A world map joins at the date line, and a periodic box joins on every axis. Give `neighbors` one Bool for each axis, to say whether it wraps. By default none does.

```stet
test "a world map joins at the date line" {
  // From west to east, the south has workers 0, 2, 4 and 6, and the north has 1, 3, 5 and 7.
  world = bisect.divide(Region<2> { low: [-180, -90], high: [180, 90] }, [], [1; 8])
  expect world.neighbors(0) == [1, 2]
  expect world.neighbors(0, wraps: [true, false]) == [1, 2, 6]
  expect world.neighbors(0, :anywhere, wraps: [true, false]) == [1, 2, 3, 6, 7]
}
```

On an axis that wraps, the box's high edge is joined to its low edge, and both kinds of contact work there as they do inside the box. Cells that meet only across several joined edges at once, as the box's opposite corners do, are neighbors only with `:anywhere`. A worker is never its own neighbor, even if its cell reaches both edges.

The layout doesn't remember the wrapping, and a point outside the box is still refused, so wrap your own positions. Listing the neighbors of all of 100,000 workers in two dimensions took about 0.1 s, with or without wrapping.

### Saving and sending a layout
A layout can be written and read as JSON or as bytes, alone or inside your own record. The copy answers every later call as the original would. Save the layout itself, since its cells don't show all its cuts.

```stet
import bytes { Bytes }
import json { Json }

data Checkpoint is Json, Bytes { layout: bisect.Layout<2>, owners: List<bisect.Worker> }

test "a job goes on from its checkpoint" {
  points = [Point<2> { at: [10, 10] }, Point<2> { at: [90, 40] }]
  layout = bisect.divide(Region<2> { low: [0, 0], high: [100, 60] }, points, [1, 1])

  saved = json.encode(Checkpoint { layout, owners: layout.owners(points) })
  var job = json.decode<Checkpoint>(saved)
  expect job.layout.rebalance(points, edit job.owners) == []

  sent = bytes.encode(layout)
  expect bytes.try_decode<bisect.Layout<2>>(sent)?.cells() == layout.cells()
  expect bytes.try_decode<bisect.Layout<3>>(sent) is none
}
```

Reading refuses anything that isn't a valid layout in that number of dimensions. Damage that leaves another valid layout isn't noticed. The JSON can hold numbers as large as an Int, even for a small box, so don't pass it through a program that rounds them. Before you release a program that saves one as bytes, run `stet accept`. Writing and reading a layout of 100,000 workers took about 10 ms as JSON, and less as bytes.

### Limits
- **A row of points can all go to one worker.** A fresh cut always crosses the longest side, and points with the same coordinate on a cut's axis stay together.
- **Too little work doesn't unbalance a cut,** so a small worker can stay idle while the others are within the tolerance.
- **Losing neighboring workers, or adding one large one, can move most points.** The work has to cross the outer cuts, and moving those unbalances the cuts inside them.
- **Joining where there's no weight can give uneven cells.** With no points, going from one worker to three equal ones gives them a quarter, a half and a quarter.
- **A drained worker may not get its old points back.** It returns as any other joiner does.
- **A cut never swaps its sides, so one heavy point can idle the others.** If it lies at the small workers' end, a large worker may take it and everything before it.

### Releasing your program
Releasing your program takes about ten seconds longer the first time, while Stet proves that the package can't panic in your number of dimensions. Unless your program says `must not panic`, its report still counts up to eight places where the package "can panic". Those are the same in any number of dimensions, so they're proved here and not again in your release.

## What's proved
These rules are proved for one to four dimensions, and after any series of changes to the workers. The first three groups are the three promises of [SPEC.md](SPEC.md).

### The cells cover the box without overlap
- Every position in the box, even one on a border, has one owner, and is in that worker's cell and no other. No cell has a position outside the box.
- Every cell, even an empty one, has its corners in the box or on its edge, and `high` is never below `low`. The lengths, areas or volumes of all the cells add up to the box's.

### Each fresh cut is the best-balanced one on its axis
- Each fresh cut crosses the longest side of its region, and no position on that axis leaves its busier side less busy.
- If several positions are best, as they all are where there's no weight, a fresh cut takes the one nearest to dividing the length by capacity, preferring any that leaves both sides some room. This applies when both sides have capacity.

### Rebalancing lists exactly the points whose owner changed
- After `rebalance`, `reassign` or `change_workers`, `owners` is right for every point, and the migrations are exactly its changes, each once and in order.

### Cuts move only when they should
- Rebalancing leaves each balanced cut where it is, and puts every other at the nearest of the best positions on its axis. A cut moves only if that makes its busier side less busy. Outer cuts move first, and each inner cut is judged by the points that it has then.
- After `rebalance` or `change_workers`, both sides of every cut are within the tolerance of their shares of the whole box, unless no position on its axis would be. The same goes for their shares of the cut's region. Rebalancing again with the same points and tolerance changes nothing.

### Workers can come and go
- `change_workers` ends with an ordinary rebalance. Until then, no cut moves, and no position passes between two workers that both stay active. Each new cut is a fresh cut between just two workers, so it doesn't allow for those who join later in the same call.
- With unchanged capacities, `change_workers` gives every position the owner that a rebalance would.
- No worker is more than log2(k) cuts deep, rounded up, where k is the length of the longest list of capacities that the layout has had.
- A worker with a capacity of 0 has an empty cell, however the cuts move, so no call gives it a point.

### Neighbors are exactly the cells that touch
- Two workers are neighbors exactly when their cells share a face, or with `:anywhere`, touch at all. That counts inside the box and across the joined edges of the axes that wrap, and an empty cell touches nothing. Each neighbor is listed once, in order.
- If one worker is listed as another's neighbor, the second is listed as the first's, given the same contact and wrapping. Wrapping more axes never takes a neighbor away.

### Input and saved layouts are handled safely
- `divide`, `owners`, `rebalance`, `reassign` and `change_workers` accept all valid input. A refused call changes nothing, and its input really has the `Problem` that it fails with.
- Every layout reads back from its JSON or its bytes as an identical one. Whatever reading accepts keeps all the rules here, though it trusts the saved data for the k in the limit on depth.
- Every call ends, and none overflows or panics, apart from the caller's bugs. Those are a negative weight, capacity or tolerance, and a worker that doesn't exist, and they're checked at run time.

### Where the proofs stop
- They don't limit a worker's load where a cut has no position within the tolerance. A heavy point or a row of points can cause that, and so can a region that's only just within the tolerance itself.
- They don't cover running out of memory, or how long a call takes.
- Checking a layout that was read is proved to end. Parsing it is left to Stet's `json` and `bytes` modules.
- They go by `Region.contains` for what's inside a box or a cell. That one line is only tested.
- With five or more dimensions, your own release proves that the package doesn't panic, and `must not panic` in your program accepts it. To rely on another rule there, claim it on a function of yours that calls the package.

## What's only tested
- `divide` puts the first half of a region's workers below its cut.
- A fresh cut crosses the first of several longest sides. Only tests say which it takes of two positions that share the weight and the space equally well.
- Each worker ends up near its share of a whole crowd after `divide`, or after a rebalance with a tolerance of 0, if no two points have the same coordinate on an axis.
- A joiner replaces the leaver, or shares the cell, that the steps above give it.
- One worker joining 64 moves about a twentieth of the points.
- With 100,000 workers, a change, listing every worker's neighbors, and writing and reading a layout each finish within a time limit (test/many_workers.sh).
- A saved layout is refused if it's cut short or has another number of dimensions, and the saved forms of layouts, regions and points stay the same.
- The defaults are a weight of 1, a tolerance of 5, contact across a face, and no wrapping.
- Each `Problem` has the right wording, and regions and points print as shown above.

The tests also compare cells, owners, neighbors and migrations with a slow model that tries every position and adds joiners one at a time, and use coordinates, weights and capacities as large as an Int. test/importer.sh releases and runs the examples above. slow/strict_importer.sh, which is run by hand, does the same for a program that says `must not panic`.

## Working on the package
[AGENTS.md](AGENTS.md) lists the modules, and says where the proofs and the tests are. [NOTES.md](NOTES.md) has the rules that must always hold, and the finer ones that this page leaves out.
