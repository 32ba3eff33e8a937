# Notes

## Open questions
None.

## Rules that must always hold
1. Every position in the box is in exactly one cell, even on a border, and no cell reaches outside the box. Even an empty cell has its corners in the box or on its edge, with `high` never below `low`, so the cells' areas add up to the box's.
2. A point's owner is the worker whose cell it's in.
3. A fresh cut crosses the longest side of its region, and no other position on that axis leaves the busier side less busy. A side's busyness is its weight divided by its workers' total capacity, and it's compared exactly.
4. Rebalancing leaves a balanced cut where it is. It moves an unbalanced one only if that makes its busier side less busy than leaving it would, and no further than the nearest best position. Doing it again with the same points and tolerance changes nothing.
5. Rebalancing lists exactly the points whose owner changed, each once, with its old and its new owner.
6. Two workers are neighbors exactly when their cells touch. Each is listed once, in order of worker.
7. Valid input is always accepted, and never panics or hangs. A call that's refused changes nothing, and names a problem that its input really has.
8. A worker with a capacity of 0 has an empty cell, however the cuts move, so it gets no weight and no points.

## Other rules
- A box's high edges are outside it, as a cell's are, and a point on one is refused.
- A fresh cut always crosses the longest side, even if that can't separate a row of points.
- The best positions on an axis are those where the busier side is least busy. Positions tie if their busier sides are equally busy, even if they split the weight differently.
- A side with some capacity may get no weight, if that's best.
- Each cut is judged alone, within its own region. Nothing is promised about the best layout overall.
- A cut is unbalanced when one side is over its share of the region's weight by more than the tolerance, which applies to each cut. Too little work doesn't count, so a small worker can stay idle.
- A cell may be empty, even in a box with room for every worker.
- If several sides are longest, the first axis is cut.
- With an odd number of workers, the extra one goes below the cut.
- Of several best positions, a fresh cut takes the one nearest to dividing the side's length by capacity. That target leaves each side that has any capacity at least one position, if the length allows. A length of 1 goes to the side with more capacity, or below the cut if they're equal.
- A point may weigh 0, and still has an owner and migrates.
- A balanced cut stays even if another cut moves past it. The cells on its far side are then empty, until there's enough work to unbalance it.
- If several points are outside the box, the first is reported.
- An empty cell has no neighbors.
- `owners` may name workers that the layout doesn't have, as it does after there come to be fewer. Their points migrate.
