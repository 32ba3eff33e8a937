# Notes

## Open questions
SPEC.md doesn't settle these, so each has a decision that the owner may want to change.

- **Should a cut take another axis when the longest side can't separate the points?** It doesn't, since SPEC.md says to cut the longest side. But a cut along a row of points gives the whole row to one side. Of 64 equal workers in a square box, 8 get all of a straight road of 1,000 points, and rebalancing can't help. The alternative is to cut across the row, which makes thinner cells.
- **Is a box's high edge inside it?** No. A box runs from `low` up to but not including `high`, as a cell does, and a point on that edge is refused.
- **What is "best-balanced"?** The least difference between the weight on each side and that side's share by capacity. With unequal capacities, that isn't always the cut whose slower side finishes first, so a rebalance can slow the whole job. With capacities of 1 and 9, it can turn loads of 4 and 96 (the large worker 7% over its share) into 15 and 85 (the small one 50% over). The alternative is the cut whose busier side is least over its share, which is how the tolerance is measured.
- **May a cell be empty?** Yes. A cut goes on the edge of its region if that balances better than any place inside, and a region may have fewer positions than workers, even if the box has enough. Nine equal workers in a 3 by 3 box leave one without a cell. So a caller has to expect `is_empty()`.
- **When is a cut "unbalanced"?** When one side has more than its share of the weight in the cut's own region, by more than a tolerance that the caller picks. Having too little doesn't count, so with capacities of 20 and 1 at 5%, the small worker can stay idle for good. The alternative is to move the cut for that too, which costs more migrations.

## Rules that must always hold
1. Every position in the box is in exactly one cell, even on a border, and no cell reaches outside the box. Even an empty cell has its corners in the box or on its edge, with `high` never below `low`, so the cells' areas add up to the box's.
2. A point's owner is the worker whose cell it's in.
3. A fresh cut crosses the longest side of its region, and no other position on that axis balances better.
4. Rebalancing leaves a balanced cut where it is, and moves an unbalanced one no further than its best balance takes. Doing it again with the same points and tolerance changes nothing.
5. Rebalancing lists exactly the points whose owner changed, each once, with its old and its new owner.
6. Two workers are neighbors exactly when their cells touch. Each is listed once, in order of worker.
7. Valid input is always accepted, and never panics or hangs. A call that's refused changes nothing, and names a problem that its input really has.
8. A worker with a capacity of 0 has an empty cell, however the cuts move, so it gets no weight and no points.

## Other rules
- If several sides are longest, the first axis is cut.
- With an odd number of workers, the extra one goes below the cut.
- Of several best positions, a fresh cut takes the one nearest to dividing the side's length by capacity. That target leaves each side that has any capacity at least one position, if the length allows. A length of 1 goes to the side with more capacity, or below the cut if they're equal.
- A point may weigh 0, and still has an owner and migrates.
- A balanced cut stays even if another cut moves past it. The cells on its far side are then empty, until there's enough work to unbalance it.
- If several points are outside the box, the first is reported.
- An empty cell has no neighbors.
- `owners` may name workers that the layout doesn't have, as it does after there come to be fewer. Their points migrate.
