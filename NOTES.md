# Notes

## Open questions
None.

## Rules that must always hold
These hold after any series of changes to the workers, and rules 3 and 4 cover a change as they do a rebalance. A worker is active if it's listed with a capacity above 0.

1. Every position in the box is in exactly one cell, even on a border, and that cell's worker owns it. Every cell, even an empty one, has its corners in the box or on its edge, with `high` never below `low`, so the cells' areas add up to the box's.
2. A fresh cut crosses the longest side of its region, and no other position on that axis leaves the busier side less busy. A side's busyness is its weight divided by its workers' total capacity, and it's compared exactly.
3. Rebalancing leaves a balanced cut where it is. It moves an unbalanced one only if that makes its busier side less busy, and no further than the nearest best position. Both sides of every cut are then within the tolerance of both their shares, of the region and of the whole box, unless no position on its axis would be. Doing it again with the same points and tolerance changes nothing.
4. Rebalancing lists exactly the points whose owner changed, each once, with its old and its new owner.
5. Two workers are neighbors exactly when their cells touch, inside the box or across the joined edges of the axes that the caller says wrap. So each is the other's neighbor, given the same contact and wrapping, and wrapping never takes a neighbor away. Each is listed once, in order of worker.
6. Valid input is always accepted, and never panics or hangs. A call that's refused changes nothing, and names a problem that its input really has.
7. A worker with a capacity of 0 has an empty cell, however the cuts move, so it gets no weight and no points.
8. When the workers change, no position passes between two that both stay active, unless the rebalance at the end moves an unbalanced cut. With unchanged capacities, every position gets the owner that a rebalance would give it.
9. No active worker is more than log2(k) cuts deep, rounded up, where k is the length of the longest list of capacities that the layout has had.
10. Every layout can be written as JSON or as bytes and read back, and then answers every later series of calls as the original would. Reading never panics or hangs, and refuses anything that isn't a valid layout in that number of dimensions. Whatever it accepts keeps all these rules.

## Other rules
- If several sides are longest, the first axis is cut.
- When an odd number of workers are divided, the extra one goes below the cut.
- When a fresh cut aims to divide a length by capacity, its target leaves each side that has any capacity at least one position, if the length allows. A length of 1 goes to the side with more capacity, or below the cut if they're equal.
- A point may weigh 0, and still has an owner and migrates.
- A balanced cut stays even if another cut moves past it. The cells on its far side are then empty, until there's enough work to unbalance it.
- An empty cell doesn't keep other cells from being neighbors, even if it lies on a joined edge.
- `owners` may name workers that the layout doesn't have, as it does after there come to be fewer. Their points migrate.
- When a joiner looks for a cell to share, the earlier joiners count as workers, and the cell that it reaches is cut even if it's empty.
- After a change, an inactive worker's empty cell has both corners at the box's low corner.
- If several points are outside the box, the first is reported. If a change has several problems, one with the capacities is reported first, and then the one that a rebalance would report.
- A saved layout includes its limit on depth (rule 9). Reading takes that on trust, so long as it's at most 64, and enough for the cuts and the list of capacities.
