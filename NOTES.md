# Notes

## Open questions
None.

## Rules that must always hold
1. Every position in the box is in exactly one cell, even on a border, and no cell reaches outside the box. Even an empty cell has its corners in the box or on its edge, with `high` never below `low`, so the cells' areas add up to the box's.
2. A point's owner is the worker whose cell it's in.
3. A fresh cut crosses the longest side of its region, and no other position on that axis leaves the busier side less busy. A side's busyness is its weight divided by its workers' total capacity, and it's compared exactly.
4. Rebalancing leaves a balanced cut where it is. It moves an unbalanced one only if that makes its busier side less busy than leaving it would, and no further than the nearest best position. Doing it again with the same points and tolerance changes nothing.
5. Rebalancing lists exactly the points whose owner changed, each once, with its old and its new owner.
6. Two workers are neighbors exactly when their cells touch, inside the box or across the joined edges of the axes that the caller says wrap. Each is listed once, in order of worker.
7. Valid input is always accepted, and never panics or hangs. A call that's refused changes nothing, and names a problem that its input really has.
8. A worker with a capacity of 0 has an empty cell, however the cuts move, so it gets no weight and no points.
9. When the workers change, no position passes between two that both stay active, unless the rebalance at the end moves an unbalanced cut. With unchanged capacities, every position gets the owner that a rebalance would give it.
10. No active worker is more than log2(k) cuts deep, rounded up, where k is the length of the longest list of capacities that the layout has had.
11. If one worker is listed as another's neighbor, the second is listed as the first's, given the same contact and wrapping.
12. Wrapping never takes a neighbor away. With no axis wrapping, only contact inside the box counts.
13. After a rebalance, both sides of every cut are within the tolerance of both their shares, of the region and of the whole box, unless no position on its axis would be.
14. Every layout can be written as JSON or as bytes and read back, and then answers every later series of calls as the original would.
15. Reading never panics or hangs, and refuses anything that isn't a valid layout in that number of dimensions. Whatever it accepts keeps all these rules.

These hold after any series of changes to the workers, and rules 4, 5 and 13 cover a change as they do a rebalance. A worker is active if it's listed with a capacity above 0.

## Other rules
- A box's high edges are outside it, as a cell's are, and a point on one is refused.
- A fresh cut always crosses the longest side, even if that can't separate a row of points.
- The best positions on an axis are those where the busier side is least busy. Positions tie if their busier sides are equally busy, even if they split the weight differently.
- A side with some capacity may get no weight, if that's best.
- A cut's best positions depend on its own region alone. Nothing is promised about the best layout overall.
- A cut is unbalanced when either side is more than the tolerance over its share of the region's weight, or over its share of the whole box's. That second share is the total weight, times the side's capacity, divided by all the workers' capacity. Both are compared exactly, and being exactly at the tolerance is balanced. Too little work doesn't count, so a small worker can stay idle.
- A cell may be empty, even in a box with room for every worker.
- If several sides are longest, the first axis is cut.
- When an odd number of workers are divided, the extra one goes below the cut.
- Of several best positions, a fresh cut takes the one nearest to dividing the side's length by capacity. That target leaves each side that has any capacity at least one position, if the length allows. A length of 1 goes to the side with more capacity, or below the cut if they're equal.
- A point may weigh 0, and still has an owner and migrates.
- A balanced cut stays even if another cut moves past it. The cells on its far side are then empty, until there's enough work to unbalance it.
- If several points are outside the box, the first is reported.
- An empty cell has no neighbors, even if it lies on a joined edge, and it doesn't keep others apart.
- A worker is never its own neighbor, even if its cell spans an axis that wraps.
- A face lies across one axis only, so cells that meet only by crossing several joined edges at once are neighbors just when contact is anywhere.
- `owners` may name workers that the layout doesn't have, as it does after there come to be fewer. Their points migrate.
- A change of workers has four steps, all with the new capacities. Joiners replace leavers, lowest numbers first. The other leavers go, with each cut that has no active worker on one side. The other joiners enter, lowest number first. Then the layout is rebalanced.
- A joiner finds its host by taking, at each cut, the side with fewer active workers, or else the busier side, or else the side below. Earlier joiners count. The host's cell, even an empty one, gets a fresh cut with the host below it.
- After a change, an inactive worker's empty cell has both corners at the box's low corner.
- If a change has several problems, one with the capacities is reported first, and then the one that a rebalance would report.
- A change takes a small multiple of the time to divide afresh among the larger number of workers, before or after it. The multiple varies with the sizes. Time and memory don't grow with the number of past changes.
- A saved layout includes its limit on depth (rule 10). Reading takes that on trust, so long as it's at most 64, and enough for the cuts and the list of capacities.
