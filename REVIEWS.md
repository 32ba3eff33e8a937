# Reviews

## 2027-01-07, at 857e120
**No bug found.**

### What I tried
All of it went through programs that import the package, which aren't committed.
- 6,000 random histories of a division and six rebalances, reassignments or changes of workers, in 1 to 5 and 9 dimensions, against a separate model with exact fractions. They had many ties, sides of length 1, weights and capacities of 0, numbers at both ends of an Int, stale owners, and a layout given its own `capacities`. Every cell, owner, migration and list of neighbors agreed, with both kinds of contact and any axes wrapping.
- A million points and 100,000 workers, in 2 to 4 dimensions: spread evenly, in a tight crowd, all at one position, on a diagonal, in a thin sheet, and in a box of 512 positions. Dividing, rebalancing, having all but one leave and join again, and listing everyone's neighbors with wrapping each took under a second.
- Each `Problem`, and that a refused call leaves the cells and the owners alone.
- README.md's examples, releases in 2, 5, 8, 12 and 20 dimensions with and without `must not panic`, and an importer's own claims about cells and neighbors in five dimensions. All passed. A program that calls both `neighbors` and `change_workers` is told of eight places that "can panic", where README.md said up to seven.

### For the owner to decide
Each of these follows README.md and NOTES.md, but could hurt a user, and no call warns of it.
1. **A row of points can all go to one worker.** Divide the box from (0, 0) to (10000, 1000) among 16 equal workers, with a point at (5000, y) for each y from 0 to 999. One worker gets all 1,000, and 15 are idle. With 64 workers, 62 are idle. SPEC.md asks for the longest side, and a rebalance never changes a cut's axis. Should a cut take another axis when the longest can't separate the points?
2. **The tolerance adds up with depth.** With 1,024 equal workers on a line, and the low side of every cut 4.9% over its share, a rebalance at the default 5% moves nothing, and worker 0 is 61% over. Should the tolerance limit each worker's load, and not each cut's?
3. **A small worker can stay idle for good.** Divide the line from 0 to 100, with no points, between capacities 20 and 1. Then rebalance with a point at each of 0 to 49. Worker 1 gets none, since all the work puts worker 0 just 5% over. Should too little work count as unbalanced?
4. **Losing neighboring workers moves many other workers' points.** Of 100,000 evenly spread points among 64 workers, 52% migrate when workers 0 to 7 leave, though those had an eighth of them. When 0 to 15 leave, 73% do. Is that acceptable for losing a machine or a rack?
5. **Joining before there's any weight gives uneven cells.** On the line from 0 to 100 with no points, changing from one worker to three equal ones gives them lengths of 25, 50 and 25. Should a change share empty space by capacity, as `divide` does?
