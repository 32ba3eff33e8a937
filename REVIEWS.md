# Reviews
The owner has answered every question below. The tolerance now also applies to each side's share of the whole box (2 and 10), and a layout can be saved (6). The rest stay as built, and README.md gives them.

## 2027-01-07, at 857e120
**No bug found.**

### What I tried
All of it went through programs that import the package, which aren't committed.
- 6,000 random histories of a division and six rebalances, reassignments or changes of workers, in 1 to 5 and 9 dimensions, against a separate model with exact fractions. They had many ties, sides of length 1, weights and capacities of 0, numbers at both ends of an Int, stale owners, and a layout given its own `capacities`. Every cell, owner, migration and list of neighbors agreed, with both kinds of contact and any axes wrapping.
- A million points and 100,000 workers, in 2 to 4 dimensions: spread evenly, in a tight crowd, all at one position, on a diagonal, in a thin sheet, and in a box of 512 positions. Dividing, rebalancing, having all but one leave and join again, and listing everyone's neighbors with wrapping each took under a second.
- Each `Problem`, and that a refused call leaves the cells and the owners alone.
- README.md's examples, releases in 2, 5, 8, 12 and 20 dimensions with and without `must not panic`, and an importer's own claims about cells and neighbors in five dimensions. All passed. A program that calls both `neighbors` and `change_workers` is told of eight places that "can panic", where README.md said up to seven.

### For the owner to decide
Each of these follows README.md and NOTES.md, but could hurt a user, and no call warns of it.
1. **A row of points can all go to one worker.** Divide the box from (0, 0) to (10000, 1000) among 16 equal workers, with a point at (5000, y) for each y from 0 to 999. One worker gets all 1,000, and 15 are idle. With 64 workers, 62 are idle. SPEC.md asks for the longest side, and a rebalance never changes a cut's axis. Should a cut take another axis when the longest can't separate the points?
2. **The tolerance adds up with depth.** With 1,024 equal workers on a line, and the low side of every cut 4.9% over its share, a rebalance at the default 5% moves nothing, and worker 0 is 61% over. Should the tolerance limit each worker's load, and not each cut's?
3. **A small worker can stay idle for good.** Divide the line from 0 to 100, with no points, between capacities 20 and 1. Then rebalance with a point at each of 0 to 49. Worker 1 gets none, since all the work puts worker 0 just 5% over. Should too little work count as unbalanced?
4. **Losing neighboring workers moves many other workers' points.** Of 100,000 evenly spread points among 64 workers, 52% migrate when workers 0 to 7 leave, though those had an eighth of them. When 0 to 15 leave, 73% do. Is that acceptable for losing a machine or a rack?
5. **Joining before there's any weight gives uneven cells.** On the line from 0 to 100 with no points, changing from one worker to three equal ones gives them lengths of 25, 50 and 25. Should a change share empty space by capacity, as `divide` does?

## 2027-01-07, at 03c7e33
**No bug found.** This review looked where the one above didn't.

### What I tried
All of it went through programs that import the package, which aren't committed.
- Long histories in four kinds of build: development, release, JavaScript and WebAssembly. There were 120 histories of 100 steps, in 1, 2, 3 and 7 dimensions with up to about 130 workers. Points came and went, sides were near every power of two up to 2^64, and tolerances ran from 0 to the largest Int. Every cell, owner, migration and list of neighbors agreed with a new exact model.
- The caller's bugs, in a released program: a weight lowered below 0, a negative capacity, tolerance or worker, and a worker past the end of the list, also once it had shrunk. Each one panicked at the caller's line. Writing to a layout's `box` or `capacities` doesn't compile.
- A layout made at build time, a copy kept while the original changes, 20 tasks that each change a copy of one layout, and slices of the points and owners. Each gave the usual answer, and changed nothing else.
- 400,000 changes of workers in a row, which grew neither in time nor in memory.
- Ten million points. Dividing them among 1,024 workers took the memory of one more copy. Among a million workers it took under 2 s, as did listing everyone's neighbors, and a change took up to 7 s.
- The demo.

README.md says that a change took up to three times as long as dividing, which depends on the sizes. It was over four times in the largest case above, and about ten when one worker became two among a million points, though that's only 20 ms.

### For the owner to decide
These too follow README.md and NOTES.md, but could hurt a user. The *field* is the box from (0, 0) to (1000, 1000), with 10,000 points of weight 1 at x and y of 5, 15, … 995.

6. **A layout can't be saved, or sent to another process.** A record that holds a `Layout` can't be `Json` or `Bytes`, and no call makes a layout from its cells. So a program that restarts has to replay every call, or divide afresh. If the field's 64 equal workers have become 65, dividing afresh moves 9,011 points. Should a layout be savable?
7. **One large joiner moves most of the points, and leaves slivers.** When a worker of capacity 16 joins 64 of capacity 1 in the field, 7,071 points migrate, though its share is 2,000, and one cell is 20 by 521. Should a large joiner enter at an outer cut?
8. **A worker that's drained and restored may get none of its points back.** In the field, change capacities [1, 1, 1] to [0, 1, 1] and back. No point has moved, but 6,700 have another owner than at first, including all of worker 0's. Is that acceptable for restarting workers in turn?
9. **Cells can turn thin in one call, with no long drift.** Divide the field among 64 equal workers, and drain all but 0, 2, 8, 10, 32, 34, 40 and 42. They get strips of 125 by 1,000, where dividing afresh gives 250 by 500. Should a change recut a region whose shape has changed that much?
10. **A tolerance of 100 turns rebalancing off between equal sides.** Divide the field's box, with no points, among 16 equal workers, and rebalance with a point at each x and y from 0 to 99. At a tolerance of 99 each worker gets 625, and at 100 worker 0 gets all 10,000. A caller may mean "up to twice its share" by 100. This is the far end of question 2.
11. **One heavy point can idle all the other workers.** On the line from 0 to 100, put weight 1 at each of 0 to 98 and weight 100 at 99. With a worker of capacity 8 followed by eight of capacity 1, worker 0 gets all 199, though 100 for it and 99 for the rest would be nearly exact. The first workers always go below a cut. Should a fresh cut be free to swap its sides?
