// Takes places out of the tree as workers leave, and adds places as they join.
import ./roster { Member }
import ./tree { Fork }

// Returns the tree of just the members that have some capacity. A cut with none of them on one side
// goes, and its other side takes over the region.
pub fn leave<n>(forks: [Fork<n>], members: [Member]) -> List<Fork<n>> {
  require members.size == forks.size + 1
  proved require tree.is_tree(forks)

  // allow(deep-input): a tree has fewer than 64 levels.
  decreases forks.size

  if forks.is_empty() { return [] }
  Fork { cut, middle } = forks[0]
  (lower, upper) = (members[..middle], members[middle..])
  if lower.all(member => member.capacity == 0) { return leave(forks[middle..], upper) }
  if upper.all(member => member.capacity == 0) { return leave(forks[1..middle], lower) }
  tree.forked(cut, leave(forks[1..middle], lower), leave(forks[middle..], upper))
}
