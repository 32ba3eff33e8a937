part of bisect

// A layout without its idle workers is rebalanced to the same owners as one that still has them.
proof fn idle_workers_have_no_say<n>(
  full: Layout<n>,
  pruned: Layout<n>,
  shifted: Layout<n>,
  points: [Point<n>],
  tolerance: Int,
) {
  require pruned.box == full.box,
    are_acceptable(full.box, points),
    shifted.is_rebalanced(pruned, points, tolerance)
  claim every other: Layout<n> {
    every at: [Int; n] {
      if reshape.are_pruned(full.forks, full.members, pruned.forks, pruned.members)
          and other.is_rebalanced(full, points, tolerance)
          and full.box.contains(at) {
        shifted.owner(at) == other.owner(at)
      }
    }
  } by {
    reshape.pruned_shifts_alike(
      full.forks, other.forks, full.members, pruned.forks, shifted.forks, pruned.members, points,
      tolerance, at,
    )
  }
}
