// The lemma behind the claim that a change to the same capacities is just a rebalance.
part of bisect

// With the same capacities, only idle workers have gone, and they had no say in a rebalance.
proof fn pruning_changes_no_owner<n>(
  full: Layout<n>,
  pruned: Layout<n>,
  pruned_shifted: Layout<n>,
  points: [Point<n>],
  tolerance: Percent,
) {
  require weights.are_in_range(points), pruned.box == full.box
  require pruned_shifted.is_rebalanced(pruned, points, tolerance)

  spec is_just_pruned = pruned.capacities == full.capacities
    and reshape.are_pruned(full.forks, full.members, pruned.forks, pruned.members)
  claim every full_shifted: Layout<n> {
    every at: [Int; n] {
      if is_just_pruned
          and full_shifted.is_rebalanced(full, points, tolerance)
          and full.box.contains(at) {
        pruned_shifted.owner(at) == full_shifted.owner(at)
      }
    }
  } by {
    reshape.pruned_shifts_alike(
      full.forks,
      full_shifted.forks,
      full.members,
      pruned.forks,
      pruned_shifted.forks,
      pruned.members,
      points,
      full.allowance(points, tolerance) else never,
      at,
    )
  }
}
