// A generic function is proved for the sizes that the package calls it with. These calls have
// everything proved in one to four dimensions.
import ./bisect { Capacity, Layout, Percent, Point, Region, Worker }

pub fn use_1d(box: Region<1>, points: [Point<1>], capacities: [Capacity]) {
  use_everything(box, points, capacities)
}

pub fn use_2d(box: Region<2>, points: [Point<2>], capacities: [Capacity]) {
  use_everything(box, points, capacities)
}

pub fn use_3d(box: Region<3>, points: [Point<3>], capacities: [Capacity]) {
  use_everything(box, points, capacities)
}

pub fn use_4d(box: Region<4>, points: [Point<4>], capacities: [Capacity]) {
  use_everything(box, points, capacities)
}

// This is `pub` so that the prover doesn't list its generic form as unused code that it can't read.
pub fn use_everything<n>(box: Region<n>, points: [Point<n>], capacities: [Capacity]) {
  var layout = bisect.divide(box, points, capacities)
  _ = layout.cells()
  _ = layout.neighbors(0)
  var owners = layout.owners(points)
  _ = layout.rebalance(points, edit owners)
  _ = layout.reassign(points, edit owners)
  _ = rebalancing_again_changes_nothing(edit layout, points, edit owners, 5)
}

// If a rebalance succeeds, so does a second with the same points and tolerance, and it moves no
// cell and no point.
pub fn rebalancing_again_changes_nothing<n>(
  edit layout: Layout<n>,
  points: [Point<n>],
  edit owners: [Worker],
  tolerance: Percent,
) -> Bool {
  claim result

  _ = layout.rebalance(points, edit owners, tolerance) catch _ { return true }
  cells = layout.cells()
  migrations = layout.rebalance(points, edit owners, tolerance) catch _ { return false }

  // The owners were already right, so a migration would lead from a worker to itself.
  prove if migrations.size > 0 { migrations[0].from == migrations[0].to }
  migrations.is_empty() and layout.cells() == cells
}
