// How a layout is written, and how one that's read is checked.
part of bisect

// What's written for a layout. It has the cuts and not the cells, since a cut that another has
// passed shows in no cell. The workers are listed in order of place.
//
// Users' checkpoints have these fields, and those of Fork and Cut, so they have to stay readable.
data SavedLayout<n> {
  box: Region<n>,
  capacities: List<Capacity>,
  forks: List<Fork<n>>,
  levels: tree.Levels,
  workers: List<Worker>,
}

pub SavedLayout<n> is Json, Bytes

pub Layout<n> is StandIn {
  is_lossless = true
  rejection = "must be a valid layout"

  fn stand_in(self) -> SavedLayout<n> {
    claim @is_saved_as(result)

    workers = @members.map(member => member.worker)
    SavedLayout { box: @box, capacities: @capacities, forks: @forks, levels: @levels, workers }
  }

  fn from_stand_in(take saved: SavedLayout<n>) -> Layout<n>? {
    claim terminates
    claim if result is some(layout) { layout.is_saved_as(saved) }
    claim every layout: Layout<n> {
      if layout.is_saved_as(saved) { result == layout }
    }

    SavedLayout { box, capacities, forks, levels, workers } = take saved
    if n == 0 or box.is_empty() { return none }
    check_capacities(capacities) catch _ { return none }
    if workers.size != forks.size + 1 or levels < tree.levels_for(capacities.size) { return none }
    members = try roster.of_workers(workers, capacities)
    proof roster.roster_adds_up(members, capacities)
    if not tree.is_sound(forks, levels, members.map(member => member.capacity)) { return none }
    places = roster.places(members, capacities)
    Layout { box, capacities, forks, levels, members, places }
  }
}
