// This test reads a layout's private fields. Those that see only what a user does are in tests/.
import ./tests/helpers { field }

test "past changes leave nothing behind in a layout" {
  var layout = divide(field, [], [1; 100]), owners = List<Worker>()
  for round in 0..50 {
    crowd: List<Capacity> = List.filled_by(40, worker => (worker + round) % 3)
    _ = layout.change_workers(crowd, [], edit owners)
    _ = layout.change_workers([1, 0, 1], [], edit owners)
    expect layout.forks.size == 1 and layout.members.size == 2 and layout.places.size == 3
  }
}
