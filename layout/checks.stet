// The checks of a caller's input. A call makes them before it changes anything.
part of bisect

fn check_capacities(capacities: [Capacity]) fails Problem {
  claim succeeds == (0 < capacities.sum() <= Int.max_value())
  claim if succeeds { capacities.size > 0 }

  var total = 0
  for capacity in capacities {
    total = total.checked_add(capacity) else fail :too_much_capacity
  }

  if total == 0 { fail :no_capacity }
}

fn check_points<n>(box: Region<n>, points: [Point<n>]) fails Problem {
  claim succeeds == are_acceptable(box, points)
  claim if fails problem { is_wrong_with(problem, box, points) }

  var total = 0
  for index, point in points {
    if not box.contains(point.at) { fail :outside_box(index) }
    total = total.checked_add(point.weight) else fail :too_much_weight
  }
}

fn check_owned_points<n>(box: Region<n>, points: [Point<n>], owners: [Worker]) fails Problem {
  claim succeeds == (owners.size == points.size and are_acceptable(box, points))

  if owners.size != points.size { fail :wrong_owner_count }
  check_points(box, points)
}
