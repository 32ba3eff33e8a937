// Which worker has which place in the tree. A roster lists the members in order of place.
import ./balance { Capacity }

pub data Member { worker: Size, capacity: Capacity }

// Returns the roster of a fresh division, where each worker's place is its own number.
pub fn in_order(capacities: [Capacity]) -> List<Member> {
  claim is_roster(result, capacities)
  claim result.map(member => member.capacity) == capacities

  List.filled_by(capacities.size, worker => Member { worker, capacity: capacities[worker] })
}

// Returns each worker's place, if it has one.
pub fn places(members: [Member], capacities: [Capacity]) -> List<Size?> {
  proved require is_roster(members, capacities)
  claim result.size == capacities.size and are_places(result, members)

  var found: List<Size?> = List.filled(capacities.size, none)
  for place, member in members { found[member.worker] = place }
  found
}

// Each member is a listed worker with its own capacity. None is there twice, and no worker that has
// any capacity is missing.
pub spec fn is_roster(members: [Member], capacities: [Capacity]) -> Bool {
  (every member in members {
    member.worker < capacities.size and member.capacity == capacities[member.worker]
  })
    and (every later in 0..members.size {
      every earlier in 0..later { members[earlier].worker != members[later].worker }
    })
    and every worker, capacity in capacities {
      capacity == 0 or any member in members { member.worker == worker }
    }
}

// The places lead from workers to members, and the members lead back.
pub spec fn are_places(by_worker: [Size?], members: [Member]) -> Bool {
  (every place, member in members {
    member.worker < by_worker.size and by_worker[member.worker] == place
  })
    and every worker in 0..by_worker.size {
      if by_worker[worker] is some(place) {
        place < members.size and members[place].worker == worker
      }
    }
}
