// Which worker has which place in the tree. A roster lists the members in order of place.
import ./balance { Capacity }

pub data Member { worker: Size, capacity: Capacity }

// Returns the roster of a fresh division, where each worker's place is its own number.
pub fn in_order(capacities: [Capacity]) -> List<Member> {
  claim is_roster(result, capacities)
  claim result.map(member => member.capacity) == capacities

  List.filled_by(capacities.size, worker => Member { worker, capacity: capacities[worker] })
}

// Returns each worker's place, if it has one.
pub fn places(members: [Member], capacities: [Capacity]) -> List<Size?> {
  proved require is_roster(members, capacities)
  claim result.size == capacities.size and are_places(result, members)

  var found: List<Size?> = List.filled(capacities.size, none)
  for place, member in members { found[member.worker] = place }
  found
}

// Returns the members with their new capacities, and the joiners that still need a place, in order.
// The lowest-numbered joiners have taken the places of the lowest-numbered leavers. Any other place
// whose worker isn't active both before and after is vacant, which it shows by a capacity of 0.
pub fn replace_leavers(
  members: [Member],
  before: [Capacity],
  after: [Capacity],
) -> (List<Member>, List<Member>) {
  proved require is_roster(members, before)

  joiners =
    in_order(after).filter(member => member.capacity > 0 and not is_active(before, member.worker))
  var placed = members.map(member => {
    stays = member.capacity > 0 and is_active(after, member.worker)
    Member { ..member, capacity: if stays { after[member.worker] } else { 0 } }
  })

  var count: Size = 0
  for worker, held in places(members, before) {
    leaves = is_active(before, worker) and not is_active(after, worker)
    if leaves and held is some(place) and count < joiners.size {
      placed[place] = joiners[count]
      count += 1
    }
  }

  (placed, joiners[count..])
}

pub fn is_active(capacities: [Capacity], worker: Size) -> Bool {
  worker < capacities.size and capacities[worker] > 0
}

pub spec fn total(members: [Member]) -> Int { members.sum(member => member.capacity) }

// Each member is a listed worker with its own capacity. None is there twice, and no worker that has
// any capacity is missing.
pub spec fn is_roster(members: [Member], capacities: [Capacity]) -> Bool {
  (every member in members {
    member.worker < capacities.size and member.capacity == capacities[member.worker]
  })
    and (every later in 0..members.size {
      every earlier in 0..later { members[earlier].worker != members[later].worker }
    })
    and every worker, capacity in capacities {
      capacity == 0 or any member in members { member.worker == worker }
    }
}

// The places lead from workers to members, and the members lead back.
pub spec fn are_places(by_worker: [Size?], members: [Member]) -> Bool {
  (every place, member in members {
    member.worker < by_worker.size and by_worker[member.worker] == place
  })
    and every worker in 0..by_worker.size {
      if by_worker[worker] is some(place) {
        place < members.size and members[place].worker == worker
      }
    }
}
