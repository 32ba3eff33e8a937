// Which worker has which place in the tree. A roster lists the members in order of place.
part proofs/roster

import ./balance { Capacity }
import ./tree

pub data Member { worker: Size, capacity: Capacity }

// Returns the roster of a fresh division, where each worker's place is its own number.
pub fn in_order(capacities: [Capacity]) -> List<Member> {
  claim is_roster(result, capacities)
  claim capacities_of(result) == capacities
  claim every place, member in result { member.worker == place }

  List.filled_by(capacities.size, worker => Member { worker, capacity: capacities[worker] })
}

// Returns the roster that has these workers in this order. It's none if one of them isn't listed or
// comes twice, or if an active worker is missing.
pub fn of_workers(workers: [Size], capacities: [Capacity]) -> List<Member>? {
  claim if result is some(members) {
    is_roster(members, capacities) and workers_of(members) == workers
  }

  claim every members: List<Member> {
    if is_roster(members, capacities) and workers_of(members) == workers { result == members }
  }

  var is_placed = List.filled(capacities.size, false)
  for place, worker in workers {
    invariant workers[..place].all_distinct(other => other)
    invariant every other in 0..capacities.size { is_placed[other] == workers[..place].has(other) }

    if worker >= capacities.size or is_placed[worker] { return none }
    is_placed[worker] = true
  }

  if any worker, capacity in capacities { capacity > 0 and not is_placed[worker] } { return none }
  workers.map(worker => Member { worker, capacity: capacities[worker] })
}

// Returns each worker's place, if it has one.
pub fn places(members: [Member], capacities: [Capacity]) -> List<Size?> {
  proved require is_roster(members, capacities)
  claim result.size == capacities.size and are_places(result, members)

  var found: List<Size?> = List.filled(capacities.size, none)
  for place, member in members { found[member.worker] = place }

  found
}

// Returns the workers that have these places, in order, leaving one worker out.
pub fn others_at(members: [Member], held: [Size], worker: Size) -> List<Size> {
  proved require tree.is_rising(held) and every place in held { place < members.size }
  proved require members.all_distinct(member => member.worker)
  claim tree.is_rising(result)
  claim every place in held {
    members[place].worker == worker or result.has(members[place].worker)
  }

  claim every other in result {
    other != worker and any place in held { members[place].worker == other }
  }

  var workers = held.map(place => members[place].worker)
  spec unsorted = workers
  prove unsorted.all_distinct(other => other)
  workers.sort()
  workers.filter(other => other != worker)
}

// Returns the members with their new capacities, and the joiners that still need a place, in order.
// The lowest-numbered joiners have taken the places of the lowest-numbered leavers. Any other place
// whose worker isn't active both before and after is vacant, which it shows by a capacity of 0.
pub fn replace_leavers(
  members: [Member],
  before: [Capacity],
  after: [Capacity],
) -> (List<Member>, List<Member>) {
  proved require is_roster(members, before)
  claim result.0.size == members.size and is_roster(active(result.0) + result.1, after)

  // Somebody has a place, so every joiner will find a host.
  claim if after.sum() > 0 and before.sum() > 0 { result.0.any(member => member.capacity > 0) }
  claim every joiner in result.1 { joins(joiner.worker, before, after) }
  claim every place, member in members {
    if stays(member.worker, before, after) {
      result.0[place].worker == member.worker and result.0[place].capacity > 0
    }
  }

  claim if after == before { result.0 == members and result.1.size == 0 }

  joiners = joiners_of(before, after)
  var placed = vacated(members, before, after), count: Size = 0
  spec start = placed
  proof stayers_and_joiners(members, start, joiners, before, after)
  for worker, held in places(members, before) {
    invariant is_permutation(active(placed), active(start) + joiners[..count])
    invariant every place, member in members {
      if member.worker < worker
          and member.capacity > 0
          and not stays(member.worker, before, after) {
        placed[place].capacity > 0 or count == joiners.size
      } else {
        placed[place] == start[place]
      }
    }

    leaves = is_active(before, worker) and not is_active(after, worker)
    if leaves and held is some(place) and count < joiners.size {
      proof filling_adds_one(placed, place, joiners[count])
      placed[place] = joiners[count]
      count += 1
    }
  }

  proof roster_in_any_order(active(placed) + joiners[count..], active(start) + joiners, after)
  (placed, joiners[count..])
}

fn joiners_of(before: [Capacity], after: [Capacity]) -> List<Member> {
  claim are_joiners(result, before, after)

  in_order(after).filter(member => member.capacity > 0 and not is_active(before, member.worker))
}

fn vacated(members: [Member], before: [Capacity], after: [Capacity]) -> List<Member> {
  claim is_vacated(result, members, before, after)

  members.map(member => {
    is_staying = is_active(before, member.worker) and is_active(after, member.worker)
    Member { ..member, capacity: if is_staying { after[member.worker] } else { 0 } }
  })
}

fn is_active(capacities: [Capacity], worker: Size) -> Bool {
  worker < capacities.size and capacities[worker] > 0
}

pub spec fn total(members: [Member]) -> Int { members.sum(member => member.capacity) }

pub spec fn capacities_of(members: [Member]) -> [Capacity] {
  members.map(member => member.capacity)
}

pub spec fn workers_of(members: [Member]) -> [Size] { members.map(member => member.worker) }

pub spec fn active(members: [Member]) -> [Member] { members.filter(member => member.capacity > 0) }

pub spec fn stays(worker: Int, before: [Capacity], after: [Capacity]) -> Bool {
  (before.get(worker) else 0) > 0 and (after.get(worker) else 0) > 0
}

pub spec fn joins(worker: Int, before: [Capacity], after: [Capacity]) -> Bool {
  (before.get(worker) else 0) == 0 and (after.get(worker) else 0) > 0
}

spec fn are_joiners(joiners: [Member], before: [Capacity], after: [Capacity]) -> Bool {
  are_listed(joiners, after)
    and (every joiner in joiners { joins(joiner.worker, before, after) })
    and every worker in 0..after.size {
      if joins(worker, before, after) { has_worker(joiners, worker) }
    }
}

spec fn is_vacated(
  placed: [Member],
  members: [Member],
  before: [Capacity],
  after: [Capacity],
) -> Bool {
  placed.size == members.size and every place in 0..members.size {
    worker = members[place].worker
    placed[place].worker == worker
      and placed[place].capacity == if stays(worker, before, after) { after[worker] } else { 0 }
  }
}

// Each member is a listed worker with its own capacity, and none is there twice.
spec fn are_listed(members: [Member], capacities: [Capacity]) -> Bool {
  members.all_distinct(member => member.worker) and every member in members {
    member.worker < capacities.size and member.capacity == capacities[member.worker]
  }
}

pub spec fn has_worker(members: [Member], worker: Int) -> Bool {
  any member in members { member.worker == worker }
}

// No worker that has any capacity is missing.
pub spec fn is_roster(members: [Member], capacities: [Capacity]) -> Bool {
  are_listed(members, capacities)
    and every worker, capacity in capacities { capacity == 0 or has_worker(members, worker) }
}

// The places lead from workers to members, and the members lead back.
pub spec fn are_places(by_worker: [Size?], members: [Member]) -> Bool {
  (every place, member in members {
    member.worker < by_worker.size and by_worker[member.worker] == place
  })
    and every worker in 0..by_worker.size {
      if by_worker[worker] is some(place) {
        place < members.size and members[place].worker == worker
      }
    }
}
