// Lemmas about rosters: their order, their sums, and who stays or joins.
part of roster

pub proof fn roster_in_any_order(a: [Member], b: [Member], capacities: [Capacity]) {
  require is_permutation(a, b), is_roster(b, capacities)
  claim is_roster(a, capacities)
}

// A roster has all the capacity, and no more members than there are workers.
pub proof fn roster_adds_up(members: [Member], capacities: [Capacity]) {
  require is_roster(members, capacities)
  claim total(members) == capacities.sum() and capacities_of(members).sum() == capacities.sum()
  claim members.size <= capacities.size

  pigeonhole_in_range(members, member => member.worker, 0, capacities.size)
  sums_agree(
    members,
    members.map(member => Int(member.capacity)),
    capacities.map(capacity => Int(capacity)),
  )
}

// An amount adds up to the same by place as by worker, if a worker with no place has none of it.
pub proof fn sums_agree(members: [Member], by_place: [Int], by_worker: [Int]) {
  require by_place.size == members.size, members.all_distinct(member => member.worker)
  require every place, member in members {
    member.worker < by_worker.size and by_place[place] == by_worker[member.worker]
  }

  require every worker, amount in by_worker { amount == 0 or has_worker(members, worker) }
  claim by_place.sum() == by_worker.sum()
  decreases members.size

  if members.size == 0 { return }
  last = members.size - 1
  sums_agree(members[..last], by_place[..last], by_worker.with_item_at(members[last].worker, 0))
}

pub proof fn capacities_split(members: [Member], middle: Int) {
  require 0 <= middle <= members.size
  claim capacities_of(members)[..middle] == capacities_of(members[..middle])
  claim capacities_of(members)[middle..] == capacities_of(members[middle..])
}

pub proof fn active_split(members: [Member], middle: Int) {
  require 0 <= middle <= members.size

  spec lower = active(members[..middle])
  spec upper = active(members[middle..])
  claim active(members) == lower + upper
  claim if lower.size == 0 { active(members) == upper }
  claim if upper.size == 0 { active(members) == lower }
}

pub proof fn idle_has_nothing(members: [Member]) {
  spec is_idle = members.all(member => member.capacity == 0)
  claim is_idle == (capacities_of(members).sum() == 0)
  claim is_idle == (active(members).size == 0)
}

proof fn filling_adds_one(members: [Member], place: Int, joiner: Member) {
  require 0 <= place < members.size, members[place].capacity == 0, joiner.capacity > 0
  claim is_permutation(active(members.with_item_at(place, joiner)), active(members) + [joiner])
}

// Every active worker either stays or joins, and none does both.
proof fn stayers_and_joiners(
  members: [Member],
  placed: [Member],
  joiners: [Member],
  before: [Capacity],
  after: [Capacity],
) {
  require is_roster(members, before), is_vacated(placed, members, before, after)
  require are_joiners(joiners, before, after)
  claim is_roster(active(placed) + joiners, after)

  prove placed.all_distinct(member => member.worker)
}
