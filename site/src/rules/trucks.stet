// Loads families on to a group's trucks.
import ./animal { Animal }
import ./family { Family }
import ./group { Trucks }

data Load { head: Int = 0, kg: Int = 0 }

// Returns the truck of each family that gets a place, by its leader's tag. Each family in turn
// takes the first truck that has room for all of it. `herd` is only for the claims.
pub fn board(queue: [Family], trucks: Trucks, herd: [Animal]) -> Map<Text, Size> {
  proved require every family in queue {
    family.members == herd.filter(animal => animal.leader() == family.leader.tag)
  }

  proved require queue.all_distinct(family => family.leader.tag)

  // A family only passes a truck by if those ahead of it in the queue have left it no room there.
  claim every at, family in queue { takes_first_room(family, queue[..at], result, trucks) }
  claim every tag, truck in result {
    truck < trucks.count and queue.any(family => family.leader.tag == tag)
  }

  claim every truck in 0..trucks.count {
    head_on(truck, result, herd) <= trucks.head and kg_on(truck, result, herd) <= trucks.kg
  }

  var places = Map<Text, Size>()
  var loads = List.filled(trucks.count, Load {})
  for at, family in queue {
    invariant loads.size == trucks.count
    invariant every tag, truck in places {
      truck < trucks.count and queue[..at].any(other => other.leader.tag == tag)
    }

    invariant every truck, load in loads {
      load.head == head_of(aboard(truck, places, queue[..at]))
        and load.kg == kg_of(aboard(truck, places, queue[..at]))
    }

    invariant every done in 0..at { takes_first_room(queue[done], queue[..done], places, trucks) }

    invariant every truck, load in loads {
      head_on(truck, places, herd) <= load.head <= trucks.head
        and kg_on(truck, places, herd) <= load.kg <= trucks.kg
    }

    prove not places.has(family.leader.tag)
    proof counts_the_next(queue, at, places, trucks)
    (head, kg) = (family.members.size, family.kg())
    truck = loads.find_where(load => load.head + head <= trucks.head and load.kg + kg <= trucks.kg)
      else continue
    spec before = places
    places[family.leader.tag] = truck
    loads[truck] = Load { head: loads[truck].head + head, kg: loads[truck].kg + kg }
    proof leaves_those_ahead(queue, at, before, places, trucks)
    proof counts_the_next(queue, at, places, trucks)
    prove every other in 0..trucks.count {
      head_on(other, places, herd)
          <= head_on(other, before, herd) + (if other == truck { head } else { 0 })
        and kg_on(other, places, herd)
          <= kg_on(other, before, herd) + (if other == truck { kg } else { 0 })
    } by {
      adds_one_family(other, before, places, family.leader.tag, herd)
    }
  }

  places
}

pub spec fn takes_first_room(
  family: Family,
  ahead: [Family],
  places: Map<Text, Size>,
  trucks: Trucks,
) -> Bool {
  every truck in 0..(places.get(family.leader.tag) else trucks.count) {
    has_no_room(family, aboard(truck, places, ahead), trucks)
  }
}

pub spec fn aboard(truck: Int, places: Map<Text, Size>, families: [Family]) -> [Family] {
  families.filter(family => places.get(family.leader.tag) == truck)
}

// The family would take a truck that has `load` on it over one of its limits.
pub spec fn has_no_room(family: Family, load: [Family], trucks: Trucks) -> Bool {
  head_of(load) + family.members.size > trucks.head
    or kg_of(load) + family.members.sum(animal => animal.kg) > trucks.kg
}

pub spec fn head_of(families: [Family]) -> Int { families.sum(family => family.members.size) }

pub spec fn kg_of(families: [Family]) -> Int {
  families.sum(family => family.members.sum(animal => animal.kg))
}

pub spec fn head_on(truck: Int, places: Map<Text, Size>, herd: [Animal]) -> Int {
  herd.count(animal => places.get(animal.leader()) == truck)
}

pub spec fn kg_on(truck: Int, places: Map<Text, Size>, herd: [Animal]) -> Int {
  herd.sum(animal => if places.get(animal.leader()) == truck { animal.kg } else { 0 })
}

proof fn counts_the_next(queue: [Family], at: Int, places: Map<Text, Size>, trucks: Trucks) {
  require 0 <= at < queue.size
  claim every truck in 0..trucks.count {
    is_aboard = places.get(queue[at].leader.tag) == truck
    (was, now) = (aboard(truck, places, queue[..at]), aboard(truck, places, queue[..at + 1]))
    head_of(now) == head_of(was) + (if is_aboard { queue[at].members.size } else { 0 })
      and kg_of(now)
        == kg_of(was) + (if is_aboard { queue[at].members.sum(animal => animal.kg) } else { 0 })
  }
}

// Placing a family changes nothing for those that were ahead of it.
proof fn leaves_those_ahead(
  queue: [Family],
  at: Int,
  before: Map<Text, Size>,
  after: Map<Text, Size>,
  trucks: Trucks,
) {
  require 0 <= at < queue.size, queue.all_distinct(family => family.leader.tag)
  require every tag: Text {
    tag == queue[at].leader.tag or after.get(tag) == before.get(tag)
  }

  require every done in 0..at { takes_first_room(queue[done], queue[..done], before, trucks) }
  claim every done in 0..at { takes_first_room(queue[done], queue[..done], after, trucks) }
  claim every truck in 0..trucks.count {
    identical(aboard(truck, after, queue[..at]), aboard(truck, before, queue[..at]))
  }

  prove every done in 0..=at {
    every truck: Size {
      identical(aboard(truck, after, queue[..done]), aboard(truck, before, queue[..done]))
    }
  }
}

// Placing one family adds at most that family to its truck, and nothing to any other.
proof fn adds_one_family(
  truck: Int,
  before: Map<Text, Size>,
  after: Map<Text, Size>,
  leader: Text,
  herd: [Animal],
) {
  require every tag: Text { tag == leader or after.get(tag) == before.get(tag) }

  spec members = herd.filter(animal => animal.leader() == leader)
  spec is_aboard = after.get(leader) == truck
  claim head_on(truck, after, herd)
    <= head_on(truck, before, herd) + (if is_aboard { members.size } else { 0 })
  claim kg_on(truck, after, herd)
    <= kg_on(truck, before, herd) + (if is_aboard { members.sum(animal => animal.kg) } else { 0 })

  if herd.size > 0 {
    adds_one_family(truck, before, after, leader, herd[..herd.size - 1])
  }
}
