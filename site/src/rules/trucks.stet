// Loads families on to a group's trucks.
import ./animal { Animal }
import ./family { Family }
import ./group { Trucks }

data Load { head: Int = 0, kg: Int = 0 }

// Returns the truck of each family that gets a place, by its leader's tag. Each family in turn
// takes the first truck that has room for all of it. `herd` is only for the claims.
pub fn board(queue: [Family], trucks: Trucks, herd: [Animal]) -> Map<Text, Size> {
  proved require every family in queue {
    family.members == herd.filter(animal => animal.leader() == family.leader.tag)
  }

  claim every tag, truck in result {
    truck < trucks.count and queue.any(family => family.leader.tag == tag)
  }

  claim every truck in 0..trucks.count {
    head_on(truck, result, herd) <= trucks.head and kg_on(truck, result, herd) <= trucks.kg
  }

  var places = Map<Text, Size>()
  var loads = List.filled(trucks.count, Load {})
  for family in queue {
    invariant loads.size == trucks.count
    invariant every tag, truck in places {
      truck < trucks.count and queue.any(other => other.leader.tag == tag)
    }

    invariant every truck, load in loads {
      head_on(truck, places, herd) <= load.head <= trucks.head
        and kg_on(truck, places, herd) <= load.kg <= trucks.kg
    }

    (head, kg) = (family.members.size, family.kg())
    truck = loads.find_where(load => load.head + head <= trucks.head and load.kg + kg <= trucks.kg)
      else continue
    spec before = places
    places[family.leader.tag] = truck
    loads[truck] = Load { head: loads[truck].head + head, kg: loads[truck].kg + kg }
    prove every other in 0..trucks.count {
      head_on(other, places, herd)
          <= head_on(other, before, herd) + (if other == truck { head } else { 0 })
        and kg_on(other, places, herd)
          <= kg_on(other, before, herd) + (if other == truck { kg } else { 0 })
    } by {
      adds_one_family(other, before, places, family.leader.tag, herd)
    }
  }

  places
}

pub spec fn head_on(truck: Int, places: Map<Text, Size>, herd: [Animal]) -> Int {
  herd.count(animal => places.get(animal.leader()) == truck)
}

pub spec fn kg_on(truck: Int, places: Map<Text, Size>, herd: [Animal]) -> Int {
  herd.sum(animal => if places.get(animal.leader()) == truck { animal.kg } else { 0 })
}

// Placing one family adds at most that family to its truck, and nothing to any other.
proof fn adds_one_family(
  truck: Int,
  before: Map<Text, Size>,
  after: Map<Text, Size>,
  leader: Text,
  herd: [Animal],
) {
  require every tag: Text { tag == leader or after.get(tag) == before.get(tag) }

  spec members = herd.filter(animal => animal.leader() == leader)
  spec is_aboard = after.get(leader) == truck
  claim head_on(truck, after, herd)
    <= head_on(truck, before, herd) + (if is_aboard { members.size } else { 0 })
  claim kg_on(truck, after, herd)
    <= kg_on(truck, before, herd) + (if is_aboard { members.sum(animal => animal.kg) } else { 0 })

  if herd.size > 0 {
    adds_one_family(truck, before, after, leader, herd[..herd.size - 1])
  }
}
