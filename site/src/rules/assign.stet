// Gives every animal its group. The groups choose in order, and a family joins the first one that
// accepts it and has room. Whoever is left over stays with the rest, which is never for sale.
import time { Date }
import ./family { Family, families_of }
import ./animal { Animal }
import ./group { Group, Trucks }
import ./herd { Herd }
import ./trucks { board, head_on, kg_on }
import ./turns {
  a_queue_keeps_turns, follows_the_groups, has_its_turn, is_placed_in_turn, seats_keep_turns,
}

// `group` is a position in the list of groups, and the one after the last stands for the rest.
// `truck` counts from 0, and is 0 in a group that has no trucks.
pub data Seat { group: Size, truck: Size = 0 }

// Returns each animal's seat, by its tag.
pub fn assign(herd: Herd, groups: [Group], day: Date) -> Map<Text, Seat> {
  // Every animal has one seat, and nothing else has any.
  claim every tag, _ in herd.animals { result.has(tag) }
  claim every tag, seat in result { herd.animals.has(tag) and seat.group <= groups.size }

  // An animal in its waiting period never joins a sale group.
  claim every tag, animal in herd.animals {
    if groups.get(result[tag].group) is some(group) and group.is_sale { not animal.is_waiting(day) }
  }

  // An unweaned calf is in its mother's group, and on her truck.
  claim every tag, calf in herd.animals {
    if calf.mother is some(mother) { result[tag] == result[mother] }
  }

  // No truck carries too many head or too much weight, and no truck is made up.
  claim every _, seat in result {
    if groups.get(seat.group) is some(group) and group.trucks is some(trucks) {
      seat.truck < trucks.count
        and head_in(seat, result, herd.animals.values()) <= trucks.head
        and kg_in(seat, result, herd.animals.values()) <= trucks.kg
    }
  }

  // A family is only in a group whose clauses it fits. It only misses an earlier one that would
  // accept it for want of room on the trucks, which went to families that the priority puts first.
  claim follows_the_groups(result, groups, families_of(herd).values(), day)

  animals = herd.animals.values()
  families = families_of(herd)
  picks = pick_in_turn(families, groups, day, animals)
  seats = seats_from(picks, animals)
  prove every _, animal in herd.animals { families[animal.leader()].members.has(animal) }
  prove every tag, animal in herd.animals { seats[tag] == seat_of(animal.leader(), picks) }
  prove every _, seat in seats {
    if picks.get(seat.group) is some(pick) {
      head_in(seat, seats, animals) <= head_on(seat.truck, pick, animals)
        and kg_in(seat, seats, animals) <= kg_on(seat.truck, pick, animals)
    }
  } by {
    if seat.group < picks.size { seated_were_picked(seat, seats, picks[seat.group], animals) }
  }

  prove every tag, family in families {
    family.leader.tag == tag
      and seats.get(tag) == seat_of(tag, picks)
      and if groups.get(seat_of(tag, picks).group) is some(group) { group.accepts(family, day) }
  }

  prove every _, family in families {
    every index, group in groups {
      if group.trucks is some(trucks) and group.accepts(family, day) {
        has_its_turn(family, index, trucks, seats, families.values())
      }
    }
  } by {
    if group.trucks is some(trucks) {
      picks_keep_turns(family, index, group, trucks, day, families, picks, seats)
    }
  }

  seats
}

// The families that one group takes, as the truck of each by its leader's tag.
type Pick = Map<Text, Size>

fn pick_in_turn(
  families: Map<Text, Family>,
  groups: [Group],
  day: Date,
  herd: [Animal],
) -> List<Pick> {
  proved require are_whole(families, herd)
  claim result.size == groups.size
  claim every at, pick in result { is_allowed(pick, groups[at], families, day, herd) }
  claim every at, pick in result { misses_nobody(pick, groups[at], families, day, result[..at]) }
  claim every at, pick in result { goes_in_turn(pick, groups[at], families, day, result[..at]) }

  var picks = List<Pick>()
  for index, group in groups {
    invariant picks.size == index

    picks.push(pick_for(group, families, picks, day, herd))
  }

  picks
}

fn pick_for(
  group: Group,
  families: Map<Text, Family>,
  earlier: [Pick],
  day: Date,
  herd: [Animal],
) -> Pick {
  proved require are_whole(families, herd)
  claim is_allowed(result, group, families, day, herd)
  claim misses_nobody(result, group, families, day, earlier)
  claim goes_in_turn(result, group, families, day, earlier)

  var queue = families.values().filter(family => {
    not earlier.any(pick => pick.has(family.leader.tag)) and group.accepts(family, day)
  })

  trucks = group.trucks else return Map.of(queue, family => (family.leader.tag, Size(0)))
  queue.sort_by(family => trucks.priority.rank(family))
  pick = board(queue, trucks, herd)
  prove every at, family in queue {
    is_placed_in_turn(family, pick, trucks, families.values())
  } by {
    a_queue_keeps_turns(queue, at, pick, trucks, families.values())
  }

  pick
}

fn seats_from(picks: [Pick], herd: [Animal]) -> Map<Text, Seat> {
  Map.of(herd, animal => (animal.tag, seat_of(animal.leader(), picks)))
}

fn seat_of(leader: Str, picks: [Pick]) -> Seat {
  group = picks.find_where(pick => pick.has(leader)) else return Seat { group: picks.size }
  Seat { group, truck: picks[group][leader] }
}

// The rest of this file is for the claims, and is never run.

pub spec fn head_in(seat: Seat, seats: Map<Text, Seat>, herd: [Animal]) -> Int {
  herd.count(animal => seats.get(animal.tag) == seat)
}

pub spec fn kg_in(seat: Seat, seats: Map<Text, Seat>, herd: [Animal]) -> Int {
  herd.sum(animal => if seats.get(animal.tag) == seat { animal.kg } else { 0 })
}

spec fn goes_in_turn(
  pick: Pick,
  group: Group,
  families: Map<Text, Family>,
  day: Date,
  earlier: [Pick],
) -> Bool {
  (every tag, _ in pick { not earlier.any(other => other.has(tag)) })
    and every tag, family in families {
      if group.trucks is some(trucks) and group.accepts(family, day) {
        earlier.any(other => other.has(tag))
          or is_placed_in_turn(family, pick, trucks, families.values())
      }
    }
}

spec fn are_whole(families: Map<Text, Family>, herd: [Animal]) -> Bool {
  every tag, family in families {
    family.leader.tag == tag and family.members == herd.filter(animal => animal.leader() == tag)
  }
}

spec fn is_allowed(
  pick: Pick,
  group: Group,
  families: Map<Text, Family>,
  day: Date,
  herd: [Animal],
) -> Bool {
  (every tag, _ in pick {
    families.get(tag) is some(family) and group.accepts(family, day)
  })
    and if group.trucks is some(trucks) {
      (every _, truck in pick { truck < trucks.count }) and every truck in 0..trucks.count {
        head_on(truck, pick, herd) <= trucks.head and kg_on(truck, pick, herd) <= trucks.kg
      }
    }
}

spec fn misses_nobody(
  pick: Pick,
  group: Group,
  families: Map<Text, Family>,
  day: Date,
  earlier: [Pick],
) -> Bool {
  every tag, family in families {
    if group.trucks is none and group.accepts(family, day) {
      pick.has(tag) or earlier.any(other => other.has(tag))
    }
  }
}

proof fn seated_were_picked(seat: Seat, seats: Map<Text, Seat>, pick: Pick, herd: [Animal]) {
  require every animal in herd {
    if seats.get(animal.tag) == seat { pick.get(animal.leader()) == seat.truck }
  }

  claim head_in(seat, seats, herd) <= head_on(seat.truck, pick, herd)
  claim kg_in(seat, seats, herd) <= kg_on(seat.truck, pick, herd)

  if herd.size > 0 { seated_were_picked(seat, seats, pick, herd[..herd.size - 1]) }
}

proof fn picks_keep_turns(
  family: Family,
  index: Size,
  group: Group,
  trucks: Trucks,
  day: Date,
  families: Map<Text, Family>,
  picks: [Pick],
  seats: Map<Text, Seat>,
) {
  require index < picks.size, goes_in_turn(picks[index], group, families, day, picks[..index])
  require group.trucks == trucks, group.accepts(family, day)
  require families.get(family.leader.tag) == family
  require every tag, other in families {
    other.leader.tag == tag and seats.get(tag) == seat_of(tag, picks)
  }

  claim has_its_turn(family, index, trucks, seats, families.values())

  if seat_of(family.leader.tag, picks).group >= index {
    seats_keep_turns(family, index, trucks, picks[index], seats, families.values())
  }
}
