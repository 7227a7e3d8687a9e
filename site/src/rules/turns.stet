// What it means for the groups to choose in order, and for their trucks to be boarded in order.
// This is only for the claims.
import time { Date }
import ./assign { Seat }
import ./family { Family }
import ./group { Group, Trucks }
import ./trucks { aboard, has_no_room, head_of, kg_of, takes_first_room }

// No family is in a group that doesn't accept it, and none passes by a group that does and has
// room.
pub spec fn follows_the_groups(
  seats: Map<Text, Seat>,
  groups: [Group],
  families: [Family],
  day: Date,
) -> Bool {
  every family in families {
    seats.get(family.leader.tag) is some(seat) and every index, group in groups {
      if not group.accepts(family, day) {
        seat.group != index
      } else if group.trucks is some(trucks) {
        has_its_turn(family, index, trucks, seats, families)
      } else {
        seat.group <= index
      }
    }
  }
}

// Unless an earlier group has taken it, the family only passes by a truck of this group if the
// families that come before it in the order have left it no room there.
pub spec fn has_its_turn(
  family: Family,
  group: Size,
  trucks: Trucks,
  seats: Map<Text, Seat>,
  families: [Family],
) -> Bool {
  seats.get(family.leader.tag) is some(seat)
    and if seat.group >= group {
      every truck in 0..(if seat.group == group { seat.truck } else { trucks.count }) {
        load = families.filter(other => {
          seats.get(other.leader.tag) == Seat { group, truck } and is_ahead(other, family, trucks)
        })

        has_no_room(family, load, trucks)
      }
    }
}

spec fn is_ahead(one: Family, other: Family, trucks: Trucks) -> Bool {
  trucks.priority.puts_first(one.leader, other.leader)
}

// The same, said of the places on one group's trucks.
pub spec fn is_placed_in_turn(
  family: Family,
  places: Map<Text, Size>,
  trucks: Trucks,
  families: [Family],
) -> Bool {
  every truck in 0..(places.get(family.leader.tag) else trucks.count) {
    has_no_room(family, aboard_ahead(family, truck, places, trucks, families), trucks)
  }
}

spec fn aboard_ahead(
  family: Family,
  truck: Int,
  places: Map<Text, Size>,
  trucks: Trucks,
  families: [Family],
) -> [Family] {
  families.filter(
    other => places.get(other.leader.tag) == truck and is_ahead(other, family, trucks)
  )
}

pub proof fn a_queue_keeps_turns(
  queue: [Family],
  at: Int,
  places: Map<Text, Size>,
  trucks: Trucks,
  families: [Family],
) {
  require 0 <= at < queue.size, takes_first_room(queue[at], queue[..at], places, trucks)
  require queue.all_distinct(family => family.leader.tag)
  require every family in queue { families.has(family) }
  require every other in queue[..at] { is_ahead(other, queue[at], trucks) }
  claim is_placed_in_turn(queue[at], places, trucks, families)

  family = queue[at]
  prove every truck in 0..(places.get(family.leader.tag) else trucks.count) {
    has_no_room(family, aboard_ahead(family, truck, places, trucks, families), trucks)
  } by {
    a_part_weighs_no_more(
      aboard(truck, places, queue[..at]),
      aboard_ahead(family, truck, places, trucks, families),
    )
  }
}

proof fn a_part_weighs_no_more(some_of: [Family], all: [Family]) {
  decreases some_of.size
  require some_of.all_distinct(family => family.leader.tag)
  require every family in some_of { all.has(family) }
  claim head_of(some_of) <= head_of(all) and kg_of(some_of) <= kg_of(all)

  if some_of.last() is some(last) and all.find(last) is some(at) {
    a_part_weighs_no_more(some_of[..some_of.size - 1], all.without(at))
  }
}

pub proof fn seats_keep_turns(
  family: Family,
  group: Size,
  trucks: Trucks,
  places: Map<Text, Size>,
  seats: Map<Text, Seat>,
  families: [Family],
) {
  require families.has(family), is_placed_in_turn(family, places, trucks, families)
  require every other in families {
    seats.get(other.leader.tag) is some(seat)
      and places.get(other.leader.tag) == if seat.group == group { some(seat.truck) } else { none }
  }

  claim has_its_turn(family, group, trucks, seats, families)

  prove every truck: Size {
    identical(
      aboard_ahead(family, truck, places, trucks, families),
      families.filter(other => {
        seats.get(other.leader.tag) == Seat { group, truck } and is_ahead(other, family, trucks)
      }),
    )
  }
}
