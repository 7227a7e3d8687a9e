// What a group's loading lists have to be, and why they are. This is only for the claims.
import ./animal { Animal }
import ./assign { Seat, head_in, kg_in }
import ./group { Trucks }
import ./herd { Herd }

// `listed` has the herd's own record of each animal that's seated in the group, once, and no other.
pub spec fn lists_its_seats(
  listed: [Animal],
  group: Size,
  herd: Herd,
  seats: Map<Text, Seat>,
) -> Bool {
  is_permutation(
    listed,
    herd.animals.values().filter(animal => seats.get(animal.tag)?.group == group),
  )
}

// Each animal is on the list of its own truck and of no other, and the last truck isn't empty.
pub spec fn are_loads_of(loads: [List<Animal>], listed: [Animal], seats: Map<Text, Seat>) -> Bool {
  (every animal in listed {
    seats.get(animal.tag) is some(seat) and seat.truck < loads.size
  })
    and (every truck, load in loads {
      identical(load, listed.filter(animal => seats.get(animal.tag)?.truck == truck))
    })
    and if loads.last() is some(last) { not last.is_empty() }
}

pub spec fn are_within_limits(loads: [List<Animal>], trucks: Trucks) -> Bool {
  loads.size <= trucks.count and every load in loads {
    load.size <= trucks.head and load.sum(animal => animal.kg) <= trucks.kg
  }
}

pub spec fn keep_pairs_together(loads: [List<Animal>]) -> Bool {
  every load in loads {
    every calf in load {
      if calf.mother is some(tag) { load.any(mother => mother.tag == tag) }
    }
  }
}

pub proof fn loads_keep_limits(
  loads: [List<Animal>],
  listed: [Animal],
  group: Size,
  trucks: Trucks,
  herd: Herd,
  seats: Map<Text, Seat>,
) {
  spec animals = herd.animals.values()

  require lists_its_seats(listed, group, herd, seats), are_loads_of(loads, listed, seats)
  require every _, seat in seats {
    if seat.group == group {
      seat.truck < trucks.count
        and head_in(seat, seats, animals) <= trucks.head
        and kg_in(seat, seats, animals) <= trucks.kg
    }
  }

  claim are_within_limits(loads, trucks)

  prove every truck, load in loads {
    load.size == head_in(Seat { group, truck }, seats, animals)
      and load.sum(animal => animal.kg) == kg_in(Seat { group, truck }, seats, animals)
  } by {
    permutation_filter(
      listed,
      animals.filter(animal => seats.get(animal.tag)?.group == group),
      animal => seats.get(animal.tag)?.truck == truck,
    )
  }

  prove every truck, load in loads {
    if load.first() is some(animal) { seats.get(animal.tag) == Seat { group, truck } }
  }
}

pub proof fn loads_keep_pairs(
  loads: [List<Animal>],
  listed: [Animal],
  group: Size,
  herd: Herd,
  seats: Map<Text, Seat>,
) {
  require lists_its_seats(listed, group, herd, seats), are_loads_of(loads, listed, seats)
  require every tag, calf in herd.animals {
    if calf.mother is some(mother) { seats.get(tag) == seats.get(mother) }
  }

  claim keep_pairs_together(loads)

  prove every calf in listed {
    if calf.mother is some(tag) {
      herd.animals.get(tag) is some(mother)
        and listed.has(mother)
        and seats.get(mother.tag) == seats.get(calf.tag)
    }
  }
}
