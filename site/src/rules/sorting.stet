// The whole answer for a ranch: who is in each group, why, and the passes that put them there.
import codec
import json
import sha256
import time { Date }
import ./animal { Animal, tag_order }
import ./assign { Seat, assign }
import ./family { Family, families_of }
import ./group { Group }
import ./loading {
  are_loads_of, are_within_limits, keep_pairs_together, lists_its_seats, loads_keep_limits,
  loads_keep_pairs,
}
import ./passes { Plan, are_biggest_first, follow, plan_passes, sorts, trips_in }
import ./ranch { Ranch }
import ./turns { follows_the_groups }

// A group as it turned out. `held` would have joined it but for a waiting period, and `left_off`
// but for the trucks. The rest has no `id`.
pub data Mob {
  id: Size?,
  letter: Text,
  name: Text,
  is_sale: Bool,
  animals: List<Animal>,
  held: List<Animal>,
  left_off: List<Animal>,
}

// `mobs` has one for each group, in order, and then the rest.
pub data Sorting { seats: Map<Text, Seat>, mobs: List<Mob>, plan: Plan }

// These claims are about the harm that must never happen in the yard, from one end of the work to
// the other. assign.stet and passes.stet claim each step's own rules.
pub fn sort_herd(ranch: Ranch) -> Sorting {
  spec plan = result.plan

  // The sheets lead each animal to the group that the page lists it in.
  claim result.mobs.size == ranch.groups.size + 1
  claim every tag, animal in ranch.herd.animals {
    every index, mob in result.mobs {
      mob.animals.has(animal) == (follow(plan.passes, tag, plan.start) == some(:group(index)))
    }
  }

  claim every _, animal in ranch.herd.animals { result.mobs.any(mob => mob.animals.has(animal)) }

  // That's also the group that's shown beside the animal, under the name that it was given.
  claim every tag, animal in ranch.herd.animals {
    result.mob_of(tag) is some(mob) and mob.animals.has(animal)
  }

  claim every index, group in ranch.groups {
    result.mobs[index].name == group.name and result.mobs[index].id == group.id
  }

  // No animal with medicine still in it is listed in a group that's marked for sale.
  claim every index, group in ranch.groups { result.mobs[index].is_sale == group.is_sale }
  claim every mob in result.mobs {
    every animal in mob.animals { not (mob.is_sale and animal.is_waiting(ranch.day)) }
  }

  // No pass ever sends an unweaned calf one way and its mother another.
  claim every tag, calf in ranch.herd.animals {
    every pass in plan.passes {
      if calf.mother is some(mother) { pass.calls.get(tag) == pass.calls.get(mother) }
    }
  }

  // A group lists just the animals that are seated in it, each once.
  claim every index, mob in result.mobs {
    lists_its_seats(mob.animals, index, ranch.herd, result.seats)
  }

  // No loading list is over its truck's limits, or has a calf without its mother.
  claim every index, group in ranch.groups {
    if group.trucks is some(trucks) { are_within_limits(result.loads(result.mobs[index]), trucks) }
  }

  claim every mob in result.mobs { keep_pairs_together(result.loads(mob)) }

  // A family is only seated in a group that accepts it, and only passes one by for want of room.
  spec all_families = families_of(ranch.herd).values()
  claim follows_the_groups(result.seats, ranch.groups, all_families, ranch.day)

  // Each group says rightly who it turned away, and why.
  claim every index, group in ranch.groups {
    tells_who_missed(result.mobs[index], index, group, ranch.day, result.seats, all_families)
  }

  // No other plan sorts the herd so in fewer trips, and the biggest groups leave first.
  claim every other: Plan {
    if sorts(other, result.seats) { trips_in(plan.passes) <= trips_in(other.passes) }
  }

  claim are_biggest_first(plan.passes, result.seats)

  seats = assign(ranch.herd, ranch.groups, ranch.day)
  families = families_of(ranch.herd).values()
  mobs = List.filled_by(ranch.groups.size + 1, index => mob_at(index, ranch, seats, families))
  sorting = Sorting { seats, mobs, plan: plan_passes(seats) }
  prove every index, mob in sorting.mobs {
    loads = sorting.loads(mob)
    keep_pairs_together(loads)
      and if ranch.groups.get(index) is some(group) and group.trucks is some(trucks) {
        are_within_limits(loads, trucks)
      }
  } by {
    loads_keep_pairs(sorting.loads(mob), mob.animals, index, ranch.herd, sorting.seats)
    if ranch.groups.get(index) is some(group) and group.trucks is some(trucks) {
      loads_keep_limits(sorting.loads(mob), mob.animals, index, trucks, ranch.herd, sorting.seats)
    }
  }

  sorting
}

fn mob_at(index: Size, ranch: Ranch, seats: Map<Text, Seat>, families: [Family]) -> Mob {
  claim result.is_sale == (ranch.groups.get(index) is some(group) and group.is_sale)
  claim if ranch.groups.get(index) is some(group) {
    tells_who_missed(result, index, group, ranch.day, seats, families)
  }

  claim if ranch.groups.get(index) is some(group) {
    result.name == group.name and result.id == group.id
  }

  claim lists_its_seats(result.animals, index, ranch.herd, seats)
  claim every animal in result.animals { ranch.herd.animals.get(animal.tag) == animal }
  claim every tag, animal in ranch.herd.animals {
    result.animals.has(animal) == (seats[tag].group == index)
  }

  group: read Group? = ranch.groups.get(index)
  (held, left_off) = if group is some(rule) {
    turned_away(rule, families.filter(family => seats[family.leader.tag].group > index), ranch.day)
  } else {
    ([], [])
  }

  Mob {
    id: group?.id,
    letter: letter_for(index),
    name: group?.name else ranch.rest_name,
    is_sale: group?.is_sale else false,
    animals: by_tag(ranch.herd.animals.values().filter(animal => seats[animal.tag].group == index)),
    held,
    left_off,
  }
}

// Of the families that went to later groups, returns the animals that fit this one's clauses: first
// those that it bars, and then those that it had no room for.
fn turned_away(group: Group, later: [Family], day: Date) -> (List<Animal>, List<Animal>) {
  claim is_permutation(result.0, members_of(held_of(later, group, day)))
  claim is_permutation(result.1, members_of(left_off_of(later, group, day)))

  var held = List<Family>(), left_off = List<Family>()
  for at, family in later {
    // The claims pick these families in words of their own, so that one slip can't change both.
    invariant identical(held[..], held_of(later[..at], group, day))
    invariant identical(left_off[..], left_off_of(later[..at], group, day))

    if not group.fits(family, day) { continue }
    if group.bars(family, day) { held.push(family) } else { left_off.push(family) }
  }

  (
    by_tag(held.flat_map(family => family.members)),
    by_tag(left_off.flat_map(family => family.members)),
  )
}

// Of the families that fit a group's clauses and went to a later one, `held` has those that
// medicine keeps out of a sale, and `left_off` has all the others.
spec fn tells_who_missed(
  mob: Mob,
  index: Size,
  group: Group,
  day: Date,
  seats: Map<Text, Seat>,
  families: [Family],
) -> Bool {
  later =
    families.filter(family => seats.get(family.leader.tag) is some(seat) and seat.group > index)
  is_permutation(mob.held, members_of(held_of(later, group, day)))
    and is_permutation(mob.left_off, members_of(left_off_of(later, group, day)))
}

spec fn held_of(later: [Family], group: Group, day: Date) -> [Family] {
  later.filter(family => group.fits(family, day) and group.is_sale and has_a_wait(family, day))
}

spec fn left_off_of(later: [Family], group: Group, day: Date) -> [Family] {
  later.filter(family => group.accepts(family, day))
}

spec fn members_of(families: [Family]) -> [Animal] { families.flat_map(family => family.members) }

spec fn has_a_wait(family: Family, day: Date) -> Bool {
  any animal in family.members { animal.is_waiting(day) }
}

fn by_tag(animals: [Animal]) -> List<Animal> {
  claim is_permutation(result, animals)

  animals.sorted_by(animal => tag_order(animal.tag))
}

// Letters run from A to Z, and then from A2.
fn letter_for(index: Size) -> Text {
  letter = Char(u8(65 + index % 26))
  if index < 26 { "{letter}" } else { "{letter}{index / 26 + 1}" }
}

pub fn Mob.kg(self) -> Int { @animals.sum(animal => animal.kg) }

pub fn Sorting.mob_of(self, tag: Str) -> read Mob? { @mobs.get((try @seats.get(tag)).group) }

// The animals on each truck that a group uses. A group with no trucks has them all in one load.
pub fn Sorting.loads(self, mob: Mob) -> List<List<Animal>> {
  claim are_loads_of(result, mob.animals, @seats)
  claim every animal in mob.animals {
    any load in result { load.has(animal) }
  }

  last = mob.animals.map(animal => @seats[animal.tag].truck).max() else return []
  loads = List.filled_by(
    last + 1,
    truck => mob.animals.filter(animal => @seats[animal.tag].truck == truck),
  )
  prove every animal in mob.animals { loads[@seats[animal.tag].truck].has(animal) }
  loads
}

// A short code that's printed on every sheet, so that sheets from two plans aren't mixed up.
pub fn Sorting.code(self) -> Text {
  places = @mobs.map(mob => mob.animals.map(animal => "{animal.tag}/{@seats[animal.tag].truck}"))
  names = @mobs.map(mob => "{mob.name}/{mob.is_sale}")
  codec.hex(sha256.sha256(json.encode(places + [names]))[..3]).upper_ascii()
}
