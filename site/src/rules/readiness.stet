// Whether a group is ready to leave the yard.
import ./animal { Animal, tag_order }
import ./herd { Herd }
import ./ranch { Ranch }
import ./sorting { Mob, Sorting, sort_herd }
import ./strays { is_stray }
import ./tally { Entry, Spot, Tally }

// `short` counts the group's own animals that are missing, held aside or left in another group,
// which don't hold it up. The last four lists have all that does. Tags are in counting order.
pub data Readiness {
  head: Int,
  short: Int,
  left_here: List<Text>,
  // The pen whose pass lets it out, if that isn't empty.
  unfinished_pens: List<Size>,
  // Its own animals that stand in a pen, or as strays in another group.
  elsewhere: List<Text>,
  strays: List<Text>,
  // The calves that stand in it without their mothers, or whose mothers do without them.
  parted_calves: List<Text>,
}

pub fn Readiness.is_ready(self) -> Bool {
  @unfinished_pens.is_empty()
    and @elsewhere.is_empty()
    and @strays.is_empty()
    and @parted_calves.is_empty()
}

pub fn readiness_of(index: Size, tally: Tally, herd: Herd, sorting: Sorting) -> Readiness {
  // Each of these four functions claims one condition of being ready, and nothing else counts.
  claim result.is_ready()
    == (unfinished_pens(index, tally, sorting).is_empty()
      and elsewhere(index, tally, sorting).is_empty()
      and strays_in(index, tally, sorting).is_empty()
      and parted_calves(index, tally, herd).is_empty())

  // One that's been left is in the head of the group that it stands in, and its own is short by it.
  claim result.head == tally.spots.count((_, spot) => spot == :group(index))
  claim result.short == shortfall(index, tally, sorting).size
  claim every tag: Text {
    result.left_here.has(tag)
      == (tally.left_there.has(tag) and tally.spots.get(tag) == some(:group(index)))
  }

  Readiness {
    head: tally.head_at(:group(index)),
    short: shortfall(index, tally, sorting).size,
    left_here: in_order(tally.left_there.keys().filter(tag => tally.spots[tag] == :group(index))),
    unfinished_pens: unfinished_pens(index, tally, sorting),
    elsewhere: in_order(elsewhere(index, tally, sorting)),
    strays: in_order(strays_in(index, tally, sorting)),
    parted_calves: in_order(parted_calves(index, tally, herd)),
  }
}

fn shortfall(index: Size, tally: Tally, sorting: Sorting) -> Map<Text, Spot> {
  claim every tag: Text {
    result.has(tag)
      == (sorting.seats.get(tag)?.group == index
        and tally.spots.get(tag) is some(spot)
        and spot != :group(index)
        and (tally.left_there.has(tag) or spot is :missing | :aside))
  }

  tally.spots.filter((tag, spot) => {
    sorting.seats.get(tag)?.group == index
      and (spot is :missing | :aside or tally.group_of(tag, sorting) != index)
  })
}

fn unfinished_pens(index: Size, tally: Tally, sorting: Sorting) -> List<Size> {
  claim result.is_empty() == every pass in sorting.plan.passes {
    if pass.exits.side_of(:group(index)) is not none {
      every _, spot in tally.spots { spot != :pen(pass.pen) }
    }
  }

  passes = sorting.plan.passes.filter(pass => {
    pass.exits.side_of(:group(index)) is not none and tally.head_at(:pen(pass.pen)) > 0
  })

  passes.map(pass => pass.pen)
}

fn elsewhere(index: Size, tally: Tally, sorting: Sorting) -> List<Text> {
  claim result.is_empty() == every tag, spot in tally.spots {
    if sorting.seats.get(tag)?.group == index {
      spot == :group(index) or spot is :missing | :aside or tally.left_there.has(tag)
    }
  }

  own = tally.spots.filter((tag, _) => tally.group_of(tag, sorting) == index)
  own.filter((_, spot) => spot != :group(index) and spot is :pen(_) | :group(_)).keys()
}

fn strays_in(index: Size, tally: Tally, sorting: Sorting) -> List<Text> {
  claim result.is_empty() == every tag, spot in tally.spots {
    if spot == :group(index) {
      sorting.seats.get(tag)?.group == index or tally.left_there.has(tag)
    }
  }

  tally.spots
    .filter((tag, spot) => spot == :group(index) and is_stray(tally, sorting, tag, spot))
    .keys()
}

fn parted_calves(index: Size, tally: Tally, herd: Herd) -> List<Text> {
  claim result.is_empty() == every tag, calf in herd.animals {
    if calf.mother is some(mother) {
      (tally.spots.get(tag) == some(:group(index)))
        == (tally.spots.get(mother) == some(:group(index)))
    }
  }

  group = Spot.group(index)
  parted = herd.animals.filter((tag, calf) => {
    calf.mother is some(mother)
      and (tally.spots.get(tag) == group) != (tally.spots.get(mother) == group)
  })

  parted.keys()
}

fn in_order(tags: [Text]) -> List<Text> {
  claim is_permutation(result, tags)

  tags.sorted_by(tag => tag_order(tag))
}

// The harm that must never happen, whatever has been recorded: a group leaves with an animal that
// the page lists in another and nobody chose to leave there, with one that's on none of its trucks'
// lists, with medicine in a sale, or with a cow or a calf but not the other.
pub proof fn a_ready_group_is_safe_to_load(ranch: Ranch, entries: [Entry], index: Size) {
  claim if sort_herd(ranch) returns sorting {
    if Tally.of(ranch, entries) returns tally {
      if readiness_of(index, tally, ranch.herd, sorting) returns found {
        if found.is_ready() { is_safe_to_load(index, tally, ranch, sorting) }
      }
    }
  }
}

spec fn is_safe_to_load(index: Size, tally: Tally, ranch: Ranch, sorting: Sorting) -> Bool {
  every tag, animal in ranch.herd.animals {
    if tally.spots.get(tag) == some(:group(index)) {
      sorting.mobs.get(index) is some(mob)
        and (mob.animals.has(animal) or tally.left_there.has(tag))
        and (ranch.groups.get(index)?.trucks is none or is_on_a_list(animal, mob, sorting))
        and not (mob.is_sale and animal.is_waiting(ranch.day))
        and tally.spots.get(animal.mother else tag) == some(:group(index))
        and every other, calf in ranch.herd.animals {
          if calf.mother == tag { tally.spots.get(other) == some(:group(index)) }
        }
    }
  }
}

spec fn is_on_a_list(animal: Animal, mob: Mob, sorting: Sorting) -> Bool {
  if sorting.loads(mob) returns loads {
    any load in loads { load.has(animal) }
  }
}
