// Who may be left in a group that isn't their own. Its clauses don't count, but the rules about
// medicine, trucks and calves do.
import ./animal { Animal }
import ./ranch { Ranch }
import ./sorting { Sorting, sort_herd }
import ./strays { count_unsorted, is_stray }
import ./tally { Entry, Spot, Tally }

pub type Objection =
  | not_a_stray_there(tag: Text)
  | waiting(tag: Text, treated: Text)
  | limited_to_trucks(tag: Text, group: Text)
  | parted(calf: Text, mother: Text)

Objection is Shown {
  fn text(self) -> Text {
    match self {
      :not_a_stray_there(tag) => "{tag} is no longer a stray in that group."
      :waiting(tag, treated) => "{treated} is in its waiting period, so "
        + "{if tag == treated { "it" } else { tag[..] }} can't be left in a group that's for sale."
      :limited_to_trucks(tag, group) =>
        "{group} is limited to truckloads, and {tag} is on none of its loading lists."
      :parted(calf, mother) =>
        "Calf {calf} has to be with its mother {mother}. Bring them together first."
    }
  }
}

// It stands in a group that has no trucks, with its whole family, none of whom is waiting if that
// group is for sale.
pub spec fn may_stay(tag: Text, spots: Map<Text, Spot>, ranch: Ranch) -> Bool {
  ranch.herd.animals.get(tag) is some(animal)
    and spots.get(tag) is some(:group(index))
    and index <= ranch.groups.size
    and not (ranch.groups.get(index) is some(rule) and rule.trucks is not none)
    and every other, member in ranch.herd.animals {
      if member.leader() == animal.leader() {
        spots.get(other) == some(:group(index))
          and not (ranch.groups.get(index) is some(group)
            and group.is_sale
            and member.is_waiting(ranch.day))
      }
    }
}

// The entry that leaves a stray in the group where it was seen. Fails with an Objection.
pub fn leave_in(index: Size, tag: Str, tally: Tally, ranch: Ranch, sorting: Sorting) -> Entry {
  require index <= ranch.groups.size
  claim succeeds
    == (tally.spots.get(tag) == some(:group(index))
      and sorting.seats.get(tag)?.group != index
      and not tally.left_there.has(tag)
      and may_stay(tag, tally.spots, ranch))

  claim if succeeds {
    result.left_there == tag and every other: Text {
      result.moves.get(other) == if other == tag { some(Spot.group(index)) } else { none }
    }
  }

  group = Spot.group(index)
  if tally.spots.get(tag) != group or not is_stray(tally, sorting, tag, group) {
    fail Objection.not_a_stray_there(tag)
  }

  leader = ranch.herd.animals[tag].leader()
  family = ranch.herd.animals.values().filter(animal => animal.leader() == leader)
  for member in family {
    if is_waiting_in_a_sale(member, group, ranch) { fail Objection.waiting(tag, member.tag) }
  }

  if has_trucks(index, ranch) { fail Objection.limited_to_trucks(tag, group.name(sorting)) }

  for member in family {
    if is_parted(member, tally.spots) { fail Objection.parted(member.tag, leader) }
  }

  prove every _, member in ranch.herd.animals {
    if member.leader() == leader {
      family.has(member) and tally.spots.get(member.tag) == tally.spots.get(leader)
    }
  }

  prove tally.spots.get(leader) == some(group)
  Entry { ..Entry.of(tag, group), left_there: some(tag) }
}

pub fn those_that_may_stay(tags: Set<Text>, spots: Map<Text, Spot>, ranch: Ranch) -> Set<Text> {
  claim every tag: Text {
    result.has(tag) == (tags.has(tag) and may_stay(tag, spots, ranch))
  }

  if tags.is_empty() { return Set() }

  // This goes through the herd once, however many have been left.
  var barred_leaders = Set<Text>()
  for _, animal in ranch.herd.animals {
    invariant every other, done in ranch.herd.animals {
      if not _rest.has(other) and is_amiss(done, spots, ranch) { barred_leaders.has(done.leader()) }
    }

    invariant every leader in barred_leaders {
      any _, member in ranch.herd.animals {
        member.leader() == leader and is_amiss(member, spots, ranch)
      }
    }

    if is_amiss(animal, spots, ranch) { barred_leaders.add(animal.leader()) }
  }

  tags.filter(tag => {
    ranch.herd.animals.get(tag) is some(animal)
      and spots.get(tag) is some(:group(index))
      and index <= ranch.groups.size
      and not has_trucks(index, ranch)
      and not barred_leaders.has(animal.leader())
  })
}

fn has_trucks(index: Size, ranch: Ranch) -> Bool { ranch.groups.get(index)?.trucks is not none }

fn is_amiss(animal: Animal, spots: Map<Text, Spot>, ranch: Ranch) -> Bool {
  is_parted(animal, spots)
    or (spots.get(animal.tag) is some(spot) and is_waiting_in_a_sale(animal, spot, ranch))
}

fn is_parted(animal: Animal, spots: Map<Text, Spot>) -> Bool {
  spots.get(animal.tag) != spots.get(animal.leader())
}

fn is_waiting_in_a_sale(animal: Animal, spot: Spot, ranch: Ranch) -> Bool {
  spot is :group(index)
    and (ranch.groups.get(index)?.is_sale else false)
    and animal.is_waiting(ranch.day)
}

// The harm that must never happen, whatever has been recorded: the page counts an animal as left,
// or the day as done, with medicine in a sale or with a cow and her calf apart.
pub proof fn leaving_hides_no_harm(ranch: Ranch, entries: [Entry]) {
  claim if sort_herd(ranch) returns sorting {
    if Tally.of(ranch, entries) returns tally {
      if count_unsorted(tally, sorting) returns unsorted {
        every tag, animal in ranch.herd.animals {
          if tally.left_there.has(tag)
              or tally.left_there.has(animal.mother else tag)
              or unsorted.strays + unsorted.missing + unsorted.in_pens == 0 {
            tally.spots.get(tag) is some(:group(index))
              and tally.spots.get(animal.mother else tag) == some(:group(index))
              and not (sorting.mobs.get(index) is some(mob)
                and mob.is_sale
                and animal.is_waiting(ranch.day))
          }
        }
      }
    }
  }
}
