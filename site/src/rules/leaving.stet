// Who may be left in a group that isn't their own. Its clauses don't count, but the rules about
// medicine and calves do.
import ./animal { Animal }
import ./ranch { Ranch }
import ./tally { Spot }

// It stands in a group with its whole family, none of whom is waiting if that group is for sale.
pub spec fn may_stay(tag: Text, spots: Map<Text, Spot>, ranch: Ranch) -> Bool {
  ranch.herd.animals.get(tag) is some(animal)
    and spots.get(tag) is some(:group(index))
    and every other, member in ranch.herd.animals {
      if member.leader() == animal.leader() {
        spots.get(other) == some(:group(index))
          and not (ranch.groups.get(index) is some(group)
            and group.is_sale
            and member.is_waiting(ranch.day))
      }
    }
}

pub fn those_that_may_stay(tags: Set<Text>, spots: Map<Text, Spot>, ranch: Ranch) -> Set<Text> {
  claim every tag: Text {
    result.has(tag) == (tags.has(tag) and may_stay(tag, spots, ranch))
  }

  if tags.is_empty() { return Set() }

  // This goes through the herd once, however many have been left.
  var barred_leaders = Set<Text>()
  for tag, animal in ranch.herd.animals {
    if is_parted(animal, spots) or (spots.get(tag) is some(spot) and bars(spot, animal, ranch)) {
      barred_leaders.add(animal.leader())
    }
  }

  tags.filter(tag => {
    ranch.herd.animals.get(tag) is some(animal)
      and spots.get(tag) is some(:group(_))
      and not barred_leaders.has(animal.leader())
  })
}

fn is_parted(animal: Animal, spots: Map<Text, Spot>) -> Bool {
  spots.get(animal.tag) != spots.get(animal.leader())
}

fn bars(spot: Spot, animal: Animal, ranch: Ranch) -> Bool {
  spot is :group(index)
    and (ranch.groups.get(index)?.is_sale else false)
    and animal.is_waiting(ranch.day)
}
