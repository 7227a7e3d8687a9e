// Where each animal stands while the herd is being sorted, going by what the gate has recorded.
import json { Json }
import ./animal { tag_order }
import ./leaving { those_that_may_stay, may_stay }
import ./passes { Pass, Place }
import ./ranch { Ranch }
import ./sorting { Sorting }

// An animal may be somewhere that no side of the gate leads to.
pub type Spot = pen(Size) | group(Size) | aside | missing

// What one press of a button records: where it puts each animal, by its tag. `left_there`
// names one of them that's to count as one of the group that it's put in.
pub data Entry { moves: Map<Text, Spot>, left_there: Text? = none }

pub Spot is Json
pub Entry is Json { is_saved = true }

// Only `Tally.of` makes one. Those in `left_there` count as one of the group that they stand in.
pub type Tally { pub readonly spots: Map<Text, Spot>, pub readonly left_there: Set<Text> }
  claim every tag in @left_there { @spots.get(tag) is some(:group(_)) }

pub fn spot_at(place: Place) -> Spot {
  match place {
    :pen(number) => :pen(number)
    :group(index) => :group(index)
  }
}

// Groups may share a name, as new ones do, and then their letters tell them apart.
pub fn Spot.name(self, sorting: Sorting) -> Text {
  match self {
    :pen(number) => "pen {number}"
    :group(index) => {
      mob = sorting.mobs[index]
      is_shared = sorting.mobs.count(other => other.name == mob.name) > 1
      if is_shared { "{mob.name} ({mob.letter})" } else { mob.name }
    }
    :aside => "held aside"
    :missing => "missing"
  }
}

// `entries` has the latest last. The gate is believed, wherever the tally had an animal before.
pub fn Tally.of(ranch: Ranch, entries: [Entry]) -> Tally {
  // It has every animal and no other, where its latest entry put it, or else in pen 1.
  claim every tag: Text { result.spots.has(tag) == ranch.herd.animals.has(tag) }
  claim every tag, spot in result.spots { spot == latest_spot(tag, entries) }

  // No entry can make an animal count as one of another group against the rules for leaving it.
  claim every tag: Text {
    result.left_there.has(tag)
      == (was_last_left(tag, entries) and may_stay(tag, result.spots, ranch))
  }

  var spots = Map.of(ranch.herd.animals.keys(), tag => (tag, Spot.pen(1)))
  for entry in entries {
    for tag, spot in entry.moves {
      if spots.has(tag) { spots[tag] = spot }
    }
  }

  left_there = those_that_may_stay(last_left(entries), spots, ranch)
  Tally { spots, left_there }
}

spec fn latest_spot(tag: Text, entries: [Entry]) -> Spot {
  latest = entries.last() else return :pen(1)
  latest.moves.get(tag) else latest_spot(tag, entries[..entries.size - 1])
}

// Those whose latest entry was to leave them.
fn last_left(entries: [Entry]) -> Set<Text> {
  claim every tag: Text { result.has(tag) == was_last_left(tag, entries) }

  var tags = Set<Text>()
  for at, entry in entries {
    invariant every tag: Text { tags.has(tag) == was_last_left(tag, entries[..at]) }

    for tag, _ in entry.moves {
      invariant every other: Text {
        tags.has(other)
          == if entry.moves.has(other) and not _rest.has(other) {
            entry.left_there == other
          } else {
            was_last_left(other, entries[..at])
          }
      }

      if entry.left_there == tag { tags.add(tag) } else { tags.swap_remove(tag) }
    }
  }

  tags
}

spec fn was_last_left(tag: Text, entries: [Entry]) -> Bool {
  latest = entries.last() else return false
  if latest.moves.has(tag) { return latest.left_there == tag }
  was_last_left(tag, entries[..entries.size - 1])
}

// The group that an animal counts as one of, or none if it isn't in the herd.
pub fn Tally.group_of(self, tag: Str, sorting: Sorting) -> Size? {
  if @left_there.has(tag) and @spots.get(tag) is some(:group(index)) { return index }
  sorting.seats.get(tag)?.group
}

pub fn Tally.head_at(self, spot: Spot) -> Int { @spots.count((_, stands) => stands == spot) }

// Those that stand at `spot`, in counting order.
pub fn Tally.tags_at(self, spot: Spot) -> List<Text> {
  claim every tag: Text { result.has(tag) == (@spots.get(tag) == spot) }

  @spots.filter((_, stands) => stands == spot).keys().sorted_by(tag => tag_order(tag))
}

pub fn Entry.of(tag: Str, spot: Spot) -> Entry {
  claim every other: Text {
    result.moves.get(other) == if other == tag { some(spot) } else { none }
  }

  var moves = Map<Text, Spot>()
  moves[tag] = spot
  Entry { moves }
}

// Where a pass's sheet sends an animal, or none if it isn't listed.
pub fn listed_spot(pass: Pass, tag: Str) -> Spot? {
  spec place = if pass.calls.get(tag) is some(side) { pass.exits.toward(side) } else { none }
  claim match place {
    some(:pen(number)) => result == some(:pen(number))
    some(:group(index)) => result == some(:group(index))
    none => result is none
  }

  spot_at(try pass.exits.toward(try pass.calls.get(tag)))
}

// Neither of these two touches an animal that has left the pen, so neither hides a mistake.

pub fn Tally.rest_as_listed(self, pass: Pass) -> Entry {
  claim every tag: Text {
    result.moves.get(tag)
      == if @spots.get(tag) == some(:pen(pass.pen)) { listed_spot(pass, tag) } else { none }
  }

  var moves = Map<Text, Spot>()
  for tag, spot in @spots {
    if spot == :pen(pass.pen) and listed_spot(pass, tag) is some(next) { moves[tag] = next }
  }

  Entry { moves }
}

pub fn Tally.rest_missing(self, pass: Pass) -> Entry {
  claim every tag: Text {
    result.moves.get(tag)
      == if @spots.get(tag) == some(:pen(pass.pen)) { some(Spot.missing) } else { none }
  }

  var moves = Map<Text, Spot>()
  for tag, spot in @spots {
    if spot == :pen(pass.pen) { moves[tag] = :missing }
  }

  Entry { moves }
}
