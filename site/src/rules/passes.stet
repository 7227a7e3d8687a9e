// Plans the passes through a three-way gate that leave every animal in its group.
//
// The plan is made backward, as a Huffman code is. The three smallest lots are the last to be
// parted, so they share a pen until then, and that pen counts as one lot from there on. So the
// biggest groups leave first, and the herd makes as few trips through the gate as it can.
import ./assign { Seat }

pub table Side | label: Str {
  left         | "Left"
  straight     | "Straight"
  right        | "Right"
}

// Pen 1 holds the whole herd, and pen 2 holds the animals that wait for pass 2, and so on. An
// animal that has reached a group is done.
pub type Place = pen(Size) | group(Size)

// Where each side of the gate leads. One pass may need only two of them.
pub data Exits { left: Place, straight: Place, right: Place? }

// `calls` is what's printed: the side for each ear tag in the pen.
pub data Pass { pen: Size, exits: Exits, calls: Map<Text, Side> }

// If the whole herd is in one group there are no passes, and `start` is that group.
pub data Plan { start: Place, passes: List<Pass> }

pub fn Exits.toward(self, side: Side) -> Place? {
  match side {
    :left => @left
    :straight => @straight
    :right => @right
  }
}

pub fn Exits.side_of(self, place: Place) -> Side? {
  if place == @straight { return :straight }
  if place == @left { return :left }
  if place == @right { return :right }
  none
}

// Where an animal that stands at `place` ends up, if the crew does just what the sheets say. It's
// none if a sheet leaves the animal out, lists it when it isn't in that pen, or sends it out by a
// side that's shut.
pub spec fn follow(passes: [Pass], tag: Text, place: Place) -> Place? {
  pass = passes.first() else return place
  if place != :pen(pass.pen) {
    return if pass.calls.has(tag) { none } else { follow(passes[1..], tag, place) }
  }

  follow(passes[1..], tag, try pass.exits.toward(try pass.calls.get(tag)))
}

// Animals that stand together.
data Lot { place: Place, head: Int }

pub fn plan_passes(seats: Map<Text, Seat>) -> Plan {
  // Following the passes puts every animal in exactly its assigned group.
  claim every tag, seat in seats {
    follow(result.passes, tag, result.start) == some(:group(seat.group))
  }

  claim every at, pass in result.passes { pass.pen == at + 1 and is_faithful(pass.calls, seats) }
  claim result.passes.is_empty() or result.start == :pen(1)

  var lots = first_lots(seats)
  var standing = Map.of(seats.values(), seat => (seat.group, Place.group(seat.group)))
  var passes = List<Pass>()
  while lots.size > 1 {
    invariant every tag, seat in seats {
      standing.get(seat.group) is some(place)
        and lots.any(lot => lot.place == place)
        and follow(passes, tag, place) == some(:group(seat.group))
    }

    invariant every lot in lots {
      if lot.place is :pen(later) { later > lots.size / 2 }
    }

    invariant every at, pass in passes {
      pass.pen == lots.size / 2 + at + 1 and is_faithful(pass.calls, seats)
    }

    invariant passes.is_empty() or lots.any(lot => lot.place == :pen(lots.size / 2 + 1))

    pen = lots.size / 2
    exits = join_smallest(edit lots, pen)
    passes.insert(0, Pass { pen, exits, calls: calls_for(seats, standing, exits) })
    for _, edit place in standing {
      if exits.side_of(place) is not none { place = :pen(pen) }
    }
  }

  Plan { start: lots.first()?.place else :pen(1), passes }
}

// One lot for each group that has any animals.
fn first_lots(seats: Map<Text, Seat>) -> List<Lot> {
  claim every _, seat in seats { result.any(lot => lot.place == :group(seat.group)) }
  claim every lot in result { lot.place is :group(_) }

  var heads = Map<Size, Int>()
  for _, seat in seats { heads.increment(seat.group) }
  heads.map((group, head) => Lot { place: :group(group), head })
}

// Replaces the smallest lots with the pen that they'll share, and returns the way to each.
fn join_smallest(edit lots: List<Lot>, pen: Size) -> Exits {
  proved require lots.size > 1
  claim lots.size == 2 * ((old lots).size / 2) - 1
  claim lots.any(lot => lot.place == :pen(pen))
  claim every lot in lots { lot.place == :pen(pen) or (old lots).has(lot) }
  claim every lot in old lots { lots.has(lot) or result.side_of(lot.place) is not none }

  // In a tie a group is joined before a pen, which keeps down the most trips that any animal makes.
  lots.sort_by(lot => (-lot.head, tie_rank(lot.place)))

  // An even number of lots needs one two-way pass, which costs least among the smallest.
  kept = lots.size - if lots.size % 2 == 0 { 2 } else { 3 }

  // The biggest lot goes straight, so that the gate swings least.
  exits = Exits {
    straight: lots[kept].place,
    left: lots[kept + 1].place,
    right: lots.get(kept + 2)?.place,
  }

  head = lots[kept..].sum(lot => lot.head)
  lots.truncate(kept)
  lots.push(Lot { place: :pen(pen), head })
  exits
}

fn tie_rank(place: Place) -> (Int, Int) {
  match place {
    :pen(number) => (0, number)
    :group(index) => (1, index)
  }
}

fn calls_for(seats: Map<Text, Seat>, standing: Map<Size, Place>, exits: Exits) -> Map<Text, Side> {
  claim every tag, seat in seats { result.get(tag) == exits.side_of(standing[seat.group]) }
  claim every tag, _ in result { seats.has(tag) }

  var calls = Map<Text, Side>()
  for tag, seat in seats {
    if exits.side_of(standing[seat.group]) is some(side) { calls[tag] = side }
  }

  calls
}

// A sheet has only the herd's own tags, and never parts two animals of one group.
pub spec fn is_faithful(calls: Map<Text, Side>, seats: Map<Text, Seat>) -> Bool {
  (every tag, _ in calls { seats.has(tag) }) and every tag, seat in seats {
    every other, other_seat in seats {
      if seat.group == other_seat.group { calls.get(tag) == calls.get(other) }
    }
  }
}

// How many times an animal goes through the gate, over the whole herd.
pub fn Plan.trips(self) -> Int { @passes.sum(pass => pass.calls.size) }
