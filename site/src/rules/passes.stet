// Plans the passes through a three-way gate that leave every animal in its group.
//
// The plan is made backward, as a Huffman code is. The three smallest lots are the last to be
// parted, so they share a pen until then, and that pen counts as one lot from there on. So the
// biggest groups leave first, and the herd makes as few trips through the gate as it can.
import ./assign { Seat }
import ./fewest { no_plan_is_better }
import ./huffman { huffman_trips, is_descending, joining_is_a_step, kept_of }

pub table Side | label: Str {
  left         | "Left"
  straight     | "Straight"
  right        | "Right"
}

// Pen 1 holds the whole herd, and pen 2 holds the animals that wait for pass 2, and so on. An
// animal that has reached a group is done.
pub type Place = pen(Size) | group(Size)

// Where each side of the gate leads. One pass may need only two of them.
pub data Exits { left: Place, straight: Place, right: Place? }

// `calls` is what's printed: the side for each ear tag in the pen.
pub data Pass { pen: Size, exits: Exits, calls: Map<Text, Side> }

// If the whole herd is in one group there are no passes, and `start` is that group.
pub data Plan { start: Place, passes: List<Pass> }

pub fn Exits.toward(self, side: Side) -> Place? {
  match side {
    :left => @left
    :straight => @straight
    :right => @right
  }
}

pub fn Exits.side_of(self, place: Place) -> Side? {
  if place == @straight { return :straight }
  if place == @left { return :left }
  if place == @right { return :right }
  none
}

// Where an animal that stands at `place` ends up, if the crew does just what the sheets say. It's
// none if a sheet leaves the animal out, lists it when it isn't in that pen, or sends it out by a
// side that's shut.
pub spec fn follow(passes: [Pass], tag: Text, place: Place) -> Place? {
  pass = passes.first() else return place
  if place != :pen(pass.pen) {
    return if pass.calls.has(tag) { none } else { follow(passes[1..], tag, place) }
  }

  follow(passes[1..], tag, try pass.exits.toward(try pass.calls.get(tag)))
}

// Following the plan puts every animal in exactly its assigned group.
pub spec fn sorts(plan: Plan, seats: Map<Text, Seat>) -> Bool {
  every tag, seat in seats {
    follow(plan.passes, tag, plan.start) == some(:group(seat.group))
  }
}

pub spec fn trips_in(passes: [Pass]) -> Int { passes.sum(pass => pass.calls.size) }

// No group that leaves in one pass is smaller than any that leaves in a later one.
pub spec fn are_biggest_first(passes: [Pass], seats: Map<Text, Seat>) -> Bool {
  every later in 0..passes.size {
    every earlier in 0..later {
      every group: Size {
        if passes[earlier].exits.side_of(:group(group)) is not none {
          lets_out_at_most(passes[later].exits, head_bound_for(:group(group), seats), seats)
        }
      }
    }
  }
}

spec fn lets_out_at_most(exits: Exits, head: Int, seats: Map<Text, Seat>) -> Bool {
  head_bound_for(exits.left, seats) <= head
    and head_bound_for(exits.straight, seats) <= head
    and if exits.right is some(place) { head_bound_for(place, seats) <= head }
}

// The size of the group that `place` is. A pen has none.
pub spec fn head_bound_for(place: Place, seats: Map<Text, Seat>) -> Int {
  seats.entry_list().count(entry => place == :group(entry.value.group))
}

// Animals that stand together.
pub data Lot { place: Place, head: Int }

pub fn plan_passes(seats: Map<Text, Seat>) -> Plan {
  // Following the passes puts every animal in exactly its assigned group.
  claim every tag, seat in seats {
    follow(result.passes, tag, result.start) == some(:group(seat.group))
  }

  // No other plan that does so makes fewer trips through the gate.
  claim every other: Plan {
    if sorts(other, seats) { trips_in(result.passes) <= trips_in(other.passes) }
  }

  // A bigger group never leaves in a later pass than a smaller one.
  claim are_biggest_first(result.passes, seats)

  claim every at, pass in result.passes { pass.pen == at + 1 and is_faithful(pass.calls, seats) }
  claim result.passes.is_empty() or result.start == :pen(1)

  var lots = first_lots(seats)
  var standing = Map.of(seats.values(), seat => (seat.group, Place.group(seat.group)))
  var passes = List<Pass>()
  spec fewest = huffman_trips(heads_of(lots))
  prove every other: Plan {
    if sorts(other, seats) { fewest <= trips_in(other.passes) }
  } by {
    no_plan_is_better(other, seats, lots)
  }

  prove every _, seat in seats { standing.get(seat.group) == some(:group(seat.group)) }
  prove every lot in lots {
    head_at(lot.place, seats, standing) == head_bound_for(lot.place, seats)
  }

  while lots.size > 1 {
    // Each pass costs just what Huffman's rule counts for it, since the lots' sizes are true.
    invariant are_in_order(lots) and are_counted(lots, seats, standing)
    invariant trips_in(passes) + huffman_trips(heads_of(lots)) == fewest

    // The passes so far are the last of the day, and have only the smallest groups.
    invariant are_biggest_first(passes, seats) and are_still_to_leave(lots, passes, seats)

    // From where it stands, they take each animal to its group.
    invariant every tag, seat in seats {
      standing.get(seat.group) is some(place)
        and lots.any(lot => lot.place == place)
        and follow(passes, tag, place) == some(:group(seat.group))
    }

    invariant every lot in lots {
      if lot.place is :pen(later) { later > lots.size / 2 }
    }

    invariant every at, pass in passes {
      pass.pen == lots.size / 2 + at + 1 and is_faithful(pass.calls, seats)
    }

    invariant passes.is_empty() or lots.any(lot => lot.place == :pen(lots.size / 2 + 1))

    pen = lots.size / 2
    spec (lots_before, stood, later_passes) = (lots, standing, passes)
    exits = join_smallest(edit lots, pen)
    passes.insert(0, Pass { pen, exits, calls: calls_for(seats, standing, exits) })
    gather(edit standing, exits, pen)
    proof a_pass_runs_its_lots(lots_before, exits, seats, stood)
    proof lots_stay_counted(lots_before, lots, exits, pen, seats, stood, standing)
    proof smallest_leave_last(lots_before, lots, pen, later_passes, passes, seats)
  }

  Plan { start: lots.first()?.place else :pen(1), passes }
}

// One lot for each group that has any animals, biggest first.
fn first_lots(seats: Map<Text, Seat>) -> List<Lot> {
  claim every _, seat in seats { result.any(lot => lot.place == :group(seat.group)) }
  claim every lot in result { lot.place is :group(_) }
  claim every lot in result {
    lot.head == head_bound_for(lot.place, seats) and lot.head > 0
  }

  claim are_in_order(result)

  var heads = Map<Size, Int>()
  seated = seats.values()
  for at, seat in seated {
    invariant every done in seated[..at] { heads.has(done.group) }
    invariant every _, head in heads { 0 < head <= at }
    invariant every group: Size {
      (heads.get(group) else 0) == seated[..at].count(done => done.group == group)
    }

    heads.increment(seat.group)
  }

  prove every group, head in heads { head == head_bound_for(:group(group), seats) }
  var lots = heads.map((group, head) => Lot { place: :group(group), head })
  sort_lots(edit lots)
  lots
}

// Replaces the smallest lots with the pen that they'll share, and returns the way to each.
fn join_smallest(edit lots: List<Lot>, pen: Size) -> Exits {
  proved require lots.size > 1, are_in_order(lots), every lot in lots { lot.place != :pen(pen) }
  claim are_in_order(lots)
  claim leads_to_smallest(result, old lots)
  claim huffman_trips(heads_of(old lots)) == joined_head(old lots) + huffman_trips(heads_of(lots))
  claim are_joined(old lots, lots, result, pen)
  claim lots.size == 2 * ((old lots).size / 2) - 1
  claim lots.any(lot => lot.place == :pen(pen))
  claim every lot in lots { lot.place == :pen(pen) or (old lots).has(lot) }
  claim every lot in old lots { lots.has(lot) or result.side_of(lot.place) is not none }

  // An even number of lots needs one two-way pass, which costs least among the smallest.
  kept = lots.size - if lots.size % 2 == 0 { 2 } else { 3 }

  // The biggest lot goes straight, so that the gate swings least.
  exits = Exits {
    straight: lots[kept].place,
    left: lots[kept + 1].place,
    right: lots.get(kept + 2)?.place,
  }

  head = lots[kept..].sum(lot => lot.head)
  lots.truncate(kept)
  lots.push(Lot { place: :pen(pen), head })
  sort_lots(edit lots)
  proof joining_is_a_step(heads_of(old lots), heads_of(lots))
  exits
}

// Until their pass, the groups that it parts stand in its pen.
fn gather(edit standing: Map<Size, Place>, exits: Exits, pen: Size) {
  claim is_gathered(old standing, standing, exits, pen)

  for _, edit place in standing {
    if exits.side_of(place) is not none { place = :pen(pen) }
  }
}

fn sort_lots(edit lots: List<Lot>) {
  claim is_permutation(lots, old lots) and is_descending(heads_of(lots))

  // In a tie a group is joined before a pen, which keeps down the most trips that any animal makes.
  lots.sort_by(lot => (-lot.head, tie_rank(lot.place)))
}

fn tie_rank(place: Place) -> (Int, Int) {
  match place {
    :pen(number) => (0, number)
    :group(index) => (1, index)
  }
}

fn calls_for(seats: Map<Text, Seat>, standing: Map<Size, Place>, exits: Exits) -> Map<Text, Side> {
  claim every tag, seat in seats { result.get(tag) == exits.side_of(standing[seat.group]) }
  claim every tag, _ in result { seats.has(tag) }
  claim result.size == head_through(exits, seats, standing)

  var calls = Map<Text, Side>()
  for tag, seat in seats {
    if exits.side_of(standing[seat.group]) is some(side) { calls[tag] = side }
  }

  calls
}

// A sheet has only the herd's own tags, and never parts two animals of one group.
pub spec fn is_faithful(calls: Map<Text, Side>, seats: Map<Text, Seat>) -> Bool {
  (every tag, _ in calls { seats.has(tag) }) and every tag, seat in seats {
    every other, other_seat in seats {
      if seat.group == other_seat.group { calls.get(tag) == calls.get(other) }
    }
  }
}

// How many times an animal goes through the gate, over the whole herd.
pub fn Plan.trips(self) -> Int {
  claim result == trips_in(@passes)

  @passes.sum(pass => pass.calls.size)
}

// The rest of this file is for the claims, and is never run. It shows that each lot's `head` is the
// number of animals in it, so that the sheets add up to the trips that Huffman's rule counts.

spec fn heads_of(lots: [Lot]) -> [Int] { lots.map(lot => lot.head) }

spec fn are_in_order(lots: [Lot]) -> Bool {
  is_descending(heads_of(lots)) and lots.all_distinct(lot => lot.place)
}

// How many animals stand at `place`.
spec fn head_at(place: Place, seats: Map<Text, Seat>, standing: Map<Size, Place>) -> Int {
  seats.entry_list().count(entry => standing.get(entry.value.group) == place)
}

// How many animals a pass with these exits has to run.
spec fn head_through(exits: Exits, seats: Map<Text, Seat>, standing: Map<Size, Place>) -> Int {
  seats.entry_list().count(entry => {
    standing.get(entry.value.group) is some(place) and exits.side_of(place) is not none
  })
}

spec fn are_counted(lots: [Lot], seats: Map<Text, Seat>, standing: Map<Size, Place>) -> Bool {
  every lot in lots { lot.head == head_at(lot.place, seats, standing) }
}

spec fn joined_head(lots: [Lot]) -> Int {
  require lots.size > 1

  lots[kept_of(lots.size)..].sum(lot => lot.head)
}

spec fn leads_to_smallest(exits: Exits, lots: [Lot]) -> Bool {
  kept = kept_of(lots.size)
  lots.size > 1
    and exits.straight == lots[kept].place
    and exits.left == lots[kept + 1].place
    and exits.right == lots.get(kept + 2)?.place
}

// Each lot afterward is either the new pen, or one that the pass leaves alone.
spec fn are_joined(before: [Lot], after: [Lot], exits: Exits, pen: Size) -> Bool {
  before.size > 1 and every lot in after {
    if lot.place == :pen(pen) {
      lot.head == joined_head(before)
    } else {
      before.has(lot) and exits.side_of(lot.place) is none
    }
  }
}

spec fn is_gathered(
  before: Map<Size, Place>,
  after: Map<Size, Place>,
  exits: Exits,
  pen: Size,
) -> Bool {
  every group: Size {
    if before.get(group) is some(place) and exits.side_of(place) is not none {
      after.get(group) == some(:pen(pen))
    } else {
      after.get(group) == before.get(group)
    }
  }
}

proof fn a_pass_runs_its_lots(
  lots: [Lot],
  exits: Exits,
  seats: Map<Text, Seat>,
  standing: Map<Size, Place>,
) {
  require are_in_order(lots), are_counted(lots, seats, standing), leads_to_smallest(exits, lots)
  claim head_through(exits, seats, standing) == joined_head(lots)

  right = if exits.right is some(place) { head_at(place, seats, standing) } else { 0 }
  prove head_through(exits, seats, standing)
    == head_at(exits.straight, seats, standing) + head_at(exits.left, seats, standing) + right
}

proof fn lots_stay_counted(
  before: [Lot],
  after: [Lot],
  exits: Exits,
  pen: Size,
  seats: Map<Text, Seat>,
  stood: Map<Size, Place>,
  standing: Map<Size, Place>,
) {
  require are_counted(before, seats, stood), are_joined(before, after, exits, pen)
  require is_gathered(stood, standing, exits, pen)
  require head_through(exits, seats, stood) == joined_head(before)
  require every _, seat in seats { stood.get(seat.group) != some(:pen(pen)) }
  claim are_counted(after, seats, standing)
}

// Each group that has no pass yet is at least as big as all those that have.
spec fn are_still_to_leave(lots: [Lot], passes: [Pass], seats: Map<Text, Seat>) -> Bool {
  every lot in lots {
    if lot.place is :group(_) {
      lot.head == head_bound_for(lot.place, seats)
        and every pass in passes { lets_out_at_most(pass.exits, lot.head, seats) }
    }
  }
}

proof fn smallest_leave_last(
  before: [Lot],
  after: [Lot],
  pen: Size,
  later: [Pass],
  passes: [Pass],
  seats: Map<Text, Seat>,
) {
  require passes.size > 0, identical(passes[1..], later), are_in_order(before)
  require leads_to_smallest(passes[0].exits, before),
    are_joined(before, after, passes[0].exits, pen)
  require are_biggest_first(later, seats), are_still_to_leave(before, later, seats)
  claim are_biggest_first(passes, seats) and are_still_to_leave(after, passes, seats)
}
