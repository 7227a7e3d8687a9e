// Why no plan can make fewer trips than Huffman's rule does. This is only for the proofs.
//
// The sides that an animal takes decide where it ends, so animals of two groups can't share a way
// through the passes. That holds even for a plan that parts a group, or sends two sides to one pen.
import ./assign { Seat }
import ./huffman {
  Leaf, huffman_is_least, huffman_trips, is_descending, total_trips, ways, ways_used,
}
import ./passes { Lot, Pass, Place, Plan, follow, head_bound_for, sorts, trips_in }

// `lots` has one for each group that has any animals.
pub proof fn no_plan_is_better(plan: Plan, seats: Map<Text, Seat>, lots: [Lot]) {
  require sorts(plan, seats)
  require is_descending(lots.map(lot => lot.head)), lots.all_distinct(lot => lot.place)
  require every lot in lots {
    lot.head == head_bound_for(lot.place, seats) and lot.head > 0
  }

  claim huffman_trips(lots.map(lot => lot.head)) <= trips_in(plan.passes)

  leaves = lots.map(lot => Leaf { head: lot.head, trips: shortest(plan, lot.place) })
  prove every tag, seat in seats {
    most_sat_out(plan.passes, plan.start, :group(seat.group)) >= 0
      and shortest(plan, :group(seat.group)) <= trips_of(tag, plan.passes)
  } by {
    no_way_is_shorter(plan.passes, tag, plan.start, :group(seat.group))
  }

  prove every lot in lots { most_sat_out(plan.passes, plan.start, lot.place) >= 0 }
  ways_are_not_shared(plan.passes, plan.start, lots)
  huffman_is_least(leaves, plan.passes.size, leaves.size)
  adds_up_by_lot(plan, seats, lots)
  adds_up_by_pass(plan.passes, seats)
}

// The most passes that an animal can sit out on its way from `place` to `goal`, or -1 if the gate
// doesn't lead there.
spec fn most_sat_out(passes: [Pass], place: Place, goal: Place) -> Int {
  claim -1 <= result <= passes.size

  pass = passes.first() else return if place == goal { 0 } else { -1 }
  later = passes[1..]
  if place != :pen(pass.pen) {
    most = most_sat_out(later, place, goal)
    return if most < 0 { -1 } else { most + 1 }
  }

  left = most_sat_out(later, pass.exits.left, goal)
  straight = most_sat_out(later, pass.exits.straight, goal)
  right = if pass.exits.right is some(exit) { most_sat_out(later, exit, goal) } else { -1 }
  max(left, max(straight, right))
}

spec fn shortest(plan: Plan, goal: Place) -> Int {
  plan.passes.size - most_sat_out(plan.passes, plan.start, goal)
}

spec fn trips_of(tag: Text, passes: [Pass]) -> Int { passes.count(pass => pass.calls.has(tag)) }

proof fn no_way_is_shorter(passes: [Pass], tag: Text, place: Place, goal: Place) {
  require follow(passes, tag, place) == some(goal)
  claim most_sat_out(passes, place, goal) >= passes.size - trips_of(tag, passes)

  if passes.first() is some(pass) {
    if place != :pen(pass.pen) {
      no_way_is_shorter(passes[1..], tag, place, goal)
    } else if pass.calls.get(tag) is some(side) and pass.exits.toward(side) is some(exit) {
      no_way_is_shorter(passes[1..], tag, exit, goal)
    }
  }
}

spec fn ways_to(passes: [Pass], place: Place, goal: Place) -> Int {
  most = most_sat_out(passes, place, goal)
  if most < 0 { 0 } else { ways(most) }
}

proof fn ways_are_not_shared(passes: [Pass], place: Place, lots: [Lot]) {
  require lots.all_distinct(lot => lot.place)
  claim lots.sum(lot => ways_to(passes, place, lot.place)) <= ways(passes.size)

  if passes.first() is some(pass) {
    later = passes[1..]
    (left, straight, right) = if place == :pen(pass.pen) {
      (pass.exits.left, pass.exits.straight, pass.exits.right else pass.exits.left)
    } else {
      (place, place, place)
    }

    ways_are_not_shared(later, left, lots)
    ways_are_not_shared(later, straight, lots)
    ways_are_not_shared(later, right, lots)
    sum_le(
      lots,
      lot => ways_to(passes, place, lot.place),
      lot => {
        ways_to(later, left, lot.place)
          + ways_to(later, straight, lot.place)
          + ways_to(later, right, lot.place)
      },
    )
  }
}

proof fn at_most_one(lots: [Lot], place: Place, amount: Int) {
  require lots.all_distinct(lot => lot.place), amount >= 0
  claim lots.sum(lot => if lot.place == place { amount } else { 0 })
    == if lots.any(lot => lot.place == place) { amount } else { 0 }

  if lots.size > 0 { at_most_one(lots[..lots.size - 1], place, amount) }
}

proof fn adds_up_by_lot(plan: Plan, seats: Map<Text, Seat>, lots: [Lot]) {
  require lots.all_distinct(lot => lot.place)
  require every lot in lots { lot.head == head_bound_for(lot.place, seats) }
  require every tag, seat in seats {
    shortest(plan, :group(seat.group)) <= trips_of(tag, plan.passes)
  }

  claim lots.sum(lot => lot.head * shortest(plan, lot.place))
    <= seats.entry_list().sum(entry => trips_of(entry.key, plan.passes))

  entries = seats.entry_list()
  prove every lot in lots {
    lot.head * shortest(plan, lot.place) == entries.sum(entry => part_of(lot, entry.value, plan))
  } by {
    sum_scaled(
      entries,
      shortest(plan, lot.place),
      entry => if lot.place == :group(entry.value.group) { 1 } else { 0 },
      entry => part_of(lot, entry.value, plan),
    )
  }

  sum_by_rows_or_columns(
    lots,
    entries,
    (lot, entry) => part_of(lot, entry.value, plan),
    lot => lot.head * shortest(plan, lot.place),
    entry => lots.sum(lot => part_of(lot, entry.value, plan)),
  )
  prove every entry in entries {
    lots.sum(lot => part_of(lot, entry.value, plan)) <= trips_of(entry.key, plan.passes)
  } by {
    at_most_one(lots, :group(entry.value.group), shortest(plan, :group(entry.value.group)))
  }
}

spec fn part_of(lot: Lot, seat: Seat, plan: Plan) -> Int {
  if lot.place == :group(seat.group) { shortest(plan, :group(seat.group)) } else { 0 }
}

proof fn adds_up_by_pass(passes: [Pass], seats: Map<Text, Seat>) {
  claim seats.entry_list().sum(entry => trips_of(entry.key, passes)) <= trips_in(passes)

  entries = seats.entry_list()
  if passes.last() is some(pass) {
    adds_up_by_pass(passes[..passes.size - 1], seats)
    pigeonhole(
      entries.filter(entry => pass.calls.has(entry.key)),
      entry => entry.key,
      pass.calls.entry_list().map(entry => entry.key),
    )
  }
}
