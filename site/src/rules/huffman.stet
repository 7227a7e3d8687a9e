// Huffman's theorem for a three-way gate: nothing beats joining the smallest lots first. This file
// is only for the proof that a plan makes the fewest trips, and is never run.

pub spec fn is_descending(heads: [Int]) -> Bool {
  every j in 0..heads.size {
    every i in 0..j { heads[i] >= heads[j] }
  }
}

// The trips that lots of these sizes make, biggest first, if the smallest are always joined.
pub spec fn huffman_trips(heads: [Int]) -> Int {
  decreases heads.size

  if heads.size <= 1 { return 0 }
  kept = heads[..kept_of(heads.size)]
  joined = heads[kept.size..].sum()
  at = place_for(joined, kept)
  joined + huffman_trips(kept[..at] + [joined] + kept[at..])
}

// Two or three lots are joined, whichever leaves an even number of others.
pub spec fn kept_of(count: Int) -> Int {
  count - if count % 2 == 0 { 2 } else { 3 }
}

spec fn place_for(head: Int, heads: [Int]) -> Int {
  heads.find_where(other => other < head) else heads.size
}

// It doesn't matter where the joined lot goes among others of its size.
pub proof fn joining_is_a_step(before: [Int], after: [Int]) {
  require before.size > 1, is_descending(before), is_descending(after)

  spec kept = before[..kept_of(before.size)]
  spec joined = before[kept.size..].sum()

  require is_permutation(after, kept + [joined])

  claim huffman_trips(before) == joined + huffman_trips(after)

  at = place_for(joined, kept)
  permutation_sorted(after, kept[..at] + [joined] + kept[at..], (a, b) => a > b)
}

// A lot, and how many trips each of its animals makes in some plan.
pub spec data Leaf { head: Int, trips: Int }

pub spec fn total_trips(leaves: [Leaf]) -> Int { leaves.sum(leaf => leaf.head * leaf.trips) }

// There are 3 to the power of `passes` ways to go through that many passes.
pub spec fn ways(passes: Int) -> Int {
  decreases passes
  claim result >= 1 and result % 2 == 1

  if passes <= 0 { 1 } else { 3 * ways(passes - 1) }
}

// A lot that leaves early uses up all the ways that begin with its own.
pub spec fn ways_used(leaves: [Leaf], passes: Int) -> Int {
  leaves.sum(leaf => ways(passes - leaf.trips))
}

// Kraft's inequality: there are enough ways for each lot to have its own.
pub spec fn is_possible(leaves: [Leaf], passes: Int) -> Bool {
  (every leaf in leaves { leaf.head >= 0 and 0 <= leaf.trips <= passes })
    and ways_used(leaves, passes) <= ways(passes)
}

// The lots from `unordered` on already make the most trips, in order. Call it with `leaves.size`.
pub proof fn huffman_is_least(leaves: [Leaf], passes: Int, unordered: Int) {
  decreases (leaves.size, unordered)
  require is_possible(leaves, passes), is_descending(leaves.map(leaf => leaf.head))
  require 0 <= unordered <= leaves.size
  require every j in unordered..leaves.size {
    every i in 0..j { leaves[i].trips <= leaves[j].trips }
  }

  claim huffman_trips(leaves.map(leaf => leaf.head)) <= total_trips(leaves)

  if unordered > 0 {
    most = with_most_trips(leaves, unordered)
    swapping_costs_nothing(leaves, passes, most, unordered - 1)
    huffman_is_least(swap_trips(leaves, most, unordered - 1), passes, unordered - 1)
  } else if leaves.size > 1 {
    joining_is_possible(leaves, passes)
    joining_saves_a_trip(leaves)
    joining_keeps_order(leaves)
    huffman_is_least(join_last(leaves), passes, join_last(leaves).size)
  }
}

spec fn with_most_trips(leaves: [Leaf], count: Int) -> Int {
  require 1 <= count <= leaves.size
  decreases count
  claim 0 <= result < count and every i in 0..count { leaves[i].trips <= leaves[result].trips }

  if count == 1 { return 0 }
  earlier = with_most_trips(leaves, count - 1)
  if leaves[earlier].trips > leaves[count - 1].trips { earlier } else { count - 1 }
}

spec fn swap_trips(leaves: [Leaf], i: Int, j: Int) -> [Leaf] {
  require 0 <= i <= j < leaves.size

  leaves
    .with_item_at(i, Leaf { head: leaves[i].head, trips: leaves[j].trips })
    .with_item_at(j, Leaf { head: leaves[j].head, trips: leaves[i].trips })
}

// It never hurts to give the smaller of two lots the longer way.
proof fn swapping_costs_nothing(leaves: [Leaf], passes: Int, i: Int, j: Int) {
  require 0 <= i <= j < leaves.size, is_possible(leaves, passes)
  require leaves[i].head >= leaves[j].head, leaves[i].trips >= leaves[j].trips

  spec swapped = swap_trips(leaves, i, j)
  claim is_possible(swapped, passes) and total_trips(swapped) <= total_trips(leaves)
  claim swapped.map(leaf => leaf.head) == leaves.map(leaf => leaf.head)

  prove (leaves[i].head - leaves[j].head) * (leaves[i].trips - leaves[j].trips) >= 0
}

// The last two or three lots become one, which makes a trip fewer than any of them did.
spec fn join_last(leaves: [Leaf]) -> [Leaf] {
  require leaves.size > 1

  inserted(leaves[..kept_of(leaves.size)], joined_leaf(leaves))
}

spec fn joined_leaf(leaves: [Leaf]) -> Leaf {
  require leaves.size > 1

  last = leaves[kept_of(leaves.size)..]
  Leaf { head: last.sum(leaf => leaf.head), trips: last[0].trips - 1 }
}

spec fn inserted(leaves: [Leaf], new: Leaf) -> [Leaf] {
  at = place_for(new.head, leaves.map(leaf => leaf.head))
  leaves[..at] + [new] + leaves[at..]
}

proof fn inserting_adds(leaves: [Leaf], new: Leaf, passes: Int) {
  claim total_trips(inserted(leaves, new)) == total_trips(leaves) + new.head * new.trips
  claim ways_used(inserted(leaves, new), passes)
    == ways_used(leaves, passes) + ways(passes - new.trips)
}

spec fn has_rising_trips(leaves: [Leaf]) -> Bool {
  every j in 0..leaves.size {
    every i in 0..j { leaves[i].trips <= leaves[j].trips }
  }
}

proof fn joining_is_possible(leaves: [Leaf], passes: Int) {
  require leaves.size > 1, is_possible(leaves, passes), has_rising_trips(leaves)
  claim is_possible(join_last(leaves), passes)

  kept = leaves[..kept_of(leaves.size)]
  trips = leaves[kept.size].trips

  // The last two lots both have a way, so the others leave more than one free.
  prove ways_used(leaves, passes) > ways_used(kept, passes) + ways(passes - trips)
  room_for_three(kept, trips, passes)
  inserting_adds(kept, joined_leaf(leaves), passes)
}

// An even number of lots leaves an odd number of ways free, so more than one is at least three.
proof fn room_for_three(kept: [Leaf], trips: Int, passes: Int) {
  decreases passes
  require kept.size % 2 == 0, 0 <= trips <= passes, every leaf in kept { leaf.trips <= trips }
  require ways_used(kept, passes) + ways(passes - trips) < ways(passes)
  claim trips > 0 and ways_used(kept, passes) + 3 * ways(passes - trips) <= ways(passes)

  if passes > trips {
    prove ways_used(kept, passes) == 3 * ways_used(kept, passes - 1)
    room_for_three(kept, trips, passes - 1)
  } else {
    prove every count in 0..=kept.size { ways_used(kept[..count], passes) % 2 == count % 2 }
  }
}

proof fn joining_saves_a_trip(leaves: [Leaf]) {
  require leaves.size > 1, has_rising_trips(leaves), every leaf in leaves { leaf.head >= 0 }

  spec joined = leaves[kept_of(leaves.size)..].sum(leaf => leaf.head)
  claim total_trips(join_last(leaves)) + joined <= total_trips(leaves)

  kept = leaves[..kept_of(leaves.size)]
  last = leaves[kept.size..]
  trips = last[0].trips
  inserting_adds(kept, joined_leaf(leaves), 0)
  prove total_trips(leaves) == total_trips(kept) + total_trips(last)
  sum_le(last, leaf => leaf.head * trips, leaf => leaf.head * leaf.trips)
}

proof fn joining_keeps_order(leaves: [Leaf]) {
  require leaves.size > 1, is_descending(leaves.map(leaf => leaf.head))

  spec joined = leaves[kept_of(leaves.size)..].sum(leaf => leaf.head)
  spec heads = join_last(leaves).map(leaf => leaf.head)
  claim is_descending(heads)
  claim huffman_trips(leaves.map(leaf => leaf.head)) == joined + huffman_trips(heads)
}
