// How much handling a plan asks of the cattle.
import ./sorting { Sorting }

// The item at 0 is how many animals go through the gate once, the next is twice, and so on.
pub fn head_by_trips(sorting: Sorting) -> List<Int> {
  trips = sorting.seats.map((tag, _) => sorting.plan.passes.count(pass => pass.calls.has(tag)))
  List.filled_by(trips.max() else 0, index => trips.count(count => count == index + 1))
}

// The trips that it would take without a plan: let two groups out at each pass, in the order that
// they're listed, and send everyone else round again.
pub fn trips_in_listed_order(sizes: [Int]) -> Int {
  filled = sizes.filter(size => size > 0)
  var trips = 0
  for gone in 0..filled.size - 1 by 2 { trips += filled[gone..].sum() }
  trips
}
