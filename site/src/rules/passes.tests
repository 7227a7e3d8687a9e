fn seats_for(sizes: [Int]) -> Map<Text, Seat> {
  var seats = Map<Text, Seat>()
  for group, size in sizes {
    for number in 0..size { seats["{group}-{number}"] = Seat { group } }
  }

  seats
}

test "seven groups take three passes, and the biggest leave in the first" {
  plan = plan_passes(seats_for([5, 60, 10, 20, 50, 3, 25]))
  expect plan.passes.map(pass => pass.exits) == [
    Exits { straight: :pen(2), left: :group(1), right: some(:group(4)) },
    Exits { straight: :group(6), left: :group(3), right: some(:pen(3)) },
    Exits { straight: :group(2), left: :group(0), right: some(:group(5)) },
  ]
  expect plan.passes.map(pass => pass.calls.size) == [173, 63, 18]
  expect plan.trips() == 254
}

test "the one two-way pass goes to the smallest groups" {
  plan = plan_passes(seats_for([10, 1, 20, 2]))
  expect plan.passes[1].exits == Exits { straight: :group(3), left: :group(1), right: none }
  expect plan.trips() == 36
}

test "nine equal groups go through twice each" {
  expect plan_passes(seats_for([4, 4, 4, 4, 4, 4, 4, 4, 4])).trips() == 72
}

test "a herd that's all one group needs no pass, and nor does an empty one" {
  expect plan_passes(seats_for([0, 7, 0])) == Plan { start: :group(1), passes: [] }
  expect plan_passes(seats_for([])).passes.is_empty()
}

// Tries every way to deal the groups out to three sides, at every pass.
fn fewest_trips(sizes: [Int]) -> Int {
  if sizes.size <= 1 { return 0 }
  var best = Int.max_value()
  for deal in 0..3.pow(sizes.size - 1) {
    var sides = [List<Int>(), List<Int>(), List<Int>()]
    for at, size in sizes { sides[deal / 3.pow(at) % 3].push(size) }
    if sides.any(side => side.size == sizes.size) { continue }
    best = min(best, sides.sum(side => fewest_trips(side)))
  }

  best + sizes.sum()
}

type Head = Int where 0 <= it <= 25

test "no other plan makes fewer trips" (heads: [Head; 7]) {
  sizes = heads.map(head => Int(head))
  expect plan_passes(seats_for(sizes)).trips() == fewest_trips(sizes.filter(size => size > 0))
}

test "a bigger group never leaves after a smaller one" (heads: [Head; 12]) {
  sizes = heads.map(head => Int(head))
  passes = plan_passes(seats_for(sizes)).passes
  expect passes.size == sizes.count(size => size > 0) / 2

  var smallest_gone = Int.max_value()
  for pass in passes {
    leaving = List
      .filled_by(12, group => group)
      .filter(group => pass.exits.side_of(:group(group)) is not none)
    expect leaving.all(group => sizes[group] <= smallest_gone)
    smallest_gone = leaving.map(group => sizes[group]).min() else smallest_gone
  }
}
