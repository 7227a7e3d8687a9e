import random
import ./fixtures { date, herd_of, small_ranch, steer, today }
import ./group { Trucks }
import ./ranches { ranch_from }

fn tags(animals: [Animal]) -> Text { animals.map(animal => animal.tag).join(" ") }

test "each group lists who joined it, who was held and who was left off" {
  mobs = sort_herd(small_ranch()).mobs
  expect mobs.map(mob => mob.letter) == ["A", "B", "C", "D"]
  expect mobs.map(mob => tags(mob.animals)) == ["101 102", "201 301", "103 104 105", "202 203 302"]
  expect mobs.map(mob => tags(mob.held)) == ["103", "202 302", "", ""]
  expect mobs.map(mob => tags(mob.left_off)) == ["104", "", "", ""]
  expect mobs.map(mob => mob.kg()) == [1020, 520, 1370, 950]
}

test "a held steer is sold once his wait is over" {
  mobs = sort_herd(Ranch { ..small_ranch(), day: date("2027-01-30") }).mobs
  expect tags(mobs[0].animals) == "101 103" and mobs[0].held.is_empty()
}

test "only the trucks that are needed have a load" {
  var ranch = small_ranch()
  ranch.groups[0].trucks = Trucks { count: 5, head: 2 }
  sorting = sort_herd(ranch)
  expect sorting.loads(sorting.mobs[0]).map(load => tags(load)) == ["101 102", "104"]
}

test "the code follows the plan, and not the order of the records" {
  var ranch = small_ranch()
  code = sort_herd(ranch).code()
  ranch.herd = herd_of(ranch.herd.animals.values().reversed())
  expect sort_herd(ranch).code() == code
  ranch.groups[0].trucks = none
  expect sort_herd(ranch).code() != code
}

test "a tie for the last place doesn't let the order of the records change the code" {
  twins = [steer("1", 500), steer("2", 500)]
  groups: List<Group> = [Group { id: 0, name: "Export", trucks: Trucks { head: 1 } }]
  expect sort_herd(Ranch { day: today, herd: herd_of(twins), groups }).code()
    == sort_herd(Ranch { day: today, herd: herd_of(twins.reversed()), groups }).code()
}

test "no order of the records changes a seat, a pass or the code" (seed: u64) {
  ranch = ranch_from(seed)
  var animals = ranch.herd.animals.values(), rng = random.new(seed)
  rng.shuffle(edit animals)
  (first, second) = (sort_herd(ranch), sort_herd(Ranch { ..ranch, herd: herd_of(animals) }))
  expect first == second and first.code() == second.code()
}

test "the code changes if one animal changes trucks, or a group its name or its sale" {
  var ranch = small_ranch()
  ranch.groups[0].trucks = Trucks { count: 2, head: 2 }
  var codes: List<Text> = [sort_herd(ranch).code()]
  ranch.groups[0].trucks = Trucks { count: 2, head: 3 }
  codes.push(sort_herd(ranch).code())
  ranch.groups[0].name = "Local steers"
  codes.push(sort_herd(ranch).code())
  ranch.groups[1].is_sale = false
  ranch.groups[1].clauses.push(:waiting(false))
  codes.push(sort_herd(ranch).code())
  expect Set.of(codes).size == 4
}

test "no loading list is empty" (seed: u64) {
  sorting = sort_herd(ranch_from(seed))
  expect sorting.mobs.all(mob => sorting.loads(mob).all(load => not load.is_empty()))
}

expect [letter_for(25), letter_for(26)] == ["Z", "A2"]

test "9 comes before 10 wherever the number is in a tag, and however it's padded" {
  (nine, ten) = each(("9A", "10A"), ("9/24", "10/24"), ("009", "10"), ("UY 9 B1", "UY 10 B1"))
  herd = herd_of([steer(ten, 500), steer(nine, 500)])
  expect tags(sort_herd(Ranch { day: today, herd }).mobs[0].animals) == "{nine} {ten}"
  groups: List<Group> = [Group { id: 0, name: "Export", trucks: Trucks { head: 1 } }]
  expect tags(sort_herd(Ranch { day: today, herd, groups }).mobs[0].animals) == nine
}
