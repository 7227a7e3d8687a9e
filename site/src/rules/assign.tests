import ./clause { Clause }
import ./fixtures { Sketch, calf, cow, date, dosed, herd_from, herd_of, steer, today }
import ./group { Priority, Trucks }

fn group_of(clauses: List<Clause>, is_sale: Bool = false, trucks: Trucks? = none) -> Group {
  Group { id: 0, name: "", clauses, is_sale, trucks }
}

// Each animal's seat, as "group/truck", in the order that they're given.
fn seats(animals: [Animal], groups: [Group]) -> Text {
  assign(herd_of(animals), groups, today).map((_, seat) => "{seat.group}/{seat.truck}").join(" ")
}

test "the first group that fits wins, and the rest come last" {
  groups = [group_of([:weight(:at_least, 450), :sex(:steer)]), group_of([:weight(:at_least, 400)])]
  expect seats([steer("1", 500), cow("2", 500), steer("3", 399)], groups) == "0/0 1/0 2/0"
  expect seats([steer("1", 500)], []) == "0/0"
  expect seats([], groups) == ""
}

test "a waiting animal passes over a sale group, even one that asks for it" {
  sick = dosed(steer("1", 500), "2027-01-01", 28)
  expect seats([sick], [group_of([:waiting(true)], is_sale: true), group_of([])]) == "1/0"
}

test "a treated calf keeps its mother off the sale, and she keeps it" {
  sale = [group_of([], is_sale: true)]
  (mother, young) = (cow("1", 420), calf("2", 90, "1"))
  expect seats([mother, young], sale) == "0/0 0/0"
  expect seats([mother, dosed(young, "2027-01-01", 28)], sale) == "1/0 1/0"
  expect seats([dosed(mother, "2027-01-01", 28), young], sale) == "1/0 1/0"
}

test "a calf follows its mother past a rule that it would fit" {
  groups = [group_of([:weight(:under, 100)]), group_of([:sex(:female)])]
  expect seats([calf("2", 90, "1"), cow("1", 420)], groups) == "1/0 1/0"
}

test "a truck can be exactly full, and a lighter animal fills a gap" {
  groups = [group_of([], trucks: Trucks { count: 2, head: 9, kg: 900 })]
  animals = [steer("1", 400), steer("2", 500), steer("3", 480), steer("4", 450), steer("5", 420)]
  expect seats(animals, groups) == "0/0 0/0 0/1 1/0 0/1"
}

test "a pair isn't split for the last place" {
  groups = [group_of([], trucks: Trucks { head: 2 })]
  animals = [steer("1", 500), cow("2", 450), calf("3", 90, "2"), steer("4", 300)]
  expect seats(animals, groups) == "0/0 1/0 1/0 0/0"
}

test "the priority decides who gets the only place" {
  old_light = Animal { ..steer("3", 450), born: date("2019-01-01") }
  young = Animal { ..steer("4", 460), born: date("2026-01-01") }
  animals = [steer("1", 500), steer("2", 300), old_light, young]
  winners = Priority.all.map(priority => {
    seats(animals, [group_of([], trucks: Trucks { head: 1, priority })])
  })

  expect winners == ["0/0 1/0 1/0 1/0", "1/0 0/0 1/0 1/0", "1/0 1/0 0/0 1/0", "1/0 1/0 1/0 0/0"]
}

test "in a tie the lower tag boards, whichever was entered first" {
  groups = [
    group_of([], trucks: Trucks {
      head: 1,
      priority: each(:heaviest, :lightest, :oldest, :youngest),
    }),
  ]
  expect seats([steer("9", 500), steer("10", 500)], groups) == "0/0 1/0"
  expect seats([steer("10", 500), steer("9", 500)], groups) == "1/0 0/0"
}

test "the priority also decides who shares a truck" {
  groups = [group_of([], trucks: Trucks { count: 2, head: 2, priority: :lightest })]
  animals = [steer("1", 480), steer("5", 450), steer("4", 450), steer("3", 450), steer("2", 300)]
  expect seats(animals, groups) == "1/0 0/1 0/1 0/0 0/0"
}

type Few = Int where 1 <= it <= 3
data Rule { clause: Clause?, is_sale: Bool, trucks: (Few, Few, Few)? }

// The claims say that no truck is too full. This says that none is left emptier than it had to be.
test "a family is only turned away if no truck has room" (
  sketches: List<Sketch>,
  rules: List<Rule>,
) {
  herd = herd_from(sketches)
  groups = rules.map(rule => {
    trucks = rule.trucks.map(((count, head, kg)) => Trucks { count, head, kg: kg * 300 })
    group_of(if rule.clause is some(clause) { [clause] } else { [] }, is_sale: rule.is_sale, trucks)
  })

  given = assign(herd, groups, today)
  for tag, family in families_of(herd) {
    for index, group in groups[..given[tag].group] {
      if not group.accepts(family, today) { continue }
      trucks = group.trucks else panic("a group with no limit turned {tag} away")
      for truck in 0..trucks.count {
        aboard = herd.animals.values().filter(it => given[it.tag] == Seat { group: index, truck })
        with_them = aboard + family.members
        expect with_them.size > trucks.head or with_them.sum(it => it.kg) > trucks.kg
      }
    }
  }
}
