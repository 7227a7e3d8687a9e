// Whole ranches, made from a seed. Weights and birthdays often tie, tags end in one another, calves
// may be listed before their mothers, and there can be enough groups for a pen to feed other pens.
import random { Rng }
import ./animal { Animal, Pregnancy, Sex }
import ./clause { Bound, Clause }
import ./fixtures { calf, dosed, herd_of, today }
import ./group { Group, Priority, Trucks }
import ./ranch { Ranch }

pub fn ranch_from(seed: u64) -> Ranch {
  var rng = random.new(seed)
  var animals = List<Animal>()
  for number in 1..=rng.between(1, 30) { animals.push(draw_animal(edit rng, number, animals)) }
  rng.shuffle(edit animals)

  var groups = List<Group>()
  for id in 0..rng.between(1, 12) { groups.push(draw_group(edit rng, id)) }
  Ranch { day: today, herd: herd_of(animals), groups }
}

fn one_of<T: Copy>(edit rng: Rng, items: [T]) -> T { items[rng.below(items.size)] }

fn draw_animal(edit rng: Rng, number: Int, earlier: [Animal]) -> Animal {
  tag: Text = if rng.chance(0.3) { "UY{number}" } else { "{number}" }
  mother = earlier.last_where(other => other.sex == :female and other.mother is none)
  var animal = if mother is some(cow) and rng.chance(0.25) {
    calf(tag, 90, cow.tag)
  } else {
    sex = one_of(edit rng, Sex.all)
    Animal {
      tag,
      sex,
      born: today.plus_months(-12 * rng.between(1, 4)) else today,
      kg: 100 * rng.between(3, 6),
      pregnancy: if sex == :female { one_of(edit rng, Pregnancy.all) } else { :untested },
    }
  }

  // A week's wait from January 1 ends on the sorting day itself.
  while rng.chance(0.25) {
    animal = dosed(animal, "2027-01-01", one_of(edit rng, [0, 6, 7, 40]))
  }

  animal
}

fn draw_group(edit rng: Rng, id: Size) -> Group {
  trucks = Trucks {
    count: rng.between(1, 3),
    head: rng.between(1, 3),
    kg: 100 * rng.between(4, 12),
    priority: one_of(edit rng, Priority.all),
  }

  // A group with no trucks has more clauses, or it would leave few animals for the others.
  has_trucks = rng.chance(0.6)
  var clauses = List<Clause>()
  for _ in 0..(if has_trucks { rng.below(2) } else { 2 }) { clauses.push(draw_clause(edit rng)) }
  Group {
    id,
    name: "Lot {id}",
    is_sale: rng.chance(0.5),
    clauses,
    trucks: if has_trucks { trucks } else { none },
  }
}

fn draw_clause(edit rng: Rng) -> Clause {
  match rng.below(7) {
    0 => :sex(one_of(edit rng, Sex.all))
    1 => :weight(one_of(edit rng, Bound.all), 100 * rng.between(4, 6))
    2 => :age(one_of(edit rng, Bound.all), 12 * rng.between(2, 4))
    3 => :pregnancy(one_of(edit rng, Pregnancy.all))
    4 => :has_calf(rng.chance(0.5))
    5 => :treated(rng.chance(0.5), rng.between(6, 7))
    else => :waiting(rng.chance(0.5))
  }
}
