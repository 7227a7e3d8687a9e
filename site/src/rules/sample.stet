// A made-up herd of Herefords, so that there's something to try on the first visit.
import random { Rng }
import time { Date }
import ./animal { Animal, Pregnancy, Sex, Treatment }
import ./group { Group, Trucks }
import ./herd { Herd }
import ./ranch { Ranch }

const groups: List<Group> = [
  Group {
    id: 0,
    name: "Export steers",
    is_sale: true,
    clauses: [:sex(:steer), :weight(:at_least, 460)],
    trucks: Trucks { head: 26, kg: 14_000 },
  },
  Group {
    id: 1,
    name: "Cull cows",
    is_sale: true,
    clauses: [:pregnancy(:empty), :age(:at_least, 72), :has_calf(false)],
    trucks: Trucks { head: 30, kg: 14_000, priority: :oldest },
  },
  Group { id: 2, name: "Cows with calves", clauses: [:has_calf(true)] },
  Group { id: 3, name: "In calf", clauses: [:pregnancy(:pregnant)] },
  Group {
    id: 4,
    name: "Heifers for the bull",
    clauses: [:sex(:female), :age(:under, 36), :weight(:at_least, 280)],
  },
  Group { id: 5, name: "Growing steers", clauses: [:sex(:steer)] },
]

// These waiting periods are only examples. A real one comes from the medicine's label.
const medicines: List<(Text, Int)> = [
  ("Ivermectin", 42), ("Oxytetracycline", 28), ("Fluazuron", 60),
]

// The dates are counted back from `day`, so the sample is much the same whenever it's opened.
pub fn sample_ranch(day: Date) -> Ranch {
  var maker = Maker { day: day.with_day(1), rng: random.new(7) }
  maker.add(76, :steer, 12, 44)
  maker.add(34, :female, 13, 30)
  maker.add(42, :female, 37, 100, pregnancy: :pregnant)
  maker.add(17, :female, 66, 118, pregnancy: :empty)
  maker.add(4, :bull, 40, 80)
  maker.add_pairs(33)
  maker.treat_some(day)
  herd = Herd.of(maker.animals) catch e { panic("the sample isn't a herd: {e}") }
  Ranch { day, herd, groups, is_sample: true }
}

// Whether there's nothing of the person's own in the herd. It's false once the sorting day has
// moved too, since the dates no longer match.
pub fn is_untouched_sample(ranch: Ranch) -> Bool {
  ranch.is_sample and ranch.herd == sample_ranch(ranch.day).herd
}

// How many of the sample's animals are still in the herd. A real one may have one of their tags,
// so the weight has to match too.
pub fn made_up_head(ranch: Ranch) -> Int {
  if not ranch.is_sample { return 0 }
  sample = sample_ranch(ranch.day).herd
  ranch.herd.animals.count((tag, animal) => sample.animals.get(tag)?.kg == animal.kg)
}

type Maker { day: Date, rng: Rng, animals: List<Animal> = [] }

fn Maker.add(
  edit self,
  count: Int,
  sex: Sex,
  youngest: Int,
  oldest: Int,
  pregnancy: Pregnancy = :untested,
) {
  for _ in 0..count {
    months = youngest + @rng.below(oldest - youngest + 1)
    born = (@day.plus_months(-months) else @day).plus_days(-@rng.below(27)) else @day
    kg = usual_kg(sex, months) * (88 + @rng.below(25)) / 100
    @animals.push(Animal { tag: @next_tag(), sex, born, kg, pregnancy })
  }
}

fn Maker.add_pairs(edit self, count: Int) {
  for _ in 0..count {
    @add(1, :female, 38, 110)
    mother = copy @animals[@animals.size - 1].tag
    @add(1, if @rng.chance(0.5) { :female } else { :bull }, 1, 5)
    @animals[@animals.size - 1].mother = mother
  }
}

fn Maker.treat_some(edit self, day: Date) {
  for edit animal in @animals {
    if not @rng.chance(0.2) { continue }
    (medicine, waiting_days) = medicines[@rng.below(medicines.size)]
    given = day.plus_days(-2 - @rng.below(90)) else day
    if given > animal.born {
      animal.treatments.push(Treatment { medicine, given, waiting_days })
    }
  }
}

// Steps of 373 never repeat a tag in so small a herd, and mix the kinds as a real yard does.
fn Maker.next_tag(self) -> Text { "{4000 + (@animals.size + 1) * 373 % 1000}" }

// A beast gains quickly at first, and levels off toward its grown weight.
fn usual_kg(sex: Sex, months: Int) -> Int {
  grown = match sex {
    :female => 470.0
    :steer => 690.0
    :bull => 860.0
  }

  pace = if sex == :female { 21.0 } else if sex == :steer { 28.0 } else { 34.0 }
  (45.0 + (grown - 45.0) * (1.0 - (-F64(months) / pace).exp())).to_int_clamped(30, 1200)
}
