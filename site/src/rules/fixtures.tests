// Short ways to write animals in tests.
import time { Date }
import ./animal { Animal, Sex, Treatment }
import ./herd { Herd }

pub fn date(text: Str) -> Date { Date.parse(text) else panic("{text} isn't a date") }

pub const today = Date { year: 2027, month: 1, day: 8 }

pub fn steer(tag: Str, kg: Int) -> Animal {
  Animal { tag, sex: :steer, born: date("2024-09-08"), kg }
}

pub fn cow(tag: Str, kg: Int) -> Animal {
  Animal { tag, sex: :female, born: date("2020-10-01"), kg }
}

pub fn calf(tag: Str, kg: Int, mother: Str) -> Animal {
  Animal { tag, sex: :bull, born: date("2026-09-20"), kg, mother: some(mother) }
}

pub fn dosed(take animal: Animal, given: Str, waiting_days: Int) -> Animal {
  animal.treatments.push(Treatment { medicine: "Ivermectin", given: date(given), waiting_days })
  animal
}

pub fn herd_of(animals: [Animal]) -> Herd {
  Herd.of(animals) catch e { panic("{e}") }
}

// A generated animal. Its ranges are narrow, so that rules and trucks often have to choose.
pub type Recent = Int where 0 <= it <= 40
pub type Light = Int where 1 <= it <= 600
pub data Sketch { sex: Sex, kg: Light, age: Recent, dose: (Recent, Recent)?, is_calf: Bool }

// A calf is given to the latest weaned female before it, if there is one.
pub fn herd_from(sketches: [Sketch]) -> Herd {
  var animals = List<Animal>()
  for index, sketch in sketches {
    born = today.plus_months(-sketch.age) else today
    var animal = Animal { tag: "{index}", sex: sketch.sex, born, kg: sketch.kg }
    if sketch.dose is some((days_ago, waiting_days)) {
      animal = dosed(animal, "{today.plus_days(-days_ago) else today}", waiting_days)
    }

    mother = animals.last_where(other => other.sex == :female and other.mother is none)
    if sketch.is_calf { animal.mother = mother?.tag }
    animals.push(animal)
  }

  herd_of(animals)
}
