// Short ways to write animals in tests.
import time { Date }
import ./animal { Animal, Sex, Treatment }
import ./group { Group, Trucks }
import ./herd { Herd }
import ./ranch { Ranch }

pub fn date(text: Str) -> Date { Date.parse(text) else panic("{text} isn't a date") }

pub const today = Date { year: 2027, month: 1, day: 8 }

pub fn steer(tag: Str, kg: Int) -> Animal {
  Animal { tag, sex: :steer, born: date("2024-09-08"), kg }
}

pub fn cow(tag: Str, kg: Int) -> Animal {
  Animal { tag, sex: :female, born: date("2020-10-01"), kg }
}

pub fn calf(tag: Str, kg: Int, mother: Str) -> Animal {
  Animal { tag, sex: :bull, born: date("2026-09-20"), kg, mother: some(mother) }
}

pub fn dosed(take animal: Animal, given: Str, waiting_days: Int) -> Animal {
  animal.treatments.push(Treatment { medicine: "Ivermectin", given: date(given), waiting_days })
  animal
}

pub fn herd_of(animals: [Animal]) -> Herd {
  Herd.of(animals) catch e { panic("{e}") }
}

// A generated animal. Its ranges are narrow, so that rules and trucks often have to choose.
pub type Recent = Int where 0 <= it <= 40
pub type Light = Int where 1 <= it <= 600
pub data Sketch { sex: Sex, kg: Light, age: Recent, dose: (Recent, Recent)?, is_calf: Bool }

// A calf is given to the latest weaned female before it, if there is one.
pub fn herd_from(sketches: [Sketch]) -> Herd {
  var animals = List<Animal>()
  for index, sketch in sketches {
    born = today.plus_months(-sketch.age) else today
    var animal = Animal { tag: "{index}", sex: sketch.sex, born, kg: sketch.kg }
    if sketch.dose is some((days_ago, waiting_days)) {
      animal = dosed(animal, "{today.plus_days(-days_ago) else today}", waiting_days)
    }

    mother = animals.last_where(other => other.sex == :female and other.mother is none)
    if sketch.is_calf { animal.mother = mother?.tag }
    animals.push(animal)
  }

  herd_of(animals)
}

// Ten animals and three rules, small enough to work out by hand.
//   A Export steers   101 102       103 is waiting, and the truck has no room for 104.
//   B Pairs for sale  201 301       Calf 302 is waiting, which holds its mother 202 too.
//   C Steers          103 104 105
//   D The rest        202 302 203
pub fn small_ranch() -> Ranch {
  herd = herd_of([
    steer("105", 380),
    steer("101", 520),
    steer("102", 500),
    dosed(steer("103", 530), "2027-01-01", 28),
    steer("104", 460),
    cow("201", 430),
    cow("202", 440),
    Animal { ..cow("203", 410), pregnancy: :pregnant },
    calf("301", 90, "201"),
    dosed(calf("302", 100, "202"), "2027-01-05", 10),
  ])
  groups: List<Group> = [
    Group {
      id: 0,
      name: "Export steers",
      is_sale: true,
      clauses: [:sex(:steer), :weight(:at_least, 450)],
      trucks: Trucks { head: 2, kg: 1200 },
    },
    Group { id: 1, name: "Pairs for sale", is_sale: true, clauses: [:has_calf(true)] },
    Group { id: 2, name: "Steers", clauses: [:sex(:steer)] },
  ]
  Ranch { day: today, herd, groups }
}
