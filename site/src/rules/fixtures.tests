// Short ways to write animals in tests.
import time { Date }
import ./animal { Animal, Treatment }
import ./herd { Herd }

pub fn date(text: Str) -> Date { Date.parse(text) else panic("{text} isn't a date") }

pub const today = Date { year: 2027, month: 1, day: 8 }

pub fn steer(tag: Str, kg: Int) -> Animal {
  Animal { tag, sex: :steer, born: date("2024-09-08"), kg }
}

pub fn cow(tag: Str, kg: Int) -> Animal {
  Animal { tag, sex: :female, born: date("2020-10-01"), kg }
}

pub fn calf(tag: Str, kg: Int, mother: Str) -> Animal {
  Animal { tag, sex: :bull, born: date("2026-09-20"), kg, mother: some(mother) }
}

pub fn dosed(take animal: Animal, given: Str, waiting_days: Int) -> Animal {
  animal.treatments.push(Treatment { medicine: "Ivermectin", given: date(given), waiting_days })
  animal
}

pub fn herd_of(animals: [Animal]) -> Herd {
  Herd.of(animals) catch e { panic("{e}") }
}
