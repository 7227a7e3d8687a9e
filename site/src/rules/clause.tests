import ./animal { Animal }
import ./fixtures { calf, cow, dosed, steer, today }

fn alone(animal: Animal) -> Family { Family { leader: animal, members: [animal] } }

fn fits(clause: Clause, animal: Animal) -> Bool { clause.fits(alone(animal), today) }

test "a limit belongs to 'at least', and not to 'under'" {
  expect fits(:weight(:at_least, 450), steer("1", 450))
  expect not fits(:weight(:at_least, 450), steer("1", 449))
  expect fits(:weight(:under, 450), steer("1", 449))
  expect not fits(:weight(:under, 450), steer("1", 450))
  expect fits(:age(:at_least, 28), steer("1", 450))
  expect not fits(:age(:under, 28), steer("1", 450))
  expect fits(:age(:under, 29), steer("1", 450))
}

test "only a female has a pregnancy test" {
  expect fits(:pregnancy(:untested), cow("1", 400))
  expect not fits(:pregnancy(:untested), steer("1", 400))
  expect not fits(:pregnancy(:empty), cow("1", 400))
  expect fits(:sex(:steer), steer("1", 400)) and not fits(:sex(:bull), steer("1", 400))
}

test "a dose 30 days ago is within the last 30 days" {
  animal = dosed(steer("1", 400), "2026-12-09", 0)
  expect fits(:treated(true, 30), animal) and not fits(:treated(false, 30), animal)
  expect fits(:treated(false, 29), animal) and not fits(:treated(true, 29), animal)
  expect fits(:treated(false, 30), steer("2", 400))
}

test "a pair has the mother's weight and age, and the medicine of both" {
  mother = cow("1", 420)
  pair = Family { leader: mother, members: [mother, dosed(calf("2", 90, "1"), "2027-01-01", 28)] }
  expect Clause.weight(:under, 421).fits(pair, today)
  expect Clause.age(:at_least, 60).fits(pair, today)
  expect Clause.has_calf(true).fits(pair, today) and fits(:has_calf(false), mother)
  expect Clause.treated(true, 10).fits(pair, today)
  expect Clause.waiting(true).fits(pair, today) and fits(:waiting(false), mother)
}

test "each clause reads as what it tests" {
  expect Clause.weight(:at_least, 450).describe() == "450 kg or more"
  expect Clause.weight(:under, 450).describe() == "Under 450 kg"
  expect Clause.age(:at_least, 1).describe() == "1 month or older"
  expect Clause.age(:under, 24).describe() == "Under 24 months"
  expect Clause.has_calf(false).describe() == "No calf at foot"
  expect Clause.treated(false, 90).describe() == "Not treated in the last 90 days"
  expect Clause.waiting(true).describe() == "In a waiting period"
}
