import json
import ./fixtures { calf, cow, herd_of, steer, today }

fn pair() -> Herd { herd_of([calf("2", 90, "1"), cow("1", 420)]) }

fn tags(list: List<Text>) -> Set<Text> { Set.of(list) }

test "a tag can't be used twice" {
  expect pair().adding(steer("1", 300)) fails Problem.repeated_tag("1")
  expect pair().replacing("2", steer("1", 300)) fails Problem.repeated_tag("1")
}

test "a calf's mother has to be a weaned female of the herd" {
  expect Herd.of([calf("2", 90, "1")]) fails Problem.missing_mother("2", "1")
  expect Herd.of([calf("2", 90, "1"), steer("1", 400)]) fails Problem.unfit_mother("2", "1")
  own_mother = Animal { ..calf("2", 90, "2"), sex: :female }
  expect Herd.of([own_mother]) fails Problem.unfit_mother("2", "2")
}

test "a cow with a new tag keeps her calf" {
  expect pair().replacing("1", cow("7", 420)).animals["2"].mother == "7"
}

test "a mother can only leave with her calf, or once it's weaned" {
  expect pair().without(tags(["1"])) fails Problem.missing_mother("2", "1")
  expect pair().without(tags(["1", "2"])).animals.is_empty()
  expect pair().weaning(tags(["2"])).without(tags(["1"])).animals.keys() == ["2"]
}

test "only the chosen animals are treated" {
  dose = Treatment { medicine: "Oxytetracycline", given: today, waiting_days: 28 }
  treated = pair().treating(tags(["2"]), dose)
  expect treated.animals["2"].treatments == [dose]
  expect treated.animals["1"].treatments.is_empty()
}

test "a saved herd is refused if a calf's mother has gone from it" {
  saved = json.encode(pair())
  expect json.try_decode<Herd>(saved) == pair()
  expect json.try_decode<Herd>(saved.replace(`"mother":"1"`, `"mother":"9"`)) is none
}
