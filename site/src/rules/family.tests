import ./fixtures { calf, cow, dosed, herd_of, steer, today }

test "twins join their mother, wherever she's listed" {
  families =
    families_of(herd_of([calf("2", 80, "1"), steer("4", 300), cow("1", 420), calf("3", 70, "1")]))
  expect families.keys() == ["1", "4"]
  expect families["1"].leader.tag == "1"
  expect families["1"].members.map(animal => animal.tag) == ["2", "1", "3"]
  expect families["1"].kg() == 570
}

test "a calf's waiting period is its whole family's" {
  families = families_of(herd_of([cow("1", 420), dosed(calf("2", 80, "1"), "2027-01-01", 28)]))
  expect families["1"].is_waiting(today)
}
