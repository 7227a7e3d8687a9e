import ./fixtures { calf, cow, date, herd_of, small_ranch, steer }
import ./ranches { ranch_from }
import ./sorting { sort_herd }

fn problem(text: Str) -> Text {
  _ = read_backup(text) catch e { return e.problems.join(" ") }
  ""
}

test "a backup gives the same records, in the same order, and the same plan" (seed: u64) {
  ranch = ranch_from(seed)
  opened = read_backup(write_backup(ranch))
  expect opened == ranch and opened.herd.animals.keys() == ranch.herd.animals.keys()
  expect sort_herd(opened) == sort_herd(ranch)
}

test "what only an older save can have is kept too" {
  old_calf = Animal { ..calf("301", 90, "201"), born: date("2019-01-01") }
  herd =
    herd_of([steer("007", 480), steer("7", 480), steer("uy\u{a0}7", 1), cow("201", 430), old_calf])
  ranch = Ranch { ..small_ranch(), herd }
  expect read_backup(write_backup(ranch)) == ranch
}

test "a backup that's cut short anywhere is refused" {
  text = write_backup(small_ranch())
  for size in 0..text.size {
    expect problem(text[..size])
      == "This isn't a whole backup: it's cut short, or is another kind of file."
  }
}

test "a backup with a part missing, misspelled or out of range is refused" {
  (part, spoiled, why) = each(
    (`,"rest_name":"The rest"`, "", "rest_name"),
    (`"day":"2027-01-08",`, "", "day"),
    (`"treatments"`, `"treatment"`, "animals[0]"),
    (`"kg":380`, `"kg":0`, "kg"),
  )
  said = problem(write_backup(small_ranch()).replace(part, spoiled))
  expect said.starts_with("This isn't a whole backup: ") and said.contains(why)
}

test "an animal without its treatments opens, and so does a group without its sale mark" {
  text = write_backup(small_ranch())
  shorter = text.replace(each(`,"treatments":[]`, `,"is_sale":false`), "")
  expect shorter != text and read_backup(shorter) == small_ranch()
}

test "other JSON is refused" {
  expect problem(each("\{}", "[]", "null", json.encode(small_ranch()))) != ""
}

test "a backup whose herd repeats a tag, or lacks a mother, is refused" {
  text = write_backup(small_ranch())
  expect problem(text.replace(`"tag":"102"`, `"tag":"101"`)) == "Two animals have the tag 101."
  expect problem(text.replace(`"tag":"201"`, `"tag":"209"`))
    == "The mother of calf 301, 201, isn't in the herd."
}
