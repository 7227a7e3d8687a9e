import ./passes { Exits, Side }
import ./ranches { ranch_from }
import ./sorting { sort_herd }

// The matches in a pass whose sheet has just `listed`.
fn found(typed: Str, tags: [Text], listed: [Text] = []) -> List<Text> {
  exits = Exits { left: :group(0), straight: :group(1), right: none }
  pass = Pass { pen: 2, exits, calls: Map.of(listed, tag => (tag, Side.left)) }
  TagIndex.of(tags).tags_matching(typed, pass)
}

test "a tag matches by its end, by its end without marks, or by being alike" {
  tags: List<Text> = ["7", "1007", "21-5", "4.373", "UY 012 345", "B9."]
  cases: List<(Text, List<Text>)> = [
    ("007", ["7", "1007"]),
    ("0007", ["7"]),
    ("215", ["21-5"]),
    ("021-05", ["21-5"]),
    ("43 73", ["4.373"]),
    ("2345", ["UY 012 345"]),
    ("uy12345", ["UY 012 345"]),
    (".", ["B9."]),
    ("-", []),
    (" ", []),
    ("100", []),
  ]
  for (typed, matches) in cases { expect found(typed, tags) == matches }
}

// The six fields of a rank settle the six steps of this list, in turn.
test "the closest match comes first, then one that's in the pass, and then the lower tag" {
  in_order: List<Text> = ["215", "A215", "0215", "21-5", "9215", "1215", "10215"]
  tags = if each(true, false) { in_order } else { in_order.reversed() }
  expect found("215", tags, listed: ["9215"]) == in_order
}

test "the digits are enough just when each tag ends in a number that at most six share" {
  sevens: List<Text> = ["7", "A7", "B7", "C7", "D7", "E7"]
  expect are_digits_enough([]) and are_digits_enough(sevens + ["17", "007"])
  expect not are_digits_enough(sevens + ["F7"]) and not are_digits_enough(["7", "7A"])
}

test "before each pass, an animal belongs where the sheets have sent it" (seed: u64) {
  sorting = sort_herd(ranch_from(seed))
  for tag, _ in sorting.seats {
    var place = Place.pen(1)
    for pass in sorting.plan.passes {
      expect place_before(pass, tag, sorting.plan) == place
      if place == :pen(pass.pen) {
        place = pass.exits.toward(pass.calls[tag]) else panic("that side is shut")
      }
    }
  }
}
