test "spaces, loose hyphens and leading zeros don't tell tags apart" {
  (one, other) = each(
    ("007", "7"),
    ("UY 7", "UY7"),
    ("UY-7", "UY007"),
    ("858 000012345678", "858000012345678"),
    ("000", "0"),
    ("21 - 05", "021-5"),
    ("21--5", "215"),
    ("UY\u{2011}7", "UY7"),
    ("21\u{2010}5", "21-5"),
    ("uy\u{a0}7\u{200e}", "UY7"),
    ("0{"9".repeat(40)}", "9".repeat(40)),
  )
  expect are_alike(one, other)
}

test "everything else does" {
  long = "9".repeat(40)
  tags: List<Text> = [
    "007", "70", "107", "A7", "7A", "21-5", "2-15", "215", "A", "A0", "1 7", "1/7", "Ñ7", "N7",
    "{long}1", "{long}2",
  ]
  for one in tags { expect tags.filter(other => are_alike(one, other)) == [one] }
}

// The rule, one step after another. It gives each number's value, and each other character.
fn parts_of(tag: Str) -> List<(Int?, Text)> {
  joined = tag.replace(" ", "")
  var kept = ""
  for at, byte in joined.bytes {
    is_inside = 0 < at < joined.size - 1 and joined[at - 1].is_digit() and joined[at + 1].is_digit()
    if byte != '-' or is_inside { kept.push(byte) }
  }

  var parts = List<(Int?, Text)>()
  for byte in kept.bytes {
    if byte.to_digit(10) is some(digit) {
      if parts.last() is not some((some(_), _)) { parts.push((0, "")) }
      edit number = parts[parts.size - 1].0
      number = number.map(value => value * 10 + Int(digit))
    } else {
      parts.push((none, "{Char(byte)}"))
    }
  }

  parts
}

test "every short tag is alike to just those that the rule says" {
  var tags: List<Text> = [""]
  for _ in 0..6 {
    tags = [""] + tags.flat_map(tag => ["0", "7", "A", "-", " "].map(last => Text("{tag}{last}")))
  }

  expect tags.group_by(tag => plain_spelling(tag)).values()
    == tags.group_by(tag => parts_of(tag)).values()
}
