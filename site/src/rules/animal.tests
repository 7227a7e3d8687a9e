import ./fixtures { calf, cow, date, dosed, steer, today }

test "28 waiting days begin the day after the dose" {
  animal = dosed(steer("1", 400), "2027-01-01", 28)
  expect animal.is_waiting(date("2027-01-01"))
  expect animal.is_waiting(date("2027-01-29"))
  expect not animal.is_waiting(date("2027-01-30"))
  expect animal.waits_through(today) == date("2027-01-29")
  expect animal.waits_through(date("2027-01-30")) is none
}

test "an earlier, longer wait outlasts a later, shorter one" {
  animal = dosed(dosed(steer("1", 400), "2026-11-01", 122), "2026-12-20", 7)
  expect animal.waits_through(today) == date("2027-03-03")
}

test "a medicine with no waiting period never holds an animal" {
  expect not dosed(steer("1", 400), "2027-01-08", 0).is_waiting(today)
}

test "a dose that's dated in the future holds the animal" {
  expect dosed(steer("1", 400), "2072-01-01", 5).is_waiting(today)
  expect dosed(steer("1", 400), "9999-12-30", 5).waits_through(today) == date("9999-12-31")
}

test "the date that's shown agrees with the rule" (animal: Animal, day: Date) {
  expect animal.is_waiting(day) == (animal.waits_through(day) is not none)
}

test "age is in whole months" {
  expect steer("1", 400).age_in_months(today) == 28
  expect steer("1", 400).age_in_months(date("2027-01-07")) == 27
  expect steer("1", 400).age_in_months(date("2020-01-01")) == 0
}

test "a month that's too short for the birthday is complete on the 1st of the next" {
  january = Animal { ..steer("1", 40), born: date("2027-01-31") }
  days = ["2027-02-28", "2027-03-01", "2027-03-30", "2027-03-31"]
  expect days.map(day => january.age_in_months(date(day))) == [0, 1, 1, 2]
  leap = Animal { ..steer("2", 40), born: date("2024-02-29") }
  expect ["2026-02-28", "2026-03-01"].map(day => leap.age_in_months(date(day))) == [23, 24]
}

test "a female is a heifer until she's three" {
  expect cow("1", 400).kind(date("2023-09-30")) == "Heifer"
  expect cow("1", 400).kind(date("2023-10-01")) == "Cow"
  expect calf("2", 90, "1").kind(today) == "Calf"
}

test "tags are tidied, and counted in order" {
  expect read_tag(" uy12 ") == "UY12"
  expect read_tag("  ") is none
  tags: List<Text> = ["B1", "A10", "100", "A9", "99"]
  expect tags.sorted_by(tag => tag_order(tag)) == ["99", "100", "A9", "A10", "B1"]
}

test "a record that can't be true is noticed" {
  animal = steer("1", 400)
  expect animal.mistake(today) is none and dosed(animal, "2024-09-08", 5).mistake(today) is none
  expect animal.mistake(date("2024-09-07")) == "1 can't have been born in the future."
  expect animal.mistake(date("2060-01-01")) == "1 can't be over 30 years old."
  expect dosed(animal, "0027-01-01", 5).mistake(today)
    == "1 can't have been treated before it was born."
  expect Animal { ..animal, pregnancy: :pregnant }.mistake(today)
    == "1 is male, so it can't be pregnant."
}

// Each row has ways to write one piece of a tag that look the same on a sheet.
const look_alikes: List<List<Text>> = [
  ["7"],
  ["U", "u"],
  ["Ñ", "ñ", "N\u{303}", "n\u{200d}\u{303}"],
  [" ", "  ", "\u{a0}", "\t", "\r\n", "\u{202f}", " \u{200b} "],
  ["", "\u{200b}", "\u{200e}", "\u{202a}", "\u{202c}", "\u{2060}", "\u{ad}", "\u{feff}", "\u{1d}"],
]

test "tags that look the same are the same" (pieces: List<(u8, u8)>) {
  var plain = "", written = ""
  for (piece, way) in pieces {
    ways = look_alikes[Int(piece) % look_alikes.size]
    plain.add(ways[0])
    written.add(ways[Int(way) % ways.size])
  }

  expect read_tag(written) == Tag.of(plain.split(' ').filter(word => word != "").join(" "))
}

test "reading a tag again doesn't change it" (typed: Text) {
  if read_tag(typed) is some(tag) { expect read_tag(tag) == tag }
}
