import ./fixtures { Sketch, calf, cow, date, dosed, herd_from, herd_of, today }
import ./sample { sample_ranch }

const top = "tag,sex,born,kg,pregnancy,mother,medicine,treated,waiting_days\n"

fn problems(text: Str) -> List<Text> {
  _ = read_herd(text, today) catch e { return e.problems }
  []
}

test "a herd reads back as it was written" (sketches: List<Sketch>) {
  awkward = [
    dosed(dosed(cow("00700000", 400), "2026-01-01", 0), "2027-01-01", 9),
    calf("=A,\"1", 90, "00700000"),
  ]
  sound = herd_from(sketches).animals.values().map(animal => {
    Animal { ..animal, born: date(if animal.mother is none { "2020-02-29" } else { "2024-02-29" }) }
  })

  herd = herd_of(sound + awkward)
  expect read_herd(write_herd(herd), today) == herd
}

test "the sample reads back too" {
  herd = sample_ranch(today).herd
  expect read_herd(write_herd(herd), today) == herd
}

test "a Uruguayan spreadsheet is understood" {
  text = "Tag;Potrero;Sex;Born;Kg;Pregnancy;Mother;Medicine;Treated;Waiting days\r\n"
    + " uy1 ;Sur;Vaca;1/10/2020;452,5;Preñada;;Ivermectin;02/01/2027;42\r\n;;;;;;;;;\r\n"
  expected = Animal { ..dosed(cow("UY1", 453), "2027-01-02", 42), pregnancy: :pregnant }
  expect read_herd(text, today).animals.values() == [expected]
}

test "every bad row is named" {
  rows = [
    "1,goat,2024-01-01,400,,,,,",
    "2,steer,12/25/2024,400,,,,,",
    "3,steer,2024-01-01,1.050,,,,,",
    "4,steer,2024-01-01,400,,,Ivermectin,2027-01-01,",
    "5,steer,2024-01-01,400,,,Ivermectin,1/1/27,28",
    "6,steer,2024-01-01,400,,,,2007-01-01,28",
    "7,steer,2024-01-01,400,,,,,",
    "7,steer,2024-01-01,410,,,Ivermectin,2027-01-01,28",
  ]
  expect problems(top + rows.join("\n")) == [
    "Row 2: sex should be female, steer or bull, but is “goat”.",
    "Row 3: born should be a date such as 2026-03-25 or 25/03/2026, but is “12/25/2024”.",
    "Row 4: kg should be a weight from 1 to 2000, but is “1.050”.",
    "Row 5: waiting_days should be a whole number from 0 to 3650, but is blank.",
    "Row 6: treated should be a date such as 2026-03-25 or 25/03/2026, but is “1/1/27”.",
    "Row 7: 6 can't have been treated before it was born.",
    "Row 9: 7 has an earlier row. A repeat can only add a treatment.",
  ]
}

test "a file that would lose treatments or a mother is refused" {
  expect problems(top.replace("treated", "tratado"))
    == ["The first row is missing these headings: treated."]
  expect problems(top + "2,bull,2026-10-01,90,,1,,,")
    == ["The mother of calf 2, 1, isn't in the herd."]
  expect problems(top) == ["The file has no animals in it."]
}

test "a second treatment on the same row is refused, and not dropped" {
  row = "1,steer,2024-01-01,400,,,Ivermectin,2026-01-01,5,Fluazuron,2027-01-05,60"
  expect problems(top + row)[0].contains("a different number of cells")
  twice = top.replace("\n", ",Medicine,Treated,Waiting days\n")
  expect problems(twice + row)[0].contains("two columns have the same name")
}

test "any text is either read or refused" (text: Text) {
  expect not problems(text).is_empty()
  _ = problems(top + text)
}

// A number that's copied from a phone's chat often has such a mark beside it.
test "a treatment reaches its animal, though its row's tag has a mark that doesn't show" {
  rows = "UY 7,steer,2024-01-01,500,,,,,\n"
    + "UY 7\u{200e},steer,2024-01-01,500,,,Ivermectin,2027-01-01,42"
  herd = read_herd(top + rows, today)
  expect herd.animals.keys() == ["UY 7"] and herd.animals["UY 7"].is_waiting(today)
}

test "two ditto marks don't swallow the row between them" {
  rows = [
    "7,steer,2024-01-01,500,,,Ivermectin,2026-01-01,42",
    "7,steer,2024-01-01,500,,,\",2027-01-01,42",
    "7,steer,2024-01-01,500,,,\",2026-06-01,42",
  ]
  expect problems(top + rows.join("\n"))
    == ["Row 3: a quotation mark runs on into the next row. Write out what it stands for."]
}

test "a file with quotation marks down any column is refused, or has every row" (marked: Set<u8>) {
  var rows = List.filled_by(4, at => {
    "{at},steer,2024-01-01,500,,,Ivermectin,2027-01-01,42,Sur".split(',').list().map(it => Text(it))
  })

  column = each(0..10)
  for row in marked { rows[Int(row) % 4][column] = "\"" }
  separator = each(",", ";", "\t")
  lines = [headings + ["paddock"]] + rows
  text = lines.map(cells => cells.join(separator)).join(each("\n", "\r\n", "\r"))
  expect not problems(text).is_empty() or read_herd(text, today).animals.size == 4
}

test "a note of several lines is no mistake" {
  text = top.replace("\n", ",notes\n") + "7,steer,2024-01-01,500,,,,,,\"Lame, left hind.\nTame.\""
  expect read_herd(text, today).animals.keys() == ["7"]
}

test "a cow can't be her own calf's calf" {
  rows = "201,female,2020-10-01,430,,301,,,\n301,female,2026-09-20,90,,,,,"
  expect problems(top + rows) == ["Calf 201 has to be younger than its mother, 301."]
}

test "a treated steer isn't read as a second, untreated one under another spelling" {
  rows = "007,steer,2024-10-01,480,,,,,\n7,steer,2024-10-01,480,,,Ivermectin,2027-01-05,42"
  expect problems(top + rows)
    == ["The tags 007 and 7 are alike. Spell one animal's tag one way, or retag one of the two."]
}

test "every other spelling is named, even a mother's" {
  rows = ["UY7", "07", "UY 7", "7", "007"].map(tag => Text("{tag},cow,2020-10-01,480,,,,,"))
  named = problems(top + rows.join("\n") + "\n301,bull,2026-09-20,90,,UY-7,,,")
  expect named.map(problem => problem.cut_text(" are alike").0) == [
    "The tags 007 and 07",
    "The tags 007 and 7",
    "The tags UY 7 and UY-7",
    "The tags UY 7 and UY7",
  ]
}

test "tags that aren't alike are kept as they're spelled, and one tag's rows are one animal" {
  tags: List<Text> = ["007", "70", "107", "A7", "7A", "21-5", "2-15", "215"]
  rows = tags.map(tag => Text("{tag},steer,2024-10-01,480,,,,,"))
  expect read_herd(top + rows.join("\n"), today).animals.keys() == tags

  treated = "007,steer,2024-10-01,480,,,Ivermectin,2027-01-05,42\n"
    + "007,steer,2024-10-01,480,,,Fluazuron,2027-01-06,60"
  expect read_herd(top + treated, today).animals.map((tag, it) => (tag, it.treatments.size))
    == [("007", 2)]
}
