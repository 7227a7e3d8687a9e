// The herd as a CSV file. An animal that has had several treatments has a row for each.
import csv
import text_search
import time { Date }
import ./alike { alike_sets, are_alike }
import ./animal { Animal, Days, Kilos, Pregnancy, Sex, Treatment, read_tag }
import ./herd { Herd, Problem }

// Every column has to be there. A misspelled heading would otherwise lose all the treatments.
pub const headings: List<Text> = [
  "tag", "sex", "born", "kg", "pregnancy", "mother", "medicine", "treated", "waiting_days",
]

// A file is taken whole or not at all, and this has a sentence for each thing that's wrong.
pub data Unreadable { problems: List<Text> }

data BadRow { why: Text }

pub fn write_herd(herd: Herd) -> Text {
  var out = csv.Writer.for_people(',', [:words, :general, :general, :general, :general, :words])
  out.write_row(headings)
  for tag, animal in herd.animals {
    pregnancy = if animal.pregnancy == :untested { "" } else { animal.pregnancy.name }
    record: List<Text> = [
      tag,
      animal.sex.name,
      "{animal.born}",
      "{animal.kg}",
      pregnancy,
      animal.mother else "",
    ]
    if animal.treatments.is_empty() { out.write_row(record + ["", "", ""]) }
    for dose in animal.treatments {
      out.write_row(copy record + [dose.medicine, "{dose.given}", "{dose.waiting_days}"])
    }
  }

  // Without this mark, Excel gets the accents wrong.
  "\u{feff}{out.take_text()}"
}

pub fn read_herd(text: Str, today: Date) -> Herd {
  claim if succeeds {
    every one, _ in result.animals {
      every other, _ in result.animals { one == other or not are_alike(one, other) }
    }
  }

  animals = read_rows(text, today) catch csv.ParseError(e) {
    fail refusal("This isn't a CSV file that can be read: {e}")
  }

  if animals.is_empty() { fail refusal("The file has no animals in it.") }
  check_spellings(animals)
  herd = Herd.of(animals) catch problem { fail refusal("{problem}") }
  herd.check_births(Set.of(herd.animals.keys())) catch problem { fail refusal("{problem}") }
  herd
}

// The mothers' tags count too, so that one who's spelled another way isn't just called missing.
fn check_spellings(animals: [Animal]) {
  claim if succeeds {
    every one in animals {
      every other in animals { one.tag == other.tag or not are_alike(one.tag, other.tag) }
    }
  }

  tags = animals.map(animal => animal.tag) + animals.filter_map(animal => animal.mother)
  sets = alike_sets(Set.of(tags))
  if sets.is_empty() { return }
  fail Unreadable {
    problems: sets.flat_map(set => set[1..].map(other => "{Problem.alike_tags(set[0], other)}")),
  }
}

pub fn refusal(why: Str) -> Unreadable { Unreadable { problems: [why] } }

fn read_rows(text: Str, today: Date) -> List<Animal> {
  separator = csv.guess_separator(text)
  repaired = csv.repair(text, separator)
  var reader = csv.named_reader(repaired, separator)
  reader.rename_columns(name => name.trim().lower_ascii().replace(" ", "_"))
  missing = headings.filter(heading => not reader.names.has(heading))
  if not missing.is_empty() {
    fail refusal("The first row is missing these headings: {missing.join(", ")}.")
  }

  var animals = Map<Text, Animal>(), problems = List<Text>()
  while reader.next() {
    if reader.row.all(cell => cell.is_blank()) { continue }
    add_row(edit animals, reader, separator, today) catch bad {
      problems.push("Row {reader.row_number}: {bad.why}")
    }
  }

  if not problems.is_empty() { fail Unreadable { problems } }
  animals.values()
}

fn add_row(edit animals: Map<Text, Animal>, row: csv.Reader, separator: u8, today: Date) {
  if has_swallowed_a_row(row, separator) {
    fail BadRow { why: "a quotation mark runs on into the next row. Write out what it stands for." }
  }

  animal = read_animal(row)
  if animal.mistake(today) is some(why) { fail BadRow { why } }
  if edit animals.get(animal.tag) is some(known) {
    if animal.treatments.is_empty() or Animal { ..animal, treatments: known.treatments } != known {
      fail BadRow { why: "{animal.tag} has an earlier row. A repeat can only add a treatment." }
    }

    known.treatments.extend(animal.treatments)
  } else {
    animals[animal.tag] = animal
  }
}

// Two ditto marks in one column are valid CSV, for a single cell with a whole row's separators.
fn has_swallowed_a_row(row: csv.Reader, separator: u8) -> Bool {
  row.row.any(text => {
    (text.has('\n') or text.has('\r'))
      and text.bytes.count(byte => byte == separator) >= row.names.size - 1
  })
}

fn read_animal(row: csv.Reader) -> Animal {
  Animal {
    tag: read_tag(cell(row, "tag")) else fail wrong(row, "tag", "an ear tag"),
    sex: sex_named(word(row, "sex")) else fail wrong(row, "sex", "female, steer or bull"),
    born: date_in(row, "born"),
    kg: read_kilos(cell(row, "kg")) else fail wrong(row, "kg", "a weight from 1 to 2000"),
    pregnancy: pregnancy_named(word(row, "pregnancy"))
      else fail wrong(row, "pregnancy", "pregnant, empty or left blank"),
    mother: read_tag(cell(row, "mother")),
    treatments: read_treatments(row),
  }
}

fn read_treatments(row: csv.Reader) -> List<Treatment> {
  if ["medicine", "treated", "waiting_days"].all(heading => cell(row, heading).is_empty()) {
    return []
  }

  medicine = cell(row, "medicine")
  given = date_in(row, "treated")
  waiting_days = Days.of(cell(row, "waiting_days").to_int() else -1)
    else fail wrong(row, "waiting_days", "a whole number from 0 to 3650")
  [
    Treatment {
      medicine: if medicine.is_empty() { "Unnamed" } else { medicine },
      given,
      waiting_days,
    },
  ]
}

fn cell(row: csv.Reader, heading: Str) -> Text {
  csv.unescape_formula(row.get(heading) else panic("the headings were checked")).trim()
}

fn word(row: csv.Reader, heading: Str) -> Text { text_search.fold(cell(row, heading)) }

fn wrong(row: csv.Reader, heading: Str, wanted: Str) -> BadRow {
  found = cell(row, heading)
  BadRow {
    why: "{heading} should be {wanted}, but is {if found.is_empty() { "blank" } else { "“{found}”" }}.",
  }
}

fn date_in(row: csv.Reader, heading: Str) -> Date {
  read_date(cell(row, heading))
    else fail wrong(row, heading, "a date such as 2026-03-25 or 25/03/2026")
}

// With slashes, the day comes first, as it does in Uruguay.
fn read_date(text: Str) -> Date? {
  [day, month, year] = text.split('/').list() else return Date.parse(text)
  if year.size != 4 { return none }
  Date.of(try year.to_int(), try month.to_int(), try day.to_int())
}

// A scale's 452,5 is rounded. 1.050 is refused, since it could be one kilo or a thousand.
fn read_kilos(text: Str) -> Kilos? {
  number = text.replace(",", ".")
  if number.cut('.').1 is some(decimals) and decimals.size > 2 { return none }
  Kilos.of(try (try number.to_float()).round().to_int())
}

table sex_named(name: Str) -> Sex? {
  "female" or "cow" or "heifer" or "hembra" or "vaca" or "vaquillona" or "ternera" => :female
  "steer" or "novillo" => :steer
  "bull" or "male" or "toro" or "macho" or "ternero" => :bull
  else                 => none
}

table pregnancy_named(name: Str) -> Pregnancy? {
  "" or "untested"             => :untested
  "pregnant" or "prenada"      => :pregnant
  "empty" or "open" or "vacia" => :empty
  else                         => none
}
