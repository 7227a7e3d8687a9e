// One animal's record, and its waiting period after medicine.
import json { Json }
import time { Date }
import unicode
import extra/text_order

pub type Tag = Text where not it.is_empty(), "An animal needs an ear tag."
pub type Kilos = Int where 1 <= it <= 2000, "Enter a whole number from 1 to 2000."
pub type Days = Int where 0 <= it <= 3650, "Enter a whole number from 0 to 3650."

pub table Sex | label: Str {
  female      | "Female"
  steer       | "Steer"
  bull        | "Bull"
}

pub table Pregnancy | label: Str {
  untested          | "Not tested"
  pregnant          | "Pregnant"
  empty             | "Empty"
}

pub data Treatment { medicine: Text, given: Date, waiting_days: Days }

// Only an unweaned calf has a `mother`. Weaning clears it.
pub data Animal {
  key tag: Tag,
  sex: Sex,
  born: Date,
  kg: Kilos,
  pregnancy: Pregnancy = :untested,
  mother: Tag? = none,
  treatments: List<Treatment> = [],
}

pub Sex is Json
pub Pregnancy is Json
pub Treatment is Json
pub Animal is Json

// Tags that look the same on a sheet have to be the same animal. So they're kept in capitals, with
// single spaces, and without the unseen marks that come with pasted text.
pub fn read_tag(typed: Str) -> Tag? {
  var seen = ""
  for char in typed.chars {
    if char.is_space() or not is_unseen(char) { seen.push_char(char) }
  }

  Tag.of(unicode.nfc(unicode.upper(unicode.words(seen).join(" "))))
}

fn is_unseen(char: Char) -> Bool {
  unicode.is_default_ignorable(char) or unicode.category(char) == :control
}

// A key that puts tags in the order that people count in, with A9 before A10.
pub fn tag_order(tag: Str) -> (Text, Text) {
  // No two tags have one key.
  claim result.1 == tag

  (text_order.sort_key(tag), tag)
}

// The waiting days are counted from the day after the dose. A dose that's dated after `day` holds
// the animal too, since it's either planned or mistyped.
pub fn Treatment.holds_on(self, day: Date) -> Bool {
  @waiting_days > 0 and time.days_between(@given, day) <= @waiting_days
}

pub fn Animal.is_waiting(self, day: Date) -> Bool {
  claim result == any dose in @treatments {
    dose.waiting_days > 0 and day.day_number() <= dose.given.day_number() + dose.waiting_days
  }

  @treatments.any(dose => dose.holds_on(day))
}

// The last day on which the animal can't be sold, or none if it's already clear on `day`.
pub fn Animal.waits_through(self, day: Date) -> Date? {
  claim (result is none) == not @is_waiting(day)

  // A sale that's booked for any later day is safe, and one for that day or before it isn't.
  claim every sale: Date {
    if sale >= day { @is_waiting(sale) == (result is some(last) and sale <= last) }
  }

  holding = @treatments.filter(dose => dose.holds_on(day))
  holding.map(dose => dose.given.plus_days(dose.waiting_days) else last_date).max()
}

const last_date = Date { year: 9999, month: 12, day: 31 }

// A month is complete on the day of the month that the animal was born on, or on the 1st of the
// next if there's no such day. Before it's born, it's 0 months old.
pub fn Animal.age_in_months(self, day: Date) -> Int {
  spec months_turned = 12 * (day.year - @born.year) + day.month - @born.month
  claim result == max(0, if day.day < @born.day { months_turned - 1 } else { months_turned })

  max(0, @born.months_until(day))
}

// The tag of the animal that this one goes wherever with: its mother's, or else its own.
pub fn Animal.leader(self) -> Text { @mother else @tag }

// What a stockman would call it.
pub fn Animal.kind(self, day: Date) -> Str {
  if @mother is not none { return "Calf" }
  match @sex {
    :female => if @age_in_months(day) < 36 { "Heifer" } else { "Cow" }
    :steer => "Steer"
    :bull => "Bull"
  }
}

// Says what's wrong with a record that can't be true. A mistyped year would otherwise make a fresh
// dose look as if it had worn off long ago.
pub fn Animal.mistake(self, today: Date) -> Text? {
  if @born > today { return "{@tag} can't have been born in the future." }
  if @born.months_until(today) > 360 { return "{@tag} can't be over 30 years old." }
  if @treatments.any(dose => dose.given < @born) {
    return "{@tag} can't have been treated before it was born."
  }

  if @pregnancy == :pregnant and @sex != :female {
    return "{@tag} is male, so it can't be pregnant."
  }

  none
}
