// A group, with the rule that says who joins it.
import json { Json }
import time { Date }
import ./animal { Animal, tag_order }
import ./clause { Clause }
import ./family { Family }

pub type TruckCount = Int where 1 <= it <= 99, "Enter a whole number from 1 to 99."
pub type TruckHead = Int where 1 <= it <= 999, "Enter a whole number from 1 to 999."
pub type TruckKilos = Int where 1 <= it <= 99_999, "Enter a whole number from 1 to 99999."

// Who gets a place when the trucks can't take everyone.
pub table Priority | label: Str {
  heaviest         | "Heaviest first"
  lightest         | "Lightest first"
  oldest           | "Oldest first"
  youngest         | "Youngest first"
}

// `head` and `kg` are what each truck can carry.
pub data Trucks {
  count: TruckCount = 1,
  head: TruckHead = 36,
  kg: TruckKilos = 17_000,
  priority: Priority = :heaviest,
}

pub data Group {
  key id: Size,
  name: Text,
  is_sale: Bool = false,
  clauses: List<Clause> = [],
  trucks: Trucks? = none,
}

pub Priority is Json
pub Trucks is Json
pub Group is Json

pub fn Group.fits(self, family: Family, day: Date) -> Bool {
  claim result == every clause in @clauses { clause.fits(family, day) }

  @clauses.all(clause => clause.fits(family, day))
}

// No clause can get round this.
pub fn Group.bars(self, family: Family, day: Date) -> Bool { @is_sale and family.is_waiting(day) }

pub fn Group.accepts(self, family: Family, day: Date) -> Bool {
  // Only a clause, or medicine in a sale, can keep a family out.
  spec is_clear = every animal in family.members { not animal.is_waiting(day) }
  claim result == (@fits(family, day) and (is_clear or not @is_sale))

  @fits(family, day) and not @bars(family, day)
}

// A family with a lower rank boards first. The ear tag settles a tie, so that the plan doesn't
// depend on the order of the records.
pub fn Priority.rank(self, family: Family) -> (Int, (Text, Text)) {
  measure = match self {
    :heaviest => -family.leader.kg
    :lightest => family.leader.kg
    :oldest => family.leader.born.day_number()
    :youngest => -family.leader.born.day_number()
  }

  (measure, tag_order(family.leader.tag))
}

// What each priority means, for the claims.
pub spec fn Priority.puts_first(self, one: Animal, other: Animal) -> Bool {
  has_lower_tag = tag_order(one.tag) < tag_order(other.tag)
  match self {
    :heaviest => one.kg > other.kg or (one.kg == other.kg and has_lower_tag)
    :lightest => one.kg < other.kg or (one.kg == other.kg and has_lower_tag)
    :oldest => one.born < other.born or (one.born == other.born and has_lower_tag)
    :youngest => one.born > other.born or (one.born == other.born and has_lower_tag)
  }
}
