// The conditions that a group's rule is built from.
import json { Json }
import time { Date }
import ./animal { Days, Kilos, Pregnancy, Sex }
import ./family { Family, families_of }
import ./herd { Herd }

pub type Months = Int where 0 <= it <= 360, "Enter a whole number from 0 to 360."

// "At least 450" and "under 450" divide a herd with no gap and no overlap.
pub table Bound | label: Str {
  at_least      | "at least"
  under         | "under"
}

pub type Clause =
  | sex(Sex)
  | weight(Bound, Kilos)
  | age(Bound, Months)
  | pregnancy(Pregnancy)
  | has_calf(Bool)
  | treated(was_treated: Bool, within: Days)
  | waiting(Bool)

pub Bound is Json
pub Clause is Json

fn Bound.admits(self, value: Int, limit: Int) -> Bool {
  match self {
    :at_least => value >= limit
    :under => value < limit
  }
}

// A family is judged by the mother, except that medicine given to any of them counts for all.
pub fn Clause.fits(self, family: Family, day: Date) -> Bool {
  claim result == @is_true_of(family, day)

  leader = family.leader
  match self {
    :sex(sex) => leader.sex == sex
    :weight(bound, kg) => bound.admits(leader.kg, kg)
    :age(bound, months) => bound.admits(leader.age_in_months(day), months)
    :pregnancy(state) => leader.sex == :female and leader.pregnancy == state
    :has_calf(has_calf) => (family.members.size > 1) == has_calf
    :treated(was_treated, days) => family.was_treated_within(days, day) == was_treated
    :waiting(is_waiting) => family.is_waiting(day) == is_waiting
  }
}

// What each clause means, case for case with the words that `describe` gives it.
spec fn Clause.is_true_of(self, family: Family, day: Date) -> Bool {
  judged = family.leader
  match self {
    :sex(sex) => judged.sex == sex
    :weight(:at_least, kg) => judged.kg >= kg
    :weight(:under, kg) => judged.kg < kg
    :age(:at_least, months) => judged.age_in_months(day) >= months
    :age(:under, months) => judged.age_in_months(day) < months
    :pregnancy(state) => judged.sex == :female and judged.pregnancy == state
    :has_calf(true) => family.members.size >= 2
    :has_calf(false) => family.members.size < 2
    :treated(true, days) => any animal in family.members {
      any dose in animal.treatments { dose.given.day_number() >= day.day_number() - days }
    }
    :treated(false, days) => every animal in family.members {
      every dose in animal.treatments { dose.given.day_number() < day.day_number() - days }
    }
    :waiting(true) => any animal in family.members { animal.is_waiting(day) }
    :waiting(false) => every animal in family.members { not animal.is_waiting(day) }
  }
}

// In a real herd, "calf at foot" picks out exactly the mothers of unweaned calves.
pub proof fn has_calf_means_a_mother(herd: Herd, day: Date) {
  claim every tag, family in families_of(herd) {
    Clause.has_calf(true).fits(family, day) == any _, calf in herd.animals { calf.mother == tag }
  }
}

pub fn Clause.describe(self) -> Text {
  match self {
    :sex(sex) => sex.label
    :weight(:at_least, kg) => "{kg} kg or more"
    :weight(:under, kg) => "Under {kg} kg"
    :age(:at_least, months) => "{months.with_noun("month", "months")} or older"
    :age(:under, months) => "Under {months.with_noun("month", "months")}"
    :pregnancy(:untested) => "No pregnancy test"
    :pregnancy(state) => state.label
    :has_calf(true) => "Calf at foot"
    :has_calf(false) => "No calf at foot"
    :treated(true, days) => "Treated in the last {days.with_noun("day", "days")}"
    :treated(false, days) => "Not treated in the last {days.with_noun("day", "days")}"
    :waiting(true) => "In a waiting period"
    :waiting(false) => "Clear of waiting periods"
  }
}
