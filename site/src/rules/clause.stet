// The conditions that a group's rule is built from.
import json { Json }
import time { Date }
import ./animal { Days, Kilos, Pregnancy, Sex }
import ./family { Family }

pub type Months = Int where 0 <= it <= 360, "Enter a whole number from 0 to 360."

// "At least 450" and "under 450" divide a herd with no gap and no overlap.
pub table Bound | label: Str {
  at_least      | "at least"
  under         | "under"
}

pub type Clause =
  | sex(Sex)
  | weight(Bound, Kilos)
  | age(Bound, Months)
  | pregnancy(Pregnancy)
  | has_calf(Bool)
  | treated(was_treated: Bool, within: Days)
  | waiting(Bool)

pub Bound is Json
pub Clause is Json

fn Bound.admits(self, value: Int, limit: Int) -> Bool {
  match self {
    :at_least => value >= limit
    :under => value < limit
  }
}

// A family is judged by the mother, except that medicine given to any of them counts for all.
pub fn Clause.fits(self, family: Family, day: Date) -> Bool {
  leader = family.leader
  match self {
    :sex(sex) => leader.sex == sex
    :weight(bound, kg) => bound.admits(leader.kg, kg)
    :age(bound, months) => bound.admits(leader.age_in_months(day), months)
    :pregnancy(state) => leader.sex == :female and leader.pregnancy == state
    :has_calf(has_calf) => (family.members.size > 1) == has_calf
    :treated(was_treated, days) => family.was_treated_within(days, day) == was_treated
    :waiting(is_waiting) => family.is_waiting(day) == is_waiting
  }
}

pub fn Clause.describe(self) -> Text {
  match self {
    :sex(sex) => sex.label
    :weight(:at_least, kg) => "{kg} kg or more"
    :weight(:under, kg) => "Under {kg} kg"
    :age(:at_least, months) => "{months.with_noun("month", "months")} or older"
    :age(:under, months) => "Under {months.with_noun("month", "months")}"
    :pregnancy(:untested) => "No pregnancy test"
    :pregnancy(state) => state.label
    :has_calf(true) => "Calf at foot"
    :has_calf(false) => "No calf at foot"
    :treated(true, days) => "Treated in the last {days.with_noun("day", "days")}"
    :treated(false, days) => "Not treated in the last {days.with_noun("day", "days")}"
    :waiting(true) => "In a waiting period"
    :waiting(false) => "Clear of waiting periods"
  }
}
