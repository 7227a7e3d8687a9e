// The fields for one clause, which read as a sentence, and the menu that adds a clause.
import icons { Icon }
import widgets/menus
import ../rules/animal { Pregnancy, Sex }
import ../rules/clause { Bound, Clause }

// What each kind of clause says when it's first added.
const starters: List<Clause> = [
  :sex(:female),
  :weight(:at_least, 400),
  :age(:at_least, 24),
  :pregnancy(:pregnant),
  :has_calf(true),
  :treated(false, 90),
  :waiting(true),
]

pub table topic(clause: Clause) -> Str {
  :sex(_)        => "Sex"
  :weight(_, _)  => "Weight"
  :age(_, _)     => "Age"
  :pregnancy(_)  => "Pregnancy"
  :has_calf(_)   => "Calf at foot"
  :treated(_, _) => "Treatment"
  :waiting(_)    => "Waiting period"
}

pub view AddClause(on.add: Clause) {
  <menus.Menu class="small">
    view label() { <Icon name={icons.plus}/>"Add a clause" }
    for at, starter in starters key at {
      <menus.MenuItem on.click={on.add(starter)}>{topic(starter)}</menus.MenuItem>
    }
  </menus.Menu>
}

pub view ClauseFields(clause: Clause, on.set: Clause) {
  match clause {
    :sex(sex) => <select aria-label="Sex" value={sex} on.change={on.set(:sex(value))}>
      for choice in Sex.all { <option value={choice.name}>{choice.label}</option> }
    </select>
    :weight(bound, kg) => {
      <BoundSelect label="Weight is" bound={bound} on.set={on.set(:weight(value, kg))}/>
      <input
        aria-label="Kilos"
        inputmode="numeric"
        value={kg}
        on.change={on.set(:weight(bound, value))}
      />
      "kg"
    }
    :age(bound, months) => {
      <BoundSelect label="Age is" bound={bound} on.set={on.set(:age(value, months))}/>
      <input
        aria-label="Months"
        inputmode="numeric"
        value={months}
        on.change={on.set(:age(bound, value))}
      />
      "months"
    }
    :pregnancy(found) => <select
      aria-label="Pregnancy"
      value={found}
      on.change={on.set(:pregnancy(value))}
    >
      for choice in Pregnancy.all { <option value={choice.name}>{choice.label}</option> }
    </select>
    :has_calf(has_calf) => <Either
      label="Calf at foot"
      yes="Has one"
      no="Has none"
      is_yes={has_calf}
      on.set={on.set(:has_calf(value))}
    />
    :treated(was_treated, days) => {
      <Either
        label="Treatment"
        yes="In the last"
        no="None in the last"
        is_yes={was_treated}
        on.set={on.set(:treated(value, days))}
      />
      <input
        aria-label="Days"
        inputmode="numeric"
        value={days}
        on.change={on.set(:treated(was_treated, value))}
      />
      "days"
    }
    :waiting(is_waiting) => <Either
      label="Waiting period"
      yes="Still waiting"
      no="Clear"
      is_yes={is_waiting}
      on.set={on.set(:waiting(value))}
    />
  }
}

view BoundSelect(label: Str, bound: Bound, on.set: Bound) {
  <select aria-label={label} value={bound} on.change={on.set(value)}>
    for choice in Bound.all { <option value={choice.name}>{choice.label}</option> }
  </select>
}

view Either(label: Str, yes: Str, no: Str, is_yes: Bool, on.set: Bool) {
  <select
    aria-label={label}
    value={if is_yes { "yes" } else { "no" }}
    on.change={on.set(value == "yes")}
  >
    <option value="yes">{yes}</option>
    <option value="no">{no}</option>
  </select>
}
