// The form for one animal's record.
import icons { Icon }
import time { Date }
import widgets/combobox
import ../rules/animal { Animal, Kilos, Pregnancy, Sex, Treatment, read_tag, tag_order }
import ../rules/herd { can_be_mother }
import ../state
import ./dose_fields { Dose, DoseFields }
import ./ticks

// `before` is the record as it was when the form opened, or none for a new animal.
pub view AnimalForm(before: Animal?, on.close) {
  var tag: Text = before?.tag else ""
  var sex = before?.sex else Sex.female
  var born: Date? = before?.born
  var kg: Kilos? = before?.kg
  var pregnancy = before?.pregnancy else Pregnancy.untested
  var mother: Text = before?.mother else ""
  var doses = doses_of(before)
  var next_dose_id = doses_of(before).size
  var problem: Text? = none

  fn entered() -> Animal? {
    var treatments = List<Treatment>()
    for dose in @doses { treatments.push(try dose.finished()) }
    Animal {
      tag: try read_tag(@tag),
      sex: @sex,
      born: try @born,
      kg: try @kg,
      pregnancy: if @sex == :female { @pregnancy } else { :untested },
      mother: read_tag(@mother),
      treatments,
    }
  }

  fn submit() {
    @problem = if entered() is some(animal) {
      save(before, animal)
    } else {
      "Some of the record is missing."
    }

    if @problem is none { on.close() }
  }

  fn add_dose() {
    @doses.push(Dose { id: @next_dose_id, given: state.today })
    @next_dose_id += 1
  }

  <form on.submit={submit()}>
    <div class="fields">
      <label>"Ear tag" <input required autofocus autocomplete="off" value={edit @tag}/></label>
      <label>
        "Sex"
        <select value={edit @sex}>
          for choice in Sex.all { <option value={choice.name}>{choice.label}</option> }
        </select>
      </label>
      <label>"Born" <input required type="date" value={edit @born}/></label>
      <label>"Weight in kg" <input required inputmode="numeric" value={edit @kg}/></label>
      <label>
        "Mother's tag, if unweaned"
        <combobox.Combobox
          text={@mother}
          options={likely_mothers(@mother)}
          on.input={@mother = value}
          on.pick={@mother = value}
        >
          view row(cow) { "{cow}" }
        </combobox.Combobox>
      </label>
      if @sex == :female {
        <label>
          "Pregnancy test"
          <select value={edit @pregnancy}>
            for choice in Pregnancy.all { <option value={choice.name}>{choice.label}</option> }
          </select>
        </label>
      }
    </div>
    for at, dose in @doses {
      <div class="treatment">
        <DoseFields dose={edit @doses[at]}/>
        <button
          type="button"
          class="ghost icon"
          aria-label="Remove treatment {at + 1}"
          on.click={@doses.retain(other => other.id != dose.id)}
        >
          <Icon name={icons.x}/>
        </button>
      </div>
    }
    <div>
      <button type="button" class="small" on.click={add_dose()}>
        <Icon name={icons.syringe}/>"Add a treatment"
      </button>
    </div>
    if @problem is some(text) { <p class="alert danger" role="alert">{text}</p> }
    <footer>
      <button type="button" on.click={on.close()}>"Cancel"</button>
      <button class="primary">"Save"</button>
    </footer>
  </form>
}

// A few tags that have what's been typed so far. A whole tag needs no more help.
fn likely_mothers(typed: Str) -> List<Text> {
  part = read_tag(typed) else return []
  if state.ranch.herd.animals.has(part) { return [] }
  cows =
    state.ranch.herd.animals.filter((tag, animal) => can_be_mother(animal) and tag.contains(part))
  var tags = cows.keys().sorted_by(tag => tag_order(tag))
  tags.truncate(8)
  tags
}

fn doses_of(animal: Animal?) -> List<Dose> {
  treatments = (animal else return []).treatments
  List.filled_by(treatments.size, at => Dose.of(at, treatments[at]))
}

// Returns why the record wasn't saved, if it wasn't.
fn save(before: Animal?, animal: Animal) -> Text? {
  if animal.mistake(state.today) is some(mistake) { return mistake }

  // Saving over another tab's change could wipe out a treatment.
  if before is some(was) and state.newest().herd.animals.get(was.tag) != was {
    return "This record has changed since you opened it. Cancel, and open it again."
  }

  state.change(ranch => {
    ranch.herd = if before is some(was) {
      ranch.herd.replacing(was.tag, animal)
    } else {
      ranch.herd.adding(animal)
    }

    ranch.herd.check_births(Set.of([animal.tag]))
  }) catch problem {
    return "{problem}"
  }

  if before is some(was) { ticks.follow_retagging(was.tag, animal.tag) }
  none
}
