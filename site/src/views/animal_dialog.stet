// One animal's dialog, which any screen can open. It says how the animal was sorted, and edits it.
import widgets/dialog
import ../rules/animal { Animal }
import ../rules/sorting { Sorting }
import ../state
import ./animal_form { AnimalForm }
import ./marks { EarTag, hue }

type Showing = nothing | new_animal | record(Animal)

var showing = Showing.nothing

pub fn open_new_animal() { @showing = :new_animal }

pub fn open_animal(tag: Str) {
  if state.ranch.herd.animals.get(tag) is some(animal) { @showing = :record(animal) }
}

pub view AnimalDialog() {
  if @showing is :nothing { return }

  before: Animal? = if @showing is :record(animal) { animal } else { none }
  title = if before is some(animal) {
    "{animal.kind(state.ranch.day)} {animal.tag}"
  } else {
    "A new animal"
  }

  <dialog.AlertDialog class="animal" aria-label={title} on.close={@showing = :nothing}>
    <h2>{title}</h2>
    if before is some(animal) { <Story animal={animal}/> }
    <AnimalForm key={before?.tag} before={before} on.close={@showing = :nothing}/>
  </dialog.AlertDialog>
}

view Story(animal: Animal) {
  mob = state.sorting.mob_of(animal.tag) else return

  <div class="story {hue(mob)}">
    <EarTag mob={mob}/>
    <div>
      <strong>{mob.name}</strong>
      for at, line in story_of(animal, state.sorting) key at { <p>{line}</p> }
    </div>
  </div>
}

fn story_of(animal: Animal, sorting: Sorting) -> List<Text> {
  var lines = List<Text>()
  if animal.mother is some(mother) { lines.push("Goes with its mother, {mother}.") }
  for mob in sorting.mobs {
    if mob.held.has(animal) { lines.push("Held back from {mob.name} by medicine.") }
    if mob.left_off.has(animal) { lines.push("No room on the trucks for {mob.name}.") }
  }

  turns = sorting.plan.passes.filter_map(pass => {
    pass.calls.get(animal.tag).map(side => "{side.name} in pass {pass.pen}")
  })

  if not turns.is_empty() { lines.push("Goes {turns.join(", then ")}.") }
  lines
}
