// What can be done to several animals at once.
import icons { Icon }
import widgets/dialog
import widgets/toasts
import ../state
import ./dose_fields { Dose, DoseFields }
import ./hold { try_change }

// `on.done` comes once the herd has been changed.
pub view SelectionButtons(tags: Set<Text>, on.done) {
  var is_treating = false
  live calves =
    state.ranch.herd.animals.count((tag, animal) => tags.has(tag) and animal.mother is not none)

  fn wean() {
    weaned = @calves.with_noun("calf", "calves")
    if not try_change(ranch => ranch.herd = ranch.herd.weaning(tags)) { return }
    toasts.show("Weaned {weaned}.")
    on.done()
  }

  fn remove() {
    is_done = try_change(ranch => ranch.herd = ranch.herd.without(tags)) catch _ {
      toasts.show(
        "That would leave a calf without its mother. Wean it first, or remove both.",
        kind: :error,
      )
      return
    }

    if not is_done { return }
    toasts.show("Removed {animals(tags.size)}.")
    on.done()
  }

  <button class="small" disabled={state.is_under_way} on.click={@is_treating = true}>
    <Icon name={icons.syringe}/>"Treat"
  </button>
  <button class="small" disabled={@calves == 0 or state.is_under_way} on.click={wean()}>
    <Icon name={icons.milk_off}/>"Wean"
  </button>
  <button class="small ghost danger" disabled={state.is_under_way} on.click={remove()}>
    <Icon name={icons.trash_2}/>"Remove"
  </button>
  if @is_treating {
    <TreatDialog tags={tags} on.close={@is_treating = false} on.done={on.done()}/>
  }
}

view TreatDialog(tags: Set<Text>, on.close, on.done) {
  var dose = Dose { id: 0, given: state.today }
  var problem: Text? = none

  fn treat() {
    treatment = @dose.finished() else return
    herd = state.ranch.herd.treating(tags, treatment)
    @problem = herd.animals
      .filter_map((tag, animal) => if tags.has(tag) { animal.mistake(state.today) } else { none })
      .first()
    if @problem is not none { return }
    state.change(ranch => ranch.herd = ranch.herd.treating(tags, treatment)) catch refusal {
      @problem = "{refusal}"
      return
    }

    toasts.show("Recorded {treatment.medicine} for {animals(tags.size)}.")
    on.done()
  }

  <dialog.AlertDialog aria-label="Record a treatment" on.close={on.close()}>
    <h2>"Treat {animals(tags.size)}"</h2>
    <form on.submit={treat()}>
      <DoseFields dose={edit @dose}/>
      <small class="muted">
        "Take the waiting days from the label. They count from the day after the dose."
      </small>
      if @problem is some(text) { <p class="alert danger" role="alert">{text}</p> }
      <footer>
        <button type="button" on.click={on.close()}>"Cancel"</button>
        <button class="primary">"Record it"</button>
      </footer>
    </form>
  </dialog.AlertDialog>
}

fn animals(count: Int) -> Text { count.with_noun("animal", "animals") }
