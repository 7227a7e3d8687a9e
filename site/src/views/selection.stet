// Ticking animals, and what can be done to several at once.
import icons { Icon }
import widgets/dialog
import widgets/toasts
import ../rules/ranch { Ranch }
import ../state
import ../under_way
import ./dose_fields { Dose, DoseFields }
import ./refusing { try_change }
import ./ticks

const herd_has_changed = "Nothing was done, since another tab has just changed a ticked animal."

// `shown` has the tags on the table's page, in order.
pub view Tick(tag: Str, shown: [Text], children: view()) {
  <div class="tick">
    <input
      type="checkbox"
      aria-label="Select {tag}"
      checked={ticks.tags.has(tag)}
      on.click={ticks.click(tag, shown, event.shift)}
    />
    children()
  </div>
}

// `matching` has the tags on all of the table's pages.
pub view SelectionBar(shown: [Text], matching: [Text]) {
  live in_sight = shown.count(tag => ticks.tags.has(tag))
  live hidden = ticks.tags.size - @in_sight

  task clear_on_leaving {
    on_exit(() => ticks.clear())
    await sleep(forever)
  }

  <div class="selection screen-only">
    <input
      type="checkbox"
      aria-label="Select all rows shown"
      disabled={shown.is_empty()}
      checked={@in_sight > 0 and @in_sight == shown.size}
      indeterminate={0 < @in_sight < shown.size}
      on.change={ticks.set(shown, checked)}
    />
    <p role="status">
      "{ticks.tags.size.with_commas()} ticked"
      if @hidden > 0 { ", {@hidden.with_commas()} out of sight" }
    </p>
    if ticks.tags.is_empty() and ticks.gone.is_empty() { return }
    if not matching.all(tag => ticks.tags.has(tag)) {
      <button class="small ghost" on.click={ticks.set(matching, true)}>
        "Select all {matching.size.with_commas()}"
      </button>
    }
    <button class="small ghost" on.click={ticks.clear()}>"Clear selection"</button>
    if not ticks.tags.is_empty() {
      <div class="row end"><SelectionButtons tags={ticks.tags}/></div>
    }
  </div>
  <GoneWarning/>
}

view GoneWarning() {
  if ticks.gone.is_empty() { return }
  <p class="alert warning gone" role="alert">
    "Ticked, but no longer in the herd: {ticks.names(ticks.gone)}. "
    "Tick any that has a new tag again."
  </p>
}

// This tab may not have heard yet that one of them has been retagged or removed.
fn are_still_there(tags: Set<Text>) -> Bool {
  herd = state.newest().herd
  tags.all(tag => herd.animals.has(tag))
}

view SelectionButtons(tags: Set<Text>) {
  var is_treating = false
  live calves =
    state.ranch.herd.animals.count((tag, animal) => tags.has(tag) and animal.mother is not none)

  fn change_ticked<E>(make_change: fn(edit Ranch) fails E) -> Bool fails E {
    if not are_still_there(tags) {
      toasts.show(herd_has_changed, kind: :error)
      return false
    }

    try_change(ranch => make_change(edit ranch))
  }

  fn wean() {
    weaned = @calves.with_noun("calf", "calves")
    if not change_ticked(ranch => ranch.herd = ranch.herd.weaning(tags)) { return }
    toasts.show("Weaned {weaned}.")
    ticks.clear()
  }

  fn remove() {
    is_done = change_ticked(ranch => ranch.herd = ranch.herd.without(tags)) catch _ {
      toasts.show(
        "That would leave a calf without its mother. Wean it first, or remove both.",
        kind: :error,
      )
      return
    }

    if not is_done { return }
    toasts.show("Removed {animals(tags.size)}.")
    ticks.clear()
  }

  <button class="small" disabled={under_way.is_under_way} on.click={@is_treating = true}>
    <Icon name={icons.syringe}/>"Treat"
  </button>
  <button class="small" disabled={@calves == 0 or under_way.is_under_way} on.click={wean()}>
    <Icon name={icons.milk_off}/>"Wean"
  </button>
  <button class="small ghost danger" disabled={under_way.is_under_way} on.click={remove()}>
    <Icon name={icons.trash_2}/>"Remove"
  </button>
  if @is_treating {
    <TreatDialog tags={tags} on.close={@is_treating = false}/>
  }
}

view TreatDialog(tags: Set<Text>, on.close) {
  var dose = Dose { id: 0, given: state.today }
  var problem: Text? = none

  fn treat() {
    treatment = @dose.finished() else return
    if not are_still_there(tags) {
      @problem = herd_has_changed
      return
    }

    herd = state.ranch.herd.treating(tags, treatment)
    @problem = herd.animals
      .filter_map((tag, animal) => if tags.has(tag) { animal.mistake(state.today) } else { none })
      .first()
    if @problem is not none { return }
    state.change(ranch => ranch.herd = ranch.herd.treating(tags, treatment)) catch refusal {
      @problem = "{refusal}"
      return
    }

    toasts.show("Recorded {treatment.medicine} for {animals(tags.size)}.")
    ticks.clear()
  }

  <dialog.AlertDialog aria-label="Record a treatment" on.close={on.close()}>
    <h2>"Treat {animals(tags.size)}"</h2>
    <p class="named">{ticks.names(tags)}</p>
    <GoneWarning/>
    <form on.submit={treat()}>
      <DoseFields dose={edit @dose}/>
      <small class="muted">
        "Take the waiting days from the label. They count from the day after the dose."
      </small>
      if @problem is some(text) { <p class="alert danger" role="alert">{text}</p> }
      <footer>
        <button type="button" on.click={on.close()}>"Cancel"</button>
        <button class="primary">"Record it"</button>
      </footer>
    </form>
  </dialog.AlertDialog>
}

fn animals(count: Int) -> Text { count.with_noun("animal", "animals") }
