// The controls for ticking animals, and what can be done to those that are ticked.
import icons { Icon }
import widgets/dialog
import widgets/toasts
import ../permits { Refusal }
import ../rules/animal { tag_order }
import ../rules/herd { Herd }
import ../rules/ranch
import ../state
import ../under_way
import ./dose_fields { Dose, DoseFields }
import ./marks { first_few }
import ./ticks

const tags_named = 20

// `shown` has the tags on the table's page, in order.
pub view Tick(tag: Str, shown: [Text], children: view()) {
  <div class="tick">
    <input
      type="checkbox"
      aria-label="Select {tag}"
      checked={ticks.tags.has(tag)}
      on.click={ticks.click(tag, shown, event.shift)}
    />
    children()
  </div>
}

// `matching` has the tags on all of the table's pages.
pub view TickBar(shown: [Text], matching: [Text]) {
  live in_sight = shown.count(tag => ticks.tags.has(tag))
  live hidden = ticks.tags.size - @in_sight

  task clear_on_leaving {
    on_exit(() => ticks.clear())
    await sleep(forever)
  }

  <div class="tick-bar screen-only">
    <input
      type="checkbox"
      aria-label="Select all rows shown"
      disabled={shown.is_empty()}
      checked={@in_sight > 0 and @in_sight == shown.size}
      indeterminate={0 < @in_sight < shown.size}
      on.change={ticks.set(shown, checked)}
    />
    <p role="status">
      "{ticks.tags.size.with_commas()} ticked"
      if @hidden > 0 { ", {@hidden.with_commas()} out of sight" }
    </p>
    if ticks.tags.is_empty() and ticks.gone.is_empty() { return }
    if not matching.all(tag => ticks.tags.has(tag)) {
      <button class="small ghost" on.click={ticks.set(matching, true)}>
        "Select all {matching.size.with_commas()}"
      </button>
    }
    <button class="small ghost" on.click={ticks.clear()}>"Clear selection"</button>
    if not ticks.tags.is_empty() {
      <div class="row end"><TickedButtons tags={ticks.tags}/></div>
    }
  </div>
  <GoneWarning/>
}

view GoneWarning() {
  if ticks.gone.is_empty() { return }
  <p class="alert warning gone" role="alert">
    "Ticked, but no longer in the herd: {names(ticks.gone)}. "
    "Tick any that has a new tag again."
  </p>
}

// Changes the herd and clears the ticks, or else returns why not. `tags` has the ticks as they were
// drawn. `mistake_in` looks at the herd before the change, and may object to it.
fn change_ticked<E>(
  tags: Set<Text>,
  changed: fn(Herd) -> Herd fails E,
  mistake_in: fn(Herd) -> Text? fails E = no_mistake,
) -> Text? fails E {
  // This tab may not have heard yet that one of them has been retagged or removed.
  herd = state.newest().herd
  if not tags.all(tag => herd.animals.has(tag)) {
    return "Nothing was done, since another tab has just changed a ticked animal."
  }

  if mistake_in(herd) is some(mistake) { return mistake }
  state.change(ranch => ranch.herd = changed(ranch.herd)) catch Refusal(why) { return "{why}" }
  ticks.clear()
  none
}

fn no_mistake(_herd: Herd) -> Text? { none }

view TickedButtons(tags: Set<Text>) {
  var is_treating = false
  live calves =
    state.ranch.herd.animals.count((tag, animal) => tags.has(tag) and animal.mother is not none)

  fn report(problem: Text?, done: Str) {
    if problem is some(why) { toasts.show(why, kind: :error) } else { toasts.show(done) }
  }

  fn wean() {
    weaned = @calves.with_noun("calf", "calves")
    report(change_ticked(tags, herd => herd.weaning(tags)), "Weaned {weaned}.")
  }

  fn remove() {
    problem = change_ticked(tags, herd => herd.without(tags)) catch _ {
      "That would leave a calf without its mother. Wean it first, or remove both."
    }

    report(problem, "Removed {animals(tags.size)}.")
  }

  <button class="small" disabled={under_way.is_under_way} on.click={@is_treating = true}>
    <Icon name={icons.syringe}/>"Treat"
  </button>
  <button class="small" disabled={@calves == 0 or under_way.is_under_way} on.click={wean()}>
    <Icon name={icons.milk_off}/>"Wean"
  </button>
  <button class="small ghost danger" disabled={under_way.is_under_way} on.click={remove()}>
    <Icon name={icons.trash_2}/>"Remove"
  </button>
  if @is_treating {
    <TreatDialog tags={tags} on.close={@is_treating = false}/>
  }
}

view TreatDialog(tags: Set<Text>, on.close) {
  var dose = Dose { id: 0, given: state.today }
  var problem: Text? = none

  fn treat() {
    treatment = @dose.finished() else return
    @problem = change_ticked(
      tags,
      herd => herd.treating(tags, treatment),
      mistake_in: herd => first_mistake(herd.treating(tags, treatment), tags),
    )
    if @problem is none {
      toasts.show("Recorded {treatment.medicine} for {animals(tags.size)}.")
    }
  }

  <dialog.AlertDialog aria-label="Record a treatment" on.close={on.close()}>
    <h2>"Treat {animals(tags.size)}"</h2>
    <p class="named">{names(tags)}</p>
    <GoneWarning/>
    <form on.submit={treat()}>
      <DoseFields dose={edit @dose}/>
      <small class="muted">
        "Take the waiting days from the label. They count from the day after the dose."
      </small>
      if @problem is some(text) { <p class="alert danger" role="alert">{text}</p> }
      <footer>
        <button type="button" on.click={on.close()}>"Cancel"</button>
        <button class="primary">"Record it"</button>
      </footer>
    </form>
  </dialog.AlertDialog>
}

fn first_mistake(herd: Herd, tags: Set<Text>) -> Text? {
  herd.animals
    .filter_map((tag, animal) => if tags.has(tag) { animal.mistake(state.today) } else { none })
    .first()
}

fn names(tags: Set<Text>) -> Text {
  first_few(tags.keys().sorted_by(tag => tag_order(tag)), tags_named)
}

fn animals(count: Int) -> Text { count.with_noun("animal", "animals") }
