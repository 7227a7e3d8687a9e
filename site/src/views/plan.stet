// The screen with the plan: what it asks of the cattle, and the sheets to print.
import icons { Icon }
import ../rules/handling { head_by_trips, trips_in_listed_order }
import ../state
import ../yard/yard { Yard }
import ./layout { Layout }
import ./marks { head }
import ./sheets { Listing, LoadingLists, PassSheet }
import ./start_and_finish { StartButton }

view Passes(edit listing: Listing = :by_side) at "/passes" in Layout {
  live passes = state.sorting.plan.passes

  <title>"Passes · Aparte"</title>
  <header class="screen-only">
    <hgroup>
      if @passes.is_empty() {
        <h1>"No passes are needed"</h1>
        <p>
          "There's nothing to sort until the herd is in at least two " <a href="/">"groups"</a> "."
        </p>
      } else {
        <h1>"{@passes.size.with_noun("pass", "passes")} through the gate"</h1>
        <p>"The biggest groups leave first, and the others wait in a pen for a later pass."</p>
      }
    </hgroup>
    <div class="row">
      <StartButton/>
      <button class="primary" disabled={state.sorting.seats.is_empty()} on.click={Window.print()}>
        <Icon name={icons.printer}/>"Print the sheets"
      </button>
    </div>
  </header>
  if not @passes.is_empty() {
    <Yard key={state.plan_code}/>
    <Handling/>
    <div class="row screen-only">
      <h2>"The sheets"</h2>
      <div class="segmented end" role="group" aria-label="How the tags are listed">
        for choice in Listing.all {
          <button aria-pressed={@listing == choice} on.click={@listing = choice}>
            {choice.label}
          </button>
        }
      </div>
    </div>
  }
  <div class="sheets">
    for pass in @passes key pass.pen { <PassSheet pass={pass} listing={@listing}/> }
    <LoadingLists/>
  </div>
}

view Handling() {
  live trips = state.sorting.plan.trips()
  live unplanned = trips_in_listed_order(state.sorting.mobs.map(mob => mob.animals.size))

  <dl class="stats screen-only">
    <div>
      <dt>"Trips through the gate"</dt>
      <dd>{@trips.with_commas()}</dd>
      if @unplanned > @trips {
        <dd
          class="success"
          tabindex="0"
          data-tip="Against letting two groups out at each pass, from the top of the list"
        >
          "{(@unplanned - @trips).with_commas()} fewer than in listed order"
        </dd>
      }
    </div>
    for at, count in head_by_trips(state.sorting) if count > 0 key at {
      <div><dt>"Handled {times(at + 1)}"</dt><dd>{head(count)}</dd></div>
    }
  </dl>
}

table times(count: Int) -> Text {
  1    => "once"
  2    => "twice"
  else => "{count} times"
}
