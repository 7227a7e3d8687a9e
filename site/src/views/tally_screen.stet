// The screen with the tally: who stands where, and which groups are ready to leave the yard.
import icons { Icon }
import ../entries
import ../rules/readiness { Readiness, readiness_of }
import ../rules/sorting { Mob }
import ../rules/tally { Tally }
import ../state
import ../under_way
import ./finishing { DownloadButton }
import ./last_pass
import ./layout { Layout }
import ./marks { Destination, EarTag, first_few, head }
import ./recording { TakeBack }
import ./sheets { Sheet }
import ./start_and_finish { StartButton }
import ./stray_table { StrayTable }
import ./warnings

const tags_named = 5

view TallyScreen() at "/tally" in Layout {
  <title>"Tally · Aparte"</title>
  <header class="screen-only">
    <hgroup>
      <h1>"Tally"</h1>
      <p>
        if state.sorting.plan.passes.is_empty() {
          "A plan with no passes has no tally."
        } else if not under_way.is_under_way {
          "Once sorting is under way, this shows who went where, and which groups are ready."
        } else if entries.tally is none {
          "This tab shows another plan, so it can't show the tally."
        } else {
          "Record each animal " <a href={last_pass.gate_address}>"at the gate"</a> "."
        }
      </p>
    </hgroup>
    <div class="row">
      <StartButton/>
      if entries.tally is not none {
        <DownloadButton/>
        <button class="primary" on.click={Window.print()}>
          <Icon name={icons.printer}/>"Print the tally"
        </button>
      }
    </div>
  </header>

  tally = entries.tally else return

  <TakeBack/>
  <Sheet
    title="The tally"
    detail="{head(tally.spots.size)} in all"
    cautions={warnings.on_the_tally_sheet}
  >
    <dl class="stats">
      for pass in state.sorting.plan.passes key pass.pen {
        <div><dt>"Pen {pass.pen}"</dt><dd>{head(tally.head_at(:pen(pass.pen)))}</dd></div>
      }
    </dl>
    <ul class="groups">
      for index, mob in state.sorting.mobs if not mob.animals.is_empty() key index {
        <GroupRow index={index} mob={mob} tally={tally}/>
      }
    </ul>
    <section class="records">
      <h3>"Strays and missing animals"</h3>
      <StrayTable tally={tally}/>
    </section>
  </Sheet>
}

view GroupRow(index: Size, mob: Mob, tally: Tally) {
  live found = readiness_of(index, tally, state.ranch.herd, state.sorting)

  <li>
    <div class="verdict">
      <EarTag mob={mob}/>
      <h3>{mob.name}</h3>
      <p>
        {head(@found.head)} if @found.short > 0 { ", {@found.short.with_commas()} short" }
      </p>
      if @found.is_ready() {
        <span class="badge success">"Ready"</span>
      } else {
        <span class="badge warning">"Not ready"</span>
      }
    </div>
    for reason in reasons(@found, index, tally) { <p class="why">{reason}</p> }
    for tag in @found.left_here {
      <p class="left-here">
        <span>"Left here: " <strong>{tag}</strong> ", planned for "</span>
        <Destination place={:group(state.sorting.seats[tag].group)}/>
      </p>
    }
  </li>
}

fn reasons(found: Readiness, index: Size, tally: Tally) -> List<Text> {
  var lines = found.unfinished_pens.map(pen => Text("Pen {pen} isn't empty."))
  if not found.elsewhere.is_empty() {
    lines.push("Standing elsewhere: {first_few(found.elsewhere, tags_named)}.")
  }

  if not found.strays.is_empty() {
    lines.push("Strays in it: {first_few(found.strays, tags_named)}.")
  }

  pairs = found.parted_calves.map(calf => {
    mother = state.ranch.herd.animals[calf].leader()
    is_calf_here = tally.spots[calf] == :group(index)
    if is_calf_here {
      Text("{calf} is without its mother {mother}")
    } else {
      Text("{mother} is without her calf {calf}")
    }
  })

  if not pairs.is_empty() { lines.push("{first_few(pairs, tags_named)}.") }
  lines
}
