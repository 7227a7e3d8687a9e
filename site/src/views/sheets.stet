// The sheets that are printed: one for each pass, and a loading list for each truck.
import locale
import ../rules/animal { tag_order }
import ../rules/passes { Pass, Side }
import ../state
import ./marks { Arrow, Destination, head, kilos, place_hue }
import ./warnings

pub table Listing | label: Str {
  by_side         | "By side"
  by_tag          | "By ear tag"
}

// In characters, with room for the box, the arrow and the calf's mark.
live column_width = (state.ranch.herd.animals.map((tag, _) => tag.char_count()).max() else 0) + 4

pub view PassSheet(pass: Pass, listing: Listing) {
  live tags = pass.calls.keys().sorted_by(tag => tag_order(tag))
  live source = if pass.pen == 1 { "the whole herd" } else { "pen {pass.pen}" }

  <Sheet
    title="Pass {pass.pen} of {state.sorting.plan.passes.size}"
    detail="Run {@source}, {head(@tags.size)}"
    cautions={warnings.on_plan_sheets}
  >
    view instructions() {
      if pass.exits.right is none { <p class="shut">"Keep the right side shut."</p> }
    }
    <div class="lanes">
      for side in Side.all {
        place = pass.exits.toward(side) else continue
        sent = @tags.filter(tag => pass.calls.get(tag) == side)
        <section
          class="lane {side.name} {place_hue(place)}"
          style.flex-grow={if listing == :by_side { sent.size } else { 1 }}
        >
          <header>
            <h3><Arrow side={side}/>{side.label}<small>{head(sent.size)}</small></h3>
            <Destination place={place}/>
          </header>
          if listing == :by_side { <Tags tags={sent}/> }
        </section>
      }
    </div>
    if listing == :by_tag { <TagsWithSides tags={@tags} pass={pass}/> }
  </Sheet>
}

pub view LoadingLists() {
  for index, group in state.ranch.groups if group.trucks is not none {
    mob = state.sorting.mobs.get(index) else continue
    loads = state.sorting.loads(mob)
    for at, load in loads key at {
      <Sheet
        class="loading"
        title="{mob.name}, truck {at + 1} of {loads.size}"
        detail="Load {head(load.size)}, {kilos(load.sum(animal => animal.kg))}"
        cautions={warnings.on_plan_sheets}
      >
        <Tags tags={load.map(animal => animal.tag)}/>
      </Sheet>
    }
  }
}

// On paper the header is on every page of a long list, since a page may be picked up by itself. Its
// `cautions` only show there, since the screen has them as notices.
pub view Sheet(
  title: Str,
  detail: Str,
  cautions: [Text],
  instructions: view() = view() {},
  children: view(),
  ...article,
) {
  <article class="sheet panel" ...>
    <header>
      <div class="heading">
        <hgroup><h2>{title}</h2><p>{detail}</p></hgroup>
        <p class="stamp">"For {locale.date(state.ranch.day)} · Plan {state.plan_code}"</p>
        for at, warning in cautions key at { <p class="caution">{warning}</p> }
        instructions()
      </div>
    </header>
    children()
    <p class="key">"A round box marks an unweaned calf."</p>
  </article>
}

view Tags(tags: [Text]) {
  <ul class="tags" style.column-width="{@column_width}ch">
    for tag in tags { <li class.calf={is_calf(tag)}>{tag}</li> }
  </ul>
}

view TagsWithSides(tags: [Text], pass: Pass) {
  <ul class="tags" style.column-width="{@column_width + 9}ch">
    for tag in tags {
      side = pass.calls.get(tag) else continue
      <li class="sided" class.calf={is_calf(tag)}>
        "{tag} "<b><Arrow side={side}/>{side.label}</b>
      </li>
    }
  </ul>
}

fn is_calf(tag: Str) -> Bool {
  state.ranch.herd.animals.get(tag) is some(animal) and animal.mother is not none
}
