// The screen for whoever works the gate: type part of a tag, and see which way it goes.
import unicode
import widgets/tabs
import ../rules/alike { plain_spelling }
import ../rules/animal { read_tag, tag_order }
import ../rules/passes { Pass, Place, Side }
import ../state
import ./hold { StartButton }
import ./layout { Layout }
import ./marks { Arrow, Destination, place_hue }

const matches_shown = 6

// Alike tags have one plain spelling, which is too slow to work out for the herd at every key.
live spellings = Map.of(state.ranch.herd.animals.keys(), tag => (tag, plain_spelling(tag)))

view Gate(edit pass: Int = 1) at "/gate" in Layout {
  live passes = state.sorting.plan.passes

  <title>"At the gate · Aparte"</title>
  <div class="gate-screen">
    <hgroup>
      <h1>"At the gate"</h1>
      if @passes.is_empty() {
        <p>
          "There's nothing to sort until the herd is in at least two " <a href="/">"groups"</a> "."
        </p>
      } else {
        <p>"Plan {state.plan_code}. Type the last digits of a tag to see which way it goes."</p>
      }
    </hgroup>
    <StartButton/>
    // An address may name a pass that the plan no longer has.
    working = @passes.first_where(it => it.pen == @pass) else (@passes.first() else return)
    <tabs.Tabs
      id="pass"
      aria-label="Passes"
      items={@passes.map(it => it.pen)}
      selected={working.pen}
      on.select={@pass = value}
    >
      view label(number) { "Pass {number}" }
    </tabs.Tabs>
    <tabs.Panel id="pass"><Lookup pass={working} key={working.pen}/></tabs.Panel>
  </div>
}

view Lookup(pass: Pass) {
  var typed = ""
  live found = tags_matching(@typed, pass)
  live are_numbers = are_digits_enough(state.ranch.herd.animals.keys())

  <form
    on.submit={
      @typed = ""
      Window.focus("tag")
    }
  >
    <input
      id="tag"
      aria-label="Ear tag"
      placeholder="Ear tag"
      autofocus
      autocomplete="off"
      inputmode={if @are_numbers { "numeric" } else { "text" }}
      value={edit @typed}
    />
    <button>"Next"</button>
  </form>
  <div class="calls" class.single={@found.size == 1} aria-live="polite">
    if @typed.is_blank() {
      <Sides pass={pass}/>
    } else if @found.is_empty() {
      <p class="alert warning">
        "No tag in the herd ends in {@typed.trim()}. Hold that animal aside."
      </p>
    }
    for tag in @found[..min(@found.size, matches_shown)] { <Call tag={tag} pass={pass}/> }
    if @found.size > matches_shown {
      <p class="muted">"…and {@found.size - matches_shown} more. Type more of the tag."</p>
    }
  </div>
}

fn last_number(tag: Str) -> Text { unicode.split_suffix_where(tag, char => char.is_digit()).1 }

// A phone's number pad is much quicker, but only if every tag can be brought up with it.
fn are_digits_enough(tags: [Text]) -> Bool {
  tags
    .group_by(tag => last_number(tag))
    .all((number, sharing) => not number.is_empty() and sharing.size <= matches_shown)
}

// The tags that end in what's typed, or are alike to it. A whole tag comes first, then a whole
// number, then an alike tag, and then the animals that belong in this pass.
fn tags_matching(typed: Str, pass: Pass) -> List<Text> {
  ending = read_tag(typed) else return []
  plain = plain_spelling(ending)
  tags = @spellings.filter((tag, spelling) => tag.ends_with(ending) or spelling == plain).keys()
  tags.sorted_by(tag => {
    closeness = (tag != ending, last_number(tag) != ending, @spellings[tag] != plain)
    (closeness, not pass.calls.has(tag), tag_order(tag))
  })
}

view Sides(pass: Pass) {
  for side in Side.all {
    place = pass.exits.toward(side) else continue
    <p class="setup {place_hue(place)}">
      <b><Arrow side={side}/>{side.label}</b><Destination place={place}/>
    </p>
  }
}

view Call(tag: Str, pass: Pass) {
  if pass.calls.get(tag) is some(side) and pass.exits.toward(side) is some(place) {
    <div class="call {place_hue(place)}">
      <strong>{tag}</strong>
      <b><Arrow side={side}/>{side.label}</b>
      <Destination place={place}/>
    </div>
  } else {
    <div class="call stray">
      <strong>{tag}</strong>
      <b>"Not in this pass"</b>
      <span class="belongs">"It belongs in " <Destination place={place_before(pass, tag)}/></span>
    </div>
  }
}

// Where the earlier passes have left an animal.
fn place_before(pass: Pass, tag: Str) -> Place {
  earlier = state.sorting.plan.passes.filter(other => other.pen < pass.pen)
  earlier.filter_map(other => other.exits.toward(try other.calls.get(tag))).last() else :pen(1)
}
