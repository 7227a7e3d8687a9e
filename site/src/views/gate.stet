// The screen for whoever works the gate: type part of a tag, and see which way it goes.
import icons { Icon }
import widgets/tabs
import ../entries
import ../rules/lookup { TagIndex, are_digits_enough, matches_shown, place_before }
import ../rules/passes { Pass, Side }
import ../rules/tally { Entry, Spot, listed_spot, spot_at }
import ../state
import ../under_way
import ./last_pass { PassTabs }
import ./layout { Layout }
import ./marks { Arrow, Destination, head, place_hue, standing }
import ./recording { TakeBack, try_entry }
import ./start_and_finish { StartButton }
import ./warnings

live tag_index = TagIndex.of(state.ranch.herd.animals.keys())

view Gate(edit pass: Int = 1) at "/gate" in Layout {
  live passes = state.sorting.plan.passes

  // An address may name a pass that the plan no longer has.
  live position = @passes.find_where(it => it.pen == @pass) else 0

  <title>"At the gate · Aparte"</title>
  <div class="gate-screen">
    <hgroup>
      <h1>"At the gate"</h1>
      if @passes.is_empty() {
        <p>
          "There's nothing to sort until the herd is in at least two " <a href="/">"groups"</a> "."
        </p>
      } else {
        <p>
          "Plan {state.plan_code}. Type the last digits of a tag to see which way it goes."
          if under_way.is_under_way { " Next records that it went that way." }
        </p>
      }
    </hgroup>
    <StartButton/>
    <PassTabs pass={edit @pass} shown={@passes.get(@position)?.pen}/>
    working = @passes.get(@position) else return
    <tabs.Panel id="pass">
      <Lookup pass={working} key={working.pen}/>
      <Pen pass={working}/>
    </tabs.Panel>
  </div>
}

view Lookup(pass: Pass) {
  var typed = ""
  var picked: Text? = none

  // Why the last animal wasn't recorded. It isn't a toast, which a phone's keyboard would hide.
  var unrecorded: Text? = none
  live found =
    @tag_index.tags_matching(@typed, pass).filter(tag => @picked is none or @picked == tag)

  fn pick(tag: Text?) {
    @picked = tag
    back_to_the_box()
  }

  fn go_on() {
    @typed = ""
    pick(none)
  }

  fn record(tag: Str, spot: Spot) {
    entries.record(_ => Entry.of(tag, spot)) catch why {
      @unrecorded = "{tag} wasn't recorded. {why}"
    }
  }

  fn record_as_shown() {
    if @typed.is_blank() { return }

    // If either this tab or the browser has sorting under way, a press can't go unanswered.
    if not under_way.is_under_way { under_way.read_again() }
    if not under_way.is_under_way { return }
    if @found is [tag] and listed_spot(pass, tag) is some(spot) {
      record(tag, spot)
    } else {
      @unrecorded = "Nothing was recorded for {@typed.trim()}."
    }
  }

  <TagBox
    pass={pass}
    typed={edit @typed}
    on.key={
      @unrecorded = none
      pick(none)
    }
    on.next={
      record_as_shown()
      go_on()
    }
  />
  <div class="calls" class.single={@found.size == 1} aria-live="polite">
    if @unrecorded is some(why) { <p class="alert danger unrecorded">{why}</p> }
    if @typed.is_blank() {
      <BetweenAnimals pass={pass}/>
    } else {
      <Matches typed={@typed} found={@found} pass={pass} on.pick={pick(value)}/>
    }
  </div>
  if under_way.is_under_way and @found is [tag] {
    <Ways
      pass={pass}
      on.choose={
        record(tag, value)
        go_on()
      }
    />
  }
}

view TagBox(pass: Pass, edit typed: Text, on.key, on.next) {
  live are_numbers = are_digits_enough(state.ranch.herd.animals.keys())

  <form on.submit={on.next()}>
    // On a phone the tabs are out of sight while a tag is typed.
    <strong class="pass-number">"Pass {pass.pen}"</strong>
    <input
      id="tag"
      aria-label="Ear tag"
      placeholder="Ear tag"
      autofocus
      autocomplete="off"
      inputmode={if @are_numbers { "numeric" } else { "text" }}
      value={edit @typed}
      on.input={on.key()}
    />
    <button>"Next"</button>
  </form>
}

// With the box at the top of a phone, the call and its buttons fit above the keyboard.
fn back_to_the_box() {
  Window.focus("tag")
  if Window.matches_media("(max-width: 44rem)") { Window.scroll_to("tag") }
}

view Matches(typed: Str, found: [Text], pass: Pass, on.pick: Text) {
  if found.is_empty() {
    <p class="alert warning">
      "No tag in the herd ends in {typed.trim()}. Hold that animal aside."
    </p>
  }
  for tag in found[..min(found.size, matches_shown)] {
    <Call tag={tag} pass={pass}>
      if under_way.is_under_way and found.size > 1 {
        <button class="pick" aria-label="Pick {tag}" on.click={on.pick(tag)}>"Pick"</button>
      }
    </Call>
  }
  if found.size > matches_shown {
    <p class="muted">"…and {found.size - matches_shown} more. Type more of the tag."</p>
  }
}

// Where each side leads, for while the box is empty.
view BetweenAnimals(pass: Pass) {
  // On a phone the warnings at the top of the screen are out of sight.
  for at, warning in warnings.about_the_tally key at {
    <p class="alert danger narrow-only screen-only">{warning}</p>
  }
  for side in Side.all {
    place = pass.exits.toward(side) else continue
    <p class="setup {place_hue(place)}">
      <b><Arrow side={side}/>{side.label}</b><Destination place={place}/>
    </p>
  }
}

// Where an animal really went, whatever its sheet says.
view Ways(pass: Pass, on.choose: Spot) {
  <div class="ways">
    for side in Side.all {
      place = pass.exits.toward(side) else continue
      <button on.click={on.choose(spot_at(place))}><Arrow side={side}/>"Went {side.name}"</button>
    }
    <button on.click={on.choose(:aside)}><Icon name={icons.hand}/>"Held aside"</button>
  </div>
}

view Call(tag: Str, pass: Pass, children: view()) {
  if pass.calls.get(tag) is some(side) and pass.exits.toward(side) is some(place) {
    <div class="call {place_hue(place)}">
      <strong>{tag}</strong>
      <b><Arrow side={side}/>{side.label}</b>
      <Destination place={place}/>
      <Elsewhere tag={tag} pass={pass}/>
      children()
    </div>
  } else {
    <div class="call stray">
      <strong>{tag}</strong>
      <b>"Not in this pass"</b>
      <span class="belongs">
        "It belongs in " <Destination place={place_before(pass, tag, state.sorting.plan)}/>
      </span>
      <Elsewhere tag={tag} pass={pass}/>
      children()
    </div>
  }
}

view Elsewhere(tag: Str, pass: Pass) {
  spot = (entries.tally else return).spots.get(tag) else return

  if spot != :pen(pass.pen) {
    <span class="elsewhere">"The tally has it {standing(spot)}."</span>
  }
}

// Who is still to come through.
view Pen(pass: Pass) {
  tally = entries.tally else return
  tags = tally.tags_at(:pen(pass.pen))

  <section class="pen">
    <TakeBack/>
    <h2>"{head(tags.size)} still in pen {pass.pen}"</h2>
    <div class="rest">
      <button
        disabled={not tags.any(tag => pass.calls.has(tag))}
        on.click={try_entry(newest => newest.rest_as_listed(pass))}
      >
        "The rest went as listed"
      </button>
      <button disabled={tags.is_empty()} on.click={try_entry(newest => newest.rest_missing(pass))}>
        "The rest are missing"
      </button>
    </div>
    <ul>
      for tag in tags {
        <li>
          {tag}
          if not pass.calls.has(tag) { <small>" (not on this sheet)"</small> }
        </li>
      }
    </ul>
  </section>
}
