// One group: its rule in words, and what came of it.
import icons { Icon }
import ../rules/group { Group, Trucks }
import ../rules/sorting { Mob }
import ../state
import ./group_editor { GroupEditor, NameField }
import ./marks { EarTag, head, hue, kilos }
import ./refusing { try_change }
import ./steady

pub view GroupCard(group: Group, mob: Mob, is_open: Bool, on.toggle) {
  // The editor has the newest group, so that a press in it keeps what was just typed.
  shown = steady.groups.first_where(other => other.id == group.id) else return

  <article class="group {hue(mob)}" class.open={is_open}>
    <Heading mob={mob} is_open={is_open} on.toggle={on.toggle()}>
      for at, clause in shown.clauses key at { <span class="clause">{clause.describe()}</span> }
      if shown.clauses.is_empty() { <span class="clause">"Any animal"</span> }
    </Heading>
    if shown.trucks is some(trucks) { <TruckLoads trucks={trucks} mob={mob}/> }
    <TurnedAway mob={mob}/>
    if is_open { <GroupEditor group={group} on.close={on.toggle()}/> }
  </article>
}

pub view RestCard(mob: Mob, is_open: Bool, on.toggle) {
  fn rename(name: Text) {
    steady.keep_through_any_press()
    try_change(ranch => ranch.rest_name = copy name)
  }

  <article class="group rest {hue(mob)}" class.open={is_open}>
    <Heading mob={mob} is_open={is_open} on.toggle={on.toggle()}>
      <span class="muted">"Whoever has no group above. Never for sale."</span>
    </Heading>
    if is_open {
      <NameField name={state.ranch.rest_name} on.rename={rename(value)}/>
    }
  </article>
}

view Heading(mob: Mob, is_open: Bool, on.toggle, children: view()) {
  <div class="group-heading">
    <EarTag mob={mob}/>
    <div class="group-name">
      <h2>{mob.name}</h2>
      if mob.is_sale { <span class="badge warning">"For sale"</span> }
    </div>
    <p class="clauses">children()</p>
    <p class="tally">
      <a href="/herd?filter=group:{mob.letter}"><strong>{head(mob.animals.size)}</strong></a>
      <small>{kilos(mob.kg())}</small>
    </p>
    <button
      class="ghost icon"
      aria-label="Edit {mob.name}"
      aria-expanded={is_open}
      on.click={on.toggle()}
    >
      <Icon name={if is_open { icons.chevron_up } else { icons.pencil }}/>
    </button>
  </div>
}

view TruckLoads(trucks: Trucks, mob: Mob) {
  live loads = steady.sorting.loads(mob)

  <ul class="trucks">
    for at, load in @loads key at {
      kg = load.sum(animal => animal.kg)
      // A truck is as full as the nearer of its two limits.
      percent = max(load.size * 100 / trucks.head, kg * 100 / trucks.kg)
      <li>
        <Icon name={icons.truck}/>
        <span class="gauge"><span style.width="{percent}%"></span></span>
        <span>"{load.size} of {head(trucks.head)} · {kg.with_commas()} of {kilos(trucks.kg)}"</span>
      </li>
    }
    if @loads.size < trucks.count {
      <li>
        <Icon name={icons.truck}/>
        "{(trucks.count - @loads.size).with_noun("truck", "trucks")} empty"
      </li>
    }
  </ul>
}

view TurnedAway(mob: Mob) {
  if mob.held.is_empty() and mob.left_off.is_empty() { return }
  <p class="turned-away">
    if not mob.held.is_empty() {
      <span class="held"><Icon name={icons.syringe}/>"{mob.held.size} held back by medicine"</span>
    }
    if not mob.left_off.is_empty() {
      <span><Icon name={icons.ban}/>"No room for {mob.left_off.size} more"</span>
    }
  </p>
}
