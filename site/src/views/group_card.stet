// One group: its rule in words, and what came of it.
import icons { Icon }
import ../rules/group { Group, Trucks }
import ../rules/sorting { Mob }
import ../state
import ./marks { EarTag, head, hue, kilos }

pub view GroupCard(group: Group, mob: Mob) {
  <article class="group {hue(mob)}">
    <Heading mob={mob}>
      for at, clause in group.clauses key at { <span class="clause">{clause.describe()}</span> }
      if group.clauses.is_empty() { <span class="clause">"Any animal"</span> }
    </Heading>
    if group.trucks is some(trucks) { <TruckLoads trucks={trucks} mob={mob}/> }
    <TurnedAway mob={mob}/>
  </article>
}

pub view RestCard(mob: Mob) {
  <article class="group rest {hue(mob)}">
    <Heading mob={mob}>
      <span class="muted">"Whoever fits no group above. Never for sale."</span>
    </Heading>
  </article>
}

view Heading(mob: Mob, children: view()) {
  <div class="group-heading">
    <EarTag mob={mob}/>
    <div class="group-rule">
      <div class="group-name">
        <h2>{mob.name}</h2>
        if mob.is_sale { <span class="badge warning">"For sale"</span> }
      </div>
      <p class="clauses">children()</p>
    </div>
    <p class="tally"><strong>{head(mob.animals.size)}</strong><small>{kilos(mob.kg())}</small></p>
  </div>
}

view TruckLoads(trucks: Trucks, mob: Mob) {
  live loads = state.sorting.loads(mob)

  <ul class="trucks">
    for at, load in @loads key at {
      kg = load.sum(animal => animal.kg)
      // A truck is as full as the nearer of its two limits.
      percent = max(load.size * 100 / trucks.head, kg * 100 / trucks.kg)
      <li>
        <Icon name={icons.truck}/>
        <span class="gauge"><span style.width="{percent}%"></span></span>
        <span>"{load.size} of {head(trucks.head)} · {kg.with_commas()} of {kilos(trucks.kg)}"</span>
      </li>
    }
    if @loads.size < trucks.count {
      <li>
        <Icon name={icons.truck}/>
        "{(trucks.count - @loads.size).with_noun("truck", "trucks")} empty"
      </li>
    }
  </ul>
}

view TurnedAway(mob: Mob) {
  if mob.held.is_empty() and mob.left_off.is_empty() { return }
  <p class="turned-away">
    if not mob.held.is_empty() {
      <span class="held"><Icon name={icons.syringe}/>"{mob.held.size} held back by medicine"</span>
    }
    if not mob.left_off.is_empty() {
      <span><Icon name={icons.ban}/>"No room for {mob.left_off.size} more"</span>
    }
  </p>
}
