// Edits a group inside its card. Each change is made at once, so its effect shows straight away.
import icons { Icon }
import ../rules/clause { Clause }
import ../rules/group { Group, Priority, Trucks }
import ../under_way
import ./clause_editor { AddClause, ClauseFields, topic }
import ./refusing { try_change }
import ./steady

pub view GroupEditor(group: Group, on.close) {
  fn change(make_change: fn(edit Group)) {
    steady.keep_through_any_press()
    try_change(ranch => ranch.change_group(group.id, it => make_change(edit it)))
  }

  <fieldset class="editor" disabled={under_way.is_under_way}>
    <div class="naming">
      <NameField name={group.name} on.rename={change(it => it.name = copy value)}/>
      <label>
        <input
          type="checkbox"
          role="switch"
          checked={group.is_sale}
          on.change={change(it => it.is_sale = checked)}
        />
        "For sale"
      </label>
    </div>
    if group.is_sale {
      <small class="muted">
        "No animal in a waiting period can join, whatever the clauses say."
      </small>
    }
    <Clauses clauses={group.clauses} on.set={change(it => it.clauses = copy value)}/>
    <label>
      <input
        type="checkbox"
        role="switch"
        checked={group.trucks is not none}
        on.change={change(it => it.trucks = if checked { Trucks {} } else { none })}
      />
      "Limit to truckloads"
    </label>
    if group.trucks is some(trucks) {
      <TruckFields trucks={trucks} on.set={change(it => it.trucks = value)}/>
    }
    if under_way.is_under_way { return }
    <footer>
      <button
        class="ghost danger small"
        on.click={
          if try_change(ranch => ranch.groups.retain(other => other.id != group.id)) { on.close() }
        }
      >
        <Icon name={icons.trash_2}/>"Delete group"
      </button>
      <button class="small" on.click={on.close()}>"Done"</button>
    </footer>
  </fieldset>
}

// A blank name is turned down, since the sheets would have nothing to call the group.
pub view NameField(name: Str, on.rename: Text) {
  <label class="name">
    "Name"
    <input
      autofocus
      disabled={under_way.is_under_way}
      value={name}
      on.change={if not value.is_blank() { on.rename(value.trim()) }}
    />
  </label>
}

view Clauses(clauses: List<Clause>, on.set: List<Clause>) {
  fn replace_at(at: Size, replacement: [Clause]) {
    on.set(clauses[..at] + replacement + clauses[at + 1..])
  }

  <fieldset>
    <legend>"An animal has to fit every clause"</legend>
    // With the size in its key, a row isn't reused for the next clause when one is removed.
    for at, clause in clauses key (at, clauses.size) {
      <div class="clause-row">
        <span class="topic">{topic(clause)}</span>
        <ClauseFields clause={clause} on.set={replace_at(at, [value])}/>
        <button
          class="ghost icon small"
          aria-label="Remove {clause.describe()}"
          on.click={replace_at(at, [])}
        >
          <Icon name={icons.x}/>
        </button>
      </div>
    }
    <div><AddClause on.add={on.set(clauses + [value])}/></div>
  </fieldset>
}

view TruckFields(trucks: Trucks, on.set: Trucks) {
  <div class="truck-fields">
    <label>
      "Trucks"
      <input
        inputmode="numeric"
        value={trucks.count}
        on.change={on.set(Trucks { ..trucks, count: value })}
      />
    </label>
    <label>
      "Head on each"
      <input
        inputmode="numeric"
        value={trucks.head}
        on.change={on.set(Trucks { ..trucks, head: value })}
      />
    </label>
    <label>
      "Kilos on each"
      <input
        inputmode="numeric"
        value={trucks.kg}
        on.change={on.set(Trucks { ..trucks, kg: value })}
      />
    </label>
    <label>
      "Who boards"
      <select value={trucks.priority} on.change={on.set(Trucks { ..trucks, priority: value })}>
        for choice in Priority.all { <option value={choice.name}>{choice.label}</option> }
      </select>
    </label>
  </div>
}
