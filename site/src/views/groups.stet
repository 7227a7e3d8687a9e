// The screen on which the rules are built.
import icons { Icon }
import extra/sortable { Sortable }
import ../rules/group { Group }
import ../state
import ../under_way
import ./group_card { GroupCard, RestCard }
import ./held_back { HeldBack }
import ./herd_chart { HerdChart }
import ./layout { Layout }
import ./marks { head }
import ./refusing { try_change }
import ./sorting_day { DayField }
import ./steady { PressWatcher }

// Which card's editor is open.
type Opened = nothing | group(id: Size) | rest

view Groups() at "/" in Layout {
  var opened = Opened.nothing
  live mobs = steady.sorting.mobs
  live filled = @mobs.count(mob => not mob.animals.is_empty())

  fn toggle(card: Opened) {
    @opened = if @opened == card { :nothing } else { card }
  }

  fn add_group() {
    id = state.newest().free_group_id()
    if try_change(ranch => ranch.groups.push(Group { id, name: "New group" })) {
      @opened = :group(id)
    }
  }

  <title>"Groups · Aparte"</title>
  <PressWatcher/>
  <header>
    <hgroup>
      <h1>"{head(state.ranch.herd.animals.size)} in {@filled.with_noun("group", "groups")}"</h1>
      if state.ranch.herd.animals.is_empty() {
        <p>"There are no animals yet. Add them under " <a href="/herd">"Herd"</a> "."</p>
      } else {
        <p>"Each animal joins the first group that it fits. Calves go where their mothers go."</p>
      }
    </hgroup>
    <div class="row next-step">
      <DayField/>
      <a class="button primary" href="/passes">"Plan the passes"<Icon name={icons.arrow_right}/></a>
    </div>
  </header>
  <div class="workbench">
    <section class="rules" aria-label="Rules">
      // A Sortable would announce a move that had been refused.
      if under_way.is_under_way {
        <div class="unordered">
          for group in state.ranch.groups {
            <Card group={group} opened={@opened} on.toggle={toggle(value)}/>
          }
        </div>
      } else {
        <Sortable
          items={state.ranch.groups}
          id={group => group.id}
          name={group => group.name}
          label="Groups, in the order that they choose"
          class="rule-list"
          by_handle_only
          on.move={try_change(ranch => value.apply(edit ranch.groups, group => group.id))}
        >
          view row(group) {
            <Card group={group} opened={@opened} on.toggle={toggle(value)}/>
          }
        </Sortable>
      }
      <div class="unordered">
        <button class="add" disabled={under_way.is_under_way} on.click={add_group()}>
          <Icon name={icons.plus}/>"Add a group"
        </button>
        <RestCard mob={@mobs[@mobs.size - 1]} is_open={@opened == :rest} on.toggle={toggle(:rest)}/>
      </div>
    </section>
    <div class="outcome">
      <section class="panel">
        <h2>"The herd, by age and weight"</h2>
        <HerdChart focus={steady.groups.first_where(group => @opened == :group(group.id))}/>
        <p class="legend">"Small dots are unweaned calves. A red ring is a waiting period."</p>
      </section>
      <HeldBack/>
    </div>
  </div>
}

view Card(group: Group, opened: Opened, on.toggle: Opened) {
  mob = steady.sorting.mobs.first_where(it => it.id == group.id) else return

  <GroupCard
    group={group}
    mob={mob}
    is_open={opened == :group(group.id)}
    on.toggle={on.toggle(:group(group.id))}
  />
}
