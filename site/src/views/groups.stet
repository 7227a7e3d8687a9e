// The screen on which the rules are built.
import ../state
import ./group_card { GroupCard, RestCard }
import ./layout { Layout }
import ./marks { head }

view Groups() at "/" in Layout {
  live mobs = state.sorting.mobs
  live filled = @mobs.count(mob => not mob.animals.is_empty())

  <title>"Groups · Aparte"</title>
  <header>
    <hgroup>
      <h1>"{head(state.ranch.herd.animals.size)} in {@filled.with_noun("group", "groups")}"</h1>
      <p>"Each animal joins the first group that it fits. Calves go where their mothers go."</p>
    </hgroup>
  </header>
  <div class="workbench">
    <section class="rules" aria-label="Rules">
      for index, group in state.ranch.groups { <GroupCard group={group} mob={@mobs[index]}/> }
      <RestCard mob={@mobs[@mobs.size - 1]}/>
    </section>
  </div>
}
