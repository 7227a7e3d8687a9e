// Aparte sorts a herd into groups, and plans the passes through a three-way gate. The rules are in
// rules/, what's kept is in state.stet, and these are the screens.
import calls { CallError }
import ./entries
import ./state
import ./views/cattle
import ./views/gate
import ./views/groups
import ./views/layout { Layout }
import ./views/plan
import ./views/tally_screen

// Every change is saved by way of `revise`, which refuses it while sorting is under way. The
// tally is kept apart, and `store` claims that it writes nothing else.
claim never uses Storage.set except [
  state.revise,
  state.start_sorting,
  state.finish_sorting,
  entries.store,
]

view NotFound(error: CallError) at else in Layout {
  <title>"Aparte"</title>
  <h1>{error.message}</h1>
  <p><a href="/">"Back to the groups"</a></p>
}
