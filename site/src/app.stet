// Aparte sorts a herd into groups, and plans the passes through a three-way gate. The rules are in
// rules/, what's kept is in state.stet, and these are the screens.
import calls { CallError }
import ./entries
import ./state
import ./under_way
import ./views/cattle
import ./views/gate
import ./views/groups
import ./views/layout { Layout }
import ./views/plan
import ./views/tally_screen

// The ranch is only saved by `state.save`, whose permit is refused while sorting is under way, or
// if saving would erase another tab's change. The other two are proved not to write the ranch.
claim never uses Storage.set except [state.save, under_way.store, entries.store]

view NotFound(error: CallError) at else in Layout {
  <title>"Aparte"</title>
  <h1>{error.message}</h1>
  <p><a href="/">"Back to the groups"</a></p>
}
