// Aparte sorts a herd into groups, and plans the passes through a three-way gate. The rules are in
// rules/, what's kept is in state.stet, and these are the screens.
import calls { CallError }
import ./views/cattle
import ./views/gate
import ./views/groups
import ./views/layout { Layout }
import ./views/plan

view NotFound(error: CallError) at else in Layout {
  <title>"Aparte"</title>
  <h1>{error.message}</h1>
  <p><a href="/">"Back to the groups"</a></p>
}
