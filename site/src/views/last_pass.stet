// Which pass the gate shows. A tab comes back to its last pass while that sorting is under way, and
// the next sorting begins at pass 1.
import widgets/tabs
import ../state
import ../under_way

data Visit { sorting_id: Text, pass: Int }

var last: Visit? = none

pub live gate_address: Href = if @last is some(last) and last.sorting_id == under_way.id {
  "/gate?pass={last.pass}"
} else {
  "/gate"
}

// `pass` is the one in the gate's address, and `shown` is the one on screen, if the plan has any.
pub view PassTabs(edit pass: Int, shown: Size?) {
  // The sorting that the pass was chosen for. It's none if that was between two.
  var chosen_for = under_way.id

  task remember_the_pass {
    restart on @pass, under_way.id

    sorting_id = under_way.id else return
    if @chosen_for is some(earlier) and earlier != sorting_id { @pass = 1 }
    @chosen_for = sorting_id
    @last = Visit { sorting_id, pass: @pass }
  }

  selected = shown else return

  <tabs.Tabs
    id="pass"
    aria-label="Passes"
    items={state.sorting.plan.passes.map(it => it.pen)}
    selected={selected}
    on.select={(@pass, @chosen_for) = (value, under_way.id)}
  >
    view label(number) { "Pass {number}" }
  </tabs.Tabs>
}
