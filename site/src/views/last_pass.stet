// Which pass the gate shows. A tab comes back to its last pass while that sorting is under way, and
// the next sorting begins at pass 1.
import ../under_way

data Visit { sorting_id: Text, pass: Int }

var last: Visit? = none

pub live gate_address: Href = if @last is some(last) and last.sorting_id == under_way.id {
  "/gate?pass={last.pass}"
} else {
  "/gate"
}

// For a gate that's open, with `pass` in its address. `on.turn` asks it to show another.
pub helper keeper(pass: Int, on.turn: Int) {
  // The sorting that the pass was chosen for. It's none if that was between two.
  var chosen_for = under_way.id

  pub fn choose(number: Int) {
    @chosen_for = under_way.id
    on.turn(number)
  }

  task remember_the_pass {
    restart on pass, under_way.id

    sorting_id = under_way.id else return
    is_from_another_sorting = @chosen_for is some(earlier) and earlier != sorting_id
    @chosen_for = sorting_id
    @last = Visit { sorting_id, pass: if is_from_another_sorting { 1 } else { pass } }
    if is_from_another_sorting { on.turn(1) }
  }
}
