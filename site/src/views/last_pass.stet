// The pass that this tab's gate last showed, to come back to while that sorting is under way.
import ../under_way

data Visit { sorting_id: Text, pass: Int }

var last: Visit? = none

pub live gate_address: Href = if @last is some(last) and last.sorting_id == under_way.id {
  "/gate?pass={last.pass}"
} else {
  "/gate"
}

pub fn remember(sorting_id: Str, pass: Int) { @last = Visit { sorting_id, pass } }
