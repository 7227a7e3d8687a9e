// The strays and the missing, to be found and put right, or left where they stand.
import fields
import extra/data_table
import ../rules/animal { tag_order }
import ../rules/family { families_of }
import ../rules/leaving { leave_in }
import ../rules/strays { to_put_right }
import ../rules/tally { Entry, Spot, Tally }
import ../state
import ./marks { Destination, standing }
import ./recording { try_entry }

data Row { tag: Text, stands: Text, stands_in: Size?, group: Size, family: Text }

Row is fields.Fields

live families = families_of(state.ranch.herd)

pub view StrayTable(tally: Tally) {
  live rows = to_put_right(tally, state.sorting).map(tag => Row {
    tag,
    stands: tally.spots[tag].name(state.sorting),
    stands_in: if tally.spots[tag] is :group(index) { some(index) } else { none },
    group: state.sorting.seats[tag].group,
    family: family_of(tag, tally),
  })

  live columns = [
    data_table.column("tag", "Ear tag", sortable: false),
    data_table.column("stands", "Stands", sortable: false),
    data_table.column("own_group", "Its own group", sortable: false, has_data: false),
    data_table.column("family", "Mother or calves", sortable: false),
    data_table.actions_column("Put right", width: 230),
  ]

  live table = data_table.table(@rows, row => row.tag, @columns, is_paged: false)

  <data_table.Table table={@table} label="Strays and missing animals" empty="There are none.">
    view cell(row, field) {
      match field {
        "tag" => <strong>{row.tag}</strong>
        "stands" => <span class="whole">{row.stands}</span>
        "family" => if not row.family.is_empty() { <span class="whole">{row.family}</span> }
        "own_group" => <Destination place={:group(row.group)}/>
        else => <Choices row={row}/>
      }
    }
  </data_table.Table>
}

view Choices(row: Row) {
  <div class="choices screen-only">
    <button
      class="small"
      aria-label="Put right {row.tag}"
      on.click={try_entry(_ => Entry.of(row.tag, Spot.group(row.group)))}
    >
      "Put right"
    </button>
    if row.stands_in is some(index) {
      <button
        class="small"
        aria-label="Leave it there: {row.tag}"
        on.click={try_entry(newest => leave_in(index, row.tag, newest, state.ranch, state.sorting))}
      >
        "Leave it there"
      </button>
    }
  </div>
}

fn family_of(tag: Str, tally: Tally) -> Text {
  if state.ranch.herd.animals[tag].mother is some(mother) {
    return "Its mother {mother} is {standing(tally.spots[mother])}."
  }

  calves = @families[tag].members.map(member => Text(member.tag)).filter(other => other != tag)
  lines = calves
    .sorted_by(calf => tag_order(calf))
    .map(calf => { "Her calf {calf} is {standing(tally.spots[calf])}." })

  lines.join(" ")
}
