// The herd as a table, to search, sort, filter and tick.
import fields
import locale
import time { Date }
import extra/data_table { Column, FilterOption }
import ../rules/animal { Animal, tag_order }
import ../rules/sorting { Sorting }
import ../state
import ./animal_dialog { open_animal }
import ./marks { EarTag }
import ./ticking { Tick }

// `group` is the group's letter.
pub data Row {
  tag: Text,
  kind: Text,
  months: Int,
  kg: Int,
  pregnancy: Text?,
  mother: Text?,
  waits_through: Date?,
  group: Text,
}

pub Row is fields.Fields

pub fn rows_of(animals: [Animal], sorting: Sorting, day: Date) -> List<Row> {
  animals.sorted_by(animal => tag_order(animal.tag)).map(animal => Row {
    tag: animal.tag,
    kind: animal.kind(day),
    months: animal.age_in_months(day),
    kg: animal.kg,
    pregnancy: if animal.pregnancy == :untested { none } else { animal.pregnancy.label },
    mother: animal.mother,
    waits_through: animal.waits_through(day),
    group: sorting.mob_of(animal.tag)?.letter else "",
  })
}

pub fn columns_for(sorting: Sorting) -> List<Column> {
  groups = sorting.mobs.map(mob => FilterOption { value: mob.letter, label: mob.name })
  [
    data_table.column("tag", "Ear tag"),
    data_table.column("kind", "Kind", filter: true),
    data_table.column("months", "Months old", searchable: false),
    data_table.column("kg", "Kilos", searchable: false),
    data_table.column("pregnancy", "Pregnancy"),
    data_table.column("mother", "Calf of"),
    data_table.column("waits_through", "Waiting through", searchable: false),
    data_table.column("group", "Group", options: groups),
  ]
}

// `shown` has the tags on the table's page, in order.
pub view Cell(row: Row, field: Str, plain: Str, shown: [Text]) {
  match field {
    "tag" => <Tick tag={row.tag} shown={shown}>
      <button class="link" on.click={open_animal(row.tag)}><strong>{row.tag}</strong></button>
    </Tick>
    "waits_through" => if row.waits_through is some(last) {
      <span class="badge danger">{locale.date(last)}</span>
    }
    "group" => if state.sorting.mob_of(row.tag) is some(mob) {
      <span class="destination"><EarTag mob={mob}/>{mob.name}</span>
    }
    else => "{plain}"
  }
}
