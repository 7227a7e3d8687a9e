// What every screen has to say about the tally.
import locale
import ../entries
import ../rules/strays { waiting_in_sales }
import ../rules/tally { Tally }
import ../state
import ./marks { standing }

pub live tally_warnings: List<Text> = if entries.tally is some(tally) {
  medicine_warning(tally) + damage_warning()
} else {
  []
}

fn medicine_warning(tally: Tally) -> List<Text> {
  (herd, day) = (state.ranch.herd, state.ranch.day)
  tags = waiting_in_sales(tally, herd, state.sorting, day)
  first = tags.first() else return []
  last_day = herd.animals[first].waits_through(day) else panic("it's waiting")
  warning = "{first} is {standing(tally.spots[first])}, which is for sale, "
    + "and is waiting through {locale.date(last_day)}."
  if tags.size == 1 { return [warning] }
  others = (tags.size - 1).with_noun("other waiting animal is", "other waiting animals are")
  ["{warning} {others} in a sale group too."]
}

fn damage_warning() -> List<Text> {
  if entries.unreadable_count == 0 { return [] }
  [
    "{entries.unreadable_count.with_noun("entry", "entries")} couldn't be read, so the tally may be wrong.",
  ]
}

pub view TallyNotices() {
  for at, warning in @tally_warnings key at {
    <p class="alert danger tally-notice" role="alert">{warning}</p>
  }
}
