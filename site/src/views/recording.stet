// Making an entry in the tally, and taking one back.
import icons { Icon }
import widgets/toasts
import ../entries
import ../rules/leaving { Objection }
import ../rules/tally { Entry, Tally }
import ./marks { head, standing }

// Makes an entry, or else says why not.
pub fn try_entry(make_entry: fn(Tally) -> Entry fails Objection) {
  entries.record(tally => make_entry(tally)) catch why {
    toasts.show("Nothing was recorded. {why}", kind: :error)
  }
}

pub view TakeBack() {
  fn take_back() {
    entries.take_back() catch why { toasts.show("Nothing was taken back. {why}", kind: :error) }
  }

  <div class="notice latest screen-only">
    <p class="muted" role="status">
      if entries.latest is some(entry) {
        "Latest entry: {describe(entry)}."
      } else if entries.count == 0 {
        "There are no entries yet."
      }
    </p>
    <button disabled={entries.count == 0} on.click={take_back()}>
      <Icon name={icons.undo_dot}/>"Take back"
    </button>
  </div>
}

fn describe(entry: Entry) -> Text {
  if entry.moves.size == 1 {
    verb = if entry.left_there is none { "is" } else { "was left" }
    return entry.moves.map((tag, spot) => "{tag} {verb} {standing(spot)}").join("")
  }

  are_missing = entry.moves.all((_, spot) => spot == :missing)
  "{head(entry.moves.size)} {if are_missing { "are missing" } else { "went as listed" }}"
}
