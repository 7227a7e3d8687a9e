// The sorting that's under way, from "Start sorting" until "Finish sorting". It's kept apart from
// the ranch, so that no backup or step for Undo has it, and so that a tab whose own saves are
// failing still hears of it.
import page
import storage
import ./entries
import ./permits { Refusal }
import ./state { ranch_key }

const code_key = "sorting"
const id_key = "sorting-id"

pub data CannotSave {}

CannotSave is Shown {
  fn text(self) -> Text {
    "Sorting hasn't started. This browser can't save the plan, so a reload would lose it."
  }
}

// The code of the plan that's being sorted, which may not be the one that this tab shows.
pub var plan_code = Storage.get(:local, code_key)

// Tells this sorting from the last, even of the same plan and in a tab that slept between them.
pub var id = stored_id()

pub live is_under_way = @plan_code is not none

live other_tabs = storage.watch(code_key, on.outside_change: read_again())

// This tab may be a moment behind another.
pub fn read_again() {
  @plan_code = Storage.get(:local, code_key)
  @id = stored_id()
}

// It's empty if an older page started the sorting.
fn stored_id() -> Text? {
  Storage.get(:local, code_key).map(_ => Storage.get(:local, id_key) else "")
}

// Does nothing if another tab has just started.
pub fn start() fails Refusal | CannotSave {
  read_again()
  if @is_under_way { return }

  // An entry may have come in just as the last sorting was finished.
  entries.clear()

  // Until it's saved, the sample is made afresh for each day.
  state.save_as_it_is()
  is_stored =
    not state.has_save_failed and store(id_key, page.uuid()) and store(code_key, state.plan_code)
  read_again()
  if not (is_stored and @is_under_way) { fail CannotSave {} }
}

pub fn finish() {
  _ = store(code_key, none)
  _ = store(id_key, none)
  read_again()
  entries.clear()
}

// Returns false if the browser refuses.
fn store(key: Str, text: Str?) -> Bool {
  proved require key != ranch_key

  Storage.set(:local, key, text)
}
