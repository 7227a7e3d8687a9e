// A tab that couldn't save stops taking in other tabs' saves. It's *behind* once one of them has
// saved a change, which a save from this one would erase. That lasts until it's reloaded.
import storage
import ./state { ranch_key }

pub var is_behind = false

// The last save that this tab took in before one of its own failed.
var last_seen: Text? = none

live other_tabs = storage.watch(ranch_key, on.outside_change: read_again())

// This tab may not have heard yet of another's save.
pub fn read_again() {
  @is_behind = state.has_save_failed and (@is_behind or has_the_save_changed())
}

// This comes before each save, since that may be the one that fails.
pub fn note_the_save() {
  if not state.has_save_failed { @last_seen = state.saved_text() }
}

// Start sorting saves the ranch without changing it, so another text may be the same ranch.
fn has_the_save_changed() -> Bool {
  text = state.saved_text() else return false
  text != @last_seen and state.ranch_in(text) != state.ranch_in(@last_seen else "")
}
