// The animals that are ticked on the Herd screen. The table has a selection of its own, but drops
// it at every search or filter.
import extra/data_table/selection
import ../state

// This borrows the table's rules for a shift-click. Only its keys are used, since a record may
// change after it's ticked.
var ticked = selection.empty<Bool>()

live all = Set.of(@ticked.picked.keys())

pub live tags = @all.filter(tag => state.ranch.herd.animals.has(tag))

// Undo or another tab may have retagged these, and then a dose would miss them.
pub live gone = @all.filter(tag => not @tags.has(tag))

pub fn set(some_tags: [Text], is_ticked: Bool) { @ticked.set(as_rows(some_tags), is_ticked) }

// With `extend`, the rows back to the last one that was clicked change too.
pub fn click(tag: Str, shown: [Text], extend: Bool) {
  @ticked.click(as_rows(shown), shown.find(tag) else return, extend)
}

fn as_rows(some_tags: [Text]) -> List<(Text, Bool)> { some_tags.map(tag => (tag, true)) }

pub fn follow_retagging(was: Text, now: Text) {
  if not @all.has(was) { return }
  set([was], false)
  set([now], true)
}

pub fn clear() { @ticked = selection.empty<Bool>() }
