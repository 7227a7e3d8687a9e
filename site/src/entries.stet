// The tally's entries, as the browser keeps them. Each has a key of its own, so that two tabs can't
// write over each other even at the same moment. A key has the plan's code, the entry's number and
// something unique, as in tally/C452C6/000000012/…, and its text never changes.
import json
import page
import storage
import ./rules/tally { Entry, Tally }
import ./state
import ./under_way

const prefix = "tally/"

pub type Refusal = finished | another_plan | cannot_save

Refusal is Shown {
  fn text(self) -> Text {
    match self {
      :finished => "Sorting has been finished."
      :another_plan => "This tab shows another plan than the one being sorted."
      :cannot_save => "This browser can't save it, so a reload would lose it."
    }
  }
}

// By name, which is the key without its prefix, and in that order. It's none if it can't be read.
var known = read_entries(Map())
live other_tabs = storage.watch(prefix, on.outside_change: read_again())

live this_plan = "{under_way.plan_code else ""}/"
live kept = @known.filter((name, _) => name.starts_with(@this_plan))
live readable = @kept.values().filter_map(entry => entry)

pub live count = @kept.size
pub live unreadable_count = @count - @readable.size
pub live latest: Entry? = @kept.values().last() else none

// An entry's places would mean something else in another plan.
live is_shown = under_way.plan_code == state.plan_code and not state.sorting.plan.passes.is_empty()

pub live tally: Tally? = if @is_shown { Tally.of(state.ranch, @readable) } else { none }

fn stored_names() -> List<Text> {
  Storage.keys(:local).filter_map(key => key.strip_prefix(prefix).map(name => Text(name)))
}

fn read_entries(before: Map<Text, Entry?>) -> Map<Text, Entry?> {
  var entries = Map<Text, Entry?>()
  for name in stored_names() {
    entries[name] = before.get(name)
      else json.try_decode<Entry>(Storage.get(:local, "{prefix}{name}") else continue)
  }

  entries
}

// It's only `pub` for the claim in app.stet. Returns false if the browser refuses.
pub fn store(name: Str, text: Str?) -> Bool {
  // So no entry changes the ranch, from which the sheets are made, or what's under way.
  claim before Storage.set(_, key, _) { key.starts_with("tally/") }

  Storage.set(:local, "{prefix}{name}", text)
}

// This tab may be a moment behind another.
pub fn read_again() {
  under_way.read_again()
  @known = read_entries(@known)
}

// The ranch isn't read again, since a press is about the plan that the tab was showing.
fn newest() -> Tally {
  read_again()
  if not under_way.is_under_way { fail Refusal.finished }
  @tally else fail Refusal.another_plan
}

// An entry with nobody in it isn't kept.
pub fn record<E>(make_entry: fn(Tally) -> Entry fails E) fails E | Refusal {
  entry = make_entry(newest())
  if entry.moves.is_empty() { return }
  name = "{@this_plan}{next_number().zero_pad(9)}/{page.uuid()}"
  if not store(name, json.encode(entry)) { fail Refusal.cannot_save }
  @known[name] = entry
}

fn next_number() -> Int {
  last = @kept.keys().last() else return 1
  (last[@this_plan.size..].cut('/').0.to_int() else @count) + 1
}

// Fails with a Refusal.
pub fn take_back() {
  _ = newest()
  name = @kept.keys().last() else return
  if not store(name, none) { fail Refusal.cannot_save }
  read_again()
}

pub fn clear() {
  for name in stored_names() { _ = store(name, none) }
  read_again()
}
