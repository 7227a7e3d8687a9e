// What the page keeps, and what follows from it. Every change comes through `change`, which saves
// it and makes it a step for Undo, or else refuses it.
import json
import locale
import page
import storage
import time { Date }
import extra/undo
import ./entries
import ./rules/ranch { Ranch }
import ./rules/sample { sample_ranch }
import ./rules/sorting { sort_herd }

const ranch_key = "ranch"
const hold_key = "sorting"
const id_key = "sorting-id"

pub type Refusal = under_way | behind

Refusal is Shown {
  fn text(self) -> Text {
    match self {
      :under_way => "Sorting is under way, so nothing can change until it's finished."
      :behind => "This tab has changes that it couldn't save, and another tab has saved since, "
        + "so nothing can change here. A backup will keep what this tab shows. "
        + "Reloading brings the saved records."
    }
  }
}

pub var today = local_today()

var sample = sample_ranch(local_today())
var history = undo.History<Ranch>.new(max_steps: 50)

// After another tab's change, Undo would erase that tab's work.
live saved = storage.slot(ranch_key, @sample, on.outside_change: @history.clear())

// Once a save has failed, the slot stops taking in other tabs' saves. This is the last that it had.
var last_seen: Text? = none

// Whether another tab has saved a change since then, which a save from this one would erase.
pub var is_behind = false
live other_saves = storage.watch(ranch_key, on.outside_change: _ = is_behind_now())

// The code of the plan that's being sorted. It's kept apart from the ranch, so that no backup or
// step for Undo has it, and so that a tab whose own saves are failing still hears of it.
pub var held_code = Storage.get(:local, hold_key)
live other_tabs = storage.watch(hold_key, on.outside_change: _ = is_held_now())

// Tells this sorting from the last, even of the same plan and in a tab that slept between them.
pub var sorting_id = stored_sorting_id()

pub live is_under_way = @held_code is not none
pub live ranch = @saved.value
pub live sorting = sort_herd(@ranch)
pub live plan_code = @sorting.code()
pub live is_unreadable = @saved.is_unreadable
pub live can_undo = @history.can_undo() and not @is_under_way
pub live can_redo = @history.can_redo() and not @is_under_way

fn local_today() -> Date { locale.local_date(Clock.now()) else time.date(Clock.now()) }

// The page may be left open overnight.
task follow_the_calendar {
  loop {
    await sleep(1m)
    @today = local_today()
  }
}

// `ranch` may be a moment behind another tab, so decide what to save by this.
pub fn newest() -> Ranch {
  @saved.read_again()
  @ranch
}

// The save as the browser has it, whether or not it can be read.
pub fn saved_text() -> Text? { Storage.get(:local, ranch_key) }

// `is_under_way` may be behind too.
pub fn is_held_now() -> Bool {
  @held_code = Storage.get(:local, hold_key)
  @sorting_id = stored_sorting_id()
  @held_code is not none
}

fn is_behind_now() -> Bool {
  @is_behind = @saved.has_failed and (@is_behind or has_the_save_changed())
  @is_behind
}

// Start sorting saves the ranch without changing it, so another text may be the same ranch.
fn has_the_save_changed() -> Bool {
  text = saved_text() else return false
  text != @last_seen and ranch_in(text) != ranch_in(@last_seen else "")
}

fn ranch_in(text: Str) -> Ranch { json.try_decode<Ranch>(text) else @sample }

// Why nothing can be changed, going by what the browser has now.
pub fn refusal_now() -> Refusal? {
  if is_held_now() { return :under_way }
  if is_behind_now() { :behind } else { none }
}

// It's empty if an older page started the sorting.
fn stored_sorting_id() -> Text? {
  Storage.get(:local, hold_key).map(_ => Storage.get(:local, id_key) else "")
}

// Returns false, and doesn't start, if the browser can't keep the plan through a reload. Fails
// with a Refusal if saving the plan would erase another tab's change.
pub fn start_sorting() -> Bool {
  if is_held_now() { return true }

  // An entry may have come in just as the last sorting was finished.
  entries.clear()

  // Until it's saved, the sample is made afresh for each day.
  revise(_ => {}, always_saves: true)
  not @saved.has_failed
    and store_hold(id_key, page.uuid())
    and store_hold(hold_key, @plan_code)
    and is_held_now()
}

pub fn finish_sorting() {
  _ = store_hold(hold_key, none)
  _ = store_hold(id_key, none)
  _ = is_held_now()
  entries.clear()
}

fn store_hold(key: Str, text: Str?) -> Bool {
  proved require key != ranch_key

  Storage.set(:local, key, text)
}

// If `make_change` fails, nothing changes.
pub fn change<E>(make_change: fn(edit Ranch) fails E) fails E | Refusal {
  revise(next => @history.change(edit next, it => make_change(edit it)))
}

pub fn step_back() { revise(next => @history.undo(edit next)) }

pub fn step_forward() { revise(next => @history.redo(edit next)) }

fn revise<E>(make_change: fn(edit Ranch) fails E, always_saves: Bool = false) fails E | Refusal {
  var next = newest()
  if refusal_now() is some(refusal) { fail refusal }
  if not @saved.has_failed { @last_seen = saved_text() }
  make_change(edit next)
  if always_saves or next != @ranch { @saved.set(next) }
}
