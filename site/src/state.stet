// The ranch as the page keeps it, what follows from it, and Undo. A change, Undo and Redo all go
// through `revise`, which saves the new ranch, or fails with the reason why it can't have a permit.
import json
import locale
import storage
import time { Date }
import extra/undo
import ./permits { Permit, Refusal }
import ./rules/ranch { Ranch }
import ./rules/sample { sample_ranch }
import ./rules/sorting { sort_herd }
import ./under_way

pub const ranch_key = "ranch"

pub var today = local_today()

var sample = sample_ranch(local_today())
var history = undo.History<Ranch>.new(max_steps: 50)

// After another tab's change, Undo would erase that tab's work.
live saved = storage.slot(ranch_key, @sample, on.outside_change: @history.clear())

pub live ranch = @saved.value
pub live sorting = sort_herd(@ranch)
pub live plan_code = @sorting.code()
pub live is_unreadable = @saved.is_unreadable
pub live has_save_failed = @saved.has_failed
pub live can_undo = @history.can_undo() and not under_way.is_under_way
pub live can_redo = @history.can_redo() and not under_way.is_under_way

fn local_today() -> Date { locale.local_date(Clock.now()) else time.date(Clock.now()) }

// The page may be left open overnight.
task follow_the_calendar {
  loop {
    await sleep(1m)
    @today = local_today()
  }
}

// `ranch` may be a moment behind another tab, so decide what to save by this.
pub fn newest() -> Ranch {
  @saved.read_again()
  @ranch
}

// The save as the browser has it, whether or not it can be read.
pub fn saved_text() -> Text? { Storage.get(:local, ranch_key) }

// The ranch that a tab would show if it opened on that save.
pub fn ranch_in(text: Str) -> Ranch { json.try_decode<Ranch>(text) else @sample }

// Makes a change, as a step for Undo. If `make_change` fails, nothing changes.
pub fn change<E>(make_change: fn(edit Ranch) fails E) fails E | Refusal {
  revise(next => @history.change(edit next, it => make_change(edit it)))
}

pub fn step_back() { revise(next => @history.undo(edit next)) }

pub fn step_forward() { revise(next => @history.redo(edit next)) }

fn revise<E>(make_change: fn(edit Ranch) fails E) fails E | Refusal {
  var next = newest()
  permit = permits.ask()
  make_change(edit next)
  if next != @ranch { save(next, permit) }
}

// The browser may not have the ranch yet, if it's the sample or a save has failed.
pub fn save_as_it_is() fails Refusal { save(newest(), permits.ask()) }

fn save(next: Ranch, _permit: Permit) { @saved.set(next) }
