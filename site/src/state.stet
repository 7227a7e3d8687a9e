// What the page keeps, and what follows from it. Every change comes through `change`, which saves
// it and makes it a step for Undo.
import locale
import storage
import time { Date }
import extra/undo
import ./rules/ranch { Ranch }
import ./rules/sample { sample_ranch }
import ./rules/sorting { sort_herd }

pub var today = local_today()

var sample = sample_ranch(local_today())
var history = undo.History<Ranch>.new(max_steps: 50)

// After another tab's change, Undo would erase that tab's work.
live saved = storage.slot("ranch", @sample, on.outside_change: @history.clear())

pub live ranch = @saved.value
pub live sorting = sort_herd(@ranch)
pub live plan_code = @sorting.code()
pub live is_unreadable = @saved.is_unreadable
pub live can_undo = @history.can_undo()
pub live can_redo = @history.can_redo()

fn local_today() -> Date { locale.local_date(Clock.now()) else time.date(Clock.now()) }

// The page may be left open overnight.
task follow_the_calendar {
  loop {
    await sleep(1m)
    @today = local_today()
  }
}

// `ranch` may be a moment behind another tab, so decide what to save by this.
pub fn newest() -> Ranch {
  @saved.read_again()
  @ranch
}

// If `make_change` fails, nothing changes.
pub fn change<E>(make_change: fn(edit Ranch) fails E) fails E {
  var next = newest()
  @history.change(edit next, it => make_change(edit it))
  if next != @ranch { @saved.set(next) }
}

pub fn step_back() {
  var next = newest()
  if @history.undo(edit next) { @saved.set(next) }
}

pub fn step_forward() {
  var next = newest()
  if @history.redo(edit next) { @saved.set(next) }
}
