// Holding the plan still while the herd is sorted.
import icons { Icon }
import widgets/toasts
import ../entries
import ../rules/ranch { Ranch }
import ../state { Refusal }
import ./finishing { FinishQuestion }

// Makes a change, or else says why not. Returns whether it was made.
pub fn try_change<E>(make_change: fn(edit Ranch) fails E) -> ignorable Bool fails E {
  state.change(ranch => make_change(edit ranch)) catch Refusal(why) {
    refuse(why)
    return false
  }

  true
}

pub fn refuse(why: Refusal) { toasts.show("{why}", kind: :error) }

pub view StartButton() {
  fn start() {
    has_started = state.start_sorting() catch why {
      refuse(why)
      return
    }

    if has_started { return }
    toasts.show(
      "Sorting hasn't started. This browser can't save the plan, so a reload would lose it.",
      kind: :error,
    )
  }

  if not state.is_under_way {
    <button on.click={start()}><Icon name={icons.lock}/>"Start sorting"</button>
  }
}

pub view HoldNotice() {
  if state.held_code is some(code) { <Held code={code}/> }
}

// This goes when any tab finishes, and its question goes with it.
view Held(code: Str) {
  var is_asking = false

  fn finish_or_ask() {
    entries.read_again()
    if entries.count == 0 { state.finish_sorting() } else { @is_asking = true }
  }

  <div class="alert primary notice hold-notice screen-only" role="status">
    <p><strong>"Sorting is under way."</strong>" Plan {code} can't be changed."</p>
    <button class="small end" on.click={finish_or_ask()}>"Finish sorting"</button>
  </div>
  if @is_asking { <FinishQuestion on.cancel={@is_asking = false}/> }

  // This tab has changes that it couldn't save, or the save has been lost.
  if state.plan_code != code {
    <p class="alert danger" role="alert">
      "This tab shows plan {state.plan_code}, which isn't the one being sorted. Don't sort by it."
    </p>
  }
}
