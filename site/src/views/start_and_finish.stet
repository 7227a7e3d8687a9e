// Starting to sort, and the notice that stays until sorting is finished.
import icons { Icon }
import widgets/toasts
import ../entries
import ../state
import ../under_way
import ./finishing { FinishQuestion }

pub view StartButton() {
  fn start() {
    under_way.start() catch why { toasts.show("{why}", kind: :error) }
  }

  if not under_way.is_under_way {
    <button on.click={start()}><Icon name={icons.lock}/>"Start sorting"</button>
  }
}

pub view UnderWayNotice() {
  if under_way.plan_code is some(code) { <UnderWay code={code}/> }
}

// This goes when any tab finishes, and its question goes with it.
view UnderWay(code: Str) {
  var is_asking = false

  fn finish_or_ask() {
    entries.read_again()
    if entries.count == 0 { under_way.finish() } else { @is_asking = true }
  }

  <div class="alert primary notice under-way-notice screen-only" role="status">
    <p><strong>"Sorting is under way."</strong>" Plan {code} can't be changed."</p>
    <button class="small end" on.click={finish_or_ask()}>"Finish sorting"</button>
  </div>
  if @is_asking { <FinishQuestion on.cancel={@is_asking = false}/> }

  // This tab has changes that it couldn't save, or the save has been lost.
  if state.plan_code != code {
    <p class="alert danger" role="alert">
      "This tab shows plan {state.plan_code}, which isn't the one being sorted. Don't sort by it."
    </p>
  }
}
