// Starting to sort, and the notice that stays until sorting is finished.
import icons { Icon }
import widgets/toasts
import ../entries
import ../under_way
import ./finishing { FinishQuestion }

pub view StartButton() {
  fn start() {
    under_way.start() catch why { toasts.show("{why}", kind: :error) }
  }

  if not under_way.is_under_way {
    <button on.click={start()}><Icon name={icons.lock}/>"Start sorting"</button>
  }
}

// This goes when any tab finishes, and its question goes with it.
pub view UnderWayNotice(children: view(), ...div) {
  var is_asking = false

  fn finish_or_ask() {
    entries.read_again()
    if entries.count == 0 { under_way.finish() } else { @is_asking = true }
  }

  <div class="alert primary notice under-way-notice" role="status" ...>
    <p>children()</p>
    <button class="small end" on.click={finish_or_ask()}>"Finish sorting"</button>
  </div>
  if @is_asking { <FinishQuestion on.cancel={@is_asking = false}/> }
}
