// The question before finishing clears the tally, and the download that keeps a copy of it.
import browser
import icons { Icon }
import widgets/dialog
import ../entries
import ../rules/strays { count_unsorted }
import ../rules/tally_file { write_tally }
import ../state
import ../under_way

pub view DownloadButton() {
  fn download() {
    entries.read_again()
    text = write_tally(entries.tally else return, state.sorting)
    Files.download(File([text], "tally-{state.ranch.day}-{state.plan_code}.csv"))
  }

  <button on.click={download()}><Icon name={icons.download}/>"Download the tally"</button>
}

pub view FinishQuestion(on.cancel) {
  <dialog.AlertDialog aria-label="Finish sorting?" on.close={on.cancel()}>
    <h2>"Finish sorting?"</h2>
    if entries.tally is some(tally) {
      left = count_unsorted(tally, state.sorting)
      <p>
        "The tally has {left.strays.with_noun("stray", "strays")}, "
        "{left.missing.with_commas()} missing and "
        "{left.in_pens.with_noun("other", "others")} still in pens. Finishing clears it."
      </p>
      <DownloadButton/>
    } else {
      <p>
        "The tally has entries, and finishing clears it. This tab shows another plan, so count "
        "or download it in a tab that shows the one being sorted."
      </p>
    }
    <footer>
      <button autofocus on.click={on.cancel()}>"Cancel"</button>
      <button class="danger" on.click={under_way.finish()}>"Finish and clear the tally"</button>
    </footer>
  </dialog.AlertDialog>
}
