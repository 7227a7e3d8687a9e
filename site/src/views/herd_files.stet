// Bringing a herd or a backup in from a file, and taking it out again.
import browser
import icons { Icon }
import uploads
import widgets/dialog
import widgets/menus
import widgets/toasts
import ../permits
import ../rules/backup { read_backup, write_backup }
import ../rules/herd { Herd }
import ../rules/herd_file { headings, read_herd, write_herd }
import ../rules/ranch { Ranch }
import ../rules/sample { is_untouched_sample, sample_ranch }
import ../state
import ../under_way
import ./marks { head }
import ./refusing { refuse, try_change }

const problems_shown = 8

// What was wrong with the latest file.
var problems = List<Text>()

pub type Chosen = csv(File) | backup(File)

var chosen: Chosen? = none

pub fn choose(file: Chosen) {
  _ = permits.ask() catch why {
    refuse(why)
    return
  }

  @chosen = file
}

// A FileButton replaces its field after each choice, which withdraws any question that its handler
// asks. So the file is opened from here.
task open_the_chosen_file {
  restart on @chosen

  match (@chosen else return) {
    :csv(file) => await open_csv(file)
    :backup(file) => await open_backup(file)
  }
}

fn open_csv(file: File) {
  text = await Files.read_text(file) else {
    @problems = ["This isn't UTF-8 text. In your spreadsheet, save it as “CSV UTF-8”."]
    return
  }

  herd = read_herd(text, state.today) catch unreadable {
    @problems = unreadable.problems
    return
  }

  if await replace_herd(herd, "Replace") {
    toasts.show("Opened a herd of {head(herd.animals.size)}.", kind: :success)
  }
}

// Asks first if that would lose the person's own records, and returns whether it went ahead.
fn replace_herd(herd: Herd, verb: Str) -> Bool {
  before = state.newest()
  count = before.herd.animals.size
  if count > 0 and not is_untouched_sample(before) {
    detail = "Their treatments go with them. Your groups and their rules stay."
    is_sure = await dialog.confirm(
      "{verb} the {head(count)} you have now?",
      detail,
      accept: verb,
      is_destructive: true,
    )
    if not is_sure { return false }
  }

  try_change(ranch => {
    ranch.herd = copy herd
    ranch.is_sample = false
  })
}

fn open_backup(file: File) {
  text = await Files.read_text(file) else {
    @problems = ["This isn't a whole backup: it can't be read as text."]
    return
  }

  opened = read_backup(text) catch unreadable {
    @problems = unreadable.problems
    return
  }

  if await replace_ranch(opened) {
    toasts.show("Opened a backup of {head(opened.herd.animals.size)}.", kind: :success)
  }
}

// Asks first unless there's only the untouched sample, and returns whether it went ahead.
fn replace_ranch(opened: Ranch) -> Bool {
  before = state.newest()
  if before != sample_ranch(before.day) {
    is_sure = await dialog.confirm(
      "Replace everything with this backup?",
      "Your {head(before.herd.animals.size)}, your groups and the sorting day are all replaced.",
      accept: "Replace",
      is_destructive: true,
    )
    if not is_sure { return false }
  }

  try_change(ranch => ranch = copy opened)
}

fn download_backup() {
  Files.download(File([write_backup(state.newest())], "aparte-backup-{state.today}.json"))
}

pub view FileButtons() {
  <button on.click={download_backup()}><Icon name={icons.download}/>"Download a backup"</button>
  <uploads.FileButton
    accept=".json,application/json"
    multiple={false}
    disabled={under_way.is_under_way}
    on.files={if value.first() is some(file) { choose(:backup(file)) }}
  >
    <Icon name={icons.archive_restore}/>"Open a backup"
  </uploads.FileButton>
  <uploads.FileButton
    accept=".csv,text/csv"
    multiple={false}
    disabled={under_way.is_under_way}
    on.files={if value.first() is some(file) { choose(:csv(file)) }}
  >
    <Icon name={icons.folder_open}/>"Open a CSV file"
  </uploads.FileButton>
  <menus.Menu aria-label="More" class="icon">
    view label() { <Icon name={icons.ellipsis}/> }
    <menus.MenuItem
      on.click={Files.download(File([write_herd(state.ranch.herd)], "herd-{state.today}.csv"))}
    >
      "Download as CSV"
    </menus.MenuItem>
    <menus.MenuItem disabled={under_way.is_under_way} on.click={empty_herd()}>
      "Start an empty herd"
    </menus.MenuItem>
  </menus.Menu>
  if not @problems.is_empty() { <Problems/> }
}

action empty_herd() {
  skip if running

  _ = await replace_herd(Herd(), "Remove")
}

view Problems() {
  <dialog.Dialog aria-label="The file wasn't opened" on.close={@problems = []}>
    <h2>"The file wasn't opened"</h2>
    <ul>
      for at, problem in @problems[..min(@problems.size, problems_shown)] key at {
        <li>{problem}</li>
      }
      if @problems.size > problems_shown { <li>"…and {@problems.size - problems_shown} more."</li> }
    </ul>
    if @chosen is some(:csv(_)) { <FileHelp/> }
    <footer><button on.click={@problems = []}>"Close"</button></footer>
  </dialog.Dialog>
}

pub view FileHelp() {
  <p class="muted">
    "A herd file has the headings "
    <code>{headings.join(", ")}</code>
    ". Fill in the mother only for "
    "an unweaned calf, and repeat an animal's row for each treatment. Dates are 2026-03-25, or day "
    "first as in 25/03/2026. Download the herd for a file to start from."
  </p>
}
