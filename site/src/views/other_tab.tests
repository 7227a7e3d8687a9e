// A tab hears of what another one saves a little late, and may act before it has.
import random
import test_tabs { BrowserTab, css, open_tab, role }
import ../rules/animal { Treatment }
import ../rules/backup { read_backup }
import ../rules/fixtures { dosed, small_ranch, steer, today }
import ../rules/group { Group }
import ../rules/ranch
import ./at_the_gate { latest, send }
import ./changes { changes, take_step }
import ./herd_steps { download_backup, reweigh, table_rows, treat, treated }
import ./visit { go_to, open_ranch, save_unheard, saved }

with test_tabs

fn treat_101_unheard(tab: BrowserTab) {
  var ranch = saved(tab)
  ranch.herd = ranch.herd.replacing("101", dosed(steer("101", 520), "2027-01-07", 42))
  save_unheard(tab, ranch)
}

test "an open form can't wipe out a treatment that its tab hasn't heard of" {
  tab = open_ranch("/herd")
  tab.click(role(:button, "101"))
  treat_101_unheard(tab)
  tab.type("Weight in kg", "521")
  tab.click("Save")
  expect table_rows(tab)[0] == "101 Steer 28 520 Feb 18, 2027 C Steers"
  expect tab.has_text(css("dialog .alert"), "This record has changed")
}

test "nothing that's pressed loses what the tab hasn't heard of" {
  tab = open_ranch("/herd")
  presses: List<Text> = each(
    ["Select 301", "Wean"],
    ["Select 105", "Remove"],
    ["Select 301", "Wean", "Undo"],
    ["Select 301", "Wean", "Undo", "Redo"],
    [role(:button, "101"), "Save"],
    [role(:button, "102"), "Save"],
    ["Groups", "Add a group"],
    ["Groups", "Edit Steers", "For sale"],
    ["Groups", "Edit Steers", "Delete group"],
  )
  for target in presses[..presses.size - 1] { tab.click(target) }
  treat_101_unheard(tab)
  tab.click(presses[presses.size - 1])
  expect saved(tab).herd.animals["101"].treatments.size == 1
}

test "a herd that the tab hasn't heard of isn't taken for the sample" {
  tab = open_tab("/herd")
  tab.click("More")
  save_unheard(tab, small_ranch())
  tab.click("Start an empty herd")
  expect tab.is_visible("Remove the 10 head you have now?") and saved(tab) == small_ranch()
}

test "a new group doesn't share its id with one that the tab hasn't heard of" {
  tab = open_ranch("/")
  var ranch = small_ranch()
  ranch.groups.push(Group { id: ranch.free_group_id(), name: "Bulls" })
  save_unheard(tab, ranch)
  tab.click("Add a group")
  expect saved(tab).groups.map(group => group.id) == [0, 1, 2, 3, 4]
}

const reason = "This tab has changes that it couldn't save, and another tab has saved since, "
  + "so nothing can change here. A backup will keep what this tab shows. "
  + "Reloading brings the saved records."

fn with_101_unsaved() -> BrowserTab {
  tab = open_ranch("/herd")
  tab.set_storage_full(true)
  treat(tab, "101")
  tab.set_storage_full(false)
  tab
}

fn in_export(tab: BrowserTab) -> List<Text> { tab.texts(css("tbody tr:has(.tint-0) strong")) }

test "a tab that couldn't save doesn't erase the dose that another has saved since" {
  set_time_limit(120s)
  first = with_101_unsaved()
  second = open_tab("/herd")
  treat(second, "102")
  presses: List<Text> = each(["Undo"], ["Select 203", "Remove"])
  for target in presses { first.click(target) }
  expect treated(saved(first)) == ["102"] and saved(first).herd.animals.has("203")
  expect in_export(second) == ["101", "104"] and second.is_visible("Select 203")
  expect first.has_text(css(".toast"), reason) and in_export(first) == ["102", "104"]
  expect treated(read_backup(download_backup(first))) == ["101"]
  first.reload()
  expect first.texts(css("main")) == second.texts(css("main"))
  for target in ["Select 203", "Remove"] { first.click(target) }
  expect treated(saved(first)) == ["102"] and not saved(first).herd.animals.has("203")
}

test "a tab by itself saves what it couldn't, once there's room" {
  tab = with_101_unsaved()
  treat(tab, "102")
  tab.reload()
  expect treated(saved(tab)) == ["101", "102"] and in_export(tab) == ["104"]
}

test "such a tab refuses every change, and says why, though it hasn't heard of the other's" {
  set_time_limit(120s)
  (path, steps) = changes()[each(0..changes().size)]
  tab = open_ranch("/herd")
  tab.set_storage_full(true)
  treat(tab, "104")
  if path == "/" { go_to(tab, "Groups") }
  for step in steps[..steps.size - 1] { take_step(tab, step) }
  tab.set_storage_full(false)
  treat_101_unheard(tab)
  (before, said) = (saved(tab), tab.texts(css(".toast")))
  take_step(tab, steps[steps.size - 1])
  expect saved(tab) == before
  news = tab.texts(css(".toast, dialog .alert")).filter(text => not said.has(text))
  expect news.map(text => text.replace(" ×", "")) == [reason]
}

// Those that the Herd screen shows with the dose that `treat` gives.
fn shown_treated(tab: BrowserTab) -> List<Text> {
  rows = table_rows(tab).filter(row => row.contains("Feb 5"))
  rows.map(row => Text(row.cut(' ').0))
}

test "whatever two tabs do, neither erases a dose that it doesn't show" {
  set_time_limit(120s)
  var rng = random.new(u64(each(0..20))), is_behind = [false, false]
  var untreated = small_ranch().herd.animals.keys()
  tabs = [open_ranch("/herd"), open_tab("/herd")]
  for _ in 0..10 {
    at = rng.below(2)
    (tab, other) = (tabs[at], tabs[1 - at])
    tab.set_storage_full(rng.chance(0.3))
    before = treated(saved(tab))
    unseen = before.filter(tag => not shown_treated(tab).has(tag))
    other_has_unsaved = shown_treated(other) != before
    match rng.below(8) {
      0 | 1 => tab.press_in("Download a backup", "control+z")
      2 => tab.press_in("Download a backup", "control+shift+z")
      3 => {
        go_to(tab, "At the gate")
        tab.click("Start sorting")
        if tab.is_visible("Finish sorting") { tab.click("Finish sorting") }
        go_to(tab, "Herd")
      }
      4 => {
        tab.reload()
        is_behind[at] = false
      }
      else => {
        tag = untreated.pop() else panic("there's one for each step")
        treat(tab, tag)
        expect shown_treated(tab).has(tag) == not is_behind[at]
        if is_behind[at] {
          for target in ["Cancel", "Clear selection"] { tab.click(target) }
        }
      }
    }

    after = treated(saved(tab))
    expect unseen.all(tag => after.has(tag))
    if other_has_unsaved and after != before { is_behind[1 - at] = true }
  }
}

test "it says so as soon as it hears, and can't start sorting on its own records" {
  first = with_101_unsaved()
  expect first.count(css(".behind-notice")) == 0
  treat(open_tab("/herd"), "102")
  go_to(first, "Tally")
  expect first.texts(css(".behind-notice")) == [reason]
  first.click("Start sorting")
  expect first.has_text(css(".toast"), reason) and not first.is_visible("Finish sorting")
  expect treated(saved(first)) == ["102"]
}

test "a sorting in another tab isn't a change, though it saves the sample" {
  first = open_tab("/herd?search=4373")
  first.set_storage_full(true)
  treat(first, "4373")
  first.set_storage_full(false)
  second = open_tab("/tally")
  for target in ["Start sorting", "Finish sorting"] { second.click(target) }
  first.click("Undo")
  first.click("Redo")
  expect saved(first).herd.animals["4373"].treatments.last()
    is some(Treatment { medicine: "Fluazuron", waiting_days: 28, .. })
}

test "nor is clearing the browser's storage to make room, or a save that never could be read" {
  tab = open_ranch("/herd?search=4373")
  tab.store(:local, "ranch", "not JSON")
  tab.reload()
  tab.set_storage_full(true)
  treat(tab, "4373")
  tab.set_storage_full(false)
  if each(true, false) { tab.store(:local, "ranch", none) }
  treat(tab, "4373")
  expect saved(tab).herd.animals["4373"].treatments.count(dose => dose.given == today) == 2
}

test "a tab that can't change anything still records and finishes, if it shows the same plan" {
  set_time_limit(120s)
  first = open_ranch("/herd")
  first.set_storage_full(true)
  reweigh(first, "105", 381)
  first.set_storage_full(false)
  second = open_tab("/herd")
  reweigh(second, "203", 411)
  for tab in [first, second] { go_to(tab, "At the gate") }
  second.click("Start sorting")
  expect first.texts(css(".behind-notice")) == [reason]
  send(first, "101")
  for tab in [first, second] { expect latest(tab) == "Latest entry: 101 is in pen 2." }
  for target in ["Finish sorting", "Finish and clear the tally", "Undo"] { first.click(target) }
  expect first.has_text(css(".toast"), reason) and second.is_visible("Start sorting")
  animals = saved(first).herd.animals
  expect (animals["105"].kg, animals["203"].kg) == (380, 411)
}
