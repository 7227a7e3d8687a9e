import test_tabs { BrowserTab, css, open_tab }
import ../rules/tally { Entry }
import ./at_the_gate { in_pen, record_unheard, rest_as_listed, send, start_at_the_gate }
import ./herd_steps { download_backup, last_download }
import ./visit { go_to, open_ranch }

with test_tabs

fn question(tab: BrowserTab) -> List<Text> { tab.texts(css("dialog p")) }

test "Finish sorting asks first, offers the download, and clears the tally" {
  set_time_limit(120s)
  tab = open_ranch("/")
  before = download_backup(tab)
  go_to(tab, "At the gate")
  tab.click("Start sorting")
  send(tab, "103", "Went straight")
  rest_as_listed(tab, 1)
  expect download_backup(tab) == before
  go_to(tab, "At the gate")
  tab.click("Finish sorting")
  expect question(tab)
    == ["The tally has 1 stray, 0 missing and 4 others still in pens. Finishing clears it."]
  tab.click("Download the tally")
  expect last_download(tab).lines()[1..] == [
    "101,Export steers,pen 2", "102,Export steers,pen 2", "103,Steers,pen 2", "104,Steers,Steers",
    "105,Steers,Steers", "201,Pairs for sale,pen 2", "202,The rest,The rest",
    "203,The rest,The rest", "301,Pairs for sale,pen 2", "302,The rest,The rest",
  ]
  tab.click("Cancel")
  tab.reload()
  expect in_pen(tab, 2) == "101 102 103 (not on this sheet) 201 301"

  for target in ["Finish sorting", "Finish and clear the tally"] { tab.click(target) }
  expect tab.is_disabled("Undo") and tab.is_disabled("Redo")
  tab.click("Start sorting")
  expect in_pen(tab, 1) == "101 102 103 104 105 201 202 203 301 302" and question(tab) == []
  tab.click("Finish sorting")
  expect question(tab) == [] and tab.is_visible("Start sorting")
}

test "it doesn't ask once every entry has been taken back" {
  tab = start_at_the_gate()
  send(tab, "101")
  for target in ["Take back", "Finish sorting"] { tab.click(target) }
  expect question(tab) == [] and tab.is_visible("Start sorting")
}

test "the question and the download count an entry that the tab hasn't heard of" {
  set_time_limit(120s)
  tab = start_at_the_gate()
  go_to(tab, "Tally")
  record_unheard(tab, 1, Entry.of("101", :missing))
  if each(true, false) {
    tab.click("Finish sorting")
    expect question(tab)
      == ["The tally has 0 strays, 1 missing and 9 others still in pens. Finishing clears it."]
  } else {
    tab.click("Download the tally")
    expect last_download(tab).lines()[1] == "101,Export steers,missing"
  }
}

test "finishing in one tab clears another's tally, and withdraws its question" {
  first = start_at_the_gate()
  send(first, "101")
  second = open_tab("/gate")
  for tab in [first, second] { tab.click("Finish sorting") }
  first.click("Finish and clear the tally")
  expect question(second) == [] and second.count(css(".pen")) == 0
  first.click("Start sorting")
  expect question(second) == [] and in_pen(second, 2) == ""
}

test "a tab that shows another plan can't add to the tally, and asks before it clears it" {
  first = open_ranch("/")
  first.set_storage_full(true)
  for target in ["Edit Steers", "Delete group"] { first.click(target) }
  first.set_storage_full(false)
  second = open_tab("/gate")
  second.click("Start sorting")
  send(second, "101")
  go_to(first, "At the gate")
  send(first, "102")
  expect first.has_text(css(".unrecorded"), "This tab shows another plan")
  first.click("Finish sorting")
  expect question(first)[0].starts_with("The tally has entries, and finishing clears it.")
  expect not first.is_visible("Download the tally") and in_pen(second, 2) == "101"
}
