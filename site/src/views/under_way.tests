// What can and can't be done while sorting is under way.
import test_tabs { BrowserTab, css, open_tab, role, wait }
import ../rules/fixtures { small_ranch, today }
import ../rules/ranch { Ranch }
import ../rules/sample { sample_ranch }
import ./changes { changes, take_step }
import ./herd_steps { choose_csv, csv_of, table_rows }
import ./visit { enter, go_to, open_ranch, save_unheard, saved, sheets, start_unheard }

with test_tabs

const reason = "Sorting is under way, so nothing can change until it's finished."

fn code(tab: BrowserTab) -> Text {
  go_to(tab, "Passes")
  tab.texts(css(".stamp"))[0].cut_text("Plan ").1 else ""
}

fn notices(tab: BrowserTab) -> List<Text> { tab.texts(css(".under-way-notice")) }

fn notice_for(plan: Str) -> Text {
  "Sorting is under way. Plan {plan} can't be changed. Finish sorting"
}

fn start(tab: BrowserTab) {
  go_to(tab, "Passes")
  tab.click("Start sorting")
}

fn rename_the_rest(tab: BrowserTab) {
  tab.click("Edit The rest")
  enter(tab, "Name", "Home paddock")
}

test "every screen gives the code while sorting, and starting and finishing change nothing" {
  set_time_limit(120s)
  tab = open_ranch("/")
  (plan, before) = (code(tab), sheets(tab))
  go_to(tab, each("Passes", "At the gate"))
  expect notices(tab) == []
  tab.click("Start sorting")
  for screen in ["Groups", "Herd", "Passes", "At the gate"] {
    go_to(tab, screen)
    expect notices(tab) == [notice_for(plan)] and not tab.is_visible("Start sorting")
  }

  expect sheets(tab) == before
  tab.click("Finish sorting")
  expect notices(tab) == [] and sheets(tab) == before and saved(tab) == small_ranch()
  expect tab.is_disabled("Undo") and tab.is_disabled("Redo")
}

test "Undo and Redo wait for the sorting, and then take the steps from before it" {
  set_time_limit(120s)
  tab = open_ranch("/")
  rename_the_rest(tab)
  for target in ["Add a group", "Undo"] { tab.click(target) }
  before = saved(tab)
  start(tab)
  expect tab.is_disabled("Undo") and tab.is_disabled("Redo")
  tab.press_in("Finish sorting", each("control+z", "control+shift+z"))
  expect saved(tab) == before and tab.is_visible(reason)
  tab.click("Finish sorting")
  tab.click("Redo")
  expect saved(tab).groups.size == 4
  tab.click("Undo")
  tab.click("Undo")
  expect saved(tab) == small_ranch()
}

// The sample's dates follow the calendar until it's saved.
test "even the untouched sample stays the same past midnight and through a reload" {
  tab = open_tab("/")
  (plan, tags) = (code(tab), tab.texts(css(".sheet :is(.stamp, .lane)")))
  start(tab)
  wait(24h)
  tab.reload()
  expect notices(tab) == [notice_for(plan)] and tab.texts(css(".sheet :is(.stamp, .lane)")) == tags
  expect tab.has_text(css(".day-notice"), "which has passed")
}

test "a form that was open when another tab started sorting is refused" {
  first = open_ranch("/herd")
  first.click(role(:button, "101"))
  first.type("Weight in kg", "300")
  second = open_tab("/passes")
  second.click("Start sorting")
  first.click("Save")
  expect first.texts(css("dialog .alert")) == [reason]
  first.click("Cancel")
  go_to(second, "Herd")
  for tab in [first, second] {
    expect table_rows(tab)[0] == "101 Steer 28 520 A Export steers"
  }

  first.click("Finish sorting")
  expect notices(second) == []
}

test "no change gets in at the last moment, or is reported as done, though the tab hasn't heard" {
  set_time_limit(120s)
  (path, steps) = changes()[each(0..changes().size)]
  tab = open_ranch(path)
  for step in steps[..steps.size - 1] { take_step(tab, step) }
  (before, said) = (saved(tab), tab.texts(css(".toast")))

  // With no sorting under way, the same steps do make a change.
  is_under_way = each(true, false)
  if is_under_way { start_unheard(tab) }
  take_step(tab, steps[steps.size - 1])
  expect (saved(tab) == before) == is_under_way
  if is_under_way {
    news = tab.texts(css(".toast, dialog .alert")).filter(text => not said.has(text))
    expect news.map(text => text.replace(" ×", "")) == [reason]
    if path == "/" { expect tab.value("Sorting day") == "{before.day}" }
  }
}

test "sorting starts on the newest plan, though the tab hasn't heard of it" {
  tab = open_ranch("/passes")
  newer = Ranch { ..small_ranch(), rest_name: "Home paddock" }
  save_unheard(tab, newer)
  tab.click("Start sorting")
  expect saved(tab) == newer and notices(tab) == [notice_for(code(open_tab("/")))]
}

test "sorting doesn't start on a plan that a reload would lose" {
  set_time_limit(120s)
  tab = open_ranch("/")
  tab.set_storage_full(true)
  if each(true, false) { rename_the_rest(tab) }
  start(tab)
  expect notices(tab) == [] and tab.has_text(css(".toast"), "Sorting hasn't started")

  // Once there's room it starts, and it can be finished even if there's none again.
  before = sheets(tab)
  tab.set_storage_full(false)
  tab.click("Start sorting")
  tab.reload()
  expect notices(tab).size == 1 and sheets(tab) == before
  tab.set_storage_full(true)
  tab.click("Finish sorting")
  tab.reload()
  expect notices(tab) == []
}

test "a tab with changes that it couldn't save is refused too, and says that its plan is another" {
  first = open_ranch("/")
  first.set_storage_full(true)
  rename_the_rest(first)
  first.set_storage_full(false)
  second = open_tab("/")
  start(second)
  first.press_in("Finish sorting", "control+z")
  expect saved(first) == small_ranch() and notices(first) == [notice_for(code(second))]
  expect first.texts(css("main > .alert.danger"))
    == ["This tab shows plan {code(first)}, which isn't the one being sorted. Don't sort by it."]
  expect second.count(css("main > .alert.danger")) == 0
}

test "the controls that would change the plan are disabled, and a dropped file is refused" {
  set_time_limit(120s)
  tab = open_ranch("/")
  tab.type("Sorting day", "2027-01-15")
  start(tab)
  before = saved(tab)
  go_to(tab, "Groups")
  expect ["Sorting day", "Sort today", "Add a group"].all(target => tab.is_disabled(target))
  expect tab.count(css(".rule-list")) == 0 and tab.count(css(".group")) == 4
  tab.click("Edit Export steers")
  expect tab.value("Who boards") == "heaviest" and not tab.is_visible("Delete group")
  expect tab.count(css(".editor :is(input, select, button):enabled")) == 0
  tab.click("Edit The rest")
  expect tab.is_disabled("Name")

  go_to(tab, "Herd")
  choose_csv(tab, csv_of(["7,steer,2024-01-01,500,,,,,"]), way: :drop)
  expect tab.is_visible(reason) and not tab.is_visible("Replace")
  for target in ["Select 301", "More"] { tab.click(target) }
  for target in [
    "Treat",
    "Wean",
    "Remove",
    "Add an animal",
    "Open a CSV file",
    "Open a backup",
    "Start an empty herd",
  ] {
    expect tab.is_disabled(target)
  }

  expect saved(tab) == before
}

test "looking up, rehearsing, printing and downloading go on" {
  tab = open_ranch("/gate")
  tab.click("Start sorting")
  tab.type("Ear tag", "103")
  expect tab.texts(css(".call")) == ["103 Left C Steers"]
  go_to(tab, "Herd")
  tab.click(role(:button, "103"))
  expect tab.texts(css(".story p")).has("Goes left in pass 1.")
  for target in ["Cancel", "More", "Download as CSV"] { tab.click(target) }
  expect tab.downloads().size == 1
  go_to(tab, "Passes")
  tab.click("Rehearse")
  expect tab.is_visible("Pause") and tab.is_enabled("Print the sheets")
  tab.set_printing(true)
  expect tab.is_visible("Pass 1 of 2") and notices(tab) == []
}

test "the sample is sorted by one plan from start to finish, and can be changed afterward" {
  set_time_limit(120s)
  tab = open_ranch("/", sample_ranch(today))
  rename_the_rest(tab)
  (plan, before) = (code(tab), sheets(tab))
  start(tab)
  tab.press_in("Finish sorting", "control+z")
  tab.reload()
  expect notices(tab) == [notice_for(plan)] and sheets(tab) == before
  tab.click("Finish sorting")
  expect code(tab) == plan
  tab.visit("/herd?search=4373")
  for target in ["Select 4373", "Remove"] { tab.click(target) }
  expect tab.texts(css("h1"))[0].starts_with("238 head")
}
