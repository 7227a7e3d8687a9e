import json
import test_tabs { BrowserTab, css, open_tab }
import ../rules/fixtures { date, herd_of, small_ranch, steer, today }
import ../rules/group { Group }
import ../rules/ranch { Ranch }
import ../rules/tally { Entry }
import ./at_the_gate { entry_key, in_pen, latest, record_unheard, send, start_at_the_gate }
import ./visit { go_to, open_ranch }

with test_tabs

const everyone = "101 102 103 104 105 201 202 203 301 302"

fn unrecorded(tab: BrowserTab) -> List<Text> { tab.texts(css(".unrecorded")) }

test "Next records the one animal that matches, and Take back undoes it after a reload" {
  tab = start_at_the_gate()
  expect in_pen(tab, 1) == everyone and tab.is_disabled("Take back")
  for tag in ["101", "103"] { send(tab, tag) }
  expect latest(tab) == "Latest entry: 103 is in Steers." and unrecorded(tab) == []
  expect tab.value("Ear tag") == "" and tab.is_focused("Ear tag")
  tab.type("Ear tag", "01")
  expect tab.texts(css(".call strong")) == ["101", "201", "301"]
  tab.click("Next")
  expect unrecorded(tab) == ["Nothing was recorded for 01."]
  expect in_pen(tab, 2) == "101" and in_pen(tab, 1) == "102 104 105 201 202 203 301 302"

  tab.reload()
  tab.click("Take back")
  tab.type("Ear tag", "103")
  expect tab.texts(css(".elsewhere")) == []
  tab.type("Ear tag", "101")
  expect tab.texts(css(".elsewhere")) == ["The tally has it in pen 2."]
  tab.click("Next")
  expect in_pen(tab, 2) == "101" and in_pen(tab, 1) == "102 103 104 105 201 202 203 301 302"

  // That press was an entry too.
  tab.click("Take back")
  expect in_pen(tab, 2) == "101"
  tab.click("Take back")
  expect in_pen(tab, 1) == everyone and tab.is_disabled("Take back")
}

test "Next records nothing for a stranger, or an animal that isn't on the sheet" {
  tab = start_at_the_gate()
  tab.click("Pass 2")
  typed = each("77", "103")
  send(tab, typed)
  expect unrecorded(tab) == ["Nothing was recorded for {typed}."] and tab.is_disabled("Take back")

  // But the gate is believed about one that the tally still has in pen 1.
  send(tab, "101")
  expect unrecorded(tab) == [] and latest(tab) == "Latest entry: 101 is in Export steers."
}

test "a dozen entries are taken back from the latest to the first" {
  tab = start_at_the_gate()
  tags = "{everyone} 101 102".split(' ').list()
  for tag in tags { send(tab, tag) }
  tab.reload()
  for tag in tags.reversed() {
    expect latest(tab).starts_with("Latest entry: {tag} ")
    tab.click("Take back")
  }
}

test "two open tabs keep one tally" {
  first = start_at_the_gate()
  second = open_tab("/gate")
  send(first, "101")
  send(second, "102")
  expect in_pen(first, 2) == "101 102" and in_pen(second, 2) == "101 102"
  first.click("Take back")
  expect in_pen(first, 2) == "101" and in_pen(second, 2) == "101"
}

test "an entry counts beside one that its tab hasn't heard of, or one made at the same moment" {
  tab = start_at_the_gate()
  is_same_moment = each(false, true)
  if is_same_moment { send(tab, "102") }
  record_unheard(tab, 1, Entry.of("101", :pen(2)))
  if is_same_moment { tab.reload() } else { send(tab, "102") }
  expect in_pen(tab, 2) == "101 102" and in_pen(open_tab("/gate"), 2) == "101 102"
}

test "an entry that the browser can't save is refused, and can be made once there's room" {
  tab = start_at_the_gate()
  for tag in ["101", "102"] { send(tab, tag) }
  tab.set_storage_full(true)
  send(tab, "103")
  expect unrecorded(tab)
    == ["103 wasn't recorded. This browser can't save it, so a reload would lose it."]
  expect in_pen(tab, 1) == "103 104 105 201 202 203 301 302"
  tab.set_storage_full(false)
  send(tab, "104")
  expect unrecorded(tab) == [] and in_pen(tab, 1) == "103 105 201 202 203 301 302"
}

test "an entry is refused if its tab shows another plan, or sorting has just been finished" {
  tab = start_at_the_gate()
  (code, why): (Text?, Text) = each(
    (some("C0DE00"), "This tab shows another plan than the one being sorted."),
    (none, "Sorting has been finished."),
  )
  started = tab.stored(:local, "sorting")
  tab.store(:local, "sorting", code, is_heard: false)
  send(tab, "101")
  expect unrecorded(tab) == ["101 wasn't recorded. {why}"] and tab.count(css(".pen")) == 0
  tab.store(:local, "sorting", started)
  expect in_pen(tab, 1) == everyone
}

test "nothing is recorded before Start sorting, unless the tab just hasn't heard of it" {
  tab = start_at_the_gate()
  started = tab.stored(:local, "sorting")
  tab.click("Finish sorting")
  send(tab, "101")
  expect unrecorded(tab) == [] and tab.count(css(".pen")) == 0
  tab.store(:local, "sorting", started, is_heard: false)
  send(tab, "102")
  expect in_pen(tab, 2) == "102"
}

test "an entry that came in as sorting was finished isn't in the next tally" {
  tab = start_at_the_gate()
  key = entry_key(tab, 1)
  tab.click("Finish sorting")
  tab.store(:local, key, json.encode(Entry.of("101", :pen(2))))
  tab.click("Start sorting")
  expect in_pen(tab, 1) == everyone and tab.stored(:local, key) is none
}

fn seven_and_1007() -> Ranch {
  heavy = Group { id: 0, name: "Heavy", clauses: [:weight(:at_least, 450)] }
  Ranch { day: today, herd: herd_of([steer("7", 500), steer("1007", 300)]), groups: [heavy] }
}

test "007 matches 7 and 1007, and 0007 only 7, which is recorded only while sorting" {
  is_sorting = each(true, false)
  tab = open_ranch("/gate", seven_and_1007())
  if is_sorting { tab.click("Start sorting") }
  tab.type("Ear tag", "007")
  expect tab.texts(css(".call strong")) == ["7", "1007"] and tab.is_visible("Pick 7") == is_sorting
  tab.click("Next")
  if is_sorting { expect in_pen(tab, 1) == "7 1007" }
  tab.type("Ear tag", "0007")
  expect tab.texts(css(".call strong")) == ["7"] and tab.is_visible("Held aside") == is_sorting
  tab.click("Next")
  if is_sorting {
    expect latest(tab) == "Latest entry: 7 is in Heavy." and in_pen(tab, 1) == "1007"
  } else {
    expect tab.texts(css("main button:not([role=tab])")) == ["Start sorting", "Next"]
  }
}

test "one of several matches can be picked, until something else is typed" {
  tab = start_at_the_gate(seven_and_1007())
  tab.type("Ear tag", "7")
  expect not tab.is_visible("Held aside")
  tab.click("Pick 1007")
  expect tab.texts(css(".call")) == ["1007 Left B The rest"] and tab.is_visible("Held aside")
  tab.type("Ear tag", "07")
  expect tab.texts(css(".call strong")) == ["7", "1007"] and tab.is_disabled("Take back")
  tab.click("Pick 7")
  tab.press("enter")
  expect latest(tab) == "Latest entry: 7 is in Heavy." and in_pen(tab, 1) == "1007"
  tab.type("Ear tag", "7")
  expect tab.texts(css(".call strong")) == ["7", "1007"]
}

test "any animal can be recorded as taking any open side, or as held aside" {
  tab = start_at_the_gate()
  for (pass, ways) in [
    ("Pass 1", "Went left:in Steers,Went straight:in pen 2,Went right:in The rest"),
    ("Pass 2", "Went left:in Pairs for sale,Went straight:in Export steers"),
  ] {
    tab.click(pass)
    choices = "{ways},Held aside:held aside".split(',').list().map(way => way.cut(':'))
    for (button, stands) in choices {
      send(tab, "103", button)
      expect latest(tab) == "Latest entry: 103 is {stands else ""}." and tab.is_focused("Ear tag")
      tab.type("Ear tag", "103")
      expect tab.texts(css(".elsewhere")) == ["The tally has it {stands else ""}."]
    }

    expect tab.texts(css(".ways button")) == choices.map(choice => Text(choice.0))
  }
}

test "the rest are recorded in one entry, which leaves a stray in the pen unless it's missing" {
  tab = start_at_the_gate()
  send(tab, "103", "Went straight")
  tab.click("The rest went as listed")
  expect latest(tab) == "Latest entry: 9 head went as listed." and in_pen(tab, 1) == ""
  expect tab.is_disabled("The rest went as listed") and tab.is_disabled("The rest are missing")
  expect in_pen(tab, 2) == "101 102 103 (not on this sheet) 201 301"
  tab.click("The rest went as listed")
  expect in_pen(tab, 2) == "103 (not on this sheet)" and tab.is_disabled("The rest went as listed")
  tab.click("Take back")
  tab.click("The rest are missing")
  expect latest(tab) == "Latest entry: 5 head are missing." and in_pen(tab, 2) == ""
}

test "the rest leave out an animal that another tab has just recorded" {
  tab = start_at_the_gate()
  record_unheard(tab, 1, Entry.of("101", :aside))
  tab.click(each("The rest went as listed", "The rest are missing"))
  tab.type("Ear tag", "101")
  expect tab.texts(css(".elsewhere")) == ["The tally has it held aside."]
}

test "the rest are refused with the reason if they can't be saved, and Take back still works" {
  tab = start_at_the_gate()
  send(tab, "101")
  tab.set_storage_full(true)
  tab.click(each("The rest went as listed", "The rest are missing"))
  expect tab.has_text(css(".toast"), "Nothing was recorded. This browser can't save it")
  tab.click("Take back")
  expect in_pen(tab, 1) == everyone
}

// The bars at the top and the bottom of the window would cover whatever is under them.
fn expect_in_sight(tab: BrowserTab, selector: Str) {
  (top, bottom) = (tab.bounding_box(css(".brand")), tab.bounding_box(css("nav")))
  for box in tab.bounding_boxes(css(selector)) {
    expect box.y >= top.y + top.height and box.y + box.height <= bottom.y and bottom.y < 450.0
    expect box.x >= 0.0 and box.x + box.width <= 390.0
  }
}

test "the tag box, the call and its buttons fit in 390 by 450 pixels, under every notice" {
  set_time_limit(120s)
  var ranch = Ranch { ..small_ranch(), day: date("2027-01-07") }
  ranch.herd = ranch.herd.replacing("104", steer("858 000012340104", 460))
  ranch.groups[0].name = "Export steers for the plant at Tacuarembó"
  ranch.groups[2].name = "Steers that go back to the paddock by the river"
  tab = start_at_the_gate(ranch)
  tab.resize(390, 450)
  tab.click("Pass 2")
  for tag in ["103", "104"] { send(tab, tag, "Went straight") }
  expect tab.has_text(css(".calls .alert"), "103 is in Export steers")
  expect_in_sight(tab, "form, .pass-number, .calls .alert")
  for pass in ["Pass 1", "Pass 2"] {
    tab.click(pass)
    expect tab.texts(css(".pass-number")) == [pass]
    for typed in ["101", "104"] {
      tab.type("Ear tag", typed)
      expect_in_sight(tab, "form, .pass-number, .call, .ways button")
    }

    tab.type("Ear tag", "01")
    expect_in_sight(tab, "form, .pass-number, .call")
    tab.click("Pick 301")
    expect_in_sight(tab, "form, .pass-number, .call, .ways button")
  }
}

test "after a look at the tally, the pass is the same, and its number is in sight with the call" {
  set_time_limit(120s)
  tab = start_at_the_gate()
  tab.resize(390, 450)
  for target in ["The rest went as listed", "Pass 2"] { tab.click(target) }
  for screen in ["Tally", "At the gate"] { go_to(tab, screen) }
  tab.type("Ear tag", "201")
  expect tab.texts(css(".pass-number, .call b")) == ["Pass 2", "Left"]
  expect_in_sight(tab, ".pass-number, #tag, form button, .call, .ways button")

  for target in ["Finish sorting", "Finish and clear the tally", "Start sorting"] {
    tab.click(target)
  }

  for screen in ["Tally", "At the gate"] { go_to(tab, screen) }
  expect tab.texts(css(".pass-number")) == ["Pass 1"]
}
