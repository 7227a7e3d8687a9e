// The order of the notices, and which of them go on paper.
import json
import test_tabs { BrowserTab, css, open_tab }
import ../rules/fixtures { date, herd_of, small_ranch, steer, today }
import ../rules/ranch { Ranch }
import ../rules/sample { sample_ranch }
import ./at_the_gate { entry_key, start_at_the_gate }
import ./herd_steps { treat }
import ./visit { go_to, open_ranch }

with test_tabs

const unread = "2 entries couldn't be read, so the tally may be wrong."

const alike =
  "The tags 007 and 7 are alike. If they're one animal, it could be sold while it's waiting."

const made_up = "239 of these 241 head are made up."
const passed = "This plan is for Jan 7, 2027, which has passed."

fn with_five_notices() -> BrowserTab {
  sample = sample_ranch(today)
  herd = herd_of(sample.herd.animals.values() + [steer("007", 400), steer("7", 400)])
  tab = start_at_the_gate(Ranch { ..sample, herd, day: date("2027-01-07") })
  for number in [1, 2] { tab.store(:local, entry_key(tab, number), "not JSON") }
  tab
}

// The warnings that are anywhere in the text, in its order, and as often as it has them.
fn warnings_in(text: Str) -> List<Text> {
  var found = List<(Int, Text)>()
  for warning in [unread, "Sorting is under way.", alike, made_up, passed] {
    for at in 0..text.size {
      if text.bytes[at..].starts_with(warning) { found.push((at, warning)) }
    }
  }

  found.sorted().map(place => place.1)
}

test "the screen has five notices in order, the printed tally four, and any other sheet three" {
  set_time_limit(120s)
  tab = with_five_notices()
  go_to(tab, "Tally")
  expect warnings_in(tab.screen()) == [unread, "Sorting is under way.", alike, made_up, passed]
  tab.set_printing(true)
  expect warnings_in(tab.screen()) == [unread, alike, made_up, passed]
  tab.set_printing(false)
  go_to(tab, "Passes")
  tab.set_printing(true)
  printed = tab.texts(css(".sheet"))
  expect printed.size == 5 and tab.count(css(".loading")) == 2
  for sheet in printed { expect warnings_in(sheet) == [alike, made_up, passed] }
  expect warnings_in(tab.screen()).size == 3 * printed.size
}

test "a screen that has no sheet is printed with its own notices, but for the sorting's" {
  set_time_limit(120s)
  tab = with_five_notices()
  go_to(tab, each("Groups", "Herd", "At the gate"))
  tab.set_printing(true)
  expect warnings_in(tab.screen()) == [unread, alike, made_up, passed]
}

test "what's wrong with the tab or its save is printed once, ahead of the sheets" {
  set_time_limit(120s)
  tab = open_ranch("/herd")
  tab.store(:local, "ranch", "not JSON")
  go_to(tab, "Passes")
  tab.set_printing(true)
  expect tab.has_text(css("main > .alert:first-child"), "in this browser couldn't be read")
  expect tab.screen().split_text("couldn't be read").list().size == 2
  tab.set_printing(false)

  tab.store(:local, "ranch", json.encode(small_ranch()))
  go_to(tab, "Herd")
  tab.set_storage_full(true)
  treat(tab, "101")
  tab.set_storage_full(false)
  other = open_tab("/herd")
  treat(other, "102")
  go_to(other, "Passes")
  other.click("Start sorting")
  go_to(tab, "Passes")
  tab.set_printing(true)
  [behind, another_plan] = tab.texts(css("main > .alert")) else panic("two should be printed")
  expect behind.starts_with("This tab has changes") and another_plan.ends_with("Don't sort by it.")
  expect tab.count(css(".sheet")) == 3 and tab.texts(css(".caution")) == []
}
