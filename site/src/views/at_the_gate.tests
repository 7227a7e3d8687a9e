// Working the gate while sorting is under way, for the tests of the tally.
import json
import test_tabs { BrowserTab, css }
import ../rules/fixtures { small_ranch }
import ../rules/ranch { Ranch }
import ../rules/tally { Entry }
import ./visit { go_to, open_ranch }

pub fn start_at_the_gate(ranch: Ranch = small_ranch()) -> BrowserTab {
  tab = open_ranch("/gate", ranch)
  tab.click("Start sorting")
  tab
}

// Types a tag at the gate, and presses the button that says where it went.
pub fn send(tab: BrowserTab, typed: Str, button: Str = "Next") {
  tab.type("Ear tag", typed)
  tab.click(button)
}

// Who the gate lists in a pen. This leaves the tab on that pen's pass.
pub fn in_pen(tab: BrowserTab, number: Int) -> Text {
  tab.click("Pass {number}")
  tags = tab.texts(css(".pen li"))
  expect tab.texts(css(".pen h2")) == ["{tags.size} head still in pen {number}"]
  tags.join(" ")
}

pub fn latest(tab: BrowserTab) -> Text { tab.texts(css(".latest p")).join("") }

pub fn go_to_pass(tab: BrowserTab, number: Int) {
  go_to(tab, "At the gate")
  tab.click("Pass {number}")
}

pub fn rest_as_listed(tab: BrowserTab, number: Int) {
  go_to_pass(tab, number)
  tab.click("The rest went as listed")
}

// These three leave the tab on the Tally screen.

pub fn pens(tab: BrowserTab) -> List<Text> {
  go_to(tab, "Tally")
  tab.texts(css(".stats > div"))
}

// Each group's head, and whether it's ready.
pub fn verdicts(tab: BrowserTab) -> List<Text> {
  go_to(tab, "Tally")
  tab.texts(css(".groups > li"))
}

pub fn strays(tab: BrowserTab) -> List<Text> {
  go_to(tab, "Tally")
  tab.texts(css("tbody tr:has(strong)"))
    .map(row => row.replace(" Put right", "").replace(" Leave it there", ""))
}

// Where another tab would store an entry, in the sorting that's under way.
pub fn entry_key(tab: BrowserTab, number: Int) -> Text {
  "tally/{tab.stored(:local, "sorting") else ""}/{number.zero_pad(9)}/other"
}

// Stores another tab's entry, which this one doesn't hear of.
pub fn record_unheard(tab: BrowserTab, number: Int, entry: Entry) {
  tab.store(:local, entry_key(tab, number), json.encode(entry), is_heard: false)
}
