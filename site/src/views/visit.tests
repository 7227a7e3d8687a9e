// Opens the page on a ranch whose answers are known, and has the steps that any screen's tests
// take. Those for one screen are in herd_steps.tests and at_the_gate.tests.
import clock { FakeClock }
import json
import test_tabs { BrowserTab, css, open_blank_tab, role }
import time { Date }
import ../rules/fixtures { small_ranch, today }
import ../rules/ranch { Ranch }

// A first visit, at noon on that day.
pub fn open_fresh(path: Str, day: Date) -> BrowserTab {
  var noon = FakeClock { ms: (day.start_of_day() + 12h).ms() }
  tab = with Clock = edit noon { open_blank_tab() }
  tab.visit(path)
  tab
}

pub fn open_ranch(path: Str, ranch: Ranch = small_ranch()) -> BrowserTab {
  tab = open_fresh("/", today)
  tab.store(:local, "ranch", json.encode(ranch))
  tab.visit(path)
  tab
}

pub fn saved(tab: BrowserTab) -> Ranch { json.decode<Ranch>(tab.stored(:local, "ranch") else "") }

// Stores another tab's change, which this one doesn't hear of.
pub fn save_unheard(tab: BrowserTab, ranch: Ranch) {
  tab.store(:local, "ranch", json.encode(ranch), is_heard: false)
}

// Another tab starts sorting, and this one doesn't hear of it.
pub fn start_unheard(tab: BrowserTab) { tab.store(:local, "sorting", "C0DE00", is_heard: false) }

pub fn go_to(tab: BrowserTab, screen: Str) { tab.click(css("nav a", text: screen)) }

pub fn enter(tab: BrowserTab, field: Str, text: Str) {
  tab.type(role(:field, field), text)
  tab.press("enter")
}

// This leaves the tab on the Passes screen.
pub fn sheets(tab: BrowserTab) -> List<Text> {
  go_to(tab, "Passes")
  tab.texts(css(".sheet"))
}
