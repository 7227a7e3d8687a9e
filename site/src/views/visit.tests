// Opens the page on a ranch whose answers are known.
import clock { FakeClock }
import json
import test_tabs { BrowserTab, css, open_blank_tab }
import ../rules/fixtures { small_ranch, today }
import ../rules/ranch { Ranch }

pub fn open_ranch(path: Str, ranch: Ranch = small_ranch()) -> BrowserTab {
  var noon = FakeClock { ms: (today.start_of_day() + 12h).ms() }
  tab = with Clock = edit noon { open_blank_tab() }
  tab.visit("/")
  tab.store(:local, "ranch", json.encode(ranch))
  tab.visit(path)
  tab
}

pub fn saved(tab: BrowserTab) -> Ranch { json.decode<Ranch>(tab.stored(:local, "ranch") else "") }

pub fn go_to(tab: BrowserTab, screen: Str) { tab.click(css("nav a", text: screen)) }

// Fills in the dialog that Treat has opened. The dose is given today.
pub fn record_dose(tab: BrowserTab) {
  tab.type("Medicine", "Fluazuron")
  tab.type("Waiting days", "28")
  tab.click("Record it")
}
