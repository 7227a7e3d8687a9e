// A tab hears of what another one saves a little late, and may act before it has.
import json
import test_tabs { BrowserTab, css, role }
import ../rules/fixtures { dosed, steer }
import ../rules/ranch { Ranch }
import ./visit { open_ranch }

with test_tabs

fn saved(tab: BrowserTab) -> Ranch { json.decode<Ranch>(tab.stored(:local, "ranch") else "") }

fn treat_101_unheard(tab: BrowserTab) {
  var ranch = saved(tab)
  ranch.herd = ranch.herd.replacing("101", dosed(steer("101", 520), "2027-01-07", 42))
  tab.store(:local, "ranch", json.encode(ranch), is_heard: false)
}

test "an open form can't wipe out a treatment that its tab hasn't heard of" {
  tab = open_ranch("/herd")
  tab.click(role(:button, "101"))
  treat_101_unheard(tab)
  tab.type("Weight in kg", "521")
  tab.click("Save")
  expect tab.texts(css("tbody tr"))[0] == "101 Steer 28 520 Feb 18, 2027 C Steers"
  expect tab.has_text(css("dialog .alert"), "This record has changed")
}
