// The order of the notices, and which of them go on paper.
import test_tabs { BrowserTab, css }
import ../rules/fixtures { date, herd_of, steer, today }
import ../rules/ranch { Ranch }
import ../rules/sample { sample_ranch }
import ./at_the_gate { entry_key, start_at_the_gate }
import ./visit { go_to }

with test_tabs

const unread = "2 entries couldn't be read, so the tally may be wrong."

const alike =
  "The tags 007 and 7 are alike. If they're one animal, it could be sold while it's waiting."

const made_up = "239 of these 241 head are made up."
const passed = "This plan is for Jan 7, 2027, which has passed."

fn with_five_notices() -> BrowserTab {
  sample = sample_ranch(today)
  herd = herd_of(sample.herd.animals.values() + [steer("007", 400), steer("7", 400)])
  tab = start_at_the_gate(Ranch { ..sample, herd, day: date("2027-01-07") })
  for number in [1, 2] { tab.store(:local, entry_key(tab, number), "not JSON") }
  tab
}

// The warnings that are anywhere in the text, in its order, and as often as it has them.
fn warnings_in(text: Str) -> List<Text> {
  var found = List<(Int, Text)>()
  for warning in [unread, "Sorting is under way.", alike, made_up, passed] {
    for at in 0..text.size {
      if text.bytes[at..].starts_with(warning) { found.push((at, warning)) }
    }
  }

  found.sorted().map(place => place.1)
}

test "the screen has five notices in order, the printed tally four, and any other sheet three" {
  set_time_limit(120s)
  tab = with_five_notices()
  go_to(tab, "Tally")
  expect warnings_in(tab.screen()) == [unread, "Sorting is under way.", alike, made_up, passed]
  tab.set_printing(true)
  expect warnings_in(tab.screen()) == [unread, alike, made_up, passed]
  tab.set_printing(false)
  go_to(tab, "Passes")
  tab.set_printing(true)
  printed = tab.texts(css(".sheet"))
  expect printed.size == 5 and tab.count(css(".loading")) == 2
  for sheet in printed { expect warnings_in(sheet) == [alike, made_up, passed] }
  expect warnings_in(tab.screen()).size == 3 * printed.size
}
