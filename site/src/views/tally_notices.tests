import test_tabs { BrowserTab, css, wait }
import ../rules/fixtures { dosed, herd_of, small_ranch, steer }
import ../rules/ranch { Ranch }
import ./at_the_gate { entry_key, go_to_pass, in_pen, rest_as_listed, send, start_at_the_gate }
import ./visit { go_to }

with test_tabs

const about_103 = "103 is in Export steers, which is for sale, and is waiting through Jan 29, 2027."

fn warnings(tab: BrowserTab) -> List<Text> { tab.texts(css("main > .tally-notice")) }

fn with_103_in_the_sale() -> BrowserTab {
  tab = start_at_the_gate()
  send(tab, "103", "Went straight")
  for pass in [1, 2] { rest_as_listed(tab, pass) }
  expect warnings(tab) == []
  send(tab, "103", "Went straight")
  tab
}

test "every screen warns of a waiting animal in a sale group, until it's put right" {
  set_time_limit(120s)
  tab = with_103_in_the_sale()
  for screen in ["Groups", "Herd", "Passes", "At the gate", "Tally"] {
    go_to(tab, screen)
    expect warnings(tab) == [about_103]
  }

  tab.click("Put right 103")
  expect warnings(tab) == []
}

test "the printed tally has the warning, and the printed sheets are as they were" {
  set_time_limit(120s)
  tab = with_103_in_the_sale()
  is_tally = each(true, false)
  go_to(tab, if is_tally { "Tally" } else { "Passes" })
  tab.set_printing(true)
  expect warnings(tab) == [] and tab.texts(css(".caution")).has(about_103) == is_tally
}

test "there's no warning for a group that isn't for sale, or for a waiting calf's mother" {
  tab = start_at_the_gate()
  send(tab, "302", "Went left")
  rest_as_listed(tab, 1)
  go_to_pass(tab, 2)
  send(tab, "202", "Went left")
  expect warnings(tab) == []
  send(tab, "302", "Went left")
  expect warnings(tab)
    == ["302 is in Pairs for sale, which is for sale, and is waiting through Jan 15, 2027."]
}

test "the first by tag is named and the others are counted, going by the sorting day" {
  herd = herd_of([
    steer("1", 500),
    dosed(steer("10", 500), "2027-01-01", 28),
    dosed(steer("9", 500), "2027-01-01", 7),
    dosed(steer("8", 300), "2027-01-01", 6),
    dosed(steer("12", 500), "2027-01-01", 40),
  ])
  tab = start_at_the_gate(Ranch { ..small_ranch(), herd })
  for tag in ["10", "8", "9"] { send(tab, tag, "Went left") }
  first = "9 is in Export steers, which is for sale, and is waiting through Jan 8, 2027."
  expect warnings(tab) == ["{first} 1 other waiting animal is in a sale group too."]
  wait(24h)
  send(tab, "12", "Went left")
  expect warnings(tab) == ["{first} 2 other waiting animals are in a sale group too."]
}

test "an entry that can't be read is warned of, and the others still count" {
  tab = start_at_the_gate()
  send(tab, "101")
  tab.store(:local, entry_key(tab, 2), "\{\"mov")
  send(tab, "102")
  expect warnings(tab) == ["1 entry couldn't be read, so the tally may be wrong."]
  expect in_pen(tab, 2) == "101 102"
  for _ in 0..2 { tab.click("Take back") }
  expect warnings(tab) == [] and in_pen(tab, 2) == "101"
}
