import test_tabs { BrowserTab, css, wait }
import ../rules/fixtures { small_ranch }
import ../rules/group { Trucks }
import ../rules/herd { Herd }
import ../rules/ranch { Ranch }
import ./visit { open_ranch }

with test_tabs

fn listed(tab: BrowserTab, sheet: Int, side: Str) -> List<Text> {
  tab.texts(css(".sheet:nth-child({sheet}) .{side} li"))
}

test "the sheets list each side's tags, and where that side leads" {
  tab = open_ranch("/passes")
  expect tab.texts(css("h1")) == ["2 passes through the gate"]
  expect tab.texts(css(".sheet hgroup p"))
    == ["Run the whole herd, 10 head", "Run pen 2, 4 head", "Load 2 head, 1,020 kg"]
  expect listed(tab, 1, "left") == ["103", "104", "105"]
  expect listed(tab, 1, "straight") == ["101", "102", "201", "301"]
  expect listed(tab, 1, "right") == ["202", "203", "302"]
  expect listed(tab, 2, "left") == ["201", "301"]
  expect listed(tab, 2, "straight") == ["101", "102"]
  expect tab.texts(css(".lane h3 small")) == ["3 head", "4 head", "3 head", "2 head", "2 head"]
  expect tab.texts(css(".destination")) == [
    "C Steers",
    "Pen 2, to wait for pass 2",
    "D The rest",
    "B Pairs for sale",
    "A Export steers",
  ]
  expect tab.texts(css(".sheet:nth-child(2) .shut")).size == 1 and tab.count(css(".shut")) == 1
  expect tab.texts(css(".calf")) == ["301", "302", "301"]
  expect tab.texts(css(".loading h2")) == ["Export steers, truck 1 of 1"]
  expect tab.texts(css(".loading li")) == ["101", "102"]
}

test "one list by ear tag says the same" {
  tab = open_ranch("/passes")
  tab.click("By ear tag")
  expect tab.texts(css(".sheet:nth-child(2) li"))
    == ["101 Straight", "102 Straight", "201 Left", "301 Left"]
  expect tab.texts(css(".sheet:nth-child(1) li"))[6] == "202 Right"
}

test "the handling is added up" {
  tab = open_ranch("/passes")
  expect tab.texts(css(".stats dt")) == ["Trips through the gate", "Handled once", "Handled twice"]
  expect tab.texts(css(".stats dd")) == ["14", "2 fewer than in listed order", "6 head", "4 head"]
}

test "every sheet has the day and one code, which changes with the plan" {
  tab = open_ranch("/passes")
  stamps = tab.texts(css(".stamp"))
  expect stamps.size == 3 and stamps.all(stamp => stamp == stamps[0])
  expect stamps[0].starts_with("For Jan 8, 2027 · Plan ")
  tab.click("Groups")
  tab.click("Edit Export steers")
  tab.click("Limit to truckloads")
  tab.click("Passes")
  expect tab.texts(css(".stamp"))[0] != stamps[0]
}

test "only the sheets are printed" {
  tab = open_ranch("/passes")
  expect tab.is_visible("Print the sheets") and tab.is_visible("Handled once")
  tab.set_printing(true)
  expect tab.is_visible("Pass 1 of 2")
  expect not tab.is_visible("Print the sheets") and not tab.is_visible("Handled once")
}

test "one group, or no herd, has no passes" {
  for ranch in [Ranch { ..small_ranch(), groups: [] }, Ranch { ..small_ranch(), herd: Herd() }] {
    tab = open_ranch("/passes", ranch)
    expect tab.is_visible("No passes are needed") and tab.count(css(".sheet")) == 0
  }
}

test "each truck has a loading list of its own" {
  var ranch = small_ranch()
  ranch.groups[0].trucks = Trucks { count: 3, head: 2 }
  tab = open_ranch("/passes", ranch)
  expect tab.texts(css(".loading hgroup")) == [
    "Export steers, truck 1 of 2 Load 2 head, 1,020 kg",
    "Export steers, truck 2 of 2 Load 1 head, 460 kg",
  ]
  expect tab.texts(css(".loading:last-child li")) == ["104"]
}

test "the keyboard can find out what the saving is measured against" {
  tab = open_ranch("/passes")
  tab.focus("By side")
  tab.press("shift+tab")
  wait(1s)
  expect tab.has_text(css("body"), "Against letting two groups out at each pass")
}
