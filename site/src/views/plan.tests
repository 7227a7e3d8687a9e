import test_tabs { BrowserTab, css, wait }
import ../rules/fixtures { date, small_ranch }
import ../rules/group { Trucks }
import ../rules/herd { Herd }
import ../rules/ranch { Ranch }
import ./herd_steps { choose_csv }
import ./visit { enter, go_to, open_fresh, open_ranch }

with test_tabs

fn listed(tab: BrowserTab, sheet: Int, side: Str) -> List<Text> {
  tab.texts(css(".sheet:nth-child({sheet}) .{side} li"))
}

test "the sheets list each side's tags, and where that side leads" {
  tab = open_ranch("/passes")
  expect tab.texts(css("h1")) == ["2 passes through the gate"]
  expect tab.texts(css(".sheet hgroup p"))
    == ["Run the whole herd, 10 head", "Run pen 2, 4 head", "Load 2 head, 1,020 kg"]
  expect listed(tab, 1, "left") == ["103", "104", "105"]
  expect listed(tab, 1, "straight") == ["101", "102", "201", "301"]
  expect listed(tab, 1, "right") == ["202", "203", "302"]
  expect listed(tab, 2, "left") == ["201", "301"]
  expect listed(tab, 2, "straight") == ["101", "102"]
  expect tab.texts(css(".lane h3 small")) == ["3 head", "4 head", "3 head", "2 head", "2 head"]
  expect tab.texts(css(".destination")) == [
    "C Steers",
    "Pen 2, to wait for pass 2",
    "D The rest",
    "B Pairs for sale",
    "A Export steers",
  ]
  expect tab.texts(css(".sheet:nth-child(2) .shut")).size == 1 and tab.count(css(".shut")) == 1
  expect tab.texts(css(".calf")) == ["301", "302", "301"]
  expect tab.texts(css(".loading h2")) == ["Export steers, truck 1 of 1"]
  expect tab.texts(css(".loading li")) == ["101", "102"]
}

test "one list by ear tag says the same" {
  tab = open_ranch("/passes")
  tab.click("By ear tag")
  expect tab.texts(css(".sheet:nth-child(2) li"))
    == ["101 Straight", "102 Straight", "201 Left", "301 Left"]
  expect tab.texts(css(".sheet:nth-child(1) li"))[6] == "202 Right"
}

test "the handling is added up" {
  tab = open_ranch("/passes")
  expect tab.texts(css(".stats dt")) == ["Trips through the gate", "Handled once", "Handled twice"]
  expect tab.texts(css(".stats dd")) == ["14", "2 fewer than in listed order", "6 head", "4 head"]
}

test "every sheet has the day and one code, which changes with the plan" {
  tab = open_ranch("/passes")
  stamps = tab.texts(css(".stamp"))
  expect stamps.size == 3 and stamps.all(stamp => stamp == stamps[0])
  expect stamps[0].starts_with("For Jan 8, 2027 · Plan ")
  tab.click("Groups")
  tab.click("Edit Export steers")
  tab.click("Limit to truckloads")
  tab.click("Passes")
  expect tab.texts(css(".stamp"))[0] != stamps[0]
}

test "only the sheets are printed" {
  tab = open_ranch("/passes")
  expect tab.is_visible("Print the sheets") and tab.is_visible("Handled once")
  tab.set_printing(true)
  expect tab.is_visible("Pass 1 of 2")
  expect not tab.is_visible("Print the sheets") and not tab.is_visible("Handled once")
}

test "one group, or no herd, has no passes" {
  for ranch in [Ranch { ..small_ranch(), groups: [] }, Ranch { ..small_ranch(), herd: Herd() }] {
    tab = open_ranch("/passes", ranch)
    expect tab.is_visible("No passes are needed") and tab.count(css(".sheet")) == 0
  }
}

test "each truck has a loading list of its own" {
  var ranch = small_ranch()
  ranch.groups[0].trucks = Trucks { count: 3, head: 2 }
  tab = open_ranch("/passes", ranch)
  expect tab.texts(css(".loading hgroup")) == [
    "Export steers, truck 1 of 2 Load 2 head, 1,020 kg",
    "Export steers, truck 2 of 2 Load 1 head, 460 kg",
  ]
  expect tab.texts(css(".loading:last-child li")) == ["104"]
}

test "the keyboard can find out what the saving is measured against" {
  tab = open_ranch("/passes")
  tab.focus("By side")
  tab.press("shift+tab")
  wait(1s)
  expect tab.has_text(css("body"), "Against letting two groups out at each pass")
}

const eight_head = """
  tag,sex,born,kg,pregnancy,mother,medicine,treated,waiting_days
  101,steer,2024-01-01,520,,,,,
  102,steer,2024-01-01,500,,,,,
  103,steer,2024-01-01,530,,,Ivermectin,2027-01-05,42
  201,female,2020-10-01,430,empty,,,,
  202,female,2020-10-01,440,empty,,,,
  203,female,2020-10-01,410,pregnant,,,,
  301,bull,20/09/2026,90,,201,,,
  302,female,2026-09-20,85,,201,,,
  """

// This is README.md's example, which sets the sorting day so as to work on a later one. The
// last here is the cows' 30th birthday, soon after which a file with them can't be true.
test "a file of eight head becomes two passes and two loading lists, on the day or later" {
  set_time_limit(120s)
  tab = open_fresh("/herd", date(each("2027-01-08", "2027-02-17", "2050-10-01")))
  choose_csv(tab, eight_head)
  go_to(tab, "Groups")
  enter(tab, "Sorting day", "2027-01-08")
  expect tab.texts(css(".panel li")) == ["103 Waiting through Feb 16, 2027 F Growing steers"]
  tab.click("Plan the passes")
  expect tab.texts(css("h1")) == ["2 passes through the gate"]
  expect tab.texts(css(".stats dd"))[0] == "11"
  tab.set_printing(true)
  expect tab.texts(css(".lane")) == [
    "Left 3 head C Cows with calves 201 301 302",
    "Straight 3 head Pen 2, to wait for pass 2 103 202 203",
    "Right 2 head A Export steers 101 102",
    "Left 1 head D In calf 203",
    "Straight 1 head B Cull cows 202",
    "Right 1 head F Growing steers 103",
  ]
  expect tab.texts(css(".loading :is(hgroup, .tags)")) == [
    "Export steers, truck 1 of 1 Load 2 head, 1,020 kg",
    "101 102",
    "Cull cows, truck 1 of 1 Load 1 head, 440 kg",
    "202",
  ]
  expect tab.texts(css(".stamp")) == List.filled(4, Text("For Jan 8, 2027 · Plan 3CC72C"))
}
