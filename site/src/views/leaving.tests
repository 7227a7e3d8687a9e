// Leaving a stray where it stands.
import test_tabs { BrowserTab, css, open_tab }
import ../rules/fixtures { small_ranch }
import ../rules/tally { Entry }
import ./at_the_gate {
  go_to_pass, latest, record_unheard, send, start_at_the_gate, strays, verdicts,
}
import ./visit { go_to, saved, sheets }

with test_tabs

const with_203_left: List<Text> = [
  "A Export steers 2 head Ready",
  "B Pairs for sale 2 head Ready",
  "C Steers 4 head Ready Left here: 203, planned for D The rest",
  "D The rest 2 head, 1 short Ready",
]

// The letters of the groups that are ready.
fn ready(tab: BrowserTab) -> Text {
  go_to(tab, "Tally")
  tab.texts(css(".verdict:has(.success) .ear-tag")).join("")
}

fn leave(tab: BrowserTab, tag: Str) {
  go_to(tab, "Tally")
  tab.click("Leave it there: {tag}")
}

fn expect_refusal(tab: BrowserTab, tag: Str, why: Str) {
  before = (verdicts(tab), strays(tab), latest(tab))
  leave(tab, tag)
  expect tab.has_text(css(".toast"), "Nothing was recorded. {why}")
  expect (verdicts(tab), strays(tab), latest(tab)) == before
}

// Each pass's sheet is followed, but for the slips that are listed for it.
fn sorted_with(slips: [List<(Text, Text)>]) -> BrowserTab {
  tab = start_at_the_gate()
  for at, in_pass in slips {
    go_to_pass(tab, at + 1)
    for (tag, side) in in_pass { send(tab, tag, "Went {side}") }
    tab.click("The rest went as listed")
  }

  tab
}

fn with_203_among_the_steers() -> BrowserTab { sorted_with([[("203", "left")], []]) }

test "a stray that's left counts in the group that it stands in, until Take back" {
  set_time_limit(120s)
  tab = with_203_among_the_steers()
  expect ready(tab) == "AB"
  leave(tab, "203")
  expect verdicts(tab) == with_203_left and strays(tab) == []
  expect latest(tab) == "Latest entry: 203 was left in Steers."
  tab.click("Take back")
  expect strays(tab) == ["203 Steers D The rest"] and ready(tab) == "AB"
  expect tab.count(css(".left-here")) == 0
}

test "it's left in another tab, after a reload, on paper and in the download, but not on a sheet" {
  set_time_limit(120s)
  tab = with_203_among_the_steers()
  second = open_tab("/tally")
  before = sheets(tab)
  leave(tab, "203")
  expect verdicts(second) == with_203_left
  tab.reload()
  tab.set_printing(true)
  expect tab.texts(css(".groups > li")) == with_203_left
  tab.set_printing(false)
  tab.click("Download the tally")
  expect tab.downloads()[0].text().lines().has("203,Steers,Steers")
  tab.click("Finish sorting")
  expect tab.texts(css("dialog p"))
    == ["The tally has 0 strays, 0 missing and 0 others still in pens. Finishing clears it."]
  tab.click("Cancel")
  expect sheets(tab) == before and tab.texts(css(".lane.right li")).has("203")
  expect tab.texts(css(".stamp"))[0].ends_with("Plan 67DD41") and saved(tab) == small_ranch()
}

test "a later entry ends it, even in the same place, and the call still follows the sheet" {
  set_time_limit(120s)
  tab = with_203_among_the_steers()
  leave(tab, "203")
  go_to_pass(tab, 1)
  send(tab, "203", "Went left")
  expect strays(tab) == ["203 Steers D The rest"] and ready(tab) == "AB"
  tab.click("Take back")
  expect verdicts(tab) == with_203_left
  go_to_pass(tab, 1)
  tab.type("Ear tag", "203")
  expect tab.texts(css(".call b")) == ["Right"]
  tab.click("Next")
  expect verdicts(tab)[2..] == ["C Steers 3 head Ready", "D The rest 3 head Ready"]
}

test "one that's in a pen, held aside or missing can only be put right" {
  set_time_limit(120s)
  tab = start_at_the_gate()
  send(tab, "105", "Went straight")
  send(tab, "104", "Held aside")
  tab.click("The rest are missing")
  go_to(tab, "Tally")
  expect tab.texts(css("tbody button")) == List.filled(10, Text("Put right"))
}

test "it's refused while the browser is full, and several are named by tag" {
  set_time_limit(120s)
  tab = sorted_with([[("103", "right"), ("105", "right")]])
  leave(tab, "105")
  expect ready(tab) == ""
  tab.set_storage_full(true)
  expect_refusal(tab, "103", "This browser can't save it, so a reload would lose it.")
  expect strays(tab) == ["103 The rest C Steers"]
  tab.set_storage_full(false)
  leave(tab, "103")
  expect verdicts(tab)[2..] == [
    "C Steers 1 head, 2 short Ready",
    "D The rest 5 head Ready Left here: 103, planned for C Steers Left here: 105, planned for C Steers",
  ]
}

test "one can be left out of a sale, and another in one whose clauses it doesn't fit" {
  set_time_limit(120s)
  tab = sorted_with([[("101", "left"), ("105", "straight")], [("105", "left")]])
  expect ready(tab) == "D"
  for tag in ["101", "105"] { leave(tab, tag) }
  expect verdicts(tab) == [
    "A Export steers 1 head, 1 short Ready",
    "B Pairs for sale 3 head Ready Left here: 105, planned for C Steers",
    "C Steers 3 head, 1 short Ready Left here: 101, planned for A Export steers",
    "D The rest 3 head Ready",
  ]
}

test "a stray can't be left in a group with trucks, even when there's room" {
  set_time_limit(120s)
  tab = sorted_with([[("104", "straight")], [("104", "straight")]])
  why = "Export steers is limited to truckloads, and 104 is on none of its loading lists."
  expect_refusal(tab, "104", why)
  expect ready(tab) == "BD"
  go_to_pass(tab, 2)
  send(tab, "101", "Held aside")
  expect_refusal(tab, "104", why)
  tab.reload()  // The refusal's toast is over the buttons.
  for tag in ["101", "104"] { tab.click("Put right {tag}") }
  expect verdicts(tab) == [
    "A Export steers 2 head Ready",
    "B Pairs for sale 2 head Ready",
    "C Steers 3 head Ready",
    "D The rest 3 head Ready",
  ]
}

test "one that an earlier entry left in a group with trucks is a stray again" {
  set_time_limit(120s)
  tab = sorted_with([[], []])
  record_unheard(tab, 3, Entry { ..Entry.of("104", :group(0)), left_there: "104" })
  tab.reload()
  expect strays(tab) == ["104 Export steers C Steers"] and ready(tab) == "BD"
  expect tab.count(css(".left-here")) == 0
}

test "a waiting animal can't be left in a sale group, and nor can its mother" {
  set_time_limit(120s)
  tab = sorted_with([[], [("103", "straight"), ("202", "left"), ("302", "left")]])
  (tag, why) = each(
    ("103", "103 is in its waiting period, so it"),
    ("302", "302 is in its waiting period, so it"),
    ("202", "302 is in its waiting period, so 202"),
  )
  expect_refusal(tab, tag, "{why} can't be left in a group that's for sale.")
  expect ready(tab) == "" and tab.count(css(".tally-notice")) == 1
}

test "half of a pair can't be left" {
  set_time_limit(120s)
  tag = each("202", "302")
  tab = sorted_with([[(tag, "left")], []])
  expect_refusal(tab, tag, "Calf 302 has to be with its mother 202. Bring them together first.")
  expect ready(tab) == "AB"
}

test "a whole pair can be left, and the cow is a stray again if her calf is taken away" {
  set_time_limit(120s)
  tab = sorted_with([[("202", "left"), ("302", "left")], []])
  leave(tab, "202")
  expect ready(tab) == "AB"
  leave(tab, "302")
  expect ready(tab) == "ABCD"
  go_to_pass(tab, 1)
  send(tab, "302")
  expect strays(tab) == ["202 Steers D The rest Her calf 302 is in The rest."]
    and ready(tab) == "AB"
}

test "a press doesn't undo or repeat what another tab has just recorded of that animal" {
  set_time_limit(120s)
  tab = with_203_among_the_steers()
  go_to(tab, "Tally")
  (entry, said) = each(
    (Entry.of("203", :group(3)), "203 is in The rest"),
    (Entry.of("203", :group(1)), "203 is in Pairs for sale"),
    (Entry { ..Entry.of("203", :group(2)), left_there: "203" }, "203 was left in Steers"),
  )
  record_unheard(tab, 4, entry)
  tab.click("Leave it there: 203")
  expect tab.has_text(
    css(".toast"),
    "Nothing was recorded. 203 is no longer a stray in that group.",
  )
  expect latest(tab) == "Latest entry: {said}."
}

test "a calf that's alone in a group with trucks is refused for the trucks" {
  set_time_limit(120s)
  tab = sorted_with([[], [("301", "straight")]])
  why = "Export steers is limited to truckloads, and 301 is on none of its loading lists."
  expect_refusal(tab, "301", why)
  expect not tab.has_text(css(".toast"), "mother") and ready(tab) == "CD"
}
