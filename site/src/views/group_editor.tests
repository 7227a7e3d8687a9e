import test_tabs { BrowserTab, css, open_tab, role }
import ../rules/clause { Clause }
import ./visit { enter, open_ranch, saved }

with test_tabs

fn editing(name: Str) -> BrowserTab {
  tab = open_ranch("/")
  tab.click("Edit {name}")
  tab
}

fn heads(tab: BrowserTab) -> Text {
  tab.texts(css(".tally strong")).join(" ").replace(" head", "")
}

fn add_clause(tab: BrowserTab, topic: Str) {
  tab.click("Add a clause")
  tab.click(role(:menuitem, topic))
}

test "a changed limit moves animals at once, and outlasts a reload" {
  tab = editing("Export steers")
  enter(tab, "Kilos", "510")
  expect heads(tab) == "1 2 4 3"
  tab.type("Weight is", "under")
  tab.reload()
  expect tab.texts(css(".clause"))[1] == "Under 510 kg"
  expect tab.texts(css(".tally small"))[0] == "960 kg"
}

test "a limit that isn't a weight, or a blank name, changes nothing" {
  tab = editing("Export steers")
  for wrong in ["", "0", "heavy", "9999"] { enter(tab, "Kilos", wrong) }
  enter(tab, "Name", "  ")
  expect tab.texts(css(".clause"))[1] == "450 kg or more"
  expect tab.value("Name") == "Export steers" and tab.is_disabled("Undo")
}

test "a held pair joins the group only while it isn't for sale" {
  tab = editing("Pairs for sale")
  tab.click(role(:switch, "For sale"))
  expect heads(tab) == "2 4 3 1"
  tab.click(role(:switch, "For sale"))
  expect heads(tab) == "2 2 3 3"
}

test "each of the trucks' fields changes the load" {
  tab = editing("Export steers")
  enter(tab, "Trucks", "3")
  expect tab.texts(css(".trucks li"))
    == ["2 of 2 head · 1,020 of 1,200 kg", "1 of 2 head · 460 of 1,200 kg", "1 truck empty"]
  enter(tab, "Trucks", "1")
  enter(tab, "Head on each", "5")
  enter(tab, "Kilos on each", "1000")
  expect tab.texts(css(".trucks li")) == ["2 of 5 head · 980 of 1,000 kg"]
  tab.type("Who boards", "lightest")
  expect tab.texts(css(".trucks li")) == ["2 of 5 head · 960 of 1,000 kg"]
  tab.click("Limit to truckloads")
  expect heads(tab) == "3 2 2 3"
}

test "a new group is built from each kind of clause" {
  tab = open_ranch("/")
  tab.click("Add a group")
  enter(tab, "Name", "Breeders")
  expect heads(tab) == "2 2 3 3 0"
  for topic in ["Sex", "Age", "Pregnancy", "Calf at foot", "Treatment", "Waiting period"] {
    add_clause(tab, topic)
  }

  enter(tab, "Months", "60")
  enter(tab, "Days", "30")
  tab.type(css("[aria-label='Calf at foot']"), "no")
  tab.type(css("[aria-label='Waiting period']"), "no")
  expect tab.texts(css(".open .clause")).join(", ")
    == "Female, 60 months or older, Pregnant, No calf at foot, Not treated in the last 30 days, "
      + "Clear of waiting periods"
  expect heads(tab) == "2 2 3 1 2" and tab.is_visible("Breeders")
}

test "a double click removes only one clause" {
  tab = editing("Export steers")
  tab.double_click("Remove Steer")
  expect tab.texts(css(".open .clause")) == ["450 kg or more"]
}

test "a group that's moved up chooses first" {
  tab = open_ranch("/")
  tab.focus(css(".rule-list > li:nth-child(3) > button"))
  for key in ["space", "up", "up", "space"] { tab.press(key) }
  expect tab.texts(css(".group h2"))[0] == "Steers" and heads(tab) == "5 0 2 3"
}

test "a deleted group comes back with Undo, and goes again with Redo" {
  tab = editing("Export steers")
  tab.click("Delete group")
  expect heads(tab) == "2 5 3"
  tab.press("control+z")
  expect heads(tab) == "2 2 3 3"
  tab.click("Redo")
  expect heads(tab) == "2 5 3"
}

test "two tabs keep each other's changes, and Undo can't erase the other's" {
  first = editing("The rest")
  enter(first, "Name", "Home paddock")
  second = open_tab("/")
  second.click("Edit Steers")
  enter(second, "Name", "Stores")
  expect first.texts(css(".group h2"))[2..] == ["Stores", "Home paddock"]
  expect first.is_disabled("Undo") and not second.is_disabled("Undo")
}

// The claims say what a saved clause means. This says that it's the one whose words were picked.
test "each choice saves the clause that its words say, and the card reads it back" {
  choices: List<(Text, Text, Text, Clause, Text)> = [
    ("Sex", "Sex", "Bull", :sex(:bull), "Bull"),
    ("Sex", "Sex", "Steer", :sex(:steer), "Steer"),
    ("Weight", "Weight is", "at least", :weight(:at_least, 400), "400 kg or more"),
    ("Age", "Age is", "under", :age(:under, 24), "Under 24 months"),
    ("Pregnancy", "Pregnancy", "Empty", :pregnancy(:empty), "Empty"),
    ("Pregnancy", "Pregnancy", "Not tested", :pregnancy(:untested), "No pregnancy test"),
    ("Calf at foot", "Calf at foot", "Has none", :has_calf(false), "No calf at foot"),
    ("Treatment", "Treatment", "In the last", :treated(true, 90), "Treated in the last 90 days"),
    ("Waiting period", "Waiting period", "Clear", :waiting(false), "Clear of waiting periods"),
  ]
  (topic, field, words, clause, on_card) = choices[each(0..choices.size)]
  tab = open_ranch("/")
  tab.click("Add a group")
  add_clause(tab, topic)
  tab.type(css("select[aria-label='{field}']"), words)
  expect saved(tab).groups[3].clauses == [clause] and tab.texts(css(".open .clause")) == [on_card]
}

test "each boarding order saves the one that its words say" {
  tab = editing("Export steers")
  picked = ["Lightest first", "Oldest first", "Youngest first", "Heaviest first"].map(words => {
    tab.type("Who boards", words)
    saved(tab).groups[0].trucks?.priority.name else ""
  })

  expect picked == ["lightest", "oldest", "youngest", "heaviest"]
}

test "Undo takes back the last fifty changes, and no more" {
  set_time_limit(120s)
  tab = editing("The rest")
  for number in 1..=51 { enter(tab, "Name", "Lot {number}") }
  for number in reverse 1..=50 {
    tab.click("Undo")
    expect saved(tab).rest_name == "Lot {number}"
  }

  expect tab.is_disabled("Undo") and tab.texts(css(".group h2")).last() == "Lot 1"
}
