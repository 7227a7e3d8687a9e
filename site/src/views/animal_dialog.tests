import test_tabs { BrowserTab, css, open_tab, role }
import ../rules/fixtures { calf, cow, dosed, herd_of, small_ranch }
import ../rules/ranch { Ranch }
import ./herd_steps { choose_csv, csv_of, retag, reweigh, table_rows, type_dose }
import ./visit { open_ranch, saved }

with test_tabs

fn opening(tag: Str) -> BrowserTab {
  tab = open_ranch("/herd")
  tab.click(role(:button, tag))
  tab
}

fn row(tab: BrowserTab, tag: Str) -> Text {
  table_rows(tab).filter(text => text.starts_with("{tag} ")).join("")
}

fn problem(tab: BrowserTab) -> Text { tab.texts(css("dialog .alert")).join("") }

fn add_treatment(tab: BrowserTab, given: Str, days: Str) {
  tab.click("Add a treatment")
  type_dose(tab, days, given: given)
  tab.click("Save")
}

test "an animal's dialog says how it was sorted" {
  expect opening("104").texts(css(".story p"))
    == ["No room on the trucks for Export steers.", "Goes left in pass 1."]
  expect opening("302").texts(css(".story p")) == [
    "Goes with its mother, 202.",
    "Held back from Pairs for sale by medicine.",
    "Goes right in pass 1.",
  ]
  tab = open_ranch("/")
  tab.click(css(".dot[data-tip^='201']"))
  expect tab.texts(css(".story p")) == ["Goes straight in pass 1, then left in pass 2."]
}

test "a new calf joins its mother, once she's named rightly" {
  tab = open_ranch("/herd")
  tab.click("Add an animal")
  tab.type("Ear tag", " c7 ")
  tab.type("Born", "2026-12-01")
  tab.type("Weight in kg", "55")
  tab.type("Mother's tag, if unweaned", "999")
  tab.click("Save")
  expect problem(tab) == "The mother of calf C7, 999, isn't in the herd."
  tab.type("Mother's tag, if unweaned", "203")
  tab.click("Save")
  expect row(tab, "C7") == "C7 Calf 1 55 203 B Pairs for sale"
  expect row(tab, "203") == "203 Cow 75 410 Pregnant B Pairs for sale"
}

test "a treatment takes a steer off the truck, and the next one gets his place" {
  tab = opening("101")
  add_treatment(tab, "2027-01-07", "42")
  expect row(tab, "101") == "101 Steer 28 520 Feb 18, 2027 C Steers"
  expect row(tab, "104") == "104 Steer 28 460 A Export steers"
}

test "a treatment that's half filled in, or in the wrong century, isn't saved or dropped" {
  tab = opening("101")
  add_treatment(tab, "1927-01-07", "")
  expect tab.is_visible("Save") and tab.is_disabled("Undo")
  tab.type("Waiting days", "42")
  tab.click("Save")
  expect problem(tab) == "101 can't have been treated before it was born."
}

test "a new weight keeps the treatments, and a removed treatment frees the animal" {
  tab = open_ranch("/herd")
  reweigh(tab, "103", 535)
  expect row(tab, "103") == "103 Steer 28 535 Jan 29, 2027 C Steers"
  tab.click(role(:button, "103"))
  tab.click("Remove treatment 1")
  tab.click("Save")
  expect row(tab, "103") == "103 Steer 28 535 A Export steers"
}

test "a tag that's taken is refused, and Cancel forgets what was typed" {
  tab = open_ranch("/herd")
  retag(tab, "101", "102")
  expect problem(tab) == "Two animals have the tag 102."
  tab.click("Cancel")
  tab.click(role(:button, "101"))
  expect tab.value("Ear tag") == "101" and problem(tab) == ""
}

test "an open form can't wipe out a treatment from another tab" {
  first = opening("101")
  second = open_tab("/herd")
  second.click(role(:button, "101"))
  add_treatment(second, "2027-01-07", "42")
  first.click("Save")
  expect problem(first).starts_with("This record has changed")
  expect row(second, "101") == "101 Steer 28 520 Feb 18, 2027 C Steers"
}

test "saving a record as it stands changes nothing" {
  tab = opening(each("103", "203", "302"))
  tab.click("Save")
  expect not tab.is_visible("Save") and tab.is_disabled("Undo")
}

test "only cows are suggested as a mother" {
  tab = opening("302")
  tab.type("Mother's tag, if unweaned", "01")
  expect tab.texts(css("[role=listbox] [role=option]")) == ["201"]
  tab.click(css("[role=listbox] [role=option]"))
  tab.click("Save")
  expect row(tab, "302") == "302 Calf 3 100 201 Jan 15, 2027 D The rest"
}

// The claims on the herd's edits begin at the record that the form hands them.
test "a new tag keeps all of a cow's treatments, her calf and the rest of her record" {
  mother = dosed(dosed(dosed(cow("1", 420), "2026-11-01", 122), "2026-12-20", 0), "2027-01-02", 7)
  herd =
    herd_of([Animal { ..mother, pregnancy: :empty }, dosed(calf("2", 90, "1"), "2027-01-01", 9)])
  tab = open_ranch("/herd", Ranch { ..small_ranch(), herd })
  retag(tab, "1", "7")
  expect saved(tab).herd.animals.values() == [
    Animal { ..mother, tag: "7", pregnancy: :empty },
    dosed(calf("2", 90, "7"), "2027-01-01", 9),
  ]
  expect row(tab, "7") == "7 Cow 75 420 Empty Mar 3, 2027 D The rest"
}

type Entry = edited_record | new_calf | file

test "no form or file makes a calf as old as its mother, and a younger one is accepted" {
  set_time_limit(120s)
  (calf_born, cow_born) = each(
    ("2020-09-30", "2020-10-01"),
    ("2020-10-01", "2020-10-01"),
    ("2020-10-02", "2020-10-01"),
    ("2026-09-20", "2026-09-19"),
    ("2026-09-20", "2026-09-20"),
    ("2026-09-20", "2026-09-21"),
  )
  tab = open_ranch("/herd")
  match each(Entry.all) {
    :edited_record => {
      (tag, born) = if cow_born == "2020-10-01" { ("301", calf_born) } else { ("201", cow_born) }
      tab.click(role(:button, tag))
      tab.type("Born", born)
      tab.click("Save")
    }
    :new_calf => {
      tab.click(role(:button, "203"))
      tab.type("Born", cow_born)
      for target in ["Save", "Add an animal"] { tab.click(target) }
      tab.type("Ear tag", "303")
      tab.type("Born", calf_born)
      tab.type("Weight in kg", "55")
      tab.type("Mother's tag, if unweaned", "203")
      tab.click("Save")
    }
    :file => {
      file = csv_of(["1,cow,{cow_born},430,,,,,", "2,bull,{calf_born},90,,1,,,"])
      choose_csv(tab, file, way: :drop)
    }
  }

  expect tab.has_text(css("body"), "younger than its mother") == (calf_born <= cow_born)
  animals = saved(tab).herd.animals
  for _, animal in animals {
    if animal.mother is some(mother) { expect animal.born > animals[mother].born }
  }
}
