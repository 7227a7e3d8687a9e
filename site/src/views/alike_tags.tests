import test_tabs { BrowserTab, css, role }
import ../rules/fixtures { calf, cow, dosed, herd_of, small_ranch, steer }
import ../rules/ranch { Ranch }
import ./herd_steps { choose_csv, csv_of, retag, type_dose }
import ./visit { go_to, open_ranch, save_unheard, saved }
import ../rules/animal { Animal }

with test_tabs

fn add_steer(tab: BrowserTab, tag: Str) {
  tab.click("Add an animal")
  tab.type("Ear tag", tag)
  tab.type("Sex", "Steer")
  tab.type("Born", "2024-10-01")
  tab.type("Weight in kg", "480")
  tab.click("Save")
}

fn alike(one: Str, other: Str) -> Text {
  "The tags {one} and {other} are alike. Spell one animal's tag one way, or retag one of the two."
}

type WayIn = file | new_animal | new_tag

test "no file or form brings in a second spelling of a tag, and the refusal names both" {
  set_time_limit(120s)
  (one, other) =
    each(("007", "7"), ("UY 7", "UY7"), ("UY-7", "UY007"), ("858 000012345678", "858000012345678"))
  ranch = Ranch { ..small_ranch(), herd: herd_of([steer(one, 480), steer("8", 400)]) }
  tab = open_ranch("/herd", ranch)
  match each(WayIn.all) {
    :file => choose_csv(tab, csv_of([
      "{one},steer,2024-10-01,480,,,,,",
      "{other},steer,2024-10-01,480,,,Ivermectin,2027-01-05,42",
    ]))
    :new_animal => add_steer(tab, other)
    :new_tag => retag(tab, "8", other)
  }

  expect saved(tab) == ranch
  expect tab.texts(css("dialog :is(li, .alert)")) == [alike(one, other)]
}

test "an animal can take another spelling of its own tag, but not of another's" {
  mother = dosed(cow("007", 430), "2027-01-05", 42)
  herd = herd_of([mother, calf("301", 90, "007"), steer("8", 400)])
  tab = open_ranch("/herd", Ranch { ..small_ranch(), herd })
  expect tab.texts(css("tbody strong")) == ["007", "8", "301"]
  retag(tab, "8", "07")
  expect tab.texts(css("dialog .alert")) == [alike("007", "07")]
  tab.click("Cancel")
  retag(tab, "007", "7")
  expect saved(tab).herd
    == herd_of([Animal { ..mother, tag: "7" }, calf("301", 90, "7"), steer("8", 400)])
}

test "a form is refused for a spelling that its tab hasn't heard of" {
  tab = open_ranch("/herd")
  ranch = Ranch { ..small_ranch(), herd: herd_of([steer("007", 480)]) }
  save_unheard(tab, ranch)
  add_steer(tab, "7")
  expect tab.texts(css("dialog .alert")) == [alike("007", "7")] and saved(tab) == ranch
}

// The page wrote this before it knew of alike tags.
const older_save = """
  \{"day":"2027-01-08","herd":\{"animals":\{
  "007":\{"tag":"007","sex":"steer","born":"2024-10-01","kg":480,"pregnancy":"untested",
  "treatments":[]},
  "7":\{"tag":"7","sex":"steer","born":"2024-10-01","kg":480,"pregnancy":"untested",
  "treatments":[\{"medicine":"Ivermectin","given":"2027-01-05","waiting_days":42}]}}},
  "groups":[\{"id":0,"name":"Sale steers","is_sale":true,"clauses":[\{"sex":"steer"}],
  "trucks":\{"count":1,"head":36,"kg":17000,"priority":"heaviest"}}],
  "rest_name":"The rest","is_sample":false}
  """

const warning =
  "The tags 007 and 7 are alike. If they're one animal, it could be sold while it's waiting."

fn open_older_save(path: Str) -> BrowserTab {
  tab = open_ranch(path)
  tab.store(:local, "ranch", older_save)
  tab.reload()
  tab
}

test "an older save with alike tags opens, and warns on every screen until one is removed" {
  tab = open_older_save("/")
  expect tab.texts(css("h1")) == ["2 head in 2 groups"]
  for screen in ["Groups", "Passes", "At the gate", "Herd"] {
    go_to(tab, screen)
    expect tab.has_text(css(".alike-notice"), warning)
  }

  for target in ["Select 007", "Remove", "Groups"] { tab.click(target) }
  expect tab.count(css(".alike-notice")) == 0
  expect tab.texts(css(".panel li strong")) == ["7"]
  expect tab.texts(css(".reason")) == ["Waiting through Feb 16, 2027"]
}

test "the pass's sheet and the loading list are printed with the warning" {
  tab = open_older_save("/passes")
  tab.set_printing(true)
  expect tab.count(css(".sheet")) == 2 and tab.texts(css(".caution")) == [warning, warning]
}

test "animals with alike tags can be treated and retagged, but not given a third spelling" {
  tab = open_older_save("/herd")
  for target in each(["Select 007", "Treat"], [role(:button, "007"), "Add a treatment"]) {
    tab.click(target)
  }

  type_dose(tab, "60")
  tab.press("enter")
  expect saved(tab).herd.animals["007"].treatments.size == 1
  retag(tab, "007", "07")
  expect tab.texts(css("dialog .alert")) == [alike("7", "07")]
  tab.click("Cancel")
  retag(tab, "007", "8")
  expect saved(tab).herd.animals.keys() == ["8", "7"] and tab.count(css(".alike-notice")) == 0
}

test "with many pairs, the first is named and the others are counted" {
  (others, counted): (List<Text>, Text) = each(
    (["A-1", "B1"], ""),
    (["A-1", "A1"], " 1 other pair is alike too."),
    (["A-1", "A1", "A 01"], " 3 other pairs are alike too."),
  )
  herd = herd_of((others + ["7", "007"]).map(tag => steer(tag, 400)))
  tab = open_ranch("/", Ranch { ..small_ranch(), herd })
  expect tab.texts(css(".alike-notice"))[0].cut_text(" Under Herd").0 == "{warning}{counted}"
}
