import random
import test_tabs { BrowserTab, css }
import ../rules/fixtures { herd_of, small_ranch, steer }
import ../rules/ranch { Ranch }
import ./herd_steps { record_dose, retag, table_rows, treated, type_dose }
import ./visit { go_to, open_ranch, save_unheard, saved, start_unheard }

with test_tabs

fn with_ticks(tags: [Str]) -> BrowserTab {
  tab = open_ranch("/herd")
  for tag in tags { tab.click("Select {tag}") }
  tab
}

fn group_letters(tab: BrowserTab) -> Text { tab.texts(css("tbody .ear-tag")).join("") }

test "treating several holds them all, and a mother's calf with her" {
  tab = with_ticks(["101", "201"])
  expect group_letters(tab) == "AACCCBDDBD"
  tab.click("Treat")
  type_dose(tab, "60", given: "2021-01-08")
  tab.click("Record it")
  expect tab.is_visible("101 can't have been treated before it was born.")
  tab.type("Given on", "2027-01-08")
  tab.double_click("Record it")
  expect group_letters(tab) == "CACACDDDDD"
  expect tab.is_visible("Recorded Fluazuron for 2 animals.") and not tab.is_visible("Treat")
  tab.click("Undo")
  expect group_letters(tab) == "AACCCBDDBD" and tab.is_disabled("Undo")
}

test "a weaned calf is sorted by itself" {
  tab = with_ticks(["101"])
  expect tab.is_disabled("Wean")
  tab.click("Select 301")
  tab.click("Wean")
  expect tab.is_visible("Weaned 1 calf.") and group_letters(tab) == "AACCCDDDDD"
}

test "a mother is only removed with her calf" {
  tab = with_ticks(["201"])
  tab.click("Remove")
  expect tab.has_text(css(".toast"), "without its mother") and group_letters(tab).size == 10
  tab.click("Select 301")
  tab.click("Remove")
  expect tab.texts(css("h1")) == ["8 head, 3,340 kg"]
}

fn count(tab: BrowserTab) -> Text { tab.texts(css(".tick-bar > p")).join("") }

fn ticked_rows(tab: BrowserTab) -> List<Text> { tab.texts(css("tbody tr:has(:checked) strong")) }

fn find_and_tick(tab: BrowserTab, tag: Str) {
  tab.type("Search", tag)
  tab.click("Select {tag}")
}

test "a dose reaches animals that were found by separate searches" {
  tab = open_ranch("/herd")
  for tag in ["101", "102"] { find_and_tick(tab, tag) }
  expect count(tab) == "2 ticked, 1 out of sight"
  tab.click("Treat")
  expect tab.texts(css("dialog :is(h2, .named)")) == ["Treat 2 animals", "101, 102"]
  record_dose(tab)
  expect count(tab) == "0 ticked"
  tab.type("Search", "")
  expect table_rows(tab)[..2]
    == ["101 Steer 28 520 Feb 5, 2027 C Steers", "102 Steer 28 500 Feb 5, 2027 C Steers"]
  expect group_letters(tab) == "CCCACBDDBD" and tab.count(css("tbody :checked")) == 0
}

test "Remove takes one that a filter hides, and clearing reaches one that a search hides" {
  tab = with_ticks(["105"])
  for target in ["Filter by Kind", "Cow"] { tab.click(target) }
  tab.press("escape")
  for target in ["Select 203", "Remove"] { tab.click(target) }
  expect tab.texts(css("h1")) == ["8 head, 3,070 kg"]
  for target in ["Reset", "Select 101"] { tab.click(target) }
  tab.type("Search", "202")
  tab.click("Clear selection")
  tab.type("Search", "")
  expect tab.count(css("tbody :checked")) == 0 and not tab.is_visible("Treat")
}

test "whatever comes between, a dose reaches just the animals that were ticked" {
  set_time_limit(120s)
  var rng = random.new(u64(each(0..16))), ticked = Set<Text>()
  tab = open_ranch("/herd?page_size=4")
  for _ in 0..10 {
    shown = tab.texts(css("tbody strong"))
    tag = shown.get(rng.below(max(shown.size, 1)))
    match rng.below(9) {
      0 => tab.type("Search", ["", "10", "20", "cow", "nobody"][rng.below(5)])
      1 => {
        tab.click(css("[aria-label^='Filter by Kind']"))
        tab.click(["Cow", "Steer"][rng.below(2)])
        tab.press("escape")
      }
      2 => tab.click("Kilos")
      3 => if not shown.is_empty() and tab.is_enabled("Next page") { tab.click("Next page") }
      4 => if tag is some(was) {
        retag(tab, was, "9{was}")
        if ticked.swap_remove(was) { ticked.add("9{was}") }
      }
      else => if tag is some(clicked) {
        tab.click("Select {clicked}")
        if not ticked.swap_remove(clicked) { ticked.add(clicked) }
      }
    }

    expect ticked_rows(tab) == tab.texts(css("tbody strong")).filter(other => ticked.has(other))
    expect count(tab).starts_with("{ticked.size} ticked")
  }

  expect tab.is_visible("Treat") == not ticked.is_empty()
  if ticked.is_empty() { return }
  tab.click("Treat")
  record_dose(tab)
  expect treated(saved(tab)) == ticked.keys().sorted()
}

test "Wean takes a calf that's out of sight" {
  tab = with_ticks(["301"])
  tab.type("Search", "nobody")
  tab.click("Wean")
  expect saved(tab).herd == small_ranch().herd.weaning(Set.of([Text("301")]))
}

test "a run, a page or every match is added to the ticks, and leaving the screen clears them" {
  tab = open_ranch("/herd?page_size=4")
  tab.click("Select 102")
  tab.key_down("shift")
  tab.click("Select 104")
  tab.key_up("shift")
  expect ticked_rows(tab) == ["102", "103", "104"]
  for target in ["Next page", "Select all rows shown"] { tab.click(target) }
  expect count(tab) == "7 ticked, 3 out of sight"
  tab.click("Select all rows shown")
  expect count(tab) == "3 ticked, 3 out of sight"
  tab.type("Search", "cow")
  tab.click("Select all 3")
  expect count(tab) == "6 ticked, 3 out of sight"
  for screen in ["Groups", "Herd"] { go_to(tab, screen) }
  expect count(tab) == "0 ticked"
}

test "Treat names twenty in counting order, and counts the rest" {
  (size, rest) = each((20, ""), (30, " and 10 more"))
  herd = herd_of(List.filled_by(size, at => steer("{size - at}", 400)))
  tab = open_ranch("/herd", Ranch { ..small_ranch(), herd })
  for target in ["Select 12", "Select all {size}", "Treat"] { tab.click(target) }
  expect tab.texts(css(".named")) == [List.filled_by(20, at => Text("{at + 1}")).join(", ") + rest]
  record_dose(tab)
  expect saved(tab).herd.animals.all((_, animal) => animal.treatments.size == 1)
}

test "an animal that another tab has retagged isn't passed over without a word" {
  tab = with_ticks(["101", "301"])
  button = each("Treat", "Wean", "Remove")
  if button == "Treat" { tab.click(button) }
  var ranch = small_ranch()
  ranch.herd = ranch.herd.replacing("101", steer("111", 520))
  save_unheard(tab, ranch)
  if button == "Treat" { record_dose(tab) } else { tab.click(button) }
  expect saved(tab) == ranch and tab.has_text(css(".toast, dialog .danger"), "Nothing was done")
  expect tab.texts(css(".gone")).last()
    == "Ticked, but no longer in the herd: 101. Tick any that has a new tag again."
  expect count(tab) == "1 ticked"
}

test "a long tag shows whole beside its checkbox" {
  tags: List<Text> = ["858 000012340104", "858000012340105", "UY 012 345"]
  herd = herd_of(tags.map(tag => steer(tag, 400)))
  tab = open_ranch("/herd", Ranch { ..small_ranch(), herd })
  for width in [390, 780, 820, 1280] {
    tab.resize(width, 800)
    expect not tab.overflows_horizontally(css("tbody tr > :has(.tick)"))
  }
}

test "a tick follows a new tag, and is warned of once Undo has taken that tag back" {
  tab = with_ticks(["101", "102"])
  retag(tab, "101", "111")
  expect ticked_rows(tab) == ["102", "111"]
  tab.click("Undo")
  warning = "Ticked, but no longer in the herd: 111. Tick any that has a new tag again."
  expect ticked_rows(tab) == ["102"] and tab.texts(css(".gone")) == [warning]
  tab.click("Treat")
  expect tab.texts(css("dialog :is(.named, .gone)")) == ["102", warning]
  record_dose(tab)
  expect table_rows(tab)[1] == "102 Steer 28 500 Feb 5, 2027 C Steers"
  expect group_letters(tab) == "ACCACBDDBD" and treated(saved(tab)) == ["102"]
  expect ticked_rows(tab) == [] and count(tab) == "0 ticked" and tab.count(css(".gone")) == 0
}

test "of several reasons, Treat gives a lost tag, then a dose before birth, then the sorting" {
  tab = with_ticks(["101", "102"])
  tab.click("Treat")
  type_dose(tab, given: "2021-01-08")
  start_unheard(tab)
  save_unheard(tab, Ranch {
    ..small_ranch(),
    herd: small_ranch().herd.without(Set.of([Text("101")])),
  })

  var said = List<Text>()
  for day in ["2021-01-08", "2021-01-08", "2027-01-08"] {
    tab.type("Given on", day)
    tab.click("Record it")
    said.extend(tab.texts(css("dialog .danger")))
  }

  expect said == [
    "Nothing was done, since another tab has just changed a ticked animal.",
    "102 can't have been treated before it was born.",
    "Sorting is under way, so nothing can change until it's finished.",
  ]
}

test "Remove gives the sorting as its reason, ahead of a calf that it would leave" {
  tab = with_ticks(["201"])
  start_unheard(tab)
  tab.click("Remove")
  expect tab.count(css(".toast")) == 1 and tab.has_text(css(".toast"), "Sorting is under way")
}
