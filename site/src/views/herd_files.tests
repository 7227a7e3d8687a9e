import test_tabs { BrowserTab, css, open_tab, role }
import ../rules/fixtures { cow, herd_of, today }
import ../rules/sample { sample_ranch }
import ./herd_steps { Way, choose_csv, csv_of, reweigh, table_rows, treat }
import ./visit { open_ranch }

with test_tabs

const two_steers =
  csv_of(["7,steer,2024-01-01,500,,,,,", "8,steer,2024-01-01,510,,,Ivermectin,2027-01-02,90"])

fn title(tab: BrowserTab) -> Text { tab.texts(css("h1")).join("") }

test "a file takes the sample's place without a question, and the rules stay" {
  tab = open_tab("/herd")
  expect tab.count(css(".sample")) == 1
  choose_csv(tab, two_steers, way: each(Way.all))
  expect title(tab) == "2 head, 1,010 kg" and tab.count(css(".sample")) == 0
  expect tab.texts(css("tbody .destination")) == ["A Export steers", "F Growing steers"]
}

test "a herd of one's own is only replaced after asking, and Undo brings it back" {
  way = each(Way.all)
  tab = open_ranch("/herd")
  choose_csv(tab, two_steers, way: way)
  tab.click("Cancel")
  expect title(tab) == "10 head, 3,860 kg"
  choose_csv(tab, two_steers, way: way)
  tab.click("Replace")
  expect title(tab) == "2 head, 1,010 kg"
  tab.click("Undo")
  expect title(tab) == "10 head, 3,860 kg"
}

test "a bad file changes nothing, and says what's wrong" {
  way = each(Way.all)
  tab = open_ranch("/herd")
  choose_csv(tab, "{two_steers}\n" + "9,steer,2024-01-01,,,,,,\n".repeat(10), way: way)
  listed = tab.texts(css("dialog li"))
  expect listed[0] == "Row 4: kg should be a weight from 1 to 2000, but is blank."
  expect listed[8..] == ["…and 2 more."]
  tab.click("Close")
  choose_csv(tab, [0xff, 0xfe], way: way)
  expect tab.has_text(css("dialog li"), "UTF-8") and title(tab) == "10 head, 3,860 kg"
}

test "a download has every record, and restores an emptied herd" {
  tab = open_ranch("/herd")
  before = table_rows(tab)
  tab.click("More")
  tab.click("Download as CSV")
  files = tab.downloads()
  expect files[0].name == "herd-2027-01-08.csv"
  expect files[0].text().contains("302,bull,2026-09-20,100,,202,Ivermectin,2027-01-05,10\r\n")
  tab.click("More")
  tab.click("Start an empty herd")
  tab.click(role(:button, "Remove"))
  expect title(tab) == "0 head, 0 kg" and tab.has_text(css(".records"), "no animals yet")
  choose_csv(tab, files[0].body, way: each(Way.all))
  expect table_rows(tab) == before
}

fn add_own_cow(tab: BrowserTab) {
  tab.click("Add an animal")
  tab.type("Ear tag", "1")
  tab.type("Born", "2020-12-01")
  tab.type("Weight in kg", "455")
  tab.click("Save")
}

test "an animal that was added to the sample isn't lost to a file without a question" {
  tab = open_tab("/herd")
  add_own_cow(tab)
  choose_csv(tab, two_steers, way: each(Way.all))
  expect tab.is_visible("Replace the 240 head you have now?")
}

test "once the sample's animals have been removed, one's own aren't called made up" {
  tab = open_tab("/herd")
  add_own_cow(tab)
  tab.click("Select all rows shown")
  tab.click("Select all 240")
  tab.click("Select 1")
  tab.click("Remove")
  expect title(tab) == "1 head, 455 kg"
  expect tab.texts(css(".sample")) == []
}

type Work = add | weigh | treat | wean | remove

// 4005 is one of the sample's calves.
fn do_work(tab: BrowserTab, work: Work) {
  match work {
    :add => add_own_cow(tab)
    :weigh => reweigh(tab, "4005", 333)
    :treat => treat(tab, "4005")
    :wean => for target in ["Select 4005", "Wean"] { tab.click(target) }
    :remove => for target in ["Select 4005", "Remove"] { tab.click(target) }
  }
}

test "no work on the herd is replaced without a question, even after a reload" {
  set_time_limit(120s)
  tab = open_tab("/herd")
  do_work(tab, each(Work.all))
  tab.reload()
  before = tab.stored(:local, "ranch")
  if each(true, false) {
    choose_csv(tab, two_steers, way: each(Way.all))
  } else {
    tab.click("More")
    tab.click("Start an empty herd")
  }

  expect tab.has_text(css("body"), "head you have now?")
  expect tab.stored(:local, "ranch") == before
}

test "the notice counts just the animals that are made up" {
  var ranch = sample_ranch(today)
  (made_up, own) = (each(0, 1, 3), each(0, 2))
  ranch.herd =
    herd_of(ranch.herd.animals.values()[..made_up] + List.filled_by(own, at => cow("{at}", 400)))
  expect open_ranch("/passes", ranch).texts(css(".sample")).map(text => text.cut('.').0)
    == match (made_up, own) {
      (0, _) => []
      (_, 0) => ["Sample This herd is made up"]
      (1, _) => ["Sample 1 of these 3 head is made up"]
      else => ["Sample 3 of these 5 head are made up"]
    }
}
