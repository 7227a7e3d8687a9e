import test_tabs { BrowserTab, css, open_tab, wait }
import ../rules/fixtures { calf, cow, dosed, herd_of, small_ranch }
import ../rules/herd { Herd }
import ../rules/ranch { Ranch }
import ./visit { enter, open_ranch }

with test_tabs

test "the first visit shows a sample herd in seven groups" {
  expect open_tab("/").texts(css("h1")) == ["239 head in 7 groups"]
}

test "each card has its rule, its head, its weight and who was turned away" {
  tab = open_ranch("/")
  expect tab.texts(css("h1")) == ["10 head in 4 groups"]
  expect tab.texts(css(".group h2")) == ["Export steers", "Pairs for sale", "Steers", "The rest"]
  expect tab.texts(css(".clause")) == ["Steer", "450 kg or more", "Calf at foot", "Steer"]
  expect tab.texts(css(".tally strong")) == ["2 head", "2 head", "3 head", "3 head"]
  expect tab.texts(css(".tally small")) == ["1,020 kg", "520 kg", "1,370 kg", "950 kg"]
  expect tab.texts(css(".trucks li")) == ["2 of 2 head · 1,020 of 1,200 kg"]
  expect tab.texts(css(".turned-away span"))
    == ["1 held back by medicine", "No room for 1 more", "2 held back by medicine"]
}

test "a save that can't be read is reported" {
  tab = open_ranch("/")
  expect tab.count(css(".alert.danger")) == 0
  tab.store(:local, "ranch", "not JSON")
  expect tab.has_text(css(".alert.danger"), "couldn't be read")
}

test "the held animals are listed with the reason, and where they go" {
  tab = open_ranch("/")
  expect tab.texts(css(".panel h3")) == ["From Export steers", "From Pairs for sale"]
  expect tab.texts(css(".panel li strong")) == ["103", "202", "302"]
  expect tab.texts(css(".reason"))
    == ["Waiting through Jan 29, 2027", "Her calf is waiting", "Waiting through Jan 15, 2027"]
  expect tab.texts(css(".goes-to .ear-tag")) == ["C", "D", "D"]
}

test "a cow whose calf waits longer isn't shown as free when her own wait ends" {
  herd = herd_of([
    dosed(cow("1", 420), "2027-01-01", 9),
    dosed(calf("2", 90, "1"), "2027-01-01", 50),
    calf("3", 80, "1"),
    dosed(cow("4", 420), "2027-01-01", 20),
    dosed(calf("5", 90, "4"), "2027-01-01", 10),
  ])
  tab = open_ranch("/", Ranch { ..small_ranch(), herd })
  expect tab.texts(css(".reason")) == [
    "Waiting through Jan 10, 2027, and its family through Feb 20, 2027",
    "Waiting through Feb 20, 2027",
    "Stays with its mother, 1",
    "Waiting through Jan 21, 2027",
    "Waiting through Jan 11, 2027, and its family through Jan 21, 2027",
  ]
  tab.resize(360, 740)
  expect not tab.overflows_horizontally(css(".panel ul"))
  enter(tab, "Sorting day", "2027-02-20")
  expect tab.texts(css(".panel li strong")) == ["1", "2", "3"]
  enter(tab, "Sorting day", "2027-02-21")
  expect tab.is_visible("Medicine isn't keeping any animal out of a sale.")
}

test "a later sorting day frees an animal, with a warning not to sell early" {
  tab = open_ranch("/")
  expect tab.count(css(".day-notice")) == 0
  enter(tab, "Sorting day", "2027-01-29")
  expect tab.texts(css(".panel li strong")) == ["103"]
  enter(tab, "Sorting day", "2027-01-30")
  expect tab.is_visible("Medicine isn't keeping any animal out of a sale.")
  expect tab.has_text(css(".day-notice"), "Jan 30, 2027. Don't sell from it before then")
  tab.click("Sort today")
  expect tab.value("Sorting day") == "2027-01-08" and tab.count(css(".panel li")) == 3
}

test "a day that's left blank goes back to what it was" {
  tab = open_ranch("/")
  tab.type("Sorting day", "")
  tab.click("Edit Steers")
  expect tab.value("Sorting day") == "2027-01-08"
}

test "a page that's left open overnight says that its day has passed" {
  tab = open_ranch("/")
  wait(24h)
  expect tab.has_text(css(".day-notice"), "Jan 8, 2027, which has passed")
}

fn number(tab: BrowserTab, selector: Str, name: Str) -> F64 {
  (tab.attribute(css(selector), name) else "").to_float() else panic("{selector} has no {name}")
}

test "the chart puts each animal at its age and weight, in its group's color" {
  tab = open_ranch("/")
  expect tab.count(css(".dot")) == 10 and tab.count(css(".dot.waiting")) == 2
  dot = ".tint-0 [data-tip='102 · Steer, 500 kg · Export steers']"

  // The axis runs from 0 at 342 to 600 kg at 22. The oldest is 2290 days, and this steer is 852.
  expect (number(tab, dot, "cy") - 75.33).abs() < 0.01
  expect (number(tab, dot, "cx") - (44.0 + 504.0 * (852.0 / 2290.0 / 1.05).sqrt())).abs() < 0.01

  tab.click("Edit Export steers")
  expect tab.count(css(".faded .dot")) == 8
  expect (number(tab, ".limits", "y"), number(tab, ".limits", "height")) == (22.0, 80.0)
}

test "the shading stops at a group's ages, which are marked on the axis" {
  var ranch = small_ranch()
  ranch.groups[2].clauses = [:age(:at_least, 12), :age(:under, 36), :weight(:under, 300)]
  tab = open_ranch("/", ranch)
  tab.click("Edit Steers")
  marks = [12, 36].map(
    months => (tab.attribute(css(".age-mark", text: "{months}"), "x") else "").to_float()
  )
  (x, width) = (number(tab, ".limits", "x"), number(tab, ".limits", "width"))
  expect x == marks[0] and (x + width - (marks[1] else 0.0)).abs() < 0.01
  expect number(tab, ".limits", "y") == 182.0
}

test "the sale groups are marked, and a truck is as full as its nearer limit" {
  tab = open_ranch("/")
  expect tab.texts(css(".group-name:has(.badge) h2")) == ["Export steers", "Pairs for sale"]
  expect (tab.attribute(css(".gauge span"), "style") else "").contains("100%")
}

test "with no animals, it says where to add them" {
  tab = open_ranch("/", Ranch { ..small_ranch(), herd: Herd() })
  expect tab.has_text(css("hgroup"), "no animals yet") and tab.count(css(".dot")) == 0
}
