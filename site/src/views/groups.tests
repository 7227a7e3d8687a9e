import test_tabs { css, open_tab }
import ./visit { open_ranch }

with test_tabs

test "the first visit shows a sample herd in seven groups" {
  expect open_tab("/").texts(css("h1")) == ["239 head in 7 groups"]
}

test "each card has its rule, its head, its weight and who was turned away" {
  tab = open_ranch("/")
  expect tab.texts(css("h1")) == ["10 head in 4 groups"]
  expect tab.texts(css(".group h2")) == ["Export steers", "Pairs for sale", "Steers", "The rest"]
  expect tab.texts(css(".clause")) == ["Steer", "450 kg or more", "Calf at foot", "Steer"]
  expect tab.texts(css(".tally strong")) == ["2 head", "2 head", "3 head", "3 head"]
  expect tab.texts(css(".tally small")) == ["1,020 kg", "520 kg", "1,370 kg", "950 kg"]
  expect tab.texts(css(".trucks li")) == ["2 of 2 head · 1,020 of 1,200 kg"]
  expect tab.texts(css(".turned-away span"))
    == ["1 held back by medicine", "No room for 1 more", "2 held back by medicine"]
}

test "a save that can't be read is reported" {
  tab = open_ranch("/")
  expect tab.count(css(".alert.danger")) == 0
  tab.store(:local, "ranch", "not JSON")
  expect tab.has_text(css(".alert.danger"), "couldn't be read")
}
