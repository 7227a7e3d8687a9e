import test_tabs { css }
import ./herd_steps { table_rows }
import ./visit { open_ranch }

with test_tabs

test "the table has each animal's record and its group" {
  tab = open_ranch("/herd")
  expect tab.texts(css("h1")) == ["10 head, 3,860 kg"]
  expect tab.is_visible("2 unweaned calves · 2 in a waiting period")
  expect table_rows(tab) == [
    "101 Steer 28 520 A Export steers",
    "102 Steer 28 500 A Export steers",
    "103 Steer 28 530 Jan 29, 2027 C Steers",
    "104 Steer 28 460 C Steers",
    "105 Steer 28 380 C Steers",
    "201 Cow 75 430 B Pairs for sale",
    "202 Cow 75 440 D The rest",
    "203 Cow 75 410 Pregnant D The rest",
    "301 Calf 3 90 201 B Pairs for sale",
    "302 Calf 3 100 202 Jan 15, 2027 D The rest",
  ]
}

test "a group's count leads to its animals" {
  tab = open_ranch("/")
  tab.click(css(".tint-1 .tally a"))
  expect table_rows(tab).map(row => row.first_bytes(3)) == ["201", "301"]
}
