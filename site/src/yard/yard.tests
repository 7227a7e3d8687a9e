import test_tabs { BrowserTab, css, wait }
import ../views/visit { open_ranch }

with test_tabs

fn counts(tab: BrowserTab) -> List<Text> { tab.texts(css(".corral .count")) }

test "the corrals fill pass by pass" {
  tab = open_ranch("/passes")
  expect tab.texts(css(".corral .name")) == [
    "C · Steers", "B · Pairs for sale", "A · Export steers", "Pen 2", "D · The rest",
    "The whole herd",
  ]
  expect counts(tab) == ["0 of 3", "0 of 2", "0 of 2", "0 of 4", "0 of 3", "10 of 10"]
  expect tab.count(css(".beast")) == 10 and tab.count(css(".beast.tint-2")) == 3
  tab.type("How far the sorting has got", "1000")
  expect counts(tab) == ["3 of 3", "0 of 2", "0 of 2", "4 of 4", "3 of 3", "0 of 10"]
  tab.type("How far the sorting has got", "2000")
  expect counts(tab) == ["3 of 3", "2 of 2", "2 of 2", "0 of 4", "3 of 3", "0 of 10"]
}

test "the rehearsal plays, pauses, ends and plays again" {
  tab = open_ranch("/passes")
  tab.set_frame_rate(5)
  tab.click("Rehearse")
  wait(9s)
  tab.click("Pause")
  wait(20s)
  expect tab.texts(css(".stage")) == ["Pass 2 of 2"]
  tab.click("Rehearse")
  wait(8s)
  expect tab.texts(css(".stage")) == ["All sorted"]
  tab.click("Rehearse")
  wait(1s)
  expect tab.texts(css(".stage")) == ["Pass 1 of 2"]
}

test "the rehearsal starts over if the plan changes under it" {
  tab = open_ranch("/")
  tab.click("Edit Steers")
  tab.click("Delete group")
  tab.click("Passes")
  tab.click("Rehearse")
  wait(1s)
  tab.click("Undo")
  expect tab.texts(css(".stage")) == ["Ready to start"] and tab.count(css(".corral")) == 6
}

test "the lanes are named for the sides that lead to them" {
  tab = open_ranch("/passes")
  expect tab.texts(css("text.side")) == ["Left", "Straight", "Right", "Left", "Straight"]
}
