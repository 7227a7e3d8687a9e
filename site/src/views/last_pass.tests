import test_tabs { BrowserTab, css, open_tab }
import ./at_the_gate { start_at_the_gate }
import ./visit { go_to, open_ranch }

with test_tabs

const first_pass: List<Text> = ["Pass 1", "Straight"]
const second_pass: List<Text> = ["Pass 2", "Left"]

// The pass that's chosen, and its call for 201.
fn shown(tab: BrowserTab) -> List<Text> {
  tab.type("Ear tag", "201")
  tab.texts(css("[role=tab][aria-selected=true], .call b"))
}

fn back_from(tab: BrowserTab, screen: Str) -> List<Text> {
  go_to(tab, screen)
  go_to(tab, "At the gate")
  shown(tab)
}

fn start_again(tab: BrowserTab) {
  for target in ["Finish sorting", "Start sorting"] { tab.click(target) }
}

test "At the gate returns to the pass that was last shown, from any screen" {
  set_time_limit(120s)
  tab = start_at_the_gate()
  tab.click("Pass 2")
  for screen in ["Groups", "Herd", "Passes", "At the gate", "Tally"] {
    expect back_from(tab, screen) == second_pass
  }

  go_to(tab, "Tally")
  tab.click(css("hgroup a"))
  expect shown(tab) == second_pass
  tab.click("Pass 1")
  expect back_from(tab, "Tally") == first_pass
}

test "the pass may have come from the address, a reload or Back, or be chosen before the start" {
  tab = open_ranch("/gate?pass=2")
  tab.click("Start sorting")
  expect back_from(tab, "Groups") == second_pass
  tab.reload()
  expect back_from(tab, "Groups") == second_pass
  tab.click("Pass 1")
  for _ in 0..2 { tab.back() }
  expect shown(tab) == second_pass and back_from(tab, "Groups") == second_pass
}

test "each tab has its own pass, which another's entries don't change" {
  first = start_at_the_gate()
  first.click("Pass 2")
  go_to(first, "Groups")
  second = open_tab("/gate")
  second.click("The rest went as listed")
  expect back_from(first, "Groups") == second_pass and back_from(second, "Groups") == first_pass
}

test "no pass is kept unless sorting is under way" {
  tab = open_ranch("/gate")
  is_finished = each(false, true)
  if is_finished { tab.click("Start sorting") }
  tab.click("Pass 2")
  if is_finished { tab.click("Finish sorting") }
  expect shown(tab) == second_pass and back_from(tab, "Groups") == first_pass
}

test "the next sorting begins at pass 1, whichever screen or tab starts it" {
  set_time_limit(120s)
  tab = start_at_the_gate()
  tab.click("Pass 2")
  screen = each("At the gate", "Passes")
  go_to(tab, screen)
  start_again(if each(true, false) { tab } else { open_tab("/gate") })
  if screen == "At the gate" { expect shown(tab) == first_pass }
  expect back_from(tab, "Groups") == first_pass
}

test "so it does in a tab that only hears once the next has begun" {
  tab = start_at_the_gate()
  tab.click("Pass 2")
  go_to(tab, "Groups")
  tab.store(:local, "sorting-id", "the next")
  expect back_from(tab, "Groups") == first_pass
}

test "a pass that's chosen between two sortings is kept" {
  tab = start_at_the_gate()
  for target in ["Finish sorting", "Pass 2", "Start sorting"] { tab.click(target) }
  expect back_from(tab, "Groups") == second_pass
}

test "the pass is kept in a sorting that an older page started" {
  tab = open_ranch("/gate")
  tab.store(:local, "sorting", "67DD41")
  tab.click("Pass 2")
  expect back_from(tab, "Groups") == second_pass
}
