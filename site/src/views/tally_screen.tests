import test_tabs { css }
import ../rules/fixtures { calf, cow, herd_of, small_ranch, steer }
import ../rules/group { Group }
import ../rules/ranch { Ranch }
import ./at_the_gate { go_to_pass, pens, rest_as_listed, send, start_at_the_gate, strays, verdicts }
import ./visit { go_to, open_ranch, saved, sheets }

with test_tabs

const all_ready: List<Text> = [
  "A Export steers 2 head Ready",
  "B Pairs for sale 2 head Ready",
  "C Steers 3 head Ready",
  "D The rest 3 head Ready",
]

test "each pen and group is counted as its animals come through" {
  set_time_limit(120s)
  tab = start_at_the_gate()
  for tag in ["101", "103"] { send(tab, tag) }
  expect pens(tab) == ["Pen 1 8 head", "Pen 2 1 head"] and strays(tab) == []
  expect verdicts(tab)[2]
    == "C Steers 1 head Not ready Pen 1 isn't empty. Standing elsewhere: 104, 105."
}

test "groups are ready pass by pass, and the sheets and the code stay the same" {
  set_time_limit(120s)
  tab = start_at_the_gate()
  before = sheets(tab)
  rest_as_listed(tab, 1)
  expect verdicts(tab) == [
    "A Export steers 0 head Not ready Pen 2 isn't empty. Standing elsewhere: 101, 102.",
    "B Pairs for sale 0 head Not ready Pen 2 isn't empty. Standing elsewhere: 201, 301.",
    "C Steers 3 head Ready",
    "D The rest 3 head Ready",
  ]
  expect sheets(tab) == before
  rest_as_listed(tab, 2)
  expect sheets(tab) == before and verdicts(tab) == all_ready
  tab.click("Take back")
  expect pens(tab) == ["Pen 1 0 head", "Pen 2 4 head"] and sheets(tab) == before
  expect saved(tab) == small_ranch()
}

test "a stray holds up the pen or group that it's in, and its own, until it's put right" {
  set_time_limit(120s)
  tab = start_at_the_gate()
  send(tab, "103", "Went straight")
  rest_as_listed(tab, 1)
  expect strays(tab) == ["103 pen 2 C Steers"]
  expect verdicts(tab).filter(group => group.ends_with("head Ready")) == [all_ready[3]]
  go_to_pass(tab, 2)
  tab.type("Ear tag", "103")
  expect tab.texts(css(".call")) == ["103 Not in this pass It belongs in C Steers"]
  tab.click("Next")
  rest_as_listed(tab, 2)
  expect verdicts(tab) == [
    "A Export steers 2 head Not ready Pen 2 isn't empty.",
    "B Pairs for sale 2 head Not ready Pen 2 isn't empty.",
    "C Steers 2 head Not ready Standing elsewhere: 103.",
    all_ready[3],
  ]
  go_to_pass(tab, 2)
  send(tab, "103", "Went straight")
  expect strays(tab) == ["103 Export steers C Steers"]
    and verdicts(tab) == [
      "A Export steers 3 head Not ready Strays in it: 103.",
      all_ready[1],
      "C Steers 2 head Not ready Standing elsewhere: 103.",
      all_ready[3],
    ]
  tab.click("Put right 103")
  expect strays(tab) == [] and verdicts(tab) == all_ready
}

test "a group can leave short, but not with half of a pair" {
  set_time_limit(120s)
  tab = start_at_the_gate()
  for tag in ["101", "102", "103", "104", "201", "202", "203"] { send(tab, tag) }
  tab.click("The rest are missing")
  rest_as_listed(tab, 2)
  expect verdicts(tab) == [
    all_ready[0],
    "B Pairs for sale 1 head, 1 short Not ready 201 is without her calf 301.",
    "C Steers 2 head, 1 short Ready",
    "D The rest 2 head, 1 short Not ready 202 is without her calf 302.",
  ]
  go_to_pass(tab, each(1, 2))
  send(tab, "202", "Held aside")
  expect verdicts(tab)[3] == "D The rest 1 head, 2 short Ready"
  expect strays(tab) == [
    "202 held aside D The rest Her calf 302 is missing.",
    "105 missing C Steers",
    "301 missing B Pairs for sale Its mother 201 is in Pairs for sale.",
    "302 missing D The rest Its mother 202 is held aside.",
  ]
  tab.click("Put right 301")
  expect verdicts(tab)[1] == all_ready[1]
}

test "a calf in the wrong group holds up that one and its mother's" {
  set_time_limit(120s)
  tab = start_at_the_gate()
  send(tab, "302", "Went left")
  rest_as_listed(tab, 1)
  expect strays(tab) == ["302 Steers D The rest Its mother 202 is in The rest."]
  expect verdicts(tab)[2..] == [
    "C Steers 4 head Not ready Strays in it: 302. 302 is without its mother 202.",
    "D The rest 2 head Not ready Standing elsewhere: 302. 202 is without her calf 302.",
  ]
}

test "empty groups are left out, long lists are cut short, and both twins are named" {
  set_time_limit(120s)
  steers: List<Text> = List.filled_by(7, at => "{at + 7}")
  family = [cow("1", 400), calf("20", 90, "1"), calf("3", 90, "1")]
  herd = herd_of(steers.map(tag => steer(tag, 300)) + family)
  tab = start_at_the_gate(Ranch { ..small_ranch(), herd })
  send(tab, "001", "Held aside")
  expect strays(tab)
    == ["1 held aside B Pairs for sale Her calf 3 is in pen 1. Her calf 20 is in pen 1."]
  expect verdicts(tab) == [
    "B Pairs for sale 0 head, 1 short Not ready Pen 1 isn't empty. Standing elsewhere: 3, 20.",
    "C Steers 0 head Not ready Pen 1 isn't empty. Standing elsewhere: 7, 8, 9, 10, 11 and 2 more.",
  ]
}

test "two groups with one name are told apart by their letters" {
  set_time_limit(120s)
  var ranch = small_ranch()
  ranch.groups[2] = Group { ..ranch.groups[2], name: "The rest" }
  tab = start_at_the_gate(ranch)
  send(tab, "203", "Went left")
  expect strays(tab) == ["203 The rest (C) D The rest"]
}

test "there's no tally until sorting starts, or for a plan with no passes" {
  set_time_limit(120s)
  has_passes = each(true, false)
  tab = open_ranch("/tally", Ranch {
    ..small_ranch(),
    groups: if has_passes { small_ranch().groups } else { [] },
  })

  expect tab.count(css(".sheet")) == 0
  tab.click("Start sorting")
  expect (tab.count(css(".sheet")) == 1) == has_passes
  expect tab.is_visible("A plan with no passes has no tally.") == not has_passes
}

test "the tally prints with the plan's code, and without its buttons" {
  set_time_limit(120s)
  tab = start_at_the_gate()
  send(tab, "103", "Held aside")
  go_to(tab, "Tally")
  tab.set_printing(true)
  code = tab.stored(:local, "sorting") else ""
  expect tab.texts(css(".stamp")) == ["For Jan 8, 2027 · Plan {code}"]
  expect tab.texts(css("tbody tr:has(strong)")) == ["103 held aside C Steers"]
  expect tab.texts(css("main button")) == []
}

test "five of a group's strays are named and the sixth is counted, beside a parted pair" {
  set_time_limit(120s)
  tab = start_at_the_gate()
  for tag in ["101", "102", "201", "202", "203", "301"] { send(tab, tag, "Went left") }
  rest_as_listed(tab, 1)
  expect verdicts(tab)[2]
    == "C Steers 9 head Not ready Strays in it: 101, 102, 201, 202, 203 and 1 more. "
      + "202 is without her calf 302."
}
