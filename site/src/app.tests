import test_tabs { css, open_tab, wait }
import ./rules/animal { Animal }
import ./rules/fixtures { herd_of, today }
import ./rules/ranch { Ranch }
import ./rules/sample { sample_ranch }
import ./views/at_the_gate {
  go_to_pass, latest, rest_as_listed, send, start_at_the_gate, strays, verdicts,
}
import ./views/herd_steps { record_dose }
import ./views/visit { go_to, open_ranch }

with test_tabs

test "every screen fits a phone" {
  tab = open_tab("/")
  tab.resize(360, 740)
  tab.click("Edit Export steers")
  expect not tab.overflows_horizontally(css("html"))
  for screen in ["/herd", "/passes", "/passes?listing=by_tag", "/gate", "/tally"] {
    tab.visit(screen)
    expect not tab.overflows_horizontally(css("html"))
  }
}

// The chart's dots are left out, since the Herd screen has all that they say.
test "every tooltip is on something that the keyboard can reach" {
  tab = open_ranch(each("/", "/herd", "/passes", "/gate"))
  expect tab.texts(css("[data-tip]:not(.dot, button, a, [tabindex='0'])")) == []
}

test "clicking and typing at random breaks nothing" {
  set_time_limit(5m)
  tab = open_ranch(each("/", "/herd", "/passes", "/gate"))
  tab.run_random_steps(40)
}

test "when the browser can't save, it says so and the changes still add up" {
  tab = open_ranch("/")
  tab.set_storage_full(true)
  for name in ["Steers", "Pairs for sale"] {
    tab.click("Edit {name}")
    tab.click("Delete group")
  }

  expect tab.texts(css(".group h2")) == ["Export steers", "The rest"]
  expect tab.has_text(css("#notices"), "save")
}

test "a wrong address leads back to the groups" {
  tab = open_tab("/nowhere")
  tab.click("Back to the groups")
  expect tab.address() == "/"
}

// The sample, thirteen times over.
fn large_ranch() -> Ranch {
  var ranch = sample_ranch(today)
  var animals = List<Animal>()
  for round in 1..=13 {
    for tag, animal in ranch.herd.animals {
      mother = animal.mother.map(other => "{round}{other}")
      animals.push(Animal { ..animal, tag: "{round}{tag}", mother })
    }
  }

  ranch.herd = herd_of(animals)
  ranch
}

test "a herd of three thousand is sorted and listed" {
  set_time_limit(120s)
  tab = open_ranch("/", large_ranch())
  expect tab.texts(css("h1")) == ["3,107 head in 7 groups"]
  tab.click("Edit In calf")
  expect tab.count(css(".open")) == 1
  tab.click("Delete group")
  expect tab.texts(css("h1")) == ["3,107 head in 6 groups"]
  tab.click("Plan the passes")
  expect tab.count(css(".sheet:first-child li")) == 3107
  tab.click("Rehearse")
  wait(200ms)
  expect tab.is_visible("Pause")
}

test "a herd of three thousand is ticked and treated, though a search hides nearly all of it" {
  set_time_limit(120s)
  tab = open_ranch("/herd", large_ranch())
  for target in ["Select all rows shown", "Select all 3,107"] { tab.click(target) }
  tab.type("Search", "134373")
  expect tab.is_visible("3,107 ticked, 3,106 out of sight")
  tab.click("Treat")
  expect tab.has_text(css(".named"), " and 3,087 more")
  record_dose(tab)
  expect tab.has_text(css("hgroup"), "3107 in a waiting period")
}

test "a herd of three thousand is tallied" {
  set_time_limit(120s)
  tab = start_at_the_gate(large_ranch())
  send(tab, "134373", "Held aside")
  tab.click("The rest are missing")
  expect latest(tab) == "Latest entry: 3,106 head are missing."
  expect strays(tab)[0].starts_with("134373 held aside")
  tab.click("Take back")
  for pass in 1..=3 { rest_as_listed(tab, pass) }
  expect verdicts(tab).count(group => group.ends_with(" Ready")) == 7 and strays(tab).size == 1
  go_to_pass(tab, 1)
  send(tab, "134373", "Went right")
  go_to(tab, "Tally")
  tab.click("Leave it there: 134373")
  expect verdicts(tab).count(group => group.contains(" Ready Left here: 134373, ")) == 1
  expect strays(tab) == []
}

test "clicking and typing at random breaks nothing while sorting" {
  set_time_limit(5m)
  tab = start_at_the_gate()
  send(tab, "302", "Went left")
  tab.visit(each("/gate", "/tally"))
  tab.run_random_steps(40)
}
