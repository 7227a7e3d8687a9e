// A click or a tap on the Groups screen that comes straight after typing.
import test_tabs { BrowserTab, css, role, wait }
import ../rules/fixtures { small_ranch }
import ../rules/group { Trucks }
import ../rules/ranch { Ranch }
import ./visit { go_to, open_ranch, saved }

with test_tabs

type Device = mouse | phone

fn editing_export(device: Device, ranch: Ranch) -> BrowserTab {
  tab = open_ranch("/", ranch)
  if device == :phone { tab.resize(390, 844) } else { tab.resize(1280, 800) }
  press(tab, device, "Edit Export steers")
  tab
}

fn press(tab: BrowserTab, device: Device, target: Str) {
  if device == :phone { tab.tap(target) } else { tab.click(target) }
}

fn not_for_sale() -> Ranch {
  var ranch = small_ranch()
  ranch.groups[0].is_sale = false
  ranch
}

fn loading_lists(tab: BrowserTab) -> List<Text> {
  go_to(tab, "Passes")
  tab.texts(css(".loading .tags"))
}

test "For sale turns on straight after a weight is typed, so a waiting steer isn't loaded" {
  set_time_limit(120s)
  device = each(Device.all)
  tab = editing_export(device, not_for_sale())
  tab.type(role(:field, "Kilos"), "510")
  press(tab, device, role(:switch, "For sale"))
  expect tab.is_checked(role(:switch, "For sale")) and loading_lists(tab) == ["101"]
}

test "Done closes the editor straight after the trucks are typed" {
  set_time_limit(120s)
  device = each(Device.all)
  tab = editing_export(device, small_ranch())
  tab.type(role(:field, "Trucks"), "2")
  press(tab, device, "Done")
  expect tab.count(css(".editor")) == 0 and loading_lists(tab) == ["101 102", "104"]
}

// Each of these changes how much the screen shows above the editor.
const typings: List<(Text, Text)> = [
  ("Name", "Export steers for the plant at Tacuarembó, on the morning truck"),
  ("Kilos", "510"),
  ("Trucks", "3"),
  ("Head on each", "3"),
  ("Kilos on each", "300"),
]

fn targets() -> List<Text> {
  [
    role(:switch, "For sale"), "Limit to truckloads", "Remove Steer", "Add a clause", "Done",
    "Delete group", css(".open .group-heading > button"), "Edit Steers", "Edit The rest",
    "Add a group", css(".tint-1 .tally a"), role(:button, "103"), css(".dot[data-tip^='102']"),
  ]
}

test "any press straight after typing does what it would after Enter" {
  set_time_limit(120s)
  (device, at) = (each(Device.all), each(0..targets().size))
  (field, text) = typings[(at + 2 * Int(device)) % typings.size]
  var ranch = small_ranch()
  ranch.groups[0].trucks = Trucks { head: 2, kg: 1500 }
  var outcomes = List<(Ranch, List<Text>)>()
  for has_enter in [true, false] {
    tab = editing_export(device, ranch)
    tab.type(role(:field, field), text)
    if has_enter { tab.press("enter") }
    press(tab, device, targets()[at])
    outcomes.push((saved(tab), tab.texts(css("main, dialog"))))
    tab.close()
  }

  expect outcomes[1] == outcomes[0] and outcomes[1].0 != ranch
}

test "a slow press keeps its target, even one that the new plan doesn't show" {
  set_time_limit(120s)
  tab = editing_export(:mouse, small_ranch())
  tab.type(role(:field, "Kilos"), "540")
  tab.hover(role(:button, "103"))
  tab.pointer_down()
  wait(3s)
  expect tab.value(role(:field, "Kilos")) == "540"
  tab.pointer_up()
  expect tab.texts(css("dialog h2")) == ["Steer 103"]
  expect tab.texts(css(".open .clause")) == ["Steer", "540 kg or more"]
}

test "the new plan shows after a press that ends in no click" {
  set_time_limit(120s)
  tab = editing_export(:mouse, small_ranch())
  tab.type(role(:field, "Kilos"), "510")
  if each(true, false) {
    tab.right_click(css("h1"))
  } else {
    tab.drag("Move Export steers", "Move Steers")
    expect saved(tab).groups[0].name == "Pairs for sale"
  }

  wait(1s)
  expect tab.texts(css(".open .clause")) == ["Steer", "510 kg or more"]
}

test "a press on another field moves to it, and both entries are kept" {
  set_time_limit(120s)
  device = each(Device.all)
  tab = editing_export(device, small_ranch())
  tab.type(role(:field, "Trucks"), "3")
  press(tab, device, role(:field, "Head on each"))
  expect tab.is_focused(role(:field, "Head on each"))
  tab.type(role(:field, "Head on each"), "1")
  press(tab, device, "Who boards")
  tab.type("Who boards", "lightest")
  expect tab.texts(css(".trucks li")) == [460, 500, 520].map(kg => "1 of 1 head · {kg} of 1,200 kg")
}

test "a press also works after typing the last group's name, or the sorting day" {
  set_time_limit(120s)
  device = each(Device.all)
  tab = editing_export(device, small_ranch())
  press(tab, device, "Edit The rest")
  tab.type("Name", typings[0].1)
  press(tab, device, role(:button, "103"))
  press(tab, device, "Cancel")
  tab.type("Sorting day", "2027-02-01")
  press(tab, device, "Edit Steers")
  expect (saved(tab).rest_name, "{saved(tab).day}") == (typings[0].1, "2027-02-01")
  expect tab.value("Name") == "Steers"
}
