// A click or a tap on the Groups screen that comes straight after typing.
import test_tabs { BrowserTab, css, role }
import ../rules/fixtures { small_ranch }
import ../rules/ranch { Ranch }
import ./visit { go_to, open_ranch, saved }

with test_tabs

type Device = mouse | phone

fn editing_export(device: Device, ranch: Ranch) -> BrowserTab {
  tab = open_ranch("/", ranch)
  if device == :phone { tab.resize(390, 844) } else { tab.resize(1280, 800) }
  press(tab, device, "Edit Export steers")
  tab
}

fn press(tab: BrowserTab, device: Device, target: Str) {
  if device == :phone { tab.tap(target) } else { tab.click(target) }
}

fn not_for_sale() -> Ranch {
  var ranch = small_ranch()
  ranch.groups[0].is_sale = false
  ranch
}

fn loading_lists(tab: BrowserTab) -> List<Text> {
  go_to(tab, "Passes")
  tab.texts(css(".loading .tags"))
}

test "For sale turns on straight after a weight is typed, so a waiting steer isn't loaded" {
  set_time_limit(120s)
  device = each(Device.all)
  tab = editing_export(device, not_for_sale())
  tab.type(role(:field, "Kilos"), "510")
  press(tab, device, role(:switch, "For sale"))
  expect tab.is_checked(role(:switch, "For sale")) and loading_lists(tab) == ["101"]
}

test "Done closes the editor straight after the trucks are typed" {
  set_time_limit(120s)
  device = each(Device.all)
  tab = editing_export(device, small_ranch())
  tab.type(role(:field, "Trucks"), "2")
  press(tab, device, "Done")
  expect tab.count(css(".editor")) == 0 and loading_lists(tab) == ["101 102", "104"]
}
