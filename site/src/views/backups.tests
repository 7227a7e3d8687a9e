import test_tabs { BrowserTab, css, open_tab }
import ../rules/backup { write_backup }
import ../rules/fixtures { dosed, herd_of, small_ranch, steer, today }
import ../rules/herd { Herd }
import ../rules/herd_file { write_herd }
import ../rules/ranch { Ranch }
import ../rules/sample { sample_ranch }
import ./herd_steps { choose_backup, download_backup, type_dose }
import ./visit { enter, go_to, open_ranch, saved, sheets }

with test_tabs

const question = "Replace everything with this backup?"

fn on_a_phone(backup: Str) -> BrowserTab {
  phone = open_tab("/herd", browser: "phone")
  choose_backup(phone, backup)
  phone
}

fn plan_of(tab: BrowserTab) -> List<Text> {
  go_to(tab, "Groups")
  groups = tab.texts(css(".sample, .day-notice, .group"))
  groups + sheets(tab)
}

test "the office's plan opens on a fresh phone, but not its sorting, and Undo takes it back" {
  set_time_limit(120s)
  office = open_ranch("/", sample_ranch(today))
  office.click("Edit The rest")
  enter(office, "Name", "Home paddock")
  office.click("Edit Export steers")
  enter(office, "Trucks", "2")
  enter(office, "Sorting day", "2027-01-15")
  office.visit("/herd?search=4373")
  for target in ["Select 4373", "Treat"] { office.click(target) }
  type_dose(office, "60")
  office.press("enter")
  go_to(office, "Passes")
  office.click("Start sorting")

  phone = on_a_phone(download_backup(office))
  expect office.downloads()[0].name == "aparte-backup-2027-01-08.json"
  expect phone.is_visible("Opened a backup of 239 head.") and not phone.is_visible(question)
  expect saved(phone) == saved(office) and plan_of(phone) == plan_of(office)
  expect phone.has_text(css(".sample"), "This herd is made up.")
  expect phone.is_visible("Start sorting") and not phone.is_visible("Finish sorting")
  phone.click("Undo")
  expect saved(phone) == sample_ranch(today)
}

test "a backup with alike tags opens with its warning" {
  herd = herd_of([steer("007", 480), dosed(steer("7", 480), "2027-01-05", 42)])
  ranch = Ranch { ..small_ranch(), herd }
  phone = on_a_phone(download_backup(open_ranch("/", ranch)))
  expect saved(phone) == ranch and phone.has_text(css(".alike-notice"), "007 and 7")
}

test "a backup has the changes that a full browser couldn't save" {
  tab = open_ranch("/herd")
  tab.set_storage_full(true)
  for target in ["Select 105", "Remove"] { tab.click(target) }
  phone = on_a_phone(download_backup(tab))
  expect saved(tab).herd.animals.size == 10
  expect saved(phone).herd == small_ranch().herd.without(Set.of([Text("105")]))
}

test "anything of one's own is only replaced after asking" {
  sample = sample_ranch(today)
  own = each(
    Ranch { ..sample, rest_name: "Home paddock" },
    Ranch { ..sample, groups: sample.groups.reversed() },
    Ranch { ..sample, herd: sample.herd.adding(steer("1", 400)) },
    Ranch { ..sample, herd: Herd(), is_sample: false },
  )
  tab = open_ranch("/herd", own)
  choose_backup(tab, write_backup(small_ranch()))
  expect tab.is_visible(question)
  tab.click("Cancel")
  expect saved(tab) == own
  choose_backup(tab, write_backup(small_ranch()))
  tab.click("Replace")
  expect saved(tab) == small_ranch()
  tab.click("Undo")
  expect saved(tab) == own
}

test "a file that isn't a whole backup is refused with a reason, and nothing changes" {
  whole = write_backup(small_ranch())
  mother = `{"tag":"201","sex":"female","born":"2020-10-01","kg":430,`
    + `"pregnancy":"untested","treatments":[]},`
  not_whole = "This isn't a whole backup: it's cut short, or is another kind of file."
  (contents, reason): (List<u8>, Text) = each(
    (whole[..whole.size / 2].bytes, not_whole),
    (write_herd(small_ranch().herd).bytes, not_whole),
    (whole.replace(mother, "").bytes, "The mother of calf 301, 201, isn't in the herd."),
    ([0xff, 0xfe], "This isn't a whole backup: it can't be read as text."),
  )
  tab = open_ranch("/herd")
  choose_backup(tab, contents)
  expect tab.texts(css("dialog li")) == [reason] and not tab.has_text(css("dialog"), "headings")
  tab.click("Close")
  expect saved(tab) == small_ranch() and tab.is_disabled("Undo")
}

test "a save that can't be read is downloaded exactly as it is" {
  text = each("not JSON", "\u{feff} \{\"day\":\r\n\"Ñandú\u{0}\"\n")
  tab = open_ranch("/")
  expect not tab.is_visible("Download what was saved")
  tab.store(:local, "ranch", text)
  tab.reload()
  tab.click("Download what was saved")
  expect tab.downloads().size == 1 and tab.downloads()[0].body == text.bytes
  expect tab.stored(:local, "ranch") == text
}
