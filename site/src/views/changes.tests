// The steps that make each kind of change, for the tests of what has to refuse them all.
import test_tabs { BrowserTab, css, role }
import ../rules/backup { write_backup }
import ../rules/fixtures { today }
import ../rules/herd_file { headings }
import ../rules/ranch { Ranch }
import ./visit { enter }

pub type Step = click(Text) | enter(Text, Text) | pick(Text, Text) | press(Text) | focus(Text)

pub fn take_step(tab: BrowserTab, step: Step) {
  match step {
    :click(target) => tab.click(target)
    :enter(field, text) => enter(tab, field, text)
    :pick(field, text) => tab.type(field, text)
    :press(key) => tab.press(key)
    :focus(target) => tab.focus(target)
  }
}

pub fn add_files(tab: BrowserTab) {
  tab.add_file("herd.csv", "text/csv", "{headings.join(",")}\n7,steer,2024-01-01,500,,,,,".bytes)
  tab.add_file("backup.json", "application/json", write_backup(Ranch { day: today }).bytes)
}

// Every way to change the ranch, from its screen. The last step of each makes the change.
pub fn changes() -> List<(Text, List<Step>)> {
  edit_group = Step.click("Edit Export steers")
  handle = css(".rule-list > li:nth-child(3) > button")
  [
    ("/herd", [:click("Select 105"), :click("Remove")]),
    ("/herd", [:click("Select 301"), :click("Wean")]),
    (
      "/herd",
      [
        :click("Select 101"), :click("Treat"), :pick("Medicine", "Fluazuron"),
        :enter("Waiting days", "60"),
      ],
    ),
    (
      "/herd",
      [
        :click("Add an animal"), :pick("Ear tag", "9"), :pick("Born", "2024-10-01"),
        :enter("Weight in kg", "480"),
      ],
    ),
    ("/herd", [:click(role(:button, "101")), :enter("Weight in kg", "300")]),
    ("/herd", [:pick("Open a CSV file", "herd.csv"), :click("Replace")]),
    ("/herd", [:pick("Open a backup", "backup.json"), :click("Replace")]),
    ("/herd", [:click("More"), :click("Start an empty herd"), :click(role(:button, "Remove"))]),
    ("/herd", [:click("Select 105"), :click("Remove"), :click("Undo")]),
    ("/herd", [:click("Select 105"), :click("Remove"), :click("Undo"), :click("Redo")]),
    ("/", [:click("Add a group")]),
    ("/", [edit_group, :enter("Name", "Fat steers")]),
    ("/", [edit_group, :enter("Kilos", "510")]),
    ("/", [edit_group, :enter("Trucks", "2")]),
    ("/", [edit_group, :click(role(:switch, "For sale"))]),
    ("/", [edit_group, :click("Remove Steer")]),
    ("/", [edit_group, :click("Delete group")]),
    ("/", [:click("Edit The rest"), :enter("Name", "Home paddock")]),
    ("/", [:focus(handle), :press("space"), :press("up"), :press("space")]),
    ("/", [:focus("Sorting day"), :press("up")]),
    ("/", [:enter("Sorting day", "2027-01-15"), :click("Sort today")]),
  ]
}
