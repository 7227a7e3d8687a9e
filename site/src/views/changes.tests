// The steps that make each kind of change, for the tests of what has to refuse them all.
import test_tabs { BrowserTab, css, role }
import ../rules/backup { write_backup }
import ../rules/fixtures { today }
import ../rules/ranch { Ranch }
import ./herd_steps { choose_backup, choose_csv, csv_of, type_dose }
import ./visit { enter }

pub type Step =
  | click(Text)
  | enter(Text, Text)
  | pick(Text, Text)
  | press(Text)
  | focus(Text)
  | type_dose
  | choose_csv
  | choose_backup

pub fn take_step(tab: BrowserTab, step: Step) {
  match step {
    :click(target) => tab.click(target)
    :enter(field, text) => enter(tab, field, text)
    :pick(field, text) => tab.type(field, text)
    :press(key) => tab.press(key)
    :focus(target) => tab.focus(target)
    :type_dose => type_dose(tab, "60")
    :choose_csv => choose_csv(tab, csv_of(["7,steer,2024-01-01,500,,,,,"]))
    :choose_backup => choose_backup(tab, write_backup(Ranch { day: today }))
  }
}

// Every way to change the ranch, from its screen. The last step of each makes the change.
pub fn changes() -> List<(Text, List<Step>)> {
  edit_group = Step.click("Edit Export steers")
  handle = css(".rule-list > li:nth-child(3) > button")
  [
    ("/herd", [:click("Select 105"), :click("Remove")]),
    ("/herd", [:click("Select 301"), :click("Wean")]),
    ("/herd", [:click("Select 101"), :click("Treat"), :type_dose, :press("enter")]),
    (
      "/herd",
      [
        :click("Add an animal"), :pick("Ear tag", "9"), :pick("Born", "2024-10-01"),
        :enter("Weight in kg", "480"),
      ],
    ),
    ("/herd", [:click(role(:button, "101")), :enter("Weight in kg", "300")]),
    ("/herd", [:choose_csv, :click("Replace")]),
    ("/herd", [:choose_backup, :click("Replace")]),
    ("/herd", [:click("More"), :click("Start an empty herd"), :click(role(:button, "Remove"))]),
    ("/herd", [:click("Select 105"), :click("Remove"), :click("Undo")]),
    ("/herd", [:click("Select 105"), :click("Remove"), :click("Undo"), :click("Redo")]),
    ("/", [:click("Add a group")]),
    ("/", [edit_group, :enter("Name", "Fat steers")]),
    ("/", [edit_group, :enter("Kilos", "510")]),
    ("/", [edit_group, :enter("Trucks", "2")]),
    ("/", [edit_group, :click(role(:switch, "For sale"))]),
    ("/", [edit_group, :click("Remove Steer")]),
    ("/", [edit_group, :click("Delete group")]),
    ("/", [:click("Edit The rest"), :enter("Name", "Home paddock")]),
    ("/", [:focus(handle), :press("space"), :press("up"), :press("space")]),
    ("/", [:focus("Sorting day"), :press("up")]),
    ("/", [:enter("Sorting day", "2027-01-15"), :click("Sort today")]),
  ]
}
