// The steps that tests take on the Herd screen, with its records and its files.
import test_tabs { BrowserTab, css, role }
import ../rules/herd_file { headings }
import ../rules/ranch { Ranch }
import ./visit { go_to }

pub fn table_rows(tab: BrowserTab) -> List<Text> { tab.texts(css("tbody tr")) }

pub fn retag(tab: BrowserTab, tag: Str, new_tag: Str) {
  tab.click(role(:button, tag))

  // The table has an "Ear tag" too.
  tab.type(css("dialog input[autofocus]"), new_tag)
  tab.click("Save")
}

pub fn reweigh(tab: BrowserTab, tag: Str, kg: Int) {
  tab.click(role(:button, tag))
  tab.type("Weight in kg", "{kg}")
  tab.click("Save")
}

const medicine = "Fluazuron"

// Fills in a dose's fields, under Treat or in a record. It's given today, unless `given` says.
pub fn type_dose(tab: BrowserTab, waiting_days: Str = "28", given: Str? = none) {
  tab.type("Medicine", medicine)
  if given is some(day) { tab.type("Given on", day) }
  tab.type("Waiting days", waiting_days)
}

// Finishes the dialog that Treat has opened.
pub fn record_dose(tab: BrowserTab) {
  type_dose(tab)
  tab.click("Record it")
}

pub fn treat(tab: BrowserTab, tag: Str) {
  for target in ["Select {tag}", "Treat"] { tab.click(target) }
  record_dose(tab)
}

// Those that have had a dose from `type_dose`, by tag.
pub fn treated(ranch: Ranch) -> List<Text> {
  animals = ranch.herd.animals.filter((_, animal) => {
    animal.treatments.any(dose => dose.medicine == medicine)
  })

  animals.keys().sorted()
}

pub fn csv_of(rows: [Str]) -> Text { "{headings.join(",")}\n{rows.join("\n")}" }

pub type Way = button | drop

pub fn choose_csv(tab: BrowserTab, contents: [u8], way: Way = :button) {
  tab.add_file("herd.csv", "text/csv", contents)
  match way {
    :button => tab.type("Open a CSV file", "herd.csv")
    :drop => tab.drop_files(css(".records"), ["herd.csv"])
  }
}

pub fn choose_backup(tab: BrowserTab, contents: [u8]) {
  tab.add_file("backup.json", "application/json", contents)
  tab.type("Open a backup", "backup.json")
}

pub fn last_download(tab: BrowserTab) -> Text {
  (tab.downloads().last() else panic("nothing was downloaded")).text()
}

// This goes to the Herd screen first.
pub fn download_backup(tab: BrowserTab) -> Text {
  go_to(tab, "Herd")
  tab.click("Download a backup")
  last_download(tab)
}
